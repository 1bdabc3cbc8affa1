// Checks the passes that mark a template's limits, and the rules that weren't shown to matter.
import generalize { Limit, Options, Rule, Tree }
import random
import ./searches { explain_row }
import /src/samples { fails_if, int, number_in, numbers_in, pair, row, small_ints }

test "each rule's limit is the nearest input that passes" {
  finding = explain_row(
    [-5, -5, 7],
    small_ints,
    n => fails_if(n[0] == n[1] and n[0] < 0 and 5 <= n[2] <= 7),
  )
  expect finding.template.shape() == "[?a, ?a, 7]"
  expect finding.limits.map(limit => limit.rule) == [:exact([2]), :condition(0), :equal(0)]
  expect finding.limits[0].input == row([-5, -5, 8])
  expect finding.limits[1].input == row([0, 0, 7])
  expect numbers_in(finding.limits[2].input).sorted() is [-6, -5, 7] | [-5, -4, 7]
}

// Gives the numbers from 1 to 20 and their opposites, over and over.
fn counted_ints(edit calls: Int, kind: Str) -> Tree? {
  if kind != "int" { return none }
  calls += 1
  int((calls / 2 % 20 + 1) * if calls % 2 == 0 { 1 } else { -1 })
}

// The near misses of each rule run in order, and all but one of them fail in another way.
test "the search for a limit tries the required number of near misses, and no more" {
  rule = each(Rule.exact([0]), :condition(0), :equal(0))
  passing = each(6, 7)
  original: List<Int> = match rule {
    :exact(_) => [-21]
    :condition(_) => [-1]
    else => [21, 21]
  }

  limit: List<Int> = match rule {
    :exact(_) => [-21 + passing]
    :condition(_) => [passing]
    else => [21, 21 - passing]
  }

  var calls = 0
  finding = generalize.explain(
    row(original),
    (kind, edit _rng) => counted_ints(edit calls, kind),
    input => {
      n = numbers_in(input)
      is_bad = match rule {
        :exact(_) => n == original
        :condition(_) => n[0] < 0
        else => n[0] == n[1]
      }

      if is_bad { :failed("boom") } else if n == limit { :passed } else { :failed("bang") }
    },
    Options { required: 6 },
  )

  expect finding.limits
    == if passing == 6 { [Limit { rule, input: row(limit) }].list() } else { [] }
}

test "the search for a limit stops at the first pass" {
  finding = generalize.explain(int(0), small_ints, input => fails_if(input == int(0)))
  expect finding.limits.size == 1 and finding.trials.all(trial => number_in(trial.input).abs() <= 2)
}

test "a part that only matters once another is replaced still has a limit" {
  finding = explain_row([7, 9], small_ints, numbers => fails_if(numbers[0] == 7 or numbers[1] == 9))
  expect finding.limits.map(limit => limit.rule) == [:exact([1])]
}

fn operations(kind: Str, edit rng: random.Rng) -> Tree? {
  if kind != "operation" { return small_ints(kind, edit rng) }
  Tree.node(kind, if rng.chance(0.5) { "add" } else { "div" }, [int(rng.between(5, 9))])
}

test "an operator's limit keeps its operands" {
  finding = generalize.explain(Tree.node("operation", "div", [int(1)]), operations, input => {
    fails_if(input.label == :tag("div"))
  })

  expect finding.limits
    == [Limit { rule: :exact([]), input: Tree.node("operation", "add", [int(1)]) }]
  expect finding.unconfirmed.is_empty()
}

test "an operator isn't blamed for a pass that lost the operand that matters" {
  finding = generalize.explain(Tree.node("operation", "div", [int(1)]), operations, input => {
    fails_if(numbers_in(input) == [1])
  })

  expect finding.limits.map(limit => limit.rule) == [:exact([0])]
  expect finding.unconfirmed == [:exact([])]
}

test "a part with no generator or no valid replacement stays, but isn't said to matter" {
  finding =
    explain_row([1, 2], small_ints, n => if n[0] != 1 { :invalid } else { fails_if(n[1] == 2) })
  expect finding.unconfirmed == [:exact([]), :exact([0])]
}

test "another failure shows that a part matters, but isn't a limit" {
  finding =
    explain_row([7], small_ints, numbers => :failed(if numbers[0] == 7 { "boom" } else { "bang" }))
  expect finding.limits.is_empty() and finding.unconfirmed == [:exact([])]
}

test "an input that passes with another kind in a wildcard's place is a limit" {
  word = Tree.string("word", "hi")
  finding = generalize.explain(
    pair(int(0), int(0)),
    (kind, edit rng) => if kind == "pair" {
      pair(word, int(0))
    } else {
      small_ints(kind, edit rng)
    },
    input => fails_if(input.children[0].kind == "int"),
  )

  expect finding.template.shape() == "pair(?a, ?b)"
  expect finding.limits == [Limit { rule: :condition(0), input: pair(word, int(0)) }]
  expect finding.report().contains(`pair("hi", 0) passes: ?a must be of the kind int`)
}
