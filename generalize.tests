import ./src/samples { fails_if, hundreds, int, number_in, numbers_in, pair, row, small_ints }
import ./tests/searches { explain_row, watch }

test "a long search keeps every call of the test, invalid or not" {
  original = row(List.filled(8, 0))
  watched =
    watch(original, small_ints, input => if input == original { :failed("boom") } else { :invalid })
  expect watched.calls.size > 10_000 and watched.finding.trials == watched.calls[1..]
}

test "the same seed gives the same trials, and another gives others" {
  first = explain_row([1, 2], small_ints, _ => :failed("boom"), Options { seed: 5 })
  expect explain_row([1, 2], small_ints, _ => :failed("boom"), Options { seed: 5 }).trials
    == first.trials
  expect explain_row([1, 2], small_ints, _ => :failed("boom"), Options { seed: 6 }).trials
    != first.trials
}

test "every bit of the seed counts" {
  seed: Int = 1 <<% each(0..64)
  expect explain_row([1], small_ints, _ => :failed("boom"), Options { required: 10, seed }).trials
    != explain_row([1], small_ints, _ => :failed("boom"), Options { required: 10 }).trials
}

test "the options have the defaults that the README gives" {
  expect Options {} == Options {
    required: 50,
    draws_per_replacement: 40,
    max_groups: 256,
    predicates: [],
    seed: 0,
    gaps: false,
    max_calls: none,
  }
}

test "each wildcard is printed with a name of its own" {
  finding = explain_row(
    List.filled_by(60, index => index),
    small_ints,
    _ => :failed("boom"),
    Options { required: 1 },
  )

  names =
    finding.template.shape().trim_chars(ascii_set("[]")).split_text(", ").map(name => "{name}")
  expect finding.template.wildcards.size == 60 and Set.of(names).size == 60
}

test "a query's own variable isn't printed as a wildcard" {
  finding = explain(pair(Tree.node("variable", "?a"), int(1)), small_ints, _ => :failed("boom"))
  expect "{finding.template}" == "pair('?a', ?a) where ?a is any int"
}

test "each rule's limit is the nearest input that passes" {
  finding = explain_row(
    [-5, -5, 7],
    small_ints,
    n => fails_if(n[0] == n[1] and n[0] < 0 and 5 <= n[2] <= 7),
  )
  expect finding.template.shape() == "[?a, ?a, 7]"
  expect finding.limits.map(limit => limit.rule) == [:exact([2]), :condition(0), :equal(0)]
  expect finding.limits[0].input == row([-5, -5, 8])
  expect finding.limits[1].input == row([0, 0, 7])
  expect numbers_in(finding.limits[2].input).sorted() is [-6, -5, 7] | [-5, -4, 7]
}

// Gives the numbers from 1 to 20 and their opposites, over and over.
fn counted_ints(edit calls: Int, kind: Str) -> Tree? {
  if kind != "int" { return none }
  calls += 1
  int((calls / 2 % 20 + 1) * if calls % 2 == 0 { 1 } else { -1 })
}

// The near misses of each rule run in order, and all but one of them fail in another way.
test "the search for a limit tries the required number of near misses, and no more" {
  rule = each(Rule.exact([0]), :condition(0), :equal(0))
  passing = each(6, 7)
  original: List<Int> = match rule {
    :exact(_) => [-21]
    :condition(_) => [-1]
    else => [21, 21]
  }

  limit: List<Int> = match rule {
    :exact(_) => [-21 + passing]
    :condition(_) => [passing]
    else => [21, 21 - passing]
  }

  var calls = 0
  finding = explain(
    row(original),
    (kind, edit _rng) => counted_ints(edit calls, kind),
    input => {
      n = numbers_in(input)
      is_bad = match rule {
        :exact(_) => n == original
        :condition(_) => n[0] < 0
        else => n[0] == n[1]
      }

      if is_bad { :failed("boom") } else if n == limit { :passed } else { :failed("bang") }
    },
    Options { required: 6 },
  )

  expect finding.limits
    == if passing == 6 { [Limit { rule, input: row(limit) }].list() } else { [] }
}

test "the search for a limit stops at the first pass" {
  finding = explain(int(0), small_ints, input => fails_if(input == int(0)))
  expect finding.limits.size == 1 and finding.trials.all(trial => number_in(trial.input).abs() <= 2)
}

test "a part that only matters once another is replaced still has a limit" {
  finding = explain_row([7, 9], small_ints, numbers => fails_if(numbers[0] == 7 or numbers[1] == 9))
  expect finding.limits.map(limit => limit.rule) == [:exact([1])]
}

fn operations(kind: Str, edit rng: random.Rng) -> Tree? {
  if kind != "operation" { return small_ints(kind, edit rng) }
  Tree.node(kind, if rng.chance(0.5) { "add" } else { "div" }, [int(rng.between(5, 9))])
}

test "an operator's limit keeps its operands" {
  finding = explain(Tree.node("operation", "div", [int(1)]), operations, input => {
    fails_if(input.label == :tag("div"))
  })

  expect finding.limits
    == [Limit { rule: :exact([]), input: Tree.node("operation", "add", [int(1)]) }]
  expect finding.unconfirmed.is_empty()
}

test "an operator isn't blamed for a pass that lost the operand that matters" {
  finding = explain(Tree.node("operation", "div", [int(1)]), operations, input => {
    fails_if(numbers_in(input) == [1])
  })

  expect finding.limits.map(limit => limit.rule) == [:exact([0])]
  expect finding.unconfirmed == [:exact([])]
}

test "a part with no generator or no valid replacement stays, but isn't said to matter" {
  finding =
    explain_row([1, 2], small_ints, n => if n[0] != 1 { :invalid } else { fails_if(n[1] == 2) })
  expect finding.unconfirmed == [:exact([]), :exact([0])]
}

test "another failure shows that a part matters, but isn't a limit" {
  finding =
    explain_row([7], small_ints, numbers => :failed(if numbers[0] == 7 { "boom" } else { "bang" }))
  expect finding.limits.is_empty() and finding.unconfirmed == [:exact([])]
}

test "an input that passes with another kind in a wildcard's place is a limit" {
  word = Tree.string("word", "hi")
  finding = explain(
    pair(int(0), int(0)),
    (kind, edit rng) => if kind == "pair" {
      pair(word, int(0))
    } else {
      small_ints(kind, edit rng)
    },
    input => fails_if(input.children[0].kind == "int"),
  )

  expect finding.template.shape() == "pair(?a, ?b)"
  expect finding.limits == [Limit { rule: :condition(0), input: pair(word, int(0)) }]
  expect finding.report().contains(`pair("hi", 0) passes: ?a must be of the kind int`)
}

test "a report has the template, its support, its limits and what's still open" {
  var calls = 0
  finding = explain(
    row([-1, 1]),
    (kind, edit _rng) => {
      if kind != "int" { return none }
      calls += 1
      int(calls % 7 - 3)
    },
    input => {
      n = numbers_in(input)
      if n[1] != 1 { :failed("bang") } else { fails_if(n[0] < 0) }
    },
    Options { required: 4 },
  )

  expect finding.report() == """
    [?a, 1] where ?a is any int that is negative
    Fails with: boom
    Supported by 8 trials of 2 different inputs, such as:
      [-2, 1]
      [-3, 1]
    Limits:
      [0, 1] passes: ?a must be negative
    Other failures:
      [-1, 0] fails with: bang
    Not shown to matter:
      the root must be [_, _]
    """
}

test "a report shows the nearest input for each other reason, and not the first" {
  finding = explain(int(0), small_ints, input => match number_in(input) {
    -2..=2 => :failed("boom")
    -3 => :invalid
    number => :failed(if number < 0 { "too low" } else { "too high" })
  })

  failures = finding.trials.filter(trial => trial.outcome is :failed("too low" | "too high"))
  expect failures[..2].map(trial => trial.input) == [int(-20), int(20)]
  expect finding.report()
    == "0\nFails with: boom\nOther failures:\n  -4 fails with: too low\n  3 fails with: too high"
}

test "a report's examples are the last three inputs, which replaced every wildcard" {
  finding = explain_row([100, 200], small_ints, _ => :failed("boom"))
  last_three =
    Set.of(finding.trials.map(trial => trial.input)).keys().last_items(3).map(input => "{input}")
  expect finding.report().contains("such as:\n  {last_three.join("\n  ")}\nNot shown")
  expect not last_three.any(text => text.contains("00"))
}

test "a report leaves out the sections that are empty" {
  finding = explain(int(3), small_ints, input => fails_if(input == int(3)))
  expect finding.report() == "3\nFails with: boom\nLimits:\n  4 passes: the root must be 3"
}

test "a reason of several lines is reported on one" {
  finding = explain(int(3), hundreds, input => match number_in(input) {
    3 => :failed("expected:\n  1\ngot:\n  2")
    4 => :failed("panic\nat line 7")
    else => :passed
  })

  expect finding.failure == "expected:\n  1\ngot:\n  2"
  expect finding.report().lines().map(line => "{line}") == [
    "3",
    `Fails with: "expected:\n  1\ngot:\n  2"`,
    "Limits:",
    "  2 passes: the root must be 3",
    "Other failures:",
    `  4 fails with: "panic\nat line 7"`,
  ]
}

test "an original that doesn't fail is refused" {
  expect explain(int(0), small_ints, _ => :passed) fails NotAFailure.passed
  expect explain(int(0), small_ints, _ => :invalid) fails NotAFailure.invalid
}

test "a generator that returns the wrong kind is refused" {
  expect explain(row([]), (_, edit _rng) => int(1), _ => :failed("boom")) fails WrongKind {
    asked_for: "row",
    got: "int",
  }
}

test "each refusal says what's wrong" {
  expect "{NotAFailure.passed}" == "the original passes the test"
  expect "{NotAFailure.invalid}" == "the test says that the original is invalid"
  wrong = WrongKind { asked_for: "row", got: "int" }
  expect "{wrong}" == "the generator was asked for the kind row, and returned the kind int"
}

data OutOfTime {}

test "a test can stop the search by failing" {
  var calls = 0
  expect explain(int(0), small_ints, _ => {
    calls += 1
    if calls == 3 { fail OutOfTime {} }
    :failed("boom")
  }) fails OutOfTime {}

  expect calls == 3
}

test "a generator can stop the search by failing" {
  var draws = 0, calls = 0
  expect explain(
    row([4, 9]),
    (kind, edit rng) => {
      draws += 1
      if draws == 3 { fail OutOfTime {} }
      hundreds(kind, edit rng)
    },
    _ => {
      calls += 1
      :failed("boom")
    },
  ) fails OutOfTime {}

  expect draws == 3 and calls == 1
}
