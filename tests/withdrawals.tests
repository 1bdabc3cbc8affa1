// Checks what's withdrawn and tried again when a pass turns up late.
import generalize { Options, Tree, Wildcard }
import random
import ./searches { explain_row }
import /src/samples { fails_if, hundreds, int, numbers_in, pair, row, small_ints }

// With so few trials, the first part often becomes a wildcard before 13 has been tried there.
test "a pass that turns up late is blamed on the part that caused it" {
  options = Options { required: 8, seed: each(0..20) }
  finding =
    explain_row(List.filled(8, 0), small_ints, numbers => fails_if(numbers[0] != 13), options)
  for place in 1..8 {
    expect finding.template.wildcards.has(Wildcard { kind: "int", places: [[place]] })
  }

  // The first part gets another try, with a condition.
  expect finding.template.wildcards.size == 8
}

// The first part is a wildcard until the test turns against it, while the third is being tried.
test "a part that was only invalid beside a withdrawn wildcard gets another try" {
  var has_turned = false
  finding = explain_row([1, 2, 3], small_ints, n => {
    if n[2] != 3 { has_turned = true }
    if n[0] != 1 and n[1] != 2 { :invalid } else { fails_if(n[0] == 1 or not has_turned) }
  })

  expect finding.template.shape() == "[1, ?a, ?b]"
}

// For the second part, "at most 2" has no valid replacement, and is tried before "even".
test "a part gets another try after a withdrawal, though one of its conditions ran out of draws" {
  var has_turned = false
  finding = explain_row([1, 2, 3], small_ints, n => {
    if n[2] != 3 { has_turned = true }
    if n[1] < 2 { :invalid } else { fails_if(n[1] % 2 == 0 and (n[0] == 1 or not has_turned)) }
  })

  expect "{finding.template}" == "[1, ?a, ?b] where ?a is any int that is even, ?b is any int"
}

test "an invalid input doesn't take the blame for a late pass" {
  var has_turned = false
  finding = explain_row([1, 2, 3], small_ints, n => {
    if n[0] != 1 and n[1] != 2 and n[2] != 3 { has_turned = true }
    if n[0] == 1 and n[1] != 2 and n[2] != 3 {
      :invalid
    } else {
      fails_if(n[0] == 1 or not has_turned)
    }
  })

  expect finding.template.shape() == "[1, ?a, 3]"
}

test "a part that was invalid by itself isn't tried again after a withdrawal" {
  var has_turned = false
  finding = explain_row([1, 2, 3], small_ints, n => {
    if n[2] != 3 { has_turned = true }
    if n[1] != 2 { :invalid } else { fails_if(n[0] == 1 or not has_turned) }
  })

  expect finding.template.shape() == "[1, 2, ?a]"
  expect finding.trials.count(trial => trial.outcome == :invalid) == 40
}

// The zeros only have to stay beside the first wildcard, which goes while the last part is tried.
test "parts that a withdrawal sets free aren't said to have run out of groups" {
  var has_turned = false
  finding = explain_row(
    [1, 0, 0, 0, 3],
    small_ints,
    n => {
      if n[4] != 3 { has_turned = true }
      fails_if(n[0] == 1 or (n[1..4] == [0, 0, 0] and not has_turned))
    },
    Options { max_groups: 2 },
  )

  expect finding.template.shape() == "[1, ?a, ?b, ?c, ?d]" and finding.not_fully_searched.is_empty()
}

test "a tie that outlasts a withdrawal is still said to have run out of groups" {
  var has_turned = false
  finding = explain_row(
    [0, 0, 0, 1, 3],
    small_ints,
    n => {
      if n[4] != 3 { has_turned = true }
      fails_if(n[0] == n[1] == n[2] and (n[3] == 1 or not has_turned))
    },
    Options { max_groups: 2 },
  )

  expect finding.template.shape() == "[?a, ?a, ?a, 1, ?b]"
    and finding.not_fully_searched == [int(0)]
}

// These equal parts keep leading to withdrawals, so the search reuses the passes that it has seen.
test "a tie is still found among equal numbers that share a limit on their sum" {
  set_time_limit(120s)
  finding = generalize.explain(
    row(List.filled(12, 50)),
    hundreds,
    input => {
      n = numbers_in(input)
      fails_if(n[..10].sum() >= 250 and n[10] == n[11])
    },
    Options { required: 10, seed: each(0..10) },
  )

  expect finding.template.wildcards.last() is some(tie)
    and tie.places == [[10], [11]]
    and tie.condition is :anything
}

fn empty_rows(kind: Str, edit rng: random.Rng) -> Tree? {
  if kind == "row" { row([]) } else { hundreds(kind, edit rng) }
}

// The first list is a wildcard, and is empty in the inputs that rule others out, until the test
// turns against it.
test "a pass isn't reused for a place that it lacks" {
  set_time_limit(120s)
  var calls_left = 50 * each(1..20)
  column = Tree { ..row(List.filled(8, 50)), kind: "column" }
  finding = generalize.explain(
    pair(row([50]), column),
    empty_rows,
    input => {
      calls_left -= 1
      is_emptied = input.children[0].children.is_empty()
      fails_if(not is_emptied or (calls_left > 0 and numbers_in(input.children[1]).sum() >= 100))
    },
    Options { required: 5 },
  )

  expect finding.template.shape().starts_with("pair([?a], ") == (calls_left <= 0)
}
