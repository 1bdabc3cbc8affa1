// Searches of equal parts that go on after a withdrawal, and so reuse the passes that they've seen.
import generalize { Options, Tree }
import random
import /src/samples { fails_if, hundreds, numbers_in, pair, row }

test "a tie is still found among equal numbers that share a limit on their sum" {
  set_time_limit(120s)
  finding = generalize.explain(
    row(List.filled(12, 50)),
    hundreds,
    input => {
      n = numbers_in(input)
      fails_if(n[..10].sum() >= 250 and n[10] == n[11])
    },
    Options { required: 10, seed: each(0..10) },
  )

  expect finding.template.wildcards.last() is some(tie)
    and tie.places == [[10], [11]]
    and tie.condition is :anything
}

fn empty_rows(kind: Str, edit rng: random.Rng) -> Tree? {
  if kind == "row" { row([]) } else { hundreds(kind, edit rng) }
}

// The first list is a wildcard, and is empty in the inputs that rule others out, until the test
// turns against it.
test "a pass isn't reused for a place that it lacks" {
  set_time_limit(120s)
  var calls_left = 50 * each(1..20)
  column = Tree { ..row(List.filled(8, 50)), kind: "column" }
  finding = generalize.explain(
    pair(row([50]), column),
    empty_rows,
    input => {
      calls_left -= 1
      is_emptied = input.children[0].children.is_empty()
      fails_if(not is_emptied or (calls_left > 0 and numbers_in(input.children[1]).sum() >= 100))
    },
    Options { required: 5 },
  )

  expect finding.template.shape().starts_with("pair([?a], ") == (calls_left <= 0)
}
