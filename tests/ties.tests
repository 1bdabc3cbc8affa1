// Checks which equal parts share a wildcard, and how many groups of them are tried.
import generalize { Finding, Options, Tree, Wildcard }
import ./searches { explain_row }
import /src/samples { fails_if, hundreds, int, numbers_in, pair, row, small_ints }

test "parts that only fail when they're equal share a wildcard" {
  finding = explain_row([0, 0], small_ints, numbers => fails_if(numbers[0] == numbers[1]))
  expect "{finding.template}" == "[?a, ?a] where ?a is any int"
}

test "parts that just happen to be equal don't" {
  expect explain_row([0, 0], small_ints, _ => :failed("boom")).template.shape() == "[?a, ?b]"
}

test "one value can play several roles" {
  finding = explain_row(List.filled(7, 0), small_ints, n => {
    fails_if(n[0] == n[2] == n[6] and n[1] == n[5] and n[3] == 0)
  })

  expect finding.template.shape() == "[?a, ?b, ?a, 0, ?c, ?b, ?a]"
}

test "equal subtrees share a wildcard, even at different depths" {
  part = Tree.node("int", "negate", [int(4)])
  finding = generalize.explain(pair(part, pair(int(4), part)), small_ints, input => {
    fails_if(input.children[0] == input.children[1].children[1])
  })

  expect finding.template.shape() == "pair(?a, pair(?b, ?a))"
}

test "parts that are only valid when they're equal share a wildcard" {
  finding =
    explain_row([0, 0], small_ints, n => if n[0] == n[1] { :failed("boom") } else { :invalid })
  expect finding.template.shape() == "[?a, ?a]"
}

test "all the equal parts are tried as one, however many groups they could form" {
  options = Options { max_groups: each(0, 256) }
  finding = explain_row(
    List.filled(30, 0),
    small_ints,
    numbers => fails_if(Set.of(numbers).size == 1),
    options,
  )
  expect finding.template.wildcards.map(wildcard => wildcard.places.size) == [30]
}

// Only the last two parts can be tied, and theirs is the last pair that's tried.
test "as many groups are tried as the caller allows, and no more" {
  (size, pair_count) = each((4, 6), (24, 276))
  max_groups = pair_count - each(0, 1)
  finding = explain_row(
    List.filled(size, 0),
    small_ints,
    n => fails_if(n[..size - 2].all(number => number == 0) and n[size - 2] == n[size - 1]),
    Options { required: 5, max_groups },
  )

  tie = Wildcard { kind: "int", places: [[size - 2], [size - 1]] }
  expect finding.template.wildcards == if max_groups == pair_count { [tie].list() } else { [] }
}

// Explains ten zeros, of which the first nine need only be equal.
fn nine_tied(options: Options) -> Finding {
  generalize.explain(row(List.filled(10, 0)), hundreds, input => {
    n = numbers_in(input)
    fails_if(Set.of(n[..9]).size == 1 and n[9] == 0)
  }, options)
}

test "a report says when a tie may have been missed for want of groups" {
  finding = nine_tied(Options {})
  expect "{finding.template}" == "[0, 0, 0, 0, 0, 0, 0, 0, 0, 0]"
  expect finding.not_fully_searched == [int(0)]
  expect finding.report().ends_with(
    "\nNot fully searched:\n  the parts equal to 0 have more groups than max_groups (256)"
  )
}

test "with room for every group, the tie is found and the report has no warning" {
  finding = nine_tied(Options { max_groups: 1012 })
  expect "{finding.template}" == "[?a, ?a, ?a, ?a, ?a, ?a, ?a, ?a, ?a, 0] where ?a is any int"
  expect not finding.report().contains("Not fully searched")
}

test "three equal parts have three groups" {
  max_groups = each(2, 3)
  original = row([0, 0, 0])
  finding = generalize.explain(original, hundreds, input => fails_if(input == original), Options {
    max_groups,
  })

  expect finding.report().contains("Not fully searched") == (max_groups == 2)
}
