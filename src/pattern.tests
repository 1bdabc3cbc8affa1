import ./samples { int, int_gap, pair, row, with_gaps_at }
import ./template { Template }

fn fits_around(numbers: List<Int>) -> Bool {
  template = with_gaps_at(Template.exact(row([1, 2, 3])), [0, 2])
  expect "{template}" == "[..., 1, 2, ..., 3]"
  template.fits(row(numbers))
}

test fits_around {
  [1, 2, 3]             => true
  [1, 9, 1, 2, 3, 9, 3] => true
  [1, 9, 2, 3]          => false
  [1, 2, 3, 9]          => false
  [1, 2]                => false
  []                    => false
}

test "a gap only takes items of its kind, in a list of its kind" {
  template = with_gaps_at(Template.exact(row([7])), [0, 1])
  age = Tree.number("age", 7)
  expect not template.fits(Tree.list("row", [int(7), age, int(7)]))
  expect not template.fits(Tree.list("column", [int(7)]))
  expect not template.fits(Tree.node("row", "tuple", [int(7)]))
}

test "one lining up has to meet a tie between lists" {
  tied = Template.exact(pair(row([0]), row([0])))
    .widened(Wildcard { kind: "int", places: [[0, 0], [1, 0]], condition: :even })
  template = with_gaps_at(with_gaps_at(tied, [0, 1], list: [1]), [0, 1], list: [0])
  expect template.shape() == "pair([..., ?a, ...], [..., ?a, ...])"
  expect template.fits(pair(row([2, 1, 4]), row([1, 6, 4])))
  expect not template.fits(pair(row([2, 1]), row([1, 6])))
}

test "a gap takes the place of a free wildcard, and joins its neighbors" {
  wildcards = Template.exact(row([4, -1]))
    .widened(Wildcard { kind: "int", places: [[0]] })
    .widened(Wildcard { kind: "int", places: [[1]], condition: :negative })
  template = with_gaps_at(wildcards, [2, 1, 0]).with_gap(int_gap(0, 1))
  expect "{template}" == "[..., ?a, ...] where ?a is any int that is negative"
  expect template.gaps == [int_gap(0, 1), int_gap(2, 2)]
  expect template.fits(row([-5])) and not template.has_room_for(int_gap(1, 2))
}

test "a list has no room for a gap if it's empty, mixed or inside a wildcard" {
  mixed = Tree.list("row", [int(1), Tree.number("age", 1)])
  expect not Template.exact(each(row([]), mixed, pair(int(1), int(2)))).has_room_for(int_gap(0, 0))
  any_row = Template.exact(row([1])).widened(Wildcard { kind: "row", places: [[]] })
  expect not any_row.has_room_for(int_gap(0, 0))
}

test "a long list is lined up quickly, even if it only goes wrong at its end" {
  template = with_gaps_at(Template.exact(row(List.filled(12, 1))), [0, 2, 4, 6, 8, 10, 12])
  ones = List.filled(100_000, int(1))
  expect template.fits(Tree.list("row", ones))
  expect not template.fits(Tree.list("row", ones + [Tree.number("age", 1)]))
}

test "a tie that can't be met isn't tried with every choice for the others" {
  var template = Template.exact(Tree.node("rows", "", List.filled(4, row([0, 0]))))
  for list in 0..4 {
    template = template.widened(Wildcard { kind: "int", places: [[list, 0], [list, 1]] })
  }

  for list in 0..4 { template = with_gaps_at(template, [0, 1, 2], [list]) }

  different = List.filled_by(200, index => index)
  input = Tree.node("rows", "", List.filled(3, row(different + different)) + [row(different)])
  expect not template.fits(input) and template.broken_rules(input) == [:equal(3)]
}

fn has_two_pairs(numbers: List<Int>) -> Bool {
  pairs = Template.exact(row([0, 0, 1, 1]))
    .widened(Wildcard { kind: "int", places: [[0], [1]] })
    .widened(Wildcard { kind: "int", places: [[2], [3]] })
  with_gaps_at(pairs, [0, 1, 2, 3, 4]).fits(row(numbers))
}

test has_two_pairs {
  [1, 2, 2, 1]       => false
  [1, 2, 2, 1, 1]    => true
  [1, 2, 2, 3, 3, 1] => true
  [1, 1, 1, 1]       => true
}
