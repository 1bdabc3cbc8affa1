import ./samples { int, pair, row }

fn any_int(places: List<Place>) -> Wildcard { Wildcard { kind: "int", places } }

test "only the original fits an exact template" (original: Tree, input: Tree) {
  template = Template.exact(original)
  expect template.fits(original)
  expect template.fits(input) == (input == original)
}

test "a wildcard takes any value of its kind, and the rest has to stay" {
  template = Template.exact(row([1, 2])).widened(any_int([[0]]))
  expect template.fits(row([1, 2])) and template.fits(row([9, 2]))
  expect not template.fits(row([1, 3]))
  expect not template.fits(row([1])) and not template.fits(row([1, 2, 3]))
  expect not template.fits(Tree.list("row", [Tree.number("age", 1), int(2)]))
  expect not template.fits(Tree.list("column", [int(1), int(2)]))
}

test "a wildcard's places have to be equal" {
  template = Template.exact(pair(int(0), row([0, 0])))
    .widened(any_int([[1, 0]]))
    .widened(any_int([[0], [1, 1]]))

  expect "{template}" == "pair(?a, [?b, ?a]) where ?a is any int, ?b is any int"
  (a, b, c) = (each(0..3), each(0..3), each(0..3))
  expect template.fits(pair(int(a), row([b, c]))) == (a == c)
}

test "a template with no wildcards is written as the original is" {
  expect "{Template.exact(row([1, 2]))}" == "[1, 2]"
}

test wildcard_name {
  0  => "?a"
  25 => "?z"
  26 => "?a2"
}
