import ./samples { int, pair, row }

fn any_int(places: List<Place>) -> Wildcard { Wildcard { kind: "int", places } }

test "only the original fits an exact template" (original: Tree, input: Tree) {
  template = Template.exact(original)
  expect template.fits(original)
  expect template.fits(input) == (input == original)
}

test "a wildcard takes any value of its kind, and the rest has to stay" {
  template = Template.exact(row([1, 2])).widened(any_int([[0]]))
  expect template.fits(row([1, 2])) and template.fits(row([9, 2]))
  expect not template.fits(row([1, 3]))
  expect not template.fits(row([1])) and not template.fits(row([1, 2, 3]))
  expect not template.fits(Tree.list("row", [Tree.number("age", 1), int(2)]))
  expect not template.fits(Tree.list("column", [int(1), int(2)]))
}

test "a wildcard's places have to be equal" {
  template = Template.exact(pair(int(0), row([0, 0])))
    .widened(any_int([[1, 0]]))
    .widened(any_int([[0], [1, 1]]))

  expect "{template}" == "pair(?a, [?b, ?a]) where ?a is any int, ?b is any int"
  (a, b, c) = (each(0..3), each(0..3), each(0..3))
  expect template.fits(pair(int(a), row([b, c]))) == (a == c)
}

fn negative_twins() -> Template {
  Template.exact(pair(int(-1), row([-1, 5])))
    .widened(Wildcard { kind: "int", places: [[0], [1, 0]], condition: :negative })
}

test "a template has a rule for each node that stays, each condition and each tie" {
  expect negative_twins().rules()
    == [:exact([]), :exact([1]), :exact([1, 1]), :condition(0), :equal(0)]
}

test "each rule can be put in words" {
  template = negative_twins()
  expect template.rules().map(rule => template.describe(rule)) == [
    "the root must be pair(_, _)",
    "the part at [1] must be [_, _]",
    "the part at [1, 1] must be 5",
    "?a must be negative",
    "each ?a must be the same",
  ]
}

test "a rule names its own wildcard" {
  template = Template.exact(row([1, 2, 3, 3]))
    .widened(any_int([[0]]))
    .widened(any_int([[1]]))
    .widened(Wildcard { kind: "int", places: [[2], [3]], condition: :odd })

  expect [Rule.condition(1), :condition(2), :equal(2)].map(rule => template.describe(rule))
    == ["?b must be of the kind int", "?c must be odd", "each ?c must be the same"]
}

fn broken_by(first: Int, rest: List<Int>) -> List<Rule> {
  negative_twins().broken_rules(pair(int(first), row(rest)))
}

test broken_by {
  -3, [-3, 5]    => []
  -3, [-3, 6]    => [:exact([1, 1])]
  -3, [-4, 5]    => [:equal(0)]
  0, [0, 5]      => [:condition(0)]
  -3, [0, 6]     => [:exact([1, 1]), :condition(0), :equal(0)]
  -3, [0]        => [:exact([1]), :exact([1, 1]), :condition(0), :equal(0)]
  -3, []         => [:exact([1]), :exact([1, 1]), :condition(0), :equal(0)]
  -3, [-3]       => [:exact([1]), :exact([1, 1])]
  -3, [-3, 5, 9] => [:exact([1])]
}

test "an input fits exactly when it breaks no rule" (part: Tree) {
  template = negative_twins()
  for place in template.original.places() {
    input = template.original.replaced(place, part)
    expect template.fits(input) == template.broken_rules(input).is_empty()
  }
}

test "a template with no wildcards is written as the original is" {
  expect "{Template.exact(row([1, 2]))}" == "[1, 2]"
}

test "a tag is never written as some other tree or template is" (tree: Tree) {
  is_bare_tag = tree.label is :tag(_) and tree.children.is_empty()
  expect is_bare_tag or "{Tree.node(tree.kind, "{tree}")}" != "{tree}"
  for place in tree.places() {
    wildcard = Wildcard { kind: tree.part(place).kind, places: [place] }
    template = Template.exact(tree).widened(wildcard)
    for text in [template.shape(), "{template}"] { expect "{Tree.node(tree.kind, text)}" != text }
  }
}

test wildcard_name {
  0   => "?a"
  25  => "?z"
  26  => "?a2"
  51  => "?z2"
  52  => "?a3"
  260 => "?a11"
}
