import random
import ./samples { int, int_gap, pair, row, with_gaps_at }
import ./wildcard { Wildcard }

// Returns a supply that has just these values.
fn supply_of(original: Tree, values: [Tree]) -> Supply {
  var rng = random.new(0), left = copy values
  Supply.draw(original, values.size, edit rng, (kind, edit _rng) => {
    left.remove(try left.find_where(value => value.kind == kind))
  })
}

// The template is [?a, ?a, 5], where ?a is negative.
fn misses_of(rule: Rule) -> List<Text> {
  original = row([-1, -1, 5])
  template = Template.exact(original)
    .widened(Wildcard { kind: "int", places: [[0], [1]], condition: :negative })
  supply = supply_of(
    original,
    [9, -3, 0, 5, -1, -9, 4].map(int)
      + [row([7, 7, 7]), row([]), row([-1, -1]), row([7, 7, 7, 8, 9]), row([7, 7, 7, 6])],
  )
  misses = near_misses(template, rule, supply, 2)
  expect misses.all(input => template.broken_rules(input) == [rule])
  misses.map(input => "{input}")
}

test misses_of {
  :exact([])    => ["[-1, -1, 5, 6]", "[-1, -1, 5, 8, 9]"]
  :exact([2])   => ["[-1, -1, 4]", "[-1, -1, 9]"]
  :condition(0) => ["[0, 0, 5]", "[4, 4, 5]"]
  :equal(0)     => ["[-1, -3, 5]", "[-1, -9, 5]"]
}

test "a list's near misses keep the items that have a condition or a tie" {
  original = row([-1, -1])
  template = Template.exact(original).widened(
    each(
      Wildcard { kind: "int", places: [[1]], condition: :negative },
      Wildcard { kind: "int", places: [[0], [1]] },
    )
  )

  supply = supply_of(original, [row([]), row([7]), row([7, 8, 9])])
  expect near_misses(template, :exact([]), supply, 9) == [row([-1, -1, 9])]
}

test "an operator only gets the original's operands if it takes their kinds" {
  original = Tree.node("call", "negate", [int(1)])
  drawn = [Tree.node("call", "double", [int(2)]), Tree.node("call", "length", [row([])])]
  supply = supply_of(original, drawn)
  any_operand = Template.exact(original).widened(Wildcard { kind: "int", places: [[0]] })
  misses = near_misses(any_operand, :exact([]), supply, 9)
  expect misses.map(input => "{input}") == ["double(1)", "length([])", "double(2)"]

  // If the operand has to stay, the other two would break its rule as well.
  expect near_misses(Template.exact(original), :exact([]), supply, 9) == misses[..1]
}

// The template is [..., ?a, 5], from [5, 5, 5].
fn misses_with_a_gap(rule: Rule) -> List<Text> {
  original = row([5, 5, 5])
  template = Template.exact(original)
    .widened(Wildcard { kind: "int", places: [[0]] })
    .widened(Wildcard { kind: "int", places: [[1]] })
    .with_gap(int_gap(0, 1))
  tuple = Tree.node("row", "", [1, 2, 3].map(int))
  supply = supply_of(original, [int(6), row([1, 2, 3, 4]), row([1, 2, 3, 5]), tuple])
  near_misses(template, rule, supply, 2, :lined_up).map(input => "{input}")
}

test misses_with_a_gap {
  :exact([])     => ["(5, 5, 5)", "[5]"]
  :exact([2])    => ["[5, 5, 6]", "[5, 6]"]
  :no_gap([], 2) => []
  :no_gap([], 3) => ["[5, 5, 5, 6]", "[5, 5, 6]"]
}

fn limits_among(template: Template, passes: [Tree]) -> List<Text> {
  nearest_limits(template, passes.map(input => Trial { input, outcome: :passed }), :lined_up)
    .map(limit => "{limit.input}: {template.describe(limit.rule)}")
}

test "a value that a bound doesn't measure is only its limit if there's no other" {
  template =
    Template.exact(row([-1])).widened(Wildcard { kind: "int", places: [[0]], condition: :negative })
  odd_one = Tree.list("row", [each(Tree.node("int", "nan"), Tree.number("age", 0))])
  expect limits_among(template, [odd_one]) == ["{odd_one}: ?a must be negative"]
  expect limits_among(template, [odd_one, row([9])]) == ["[9]: ?a must be negative"]
}

test "one pass can be the limit of several rules" {
  template = with_gaps_at(Template.exact(row([1, 2])), [2])
  expect limits_among(template, [row([5, 5, 1, 2]), row([1, 1, 2])]) == [
    "[1, 1, 2]: nothing may come before the part at [0]",
    "[1, 1, 2]: nothing may come between the parts at [0] and [1]",
    "[1, 1, 2]: the part at [1] must be 2",
  ]
}

test "a bound's limit is lined up to bring its value nearest, if that breaks no other rule" {
  negative = Template.exact(row([7, -1]))
    .widened(Wildcard { kind: "int", places: [[1]], condition: :negative })
  passes = [row([7, 5]), row([0, 7, 4]), row([7, 9, 9, 2, 8]), row([7, 9, 2, 8])]
  expect limits_among(with_gaps_at(negative, [0, 1, 2]), passes)
    == ["[7, 9, 2, 8]: ?a must be negative"]
}
