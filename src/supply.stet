// The values that a search swaps in. They're all drawn at the start, or taken from the original, so
// the test never gets a node that the caller didn't supply for that kind.

import random
import ./nearness { nearest }
import ./tree { Tree }

// The generator was asked for one kind of node, and returned another.
pub data WrongKind { asked_for: Text, got: Text }

WrongKind is Shown {
  fn text(self) -> Text {
    "the generator was asked for the kind {@asked_for}, and returned the kind {@got}"
  }
}

internal type Supply { draws_by_kind: Map<Text, List<Tree>>, parts_by_kind: Map<Text, List<Tree>> }

// Calls the generator `count` times for each kind of node in the original.
internal fn Supply.draw<E>(
  original: Tree,
  count: Size,
  edit rng: random.Rng,
  generate: fn(Str, edit random.Rng) -> Tree? fails E,
) -> Supply fails E | WrongKind {
  var parts_by_kind = Map<Text, List<Tree>>()
  for place in original.places() {
    part = original.part(place)
    parts_by_kind.get_or_insert(part.kind, []).push(part)
  }

  var draws_by_kind = Map<Text, List<Tree>>()
  for kind, _ in parts_by_kind {
    var draws = List<Tree>()
    for _ in 0..count {
      value = generate(kind, edit rng) else continue
      if value.kind != kind { fail WrongKind { asked_for: kind, got: value.kind } }
      draws.push(value)
    }

    draws_by_kind[kind] = with_repeats_last(draws)
  }

  Supply { draws_by_kind, parts_by_kind }
}

// In this order, a repeat can only count toward a wildcard once every different value was tried.
fn with_repeats_last(draws: [Tree]) -> List<Tree> {
  var seen = Set<Tree>(), repeats = List<Tree>()
  for value in draws {
    if not seen.add(value) { repeats.push(value) }
  }

  seen.keys() + repeats
}

// Returns every draw of one of the original's kinds, in the order to try them.
internal fn Supply.draws(self, kind: Str) -> [Tree] { @draws_by_kind[kind] }

// Returns the draws that could replace a part of the original, in the order to try them.
internal fn Supply.replacements(self, part: Tree) -> List<Tree> {
  @draws_by_kind[part.kind].filter(value => value != part)
}

// Returns the original's other parts of the same kind. A failure may need two parts to differ, and
// a random value seldom happens to equal the other one.
internal fn Supply.look_alikes(self, part: Tree, count: Size) -> List<Tree> {
  nearest(@parts_by_kind[part.kind].filter(value => value != part), part, count)
}

// Returns each drawn node with a part's own children wherever it takes their kind, as `add(1, 2)`
// is for `div(1, 2)`, and `[1, 2, 7]` for `[1, 2]`.
internal fn Supply.grafts(self, part: Tree) -> List<Tree> {
  @draws_by_kind[part.kind].map(value => with_children_of(part, value))
}

fn with_children_of(part: Tree, take value: Tree) -> Tree {
  var graft = value
  for index, edit child in graft.children {
    if part.children.get(index) is some(own) and own.kind == child.kind { child = own }
  }

  graft
}

// Values to try in order, until `count` of them have been valid.
internal data Probe { values: List<Tree>, count: Size = 1 }

// Returns probes for the valid replacements that a random sample would likely miss, and that are
// the likeliest to pass: a part's neighbors, the number nearest to zero, and the least and greatest
// by each measure.
internal fn edge_cases(replacements: [Tree], part: Tree) -> List<Probe> {
  values = Set.of(replacements).keys()
  var probes = [Probe { values: nearest(values, part, values.size), count: 2 }].list()
  probes.append(extremes(values, value => value.as_number().map(number => i128(number))))
  probes.append(extremes(values, value => value.as_number().map(number => i128(number).abs())))
  probes.append(extremes(values, value => value.length().map(length => i128(length))))
  probes.append(extremes(values, value => i128(value.node_count())))
  probes
}

// Returns probes for the least and the greatest of the values that a measure applies to, if it
// tells any apart.
fn extremes(values: [Tree], measure: fn(Tree) -> i128?) -> List<Probe> {
  var measured = List<(i128, Size)>()
  for index, value in values {
    if measure(value) is some(amount) { measured.push((amount, index)) }
  }

  if measured.all(((amount, _)) => amount == measured[0].0) { return [] }
  rising = measured.sorted().map(((_, index)) => values[index])
  [Probe { values: rising }, Probe { values: rising.reversed() }]
}
