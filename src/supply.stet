// The fresh values that a search swaps in. They're all drawn at the start.

import random
import ./tree { Tree }

// The generator was asked for one kind of node, and returned another.
pub data WrongKind { asked_for: Text, got: Text }

WrongKind is Shown {
  fn text(self) -> Text {
    "the generator was asked for a {@asked_for}, and returned a {@got}"
  }
}

internal type Supply { draws_by_kind: Map<Text, List<Tree>> }

// Calls the generator `count` times for each kind of node in the original.
internal fn Supply.draw<E>(
  original: Tree,
  count: Size,
  edit rng: random.Rng,
  generate: fn(Str, edit random.Rng) -> Tree? fails E,
) -> Supply fails E | WrongKind {
  var draws_by_kind = Map<Text, List<Tree>>()
  for place in original.places() {
    kind = original.part(place).kind
    if draws_by_kind.has(kind) { continue }
    var draws = List<Tree>()
    for _ in 0..count {
      value = generate(kind, edit rng) else continue
      if value.kind != kind { fail WrongKind { asked_for: kind, got: value.kind } }
      draws.push(value)
    }

    draws_by_kind[kind] = with_repeats_last(draws)
  }

  Supply { draws_by_kind }
}

// In this order, a repeat can only count toward a wildcard once every different value was tried.
fn with_repeats_last(draws: [Tree]) -> List<Tree> {
  var seen = Set<Tree>(), repeats = List<Tree>()
  for value in draws {
    if not seen.add(value) { repeats.push(value) }
  }

  seen.keys() + repeats
}

// Returns the draws that could replace a part of the original, in the order to try them.
internal fn Supply.replacements(self, part: Tree) -> List<Tree> {
  @draws_by_kind[part.kind].filter(value => value != part)
}
