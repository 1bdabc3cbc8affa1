// What a template means, for the claims to use. None of this is built, and it calls none of the
// code that it's used to judge, so that one slip can't change both.

import ./condition { Condition }
import ./rule { Rule }
import ./tree { Tree }
import ./wildcard { Wildcard }

internal spec fn part_at(tree: Tree, place: [Size]) -> Tree? {
  if place.is_empty() { return tree }
  if place[0] < tree.children.size { part_at(tree.children[place[0]], place[1..]) } else { none }
}

internal spec fn meets(value: Tree, condition: Condition) -> Bool {
  match (condition, value.label) {
    (:anything, _) | (:number, :number(_)) => true
    (:custom(predicate), _) => value.kind == predicate.kind and predicate.holds(value)
    (:negative, :number(n)) => n <= -1
    (:positive, :number(n)) => n >= 1
    (:not_negative, :number(n)) => not n <= -1
    (:not_positive, :number(n)) => not n >= 1
    (:nonzero, :number(n)) => n <= -1 or n >= 1
    (:even, :number(n)) => n.floor_mod(2) == 0
    (:odd, :number(n)) => n.floor_mod(2) == 1
    (:at_least(least), :number(n)) => least <= n
    (:at_most(most), :number(n)) => n <= most
    (:nonempty, :list) => value.children.size >= 1
    (:nonempty, :text(text)) => text.char_count() >= 1
    (:length_at_least(least), :list) => value.children.size >= least
    (:length_at_least(least), :text(text)) => text.char_count() >= least
    else => false
  }
}

// Whether a value has a wildcard's kind, and meets its condition.
internal spec fn suits(value: Tree, wildcard: Wildcard) -> Bool {
  value.kind == wildcard.kind and meets(value, wildcard.condition)
}

// Whether an input has one suitable value in all of a wildcard's places.
internal spec fn fills(input: Tree, wildcard: Wildcard) -> Bool {
  part_at(input, wildcard.places[0]) is some(value)
    and suits(value, wildcard)
    and every place in wildcard.places { part_at(input, place) == value }
}

// Whether an input differs from the original in each of a wildcard's places.
internal spec fn replaces(input: Tree, original: Tree, wildcard: Wildcard) -> Bool {
  every place in wildcard.places { part_at(input, place) != part_at(original, place) }
}

// Whether one of these wildcards stands at just this place.
internal spec fn stands_at(wildcards: [Wildcard], place: [Size]) -> Bool {
  any wildcard in wildcards { wildcard.places.has(place) }
}

internal spec fn is_same_node(a: Tree, b: Tree) -> Bool {
  a.kind == b.kind and a.label == b.label and a.children.size == b.children.size
}

// Whether a value is the same as the original's part at a place, except where a wildcard stands.
internal spec fn keeps(value: Tree, part: Tree, place: [Size], wildcards: [Wildcard]) -> Bool {
  if stands_at(wildcards, place) { return true }
  is_same_node(value, part) and every index in 0..part.children.size {
    keeps(value.children[index], part.children[index], place + [index], wildcards)
  }
}

// Whether an input is the original with a suitable value for each wildcard, and no other change.
internal spec fn is_instance(input: Tree, original: Tree, wildcards: [Wildcard]) -> Bool {
  keeps(input, original, [], wildcards) and every wildcard in wildcards { fills(input, wildcard) }
}

internal spec fn child_at(value: Tree?, index: Size) -> Tree? {
  if value is some(tree) and index < tree.children.size { tree.children[index] } else { none }
}

// Whether a value has another node at `target` than the original's part at `place` does, or has
// none there, with no wildcard at it or above it.
internal spec fn differs_at(
  value: Tree?,
  part: Tree,
  place: [Size],
  target: [Size],
  wildcards: [Wildcard],
) -> Bool {
  if stands_at(wildcards, place) { return false }
  if target == place and not (value is some(tree) and is_same_node(tree, part)) { return true }
  any index in 0..part.children.size {
    differs_at(child_at(value, index), part.children[index], place + [index], target, wildcards)
  }
}

// Whether an input has kept the nodes on the way to a place.
internal spec fn reaches(
  input: Tree,
  original: Tree,
  wildcards: [Wildcard],
  place: [Size],
) -> Bool {
  every depth in 0..=place.size {
    not differs_at(input, original, [], place[..depth], wildcards)
  }
}

// Whether an input breaks a rule. A changed node doesn't excuse what's lost from inside it, or it
// would get the blame for that.
internal spec fn breaks(input: Tree, original: Tree, wildcards: [Wildcard], rule: Rule) -> Bool {
  match rule {
    :exact(place) => differs_at(input, original, [], place, wildcards)
    :condition(index) =>
      index < wildcards.size and is_unsuited(input, original, wildcards, wildcards[index])
    :equal(index) => index < wildcards.size and is_uneven(input, wildcards[index])
    :no_gap(_, _) | :item_kind(_) => false
  }
}

// A wildcard with no condition only asks for the kind that the nodes above it take, so it asks for
// nothing once they've changed.
internal spec fn is_unsuited(
  input: Tree,
  original: Tree,
  wildcards: [Wildcard],
  wildcard: Wildcard,
) -> Bool {
  any place in wildcard.places {
    (wildcard.condition is not :anything or reaches(input, original, wildcards, place))
      and not (part_at(input, place) is some(value) and suits(value, wildcard))
  }
}

internal spec fn is_uneven(input: Tree, wildcard: Wildcard) -> Bool {
  wildcard.places.size > 1 and any a in wildcard.places {
    part_at(input, a) is none or any b in wildcard.places { part_at(input, a) != part_at(input, b) }
  }
}
