// Shows that a template's outline is open just where its wildcards stand.

part of outline

// Whether an outline is that of the original's part at a place, with just these places opened.
internal spec fn outlines(outline: Outline, part: Tree, place: [Size], open: [Place]) -> Bool {
  :fixed(kind, label, children) = outline else return open.has(place)
  not open.has(place)
    and kind == part.kind
    and label == part.label
    and children.size == part.children.size
    and every index in 0..children.size {
      outlines(children[index], part.children[index], place + [index], open)
    }
}

internal spec fn places_of(wildcards: [Wildcard]) -> [Place] {
  wildcards.flat_map(wildcard => wildcard.places)
}

// Whether an outline fixes every node of a tree.
spec fn is_closed(outline: Outline, tree: Tree) -> Bool {
  :fixed(kind, label, children) = outline else return false
  kind == tree.kind
    and label == tree.label
    and children.size == tree.children.size
    and every index in 0..children.size { is_closed(children[index], tree.children[index]) }
}

// Whether one outline is another with a place opened.
spec fn is_opened(after: Outline, before: Outline, place: [Size]) -> Bool {
  if place.is_empty() { return after is :open }
  :fixed(kind, label, children) = before else return after is :open
  :fixed(new_kind, new_label, opened) = after else return false
  new_kind == kind
    and new_label == label
    and opened.size == children.size
    and place[0] < children.size
    and is_opened(opened[place[0]], children[place[0]], place[1..])
    and every index in 0..children.size { index == place[0] or opened[index] == children[index] }
}

internal proof fn closed_outlines(outline: Outline, part: Tree, place: [Size]) {
  require is_closed(outline, part)
  claim outlines(outline, part, place, [])

  if outline is :fixed(_, _, children) {
    prove every index in 0..children.size {
      outlines(children[index], part.children[index], place + [index], [])
    } by {
      closed_outlines(children[index], part.children[index], place + [index])
    }
  }
}

// Only the open places inside a part matter to its outline.
internal proof fn same_places_inside(
  outline: Outline,
  part: Tree,
  place: [Size],
  a: [Place],
  b: [Place],
) {
  require outlines(outline, part, place, a)
  require every each in a {
    if place.is_prefix_of(each) { b.has(each) }
  }

  require every each in b {
    if place.is_prefix_of(each) { a.has(each) }
  }

  claim outlines(outline, part, place, b)

  if outline is :fixed(_, _, children) {
    prove every index in 0..children.size {
      outlines(children[index], part.children[index], place + [index], b)
    } by {
      same_places_inside(children[index], part.children[index], place + [index], a, b)
    }
  }
}

internal proof fn opening_adds_a_place(
  after: Outline,
  before: Outline,
  part: Tree,
  target: Place,
  depth: Int,
  open: [Place],
) {
  require 0 <= depth <= target.size
  require outlines(before, part, target[..depth], open)
    and is_opened(after, before, target[depth..])
  claim outlines(after, part, target[..depth], open + [target])
  decreases target.size - depth

  if before is :fixed(_, _, children) and after is :fixed(_, _, opened) {
    prove every index in 0..children.size {
      outlines(opened[index], part.children[index], target[..depth] + [index], open + [target])
    } by {
      if index == target[depth] {
        opening_adds_a_place(
          opened[index],
          children[index],
          part.children[index],
          target,
          depth + 1,
          open,
        )
      } else {
        same_places_inside(
          children[index],
          part.children[index],
          target[..depth] + [index],
          open,
          open + [target],
        )
      }
    }
  }
}

internal proof fn following_is_keeping(
  value: Tree,
  outline: Outline,
  part: Tree,
  place: [Size],
  wildcards: [Wildcard],
) {
  require outlines(outline, part, place, places_of(wildcards))
  claim follows(value, outline) == keeps(value, part, place, wildcards)

  if outline is :fixed(_, _, children) and is_same_node(value, part) {
    prove every index in 0..children.size {
      follows(value.children[index], children[index])
        == keeps(value.children[index], part.children[index], place + [index], wildcards)
    } by {
      following_is_keeping(
        value.children[index],
        children[index],
        part.children[index],
        place + [index],
        wildcards,
      )
    }
  }
}

internal proof fn adding_adds_its_places(
  before: [Wildcard],
  wildcard: Wildcard,
  after: [Wildcard],
) {
  require is_permutation(after, before + [wildcard])
  claim every place in places_of(after) { (places_of(before) + wildcard.places).has(place) }
  claim every place in places_of(before) + wildcard.places { places_of(after).has(place) }
}

// Whether a value has another node at `target` than the outline at `place` fixes, or has none
// there.
spec fn strays_at(value: Tree?, outline: Outline, place: [Size], target: [Size]) -> Bool {
  :fixed(kind, label, children) = outline else return false
  is_kept = value is some(node)
    and node.kind == kind
    and node.label == label
    and node.children.size == children.size
  if target == place and not is_kept { return true }

  any index in 0..children.size {
    strays_at(child_at(value, index), children[index], place + [index], target)
  }
}

proof fn straying_is_differing(
  value: Tree?,
  outline: Outline,
  part: Tree,
  place: [Size],
  target: [Size],
  wildcards: [Wildcard],
) {
  require outlines(outline, part, place, places_of(wildcards))
  claim strays_at(value, outline, place, target)
    == differs_at(value, part, place, target, wildcards)

  if outline is :fixed(_, _, children) {
    prove every index in 0..children.size {
      strays_at(child_at(value, index), children[index], place + [index], target) == differs_at(
        child_at(value, index),
        part.children[index],
        place + [index],
        target,
        wildcards,
      )
    } by {
      straying_is_differing(
        child_at(value, index),
        children[index],
        part.children[index],
        place + [index],
        target,
        wildcards,
      )
    }
  }
}
