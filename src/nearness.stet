// Measures how alike two trees are, so that we can pick the values that are nearest to a part.

import ./tree { Tree }

// How many nodes differ, and then how far their numbers and lengths have moved in all.
internal type Distance = (Int, i128)

// How two lists' items are paired. Place by place, one that's added shifts all of those after it.
// Lined up, an item that's added or removed changes only its own nodes.
internal type Pairing = by_place | lined_up

// Lining two lists up takes the product of their lengths. So if they both differ over this many
// items or more, those are paired place by place.
const too_long_to_line_up = 256

// allow(may-not-terminate): It's only called again on the trees' children.
internal fn distance(a: Tree, b: Tree, pairing: Pairing = :by_place) -> Distance {
  own: Distance =
    (if a.kind == b.kind and a.label == b.label { 0 } else { 1 }, label_distance(a, b))
  if pairing == :lined_up and a.label is :list and b.label is :list {
    return plus(own, edit_distance(a.children, b.children))
  }

  plus(own, place_by_place(a.children, b.children, pairing))
}

// The pairing is for the lists inside these children.
fn place_by_place(a: [Frozen<Tree>], b: [Frozen<Tree>], pairing: Pairing) -> Distance {
  var total: Distance = (0, 0)
  paired = min(a.size, b.size)
  for index in 0..paired { total = plus(total, distance(a[index], b[index], pairing)) }
  for extra in a[paired..] { total.0 += extra.node_count() }
  for extra in b[paired..] { total.0 += extra.node_count() }
  total
}

fn plus(a: Distance, b: Distance) -> Distance { (a.0 + b.0, a.1 + b.1) }

// Returns the least that it takes to turn one list into another, by changing, adding and removing
// items, unless they're too long to line up.
fn edit_distance(first: [Frozen<Tree>], second: [Frozen<Tree>]) -> Distance {
  // Most trials change one stretch of a list, and the table only has to cover that.
  var a = first, b = second
  while not a.is_empty() and a.first() == b.first() { (a, b) = (a[1..], b[1..]) }
  while not a.is_empty() and a.last() == b.last() { (a, b) = (a[..a.size - 1], b[..b.size - 1]) }
  if min(a.size, b.size) >= too_long_to_line_up { return place_by_place(a, b, :lined_up) }

  // The distance from the items of `a` so far to each start of `b`.
  var row: List<Distance> = [(0, 0)]
  additions: List<Distance> = b.map(item => (item.node_count(), i128(0)))
  for index, addition in additions { row.push(plus(row[index], addition)) }
  for item in a {
    removal: Distance = (item.node_count(), 0)
    var next = [plus(row[0], removal)].list()
    for index, other in b {
      changed = plus(row[index], distance(item, other, :lined_up))
      next.push(
        min(changed, min(plus(row[index + 1], removal), plus(next[index], additions[index])))
      )
    }

    row = next
  }

  row[b.size]
}

fn label_distance(a: Tree, b: Tree) -> i128 {
  match (a.label, b.label) {
    (:number(from), :number(to)) => (i128(to) - from).abs()
    (:text(from), :text(to)) => (to.char_count() - from.char_count()).abs()
    else => 0
  }
}

// Returns up to `count` different values, starting with the nearest to a target.
internal fn nearest(
  values: [Tree],
  target: Tree,
  count: Size,
  pairing: Pairing = :by_place,
) -> List<Tree> {
  var ranked = Set.of(values).map(value => (distance(value, target, pairing), value))
  ranked.sort_by(((away, _)) => away)
  ranked.first_items(count).map(((_, value)) => value)
}
