// Measures how alike two trees are, so that we can pick the values that are nearest to a part.

import ./tree { Tree }

// How many nodes differ, and then how far their numbers and lengths have moved in all.
internal type Distance = (Int, i128)

// How two lists' items are paired. Place by place, one that's added shifts all of those after it.
// Lined up, an item that's added or removed changes only its own nodes.
internal type Pairing = by_place | lined_up

// allow(may-not-terminate): It's only called again on the trees' children.
internal fn distance(a: Tree, b: Tree, pairing: Pairing = :by_place) -> Distance {
  var nodes = if a.kind == b.kind and a.label == b.label { 0 } else { 1 }
  if pairing == :lined_up and a.label is :list and b.label is :list {
    return plus((nodes, 0), edit_distance(a.children, b.children))
  }

  var moved = label_gap(a, b)
  paired = min(a.children.size, b.children.size)
  for index in 0..paired {
    (child_nodes, child_moved) = distance(a.children[index], b.children[index], pairing)
    nodes += child_nodes
    moved += child_moved
  }

  for extra in a.children[paired..] { nodes += extra.node_count() }
  for extra in b.children[paired..] { nodes += extra.node_count() }
  (nodes, moved)
}

fn plus(a: Distance, b: Distance) -> Distance { (a.0 + b.0, a.1 + b.1) }

// Returns the least that it takes to turn one list into another, by changing, adding and removing
// items.
fn edit_distance(first: [Frozen<Tree>], second: [Frozen<Tree>]) -> Distance {
  // Most trials change one stretch of a list, and the table only has to cover that.
  var a = first, b = second
  while not a.is_empty() and a.first() == b.first() { (a, b) = (a[1..], b[1..]) }
  while not a.is_empty() and a.last() == b.last() { (a, b) = (a[..a.size - 1], b[..b.size - 1]) }

  // The distance from the items of `a` so far to each start of `b`.
  var row: List<Distance> = [(0, 0)]
  additions: List<Distance> = b.map(item => (item.node_count(), i128(0)))
  for index, addition in additions { row.push(plus(row[index], addition)) }
  for item in a {
    removal: Distance = (item.node_count(), 0)
    var next = [plus(row[0], removal)].list()
    for index, other in b {
      changed = plus(row[index], distance(item, other, :lined_up))
      next.push(
        min(changed, min(plus(row[index + 1], removal), plus(next[index], additions[index])))
      )
    }

    row = next
  }

  row[b.size]
}

fn label_gap(a: Tree, b: Tree) -> i128 {
  match (a.label, b.label) {
    (:number(from), :number(to)) => (i128(to) - from).abs()
    (:text(from), :text(to)) => (to.char_count() - from.char_count()).abs()
    else => 0
  }
}

// Returns up to `count` different values, starting with the nearest to a target.
internal fn nearest(
  values: [Tree],
  target: Tree,
  count: Size,
  pairing: Pairing = :by_place,
) -> List<Tree> {
  var ranked = Set.of(values).map(value => (distance(value, target, pairing), value))
  ranked.sort_by(((away, _)) => away)
  ranked.first_items(count).map(((_, value)) => value)
}
