// Measures how alike two trees are, so that we can pick the values that are nearest to a part.

import ./tree { Tree }

// How many nodes differ, and then how far their numbers and lengths have moved in all.
internal type Distance = (Int, i128)

internal fn distance(a: Tree, b: Tree) -> Distance {
  var nodes = if a.kind == b.kind and a.label == b.label { 0 } else { 1 }
  var moved = label_gap(a, b)
  paired = min(a.children.size, b.children.size)
  for index in 0..paired {
    (child_nodes, child_moved) = distance(a.children[index], b.children[index])
    nodes += child_nodes
    moved += child_moved
  }

  for extra in a.children[paired..] { nodes += extra.node_count() }
  for extra in b.children[paired..] { nodes += extra.node_count() }
  (nodes, moved)
}

fn label_gap(a: Tree, b: Tree) -> i128 {
  match (a.label, b.label) {
    (:number(from), :number(to)) => (i128(to) - from).abs()
    (:text(from), :text(to)) => (to.char_count() - from.char_count()).abs()
    else => 0
  }
}

// Returns up to `count` different values, starting with the nearest to a target.
internal fn nearest(values: [Tree], target: Tree, count: Size) -> List<Tree> {
  var ranked = Set.of(values).map(value => (distance(value, target), value))
  ranked.sort_by(((away, _)) => away)
  ranked.first_items(count).map(((_, value)) => value)
}
