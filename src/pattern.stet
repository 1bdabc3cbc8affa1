// Decides whether an input can be lined up with a template that has gaps.

import ./gap { Gap }
import ./template { Wildcard }
import ./tree { Place, Tree }

// A part of the original, with what a template has put there.
internal data Pattern {
  part: Tree,
  place: Place,
  // The index of the wildcard that stands here, if one does.
  wildcard: Size?,
  // These leave out the items that have become gaps.
  children: List<Frozen<Pattern>>,
  // There's one before each of those children, and one after the last.
  spots: List<Spot>,
  has_gaps: Bool,
}

internal data Spot { index: Size, has_gap: Bool }

internal fn pattern_of(part: Tree, place: Place, wildcards: [Wildcard], gaps: [Gap]) -> Pattern {
  kept = List
    .filled_by(part.children.size, index => Size(index))
    .filter(index => not gaps.any(gap => gap.covers(place, index)))

  Pattern {
    part,
    place,
    wildcard: wildcards.find_where(wildcard => wildcard.places.has(place)),
    children: kept.map(index => {
      Frozen.of(pattern_of(part.children[index], copy place + [index], wildcards, gaps))
    }),
    spots: (kept + [part.children.size]).map(index => Spot {
      index,
      has_gap: gaps.any(gap => gap.opens(place, index)),
    }),
    has_gaps: gaps.any(gap => gap.list == place),
  }
}

// Whether a value meets this node's own rule.
internal fn Pattern.is_kept_by(self, value: read Tree?) -> Bool {
  node = value else return false
  (node.children.size == @children.size or (@has_gaps and node.children.size > @children.size))
    and node.label == @part.label
    and node.kind == @part.kind
}

// Whether an item has the kind of this list's own.
internal fn Pattern.takes_kind_of(self, item: Tree) -> Bool {
  @part.children.first() is some(first) and first.kind == item.kind
}

internal data Matcher { wildcards: [Wildcard] }

// Whether some one way of lining an input up meets every rule.
internal fn Matcher.accepts(self, root: Pattern, input: Tree) -> Bool {
  var parts = Set<Tree>()
  if @wildcards.any(wildcard => wildcard.places.size > 1) { add_parts(input, edit parts) }
  @can_tie(root, input, parts.keys(), [])
}

fn add_parts(tree: Tree, edit parts: Set<Tree>) {
  parts.add(tree)
  for child in tree.children { add_parts(child, edit parts) }
}

// Tries each of the input's parts as the value of each tie in turn. `values` has an entry for each
// wildcard so far, which is none if it needs no one value. Once the values are chosen, each list
// can be lined up by itself.
fn Matcher.can_tie(self, root: Pattern, input: Tree, parts: [Tree], values: [Tree?]) -> Bool {
  if values.size >= @wildcards.size { return @matches(root, input, values) }
  if @wildcards[values.size].places.size == 1 {
    return @can_tie(root, input, parts, values + [none])
  }

  // If the input doesn't match with the later ties left open, no values for them will help.
  @matches(root, input, values)
    and parts.any(part => @can_tie(root, input, parts, values + [some(part)]))
}

fn Matcher.matches(self, pattern: Pattern, value: Tree, values: [Tree?]) -> Bool {
  if pattern.wildcard is some(index) {
    if values.get(index) is some(some(tied)) and value != tied { return false }
    return @wildcards[index].admits(value)
  }

  if not pattern.is_kept_by(value) { return false }
  if pattern.has_gaps {
    return @earliest_start(pattern, 0, value.children, 0, values) == 0
  }

  for index, child in pattern.children {
    if not @matches(child, value.children[index], values) { return false }
  }

  true
}

// Returns `from` if the items from there on line up with what's left of a list once `done` of its
// children have been placed. If they don't, returns a later index such that no start before it
// would do either, or none if no later start would. The gaps before then skip to that index, so no
// child is tried twice on one item.
fn Matcher.earliest_start(
  self,
  list: Pattern,
  done: Size,
  items: [Frozen<Tree>],
  from: Size,
  values: [Tree?],
) -> Size? {
  var at = from, next = from
  while next <= items.size {
    for skipped in reverse at..next {
      if not (list.spots[done].has_gap and list.takes_kind_of(items[skipped])) {
        return skipped + 1
      }
    }

    at = next
    next = if done == list.children.size {
      items.size
    } else if at < items.size and @matches(list.children[done], items[at], values) {
      (try @earliest_start(list, done + 1, items, at + 1, values)) - 1
    } else {
      at + 1
    }

    if next == at { return from }
  }

  none
}
