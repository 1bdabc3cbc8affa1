// Decides whether an input can be lined up with a template that has gaps.

import ./gap { Gap }
import ./template { Rule, Wildcard, child_of }
import ./tree { Place, Tree }

// A part of the original, with what a template has put there.
internal data Pattern {
  part: Tree,
  place: Place,
  // The index of the wildcard that stands here, if one does.
  wildcard: Size?,
  // These leave out the items that have become gaps.
  children: List<Frozen<Pattern>>,
  // There's one before each of those children, and one after the last.
  spots: List<Spot>,
  has_gaps: Bool,
}

internal data Spot { index: Size, has_gap: Bool }

internal fn pattern_of(part: Tree, place: Place, wildcards: [Wildcard], gaps: [Gap]) -> Pattern {
  kept = List
    .filled_by(part.children.size, index => Size(index))
    .filter(index => not gaps.any(gap => gap.covers(place, index)))

  Pattern {
    part,
    place,
    wildcard: wildcards.find_where(wildcard => wildcard.places.has(place)),
    children: kept.map(index => {
      Frozen.of(pattern_of(part.children[index], copy place + [index], wildcards, gaps))
    }),
    spots: (kept + [part.children.size]).map(index => Spot {
      index,
      has_gap: gaps.any(gap => gap.opens(place, index)),
    }),
    has_gaps: gaps.any(gap => gap.list == place),
  }
}

// Whether a value meets this node's own rule.
internal fn Pattern.is_kept_by(self, value: read Tree?) -> Bool {
  node = value else return false
  (node.children.size == @children.size or (@has_gaps and node.children.size > @children.size))
    and node.label == @part.label
    and node.kind == @part.kind
}

// Whether an item has the kind of this list's own.
internal fn Pattern.takes_kind_of(self, item: Tree) -> Bool {
  @part.children.first() is some(first) and first.kind == item.kind
}

// What a lining up has to meet.
internal type Demand =
  | every_rule
  | all_but(Rule)
  // Every rule, with items in every gap and every wildcard replaced.
  | all_changed

internal data Matcher { wildcards: [Wildcard], demand: Demand = :every_rule }

// Whether some one way of lining an input up meets the demand.
internal fn Matcher.accepts(self, root: Pattern, input: Tree) -> Bool {
  if not @matches(root, input, [], false) { return false }
  if @wildcards.all(wildcard => wildcard.places.size == 1) { return true }

  parts = input.distinct_parts()
  @can_tie_each(root, input, parts) and @can_tie(root, input, parts, 0, [])
}

fn Matcher.is_tied(self, index: Size) -> Bool {
  @wildcards[index].places.size > 1 and @demand != :all_but(:equal(index))
}

// Whether each tie can be met with the others left open. One that can't would otherwise be tried
// with every choice of values for those before it.
fn Matcher.can_tie_each(self, root: Pattern, input: Tree, parts: [Tree]) -> Bool {
  var start: Size = 0
  for index in 0..@wildcards.size {
    if not @is_tied(index) { continue }
    open: List<Tree?> = List.filled(index, none)
    start = find_around(parts.size, start, at => {
      @matches(root, input, open + [some(parts[at])], false)
    }) else return false
  }

  true
}

// Tries each of the input's parts as the value of each tie in turn. Once the values are chosen,
// each list can be lined up by itself.
//
// `values` has an entry for each wildcard so far, which is none if it isn't tied. The input has to
// match with those, and with the later ties left open.
// allow(may-not-terminate): Each call has one more value, and none is made once they're all there.
fn Matcher.can_tie(
  self,
  root: Pattern,
  input: Tree,
  parts: [Tree],
  start: Size,
  values: [Tree?],
) -> Bool {
  if values.size >= @wildcards.size { return true }
  if not @is_tied(values.size) { return @can_tie(root, input, parts, start, values + [none]) }
  find_around(parts.size, start, at => {
    more = values + [some(parts[at])]
    @matches(root, input, more, false) and @can_tie(root, input, parts, at, more)
  }) is not none
}

// Searches the indexes from `start` on, and then those before it. Ties and parts are both in
// reading order, so a tie's value is usually soon after the last one's.
fn find_around(count: Size, start: Size, is_found: fn(Size) -> Bool) -> Size? {
  for at in start..count {
    if is_found(at) { return at }
  }

  for at in 0..start {
    if is_found(at) { return at }
  }

  none
}

// `is_excused` says that a node above this one has changed.
// allow(may-not-terminate): Each call is for a child of the pattern, or for a list's next child.
fn Matcher.matches(
  self,
  pattern: Pattern,
  value: read Tree?,
  values: [Tree?],
  is_excused: Bool,
) -> Bool {
  if pattern.wildcard is some(index) {
    if values.get(index) is some(some(tied)) and value != tied { return false }
    if @demand is :all_changed and value == pattern.part { return false }
    return @wildcards[index].is_suited_by(value, is_excused)
      or @demand == :all_but(:condition(index))
  }

  is_kept = pattern.is_kept_by(value)
  if not (is_kept or (@demand is :all_but(:exact(place)) and place == pattern.place)) {
    return false
  }

  excuses = is_excused or not is_kept
  if pattern.has_gaps and value is some(list) {
    return if list.children.size < pattern.children.size {
      @matches_too_few(pattern, list.children, values)
    } else {
      @earliest_start(pattern, 0, list.children, 0, values, excuses) == 0
    }
  }

  for index, child in pattern.children {
    if not @matches(child, child_of(value, index), values, excuses) { return false }
  }

  true
}

// Whether every item can be lined up with one of a list's children, and the rest can do without.
fn Matcher.matches_too_few(self, list: Pattern, items: [Frozen<Tree>], values: [Tree?]) -> Bool {
  // For each index, whether the items from there on line up with the children that are done.
  var ends = List.filled_by(items.size + 1, at => at == items.size)
  for child in reverse list.children {
    can_go = @matches(child, none, values, true)
    for at in 0..ends.size {
      ends[at] = (can_go and ends[at])
        or (at < items.size and ends[at + 1] and @matches(child, items[at].value, values, true))
    }
  }

  ends[0]
}

// Whether an item may be left over at a spot in a list.
fn Matcher.can_skip(self, list: Pattern, spot: Spot, item: Tree) -> Bool {
  has_room = spot.has_gap
    or (@demand is :all_but(:no_gap(place, index)) and index == spot.index and place == list.place)
  has_room
    and (list.takes_kind_of(item)
      or (@demand is :all_but(:item_kind(place)) and place == list.place))
}

// Returns `from` if the items from there on line up with what's left of a list once `done` of its
// children have been placed. If they don't, returns a later index such that no start before it
// would do either, or none if no later start would. The gaps before then skip to that index, so no
// child is tried twice on one item.
fn Matcher.earliest_start(
  self,
  list: Pattern,
  done: Size,
  items: [Frozen<Tree>],
  from: Size,
  values: [Tree?],
  is_excused: Bool,
) -> Size? {
  var at = from
  var next = if @demand is :all_changed and list.spots[done].has_gap { from + 1 } else { from }
  while next <= items.size {
    for skipped in reverse at..next {
      if not @can_skip(list, list.spots[done], items[skipped]) { return skipped + 1 }
    }

    at = next
    next = if done == list.children.size {
      items.size
    } else if at < items.size
        and @matches(list.children[done], items[at].value, values, is_excused) {
      (try @earliest_start(list, done + 1, items, at + 1, values, is_excused)) - 1
    } else {
      at + 1
    }

    if next == at { return from }
  }

  none
}
