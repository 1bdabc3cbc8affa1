// Decides whether an input can be lined up with a template that has gaps. This file lines it up for
// given values of the ties, and pattern/ties.stet looks for those values.

part pattern/ties, pattern/reading_off, proofs/pattern

import ./gap { Gap }
import ./lining_up {
  Site, Terms, became_a_gap, can_add, can_leave_over, can_line_up, child_site, has_gap_at, has_gaps,
  is_part_of, item_at, keeps_node, kept_in, lines_up, needs_one_value, next_lines_up, node_count,
  rest_lines_up, settles, settles_ties, spot_after, too_few_line_up, wildcard_at,
}
import ./rule { Demand, Rule }
import ./tree { Place, Tree, child_of }
import ./wildcard { Wildcard }

// A part of the original, with what a template has put there.
internal data Pattern {
  part: Tree,
  place: Place,
  // The index of the wildcard that stands here, if one does.
  wildcard: Size?,
  // These leave out the items that have become gaps.
  children: List<Frozen<Pattern>>,
  // There's one before each of those children, and one after the last.
  spots: List<Spot>,
  has_gaps: Bool,
}

internal data Spot { index: Size, has_gap: Bool }

internal fn pattern_of(part: Tree, place: Place, wildcards: [Wildcard], gaps: [Gap]) -> Pattern {
  spec site = Site { terms: Terms { wildcards, gaps }, part, place }

  claim describes(result, site)

  var children = List<Frozen<Pattern>>(), spots = List<Spot>()
  for index, child in part.children {
    invariant children.size == spots.size == kept_before(site, index).size
    invariant every done in 0..spots.size {
      spots[done].index == spot_after(site, done)
        and spots[done].has_gap == has_gap_at(site, spot_after(site, done))
        and describes(children[done], child_site(site, done))
    }

    proof keeping_one_more(site, index)
    if gaps.any(gap => gap.covers(place, index)) { continue }
    children.push(Frozen.of(pattern_of(child, copy place + [index], wildcards, gaps)))
    spots.push(spot_at(place, index, gaps))
  }

  spots.push(spot_at(place, part.children.size, gaps))
  Pattern {
    part,
    place,
    wildcard: wildcards.find_where(wildcard => wildcard.places.has(place)),
    children,
    spots,
    has_gaps: gaps.any(gap => gap.list == place),
  }
}

fn spot_at(list: Place, index: Size, gaps: [Gap]) -> Spot {
  Spot { index, has_gap: gaps.any(gap => gap.opens(list, index)) }
}

// Whether a value meets this node's own rule.
internal fn Pattern.is_kept_by(self, value: read Tree?) -> Bool {
  node = value else return false
  (node.children.size == @children.size or (@has_gaps and node.children.size > @children.size))
    and node.label == @part.label
    and node.kind == @part.kind
}

// Whether an item has the kind of this list's own.
internal fn Pattern.takes_kind_of(self, item: Tree) -> Bool {
  @part.children.first() is some(first) and first.kind == item.kind
}

// The code finds the gaps in a pattern, so only the claims read them here.
internal data Matcher { wildcards: [Wildcard], gaps: [Gap], demand: Demand = :every_rule }

// Whether a value can stand for a part of the template, given a reading of the ties. `is_excused`
// says that a node above this one has changed.
// allow(may-not-terminate): Each call is for a child of the pattern, or for a list's next child.
fn Matcher.matches(
  self,
  pattern: Pattern,
  value: read Tree?,
  reading: Reading,
  is_excused: Bool,
) -> Bool {
  claim if @knows(pattern) {
    result == lines_up(value, @site(pattern), @demand, reading, is_excused)
  }

  spec site = @site(pattern)
  if pattern.wildcard is some(index) {
    if reading.get(index) is some(some(tied)) and value != tied { return false }
    if @demand is :all_changed and value == pattern.part { return false }
    return @wildcards[index].is_suited_by(value, is_excused)
      or @demand == :all_but(:condition(index))
  }

  is_kept = pattern.is_kept_by(value)
  if not (is_kept or (@demand is :all_but(:exact(place)) and place == pattern.place)) {
    return false
  }

  excuses = is_excused or not is_kept
  if pattern.has_gaps and value is some(list) {
    return if list.children.size < pattern.children.size {
      @matches_too_few(pattern, list, reading)
    } else {
      @earliest_start(pattern, 0, list, 0, reading, excuses) == 0
    }
  }

  for index, child in pattern.children {
    invariant if @knows(pattern) {
      every done in 0..index {
        lines_up(item_at(value, done), child_site(site, done), @demand, reading, excuses)
      }
    }

    if not @matches(child, child_of(value, index), reading, excuses) { return false }
  }

  true
}

// Whether every item can be lined up with one of a list's children, and the rest can do without.
fn Matcher.matches_too_few(self, list: Pattern, input: Tree, reading: Reading) -> Bool {
  claim if @knows(list) {
    result == too_few_line_up(input, 0, @site(list), 0, @demand, reading)
  }

  items = input.children

  // For each index, whether the items from there on line up with the children that are done.
  var ends = List.filled_by(items.size + 1, at => at == items.size)
  for done, child in reverse list.children {
    invariant if @knows(list) {
      every at in 0..ends.size {
        ends[at] == too_few_line_up(input, at, @site(list), done, @demand, reading)
      }
    }

    can_go = @matches(child, none, reading, true)
    later = ends
    ends = List.filled_by(later.size, at => {
      (can_go and later[at])
        or (at < items.size and later[at + 1] and @matches(child, items[at].value, reading, true))
    })
  }

  ends[0]
}

fn Matcher.has_room(self, list: Pattern, spot: Spot) -> Bool {
  spot.has_gap
    or (@demand is :all_but(:no_gap(place, index)) and index == spot.index and place == list.place)
}

// Whether an item may be left over at a spot in a list.
fn Matcher.can_skip(self, list: Pattern, spot: Spot, item: Tree) -> Bool {
  @has_room(list, spot)
    and (list.takes_kind_of(item)
      or (@demand is :all_but(:item_kind(place)) and place == list.place))
}

// Returns `from` if the items from there on line up with what's left of a list once `done` of its
// children have been placed. If they don't, returns a later index such that no start before it
// would do either, or none if no later start would. The gaps before then skip to that index, so no
// child is tried twice on one item.
fn Matcher.earliest_start(
  self,
  list: Pattern,
  done: Size,
  input: Tree,
  from: Size,
  reading: Reading,
  is_excused: Bool,
) -> Size? {
  spec site = @site(list)

  claim if result is some(start) { start >= from }
  claim if @knows(list) and done <= list.children.size {
    if result == from {
      rest_lines_up(input, from, site, done, @demand, reading, is_excused)
    } else {
      every start in from..(result else (input.children.size + 1)) {
        not rest_lines_up(input, start, site, done, @demand, reading, is_excused)
      }
    }
  }

  items = input.children
  var at = from
  var next = if @demand is :all_changed and list.spots[done].has_gap { from + 1 } else { from }
  spec first = next
  while next <= items.size {
    // The items before `at` can be left over, and the next child can't stand before `next`.
    invariant from <= at <= next and first <= next
    invariant if @knows(list) and done <= list.children.size {
      (every index in from..at {
        index < items.size and can_add(items[index], site, spot_after(site, done), @demand)
      })
        and every index in first..next {
          not next_lines_up(input, index, site, done, @demand, reading, is_excused)
        }
    }

    for skipped in reverse at..next {
      if not @can_skip(list, list.spots[done], items[skipped]) { return skipped + 1 }
    }

    at = next
    next = if done == list.children.size {
      items.size
    } else if at < items.size
        and @matches(list.children[done], items[at].value, reading, is_excused) {
      (try @earliest_start(list, done + 1, input, at + 1, reading, is_excused)) - 1
    } else {
      at + 1
    }

    if next == at { return from }
  }

  none
}
