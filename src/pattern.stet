// Decides whether an input can be lined up with a template that has gaps.

part tie_values, proofs/pattern

import ./gap { Gap }
import ./lining_up {
  Site, Terms, became_a_gap, can_add, can_leave_over, can_line_up, child_site, has_gap_at, has_gaps,
  is_part_of, item_at, keeps_node, kept_in, lines_up, needs_one_value, next_lines_up, node_count,
  rest_lines_up, settles, settles_ties, spot_after, too_few_line_up, wildcard_at,
}
import ./rule { Demand, Rule }
import ./tree { Place, Tree, child_of }
import ./wildcard { Wildcard }

// A part of the original, with what a template has put there.
internal data Pattern {
  part: Tree,
  place: Place,
  // The index of the wildcard that stands here, if one does.
  wildcard: Size?,
  // These leave out the items that have become gaps.
  children: List<Frozen<Pattern>>,
  // There's one before each of those children, and one after the last.
  spots: List<Spot>,
  has_gaps: Bool,
}

internal data Spot { index: Size, has_gap: Bool }

internal fn pattern_of(part: Tree, place: Place, wildcards: [Wildcard], gaps: [Gap]) -> Pattern {
  spec site = Site { terms: Terms { wildcards, gaps }, part, place }

  claim describes(result, site)

  var children = List<Frozen<Pattern>>(), spots = List<Spot>()
  for index, child in part.children {
    invariant children.size == spots.size == kept_before(site, index).size
    invariant every done in 0..spots.size {
      spots[done].index == spot_after(site, done)
        and spots[done].has_gap == has_gap_at(site, spot_after(site, done))
        and describes(children[done], child_site(site, done))
    }

    proof keeping_one_more(site, index)
    if gaps.any(gap => gap.covers(place, index)) { continue }
    children.push(Frozen.of(pattern_of(child, copy place + [index], wildcards, gaps)))
    spots.push(spot_at(place, index, gaps))
  }

  spots.push(spot_at(place, part.children.size, gaps))
  Pattern {
    part,
    place,
    wildcard: wildcards.find_where(wildcard => wildcard.places.has(place)),
    children,
    spots,
    has_gaps: gaps.any(gap => gap.list == place),
  }
}

fn spot_at(list: Place, index: Size, gaps: [Gap]) -> Spot {
  Spot { index, has_gap: gaps.any(gap => gap.opens(list, index)) }
}

// Whether a value meets this node's own rule.
internal fn Pattern.is_kept_by(self, value: read Tree?) -> Bool {
  node = value else return false
  (node.children.size == @children.size or (@has_gaps and node.children.size > @children.size))
    and node.label == @part.label
    and node.kind == @part.kind
}

// Whether an item has the kind of this list's own.
internal fn Pattern.takes_kind_of(self, item: Tree) -> Bool {
  @part.children.first() is some(first) and first.kind == item.kind
}

// The code finds the gaps in a pattern, so only the claims read them here.
internal data Matcher { wildcards: [Wildcard], gaps: [Gap], demand: Demand = :every_rule }

// Whether some one way of lining an input up meets the demand.
internal fn Matcher.accepts(self, root: Pattern, input: Tree) -> Bool {
  claim if @knows(root) and root.place.is_empty() {
    result == can_line_up(input, root.part, @terms(), @demand)
  }

  if not @matches_so_far(root, input, []) { return false }
  if @wildcards.all(wildcard => wildcard.places.size == 1) {
    spec open: List<Tree?> = @wildcards.map(_ => none)
    proof loosening(input, @site(root), @demand, open, [], false)
    return true
  }

  reading = @matching_reading(root, input) else return false
  parts = input.distinct_parts()
  @is_complete(reading, parts)
    or (@can_tie_each(root, input, parts) and @can_tie(root, input, parts, 0, []))
}

fn Matcher.is_tied(self, index: Size) -> Bool {
  @wildcards[index].places.size > 1 and @demand != :all_but(:equal(index))
}

// Whether each tie can be met with the others left open. One that can't would otherwise be tried
// with every choice of values for those before it.
fn Matcher.can_tie_each(self, root: Pattern, input: Tree, parts: [Tree]) -> Bool {
  claim if @knows(root) and are_parts_of(parts, input) and not result {
    @is_dead_end(root, input, [])
  }

  var start: Size = 0
  for index in 0..@wildcards.size {
    if not @is_tied(index) { continue }
    start = @find_value(root, input, parts, start, List.filled(index, none)) else return false
  }

  true
}

// Returns the index of a part that the next wildcard can take as its value.
fn Matcher.find_value(
  self,
  root: Pattern,
  input: Tree,
  parts: [Tree],
  start: Size,
  values: [Tree?],
) -> Size? {
  claim if @knows(root)
      and are_parts_of(parts, input)
      and needs_one_value(@terms(), @demand, values.size)
      and result is none {
    @is_dead_end(root, input, values)
  }

  order = around(parts.size, start)
  for at in order {
    if @matches_so_far(root, input, values + [some(parts[at])]) { return at }
  }

  proof trying_every_part(self, root, input, parts, values)
  none
}

// Tries each of the input's parts as the value of each tie in turn. Once the values are chosen,
// each list can be lined up by itself.
//
// `values` has an entry for each wildcard so far, which is none if it isn't tied. The input has to
// match with those, and with the later ties left open.
// allow(may-not-terminate): Each call has one more value, and none is made once they're all there.
fn Matcher.can_tie(
  self,
  root: Pattern,
  input: Tree,
  parts: [Tree],
  start: Size,
  values: [Tree?],
) -> Bool {
  spec is_ready = @knows(root) and are_parts_of(parts, input) and values.size <= @wildcards.size
  spec is_settled = lines_up(input, @site(root), @demand, values, false)
    and every index in 0..values.size {
      settles(values[index], input, needs_one_value(@terms(), @demand, index))
    }

  claim if is_ready and is_settled and result {
    any all: List<Tree?> { @is_solution(root, input, all) }
  }

  claim if is_ready and not result { @is_dead_end(root, input, values) }

  if values.size >= @wildcards.size { return true }

  if not @is_tied(values.size) {
    proof loosening(input, @site(root), @demand, values + [none], values, false)
    return @can_tie(root, input, parts, start, values + [none])
  }

  order = around(parts.size, start)
  for tried, at in order {
    invariant if is_ready {
      every earlier in order[..tried] {
        earlier < parts.size and @is_dead_end(root, input, values + [some(parts[earlier])])
      }
    }

    more = values + [some(parts[at])]
    if @matches_so_far(root, input, more) and @can_tie(root, input, parts, at, more) { return true }
  }

  proof trying_every_part(self, root, input, parts, values)
  false
}

// Whether an input matches with these values for the first wildcards, and the later ties left open.
fn Matcher.matches_so_far(self, root: Pattern, input: Tree, values: [Tree?]) -> Bool {
  claim if @knows(root) and result { lines_up(input, @site(root), @demand, values, false) }
  claim if @knows(root) and not result { @is_dead_end(root, input, values) }

  proof dead_end(self, root, input, values)
  @matches(root, input, values, false)
}

// Returns the indexes from `start` on, and then those before it. Ties and parts are both in reading
// order, so a tie's value is usually soon after the last one's.
fn around(count: Size, start: Size) -> List<Size> {
  claim every at in 0..count { result.has(at) }

  indexes = List.filled_by(count, at => Size(at))
  indexes[start..] + indexes[..start]
}

// `is_excused` says that a node above this one has changed.
// allow(may-not-terminate): Each call is for a child of the pattern, or for a list's next child.
fn Matcher.matches(
  self,
  pattern: Pattern,
  value: read Tree?,
  values: [Tree?],
  is_excused: Bool,
) -> Bool {
  claim if @knows(pattern) {
    result == lines_up(value, @site(pattern), @demand, values, is_excused)
  }

  spec site = @site(pattern)
  if pattern.wildcard is some(index) {
    if values.get(index) is some(some(tied)) and value != tied { return false }
    if @demand is :all_changed and value == pattern.part { return false }
    return @wildcards[index].is_suited_by(value, is_excused)
      or @demand == :all_but(:condition(index))
  }

  is_kept = pattern.is_kept_by(value)
  if not (is_kept or (@demand is :all_but(:exact(place)) and place == pattern.place)) {
    return false
  }

  excuses = is_excused or not is_kept
  if pattern.has_gaps and value is some(list) {
    return if list.children.size < pattern.children.size {
      @matches_too_few(pattern, list, values)
    } else {
      @earliest_start(pattern, 0, list, 0, values, excuses) == 0
    }
  }

  for index, child in pattern.children {
    invariant if @knows(pattern) {
      every done in 0..index {
        lines_up(item_at(value, done), child_site(site, done), @demand, values, excuses)
      }
    }

    if not @matches(child, child_of(value, index), values, excuses) { return false }
  }

  true
}

// Whether every item can be lined up with one of a list's children, and the rest can do without.
fn Matcher.matches_too_few(self, list: Pattern, input: Tree, values: [Tree?]) -> Bool {
  claim if @knows(list) {
    result == too_few_line_up(input, 0, @site(list), 0, @demand, values)
  }

  items = input.children

  // For each index, whether the items from there on line up with the children that are done.
  var ends = List.filled_by(items.size + 1, at => at == items.size)
  for done, child in reverse list.children {
    invariant if @knows(list) {
      every at in 0..ends.size {
        ends[at] == too_few_line_up(input, at, @site(list), done, @demand, values)
      }
    }

    can_go = @matches(child, none, values, true)
    later = ends
    ends = List.filled_by(later.size, at => {
      (can_go and later[at])
        or (at < items.size and later[at + 1] and @matches(child, items[at].value, values, true))
    })
  }

  ends[0]
}

fn Matcher.has_room(self, list: Pattern, spot: Spot) -> Bool {
  spot.has_gap
    or (@demand is :all_but(:no_gap(place, index)) and index == spot.index and place == list.place)
}

// Whether an item may be left over at a spot in a list.
fn Matcher.can_skip(self, list: Pattern, spot: Spot, item: Tree) -> Bool {
  @has_room(list, spot)
    and (list.takes_kind_of(item)
      or (@demand is :all_but(:item_kind(place)) and place == list.place))
}

// Returns `from` if the items from there on line up with what's left of a list once `done` of its
// children have been placed. If they don't, returns a later index such that no start before it
// would do either, or none if no later start would. The gaps before then skip to that index, so no
// child is tried twice on one item.
fn Matcher.earliest_start(
  self,
  list: Pattern,
  done: Size,
  input: Tree,
  from: Size,
  values: [Tree?],
  is_excused: Bool,
) -> Size? {
  spec site = @site(list)

  claim if result is some(start) { start >= from }
  claim if @knows(list) and done <= list.children.size {
    if result == from {
      rest_lines_up(input, from, site, done, @demand, values, is_excused)
    } else {
      every start in from..(result else (input.children.size + 1)) {
        not rest_lines_up(input, start, site, done, @demand, values, is_excused)
      }
    }
  }

  items = input.children
  var at = from
  var next = if @demand is :all_changed and list.spots[done].has_gap { from + 1 } else { from }
  spec first = next
  while next <= items.size {
    // The items before `at` can be left over, and the next child can't stand before `next`.
    invariant from <= at <= next and first <= next
    invariant if @knows(list) and done <= list.children.size {
      (every index in from..at {
        index < items.size and can_add(items[index], site, spot_after(site, done), @demand)
      })
        and every index in first..next {
          not next_lines_up(input, index, site, done, @demand, values, is_excused)
        }
    }

    for skipped in reverse at..next {
      if not @can_skip(list, list.spots[done], items[skipped]) { return skipped + 1 }
    }

    at = next
    next = if done == list.children.size {
      items.size
    } else if at < items.size
        and @matches(list.children[done], items[at].value, values, is_excused) {
      (try @earliest_start(list, done + 1, input, at + 1, values, is_excused)) - 1
    } else {
      at + 1
    }

    if next == at { return from }
  }

  none
}
