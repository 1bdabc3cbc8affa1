// Shows that a pattern stands for its part of a template, and that leaving a tie open loses no
// lining up.

part of pattern

// Whether a pattern has what a template has at a site.
internal spec fn describes(pattern: Pattern, site: Site) -> Bool {
  pattern.part == site.part
    and pattern.place == site.place
    and pattern.wildcard == wildcard_at(site)
    and pattern.has_gaps == has_gaps(site)
    and pattern.children.size == kept_in(site).size
    and pattern.spots.size == kept_in(site).size + 1
    and (every done in 0..pattern.spots.size {
      pattern.spots[done].index == spot_after(site, done)
        and pattern.spots[done].has_gap == has_gap_at(site, spot_after(site, done))
    })
    and every done in 0..pattern.children.size {
      describes(pattern.children[done], child_site(site, done))
    }
}

spec fn kept_before(site: Site, end: Int) -> [Int] {
  range_list(0, end).filter(index => not became_a_gap(site, index))
}

proof fn keeping_one_more(site: Site, index: Int) {
  spec done = kept_before(site, index).size

  require 0 <= index < site.part.children.size

  claim kept_before(site, index + 1).size == if became_a_gap(site, index) { done } else { done + 1 }
  claim became_a_gap(site, index) or kept_in(site).get(done) == index

  size = site.part.children.size
  prove range_list(0, size) == range_list(0, index) + [index] + range_list(index + 1, size)
}

spec fn Matcher.terms(self) -> Terms { Terms { wildcards: @wildcards, gaps: @gaps } }

spec fn Matcher.site(self, pattern: Pattern) -> Site {
  Site { terms: @terms(), part: pattern.part, place: pattern.place }
}

// Whether a pattern was made from these wildcards and gaps.
spec fn Matcher.knows(self, pattern: Pattern) -> Bool { describes(pattern, @site(pattern)) }

// Whether an input lines up with these values for all of the ties.
spec fn Matcher.is_solution(self, root: Pattern, input: Tree, values: [Tree?]) -> Bool {
  settles_ties(values, input, @terms(), @demand)
    and lines_up(input, @site(root), @demand, values, false)
}

// Whether no solution agrees with this reading.
spec fn Matcher.is_dead_end(self, root: Pattern, input: Tree, reading: Reading) -> Bool {
  every all: List<Tree?> {
    not (@is_solution(root, input, all) and is_looser(reading, all))
  }
}

spec fn are_parts_of(parts: [Tree], input: Tree) -> Bool {
  every value: Tree { parts.has(value) == is_part_of(value, input) }
}

// Whether each tie that has a value in one list has that value in another.
spec fn is_looser(loose: [Tree?], tight: [Tree?]) -> Bool {
  every index in 0..loose.size {
    loose[index] is none or (index < tight.size and loose[index] == tight[index])
  }
}

// Whether some values settle every tie, and agree with one of the readings.
spec fn Matcher.leaves_open(self, readings: [Reading], all: [Tree?]) -> Bool {
  (every index in 0..@wildcards.size {
    if needs_one_value(@terms(), @demand, index) { all.get(index) is some(some(_)) }
  }) and any reading in readings { is_looser(reading, all) }
}

spec fn Matcher.has_room_after(self, list: Pattern, done: Int) -> Bool {
  any later in 0..list.spots.size { later > done and @has_room(list, list.spots[later]) }
}

// A child leaves an item for each one after it, and no more unless a later spot has room.
proof fn placing_the_next(
  matcher: Matcher,
  list: Pattern,
  done: Int,
  input: Tree,
  at: Int,
  values: [Tree?],
  is_excused: Bool,
) {
  spec site = matcher.site(list)
  spec latest = input.children.size - (list.children.size - done)

  require 0 <= done <= list.children.size

  claim if matcher.knows(list)
      and next_lines_up(input, at, site, done, matcher.demand, values, is_excused) {
    at <= latest and (at == latest or matcher.has_room_after(list, done))
  }

  decreases list.children.size - done

  if done < list.children.size {
    prove every next: Int {
      if matcher.knows(list)
          and next_lines_up(input, next, site, done + 1, matcher.demand, values, is_excused) {
        next <= latest + 1 and (next == latest + 1 or matcher.has_room_after(list, done + 1))
      }
    } by {
      placing_the_next(matcher, list, done + 1, input, next, values, is_excused)
    }
  }
}

// A reading that doesn't line up can't be made to by settling more ties.
proof fn dead_end(matcher: Matcher, root: Pattern, input: Tree, reading: Reading) {
  claim every all: List<Tree?> {
    if matcher.is_solution(root, input, all) and is_looser(reading, all) {
      lines_up(input, matcher.site(root), matcher.demand, reading, false)
    }
  } by {
    loosening(input, matcher.site(root), matcher.demand, reading, all, false)
  }
}

proof fn trying_every_part(
  matcher: Matcher,
  root: Pattern,
  input: Tree,
  parts: [Tree],
  reading: Reading,
) {
  spec is_tied =
    are_parts_of(parts, input) and needs_one_value(matcher.terms(), matcher.demand, reading.size)
  spec all_failed = every at in 0..parts.size {
    matcher.is_dead_end(root, input, reading + [some(parts[at])])
  }

  claim if is_tied and all_failed { matcher.is_dead_end(root, input, reading) }
}

proof fn loosening(
  value: Tree?,
  site: Site,
  demand: Demand,
  loose: [Tree?],
  tight: [Tree?],
  is_excused: Bool,
) {
  require is_looser(loose, tight)
  claim if lines_up(value, site, demand, tight, is_excused) {
    lines_up(value, site, demand, loose, is_excused)
  }

  decreases (node_count(site.part), kept_in(site).size + 1)

  excuses = is_excused or not keeps_node(value, site)
  if value is some(list) {
    loosening_the_rest(list, 0, site, 0, demand, loose, tight, excuses)
    loosening_too_few(list, 0, site, 0, demand, loose, tight)
  }

  prove every index in 0..kept_in(site).size {
    if lines_up(item_at(value, index), child_site(site, index), demand, tight, excuses) {
      lines_up(item_at(value, index), child_site(site, index), demand, loose, excuses)
    }
  } by {
    loosening(item_at(value, index), child_site(site, index), demand, loose, tight, excuses)
  }
}

proof fn loosening_the_rest(
  list: Tree,
  from: Int,
  site: Site,
  done: Int,
  demand: Demand,
  loose: [Tree?],
  tight: [Tree?],
  is_excused: Bool,
) {
  require is_looser(loose, tight)
  claim if rest_lines_up(list, from, site, done, demand, tight, is_excused) {
    rest_lines_up(list, from, site, done, demand, loose, is_excused)
  }

  decreases (node_count(site.part), kept_in(site).size - done)

  prove every at in from..=list.children.size {
    if next_lines_up(list, at, site, done, demand, tight, is_excused) {
      next_lines_up(list, at, site, done, demand, loose, is_excused)
    }
  } by {
    if 0 <= done < kept_in(site).size {
      loosening(item_at(list, at), child_site(site, done), demand, loose, tight, is_excused)
      loosening_the_rest(list, at + 1, site, done + 1, demand, loose, tight, is_excused)
    }
  }
}

proof fn loosening_too_few(
  list: Tree,
  at: Int,
  site: Site,
  done: Int,
  demand: Demand,
  loose: [Tree?],
  tight: [Tree?],
) {
  require is_looser(loose, tight)
  claim if too_few_line_up(list, at, site, done, demand, tight) {
    too_few_line_up(list, at, site, done, demand, loose)
  }

  decreases (node_count(site.part), kept_in(site).size - done)

  if 0 <= done < kept_in(site).size {
    loosening(none, child_site(site, done), demand, loose, tight, true)
    loosening(item_at(list, at), child_site(site, done), demand, loose, tight, true)
    loosening_too_few(list, at, site, done + 1, demand, loose, tight)
    loosening_too_few(list, at + 1, site, done + 1, demand, loose, tight)
  }
}
