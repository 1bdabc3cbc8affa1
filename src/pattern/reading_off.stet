// Reads the ties' values off an input, in the lists that can only be lined up in a few ways. That's
// far quicker than trying each of the input's parts for each tie.
//
// A list with room at two spots can share its spare items between them in several ways. The reading
// then forks, with a branch for each way. Forks mustn't multiply, so there's none inside a branch,
// or while an earlier one has left several readings. A list that can't be read is passed over, and
// its ties stay open.

part of pattern

// Returns the first reading that an input matches, with any ties that weren't read left open. Every
// way of lining it up agrees with one of the readings, so if none matches, it doesn't line up.
fn Matcher.matching_reading(self, root: Pattern, input: Tree) -> Reading? {
  claim if @knows(root) {
    match result {
      some(reading) => lines_up(input, @site(root), @demand, reading, false)
      none => @is_dead_end(root, input, [])
    }
  }

  readings = @read_ties(root, input, [List.filled(@wildcards.size, none)], is_in_a_fork: false)
  prove every all: List<Tree?> {
    if @knows(root) and @is_solution(root, input, all) { @leaves_open(readings, all) }
  }

  different = if readings.size > 1 { Set.of(readings).keys() } else { readings }
  for reading in different {
    if @matches_so_far(root, input, reading) { return reading }
  }

  none
}

// Adds the ties in one part of a template to each reading, and drops those that don't agree with
// it.
// allow(may-not-terminate): Each call is for a child of the pattern, or for a list's next child.
fn Matcher.read_ties(
  self,
  pattern: Pattern,
  value: read Tree?,
  take readings: List<Reading>,
  is_in_a_fork: Bool,
) -> List<Reading> {
  claim if @knows(pattern) {
    every all: List<Tree?>, is_excused: Bool {
      if lines_up(value, @site(pattern), @demand, all, is_excused)
          and @leaves_open(old readings, all) {
        @leaves_open(result, all)
      }
    }
  }

  if pattern.wildcard is some(index) {
    return if @is_tied(index) and value is some(tree) {
      @with_value(readings, index, tree)
    } else {
      readings
    }
  }

  if pattern.has_gaps and value is some(list) {
    spare = list.children.size - pattern.children.size
    can_fork = not is_in_a_fork and readings.size == 1
    most_spots = if can_fork { 2 } else { 1 }
    has_few_ways = spare == 0
      or (spare > 0 and pattern.spots.count(spot => @has_room(pattern, spot)) <= most_spots)
    return if has_few_ways {
      @read_items(pattern, 0, list, 0, readings, is_in_a_fork)
    } else {
      readings
    }
  }

  var so_far = readings
  for index, child in pattern.children {
    so_far = @read_ties(child, child_of(value, index), so_far, is_in_a_fork)
  }

  so_far
}

// Reads the items from `from` on, once `done` of a list's children have been placed.
fn Matcher.read_items(
  self,
  list: Pattern,
  done: Size,
  input: Tree,
  from: Size,
  take readings: List<Reading>,
  is_in_a_fork: Bool,
) -> List<Reading> {
  claim if @knows(list) {
    every all: List<Tree?>, is_excused: Bool {
      if rest_lines_up(input, from, @site(list), done, @demand, all, is_excused)
          and @leaves_open(old readings, all) {
        @leaves_open(result, all)
      }
    }
  }

  if done >= list.children.size or readings.is_empty() { return readings }
  (child, items) = (list.children[done], input.children)
  latest = items.size - (list.children.size - done)
  has_room = @has_room(list, list.spots[done])
  prove every all: List<Tree?>, is_excused: Bool, at: Int {
    if @knows(list) and next_lines_up(input, at, @site(list), done, @demand, all, is_excused) {
      at <= latest and (at == latest or @has_room_after(list, done))
    }
  } by {
    placing_the_next(self, list, done, input, at, all, is_excused)
  }

  has_choice =
    has_room and from < latest and list.spots[done + 1..].any(spot => @has_room(list, spot))
  if not has_choice {
    // The last spot with room takes all of the spare items that are left.
    at = if has_room { latest } else { from }
    more = @read_ties(child, items[at].value, readings, is_in_a_fork)
    return @read_items(list, done + 1, input, at + 1, more, is_in_a_fork)
  }

  var branches = List<Reading>()
  for at in from..latest + 1 {
    invariant if @knows(list) {
      every all: List<Tree?>, is_excused: Bool, start: Int {
        if from <= start < at
            and next_lines_up(input, start, @site(list), done, @demand, all, is_excused)
            and @leaves_open(readings, all) {
          @leaves_open(branches, all)
        }
      }
    }

    more = @read_ties(child, items[at].value, readings, is_in_a_fork: true)
    branches.append(@read_items(list, done + 1, input, at + 1, more, is_in_a_fork: true))
  }

  branches
}

// Gives a tie this value in each reading, and drops those that already have another for it.
fn Matcher.with_value(
  self,
  take readings: List<Reading>,
  index: Size,
  value: Tree,
) -> List<Reading> {
  claim every all: List<Tree?> {
    if @leaves_open(old readings, all) and all.get(index) == some(some(value)) {
      @leaves_open(result, all)
    }
  }

  var agreeing = readings
  agreeing.retain(reading => reading[index] is none or reading[index] == value)
  for edit reading in agreeing {
    if reading[index] is none { reading[index] = value }
  }

  agreeing
}
