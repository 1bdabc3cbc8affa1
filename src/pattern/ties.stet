// Finds one value for each tie, such that an input lines up. Once the ties have their values, each
// list can be lined up by itself, which is quick. But trying each of the input's parts for each tie
// can take exponential time, so `accepts` goes through these steps, and stops when one decides.
//
// 1. `matches_so_far` lines the input up with every tie left open. If that fails, no values could
//    help. If it works and there are no ties, that's all.
// 2. `matching_reading` reads the values off the input, where its lists leave little choice. The
//    answer is no if none of those readings matches, and yes if the first that does is complete.
// 3. `can_tie_each` looks for a value for each tie with the others left open. It can only say no.
// 4. `can_tie` tries the combinations of values, and always decides. Steps 2 and 3 are for speed.

part of pattern

// The values that the ties have been given, by their wildcards' indexes. A tie is left open if it
// has none, or if the list stops before it. Its places then needn't be equal.
type Reading = List<Tree?>

// Whether some one way of lining an input up meets the demand.
internal fn Matcher.accepts(self, root: Pattern, input: Tree) -> Bool {
  claim if @knows(root) and root.place.is_empty() {
    result == can_line_up(input, root.part, @terms(), @demand)
  }

  if not @matches_so_far(root, input, []) { return false }
  if @wildcards.all(wildcard => wildcard.places.size == 1) {
    spec open: Reading = @wildcards.map(_ => none)
    proof loosening(input, @site(root), @demand, open, [], false)
    return true
  }

  reading = @matching_reading(root, input) else return false
  parts = input.distinct_parts()
  if @is_complete(reading, parts) { return true }

  // An incomplete reading is dropped, and not extended. It's only the first of several that may
  // match, and the ties that it left open may only be met under another.
  @can_tie_each(root, input, parts) and @can_tie(root, input, parts, 0, [])
}

fn Matcher.is_tied(self, index: Size) -> Bool {
  @wildcards[index].places.size > 1 and @demand != :all_but(:equal(index))
}

// Whether a reading has one of these parts for each tie, and nothing else.
fn Matcher.is_complete(self, reading: Reading, parts: [Tree]) -> Bool {
  for index, value in reading {
    if (value is some(tied) and not parts.has(tied)) or (value is none) == @is_tied(index) {
      return false
    }
  }

  reading.size == @wildcards.size
}

// Whether each tie can be met with the others left open. One that can't would otherwise be tried
// with every choice of values for those before it.
fn Matcher.can_tie_each(self, root: Pattern, input: Tree, parts: [Tree]) -> Bool {
  claim if @knows(root) and are_parts_of(parts, input) and not result {
    @is_dead_end(root, input, [])
  }

  var start: Size = 0
  for index in 0..@wildcards.size {
    if not @is_tied(index) { continue }
    start = @find_value(root, input, parts, start, List.filled(index, none)) else return false
  }

  true
}

// Returns the index of a part that the wildcard after a reading's last can take as its value.
fn Matcher.find_value(
  self,
  root: Pattern,
  input: Tree,
  parts: [Tree],
  start: Size,
  reading: Reading,
) -> Size? {
  claim if @knows(root)
      and are_parts_of(parts, input)
      and needs_one_value(@terms(), @demand, reading.size)
      and result is none {
    @is_dead_end(root, input, reading)
  }

  order = around(parts.size, start)
  for at in order {
    if @matches_so_far(root, input, reading[..] + [some(parts[at])]) { return at }
  }

  proof trying_every_part(self, root, input, parts, reading)
  none
}

// Whether a reading can be extended to every tie, by trying each of the input's parts for each of
// the later ones in turn. The input has to match the reading as far as it goes.
// allow(may-not-terminate): Each call has one more value, and none is made once they're all there.
fn Matcher.can_tie(
  self,
  root: Pattern,
  input: Tree,
  parts: [Tree],
  start: Size,
  reading: Reading,
) -> Bool {
  spec is_ready = @knows(root) and are_parts_of(parts, input) and reading.size <= @wildcards.size
  spec is_settled = lines_up(input, @site(root), @demand, reading, false)
    and every index in 0..reading.size {
      settles(reading[index], input, needs_one_value(@terms(), @demand, index))
    }

  claim if is_ready and is_settled and result {
    any all: List<Tree?> { @is_solution(root, input, all) }
  }

  claim if is_ready and not result { @is_dead_end(root, input, reading) }

  if reading.size >= @wildcards.size { return true }

  if not @is_tied(reading.size) {
    proof loosening(input, @site(root), @demand, reading + [none], reading, false)
    return @can_tie(root, input, parts, start, reading[..] + [none])
  }

  order = around(parts.size, start)
  for tried, at in order {
    invariant if is_ready {
      every earlier in order[..tried] {
        earlier < parts.size and @is_dead_end(root, input, reading + [some(parts[earlier])])
      }
    }

    more = reading[..] + [some(parts[at])]
    if @matches_so_far(root, input, more) and @can_tie(root, input, parts, at, more) { return true }
  }

  proof trying_every_part(self, root, input, parts, reading)
  false
}

// Returns the indexes from `start` on, and then those before it. Ties and parts are both in reading
// order, so a tie's value is usually soon after the last one's.
fn around(count: Size, start: Size) -> List<Size> {
  claim every at in 0..count { result.has(at) }

  indexes = List.filled_by(count, at => Size(at))
  indexes[start..] + indexes[..start]
}

// Whether an input lines up with the values that a reading has so far.
fn Matcher.matches_so_far(self, root: Pattern, input: Tree, reading: Reading) -> Bool {
  claim if @knows(root) and result { lines_up(input, @site(root), @demand, reading, false) }
  claim if @knows(root) and not result { @is_dead_end(root, input, reading) }

  proof dead_end(self, root, input, reading)
  @matches(root, input, reading, false)
}
