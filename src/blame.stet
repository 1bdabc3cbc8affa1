// Finds a way to line an input up with a template's gaps that breaks the fewest rules.

import ./pattern { Pattern }
import ./rule { Rule }
import ./tree { Tree, child_of }
import ./wildcard { Wildcard }

// The rules are frozen because each way of lining up a list starts from a copy of a shorter one's.
type Broken = List<Frozen<Rule>>

// One way to settle a tie. Its rules count once however many places break them, so they're given up
// in advance, and the places then have to meet what's left.
data Settlement { value: Tree?, given_up: List<Rule> }

type Blame { wildcards: [Wildcard], settled: Map<Size, Settlement> = Map() }

// The ways to settle one wildcard's tie, starting with those that give up the least.
data Tie { index: Size, settlements: List<Settlement> }

internal fn fewest_broken(root: Pattern, wildcards: [Wildcard], input: Tree) -> List<Rule> {
  var blame = Blame { wildcards }, ties = List<Tie>()
  for index, wildcard in wildcards {
    if wildcard.places.size == 1 { continue }
    settlements = settlements_of(wildcard, index, input).filter(settlement => {
      alone = Blame { wildcards, settled: Map.of_pairs([(Size(index), settlement)]) }
      alone.broken(root, input, false) is not none
    })

    ties.push(Tie { index, settlements })
  }

  var fewest: List<Rule>? = none
  blame.settle(root, input, ties, edit fewest)
  fewest else panic("any lining up will do once every tie is given up")
}

fn settlements_of(wildcard: Wildcard, index: Size, input: Tree) -> List<Settlement> {
  var counts = Map<Tree, Int>(), settlements = List<Settlement>()
  for place in input.places() { counts.increment(input.part(place)) }
  for value, count in counts {
    if count < wildcard.places.size { continue }
    settlements.push(Settlement { value, given_up: [] })
    if not wildcard.admits(value) {
      settlements.push(Settlement { value, given_up: [:condition(index)] })
    }
  }

  settlements.push(Settlement { value: none, given_up: [:equal(index)] })
  settlements.push(Settlement { value: none, given_up: [:condition(index), :equal(index)] })
  settlements.sorted_by(settlement => settlement.given_up.size)
}

// Tries each way to settle the ties that are left, unless they can't beat the fewest rules so far.
fn Blame.settle(edit self, root: Pattern, input: Tree, ties: [Tie], edit fewest: List<Rule>?) {
  broken = @broken(root, input, false) else return
  rules = broken.map(rule => rule.value) + @settled.values().flat_map(each => each.given_up)
  least = rules.size + ties.sum(tie => tie.settlements[0].given_up.size)
  [tie, ..] = ties else {
    if is_fewer(least, fewest) { fewest = rules }
    return
  }

  for settlement in tie.settlements {
    if not is_fewer(least, fewest) { break }
    @settled[tie.index] = settlement
    @settle(root, input, ties[1..], edit fewest)
  }

  _ = @settled.swap_remove(tie.index)
}

fn is_fewer<T>(count: Int, fewest: List<T>?) -> Bool {
  if fewest is some(rules) { count < rules.size } else { true }
}

// Returns the fewest rules that a value breaks apart from those that were given up, or none if it
// can't meet what's left of a tie. `is_excused` says that a node above it has changed.
fn Blame.broken(self, pattern: Pattern, value: read Tree?, is_excused: Bool) -> Broken? {
  if pattern.wildcard is some(index) { return @broken_at_wildcard(index, value, is_excused) }

  is_kept = pattern.is_kept_by(value)
  var broken: Broken = if is_kept { [] } else { only(:exact(pattern.place)) }
  if pattern.has_gaps and value is some(list) {
    return broken + try @broken_by_items(pattern, list.children, is_excused or not is_kept)
  }

  for index, child in pattern.children {
    broken.append(try @broken(child, child_of(value, index), is_excused or not is_kept))
  }

  broken
}

fn Blame.broken_at_wildcard(self, index: Size, value: read Tree?, is_excused: Bool) -> Broken? {
  wildcard = @wildcards[index]
  is_suited = wildcard.is_suited_by(value, is_excused)
  if wildcard.places.size == 1 and not is_suited { return only(:condition(index)) }
  if @settled.get(index) is some(settlement) {
    if not is_suited and not settlement.given_up.has(:condition(index)) { return none }
    if settlement.value is some(tied) and value != tied { return none }
  }

  Broken()
}

fn Blame.broken_by_items(self, list: Pattern, items: [Frozen<Tree>], is_excused: Bool) -> Broken? {
  if items.size < list.children.size { return @broken_by_too_few(list, items) }
  strict = @broken_by_enough(list, items, is_excused, any_kind: false)
  if items.all(item => list.takes_kind_of(item)) { return strict }
  lenient = @broken_by_enough(list, items, is_excused, any_kind: true)
  fewer(strict, both(lenient, only(:item_kind(list.place))))
}

// Lines up every child with an item, and leaves the spare items at the spots.
fn Blame.broken_by_enough(
  self,
  list: Pattern,
  items: [Frozen<Tree>],
  is_excused: Bool,
  any_kind: Bool,
) -> Broken? {
  // The best way to have come this far, for each number of items that have been skipped.
  var best = start(items.size - list.children.size)
  for done, spot in list.spots {
    toll: Broken = if spot.has_gap { [] } else { only(:no_gap(copy list.place, spot.index)) }
    var before_skipping: Broken? = none
    for skipped, edit way in best {
      at = done + skipped
      arrived = fewer(way, both(before_skipping, toll))
      can_skip = items.get(at) is some(item) and (any_kind or list.takes_kind_of(item))
      before_skipping = if can_skip { fewer(before_skipping, way) } else { none }
      way = match list.children.get(done) {
        some(child) => both(arrived, @broken(child, items[at].value, is_excused))
        none => arrived
      }
    }
  }

  best[best.size - 1]
}

// Lines up every item with a child, and leaves the spare children with nothing.
fn Blame.broken_by_too_few(self, list: Pattern, items: [Frozen<Tree>]) -> Broken? {
  // The best way to have come this far, for each number of items that have been used.
  var best = start(items.size)
  for child in list.children {
    gone = @broken(child, none, true)
    for used in reverse 1..best.size {
      paired = both(best[used - 1], @broken(child, items[used - 1].value, true))
      best[used] = fewer(both(best[used], gone), paired)
    }

    best[0] = both(best[0], gone)
  }

  best[items.size]
}

// At the start of a list, nothing is broken, and no count above 0 can have been reached.
fn start(most: Int) -> List<Broken?> {
  List.filled_by(most + 1, count => if count == 0 { some(Broken()) } else { none })
}

fn only(take rule: Rule) -> Broken { [Frozen.of(rule)] }

fn both(a: Broken?, b: Broken?) -> Broken? { (try a) + (try b) }

fn fewer(a: Broken?, b: Broken?) -> Broken? {
  if b is some(rules) and is_fewer(rules.size, a) { b } else { a }
}
