// Remembers where wildcards and bounds went wrong, so that a similar one can be tried there first.
// Equal parts have many places and groups, so some would otherwise miss a rare pass by luck, and
// each would be withdrawn in its turn.

import ./bound { Bound }
import ./condition { Condition }
import ./evidence { Evidence }
import ./parts { Part }
import ./tree { Tree }
import ./wildcard { Wildcard }

// Any search may have a late pass or two, so nothing is kept until it has had this many.
const withdrawals_until_wary = 3

// An input that ruled out a wildcard beside others, split into that wildcard's value and the rest.
data Precedent { part: Tree, condition: Condition, value: Tree, setting: Tree }

fn Precedent.is_for(self, part: Tree, condition: Condition) -> Bool {
  @condition == condition and @part == part
}

internal type Precedents {
  withdrawals_among_equals: Size = 0,
  latest: List<Precedent> = [],
  last_stops: Map<Bound, Tree> = Map(),
}

internal fn Precedents.new() -> Precedents { Precedents {} }

// Notes that a part's trials led to a withdrawal, which only counts if it has several places.
internal fn Precedents.note_withdrawal(edit self, part: Part) {
  if part.places.size > 1 { @withdrawals_among_equals += 1 }
}

fn Precedents.is_wary(self) -> Bool { @withdrawals_among_equals >= withdrawals_until_wary }

// Keeps the latest input that ruled a wildcard out, for the other places that hold the same part.
internal fn Precedents.note_refuted(edit self, wildcard: Wildcard, evidence: Evidence) {
  if not @is_wary() { return }
  against = evidence.inputs_against(evidence.template().widened(wildcard))
  input = against.last() else return
  (part, condition) = (evidence.original.part(wildcard.places[0]), wildcard.condition)

  // A pass that needs no other wildcard is soon found again.
  setting = wildcard.filled(input, part)
  if setting == evidence.original { return }
  @latest.retain(each => not each.is_for(part, condition))
  @latest.push(Precedent { part, condition, value: input.part(wildcard.places[0]), setting })
}

// Returns what ruled out a wildcard like this one, with the value moved to this one's places.
internal fn Precedents.input_for(self, wildcard: Wildcard, evidence: Evidence) -> Tree? {
  part = evidence.original.part(wildcard.places[0])
  precedent = try @latest.first_where(each => each.is_for(part, wildcard.condition))

  // The setting may rely on a wildcard that has since been withdrawn.
  if not evidence.template().fits(precedent.setting) { return none }
  wildcard.filled(precedent.setting, precedent.value)
}

// Keeps an input that stopped a bound, for the next bound of that sort.
internal fn Precedents.note_stop(edit self, bound: Bound, input: Tree) {
  if @is_wary() { @last_stops[bound] = input }
}

internal fn Precedents.last_stop(self, bound: Bound) -> read Tree? { @last_stops.get(bound) }
