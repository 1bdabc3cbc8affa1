// Tries a wildcard first where a similar one went wrong. Equal parts have many places and groups,
// so some would otherwise miss a rare pass by luck, and each would be withdrawn in its turn.

part of search

// Any search may have a late pass or two, so it keeps no precedents until it has had this many.
const withdrawals_until_wary = 3

fn Search.is_wary(self) -> Bool { @withdrawals_among_equals >= withdrawals_until_wary }

// An input that ruled out a wildcard beside others, split into that wildcard's value and the rest.
data Precedent { part: Tree, condition: Condition, value: Tree, setting: Tree }

fn Precedent.is_for(self, part: Tree, condition: Condition) -> Bool {
  @condition == condition and @part == part
}

// Keeps the latest input that ruled a wildcard out, for the other places that hold the same part.
fn Search.set_precedent(edit self, wildcard: Wildcard) {
  if not @is_wary() { return }
  against = @evidence.inputs_against(@evidence.template().widened(wildcard))
  input = against.last() else return
  (part, condition) = (@evidence.original.part(wildcard.places[0]), wildcard.condition)

  // A pass that needs no other wildcard is soon found again.
  setting = wildcard.filled(input, part)
  if setting == @evidence.original { return }
  @precedents.retain(each => not each.is_for(part, condition))
  @precedents.push(Precedent { part, condition, value: input.part(wildcard.places[0]), setting })
}

fn Search.try_precedent<E>(
  edit self,
  wildcard: Wildcard,
  run_test: fn(Tree) -> Outcome fails E,
) -> Verdict fails E {
  part = @evidence.original.part(wildcard.places[0])
  precedent =
    @precedents.first_where(each => each.is_for(part, wildcard.condition)) else return :holds

  // The setting may rely on a wildcard that has since been withdrawn.
  if not @evidence.template().fits(precedent.setting) { return :holds }
  if @is_ruled_out(wildcard) { return :refuted }
  input = wildcard.filled(precedent.setting, precedent.value)
  if @try_input(input, run_test) == :contradicts { :refuted } else { :holds }
}

fn Search.set_last_stop(edit self, bound: Bound, input: Tree) {
  if @is_wary() { @last_stops[bound] = input }
}

// Returns the input that last stopped a bound of this sort, brought back inside the template. An
// earlier bound has taken the slack there, so the next one mustn't take it again.
fn Search.at_last_stop(self, bound: Bound, template: Template) -> Tree? {
  stop = try @last_stops.get(bound)
  var input = @at_bounds(template)
  for wildcard in template.wildcards {
    if @choices[wildcard.places].at_bound is none and wildcard.accepts(stop) {
      input = wildcard.filled(input, stop.part(wildcard.places[0]))
    }
  }

  input
}
