// Proposes wildcards, largest parts first, and runs the trials that decide each one.
//
// A method that takes `run_test` may call the caller's test, and any such call may withdraw a
// wildcard or a gap that had been found. One that's named as a question never does either.

part gap_search

import random
import ./bound { Bound, bound_of, bounds_wider_than }
import ./budget { OutOfCalls }
import ./condition { Condition, conditions_for }
import ./evidence { Bearing, Evidence, Outcome }
import ./gap { Filling, Gap, Run, emptied, filled, item_kind }
import ./groups { Groups, has_more_groups }
import ./options { Options }
import ./parts { Part, parts_of }
import ./precedents { Precedents }
import ./supply { Probe, Supply, edge_cases }
import ./template { Template, Wildcard }
import ./tree { Place, Tree }
import ./verdict { Verdict, challenge, gather_support }

// The replacements for a wildcard, and those of them that failed the same way when tried alone.
data Choices {
  all: List<Tree>,
  confirmed: List<Tree>,
  // The value that the wildcard's bound has moved to, if it has moved.
  at_bound: Tree? = none,
}

// The values that have been tried alone for a wildcard, and haven't ruled it out.
data Answers { confirmed: List<Tree> = [], invalid: Set<Tree> = Set() }

// A wildcard is tried alone, and then together with those found so far.
type Stage = alone | together

// A random input takes its values from all that were drawn, or from those that gave support alone.
type Pool = drawn | confirmed

// Many random values at once are seldom all valid, so every other attempt keeps to the confirmed
// ones. The rest reach the values that are only valid in combination.
fn pool_for(attempt: Size) -> Pool {
  if attempt % 2 == 0 { :drawn } else { :confirmed }
}

type Search {
  evidence: Evidence,
  supply: read Supply,
  options: Options,
  rng: random.Rng,
  choices: Map<List<Place>, Choices> = Map(),
  // These had too few valid replacements with no condition, and a condition would leave fewer.
  hopeless: Map<List<Place>, Stage> = Map(),
  // What came of each gap that was tried alone, and the runs that supported those that held.
  gap_verdicts: Map<Gap, Verdict> = Map(),
  runs: Map<Gap, List<Run>> = Map(),
  // Whether a wildcard or a gap has been withdrawn, so that earlier ones are due another try.
  must_restart: Bool = false,
  precedents: Precedents = Precedents.new(),
  not_fully_searched: List<Tree> = [],
}

// What a search found, and the values whose places had too many groups to try them all.
internal data Widened { evidence: Evidence, not_fully_searched: List<Tree> }

// Adds as many wildcards and gaps to the evidence's template as the trials allow. If the calls run
// out, it returns what it has found by then.
internal fn widen<E>(
  take evidence: Evidence,
  supply: Supply,
  options: Options,
  take rng: random.Rng,
  run_test: fn(Tree) -> Outcome fails E | OutOfCalls,
) -> Widened fails E {
  claim if succeeds {
    result.evidence.original == old evidence.original
      and result.evidence.required == old evidence.required
      and result.evidence.failure == old evidence.failure
  }

  parts = parts_of(evidence.original)
  var search = Search { evidence, supply, options, rng }
  search.add_all(parts, run_test) catch OutOfCalls(_) {}
  Widened { evidence: search.evidence, not_fully_searched: search.not_fully_searched }
}

fn Search.add_all<E>(edit self, parts: [Part], run_test: fn(Tree) -> Outcome fails E) fails E {
  // This ends, because each restart follows a trial that rules out one more template for good.
  loop {
    if @evidence.template().gaps.is_empty() { @add_wildcards(parts, run_test) }
    if @options.gaps and not @must_restart { @add_gaps(run_test) }
    if not replace(edit @must_restart, false) { break }
  }
}

fn Search.add_wildcards<E>(edit self, parts: [Part], run_test: fn(Tree) -> Outcome fails E)
    fails E {
  for part in parts {
    @generalize(part, run_test)
    if @must_restart {
      @precedents.note_withdrawal(part)
      return
    }
  }
}

// A wildcard only gets a condition if it can't do without one, whether alone or in a group.
fn Search.generalize<E>(edit self, part: Part, run_test: fn(Tree) -> Outcome fails E) fails E {
  // After a withdrawal, an earlier try at the groups only matters if something from it still
  // stands.
  if not @has_tie_or_condition(part) { @not_fully_searched.retain(value => value != part.value) }

  @try_groupings(part, [:anything], run_test)
  if @still_exact(part.places).is_empty() { return }
  conditions = conditions_for(part.value, @supply.replacements(part.value), @options.predicates)
  @try_groupings(part, conditions, run_test)
}

fn Search.has_tie_or_condition(self, part: Part) -> Bool {
  template = @evidence.template()
  template.wildcards.any(wildcard => {
    part.places.has(wildcard.places[0]) and not template.is_free(wildcard.places[0])
  })
}

// Tries each of a part's places by itself, and then ties together those that are left. Small groups
// come first, so that places are only said to be equal if they need to be.
fn Search.try_groupings<E>(
  edit self,
  part: Part,
  conditions: [Condition],
  run_test: fn(Tree) -> Outcome fails E,
) fails E {
  for place in @still_exact(part.places) { @try_places([place], conditions, run_test) }
  if @must_restart { return }

  left = @still_exact(part.places)
  if has_more_groups(left.size, @options.max_groups) { @not_fully_searched.push_unique(part.value) }
  if left.size > 2 { @try_smaller_groups(left, conditions, run_test) }

  rest = @still_exact(part.places)
  if rest.size > 1 { @try_places(rest, conditions, run_test) }
}

fn Search.try_smaller_groups<E>(
  edit self,
  places: [Place],
  conditions: [Condition],
  run_test: fn(Tree) -> Outcome fails E,
) fails E {
  var groups = @groups_worth_trying(places, conditions)
  while not @must_restart and groups.next(@still_exact(places)) is some(group) {
    @try_places(group, conditions, run_test)
  }
}

// Leaves out the groups that can't lead to a call, so that a high `max_groups` costs no time. With
// too few draws no group can hold, and only one that a trial has ruled out has its bounds tried.
fn Search.groups_worth_trying(self, places: [Place], conditions: [Condition]) -> Groups<Place> {
  if @has_draws_for(@evidence.original.part(places[0]), conditions) {
    Groups.all(places, @options.max_groups)
  } else {
    Groups.only(@contradicted_groups(places).keys(), places, @options.max_groups)
  }
}

// Whether any of the conditions could admit enough of a part's replacements. A bound may yet move.
fn Search.has_draws_for(self, part: Tree, conditions: [Condition]) -> Bool {
  values = @supply.replacements(part)
  conditions.any(condition => {
    is_bound = bound_of(condition) is not none
    values.count(value => is_bound or condition.holds(value)) >= @options.required
  })
}

// Returns each group of these places that was changed by a pass or another failure.
fn Search.contradicted_groups(self, places: [Place]) -> Set<List<Place>> {
  var groups = Set<List<Place>>()
  for trial in @evidence.trials {
    if trial.outcome.bearing(@evidence.failure) != :contradicts { continue }
    groups.add(places.filter(place => trial.input.at(place) != @evidence.original.at(place)))
  }

  groups
}

fn Search.still_exact(self, places: [Place]) -> List<Place> {
  template = @evidence.template()
  places.filter(place => not template.overlaps(place))
}

// Puts one wildcard in these places, with the first of the conditions that holds up.
fn Search.try_places<E>(
  edit self,
  places: List<Place>,
  conditions: [Condition],
  run_test: fn(Tree) -> Outcome fails E,
) fails E {
  if @hopeless.has(places) { return }
  kind = @evidence.original.part(places[0]).kind
  for condition in conditions {
    if @must_restart { return }
    wildcard = Wildcard { kind, places: copy places, condition }
    if @try_precedent(wildcard, run_test) == :refuted { continue }
    match @propose(wildcard, run_test) {
      :holds => return
      :undecided => {}
      :refuted => @precedents.note_refuted(wildcard, @evidence)
    }
  }
}

// Tries a wildcard with what ruled it out in an equal part's places, if anything did.
fn Search.try_precedent<E>(
  edit self,
  wildcard: Wildcard,
  run_test: fn(Tree) -> Outcome fails E,
) -> Verdict fails E {
  input = @precedents.input_for(wildcard, @evidence) else return :holds
  if @is_ruled_out(wildcard) { return :refuted }
  if @try_input(input, run_test) == :contradicts { :refuted } else { :holds }
}

// Tries a wildcard alone, then together with those found so far, and keeps it if it holds.
fn Search.propose<E>(
  edit self,
  wildcard: Wildcard,
  run_test: fn(Tree) -> Outcome fails E,
) -> Verdict fails E {
  if bound_of(wildcard.condition) is not none { return @propose_bound(wildcard, run_test) }
  if @is_ruled_out(wildcard) { return :refuted }

  alone = @try_alone(wildcard, run_test)
  if alone == :undecided { @give_up_on(wildcard, :alone) }
  if alone != :holds { return alone }

  // The conditions were ranked before any bound had moved, so one may yet be wider than this.
  if @propose_wider_bounds(wildcard, run_test) == :holds { return :holds }
  if @must_restart { return :refuted }

  together = @try_to_accept(wildcard, run_test)
  if together == :undecided { @give_up_on(wildcard, :together) }
  together
}

fn Search.give_up_on(edit self, wildcard: Wildcard, stage: Stage) {
  if wildcard.condition is :anything { @hopeless[wildcard.places] = stage }
}

fn Search.is_ruled_out(self, wildcard: Wildcard) -> Bool {
  @evidence.rules_out(@evidence.template().widened(wildcard))
}

// Proposes a wildcard with its bound moved as far out as it goes. That may take in enough draws,
// even if there were too few at first.
fn Search.propose_bound<E>(
  edit self,
  wildcard: Wildcard,
  run_test: fn(Tree) -> Outcome fails E,
) -> Verdict fails E {
  if @is_ruled_out(wildcard) { return :refuted }
  var verdict = @try_alone(wildcard, run_test)
  if verdict == :refuted { return :refuted }

  bound = bound_of(wildcard.condition) else panic("the condition is a bound")
  part = copy @evidence.original.part(wildcard.places[0])
  values = Set.of(@supply.replacements(part)).keys()
  outside = values.filter(value => not wildcard.admits(value))

  // A condition such as "positive" already reaches past the original, and has to earn that too.
  inside = values.filter(value => wildcard.admits(value))
  start = @move_bound(wildcard, bound, part, inside, run_test)

  // This ends, because the input that refutes one bound keeps the next one short of it.
  var moved = copy wildcard
  while not @must_restart and not @is_ruled_out(wildcard) {
    end = @move_bound(wildcard, bound, start, outside, run_test)
    if @must_restart { break }
    if bound.at(end) != moved.condition {
      moved.condition = bound.at(end)
      verdict = @try_alone(moved, run_test)
    }

    if verdict == :holds {
      if end != part { @choices[moved.places].at_bound = end }
      verdict = @try_to_accept(moved, run_test)
    }

    if verdict != :refuted { return verdict }
  }

  :refuted
}

// Proposes each bound that would admit more draws than a wildcard that has held alone.
fn Search.propose_wider_bounds<E>(
  edit self,
  wildcard: Wildcard,
  run_test: fn(Tree) -> Outcome fails E,
) -> Verdict fails E {
  // A rival has the same places, so its choices overwrite the wildcard's. If no rival holds, the
  // wildcard needs its own back, to be tried beside the others.
  own_choices = copy @choices[wildcard.places]
  part = copy @evidence.original.part(wildcard.places[0])
  for condition in bounds_wider_than(wildcard.condition, part, @supply.replacements(part)) {
    rival = Wildcard { ..copy wildcard, condition }
    if @propose_bound(rival, run_test) == :holds { return :holds }
    if @must_restart { break }
  }

  @choices[wildcard.places] = own_choices
  :refuted
}

// Returns the farthest of these values that a wildcard's bound can move to. Each is tried alone,
// with the earlier bounds where they moved to, in the nearest input that's known to stop this one
// and, once the search is wary, in the last that stopped any.
fn Search.move_bound<E>(
  edit self,
  wildcard: Wildcard,
  bound: Bound,
  from: Tree,
  take values: List<Tree>,
  run_test: fn(Tree) -> Outcome fails E,
) -> Tree fails E {
  unbounded = @evidence.template().widened(Wildcard { ..wildcard, condition: :anything })
  stops = @evidence.inputs_against(unbounded)
    .filter_map(input => (try bound.reach(input.part(wildcard.places[0])), input))

  var settings = [copy @evidence.original, @at_bounds(@evidence.template())].list()
  if @at_last_stop(bound, @evidence.template()) is some(input) { settings.push(input) }
  var stop: i128? = none
  if stops.min_by(((reach, _)) => reach) is some((reach, input)) {
    stop = reach
    settings.push(input)
    @precedents.note_stop(bound, input)
  }

  var shuffled = values
  @rng.shuffle(edit shuffled)
  bound.move(from, shuffled, stop, @options.required, value => {
    var bearing = Bearing.neither
    for input in Set.of(settings.map(setting => wildcard.filled(setting, value))) {
      if @must_restart or bearing == :contradicts { break }
      answer = @try_combination(unbounded, input, run_test)
      if answer != :neither { bearing = answer }
      if answer == :contradicts { @precedents.note_stop(bound, input) }
    }

    bearing
  })
}

// Returns the original with each bound that has moved at the value that it moved to.
fn Search.at_bounds(self, template: Template) -> Tree {
  var input = template.original
  for wildcard in template.wildcards {
    if @choices[wildcard.places].at_bound is some(value) { input = wildcard.filled(input, value) }
  }

  input
}

// Returns the input that last stopped a bound of this sort, brought back inside the template. An
// earlier bound has taken the slack there, so the next one mustn't take it again.
fn Search.at_last_stop(self, bound: Bound, template: Template) -> Tree? {
  stop = try @precedents.last_stop(bound)
  var input = @at_bounds(template)
  for wildcard in template.wildcards {
    if @choices[wildcard.places].at_bound is none and wildcard.accepts(stop) {
      input = wildcard.filled(input, stop.part(wildcard.places[0]))
    }
  }

  input
}

// Tries a wildcard that holds alone beside those found so far, and keeps it if it still holds.
fn Search.try_to_accept<E>(
  edit self,
  wildcard: Wildcard,
  run_test: fn(Tree) -> Outcome fails E,
) -> Verdict fails E {
  wider = @evidence.template().widened(wildcard)
  if wider.wildcards.size > 1 {
    if @try_equal_values(wildcard, wider, run_test) == :refuted { return :refuted }
    if @try_mixes(wildcard, wider, run_test) == :refuted { return :refuted }
    together = @try_together(wider, run_test)
    if together != :holds { return together }
    if @try_at_the_bounds(wider, run_test) == :refuted { return :refuted }
  }

  if @evidence.accept(wildcard) { :holds } else { :refuted }
}

// Replaces one wildcard, and leaves the rest of the original as it is.
fn Search.try_alone<E>(
  edit self,
  wildcard: Wildcard,
  run_test: fn(Tree) -> Outcome fails E,
) -> Verdict fails E {
  part = @evidence.original.part(wildcard.places[0])
  all = @supply.replacements(part).filter(value => wildcard.admits(value))
  if all.size < @options.required { return :undecided }

  // These are tried first, and on top of the required number, so they never crowd out a fresh draw.
  look_alikes = @supply.look_alikes(part, @options.required).filter(value => wildcard.admits(value))
  probes = edge_cases(all, part) + [Probe { values: look_alikes, count: @options.required }]

  var answers = Answers {}
  for probe in probes {
    verdict = challenge(probe.count, probe.values.size, index => {
      if answers.confirmed.has(probe.values[index]) { return :supports }
      @try_value(wildcard, probe.values[index], edit answers, run_test)
    })

    if verdict == :refuted { return :refuted }
  }

  verdict = gather_support(@options.required, all.size, index => {
    @try_value(wildcard, all[index], edit answers, run_test)
  })

  if verdict == :holds {
    @choices[wildcard.places] = Choices { all, confirmed: answers.confirmed }
  }

  verdict
}

// Tries one value for a wildcard alone, unless it has already been seen to be invalid there.
fn Search.try_value<E>(
  edit self,
  wildcard: Wildcard,
  value: Tree,
  edit answers: Answers,
  run_test: fn(Tree) -> Outcome fails E,
) -> Bearing fails E {
  if answers.invalid.has(value) { return :neither }
  bearing = @try_input(wildcard.filled(copy @evidence.original, value), run_test)
  if bearing == :supports { answers.confirmed.push(value) }
  if bearing == :neither { answers.invalid.add(value) }
  bearing
}

// Gives the newest wildcard the same value as each earlier one in turn. A failure may need two
// parts to differ, and their conditions may shut out each other's originals and still overlap.
fn Search.try_equal_values<E>(
  edit self,
  newest: Wildcard,
  template: Template,
  run_test: fn(Tree) -> Outcome fails E,
) -> Verdict fails E {
  choices = @choices[newest.places]
  values = Set.of(choices.confirmed + choices.all)
  var untried = copy @evidence.template().wildcards, calls = 0
  for value in values {
    for other in untried.filter(wildcard => wildcard.admits(value)) {
      input = other.filled(newest.filled(copy template.original, value), value)
      match @try_combination(template, input, run_test) {
        :supports => untried.retain(wildcard => wildcard.places != other.places)
        :neither => {}
        :contradicts => return :refuted
      }

      // Unlike `challenge`, this counts the invalid calls too. There can be many pairs, and if
      // they're the keys of a map, every one will be invalid.
      calls += 1
      if calls == @options.required { return :holds }
    }
  }

  :holds
}

// Replaces the newest wildcard and only some of the others. A replacement is never the original's
// value, so replacing all of them would try just one setting of several flags, over and over.
fn Search.try_mixes<E>(
  edit self,
  newest: Wildcard,
  template: Template,
  run_test: fn(Tree) -> Outcome fails E,
) -> Verdict fails E {
  earlier = @evidence.template().wildcards
  var tried = Set<Tree>()
  challenge(@options.required, @options.draws(), _ => {
    picked = earlier.filter(_ => @rng.chance(0.5))
    if not 0 < picked.size < earlier.size { return :neither }
    input = @random_input(picked + [copy newest], :confirmed)
    if tried.add(input) { @try_combination(template, input, run_test) } else { :neither }
  })
}

// Replaces all of a template's wildcards at once.
fn Search.try_together<E>(
  edit self,
  template: Template,
  run_test: fn(Tree) -> Outcome fails E,
) -> Verdict fails E {
  gather_support(@options.required, @options.draws(), attempt => {
    input = @random_input(template.wildcards, pool_for(attempt))
    @try_combination(template, input, run_test)
  })
}

// Holds each bound that has moved at its end, and takes the other wildcards through their values,
// edge cases first. Such a bound has no slack left, and a random input seldom lands right on it.
fn Search.try_at_the_bounds<E>(
  edit self,
  template: Template,
  run_test: fn(Tree) -> Outcome fails E,
) -> Verdict fails E {
  corner = @at_bounds(template)
  if corner == template.original { return :holds }
  others = template.wildcards.filter(wildcard => @choices[wildcard.places].at_bound is none)
  var tried = Set<Tree>()
  challenge(@options.required, attempts: @options.required, attempt => {
    var input = corner
    for other in others {
      input = other.filled(input, @choices[other.places].confirmed[attempt])
    }

    if tried.add(input) { @try_combination(template, input, run_test) } else { :neither }
  })
}

// Tries an input that replaces several of a template's wildcards, any of which could be to blame.
fn Search.try_combination<E>(
  edit self,
  template: Template,
  input: Tree,
  run_test: fn(Tree) -> Outcome fails E,
) -> Bearing fails E {
  bearing = @try_input(input, run_test)
  if bearing == :contradicts { @isolate_cause(template, input, [], run_test) }
  bearing
}

// Undoes each filling and replacement that a contradicting input doesn't need. If the newest
// wildcard or gap wasn't to blame, one of these trials contradicts an earlier one, which the
// evidence then withdraws.
fn Search.isolate_cause<E>(
  edit self,
  template: Template,
  replaced: Tree,
  fillings: [Filling],
  run_test: fn(Tree) -> Outcome fails E,
) fails E {
  standing = @evidence.standing()
  var needed = copy fillings
  for filling in fillings {
    fewer = needed.filter(other => other.gap != filling.gap)
    if @try_input(filled(copy replaced, fewer), run_test) == :contradicts { needed = fewer }
  }

  var simplest = replaced
  for wildcard in template.wildcards {
    simpler = wildcard.filled(simplest, template.original.part(wildcard.places[0]))
    if simpler == simplest { continue }
    if @try_input(filled(simpler, needed), run_test) == :contradicts { simplest = simpler }
  }

  @restart_if_withdrawn(standing)
}

fn Search.restart_if_withdrawn(edit self, stood: Size) {
  @must_restart = @evidence.standing() < stood

  // A part may have been invalid only beside a wildcard that has now gone.
  if @must_restart { @hopeless.retain((_, stage) => stage == :alone) }
}

fn Search.try_input<E>(edit self, input: Tree, run_test: fn(Tree) -> Outcome fails E) -> Bearing
    fails E {
  outcome = @evidence.run(input, run_test)
  outcome.bearing(@evidence.failure)
}

fn Search.random_input(edit self, wildcards: [Wildcard], pool: Pool) -> Tree {
  var input = @evidence.original
  for wildcard in wildcards {
    choices = @choices[wildcard.places]
    values = if pool == :confirmed { choices.confirmed[..] } else { choices.all[..] }
    input = wildcard.filled(input, values[@rng.below(values.size)])
  }

  input
}
