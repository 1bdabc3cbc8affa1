// Moves a wildcard's bound as far out as the trials allow, and tries later wildcards at its end.

part of search

// Proposes a wildcard with its bound moved as far out as it goes. That may take in enough draws,
// even if there were too few at first.
fn Search.propose_bound<E>(
  edit self,
  wildcard: Wildcard,
  run_test: fn(Tree) -> Outcome fails E,
) -> Verdict fails E {
  if @is_ruled_out(wildcard) { return :refuted }
  var verdict = @try_alone(wildcard, run_test)
  if verdict == :refuted { return :refuted }

  bound = bound_of(wildcard.condition) else panic("the condition is a bound")
  part = copy @evidence.original.part(wildcard.places[0])
  values = Set.of(@supply.replacements(part)).keys()
  outside = values.filter(value => not wildcard.admits(value))

  // A condition such as "positive" already reaches past the original, and has to earn that too.
  inside = values.filter(value => wildcard.admits(value))
  start = @move_bound(wildcard, bound, part, inside, run_test)

  // This ends, because the input that refutes one bound keeps the next one short of it.
  var moved = copy wildcard
  while not @must_restart and not @is_ruled_out(wildcard) {
    end = @move_bound(wildcard, bound, start, outside, run_test)
    if @must_restart { break }
    if bound.at(end) != moved.condition {
      moved.condition = bound.at(end)
      verdict = @try_alone(moved, run_test)
    }

    if verdict == :holds {
      if end != part { @choices[moved.places].at_bound = end }
      verdict = @try_to_accept(moved, run_test)
    }

    if verdict != :refuted { return verdict }
  }

  :refuted
}

// Proposes each bound that would admit more draws than a wildcard that has held alone.
fn Search.propose_wider_bounds<E>(
  edit self,
  wildcard: Wildcard,
  run_test: fn(Tree) -> Outcome fails E,
) -> Verdict fails E {
  // A rival has the same places, so its choices overwrite the wildcard's. If no rival holds, the
  // wildcard needs its own back, to be tried beside the others.
  own_choices = copy @choices[wildcard.places]
  part = copy @evidence.original.part(wildcard.places[0])
  for condition in bounds_wider_than(wildcard.condition, part, @supply.replacements(part)) {
    rival = Wildcard { ..copy wildcard, condition }
    if @propose_bound(rival, run_test) == :holds { return :holds }
    if @must_restart { break }
  }

  @choices[wildcard.places] = own_choices
  :refuted
}

// Returns the farthest of these values that a wildcard's bound can move to. Each is tried alone,
// with the earlier bounds where they moved to, in the nearest input that's known to stop this one
// and, once precedents are kept, in the last that stopped any.
fn Search.move_bound<E>(
  edit self,
  wildcard: Wildcard,
  bound: Bound,
  from: Tree,
  take values: List<Tree>,
  run_test: fn(Tree) -> Outcome fails E,
) -> Tree fails E {
  unbounded = @evidence.template().widened(Wildcard { ..wildcard, condition: :anything })
  stops = @evidence.inputs_against(unbounded)
    .filter_map(input => (try bound.reach(input.part(wildcard.places[0])), input))

  var settings = [copy @evidence.original, @at_bounds(@evidence.template())].list()
  if @at_last_stop(bound, @evidence.template()) is some(input) { settings.push(input) }
  var stop: i128? = none
  if stops.min_by(((reach, _)) => reach) is some((reach, input)) {
    stop = reach
    settings.push(input)
    @precedents.note_stop(bound, input)
  }

  var shuffled = values
  @rng.shuffle(edit shuffled)
  bound.move(from, shuffled, stop, @options.required, value => {
    var bearing = Bearing.neither
    for input in Set.of(settings.map(setting => wildcard.filled(setting, value))) {
      if @must_restart or bearing == :contradicts { break }
      answer = @try_combination(unbounded, input, run_test)
      if answer != :neither { bearing = answer }
      if answer == :contradicts { @precedents.note_stop(bound, input) }
    }

    bearing
  })
}

// Returns the original with each bound that has moved at the value that it moved to.
fn Search.at_bounds(self, template: Template) -> Tree {
  var input = template.original
  for wildcard in template.wildcards {
    if @choices[wildcard.places].at_bound is some(value) { input = wildcard.filled(input, value) }
  }

  input
}

// Returns the input that last stopped a bound of this sort, brought back inside the template. An
// earlier bound has taken the slack there, so the next one mustn't take it again.
fn Search.at_last_stop(self, bound: Bound, template: Template) -> Tree? {
  stop = try @precedents.last_stop(bound)
  var input = @at_bounds(template)
  for wildcard in template.wildcards {
    if @choices[wildcard.places].at_bound is none and wildcard.accepts(stop) {
      input = wildcard.filled(input, stop.part(wildcard.places[0]))
    }
  }

  input
}

// Holds each bound that has moved at its end, and takes the other wildcards through their values,
// edge cases first. Such a bound has no slack left, and a random input seldom lands right on it.
fn Search.try_at_the_bounds<E>(
  edit self,
  template: Template,
  run_test: fn(Tree) -> Outcome fails E,
) -> Verdict fails E {
  corner = @at_bounds(template)
  if corner == template.original { return :holds }
  others = template.wildcards.filter(wildcard => @choices[wildcard.places].at_bound is none)
  var tried = Set<Tree>()
  challenge(@options.required, attempts: @options.required, attempt => {
    var input = corner
    for other in others {
      input = other.filled(input, @choices[other.places].confirmed[attempt])
    }

    if tried.add(input) { @try_combination(template, input, run_test) } else { :neither }
  })
}
