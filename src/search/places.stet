// Chooses the places and the conditions to propose wildcards for. It takes the largest parts first,
// and ties equal ones together if they can't go by themselves.

part of search

fn Search.add_wildcards<E>(edit self, parts: [Part], run_test: fn(Tree) -> Outcome fails E)
    fails E {
  for part in parts {
    @generalize(part, run_test)
    if @must_restart {
      @precedents.note_withdrawal(part)
      return
    }
  }
}

// A wildcard only gets a condition if it can't do without one, whether alone or in a group.
fn Search.generalize<E>(edit self, part: Part, run_test: fn(Tree) -> Outcome fails E) fails E {
  // After a withdrawal, an earlier try at the groups only matters if something from it still
  // stands.
  if not @has_tie_or_condition(part) { @not_fully_searched.retain(value => value != part.value) }

  @try_groupings(part, [:anything], run_test)
  if @still_exact(part.places).is_empty() { return }
  conditions = conditions_for(part.value, @supply.replacements(part.value), @options.predicates)
  @try_groupings(part, conditions, run_test)
}

fn Search.has_tie_or_condition(self, part: Part) -> Bool {
  template = @evidence.template()
  template.wildcards.any(wildcard => {
    part.places.has(wildcard.places[0]) and not template.is_free(wildcard.places[0])
  })
}

// Tries each of a part's places by itself, and then ties together those that are left. Small groups
// come first, so that places are only said to be equal if they need to be.
fn Search.try_groupings<E>(
  edit self,
  part: Part,
  conditions: [Condition],
  run_test: fn(Tree) -> Outcome fails E,
) fails E {
  for place in @still_exact(part.places) { @try_places([place], conditions, run_test) }
  if @must_restart { return }

  left = @still_exact(part.places)
  if has_more_groups(left.size, @options.max_groups) { @not_fully_searched.push_unique(part.value) }
  if left.size > 2 { @try_smaller_groups(left, conditions, run_test) }

  rest = @still_exact(part.places)
  if rest.size > 1 { @try_places(rest, conditions, run_test) }
}

fn Search.try_smaller_groups<E>(
  edit self,
  places: [Place],
  conditions: [Condition],
  run_test: fn(Tree) -> Outcome fails E,
) fails E {
  var groups = @groups_worth_trying(places, conditions)
  while not @must_restart and groups.next(@still_exact(places)) is some(group) {
    @try_places(group, conditions, run_test)
  }
}

// Leaves out the groups that can't lead to a call, so that a high `max_groups` costs no time. With
// too few draws no group can hold, and only one that a trial has ruled out has its bounds tried.
fn Search.groups_worth_trying(self, places: [Place], conditions: [Condition]) -> Groups<Place> {
  if @has_draws_for(@evidence.original.part(places[0]), conditions) {
    Groups.all(places, @options.max_groups)
  } else {
    Groups.only(@contradicted_groups(places).keys(), places, @options.max_groups)
  }
}

// Whether any of the conditions could admit enough of a part's replacements. A bound may yet move.
fn Search.has_draws_for(self, part: Tree, conditions: [Condition]) -> Bool {
  values = @supply.replacements(part)
  conditions.any(condition => {
    is_bound = bound_of(condition) is not none
    values.count(value => is_bound or condition.holds(value)) >= @options.required
  })
}

// Returns each group of these places that was changed by a pass or another failure.
fn Search.contradicted_groups(self, places: [Place]) -> Set<List<Place>> {
  var groups = Set<List<Place>>()
  for trial in @evidence.trials {
    if trial.outcome.bearing(@evidence.failure) != :contradicts { continue }
    groups.add(places.filter(place => trial.input.at(place) != @evidence.original.at(place)))
  }

  groups
}

fn Search.still_exact(self, places: [Place]) -> List<Place> {
  template = @evidence.template()
  places.filter(place => not template.overlaps(place))
}

// Puts one wildcard in these places, with the first of the conditions that holds up.
fn Search.try_places<E>(
  edit self,
  places: List<Place>,
  conditions: [Condition],
  run_test: fn(Tree) -> Outcome fails E,
) fails E {
  if @hopeless.has(places) { return }
  kind = @evidence.original.part(places[0]).kind
  for condition in conditions {
    if @must_restart { return }
    wildcard = Wildcard { kind, places: copy places, condition }
    if @try_precedent(wildcard, run_test) == :refuted { continue }
    match @propose(wildcard, run_test) {
      :holds => return
      :undecided => {}
      :refuted => @precedents.note_refuted(wildcard, @evidence)
    }
  }
}

// Tries a wildcard with what ruled it out in an equal part's places, if anything did.
fn Search.try_precedent<E>(
  edit self,
  wildcard: Wildcard,
  run_test: fn(Tree) -> Outcome fails E,
) -> Verdict fails E {
  input = @precedents.input_for(wildcard, @evidence) else return :holds
  if @is_ruled_out(wildcard) { return :refuted }
  if @try_input(input, run_test) == :contradicts { :refuted } else { :holds }
}
