// Runs the trials that decide one wildcard, first alone and then beside those found so far.

part of search

// The replacements for a wildcard, and those of them that failed the same way when tried alone.
data Choices {
  all: List<Tree>,
  confirmed: List<Tree>,
  // The value that the wildcard's bound has moved to, if it has moved.
  at_bound: Tree? = none,
}

// The values that have been tried alone for a wildcard, and haven't ruled it out.
data Answers { confirmed: List<Tree> = [], invalid: Set<Tree> = Set() }

// A wildcard is tried alone, and then together with those found so far.
type Stage = alone | together

// Tries a wildcard alone, then together with those found so far, and keeps it if it holds.
fn Search.propose<E>(
  edit self,
  wildcard: Wildcard,
  run_test: fn(Tree) -> Outcome fails E,
) -> Verdict fails E {
  if bound_of(wildcard.condition) is not none { return @propose_bound(wildcard, run_test) }
  if @is_ruled_out(wildcard) { return :refuted }

  alone = @try_alone(wildcard, run_test)
  if alone == :undecided { @give_up_on(wildcard, :alone) }
  if alone != :holds { return alone }

  // The conditions were ranked before any bound had moved, so one may yet be wider than this.
  if @propose_wider_bounds(wildcard, run_test) == :holds { return :holds }
  if @must_restart { return :refuted }

  together = @try_to_accept(wildcard, run_test)
  if together == :undecided { @give_up_on(wildcard, :together) }
  together
}

fn Search.give_up_on(edit self, wildcard: Wildcard, stage: Stage) {
  if wildcard.condition is :anything { @hopeless[wildcard.places] = stage }
}

fn Search.is_ruled_out(self, wildcard: Wildcard) -> Bool {
  @evidence.rules_out(@evidence.template().widened(wildcard))
}

// Replaces one wildcard, and leaves the rest of the original as it is.
fn Search.try_alone<E>(
  edit self,
  wildcard: Wildcard,
  run_test: fn(Tree) -> Outcome fails E,
) -> Verdict fails E {
  part = @evidence.original.part(wildcard.places[0])
  all = @supply.replacements(part).filter(value => wildcard.admits(value))
  if all.size < @options.required { return :undecided }

  // These are tried first, and on top of the required number, so they never crowd out a fresh draw.
  look_alikes = @supply.look_alikes(part, @options.required).filter(value => wildcard.admits(value))
  probes = edge_cases(all, part) + [Probe { values: look_alikes, count: @options.required }]

  var answers = Answers {}
  for probe in probes {
    verdict = challenge(probe.count, probe.values.size, index => {
      if answers.confirmed.has(probe.values[index]) { return :supports }
      @try_value(wildcard, probe.values[index], edit answers, run_test)
    })

    if verdict == :refuted { return :refuted }
  }

  verdict = gather_support(@options.required, all.size, index => {
    @try_value(wildcard, all[index], edit answers, run_test)
  })

  if verdict == :holds {
    @choices[wildcard.places] = Choices { all, confirmed: answers.confirmed }
  }

  verdict
}

// Tries one value for a wildcard alone, unless it has already been seen to be invalid there.
fn Search.try_value<E>(
  edit self,
  wildcard: Wildcard,
  value: Tree,
  edit answers: Answers,
  run_test: fn(Tree) -> Outcome fails E,
) -> Bearing fails E {
  if answers.invalid.has(value) { return :neither }
  bearing = @try_input(wildcard.filled(copy @evidence.original, value), run_test)
  if bearing == :supports { answers.confirmed.push(value) }
  if bearing == :neither { answers.invalid.add(value) }
  bearing
}

// Tries a wildcard that holds alone beside those found so far, and keeps it if it still holds.
fn Search.try_to_accept<E>(
  edit self,
  wildcard: Wildcard,
  run_test: fn(Tree) -> Outcome fails E,
) -> Verdict fails E {
  wider = @evidence.template().widened(wildcard)
  if wider.wildcards.size > 1 {
    if @try_equal_values(wildcard, wider, run_test) == :refuted { return :refuted }
    if @try_mixes(wildcard, wider, run_test) == :refuted { return :refuted }
    together = @try_together(wider, run_test)
    if together != :holds { return together }
    if @try_at_the_bounds(wider, run_test) == :refuted { return :refuted }
  }

  if @evidence.accept(wildcard) { :holds } else { :refuted }
}

// Gives the newest wildcard the same value as each earlier one in turn. A failure may need two
// parts to differ, and their conditions may shut out each other's originals and still overlap.
fn Search.try_equal_values<E>(
  edit self,
  newest: Wildcard,
  template: Template,
  run_test: fn(Tree) -> Outcome fails E,
) -> Verdict fails E {
  choices = @choices[newest.places]
  values = Set.of(choices.confirmed + choices.all)
  var untried = copy @evidence.template().wildcards, calls = 0
  for value in values {
    for other in untried.filter(wildcard => wildcard.admits(value)) {
      input = other.filled(newest.filled(copy template.original, value), value)
      match @try_combination(template, input, run_test) {
        :supports => untried.retain(wildcard => wildcard.places != other.places)
        :neither => {}
        :contradicts => return :refuted
      }

      // Unlike `challenge`, this counts the invalid calls too. There can be many pairs, and if
      // they're the keys of a map, every one will be invalid.
      calls += 1
      if calls == @options.required { return :holds }
    }
  }

  :holds
}

// Replaces the newest wildcard and only some of the others. A replacement is never the original's
// value, so replacing all of them would try just one setting of several flags, over and over.
fn Search.try_mixes<E>(
  edit self,
  newest: Wildcard,
  template: Template,
  run_test: fn(Tree) -> Outcome fails E,
) -> Verdict fails E {
  earlier = @evidence.template().wildcards
  var tried = Set<Tree>()
  challenge(@options.required, @options.draws(), _ => {
    picked = earlier.filter(_ => @rng.chance(0.5))
    if not 0 < picked.size < earlier.size { return :neither }
    input = @random_input(picked + [copy newest], :confirmed)
    if tried.add(input) { @try_combination(template, input, run_test) } else { :neither }
  })
}

// Replaces all of a template's wildcards at once.
fn Search.try_together<E>(
  edit self,
  template: Template,
  run_test: fn(Tree) -> Outcome fails E,
) -> Verdict fails E {
  gather_support(@options.required, @options.draws(), attempt => {
    input = @random_input(template.wildcards, pool_for(attempt))
    @try_combination(template, input, run_test)
  })
}
