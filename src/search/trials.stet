// What the trials of wildcards and gaps share: making a random input, calling the test, and finding
// out what's to blame when it contradicts a template.

part of search

// A random input takes its values from all that were drawn, or from those that gave support alone.
type Pool = drawn | confirmed

// Many random values at once are seldom all valid, so every other attempt keeps to the confirmed
// ones. The rest reach the values that are only valid in combination.
fn pool_for(attempt: Size) -> Pool {
  if attempt % 2 == 0 { :drawn } else { :confirmed }
}

fn Search.random_input(edit self, wildcards: [Wildcard], pool: Pool) -> Tree {
  var input = @evidence.original
  for wildcard in wildcards {
    choices = @choices[wildcard.places]
    values = if pool == :confirmed { choices.confirmed[..] } else { choices.all[..] }
    input = wildcard.filled(input, values[@rng.below(values.size)])
  }

  input
}

fn Search.try_input<E>(edit self, input: Tree, run_test: fn(Tree) -> Outcome fails E) -> Bearing
    fails E {
  outcome = @evidence.run(input, run_test)
  outcome.bearing(@evidence.failure)
}

// Tries an input that replaces several of a template's wildcards, any of which could be to blame.
fn Search.try_combination<E>(
  edit self,
  template: Template,
  input: Tree,
  run_test: fn(Tree) -> Outcome fails E,
) -> Bearing fails E {
  bearing = @try_input(input, run_test)
  if bearing == :contradicts { @isolate_cause(template, input, [], run_test) }
  bearing
}

// An input with runs in its gaps. What it was made from is kept, so that each change can be undone.
data Filled { input: Tree, replaced: Tree, fillings: List<Filling> }

fn Filled.of(take replaced: Tree, take fillings: List<Filling>) -> Filled {
  Filled { input: filled(replaced, fillings), replaced, fillings }
}

// As `try_combination`, for an input that fills gaps too.
fn Search.try_filled<E>(
  edit self,
  template: Template,
  trial: Filled,
  run_test: fn(Tree) -> Outcome fails E,
) -> Bearing fails E {
  bearing = @try_input(trial.input, run_test)
  if bearing == :contradicts {
    @isolate_cause(template, trial.replaced, trial.fillings, run_test)
  }

  bearing
}

// Undoes each filling and replacement that a contradicting input doesn't need. If the newest
// wildcard or gap wasn't to blame, one of these trials contradicts an earlier one, which the
// evidence then withdraws.
fn Search.isolate_cause<E>(
  edit self,
  template: Template,
  replaced: Tree,
  fillings: [Filling],
  run_test: fn(Tree) -> Outcome fails E,
) fails E {
  standing = @evidence.standing()
  var needed = copy fillings
  for filling in fillings {
    fewer = needed.filter(other => other.gap != filling.gap)
    if @try_input(filled(copy replaced, fewer), run_test) == :contradicts { needed = fewer }
  }

  var simplest = replaced
  for wildcard in template.wildcards {
    simpler = wildcard.filled(simplest, template.original.part(wildcard.places[0]))
    if simpler == simplest { continue }
    if @try_input(filled(simpler, needed), run_test) == :contradicts { simplest = simpler }
  }

  @restart_if_withdrawn(standing)
}
