// The record of every trial, and the templates that it bears out. The search can propose whatever
// it likes, since only this module runs the test or accepts a template.

import ./template { Template, Wildcard }
import ./tree { Tree }

// What the caller's test says of an input. Two failures are the same if their reasons are equal.
pub type Outcome = passed | failed(Text) | invalid

pub data Trial { input: Tree, outcome: Outcome }

// What an outcome says about a template that its input fits.
internal type Bearing = supports | contradicts | neither

internal fn Outcome.bearing(self, failure: Str) -> Bearing {
  match self {
    :failed(reason) if reason == failure => :supports
    :failed(_) | :passed => :contradicts
    :invalid => :neither
  }
}

// Whether a trial fits a template, had every wildcard replaced, and failed as the original did.
internal fn Trial.supports(self, template: Template, failure: Str) -> Bool {
  @outcome.bearing(failure) == :supports
    and template.wildcards.all(wildcard => wildcard.is_replaced(@input, template.original))
    and template.fits(@input)
}

fn Trial.contradicts(self, template: Template, failure: Str) -> Bool {
  @outcome.bearing(failure) == :contradicts and template.fits(@input)
}

internal type Evidence {
  pub readonly original: Tree,
  pub readonly failure: Text,
  pub readonly required: Size,
  pub readonly trials: List<Trial> = [],
  // The earlier templates are kept to fall back on, in case a later trial contradicts the last.
  accepted: List<Template> = [],
}

internal fn Evidence.new(original: Tree, failure: Str, required: Size) -> Evidence {
  Evidence { original, failure, required }
}

// Returns the widest template that still stands.
internal fn Evidence.template(self) -> Template { @accepted.last() else Template.exact(@original) }

// Tests an input, and withdraws any template that the outcome contradicts.
internal fn Evidence.run<E>(
  edit self,
  input: Tree,
  run_test: fn(Tree) -> Outcome fails E,
) -> Outcome fails E {
  // If a flaky test passed the original on a second run, no template at all could stand.
  if input == @original { return :failed(@failure) }

  trial = Trial { input, outcome: run_test(input) }
  @record(trial)
  trial.outcome
}

fn Evidence.record(edit self, trial: Trial) {
  failure = @failure
  @accepted.retain(template => not trial.contradicts(template, failure))
  @trials.push(trial)
}

// Whether an input that fits this template was seen to pass, or to fail in another way.
internal fn Evidence.rules_out(self, template: Template) -> Bool {
  @trials.any(trial => trial.contradicts(template, @failure))
}

// Adds a wildcard to the template, if the trials bear the result out, and says whether they did.
internal fn Evidence.accept(edit self, wildcard: Wildcard) -> Bool {
  wider = @template().widened(wildcard)
  if @rules_out(wider) { return false }

  // Most trials left the new wildcard's places alone, and that's much the quickest thing to test.
  support = @trials.count(trial => {
    wildcard.is_replaced(trial.input, @original) and trial.supports(wider, @failure)
  })

  if support < @required { return false }
  @accepted.push(wider)
  true
}
