// The record of every trial, and the templates that it bears out. The search can propose whatever
// it likes, since only this module runs the test or accepts a template.

import ./template { Template, Wildcard }
import ./tree { Tree }

// What the caller's test says of an input. Two failures are the same if their reasons are equal.
pub type Outcome = passed | failed(Text) | invalid

Outcome is Shown {
  fn text(self) -> Text {
    match self {
      :passed => "passed"
      :failed(reason) => "failed: {reason}"
      :invalid => "invalid"
    }
  }
}

pub data Trial { input: Tree, outcome: Outcome }

// What an outcome says about a template that its input fits.
internal type Bearing = supports | contradicts | neither

internal fn Outcome.bearing(self, failure: Str) -> Bearing {
  match self {
    :failed(reason) if reason == failure => :supports
    :failed(_) | :passed => :contradicts
    :invalid => :neither
  }
}

// Whether a trial fits a template, had every wildcard replaced, and failed as the original did.
internal fn Trial.supports(self, template: Template, failure: Str) -> Bool {
  @outcome.bearing(failure) == :supports
    and template.wildcards.all(wildcard => wildcard.is_replaced(@input, template.original))
    and template.fits(@input)
}

fn Trial.contradicts(self, template: Template, failure: Str) -> Bool {
  @outcome.bearing(failure) == :contradicts and template.fits(@input)
}

// The claims are written in terms of these two definitions, which don't rely on `bearing`.

// Whether each trial that fits a template was invalid, or else failed for this reason.
internal spec fn is_uncontradicted(template: Template, trials: [Trial], failure: Str) -> Bool {
  every trial in trials {
    if template.fits(trial.input) {
      trial.outcome is :invalid or (trial.outcome is :failed(reason) and reason == failure)
    }
  }
}

// How many trials fit a template and failed for this reason, with every wildcard replaced.
internal spec fn support_count(template: Template, trials: [Trial], failure: Str) -> Int {
  trials.count(
    trial => trial.outcome is :failed(reason)
      and reason == failure
      and template.fits(trial.input)
      and template.wildcards.all(wildcard => wildcard.is_replaced(trial.input, template.original))
  )
}

internal type Evidence {
  pub readonly original: Tree,
  pub readonly failure: Text,
  pub readonly required: Size,
  pub readonly trials: List<Trial> = [],
  // The earlier templates are kept to fall back on, in case a later trial contradicts the last.
  accepted: List<Template> = [],
}
  claim every trial in @trials { trial.input != @original }
  claim every template in @accepted {
    template.original == @original
      and is_uncontradicted(template, @trials, @failure)
      and support_count(template, @trials, @failure) >= @required
  }

internal fn Evidence.new(original: Tree, failure: Str, required: Size) -> Evidence {
  Evidence { original, failure, required }
}

// Returns the widest template that still stands.
internal fn Evidence.template(self) -> Template {
  claim result.original == @original
  claim is_uncontradicted(result, @trials, @failure)
  claim result.wildcards.is_empty() or support_count(result, @trials, @failure) >= @required

  @accepted.last() else Template.exact(@original)
}

// Tests an input, and withdraws any template that the outcome contradicts.
internal fn Evidence.run<E>(
  edit self,
  input: Tree,
  run_test: fn(Tree) -> Outcome fails E,
) -> Outcome fails E {
  // If a flaky test passed the original on a second run, no template at all could stand.
  if input == @original { return :failed(@failure) }

  trial = Trial { input, outcome: run_test(input) }
  @record(trial)
  trial.outcome
}

fn Evidence.record(edit self, trial: Trial) {
  proved require trial.input != @original

  failure = @failure
  @accepted.retain(template => not trial.contradicts(template, failure))
  @trials.push(trial)
}

// Whether an input that fits this template was seen to pass, or to fail in another way.
internal fn Evidence.rules_out(self, template: Template) -> Bool {
  @trials.any(trial => trial.contradicts(template, @failure))
}

// Adds a wildcard to the template, if the trials bear the result out, and says whether they did.
internal fn Evidence.accept(edit self, wildcard: Wildcard) -> Bool {
  wider = @template().widened(wildcard)
  if @rules_out(wider) { return false }

  // Most trials left the new wildcard's places alone, and that's much the quickest thing to test.
  support = @trials.count(trial => {
    wildcard.is_replaced(trial.input, @original) and trial.supports(wider, @failure)
  })

  if support < @required { return false }
  @accepted.push(wider)
  true
}
