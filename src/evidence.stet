// The record of every trial, and the templates that it bears out. The search can propose whatever
// it likes, since only this module runs the test or accepts a template.

import ./gap { Gap }
import ./lining_up { is_all_changed, is_fit, only_adds_to }
import ./meaning { is_instance, replaces }
import ./template { Template }
import ./tree { Tree }
import ./wildcard { Wildcard }

// What the caller's test says of an input. Two failures are the same if their reasons are equal.
pub type Outcome = passed | failed(Text) | invalid

Outcome is Shown {
  fn text(self) -> Text {
    match self {
      :passed => "passed"
      :failed(reason) => "failed: {reason}"
      :invalid => "invalid"
    }
  }
}

pub data Trial { input: Tree, outcome: Outcome }

// What an outcome says about a template that its input fits.
internal type Bearing = supports | contradicts | neither

internal fn Outcome.bearing(self, failure: Str) -> Bearing {
  match self {
    :failed(reason) if reason == failure => :supports
    :failed(_) | :passed => :contradicts
    :invalid => :neither
  }
}

// Whether a trial fits a template with every wildcard replaced and items in every gap, and failed
// as the original did.
internal fn Trial.supports(self, template: Template, failure: Str) -> Bool {
  claim result == is_full_support(self, template, failure)

  @outcome.bearing(failure) == :supports and template.fits_all_changed(@input)
}

fn Trial.contradicts(self, template: Template, failure: Str) -> Bool {
  @outcome.bearing(failure) == :contradicts and template.fits(@input)
}

// The claims are written in terms of these definitions, which don't rely on `bearing`.

// Whether each trial that fits a template was invalid, or else failed for this reason.
internal spec fn is_uncontradicted(template: Template, trials: [Trial], failure: Str) -> Bool {
  every trial in trials {
    if is_fit(trial.input, template) {
      trial.outcome is :invalid or (trial.outcome is :failed(reason) and reason == failure)
    }
  }
}

// Whether a trial replaced these wildcards and nothing else, and failed for this reason.
spec fn is_support(trial: Trial, original: Tree, wildcards: [Wildcard], failure: Str) -> Bool {
  trial.outcome is :failed(reason)
    and reason == failure
    and is_instance(trial.input, original, wildcards)
    and every wildcard in wildcards { replaces(trial.input, original, wildcard) }
}

spec fn is_full_support(trial: Trial, template: Template, failure: Str) -> Bool {
  trial.outcome is :failed(reason) and reason == failure and is_all_changed(trial.input, template)
}

// How many trials fit a template and failed for this reason, with every wildcard replaced and items
// in every gap.
internal spec fn support_count(template: Template, trials: [Trial], failure: Str) -> Int {
  trials.count(trial => is_full_support(trial, template, failure))
}

// How many trials failed for this reason with just one wildcard replaced, and no other change.
internal spec fn lone_support_count(
  original: Tree,
  wildcard: Wildcard,
  trials: [Trial],
  failure: Str,
) -> Int {
  trials.count(trial => is_support(trial, original, [wildcard], failure))
}

// How many trials failed for this reason with items added in just one gap, and no other change.
internal spec fn gap_support_count(original: Tree, gap: Gap, trials: [Trial], failure: Str) -> Int {
  trials.count(trial => {
    trial.outcome is :failed(reason)
      and reason == failure
      and only_adds_to(trial.input, original, gap.list, gap)
  })
}

// The trials say the same of any template when the invalid ones are left out.
pub proof fn invalid_trials_are_ignored(
  template: Template,
  wildcard: Wildcard,
  gap: Gap,
  trials: [Trial],
  failure: Str,
) {
  spec valid = trials.filter(trial => trial.outcome is not :invalid)

  claim is_uncontradicted(template, trials, failure) == is_uncontradicted(template, valid, failure)
  claim support_count(template, trials, failure) == support_count(template, valid, failure)
  claim lone_support_count(template.original, wildcard, trials, failure)
    == lone_support_count(template.original, wildcard, valid, failure)
  claim gap_support_count(template.original, gap, trials, failure)
    == gap_support_count(template.original, gap, valid, failure)
}

internal type Evidence {
  pub readonly original: Tree,
  pub readonly failure: Text,
  pub readonly required: Size,
  pub readonly trials: List<Trial> = [],
  // The earlier templates are kept to fall back on, in case a later trial contradicts the last.
  accepted: List<Template> = [],
}
  claim every trial in @trials { trial.input != @original }
  claim every template in @accepted {
    template.original == @original
      and is_uncontradicted(template, @trials, @failure)
      and support_count(template, @trials, @failure) >= @required
  }
  claim every template in @accepted {
    every wildcard in template.wildcards {
      lone_support_count(@original, wildcard, @trials, @failure) >= @required
    }
  }
  claim every template in @accepted {
    every gap in template.gaps {
      gap_support_count(@original, gap, @trials, @failure) >= @required
    }
  }

internal fn Evidence.new(original: Tree, failure: Str, required: Size) -> Evidence {
  Evidence { original, failure, required }
}

// Returns the widest template that still stands.
internal fn Evidence.template(self) -> Template {
  claim result.original == @original
  claim is_uncontradicted(result, @trials, @failure)
  claim (result.wildcards.is_empty() and result.gaps.is_empty())
    or support_count(result, @trials, @failure) >= @required
  claim every wildcard in result.wildcards {
    lone_support_count(@original, wildcard, @trials, @failure) >= @required
  }

  claim every gap in result.gaps {
    gap_support_count(@original, gap, @trials, @failure) >= @required
  }

  @accepted.last() else Template.exact(@original)
}

// Returns how many of the wildcards and gaps that were accepted haven't been withdrawn.
internal fn Evidence.standing(self) -> Size { @accepted.size }

// Tests an input, and withdraws any template that the outcome contradicts.
internal fn Evidence.run<E>(
  edit self,
  input: Tree,
  run_test: fn(Tree) -> Outcome fails E,
) -> Outcome fails E {
  // Whatever is answered is recorded, and no earlier trial is lost.
  claim if succeeds and input != @original {
    @trials == old @trials + [Trial { input, outcome: result }]
  }

  // An invalid input never withdraws a template.
  claim if succeeds and result is :invalid { identical(@accepted, old @accepted) }

  // If a flaky test passed the original on a second run, no template at all could stand.
  if input == @original { return :failed(@failure) }

  trial = Trial { input, outcome: run_test(input) }
  @record(trial)
  trial.outcome
}

fn Evidence.record(edit self, trial: Trial) {
  proved require trial.input != @original
  claim if trial.outcome is :invalid { identical(@accepted, old @accepted) }

  failure = @failure
  @accepted.retain(template => not trial.contradicts(template, failure))
  @trials.push(trial)
}

// Whether an input that fits this template was seen to pass, or to fail in another way.
internal fn Evidence.rules_out(self, template: Template) -> Bool {
  claim result == not is_uncontradicted(template, @trials, @failure)

  @trials.any(trial => trial.contradicts(template, @failure))
}

// Returns the inputs that rule a template out.
internal fn Evidence.inputs_against(self, template: Template) -> List<Tree> {
  @trials.filter_map(trial => if trial.contradicts(template, @failure) {
    trial.input
  } else {
    none
  })
}

// Adds a wildcard to the template, if the trials bear the result out, and says whether they did.
internal fn Evidence.accept(edit self, wildcard: Wildcard) -> Bool {
  // Nothing else can refuse a wildcard, and none of these three counts an invalid trial.
  claim if (old self).template().widened(wildcard) returns proposed {
    result
      == (is_uncontradicted(proposed, @trials, @failure)
        and support_count(proposed, @trials, @failure) >= @required
        and lone_support_count(@original, wildcard, @trials, @failure) >= @required)
  }

  wider = @template().widened(wildcard)
  alone = Template.exact(@original).widened(wildcard)
  prove every trial in @trials {
    is_full_support(trial, alone, @failure) == is_support(trial, @original, [wildcard], @failure)
  }

  if @rules_out(wider) or not @bears_out(wider) or not @bears_out(alone) { return false }
  @accepted.push(wider)
  true
}

// Adds a gap to the template, if the trials bear the result out, and says whether they did.
internal fn Evidence.accept_gap(edit self, gap: Gap) -> Bool {
  // Nothing else can refuse a gap, and none of these three counts an invalid trial.
  claim if (old self).template().with_gap(gap) returns proposed {
    result
      == (is_uncontradicted(proposed, @trials, @failure)
        and support_count(proposed, @trials, @failure) >= @required
        and gap_support_count(@original, gap.joined((old self).template().gaps), @trials, @failure)
          >= @required)
  }

  template = @template()
  wider = template.with_gap(gap)
  joined = gap.joined(template.gaps)
  if @rules_out(wider) or not @bears_out(wider) or not @bears_out_gap(joined) { return false }
  @accepted.push(wider)
  true
}

// Whether the required number of trials support a gap alone.
fn Evidence.bears_out_gap(self, gap: Gap) -> Bool {
  claim result == (gap_support_count(@original, gap, @trials, @failure) >= @required)

  var support = 0
  for trial in reverse @trials {
    if support >= @required { return true }
    if trial.outcome.bearing(@failure) == :supports and gap.is_only_change(trial.input, @original) {
      support += 1
    }
  }

  support >= @required
}

// Whether the required number of trials support a template.
fn Evidence.bears_out(self, template: Template) -> Bool {
  claim result == (support_count(template, @trials, @failure) >= @required)

  // A new template's support is among the latest trials, so the rest are seldom looked at.
  var support = 0
  for at, trial in reverse @trials {
    invariant support == support_count(template, @trials[at..], @failure)

    if support >= @required { return true }
    if trial.supports(template, @failure) { support += 1 }
  }

  support >= @required
}
