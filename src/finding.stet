// What a search hands back to its caller.

import ./evidence {
  Evidence, Trial, gap_support_count, is_uncontradicted, lone_support_count, support_count,
}
import ./limits { Limit, breaks_only_its_rule, nearest_limits, unconfirmed_rules }
import ./nearness { Pairing }
import ./options { Options }
import ./report
import ./rule { Rule }
import ./template { Template }
import ./tree { Tree }

pub type Finding {
  pub readonly template: Template,
  // The reason that the test gave when the original failed.
  pub readonly failure: Text,
  pub readonly required: Size,
  pub readonly max_groups: Size,
  // Every call of the test in order, apart from the first, which was for the original.
  pub readonly trials: List<Trial>,
  // For each rule of the template, the nearest input that passed and would fit without it, if any.
  pub readonly limits: List<Limit>,
  // The rules that weren't shown to matter. A part stays as it is if it had too few valid
  // replacements, and is then listed here unless one of them passed or failed in another way.
  pub readonly unconfirmed: List<Rule>,
  // The values whose places had more groups than `max_groups`, so a tie may have been missed.
  pub readonly not_fully_searched: List<Tree>,
  // Whether the search stopped because it wanted more calls than `max_calls`.
  pub readonly was_cut_short: Bool,
  internal pairing: Pairing,
}
  claim every trial in @trials {
    if trial.outcome is :passed { not @template.fits(trial.input) }
  }
  claim is_uncontradicted(@template, @trials, @failure)
  claim (@template.wildcards.is_empty() and @template.gaps.is_empty())
    or support_count(@template, @trials, @failure) >= @required
  claim every wildcard in @template.wildcards {
    lone_support_count(@template.original, wildcard, @trials, @failure) >= @required
  }
  claim every gap in @template.gaps {
    gap_support_count(@template.original, gap, @trials, @failure) >= @required
  }
  claim every limit in @limits { @trials.has(Trial { input: limit.input, outcome: :passed }) }
  claim every limit in @limits { breaks_only_its_rule(limit, @template) }

internal fn Finding.new(
  evidence: Evidence,
  not_fully_searched: [Tree],
  was_cut_short: Bool,
  options: Options,
) -> Finding {
  claim result.template.original == evidence.original and result.required == evidence.required
  claim result.failure == evidence.failure and result.trials == evidence.trials
  claim result.was_cut_short == was_cut_short

  template = evidence.template()
  Finding {
    template,
    failure: evidence.failure,
    required: evidence.required,
    max_groups: options.max_groups,
    trials: evidence.trials,
    limits: nearest_limits(template, evidence.trials, options.pairing()),
    unconfirmed: unconfirmed_rules(template, evidence.trials, evidence.failure),
    not_fully_searched,
    was_cut_short,
    pairing: options.pairing(),
  }
}

// Returns the trials that fit the template and failed as the original did.
pub fn Finding.support(self) -> List<Trial> {
  @trials.filter(
    trial => trial.outcome.bearing(@failure) == :supports and @template.fits(trial.input)
  )
}

// Returns the template and a summary of its evidence, as a few lines for a person to read.
pub fn Finding.report(self) -> Text { report.write(self) }
