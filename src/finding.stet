// What a search hands back to its caller.

import ./evidence { Evidence, Trial }
import ./template { Template }

pub type Finding {
  pub readonly template: Template,
  // The reason that the test gave when the original failed.
  pub readonly failure: Text,
  pub readonly required: Size,
  // Every call of the test in order, apart from the first, which was for the original.
  pub readonly trials: List<Trial>,
}

internal fn Finding.new(evidence: Evidence) -> Finding {
  Finding {
    template: evidence.template(),
    failure: evidence.failure,
    required: evidence.required,
    trials: evidence.trials,
  }
}

// Returns the trials that fit the template and failed as the original did.
pub fn Finding.support(self) -> List<Trial> {
  @trials.filter(
    trial => trial.outcome.bearing(@failure) == :supports and @template.fits(trial.input)
  )
}
