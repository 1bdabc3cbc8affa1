// Runs a whole search, from the caller's failing value to a finding.

import random
import ./budget { Budget, OutOfCalls }
import ./evidence { Evidence, Outcome }
import ./finding { Finding }
import ./limits
import ./options { Options }
import ./search
import ./supply { Supply, WrongKind }
import ./tree { Tree }

// There's nothing to generalize, because the test didn't fail on the original.
pub type NotAFailure = passed | invalid

NotAFailure is Shown {
  fn text(self) -> Text {
    match self {
      :passed => "the original passes the test"
      :invalid => "the test says that the original is invalid"
    }
  }
}

pub fn explain<E>(
  original: Tree,
  generate: fn(Str, edit random.Rng) -> Tree? fails E,
  run_test: fn(Tree) -> Outcome fails E,
  options: Options,
) -> Finding fails E | NotAFailure | WrongKind {
  claim if succeeds {
    result.template.original == original and result.required == options.required
  }

  claim if succeeds and options.max_calls is none { not result.was_cut_short }

  failure = match run_test(original) {
    :failed(reason) => reason
    :passed => fail NotAFailure.passed
    :invalid => fail NotAFailure.invalid
  }

  var rng = random.new(options.seed)
  supply = Supply.draw(original, options.draws(), edit rng, generate)
  start = Evidence.new(original, failure, options.required)
  var budget = Budget.after_original(options.max_calls)
  var widened = search.widen(start, supply, options, rng, input => budget.run(input, run_test))
  if not budget.has_refused {
    limits.explore(edit widened.evidence, supply, options.pairing(), input => {
      budget.run(input, run_test)
    }) catch OutOfCalls(_) {}
  }

  Finding.new(widened.evidence, widened.not_fully_searched, budget.has_refused, options)
}
