// What the generated searches share, with gaps and without.

import generalize { CallCount, Finding, Label, Options, Outcome, Tree }
import random
import ./searches { Watched, watch }

// The ways that an input can differ from the original, which fails with "boom".
pub type Answer = passes | is_invalid | fails_otherwise

pub table Answer.outcome(self) -> Outcome {
  :passes          => :passed
  :is_invalid      => :invalid
  :fails_otherwise => :failed("bang")
}

// Runs a search whose first call fails with "boom", however flaky the judge of the others is. It
// checks that the trials are those calls, and that they only have nodes that were supplied.
pub fn watch_generated(
  original: Tree,
  generate: fn(Str, edit random.Rng) -> Tree?,
  judge: fn(Tree) -> Outcome,
  options: Options,
) -> Watched {
  var is_first = true
  watched = watch(
    original,
    generate,
    input => if replace(edit is_first, false) { :failed("boom") } else { judge(input) },
    options,
  )

  expect watched.calls[0].input == original and watched.finding.trials == watched.calls[1..]
  expect_only_supplied_nodes(watched.finding, watched.drawn)
  watched
}

fn expect_only_supplied_nodes(finding: Finding, drawn: [Tree]) {
  supplied = Set.of((drawn + [finding.template.original]).flat_map(nodes_of))
  for trial in finding.trials { expect nodes_of(trial.input).all(node => supplied.has(node)) }
}

fn nodes_of(tree: Tree) -> List<(Text, Label)> {
  var nodes = [(tree.kind, tree.label)].list()
  for child in tree.children { nodes.append(nodes_of(child)) }
  nodes
}

// Runs a search with no limit, with just enough calls, with one too few and with some other number.
pub fn expect_only_an_earlier_stop(seed: Int, search: fn(CallCount?) -> Finding) {
  var rng = random.new(seed)
  full = search(none)
  needed = full.trials.size + 1
  expect not full.was_cut_short
  for max_calls in [needed, max(needed - 1, 1), rng.between(1, needed)] {
    finding = search(max_calls)
    expect finding.trials == full.trials[..max_calls - 1]
    expect finding.was_cut_short == (max_calls < needed)
    if finding.was_cut_short {
      expect finding.report().ends_with("\n  the search stopped at max_calls ({max_calls})")
    } else {
      expect finding == full
    }
  }
}
