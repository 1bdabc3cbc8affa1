// Looks for wildcards and then for gaps, and goes over what's left again after each withdrawal.
//
// A method that takes `run_test` may call the caller's test, and any such call may withdraw a
// wildcard or a gap that had been found. One that's named as a question never does either.

part search/places, search/wildcards, search/bounds, search/gaps, search/trials

import random
import ./bound { Bound, bound_of, bounds_wider_than }
import ./budget { OutOfCalls }
import ./condition { Condition, conditions_for }
import ./evidence { Bearing, Evidence, Outcome }
import ./gap { Filling, Gap, Run, emptied, filled, item_kind }
import ./groups { Groups, has_more_groups }
import ./options { Options }
import ./parts { Part, parts_of }
import ./precedents { Precedents }
import ./supply { Probe, Supply, edge_cases }
import ./template { Template }
import ./tree { Place, Tree }
import ./verdict { Verdict, challenge, gather_support }
import ./wildcard { Wildcard }

type Search {
  evidence: Evidence,
  supply: read Supply,
  options: Options,
  rng: random.Rng,
  // For each wildcard's places, the choices of the last wildcard that held alone there.
  choices: Map<List<Place>, Choices> = Map(),
  // These had too few valid replacements with no condition, and a condition would leave fewer.
  hopeless: Map<List<Place>, Stage> = Map(),
  // What came of each gap that was tried alone, and the runs that supported those that held.
  gap_verdicts: Map<Gap, Verdict> = Map(),
  runs: Map<Gap, List<Run>> = Map(),
  // Whether a wildcard or a gap has been withdrawn, so that earlier ones are due another try.
  must_restart: Bool = false,
  precedents: Precedents = Precedents.new(),
  not_fully_searched: List<Tree> = [],
}

// What a search found, and the values whose places had too many groups to try them all.
internal data Widened { evidence: Evidence, not_fully_searched: List<Tree> }

// Adds as many wildcards and gaps to the evidence's template as the trials allow. If the calls run
// out, it returns what it has found by then.
internal fn widen<E>(
  take evidence: Evidence,
  supply: Supply,
  options: Options,
  take rng: random.Rng,
  run_test: fn(Tree) -> Outcome fails E | OutOfCalls,
) -> Widened fails E {
  claim if succeeds {
    result.evidence.original == old evidence.original
      and result.evidence.required == old evidence.required
      and result.evidence.failure == old evidence.failure
  }

  parts = parts_of(evidence.original)
  var search = Search { evidence, supply, options, rng }
  search.add_all(parts, run_test) catch OutOfCalls(_) {}
  Widened { evidence: search.evidence, not_fully_searched: search.not_fully_searched }
}

fn Search.add_all<E>(edit self, parts: [Part], run_test: fn(Tree) -> Outcome fails E) fails E {
  // This ends, because each restart follows a trial that rules out one more template for good.
  loop {
    if @evidence.template().gaps.is_empty() { @add_wildcards(parts, run_test) }
    if @options.gaps and not @must_restart { @add_gaps(run_test) }
    if not replace(edit @must_restart, false) { break }
  }
}

fn Search.restart_if_withdrawn(edit self, stood: Size) {
  @must_restart = @evidence.standing() < stood

  // A part may have been invalid only beside a wildcard that has now gone.
  if @must_restart { @hopeless.retain((_, stage) => stage == :alone) }
}
