// What a round of trials says about a wildcard or a gap, and the loop that runs such a round.

import ./evidence { Bearing }

// A round is undecided if its attempts ran out before enough of them were valid.
internal type Verdict = holds | refuted | undecided

// Makes attempts until `enough` have given support, or one contradicts. An attempt is given its
// number, and answers `:neither` if its input was invalid or wasn't worth a call.
internal fn gather_support<E>(
  enough: Size,
  attempts: Size,
  try_attempt: fn(Size) -> Bearing fails E,
) -> Verdict fails E {
  var support = 0
  for attempt in 0..attempts {
    match try_attempt(attempt) {
      :supports => support += 1
      :neither => {}
      :contradicts => return :refuted
    }

    if support == enough { return :holds }
  }

  :undecided
}

// The same, for a round that comes on top of the required support. It can only rule something out,
// so it holds even if none of its inputs was valid.
internal fn challenge<E>(
  enough: Size,
  attempts: Size,
  try_attempt: fn(Size) -> Bearing fails E,
) -> Verdict fails E {
  if gather_support(enough, attempts, try_attempt) == :refuted { :refuted } else { :holds }
}
