// How hard a search tries.

import ./condition { Predicate }
import ./nearness { Pairing }

// The product of two of these is a number of draws, which has to fit in a list.
pub type Count = Int where 1 <= it <= 1 << 24

// The test is always called at least once, for the original.
pub type CallCount = Int where it >= 1

pub data Options {
  // How many valid replacements have to fail the same way before a part becomes a wildcard.
  required: Count = 50,
  // How many values to draw for each replacement that's required. The spare ones make up for those
  // that can't be used.
  draws_per_replacement: Count = 40,
  // How many groups to try among the places that hold one value, before trying them all as one. The
  // default covers every group of up to 8 places.
  max_groups: Size = 256,
  // Conditions to try as well as the built-in ones.
  predicates: List<Predicate> = [],
  seed: Int = 0,
  // Whether to look for gaps in lists. The test then gets lists of any length.
  gaps: Bool = false,
  // How many times the test may be called in all, or none for no limit.
  max_calls: CallCount? = none,
}

// How many values are drawn of each kind.
internal fn Options.draws(self) -> Size { @required * @draws_per_replacement }

// How lists are compared when a finding picks the inputs that are nearest to the original.
internal fn Options.pairing(self) -> Pairing {
  if @gaps { :lined_up } else { :by_place }
}
