// Checks that a higher `max_groups` costs nothing unless it leads to more calls.
import generalize { Options, Tree }
import random
import ./support/timing { Timed, check, hundreds, row, timed, usage }

fn is_in_pairs(items: [Frozen<Tree>]) -> Bool { items.chunks(2).all(two => two[0] == two[1]) }

fn check_cost(took: Duration, search: Str) {
  check(usage().peak_bytes < 100_000_000, "under 100 MB for {search}")
  check(took < 1s, "under a second for {search}")
}

fn check_pairs(size: Size, max_groups: Size, calls: Int) {
  run = timed(row(List.filled(size, 0)), hundreds, input => is_in_pairs(input.children), Options {
    max_groups,
  })

  ties = run.finding.template.wildcards
  check(ties.size == size / 2 and ties.all(tie => tie.places.size == 2), "a tie for each pair")
  check(run.finding.trials.size + 1 == calls, "{calls} calls")
  check(not run.report.contains("Not fully searched:"), "a full search")
  check_cost(run.took, "{size} zeros in pairs")
}

// The reasons that a group can need no call of the test.
type Reason = already_tied | withdrawn | no_draws | too_few_draws

// Explains a 1 and 30 zeros. The zeros have to be equal in pairs, which the seed picks.
fn search(reason: Reason, seed: Int, max_groups: Size) -> Timed {
  var rng = random.new(seed), order = List.filled_by(30, index => index + 1), has_turned = false
  rng.shuffle(edit order)
  original = row([1] + List.filled(30, 0))
  timed(
    original,
    (kind, edit draws) => match reason {
      :already_tied | :withdrawn => hundreds(kind, edit draws)
      :no_draws => none
      :too_few_draws => if draws.chance(0.01) { hundreds(kind, edit draws) } else { none }
    },
    input => {
      if not is_in_pairs(order.map(index => input.children[index])) { return false }

      // The first item is a wildcard until the first pair has been found.
      if reason is :withdrawn and input.children[1..] != original.children[1..] {
        has_turned = true
      }

      input.children[0] == original.children[0] or not has_turned
    },
    Options { max_groups, seed },
  )
}

fn check_higher_limit(max_groups: Size) {
  for reason in Reason.all {
    for seed in 0..3 {
      run = search(reason, seed, max_groups)
      check(run.finding.trials == search(reason, seed, 1000).finding.trials, "the same calls")
      check_cost(run.took, "{reason} with the seed {seed}")
    }
  }
}

// The smallest come first, so that a fault shows before it can use up the memory.
fn main() {
  check_higher_limit(1 << 20)
  check_pairs(20, 1_048_554, calls: 1456)
  check_pairs(24, 16_777_190, calls: 1789)
  check_pairs(30, 1_073_741_792, calls: 2296)
  check_higher_limit(1 << 56)
}
