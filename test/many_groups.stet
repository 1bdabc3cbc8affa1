// Checks that a higher `max_groups` costs nothing unless it leads to more calls.
import generalize { Options, Tree }
import ./support/timing { check, hundreds, row, timed, usage }

fn is_in_pairs(items: [Frozen<Tree>]) -> Bool { items.chunks(2).all(two => two[0] == two[1]) }

fn check_cost(took: Duration, search: Str) {
  check(usage().peak_bytes < 100_000_000, "under 100 MB for {search}")
  check(took < 1s, "under a second for {search}")
}

fn check_pairs(size: Size, max_groups: Size, calls: Int) {
  run = timed(row(List.filled(size, 0)), hundreds, input => is_in_pairs(input.children), Options {
    max_groups,
  })

  ties = run.finding.template.wildcards
  check(ties.size == size / 2 and ties.all(tie => tie.places.size == 2), "a tie for each pair")
  check(run.finding.trials.size + 1 == calls, "{calls} calls")
  check(not run.report.contains("Not fully searched:"), "a full search")
  check_cost(run.took, "{size} zeros in pairs")
}

// The smallest come first, so that a fault shows before it can use up the memory.
fn main() {
  check_pairs(20, 1_048_554, calls: 1456)
  check_pairs(24, 16_777_190, calls: 1789)
  check_pairs(30, 1_073_741_792, calls: 2296)
}
