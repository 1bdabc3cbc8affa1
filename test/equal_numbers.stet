// Checks that a search of many equal numbers settles down, when they share a limit on their sum.
import generalize { Finding, Options, Tree }
import random
import ./support/timing { check, hundreds, row, timed }

// Thirty different numbers take about 50,000 calls. This stops a search that wouldn't end soon.
const max_calls = 150_000

fn sum_of(list: Tree) -> Int {
  list.children.sum(item => item.as_number() else panic("only numbers are drawn"))
}

fn check_search(numbers: [Int], seed: Int, is_bad: fn(Int) -> Bool) -> Finding {
  run = timed(row(numbers), hundreds, input => is_bad(sum_of(input)), Options { seed, max_calls })
  search = "{numbers.size} numbers with the seed {seed}"
  check(not run.finding.was_cut_short, "at most {max_calls} calls for {search}")
  check(run.took < 30s, "under half a minute for {search}")
  run.finding
}

fn check_thirty_fifties(seed: Int, calls: Int, free: Size) {
  finding = check_search(List.filled(30, 50), seed, sum => sum >= 750)
  check(finding.trials.size + 1 == calls, "{calls} calls with the seed {seed}")
  check(
    finding.template.wildcards.count(wildcard => wildcard.condition is :anything) == free,
    "{free} wildcards with no condition with the seed {seed}",
  )
}

// Draws a list of one or two repeated values, whose sum has a lower limit, an upper one or both.
fn check_drawn_search(seed: Int) {
  var rng = random.new(seed)
  values = List.filled_by(rng.between(1, 2), _ => rng.between(-70, 70))
  numbers = List.filled_by(rng.between(20, 35), index => values[index % values.size])
  least = numbers.sum() - rng.between(300, 1200)
  most = numbers.sum() + rng.between(300, 1200)
  _ = check_search(numbers, seed, sum => match seed % 3 {
    0 => least <= sum
    1 => sum <= most
    else => least <= sum <= most
  })
}

fn main() {
  for seed in 0..18 { check_drawn_search(seed) }
  _ = check_search(List.filled(25, 50), 0, sum => sum >= 625)
  check_thirty_fifties(seed: 0, calls: 15_388, free: 7)
  check_thirty_fifties(seed: 1, calls: 20_236, free: 5)
}
