// Checks that `gaps` costs little for a list that only has to be long.
import generalize { Options }
import random
import ./support/timing { check, hundreds, row, timed }

fn time_search(numbers: [Int], gaps: Bool) -> Duration {
  run = timed(
    row(numbers),
    (kind, edit rng) => {
      if kind != "row" { return hundreds(kind, edit rng) }
      row(List.filled_by(rng.between(0, 2 * numbers.size), _ => rng.between(-100, 100)))
    },
    input => input.children.size >= numbers.size,
    Options { gaps },
  )

  template = "?a where ?a is any row that is at least {numbers.size} long"
  check("{run.finding.template}" == template and run.finding.limits.size == 1, template)
  run.took
}

fn check_list(numbers: [Int]) {
  (off, on) = (time_search(numbers, gaps: false), time_search(numbers, gaps: true))
  check(on <= off * 3, "at most three times {off} for {numbers.size} items, and not {on}")
}

fn main() {
  // Their items may be like the generator's, or be few of those, or seldom be drawn at all.
  var rng = random.new(0)
  for spread in [100, 1, 100_000] {
    check_list(List.filled_by(rng.between(600, 1200), _ => rng.between(-spread, spread)))
  }

  check_list(List.filled(2048, 0))
}
