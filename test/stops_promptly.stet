// Checks that a long list's search returns soon once it's cut short.
import generalize { Options }
import ./support/timing { check, hundreds, row, timed }

fn main() {
  original = row(List.filled_by(400, index => index + 1))
  for gaps in [false, true] {
    run = timed(original, hundreds, _ => true, Options { gaps, max_calls: 300 })
    search = "a search with gaps: {gaps}"
    check(run.took < 2s, "under 2 s for {search}, and not {run.took}")
    check(run.report.ends_with("the search stopped at max_calls (300)"), "a stop for {search}")
  }
}
