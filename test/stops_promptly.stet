// Times a long list's search that's cut short. This is a script because a test's clock isn't real.
import generalize { Options, Tree }

data TooSlow { gaps: Bool, took: Duration }
data WrongEnding { gaps: Bool }

fn main() {
  original = Tree.list("row", List.filled_by(400, index => Tree.number("int", index + 1)))
  for gaps in [false, true] {
    start = Clock.monotonic()
    report = generalize
      .explain(
        original,
        (kind, edit rng) => if kind == "int" {
          Tree.number(kind, rng.between(-100, 100))
        } else {
          none
        },
        _ => :failed("boom"),
        Options { gaps, max_calls: 300 },
      )
      .report()

    took = Clock.monotonic() - start
    if took >= 2s { fail TooSlow { gaps, took } }
    if not report.ends_with("the search stopped at max_calls (300)") { fail WrongEnding { gaps } }
  }
}
