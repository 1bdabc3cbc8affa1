// What the scripts that time a search share. They're scripts because a test's clock isn't real.
import generalize { Finding, Options, Tree }
import random
import unix

data Unmet { expected: Text }

pub fn check(holds: Bool, expected: Str) {
  if not holds { fail Unmet { expected } }
}

// The time is the processor's, so that it doesn't count the other scripts that are running.
pub data Usage { time: Duration, peak_bytes: Int }

pub fn usage() -> Usage {
  :ok(user, system, peak_bytes) = Process.resource_usage() else panic("can't read the usage")
  Usage { time: Duration.from_ms((user + system) / 1000), peak_bytes }
}

pub data Timed { finding: Finding, report: Text, took: Duration }

// Times a search and its report together.
pub fn timed(
  original: Tree,
  generate: fn(Str, edit random.Rng) -> Tree?,
  is_bad: fn(Tree) -> Bool,
  options: Options,
) -> Timed {
  start = usage().time
  finding = generalize.explain(
    original,
    generate,
    input => if is_bad(input) { :failed("boom") } else { :passed },
    options,
  )

  report = finding.report()
  Timed { finding, report, took: usage().time - start }
}

pub fn row(numbers: [Int]) -> Tree {
  Tree.list("row", numbers.map(number => Tree.number("int", number)))
}

pub fn hundreds(kind: Str, edit rng: random.Rng) -> Tree? {
  if kind == "int" { Tree.number(kind, rng.between(-100, 100)) } else { none }
}
