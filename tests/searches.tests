// Short ways to run a search, for the tests that use the package as its callers do.
import generalize { Finding, Options, Outcome, Tree, Trial }
import random
import /src/samples { int, number_in, numbers_in, row }

// Explains a single number, by a test that's given the number.
pub fn explain_number(
  number: Int,
  generate: fn(Str, edit random.Rng) -> Tree?,
  judge: fn(Int) -> Outcome,
  options: Options = Options {},
) -> Finding {
  generalize.explain(int(number), generate, input => judge(number_in(input)), options)
}

// Explains a row of numbers, by a test that's given the numbers.
pub fn explain_row(
  numbers: [Int],
  generate: fn(Str, edit random.Rng) -> Tree?,
  judge: fn([Int]) -> Outcome,
  options: Options = Options {},
) -> Finding {
  generalize.explain(row(numbers), generate, input => judge(numbers_in(input)), options)
}

// A finding, with every call that the test got and every value that was drawn on the way to it.
pub data Watched { finding: Finding, calls: List<Trial>, drawn: List<Tree> }

pub fn watch(
  original: Tree,
  generate: fn(Str, edit random.Rng) -> Tree?,
  run_test: fn(Tree) -> Outcome,
  options: Options = Options {},
) -> Watched {
  var calls = List<Trial>(), drawn = List<Tree>()
  finding = generalize.explain(
    original,
    (kind, edit rng) => {
      value = try generate(kind, edit rng)
      drawn.push(value)
      value
    },
    input => {
      outcome = run_test(input)
      calls.push(Trial { input, outcome })
      outcome
    },
    options,
  )

  Watched { finding, calls, drawn }
}

// Returns each of a finding's limits, with its rule in words.
pub fn limits_of(finding: Finding) -> List<Text> {
  finding.limits.map(limit => "{limit.input}: {finding.template.describe(limit.rule)}")
}
