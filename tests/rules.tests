// Checks the rules in NOTES.md on generated searches, as a user of the package would see them.
import generalize { Finding, Options, Outcome, Tree, Trial }
import random
import ./model { all_places, broken_rules, part_at }

// A small tree over few values, so that many of its parts are equal.
fn random_tree(kind: Str, edit rng: random.Rng, depth: Int) -> Tree {
  match kind {
    "word" => Tree.string(kind, "ab".repeat(rng.below(3)))
    "list" =>
      Tree.list(kind, List.filled_by(rng.below(4), _ => random_tree("term", edit rng, depth - 1)))
    _ if depth <= 0 or rng.chance(0.3) => Tree.number(kind, rng.between(-2, 2))
    else => {
      first = random_tree("term", edit rng, depth - 1)
      second = random_tree(["term", "term", "word", "list"][rng.below(4)], edit rng, depth - 1)
      Tree.node(kind, ["f", "g"][rng.below(2)], [first, second])
    }
  }
}

// A test is a list of these. The first whose check is true of an input gives the outcome, and an
// input that meets none of them fails as the original does.
data Clause { check: Check, outcome: Answer }

type Check =
  | changed(u8)
  | differ(u8, u8)
  | is_number(u8, Small)
  | below(u8, Small)
  | at_random(Odds)

type Small = Int where -2 <= it <= 2
type Odds = Int where 2 <= it <= 200
type Answer = passes | is_invalid | fails_otherwise
type Clauses = List<Clause> where it.size <= 5
type Required = Int where 1 <= it <= 6

fn judge(clauses: [Clause], original: Tree, input: Tree, edit rng: random.Rng) -> Outcome {
  places = all_places(original)
  for clause in clauses {
    is_met = match clause.check {
      :changed(a) => picked(input, places, a) != picked(original, places, a)
      :differ(a, b) => picked(input, places, a) != picked(input, places, b)
      :is_number(a, n) => picked(input, places, a)?.label == some(:number(n))
      :below(a, n) => picked(input, places, a)?.label is some(:number(found)) and found < n
      :at_random(odds) => rng.below(odds) == 0  // This makes the test flaky.
    }

    if not is_met { continue }
    return match clause.outcome {
      :passes => :passed
      :is_invalid => :invalid
      :fails_otherwise => :failed("bang")
    }
  }

  :failed("boom")
}

fn picked(tree: Tree, places: [List<Size>], pick: u8) -> Tree? {
  part_at(tree, places[Int(pick) % places.size])
}

test "the rules hold for any test, even a flaky one" (
  seed: Int,
  clauses: Clauses,
  required: Required,
) {
  set_time_limit(120s)
  var rng = random.new(seed), calls = List<Trial>()
  original = random_tree("term", edit rng, 3)
  finding = generalize.explain(
    original,
    // Pairs are never drawn for a term, half of the time, so that the search has to go inside.
    (kind, edit draws) => random_tree(kind, edit draws, seed & 1),
    input => {
      outcome = if calls.is_empty() {
        Outcome.failed("boom")
      } else {
        judge(clauses, original, input, edit rng)
      }

      calls.push(Trial { input, outcome })
      outcome
    },
    Options { required, draws_per_replacement: 10, max_groups: 10, seed },
  )

  expect calls[0].input == original and finding.trials == calls[1..]
  expect finding.template.original == original
  expect finding.failure == "boom" and finding.required == required

  expect broken_rules(finding, original).is_empty()
  var support = List<Trial>()
  for call in finding.trials {
    fits = broken_rules(finding, call.input).is_empty()
    expect finding.template.fits(call.input) == fits
    if fits and call.outcome != :invalid { support.push(call) }
  }

  expect support.all(call => call.outcome == :failed("boom"))
  expect finding.support() == support
  expect_enough_replacements(finding, support)
  expect_true_limits(finding)
}

fn expect_enough_replacements(finding: Finding, support: [Trial]) {
  template = finding.template
  changes = support.map(trial => template.wildcards.map(wildcard => {
    part_at(trial.input, wildcard.places[0]) != part_at(template.original, wildcard.places[0])
  }))

  for index in 0..template.wildcards.size {
    alone = changes.count(changed => changed[index] and changed.count(each => each) == 1)
    together = changes.count(changed => not changed.has(false))
    expect alone >= finding.required and together >= finding.required
  }
}

fn expect_true_limits(finding: Finding) {
  for limit in finding.limits {
    expect finding.trials.has(Trial { input: limit.input, outcome: :passed })
    expect broken_rules(finding, limit.input).keys() == [limit.rule]
  }

  for trial in finding.trials {
    [rule] = broken_rules(finding, trial.input).keys() else continue
    if trial.outcome is :passed {
      expect finding.limits.count(limit => limit.rule == rule) == 1
    }

    if trial.outcome is :passed | :failed("bang") { expect not finding.unconfirmed.has(rule) }
  }
}
