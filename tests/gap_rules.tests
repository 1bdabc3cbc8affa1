// Checks the rules in NOTES.md on generated searches with gaps. The originals are small, since the
// model lists every way to line up each trial.
import generalize { CallCount, Finding, Gap, Options, Outcome, Rule, Template, Tree }
import random
import ./gap_model {
  LiningUp, broken_by, has_gap_at, has_gaps, how_far_lined_up, kept_in, linings_up, original_at,
}
import ./generated { Answer, expect_only_an_earlier_stop, watch_generated }
import ./model { all_rules, broken_among, how_far_beyond, part_at }
import /src/samples { fails_if, hundreds, numbers_in, pair, random_row, row, rows_and_ints }

fn random_original(edit rng: random.Rng) -> Tree {
  match rng.below(4) {
    0 => pair(
      random_row(edit rng, longest: 2, reach: 2),
      random_row(edit rng, longest: 1, reach: 2),
    )
    1 => Tree.list(
      "table",
      List.filled_by(rng.between(1, 2), _ => random_row(edit rng, longest: 1, reach: 2)),
    )
    else => row(List.filled_by(rng.between(1, 3), _ => rng.between(-1, 1)))
  }
}

// A test is a list of these. The first whose check says something else of an input than it does of
// the original gives the outcome. If there's none, the input fails as the original does.
data Clause { check: Check, answer: Answer }

type Check =
  | has(Small)
  | has_below(Small)
  | has_twins
  | starts_below(Small)
  | ends_below(Small)
  | has_neighbors(Small, Small)
  | is_longer(Length)
  | has_even_length
  | at_random(Odds)

type Small = Int where -2 <= it <= 2
type Length = Int where 0 <= it <= 8
type Odds = Int where 10 <= it <= 200
type Clauses = List<Clause> where it.size <= 3
type Required = Int where 1 <= it <= 4

fn all_numbers(tree: Tree) -> List<Int> {
  if tree.label is :number(n) { [n] } else { tree.children.flat_map(child => all_numbers(child)) }
}

fn is_true_of(check: Check, numbers: [Int], edit rng: random.Rng) -> Bool {
  match check {
    :has(n) => numbers.has(n)
    :has_below(n) => numbers.any(number => number < n)
    :has_twins => Set.of(numbers).size < numbers.size
    :starts_below(n) => numbers.first() is some(number) and number < n
    :ends_below(n) => numbers.last() is some(number) and number < n
    :has_neighbors(a, b) => numbers.find(a) is some(at) and numbers.get(at + 1) == Int(b)
    :is_longer(length) => numbers.size > length
    :has_even_length => numbers.size % 2 == 0
    :at_random(odds) => rng.below(odds) == 0  // This makes the test flaky.
  }
}

fn judge(clauses: [Clause], original: Tree, input: Tree, edit rng: random.Rng) -> Outcome {
  for clause in clauses {
    was = is_true_of(clause.check, all_numbers(original), edit rng)
    if is_true_of(clause.check, all_numbers(input), edit rng) != was {
      return clause.answer.outcome()
    }
  }

  :failed("boom")
}

test "the rules hold with gaps for any test, even a flaky one" (
  seed: Int,
  clauses: Clauses,
  required: Required,
) {
  set_time_limit(120s)
  _ = checked_search(seed, clauses, required)
}

test "the rules hold for gaps beside ties, bounds and spots that have none" {
  set_time_limit(120s)
  var rules = List<Rule>()
  checks: List<Check> = [:has_twins, :has_below(0), :ends_below(0)]
  for seed in 0..90 {
    clauses = [
      Clause { check: checks[seed % 3], answer: :passes },
      Clause { check: :at_random(200), answer: :passes },
    ]
    finding = checked_search(seed, clauses, required: 3)
    if not finding.template.gaps.is_empty() {
      rules.append(finding.limits.map(limit => limit.rule))
    }
  }

  expect rules.has(:equal(0)) and rules.has(:condition(0)) and rules.has(:no_gap([], 2))
}

test "the rules hold wherever a search with gaps is cut short" (
  seed: Int,
  clauses: Clauses,
  required: Required,
) {
  set_time_limit(120s)
  expect_only_an_earlier_stop(seed, max_calls => checked_search(seed, clauses, required, max_calls))
}

// Explains a random tree, and checks each rule of what's found.
fn checked_search(
  seed: Int,
  clauses: [Clause],
  required: Required,
  max_calls: CallCount? = none,
) -> Finding {
  var rng = random.new(seed)
  original = random_original(edit rng)
  finding = watch_generated(
    original,
    (kind, edit draws) => rows_and_ints(kind, edit draws, longest: 2, reach: 2),
    input => judge(clauses, original, input, edit rng),
    Options { required, draws_per_replacement: 10, seed, gaps: true, max_calls },
  ).finding

  template = finding.template
  expect not fitting_ways(template, original).is_empty()

  valid = finding.trials.filter(trial => trial.outcome != :invalid)
  support = valid.filter(trial => not fitting_ways(template, trial.input).is_empty())
  expect support.all(trial => trial.outcome == :failed("boom")) and finding.support() == support
  expect_enough_support(finding, support.map(trial => trial.input))
  expect_true_limits(finding)
  finding
}

fn fitting_ways(template: Template, input: Tree) -> List<LiningUp> {
  linings_up(template, input).filter(way => broken_by(template, way).is_empty())
}

fn expect_enough_support(finding: Finding, support: [Tree]) {
  (template, original) = (finding.template, finding.template.original)
  for wildcard in template.wildcards {
    expect support.count(input => broken_among(original, [wildcard], input).is_empty())
      >= finding.required
  }

  for gap in template.gaps {
    expect support.count(input => only_adds_to(gap, input, original)) >= finding.required
  }

  if template.gaps.is_empty() and template.wildcards.is_empty() { return }
  together =
    support.count(input => fitting_ways(template, input).any(way => changes_all(template, way)))
  expect together >= finding.required

  shortest = without_covered_items(template, [])
  expect shortest == original or support.has(shortest)
}

// Whether taking one run out of a gap gives the original back.
fn only_adds_to(gap: Gap, input: Tree, original: Tree) -> Bool {
  (some(now), some(was)) = (part_at(input, gap.list), part_at(original, gap.list)) else return false
  added = now.children.size - was.children.size
  for spot in gap.start..=gap.end {
    if added > 0 and without_run(input, gap.list, spot, added) == original { return true }
  }

  false
}

fn without_run(tree: Tree, list: [Size], spot: Int, length: Int) -> Tree {
  var children = copy tree.children
  match list {
    [] => children.remove_range(spot, spot + length)
    [index, ..] =>
      children[index] = Frozen.of(without_run(children[index], list[1..], spot, length))
  }

  Tree { ..tree, children }
}

fn without_covered_items(template: Template, place: List<Size>) -> Tree {
  children = kept_in(template, place)
    .map(index => Frozen.of(without_covered_items(template, copy place + [index])))
  Tree { ..original_at(template, place), children }
}

fn changes_all(template: Template, way: LiningUp) -> Bool {
  is_replaced = template.wildcards.all(wildcard => {
    not way.has(:stands(wildcard.places[0], original_at(template, wildcard.places[0])))
  })

  is_replaced and template.gaps.all(gap => {
    way.any(step => step is :added(list, spot, _) and list == gap.list and spot == gap.end)
  })
}

// Returns every rule that a template with gaps has, in the order that a finding lists them.
fn rules_of(template: Template) -> List<Rule> {
  var rules = List<Rule>()
  for rule in all_rules(template) {
    if rule is :exact(place) and template.gaps.any(gap => is_covered(place, gap)) { continue }
    rules.push(rule)
    :exact(list) = rule else continue
    if not has_gaps(template, list) { continue }
    for spot in 0..=original_at(template, list).children.size {
      if not has_gap_at(template, list, spot) { rules.push(:no_gap(list, spot)) }
    }

    rules.push(:item_kind(list))
  }

  rules
}

fn is_covered(place: [Size], gap: Gap) -> Bool {
  place.get(gap.list.size) is some(index)
    and place[..gap.list.size] == gap.list
    and gap.start <= index < gap.end
}

// A rule's limit is the nearest of the passes that it alone keeps from fitting. It's in doubt if
// there's no such pass, and no such failure of another sort.
fn expect_true_limits(finding: Finding) {
  template = finding.template
  var shown = Set<Rule>(), ranked = List<(Rule, Tree, (Int, (Int, Int)))>()
  for trial in finding.trials.filter(each => each.outcome is :passed | :failed("bang")) {
    for way in linings_up(template, trial.input) {
      [rule] = broken_by(template, way).keys() else continue
      shown.add(rule)
      if trial.outcome is not :passed { continue }
      rank = (beyond(template, rule, way), how_far_lined_up(trial.input, template.original))
      ranked.push((rule, trial.input, rank))
    }
  }

  rules = rules_of(template)
  expect finding.limits.map(limit => limit.rule)
    == rules.filter(rule => ranked.any(entry => entry.0 == rule))
  for limit in finding.limits {
    best = ranked.filter(entry => entry.0 == limit.rule).map(entry => entry.2).min()
    expect best is some(rank) and ranked.has((limit.rule, limit.input, rank))
  }

  expect finding.unconfirmed == rules.filter(
    rule => not shown.has(rule) and match rule {
      :condition(index) => template.wildcards[index].condition is not :anything
      else => rule is not :item_kind(_)
    }
  )
}

// Returns how far a lining up puts a value beyond a rule's bound. If the rule has no bound that
// measures it, it's as far as can be.
fn beyond(template: Template, rule: Rule, way: LiningUp) -> Int {
  for step in way {
    (:condition(index), :stands(place, some(value))) = (rule, step) else continue
    wildcard = template.wildcards[index]
    if place != wildcard.places[0] or value.kind != wildcard.kind { continue }
    return how_far_beyond(wildcard.condition, value) else break
  }

  Int.max_value()
}

// These say which spots are to have a gap, so there's one more of them than there are items.
type Spots = List<Bool> where 2 <= it.size <= 7

// Finding no gaps would meet the rules above.
test "planted gaps are found, and each other spot has a limit" (spots: Spots, seed: Int) {
  set_time_limit(120s)
  items = List.filled_by(spots.size - 1, index => 1000 + index)
  finding = generalize.explain(
    row(items),
    hundreds,
    input => {
      numbers = numbers_in(input)
      if numbers.any(number => number < -50) {
        :invalid
      } else {
        fails_if(has_in_order(numbers, items, spots))
      }
    },
    Options { required: 5, seed, gaps: true },
  )

  for spot, has_gap in spots {
    expect has_gap_at(finding.template, [], spot) == has_gap
    expect finding.limits.any(limit => limit.rule == :no_gap([], spot))
      == (spots.has(true) and not has_gap)
  }
}

fn has_in_order(numbers: [Int], items: [Int], spots: [Bool]) -> Bool {
  if numbers.is_empty() { return items.is_empty() }
  (numbers.first() == items.first() and has_in_order(numbers[1..], items[1..], spots[1..]))
    or (spots[0] and has_in_order(numbers[1..], items, spots))
}
