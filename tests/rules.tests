// Checks the rules in NOTES.md on generated searches, as a user of the package would see them.
import generalize {
  CallCount, Finding, Options, Outcome, Predicate, Rule, Template, Tree, Trial, Wildcard,
}
import random
import ./generated { Answer, expect_only_an_earlier_stop, watch_generated }
import ./model {
  all_places, all_rules, broken_among, broken_rules, how_far, how_far_beyond, part_at,
}
import ./searches { Watched }

// A small tree over few values, so that many of its parts are equal.
fn random_tree(kind: Str, edit rng: random.Rng, depth: Int) -> Tree {
  match kind {
    "word" => Tree.string(kind, "ab".repeat(rng.below(3)))
    "list" =>
      Tree.list(kind, List.filled_by(rng.below(4), _ => random_tree("term", edit rng, depth - 1)))
    _ if depth <= 0 or rng.chance(0.3) => Tree.number(kind, rng.between(-2, 2))
    else => {
      first = random_tree("term", edit rng, depth - 1)
      second = random_tree(["term", "term", "word", "list"][rng.below(4)], edit rng, depth - 1)
      Tree.node(kind, ["f", "g"][rng.below(2)], [first, second])
    }
  }
}

fn starts_with_f(term: Tree) -> Bool {
  require term.kind == "term"

  term.label == :tag("f")
}

fn is_near_zero(term: Tree) -> Bool {
  require term.kind == "term"

  term.label is :number(-1..=1)
}

fn has_even_length(list: Tree) -> Bool {
  require list.kind == "list"

  list.children.size % 2 == 0
}

// Each of these panics if it's asked about another kind than its own.
fn all_predicates() -> List<Predicate> {
  [
    Predicate { kind: "term", name: "a call of f", holds: starts_with_f },
    Predicate { kind: "term", name: "near zero", holds: is_near_zero },
    Predicate { kind: "list", name: "of even length", holds: has_even_length },
  ]
}

// A test is a list of these. The first whose check is true of an input gives the outcome, and an
// input that meets none of them fails as the original does.
data Clause { check: Check, answer: Answer }

type Check =
  | changed(u8)
  | changes_several(Several)
  | differ(u8, u8)
  | is_number(u8, Small)
  | below(u8, Small)
  | splits_twins(u8)
  | loses_a_predicate(u8)
  | at_random(Odds)

type Small = Int where -2 <= it <= 2
type Several = Int where 2 <= it <= 4
type Odds = Int where 2 <= it <= 200
type Clauses = List<Clause> where it.size <= 5
type Required = Int where 1 <= it <= 6

fn judge(clauses: [Clause], original: Tree, input: Tree, edit rng: random.Rng) -> Outcome {
  places = all_places(original)
  for clause in clauses {
    is_met = match clause.check {
      :changed(a) => picked(input, places, a) != picked(original, places, a)
      :changes_several(count) => how_far(input, original).0 >= count
      :differ(a, b) => picked(input, places, a) != picked(input, places, b)
      :is_number(a, n) => picked(input, places, a)?.label == some(:number(n))
      :below(a, n) => picked(input, places, a)?.label is some(:number(found)) and found < n
      :splits_twins(a) => places.any(twin => {
        part_at(original, twin) == picked(original, places, a)
          and (part_at(input, twin) is none or part_at(input, twin) != picked(input, places, a))
      })
      :loses_a_predicate(a) => all_predicates().any(predicate => {
        meets(picked(original, places, a), predicate)
          and not meets(picked(input, places, a), predicate)
      })
      :at_random(odds) => rng.below(odds) == 0  // This makes the test flaky.
    }

    if is_met { return clause.answer.outcome() }
  }

  :failed("boom")
}

fn picked(tree: Tree, places: [List<Size>], pick: u8) -> Tree? {
  part_at(tree, places[Int(pick) % places.size])
}

fn meets(part: Tree?, predicate: Predicate) -> Bool {
  part is some(value) and value.kind == predicate.kind and predicate.holds(value)
}

test "the rules hold for any test, even a flaky one" (
  seed: Int,
  clauses: Clauses,
  required: Required,
  has_predicates: Bool,
) {
  set_time_limit(120s)
  _ = checked_search(seed, clauses, required, has_predicates)
}

// Generated searches are mostly simple, so this makes sure that the rules meet the rarer templates.
test "the rules hold for templates with a caller's predicate, a tie and several wildcards" {
  set_time_limit(120s)
  var wildcards = List<List<Wildcard>>()
  for seed in 0..100 {
    (a, b) = (u8(seed % 5), u8(seed % 7))
    check: Check = if seed % 3 == 0 { :loses_a_predicate(a) } else { :splits_twins(a) }
    clauses = [
      Clause { check, answer: :passes },
      Clause { check: :below(b, -1), answer: :is_invalid },
    ]
    wildcards.push(
      checked_search(seed, clauses, required: 3, has_predicates: true).template.wildcards
    )
  }

  expect wildcards.any(found => found.size > 1 and found.any(each => each.condition is :custom(_)))
  expect wildcards.any(found => found.size > 1 and found.any(each => each.places.size > 1))
}

test "the rules hold for parts that run out of draws beside one wildcard, or several" {
  set_time_limit(120s)
  clause = Clause { check: :changes_several(each(2, 3, 4)), answer: :is_invalid }
  _ = checked_search(each(0..20), [clause], required: 3, has_predicates: false)
}

test "the rules hold wherever a search is cut short" (
  seed: Int,
  clauses: Clauses,
  required: Required,
  has_predicates: Bool,
) {
  set_time_limit(120s)
  expect_only_an_earlier_stop(seed, max_calls => {
    checked_search(seed, clauses, required, has_predicates, max_calls)
  })
}

const draws_per_replacement = 10

// Explains a random tree, and checks each rule of what's found.
fn checked_search(
  seed: Int,
  clauses: [Clause],
  required: Required,
  has_predicates: Bool,
  max_calls: CallCount? = none,
) -> Finding {
  var rng = random.new(seed)
  original = random_tree("term", edit rng, 3)
  predicates = if has_predicates { all_predicates() } else { [] }
  Watched { finding, drawn, .. } = watch_generated(
    original,
    // Pairs are never drawn for a term, half of the time, so that the search has to go inside.
    (kind, edit draws) => random_tree(kind, edit draws, seed & 1),
    input => judge(clauses, original, input, edit rng),
    Options { required, draws_per_replacement, max_groups: 10, predicates, seed, max_calls },
  )

  expect finding.template.original == original
  expect finding.failure == "boom" and finding.required == required

  expect broken_rules(finding.template, original).is_empty()
  var support = List<Trial>()
  for call in finding.trials {
    broken = broken_rules(finding.template, call.input)
    expect Set.of(finding.template.broken_rules(call.input)) == broken
    fits = broken.is_empty()
    expect finding.template.fits(call.input) == fits
    if fits and call.outcome != :invalid { support.push(call) }
  }

  expect support.all(call => call.outcome == :failed("boom"))
  expect finding.support() == support
  expect_enough_replacements(finding, support)
  if max_calls is none { expect_a_reason_for_each_fixed_part(finding, drawn) }
  expect_true_bounds(finding, drawn)
  expect_true_limits(finding)
  expect_nearest_limits(finding)
  expect_true_doubts(finding)
  expect_true_text(finding.template, support.last()?.input else original)
  finding
}

fn expect_enough_replacements(finding: Finding, support: [Trial]) {
  template = finding.template
  changes = support.map(trial => template.wildcards.map(wildcard => {
    part_at(trial.input, wildcard.places[0]) != part_at(template.original, wildcard.places[0])
  }))

  for index in 0..template.wildcards.size {
    alone = changes.count(changed => changed[index] and changed.count(each => each) == 1)
    together = changes.count(changed => not changed.has(false))
    expect alone >= finding.required and together >= finding.required
  }
}

// Invalid inputs never rule a wildcard out. So a part that has no wildcard in or above it has a
// pass or another failure against it, or else it used up all of its draws, alone or together.
fn expect_a_reason_for_each_fixed_part(finding: Finding, drawn: [Tree]) {
  template = finding.template
  taken = template.wildcards.flat_map(wildcard => wildcard.places)
  for rule in all_rules(template) {
    :exact(place) = rule else continue
    if taken.any(inner => inner.first_items(place.size) == place) { continue }
    part = part_at(template.original, place) else panic("it's a place of the original")
    wildcard = Wildcard { kind: part.kind, places: [place] }
    wider = template.wildcards + [wildcard]
    trials = finding.trials.filter(trial => {
      part_at(trial.input, place) != part
        and broken_among(template.original, wider, trial.input).is_empty()
    })

    if trials.any(trial => trial.outcome is :passed | :failed("bang")) { continue }
    alone =
      trials.filter(trial => broken_among(template.original, [wildcard], trial.input).is_empty())
    invalid = alone
      .filter(trial => trial.outcome is :invalid)
      .filter_map(trial => part_at(trial.input, place))
    usable =
      drawn.count(value => value.kind == part.kind and value != part and not invalid.has(value))
    expect usable < finding.required
      or draws_together(finding, place, trials) >= finding.required * draws_per_replacement
  }
}

// Counts the draws that a part got with all of the earlier wildcards. Those come in a row and
// replace the same places, which the mixes and the trials of equal values don't keep doing.
fn draws_together(finding: Finding, place: [Size], trials: [Trial]) -> Int {
  template = finding.template
  var most = 0, previous = template.original
  for run in trials.chunks_by(trial => replaced_places(template, trial.input)) {
    most = max(most, match replaced_places(template, run[0].input) {
      [] => 0
      // Trying the other's own value only replaces the part, and may have ended the equal values.
      [other] if part_at(previous, place) != part_at(previous, other) =>
        run.size - leading_equals(run, place, other, finding.required)
      else => run.size
    })

    previous = run[run.size - 1].input
  }

  most
}

// Returns the first place of each wildcard that an input replaces.
fn replaced_places(template: Template, input: Tree) -> List<List<Size>> {
  template.wildcards
    .map(wildcard => wildcard.places[0])
    .filter(place => part_at(input, place) != part_at(template.original, place))
}

// Beside just one wildcard, the equal values replace the same places as the draws that follow. Each
// is tried once, until one is valid or there have been `required`.
fn leading_equals(run: [Trial], a: [Size], b: [Size], required: Size) -> Int {
  var seen = Set<Tree>()
  for trial in run.first_items(required) {
    if part_at(trial.input, a) != part_at(trial.input, b) or not seen.add(trial.input) { break }
    if trial.outcome is not :invalid { break }
  }

  seen.size
}

// A bound is at a value that failed, has support for what it gained, and has only invalid draws
// between it and the nearest pass or other failure.
fn expect_true_bounds(finding: Finding, drawn: [Tree]) {
  template = finding.template
  for index, wildcard in template.wildcards {
    (condition, place) = (wildcard.condition, wildcard.places[0])
    part = part_at(template.original, place) else panic("it's a place of the original")
    start = how_far_beyond(condition, part) else continue
    var failed = Set<Tree>(), invalid = Set<Tree>(), stop = Int.max_value()
    for trial in finding.trials {
      if broken_rules(template, trial.input).any(rule => rule != :condition(index)) { continue }
      value = part_at(trial.input, place) else continue
      beyond = how_far_beyond(condition, value) else continue
      if value.kind != wildcard.kind { continue }
      match trial.outcome {
        :failed("boom") => _ = failed.add(value)
        :invalid => _ = invalid.add(value)
        :passed | :failed(_) => stop = min(stop, beyond)
      }
    }

    expect start == 0 or failed.any(value => how_far_beyond(condition, value) == 0)
    values = Set.of(drawn.filter(value => value.kind == wildcard.kind)).keys()
    gained =
      values.filter(value => how_far_beyond(condition, value) is some(at) and start < at <= 0)
    expect gained.count(value => failed.has(value)) >= finding.required
      or gained.all(value => failed.has(value) or invalid.has(value))

    missed = values.filter(value => how_far_beyond(condition, value) is some(at) and 0 < at < stop)
    expect missed.all(value => invalid.has(value))
  }
}

fn expect_true_limits(finding: Finding) {
  for limit in finding.limits {
    expect finding.trials.has(Trial { input: limit.input, outcome: :passed })
    expect broken_rules(finding.template, limit.input).keys() == [limit.rule]
  }

  for trial in finding.trials {
    [rule] = broken_rules(finding.template, trial.input).keys() else continue
    if trial.outcome is :passed {
      expect finding.limits.count(limit => limit.rule == rule) == 1
    }

    if trial.outcome is :passed | :failed("bang") { expect not finding.unconfirmed.has(rule) }
  }
}

fn expect_nearest_limits(finding: Finding) {
  for trial in finding.trials {
    if trial.outcome is not :passed { continue }
    [rule] = broken_rules(finding.template, trial.input).keys() else continue
    for limit in finding.limits.filter(limit => limit.rule == rule) {
      expect rank(finding.template, rule, limit.input) <= rank(finding.template, rule, trial.input)
    }
  }
}

// A limit is the nearest to its rule's bound, if there is one, and then to the original.
fn rank(template: Template, rule: Rule, input: Tree) -> (Int, (Int, Int)) {
  var beyond: Int? = none
  if rule is :condition(index) {
    wildcard = template.wildcards[index]
    if part_at(input, wildcard.places[0]) is some(value) and value.kind == wildcard.kind {
      beyond = how_far_beyond(wildcard.condition, value)
    }
  }

  (beyond else Int.max_value(), how_far(input, template.original))
}

// Only a pass or another failure shows that a rule matters. An invalid input doesn't.
fn expect_true_doubts(finding: Finding) {
  template = finding.template
  shown = finding.trials
    .filter(trial => trial.outcome is :passed | :failed("bang"))
    .map(trial => broken_rules(template, trial.input).keys())

  doubted = all_rules(template).filter(rule => {
    only_asks_for_kind =
      rule is :condition(index) and template.wildcards[index].condition is :anything
    not only_asks_for_kind and not shown.any(broken => broken == [rule])
  })

  expect finding.unconfirmed == doubted
}

// Filling in the printed template's names gives an input that fits it.
fn expect_true_text(template: Template, input: Tree) {
  (shape, meanings) = "{template}".cut_text(" where ")
  named = meanings.map(text => text.split_text(", ").map(meaning => "{meaning}")) else []
  expect named.size == template.wildcards.size

  // Going backward replaces ?a2 before ?a.
  var filled = "{shape}"
  for index, wildcard in reverse template.wildcards {
    (name, meaning) = named[index].cut_text(" is ")
    narrowed = if wildcard.condition is :anything { "" } else { " that is {wildcard.condition}" }
    expect meaning == "any {wildcard.kind}{narrowed}"
    expect filled.count(name) == wildcard.places.size
    value = part_at(input, wildcard.places[0]) else panic("the input fits")
    filled = filled.replace(name, "{value}")
  }

  expect filled == "{input}"
}
