// Checks the rules in NOTES.md on generated searches, as a user of the package would see them. What
// it means to fit a template is worked out again here, and calls nothing of the package's.
import generalize { Condition, Finding, Options, Outcome, Rule, Tree, Trial }
import random

// A small tree over few values, so that many of its parts are equal.
fn random_tree(kind: Str, edit rng: random.Rng, depth: Int) -> Tree {
  match kind {
    "word" => Tree.string(kind, "ab".repeat(rng.below(3)))
    "list" =>
      Tree.list(kind, List.filled_by(rng.below(4), _ => random_tree("term", edit rng, depth - 1)))
    _ if depth <= 0 or rng.chance(0.3) => Tree.number(kind, rng.between(-2, 2))
    else => {
      first = random_tree("term", edit rng, depth - 1)
      second = random_tree(["term", "term", "word", "list"][rng.below(4)], edit rng, depth - 1)
      Tree.node(kind, ["f", "g"][rng.below(2)], [first, second])
    }
  }
}

fn all_places(tree: Tree, place: List<Size> = []) -> List<List<Size>> {
  var places = [place].list()
  for index, child in tree.children { places.append(all_places(child, place + [index])) }
  places
}

fn part_at(tree: Tree, place: [Size]) -> Tree? {
  var part = tree
  for index in place {
    child: Tree = try part.children.get(index)
    part = child
  }

  part
}

fn meets(value: Tree, condition: Condition) -> Bool {
  length = match value.label {
    :text(text) => text.size
    :list => value.children.size
    else => -1
  }

  match condition {
    :anything => return true
    :nonempty => return length >= 1
    :length_at_least(least) => return length >= least
    else => {}
  }

  :number(n) = value.label else return false
  match condition {
    :negative => n <= -1
    :positive => n >= 1
    :not_negative => n > -1
    :not_positive => n < 1
    :nonzero => n.abs() > 0
    :even => (n & 1) == 0
    :odd => (n & 1) == 1
    :at_least(least) => not n < least
    :at_most(most) => not n > most
    else => condition is :number
  }
}

// Walks the original and an input side by side, and lists the rules that the input breaks.
fn broken_rules(finding: Finding, input: Tree) -> Set<Rule> {
  var broken = Set<Rule>(), bound = Map<Size, Tree>(), pending: List<List<Size>> = [[]]
  while pending.pop() is some(place) {
    was = part_at(finding.template.original, place) else panic("it's a place of the original")
    now = part_at(input, place) else panic("its parent matched")
    wildcards = finding.template.wildcards
    if wildcards.find_where(wildcard => wildcard.places.has(place)) is some(index) {
      if now.kind != was.kind or not meets(now, wildcards[index].condition) {
        broken.add(:condition(index))
      }

      if bound.get_or_insert(index, now) != now { broken.add(:equal(index)) }
    } else if (now.kind, now.label, now.children.size) == (was.kind, was.label, was.children.size) {
      for index in 0..was.children.size { pending.push(place + [index]) }
    } else {
      broken.add(:exact(place))
    }
  }

  broken
}

// A test is a list of these. The first whose check is true of an input gives the outcome, and an
// input that meets none of them fails as the original does.
data Clause { check: Check, outcome: Answer }

type Check =
  | changed(u8)
  | differ(u8, u8)
  | is_number(u8, Small)
  | below(u8, Small)
  | at_random(Odds)

type Small = Int where -2 <= it <= 2
type Odds = Int where 2 <= it <= 200
type Answer = passes | is_invalid | fails_otherwise
type Clauses = List<Clause> where it.size <= 5
type Required = Int where 1 <= it <= 6

fn judge(clauses: [Clause], original: Tree, input: Tree, edit rng: random.Rng) -> Outcome {
  places = all_places(original)
  for clause in clauses {
    is_met = match clause.check {
      :changed(a) => picked(input, places, a) != picked(original, places, a)
      :differ(a, b) => picked(input, places, a) != picked(input, places, b)
      :is_number(a, n) => picked(input, places, a)?.label == some(:number(n))
      :below(a, n) => picked(input, places, a)?.label is some(:number(found)) and found < n
      :at_random(odds) => rng.below(odds) == 0  // This makes the test flaky.
    }

    if not is_met { continue }
    return match clause.outcome {
      :passes => :passed
      :is_invalid => :invalid
      :fails_otherwise => :failed("bang")
    }
  }

  :failed("boom")
}

fn picked(tree: Tree, places: [List<Size>], pick: u8) -> Tree? {
  part_at(tree, places[Int(pick) % places.size])
}

test "the rules hold for any test, even a flaky one" (
  seed: Int,
  clauses: Clauses,
  required: Required,
) {
  set_time_limit(120s)
  var rng = random.new(seed), calls = List<Trial>()
  original = random_tree("term", edit rng, 3)
  finding = generalize.explain(
    original,
    // Pairs are never drawn for a term, half of the time, so that the search has to go inside.
    (kind, edit draws) => random_tree(kind, edit draws, seed & 1),
    input => {
      outcome = if calls.is_empty() {
        Outcome.failed("boom")
      } else {
        judge(clauses, original, input, edit rng)
      }

      calls.push(Trial { input, outcome })
      outcome
    },
    Options { required, draws_per_replacement: 10, max_groups: 10, seed },
  )

  expect calls[0].input == original and finding.trials == calls[1..]
  expect finding.template.original == original
  expect finding.failure == "boom" and finding.required == required

  expect broken_rules(finding, original).is_empty()
  var support = List<Trial>()
  for call in finding.trials {
    fits = broken_rules(finding, call.input).is_empty()
    expect finding.template.fits(call.input) == fits
    if fits and call.outcome != :invalid { support.push(call) }
  }

  expect support.all(call => call.outcome == :failed("boom"))
  expect finding.support() == support
  expect_enough_replacements(finding, support)
  expect_true_limits(finding)
}

fn expect_enough_replacements(finding: Finding, support: [Trial]) {
  template = finding.template
  changes = support.map(trial => template.wildcards.map(wildcard => {
    part_at(trial.input, wildcard.places[0]) != part_at(template.original, wildcard.places[0])
  }))

  for index in 0..template.wildcards.size {
    alone = changes.count(changed => changed[index] and changed.count(each => each) == 1)
    together = changes.count(changed => not changed.has(false))
    expect alone >= finding.required and together >= finding.required
  }
}

fn expect_true_limits(finding: Finding) {
  for limit in finding.limits {
    expect finding.trials.has(Trial { input: limit.input, outcome: :passed })
    expect broken_rules(finding, limit.input).keys() == [limit.rule]
  }

  for trial in finding.trials {
    [rule] = broken_rules(finding, trial.input).keys() else continue
    if trial.outcome is :passed {
      expect finding.limits.count(limit => limit.rule == rule) == 1
    }

    if trial.outcome is :passed | :failed("bang") { expect not finding.unconfirmed.has(rule) }
  }
}

// Keeping every part as it is would meet all of those rules, so this test plants a template, and
// expects to get it back.
type Role = free | stays | negative | first_tie | second_tie
type Roles = List<Role> where it.size <= 8

fn has_roles(input: Tree, roles: [Role]) -> Bool {
  for index, role in roles {
    :number(n) = input.children[index].label else panic("only numbers are drawn")
    is_right = match role {
      :free => true
      :stays => n == -1
      :negative => n < 0
      :first_tie | :second_tie =>
        input.children[index] == input.children[roles.find(role) else index]
    }

    if not is_right { return false }
  }

  true
}

test "a planted template is found, though every part starts out the same" (
  roles: Roles,
  seed: Int,
) {
  set_time_limit(120s)
  original = Tree.list("row", roles.map(_ => Tree.number("int", -1)))
  finding = generalize.explain(
    original,
    (kind, edit rng) => if kind == "int" { Tree.number(kind, rng.between(-5, 5)) } else { none },
    input => if has_roles(input, roles) { :failed("boom") } else { :passed },
    Options { required: 10, seed },
  )

  var expected = List<(List<List<Size>>, Condition)>()
  for index, role in roles {
    match role {
      :stays => {}
      :free => expected.push(([[index]], :anything))
      :negative => expected.push(([[index]], :negative))
      :first_tie | :second_tie => if roles.find(role) == index {
        tied = List.filled_by(roles.size, each => each).filter(each => roles[each] == role)
        expected.push((tied.map(each => [each]), :anything))
      }
    }
  }

  expect finding.template.wildcards.map(wildcard => (wildcard.places, wildcard.condition))
    == expected
}
