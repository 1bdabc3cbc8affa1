// Checks that a bound is where the test's answer changes, wherever the original happened to be.
import generalize { Finding, Options, Outcome, Tree }
import random
import ./model { how_far_beyond }
import /src/samples { fails_if, hundreds, int, number_in, numbers_in, row }

fn explain_number(original: Int, judge: fn(Int) -> Outcome) -> Finding {
  generalize.explain(int(original), hundreds, input => judge(number_in(input)))
}

fn expect_bound(finding: Finding, condition: Str, limit: Int) {
  expect "{finding.template}" == "?a where ?a is any int that is {condition}"
  expect finding.limits.map(each => each.input) == [int(limit)]
}

test "a bound moves out to the threshold, however few draws lie beyond the original" {
  original = each(90, 99, 100)
  expect_bound(explain_number(original, n => fails_if(n >= 10)), "at least 10", 9)
  expect_bound(explain_number(-original, n => fails_if(n <= -10)), "at most -10", -9)
}

test "a bound with a plain name moves too, and is printed by that name" {
  expect_bound(explain_number(90, n => fails_if(n >= -5)), "at least -5", -6)
  expect_bound(explain_number(90, n => fails_if(n >= 1)), "positive", 0)
}

// From 90, the test fails from 10 up, except for 40 to 50.
fn with_a_gap(outcome: Outcome) -> Finding {
  explain_number(90, n => if 40 <= n <= 50 { outcome } else { fails_if(n >= 10) })
}

test "a pass or another failure stops a bound, but an invalid input doesn't" {
  expect_bound(with_a_gap(:passed), "at least 51", 50)
  expect with_a_gap(:failed("bang")).template.wildcards[0].condition == :at_least(51)
  expect_bound(with_a_gap(:invalid), "at least 10", 9)
}

test "two bounds only move as far as they can together" {
  finding =
    generalize.explain(row([90, 90]), hundreds, input => fails_if(numbers_in(input).sum() >= 100))

  expect finding.template.shape() == "[?a, ?b]"
  expect finding.template.wildcards.map(each => each.condition) is [:at_least(a), :at_least(b)]
    and a + b == 100
}

fn letters_in(word: Tree) -> Int {
  if word.label is :text(text) { text.size } else { 0 }
}

fn words(kind: Str, edit rng: random.Rng) -> Tree? {
  Tree.string(kind, List.filled_by(rng.below(13), _ => "{Char(u8('a' + rng.below(26)))}").join(""))
}

test "a length moves down to the threshold" {
  original = Tree.string("word", "abcdefgh")
  finding = generalize.explain(original, words, input => fails_if(letters_in(input) >= 4))
  expect "{finding.template}" == "?a where ?a is any word that is at least 4 long"
  expect finding.limits.map(limit => letters_in(limit.input)) == [3]
}

type Threshold = Int where -60 <= it <= 60
type Lead = Int where 0 <= it <= 150
type Spread = Int where 100 <= it <= 5000
type Rarity = Int where 1 <= it <= 4

// The original may lie beyond every draw, and a wide generator leaves gaps around the threshold.
test "a bound is the last valid draw that fails, and has support for what it gained" (
  threshold: Threshold,
  lead: Lead,
  is_upper: Bool,
  spread: Spread,
  rarity: Rarity,
  seed: Int,
) {
  set_time_limit(120s)
  sign = if is_upper { -1 } else { 1 }
  start = threshold + lead
  var rng = random.new(seed), deck = List.filled_by(2000, _ => rng.between(-spread, spread))
  valid = Set.of(deck + [start]).keys().filter(number => (number - start) % rarity == 0)
  finding = generalize.explain(
    int(sign * start),
    (_, edit _rng) => int(sign * try deck.pop()),
    input => {
      number = sign * number_in(input)
      if (number - start) % rarity == 0 { fails_if(number >= threshold) } else { :invalid }
    },
    Options { required: 20, draws_per_replacement: 100, seed },
  )

  last = valid.filter(number => number >= threshold).min() else start
  expected = match (is_upper, last) {
    (false, 0) => "not negative"
    (false, 1) => "positive"
    (false, _) => "at least {last}"
    (true, 0) => "not positive"
    (true, 1) => "negative"
    (true, _) => "at most {-last}"
  }

  expect "{finding.template}" == "?a where ?a is any int that is {expected}"
  tried = Set.of(finding.support().map(trial => sign * number_in(trial.input)))
  expect tried.count(number => number < start)
    >= min(20, valid.count(number => last <= number < start))
}

type Addend = Int where 0 <= it <= 80
type Addends = List<Addend> where 1 <= it.size <= 4

test "the bounds of a sum add up to its threshold" (addends: Addends, slack: Addend, seed: Int) {
  set_time_limit(120s)
  numbers: List<Int> = addends.map(addend => Int(addend))
  threshold = numbers.sum() - slack
  var calls = 0
  finding = generalize.explain(
    row(numbers),
    (kind, edit _rng) => {
      if kind != "int" { return none }
      calls += 1
      int(calls * 37 % 201 - 100)
    },
    input => fails_if(numbers_in(input).sum() >= threshold),
    Options { required: 10, seed },
  )

  // A lower bound is as far beyond 0 as it is high.
  bounds = finding.template.wildcards.filter_map(each => how_far_beyond(each.condition, int(0)))
  expect bounds.size == numbers.size and bounds.sum() == threshold
}
