// Checks that a bound is where the test's answer changes, wherever the original happened to be.
import generalize { Finding, Options, Outcome, Predicate, Tree }
import random
import ./model { how_far_beyond }
import ./searches { explain_number, explain_row, limits_of }
import /src/samples { fails_if, hundreds, int, number_in, numbers_in, row }

fn expect_bound(finding: Finding, condition: Str, limit: Int) {
  expect "{finding.template}" == "?a where ?a is any int that is {condition}"
  expect finding.limits.map(each => each.input) == [int(limit)]
}

test "a bound moves out to the threshold, however few draws lie beyond the original" {
  original = each(90, 99, 100)
  expect_bound(explain_number(original, hundreds, n => fails_if(n >= 10)), "at least 10", 9)
  expect_bound(explain_number(-original, hundreds, n => fails_if(n <= -10)), "at most -10", -9)
}

test "a bound with a plain name moves too, and is printed by that name" {
  expect_bound(explain_number(90, hundreds, n => fails_if(n >= -5)), "at least -5", -6)
  expect_bound(explain_number(90, hundreds, n => fails_if(n >= 1)), "positive", 0)
}

// From 90, the test fails from 10 up, except for 40 to 50.
fn with_an_exception(outcome: Outcome) -> Finding {
  explain_number(90, hundreds, n => if 40 <= n <= 50 { outcome } else { fails_if(n >= 10) })
}

test "a pass or another failure stops a bound, but an invalid input doesn't" {
  expect_bound(with_an_exception(:passed), "at least 51", 50)
  expect with_an_exception(:failed("bang")).template.wildcards[0].condition == :at_least(51)
  expect_bound(with_an_exception(:invalid), "at least 10", 9)
}

test "a range isn't a bound, so its part stays as it is" {
  finding =
    explain_number(15, hundreds, n => fails_if(10 <= n <= 20), Options { seed: each(0..20) })
  expect "{finding.template}" == "15"
  expect finding.limits is [limit] and number_in(limit.input) is 9 | 21
}

test "two bounds only move as far as they can together" {
  finding = explain_row([90, 90], hundreds, n => fails_if(n.sum() >= 100))

  expect finding.template.shape() == "[?a, ?b]"
  expect finding.template.wildcards.map(each => each.condition) is [:at_least(a), :at_least(b)]
    and a + b == 100
}

test "a bound's limit is the pass whose value lies nearest to it" {
  finding = explain_row([90, 90], hundreds, n => fails_if(n.sum() >= 100))

  expect limits_of(finding)
    == ["[9, 90]: ?a must be at least 10", "[10, 89]: ?b must be at least 90"]
}

fn letters_in(word: Tree) -> Int {
  if word.label is :text(text) { text.size } else { 0 }
}

fn words(kind: Str, edit rng: random.Rng) -> Tree? {
  Tree.string(kind, List.filled_by(rng.below(13), _ => "{Char(u8('a' + rng.below(26)))}").join(""))
}

test "a length of 1 is printed as nonempty" {
  original = Tree.string("word", "abcdefghijkl")
  finding = generalize.explain(original, words, input => fails_if(letters_in(input) >= 1))
  expect "{finding.template}" == "?a where ?a is any word that is nonempty"
}

test "a length moves down to the threshold" {
  original = Tree.string("word", "abcdefgh")
  finding = generalize.explain(original, words, input => fails_if(letters_in(input) >= 4))
  expect "{finding.template}" == "?a where ?a is any word that is at least 4 long"
  expect finding.limits.map(limit => letters_in(limit.input)) == [3]
}

test "a bound is only printed by a plain name if the draws reach that far" {
  finding = generalize.explain(
    int(90),
    (_, edit rng) => int(10 * rng.between(-10, 10)),
    input => fails_if(number_in(input) > 0),
  )

  expect_bound(finding, "at least 10", 0)
}

fn is_large(tree: Tree) -> Bool { number_in(tree) >= 50 }

// Only -100 passes, so "odd" holds too, and admits more draws than "at least 91" does.
test "a bound that moves past another condition comes before it" {
  expect_bound(explain_number(91, hundreds, n => fails_if(n >= -99)), "at least -99", -100)
  expect_bound(explain_number(-91, hundreds, n => fails_if(n <= 99)), "at most 99", 100)

  threshold = each(49, 50)
  options = Options { predicates: [Predicate { kind: "int", name: "large", holds: is_large }] }
  finding =
    generalize.explain(int(90), hundreds, input => fails_if(number_in(input) >= threshold), options)
  expect_bound(finding, if threshold == 50 { "large" } else { "at least 49" }, threshold - 1)
}

test "a bound that can't move past another condition leaves it be" {
  finding = explain_number(90, hundreds, n => fails_if(n >= 40 or n % 2 == 0))
  expect "{finding.template}" == "?a where ?a is any int that is even"
}

fn template_for(numbers: [Int], is_bad: fn([Int]) -> Bool, seed: Int = 0) -> Text {
  "{explain_row(numbers, hundreds, n => fails_if(is_bad(n)), Options { seed }).template}"
}

test "equal parts move their bound as one" {
  expect template_for([100, 100], n => n[0] == n[1] and n[0] >= 10)
    == "[?a, ?a] where ?a is any int that is at least 10"
}

test "a bound stops where an earlier wildcard's extreme would pass" {
  expect template_for([90, 91], n => n[0] + n[1] >= -50, each(0..10))
    == "[?a, ?b] where ?a is any int, ?b is any int that is at least 50"
}

// The second part only matters when the first is exactly 10.
test "a later part is tried with the earlier bounds at their ends" {
  expect template_for([90, 50], n => (n[0], n[1]) >= (10, 20), each(0..10))
    == "[?a, ?b] where ?a is any int that is at least 10, ?b is any int that is at least 20"
}

test "a bound moves through values that are only valid alone, or only beside another" {
  expected = "[?a, ?b] where ?a is any int that is at least 10, ?b is any int that is at least 20"
  alone = generalize.explain(row([90, 80]), hundreds, input => {
    n = numbers_in(input)
    if n[0] == 10 and n[1] != 80 { :invalid } else { fails_if(n[0] >= 10 and n[1] >= 20) }
  })

  expect "{alone.template}" == expected

  range = generalize.explain(row([50, 90]), hundreds, input => {
    n = numbers_in(input)
    if n[0] > n[1] { :invalid } else { fails_if(n[1] >= 10) }
  })

  expect "{range.template}" == "[?a, ?b] where ?a is any int, ?b is any int that is at least 10"
}

test "a condition stands if a wider bound only holds alone" {
  expect template_for([1, 90], n => n[1] % 2 == 0 or (n[0] == 1 and n[1] >= -50))
    == "[?a, ?b] where ?a is any int, ?b is any int that is even"
}

test "the whole stretch is sampled, though the generator counts in order" {
  (sign, passing) = (each(1, -1), each(200, 700))
  var calls = 0
  finding = generalize.explain(
    int(900),
    (_, edit _rng) => {
      calls += 1
      int(sign * (calls - 1000))
    },
    input => fails_if(number_in(input) >= 10 and not passing <= number_in(input) < passing + 100),
  )

  expect_bound(finding, "at least {passing + 100}", passing + 99)
}

test "a bound can reach either end of the numbers" {
  (low, high) = (Int.min_value(), Int.max_value())
  values = [low, low + 1, 0, high - 1, high]
  (original, passing, condition) =
    each((high, low, "at least {low + 1}"), (low, high, "at most {high - 1}"))
  finding = generalize.explain(
    int(original),
    (_, edit rng) => int(values[rng.below(values.size)]),
    input => fails_if(input != int(passing)),
  )

  expect "{finding.template}" == "?a where ?a is any int that is {condition}"
}

test "finding a threshold doesn't take a call for each draw" {
  finding = generalize.explain(
    int(900_000),
    (_, edit rng) => int(rng.between(-1_000_000, 1_000_000)),
    input => fails_if(number_in(input) >= -800_000),
    Options { seed: each(0..10) },
  )

  expect finding.template.fits(int(-790_000)) and finding.trials.size < 350
}

type Threshold = Int where -60 <= it <= 60
type Lead = Int where 0 <= it <= 150
type Spread = Int where 100 <= it <= 5000
type Rarity = Int where 1 <= it <= 4

// The original may lie beyond every draw, and a wide generator may skip the numbers around the
// threshold.
test "a bound is the last valid draw that fails, and has support for what it gained" (
  threshold: Threshold,
  lead: Lead,
  is_upper: Bool,
  spread: Spread,
  rarity: Rarity,
  seed: Int,
) {
  set_time_limit(120s)
  sign = if is_upper { -1 } else { 1 }
  start = threshold + lead
  var rng = random.new(seed), deck = List.filled_by(2000, _ => rng.between(-spread, spread))
  valid = Set.of(deck + [start]).keys().filter(number => (number - start) % rarity == 0)
  finding = generalize.explain(
    int(sign * start),
    (_, edit _rng) => int(sign * try deck.pop()),
    input => {
      number = sign * number_in(input)
      if (number - start) % rarity == 0 { fails_if(number >= threshold) } else { :invalid }
    },
    Options { required: 20, draws_per_replacement: 100, seed },
  )

  last = valid.filter(number => number >= threshold).min() else start
  expected = match (is_upper, last) {
    (false, 0) => "not negative"
    (false, 1) => "positive"
    (false, _) => "at least {last}"
    (true, 0) => "not positive"
    (true, 1) => "negative"
    (true, _) => "at most {-last}"
  }

  expect "{finding.template}" == "?a where ?a is any int that is {expected}"
  tried = Set.of(finding.support().map(trial => sign * number_in(trial.input)))
  expect tried.count(number => number < start)
    >= min(20, valid.count(number => last <= number < start))
}

type Addend = Int where 0 <= it <= 80
type Addends = List<Addend> where 1 <= it.size <= 4

test "the bounds of a sum add up to its threshold" (addends: Addends, slack: Addend, seed: Int) {
  set_time_limit(120s)
  numbers: List<Int> = addends.map(addend => Int(addend))
  threshold = numbers.sum() - slack
  var calls = 0
  finding = generalize.explain(
    row(numbers),
    (kind, edit _rng) => {
      if kind != "int" { return none }
      calls += 1
      int(calls * 37 % 201 - 100)
    },
    input => fails_if(numbers_in(input).sum() >= threshold),
    Options { required: 10, seed },
  )

  // A lower bound is as far beyond 0 as it is high.
  bounds = finding.template.wildcards.filter_map(each => how_far_beyond(each.condition, int(0)))
  expect bounds.size == numbers.size and bounds.sum() == threshold
}
