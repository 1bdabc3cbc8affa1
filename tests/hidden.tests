// A search that never tried a passing input would meet every claim. So these tests hide passes
// where a user would expect it to look, and expect the template to leave them out.
import generalize { Options, Predicate, Tree, Trial }
import random
import ./searches { explain_row }
import /src/samples { fails_if, int, ints_between, number_in, numbers_in, row, small_ints }

test "three flags aren't all wildcards if turning on just the last two passes" {
  finding = generalize.explain(
    row([0, 0, 0]),
    (kind, edit rng) => ints_between(0, 1, kind, edit rng),
    input => fails_if(input != row([0, 1, 1])),
  )

  expect finding.template.shape() == "[?a, ?b, 0]"
}

test "a rare value is tried before a common one counts twice" {
  finding = generalize.explain(
    int(0),
    (_, edit rng) => int(if rng.below(300) == 0 { 2 } else { 1 }),
    input => fails_if(number_in(input) != 2),
  )

  expect not finding.template.fits(int(2))
}

// Counts from -500 to 500 in a scattered order, which doesn't reach 0 or either end early.
fn scattered_ints(edit calls: Int, kind: Str) -> Tree? {
  if kind != "int" { return none }
  calls += 1
  int((calls * 3 + 100) % 1001 - 500)
}

test "one passing value is found if it's zero, an extreme or a neighbor" {
  exception = each(0, -500, 500, 76, 78)
  var calls = 0
  finding = generalize.explain(
    int(77),
    (kind, edit _rng) => scattered_ints(edit calls, kind),
    input => { fails_if(number_in(input) != exception) },
  )

  expect not finding.template.fits(int(exception))
}

test "a divisor of 1 that passes is found, though 0 was drawn too and is invalid" {
  var calls = 0
  finding = generalize.explain(
    int(77),
    (kind, edit _rng) => scattered_ints(edit calls, kind),
    input => if input == int(0) { :invalid } else { fails_if(number_in(input).abs() != 1) },
  )

  expect not finding.template.fits(int(1))
}

test "a failure that needs two parts to differ doesn't let them be equal" {
  var calls = 0
  finding = generalize.explain(
    row([77, 333]),
    (kind, edit _rng) => scattered_ints(edit calls, kind),
    input => { fails_if(input.children[0] != input.children[1]) },
  )

  expect not finding.template.fits(row([77, 77])) and not finding.template.fits(row([333, 333]))
}

test "two parts that have to differ aren't let be equal, though a third is nearer to each" {
  var calls = 0
  finding = generalize.explain(
    row([77, 200, 333]),
    (kind, edit _rng) => scattered_ints(edit calls, kind),
    input => fails_if(input.children[0] != input.children[2]),
  )

  expect not finding.template.fits(row([77, 200, 77]))
    and not finding.template.fits(row([333, 200, 333]))
}

test "two parts that have to differ don't get conditions that let them be equal" {
  var calls = 0
  finding = generalize.explain(
    row([-5, 8]),
    (kind, edit _rng) => scattered_ints(edit calls, kind),
    input => fails_if(input.children[0] != input.children[1]),
  )

  expect not finding.template.fits(row(List.filled(2, each(-2..=2))))
}

fn is_even_or_333(tree: Tree) -> Bool { number_in(tree) % 2 == 0 or number_in(tree) == 333 }

test "two wildcards are tried as equals, though they can only share one value" {
  var calls = 0
  finding = generalize.explain(
    row([8, -5]),
    (kind, edit _rng) => scattered_ints(edit calls, kind),
    input => {
      n = numbers_in(input)
      fails_if(is_even_or_333(input.children[0]) and n[1] % 2 != 0 and n[0] != n[1])
    },
    Options { predicates: [Predicate { kind: "int", name: "even or 333", holds: is_even_or_333 }] },
  )

  expect finding.trials.has(Trial { input: row([333, 333]), outcome: :passed })
}

test "two wildcards are tried as equals at most the required number of times" {
  finding = explain_row(
    [100, 200],
    small_ints,
    n => if n[0] == n[1] { :invalid } else { :failed("boom") },
    Options { required: 6 },
  )

  expect finding.template.shape() == "[?a, ?b]"
  both_replaced = finding.trials.filter(trial => numbers_in(trial.input).all(n => n < 100))
  expect both_replaced.find_where(trial => trial.outcome != :invalid) == 6
}

type Flag = Int where 0 <= it <= 1
type Flags = List<Flag> where it.size <= 6

test "any one setting of up to six flags that passes is left out" (flags: Flags, seed: Int) {
  original = row(flags.map(_ => 0))
  finding = generalize.explain(
    original,
    (kind, edit rng) => ints_between(0, 1, kind, edit rng),
    input => fails_if(input == original or input != row(flags)),
    Options { seed },
  )

  expect finding.template.fits(row(flags)) == (row(flags) == original)
  expect finding.template.wildcards.size >= flags.size - 1
}

type Number = Int where -500 <= it <= 500
type Numbers = List<Number> where it.size <= 3
type Difference = Int where 1 <= it <= 500

test "two numbers that have to differ are never let be the same drawn value" (
  first: Number,
  between: Numbers,
  difference: Difference,
  seed: Int,
) {
  set_time_limit(120s)
  middle: List<Int> = between.map(number => Int(number))
  var drawn = Set<Int>()
  finding = generalize.explain(
    row([Int(first)] + middle + [first + difference]),
    (kind, edit rng) => {
      value = try ints_between(-1000, 1000, kind, edit rng)
      drawn.add(number_in(value))
      value
    },
    input => fails_if(input.children.first() != input.children.last()),
    Options { required: 10, seed },
  )

  expect not drawn.any(number => finding.template.fits(row([number] + middle + [number])))
}

type Edge = least | greatest | nearest_zero | just_below | just_above
type Step = Int where 2 <= it <= 5
type Margin = Int where 0 <= it <= 50

// Only every few numbers are valid, and none in the margins. Every number is drawn.
test "a pass at an edge of the valid values is left out, whatever invalid ones were drawn" (
  edge: Edge,
  step: Step,
  margin: Margin,
  seed: Int,
) {
  original = 20 * step
  valid =
    List.filled_by(81, index => (index - 40) * step).filter(number => not -step <= number <= 0)
  passing = step * match edge {
    :least => -40
    :greatest => 40
    :nearest_zero => 1
    :just_below => 19
    :just_above => 21
  }

  reach = 40 * step + margin
  var deck = List.filled_by(2 * reach + 1, index => index - reach), rng = random.new(seed)
  rng.shuffle(edit deck)
  finding = generalize.explain(
    int(original),
    (_, edit _rng) => int(try deck.pop()),
    input => if valid.has(number_in(input)) { fails_if(input != int(passing)) } else { :invalid },
    Options { required: 5, draws_per_replacement: 101 },
  )

  expect not finding.template.fits(int(passing))
}
