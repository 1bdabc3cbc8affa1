// A search that never tried a passing input would meet every claim. So these tests hide passes
// where a user would expect it to look, and expect the template to leave them out.
import generalize { Options }
import random
import /src/samples { fails_if, int, ints_between, number_in, row }

type Flag = Int where 0 <= it <= 1
type Flags = List<Flag> where it.size <= 6

test "any one setting of up to six flags that passes is left out" (flags: Flags, seed: Int) {
  original = row(flags.map(_ => 0))
  finding = generalize.explain(
    original,
    (kind, edit rng) => ints_between(0, 1, kind, edit rng),
    input => fails_if(input == original or input != row(flags)),
    Options { seed },
  )

  expect finding.template.fits(row(flags)) == (row(flags) == original)
  expect finding.template.wildcards.size >= flags.size - 1
}

type Number = Int where -500 <= it <= 500
type Numbers = List<Number> where it.size <= 3
type Gap = Int where 1 <= it <= 500

test "two numbers that have to differ are never let be the same drawn value" (
  first: Number,
  between: Numbers,
  gap: Gap,
  seed: Int,
) {
  set_time_limit(120s)
  middle: List<Int> = between.map(number => Int(number))
  var drawn = Set<Int>()
  finding = generalize.explain(
    row([Int(first)] + middle + [first + gap]),
    (kind, edit rng) => {
      value = try ints_between(-1000, 1000, kind, edit rng)
      drawn.add(number_in(value))
      value
    },
    input => fails_if(input.children.first() != input.children.last()),
    Options { required: 10, seed },
  )

  expect not drawn.any(number => finding.template.fits(row([number] + middle + [number])))
}

type Edge = least | greatest | nearest_zero | just_below | just_above
type Step = Int where 2 <= it <= 5
type Margin = Int where 0 <= it <= 50

// Only every few numbers are valid, and none in the margins. Every number is drawn.
test "a pass at an edge of the valid values is left out, whatever invalid ones were drawn" (
  edge: Edge,
  step: Step,
  margin: Margin,
  seed: Int,
) {
  original = 20 * step
  valid =
    List.filled_by(81, index => (index - 40) * step).filter(number => not -step <= number <= 0)
  passing = step * match edge {
    :least => -40
    :greatest => 40
    :nearest_zero => 1
    :just_below => 19
    :just_above => 21
  }

  reach = 40 * step + margin
  var deck = List.filled_by(2 * reach + 1, index => index - reach), rng = random.new(seed)
  rng.shuffle(edit deck)
  finding = generalize.explain(
    int(original),
    (_, edit _rng) => int(try deck.pop()),
    input => if valid.has(number_in(input)) { fails_if(input != int(passing)) } else { :invalid },
    Options { required: 5, draws_per_replacement: 101 },
  )

  expect not finding.template.fits(int(passing))
}
