// Searches with a limit on their calls, as a user of the package would see them.
import generalize { NotAFailure, Options, Outcome }
import ./searches { Watched, watch }
import /src/samples { fails_if, fails_on_twins, has_negative, hundreds, int, numbers_in, row }

fn watch_row(numbers: [Int], judge: fn([Int]) -> Outcome, options: Options) -> Watched {
  watch(row(numbers), hundreds, input => judge(numbers_in(input)), options)
}

fn always_fails(_numbers: [Int]) -> Outcome { :failed("boom") }

test "a search that needs no more than max_calls doesn't change" {
  gaps = each(false, true)
  full = watch_row([0, 0], fails_on_twins, Options { gaps })
  max_calls = each(full.calls.size, 1_000_000, Int.max_value())
  finding = watch_row([0, 0], fails_on_twins, Options { gaps, max_calls }).finding
  expect finding.trials == full.finding.trials and finding.report() == full.finding.report()
  expect not finding.was_cut_short and not full.finding.was_cut_short
}

test "a search that's one call short is cut short" {
  gaps = each(false, true)
  full = watch_row([0, 0], fails_on_twins, Options { gaps })
  max_calls = full.calls.size - 1
  cut = watch_row([0, 0], fails_on_twins, Options { gaps, max_calls })
  expect cut.calls == full.calls[..max_calls] and cut.finding.was_cut_short
}

test "one call only tests the original" {
  cut = watch_row([4, 9], always_fails, Options { max_calls: 1 })
  expect cut.calls.size == 1 and cut.finding.trials.is_empty() and cut.finding.was_cut_short
  expect cut.finding.report() == """
    [4, 9]
    Fails with: boom
    Not shown to matter:
      the root must be [_, _]
      the part at [0] must be 4
      the part at [1] must be 9
    Not fully searched:
      the search stopped at max_calls (1)
    """
}

test "max_calls doesn't limit the calls of the generator" {
  var draws = Map<Text, Int>()
  finding = generalize.explain(
    row([4, 9]),
    (kind, edit rng) => {
      draws.increment(kind)
      hundreds(kind, edit rng)
    },
    _ => :failed("boom"),
    Options { max_calls: 1 },
  )

  expect draws == Map.of_pairs([("row", 2000), ("int", 2000)])
  expect "{finding.template}" == "[4, 9]"
}

test "an original that doesn't fail is refused, even with one call" {
  expect watch_row([4, 9], _ => :passed, Options { max_calls: 1 }) fails NotAFailure.passed
  expect watch_row([4, 9], _ => :invalid, Options { max_calls: 1 }) fails NotAFailure.invalid
}

test "one call is enough if there's nothing else to try" {
  options = Options { gaps: each(false, true), max_calls: 1 }
  finding = generalize.explain(int(7), (_, edit _rng) => none, _ => :failed("boom"), options)
  expect not finding.was_cut_short and not finding.report().contains("Not fully searched:")
}

fn needs_two_items(numbers: [Int]) -> Outcome {
  if numbers.size == 2 { fails_if(has_negative(numbers)) } else { :invalid }
}

test "a search that's cut short keeps its wildcards, and the limits among its trials" {
  full = watch_row([4, -1], needs_two_items, Options { gaps: true })
  cut = watch_row([4, -1], needs_two_items, Options { gaps: true, max_calls: 900 })
  expect full.calls.size > 12_000 and cut.calls == full.calls[..900]
  expect "{cut.finding.template}" == "[?a, ?b] where ?a is any int, ?b is any int that is negative"

  report = cut.finding.report()
  expect report.contains("\nLimits:\n  [4, 0] passes: ?b must be negative\n")
  expect report.ends_with("\nNot fully searched:\n  the search stopped at max_calls (900)")
}

test "a long list keeps the items that the search didn't come to" {
  numbers = List.filled_by(400, index => index + 1)
  cut = watch_row(numbers, always_fails, Options { gaps: each(false, true), max_calls: 300 })
  expect cut.calls.size == 300 and cut.finding.was_cut_short
  expect cut.finding.template.shape() == "[?a, ?b, {numbers[2..].map(n => "{n}").join(", ")}]"
  expect cut.finding.report().ends_with("the search stopped at max_calls (300)")
}

// Stops a search at each of its calls in turn, and returns the shapes that it goes through.
fn shapes_on_the_way(numbers: [Int], judge: fn([Int]) -> Outcome, gaps: Bool) -> List<Text> {
  options = Options { required: 10, gaps }
  full = watch_row(numbers, judge, options)
  var shapes = List<Text>()
  for max_calls in 1..=full.calls.size {
    cut = watch_row(numbers, judge, Options { ..options, max_calls })
    expect cut.calls == full.calls[..max_calls]
    expect cut.finding.was_cut_short == (max_calls < full.calls.size)
    shapes.push(cut.finding.template.shape())
  }

  shapes.dedup()
  shapes
}

test "each wildcard and gap is kept from when it's found" {
  set_time_limit(120s)
  expect shapes_on_the_way([0, 0], fails_on_twins, gaps: true)
    == ["[0, 0]", "[?a, ?a]", "[..., ?a, ?a]", "[..., ?a, ..., ?a]", "[..., ?a, ..., ?a, ...]"]
}

test "a wildcard that the last call completes is kept" {
  // With nothing else to try and no limit to look for, the whole search goes to this one wildcard.
  needed = watch_row([4], always_fails, Options {}).calls.size
  enough = watch_row([4], always_fails, Options { gaps: true, max_calls: needed }).finding
  expect enough.was_cut_short and enough.template.shape() == "[?a]"
  too_few = watch_row([4], always_fails, Options { gaps: true, max_calls: needed - 1 }).finding
  expect too_few.template.shape() == "[4]"
}

test "a wildcard that the last call rules out is withdrawn" {
  set_time_limit(120s)
  var has_turned = false
  shapes = shapes_on_the_way(
    [1, 3],
    judge: numbers => {
      // Each search starts with the original. The first item matters once the second has changed.
      has_turned = numbers != [1, 3] and (has_turned or numbers[1] != 3)
      fails_if(numbers[0] == 1 or not has_turned)
    },
    gaps: false,
  )

  expect shapes == ["[1, 3]", "[?a, 3]", "[1, 3]", "[1, ?a]"]
}

test "the line for max_calls comes after those for max_groups" {
  options = Options { max_groups: 2, max_calls: 5 }
  expect watch_row([0, 0, 0], numbers => fails_if(numbers == [0, 0, 0]), options).finding
    .report()
    .ends_with("""
      Not fully searched:
        the parts equal to 0 have more groups than max_groups (2)
        the search stopped at max_calls (5)
      """)
}

data Crash {}

test "the test's own failure is passed on, even from the last call" {
  var calls = 0
  expect generalize.explain(
    row([4, 9]),
    hundreds,
    _ => {
      calls += 1
      if calls == 3 { fail Crash {} }
      :failed("boom")
    },
    Options { max_calls: each(3, 4) },
  ) fails Crash {}
}
