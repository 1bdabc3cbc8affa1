// Checks `explain` as a whole: its options, its record of calls, and how it fails. What a search
// finds is tested in tests/, by subject.
import ./src/samples { hundreds, int, row, small_ints }
import ./tests/searches { explain_row, watch }

test "a long search keeps every call of the test, invalid or not" {
  original = row(List.filled(8, 0))
  watched =
    watch(original, small_ints, input => if input == original { :failed("boom") } else { :invalid })
  expect watched.calls.size > 10_000 and watched.finding.trials == watched.calls[1..]
}

test "the same seed gives the same trials, and another gives others" {
  first = explain_row([1, 2], small_ints, _ => :failed("boom"), Options { seed: 5 })
  expect explain_row([1, 2], small_ints, _ => :failed("boom"), Options { seed: 5 }).trials
    == first.trials
  expect explain_row([1, 2], small_ints, _ => :failed("boom"), Options { seed: 6 }).trials
    != first.trials
}

test "every bit of the seed counts" {
  seed: Int = 1 <<% each(0..64)
  expect explain_row([1], small_ints, _ => :failed("boom"), Options { required: 10, seed }).trials
    != explain_row([1], small_ints, _ => :failed("boom"), Options { required: 10 }).trials
}

test "the options have the defaults that the README gives" {
  expect Options {} == Options {
    required: 50,
    draws_per_replacement: 40,
    max_groups: 256,
    predicates: [],
    seed: 0,
    gaps: false,
    max_calls: none,
  }
}

test "an original that doesn't fail is refused" {
  expect explain(int(0), small_ints, _ => :passed) fails NotAFailure.passed
  expect explain(int(0), small_ints, _ => :invalid) fails NotAFailure.invalid
}

test "a generator that returns the wrong kind is refused" {
  expect explain(row([]), (_, edit _rng) => int(1), _ => :failed("boom")) fails WrongKind {
    asked_for: "row",
    got: "int",
  }
}

test "each refusal says what's wrong" {
  expect "{NotAFailure.passed}" == "the original passes the test"
  expect "{NotAFailure.invalid}" == "the test says that the original is invalid"
  wrong = WrongKind { asked_for: "row", got: "int" }
  expect "{wrong}" == "the generator was asked for the kind row, and returned the kind int"
}

data OutOfTime {}

test "a test can stop the search by failing" {
  var calls = 0
  expect explain(int(0), small_ints, _ => {
    calls += 1
    if calls == 3 { fail OutOfTime {} }
    :failed("boom")
  }) fails OutOfTime {}

  expect calls == 3
}

test "a generator can stop the search by failing" {
  var draws = 0, calls = 0
  expect explain(
    row([4, 9]),
    (kind, edit rng) => {
      draws += 1
      if draws == 3 { fail OutOfTime {} }
      hundreds(kind, edit rng)
    },
    _ => {
      calls += 1
      :failed("boom")
    },
  ) fails OutOfTime {}

  expect draws == 3 and calls == 1
}
