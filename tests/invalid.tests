// Checks that invalid inputs count neither for a wildcard nor against it.
import generalize { Options }
import ./searches { explain_row }
import /src/samples { int, ints_between, number_in, numbers_in, row, small_ints }

test "invalid replacements don't stop a wildcard" {
  finding = explain_row([0], small_ints, numbers => if numbers[0] % 4 == 0 {
    :failed("boom")
  } else {
    :invalid
  })

  expect finding.template.shape() == "[?a]"

  // The two valid neighbors and the two extremes were tried on top of the 50.
  expect finding.support().size == 54
}

// The defaults draw 2,000 values, and 50 of them have to be valid.
test "invalid replacements don't stop a wildcard, while any draws are left" {
  last_invalid = each(1950, 1951)
  var next = 0
  finding = generalize.explain(
    int(0),
    (_, edit _rng) => {
      next += 1
      int(next)
    },
    input => if 1 <= number_in(input) <= last_invalid { :invalid } else { :failed("boom") },
  )

  expect finding.template.shape() == if last_invalid == 1950 { "?a" } else { "0" }
}

test "invalid replacements don't make a wildcard" {
  finding = explain_row([0], small_ints, numbers => if numbers[0] == 0 {
    :failed("boom")
  } else {
    :invalid
  })

  expect finding.template.shape() == "[0]"
  expect finding.trials.size == 40  // Each other number was tried once.
}

test "many parts that are each often invalid can still be replaced together" {
  finding = explain_row(List.filled_by(12, index => index), small_ints, numbers => {
    if numbers.any(number => number < 0) { :invalid } else { :failed("boom") }
  })

  expect finding.template.wildcards.size == 12
}

test "two parts that are never valid when both are replaced don't both become wildcards" {
  finding = explain_row([1, 2], small_ints, n => if n[0] != 1 and n[1] != 2 {
    :invalid
  } else {
    :failed("boom")
  })

  expect finding.template.shape() == "[?a, 2]"
  expect finding.unconfirmed.has(:exact([1]))
}

// The defaults allow 2,000 inputs with both parts replaced, and 50 of them have to be valid.
test "invalid inputs don't stop parts from being replaced together, while any draws are left" {
  invalid_count = each(1950, 1951)
  var together = 0
  finding = explain_row([1, 2], small_ints, n => {
    if n[0] == 1 or n[1] == 2 { return :failed("boom") }
    together += 1
    if together <= invalid_count { :invalid } else { :failed("boom") }
  })

  expect together == 2000
  expect finding.template.shape() == if invalid_count == 1950 { "[?a, ?b]" } else { "[?a, 2]" }
}

test "a pass is found among values that are only valid in combination" {
  finding = explain_row([1, 2], small_ints, n => match (n[0] < 0, n[1] < 0) {
    (true, true) => :passed
    (false, false) => :failed("boom")
    else => :invalid
  })

  expect finding.trials.any(trial => trial.outcome == :passed)
  expect not finding.template.fits(row([-1, -1]))
}

// Nearly every mix of these flags is invalid, so counting those would end the mixes too soon.
test "invalid inputs don't use up the mixes that a wildcard is tried in" {
  passing = row([0, 1, 0, 1, 0, 1])
  finding = generalize.explain(
    row(List.filled(6, 0)),
    (kind, edit rng) => ints_between(0, 1, kind, edit rng),
    input => {
      if input == passing { return :passed }
      flags = numbers_in(input)
      if flags.sum() <= 1 or flags.reversed().is_sorted() { :failed("boom") } else { :invalid }
    },
    Options { required: 5, draws_per_replacement: 200, seed: each(0..100) },
  )

  expect not finding.template.fits(passing)
}
