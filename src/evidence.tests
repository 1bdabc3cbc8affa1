import ./samples { int_gap, row }

const first = Wildcard { kind: "int", places: [[0]] }
const second = Wildcard { kind: "int", places: [[1]] }

// The original is [0, 0], and a wildcard needs two replacements.
fn new_evidence() -> Evidence { Evidence.new(row([0, 0]), "boom", required: 2) }

fn Evidence.see(edit self, numbers: [Int], outcome: Outcome = :failed("boom")) {
  _ = @run(row(numbers), _ => outcome)
}

test "a wildcard needs the required number of failures, and invalid inputs don't count" {
  var evidence = new_evidence()
  evidence.see([1, 0])
  evidence.see([2, 0], :invalid)
  expect not evidence.accept(first)
  evidence.see([3, 0])
  expect evidence.accept(first)
  evidence.see([4, 0], :invalid)
  expect evidence.template().shape() == "[?a, 0]"
}

test "one pass or one other failure outweighs any support" {
  var evidence = new_evidence()
  for number in 1..9 { evidence.see([number, 0]) }
  evidence.see([9, 0], each(Outcome.passed, :failed("bang")))
  expect not evidence.accept(first)
}

test "a second wildcard needs trials that replace both" {
  var evidence = new_evidence()
  for numbers in [[1, 0], [2, 0], [0, 1], [0, 2], [1, 1]] { evidence.see(numbers) }
  expect evidence.accept(first) and not evidence.accept(second)
  evidence.see([2, 1])
  expect evidence.accept(second)
}

test "a second wildcard needs trials that replace it alone, too" {
  var evidence = new_evidence()
  for numbers in [[1, 0], [2, 0], [1, 1], [2, 1], [0, 1]] { evidence.see(numbers) }
  evidence.see([0, 2], :invalid)
  expect evidence.accept(first) and not evidence.accept(second)
  evidence.see([0, 3])
  expect evidence.accept(second)
}

test "a late pass withdraws just the templates that it fits" {
  var evidence = new_evidence()
  for numbers in [[1, 0], [2, 0], [0, 1], [0, 2], [1, 1], [2, 1]] { evidence.see(numbers) }
  expect evidence.accept(first) and evidence.accept(second)
  evidence.see([5, 5], :passed)
  expect evidence.template().shape() == "[?a, 0]"
  evidence.see([5, 0], :passed)
  expect evidence.template().shape() == "[0, 0]"
}

test "a gap needs the required number of failures that only added items there" {
  var evidence = new_evidence()
  evidence.see([0, 5, 0])
  evidence.see([0, 6, 0], :invalid)
  for numbers in [[5, 0, 0], [1, 5, 0], [0, 5, 1]] { evidence.see(numbers) }
  expect not evidence.accept_gap(int_gap(1, 1))
  evidence.see([0, 5, 6, 0])
  expect evidence.accept_gap(int_gap(1, 1))
}

test "a second gap needs trials of its own, and trials with items in both" {
  var evidence = new_evidence()
  for numbers in [[5, 0, 0], [6, 0, 0], [0, 0, 5]] { evidence.see(numbers) }
  evidence.see([5, 0, 0, 5])
  (alone, both) = ([0, 0, 6].list(), [6, 0, 0, 6].list())
  (sooner, later) = each((alone, both), (both, alone))
  evidence.see(sooner)
  expect evidence.accept_gap(int_gap(0, 0)) and not evidence.accept_gap(int_gap(2, 2))
  evidence.see(later)
  expect evidence.accept_gap(int_gap(2, 2))
}

test "a gap needs trials that replace every wildcard too" {
  var evidence = new_evidence()
  for numbers in [[1, 0], [2, 0]] { evidence.see(numbers) }
  for numbers in [[0, 0, 5], [0, 0, 6], [1, 0, 5]] { evidence.see(numbers) }
  expect evidence.accept(first) and not evidence.accept_gap(int_gap(2, 2))
  evidence.see([2, 0, 5])
  expect evidence.accept_gap(int_gap(2, 2))
}

test "a pass rules a gap out, whenever it was tried" {
  var evidence = new_evidence()
  for numbers in [[5, 0, 0], [6, 0, 0]] { evidence.see(numbers) }
  expect evidence.accept_gap(int_gap(0, 0))
  evidence.see([0, 0, 0], :passed)
  expect evidence.template().shape() == "[0, 0]" and not evidence.accept_gap(int_gap(0, 0))
}

test "the original isn't tested again" {
  var evidence = new_evidence()
  evidence.see([0, 0], :passed)
  expect evidence.trials.is_empty()
}

test "an outcome can be printed" {
  expect "{Outcome.passed}, {Outcome.failed("boom")}, {Outcome.invalid}"
    == "passed, failed: boom, invalid"
}
