import ./samples { int, number_in }

type Number = Int where -3 <= it <= 12
type Required = Int where 1 <= it <= 4

// The bound starts at 0. Each number has one answer, and they come in any order.
test "a bound moves as far as the answers that it got allow, and has support" (
  drawn: List<(Number, Bearing)>,
  stop: Number?,
  required: Required,
) {
  answers = Map.of(drawn, ((number, bearing)) => (Int(number), bearing))
  var tried = List<Int>()
  end = number_in(
    Bound.at_most.move(int(0), answers.keys().map(int), stop.map(n => i128(n)), required, value => {
      tried.push(number_in(value))
      answers[number_in(value)]
    })
  )

  against = tried.filter(number => answers[number] == :contradicts).min()
  limit = min(against else 99, stop.map(n => Int(n)) else 99)
  open = answers.keys().filter(number => 0 < number < limit and answers[number] != :neither)
  expect end == (open.max() else 0)
  expect end == 0 or (tried.has(end) and answers[end] == :supports)
  expect open.count(number => tried.has(number)) >= min(required, open.size)
}
