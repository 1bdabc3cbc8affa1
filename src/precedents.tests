import ./samples { int }

test "nothing is kept until equal parts have led to three withdrawals" {
  (withdrawals, copies) = (each(2, 3), each(1, 2))
  part = Part { value: int(0), places: List.filled_by(copies, index => [index]) }
  var precedents = Precedents.new()
  for _ in 0..withdrawals { precedents.note_withdrawal(part) }
  precedents.note_stop(:at_least, int(7))
  expect (precedents.last_stop(:at_least) == int(7)) == (withdrawals == 3 and copies == 2)
  expect precedents.last_stop(:at_most) is none
}
