import /tests/gap_model { how_far_lined_up }
import ./samples { int, pair, row }

test distance {
  int(3), int(3)                                       => (0, 0)
  row([1, 2]), row([-1, 5])                            => (2, 5)
  row([1]), row([1, 7, 7])                             => (2, 0)
  int(0), pair(int(0), row([0]))                       => (4, 0)
  Tree.string("word", "é"), Tree.string("word", "abc") => (1, 2)
  int(Int.min_value()), int(Int.max_value())           => (1, 18446744073709551615)
}

test "a distance is the same both ways, and is zero only between equals" (a: Tree, b: Tree) {
  for pairing in Pairing.all {
    expect distance(a, b, pairing) == distance(b, a, pairing)
    expect (distance(a, b, pairing).0 == 0) == (a == b)
  }
}

fn lined_up(a: Tree, b: Tree) -> Distance { distance(a, b, :lined_up) }

fn table_of(rows: [List<Int>]) -> Tree { Tree.list("table", rows.map(numbers => row(numbers))) }

test lined_up {
  row([1, 2, 3]), row([9, 1, 2, 3])                         => (1, 0)
  row([1, 2, 3, 4]), row([2, 3, 6])                         => (2, 2)
  table_of([[1, 2]]), table_of([[5, 5], [0, 1, 2]])         => (4, 0)
  pair(int(0), row([1, 2])), pair(int(0), row([2]))         => (1, 0)
  pair(int(1), int(2)), Tree.node("pair", "pair", [int(2)]) => (2, 1)
}

type Row = List<u8> where it.size <= 3
type Rows = List<Row> where it.size <= 4

test "lists are lined up in the way that changes the least" (first: Rows, second: Rows) {
  a = table_of(first.map(numbers => numbers.map(number => Int(number % 4))))
  b = table_of(second.map(numbers => numbers.map(number => Int(number % 4))))
  (changed, moved) = how_far_lined_up(a, b)
  expect lined_up(a, b) == (changed, i128(moved))
}

test "lists that both differ over 256 items are compared there place by place" {
  (size, shared) = (each(255, 256), List.filled(each(0, 1000), -1))
  a = row(shared + List.filled_by(size, index => index) + shared)
  b = row(shared + List.filled_by(size, index => index + 1) + shared)
  expect lined_up(a, b) == if size == 255 { (2, 0) } else { (256, 256) }
}

test "a run that's added to a long list changes only its own nodes" {
  numbers: List<Int> = List.filled_by(1000, index => index)
  (at, length) = (each(0, 500, 1000), each(1, 300))
  longer = numbers[..at] + List.filled(length, -1) + numbers[at..]
  expect lined_up(row(numbers), row(longer)) == (length, 0)
}

test "the nearest values come without repeats" {
  expect nearest([9, 4, -1, 4, 3].map(int), int(5), 3) == [4, 3, 9].map(int)
}
