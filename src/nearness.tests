import ./samples { int, pair, row }

test distance {
  int(3), int(3)                                       => (0, 0)
  row([1, 2]), row([-1, 5])                            => (2, 5)
  row([1]), row([1, 7, 7])                             => (2, 0)
  int(0), pair(int(0), row([0]))                       => (4, 0)
  Tree.string("word", "é"), Tree.string("word", "abc") => (1, 2)
  int(Int.min_value()), int(Int.max_value())           => (1, 18446744073709551615)
}

test "a distance is the same both ways, and is zero only between equals" (a: Tree, b: Tree) {
  expect distance(a, b) == distance(b, a)
  expect (distance(a, b).0 == 0) == (a == b)
}

test "the nearest values come without repeats" {
  expect nearest([9, 4, -1, 4, 3].map(int), int(5), 3) == [4, 3, 9].map(int)
}
