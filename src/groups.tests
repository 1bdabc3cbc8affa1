test "groups come smallest first, up to the limit" {
  expect smaller_groups([1, 2, 3], 9) == [[1, 2], [1, 3], [2, 3]]
  expect smaller_groups([1, 2, 3], 2) == [[1, 2], [1, 3]]
  expect smaller_groups([1, 2], 9).is_empty() and smaller_groups([1, 2, 3], 0).is_empty()
}

test "with room to spare, every group is listed once" {
  count = each(2..=8)
  groups = smaller_groups(List.filled_by(count, index => index), 256)
  expect groups.size == (1 << count) - count - 2 and Set.of(groups).size == groups.size
  expect groups.all(group => group.is_sorted() and Set.of(group).size == group.size)
  expect groups.map(group => group.size).is_sorted()
}

test "there are more groups just when the limit cuts the list short" {
  (count, limit) = (each(0..=5), each(0..=26))
  items = List.filled_by(count, index => index)
  expect has_more_groups(count, limit) == (smaller_groups(items, 99).size > limit)
}

test "the groups of many items outnumber any limit" {
  expect has_more_groups(each(57, 62, 63, 64, 1000), 1 << 56)
}
