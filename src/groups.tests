test "groups come smallest first, up to the limit" {
  expect smaller_groups([1, 2, 3], 9) == [[1, 2], [1, 3], [2, 3]]
  expect smaller_groups([1, 2, 3], 2) == [[1, 2], [1, 3]]
  expect smaller_groups([1, 2], 9).is_empty() and smaller_groups([1, 2, 3], 0).is_empty()
}

test "with room to spare, every group is listed once" {
  count = each(2..=8)
  groups = smaller_groups(List.filled_by(count, index => index), 256)
  expect groups.size == (1 << count) - count - 2 and Set.of(groups).size == groups.size
  expect groups.all(group => group.is_sorted() and Set.of(group).size == group.size)
  expect groups.map(group => group.size).is_sorted()
}
