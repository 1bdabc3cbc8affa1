import random

fn go_through(take groups: Groups<Int>, free: [Int]) -> List<List<Int>> {
  var met = List<List<Int>>()
  while groups.next(free) is some(group) { met.push(group) }
  met
}

fn smaller_groups(items: [Int], limit: Size) -> List<List<Int>> {
  go_through(Groups.all(items, limit), items)
}

test "groups come smallest first, up to the limit" {
  expect smaller_groups([1, 2, 3], 9) == [[1, 2], [1, 3], [2, 3]]
  expect smaller_groups([1, 2, 3], 2) == [[1, 2], [1, 3]]
  expect smaller_groups([1, 2], 9).is_empty() and smaller_groups([1, 2, 3], 0).is_empty()
}

test "with room to spare, every group is listed once" {
  count = each(2..=8)
  groups = smaller_groups(List.filled_by(count, index => index), 256)
  expect groups.size == (1 << count) - count - 2 and Set.of(groups).size == groups.size
  expect groups.all(group => group.is_sorted() and Set.of(group).size == group.size)
  expect groups.map(group => group.size).is_sorted()
}

test "there are more groups just when the limit cuts the list short" {
  (count, limit) = (each(0..=5), each(0..=26))
  items = List.filled_by(count, index => index)
  expect has_more_groups(count, limit) == (smaller_groups(items, 99).size > limit)
}

test "the groups of many items outnumber any limit" {
  expect has_more_groups(each(57, 62, 63, 64, 1000), 1 << 56)
}

type Count = Int where 0 <= it <= 8
type Limit = Int where 0 <= it <= 256

test "the groups whose items have been tied are passed over, and count toward the limit" (
  count: Count,
  limit: Limit,
  seed: Int,
) {
  items: List<Int> = List.filled_by(count, index => index)
  listed = List
    .filled_by(1 << count, bits => items.filter(item => ((bits >> item) & 1) == 1))
    .filter(group => 2 <= group.size < count)
    .sorted_by(group => (group.size, group[..]))

  var rng = random.new(seed), free = copy items, last = List<Int>()
  for group in listed.first_items(limit) {
    if group.any(item => not free.has(item)) { continue }
    expect next_group(last, items, free, limit) == group
    last = group
    if rng.chance(0.05) { free.retain(item => not group.has(item)) }
  }

  expect next_group(last, items, free, limit) is none
}

test "a few wanted groups come in the same order as all of them do" (
  count: Count,
  limit: Limit,
  seed: Int,
) {
  var rng = random.new(seed)
  items: List<Int> = List.filled_by(count, index => index)
  free = items.filter(_ => rng.chance(0.9))
  wanted = Set.of(List.filled_by(20, _ => items.filter(_ => rng.chance(0.5)))).keys()
  expect go_through(Groups.only(wanted, items, limit), free)
    == go_through(Groups.all(items, limit), free).filter(group => wanted.has(group))
}

test "a large group of many items is past any limit" {
  items: List<Int> = List.filled_by(1000, index => index)
  expect is_within_limit(items[994..], items, 1 << 56)
  expect not is_within_limit(items[..each(8, 500, 999)], items, 1 << 56)
}
