// Goes through the ways to tie equal parts together. There can be far too many to list.
//
// A group has two or more of the items, which are sorted. The smallest groups come first, and those
// of one size are sorted too. The group of all the items is left out, since the search tries that
// whatever the limit is.

// The groups that are left to go through, among the first `limit`.
internal type Groups<T: Copy + Owned + Ordered> { items: List<T>, limit: Size, left: Left<T> }

// A list has its next group last.
type Left<T: Copy + Owned + Ordered> = all_after(List<T>) | listed(List<List<T>>)

internal fn Groups.all(items: [T], limit: Size) -> Groups<T> {
  Groups { items, limit, left: :all_after([]) }
}

// Goes through just these, which have to be different, as far as `all` would come to them.
internal fn Groups.only(wanted: [List<T>], items: [T], limit: Size) -> Groups<T> {
  var listed = wanted.filter(group => is_within_limit(group, items, limit))
  listed.sort_by(group => (group.size, group[..]))
  listed.reverse()
  Groups { items, limit, left: :listed(listed) }
}

// Returns the next group that only has free items.
internal fn Groups.next(edit self, free: [T]) -> List<T>? {
  match edit @left {
    :all_after(last) => {
      last = try next_group(last, @items, free, @limit)
      last
    }
    :listed(groups) => loop {
      group = try groups.pop()
      if group.all(item => free.has(item)) { return group }
    }
  }
}

// Returns the first group after this one that only has free items, if it's within the limit. The
// groups that are passed over count toward the limit. To get the first, pass an empty one.
fn next_group<T: Copy + Owned + Ordered>(
  after: [T],
  items: [T],
  free: [T],
  limit: Size,
) -> List<T>? {
  group = try next_among(after, free)
  if is_within_limit(group, items, limit) { group } else { none }
}

fn next_among<T: Copy + Owned + Ordered>(after: [T], free: [T]) -> List<T>? {
  for kept in reverse 0..after.size {
    later = free[free.partition_point(item => item <= after[kept])..]
    if kept + later.size >= after.size and after[..kept].all(item => free.has(item)) {
      return after[..kept] + later[..after.size - kept]
    }
  }

  size = max(after.size + 1, 2)
  if size <= free.size { copy free[..size] } else { none }
}

// Whether some of the items are one of the first `limit` groups.
fn is_within_limit<T: Equal>(group: [T], items: [T], limit: Size) -> Bool {
  2 <= group.size < items.size and groups_before(group, items) is some(count) and count < limit
}

// Returns none if there are more than any limit.
fn groups_before<T: Equal>(group: [T], items: [T]) -> Size? {
  var count: Size = 0
  for size in 2..group.size { count = try Size.of(count + try choose(items.size, size)) }

  // Those of the same size start as this one does, and then have an item that it passes over.
  var done = 0
  for index, item in items {
    if done == group.size { break }
    if item == group[done] {
      done += 1
    } else {
      count = try Size.of(count + try choose(items.size - index - 1, group.size - done - 1))
    }
  }

  count
}

// Returns the number of ways to pick `size` of `count` items, or none if it's more than any limit.
fn choose(count: Int, size: Int) -> Size? {
  var ways: Size = 1
  for done in 0..min(size, count - size) {
    ways = try Size.of(try Int.of(i128(ways) * (count - done) / (done + 1)))
  }

  ways
}

// Whether a limit leaves out some of the groups of this many items.
internal fn has_more_groups(count: Size, limit: Size) -> Bool {
  // The groups are the subsets, less the empty one, the single items and the whole.
  count > 62 or (1 << count) - count - 2 > limit
}
