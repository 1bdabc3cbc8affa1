// Lists the ways to tie equal parts together.

// Returns up to `limit` groups of two or more of the items, smallest first. The group of all the
// items is left out, since the search tries that whatever the limit is.
internal fn smaller_groups<T: Copy + Owned>(items: [T], limit: Size) -> List<List<T>> {
  var groups = List<List<T>>()
  for size in 2..items.size {
    var picks = List.filled_by(size, index => index)
    loop {
      if groups.size == limit { return groups }
      groups.push(picks.map(pick => items[pick]))
      if not advance(edit picks, items.size) { break }
    }
  }

  groups
}

// Whether `smaller_groups` would leave out some of the groups of this many items.
internal fn has_more_groups(count: Size, limit: Size) -> Bool {
  // The groups are the subsets, less the empty one, the single items and the whole.
  count > 62 or (1 << count) - count - 2 > limit
}

// Moves rising indexes below `count` on to their next combination, and says whether there was one.
fn advance(edit picks: [Int], count: Size) -> Bool {
  for moved in reverse 0..picks.size {
    if picks[moved] == count - picks.size + moved { continue }
    picks[moved] += 1
    for later in moved + 1..picks.size { picks[later] = picks[later - 1] + 1 }
    return true
  }

  false
}
