// A gap is room in a list for any number of further items.

import ./tree { Place, Tree }

// Stands for zero or more values of a kind, in the list at a place in the original. It takes the
// place of that list's items from `start` up to `end`. If those are equal, it takes no item's
// place, and lies just before the item at `start`, or at the list's end.
pub data Gap { kind: Text, list: Place, start: Size, end: Size } where start <= end

// Returns the kind of a list's items, or none if this isn't a list that can have gaps.
internal fn item_kind(list: Tree) -> Text? {
  if list.label != :list { return none }
  kind = (try list.children.first()).kind
  if list.children.all(item => item.kind == kind) { kind } else { none }
}

// Gaps are in reading order when these are.
internal fn Gap.position(self) -> Place { @list + [@start] }

// Whether this gap has taken the place of a list's item.
internal fn Gap.covers(self, list: [Size], index: Size) -> Bool {
  @start <= index < @end and @list == list
}

// Whether this gap lets items come at a spot, which is the number of the original's items before
// it.
internal fn Gap.opens(self, list: [Size], spot: Size) -> Bool {
  @start <= spot <= @end and @list == list
}

internal fn Gap.touches(self, other: Gap) -> Bool {
  @start <= other.end and other.start <= @end and @list == other.list
}

// Returns this gap as one with any of the others that are its neighbors.
internal fn Gap.joined(self, others: [Gap]) -> Gap {
  var joined = self
  for other in others.filter(each => @touches(each)) {
    joined = Gap {
      ..joined,
      start: min(joined.start, other.start),
      end: max(joined.end, other.end),
    }
  }

  joined
}
