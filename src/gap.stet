// A gap is room in a list for any number of further items.

import ./lining_up { only_adds_to }
import ./tree { Place, Tree }

// Stands for zero or more values of a kind, in the list at a place in the original. It takes the
// place of that list's items from `start` up to `end`. If those are equal, it takes no item's
// place, and lies just before the item at `start`, or at the list's end.
pub data Gap { kind: Text, list: Place, start: Size, end: Size } where start <= end

// Returns the kind of a list's items, or none if this isn't a list that can have gaps.
internal fn item_kind(list: Tree) -> Text? {
  if list.label != :list { return none }
  kind = (try list.children.first()).kind
  if list.children.all(item => item.kind == kind) { kind } else { none }
}

// Gaps are in reading order when these are.
internal fn Gap.position(self) -> Place { @list + [@start] }

// Whether this gap has taken the place of a list's item.
internal fn Gap.covers(self, list: [Size], index: Size) -> Bool {
  @start <= index < @end and @list == list
}

// Whether this gap lets items come at a spot, which is the number of the original's items before
// it.
internal fn Gap.opens(self, list: [Size], spot: Size) -> Bool {
  @start <= spot <= @end and @list == list
}

internal fn Gap.touches(self, other: Gap) -> Bool {
  @start <= other.end and other.start <= @end and @list == other.list
}

// Returns this gap as one with any of the others that are its neighbors.
internal fn Gap.joined(self, others: [Gap]) -> Gap {
  claim result.list == @list and result.kind == @kind

  var joined = self
  for other in others.filter(each => @touches(each)) {
    joined = Gap {
      ..joined,
      start: min(joined.start, other.start),
      end: max(joined.end, other.end),
    }
  }

  joined
}

// Whether an input is the original with a run of items added in this gap, and no other change.
internal fn Gap.is_only_change(self, input: Tree, original: Tree) -> Bool {
  @is_only_change_below(input, original, @list)
}

fn Gap.is_only_change_below(self, value: Tree, part: Tree, path: [Size]) -> Bool {
  claim result == only_adds_to(value, part, path, self)

  added = value.children.size - part.children.size
  if value.kind != part.kind or value.label != part.label { return false }
  if path.is_empty() {
    if added <= 0 { return false }
    for spot in @start..=@end {
      if spot <= part.children.size
          and value.children[..spot] == part.children[..spot]
          and value.children[spot + added..] == part.children[spot..]
          and value.children[spot..spot + added].all(item => item.kind == @kind) {
        return true
      }
    }

    return false
  }

  index = path[0]
  added == 0
    and index < part.children.size
    and value.children[..index] == part.children[..index]
    and value.children[index + 1..] == part.children[index + 1..]
    and @is_only_change_below(value.children[index], part.children[index], path[1..])
}

internal type Run = List<Tree>

internal data Filling { gap: Gap, run: Run }

// Returns the fillings that take out the items that these gaps cover.
internal fn emptied(gaps: [Gap]) -> List<Filling> { gaps.map(gap => Filling { gap, run: [] }) }

// Returns an input with each run in its gap. The input's lists have to be as long as the
// original's.
internal fn filled(take input: Tree, fillings: [Filling]) -> Tree {
  var output = input

  // A run moves the items after it, so the last one goes in first.
  for filling in reverse fillings.sorted_by(each => each.gap.position()) {
    output.splice(filling.gap.list, filling.gap.start, filling.gap.end, filling.run)
  }

  output
}
