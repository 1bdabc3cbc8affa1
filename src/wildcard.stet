// A wildcard is what a template has in place of a part that needn't stay as it is.

import ./condition { Condition }
import ./meaning { fills, is_uneven, replaces, suits }
import ./tree { Place, Tree, on_one_line }

// Stands for any value of a kind that meets a condition. If it has several places, they all hold
// the same value.
pub data Wildcard { kind: Text, places: List<Place>, condition: Condition = :anything }
  where places.size > 0

internal fn Wildcard.admits(self, value: Tree) -> Bool {
  claim result == suits(value, self)

  value.kind == @kind and @condition.holds(value)
}

// Whether what's in one of this wildcard's places meets its condition. With no condition, it only
// asks for the kind that the nodes above it take, so it's excused once one of those has changed.
internal fn Wildcard.is_suited_by(self, value: read Tree?, is_excused: Bool) -> Bool {
  (is_excused and @condition is :anything) or (value is some(tree) and @admits(tree))
}

// Whether an input has one and the same suitable value in all of this wildcard's places.
internal fn Wildcard.accepts(self, input: Tree) -> Bool {
  claim result == fills(input, self)

  value = input.at(@places[0]) else return false
  @admits(value) and @places.all(place => input.at(place) == value)
}

// Whether this wildcard ties several places together, and an input lacks one value in all of them.
internal fn Wildcard.is_untied(self, input: Tree) -> Bool {
  claim result == is_uneven(input, self)

  if @places.size == 1 { return false }
  value = input.at(@places[0]) else return true
  @places.any(place => input.at(place) != value)
}

// Whether an input has something other than the original's part in each of this wildcard's places.
internal fn Wildcard.is_replaced(self, input: Tree, original: Tree) -> Bool {
  claim result == replaces(input, original, self)

  @places.all(place => input.at(place) != original.at(place))
}

// Returns the input with a value in all of this wildcard's places.
internal fn Wildcard.filled(self, take input: Tree, value: Tree) -> Tree {
  var output = input
  for place in @places { output = output.replaced(place, value) }
  output
}

// Says what the wildcard stands for, as in "any int that is negative".
Wildcard is Shown {
  fn text(self) -> Text {
    kind = on_one_line(@kind)
    if @condition is :anything { "any {kind}" } else { "any {kind} that is {@condition}" }
  }
}
