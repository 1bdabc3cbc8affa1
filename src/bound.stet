// The conditions that have a threshold, and how to find where it lies among the drawn values.

import ./condition { Condition }
import ./evidence { Bearing }
import ./meaning { meets }
import ./tree { Tree }

internal type Bound = at_least | at_most | length_at_least

// Returns the bound that a condition sets, if it sets one.
internal fn bound_of(condition: Condition) -> Bound? {
  match condition {
    :at_least(_) | :positive | :not_negative => :at_least
    :at_most(_) | :negative | :not_positive => :at_most
    :length_at_least(_) | :nonempty => :length_at_least
    :anything | :number | :nonzero | :even | :odd | :custom(_) => none
  }
}

// Returns how far out a value lies, or none if it isn't something that this bound measures.
internal fn Bound.reach(self, value: Tree) -> i128? {
  match self {
    :at_least => -i128(try value.as_number())
    :at_most => i128(try value.as_number())
    :length_at_least => -i128(try value.length())
  }
}

fn Bound.reach_of(self, value: Tree) -> i128 {
  @reach(value) else panic("a bound only stands at a value that it measures")
}

// Returns the values that this bound measures, starting with the farthest in.
internal fn Bound.outward(self, values: [Tree]) -> List<Tree> {
  values.filter(value => @reach(value) is not none).sorted_by(value => @reach_of(value))
}

// Returns the condition that puts this bound at a value, by its plain name if it has one.
internal fn Bound.at(self, value: Tree) -> Condition {
  // It admits the value, and nothing that lies farther out.
  claim every other: Tree {
    meets(other, result) == (@reach(other) is some(reach) and reach <= @reach_of(value))
  }

  match (self, Int(if self == :at_most { @reach_of(value) } else { -@reach_of(value) })) {
    (:at_least, 0) => :not_negative
    (:at_least, 1) => :positive
    (:at_least, least) => :at_least(least)
    (:at_most, 0) => :not_positive
    (:at_most, -1) => :negative
    (:at_most, most) => :at_most(most)
    (:length_at_least, 1) => :nonempty
    (:length_at_least, least) => :length_at_least(least)
  }
}

// Returns the least that each bound would have to move from a part to admit more of its
// replacements than a condition does. One that needn't move at all is left out.
internal fn bounds_wider_than(
  condition: Condition,
  part: Tree,
  replacements: [Tree],
) -> List<Condition> {
  admitted = replacements.count(value => condition.holds(value))
  if admitted == replacements.size { return [] }
  Bound.all.filter_map(bound => {
    outward = bound.outward(replacements)
    end = try outward.get(admitted)
    if bound.reach_of(end) > try bound.reach(part) { bound.at(end) } else { none }
  })
}

// Returns the farthest of the values that this bound can move to, or `from` if there's none. It
// stays short of `stop`, and of any value that contradicts.
//
// The values should be shuffled. The first `required` that are valid then sample the whole stretch,
// and each one after those halves, on average, what's left between the bound and what stops it.
internal fn Bound.move<E>(
  self,
  from: Tree,
  values: [Tree],
  stop: i128?,
  required: Size,
  try_value: fn(Tree) -> Bearing fails E,
) -> Tree fails E {
  var limit = stop, gained = List<Tree>()
  var farthest = from
  for value in values {
    reach = @reach(value) else continue
    if reach <= @reach_of(if gained.size < required { from } else { farthest }) { continue }
    if limit is some(nearest) and reach >= nearest { continue }
    match try_value(value) {
      :supports => gained.push(value)
      :neither => continue
      :contradicts => {
        limit = reach
        gained.retain(each => @reach_of(each) < reach)
      }
    }

    farthest = gained.max_by(each => @reach_of(each)) else from
  }

  farthest
}
