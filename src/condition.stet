// The simple conditions that can narrow a wildcard.

import ./meaning { meets }
import ./tree { Tree, on_one_line }

// A caller's own condition on one kind of node. The name follows "that is", as "sorted" would.
pub data Predicate { kind: Text, name: Text, holds: fn(Tree) -> Bool }

pub type Condition =
  | anything
  | number
  | negative
  | positive
  | not_negative
  | not_positive
  | nonzero
  | even
  | odd
  | at_least(Int)
  | at_most(Int)
  | nonempty
  | length_at_least(Int)
  | custom(Predicate)

// A condition on numbers is false of anything else, and so is one on the length of a text or list.
pub fn Condition.holds(self, value: Tree) -> Bool {
  claim result == meets(value, self)

  match self {
    :anything => true
    :number => value.label is :number(_)
    :negative => value.label is :number(number) and number < 0
    :positive => value.label is :number(number) and number > 0
    :not_negative => value.label is :number(number) and number >= 0
    :not_positive => value.label is :number(number) and number <= 0
    :nonzero => value.label is :number(number) and number != 0
    :even => value.label is :number(number) and number % 2 == 0
    :odd => value.label is :number(number) and number % 2 != 0
    :at_least(least) => value.label is :number(number) and number >= least
    :at_most(most) => value.label is :number(number) and number <= most
    :nonempty => value.length() is some(length) and length > 0
    :length_at_least(least) => value.length() is some(length) and length >= least
    :custom(predicate) => value.kind == predicate.kind and predicate.holds(value)
  }
}

Condition is Shown {
  fn text(self) -> Text {
    match self {
      :anything => "anything"
      :number => "a number"
      :negative => "negative"
      :positive => "positive"
      :not_negative => "not negative"
      :not_positive => "not positive"
      :nonzero => "nonzero"
      :even => "even"
      :odd => "odd"
      :at_least(least) => "at least {least}"
      :at_most(most) => "at most {most}"
      :nonempty => "nonempty"
      :length_at_least(least) => "at least {least} long"
      :custom(predicate) => on_one_line(predicate.name)
    }
  }
}

// Each comes before any that it implies.
const fixed_conditions: List<Condition> = [
  :negative,
  :positive,
  :not_negative,
  :not_positive,
  :odd,
  :nonzero,
  :even,
  :number,
  :nonempty,
]

// Returns the conditions that a part meets, starting with the one that the most replacements meet.
// If the replacements can't tell two apart, the stricter comes first, since it claims less.
internal fn conditions_for(
  part: Tree,
  replacements: [Tree],
  predicates: [Predicate],
) -> List<Condition> {
  custom: List<Condition> = predicates.map(predicate => Condition.custom(predicate))
  (custom + thresholds(part) + fixed_conditions)
    .filter(condition => condition.holds(part))
    .sorted_by(condition => -replacements.count(value => condition.holds(value)))
}

// A counterexample that has been shrunk often sits right on a threshold. Those around zero are left
// out, since the fixed conditions say the same more plainly.
fn thresholds(part: Tree) -> List<Condition> {
  var conditions = List<Condition>()
  if part.label is :number(number) {
    if number is not 0 | 1 { conditions.push(:at_least(number)) }
    if number is not 0 | -1 { conditions.push(:at_most(number)) }
  }

  if part.length() is some(length) and length > 1 { conditions.push(:length_at_least(length)) }
  conditions
}
