// The rules that a template is made of, and which of them an input is asked to meet.

import ./tree { Place }

// One thing that a template asks of an input. A wildcard is given by its index in the template.
pub type Rule =
  // The node here keeps its kind, its label and its number of children. A list with gaps only needs
  // enough of them.
  | exact(Place)
  // This wildcard's value has the right kind, and meets its condition.
  | condition(Size)
  // This wildcard has the same value in all of its places.
  | equal(Size)
  // The list here has gaps, but nothing is added after this many of the original's items.
  | no_gap(Place, Size)
  // The list here has gaps, and what's added to it has the kind of its own items.
  | item_kind(Place)

// What a lining up has to meet.
internal type Demand =
  | every_rule
  | all_but(Rule)
  // Every rule, with items in every gap and every wildcard replaced.
  | all_changed
