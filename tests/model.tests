// A slow, plain account of what a template means. It only reads the package's data, and calls none
// of its functions, so that one slip can't change both.
import generalize { Condition, Rule, Template, Tree, Wildcard }

pub fn all_places(tree: Tree, place: List<Size> = []) -> List<List<Size>> {
  var places = [place].list()
  for index, child in tree.children { places.append(all_places(child, place + [index])) }
  places
}

pub fn part_at(tree: Tree, place: [Size]) -> Tree? {
  var part = tree
  for index in place {
    child: Tree = try part.children.get(index)
    part = child
  }

  part
}

pub fn meets(value: Tree, condition: Condition) -> Bool {
  length = match value.label {
    :text(text) => text.size
    :list => value.children.size
    else => -1
  }

  match condition {
    :anything => return true
    :custom(predicate) => return value.kind == predicate.kind and predicate.holds(value)
    :nonempty => return length >= 1
    :length_at_least(least) => return length >= least
    else => {}
  }

  :number(n) = value.label else return false
  match condition {
    :negative => n <= -1
    :positive => n >= 1
    :not_negative => n > -1
    :not_positive => n < 1
    :nonzero => n.abs() > 0
    :even => (n & 1) == 0
    :odd => (n & 1) == 1
    :at_least(least) => not n < least
    :at_most(most) => not n > most
    else => condition is :number
  }
}

// Returns how far a value lies beyond a bound, which is negative inside it. Returns none if the
// condition is no bound, or measures something else.
pub fn how_far_beyond(condition: Condition, value: Tree) -> Int? {
  match (condition, value.label) {
    (:at_least(least), :number(n)) => least - n
    (:positive, :number(n)) => 1 - n
    (:not_negative, :number(n)) => -n
    (:at_most(most), :number(n)) => n - most
    (:negative, :number(n)) => n + 1
    (:not_positive, :number(n)) => n
    (:length_at_least(least), :text(text)) => least - text.size
    (:length_at_least(least), :list) => least - value.children.size
    (:nonempty, _) => how_far_beyond(:length_at_least(1), value)
    else => none
  }
}

pub fn broken_rules(template: Template, input: Tree) -> Set<Rule> {
  broken_among(template.original, template.wildcards, input)
}

// Walks the original and an input side by side, and lists the rules that the input breaks.
pub fn broken_among(original: Tree, wildcards: [Wildcard], input: Tree) -> Set<Rule> {
  var broken = Set<Rule>(), bound = Map<Size, Tree>()
  var pending: List<(List<Size>, Bool)> = [([], false)]
  while pending.pop() is some((place, is_under_a_change)) {
    was = part_at(original, place) else panic("it's a place of the original")
    found = part_at(input, place)
    if wildcards.find_where(wildcard => wildcard.places.has(place)) is some(index) {
      wildcard = wildcards[index]
      suits = found is some(now) and now.kind == was.kind and meets(now, wildcard.condition)
      is_excused = is_under_a_change and wildcard.condition is :anything
      if not suits and not is_excused { broken.add(:condition(index)) }

      is_tied = found is some(now) and bound.get_or_insert(index, now) == now
      if wildcard.places.size >= 2 and not is_tied { broken.add(:equal(index)) }
    } else {
      is_kept = found is some(now)
        and (now.kind, now.label, now.children.size) == (was.kind, was.label, was.children.size)
      if not is_kept { broken.add(:exact(place)) }
      for index in 0..was.children.size {
        pending.push((place + [index], is_under_a_change or not is_kept))
      }
    }
  }

  broken
}

// Returns every rule that a template has, in the order that a finding lists them.
pub fn all_rules(template: Template) -> List<Rule> {
  taken = template.wildcards.flat_map(wildcard => wildcard.places)
  var rules = all_places(template.original)
    .filter(place => not taken.any(outer => place.first_items(outer.size) == outer))
    .map(place => Rule.exact(place))

  for index, wildcard in template.wildcards {
    rules.push(:condition(index))
    if wildcard.places.size >= 2 { rules.push(:equal(index)) }
  }

  rules
}

// Counts the places where two trees have different nodes, and then adds up how far the numbers and
// the lengths of texts have moved.
pub fn how_far(a: Tree, b: Tree) -> (Int, Int) {
  var changed = 0, moved = 0
  for place in Set.of(all_places(a) + all_places(b)) {
    (was, now) = (part_at(a, place), part_at(b, place))
    if was?.kind != now?.kind or was?.label != now?.label { changed += 1 }
    moved += match (was?.label, now?.label) {
      (some(:number(from)), some(:number(to))) => max(from, to) - min(from, to)
      (some(:text(from)), some(:text(to))) => max(from.size, to.size) - min(from.size, to.size)
      else => 0
    }
  }

  (changed, moved)
}
