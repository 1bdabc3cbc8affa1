// A slow, plain account of what gaps mean, which lists every way to line an input up. Like the rest
// of the model, it only reads the package's data.
import generalize { Place, Rule, Template, Tree }
import ./model { all_places, how_far, meets, part_at }

// What stands at one of the original's places, or was added at a spot in one of its lists.
pub type Step = stands(Place, Tree?) | added(Place, Size, Tree)

pub type LiningUp = List<Step>

pub fn has_gaps(template: Template, list: Place) -> Bool {
  template.gaps.any(gap => gap.list == list)
}

pub fn has_gap_at(template: Template, list: Place, spot: Int) -> Bool {
  template.gaps.any(gap => gap.list == list and gap.start <= spot <= gap.end)
}

pub fn original_at(template: Template, place: [Size]) -> Tree {
  part_at(template.original, place) else panic("it's a place of the original")
}

// Returns the indexes of a part's children that haven't become gaps.
pub fn kept_in(template: Template, place: Place) -> List<Size> {
  List.filled_by(original_at(template, place).children.size, index => Size(index)).filter(index => {
    not template.gaps.any(gap => gap.list == place and gap.start <= index < gap.end)
  })
}

pub fn linings_up(template: Template, value: Tree?, place: Place = []) -> List<LiningUp> {
  here: LiningUp = [:stands(place, value)]
  if template.wildcards.any(wildcard => wildcard.places.has(place)) { return [here] }

  items: List<Tree> = value.map(tree => tree.children.map(child => child.value)) else []
  followed([here], pairings(template, place, kept_in(template, place), items))
}

// In a list with gaps, any of the spare items can be left over, or any of the spare children.
fn pairings(template: Template, place: Place, kept: [Size], items: [Tree]) -> List<LiningUp> {
  is_elastic = has_gaps(template, place)
  if kept.is_empty() and (items.is_empty() or not is_elastic) { return [[]] }

  var ways = List<LiningUp>()
  if kept is [index, ..] {
    rest = pairings(template, place, kept[1..], items[min(1, items.size)..])
    ways.append(followed(linings_up(template, items.first(), place + [index]), rest))
    if is_elastic and 0 < items.size < kept.size {
      gone = linings_up(template, none, place + [index])
      ways.append(followed(gone, pairings(template, place, kept[1..], items)))
    }
  }

  if is_elastic and items.size > kept.size {
    spot = kept.first() else original_at(template, place).children.size
    added: LiningUp = [:added(place, spot, items[0])]
    ways.append(followed([added], pairings(template, place, kept, items[1..])))
  }

  ways
}

fn followed(firsts: [LiningUp], seconds: [LiningUp]) -> List<LiningUp> {
  firsts.flat_map(first => seconds.map(second => first + second))
}

pub fn broken_by(template: Template, lining_up: LiningUp) -> Set<Rule> {
  var broken = Set<Rule>(), bound = Map<Size, Tree>()
  for step in lining_up {
    match step {
      :added(list, spot, item) => {
        if not has_gap_at(template, list, spot) { broken.add(:no_gap(list, spot)) }
        if item.kind != original_at(template, list + [0]).kind { broken.add(:item_kind(list)) }
      }
      :stands(place, found) => {
        index = template.wildcards.find_where(wildcard => wildcard.places.has(place)) else {
          if not is_kept(template, place, found) { broken.add(:exact(place)) }
          continue
        }

        wildcard = template.wildcards[index]
        suits = found is some(now) and now.kind == wildcard.kind and meets(now, wildcard.condition)
        is_excused = wildcard.condition is :anything
          and broken.any(rule => rule is :exact(above) and place.first_items(above.size) == above)
        if not suits and not is_excused { broken.add(:condition(index)) }

        is_tied = found is some(now) and bound.get_or_insert(index, now) == now
        if wildcard.places.size >= 2 and not is_tied { broken.add(:equal(index)) }
      }
    }
  }

  broken
}

fn is_kept(template: Template, place: Place, found: Tree?) -> Bool {
  now = found else return false
  was = original_at(template, place)
  spare = now.children.size - kept_in(template, place).size
  (now.kind, now.label) == (was.kind, was.label)
    and if has_gaps(template, place) { spare >= 0 } else { spare == 0 }
}

// Returns the rules that are broken by each way of lining an input up.
pub fn ways_to_break(template: Template, input: Tree) -> List<Set<Rule>> {
  linings_up(template, input).map(lining_up => broken_by(template, lining_up))
}

// As `how_far`, but an item that's added to a list or removed from it changes only its own nodes.
pub fn how_far_lined_up(a: Tree, b: Tree) -> (Int, Int) {
  own = how_far(Tree { ..a, children: [] }, Tree { ..b, children: [] })
  plus(own, between(a.children, b.children, a.label == :list and b.label == :list))
}

fn between(a: [Frozen<Tree>], b: [Frozen<Tree>], can_shift: Bool) -> (Int, Int) {
  if a.is_empty() or b.is_empty() { return ((a + b).sum(item => all_places(item).size), 0) }
  paired = plus(how_far_lined_up(a[0], b[0]), between(a[1..], b[1..], can_shift))
  if not can_shift { return paired }
  removed = plus(between(a[..1], [], true), between(a[1..], b, true))
  added = plus(between([], b[..1], true), between(a, b[1..], true))
  min(paired, min(removed, added))
}

fn plus(a: (Int, Int), b: (Int, Int)) -> (Int, Int) { (a.0 + b.0, a.1 + b.1) }
