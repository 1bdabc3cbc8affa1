// Compares an input with a template that has no gaps, place by place.

part proofs/outline

import ./meaning { breaks, child_at, differs_at, fills, is_same_node, is_unsuited, keeps }
import ./rule { Rule }
import ./tree { Label, Place, Tree, child_of, is_within }
import ./wildcard { Wildcard }

// The nodes that have to stay as they are. It's open wherever a wildcard stands.
internal type Outline = open | fixed(Text, Label, List<Frozen<Outline>>)

// Whether an input has each node that an outline fixes.
internal spec fn follows(input: Tree, outline: Outline) -> Bool {
  :fixed(kind, label, children) = outline else return true
  input.kind == kind
    and input.label == label
    and input.children.size == children.size
    and every index in 0..children.size { follows(input.children[index], children[index]) }
}

internal fn outline_of(tree: Tree) -> Outline {
  claim every input: Tree { follows(input, result) == (input == tree) }
  claim is_closed(result, tree)

  :fixed(tree.kind, tree.label, tree.children.map(child => Frozen.of(outline_of(child))))
}

internal fn Outline.opened(self, place: [Size]) -> Outline {
  claim every input: Tree {
    if follows(input, self) { follows(input, result) }
  }

  claim is_opened(result, self, place)

  [index, ..] = place else return :open
  :fixed(kind, label, children) = self else return :open
  var opened = copy children
  opened[index] = Frozen.of(children[index].opened(place[1..]))
  :fixed(kind, label, opened)
}

// Whether an input has each node that stays, and a suitable value for each wildcard.
internal fn Outline.accepts(self, wildcards: [Wildcard], input: Tree) -> Bool {
  claim result == (follows(input, self) and every wildcard in wildcards { fills(input, wildcard) })

  @matches(input) and wildcards.all(wildcard => wildcard.accepts(input))
}

fn Outline.matches(self, input: Tree) -> Bool {
  claim result == follows(input, self)

  :fixed(kind, label, children) = self else return true
  if input.label != label or input.kind != kind { return false }
  if input.children.size != children.size { return false }
  for index, child in children {
    if not child.matches(input.children[index]) { return false }
  }

  true
}

// Returns the rules that an input breaks, given the template that this is the outline of.
internal fn Outline.broken_rules(
  self,
  original: Tree,
  wildcards: [Wildcard],
  input: Tree,
) -> List<Rule> {
  proved require outlines(self, original, [], places_of(wildcards))
  claim every rule: Rule { result.has(rule) == breaks(input, original, wildcards, rule) }

  mismatches = @mismatches(input)
  prove every place: Place {
    mismatches.has(place) == differs_at(input, original, [], place, wildcards)
  } by {
    straying_is_differing(input, self, original, [], place, wildcards)
  }

  var broken = mismatches.map(place => Rule.exact(place))
  for index, wildcard in wildcards {
    invariant every rule: Rule {
      broken.has(rule)
        == (breaks(input, original, wildcards, rule) and match rule {
          :exact(_) => true
          :condition(at) | :equal(at) => at < index
          :no_gap(_, _) | :item_kind(_) => false
        })
    }

    is_suited = wildcard.places.all(place => {
      wildcard.is_suited_by(input.at(place), lies_in_any(place, mismatches))
    })

    prove is_suited != is_unsuited(input, original, wildcards, wildcard)
    if not is_suited { broken.push(:condition(index)) }
    if wildcard.is_untied(input) { broken.push(:equal(index)) }
  }

  broken
}

fn lies_in_any(place: Place, outers: [Place]) -> Bool {
  claim result == any depth in 0..=place.size { outers.has(place[..depth]) }

  outers.any(outer => is_within(place, outer))
}

// Returns each place where an input has changed or lost a node that has to stay, even if a node
// above it has changed too.
fn Outline.mismatches(self, input: Tree) -> List<Place> {
  claim every place: Place { result.has(place) == strays_at(input, self, [], place) }

  var found = List<Place>()
  @find_mismatches(input, [], edit found)
  found
}

// Adds each place where the input has another node than the outline, or has none.
fn Outline.find_mismatches(self, input: read Tree?, place: Place, edit found: List<Place>) {
  claim every target: Place {
    found.has(target) == ((old found).has(target) or strays_at(input, self, place, target))
  }

  :fixed(kind, label, children) = self else return
  is_kept = input is some(node)
    and node.kind == kind
    and node.label == label
    and node.children.size == children.size
  if not is_kept { found.push(place) }

  for index, child in children {
    child.find_mismatches(child_of(input, index), copy place + [index], edit found)
  }
}
