// A template is the original failure with wildcards in place of some of its parts, and gaps in
// some of its lists.

part template/printing, proofs/original, proofs/template

import ./blame { fewest_broken }
import ./bound { Bound }
import ./gap { Gap, item_kind }
import ./lining_up {
  Site, Terms, became_a_gap, can_leave_over, can_line_up, child_site, has_gap_at, has_gaps,
  is_all_changed, is_fit, is_in_a_list, is_part_of, item_at, kept_in, lines_up, next_lines_up,
  node_count, only_lacks, rest_lines_up, spot_after,
}
import ./meaning { breaks, child_at, differs_at, fills, is_same_node, is_unsuited, keeps, part_at }
import ./pattern { Matcher, Pattern, describes, pattern_of }
import ./rule { Demand, Rule }
import ./tree { Label, Place, Tree, child_of, format_node, is_within, on_one_line, overlap }
import ./wildcard { Wildcard }

// The nodes that have to stay as they are. It's open wherever a wildcard stands.
type Outline = open | fixed(Text, Label, List<Frozen<Outline>>)

// Whether an input has each node that an outline fixes.
spec fn follows(input: Tree, outline: Outline) -> Bool {
  :fixed(kind, label, children) = outline else return true
  input.kind == kind
    and input.label == label
    and input.children.size == children.size
    and every index in 0..children.size { follows(input.children[index], children[index]) }
}

fn outline_of(tree: Tree) -> Outline {
  claim every input: Tree { follows(input, result) == (input == tree) }
  claim is_closed(result, tree)

  :fixed(tree.kind, tree.label, tree.children.map(child => Frozen.of(outline_of(child))))
}

fn Outline.matches(self, input: Tree) -> Bool {
  claim result == follows(input, self)

  :fixed(kind, label, children) = self else return true
  if input.label != label or input.kind != kind { return false }
  if input.children.size != children.size { return false }
  for index, child in children {
    if not child.matches(input.children[index]) { return false }
  }

  true
}

// Adds each place where the input has another node than the outline, or has none.
fn Outline.find_mismatches(self, input: read Tree?, place: Place, edit found: List<Place>) {
  claim every target: Place {
    found.has(target) == ((old found).has(target) or strays_at(input, self, place, target))
  }

  :fixed(kind, label, children) = self else return
  is_kept = input is some(node)
    and node.kind == kind
    and node.label == label
    and node.children.size == children.size
  if not is_kept { found.push(place) }

  for index, child in children {
    child.find_mismatches(child_of(input, index), copy place + [index], edit found)
  }
}

fn Outline.opened(self, place: [Size]) -> Outline {
  claim every input: Tree {
    if follows(input, self) { follows(input, result) }
  }

  claim is_opened(result, self, place)

  [index, ..] = place else return :open
  :fixed(kind, label, children) = self else return :open
  var opened = copy children
  opened[index] = Frozen.of(children[index].opened(place[1..]))
  :fixed(kind, label, opened)
}

// With no gaps, there's only one way to line an input up, and an outline checks that quickly.
type Layout = rigid(Outline) | elastic(Pattern)

pub type Template {
  pub readonly original: Tree,
  // These are in reading order, which gives them their names.
  pub readonly wildcards: List<Wildcard>,
  // These are in reading order too, and no two are neighbors.
  pub readonly gaps: List<Gap> = [],
  layout: Layout,
}
  claim @gaps.is_empty() == (@layout is :rigid(_))
  claim if @layout is :rigid(outline) {
    follows(@original, outline) and outlines(outline, @original, [], places_of(@wildcards))
  }
  claim if @layout is :elastic(pattern) {
    describes(pattern, Site {
      terms: Terms { wildcards: @wildcards, gaps: @gaps },
      part: @original,
      place: [],
    })
  }
  claim every wildcard in @wildcards { fills(@original, wildcard) }
  claim every gap in @gaps { is_in_a_list(gap, @original) }

// Returns the template that only the original fits.
internal fn Template.exact(original: Tree) -> Template {
  claim every input: Tree { is_fit(input, result) == (input == original) }

  outline = outline_of(original)
  proof closed_outlines(outline, original, [])
  prove every input: Tree { keeps(input, original, [], []) == (input == original) } by {
    following_is_keeping(input, outline, original, [], [])
  }

  Template { original, wildcards: [], layout: :rigid(outline) }
}

// Returns this template with one more wildcard.
internal fn Template.widened(self, wildcard: Wildcard) -> Template {
  require wildcard.accepts(@original)

  // Otherwise one wildcard's name would hide another's in the printed template.
  require not wildcard.places.any(place => @overlaps(place))
  claim result.original == @original and is_permutation(result.wildcards, @wildcards + [wildcard])
  claim result.gaps.is_empty()
  claim if @wildcards.is_empty() { identical(result.wildcards, [wildcard]) }

  :rigid(current) = @layout else panic("wildcards are found before gaps")
  var outline = current
  spec open = places_of(@wildcards)
  for done, place in wildcard.places {
    // The outline is open at the earlier wildcards' places, and at those of this one so far.
    invariant outlines(outline, @original, [], open + wildcard.places[..done])

    spec before = outline
    outline = outline.opened(place)
    proof opening_adds_a_place(outline, before, @original, place, 0, open + wildcard.places[..done])
  }

  var wildcards = @wildcards + [wildcard]
  wildcards.sort_by(each => each.places[0][..])
  proof adding_adds_its_places(@wildcards, wildcard, wildcards)
  proof same_places_inside(outline, @original, [], open + wildcard.places, places_of(wildcards))
  Template { original: @original, wildcards, layout: :rigid(outline) }
}

// Returns this template with one more gap, which joins its neighbors and takes the place of any
// wildcards that it covers.
internal fn Template.with_gap(self, gap: Gap) -> Template {
  require @has_room_for(gap)
  claim result.original == @original
  claim every wildcard in result.wildcards {
    any earlier in @wildcards { identical(wildcard, earlier) }
  }

  claim every each in result.gaps { each == gap.joined(@gaps) or @gaps.has(each) }

  wildcards = @wildcards.filter(wildcard => not is_covered_by(gap, wildcard.places[0]))
  var gaps = @gaps.filter(other => not gap.touches(other)) + [gap.joined(@gaps)]
  gaps.sort_by(each => each.position())
  pattern = pattern_of(@original, [], wildcards, gaps)
  Template { original: @original, wildcards, gaps, layout: :elastic(pattern) }
}

fn is_covered_by(gap: Gap, place: [Size]) -> Bool {
  place.last() is some(index) and gap.covers(place[..place.size - 1], index)
}

// Whether a gap is in a list of its kind of items, outside the wildcards, and only covers wildcards
// that have no condition and no tie.
internal fn Template.has_room_for(self, gap: Gap) -> Bool {
  claim if result { is_in_a_list(gap, @original) }

  list = @original.at(gap.list) else return false
  for index in gap.start..gap.end {
    if not @is_free(copy gap.list + [index]) { return false }
  }

  item_kind(list) == gap.kind and gap.end <= list.children.size and not @is_open(gap.list)
}

// Whether an input is the original with a suitable value in place of each wildcard, and any items
// of the right kind in each gap.
pub fn Template.fits(self, input: Tree) -> Bool {
  claim result == is_fit(input, self)
  claim if input == @original { result }

  match @layout {
    :rigid(outline) => {
      proof following_is_keeping(input, outline, @original, [], @wildcards)
      outline.matches(input) and @wildcards.all(wildcard => wildcard.accepts(input))
    }
    :elastic(pattern) => {
      proof the_original_lines_up(@original, @wildcards, @gaps)
      @matcher(:every_rule).accepts(pattern, input)
    }
  }
}

// Whether an input fits with every wildcard replaced, and with items in every gap.
internal fn Template.fits_all_changed(self, input: Tree) -> Bool {
  claim result == is_all_changed(input, self)

  match @layout {
    :rigid(_) => @wildcards.all(wildcard => wildcard.is_replaced(input, @original)) and @fits(input)
    :elastic(pattern) => @matcher(:all_changed).accepts(pattern, input)
  }
}

fn Template.matcher(self, take demand: Demand) -> Matcher {
  Matcher { wildcards: @wildcards, gaps: @gaps, demand }
}

// Whether a wildcard or a gap stands at this place, or above it.
fn Template.is_open(self, place: [Size]) -> Bool {
  @wildcards.any(wildcard => wildcard.places.any(taken => is_within(place, taken)))
    or @gaps.any(gap => is_covered_by(gap, place.first_items(gap.list.size + 1)))
}

// Whether a wildcard stands at this place, above it or inside it.
internal fn Template.overlaps(self, place: [Size]) -> Bool {
  @wildcards.any(wildcard => wildcard.places.any(taken => overlap(taken, place)))
}

internal fn Template.has_gaps_in(self, list: [Size]) -> Bool { @gaps.any(gap => gap.list == list) }

// Whether a place has a wildcard with no condition and no tie.
internal fn Template.is_free(self, place: Place) -> Bool {
  @wildcards.any(
    wildcard => wildcard.condition is :anything and wildcard.places is [only] and only == place
  )
}

// Returns every rule that an input could break.
internal fn Template.rules(self) -> List<Rule> {
  var rules = List<Rule>()
  for place in @original.places() {
    if @is_open(place) { continue }
    rules.push(:exact(place))
    if not @has_gaps_in(place) { continue }
    for spot in 0..=@original.part(place).children.size {
      if not @gaps.any(gap => gap.opens(place, spot)) { rules.push(:no_gap(place, spot)) }
    }

    rules.push(:item_kind(place))
  }

  for index, wildcard in @wildcards {
    rules.push(:condition(index))
    if wildcard.places.size > 1 { rules.push(:equal(index)) }
  }

  rules
}

// Says why an input doesn't fit, going by a way of lining it up that breaks the fewest rules. A
// rule about a part is also broken if that part has gone.
pub fn Template.broken_rules(self, input: Tree) -> List<Rule> {
  claim if @gaps.is_empty() {
    every rule: Rule {
      result.has(rule) == breaks(input, @original, @wildcards, rule)
    }
  }

  :elastic(pattern) = @layout else return @broken_in_place(input)
  broken = Set.of(fewest_broken(pattern, @wildcards, input))
  @rules().filter(rule => broken.has(rule))
}

// Returns each rule that's all that keeps an input from fitting. With gaps there can be several,
// each for another way of lining the input up.
internal fn Template.sole_obstacles(self, input: Tree) -> List<Rule> {
  claim every rule in result { only_lacks(input, self, rule) }

  :elastic(pattern) = @layout else {
    broken = @broken_in_place(input)
    return if broken.size == 1 { broken } else { [] }
  }

  if @fits(input) { return [] }
  @rules().filter(rule => @matcher(:all_but(rule)).accepts(pattern, input))
}

// Whether `sole_obstacles` would list a rule.
internal fn Template.is_sole_obstacle(self, rule: Rule, input: Tree) -> Bool {
  :elastic(pattern) = @layout else return @broken_in_place(input) == [rule]
  not @fits(input) and @matcher(:all_but(rule)).accepts(pattern, input)
}

// Returns how far out a wildcard's bound would have to move for an input to fit, or none if no move
// would do. That bound has to be all that keeps the input from fitting.
internal fn Template.reach_needed(self, index: Size, bound: Bound, input: Tree) -> i128? {
  wildcard = @wildcards[index]
  :elastic(pattern) = @layout else {
    value = try input.at(wildcard.places[0])
    return if value.kind == wildcard.kind { bound.reach(value) } else { none }
  }

  outward = bound.outward(input.distinct_parts())
  var moved = copy @wildcards
  too_near = outward.partition_point(value => {
    moved[index].condition = bound.at(value)
    not Matcher { wildcards: moved, gaps: @gaps }.accepts(pattern, input)
  })

  bound.reach(try outward.get(too_near))
}

// Returns the rules that an input breaks, for a template with no gaps.
fn Template.broken_in_place(self, input: Tree) -> List<Rule> {
  claim every rule: Rule {
    result.has(rule) == breaks(input, @original, @wildcards, rule)
  }

  mismatches = @mismatches(input)
  var broken = mismatches.map(place => Rule.exact(place))
  for index, wildcard in @wildcards {
    invariant every rule: Rule {
      broken.has(rule)
        == (breaks(input, @original, @wildcards, rule) and match rule {
          :exact(_) => true
          :condition(at) | :equal(at) => at < index
          :no_gap(_, _) | :item_kind(_) => false
        })
    }

    is_suited = wildcard.places.all(place => {
      wildcard.is_suited_by(input.at(place), lies_in_any(place, mismatches))
    })

    prove is_suited != is_unsuited(input, @original, @wildcards, wildcard)
    if not is_suited { broken.push(:condition(index)) }
    if wildcard.is_untied(input) { broken.push(:equal(index)) }
  }

  broken
}

fn lies_in_any(place: Place, outers: [Place]) -> Bool {
  claim result == any depth in 0..=place.size { outers.has(place[..depth]) }

  outers.any(outer => is_within(place, outer))
}

// Returns the outermost places where an input has changed a node that has to stay.
fn Template.mismatches(self, input: Tree) -> List<Place> {
  claim every place: Place {
    result.has(place) == differs_at(input, @original, [], place, @wildcards)
  }

  :rigid(outline) = @layout else panic("a list with gaps has no one place for each item")
  prove every place: Place {
    strays_at(input, outline, [], place) == differs_at(input, @original, [], place, @wildcards)
  } by {
    straying_is_differing(input, outline, @original, [], place, @wildcards)
  }

  var found = List<Place>()
  outline.find_mismatches(input, [], edit found)
  found
}
