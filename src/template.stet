// A template is the original failure with wildcards in place of some of its parts, and gaps in
// some of its lists.

part template/layout, template/printing, proofs/original

import ./blame { fewest_broken }
import ./bound { Bound }
import ./gap { Gap, item_kind }
import ./lining_up {
  Site, Terms, became_a_gap, can_leave_over, can_line_up, child_site, has_gap_at, has_gaps,
  is_all_changed, is_fit, is_in_a_list, is_part_of, item_at, kept_in, lines_up, next_lines_up,
  node_count, only_lacks, rest_lines_up, spot_after,
}
import ./meaning { breaks, fills, keeps, part_at }
import ./outline {
  Outline, adding_adds_its_places, closed_outlines, following_is_keeping, follows,
  opening_adds_a_place, outline_of, outlines, places_of, same_places_inside,
}
import ./pattern { Matcher, Pattern, describes, pattern_of }
import ./rule { Demand, Rule }
import ./tree { Place, Tree, format_node, is_within, on_one_line, overlap }
import ./wildcard { Wildcard }

pub type Template {
  pub readonly original: Tree,
  // These are in reading order, which gives them their names.
  pub readonly wildcards: List<Wildcard>,
  // These are in reading order too, and no two are neighbors.
  pub readonly gaps: List<Gap> = [],
  layout: Layout,
}
  claim @gaps.is_empty() == (@layout is :rigid(_))
  claim if @layout is :rigid(outline) {
    follows(@original, outline) and outlines(outline, @original, [], places_of(@wildcards))
  }
  claim if @layout is :elastic(pattern) {
    describes(pattern, Site {
      terms: Terms { wildcards: @wildcards, gaps: @gaps },
      part: @original,
      place: [],
    })
  }
  claim every wildcard in @wildcards { fills(@original, wildcard) }
  claim every gap in @gaps { is_in_a_list(gap, @original) }

// Returns the template that only the original fits.
internal fn Template.exact(original: Tree) -> Template {
  claim every input: Tree { is_fit(input, result) == (input == original) }

  outline = outline_of(original)
  proof closed_outlines(outline, original, [])
  prove every input: Tree { keeps(input, original, [], []) == (input == original) } by {
    following_is_keeping(input, outline, original, [], [])
  }

  Template { original, wildcards: [], layout: :rigid(outline) }
}

// Returns this template with one more wildcard.
internal fn Template.widened(self, wildcard: Wildcard) -> Template {
  // Wildcards are found before gaps.
  require @gaps.is_empty()
  require wildcard.accepts(@original)

  // Otherwise one wildcard's name would hide another's in the printed template.
  require not wildcard.places.any(place => @overlaps(place))
  claim result.original == @original and is_permutation(result.wildcards, @wildcards + [wildcard])
  claim result.gaps.is_empty()
  claim if @wildcards.is_empty() { identical(result.wildcards, [wildcard]) }

  :rigid(current) = @layout else never
  var outline = current
  spec open = places_of(@wildcards)
  for done, place in wildcard.places {
    // The outline is open at the earlier wildcards' places, and at those of this one so far.
    invariant outlines(outline, @original, [], open + wildcard.places[..done])

    spec before = outline
    outline = outline.opened(place)
    proof opening_adds_a_place(outline, before, @original, place, 0, open + wildcard.places[..done])
  }

  var wildcards = @wildcards + [wildcard]
  wildcards.sort_by(each => each.places[0][..])
  proof adding_adds_its_places(@wildcards, wildcard, wildcards)
  proof same_places_inside(outline, @original, [], open + wildcard.places, places_of(wildcards))
  Template { original: @original, wildcards, layout: :rigid(outline) }
}

// Returns this template with one more gap, which joins its neighbors and takes the place of any
// wildcards that it covers.
internal fn Template.with_gap(self, gap: Gap) -> Template {
  require @has_room_for(gap)
  claim result.original == @original
  claim every wildcard in result.wildcards {
    any earlier in @wildcards { identical(wildcard, earlier) }
  }

  claim every each in result.gaps { each == gap.joined(@gaps) or @gaps.has(each) }

  wildcards = @wildcards.filter(wildcard => not is_covered_by(gap, wildcard.places[0]))
  var gaps = @gaps.filter(other => not gap.touches(other)) + [gap.joined(@gaps)]
  gaps.sort_by(each => each.position())
  pattern = pattern_of(@original, [], wildcards, gaps)
  Template { original: @original, wildcards, gaps, layout: :elastic(pattern) }
}

fn is_covered_by(gap: Gap, place: [Size]) -> Bool {
  place.last() is some(index) and gap.covers(place[..place.size - 1], index)
}

// Whether a gap is in a list of its kind of items, outside the wildcards, and only covers wildcards
// that have no condition and no tie.
internal fn Template.has_room_for(self, gap: Gap) -> Bool {
  claim if result { is_in_a_list(gap, @original) }

  list = @original.at(gap.list) else return false
  for index in gap.start..gap.end {
    if not @is_free(copy gap.list + [index]) { return false }
  }

  item_kind(list) == gap.kind and gap.end <= list.children.size and not @is_open(gap.list)
}

// Whether an input is the original with a suitable value in place of each wildcard, and any items
// of the right kind in each gap.
pub fn Template.fits(self, input: Tree) -> Bool {
  claim result == is_fit(input, self)
  claim if input == @original { result }

  @meets(:every_rule, input)
}

// Whether an input fits with every wildcard replaced, and with items in every gap.
internal fn Template.fits_all_changed(self, input: Tree) -> Bool {
  claim result == is_all_changed(input, self)

  @meets(:all_changed, input)
}

// Whether a wildcard or a gap stands at this place, or above it.
fn Template.is_open(self, place: [Size]) -> Bool {
  @wildcards.any(wildcard => wildcard.places.any(taken => is_within(place, taken)))
    or @gaps.any(gap => is_covered_by(gap, place.first_items(gap.list.size + 1)))
}

// Whether a wildcard stands at this place, above it or inside it.
internal fn Template.overlaps(self, place: [Size]) -> Bool {
  @wildcards.any(wildcard => wildcard.places.any(taken => overlap(taken, place)))
}

internal fn Template.has_gaps_in(self, list: [Size]) -> Bool { @gaps.any(gap => gap.list == list) }

// Whether a place has a wildcard with no condition and no tie.
internal fn Template.is_free(self, place: Place) -> Bool {
  @wildcards.any(
    wildcard => wildcard.condition is :anything and wildcard.places is [only] and only == place
  )
}

// Returns every rule that an input could break.
internal fn Template.rules(self) -> List<Rule> {
  var rules = List<Rule>()
  for place in @original.places() {
    if @is_open(place) { continue }
    rules.push(:exact(place))
    if not @has_gaps_in(place) { continue }
    for spot in 0..=@original.part(place).children.size {
      if not @gaps.any(gap => gap.opens(place, spot)) { rules.push(:no_gap(place, spot)) }
    }

    rules.push(:item_kind(place))
  }

  for index, wildcard in @wildcards {
    rules.push(:condition(index))
    if wildcard.places.size > 1 { rules.push(:equal(index)) }
  }

  rules
}

// Returns each rule that's all that keeps an input from fitting. With gaps there can be several,
// each for another way of lining the input up.
internal fn Template.sole_obstacles(self, input: Tree) -> List<Rule> {
  claim every rule in result { only_lacks(input, self, rule) }

  if @gaps.is_empty() {
    broken = @broken_rules(input)
    return if broken.size == 1 { broken } else { [] }
  }

  if @fits(input) { return [] }
  @rules().filter(rule => @meets(:all_but(rule), input))
}

// Whether `sole_obstacles` would list a rule.
internal fn Template.is_sole_obstacle(self, rule: Rule, input: Tree) -> Bool {
  not @fits(input) and @meets(:all_but(rule), input)
}
