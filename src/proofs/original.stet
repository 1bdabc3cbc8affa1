// Shows that the original lines up with any template of its own. Each item stays where it is, and
// those that became gaps are left over.

part of template

proof fn the_original_lines_up(original: Tree, wildcards: [Wildcard], gaps: [Gap]) {
  spec terms = Terms { wildcards, gaps }

  require wildcards.size <= 1 << 48 and are_terms_for(terms, original)

  claim can_line_up(original, original, terms, :every_rule)

  prove every wildcard in wildcards {
    part_at(original, wildcard.places[0]) is some(part) and is_part_of(part, original)
  } by {
    places_lead_to_parts(original, wildcard.places[0])
  }

  a_part_lines_up(original, Site { terms, part: original, place: [] })
}

spec fn are_terms_for(terms: Terms, original: Tree) -> Bool {
  (every wildcard in terms.wildcards { fills(original, wildcard) })
    and every gap in terms.gaps { is_in_a_list(gap, original) }
}

spec fn own_values(original: Tree, terms: Terms) -> [Tree?] {
  terms.wildcards.map(wildcard => if wildcard.places.size > 1 {
    part_at(original, wildcard.places[0])
  } else {
    none
  })
}

proof fn places_lead_to_parts(tree: Tree, place: [Size]) {
  claim if part_at(tree, place) is some(part) { is_part_of(part, tree) }

  if place.size > 0 and place[0] < tree.children.size {
    places_lead_to_parts(tree.children[place[0]], place[1..])
  }
}

proof fn one_step_down(tree: Tree, place: [Size], index: Size) {
  claim part_at(tree, place + [index]) == item_at(part_at(tree, place), index)

  if place.size > 0 and place[0] < tree.children.size {
    one_step_down(tree.children[place[0]], place[1..], index)
  }
}

proof fn a_part_lines_up(original: Tree, site: Site) {
  require are_terms_for(site.terms, original) and part_at(original, site.place) == site.part
  claim lines_up(site.part, site, :every_rule, own_values(original, site.terms), false)
  decreases (node_count(site.part), kept_in(site).size + 1)

  if has_gaps(site) {
    nothing_kept_between(site, kept_in(site).size)
    the_rest_lines_up(original, site, 0)
  } else {
    prove kept_in(site) == range_list(0, site.part.children.size)
    prove every index in 0..kept_in(site).size {
      lines_up(
        item_at(site.part, index),
        child_site(site, index),
        :every_rule,
        own_values(original, site.terms),
        false,
      )
    } by {
      one_step_down(original, site.place, index)
      a_part_lines_up(original, child_site(site, index))
    }
  }
}

// The index that follows the first `done` of the children that a site has kept.
spec fn index_after(site: Site, done: Int) -> Int {
  if kept_in(site).get(done - 1) is some(index) { index + 1 } else { 0 }
}

proof fn the_rest_lines_up(original: Tree, site: Site, done: Int) {
  spec values = own_values(original, site.terms)

  require are_terms_for(site.terms, original) and part_at(original, site.place) == site.part
  require 0 <= done <= kept_in(site).size

  claim rest_lines_up(site.part, index_after(site, done), site, done, :every_rule, values, false)

  decreases (node_count(site.part), kept_in(site).size - done)

  spot = spot_after(site, done)
  nothing_kept_between(site, done)
  if done < kept_in(site).size {
    one_step_down(original, site.place, spot)
    a_part_lines_up(original, child_site(site, done))
    the_rest_lines_up(original, site, done + 1)
  }

  prove if index_after(site, done) < spot {
    became_a_gap(site, spot - 1) and has_gap_at(site, spot)
  }

  prove can_leave_over(site.part, index_after(site, done), spot, site, done, :every_rule)
  prove next_lines_up(site.part, spot, site, done, :every_rule, values, false)
}

proof fn nothing_kept_between(site: Site, done: Int) {
  require 0 <= done <= kept_in(site).size
  claim index_after(site, done) <= spot_after(site, done)
  claim every index in index_after(site, done)..spot_after(site, done) { became_a_gap(site, index) }

  kept = kept_in(site)

  // Each child was either kept or became a gap, and none that was kept lies in between.
  prove every index in 0..site.part.children.size { became_a_gap(site, index) or kept.has(index) }
}
