// What a template with gaps means, for the claims to use. Like meaning.stet, none of this is built,
// and it calls none of the code that it's used to judge.

import ./gap { Gap }
import ./meaning { breaks, is_instance, part_at, replaces, suits }
import ./rule { Demand, Rule }
import ./template { Template }
import ./tree { Tree }
import ./wildcard { Wildcard }

// Whether an input fits a template.
internal spec fn is_fit(input: Tree, template: Template) -> Bool {
  if template.gaps.is_empty() {
    return is_instance(input, template.original, template.wildcards)
  }

  can_line_up(input, template.original, terms_of(template), :every_rule)
}

// Whether an input fits with every wildcard replaced, and with items in every gap.
internal spec fn is_all_changed(input: Tree, template: Template) -> Bool {
  if not template.gaps.is_empty() {
    return can_line_up(input, template.original, terms_of(template), :all_changed)
  }

  is_instance(input, template.original, template.wildcards)
    and every wildcard in template.wildcards { replaces(input, template.original, wildcard) }
}

// Whether an input doesn't fit, and would fit if this rule alone were dropped.
internal spec fn only_lacks(input: Tree, template: Template, rule: Rule) -> Bool {
  if template.gaps.is_empty() {
    return every other: Rule {
      breaks(input, template.original, template.wildcards, other) == (other == rule)
    }
  }

  not is_fit(input, template)
    and can_line_up(input, template.original, terms_of(template), :all_but(rule))
}

// Whether a gap is in one of the original's lists, which has items, all of the gap's kind.
internal spec fn is_in_a_list(gap: Gap, original: Tree) -> Bool {
  part_at(original, gap.list) is some(list)
    and list.label is :list
    and list.children.size > 0
    and every item in list.children { item.kind == gap.kind }
}

spec fn terms_of(template: Template) -> Terms {
  Terms { wildcards: template.wildcards, gaps: template.gaps }
}

internal spec data Terms { wildcards: List<Wildcard>, gaps: List<Gap> }

// One part of the original, in a template.
internal spec data Site { terms: Terms, part: Tree, place: List<Size> }

// Whether some one way of lining an input up meets a demand.
internal spec fn can_line_up(input: Tree, original: Tree, terms: Terms, demand: Demand) -> Bool {
  opaque

  any values: List<Tree?> {
    settles_ties(values, input, terms, demand)
      and lines_up(input, Site { terms, part: original, place: [] }, demand, values, false)
  }
}

// Whether each tie that has to be met has one of the input's parts as its value. The other
// wildcards have none.
internal spec fn settles_ties(values: [Tree?], input: Tree, terms: Terms, demand: Demand) -> Bool {
  values.size == terms.wildcards.size and every index in 0..values.size {
    settles(values[index], input, needs_one_value(terms, demand, index))
  }
}

internal spec fn settles(value: Tree?, input: Tree, is_needed: Bool) -> Bool {
  if value is some(tied) { is_needed and is_part_of(tied, input) } else { not is_needed }
}

internal spec fn needs_one_value(terms: Terms, demand: Demand, index: Int) -> Bool {
  0 <= index < terms.wildcards.size
    and terms.wildcards[index].places.size > 1
    and not (demand is :all_but(:equal(dropped)) and dropped == index)
}

internal spec fn is_part_of(value: Tree, tree: Tree) -> Bool {
  value == tree or any index in 0..tree.children.size { is_part_of(value, tree.children[index]) }
}

// Whether a value, or the lack of one, can stand at a site. `is_excused` says that a node above it
// has changed, so that a wildcard with no condition asks for nothing.
internal spec fn lines_up(
  value: Tree?,
  site: Site,
  demand: Demand,
  values: [Tree?],
  is_excused: Bool,
) -> Bool {
  decreases (node_count(site.part), kept_in(site).size + 1, 0)

  if wildcard_at(site) is some(index) {
    return stands_in(value, index, site, demand, values, is_excused)
  }

  is_kept = keeps_node(value, site)
  if not is_kept and not (demand is :all_but(:exact(place)) and place == site.place) {
    return false
  }

  if has_gaps(site) and value is some(list) {
    if list.children.size < kept_in(site).size {
      return too_few_line_up(list, 0, site, 0, demand, values)
    }

    return rest_lines_up(list, 0, site, 0, demand, values, is_excused or not is_kept)
  }

  every index in 0..kept_in(site).size {
    lines_up(
      item_at(value, index),
      child_site(site, index),
      demand,
      values,
      is_excused or not is_kept,
    )
  }
}

// Whether a list's items from `from` on line up with what's left after `done` of a site's children.
// Some of them may be left over at the spot there, and then comes the next child.
internal spec fn rest_lines_up(
  list: Tree,
  from: Int,
  site: Site,
  done: Int,
  demand: Demand,
  values: [Tree?],
  is_excused: Bool,
) -> Bool {
  decreases (node_count(site.part), kept_in(site).size - done, 1)

  any at in from..=list.children.size {
    can_leave_over(list, from, at, site, done, demand)
      and next_lines_up(list, at, site, done, demand, values, is_excused)
  }
}

// The same, with nothing left over before the next child, or before the end.
internal spec fn next_lines_up(
  list: Tree,
  at: Int,
  site: Site,
  done: Int,
  demand: Demand,
  values: [Tree?],
  is_excused: Bool,
) -> Bool {
  decreases (node_count(site.part), kept_in(site).size - done, 0)

  if not 0 <= done < kept_in(site).size { return at == list.children.size }
  at < list.children.size
    and lines_up(item_at(list, at), child_site(site, done), demand, values, is_excused)
    and rest_lines_up(list, at + 1, site, done + 1, demand, values, is_excused)
}

// In a list that's too short, no item is left over, and any of the children may have gone.
internal spec fn too_few_line_up(
  list: Tree,
  at: Int,
  site: Site,
  done: Int,
  demand: Demand,
  values: [Tree?],
) -> Bool {
  decreases (node_count(site.part), kept_in(site).size - done, 0)

  if not 0 <= done < kept_in(site).size { return at == list.children.size }
  (lines_up(none, child_site(site, done), demand, values, true)
      and too_few_line_up(list, at, site, done + 1, demand, values))
    or (at < list.children.size
      and lines_up(item_at(list, at), child_site(site, done), demand, values, true)
      and too_few_line_up(list, at + 1, site, done + 1, demand, values))
}

// Whether a value can stand in one of a wildcard's places.
internal spec fn stands_in(
  value: Tree?,
  index: Int,
  site: Site,
  demand: Demand,
  values: [Tree?],
  is_excused: Bool,
) -> Bool {
  wildcard = site.terms.wildcards.get(index) else return false
  if values.get(index) is some(some(tied)) and value != tied { return false }
  if demand is :all_changed and value == site.part { return false }
  (value is some(tree) and suits(tree, wildcard))
    or (is_excused and wildcard.condition is :anything)
    or (demand is :all_but(:condition(dropped)) and dropped == index)
}

// Whether a value meets a node's own rule. With gaps, that only asks for enough items.
internal spec fn keeps_node(value: Tree?, site: Site) -> Bool {
  node = value else return false
  spare = node.children.size - kept_in(site).size
  node.kind == site.part.kind
    and node.label == site.part.label
    and if has_gaps(site) { spare >= 0 } else { spare == 0 }
}

// Whether a run of a list's items may come after `done` of a site's children.
internal spec fn can_leave_over(
  list: Tree,
  from: Int,
  to: Int,
  site: Site,
  done: Int,
  demand: Demand,
) -> Bool {
  if from == to and demand is :all_changed and has_gap_at(site, spot_after(site, done)) {
    return false
  }

  every at in from..to {
    item_at(list, at) is some(item) and can_add(item, site, spot_after(site, done), demand)
  }
}

internal spec fn can_add(item: Tree, site: Site, index: Int, demand: Demand) -> Bool {
  has_room = has_gap_at(site, index)
    or (demand is :all_but(:no_gap(place, dropped)) and place == site.place and dropped == index)
  has_kind = (site.part.children.size > 0 and item.kind == site.part.children[0].kind)
    or (demand is :all_but(:item_kind(place)) and place == site.place)
  has_room and has_kind
}

internal spec fn wildcard_at(site: Site) -> Int? {
  site.terms.wildcards.find_where(wildcard => wildcard.places.has(site.place))
}

internal spec fn has_gaps(site: Site) -> Bool {
  any gap in site.terms.gaps { gap.list == site.place }
}

internal spec fn has_gap_at(site: Site, index: Int) -> Bool {
  any gap in site.terms.gaps { gap.list == site.place and gap.start <= index <= gap.end }
}

internal spec fn became_a_gap(site: Site, index: Int) -> Bool {
  any gap in site.terms.gaps { gap.list == site.place and gap.start <= index < gap.end }
}

// The indexes of a site's children, less those that became gaps.
internal spec fn kept_in(site: Site) -> [Int] {
  claim every index in result { 0 <= index < site.part.children.size }

  range_list(0, site.part.children.size).filter(index => not became_a_gap(site, index))
}

// The spot after `done` of those children, by the original's count.
internal spec fn spot_after(site: Site, done: Int) -> Int {
  kept_in(site).get(done) else site.part.children.size
}

// The site that comes after `done` of those children.
internal spec fn child_site(site: Site, done: Int) -> Site {
  claim if 0 <= done < kept_in(site).size { node_count(result.part) < node_count(site.part) }

  index = kept_in(site).get(done) else return site
  Site { terms: site.terms, part: site.part.children[index], place: site.place + [Size(index)] }
}

internal spec fn item_at(value: Tree?, index: Int) -> Tree? {
  if value is some(tree) and 0 <= index < tree.children.size { tree.children[index] } else { none }
}

internal spec fn node_count(tree: Tree) -> Int {
  claim result >= 1

  1 + tree.children.sum(each => node_count(each))
}

// Whether a value is a part of the original with a run of items added in a gap, and no other
// change. The path leads from that part to the gap's list.
internal spec fn only_adds_to(value: Tree, part: Tree, path: [Size], gap: Gap) -> Bool {
  added = value.children.size - part.children.size
  if value.kind != part.kind or value.label != part.label { return false }
  if path.is_empty() {
    return added > 0 and any at in 0..=part.children.size {
      gap.start <= at <= gap.end
        and value.children[..at] + value.children[at + added..] == part.children
        and every item in value.children[at..at + added] { item.kind == gap.kind }
    }
  }

  added == 0 and path[0] < part.children.size and every index in 0..part.children.size {
    if index == path[0] {
      only_adds_to(value.children[index], part.children[index], path[1..], gap)
    } else {
      value.children[index] == part.children[index]
    }
  }
}
