// Writes a template and its rules out for a person to read.

part of template

Template is Shown {
  fn text(self) -> Text {
    var meanings = List<Text>()
    for index, wildcard in @wildcards { meanings.push("{wildcard_name(index)} is {wildcard}") }

    if meanings.is_empty() { @shape() } else { "{@shape()} where {meanings.join(", ")}" }
  }
}

// Writes the template with a name for each wildcard, as in `div(?a, ?a)` or `[..., ?a]`.
pub fn Template.shape(self) -> Text {
  var names = Map<Place, Text>()
  for index, wildcard in @wildcards {
    for place in wildcard.places { names[place] = wildcard_name(index) }
  }

  @format_part(@original, [], names)
}

fn Template.format_part(self, part: Tree, place: Place, names: Map<Place, Text>) -> Text {
  if names.get(place) is some(name) { return name }
  var children = List<Text>()
  for index in 0..=part.children.size {
    if @gaps.any(gap => gap.start == index and gap.list == place) { children.push("...") }
    if part.children.get(index) is some(child) and not @gaps.any(gap => gap.covers(place, index)) {
      children.push(@format_part(child, copy place + [index], names))
    }
  }

  format_node(part.label, children)
}

// The names run from ?a to ?z, and then from ?a2.
fn wildcard_name(index: Size) -> Text {
  letter = Char(u8('a' + index % 26))
  if index < 26 { "?{letter}" } else { "?{letter}{index / 26 + 1}" }
}

// Two wildcards with one name would read as equal.
pub proof fn wildcard_names_differ(a: Size, b: Size) {
  require a != b
  claim wildcard_name(a) != wildcard_name(b)
}

// Puts one of this template's rules in words, as in "?a must be negative".
pub fn Template.describe(self, rule: Rule) -> Text {
  match rule {
    :condition(index) => match @wildcards[index].condition {
      :anything =>
        "{wildcard_name(index)} must be of the kind {on_one_line(@wildcards[index].kind)}"
      condition => "{wildcard_name(index)} must be {condition}"
    }
    :equal(index) => "each {wildcard_name(index)} must be the same"
    :exact(place) => "{part_name(place)} must be {@describe_node(place)}"
    :no_gap(list, 0) => "nothing may come before the part at {list + [0]}"
    :no_gap(list, spot) if spot == @original.part(list).children.size =>
      "nothing may come after the part at {list + [spot - 1]}"
    :no_gap(list, spot) =>
      "nothing may come between the parts at {list + [spot - 1]} and {list + [spot]}"
    :item_kind(list) => {
      kind = on_one_line(@original.part(list + [0]).kind)
      "each item added to {part_name(list)} must be of the kind {kind}"
    }
  }
}

fn part_name(place: Place) -> Text {
  if place.is_empty() { "the root" } else { "the part at {place}" }
}

fn Template.describe_node(self, place: Place) -> Text {
  part = @original.part(place)
  if not @has_gaps_in(place) { return format_node(part.label, part.children.map(_ => "_")) }
  covered = @gaps.filter(gap => gap.list == place).sum(gap => gap.end - gap.start)
  "a list of {part.children.size - covered} or more"
}
