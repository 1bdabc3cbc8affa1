// The form in which a caller gives us a value, and the paths that lead to its parts.

import ./lining_up { is_part_of }
import ./meaning { child_at, part_at }

// What a node holds, apart from its children.
pub type Label = tag(Text) | number(Int) | text(Text) | list

// A node's kind, such as "expression", says what may stand in its place. The children are frozen so
// that the many trials of one search can share the parts that they leave alone.
pub data Tree { kind: Text, label: Label, children: List<Frozen<Tree>> = [] }

// The child to take at each level, on the way from the root to a part. The root's place is empty.
pub type Place = List<Size>

// A record, an operator or a case of a variant, which the tag names.
pub fn Tree.node(kind: Str, tag: Str, children: [Tree] = []) -> Tree {
  Tree { kind, label: :tag(tag), children: children.map(child => Frozen.of(child)) }
}

pub fn Tree.list(kind: Str, items: [Tree]) -> Tree {
  Tree { kind, label: :list, children: items.map(item => Frozen.of(item)) }
}

pub fn Tree.number(kind: Str, number: Int) -> Tree { Tree { kind, label: :number(number) } }

pub fn Tree.string(kind: Str, text: Str) -> Tree { Tree { kind, label: :text(text) } }

pub fn Tree.as_number(self) -> Int? {
  if @label is :number(number) { number } else { none }
}

// Returns the part at a place, or none if this tree has no such place.
pub fn Tree.at(self, place: [Size]) -> read Tree? {
  claim result == part_at(self, place)

  [index, ..] = place else return self
  (try @children.get(index)).at(place[1..])
}

// Returns the part at a place that's known to exist.
internal fn Tree.part(self, place: [Size]) -> read Tree {
  @at(place) else panic("a place comes from the tree that it's used on")
}

internal fn child_of(parent: read Tree?, index: Size) -> read Tree? {
  claim result == child_at(parent, index)

  (try (try parent).children.get(index)).value
}

internal fn Tree.node_count(self) -> Int { 1 + @children.sum(child => child.node_count()) }

// The number of items in a list or of characters in a text. Other nodes have no length.
internal fn Tree.length(self) -> Int? {
  match @label {
    :list => @children.size
    :text(text) => text.char_count()
    :tag(_) | :number(_) => none
  }
}

// Returns this tree with another part at a place, which has to exist.
internal fn Tree.replaced(take self, place: [Size], part: Tree) -> Tree {
  var tree = take self
  tree.put(place, part)
  tree
}

// Only the nodes on the way to the place are copied, and only if another tree shares them.
fn Tree.put(edit self, place: [Size], part: Tree) {
  if place.is_empty() {
    self = copy part
  } else {
    @children[place[0]].edit_value(child => child.put(place[1..], part))
  }
}

// Puts other items in place of those from `start` up to `end`, in the list at a place.
internal fn Tree.splice(edit self, list: [Size], start: Size, end: Size, items: [Tree]) {
  if list.is_empty() {
    @children.replace_range(start, end, items.map(item => Frozen.of(item)))
  } else {
    @children[list[0]].edit_value(child => child.splice(list[1..], start, end, items))
  }
}

// Returns every place in this tree, in reading order, with each part before its children.
internal fn Tree.places(self) -> List<Place> {
  var places: List<Place> = [[]]
  for index, child in @children {
    for below in child.places() { places.push([index] + below) }
  }

  places
}

// Returns each different part of this tree, including the whole, in reading order.
internal fn Tree.distinct_parts(self) -> List<Tree> {
  claim every value: Tree { result.has(value) == is_part_of(value, self) }

  var parts = Set<Tree>()
  @add_parts(edit parts)
  parts.keys()
}

fn Tree.add_parts(self, edit parts: Set<Tree>) {
  claim every value: Tree {
    parts.has(value) == ((old parts).has(value) or is_part_of(value, self))
  }

  parts.add(self)
  for child in @children { child.add_parts(edit parts) }
}

// Whether a place is the outer one, or lies inside it.
internal fn is_within(place: [Size], outer: [Size]) -> Bool {
  place.size >= outer.size and place[..outer.size] == outer
}

internal fn overlap(a: [Size], b: [Size]) -> Bool { is_within(a, b) or is_within(b, a) }

Tree is Shown {
  fn text(self) -> Text { format_node(@label, @children.map(child => "{child}")) }
}

// Writes a node, given the text of each child, as in `div(1, 0)` or `[1, "a"]`.
internal fn format_node(label: Label, children: [Text]) -> Text {
  inner = children.join(", ")
  head = match label {
    :list => return "[{inner}]"
    :tag("") if not children.is_empty() => ""  // This is how a tuple is written.
    :tag(tag) => if could_be_misread(tag) { quoted(tag, '\'') } else { tag }
    :number(number) => "{number}"
    :text(text) => quoted(text, '"')
  }

  if children.is_empty() { head } else { "{head}({inner})" }
}

// Whether a bare tag could be taken for a wildcard, a gap, a number, a text, other nodes or
// nothing.
fn could_be_misread(tag: Str) -> Bool {
  tag.bytes.first() is none | some('"' | '\'')
    or tag == "..."
    or tag.to_int() is not none
    or tag.words().any(word => word.starts_with("?"))
    or tag.char_list().any(char => {
      char is '(' | ')' | '[' | ']' | ',' | '\n' or char.is_unsafe_to_print()
    })
}

// Returns a caller's words as they are, or quoted if they could break a line or garble it.
internal fn on_one_line(words: Str) -> Text {
  if words.char_list().any(char => char.is_unsafe_to_print()) { quoted(words, '"') } else { words }
}

fn quoted(text: Str, quote: Char) -> Text {
  var output = ""
  for char in text.chars {
    match char {
      _ if char == quote or char == '\\' => output.add("\\{char}")
      '\n' => output.add("\\n")
      _ if char.is_unsafe_to_print() => output.add("\\u\{{Int(char).hex(1)}}")
      else => output.push_char(char)
    }
  }

  "{quote}{output}{quote}"
}
