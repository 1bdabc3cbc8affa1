import ./samples { int, pair, row }

test "a place leads to a part, if the tree has it" {
  tree = pair(int(1), row([2, 3]))
  expect tree.at([]) == tree and tree.at([1, 0]) == int(2)
  expect tree.at([2]) is none and tree.at([0, 0]) is none
  expect tree.places() == [[], [0], [1], [1, 0], [1, 1]]
}

test "replacing a part leaves the parts beside it alone" (tree: Tree, part: Tree) {
  for place in tree.places() {
    changed = tree.replaced(place, part)
    expect changed.at(place) == part
    for other in tree.places() {
      if not overlap(place, other) { expect changed.at(other) == tree.at(other) }
    }
  }
}

test overlap {
  [], [3]        => true
  [1, 2], [1]    => true
  [1, 2], [1, 2] => true
  [1, 2], [1, 3] => false
  [0], [1, 0]    => false
}

test "a tree is written like a call, and its text can't break the line" {
  expect "{pair(Tree.node("flag", "on"), row([-1, 2]))}" == "pair(on, [-1, 2])"
  expect "{row([])}" == "[]"
  text = Tree.string("word", "é\"\\\n\u{1b}")
  expect "{text}" == `"é\"\\\n\u{1b}"`
}

fn written_tag(tag: Str) -> Text { "{Tree.node("token", tag)}" }

test written_tag {
  "<="    => "<="
  "null?" => "null?"
  "x'"    => "x'"
  "1.5"   => "1.5"
  ".."    => ".."
  "..."   => "'...'"
  "-1"    => "'-1'"
  ""      => "''"
  ","     => "','"
  "'a'"   => `'\'a\''`
  "a\nb"  => `'a\nb'`
}

test "a node with an empty tag is written as a tuple" {
  expect "{Tree.node("tuple", "", [int(1), int(2)])}" == "(1, 2)"
}

test "no tree can break the line" (tree: Tree) {
  expect not "{tree}".char_list().any(char => char == '\n' or char.is_unsafe_to_print())
}
