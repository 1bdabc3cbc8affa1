// The trees, generators and outcomes that the tests share.
import random
import ./evidence { Outcome }
import ./gap { Gap }
import ./template { Template }
import ./tree { Place, Tree }

pub fn int(number: Int) -> Tree { Tree.number("int", number) }

// A word that's made of this many a's.
pub fn word(size: Size) -> Tree { Tree.string("word", "a".repeat(size)) }

pub fn pair(left: Tree, right: Tree) -> Tree { Tree.node("pair", "pair", [left, right]) }

// A row of numbers. No test has a generator of rows, so only the numbers can be replaced.
pub fn row(numbers: [Int]) -> Tree { Tree.list("row", numbers.map(int)) }

pub fn number_in(tree: Tree) -> Int { tree.as_number() else panic("not a number") }

pub fn numbers_in(tree: Tree) -> List<Int> { tree.children.map(number_in) }

pub fn small_ints(kind: Str, edit rng: random.Rng) -> Tree? {
  if kind == "int" { int(rng.between(-20, 20)) } else { none }
}

pub fn hundreds(kind: Str, edit rng: random.Rng) -> Tree? {
  if kind == "int" { int(rng.between(-100, 100)) } else { none }
}

pub fn fails_if(is_bad: Bool) -> Outcome {
  if is_bad { :failed("boom") } else { :passed }
}

// A gap for ints, in place of a list's items from `start` up to `end`.
pub fn int_gap(start: Size, end: Size, list: Place = []) -> Gap {
  Gap { kind: "int", list, start, end }
}

// Returns a template with a gap for ints at each of these spots in a list.
pub fn with_gaps_at(take template: Template, spots: [Size], list: Place = []) -> Template {
  var wider = template
  for spot in spots { wider = wider.with_gap(int_gap(spot, spot, list)) }
  wider
}
