// The trees, generators and outcomes that the tests share.
import random
import ./evidence { Outcome }
import ./gap { Gap }
import ./template { Template }
import ./tree { Place, Tree }

pub fn int(number: Int) -> Tree { Tree.number("int", number) }

// A word that's made of this many a's.
pub fn word(size: Size) -> Tree { Tree.string("word", "a".repeat(size)) }

pub fn pair(left: Tree, right: Tree) -> Tree { Tree.node("pair", "pair", [left, right]) }

pub fn row(numbers: [Int]) -> Tree { Tree.list("row", numbers.map(int)) }

pub fn number_in(tree: Tree) -> Int { tree.as_number() else panic("not a number") }

pub fn numbers_in(tree: Tree) -> List<Int> { tree.children.map(number_in) }

// These three only draw ints, so in a row only the numbers can be replaced.
pub fn ints_between(low: Int, high: Int, kind: Str, edit rng: random.Rng) -> Tree? {
  if kind == "int" { int(rng.between(low, high)) } else { none }
}

pub fn small_ints(kind: Str, edit rng: random.Rng) -> Tree? {
  ints_between(-20, 20, kind, edit rng)
}

pub fn hundreds(kind: Str, edit rng: random.Rng) -> Tree? {
  ints_between(-100, 100, kind, edit rng)
}

// Draws rows of up to `longest` numbers too. Each number is at most `reach` from 0.
pub fn rows_and_ints(kind: Str, edit rng: random.Rng, longest: Int = 5, reach: Int = 20) -> Tree? {
  if kind == "row" {
    random_row(edit rng, longest, reach)
  } else {
    ints_between(-reach, reach, kind, edit rng)
  }
}

pub fn random_row(edit rng: random.Rng, longest: Int, reach: Int) -> Tree {
  row(List.filled_by(rng.below(longest + 1), _ => rng.between(-reach, reach)))
}

pub fn fails_if(is_bad: Bool) -> Outcome {
  if is_bad { :failed("boom") } else { :passed }
}

pub fn fails_on_twins(numbers: [Int]) -> Outcome { fails_if(Set.of(numbers).size < numbers.size) }

pub fn has_negative(numbers: [Int]) -> Bool { numbers.any(number => number < 0) }

pub fn is_overdrawn(tree: Tree) -> Bool { number_in(tree) < 0 }

// A gap for ints, in place of a list's items from `start` up to `end`.
pub fn int_gap(start: Size, end: Size, list: Place = []) -> Gap {
  Gap { kind: "int", list, start, end }
}

// Returns a template with a gap for ints at each of these spots in a list.
pub fn with_gaps_at(take template: Template, spots: [Size], list: Place = []) -> Template {
  var wider = template
  for spot in spots { wider = wider.with_gap(int_gap(spot, spot, list)) }
  wider
}
