// The trees, generators and outcomes that the tests share.
import random
import ./evidence { Outcome }
import ./tree { Tree }

pub fn int(number: Int) -> Tree { Tree.number("int", number) }

pub fn pair(left: Tree, right: Tree) -> Tree { Tree.node("pair", "pair", [left, right]) }

// A row of numbers. No test has a generator of rows, so only the numbers can be replaced.
pub fn row(numbers: [Int]) -> Tree { Tree.list("row", numbers.map(int)) }

pub fn number_in(tree: Tree) -> Int { tree.as_number() else panic("not a number") }

pub fn numbers_in(tree: Tree) -> List<Int> { tree.children.map(number_in) }

pub fn small_ints(kind: Str, edit rng: random.Rng) -> Tree? {
  if kind == "int" { int(rng.between(-20, 20)) } else { none }
}

pub fn hundreds(kind: Str, edit rng: random.Rng) -> Tree? {
  if kind == "int" { int(rng.between(-100, 100)) } else { none }
}

pub fn fails_if(is_bad: Bool) -> Outcome {
  if is_bad { :failed("boom") } else { :passed }
}
