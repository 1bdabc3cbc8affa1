// Short ways to write the trees that the tests use.
import ./tree { Tree }

pub fn int(number: Int) -> Tree { Tree.number("int", number) }

pub fn pair(left: Tree, right: Tree) -> Tree { Tree.node("pair", "pair", [left, right]) }

// A row of numbers. No test has a generator of rows, so only the numbers can be replaced.
pub fn row(numbers: [Int]) -> Tree { Tree.list("row", numbers.map(int)) }
