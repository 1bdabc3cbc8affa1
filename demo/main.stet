// A program that uses the package. A simplifier has a bug, and we have one expression that shows
// it.
import generalize { Outcome, Tree }
import random

fn number(value: Int) -> Tree { Tree.number("expression", value) }

fn operation(name: Str, left: Tree, right: Tree) -> Tree {
  Tree.node("expression", name, [left, right])
}

// Returns none if the expression divides by zero.
fn evaluate(expression: Tree) -> Int? {
  [left, right] = expression.children else return expression.as_number()
  (a, b) = (try evaluate(left), try evaluate(right))
  match expression.label {
    :tag("add") => a + b
    :tag("sub") => a - b
    :tag("div") => a.checked_div(b)
    else => panic("an unknown operation")
  }
}

// Here's the bug: x / x is 1, and not 0.
fn simplify(expression: Tree) -> Tree {
  [left, right] = expression.children else return expression
  :tag(name) = expression.label else return expression
  if name != "add" and left == right { return number(0) }
  operation(name, simplify(left), simplify(right))
}

fn keeps_its_value(expression: Tree) -> Outcome {
  value = evaluate(expression) else return :invalid
  if evaluate(simplify(expression)) == value { :passed } else { :failed("the value changed") }
}

// allow(may-not-terminate): Each call has a smaller depth, and none is made at 0.
fn random_expression(edit rng: random.Rng, depth: Int) -> Tree {
  if depth <= 0 or rng.chance(0.5) { return number(rng.between(-9, 9)) }
  name = ["add", "sub", "div"][rng.below(3)]
  left = random_expression(edit rng, depth - 1)
  operation(name, left, random_expression(edit rng, depth - 1))
}

fn main() {
  three = operation("sub", number(5), number(2))
  failing = operation("add", number(2), operation("div", three, three))
  finding = generalize.explain(
    failing,
    (_kind, edit rng) => random_expression(edit rng, depth: 2),
    keeps_its_value,
  )

  Console.print("{failing} is one case of:")
  Console.print(finding.report())
}
