// Checks which parts become wildcards, and the support that they need.
import generalize { Options, Tree }
import ./searches { explain_row }
import /src/samples { fails_if, int, numbers_in, pair, small_ints }

test "the parts that don't matter become wildcards" {
  finding = explain_row([1, 7, 3], small_ints, numbers => fails_if(numbers[1] == 7))
  expect "{finding.template}" == "[?a, 7, ?b] where ?a is any int, ?b is any int"
  expect finding.failure == "boom"
  support = finding.support().map(trial => numbers_in(trial.input))

  // One input with the two equal was tried on top of the 50.
  expect support.count(numbers => numbers[0] != 1 and numbers[2] != 3) == 51
  expect support.count(numbers => numbers[0] == 1) >= 50
  expect support.count(numbers => numbers[2] == 3) >= 50
}

test "a whole subtree is replaced before anything inside it" {
  original = pair(Tree.node("int", "negate", [int(4)]), int(7))
  finding =
    generalize.explain(original, small_ints, input => fails_if(input.children[1].value == int(7)))
  expect finding.template.shape() == "pair(?a, 7)"
}

test "a part is tried before one inside it that has more children" {
  original = Tree.node("int", "negate", [Tree.node("int", "add", [int(1), int(2)])])
  expect generalize.explain(original, small_ints, _ => :failed("boom")).template.shape() == "?a"
}

test "two parts that can each go alone don't both become wildcards" {
  finding = explain_row([7, 9], small_ints, numbers => fails_if(numbers[0] == 7 or numbers[1] == 9))
  expect finding.template.shape() == "[?a, 9]"
}

test "another failure doesn't count as the same one" {
  finding =
    explain_row([7], small_ints, numbers => :failed(if numbers[0] == 7 { "boom" } else { "bang" }))
  expect finding.template.shape() == "[7]"
}

test "two reasons have to be the same letter for letter" {
  other = each("boom!", "boo", "Boom", " boom", "")
  finding =
    explain_row([7], small_ints, numbers => :failed(if numbers[0] == 7 { "boom" } else { other }))
  expect finding.template.shape() == "[7]"
}

test "a wildcard takes exactly the required number of replacements" {
  offered = each(4, 5)
  var next = 0
  finding = generalize.explain(
    int(0),
    (_, edit _rng) => {
      next += 1
      if next <= offered { int(next) } else { none }
    },
    _ => :failed("boom"),
    Options { required: 5 },
  )

  expect finding.template.shape() == if offered == 5 { "?a" } else { "0" }
}

test "a generator that only returns the original shows nothing" {
  finding = generalize.explain(int(3), (_, edit _rng) => int(3), _ => :failed("boom"))
  expect finding.template.shape() == "3" and finding.trials.is_empty()
}

test "a flag can be a wildcard, though it has just one other value" {
  finding = generalize.explain(int(0), (_, edit rng) => int(rng.below(2)), _ => :failed("boom"))
  expect finding.template.shape() == "?a"
}
