// Checks which condition a wildcard gets, among the built-in ones and a caller's own.
import generalize { Options, Predicate, Tree }
import ./searches { explain_number, explain_row }
import /src/samples {
  fails_if, int, is_overdrawn, number_in, numbers_in, pair, row, rows_and_ints, small_ints,
}

fn expect_widest(number: Int, is_bad: fn(Int) -> Bool, template: Str) {
  expect "{explain_number(number, small_ints, n => fails_if(is_bad(n))).template}" == template
}

test "a number gets the widest condition that holds" {
  expect_widest(-5, n => n < 0, "?a where ?a is any int that is negative")
  expect_widest(-5, n => n <= 0, "?a where ?a is any int that is not positive")
  expect_widest(-5, n => n != 0, "?a where ?a is any int that is nonzero")
  expect_widest(1, n => n % 2 != 0, "?a where ?a is any int that is odd")
  expect_widest(2, n => n % 2 == 0, "?a where ?a is any int that is even")
  expect_widest(10, n => n >= 10, "?a where ?a is any int that is at least 10")
  expect_widest(3, n => n == 3, "3")
}

test "equal parts can share a condition" {
  finding = explain_row([1, 1], small_ints, n => fails_if(n[0] == n[1] and n[0] > 0))
  expect "{finding.template}" == "[?a, ?a] where ?a is any int that is positive"
}

test "a condition can rescue a part that can't be anything alongside another" {
  finding = explain_row([-1, -2], small_ints, n => fails_if(n[0] < 0 or n[1] < 0))
  expect "{finding.template}" == "[?a, ?b] where ?a is any int, ?b is any int that is negative"
}

test "a list can be any that's long enough" {
  nonempty = generalize.explain(row([0]), rows_and_ints, input => fails_if(input.children.size > 0))
  expect "{nonempty.template}" == "?a where ?a is any row that is nonempty"
  long =
    generalize.explain(row([0, 0, 0]), rows_and_ints, input => fails_if(input.children.size > 2))
  expect "{long.template}" == "?a where ?a is any row that is at least 3 long"
  two = generalize.explain(row([0, 0]), rows_and_ints, input => fails_if(input.children.size > 1))
  expect "{two.template}" == "?a where ?a is any row that is at least 2 long"
}

fn is_unsorted(tree: Tree) -> Bool { not numbers_in(tree).is_sorted() }

test "a caller can add a condition, which only sees its own kind" {
  options = Options {
    predicates: [Predicate { kind: "row", name: "unsorted", holds: is_unsorted }],
  }

  finding = generalize.explain(pair(row([1, 0]), int(3)), rows_and_ints, input => {
    fails_if(is_unsorted(input.children[0]) and number_in(input.children[1]) == 3)
  }, options)

  expect "{finding.template}" == "pair(?a, 3) where ?a is any row that is unsorted"
}

test "a caller's condition comes before a built-in one that admits as many draws" {
  predicate = Predicate { kind: "int", name: "overdrawn", holds: is_overdrawn }
  finding =
    explain_row([-5], small_ints, n => fails_if(n[0] < 0), Options { predicates: [predicate] })
  expect "{finding.template}" == "[?a] where ?a is any int that is overdrawn"
}
