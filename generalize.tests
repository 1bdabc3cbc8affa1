import ./src/samples {
  fails_if, hundreds, int, ints_between, is_overdrawn, number_in, numbers_in, pair, row,
  rows_and_ints, small_ints,
}
import ./tests/searches { explain_number, explain_row, watch }

test "the parts that don't matter become wildcards" {
  finding = explain_row([1, 7, 3], small_ints, numbers => fails_if(numbers[1] == 7))
  expect "{finding.template}" == "[?a, 7, ?b] where ?a is any int, ?b is any int"
  expect finding.failure == "boom"
  support = finding.support().map(trial => numbers_in(trial.input))

  // One input with the two equal was tried on top of the 50.
  expect support.count(numbers => numbers[0] != 1 and numbers[2] != 3) == 51
  expect support.count(numbers => numbers[0] == 1) >= 50
  expect support.count(numbers => numbers[2] == 3) >= 50
}

test "a whole subtree is replaced before anything inside it" {
  original = pair(Tree.node("int", "negate", [int(4)]), int(7))
  finding = explain(original, small_ints, input => fails_if(input.children[1].value == int(7)))
  expect finding.template.shape() == "pair(?a, 7)"
}

test "a part is tried before one inside it that has more children" {
  original = Tree.node("int", "negate", [Tree.node("int", "add", [int(1), int(2)])])
  expect explain(original, small_ints, _ => :failed("boom")).template.shape() == "?a"
}

test "two parts that can each go alone don't both become wildcards" {
  finding = explain_row([7, 9], small_ints, numbers => fails_if(numbers[0] == 7 or numbers[1] == 9))
  expect finding.template.shape() == "[?a, 9]"
}

test "another failure doesn't count as the same one" {
  finding =
    explain_row([7], small_ints, numbers => :failed(if numbers[0] == 7 { "boom" } else { "bang" }))
  expect finding.template.shape() == "[7]"
}

test "two reasons have to be the same letter for letter" {
  other = each("boom!", "boo", "Boom", " boom", "")
  finding =
    explain_row([7], small_ints, numbers => :failed(if numbers[0] == 7 { "boom" } else { other }))
  expect finding.template.shape() == "[7]"
}

test "invalid replacements don't stop a wildcard" {
  finding = explain_row([0], small_ints, numbers => if numbers[0] % 4 == 0 {
    :failed("boom")
  } else {
    :invalid
  })

  expect finding.template.shape() == "[?a]"

  // The two valid neighbors and the two extremes were tried on top of the 50.
  expect finding.support().size == 54
}

// The defaults draw 2,000 values, and 50 of them have to be valid.
test "invalid replacements don't stop a wildcard, while any draws are left" {
  last_invalid = each(1950, 1951)
  var next = 0
  finding = explain(
    int(0),
    (_, edit _rng) => {
      next += 1
      int(next)
    },
    input => if 1 <= number_in(input) <= last_invalid { :invalid } else { :failed("boom") },
  )

  expect finding.template.shape() == if last_invalid == 1950 { "?a" } else { "0" }
}

test "a long search keeps every call of the test, invalid or not" {
  original = row(List.filled(8, 0))
  watched =
    watch(original, small_ints, input => if input == original { :failed("boom") } else { :invalid })
  expect watched.calls.size > 10_000 and watched.finding.trials == watched.calls[1..]
}

test "invalid replacements don't make a wildcard" {
  finding = explain_row([0], small_ints, numbers => if numbers[0] == 0 {
    :failed("boom")
  } else {
    :invalid
  })

  expect finding.template.shape() == "[0]"
  expect finding.trials.size == 40  // Each other number was tried once.
}

test "many parts that are each often invalid can still be replaced together" {
  finding = explain_row(List.filled_by(12, index => index), small_ints, numbers => {
    if numbers.any(number => number < 0) { :invalid } else { :failed("boom") }
  })

  expect finding.template.wildcards.size == 12
}

test "two parts that are never valid when both are replaced don't both become wildcards" {
  finding = explain_row([1, 2], small_ints, n => if n[0] != 1 and n[1] != 2 {
    :invalid
  } else {
    :failed("boom")
  })

  expect finding.template.shape() == "[?a, 2]"
  expect finding.unconfirmed.has(:exact([1]))
}

// The defaults allow 2,000 inputs with both parts replaced, and 50 of them have to be valid.
test "invalid inputs don't stop parts from being replaced together, while any draws are left" {
  invalid_count = each(1950, 1951)
  var together = 0
  finding = explain_row([1, 2], small_ints, n => {
    if n[0] == 1 or n[1] == 2 { return :failed("boom") }
    together += 1
    if together <= invalid_count { :invalid } else { :failed("boom") }
  })

  expect together == 2000
  expect finding.template.shape() == if invalid_count == 1950 { "[?a, ?b]" } else { "[?a, 2]" }
}

test "a pass is found among values that are only valid in combination" {
  finding = explain_row([1, 2], small_ints, n => match (n[0] < 0, n[1] < 0) {
    (true, true) => :passed
    (false, false) => :failed("boom")
    else => :invalid
  })

  expect finding.trials.any(trial => trial.outcome == :passed)
  expect not finding.template.fits(row([-1, -1]))
}

test "a wildcard takes exactly the required number of replacements" {
  offered = each(4, 5)
  var next = 0
  finding = explain(
    int(0),
    (_, edit _rng) => {
      next += 1
      if next <= offered { int(next) } else { none }
    },
    _ => :failed("boom"),
    Options { required: 5 },
  )

  expect finding.template.shape() == if offered == 5 { "?a" } else { "0" }
}

test "a generator that only returns the original shows nothing" {
  finding = explain(int(3), (_, edit _rng) => int(3), _ => :failed("boom"))
  expect finding.template.shape() == "3" and finding.trials.is_empty()
}

test "a flag can be a wildcard, though it has just one other value" {
  finding = explain(int(0), (_, edit rng) => int(rng.below(2)), _ => :failed("boom"))
  expect finding.template.shape() == "?a"
}

test "three flags aren't all wildcards if turning on just the last two passes" {
  finding = explain(
    row([0, 0, 0]),
    (kind, edit rng) => ints_between(0, 1, kind, edit rng),
    input => fails_if(input != row([0, 1, 1])),
  )

  expect finding.template.shape() == "[?a, ?b, 0]"
}

// Nearly every mix of these flags is invalid, so counting those would end the mixes too soon.
test "invalid inputs don't use up the mixes that a wildcard is tried in" {
  passing = row([0, 1, 0, 1, 0, 1])
  finding = explain(
    row(List.filled(6, 0)),
    (kind, edit rng) => ints_between(0, 1, kind, edit rng),
    input => {
      if input == passing { return :passed }
      flags = numbers_in(input)
      if flags.sum() <= 1 or flags.reversed().is_sorted() { :failed("boom") } else { :invalid }
    },
    Options { required: 5, draws_per_replacement: 200, seed: each(0..100) },
  )

  expect not finding.template.fits(passing)
}

test "a rare value is tried before a common one counts twice" {
  finding = explain(
    int(0),
    (_, edit rng) => int(if rng.below(300) == 0 { 2 } else { 1 }),
    input => fails_if(number_in(input) != 2),
  )

  expect not finding.template.fits(int(2))
}

test "the same seed gives the same trials, and another gives others" {
  first = explain_row([1, 2], small_ints, _ => :failed("boom"), Options { seed: 5 })
  expect explain_row([1, 2], small_ints, _ => :failed("boom"), Options { seed: 5 }).trials
    == first.trials
  expect explain_row([1, 2], small_ints, _ => :failed("boom"), Options { seed: 6 }).trials
    != first.trials
}

test "every bit of the seed counts" {
  seed: Int = 1 <<% each(0..64)
  expect explain_row([1], small_ints, _ => :failed("boom"), Options { required: 10, seed }).trials
    != explain_row([1], small_ints, _ => :failed("boom"), Options { required: 10 }).trials
}

test "parts that only fail when they're equal share a wildcard" {
  finding = explain_row([0, 0], small_ints, numbers => fails_if(numbers[0] == numbers[1]))
  expect "{finding.template}" == "[?a, ?a] where ?a is any int"
}

test "parts that just happen to be equal don't" {
  expect explain_row([0, 0], small_ints, _ => :failed("boom")).template.shape() == "[?a, ?b]"
}

test "one value can play several roles" {
  finding = explain_row(List.filled(7, 0), small_ints, n => {
    fails_if(n[0] == n[2] == n[6] and n[1] == n[5] and n[3] == 0)
  })

  expect finding.template.shape() == "[?a, ?b, ?a, 0, ?c, ?b, ?a]"
}

test "equal subtrees share a wildcard, even at different depths" {
  part = Tree.node("int", "negate", [int(4)])
  finding = explain(pair(part, pair(int(4), part)), small_ints, input => {
    fails_if(input.children[0] == input.children[1].children[1])
  })

  expect finding.template.shape() == "pair(?a, pair(?b, ?a))"
}

test "parts that are only valid when they're equal share a wildcard" {
  finding =
    explain_row([0, 0], small_ints, n => if n[0] == n[1] { :failed("boom") } else { :invalid })
  expect finding.template.shape() == "[?a, ?a]"
}

test "all the equal parts are tried as one, however many groups they could form" {
  options = Options { max_groups: each(0, 256) }
  finding = explain_row(
    List.filled(30, 0),
    small_ints,
    numbers => fails_if(Set.of(numbers).size == 1),
    options,
  )
  expect finding.template.wildcards.map(wildcard => wildcard.places.size) == [30]
}

// Only the last two parts can be tied, and theirs is the last pair that's tried.
test "as many groups are tried as the caller allows, and no more" {
  (size, pair_count) = each((4, 6), (24, 276))
  max_groups = pair_count - each(0, 1)
  finding = explain_row(
    List.filled(size, 0),
    small_ints,
    n => fails_if(n[..size - 2].all(number => number == 0) and n[size - 2] == n[size - 1]),
    Options { required: 5, max_groups },
  )

  tie = Wildcard { kind: "int", places: [[size - 2], [size - 1]] }
  expect finding.template.wildcards == if max_groups == pair_count { [tie].list() } else { [] }
}

// Explains ten zeros, of which the first nine need only be equal.
fn nine_tied(options: Options) -> Finding {
  explain(row(List.filled(10, 0)), hundreds, input => {
    n = numbers_in(input)
    fails_if(Set.of(n[..9]).size == 1 and n[9] == 0)
  }, options)
}

test "a report says when a tie may have been missed for want of groups" {
  finding = nine_tied(Options {})
  expect "{finding.template}" == "[0, 0, 0, 0, 0, 0, 0, 0, 0, 0]"
  expect finding.not_fully_searched == [int(0)]
  expect finding.report().ends_with(
    "\nNot fully searched:\n  the parts equal to 0 have more groups than max_groups (256)"
  )
}

test "with room for every group, the tie is found and the report has no warning" {
  finding = nine_tied(Options { max_groups: 1012 })
  expect "{finding.template}" == "[?a, ?a, ?a, ?a, ?a, ?a, ?a, ?a, ?a, 0] where ?a is any int"
  expect not finding.report().contains("Not fully searched")
}

test "three equal parts have three groups" {
  max_groups = each(2, 3)
  original = row([0, 0, 0])
  finding =
    explain(original, hundreds, input => fails_if(input == original), Options { max_groups })
  expect finding.report().contains("Not fully searched") == (max_groups == 2)
}

test "the options have the defaults that the README gives" {
  expect Options {} == Options {
    required: 50,
    draws_per_replacement: 40,
    max_groups: 256,
    predicates: [],
    seed: 0,
    gaps: false,
    max_calls: none,
  }
}

test "each wildcard is printed with a name of its own" {
  finding = explain_row(
    List.filled_by(60, index => index),
    small_ints,
    _ => :failed("boom"),
    Options { required: 1 },
  )

  names =
    finding.template.shape().trim_chars(ascii_set("[]")).split_text(", ").map(name => "{name}")
  expect finding.template.wildcards.size == 60 and Set.of(names).size == 60
}

test "a query's own variable isn't printed as a wildcard" {
  finding = explain(pair(Tree.node("variable", "?a"), int(1)), small_ints, _ => :failed("boom"))
  expect "{finding.template}" == "pair('?a', ?a) where ?a is any int"
}

fn expect_widest(number: Int, is_bad: fn(Int) -> Bool, template: Str) {
  expect "{explain_number(number, small_ints, n => fails_if(is_bad(n))).template}" == template
}

test "a number gets the widest condition that holds" {
  expect_widest(-5, n => n < 0, "?a where ?a is any int that is negative")
  expect_widest(-5, n => n <= 0, "?a where ?a is any int that is not positive")
  expect_widest(-5, n => n != 0, "?a where ?a is any int that is nonzero")
  expect_widest(1, n => n % 2 != 0, "?a where ?a is any int that is odd")
  expect_widest(2, n => n % 2 == 0, "?a where ?a is any int that is even")
  expect_widest(10, n => n >= 10, "?a where ?a is any int that is at least 10")
  expect_widest(3, n => n == 3, "3")
}

test "equal parts can share a condition" {
  finding = explain_row([1, 1], small_ints, n => fails_if(n[0] == n[1] and n[0] > 0))
  expect "{finding.template}" == "[?a, ?a] where ?a is any int that is positive"
}

test "a condition can rescue a part that can't be anything alongside another" {
  finding = explain_row([-1, -2], small_ints, n => fails_if(n[0] < 0 or n[1] < 0))
  expect "{finding.template}" == "[?a, ?b] where ?a is any int, ?b is any int that is negative"
}

test "a list can be any that's long enough" {
  nonempty = explain(row([0]), rows_and_ints, input => fails_if(input.children.size > 0))
  expect "{nonempty.template}" == "?a where ?a is any row that is nonempty"
  long = explain(row([0, 0, 0]), rows_and_ints, input => fails_if(input.children.size > 2))
  expect "{long.template}" == "?a where ?a is any row that is at least 3 long"
  two = explain(row([0, 0]), rows_and_ints, input => fails_if(input.children.size > 1))
  expect "{two.template}" == "?a where ?a is any row that is at least 2 long"
}

fn is_unsorted(tree: Tree) -> Bool { not numbers_in(tree).is_sorted() }

test "a caller can add a condition, which only sees its own kind" {
  options = Options {
    predicates: [Predicate { kind: "row", name: "unsorted", holds: is_unsorted }],
  }

  finding = explain(pair(row([1, 0]), int(3)), rows_and_ints, input => {
    fails_if(is_unsorted(input.children[0]) and number_in(input.children[1]) == 3)
  }, options)

  expect "{finding.template}" == "pair(?a, 3) where ?a is any row that is unsorted"
}

test "a caller's condition comes before a built-in one that admits as many draws" {
  predicate = Predicate { kind: "int", name: "overdrawn", holds: is_overdrawn }
  finding =
    explain_row([-5], small_ints, n => fails_if(n[0] < 0), Options { predicates: [predicate] })
  expect "{finding.template}" == "[?a] where ?a is any int that is overdrawn"
}

// Counts from -500 to 500 in a scattered order, which doesn't reach 0 or either end early.
fn scattered_ints(edit calls: Int, kind: Str) -> Tree? {
  if kind != "int" { return none }
  calls += 1
  int((calls * 3 + 100) % 1001 - 500)
}

test "one passing value is found if it's zero, an extreme or a neighbor" {
  exception = each(0, -500, 500, 76, 78)
  var calls = 0
  finding = explain(
    int(77),
    (kind, edit _rng) => scattered_ints(edit calls, kind),
    input => { fails_if(number_in(input) != exception) },
  )

  expect not finding.template.fits(int(exception))
}

test "a divisor of 1 that passes is found, though 0 was drawn too and is invalid" {
  var calls = 0
  finding = explain(
    int(77),
    (kind, edit _rng) => scattered_ints(edit calls, kind),
    input => if input == int(0) { :invalid } else { fails_if(number_in(input).abs() != 1) },
  )

  expect not finding.template.fits(int(1))
}

test "a failure that needs two parts to differ doesn't let them be equal" {
  var calls = 0
  finding = explain(
    row([77, 333]),
    (kind, edit _rng) => scattered_ints(edit calls, kind),
    input => { fails_if(input.children[0] != input.children[1]) },
  )

  expect not finding.template.fits(row([77, 77])) and not finding.template.fits(row([333, 333]))
}

test "two parts that have to differ aren't let be equal, though a third is nearer to each" {
  var calls = 0
  finding = explain(
    row([77, 200, 333]),
    (kind, edit _rng) => scattered_ints(edit calls, kind),
    input => fails_if(input.children[0] != input.children[2]),
  )

  expect not finding.template.fits(row([77, 200, 77]))
    and not finding.template.fits(row([333, 200, 333]))
}

test "two parts that have to differ don't get conditions that let them be equal" {
  var calls = 0
  finding = explain(
    row([-5, 8]),
    (kind, edit _rng) => scattered_ints(edit calls, kind),
    input => fails_if(input.children[0] != input.children[1]),
  )

  expect not finding.template.fits(row(List.filled(2, each(-2..=2))))
}

fn is_even_or_333(tree: Tree) -> Bool { number_in(tree) % 2 == 0 or number_in(tree) == 333 }

test "two wildcards are tried as equals, though they can only share one value" {
  var calls = 0
  finding = explain(
    row([8, -5]),
    (kind, edit _rng) => scattered_ints(edit calls, kind),
    input => {
      n = numbers_in(input)
      fails_if(is_even_or_333(input.children[0]) and n[1] % 2 != 0 and n[0] != n[1])
    },
    Options { predicates: [Predicate { kind: "int", name: "even or 333", holds: is_even_or_333 }] },
  )

  expect finding.trials.has(Trial { input: row([333, 333]), outcome: :passed })
}

test "two wildcards are tried as equals at most the required number of times" {
  finding = explain_row(
    [100, 200],
    small_ints,
    n => if n[0] == n[1] { :invalid } else { :failed("boom") },
    Options { required: 6 },
  )

  expect finding.template.shape() == "[?a, ?b]"
  both_replaced = finding.trials.filter(trial => numbers_in(trial.input).all(n => n < 100))
  expect both_replaced.find_where(trial => trial.outcome != :invalid) == 6
}

// With so few trials, the first part often becomes a wildcard before 13 has been tried there.
test "a pass that turns up late is blamed on the part that caused it" {
  options = Options { required: 8, seed: each(0..20) }
  finding =
    explain_row(List.filled(8, 0), small_ints, numbers => fails_if(numbers[0] != 13), options)
  for place in 1..8 {
    expect finding.template.wildcards.has(Wildcard { kind: "int", places: [[place]] })
  }

  // The first part gets another try, with a condition.
  expect finding.template.wildcards.size == 8
}

// The first part is a wildcard until the test turns against it, while the third is being tried.
test "a part that was only invalid beside a withdrawn wildcard gets another try" {
  var has_turned = false
  finding = explain_row([1, 2, 3], small_ints, n => {
    if n[2] != 3 { has_turned = true }
    if n[0] != 1 and n[1] != 2 { :invalid } else { fails_if(n[0] == 1 or not has_turned) }
  })

  expect finding.template.shape() == "[1, ?a, ?b]"
}

// For the second part, "at most 2" has no valid replacement, and is tried before "even".
test "a part gets another try after a withdrawal, though one of its conditions ran out of draws" {
  var has_turned = false
  finding = explain_row([1, 2, 3], small_ints, n => {
    if n[2] != 3 { has_turned = true }
    if n[1] < 2 { :invalid } else { fails_if(n[1] % 2 == 0 and (n[0] == 1 or not has_turned)) }
  })

  expect "{finding.template}" == "[1, ?a, ?b] where ?a is any int that is even, ?b is any int"
}

test "an invalid input doesn't take the blame for a late pass" {
  var has_turned = false
  finding = explain_row([1, 2, 3], small_ints, n => {
    if n[0] != 1 and n[1] != 2 and n[2] != 3 { has_turned = true }
    if n[0] == 1 and n[1] != 2 and n[2] != 3 {
      :invalid
    } else {
      fails_if(n[0] == 1 or not has_turned)
    }
  })

  expect finding.template.shape() == "[1, ?a, 3]"
}

test "a part that was invalid by itself isn't tried again after a withdrawal" {
  var has_turned = false
  finding = explain_row([1, 2, 3], small_ints, n => {
    if n[2] != 3 { has_turned = true }
    if n[1] != 2 { :invalid } else { fails_if(n[0] == 1 or not has_turned) }
  })

  expect finding.template.shape() == "[1, 2, ?a]"
  expect finding.trials.count(trial => trial.outcome == :invalid) == 40
}

// The zeros only have to stay beside the first wildcard, which goes while the last part is tried.
test "parts that a withdrawal sets free aren't said to have run out of groups" {
  var has_turned = false
  finding = explain_row(
    [1, 0, 0, 0, 3],
    small_ints,
    n => {
      if n[4] != 3 { has_turned = true }
      fails_if(n[0] == 1 or (n[1..4] == [0, 0, 0] and not has_turned))
    },
    Options { max_groups: 2 },
  )

  expect finding.template.shape() == "[1, ?a, ?b, ?c, ?d]" and finding.not_fully_searched.is_empty()
}

test "a tie that outlasts a withdrawal is still said to have run out of groups" {
  var has_turned = false
  finding = explain_row(
    [0, 0, 0, 1, 3],
    small_ints,
    n => {
      if n[4] != 3 { has_turned = true }
      fails_if(n[0] == n[1] == n[2] and (n[3] == 1 or not has_turned))
    },
    Options { max_groups: 2 },
  )

  expect finding.template.shape() == "[?a, ?a, ?a, 1, ?b]"
    and finding.not_fully_searched == [int(0)]
}

test "each rule's limit is the nearest input that passes" {
  finding = explain_row(
    [-5, -5, 7],
    small_ints,
    n => fails_if(n[0] == n[1] and n[0] < 0 and 5 <= n[2] <= 7),
  )
  expect finding.template.shape() == "[?a, ?a, 7]"
  expect finding.limits.map(limit => limit.rule) == [:exact([2]), :condition(0), :equal(0)]
  expect finding.limits[0].input == row([-5, -5, 8])
  expect finding.limits[1].input == row([0, 0, 7])
  expect numbers_in(finding.limits[2].input).sorted() is [-6, -5, 7] | [-5, -4, 7]
}

// Gives the numbers from 1 to 20 and their opposites, over and over.
fn counted_ints(edit calls: Int, kind: Str) -> Tree? {
  if kind != "int" { return none }
  calls += 1
  int((calls / 2 % 20 + 1) * if calls % 2 == 0 { 1 } else { -1 })
}

// The near misses of each rule run in order, and all but one of them fail in another way.
test "the search for a limit tries the required number of near misses, and no more" {
  rule = each(Rule.exact([0]), :condition(0), :equal(0))
  passing = each(6, 7)
  original: List<Int> = match rule {
    :exact(_) => [-21]
    :condition(_) => [-1]
    else => [21, 21]
  }

  limit: List<Int> = match rule {
    :exact(_) => [-21 + passing]
    :condition(_) => [passing]
    else => [21, 21 - passing]
  }

  var calls = 0
  finding = explain(
    row(original),
    (kind, edit _rng) => counted_ints(edit calls, kind),
    input => {
      n = numbers_in(input)
      is_bad = match rule {
        :exact(_) => n == original
        :condition(_) => n[0] < 0
        else => n[0] == n[1]
      }

      if is_bad { :failed("boom") } else if n == limit { :passed } else { :failed("bang") }
    },
    Options { required: 6 },
  )

  expect finding.limits
    == if passing == 6 { [Limit { rule, input: row(limit) }].list() } else { [] }
}

test "the search for a limit stops at the first pass" {
  finding = explain(int(0), small_ints, input => fails_if(input == int(0)))
  expect finding.limits.size == 1 and finding.trials.all(trial => number_in(trial.input).abs() <= 2)
}

test "a part that only matters once another is replaced still has a limit" {
  finding = explain_row([7, 9], small_ints, numbers => fails_if(numbers[0] == 7 or numbers[1] == 9))
  expect finding.limits.map(limit => limit.rule) == [:exact([1])]
}

fn operations(kind: Str, edit rng: random.Rng) -> Tree? {
  if kind != "operation" { return small_ints(kind, edit rng) }
  Tree.node(kind, if rng.chance(0.5) { "add" } else { "div" }, [int(rng.between(5, 9))])
}

test "an operator's limit keeps its operands" {
  finding = explain(Tree.node("operation", "div", [int(1)]), operations, input => {
    fails_if(input.label == :tag("div"))
  })

  expect finding.limits
    == [Limit { rule: :exact([]), input: Tree.node("operation", "add", [int(1)]) }]
  expect finding.unconfirmed.is_empty()
}

test "an operator isn't blamed for a pass that lost the operand that matters" {
  finding = explain(Tree.node("operation", "div", [int(1)]), operations, input => {
    fails_if(numbers_in(input) == [1])
  })

  expect finding.limits.map(limit => limit.rule) == [:exact([0])]
  expect finding.unconfirmed == [:exact([])]
}

test "a part with no generator or no valid replacement stays, but isn't said to matter" {
  finding =
    explain_row([1, 2], small_ints, n => if n[0] != 1 { :invalid } else { fails_if(n[1] == 2) })
  expect finding.unconfirmed == [:exact([]), :exact([0])]
}

test "another failure shows that a part matters, but isn't a limit" {
  finding =
    explain_row([7], small_ints, numbers => :failed(if numbers[0] == 7 { "boom" } else { "bang" }))
  expect finding.limits.is_empty() and finding.unconfirmed == [:exact([])]
}

test "an input that passes with another kind in a wildcard's place is a limit" {
  word = Tree.string("word", "hi")
  finding = explain(
    pair(int(0), int(0)),
    (kind, edit rng) => if kind == "pair" {
      pair(word, int(0))
    } else {
      small_ints(kind, edit rng)
    },
    input => fails_if(input.children[0].kind == "int"),
  )

  expect finding.template.shape() == "pair(?a, ?b)"
  expect finding.limits == [Limit { rule: :condition(0), input: pair(word, int(0)) }]
  expect finding.report().contains(`pair("hi", 0) passes: ?a must be of the kind int`)
}

test "a report has the template, its support, its limits and what's still open" {
  var calls = 0
  finding = explain(
    row([-1, 1]),
    (kind, edit _rng) => {
      if kind != "int" { return none }
      calls += 1
      int(calls % 7 - 3)
    },
    input => {
      n = numbers_in(input)
      if n[1] != 1 { :failed("bang") } else { fails_if(n[0] < 0) }
    },
    Options { required: 4 },
  )

  expect finding.report() == """
    [?a, 1] where ?a is any int that is negative
    Fails with: boom
    Supported by 8 trials of 2 different inputs, such as:
      [-2, 1]
      [-3, 1]
    Limits:
      [0, 1] passes: ?a must be negative
    Other failures:
      [-1, 0] fails with: bang
    Not shown to matter:
      the root must be [_, _]
    """
}

test "a report shows the nearest input for each other reason, and not the first" {
  finding = explain(int(0), small_ints, input => match number_in(input) {
    -2..=2 => :failed("boom")
    -3 => :invalid
    number => :failed(if number < 0 { "too low" } else { "too high" })
  })

  failures = finding.trials.filter(trial => trial.outcome is :failed("too low" | "too high"))
  expect failures[..2].map(trial => trial.input) == [int(-20), int(20)]
  expect finding.report()
    == "0\nFails with: boom\nOther failures:\n  -4 fails with: too low\n  3 fails with: too high"
}

test "a report's examples are the last three inputs, which replaced every wildcard" {
  finding = explain_row([100, 200], small_ints, _ => :failed("boom"))
  last_three =
    Set.of(finding.trials.map(trial => trial.input)).keys().last_items(3).map(input => "{input}")
  expect finding.report().contains("such as:\n  {last_three.join("\n  ")}\nNot shown")
  expect not last_three.any(text => text.contains("00"))
}

test "a report leaves out the sections that are empty" {
  finding = explain(int(3), small_ints, input => fails_if(input == int(3)))
  expect finding.report() == "3\nFails with: boom\nLimits:\n  4 passes: the root must be 3"
}

test "a reason of several lines is reported on one" {
  finding = explain(int(3), hundreds, input => match number_in(input) {
    3 => :failed("expected:\n  1\ngot:\n  2")
    4 => :failed("panic\nat line 7")
    else => :passed
  })

  expect finding.failure == "expected:\n  1\ngot:\n  2"
  expect finding.report().lines().map(line => "{line}") == [
    "3",
    `Fails with: "expected:\n  1\ngot:\n  2"`,
    "Limits:",
    "  2 passes: the root must be 3",
    "Other failures:",
    `  4 fails with: "panic\nat line 7"`,
  ]
}

test "an original that doesn't fail is refused" {
  expect explain(int(0), small_ints, _ => :passed) fails NotAFailure.passed
  expect explain(int(0), small_ints, _ => :invalid) fails NotAFailure.invalid
}

test "a generator that returns the wrong kind is refused" {
  expect explain(row([]), (_, edit _rng) => int(1), _ => :failed("boom")) fails WrongKind {
    asked_for: "row",
    got: "int",
  }
}

test "each refusal says what's wrong" {
  expect "{NotAFailure.passed}" == "the original passes the test"
  expect "{NotAFailure.invalid}" == "the test says that the original is invalid"
  wrong = WrongKind { asked_for: "row", got: "int" }
  expect "{wrong}" == "the generator was asked for the kind row, and returned the kind int"
}

data OutOfTime {}

test "a test can stop the search by failing" {
  var calls = 0
  expect explain(int(0), small_ints, _ => {
    calls += 1
    if calls == 3 { fail OutOfTime {} }
    :failed("boom")
  }) fails OutOfTime {}

  expect calls == 3
}

test "a generator can stop the search by failing" {
  var draws = 0, calls = 0
  expect explain(
    row([4, 9]),
    (kind, edit rng) => {
      draws += 1
      if draws == 3 { fail OutOfTime {} }
      hundreds(kind, edit rng)
    },
    _ => {
      calls += 1
      :failed("boom")
    },
  ) fails OutOfTime {}

  expect draws == 3 and calls == 1
}
