// Checks what a report says.
import generalize { Options, Predicate, Tree }
import ./searches { explain_row }
import /src/samples {
  fails_if, has_negative, hundreds, int, is_overdrawn, number_in, numbers_in, pair, row, small_ints,
}

test "a report has the template, its support, its limits and what's still open" {
  var calls = 0
  finding = generalize.explain(
    row([-1, 1]),
    (kind, edit _rng) => {
      if kind != "int" { return none }
      calls += 1
      int(calls % 7 - 3)
    },
    input => {
      n = numbers_in(input)
      if n[1] != 1 { :failed("bang") } else { fails_if(n[0] < 0) }
    },
    Options { required: 4 },
  )

  expect finding.report() == """
    [?a, 1] where ?a is any int that is negative
    Fails with: boom
    Supported by 8 trials of 2 different inputs, such as:
      [-2, 1]
      [-3, 1]
    Limits:
      [0, 1] passes: ?a must be negative
    Other failures:
      [-1, 0] fails with: bang
    Not shown to matter:
      the root must be [_, _]
    """
}

test "a report shows the nearest input for each other reason, and not the first" {
  finding = generalize.explain(int(0), small_ints, input => match number_in(input) {
    -2..=2 => :failed("boom")
    -3 => :invalid
    number => :failed(if number < 0 { "too low" } else { "too high" })
  })

  failures = finding.trials.filter(trial => trial.outcome is :failed("too low" | "too high"))
  expect failures[..2].map(trial => trial.input) == [int(-20), int(20)]
  expect finding.report()
    == "0\nFails with: boom\nOther failures:\n  -4 fails with: too low\n  3 fails with: too high"
}

test "a report's examples are the last three inputs, which replaced every wildcard" {
  finding = explain_row([100, 200], small_ints, _ => :failed("boom"))
  last_three =
    Set.of(finding.trials.map(trial => trial.input)).keys().last_items(3).map(input => "{input}")
  expect finding.report().contains("such as:\n  {last_three.join("\n  ")}\nNot shown")
  expect not last_three.any(text => text.contains("00"))
}

test "a report leaves out the sections that are empty" {
  finding = generalize.explain(int(3), small_ints, input => fails_if(input == int(3)))
  expect finding.report() == "3\nFails with: boom\nLimits:\n  4 passes: the root must be 3"
}

test "a reason of several lines is reported on one" {
  finding = generalize.explain(int(3), hundreds, input => match number_in(input) {
    3 => :failed("expected:\n  1\ngot:\n  2")
    4 => :failed("panic\nat line 7")
    else => :passed
  })

  expect finding.failure == "expected:\n  1\ngot:\n  2"
  expect finding.report().lines().map(line => "{line}") == [
    "3",
    `Fails with: "expected:\n  1\ngot:\n  2"`,
    "Limits:",
    "  2 passes: the root must be 3",
    "Other failures:",
    `  4 fails with: "panic\nat line 7"`,
  ]
}

test "each wildcard is printed with a name of its own" {
  finding = explain_row(
    List.filled_by(60, index => index),
    small_ints,
    _ => :failed("boom"),
    Options { required: 1 },
  )

  names =
    finding.template.shape().trim_chars(ascii_set("[]")).split_text(", ").map(name => "{name}")
  expect finding.template.wildcards.size == 60 and Set.of(names).size == 60
}

test "a query's own variable isn't printed as a wildcard" {
  finding =
    generalize.explain(pair(Tree.node("variable", "?a"), int(1)), small_ints, _ => :failed("boom"))
  expect "{finding.template}" == "pair('?a', ?a) where ?a is any int"
}

test "a report with gaps has their support, and the rule of their list" {
  finding =
    explain_row([4, 9, -1, 7], hundreds, n => fails_if(has_negative(n)), Options { gaps: true })
  expect finding.trials.size + 1 == 1628
  expect finding.report() == """
    [..., ?a, ...] where ?a is any int that is negative
    Fails with: boom
    Supported by 1,625 trials of 1,528 different inputs, such as:
      [-69, -1, -57]
      [30, -1]
      [-53, 56, -1]
    Limits:
      [4, 9, 0, 7] passes: ?a must be negative
    Not shown to matter:
      the root must be a list of 1 or more
    """
}

// Returns a report that has each of the caller's words in every place where it can appear.
fn report_with(kind: Str, name: Str, reason: Str, other_reason: Str) -> Text {
  var calls = 0
  finding = generalize.explain(
    Tree.list("row of {kind}", [Tree.number(kind, -1), Tree.number(kind, 1)]),
    (asked_for, edit _rng) => {
      if asked_for != kind {
        return Tree.list(asked_for, [Tree.number(kind, -1), Tree.node("", "x")])
      }

      calls += 1
      Tree.number(kind, calls % 7 - 3)
    },
    input => match input.children.map(child => child.as_number()) {
      [some(0), _] => :failed(other_reason)
      [some(first), some(_)] if first < 0 => :failed(reason)
      else => :passed
    },
    Options { required: 4, predicates: [Predicate { kind, name, holds: is_overdrawn }] },
  )

  expect finding.failure == reason
  finding.report()
}

// Plain words are printed as they are, and others as a text in a tree is.
fn printed(words: Str) -> Text {
  is_plain = not words.char_list().any(char => char.is_unsafe_to_print())
  if is_plain { words } else { "{Tree.string("word", words)}" }
}

test "none of the caller's words can break a report's lines" (words: Text) {
  (kind, name, reason, other) = ("kind {words}", "name {words}", "one {words}", "two {words}")
  report = report_with(kind, name, reason, other)
  expect not report.char_list().any(char => char != '\n' and char.is_unsafe_to_print())

  lines = report.lines().map(line => "{line}")
  expect lines[..2] == [
    "[?a, ?b] where ?a is any {printed(kind)} that is {printed(name)}, ?b is any {printed(kind)}",
    "Fails with: {printed(reason)}",
  ]

  expect lines[6..] == [
    "Limits:",
    "  [1, 1] passes: ?a must be {printed(name)}",
    "  [-1, x] passes: ?b must be of the kind {printed(kind)}",
    "Other failures:",
    "  [0, 1] fails with: {printed(other)}",
    "Not shown to matter:",
    "  the root must be [_, _]",
  ]
}

type Role = free | stays | negative
type Value = Int where -3 <= it <= -1
type Parts = List<(Value, Role)> where it.size <= 9
type MaxGroups = Int where 0 <= it <= 30

// Counts the ways to pick at least two of some parts, but not all of them.
fn group_count(parts: Int) -> Int {
  List
    .filled_by(2.pow(parts), picks => picks.to_radix(2, 1).count("1"))
    .count(picked => 2 <= picked < parts)
}

// The parts that can't be anything by themselves are left to tie, whatever they end up as.
test "a report lists just the values that had too many groups, once each" (
  parts: Parts,
  max_groups: MaxGroups,
  seed: Int,
) {
  set_time_limit(120s)
  numbers: List<Int> = parts.map(((value, _)) => Int(value))
  finding = generalize.explain(
    row(numbers),
    small_ints,
    input => {
      for index, number in numbers_in(input) {
        (value, role) = parts[index]
        if (role == :stays and number != value) or (role == :negative and number >= 0) {
          return :passed
        }
      }

      :failed("boom")
    },
    Options { required: 10, max_groups, seed },
  )

  lines = Set.of(numbers)
    .keys()
    .filter(number => {
      group_count(parts.count(((value, role)) => value == number and role != :free)) > max_groups
    })
    .map(
      number => "\n  the parts equal to {number} have more groups than max_groups ({max_groups})"
    )

  (_, section) = finding.report().cut_text("\nNot fully searched:")
  expect section.map(text => "{text}") == if lines.is_empty() { none } else { some(lines.join("")) }
}
