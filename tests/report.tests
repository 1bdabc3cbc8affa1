// Checks what a report says, whatever words the caller chose.
import generalize { Options, Predicate, Tree }
import /src/samples { number_in }

fn is_overdrawn(tree: Tree) -> Bool { number_in(tree) < 0 }

// Returns a report that has each of the caller's words in every place where it can appear.
fn report_with(kind: Str, name: Str, reason: Str, other_reason: Str) -> Text {
  var calls = 0
  finding = generalize.explain(
    Tree.list("row of {kind}", [Tree.number(kind, -1), Tree.number(kind, 1)]),
    (asked_for, edit _rng) => {
      if asked_for != kind {
        return Tree.list(asked_for, [Tree.number(kind, -1), Tree.node("", "x")])
      }

      calls += 1
      Tree.number(kind, calls % 7 - 3)
    },
    input => match input.children.map(child => child.as_number()) {
      [some(0), _] => :failed(other_reason)
      [some(first), some(_)] if first < 0 => :failed(reason)
      else => :passed
    },
    Options { required: 4, predicates: [Predicate { kind, name, holds: is_overdrawn }] },
  )

  expect finding.failure == reason
  finding.report()
}

// Plain words are printed as they are, and others as a text in a tree is.
fn printed(words: Str) -> Text {
  is_plain = not words.char_list().any(char => char.is_unsafe_to_print())
  if is_plain { words } else { "{Tree.string("word", words)}" }
}

test "none of the caller's words can break a report's lines" (words: Text) {
  (kind, name, reason, other) = ("kind {words}", "name {words}", "one {words}", "two {words}")
  report = report_with(kind, name, reason, other)
  expect not report.char_list().any(char => char != '\n' and char.is_unsafe_to_print())

  lines = report.lines().map(line => "{line}")
  expect lines[..2] == [
    "[?a, ?b] where ?a is any {printed(kind)} that is {printed(name)}, ?b is any {printed(kind)}",
    "Fails with: {printed(reason)}",
  ]

  expect lines[6..] == [
    "Limits:",
    "  [1, 1] passes: ?a must be {printed(name)}",
    "  [-1, x] passes: ?b must be of the kind {printed(kind)}",
    "Other failures:",
    "  [0, 1] fails with: {printed(other)}",
    "Not shown to matter:",
    "  the root must be [_, _]",
  ]
}
