// Once an item has become a gap, a template lets in lists without it. These tests hide passes among
// those, and expect the template to leave them out.
import generalize { Finding, Options, Outcome, Tree }
import random
import /src/samples { fails_if, hundreds, row }

fn flag(is_on: Bool) -> Tree { Tree.node("flag", "{is_on}") }

fn ints_and_flags(kind: Str, edit rng: random.Rng) -> Tree? {
  if kind == "flag" { flag(rng.chance(0.5)) } else { hundreds(kind, edit rng) }
}

// The judge is given the lengths of the two lists.
fn explain_merge(seed: Int, judge: fn(Int, Int) -> Outcome) -> Finding {
  generalize.explain(
    Tree.node("call", "merge", [row([1]), row([2])]),
    ints_and_flags,
    input => judge(input.children[0].children.size, input.children[1].children.size),
    Options { seed, gaps: true },
  )
}

fn send(numbers: [Int], is_on: Bool) -> Tree {
  Tree.node("call", "send", [row(numbers), flag(is_on)])
}

// Every input fails as the original does, except that `send([], false)` has this outcome.
fn explain_send(seed: Int, outcome: Outcome) -> Finding {
  generalize.explain(
    send([1], true),
    ints_and_flags,
    input => if input == send([], false) { outcome } else { :failed("boom") },
    Options { seed, gaps: true },
  )
}

test "a list keeps an item if it passes when it's the only empty one" {
  finding = explain_merge(each(0..20), (first, second) => fails_if(first == 0 or second > 0))
  expect "{finding.template}" == "merge([...], [..., ?a, ...]) where ?a is any int"
  expect finding.report()
    .lines()
    .has("  merge([1], []) passes: the part at [1] must be a list of 1 or more")
}

test "a list keeps an item if it can't be empty once a wildcard is replaced" {
  outcome = each(Outcome.passed, :failed("bang"))
  finding = explain_send(each(0..20), outcome)
  expect "{finding.template}" == "send([..., ?a, ...], ?b) where ?a is any int, ?b is any flag"
  limit = "  send([], false) passes: the part at [0] must be a list of 1 or more"
  expect finding.report().lines().has(limit) == (outcome == :passed)
}

test "a later gap is ruled out by a pass that needs an earlier one to be empty" {
  finding = explain_merge(each(0..20), (first, second) => fails_if(first > 0 or second < 2))
  expect "{finding.template}" == "merge([...], [?a]) where ?a is any int"
}

test "an empty gap that's invalid or fails the same way rules nothing out" {
  seed = each(0..20)
  expect "{explain_send(seed, :invalid).template}" == "send([...], ?a) where ?a is any flag"
  expect "{explain_merge(seed, (_, _) => :failed("boom")).template}" == "merge([...], [...])"
}

// Explains [700], whose item becomes a gap. The judge is given the number of calls so far.
fn explain_by_call(judge: fn(Int) -> Outcome) -> Finding {
  var calls = 0
  generalize.explain(
    row([700]),
    hundreds,
    _ => {
      calls += 1
      judge(calls)
    },
    Options { gaps: true },
  )
}

// This search has no limit to look for, so its last calls are the mixes.
test "a gap gets the required number of different mixes, and invalid ones don't count" {
  trials = explain_by_call(_ => :failed("boom")).trials
  mixes = Set.of(trials.last_items(50).map(trial => trial.input))
  expect mixes.size == 50 and mixes.has(row([]))

  before = trials.size + 1 - 50
  finding =
    explain_by_call(call => if before < call <= before + 300 { :invalid } else { :failed("boom") })
  expect finding.trials.size == trials.size + 300

  none_valid = explain_by_call(call => if before < call { :invalid } else { :failed("boom") })
  expect none_valid.template.shape() == "[...]"

  // The call before them is the last of the required trials.
  one_short = explain_by_call(call => if before <= call { :invalid } else { :failed("boom") })
  expect one_short.template.shape() == "[..., ?a, ...]"
}

// What an argument of a call is like. In the original, each list has an item and each flag is on.
type Argument = list(Bool) | flag(Bool)
type Arguments = List<Argument> where 2 <= it.size <= 3

fn call_with(arguments: [Argument], as_original: Bool = false) -> Tree {
  Tree.node("call", "f", arguments.map(argument => match argument {
    :list(has_items) => if has_items or as_original { row([1]) } else { row([]) }
    :flag(is_on) => flag(is_on or as_original)
  }))
}

fn arguments_of(call: Tree) -> List<Argument> {
  call.children.map(child => if child.label is :list {
    Argument.list(not child.children.is_empty())
  } else {
    :flag(child.value == flag(true))
  })
}

test "a template leaves out any one choice of empty lists and flags that doesn't fail the same way" (
  hidden: Arguments,
  passes: Bool,
  seed: Int,
) {
  set_time_limit(120s)
  original = call_with(hidden, as_original: true)
  outcome = if passes { Outcome.passed } else { :failed("bang") }
  finding = generalize.explain(
    original,
    ints_and_flags,
    input => if input != original and arguments_of(input) == hidden {
      outcome
    } else {
      :failed("boom")
    },
    // With this many, chance alone misses one choice in eight about once in a million searches.
    Options { required: 100, draws_per_replacement: 5, seed, gaps: true },
  )

  expect finding.template.fits(call_with(hidden)) == (call_with(hidden) == original)
}
