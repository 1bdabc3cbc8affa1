// Examples of searches with gaps, as a user of the package would see them.
import generalize { Gap, Options, Outcome, Predicate, Tree }
import random
import ./searches { explain_row, limits_of }
import /src/samples {
  fails_if, fails_on_twins, has_negative, hundreds, int, number_in, numbers_in, pair, row,
  rows_and_ints, word,
}

const with_gaps = Options { gaps: true }

test "two equal items can be anywhere in a list" {
  template = explain_row([0, 0], hundreds, fails_on_twins, with_gaps).template
  expect "{template}" == "[..., ?a, ..., ?a, ...] where ?a is any int"
  expect template.gaps
    == [0, 1, 2].map(spot => Gap { kind: "int", list: [], start: spot, end: spot })
  expect template.fits(row([5, 1, 7, 1]))
  expect not template.fits(row([1, 2, 3])) and not template.fits(row([1]))
  expect not template.fits(row(List.filled_by(1000, index => index)))
}

test "with gaps off, a list keeps its length" {
  finding = explain_row([0, 0], hundreds, fails_on_twins, Options {})
  expect "{finding.template}" == "[?a, ?a] where ?a is any int"
  expect finding.trials.all(trial => trial.input.children.size == 2)
}

fn operation(name: Str, key: Int, value: Int = 0) -> Tree {
  operands = [Tree.number("key", key), int(value)]
  Tree.node("operation", name, operands[..if name == "put" { 2 } else { 1 }])
}

fn cache_parts(kind: Str, edit rng: random.Rng) -> Tree? {
  key = rng.between(1, 1_000_000)
  match kind {
    "key" => Tree.number(kind, key)
    "operation" => operation(["put", "del", "get"][rng.below(3)], key, rng.between(-100, 100))
    else => hundreds(kind, edit rng)
  }
}

fn gets_a_deleted_key(script: Tree) -> Outcome {
  var is_deleted = Map<Tree, Bool>()
  for step in script.children {
    key: Tree = step.children[0]
    match step.label {
      :tag("put") => is_deleted[key] = false
      :tag("del") if is_deleted.has(key) => is_deleted[key] = true
      :tag("get") if is_deleted.get(key) == true => return :failed("stale")
      else => {}
    }
  }

  :passed
}

test "a list's own item can rule a gap out" {
  script = Tree.list("script", ["put", "del", "get"].map(name => operation(name, 0)))
  finding = generalize.explain(script, cache_parts, gets_a_deleted_key, with_gaps)
  expect "{finding.template}"
    == "[..., put(?a, ?b), ..., del(?a), get(?a), ...] where ?a is any key, ?b is any int"
  expect finding.report().contains(
    "\n  [put(0, 0), del(0), put(0, 0), get(0)] passes: "
      + "nothing may come between the parts at [1] and [2]\n"
  )
}

test "two lists can share an item anywhere" {
  finding = generalize.explain(pair(row([0]), row([0])), hundreds, input => {
    fails_if(input.children[0].children.any(item => input.children[1].children.has(item)))
  }, with_gaps)

  template = finding.template
  expect template.shape() == "pair([..., ?a, ...], [..., ?a, ...])"
  expect template.fits(pair(row([1, 2]), row([3, 2])))
  expect template.broken_rules(pair(row([1, 1]), row([2, 2]))).map(rule => template.describe(rule))
    == ["each ?a must be the same"]
}

test "a list inside a list has gaps too" {
  finding = generalize.explain(
    Tree.list("table", [row([-1])]),
    (kind, edit rng) => rows_and_ints(kind, edit rng, longest: 4, reach: 100),
    input => {
      fails_if(input.children.any(each => numbers_in(each).any(number => number < 0)))
    },
    with_gaps,
  )

  expect "{finding.template}" == "[..., [..., ?a, ...], ...] where ?a is any int that is negative"
  expect finding.template.gaps.map(gap => "{gap.kind} {gap.list} {gap.start}")
    == ["row [] 0", "int [0] 0", "int [0] 1", "row [] 1"]
}

test "a list of texts has gaps too" {
  finding = generalize.explain(
    Tree.list("row", [Tree.string("word", "hi"), word(0)]),
    (kind, edit rng) => if kind == "word" { word(rng.below(10)) } else { none },
    input => fails_if(input.children.any(item => item.label == :text(""))),
    Options { seed: each(0..20), gaps: true },
  )

  expect "{finding.template}" == `[..., "", ...]`
}

test "a list whose items have different kinds is searched as it is with gaps off" {
  (original, seed) = (Tree.list("row", [int(7), Tree.string("word", "hi")]), each(0..20))
  on = generalize.explain(original, hundreds, _ => :failed("boom"), Options { seed, gaps: true })
  off = generalize.explain(original, hundreds, _ => :failed("boom"), Options { seed })
  expect "{on.template}" == `[?a, "hi"] where ?a is any int`
  expect on.trials == off.trials and on.report() == off.report()
}

fn is_multiple_of_3(tree: Tree) -> Bool { number_in(tree) % 3 == 0 }

test "a caller's condition can stand between gaps" {
  predicate = Predicate { kind: "int", name: "a multiple of 3", holds: is_multiple_of_3 }
  options = Options { predicates: [predicate], seed: each(0..20), gaps: true }
  template =
    explain_row([1, 9], hundreds, n => fails_if(n.any(number => number % 3 == 0)), options).template
  expect "{template}" == "[..., ?a, ...] where ?a is any int that is a multiple of 3"
  expect template.fits(row([0])) and not template.fits(row([1, 2]))
}

test "of two gaps that only hold alone, the left one is kept" {
  finding = explain_row([7], hundreds, n => fails_if(n.first() == 7 or n.last() == 7), with_gaps)
  expect "{finding.template}" == "[..., 7]"
  expect finding.report().contains(" passes: nothing may come after the part at [0]")
}

test "a run of 20 can rule a gap out, even if most items are invalid" {
  (longer, least) = (each(Outcome.passed, :failed("bang")), each(-100, 0))
  finding = explain_row([7], hundreds, n => {
    if n.any(number => number < least) { return :invalid }
    if n.size > 8 { longer } else { fails_if(n.has(7)) }
  }, with_gaps)

  expect "{finding.template}" == "[7]"
}

test "invalid inputs neither rule a gap out nor support one" {
  unsigned = explain_row(
    [7],
    hundreds,
    n => if n.any(each => each < 0) { :invalid } else { fails_if(n.has(7)) },
    with_gaps,
  )
  expect "{unsigned.template}" == "[..., 7, ...]"
  single = explain_row(
    [7],
    hundreds,
    n => if n.size != 1 { :invalid } else { fails_if(n.has(7)) },
    with_gaps,
  )
  expect "{single.template}" == "[7]"
}

test "a gap gets each short run that's valid, however few are required" {
  (required, invalid_size) = (each(1, 2, 50), each(2, 3, 4, 99))
  finding = explain_row(
    [700],
    hundreds,
    n => if n.size == invalid_size { :invalid } else { fails_if(n.last() == 700) },
    Options { required, gaps: true },
  )

  expect finding.template.shape() == "[..., 700]"
  drawn = finding.support().filter(trial => trial.input != row([700, 700]))
  expect Set.of(drawn.map(trial => Int(trial.input.children.size)))
    == Set.of([2, 3, 4, 21].filter(size => size != invalid_size))
}

test "the list's own items and the run of 20 don't count toward a gap" {
  var left = each(4, 5)
  expected = if left == 5 { "[..., 700]" } else { "[700]" }
  finding = explain_row(
    [700],
    hundreds,
    n => {
      if n.size == 21 { left = 1000 }
      if n.last() == 700 and n[0] != 700 {
        if left == 0 { return :invalid }
        left -= 1
      }

      fails_if(n.last() == 700)
    },
    Options { required: 5, gaps: true },
  )

  expect finding.template.shape() == expected
}

fn has_eight_ones_before_a_two(numbers: [Int]) -> Bool {
  numbers.find_last_where(number => number == 2) is some(at)
    and numbers[..at].count(number => number == 1) >= 8
}

test "nine items that stay can have ten gaps, even if each only has room for one item" {
  longest = each(19, 1000)
  finding = explain_row(List.filled(8, 1) + [2], hundreds, n => {
    if n.size > longest { :invalid } else { fails_if(has_eight_ones_before_a_two(n)) }
  }, with_gaps)

  template = finding.template
  expect "{template}" == "[{"..., 1, ".repeat(8)}..., 2, ...]" and template.gaps.size == 10
  ones = List.filled(1000, 1)
  expect not template.fits(row(ones)) and template.fits(row(ones + [2]))
}

// The first part is a wildcard until the test turns against it, once a list has grown.
test "a pass among the gaps' trials can be blamed on a wildcard" {
  var has_turned = false
  finding = generalize.explain(pair(int(2), row([700])), hundreds, input => {
    numbers = numbers_in(input.children[1])
    if numbers.size > 1 { has_turned = true }
    is_even = input.children[0].as_number() is some(number) and number % 2 == 0
    fails_if(numbers.has(700) and (is_even or not has_turned))
  }, with_gaps)

  expect "{finding.template}" == "pair(?a, [..., 700, ...]) where ?a is any int that is even"
}

// The middle gap holds until the test turns against it, while the last one is being tried.
test "a late pass is blamed on the gap that caused it" {
  var has_turned = false
  finding = explain_row([700, 800], hundreds, n => {
    first = n.find(700) else return :passed
    last = n.find_last_where(number => number == 800) else return :passed
    if last < n.size - 1 { has_turned = true }
    fails_if(first < last and not (has_turned and n[first..last].any(number => number < 700)))
  }, with_gaps)

  expect finding.template.shape() == "[..., 700, 800, ...]"
}

test "a tag of three dots isn't printed as a gap" {
  original = Tree.list("row", [Tree.node("int", "...")])
  finding = generalize.explain(original, hundreds, input => {
    fails_if(input.children.last() == original.children[0])
  }, with_gaps)

  expect "{finding.template}" == "[..., '...']"
}

test "the items that needn't be there become gaps" {
  template =
    explain_row([4, 9, -1, 7], hundreds, n => fails_if(has_negative(n)), with_gaps).template
  expect "{template}" == "[..., ?a, ...] where ?a is any int that is negative"
  expect template.gaps.map(gap => (gap.start, gap.end)) is [(0, 2), (3, 4)]
  expect template.fits(row([-5]))
}

test "the items that hold another in its place stay" {
  finding = explain_row([4, 9, -1, 7], hundreds, n => fails_if(n.size > 2 and n[2] < 0), with_gaps)
  expect "{finding.template}"
    == "[?a, ?b, ?c, ...] where ?a is any int, ?b is any int, ?c is any int that is negative"
  for spot in 0..3 {
    expect finding.limits.any(limit => limit.rule == :no_gap([], spot))
  }
}

test "an item stays if it can't go along with those that have gone" {
  too_short = each(Outcome.passed, :failed("bang"), :invalid)
  finding = explain_row(
    [4, 9, -1, 7],
    hundreds,
    n => if n.size < 2 { too_short } else { fails_if(has_negative(n)) },
    with_gaps,
  )
  expect "{finding.template}"
    == "[..., ?a, ..., ?b, ...] where ?a is any int that is negative, ?b is any int"
}

test "an item stays if no items can be added beside it" {
  too_long = each(Outcome.passed, :invalid)
  finding = explain_row(
    [4, -1],
    hundreds,
    n => if n.size > 2 { too_long } else { fails_if(has_negative(n)) },
    with_gaps,
  )
  expect finding.template.shape() == "[?a, ?b]"
}

test "an item becomes a gap, though there's only room for both gaps once it has gone" {
  finding = explain_row(
    [700, 4],
    hundreds,
    n => if n.size > 3 { :invalid } else { fails_if(n.has(700)) },
    with_gaps,
  )
  expect finding.template.shape() == "[..., 700, ...]"
}

// The spots beside the item hold at first, but that pass would fit a gap at either of them.
test "a long run that passes in an item's place withdraws the gaps beside it too" {
  finding = explain_row(
    [400, 700],
    hundreds,
    n => fails_if(n.last() == 700 and (n.size < 20 or n.has(400))),
    with_gaps,
  )
  expect finding.template.shape() == "[?a, 700]"
}

test "every item can become a gap" {
  finding = explain_row([4, 9], hundreds, _ => :failed("boom"), with_gaps)
  expect "{finding.template}" == "[...]" and finding.template.fits(row([]))
  expect finding.report().ends_with("Not shown to matter:\n  the root must be a list of 0 or more")
}

test "a rule gets a limit, though an item that became a gap could stand in for its part" {
  finding = explain_row([-1, -1], hundreds, n => fails_if(has_negative(n)), with_gaps)
  expect finding.template.shape() == "[..., ?a, ...]"
  expect finding.limits is [limit] and numbers_in(limit.input).has(0)
}

test "a spot gets a limit, though it was ruled out by another failure" {
  finding = explain_row(
    [7],
    hundreds,
    n => match n {
      [.., 7] => :failed("boom")
      [.., 7, last] if last % 10 != 0 => :failed("bang")
      else => :passed
    },
    with_gaps,
  )

  expect finding.template.shape() == "[..., 7]"
  expect finding.limits.any(limit => limit.rule == :no_gap([], 1))
}

test "a list that needs enough items gets a limit with one too few" {
  finding = explain_row(
    [4, 700],
    hundreds,
    n => match n {
      [_, 700, ..] => :failed("boom")
      else => :passed
    },
    with_gaps,
  )

  expect limits_of(finding)[0] == "[700]: the root must be a list of 2 or more"
}

test "another failure is shown by an input that adds the fewest items" {
  finding = explain_row(
    [700, 800, 900],
    hundreds,
    n => match n {
      [700, 800, 900] | [700, 800, 900, _] => :failed("boom")
      [_, 700, 800, 900] | [700, 800, 900, ..] => :failed("bang")
      else => :passed
    },
    with_gaps,
  )

  expect finding.report().contains("[700, 700, 800, 900] fails with: bang")
}
