# generalize

When a test fails on some input, even a small one leaves you guessing which details matter. This
Stet package turns that one failing value into a template. The template shows which parts can be
anything, which must be equal and which must stay exactly as they are. It comes with the trials that
support it, and with nearby inputs that pass.

## Try it
The package has one main function, `explain`. You give it the failing value as a tree, a generator
of replacements and your test. To try it, make a program in some other folder, and add the package
to it. DIR is the path of this folder.
```sh
stet new try tool empty
cd try
stet add DIR you/generalize
```
Put this in src/main.stet:
```stet
import random
import you/generalize { Outcome, Tree }

// The code under test. It's wrong when its arguments are equal and negative.
fn larger(a: Int, b: Int) -> Int { if a > b { a } else if b > a { b } else { a.abs() } }

fn check(input: Tree) -> Outcome {
  [first, second] = input.children else return :invalid
  a = first.as_number() else return :invalid
  b = second.as_number() else return :invalid
  if larger(a, b) == max(a, b) { :passed } else { :failed("wrong answer") }
}

fn generate(kind: Str, edit rng: random.Rng) -> Tree? {
  if kind == "int" { Tree.number("int", rng.between(-100, 100)) } else { none }
}

fn main() {
  failing = Tree.node("call", "larger", [Tree.number("int", -3), Tree.number("int", -3)])
  finding = generalize.explain(failing, generate, check)
  Console.print(finding.report())
}
```
Then `stet run` prints this report:
```
larger(?a, ?a) where ?a is any int that is negative
Fails with: wrong answer
Supported by 62 trials of 51 different inputs, such as:
  larger(-86, -86)
  larger(-34, -34)
  larger(-18, -18)
Limits:
  larger(0, 0) passes: ?a must be negative
  larger(-4, -3) passes: each ?a must be the same
Not shown to matter:
  the root must be larger(_, _)
```
The first line is the template. Its `?a` is a *wildcard*, which stands for any value of a kind. This
one has a *condition*, since it must be negative, and it's a *tie*, since its two places must be
equal. A condition with a threshold, such as "negative" or "at least 10", is a *bound*. Each thing
that a template asks of an input is a *rule*, and an input *fits* if it meets them all. A *trial* is
a call of your test, and a rule's *limit* is a trial that passed and broke only that rule.

For a longer example, run `stet run demo/main.stet` in this folder. It finds that a simplifier goes
wrong on any expression divided by itself.

## What you supply
- **The failing value is a tree.** You make it with `Tree.node(kind, tag, children)`,
  `Tree.list(kind, items)`, `Tree.number(kind, n)` and `Tree.string(kind, text)`. A part is only
  replaced by another of its kind. Your test reads a tree's `kind`, `label` and `children`, or calls
  `at(place)`, where a place lists the child to take at each level.
- **The generator** returns a random tree of the kind that it's asked for, or none if it has
  none. The search only uses nodes from the generator and from the original, so have the generator
  produce edge cases, such as 0, now and then.
- **The test** returns `:passed`, `:failed(reason)` or `:invalid`. Two failures are the same if
  their reasons are equal, so keep the input's own values out of the reason. If the code under test
  can panic, call it inside `tasks.isolated`, and turn the panic into a reason.

`explain` fails with `NotAFailure` if the original doesn't fail, and with `WrongKind` if the
generator returns another kind than it was asked for. If either of your functions fails, the search
stops and passes that on. A fourth argument, such as `generalize.Options { required: 200 }`, sets
these:

| Option | Default | What it sets |
|-|-|-|
| `required` | 50 | How many valid replacements have to fail the same way before a part is a wildcard |
| `draws_per_replacement` | 40 | How many values are drawn of each kind, for each one that's required. Raise it if fewer than 1 in 40 are valid, or meet a condition |
| `max_groups` | 256 | How many groups are tried among the places that hold one value, before all of them are tried as one |
| `predicates` | `[]` | Your own conditions, such as `Predicate { kind: "row", name: "sorted", holds: is_sorted }` |
| `seed` | 0 | The same seed gives the same search |
| `gaps` | false | Whether to look for [gaps](#gaps) in lists. Your test then gets lists of any length |
| `max_calls` | none | How many times your test may be called, which is at least 1. A search that wants more is [cut short](#stopping-early) |

## What you get
`explain` returns a `Finding`.

| In a `Finding` | What it is |
|-|-|
| `report()` | A summary like the one above |
| `template` | It prints as the report's first line, and has `fits(input)`, `broken_rules(input)`, `describe(rule)`, `wildcards`, each with its `kind`, `places` and `condition`, and `gaps` |
| `support()` | The trials that fit the template and failed as the original did |
| `limits` | For each rule of the template, the nearest input that was seen to pass and would fit without that rule, if there was one. For a bound, it's the one whose value lies nearest to the bound |
| `unconfirmed` | The rules that no trial showed to matter, as when a part has no generator or no valid replacement, or a node only holds the parts that matter |
| `not_fully_searched` | Each value whose places were left to tie in more groups than `max_groups`, so a tie may have been missed. The report lists these under "Not fully searched:". Raise `max_groups` to try the rest: n places have 2ⁿ − n − 2 groups. Only those that are tried cost any time or memory |
| `was_cut_short` | Whether the search stopped because it wanted more calls than `max_calls` |
| `trials` | Each input that was tested after the original, with its outcome |

### Gaps
With `gaps: true`, a template also says where a list can have other items. A gap prints as `...`,
and stands for zero or more values of the kind of the list's items. For a stale cache, you might
get:
```
[..., put(?a, ?b), ..., del(?a), get(?a), ...] where ?a is any key, ?b is any int
```
An input fits if some one way of lining up its lists with the template meets every rule. A list with
a gap only needs its kind and enough items, and each spot in it with no gap is a rule of its own:
```
[put(0, 0), del(0), put(0, 0), get(0)] passes: nothing may come between the parts at [1] and [2]
```
One input may be the limit of several rules, and `broken_rules` goes by a lining up that breaks the
fewest. For nearness, an item that's added or removed changes only its own nodes.

Each of `template.gaps` has a `kind`, the place of its `list` in the original, and a `start` and an
`end`. It takes the place of the original's items from `start` up to, but not including, `end`. If
the two are equal, it lies just before the item at `start`, or at the list's end.

### Stopping early
If your test is slow, say how many calls you can afford, as in `Options { max_calls: 200 }`. Every
call counts, including the one for the original, those for invalid or repeated inputs, and those
that look for limits. The search makes the same calls in the same order as it would without the
option, and if it needs no more than that, you get the same finding.

If it wants another call, it stops there. The finding's `was_cut_short` is then true, and its report
ends with:
```
Not fully searched:
  the search stopped at max_calls (200)
```
The template has the wildcards and gaps that had been found, and the rest of the original stays as
it is. The support, limits, other failures and `unconfirmed` come from the trials that were made.

## What's proved and what's only tested
In short, it's proved that a template agrees with its trials. Your original fits it, no trial that
passed does, and each wildcard and gap has the required support. That the search finds a good
template, and that the report prints it correctly, is only tested.

### Proved
These hold of every finding that `explain` returns, whatever the generator and the test answer, even
if the test is flaky, however far a bound moved, and wherever the search was cut short.
- An input fits a template with no gaps just when it's the original with nothing changed outside the
  wildcards, and each wildcard has one value in all of its places, of its kind and meeting its
  condition.
- With gaps, an input fits just when it can be *lined up* to do that. Its lists' items are paired in
  order with the template's, and any that are left over lie in gaps and are of the right kind.
- The original fits the template.
- The first call of your test is for the original, and the finding's reason is the one that it gave.
- No trial that passed fits the template, however it's lined up, and nor does one that failed for
  another reason.
- At least `required` trials of each of these sorts failed for the finding's reason. A repeated
  input counts again, so they needn't be different.
  - For each wildcard, trials that replaced it and changed nothing else.
  - For each gap, trials that added items there and changed nothing else.
  - If there are any wildcards or gaps, trials that fit with every wildcard replaced and items in
    every gap.
- Invalid trials aren't among those. An invalid trial never withdraws a wildcard or a gap, and the
  check that accepts one gives the same answer without them.
- Each limit is a trial that passed, doesn't fit, and can be lined up to break no rule but its own.
  So the limit for a node still has each fixed part, condition and tie that the template has inside
  that node.
- If the template has no gaps, `broken_rules` lists just the rules that an input breaks.
- No two of a template's wildcards get the same name.
- Without `max_calls`, the finding wasn't cut short.

[src/meaning.stet](src/meaning.stet) and [src/lining_up.stet](src/lining_up.stet) define fitting and
breaking a rule for these proofs, without using the code that they're about.

### Where the proofs stop
- They don't show that a search ends, or that it never panics.
- The search isn't proved. Every wildcard or gap that it proposes is checked against the trials, and
  dropped if they don't bear it out. It's that check that's proved, so a search that found no
  wildcards, gaps or limits would meet every claim.
- They're about the trials that the finding lists. It's only tested that this list has every call of
  your test after the first, with the input that your test got and the answer that it gave.
- The function that counts your test's calls is proved to count each one that it makes, to refuse
  one just when the count is at `max_calls`, and to remember whether it has refused. That a whole
  search keeps to that count is only tested.
- They're about the template's `original`, `wildcards` and `gaps`, and not about the text that's
  printed.

### Checked at run time
A wildcard that would overlap another, or be added after a gap, is a bug in the search, and panics.
So does a gap that would lie inside a wildcard, or cover anything but a wildcard with no condition
and no tie.

### Only tested
Most of these are tested on generated searches, against a separate model or a planted template.
- A search never calls your test more than `max_calls` times, and makes the first of the calls that
  it would without the option. It says that it was cut short just when it wanted another, and
  otherwise its finding is the same.
- The printed template says what fits, and no tag is printed exactly as something else would be. No
  reason, kind or predicate's name breaks up the report's lines.
- The search finds the wildcards, ties and conditions that are there to find, including your own
  predicates, and finds the same ones when most inputs are invalid.
- A bound stands at a value that failed, no valid draw was left between it and what stopped it, and
  the stretch that it gained has trials of its own.
- Your test only gets nodes from the generator or the original.
- Invalid inputs never make the search give up on a part while it has draws left.
- The search finds a pass that's hidden in one setting of up to six flags, in two parts being equal,
  or at an edge of the valid values.
- It finds the gaps that are there to find, and the original failed without the items that became
  gaps.
- It finds a pass that's hidden in one choice of which lists are empty and which flags are on, among
  up to three of them.
- With gaps, `broken_rules` goes by a lining up that breaks the fewest.
- A rule has a limit if a trial passed that would fit without it, and that limit is the nearest.
- `support()`, `unconfirmed` and `not_fully_searched` list what they should.

The report's wording, how gaps are printed, the runs that a gap is tried with, the options' budgets,
the refusals, the order in which values are tried and what a search keeps when it's cut short are
tested by examples. So is the speed of a few large searches.

## Known limits
### A template can be too wide
- It rests on samples, so an input that wasn't tried may fit it and still pass. It says nothing
  about invalid inputs.
- Even an obvious pass can fit. Bounds on a sum can be too wide, and "at least 3 long" can stand in
  for "unsorted". A gap can let in the very value whose absence is the cause, as for a list with no
  0, or a key that isn't in a list.
- A few passing values inside a long stretch of a bound can be missed. So can a pass that needs one
  choice among very many of which gaps are empty and which wildcards are replaced.

### A template can be too narrow
- It may not be the only template that holds, or the widest. A rule's limit shows that the rule
  can't just be dropped, and not that every input that breaks it passes.
- A wildcard has at most one condition. It can't be a range, or be less than another wildcard, so a
  report may say "must be 15" though 14 fails too.
- A bound is only as exact as the draws. If your test fails from 10 up, and the generator only gives
  multiples of 25, you get "at least 25".

### A report can mislead
- One that's cut short may say that a part must stay as it is, though the search was still trying
  that part or never came to it. A longer search might also have withdrawn one of its wildcards or
  gaps. Limits are looked for last, so there may be fewer, or farther ones.
- For a list of 256 items or more, a limit or another failure that's shown may not be the very
  nearest. With `gaps` on, the items that two lists share at their start and end are left out, and
  if both still have 256 or more, those are compared place by place.
- A tag's outer spaces aren't quoted.

### A search can be slow
- Every trial is kept, so memory grows with the square of the original's size, and time faster
  still. Shrink a counterexample first.
- `max_calls` doesn't limit the time. With one call, a chain 2,000 deep took 23 s. With 8,000 calls
  and `gaps` on, the report on 20 repeated numbers took two minutes.
- With `gaps` on, a table that only has to be long is slow. For 30 rows of 30 it took 19 s, against
  1.5 s with it off, and 60 rows of 60 were stopped after 150 s.
- One gap after many items that stay is slow too. For 400 items it takes 33 s.
- Many ties among many gaps are slow, since `fits` may have to try each combination of their values.
  One tie takes 10 ms on a list of 1,000, but for two, a list of 1,000 that nearly fits in many ways
  took 3 s, and 18 s for `broken_rules`. A search and its report took 0.4 s with 10 ties in one
  list, and 8 s with 15. With 20, it was stopped after 40 s.
- The times in the [tables of costs](#what-it-costs) depend on the input. Another list of 400 moving
  bounds took 134 s.

## How it searches
It takes the largest parts first. Each is replaced alone, and then beside the wildcards found so
far: with the same value as one of them, with some of them replaced, and with all of them replaced.
If a later trial shows that a wildcard or a gap was wrong, it's withdrawn and tried again.

Equal parts that can't go by themselves are tried in groups that share one value, smallest group
first. What's left is tried with a condition, widest first: negative, positive, not negative, not
positive, nonzero, even, odd, any number, nonempty, at least or at most the original's value, or at
least its length.

A bound is "at least", "at most", "at least N long", or a plain name for one, such as "positive". It
moves outward from the original through the drawn values, skipping the invalid ones, and only to a
value that failed the same way. It stops where the next valid one passes or fails in another way,
alone or beside the other wildcards. So if your test fails from 10 up, both 90 and 100 give "at
least 10". The stretch that a bound gains gets `required` valid trials of its own, or all of its
valid draws if there are fewer.

Equal parts have so many places and groups that some can miss a rare pass by luck. So once their
trials have led to a withdrawal three times, the search reuses the passes that it has seen. A
wildcard is first tried with what ruled it out in an equal part's places, and a bound is also tried
in the input that stopped the last one.

Gaps are found after the wildcards, from left to right, in every list outside them that has items,
all of one kind.
- A gap needs `required` valid trials that add runs of one, two and three drawn items there. A run
  of 20 and each of the list's own items are tried on top of those, and can only rule it out.
- The template needs as many with items in every gap and every wildcard replaced.
- A wildcard with no condition and no tie becomes a gap itself, if that gap holds and the original
  still fails the same way without it and those that have already gone.
- When an item is to become a gap, and for each gap that's tried while such a gap stands, up to
  `required` different valid inputs that would fit are tried too. Each has a random choice of which
  gaps are empty and which wildcards are replaced. These come on top of the required trials, and can
  only rule something out.

## What it costs
With the defaults, a wildcard costs up to about 250 valid calls of your test, and about twice that
if its bound moves. A bound that has to be drawn back pays that again each time. A part that matters
costs a few, and a node that only holds such parts about 50. Invalid inputs come on top, and can
cost a part or group a few thousand calls. The tables are for a test that takes no time.

| A list of numbers that | Calls | Time | Memory |
|-|-:|-:|-:|
| has 100, and all can be anything | 24,000 | 0.6 s | 140 MB |
| is the same, but half of the draws are invalid | 94,000 | 1.2 s | 260 MB |
| has 100, and each has a bound that moves | 56,000 | 2 s | 160 MB |
| has 400, and all can be anything | 100,000 | 11 s | 2 GB |
| has 400, and each has a bound that moves | 230,000 | 60 s | 2.2 GB |
| has 30 equal ones, and a limit on their sum | 15,000 | 0.4 s | 30 MB |
| has 100 equal ones, and a limit on their sum | 51,000 | 8 s | 210 MB |
| has 20 equal ones, and every change is invalid | 350,000 | 2 s | 300 MB |

A gap costs about 100 valid calls, or 150 with those choices, and one more for each different item
of its list. Invalid inputs come on top, and can cost a gap a few thousand.

| A list of numbers, with `gaps` on, that | Calls | Time | Memory |
|-|-:|-:|-:|
| has 100 that stay, with 101 gaps | 21,000 | 0.6 s | 140 MB |
| has 100, and all become one gap | 74,000 | 1.3 s | 380 MB |
| has 200 with a bound each, and 201 gaps | 137,000 | 16 s | 1.7 GB |
| starts with the 100 of another list, with 100 ties and one gap | 24,000 | 6 s | 170 MB |
| has 300, and all become one gap | 346,000 | 16 s | 4.4 GB |
| has 400 that stay, and one gap after them | 1,600 | 33 s | 20 MB |
| only has to be 2,048 long, with rows of up to 4,096 drawn | 58 | 4.5 s | 730 MB |

Without ties, `fits` takes time in proportion to the input's size. Ties are quick too if each has a
place that's in no list with more than one gap.

## Working on the package
- [generalize.stet](generalize.stet) has all that a caller can use, and src/ has the code. To follow
  a search, start at [src/explain.stet](src/explain.stet). A .tests file beside a module tests that
  module, and src/samples.tests has the trees and generators that all of the tests share.
- tests/ holds the tests that use the package as a caller does, with a file for each subject. It
  also holds their helpers, in searches.tests and generated.tests, and the slow models that they're
  checked against, in model.tests and gap_model.tests. `stet test` runs them.
- test/ holds scripts that time large searches in a real build, since a test's clock isn't real.
  `stet test --scripts` runs those too.
- `stet prove` proves the claims, and [NOTES.md](NOTES.md) lists the rules that a change has to
  keep.
