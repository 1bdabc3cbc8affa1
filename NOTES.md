# Notes

## Open questions about the spec
None.

## Rules that must always hold
1. My original failure fits the template.
2. No input that was seen to pass fits the template, and nor does one that failed in another way,
   however it's lined up and whenever it was tried.
3. A part is a wildcard only if the required number of valid replacements all failed the way that
   my original did, both alone and with every other wildcard replaced too.
4. An invalid input neither supports a wildcard or a gap nor rules one out.
5. The trials that I'm shown are the calls that my test really got, with the answers that it gave.
6. Each example of a limit really passed, doesn't fit, and would fit without the one rule that it's
   shown for.
7. Rules 1 to 3 hold however far a bound moved. An invalid input never stops a bound, and never
   supports one.
8. My test only gets nodes from the generator or the original.
9. A gap needs the required number of valid trials that added items there, changed nothing else and
   failed the way that my original did. The template needs as many with items in every gap and every
   wildcard replaced.
10. With `gaps` off, a template has no gaps, and no call of my test is spent on them.
11. My test is never called more than `max_calls` times. Every call counts, including the one for
    the original, those for invalid or repeated inputs, and those that look for limits.
12. A finding says that it was cut short just when the search wanted another call. Otherwise it's
    the finding that I'd get without `max_calls`. Either way, the calls that it made are the first
    of those that it would make without the option, in the same order.
13. The time and memory of a search depend on the groups that it tries, and not on how high
    `max_groups` is set.

## Other rules that a user would notice
- A replacement that the generator repeats counts again, and the test is run again, but only once
  every different value that was drawn has been tried. A value that equals the original part never
  counts.
- Invalid inputs use up a part's draws. So they never rule a wildcard out, but enough of them leave
  it unsupported, and the part stays as it is.
- A pass that also lost what's needed inside a node isn't that node's limit. So for `some(7)`,
  `none` passing doesn't show that `some` matters.
- Two failures are the same when the test gives the same reason, letter for letter.
- The original is tested just once, at the start. If a flaky test both passes and fails some other
  input, the pass decides.
- A part's neighbors, the extremes that were drawn and the original's other parts of its kind are
  tried on top of the required number. They can rule a wildcard out, but don't replace fresh draws.
  If a neighbor or an extreme is invalid, the next one takes its place, until one is valid.
- A wildcard is tried with the same value as each earlier one that can share one, in at most
  `required` calls. No condition says that two parts differ, so they may get ones like even and odd.
- From the third on, a wildcard also gets up to `required` different valid inputs that replace it
  and only some of the earlier ones. These too can only rule it out.
- A part stays as it is if its draws run out before enough are valid, and isn't then tried with a
  condition. Together with other wildcards, it gets as many inputs as there are draws of one kind.
- When a pass shows that an earlier wildcard was wrong, that one and those after it are withdrawn
  and tried again, and so is a part that had too few valid inputs alongside them.
- If two conditions admit the same number of draws, the stricter is tried first. A caller's own
  condition comes first in a tie, whichever is stricter. A bound only takes the place of a condition
  that holds if it can move far enough to admit more draws.
- Bounds move one at a time, each as far as it can, so the first takes all the slack that they
  share. A later part may then stay fixed, if its own bound can't move and too few draws lie beyond
  it.
- Beside a bound that has moved, each new wildcard also gets up to `required` inputs with those
  bounds at their ends. These can only rule it out, or draw its own bound back.
- A plain name has to be reached by the draws. If everything from 1 up fails, and the least of those
  that was drawn is 312, the report says "at least 312".
- Any pass may stop a bound, even one that needs another wildcard at its extreme.
- A bound's limit is the pass whose value lies nearest to the bound, however it has to be lined up
  for that, and then the nearest to the original. A value that the bound can't measure comes last.
- A gap gets as many runs of each length as there are draws, and a repeated run counts again. If the
  run of 20 is invalid, another takes its place, up to `required` times.
- An item that's to become a gap needs support for items added just before or just after it. Runs
  are then tried in its place too. It stays if the original is invalid without it, or if its list
  can't get any longer.
- A gap gets as many random choices of empty gaps and replaced wildcards as there are draws, and is
  kept even if none of them is valid. A gap that isn't empty in one has one to three drawn items.
  Unless they rule something out, they don't change what the other trials draw.
- An added item of the wrong kind breaks a rule of its own: "each item added to the root must be of
  the kind int". Like a wildcard's kind, it may get a limit, but is never "not shown to matter".
- A pass that turns up while gaps are tried can withdraw an earlier gap or a wildcard. The search
  then goes over what's left again, with the wildcards first if no gap still stands.
- A list with gaps that has too few items is lined up with none of them left over, and any of
  the template's items may be the ones that have gone. A list with no gap goes place by place.
- The search for a limit tries the `required` nearest inputs that break the rule, and then gives up.
  The nearest has the fewest changed nodes, and then the least change in numbers and texts' lengths.
  With `gaps` off, lists are compared place by place for that, however short they are.
- A tag that could be misread, such as `?a`, `7`, `...` or `,`, is printed in single quotes.
- A reason, a kind or a predicate's name that holds a control character, such as a line break, a tab
  or a mark that turns the text's direction, is printed quoted and escaped, as a text in a tree is.
- A group with a place that has just been tied isn't tried, but still counts toward `max_groups`.
- The parts that are left to tie are those that can't be anything by themselves. Their value is
  listed as not fully searched even if they go on to get a tie or conditions, since a group that
  wasn't tried might have done better. After a withdrawal that undoes those, they're counted afresh.
- A search that's cut short leaves out a wildcard or a gap that it was still trying, even one that
  had its required trials and only had a bound left to move. One that had been withdrawn stays out.
- A search that's cut short lists the values with too many groups as it last counted them. It
  doesn't list one that it hadn't come to, or had begun to count afresh.
- `max_calls` doesn't limit the calls of the generator, whose values are all drawn at the start.
