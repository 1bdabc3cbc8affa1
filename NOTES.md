# Notes

## Open questions about the spec
None.

## Rules that must always hold
These hold however far a bound moved, and wherever a search was cut short.
1. My original failure fits the template.
2. No input that was seen to pass fits the template, and nor does one that failed in another way,
   however it's lined up and whenever it was tried.
3. Each wildcard and each gap needs the required number of valid trials that failed the way that my
   original did, and only replaced that wildcard or added items in that gap. The template needs as
   many with every wildcard replaced and items in every gap.
4. An invalid input never supports a wildcard, a bound or a gap, and never rules one out or stops it.
5. The trials that I'm shown are the calls that my test really got, with the answers that it gave.
6. Each example of a limit really passed, doesn't fit, and would fit without the one rule that it's
   shown for.
7. My test only gets nodes from the generator or the original.
8. My test is never called more than `max_calls` times, and every call counts. The calls are the
   first of those that the search would make without the option, in the same order. A finding says
   that it was cut short just when the search wanted another call, and is otherwise the one that I'd
   get without the option.
9. A search only pays for what it tries. Its time and memory don't depend on how high `max_groups`
   is set, and with `gaps` off it spends no call on gaps and finds none.

## Other rules that a user would notice
### Trials
- The original is tested just once, at the start. If a flaky test both passes and fails some other
  input, the pass decides.
- The generator's values are all drawn at the start, whatever `max_calls` is.
- A replacement that the generator repeats is only tested again once every different value that was
  drawn has been tried. A value that equals the original part never counts.
- Invalid inputs use up draws. A part stays as it is if its draws run out before enough are valid,
  and isn't then tried with a condition. Together with other wildcards, it gets as many inputs as
  there are draws of one kind.
- These trials come on top of the required number, and can only rule a wildcard out or draw its
  bound back:
  - the part's neighbors, the extremes that were drawn and the original's other parts of its kind.
    If a neighbor or an extreme is invalid, the next one takes its place, until one is valid.
  - the same value as each earlier wildcard that can share one, in at most `required` calls
  - from the third wildcard on, up to `required` different valid inputs that replace it and only
    some of the earlier ones
  - up to `required` inputs with each bound that has moved at its end
- When a pass shows that an earlier wildcard or gap was wrong, that one and those after it are
  withdrawn and tried again, and so is a part that had too few valid inputs alongside them. If no gap
  still stands, the wildcards come first.

### Ties, conditions and bounds
- A group with a place that has just been tied isn't tried, but still counts toward `max_groups`.
- The parts that are left to tie are those that can't be anything by themselves. Their value is
  listed as not fully searched even if they go on to get a tie or conditions, since a group that
  wasn't tried might have done better. After a withdrawal that undoes those, they're counted afresh.
- No condition says that two parts differ, so they may get ones like even and odd.
- If two conditions admit the same number of draws, the stricter is tried first. A caller's own
  condition comes first in a tie, whichever is stricter. A bound only takes the place of a condition
  that holds if it can move far enough to admit more draws.
- Bounds move one at a time, each as far as it can, so the first takes all the slack that they
  share. A later part may then stay fixed, if its own bound can't move and too few draws lie beyond
  it.
- Any pass may stop a bound, even one that needs another wildcard at its extreme.
- A bound only gets a plain name, such as "positive", if the draws reach that far.

### Gaps
- A gap gets as many runs of each length as there are draws. If the run of 20 is invalid, another
  takes its place, up to `required` times.
- An item that's to become a gap needs support for items added just before or just after it. Runs
  are then tried in its place too. It stays if the original is invalid without it, or if its list
  can't get any longer.
- A gap gets as many random choices of empty gaps and replaced wildcards as there are draws, and is
  kept even if none of them is valid. A gap that isn't empty in one has one to three drawn items.
- An added item of the wrong kind breaks a rule of its own: "each item added to the root must be of
  the kind int". Like a wildcard's kind, it may get a limit, but is never "not shown to matter".
- A list with gaps that has too few items is lined up with none of them left over, and any of
  the template's items may be the ones that have gone. A list with no gap goes place by place.

### Limits and reports
- The search for a limit tries the `required` nearest inputs that break the rule, and then gives up.
  The nearest has the fewest changed nodes, and then the least change in numbers and texts' lengths.
  With `gaps` off, lists are compared place by place for that.
- A bound's limit is lined up in whichever way brings its value nearest to the bound. Of two that
  are as near, it's the nearer to the original. A value that the bound can't measure comes last.
- A tag that could be misread, such as `?a`, `7`, `...` or `,`, is printed in single quotes.
- A reason, a kind or a predicate's name that holds a control character, such as a line break, a tab
  or a mark that turns the text's direction, is printed quoted and escaped, as a text in a tree is.

### A search that's cut short
- It leaves out a wildcard or a gap that it was still trying, even one that had its required trials
  and only had a bound left to move. One that had been withdrawn stays out.
- It lists the values with too many groups as it last counted them. It doesn't list one that it
  hadn't come to, or had begun to count afresh.
