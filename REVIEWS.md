# Reviews

## 2027-01-08, of 41f605e (after `max_calls`)
I found two bugs, both of speed, and no answer that breaks a rule in SPEC.md or TICKET.md's "must
hold".

**What I tried.** I ran 10,000 generated searches of nested trees, with invalid inputs, rare passes,
other failures, small budgets, and gaps on and off. Each was run again with `max_calls` at its full
count, one below that and at a random call. None panicked, and the calls, `was_cut_short` and the
report's ending were always right. By hand, I tried planted ties and bounds, sums, sortedness, the
ends of Int, odd tags and reasons, a list of 10,000, a tree 2,000 deep, a test that fails with a type
of its own, and one that calls `explain` itself. README.md's time for 400 moving bounds held.

Below, the options are the defaults, the generator draws ints from -100 to 100 and nothing else, and
an input that doesn't fail passes, unless a case says otherwise. The test takes no time. Times are
from `stet build`, with up to four runs at once.

### Bug 1: a list of 30 equal numbers with a limit on their sum takes over nine minutes
- **Input:** a list of n items that are all 50. The test fails if their sum is at least 25 × n, as
  for an order that's over its limit.
- **Right answer:** a template in seconds. The same test takes 1.3 s from the 30 numbers 36 to 65,
  and README.md gives 2 s for 100 numbers with moving bounds, and 60 s for 400. It advises shrinking
  first, but nothing warns of this cost for so small an input.
- **What it did:** with n = 30, it was stopped after 560 s with no finding. With `seed: 1` it was
  stopped after 240 s, and with `max_calls: 1_000_000` it hadn't made that many in 400 s. With
  `max_groups: 0`, it found 30 wildcards in 14 s.

  | n | Calls | Time |
  |-:|-:|-:|
  | 10 | 20,016 | 0.4 s |
  | 20 | 140,515 | 7 s |
  | 25 | 409,009 | 86 s |

### Bug 2: one gap after a row of ties takes minutes
- **Input:** `eq([1, 2, …, n], [1, 2, …, n])`, with `gaps` on. The test fails if the first list equals
  the first n items of the second.
- **Right answer:** n ties and one gap, at the second list's end, in seconds. With `gaps` off, n = 100
  takes 1.5 s. README.md warns that ties among gaps may need each combination of their values, but
  here there's only one way to line up an input that fits, so there's nothing to choose.
- **What it did:** n = 50 took 50 s, against 0.5 s with `gaps` off, for only 250 more calls. n = 70
  took 158 s, of which 101 s came between the last call and `explain` returning, and 38 s was
  `report()`. n = 100 was stopped after 400 s.

### For the owner to decide
README.md or NOTES.md allows the first four, but they could hurt a user.
1. **Bounds on a sum give away slack that's already gone.** From six 50s, with a test that fails
   if the sum is at least 150, the first can be anything, so the others all need to be at least 50.
   The template says at least 50, 44, 44, 43 and 46. So `[-100, 50, 49, 50, 50, 50]` fits and passes,
   though the same report shows that `[-100, 49, 50, 50, 50, 50]` passes. Each of the seeds 0 to 9
   gave some bound below 50.
2. **A condition can hide the real cause.** From `[3, 2, 1]`, with a test that fails on any unsorted
   list and a generator that also draws lists of 0 to 7 items, the template is "any row that is at
   least 3 long". One in six lists of three is sorted, and passes.
3. **`max_calls` doesn't limit the wait for a report.** From `[1, 1, 2, 2, …, 20, 20]`, with `gaps`
   on, the test fails if at least 20 items repeat an earlier one. With `max_calls: 8000`, `explain`
   returned 0.4 s after its last call, but `report()` took 110 s. And from a chain of 2,000 nested
   `cons` nodes, with `max_calls: 1`, `explain` took 20 s.
4. **A report that's cut short can state a limit that its trials disprove.** From `[90]`, with a
   test that fails from 10 up and `max_calls: 100`, it says `[9] passes: the part at [0] must be 90`,
   though other values had failed. Nothing says which part was still being tried.
5. **A tag's outer spaces aren't quoted.** The tags `7 ` and ` ...` are printed bare, so they look
   like a number and a gap, and a tag of one space looks like nothing.
