# Reviews

## 2027-01-08, of 41f605e (after `max_calls`)
I found two bugs, both of speed, and no answer that breaks a rule in SPEC.md or TICKET.md's "must
hold".

**What I tried.** I ran 10,000 generated searches of nested trees, with invalid inputs, rare passes,
other failures, small budgets, and gaps on and off. Each was run again with `max_calls` at its full
count, one below that and at a random call. None panicked, and the calls, `was_cut_short` and the
report's ending were always right. By hand, I tried planted ties and bounds, sums, sortedness, the
ends of Int, odd tags and reasons, a list of 10,000, a tree 2,000 deep, a test that fails with a type
of its own, and one that calls `explain` itself. README.md's time for 400 moving bounds held.

Below, the options are the defaults, the generator draws ints from -100 to 100 and nothing else, and
an input that doesn't fail passes, unless a case says otherwise. The test takes no time. Times are
from `stet build`, with up to four runs at once.

### Bug 1: a list of 30 equal numbers with a limit on their sum takes over nine minutes
- **Input:** a list of n items that are all 50. The test fails if their sum is at least 25 × n, as
  for an order that's over its limit.
- **Right answer:** a template in seconds. The same test takes 1.3 s from the 30 numbers 36 to 65,
  and README.md gives 2 s for 100 numbers with moving bounds, and 60 s for 400. It advises shrinking
  first, but nothing warns of this cost for so small an input.
- **What it did:** with n = 30, it was stopped after 560 s with no finding. With `seed: 1` it was
  stopped after 240 s, and with `max_calls: 1_000_000` it hadn't made that many in 400 s. With
  `max_groups: 0`, it found 30 wildcards in 14 s.

  | n | Calls | Time |
  |-:|-:|-:|
  | 10 | 20,016 | 0.4 s |
  | 20 | 140,515 | 7 s |
  | 25 | 409,009 | 86 s |

### Bug 2: one gap after a row of ties takes minutes
- **Input:** `eq([1, 2, …, n], [1, 2, …, n])`, with `gaps` on. The test fails if the first list equals
  the first n items of the second.
- **Right answer:** n ties and one gap, at the second list's end, in seconds. With `gaps` off, n = 100
  takes 1.5 s. README.md warns that ties among gaps may need each combination of their values, but
  here there's only one way to line up an input that fits, so there's nothing to choose.
- **What it did:** n = 50 took 50 s, against 0.5 s with `gaps` off, for only 250 more calls. n = 70
  took 158 s, of which 101 s came between the last call and `explain` returning, and 38 s was
  `report()`. n = 100 was stopped after 400 s.

### For the owner to decide
README.md or NOTES.md allows the first four, but they could hurt a user.
1. **Bounds on a sum give away slack that's already gone.** From six 50s, with a test that fails
   if the sum is at least 150, the first can be anything, so the others all need to be at least 50.
   The template says at least 50, 44, 44, 43 and 46. So `[-100, 50, 49, 50, 50, 50]` fits and passes,
   though the same report shows that `[-100, 49, 50, 50, 50, 50]` passes. Each of the seeds 0 to 9
   gave some bound below 50.
2. **A condition can hide the real cause.** From `[3, 2, 1]`, with a test that fails on any unsorted
   list and a generator that also draws lists of 0 to 7 items, the template is "any row that is at
   least 3 long". One in six lists of three is sorted, and passes.
3. **`max_calls` doesn't limit the wait for a report.** From `[1, 1, 2, 2, …, 20, 20]`, with `gaps`
   on, the test fails if at least 20 items repeat an earlier one. With `max_calls: 8000`, `explain`
   returned 0.4 s after its last call, but `report()` took 110 s. And from a chain of 2,000 nested
   `cons` nodes, with `max_calls: 1`, `explain` took 20 s.
4. **A report that's cut short can state a limit that its trials disprove.** From `[90]`, with a
   test that fails from 10 up and `max_calls: 100`, it says `[9] passes: the part at [0] must be 90`,
   though other values had failed. Nothing says which part was still being tried.
5. **A tag's outer spaces aren't quoted.** The tags `7 ` and ` ...` are printed bare, so they look
   like a number and a gap, and a tag of one space looks like nothing.

## 2027-01-08, of a16eb52 (a second look at the same code)
I found three more bugs, all of time or memory, and no answer that breaks a rule in SPEC.md or
NOTES.md. I didn't run the first review's cases again.

**What I tried.** I ran 100,000 generated searches with predicates, flaky tests, texts that aren't
ASCII, lists of mixed kinds, generators that sometimes return none, and `required` down to 1. None
panicked or took over 5 s. The trials were always the calls that the test got, no pass fitted, each
limit broke one rule, and `fits` agreed with `broken_rules`, on unrelated trees too. In a program
that adds the package, README.md's example prints what's shown, and can be tested and released. A
generator and a test with different types of failure compile together, and a panic caught by
`tasks.isolated` and three searches under `tasks.map` work. By hand, I tried matrices, unique keys,
draws up to a million, a text of 1 MB, `required` up to 4,000, and raising `max_groups`.

The cases below have the first review's defaults, and were timed in the same way.

### Bug 3: raising `max_groups` as README.md says takes gigabytes for 24 numbers
- **Input:** a list of n zeros. The test fails if the first two items are equal, and so are the next
  two, and so on. With n = 24, the default `max_groups` ties the last six items as one. README.md
  says "Raise `max_groups` to try the rest: n places have 2ⁿ − n − 2 groups", so set it to that.
- **Right answer:** n / 2 ties, at once. With `max_groups: 1000`, n = 24 gives them in the same
  1,789 calls, 0.06 s and 7 MB, and n = 30 takes 0.06 s and 9 MB. A higher limit that leads to no
  more calls shouldn't cost more.
- **What it did:** with n = 30, it had passed 10 GB after 6 s, and I stopped it.

  | n | `max_groups` | Calls | Time | Memory |
  |-:|-:|-:|-:|-:|
  | 20 | 1,048,554 | 1,456 | 3 s | 460 MB |
  | 22 | 4,194,280 | 1,622 | 11 s | 2 GB |
  | 24 | 16,777,190 | 1,789 | 44 s | 8.7 GB |

### Bug 4: with `gaps` on, a list that only has to be long takes minutes for 60 calls
- **Input:** a list of n zeros, with `gaps` on. The test fails if it has at least n items, as for a
  buffer that overflows, so it can't be shrunk. The generator also draws lists of 0 to 2 × n ints.
- **Right answer:** `?a where ?a is any row that is at least 4096 long`, for n = 4,096, in seconds.
  That template has no gaps and no ties, and `gaps` off finds it in as many calls.
- **What it did:** it found that template after 280 s, of which 270 s came after the last call.

  | n | Calls | `gaps` off | `gaps` on |
  |-:|-:|-:|-:|
  | 1,024 | 60 | 3 s | 20 s |
  | 2,048 | 58 | 5 s | 70 s |
  | 4,096 | 60 | 9 s | 280 s |

### Bug 5: one gap after 1,000 fixed items takes nearly ten minutes
- **Input:** the list of the numbers 1 to n, with `gaps` on. The test fails if the list starts with
  those numbers.
- **Right answer:** the same list with one gap at its end, in about the time that it takes with
  `gaps` off. Unlike bug 2, this has no ties, which are all that README.md calls slow among gaps.
- **What it did:** n = 1,000 took 577 s, of which 452 s came after the last call.

  | n | Calls, `gaps` off | Time | Calls, `gaps` on | Time |
  |-:|-:|-:|-:|-:|
  | 400 | 725 | 4 s | 1,625 | 39 s |
  | 1,000 | 1,625 | 30 s | 3,725 | 577 s |

### More for the owner to decide
README.md allows these, since an input that wasn't tried may fit and pass. But in each, that input is
among the first that a reader would think of. All have `gaps` on, and were run with the seeds 0 to 19.

6. **An empty list is missed if another part has to change too, however many trials there are.** From
   `send([1], true)`, with a generator that also draws both flags, the test only passes on
   `send([], false)`. Every seed gives `send([...], ?a) where ?a is any flag`, which says that
   everything fails. So does `required: 2000`, with 18,009 supporting trials. Likewise, from
   `merge([1], [2])`, with a test that passes when just the second list is empty, it's always
   `merge([...], [...])`.
7. **A gap lets in the value that the template shuts out beside it.** From `[5]`, the test fails
   unless the list has a 0. Ten seeds give a gap, as in `[..., ?a, ...] where ?a is any int that is
   nonzero`, so `[5, 0]` or `[0, 5]` fits and passes.
8. **A gap lets in a value from elsewhere in the original.** From `lookup(5, [1, 2])`, the test fails
   if the key isn't in the list. Thirteen seeds give a gap, most often as `lookup(?a, [?b, ?c, ...])`
   with bounds that keep ?a apart from ?b and ?c. So `lookup(5, [1, 2, 5])` fits and passes.
