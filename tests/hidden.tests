// A search that never tried a passing input would meet every claim. So these tests hide passes
// where a user would expect it to look, and expect the template to leave them out.
import generalize { Options, Tree }
import random
import /src/samples { fails_if, int, row }

fn ints_between(low: Int, high: Int, kind: Str, edit rng: random.Rng) -> Tree? {
  if kind == "int" { int(rng.between(low, high)) } else { none }
}

type Flag = Int where 0 <= it <= 1
type Flags = List<Flag> where it.size <= 6

test "any one setting of up to six flags that passes is left out" (flags: Flags, seed: Int) {
  original = row(flags.map(_ => 0))
  finding = generalize.explain(
    original,
    (kind, edit rng) => ints_between(0, 1, kind, edit rng),
    input => fails_if(input == original or input != row(flags)),
    Options { seed },
  )

  expect finding.template.fits(row(flags)) == (row(flags) == original)
  expect finding.template.wildcards.size >= flags.size - 1
}
