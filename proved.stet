// This file is only here for its proofs. A function that takes closures is proved for those that
// it's given, so this gives `explain` a generator and a test that may answer anything on any call.
import ./generalize { Finding, Options, Outcome, Tree }

pub port Subject {
  generate(kind: Str) -> Tree?
  judge(input: Tree) -> Outcome
}

pub fn explain_anything(original: Tree, options: Options) -> Finding {
  claim if succeeds { result.template.original == original }
  claim if succeeds {
    Subject.judge.calls.first() is some(call)
      and call.args.input == original
      and call.result is some(:failed(reason))
      and reason == result.failure
  }

  generalize.explain(
    original,
    (kind, edit _rng) => Subject.generate(kind),
    input => Subject.judge(input),
    options,
  )
}
