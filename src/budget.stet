// Counts the calls of the caller's test, and stops a search that wants more than it may have.

import ./evidence { Outcome }
import ./options { CallCount }
import ./tree { Tree }

// The search passes this on as it would the test's own failure, so it stops wherever it is.
internal data OutOfCalls {}

internal type Budget {
  pub readonly max_calls: CallCount?,
  pub readonly calls: CallCount,
  pub readonly has_refused: Bool = false,
}
  claim if @max_calls is some(most) { @calls <= most }
  claim if @has_refused { @max_calls == @calls }

// The original has had the first call, which any budget can afford.
internal fn Budget.after_original(max_calls: CallCount?) -> Budget {
  Budget { max_calls, calls: 1 }
}

// Tests an input, unless the calls have all been made.
internal fn Budget.run<E>(edit self, input: Tree, run_test: fn(Tree) -> Outcome fails E) -> Outcome
    fails E | OutOfCalls {
  spec is_spent = old @max_calls == old @calls

  claim (fails OutOfCalls) == is_spent
  claim call_test.calls.size == if is_spent { 0 } else { 1 }

  // Every call is counted, whatever it answers, and even if it fails.
  claim @calls == old @calls + call_test.calls.size and @max_calls == old @max_calls

  // Making the last call isn't a refusal. Only wanting one more is.
  claim @has_refused == (old @has_refused or is_spent)

  if @max_calls == @calls {
    @has_refused = true
    fail OutOfCalls {}
  }

  @calls += 1
  call_test(input, run_test)
}

// A claim can count a function's calls, but not a closure's.
fn call_test<E>(input: Tree, run_test: fn(Tree) -> Outcome fails E) -> Outcome fails E {
  run_test(input)
}
