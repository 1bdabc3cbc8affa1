// Returns the verdict of a round that needs two of these answers, and how many it asked for.
fn round_of(answers: List<Bearing>) -> (Verdict, Int) {
  var asked = 0
  verdict = gather_support(2, answers.size, attempt => {
    asked += 1
    answers[attempt]
  })

  (verdict, asked)
}

test round_of {
  [:supports, :neither, :supports, :contradicts] => (:holds, 3)
  [:supports, :contradicts, :supports]           => (:refuted, 2)
  [:supports, :neither, :neither]                => (:undecided, 3)
}

test "a challenge holds unless it's contradicted" {
  answer = each(Bearing.all)
  expect challenge(2, 3, _ => answer) == if answer == :contradicts { :refuted } else { :holds }
}
