import ./samples { int, row }

fn numbers_meeting(condition: Condition) -> List<Int> {
  [-2, -1, 0, 1, 2].filter(number => condition.holds(int(number)))
}

test numbers_meeting {
  :anything     => [-2, -1, 0, 1, 2]
  :number       => [-2, -1, 0, 1, 2]
  :negative     => [-2, -1]
  :positive     => [1, 2]
  :not_negative => [0, 1, 2]
  :not_positive => [-2, -1, 0]
  :nonzero      => [-2, -1, 1, 2]
  :even         => [-2, 0, 2]
  :odd          => [-1, 1]
  :at_least(-1) => [-1, 0, 1, 2]
  :at_most(1)   => [-2, -1, 0, 1]
  :nonempty     => []
}

fn words_for(condition: Condition) -> Text { "{condition}" }

test words_for {
  :anything           => "anything"
  :even               => "even"
  :nonempty           => "nonempty"
  :length_at_least(2) => "at least 2 long"
}

test "a length counts a list's items or a text's characters" {
  expect Condition.nonempty.holds(row([0])) and not Condition.nonempty.holds(row([]))
  expect not Condition.nonempty.holds(Tree.string("word", ""))
  expect Condition.length_at_least(2).holds(Tree.string("word", "né"))
  expect not Condition.length_at_least(3).holds(Tree.string("word", "né"))
}

test "a node that's neither a number nor has a length meets no fixed condition" {
  expect conditions_for(Tree.node("int", "negate", [int(1)]), [], []).is_empty()
}

fn names_for(part: Int, replacements: [Int]) -> Text {
  conditions_for(int(part), replacements.map(int), []).map(each => "{each}").join(", ")
}

test "the widest condition comes first, and the stricter one of a tie" {
  expect names_for(-1, [-4, -3, -2, 0, 1])
    == "a number, not positive, nonzero, negative, at least -1, odd"
  expect names_for(5, [8])
    == "at least 5, positive, not negative, nonzero, a number, at most 5, odd"
}
