// Keeping every part as it is would meet most of the rules, so these tests plant a template, and
// expect to get it back.
import generalize { Condition, Options, Outcome, Predicate, Tree, Wildcard }
import random
import /src/samples { int, row, rows_and_ints }

type Role = free | stays | negative | one_short | first_tie | second_tie
type Roles = List<Role> where it.size <= 8

fn is_one_short(tree: Tree) -> Bool { tree.label is :number(n) and (n + 1) % 3 == 0 }

const one_short = Predicate {
  kind: "int",
  name: "one short of a multiple of 3",
  holds: is_one_short,
}

fn has_roles(input: Tree, roles: [Role]) -> Bool {
  for index, role in roles {
    :number(n) = input.children[index].label else panic("only numbers are drawn")
    is_right = match role {
      :free => true
      :stays => n == -1
      :negative => n < 0
      :one_short => n is -4 | -1 | 2 | 5
      :first_tie | :second_tie =>
        input.children[index] == input.children[roles.find(role) else index]
    }

    if not is_right { return false }
  }

  true
}

fn planted_wildcards(roles: [Role]) -> List<Wildcard> {
  var expected = List<(List<List<Size>>, Condition)>()
  for index, role in roles {
    match role {
      :stays => {}
      :free => expected.push(([[index]], :anything))
      :negative => expected.push(([[index]], :negative))
      :one_short => expected.push(([[index]], :custom(one_short)))
      :first_tie | :second_tie => if roles.find(role) == index {
        tied = List.filled_by(roles.size, each => each).filter(each => roles[each] == role)
        expected.push((tied.map(each => [each]), :anything))
      }
    }
  }

  expected.map(((places, condition)) => Wildcard { kind: "int", places, condition })
}

// Explains a row that has -1 for each role.
fn found_wildcards(
  roles: [Role],
  seed: Int,
  draw: fn(edit random.Rng) -> Int,
  run_test: fn(Tree) -> Outcome,
) -> List<Wildcard> {
  finding = generalize.explain(
    Tree.list("row", roles.map(_ => Tree.number("int", -1))),
    (kind, edit rng) => if kind == "int" { Tree.number(kind, draw(edit rng)) } else { none },
    run_test,
    Options { required: 10, predicates: [one_short], seed },
  )

  finding.template.wildcards
}

fn outcome_for(input: Tree, roles: [Role]) -> Outcome {
  if has_roles(input, roles) { :failed("boom") } else { :passed }
}

test "a planted template is found, though every part starts out the same" (
  roles: Roles,
  seed: Int,
) {
  set_time_limit(120s)
  expect found_wildcards(
    roles,
    seed,
    (edit rng) => rng.between(-5, 5),
    input => outcome_for(input, roles),
  ) == planted_wildcards(roles)
}

// The last number has to stay, so nearly every row that's drawn passes, whatever its length.
test "a row's length has a limit just when the test looks at it" (
  first_roles: Roles,
  length_matters: Bool,
  seed: Int,
) {
  set_time_limit(120s)
  roles = first_roles + [Role.stays]
  finding = generalize.explain(
    row(roles.map(_ => -1)),
    (kind, edit rng) => rows_and_ints(kind, edit rng, longest: 11, reach: 5),
    input => {
      extra = input.children.size - roles.size
      if extra < 0 or (length_matters and extra > 0) { :passed } else { outcome_for(input, roles) }
    },
    // The default covers every group of 8 places, and here there can be 9.
    Options { required: 10, max_groups: 512, predicates: [one_short], seed },
  )

  expect finding.template.wildcards == planted_wildcards(roles)
  expect finding.limits.any(limit => limit.rule == :exact([])) == length_matters
  expect finding.unconfirmed.has(:exact([])) != length_matters
}

// Gives each number from -reach to reach before any comes again, so enough draws are always valid.
fn deal(edit deck: List<Int>, reach: Int, edit rng: random.Rng) -> Int {
  if deck.is_empty() {
    deck = List.filled_by(2 * reach + 1, index => index - reach)
    rng.shuffle(edit deck)
  }

  deck.pop() else panic("the deck has just been filled")
}

// Of the 400 inputs that may be tried together, 200 are made of values that were valid alone, and
// 10 of those have to be valid.
type Rarity = Int where 1 <= it <= 20
type Reach = Int where 5 <= it <= 30

test "the same template is found when most inputs are invalid" (
  roles: Roles,
  seed: Int,
  reach: Reach,
  rarity: Rarity,
) {
  set_time_limit(120s)
  var combinations = 0, deck = List<Int>()
  found = found_wildcards(
    roles,
    seed,
    (edit rng) => deal(edit deck, reach, edit rng),
    input => {
      numbers = input.children.filter_map(child => child.as_number())
      if numbers.any(number => number.abs() > 5) { return :invalid }
      if Set.of(numbers.filter(number => number != -1)).size > 1 {
        combinations += 1
        if combinations % rarity != 0 { return :invalid }
      }

      outcome_for(input, roles)
    },
  )

  expect found == planted_wildcards(roles)
}
