// Keeping every part as it is would meet most of the rules, so these tests plant a template, and
// expect to get it back.
import generalize { Condition, Options, Predicate, Tree }

type Role = free | stays | negative | one_short | first_tie | second_tie
type Roles = List<Role> where it.size <= 8

fn is_one_short(tree: Tree) -> Bool { tree.label is :number(n) and (n + 1) % 3 == 0 }

const one_short = Predicate {
  kind: "int",
  name: "one short of a multiple of 3",
  holds: is_one_short,
}

fn has_roles(input: Tree, roles: [Role]) -> Bool {
  for index, role in roles {
    :number(n) = input.children[index].label else panic("only numbers are drawn")
    is_right = match role {
      :free => true
      :stays => n == -1
      :negative => n < 0
      :one_short => n is -4 | -1 | 2 | 5
      :first_tie | :second_tie =>
        input.children[index] == input.children[roles.find(role) else index]
    }

    if not is_right { return false }
  }

  true
}

test "a planted template is found, though every part starts out the same" (
  roles: Roles,
  seed: Int,
) {
  set_time_limit(120s)
  original = Tree.list("row", roles.map(_ => Tree.number("int", -1)))
  finding = generalize.explain(
    original,
    (kind, edit rng) => if kind == "int" { Tree.number(kind, rng.between(-5, 5)) } else { none },
    input => if has_roles(input, roles) { :failed("boom") } else { :passed },
    Options { required: 10, predicates: [one_short], seed },
  )

  var expected = List<(List<List<Size>>, Condition)>()
  for index, role in roles {
    match role {
      :stays => {}
      :free => expected.push(([[index]], :anything))
      :negative => expected.push(([[index]], :negative))
      :one_short => expected.push(([[index]], :custom(one_short)))
      :first_tie | :second_tie => if roles.find(role) == index {
        tied = List.filled_by(roles.size, each => each).filter(each => roles[each] == role)
        expected.push((tied.map(each => [each]), :anything))
      }
    }
  }

  expect finding.template.wildcards.map(wildcard => (wildcard.places, wildcard.condition))
    == expected
}
