// Checks that many ties are quick beside a gap, when there's only one way to line them up.
import generalize { Options, Tree }
import random
import ./support/timing { Timed, check, hundreds, row, timed }

fn counting(size: Size) -> List<Int> { List.filled_by(size, index => index + 1) }

fn explain_prefix(size: Size) -> Timed {
  run = timed(
    Tree.node("call", "eq", [row(counting(size)), row(counting(size))]),
    hundreds,
    input => input.children[0].children == input.children[1].children.first_items(size),
    Options { gaps: true },
  )

  names = List.filled_by(size, index => {
    "?{Char(u8('a' + index % 26))}" + if index < 26 { "" } else { "{index / 26 + 1}" }
  })

  (items, meanings) = (names.join(", "), names.map(name => "{name} is any int").join(", "))
  template = "eq([{items}], [{items}, ...]) where {meanings}"
  check("{run.finding.template}" == template, template)
  run
}

// Draws a list whose items have to be equal in pairs, and lets items be added at just one spot.
fn check_drawn_ties(ties: Size, spot: Size) {
  var rng = random.new(spot), numbers = counting(ties) + counting(ties)
  rng.shuffle(edit numbers)
  run = timed(
    row(numbers),
    hundreds,
    input => {
      var values = Map<Int, Tree>()
      for index, item in input.children[..spot] + input.children.last_items(numbers.size - spot) {
        if values.get_or_insert(numbers[index], item) != item.value { return false }
      }

      true
    },
    Options { gaps: true },
  )

  template = run.finding.template
  search = "{ties} ties and a gap at {spot}"
  check(template.wildcards.size == ties and template.gaps is [gap] and gap.start == spot, search)
  check(run.took < 5s, "under 5 s for {search}")
}

fn main() {
  for spot in [0, 33, 80] { check_drawn_ties(40, spot) }
  _ = explain_prefix(3)
  fifty = explain_prefix(50)
  check(fifty.finding.trials.size + 1 == 11_527, "11,527 calls for 50 ties")
  check(fifty.took < 5s, "under 5 s for 50 ties")
  check(explain_prefix(100).took < 20s, "under 20 s for 100 ties")
}
