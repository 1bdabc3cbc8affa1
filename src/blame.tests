import random
import /tests/gap_model { ways_to_break }
import ./gap { Gap }
import ./samples { int, pair, row, with_gaps_at }
import ./template { Template }

// The template is [?a, 2, ..., ?b], where ?b is negative.
fn blamed(input: Tree) -> List<Text> {
  wildcards = Template.exact(row([1, 2, -3]))
    .widened(Wildcard { kind: "int", places: [[0]] })
    .widened(Wildcard { kind: "int", places: [[2]], condition: :negative })
  template = with_gaps_at(wildcards, [2])
  template.broken_rules(input).map(rule => template.describe(rule))
}

test blamed {
  row([1, 2, 5, -3])    => []
  row([1, 2, -3, 5, 5]) => ["?b must be negative"]
  row([2, -3])          => ["the root must be a list of 3 or more"]
  row([1, 5, 5, 5])     => ["the part at [1] must be 2", "?b must be negative"]
}

test "an item of another kind in a gap breaks a rule of its own" {
  input = Tree.list("row", [int(1), int(2), Tree.number("age", 5), int(-3)])
  expect blamed(input) == ["each item added to the root must be of the kind int"]
}

test "a list with a gap has a rule for each spot without one" {
  template = with_gaps_at(Template.exact(pair(row([]), row([1, 2, 3]))), [1], list: [1])
  expect template.rules().map(rule => template.describe(rule))[1..7] == [
    "the part at [0] must be []",
    "the part at [1] must be a list of 3 or more",
    "nothing may come before the part at [1, 0]",
    "nothing may come between the parts at [1, 1] and [1, 2]",
    "nothing may come after the part at [1, 2]",
    "each item added to the part at [1] must be of the kind int",
  ]
}

// Most nodes have one kind, so most lists can have gaps.
fn random_term(edit rng: random.Rng, depth: Int) -> Tree {
  kind = if rng.chance(0.1) { "other" } else { "term" }
  if depth <= 0 { return Tree.number(kind, rng.between(-1, 1)) }
  children = List.filled_by(rng.below(4), _ => random_term(edit rng, rng.below(depth)))
  if rng.chance(0.2) { Tree.node(kind, "f", children) } else { Tree.list(kind, children) }
}

// Has wildcards, ties and gaps at random, and not just where a search would put them.
pub fn random_template(edit rng: random.Rng) -> Template {
  original = random_term(edit rng, 2)
  var template = Template.exact(original)
  for place in original.places()[1..] {
    if template.overlaps(place) or rng.chance(0.5) { continue }
    part = original.part(place)
    places = original.places().filter(twin => {
      twin == place
        or (original.part(twin) == part and not template.overlaps(twin) and rng.chance(0.7))
    })

    wildcard = Wildcard { kind: part.kind, places }
    narrow = Wildcard { ..wildcard, condition: :not_negative }
    template =
      template.widened(if narrow.admits(part) and rng.chance(0.4) { narrow } else { wildcard })
  }

  for list in original.places() {
    for half in 0..=2 * original.part(list).children.size {
      gap = Gap { kind: "term", list, start: half / 2, end: (half + 1) / 2 }
      if template.has_room_for(gap) and rng.chance(0.4) { template = template.with_gap(gap) }
    }
  }

  template
}

// Adds, repeats, removes or replaces a few parts.
pub fn random_input(original: Tree, edit rng: random.Rng) -> Tree {
  var input = original
  for _ in 0..rng.below(5) {
    places = input.places()
    place = places[rng.below(places.size)]
    [.., index] = place else {
      if rng.chance(0.3) { input.label = :tag("g") }
      continue
    }

    var parent = copy input.part(place[..place.size - 1])
    (fresh, own) = (Frozen.of(random_term(edit rng, rng.below(2))), copy parent.children[index])
    match rng.below(4) {
      0 => parent.children.insert(rng.below(parent.children.size + 1), fresh)
      1 => parent.children.insert(rng.below(parent.children.size + 1), own)
      2 => _ = parent.children.remove(index)
      else => parent.children[index] = fresh
    }

    input = input.replaced(place[..place.size - 1], parent)
  }

  input
}

test "the broken rules are those of a lining up that breaks the fewest" (seed: Int) {
  set_time_limit(120s)
  var rng = random.new(seed)
  for _ in 0..20 {
    template = random_template(edit rng)
    input = random_input(template.original, edit rng)
    (broken, ways) = (template.broken_rules(input), ways_to_break(template, input))
    expect ways.has(Set.of(broken)) and ways.all(way => way.size >= broken.size)
    expect template.fits(input) == broken.is_empty()

    alone = ways.filter(way => way.size == 1 and broken.size == 1).flat_map(way => way.keys())
    expect Set.of(template.sole_obstacles(input)) == Set.of(alone)
    for rule in template.rules() {
      expect template.is_sole_obstacle(rule, input) == alone.has(rule)
    }
  }
}
