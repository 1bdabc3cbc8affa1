import ./samples { int, pair, row, word }

// Returns the edge cases that are tried if every value is valid.
fn first_edge_cases(values: [Tree], part: Tree) -> List<Tree> {
  Set.of(edge_cases(values, part).flat_map(probe => copy probe.values.first_items(probe.count)))
    .keys()
}

test "the edge cases of a text are its neighbors, the shortest and the longest" {
  expect first_edge_cases([3, 0, 4, 9, 6, 7].map(word), word(5)) == [4, 6, 0, 9].map(word)
}

fn chain(links: Size) -> Tree {
  var tree = int(0)
  for _ in 0..links { tree = pair(int(0), tree) }
  tree
}

test "the edge cases of a tree are its neighbors, the smallest and the largest" {
  expect Set.of(first_edge_cases([3, 1, 4, 9, 6, 7].map(chain), chain(5)))
    == Set.of([4, 6, 1, 9].map(chain))
}

test "each kind is drawn as often as was asked, even if some draws give nothing" {
  var rng = random.new(0), calls = Map<Text, Int>()
  supply = Supply.draw(row([0, 0]), 6, edit rng, (kind, edit _rng) => {
    calls.increment(kind)
    if kind == "int" and calls[kind] % 2 == 0 { int(calls[kind]) } else { none }
  })

  expect calls == Map.of_pairs([("row", 6), ("int", 6)])
  expect supply.replacements(int(0)) == [2, 4, 6].map(int)
}
