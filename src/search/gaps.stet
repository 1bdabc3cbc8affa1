// Proposes gaps from left to right, and runs the trials that decide each one.

part of search

// A gap's support has runs of each length up to this.
const short_run = 3

// A failure may need a short list, so a run of this length is tried as well.
const long_run = 20

fn Search.add_gaps<E>(edit self, run_test: fn(Tree) -> Outcome fails E) fails E {
  for gap in possible_gaps(@evidence.original, []) {
    standing = @evidence.standing()
    @propose_gap(gap, run_test)
    @restart_if_withdrawn(standing)
    if @must_restart { return }
  }
}

// Returns a gap for each spot and each item in a part's lists, from left to right. An item's gap
// takes in the spots on both sides of it, so it comes after them.
fn possible_gaps(part: Tree, list: Place) -> List<Gap> {
  var gaps = List<Gap>()
  kind_of_items = item_kind(part)
  for spot in 0..=part.children.size {
    if kind_of_items is some(kind) {
      gaps.push(Gap { kind, list, start: spot, end: spot })
      if spot > 0 { gaps.push(Gap { kind, list, start: spot - 1, end: spot }) }
    }

    if part.children.get(spot) is some(child) {
      gaps.append(possible_gaps(child, copy list + [spot]))
    }
  }

  gaps
}

// Tries a gap alone, then with the wildcards and the gaps found so far, and keeps it if it holds.
fn Search.propose_gap<E>(edit self, gap: Gap, run_test: fn(Tree) -> Outcome fails E) fails E {
  template = @evidence.template()
  if not template.has_room_for(gap) { return }
  wider = template.with_gap(gap)
  if wider.gaps == template.gaps or @evidence.rules_out(wider) { return }

  // An item only goes if items can be added beside it, and the original still fails without it and
  // those that already became gaps.
  if gap.start < gap.end {
    if not @held_beside(gap) { return }
    if @try_input(filled(wider.original, emptied(wider.gaps)), run_test) != :supports { return }
  }

  if not @gap_verdicts.has(gap) { @gap_verdicts[gap] = @try_gap_alone(gap, run_test) }
  if not @held_alone(gap) or @try_gaps_together(wider, run_test) != :holds { return }

  // The mixes can only rule something out, so they mustn't change what the later trials draw.
  before_mixes = @rng
  verdict = @try_gap_mixes(wider, run_test)
  @rng = before_mixes
  if verdict == :holds { _ = @evidence.accept_gap(gap) }
}

fn Search.held_alone(self, gap: Gap) -> Bool { @gap_verdicts.get(gap) == :holds }

// Whether the spot just before or just after a gap's item held alone.
fn Search.held_beside(self, gap: Gap) -> Bool {
  [gap.start, gap.end].any(spot => @held_alone(Gap { ..copy gap, start: spot, end: spot }))
}

// Fills one gap, and leaves the rest of the original as it is.
fn Search.try_gap_alone<E>(edit self, gap: Gap, run_test: fn(Tree) -> Outcome fails E) -> Verdict
    fails E {
  // A failure may be undone by one of its own steps, and a random item is seldom one of those.
  for item in Set.of(@evidence.original.part(gap.list).children.map(child => child.value)) {
    if @try_run(gap, [item], run_test) == :contradicts { return :refuted }
  }

  // Unlike `gather_support`, this goes on past the required number until it has each length.
  draws = copy @supply.draws(gap.kind)
  drawn = Set.of(draws).keys()
  var runs = List<Run>(), confirmed = List<Tree>(), invalid = Set<Run>()
  for attempt, draw in draws {
    for length in 1..=short_run {
      if runs.size >= @options.required and runs.any(run => run.size == length) { continue }

      keeps_to_confirmed = pool_for(attempt) == :confirmed and not confirmed.is_empty()
      items = if keeps_to_confirmed { confirmed[..] } else { drawn[..] }
      run: Run = if length == 1 { [draw] } else { random_run(items, length, edit @rng) }
      if invalid.has(run) { continue }
      match @try_run(gap, run, run_test) {
        :supports => {
          confirmed.extend(run)
          runs.push(run)
        }
        :neither => _ = invalid.add(run)
        :contradicts => return :refuted
      }
    }
  }

  if runs.size < @options.required { return :undecided }
  if @try_long_run(gap, confirmed, drawn, run_test) == :refuted { return :refuted }
  @runs[gap] = runs
  :holds
}

// A long run only repeats an item once it has used them all, since a repeat may well be invalid.
fn Search.try_long_run<E>(
  edit self,
  gap: Gap,
  confirmed: [Tree],
  drawn: [Tree],
  run_test: fn(Tree) -> Outcome fails E,
) -> Verdict fails E {
  challenge(1, attempts: @options.required, attempt => {
    // One valid run is enough, so this starts with the pool that's likelier to give one.
    var items = Set.of(if pool_for(attempt + 1) == :confirmed { confirmed } else { drawn }).keys()
    @rng.shuffle(edit items)
    @try_run(gap, List.filled_by(long_run, at => items[at % items.size]), run_test)
  })
}

fn Search.try_run<E>(
  edit self,
  gap: Gap,
  run: Run,
  run_test: fn(Tree) -> Outcome fails E,
) -> Bearing fails E {
  @try_input(filled(copy @evidence.original, [Filling { gap, run }]), run_test)
}

fn random_run(items: [Tree], length: Size, edit rng: random.Rng) -> Run {
  List.filled_by(length, _ => items[rng.below(items.size)])
}

// Puts items in all of a template's gaps, and replaces all of its wildcards, at once.
fn Search.try_gaps_together<E>(
  edit self,
  template: Template,
  run_test: fn(Tree) -> Outcome fails E,
) -> Verdict fails E {
  gather_support(@options.required, @options.draws(), attempt => {
    replaced = @random_input(template.wildcards, pool_for(attempt))
    fillings = template.gaps.map(gap => @random_filling(gap, attempt))
    @try_filled(template, Filled.of(replaced, fillings), run_test)
  })
}

// Empties only some of a template's gaps, and replaces only some of its wildcards. A gap that
// covers an item lets in a shorter list than the original's, and filling every gap would never try
// that.
fn Search.try_gap_mixes<E>(
  edit self,
  template: Template,
  run_test: fn(Tree) -> Outcome fails E,
) -> Verdict fails E {
  if template.gaps.all(gap => gap.start == gap.end) { return :holds }
  var tried = Set.of([template.original])
  challenge(@options.required, @options.draws(), attempt => {
    mix = @random_mix(template, attempt)
    if tried.add(mix.input) { @try_filled(template, mix, run_test) } else { :neither }
  })
}

fn Search.random_mix(edit self, template: Template, attempt: Size) -> Filled {
  replaced = @random_input(template.wildcards.filter(_ => @rng.chance(0.5)), pool_for(attempt))
  var fillings = List<Filling>()
  for gap in template.gaps {
    if @rng.chance(0.5) {
      fillings.push(@random_filling(gap, attempt))
    } else if gap.start < gap.end {
      fillings.push(Filling { gap, run: [] })
    }
  }

  Filled.of(replaced, fillings)
}

fn Search.random_filling(edit self, gap: Gap, attempt: Size) -> Filling {
  // Many gaps make a long list, which may be invalid, so some attempts only have the shorter runs.
  longest = attempt % short_run + 1
  length = 1 + @rng.below(longest)
  if pool_for(attempt) == :drawn {
    return Filling { gap, run: random_run(@supply.draws(gap.kind), length, edit @rng) }
  }

  // A gap that covers several items was tried alone for one at a time.
  runs = @runs[Gap { ..gap, start: max(gap.start, gap.end - 1) }]

  // This picks at random among the runs that are nearest to that length.
  run = runs.min_by(each => ((each.size - length).abs(), @rng.below(runs.size)))
  Filling { gap, run: run else panic("a gap holds alone before it's tried with others") }
}
