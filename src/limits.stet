// Finds the passing inputs that mark a template's limits: for each rule, the nearest input to the
// original that would fit without that rule.

import ./bound { bound_of }
import ./evidence { Evidence, Outcome, Trial }
import ./gap { Filling, Gap, emptied, filled }
import ./lining_up { only_lacks }
import ./nearness { Pairing, distance, nearest }
import ./rule { Rule }
import ./supply { Supply }
import ./template { Template }
import ./tree { Tree, is_within }

// An input that passed, and a rule that's all that keeps it from fitting the template.
pub data Limit { rule: Rule, input: Tree }

// Whether a limit's input doesn't fit, and can be lined up to break no rule but its own.
internal spec fn breaks_only_its_rule(limit: Limit, template: Template) -> Bool {
  only_lacks(limit.input, template, limit.rule)
}

// Tests inputs just outside each rule, nearest first, until one passes. None of them fits the
// template, so they can't change it.
internal fn explore<E>(
  edit evidence: Evidence,
  supply: Supply,
  pairing: Pairing,
  run_test: fn(Tree) -> Outcome fails E,
) fails E {
  claim evidence.original == old evidence.original and evidence.required == old evidence.required
  claim evidence.failure == old evidence.failure

  template = evidence.template()
  known = Map.of(evidence.trials, trial => (trial.input, trial.outcome))
  for rule in template.rules() {
    for input in near_misses(template, rule, supply, evidence.required, pairing) {
      outcome = known.get(input) else evidence.run(input, run_test)
      if outcome is :passed { break }
    }
  }
}

// Returns up to `count` inputs that only this rule keeps from fitting, starting with the nearest.
fn near_misses(
  template: Template,
  rule: Rule,
  supply: Supply,
  count: Size,
  pairing: Pairing = :by_place,
) -> List<Tree> {
  var inputs = replacements_against(template, rule, supply, count, pairing)
  if template.gaps.is_empty() { return inputs }

  // An item that became a gap may stand in for a part that's changed, so each change is also made
  // without those items.
  spare = emptied(template.gaps)
  intact = spare.filter(filling => not replaces_list(template, rule, filling.gap.list))
  inputs.append(inputs.map(input => filled(input, intact)))
  for filling in fillings_against(template, rule, supply, count) {
    inputs.push(filled(template.original, [filling]))
    inputs.push(filled(template.original, copy spare + [filling]))
  }

  inputs.retain(input => template.is_sole_obstacle(rule, input))
  nearest(inputs, template.original, count, pairing)
}

// Whether the replacements that break a rule may lose some of a list's items.
fn replaces_list(template: Template, rule: Rule, list: [Size]) -> Bool {
  rule is :exact(place) and template.has_gaps_in(place) and is_within(list, place)
}

// Returns ways to break a rule of a list with gaps, by adding or removing one item.
fn fillings_against(template: Template, rule: Rule, supply: Supply, count: Size) -> List<Filling> {
  var fillings = List<Filling>()
  if rule is :no_gap(list, spot) {
    own = template.original.part(list).children.map(child => child.value)
    gap = Gap { kind: own[0].kind, list, start: spot, end: spot }
    items = Set.of(own + supply.draws(gap.kind)).keys().sorted_by(item => item.node_count())
    for item in items.first_items(count) { fillings.push(Filling { gap, run: [item] }) }
  }

  // Any other item than a free wildcard would break a rule of its own by going.
  if rule is :exact(list) and template.has_gaps_in(list) {
    for index, item in template.original.part(list).children {
      gap = Gap { kind: item.kind, list, start: index, end: index + 1 }
      if template.is_free(copy list + [index]) { fillings.push(Filling { gap, run: [] }) }
    }
  }

  fillings
}

// Returns the nearest `count` inputs that break this rule by replacing a part of the original. With
// no gaps, they break no other.
fn replacements_against(
  template: Template,
  rule: Rule,
  supply: Supply,
  count: Size,
  pairing: Pairing,
) -> List<Tree> {
  original = template.original
  match rule {
    :exact(place) => {
      part = original.part(place)
      needed = List
        .filled_by(part.children.size, index => index)
        .filter(index => not template.is_free(copy place + [index]))
      keeps_length = not template.has_gaps_in(place)
      others = (supply.grafts(part) + supply.replacements(part))
        .filter(
          value => value.label != part.label
            or (keeps_length and value.children.size != part.children.size)
        )
        .filter(value => needed.all(index => value.children.get(index) == part.children[index]))

      nearest(others, part, count, pairing).map(value => original.replaced(place, value))
    }
    :condition(index) => {
      wildcard = template.wildcards[index]
      part = original.part(wildcard.places[0])
      others = supply.replacements(part).filter(value => not wildcard.admits(value))
      nearest(others, part, count, pairing).map(value => wildcard.filled(original, value))
    }
    :equal(index) => {
      wildcard = template.wildcards[index]
      place = wildcard.places[wildcard.places.size - 1]
      part = original.part(place)
      others = supply.replacements(part).filter(value => wildcard.admits(value))
      nearest(others, part, count, pairing).map(value => original.replaced(place, value))
    }
    :no_gap(_, _) | :item_kind(_) => []
  }
}

// Returns the nearest passing trial for each rule that has one.
internal fn nearest_limits(template: Template, trials: [Trial], pairing: Pairing) -> List<Limit> {
  claim every limit in result {
    trials.has(Trial { input: limit.input, outcome: :passed })
      and breaks_only_its_rule(limit, template)
  }

  limits = trials.flat_map(trial => limits_marked_by(trial, template))
  prove every limit in limits {
    trials.has(Trial { input: limit.input, outcome: :passed })
      and breaks_only_its_rule(limit, template)
  }

  template.rules().filter_map(rule => {
    nearest_limit(limits.filter(limit => limit.rule == rule), template, pairing)
  })
}

// Of one rule's limits, returns the one whose value lies nearest to its bound, if it measures any,
// and among those the nearest to the original.
fn nearest_limit(limits: [Limit], template: Template, pairing: Pairing) -> Limit? {
  claim if result is some(limit) { limits.has(limit) }

  measured = limits.map(limit => (reach_of(limit, template), limit))
  least = measured.filter_map(((reach, _)) => reach).min()
  measured
    .filter(((reach, _)) => reach == least)
    .map(((_, limit)) => limit)
    .min_by(limit => distance(limit.input, template.original, pairing))
}

// Returns how far out a limit's value lies, if its rule is a bound that measures that value.
fn reach_of(limit: Limit, template: Template) -> i128? {
  :condition(index) = limit.rule else return none
  template.reach_needed(index, try bound_of(template.wildcards[index].condition), limit.input)
}

fn limits_marked_by(trial: Trial, template: Template) -> List<Limit> {
  claim every limit in result {
    limit.input == trial.input
      and trial.outcome is :passed
      and breaks_only_its_rule(limit, template)
  }

  if trial.outcome is not :passed { return [] }
  template.sole_obstacles(trial.input).map(rule => Limit { rule, input: trial.input })
}

// Returns the rules that no trial showed to matter, by passing or failing in another way when it
// broke just that one.
internal fn unconfirmed_rules(template: Template, trials: [Trial], failure: Str) -> List<Rule> {
  var confirmed = Set<Rule>()
  for trial in trials {
    if trial.outcome.bearing(failure) != :contradicts { continue }
    confirmed.extend(template.sole_obstacles(trial.input))
  }

  // A wildcard with no condition asks only for its kind, which we take on trust.
  for index, wildcard in template.wildcards {
    if wildcard.condition is :anything { confirmed.add(:condition(index)) }
  }

  // So does a gap.
  template.rules().filter(rule => not confirmed.has(rule) and rule is not :item_kind(_))
}
