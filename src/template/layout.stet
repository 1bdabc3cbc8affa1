// A template has one of two layouts to compare inputs with. The questions here are the ones that
// each layout answers in its own way, and the others are built on them.

part of template

// With no gaps, there's only one way to line an input up, and an outline checks that quickly.
type Layout = rigid(Outline) | elastic(Pattern)

// Whether an input can be lined up to meet a demand.
fn Template.meets(self, take demand: Demand, input: Tree) -> Bool {
  spec asked = old demand

  claim if asked is :every_rule { result == is_fit(input, self) }
  claim if asked is :every_rule and input == @original { result }
  claim if asked is :all_changed { result == is_all_changed(input, self) }
  claim if asked is :all_but(rule) and not @gaps.is_empty() {
    only_lacks(input, self, rule) == (result and not is_fit(input, self))
  }

  match @layout {
    :rigid(outline) => {
      proof following_is_keeping(input, outline, @original, [], @wildcards)
      match demand {
        :every_rule => outline.accepts(@wildcards, input)
        :all_changed => @wildcards.all(wildcard => wildcard.is_replaced(input, @original))
          and outline.accepts(@wildcards, input)
        :all_but(rule) => @broken_rules(input).all(broken => broken == rule)
      }
    }
    :elastic(pattern) => {
      proof the_original_lines_up(@original, @wildcards, @gaps)
      Matcher { wildcards: @wildcards, gaps: @gaps, demand }.accepts(pattern, input)
    }
  }
}

// Says why an input doesn't fit, going by a way of lining it up that breaks the fewest rules. A
// rule about a part is also broken if that part has gone.
pub fn Template.broken_rules(self, input: Tree) -> List<Rule> {
  claim if @gaps.is_empty() {
    every rule: Rule {
      result.has(rule) == breaks(input, @original, @wildcards, rule)
    }
  }

  match @layout {
    :rigid(outline) => outline.broken_rules(@original, @wildcards, input)
    :elastic(pattern) => {
      broken = Set.of(fewest_broken(pattern, @wildcards, input))
      @rules().filter(rule => broken.has(rule))
    }
  }
}

// Returns how far out a wildcard's bound would have to move for an input to fit, or none if no move
// would do. That bound has to be all that keeps the input from fitting.
internal fn Template.reach_needed(self, index: Size, bound: Bound, input: Tree) -> i128? {
  wildcard = @wildcards[index]
  :elastic(pattern) = @layout else {
    value = try input.at(wildcard.places[0])
    return if value.kind == wildcard.kind { bound.reach(value) } else { none }
  }

  outward = bound.outward(input.distinct_parts())
  var moved = copy @wildcards
  too_near = outward.partition_point(value => {
    moved[index].condition = bound.at(value)
    not Matcher { wildcards: moved, gaps: @gaps }.accepts(pattern, input)
  })

  bound.reach(try outward.get(too_near))
}
