// Generalizes one failing value into a template, which shows the parts that can be anything, those
// that must be equal and those that must stay exactly as they are.

pub module

import random
import ./src/condition
import ./src/evidence
import ./src/explain as engine
import ./src/finding
import ./src/gap
import ./src/limits
import ./src/options as settings
import ./src/rule
import ./src/supply
import ./src/template
import ./src/tree
import ./src/wildcard

pub type Count = settings.Count
pub type CallCount = settings.CallCount

pub type Tree = tree.Tree
pub type Label = tree.Label
pub type Place = tree.Place
pub type Outcome = evidence.Outcome
pub type Predicate = condition.Predicate
pub type Options = settings.Options

pub type Finding = finding.Finding
pub type Template = template.Template
pub type Wildcard = wildcard.Wildcard
pub type Gap = gap.Gap
pub type Condition = condition.Condition
pub type Rule = rule.Rule
pub type Limit = limits.Limit
pub type Trial = evidence.Trial

pub type NotAFailure = engine.NotAFailure
pub type WrongKind = supply.WrongKind

// Finds a template for the inputs that fail the way that `original` does.
//
// `generate` returns a random value of the kind that it's given, or none if it has none to offer.
// If either closure fails, the search stops and that failure is passed on.
pub fn explain<E>(
  original: Tree,
  generate: fn(Str, edit random.Rng) -> Tree? fails E,
  run_test: fn(Tree) -> Outcome fails E,
  options: Options = Options {},
) -> Finding fails E | NotAFailure | WrongKind {
  claim if succeeds {
    result.template.original == original and result.required == options.required
  }

  // `fits` may call a predicate of the caller's, so nothing can show that it returns.
  claim if succeeds {
    if result.template.fits(original) returns original_fits { original_fits }
  }

  engine.explain(original, generate, run_test, options)
}
