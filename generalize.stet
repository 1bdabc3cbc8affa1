// Generalizes one failing value into a template, which shows the parts that can be anything, those
// that must be equal and those that must stay exactly as they are.

pub module

import ./src/evidence
import ./src/template
import ./src/tree

pub type Tree = tree.Tree
pub type Label = tree.Label
pub type Place = tree.Place
pub type Template = template.Template
pub type Wildcard = template.Wildcard
pub type Outcome = evidence.Outcome
pub type Trial = evidence.Trial
