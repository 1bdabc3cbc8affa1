// Writes a finding out for a person to read.

import ./finding { Finding }
import ./nearness { nearest }
import ./template { Rule, Template, wildcard_name }
import ./tree { Tree, format_node }

const examples_shown = 3

internal fn write(finding: Finding) -> Text {
  template = finding.template
  limits = finding.limits.map(limit => "{limit.input} passes: {describe(limit.rule, template)}")
  unconfirmed = finding.unconfirmed.map(rule => describe(rule, template))
  "{template}\nFails with: {finding.failure}"
    + support_section(finding)
    + section("Limits:", limits)
    + section("Other failures:", other_failures(finding))
    + section("Not shown to matter:", unconfirmed)
}

fn section(heading: Str, lines: [Text]) -> Text {
  if lines.is_empty() { "" } else { "\n{heading}\n  {lines.join("\n  ")}" }
}

// The examples come from the last trials, since those replaced the most parts.
fn support_section(finding: Finding) -> Text {
  support = finding.support()
  inputs = Set.of(support.map(trial => trial.input)).keys()
  section(
    "Supported by {support.size.with_noun("trial", "trials")} of "
      + "{inputs.size.with_noun("input", "different inputs")}, such as:",
    inputs.last_items(examples_shown).map(input => "{input}"),
  )
}

// Gives the nearest input for each reason, since another reason may well be another bug.
fn other_failures(finding: Finding) -> List<Text> {
  var inputs_by_reason = Map<Text, List<Tree>>()
  for trial in finding.trials {
    if trial.outcome is :failed(reason) and reason != finding.failure {
      inputs_by_reason.get_or_insert(reason, []).push(trial.input)
    }
  }

  inputs_by_reason.map((reason, inputs) => {
    "{nearest(inputs, finding.template.original, 1)[0]} fails with: {reason}"
  })
}

fn describe(rule: Rule, template: Template) -> Text {
  match rule {
    :condition(index) => match template.wildcards[index].condition {
      :anything => "{wildcard_name(index)} must be of the kind {template.wildcards[index].kind}"
      condition => "{wildcard_name(index)} must be {condition}"
    }
    :equal(index) => "each {wildcard_name(index)} must be the same"
    :exact(place) => {
      part = template.original.part(place)
      node = format_node(part.label, part.children.map(_ => "_"))
      if place.is_empty() {
        "the root must be {node}"
      } else {
        "the part at {place} must be {node}"
      }
    }
  }
}
