// Writes a finding out for a person to read.

import ./finding { Finding }
import ./nearness { nearest }
import ./tree { Tree, on_one_line }

const examples_shown = 3

internal fn write(finding: Finding) -> Text {
  template = finding.template
  limits = finding.limits.map(limit => "{limit.input} passes: {template.describe(limit.rule)}")
  unconfirmed = finding.unconfirmed.map(rule => template.describe(rule))

  "{template}\nFails with: {on_one_line(finding.failure)}"
    + support_section(finding)
    + section("Limits:", limits)
    + section("Other failures:", other_failures(finding))
    + section("Not shown to matter:", unconfirmed)
    + section("Not fully searched:", not_fully_searched(finding))
}

fn section(heading: Str, lines: [Text]) -> Text {
  if lines.is_empty() { "" } else { "\n{heading}\n  {lines.join("\n  ")}" }
}

// The examples come from the last trials, since those replaced the most parts.
fn support_section(finding: Finding) -> Text {
  support = finding.support()
  inputs = Set.of(support.map(trial => trial.input)).keys()
  section(
    "Supported by {support.size.with_noun("trial", "trials")} of "
      + "{inputs.size.with_noun("input", "different inputs")}, such as:",
    inputs.last_items(examples_shown).map(input => "{input}"),
  )
}

// Gives the nearest input for each reason, since another reason may well be another bug.
fn other_failures(finding: Finding) -> List<Text> {
  var inputs_by_reason = Map<Text, List<Tree>>()
  for trial in finding.trials {
    if trial.outcome is :failed(reason) and reason != finding.failure {
      inputs_by_reason.get_or_insert(reason, []).push(trial.input)
    }
  }

  inputs_by_reason.map((reason, inputs) => {
    input = nearest(inputs, finding.template.original, 1, finding.pairing)[0]
    "{input} fails with: {on_one_line(reason)}"
  })
}

fn not_fully_searched(finding: Finding) -> List<Text> {
  var lines = finding.not_fully_searched.map(value => {
    "the parts equal to {value} have more groups than max_groups ({finding.max_groups})"
  })

  // Such a search made every call that it could, which is one for the original and one per trial.
  if finding.was_cut_short {
    lines.push("the search stopped at max_calls ({finding.trials.size + 1})")
  }

  lines
}
