// Writes a report for a person to read.

import ./quoting { quoted, quoted_if_needed }
import ./report { Cause, Contradiction, Findings, Question, Report }
import ./rules { Record, Value }

// Returns a few headed lists, with the most serious first.
pub fn describe(report: Report) -> Text {
  match report {
    :consistent(findings) => describe_findings(findings)
    :contradictory(contradiction) => describe_contradiction(contradiction)
    :undecided => "Undecided: the budget ran out before it was known whether any record is valid.\n"
  }
}

fn describe_contradiction(contradiction: Contradiction) -> Text {
  var text = "No record is valid.\n"
  for clash in contradiction.clashes {
    heading = "Clash of {quoted_list(clash.rules)}{caveat(clash.is_minimal)}"
    text.add("\n{heading}\n")
    for at, record in clash.near_misses {
      text.add("  of these, only {quoted(clash.rules[at])} rejects {record_text(record)}\n")
    }
  }

  text + match contradiction.rest {
    :consistent(example) => "\nThe other rules accept {record_text(example)}\n"
    :undecided => "\nUndecided: whether the other rules clash too\n"
  }
}

fn describe_findings(findings: Findings) -> Text {
  var removable = List<Text>(), stand_ins = List<Text>(), necessary = List<Text>()
  for rule, verdict in findings.verdicts {
    match verdict {
      :removable(cause) => removable.push("{quoted(rule)}, {because(cause)}")
      :stand_in(record) => stand_ins.push("{quoted(rule)} then alone rejects {record_text(record)}")
      :necessary(record) => necessary.push("{quoted(rule)} alone rejects {record_text(record)}")
      :undecided => {}  // It's among the undecided questions.
    }
  }

  unreachable = findings.unreachable.map(
    lost => finding_text(lost.field, quoted_if_needed(lost.category), lost.cause)
  )
  stretches = findings.unreachable_numbers.map(
    lost => finding_text(lost.field, numbers_text(lost.low, lost.high), lost.cause)
  )
  forced = findings.forced.map(each => finding_text(each.field, value_text(each.value), each.cause))
  dead = findings.dead_conditions.map(each => "{quoted(each.rule)}, {because(each.cause)}")

  "A valid record: {record_text(findings.example)}\n"
    + section("Unreachable categories", unreachable)
    + section("Unreachable numbers", stretches)
    + section("Forced fields", forced)
    + section("Conditions that no valid record meets", dead)
    + section("Removable rules", removable)
    + section("Rules that are needed once those are removed", stand_ins)
    + section("Necessary rules", necessary)
    + section("Undecided", findings.undecided.map(question_text))
}

fn section(heading: Str, lines: [Text]) -> Text {
  if lines.is_empty() { "" } else { "\n{heading}\n  {lines.join("\n  ")}\n" }
}

fn finding_text(field: Str, values: Str, cause: Cause) -> Text {
  "{quoted_if_needed(field)} = {values}, {because(cause)}"
}

fn question_text(question: Question) -> Text {
  match question {
    :is_necessary(rule) => "whether {quoted(rule)} is necessary"
    :can_apply(rule) => "whether a valid record can meet the condition of {quoted(rule)}"
    :is_reachable(field, category) =>
      "whether {quoted_if_needed(field)} can be {quoted_if_needed(category)}"
    :is_forced(field) => "whether {quoted_if_needed(field)} is forced"
    :can_be_in(field, low, high) =>
      "whether {quoted_if_needed(field)} can be {numbers_text(low, high)}"
  }
}

fn because(cause: Cause) -> Text {
  if cause.rules.is_empty() { return "given only the domains" }
  "because of {quoted_list(cause.rules)}{caveat(cause.is_minimal)}"
}

fn caveat(is_minimal: Bool) -> Str {
  if is_minimal { "" } else { " (fewer may be enough)" }
}

fn quoted_list(rules: [Text]) -> Text { rules.map(rule => quoted(rule)).join(" + ") }

fn record_text(record: Record) -> Text {
  "\{{record.map((field, value) => "{quoted_if_needed(field)}: {value_text(value)}").join(", ")}}"
}

fn value_text(value: Value) -> Text {
  match value {
    :number(number) => "{number}"
    :category(name) => quoted_if_needed(name)
  }
}

fn numbers_text(low: Int, high: Int) -> Text {
  if low == high { "{low}" } else { "{low} to {high}" }
}
