// Writes a report or a comparison for a person to read.

import ../input/rules { Record, Value }
import ./comparison {
  Comparison, Covered, Differences, Exclusion, OpenQuestion, Outcome, Rejection, Values,
}
import ./quoting { quoted, quoted_if_needed }
import ./report { Cause, Contradiction, Findings, Question, Report }

// Returns a few headed lists, with the most serious first.
pub fn describe(report: Report) -> Text {
  match report {
    :consistent(findings) => describe_findings(findings)
    :contradictory(contradiction) => describe_contradiction("No record is valid.", contradiction)
    :undecided => "Undecided: the budget ran out before it was known whether any record is valid.\n"
  }
}

fn describe_contradiction(headline: Str, contradiction: Contradiction) -> Text {
  var text = "{headline}\n"
  for clash in contradiction.clashes {
    heading = "Clash of {quoted_list(clash.rules)}{caveat(clash.is_minimal)}"
    text.add("\n{heading}\n")
    for at, record in clash.near_misses {
      text.add("  of these, only {quoted(clash.rules[at])} rejects {record_text(record)}\n")
    }
  }

  text + match contradiction.rest {
    :consistent(example) => "\nThe other rules accept {record_text(example)}\n"
    :undecided => "\nUndecided: whether the other rules clash too\n"
  }
}

fn describe_findings(findings: Findings) -> Text {
  var removable = List<Text>(), stand_ins = List<Text>(), necessary = List<Text>()
  var is_any_short = false
  for rule, verdict in findings.verdicts {
    match verdict {
      :removable(cause) => removable.push("{quoted(rule)}, {because(cause)}")
      :stand_in(record) | :necessary(record) => {
        shown = shown_values(findings, rule, record)
        is_short = shown.size < record.size
        if is_short { is_any_short = true }

        text = record_text(shown, is_short)
        if verdict is :stand_in(_) {
          stand_ins.push("{quoted(rule)} then alone rejects {text}")
        } else {
          necessary.push("{quoted(rule)} alone rejects {text}")
        }
      }
      :undecided => {}  // It's among the undecided questions.
    }
  }

  unreachable = findings.unreachable.map(
    lost => finding_text(lost.field, categories_text(lost.categories), lost.cause)
  )
  stretches = findings.unreachable_numbers.map(
    lost => finding_text(lost.field, numbers_text(lost.low, lost.high), lost.cause)
  )
  forced = findings.forced.map(each => finding_text(each.field, value_text(each.value), each.cause))
  dead = findings.dead_conditions.map(each => "{quoted(each.rule)}, {because(each.cause)}")

  legend = if is_any_short { "Below, \"...\" stands for this record's other values.\n" } else { "" }
  "A valid record: {record_text(findings.example)}\n{legend}"
    + section("Unreachable categories", unreachable)
    + section("Unreachable numbers", stretches)
    + section("Forced fields", forced)
    + section("Conditions that no valid record meets", dead)
    + section("Removable rules", removable)
    + section("Rules that are needed once those are removed", stand_ins)
    + section("Necessary rules", necessary)
    + section("Undecided", findings.undecided.map(question_text))
}

// Returns the part of a rule's record that its line shows. The valid record supplies the rest.
pub fn shown_values(findings: Findings, rule: Str, record: Record) -> Record {
  claim every field, value in record {
    (result.get(field) else findings.example.get(field)) == value
  }

  claim if findings.mentioned_fields.get(rule) is some(names) {
    every field: Text {
      if names.has(field) and record.has(field) { result.has(field) }
    }
  }

  mentioned = findings.mentioned_fields.get(rule) else return record
  record.filter((field, value) => mentioned.has(field) or findings.example.get(field) != value)
}

pub fn describe_comparison(comparison: Comparison) -> Text {
  match comparison {
    :compared(differences) => describe_differences(differences)
    :contradictory(side, contradiction) =>
      describe_contradiction("No record is valid in the {side.name} version.", contradiction)
    :undecided =>
      "Undecided: the budget ran out before it was known whether each version has a valid record.\n"
  }
}

fn describe_differences(found: Differences) -> Text {
  "{outcome_text(found.outcome)}\n"
    + section("Lost values", found.lost.map(each => exclusion_text(each, "now")))
    + section("Gained values", found.gained.map(each => exclusion_text(each, "was")))
    + section("Newly rejected", rejection_lines(found.newly_rejected, "now rejects"))
    + section("Newly accepted", rejection_lines(found.newly_accepted, "used to reject"))
    + section("New rules that the old version covers", found.covered_new_rules.map(covered_text))
    + section("Old rules that the new version covers", found.covered_old_rules.map(covered_text))
    + section("Undecided", found.undecided.map(open_question_text))
}

table outcome_text(outcome: Outcome) -> Str {
  :same      => "Both versions accept the same records."
  :stricter  => "The new version is stricter."
  :looser    => "The new version is looser."
  :mixed     => "The new version is stricter in some ways and looser in others."
  :undecided => "Undecided: how the versions compare."
}

fn exclusion_text(exclusion: Exclusion, tense: Str) -> Text {
  "{values_text(exclusion.field, exclusion.values)}, {tense} unreachable {because(exclusion.cause)}"
}

fn rejection_lines(rejections: [Rejection], verb: Str) -> List<Text> {
  rejections.map(rejection => {
    subject = match rejection.check {
      :domain(field) => "the domain of {quoted_if_needed(field)}"
      :rule(rule) => quoted(rule)
    }

    "{subject} {verb} {record_text(rejection.record)}"
  })
}

fn covered_text(covered: Covered) -> Text { "{quoted(covered.rule)}, {because(covered.cause)}" }

fn open_question_text(question: OpenQuestion) -> Text {
  match question {
    :rejects(side, check) => {
      subject = match check {
        :domain(field) => "the {side.name} domain of {quoted_if_needed(field)}"
        :rule(rule) => "{side.name} {quoted(rule)}"
      }

      "whether {subject} rejects a record that the {side.other().name} version accepts"
    }
    :excludes(:new, field, values) => "whether {values_text(field, values)} is lost"
    :excludes(:old, field, values) => "whether {values_text(field, values)} is gained"
  }
}

fn values_text(field: Str, values: Values) -> Text {
  "{quoted_if_needed(field)} = " + match values {
    :categories(names) => categories_text(names)
    :numbers(low, high) => numbers_text(low, high)
  }
}

fn section(heading: Str, lines: [Text]) -> Text {
  if lines.is_empty() { "" } else { "\n{heading}\n  {lines.join("\n  ")}\n" }
}

fn finding_text(field: Str, values: Str, cause: Cause) -> Text {
  "{quoted_if_needed(field)} = {values}, {because(cause)}"
}

fn question_text(question: Question) -> Text {
  match question {
    :is_necessary(rule) => "whether {quoted(rule)} is necessary"
    :can_apply(rule) => "whether a valid record can meet the condition of {quoted(rule)}"
    :is_reachable(field, category) =>
      "whether {quoted_if_needed(field)} can be {quoted_if_needed(category)}"
    :is_forced(field) => "whether {quoted_if_needed(field)} is forced"
    :can_be_in(field, low, high) =>
      "whether {quoted_if_needed(field)} can be {numbers_text(low, high)}"
  }
}

fn because(cause: Cause) -> Text {
  if cause.rules.is_empty() { return "given only the domains" }
  "because of {quoted_list(cause.rules)}{caveat(cause.is_minimal)}"
}

fn caveat(is_minimal: Bool) -> Str {
  if is_minimal { "" } else { " (fewer may be enough)" }
}

fn quoted_list(rules: [Text]) -> Text { rules.map(rule => quoted(rule)).join(" + ") }

fn record_text(record: Record, is_short: Bool = false) -> Text {
  var entries: List<Text> =
    record.map((field, value) => "{quoted_if_needed(field)}: {value_text(value)}")
  if is_short { entries.push("...") }
  "\{{entries.join(", ")}}"
}

fn value_text(value: Value) -> Text {
  match value {
    :number(number) => "{number}"
    :category(name) => quoted_if_needed(name)
  }
}

fn categories_text(names: [Text]) -> Text { names.map(name => quoted_if_needed(name)).join(", ") }

fn numbers_text(low: Int, high: Int) -> Text {
  if low == high { "{low}" } else { "{low} to {high}" }
}
