// Audits a set of validation rules for contradictions, redundancy, forced values and conditions
// that can never apply, and compares two versions of one. README.md has examples.

pub module

import ./src/budget as limits
import ./src/clashes { find_clashes }
import ./src/comparison
import ./src/dead_ends { find_dead_conditions, find_forced, find_unreachable }
import ./src/differences
import ./src/encoding { Encoding }
import ./src/examiner { Examiner }
import ./src/order { is_ascending }
import ./src/problem
import ./src/redundancy { judge_rules }
import ./src/report
import ./src/rules as language
import ./src/shortening { shorten_records }
import ./src/stretches { find_stretches }
import ./src/versions
import ./src/wording

// What's audited.
pub type Field = language.Field
pub type Domain = language.Domain
pub type Rule = language.Rule
pub type Condition = language.Condition
pub type Record = language.Record
pub type Value = language.Value
pub type Budget = limits.Budget

// What comes back.
pub type Problem = problem.Problem
pub type Report = report.Report
pub type Contradiction = report.Contradiction
pub type Clash = report.Clash
pub type Rest = report.Rest
pub type Findings = report.Findings
pub type Verdict = report.Verdict
pub type DeadCondition = report.DeadCondition
pub type Unreachable = report.Unreachable
pub type Stretch = report.Stretch
pub type Forced = report.Forced
pub type Question = report.Question
pub type Cause = report.Cause

// What's compared, and what comes back from that.
pub type Version = versions.Version
pub type Side = versions.Side
pub type Refusal = versions.Refusal
pub type Comparison = comparison.Comparison
pub type Differences = comparison.Differences
pub type Outcome = comparison.Outcome
pub type Check = comparison.Check
pub type Rejection = comparison.Rejection
pub type Covered = comparison.Covered
pub type Exclusion = comparison.Exclusion
pub type Values = comparison.Values
pub type OpenQuestion = comparison.OpenQuestion

// Fails if the fields or the rules are malformed, as when a rule names a field that doesn't exist.
pub fn audit(fields: [Field], rules: [Rule], budget: Budget = Budget {}) -> Report fails Problem {
  claim succeeds == language.can_be_audited(fields, rules)
  claim if succeeds { result.is_true_of(fields, rules) }

  var auditor = Examiner.new(Encoding.new(fields, rules), budget)
  investigate(edit auditor)
}

// Writes a report for a person to read. A program should look at the Report itself.
pub fn describe(outcome: Report) -> Text { wording.describe(outcome) }

// Finds what a change does. Fails if a version is malformed, or if their fields differ in name or
// kind.
pub fn compare(old_version: Version, new_version: Version, budget: Budget = Budget {}) -> Comparison
    fails Refusal {
  claim succeeds == versions.can_be_compared(old_version, new_version)
  claim if succeeds { result.is_true_of(old_version, new_version) }

  differences.compare(old_version, new_version, budget)
}

// Writes a comparison for a person to read.
pub fn describe_comparison(outcome: Comparison) -> Text { wording.describe_comparison(outcome) }

fn investigate(edit auditor: Examiner) -> Report {
  claim result.is_true_of((old auditor).encoding.fields, (old auditor).encoding.rules)

  // Only the budget is an excuse for leaving something open.
  claim if auditor.has_ample_budget() { result.is_finished() }

  match auditor.ask_now(auditor.encoding.all_rules(), auditor.encoding.anything) {
    :found(example) => :consistent(examine_in_rounds(edit auditor, example))
    :impossible(culprits) => :contradictory(find_clashes(edit auditor, culprits))
    :undecided => :undecided
  }
}

fn examine_in_rounds(edit auditor: Examiner, example: Record) -> Findings {
  proved require report.is_valid(example, auditor.encoding.fields, auditor.encoding.rules)
  claim result.are_true_of((old auditor).encoding.fields, (old auditor).encoding.rules)
  claim result.leave_nothing_out((old auditor).encoding.fields, (old auditor).encoding.rules)
  claim if auditor.has_ample_budget() { result.are_finished() }

  loop {
    var findings = examine(edit auditor, example)
    if not auditor.next_round() {
      shorten_records(auditor.encoding, example, edit findings.verdicts)
      return findings
    }
  }
}

// The order of these steps is the order in which they get the budget, in each round.
fn examine(edit auditor: Examiner, take example: Record) -> Findings {
  proved require report.is_valid(example, auditor.encoding.fields, auditor.encoding.rules)
  claim result.are_true_of((old auditor).encoding.fields, (old auditor).encoding.rules)
  claim result.leave_nothing_out((old auditor).encoding.fields, (old auditor).encoding.rules)
  claim identical(auditor.encoding, old auditor.encoding)
  claim if auditor.has_ample_turns() { result.are_finished() }

  verdicts = judge_rules(edit auditor)

  var kept = List<Size>(), undecided = List<Question>()
  for at, rule in auditor.encoding.rules {
    invariant if auditor.has_ample_turns() { undecided.is_empty() }
    invariant is_ascending(kept) and every each in kept { each < at }
    invariant every each in kept {
      not report.is_removable(verdicts, auditor.encoding.rules[each].name)
    }

    invariant every done in 0..at {
      report.is_removable(verdicts, auditor.encoding.rules[done].name) or kept.has(done)
    }

    invariant every done in auditor.encoding.rules[..at] {
      if verdicts.get(done.name) is some(:undecided) { undecided.has(:is_necessary(done.name)) }
    }

    if verdicts[rule.name] is not :removable(_) { kept.push(at) }
    if verdicts[rule.name] is :undecided { undecided.push(:is_necessary(rule.name)) }
  }

  dead_conditions = find_dead_conditions(edit auditor, kept, example, edit undecided)
  unreachable = find_unreachable(edit auditor, kept, example, edit undecided)
  forced = find_forced(edit auditor, kept, example, edit undecided)
  unreachable_numbers = find_stretches(edit auditor, kept, example, edit undecided)
  Findings {
    example,
    verdicts,
    mentioned_fields: fields_by_rule(auditor.encoding.rules),
    dead_conditions,
    unreachable,
    unreachable_numbers,
    forced,
    undecided,
  }
}

fn fields_by_rule(rules: [Rule]) -> Map<Text, Set<Text>> {
  proved require language.have_distinct_names(rules)
  claim report.are_mentioned_by(rules, result)

  var mentioned = Map<Text, Set<Text>>()
  for rule in rules { mentioned[rule.name] = language.fields_mentioned_by(rule) }

  mentioned
}
