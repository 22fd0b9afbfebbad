// Audits a set of validation rules for contradictions, redundancy, forced values and conditions
// that can never apply, and compares two versions of one. README.md has examples.

pub module

import ./src/audit/audit_steps
import ./src/compare/comparison_steps
import ./src/input/problem
import ./src/input/rules as language
import ./src/input/versions
import ./src/output/comparison
import ./src/output/report
import ./src/output/wording
import ./src/questions/budget as limits

// What's audited.
pub type Field = language.Field
pub type Domain = language.Domain
pub type Rule = language.Rule
pub type Condition = language.Condition
pub type Record = language.Record
pub type Value = language.Value
pub type Budget = limits.Budget

// What comes back.
pub type Problem = problem.Problem
pub type Report = report.Report
pub type Contradiction = report.Contradiction
pub type Clash = report.Clash
pub type Rest = report.Rest
pub type Findings = report.Findings
pub type Verdict = report.Verdict
pub type DeadCondition = report.DeadCondition
pub type Unreachable = report.Unreachable
pub type Stretch = report.Stretch
pub type Forced = report.Forced
pub type Question = report.Question
pub type Cause = report.Cause

// What's compared, and what comes back from that.
pub type Version = versions.Version
pub type Side = versions.Side
pub type Refusal = versions.Refusal
pub type Comparison = comparison.Comparison
pub type Differences = comparison.Differences
pub type Outcome = comparison.Outcome
pub type Check = comparison.Check
pub type Rejection = comparison.Rejection
pub type Covered = comparison.Covered
pub type Exclusion = comparison.Exclusion
pub type Values = comparison.Values
pub type OpenQuestion = comparison.OpenQuestion

// Fails if the fields or the rules are malformed, as when a rule names a field that doesn't exist.
pub fn audit(fields: [Field], rules: [Rule], budget: Budget = Budget {}) -> Report fails Problem {
  claim succeeds == language.can_be_audited(fields, rules)
  claim if succeeds { result.is_true_of(fields, rules) }

  audit_steps.audit(fields, rules, budget)
}

// Writes a report for a person to read. A program should look at the Report itself.
pub fn describe(outcome: Report) -> Text { wording.describe(outcome) }

// Finds what a change does. Fails if a version is malformed, or if their fields differ in name or
// kind.
pub fn compare(old_version: Version, new_version: Version, budget: Budget = Budget {}) -> Comparison
    fails Refusal {
  claim succeeds == versions.can_be_compared(old_version, new_version)
  claim if succeeds { result.is_true_of(old_version, new_version) }

  comparison_steps.compare(old_version, new_version, budget)
}

// Writes a comparison for a person to read.
pub fn describe_comparison(outcome: Comparison) -> Text { wording.describe_comparison(outcome) }
