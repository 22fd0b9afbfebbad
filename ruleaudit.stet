// Audits a set of validation rules for contradictions, redundancy, forced values and conditions
// that can never apply. README.md has an example.

pub module

import ./src/clashes { find_clashes }
import ./src/encoding { Encoding }
import ./src/examiner { Examiner }
import ./src/problem
import ./src/redundancy { judge_rules }
import ./src/report
import ./src/rules as language

// What's audited.
pub type Field = language.Field
pub type Domain = language.Domain
pub type Rule = language.Rule
pub type Condition = language.Condition
pub type Record = language.Record
pub type Value = language.Value
pub type Budget = examiner.Budget

// What comes back.
pub type Problem = problem.Problem
pub type Report = report.Report
pub type Contradiction = report.Contradiction
pub type Clash = report.Clash
pub type Rest = report.Rest
pub type Findings = report.Findings
pub type Verdict = report.Verdict
pub type Cause = report.Cause

// Fails if the fields or the rules are malformed, as when a rule names a field that doesn't exist.
pub fn audit(fields: [Field], rules: [Rule], budget: Budget = Budget {}) -> Report fails Problem {
  claim if succeeds { result.is_true_of(fields, rules) }

  var auditor = Examiner.new(Encoding.new(fields, rules), budget)
  match auditor.ask(auditor.encoding.all_rules(), auditor.encoding.anything) {
    :found(example) => :consistent(Findings { example, verdicts: judge_rules(edit auditor) })
    :impossible(culprits) => :contradictory(find_clashes(edit auditor, culprits))
    :undecided => :undecided
  }
}
