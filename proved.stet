// The spec's promises, stated of the calls that a user makes. This file is only here for its
// proofs.

import ./ruleaudit { Budget, Field, Record, Rule, Verdict, audit }
import ./src/report { can_have, is_in_domain, is_valid }
import ./src/rules as language { fits, passes }

// Taking the audit's advice never changes which records are valid, whatever the budget.
pub fn simplify(fields: [Field], rules: [Rule], budget: Budget) -> List<Rule> {
  claim if succeeds {
    every record: Record {
      is_valid(record, fields, result) == is_valid(record, fields, rules)
    }
  }

  :consistent(findings) = audit(fields, rules, budget) else return rules
  findings.kept(rules)
}

// A necessary rule's record is invalid, and is valid once that one rule is taken out.
pub fn evidence_for(fields: [Field], rules: [Rule], budget: Budget, at: Size) -> Record? {
  require at < rules.size
  claim if succeeds and result is some(record) {
    fits(record, fields) and every other, rule in rules { passes(record, rule) == (other != at) }
  }

  :consistent(findings) = audit(fields, rules, budget) else return none
  if findings.verdicts[rules[at].name] is :necessary(record) { record } else { none }
}

// Rules that some record passes are never said to clash, and rules that none passes get no advice.
pub fn is_satisfiable(fields: [Field], rules: [Rule], budget: Budget) -> Bool? {
  claim if succeeds and result is some(answer) {
    answer == any record: Record { is_valid(record, fields, rules) }
  }

  match audit(fields, rules, budget) {
    :consistent(_) => true
    :contradictory(_) => false
    :undecided => none
  }
}

// Of two rules that imply each other, the later one goes, unless the budget leaves it undecided.
pub fn verdict_on_repeat(
  fields: [Field],
  rules: [Rule],
  budget: Budget,
  original: Size,
  repeat: Size,
) -> Verdict? {
  require original < repeat < rules.size
  proved require every record: Record {
    if fits(record, fields) and passes(record, rules[original]) { passes(record, rules[repeat]) }
  }

  claim if succeeds and result is some(verdict) { verdict is :removable(_) | :undecided }

  :consistent(findings) = audit(fields, rules, budget) else return none
  findings.verdicts[rules[repeat].name]
}

// With nothing undecided, silence is an answer: whoever offers the categories that the report
// doesn't mention offers every one that a valid record can have, and no other.
pub fn can_be_chosen(
  fields: [Field],
  rules: [Rule],
  budget: Budget,
  field: Text,
  category: Text,
) -> Bool? {
  proved require is_in_domain(fields, field, :category(category))
  claim if succeeds and result is some(answer) {
    answer == can_have(fields, rules, field, :category(category))
  }

  :consistent(findings) = audit(fields, rules, budget) else return none
  if not findings.undecided.is_empty() { return none }
  not findings.unreachable.any(lost => lost.field == field and lost.category == category)
}
