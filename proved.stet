// The spec's promises, stated of the calls that a user makes. This file is only here for its
// proofs.

import ./ruleaudit {
  Budget, Exclusion, Field, Findings, Record, Rule, Value, Verdict, Version, audit, compare,
}
import ./src/input/rules as language { fits, have_distinct_names, passes, rule_mentions }
import ./src/output/report { can_have, have_verdicts, is_in_domain, is_removable, is_valid }
import ./src/output/wording { shown_values }

// Taking the audit's advice never changes which records are valid, whatever the budget.
pub fn simplify(fields: [Field], rules: [Rule], budget: Budget) -> List<Rule> {
  claim if succeeds {
    every record: Record {
      is_valid(record, fields, result) == is_valid(record, fields, rules)
    }
  }

  :consistent(findings) = audit(fields, rules, budget) else return rules
  findings.kept(rules)
}

// A necessary rule's record is invalid, and is valid once that one rule is taken out.
pub fn evidence_for(fields: [Field], rules: [Rule], budget: Budget, at: Size) -> Record? {
  require at < rules.size
  claim if succeeds and result is some(record) {
    fits(record, fields) and every other, rule in rules { passes(record, rule) == (other != at) }
  }

  :consistent(findings) = audit(fields, rules, budget) else return none
  if findings.verdicts[rules[at].name] is :necessary(record) { record } else { none }
}

// Returns the valid record, the values on a rule's line, and the rule's record. Whoever puts those
// values into the valid record gets the rule's, and they include each field that it mentions.
pub fn edit_for(
  fields: [Field],
  rules: [Rule],
  budget: Budget,
  at: Size,
) -> (Record, Record, Record)? {
  require at < rules.size
  claim if succeeds and result is some((valid, shown, whole)) {
    every field in fields {
      (shown.get(field.name) else valid.get(field.name)) == whole.get(field.name)
    }
  }

  claim if succeeds and result is some((_, shown, _)) {
    every field in fields {
      if rule_mentions(rules[at], field.name) { shown.has(field.name) }
    }
  }

  :consistent(findings) = audit(fields, rules, budget) else return none
  match findings.verdicts[rules[at].name] {
    :necessary(record) | :stand_in(record) =>
      (findings.example, shown_values(findings, rules[at].name, record), record)
    :removable(_) | :undecided => none
  }
}

// Rules that some record passes are never said to clash, and rules that none passes get no advice.
pub fn is_satisfiable(fields: [Field], rules: [Rule], budget: Budget) -> Bool? {
  claim if succeeds and result is some(answer) {
    answer == any record: Record { is_valid(record, fields, rules) }
  }

  match audit(fields, rules, budget) {
    :consistent(_) => true
    :contradictory(_) => false
    :undecided => none
  }
}

// Of two rules that imply each other, the later one goes, unless the budget leaves it undecided.
pub fn verdict_on_repeat(
  fields: [Field],
  rules: [Rule],
  budget: Budget,
  original: Size,
  repeat: Size,
) -> Verdict? {
  require original < repeat < rules.size
  proved require every record: Record {
    if fits(record, fields) and passes(record, rules[original]) { passes(record, rules[repeat]) }
  }

  claim if succeeds and result is some(verdict) { verdict is :removable(_) | :undecided }

  :consistent(findings) = audit(fields, rules, budget) else return none
  findings.verdicts[rules[repeat].name]
}

// With nothing undecided, silence is an answer: whoever offers the categories that the report
// doesn't mention offers every one that a valid record can have, and no other.
pub fn can_be_chosen(
  fields: [Field],
  rules: [Rule],
  budget: Budget,
  field: Text,
  category: Text,
) -> Bool? {
  proved require is_in_domain(fields, field, :category(category))
  claim if succeeds and result is some(answer) {
    answer == can_have(fields, rules, field, :category(category))
  }

  :consistent(findings) = audit(fields, rules, budget) else return none
  if not findings.undecided.is_empty() { return none }
  not findings.unreachable.any(lost => lost.field == field and lost.categories.has(category))
}

// The same goes for whoever offers the numbers that are in no stretch.
pub fn can_be_entered(
  fields: [Field],
  rules: [Rule],
  budget: Budget,
  field: Text,
  number: Int,
) -> Bool? {
  proved require is_in_domain(fields, field, :number(number))
  claim if succeeds and result is some(answer) {
    answer == can_have(fields, rules, field, :number(number))
  }

  :consistent(findings) = audit(fields, rules, budget) else return none
  if not findings.undecided.is_empty() { return none }
  not findings.unreachable_numbers.any(
    lost => lost.field == field and lost.low <= number <= lost.high
  )
}

// With nothing undecided, the order of a field's categories doesn't change which of them are
// unreachable, or which rules are removable.
pub fn audit_both(
  fields: [Field],
  reordered: [Field],
  rules: [Rule],
  budget: Budget,
) -> (Findings, Findings)? {
  proved require differ_only_in_order(fields, reordered)
  claim if succeeds and result is some((one, other)) {
    loses_no_more(one, other) and loses_no_more(other, one)
  }

  claim if succeeds and result is some((one, other)) {
    every rule in rules {
      is_removable(one.verdicts, rule.name) == is_removable(other.verdicts, rule.name)
    }
  }

  :consistent(one) = audit(fields, rules, budget) else return none
  :consistent(other) = audit(reordered, rules, budget) else return none
  if not one.undecided.is_empty() or not other.undecided.is_empty() { return none }

  // The argument about categories is the same in both directions.
  proof same_losses(fields, reordered, rules, one, other)
  proof same_losses(reordered, fields, rules, other, one)
  proof same_removals(fields, reordered, rules, one.verdicts, other.verdicts, 0)
  (one, other)
}

// Whoever signs off a change that's called "same" or "looser" turns away nobody who was let in
// before, whatever the budget. One that's called "stricter" or "mixed" does turn somebody away.
pub fn is_backward_compatible(before: Version, after: Version, budget: Budget) -> Bool? {
  claim if succeeds and result is some(answer) {
    answer == every record: Record {
      if is_valid(record, before.fields, before.rules) {
        is_valid(record, after.fields, after.rules)
      }
    }
  }

  :compared(found) = compare(before, after, budget) else return none
  if found.outcome is :undecided { none } else { found.outcome is :same | :looser }
}

// With nothing undecided, a value that could be had still can be, unless it's listed as lost.
pub fn lost_values(before: Version, after: Version, budget: Budget) -> List<Exclusion>? {
  claim if succeeds and result is some(lost) {
    every field in before.fields {
      every value: Value {
        if can_have(before.fields, before.rules, field.name, value) {
          can_have(after.fields, after.rules, field.name, value)
            != any each in lost { each.field == field.name and each.values.has(value) }
        }
      }
    }
  }

  :compared(found) = compare(before, after, budget) else return none
  if found.undecided.is_empty() { found.lost } else { none }
}

spec fn differ_only_in_order(fields: [Field], reordered: [Field]) -> Bool {
  fields.size == reordered.size and every at, field in fields {
    field.name == reordered[at].name and match field.domain {
      :range(_, _) => reordered[at].domain == field.domain
      :categories(list) =>
        reordered[at].domain is :categories(other) and is_permutation(list, other)
    }
  }
}

// Each category that `one` calls unreachable, `other` does too.
spec fn loses_no_more(one: Findings, other: Findings) -> Bool {
  every lost in one.unreachable {
    every category in lost.categories {
      any same in other.unreachable { same.field == lost.field and same.categories.has(category) }
    }
  }
}

proof fn same_records_fit(fields: [Field], reordered: [Field]) {
  require differ_only_in_order(fields, reordered)
  claim every record: Record { fits(record, fields) == fits(record, reordered) }
}

proof fn same_losses(
  fields: [Field],
  reordered: [Field],
  rules: [Rule],
  one: Findings,
  other: Findings,
) {
  require differ_only_in_order(fields, reordered)
  require every lost in one.unreachable { lost.is_true_of(fields, rules) }
  require other.leave_nothing_out(reordered, rules), other.undecided.is_empty()
  claim loses_no_more(one, other)

  same_records_fit(fields, reordered)
}

// A rule is removable exactly if it's implied by the earlier rules and the later ones that stay. So
// two audits that agree about the later rules agree about this one.
proof fn same_removals(
  fields: [Field],
  reordered: [Field],
  rules: [Rule],
  one: Map<Text, Verdict>,
  other: Map<Text, Verdict>,
  start: Int,
) {
  require 0 <= start <= rules.size, have_distinct_names(rules)
  require every record: Record { fits(record, fields) == fits(record, reordered) }
  require have_verdicts(fields, rules, one), have_verdicts(reordered, rules, other)
  require every rule in rules {
    one.get(rule.name) is not some(:undecided) and other.get(rule.name) is not some(:undecided)
  }

  decreases rules.size - start
  claim every at in start..rules.size {
    is_removable(one, rules[at].name) == is_removable(other, rules[at].name)
  }

  if start < rules.size {
    same_removals(fields, reordered, rules, one, other, start + 1)
    same_removal(fields, reordered, rules, one, other, start)
    same_removal(reordered, fields, rules, other, one, start)
  }
}

proof fn same_removal(
  fields: [Field],
  reordered: [Field],
  rules: [Rule],
  one: Map<Text, Verdict>,
  other: Map<Text, Verdict>,
  at: Int,
) {
  require 0 <= at < rules.size, have_distinct_names(rules)
  require every record: Record { fits(record, fields) == fits(record, reordered) }
  require have_verdicts(fields, rules, one), have_verdicts(reordered, rules, other)
  require other.get(rules[at].name) is not some(:undecided)
  require every later in at + 1..rules.size {
    is_removable(one, rules[later].name) == is_removable(other, rules[later].name)
  }

  claim if is_removable(one, rules[at].name) { is_removable(other, rules[at].name) }
}
