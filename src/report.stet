// What an audit finds. Rules are given by name, in the order that they were supplied.

import ./rules { Condition, Field, Record, Rule, fits, meets, passes }

pub type Report =
  | consistent(Findings)
  | contradictory(Contradiction)  // No record is valid, so no other question is asked.
  | undecided  // The budget ran out before it was known whether any record is valid.

pub data Contradiction {
  // No rule is in two of these.
  clashes: List<Clash>,
  // The answer for the rules that are in no clash.
  rest: Rest,
}

pub type Rest = consistent(example: Record) | undecided

// Rules that no record passes together.
pub data Clash {
  rules: List<Text>,
  // Whether any one of them is enough to remove. If false, the budget ran out before that was
  // known.
  is_minimal: Bool,
  // Near miss n passes all of these rules but rule n. A minimal clash has one for each rule.
  near_misses: List<Record>,
}

pub data Findings {
  // A valid record.
  example: Record,
}

// What a report promises. These definitions are for claims, and are never compiled.

pub spec fn Report.is_true_of(self, fields: [Field], rules: [Rule]) -> Bool {
  match self {
    :consistent(findings) => findings.are_true_of(fields, rules)
    :contradictory(contradiction) => contradiction.is_true_of(fields, rules)
    :undecided => true
  }
}

pub spec fn Contradiction.is_true_of(self, fields: [Field], rules: [Rule]) -> Bool {
  not @clashes.is_empty()
    and every clash in @clashes { rule_out(fields, rules, clash.rules, :all_of([])) }
}

pub spec fn Findings.are_true_of(self, fields: [Field], rules: [Rule]) -> Bool {
  is_valid(@example, fields, rules)
}

pub spec fn is_valid(record: Record, fields: [Field], rules: [Rule]) -> Bool {
  fits(record, fields) and every rule in rules { passes(record, rule) }
}

// No record inside the domains passes the named rules and meets the condition.
pub spec fn rule_out(fields: [Field], rules: [Rule], names: [Text], condition: Condition) -> Bool {
  every record: Record {
    if fits(record, fields) and meets(record, condition) {
      any rule in rules { names.has(rule.name) and not passes(record, rule) }
    }
  }
}
