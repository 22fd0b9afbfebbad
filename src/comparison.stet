// What a comparison of two versions finds. A version *accepts* a record that's inside its domains
// and passes its rules. Domains and rules are listed in their own version's order.

import ./report { Cause, Contradiction, rule_out }
import ./rules { Condition, Record }
import ./versions { Side, Version }

pub type Comparison =
  | compared(Differences)
  | contradictory(Side, Contradiction)  // That version has no valid record.
  | undecided  // The budget ran out before it was known whether each version has one.

pub data Differences {
  outcome: Outcome,
  // The new domains and rules that reject a record that the old version accepts.
  newly_rejected: List<Rejection>,
  // The old ones that reject a record that the new version accepts.
  newly_accepted: List<Rejection>,
  // The other rules of each version, apart from those that are unchanged.
  covered_new_rules: List<Covered>,
  covered_old_rules: List<Covered>,
  // The values that only the old version allows, and those that only the new one does. They're in
  // that version's order, by field and then within it.
  lost: List<Exclusion>,
  gained: List<Exclusion>,
  // The questions that the budget left unfinished. If there are none, the lists above are complete.
  undecided: List<OpenQuestion>,
}

pub type Outcome = same | stricter | looser | mixed | undecided

// One of the things that a version asks of a record.
pub type Check = domain(field: Text) | rule(Text)

// The check rejects the record, which the other version accepts.
pub data Rejection { check: Check, record: Record }

// The cause names rules of the other version which, inside its domains, reject all that this does.
pub data Covered { rule: Text, cause: Cause }

// A stretch of numbers includes both of its ends.
pub type Values = category(Text) | numbers(low: Int, high: Int)

// One version accepts no record with any of these values, because of the cause's rules and its own
// domains. For each of them, the other version accepts one.
pub data Exclusion { field: Text, values: Values, cause: Cause }

pub type OpenQuestion =
  // Whether that version's check rejects a record that the other version accepts.
  | rejects(side: Side, check: Check)
  // Whether the values are lost, if the side is :new, or else gained.
  | excludes(side: Side, field: Text, values: Values)

// What a comparison promises. These definitions are for claims, and are never compiled.

// The cause names rules of this version that, with its domains, leave nothing to meet the
// condition.
pub spec fn explains(cause: Cause, version: Version, condition: Condition) -> Bool {
  rule_out(version.fields, version.rules, cause.rules, condition)
    and cause.is_as_short_as_it_says(version.fields, version.rules, condition)
    and every name in cause.rules {
      any rule in version.rules { rule.name == name }
    }
}
