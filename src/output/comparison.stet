// What a comparison of two versions finds. A version *accepts* a record that's inside its domains
// and passes its rules. Domains and rules are listed in their own version's order.

import ../input/rules { Condition, Field, Record, Value, fits_field, passes }
import ../input/versions { Side, Version }
import ./report { Cause, Contradiction, breaking, can_have, rule_out }

pub type Comparison =
  | compared(Differences)
  | contradictory(Side, Contradiction)  // That version has no valid record.
  | undecided  // The budget ran out before it was known whether each version has one.

pub data Differences {
  outcome: Outcome,
  // The new domains and rules that reject a record that the old version accepts.
  newly_rejected: List<Rejection>,
  // The old ones that reject a record that the new version accepts.
  newly_accepted: List<Rejection>,
  // The other rules of each version, apart from those that are unchanged.
  covered_new_rules: List<Covered>,
  covered_old_rules: List<Covered>,
  // The values that only the old version allows, and those that only the new one does. They're in
  // that version's order, by field and then within it.
  lost: List<Exclusion>,
  gained: List<Exclusion>,
  // The questions that the budget left unfinished. If there are none, the lists above are complete.
  undecided: List<OpenQuestion>,
}

pub type Outcome = same | stricter | looser | mixed | undecided

// One of the things that a version asks of a record.
pub type Check = domain(field: Text) | rule(Text)

// The check rejects the record, which the other version accepts.
pub data Rejection { check: Check, record: Record }

// The cause names rules of the other version which, inside its domains, reject all that this does.
pub data Covered { rule: Text, cause: Cause }

// A stretch of numbers includes both of its ends.
pub type Values = categories(List<Text>) | numbers(low: Int, high: Int)

// One version accepts no record with any of these values, because of the cause's rules and its own
// domains. For each of them, the other version accepts one.
pub data Exclusion { field: Text, values: Values, cause: Cause }

pub type OpenQuestion =
  // Whether that version's check rejects a record that the other version accepts.
  | rejects(side: Side, check: Check)
  // Whether the values are lost, if the side is :new, or else gained. Each category is a question.
  | excludes(side: Side, field: Text, values: Values)

// What a comparison promises. These definitions are for claims, and are never compiled.

pub spec fn Comparison.is_true_of(self, before: Version, after: Version) -> Bool {
  match self {
    :compared(found) => has_valid_record(before)
      and has_valid_record(after)
      and found.are_true_of(before, after)
      and found.leave_nothing_out(before, after)
    :contradictory(:new, contradiction) => contradiction.is_true_of(after.fields, after.rules)
    :contradictory(:old, contradiction) =>
      has_valid_record(after) and contradiction.is_true_of(before.fields, before.rules)
    :undecided => true
  }
}

spec fn has_valid_record(version: Version) -> Bool {
  any record: Record { version.accepts(record) }
}

pub spec fn Differences.are_true_of(self, before: Version, after: Version) -> Bool {
  @outcome.is_true_of(before, after)
    and (@outcome is :undecided)
      == (is_open(:new, @newly_rejected, @undecided) or is_open(:old, @newly_accepted, @undecided))
    and (every each in @newly_rejected { each.is_true_of(before, after) })
    and (every each in @newly_accepted { each.is_true_of(after, before) })
    and (every each in @covered_new_rules { each.is_true_of(before, after) })
    and (every each in @covered_old_rules { each.is_true_of(after, before) })
    and (every each in @lost { each.is_true_of(before, after) })
    and (every each in @gained { each.is_true_of(after, before) })
}

pub spec fn Differences.leave_nothing_out(self, before: Version, after: Version) -> Bool {
  covers_checks(before, after, :new, @newly_rejected, @undecided)
    and covers_checks(after, before, :old, @newly_accepted, @undecided)
    and covers_rules(before, after, :new, @covered_new_rules, @undecided)
    and covers_rules(after, before, :old, @covered_old_rules, @undecided)
    and (every field in before.fields {
      covers_values(before, after, :new, field, @lost, @undecided)
    })
    and (every field in after.fields {
      covers_values(after, before, :old, field, @gained, @undecided)
    })
}

// Nothing is undecided, and every cause is minimal.
pub spec fn Differences.are_finished(self) -> Bool {
  @undecided.is_empty()
    and (every each in @covered_new_rules + @covered_old_rules { each.cause.is_minimal })
    and every each in @lost + @gained { each.cause.is_minimal }
}

pub spec fn Outcome.is_true_of(self, before: Version, after: Version) -> Bool {
  match self {
    :same => not rejects_more(before, after) and not rejects_more(after, before)
    :stricter => rejects_more(before, after) and not rejects_more(after, before)
    :looser => not rejects_more(before, after) and rejects_more(after, before)
    :mixed => rejects_more(before, after) and rejects_more(after, before)
    :undecided => true
  }
}

// The rest are about one direction: what `to`, which is on `side`, makes of what `from` accepts.

pub spec fn rejects_more(from: Version, to: Version) -> Bool {
  any record: Record { from.accepts(record) and not to.accepts(record) }
}

// Whether any record is rejected depends on an unfinished question.
pub spec fn is_open(side: Side, found: [Rejection], undecided: [OpenQuestion]) -> Bool {
  found.is_empty() and any question in undecided { question is :rejects(of, _) and of == side }
}

pub spec fn Check.rejects(self, version: Version, record: Record) -> Bool {
  match self {
    :domain(name) => any field in version.fields {
      field.name == name and not fits_field(record, field)
    }
    :rule(name) => any rule in version.rules { rule.name == name and not passes(record, rule) }
  }
}

pub spec fn Check.rejects_more(self, from: Version, to: Version) -> Bool {
  any record: Record { from.accepts(record) and @rejects(to, record) }
}

pub spec fn Rejection.is_true_of(self, from: Version, to: Version) -> Bool {
  from.accepts(@record) and @check.rejects(to, @record)
}

pub spec fn Covered.is_true_of(self, from: Version, to: Version) -> Bool {
  any rule in to.rules {
    rule.name == @rule and not from.rules.has(rule) and explains(@cause, from, breaking(rule))
  }
}

pub spec fn Exclusion.is_true_of(self, from: Version, to: Version) -> Bool {
  (every value: Value {
    if @values.has(value) { can_have(from.fields, from.rules, @field, value) }
  })
    and match @values {
      :categories(names) => every name in names { explains(@cause, to, :one_of(@field, [name])) }
      :numbers(low, high) => low <= high and explains(@cause, to, :between(@field, low, high))
    }
}

pub spec fn Values.has(self, value: Value) -> Bool {
  match self {
    :categories(names) => value is :category(name) and names.has(name)
    :numbers(low, high) => value is :number(number) and low <= number <= high
  }
}

pub spec fn covers_checks(
  from: Version,
  to: Version,
  side: Side,
  found: [Rejection],
  undecided: [OpenQuestion],
) -> Bool {
  every check: Check {
    not check.rejects_more(from, to)
      or (any each in found { each.check == check })
      or undecided.has(:rejects(side, check))
  }
}

pub spec fn covers_rules(
  from: Version,
  to: Version,
  side: Side,
  found: [Covered],
  undecided: [OpenQuestion],
) -> Bool {
  every rule in to.rules {
    from.rules.has(rule)
      or Check.rule(rule.name).rejects_more(from, to)
      or (any each in found { each.rule == rule.name })
      or undecided.has(:rejects(side, :rule(rule.name)))
  }
}

pub spec fn covers_values(
  from: Version,
  to: Version,
  side: Side,
  field: Field,
  found: [Exclusion],
  undecided: [OpenQuestion],
) -> Bool {
  every value: Value {
    if field.domain.has(value) and is_excluded(from, to, field.name, value) {
      (any each in found { each.field == field.name and each.values.has(value) })
        or any question in undecided {
          question is :excludes(of, name, values)
            and of == side
            and name == field.name
            and values.has(value)
        }
    }
  }
}

pub spec fn is_excluded(from: Version, to: Version, field: Text, value: Value) -> Bool {
  can_have(from.fields, from.rules, field, value)
    and not can_have(to.fields, to.rules, field, value)
}

// The cause names rules of this version that, with its domains, leave nothing to meet the
// condition.
pub spec fn explains(cause: Cause, version: Version, condition: Condition) -> Bool {
  rule_out(version.fields, version.rules, cause.rules, condition)
    and cause.is_as_short_as_it_says(version.fields, version.rules, condition)
    and every name in cause.rules {
      any rule in version.rules { rule.name == name }
    }
}
