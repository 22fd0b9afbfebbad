// What an audit finds. Rules are given by name, in the order that they were supplied.

import ../common/names { are_distinct }
import ../input/rules { Condition, Field, Record, Rule, Value, fits, meets, passes, rule_mentions }

pub type Report =
  | consistent(Findings)
  | contradictory(Contradiction)  // No record is valid, so no other question is asked.
  | undecided  // The budget ran out before it was known whether any record is valid.

pub data Contradiction {
  // No rule is in two of these.
  clashes: List<Clash>,
  // The answer for the rules that are in no clash.
  rest: Rest,
}

pub type Rest = consistent(example: Record) | undecided

// Rules that no record passes together.
pub data Clash {
  rules: List<Text>,
  // Whether each of them is needed. If false, the budget ran out before that was known.
  is_minimal: Bool,
  // Near miss n passes all of these rules but rule n. A minimal clash has one for each rule.
  near_misses: List<Record>,
}

pub data Findings {
  // A valid record.
  example: Record,
  // One for each rule, by its name.
  verdicts: Map<Text, Verdict>,
  // The fields that each rule mentions, by its name. A rule that isn't here is described with its
  // whole record.
  mentioned_fields: Map<Text, Set<Text>> = Map(),
  dead_conditions: List<DeadCondition>,
  unreachable: List<Unreachable>,
  unreachable_numbers: List<Stretch>,
  forced: List<Forced>,
  // The questions that the budget left unfinished. If there are none, the lists above are complete.
  undecided: List<Question>,
}

pub type Verdict =
  // The record is rejected by this rule, and by no other.
  | necessary(Record)
  // All that this rule rejects is also rejected by others, but some of those are removable, so this
  // one has to stay. The record is rejected by it, and by no other rule that stays.
  | stand_in(Record)
  // The cause's rules, none of which is removable, reject all that this one does.
  | removable(Cause)
  // The budget ran out, so the rule stays.
  | undecided

// No valid record meets the rule's `when`. That doesn't make the rule removable, since it may be
// what keeps such records out.
pub data DeadCondition { rule: Text, cause: Cause }

// No valid record has any of these categories. The cause is that of each one by itself.
pub data Unreachable { field: Text, categories: List<Text>, cause: Cause }

// No valid record has a number from `low` to `high`, including both.
pub data Stretch { field: Text, low: Int, high: Int, cause: Cause }

// Every valid record has this value.
pub data Forced { field: Text, value: Value, cause: Cause }

pub type Question =
  | is_necessary(rule: Text)
  | can_apply(rule: Text)
  | is_reachable(field: Text, category: Text)
  | is_forced(field: Text)
  | can_be_in(field: Text, low: Int, high: Int)  // This includes both ends.

// The rules that make a finding true. With none, the fields' domains are enough.
pub data Cause {
  rules: List<Text>,
  // Whether each of them is needed. If false, the budget ran out before that was known.
  is_minimal: Bool,
}

// Returns the audited rules, without those that are removable.
pub fn Findings.kept(self, rules: [Rule]) -> List<Rule> {
  claim result == rules.filter(rule => not is_removable(@verdicts, rule.name))

  rules.filter(rule => @verdicts.get(rule.name) is not some(:removable(_)))
}

// What a report promises. These definitions are for claims, and are never compiled.

pub spec fn Report.is_true_of(self, fields: [Field], rules: [Rule]) -> Bool {
  match self {
    :consistent(findings) =>
      findings.are_true_of(fields, rules) and findings.leave_nothing_out(fields, rules)
    :contradictory(contradiction) => contradiction.is_true_of(fields, rules)
    :undecided => true
  }
}

// Nothing is undecided, and every cause and clash is minimal.
pub spec fn Report.is_finished(self) -> Bool {
  match self {
    :consistent(findings) => findings.are_finished()
    :contradictory(contradiction) => contradiction.is_finished()
    :undecided => false
  }
}

pub spec fn Contradiction.is_finished(self) -> Bool {
  @rest is :consistent(_) and every clash in @clashes { clash.is_minimal }
}

pub spec fn Findings.are_finished(self) -> Bool {
  @undecided.is_empty()
    and (every _, verdict in @verdicts { verdict.is_finished() })
    and (every dead in @dead_conditions { dead.cause.is_minimal })
    and (every lost in @unreachable { lost.cause.is_minimal })
    and (every stretch in @unreachable_numbers { stretch.cause.is_minimal })
    and every forced in @forced { forced.cause.is_minimal }
}

pub spec fn Verdict.is_finished(self) -> Bool {
  match self {
    :necessary(_) | :stand_in(_) => true
    :removable(cause) => cause.is_minimal
    :undecided => false
  }
}

pub spec fn Contradiction.is_true_of(self, fields: [Field], rules: [Rule]) -> Bool {
  not @clashes.is_empty()
    and (every clash in @clashes { rule_out(fields, rules, clash.rules, :all_of([])) })
    and (every clash in @clashes { clash.has_true_near_misses(fields, rules) })
    and share_no_rule(@clashes)
    and match @rest {
      :consistent(example) => fits(example, fields)
        and every rule in rules { is_in_a_clash(@clashes, rule.name) or passes(example, rule) }
      :undecided => true
    }
}

// The near misses of a minimal clash show that it has no rule to spare.
pub spec fn Clash.has_true_near_misses(self, fields: [Field], rules: [Rule]) -> Bool {
  (every name in @rules {
    any rule in rules { rule.name == name }
  })
    and @near_misses.size <= @rules.size
    and @is_minimal == (@near_misses.size == @rules.size)
    and every missed, record in @near_misses {
      fits(record, fields) and every nth, name in @rules {
        every rule in rules {
          if rule.name == name { passes(record, rule) == (nth != missed) }
        }
      }
    }
}

pub spec fn share_no_rule(clashes: [Clash]) -> Bool {
  every at, clash in clashes {
    every earlier in 0..at {
      every name in clash.rules { not clashes[earlier].rules.has(name) }
    }
  }
}

pub spec fn is_in_a_clash(clashes: [Clash], rule: Text) -> Bool {
  any clash in clashes { clash.rules.has(rule) }
}

pub spec fn Findings.are_true_of(self, fields: [Field], rules: [Rule]) -> Bool {
  is_valid(@example, fields, rules)
    and have_verdicts(fields, rules, @verdicts)
    and are_mentioned_by(rules, @mentioned_fields)
    and (every dead in @dead_conditions { dead.is_true_of(fields, rules) })
    and (every lost in @unreachable { lost.is_true_of(fields, rules) })
    and (every stretch in @unreachable_numbers { stretch.is_true_of(fields, rules) })
    and (every forced in @forced { forced.is_true_of(fields, rules) })
    and (every dead in @dead_conditions { all_stay(rules, @verdicts, dead.cause.rules) })
    and (every lost in @unreachable { all_stay(rules, @verdicts, lost.cause.rules) })
    and (every stretch in @unreachable_numbers { all_stay(rules, @verdicts, stretch.cause.rules) })
    and every forced in @forced { all_stay(rules, @verdicts, forced.cause.rules) }
}

pub spec fn are_mentioned_by(rules: [Rule], mentioned: Map<Text, Set<Text>>) -> Bool {
  every rule in rules {
    mentioned.get(rule.name) is some(names)
      and every field: Text { names.has(field) == rule_mentions(rule, field) }
  }
}

// Each problem in the rules is either reported or listed as undecided.
pub spec fn Findings.leave_nothing_out(self, fields: [Field], rules: [Rule]) -> Bool {
  (every rule in rules {
    if @verdicts.get(rule.name) is some(:undecided) { @undecided.has(:is_necessary(rule.name)) }
  })
    and (every rule in rules {
      covers_condition(fields, rules, rule, @dead_conditions, @undecided)
    })
    and (every field in fields {
      covers_categories(fields, rules, field, @unreachable, @undecided)
    })
    and (every field in fields {
      covers_numbers(fields, rules, field, @unreachable_numbers, @undecided)
    })
    and every field in fields { covers_field(fields, rules, field.name, @forced, @undecided) }
}

pub spec fn covers_condition(
  fields: [Field],
  rules: [Rule],
  rule: Rule,
  found: [DeadCondition],
  undecided: [Question],
) -> Bool {
  can_meet(fields, rules, rule.when)
    or (any dead in found { dead.rule == rule.name })
    or undecided.has(:can_apply(rule.name))
}

pub spec fn covers_categories(
  fields: [Field],
  rules: [Rule],
  field: Field,
  found: [Unreachable],
  undecided: [Question],
) -> Bool {
  :categories(categories) = field.domain else return true
  every category in categories {
    can_have(fields, rules, field.name, :category(category))
      or (any lost in found { lost.field == field.name and lost.categories.has(category) })
      or undecided.has(:is_reachable(field.name, category))
  }
}

pub spec fn covers_numbers(
  fields: [Field],
  rules: [Rule],
  field: Field,
  found: [Stretch],
  undecided: [Question],
) -> Bool {
  every value: Value {
    if field.domain.has(value) and value is :number(number) {
      can_have(fields, rules, field.name, value)
        or (any lost in found { lost.field == field.name and lost.low <= number <= lost.high })
        or any question in undecided {
          question is :can_be_in(name, low, high) and name == field.name and low <= number <= high
        }
    }
  }
}

pub spec fn covers_field(
  fields: [Field],
  rules: [Rule],
  field: Text,
  found: [Forced],
  undecided: [Question],
) -> Bool {
  can_vary(fields, rules, field)
    or (any forced in found { forced.field == field })
    or undecided.has(:is_forced(field))
}

pub spec fn DeadCondition.is_true_of(self, fields: [Field], rules: [Rule]) -> Bool {
  any rule in rules {
    rule.name == @rule
      and rule_out(fields, rules, @cause.rules, rule.when)
      and @cause.is_as_short_as_it_says(fields, rules, rule.when)
  }
}

pub spec fn Unreachable.is_true_of(self, fields: [Field], rules: [Rule]) -> Bool {
  every category in @categories { @cause.shuts_out(fields, rules, @field, category) }
}

pub spec fn Cause.shuts_out(
  self,
  fields: [Field],
  rules: [Rule],
  field: Text,
  category: Text,
) -> Bool {
  is_in_domain(fields, field, :category(category))
    and @is_as_short_as_it_says(fields, rules, :one_of(field, [category]))
    and every record: Record {
      if fits(record, fields) and passes_named(record, rules, @rules) {
        record.get(field) != :category(category)
      }
    }
}

pub spec fn Stretch.is_true_of(self, fields: [Field], rules: [Rule]) -> Bool {
  @low <= @high
    and is_in_domain(fields, @field, :number(@low))
    and is_in_domain(fields, @field, :number(@high))
    and rule_out(fields, rules, @cause.rules, :between(@field, @low, @high))
    and @cause.is_as_short_as_it_says(fields, rules, :between(@field, @low, @high))
}

pub spec fn Forced.is_true_of(self, fields: [Field], rules: [Rule]) -> Bool {
  is_in_domain(fields, @field, @value)
    and @cause.is_as_short_as_it_says(fields, rules, :negated(having(@field, @value)))
    and every record: Record {
      if fits(record, fields) and passes_named(record, rules, @cause.rules) {
        record.get(@field) == @value
      }
    }
}

// Leaving any rule out of a minimal cause lets in a record that meets the condition.
pub spec fn Cause.is_as_short_as_it_says(
  self,
  fields: [Field],
  rules: [Rule],
  condition: Condition,
) -> Bool {
  are_distinct(@rules) and every left_out in @rules {
    if @is_minimal {
      any record: Record {
        fits(record, fields) and meets(record, condition) and every rule in rules {
          if @rules.has(rule.name) and rule.name != left_out { passes(record, rule) }
        }
      }
    }
  }
}

pub spec fn having(field: Text, value: Value) -> Condition {
  claim every record: Record { meets(record, result) == (record.get(field) == value) }

  match value {
    :number(number) => :equals(field, number)
    :category(name) => :one_of(field, [name])
  }
}

pub spec fn is_in_domain(fields: [Field], name: Text, value: Value) -> Bool {
  any field in fields { field.name == name and field.domain.has(value) }
}

pub spec fn have_verdicts(fields: [Field], rules: [Rule], verdicts: Map<Text, Verdict>) -> Bool {
  (every rule in rules {
    verdicts.get(rule.name) is some(verdict) and is_true_verdict(fields, rules, rule, verdict)
  })
    // A stand-in is needed once the removable rules are gone.
    and (every rule in rules {
      if verdicts.get(rule.name) is some(:stand_in(record)) {
        every other in rules {
          other.name == rule.name or is_removable(verdicts, other.name) or passes(record, other)
        }
      }
    })
    // A rule that the earlier ones imply is removable, or else undecided.
    and (every at, rule in rules {
      if verdicts.get(rule.name) is some(:stand_in(_)) {
        is_needed_in_turn(fields, rules, verdicts, at)
      }
    })
    // A rule isn't removed on the strength of another that's removed.
    and (every rule in rules {
      if verdicts.get(rule.name) is some(:removable(cause)) {
        all_stay(rules, verdicts, cause.rules)
      }
    })
    // Removing them all lets no record through.
    and every record: Record {
      if fits(record, fields) and not is_valid(record, fields, rules) {
        any rule in rules {
          not is_removable(verdicts, rule.name) and not passes(record, rule)
        }
      }
    }
}

// The rule rejects a record that passes all those before it, and the later ones that stay.
pub spec fn is_needed_in_turn(
  fields: [Field],
  rules: [Rule],
  verdicts: Map<Text, Verdict>,
  at: Int,
) -> Bool {
  require 0 <= at < rules.size

  any record: Record {
    fits(record, fields)
      and not passes(record, rules[at])
      and (every earlier in 0..at { passes(record, rules[earlier]) })
      and every later in at + 1..rules.size {
        is_removable(verdicts, rules[later].name) or passes(record, rules[later])
      }
  }
}

// Each name is that of a rule, and none of them is removable.
pub spec fn all_stay(rules: [Rule], verdicts: Map<Text, Verdict>, names: [Text]) -> Bool {
  every name in names {
    (any rule in rules { rule.name == name }) and not is_removable(verdicts, name)
  }
}

pub spec fn is_removable(verdicts: Map<Text, Verdict>, rule: Text) -> Bool {
  verdicts.get(rule) is some(:removable(_))
}

pub spec fn is_true_verdict(fields: [Field], rules: [Rule], rule: Rule, verdict: Verdict) -> Bool {
  match verdict {
    :necessary(record) => alone_rejects(fields, rules, rule, record)
    :stand_in(record) =>
      fits(record, fields) and not passes(record, rule) and not is_needed(fields, rules, rule)
    :removable(cause) => cause.is_as_short_as_it_says(fields, rules, breaking(rule))
      and every record: Record {
        if fits(record, fields) and passes_named(record, rules, cause.rules) {
          passes(record, rule)
        }
      }
    :undecided => true
  }
}

pub spec fn breaking(rule: Rule) -> Condition {
  claim every record: Record { meets(record, result) != passes(record, rule) }

  :all_of([rule.when, :negated(rule.then)])
}

pub spec fn alone_rejects(fields: [Field], rules: [Rule], rule: Rule, record: Record) -> Bool {
  fits(record, fields)
    and not passes(record, rule)
    and every other in rules { other.name == rule.name or passes(record, other) }
}

pub spec fn is_needed(fields: [Field], rules: [Rule], rule: Rule) -> Bool {
  any record: Record { alone_rejects(fields, rules, rule, record) }
}

pub spec fn is_valid(record: Record, fields: [Field], rules: [Rule]) -> Bool {
  fits(record, fields) and every rule in rules { passes(record, rule) }
}

pub spec fn can_meet(fields: [Field], rules: [Rule], condition: Condition) -> Bool {
  any record: Record { is_valid(record, fields, rules) and meets(record, condition) }
}

pub spec fn can_have(fields: [Field], rules: [Rule], field: Text, value: Value) -> Bool {
  any record: Record {
    is_valid(record, fields, rules) and record.get(field) == value
  }
}

pub spec fn can_vary(fields: [Field], rules: [Rule], field: Text) -> Bool {
  any one: Value {
    any other: Value {
      one != other and can_have(fields, rules, field, one) and can_have(fields, rules, field, other)
    }
  }
}

// No record inside the domains passes the named rules and meets the condition.
pub spec fn rule_out(fields: [Field], rules: [Rule], names: [Text], condition: Condition) -> Bool {
  every record: Record {
    if fits(record, fields) and passes_named(record, rules, names) { not meets(record, condition) }
  }
}

pub spec fn passes_named(record: Record, rules: [Rule], names: [Text]) -> Bool {
  every rule in rules {
    if names.has(rule.name) { passes(record, rule) }
  }
}
