// Fields, rules and records, and what it means for a rule to accept a record.

import ../common/names { are_distinct }

// The values that a field may have before any rule is applied. A range includes both of its ends.
pub type Domain = range(low: Int, high: Int) | categories(List<Text>)

pub data Field { name: Text, domain: Domain }

pub type Value = number(Int) | category(Text)

// A value for each field, by the field's name.
pub type Record = Map<Text, Value>

// A test of a record. The comparisons are for ranges, and `one_of` is for categories.
pub type Condition =
  | below(field: Text, limit: Int)
  | at_most(field: Text, limit: Int)
  | equals(field: Text, number: Int)
  | at_least(field: Text, limit: Int)
  | above(field: Text, limit: Int)
  | between(field: Text, low: Int, high: Int)  // This includes both ends.
  | one_of(field: Text, categories: List<Text>)
  | all_of(List<Condition>)
  | any_of(List<Condition>)
  | negated(Condition)

// A rule rejects the records that meet `when` and don't meet `then`. Without a `when`, it applies
// to every record.
pub data Rule { name: Text, when: Condition = :all_of([]), then: Condition }

pub fn Rule.accepts(self, record: Record) -> Bool {
  claim result == passes(record, self)

  not @when.is_met_by(record) or @then.is_met_by(record)
}

// A comparison is false if the record lacks its field, or has the other kind of value there.
pub fn Condition.is_met_by(self, record: Record) -> Bool {
  claim result == meets(record, self)

  match self {
    :below(field, limit) => record.get(field) is some(:number(n)) and n < limit
    :at_most(field, limit) => record.get(field) is some(:number(n)) and n <= limit
    :equals(field, number) => record.get(field) is some(:number(n)) and n == number
    :at_least(field, limit) => record.get(field) is some(:number(n)) and n >= limit
    :above(field, limit) => record.get(field) is some(:number(n)) and n > limit
    :between(field, low, high) => record.get(field) is some(:number(n)) and low <= n <= high
    :one_of(field, names) => record.get(field) is some(:category(name)) and names.has(name)
    :all_of(parts) => parts.all(part => part.is_met_by(record))
    :any_of(parts) => parts.any(part => part.is_met_by(record))
    :negated(inner) => not inner.is_met_by(record)
  }
}

// Returns the fields that either of the rule's conditions tests.
pub fn fields_mentioned_by(rule: Rule) -> Set<Text> {
  claim every field: Text { result.has(field) == rule_mentions(rule, field) }

  var fields = Set<Text>()
  add_fields(edit fields, rule.when)
  add_fields(edit fields, rule.then)
  fields
}

fn add_fields(edit fields: Set<Text>, condition: Condition) {
  claim every field: Text {
    fields.has(field) == ((old fields).has(field) or mentions(condition, field))
  }

  match condition {
    :below(field, _)
      | :at_most(field, _)
      | :equals(field, _)
      | :at_least(field, _)
      | :above(field, _)
      | :between(field, _, _)
      | :one_of(field, _) => fields.add(field)
    :all_of(parts) | :any_of(parts) => {
      for part in parts { add_fields(edit fields, part) }
    }
    :negated(inner) => add_fields(edit fields, inner)
  }
}

// Conditions are read by recursion, so a much deeper one would run out of stack.
pub const max_levels = 100_000

// It looks no deeper than `levels`, so it's safe on a condition of any depth.
pub fn Condition.is_deeper_than(self, levels: Size) -> Bool {
  claim result == not is_within(self, levels)

  levels == 0 or match self {
    :all_of(parts) | :any_of(parts) => parts.any(part => part.is_deeper_than(levels - 1))
    :negated(inner) => inner.is_deeper_than(levels - 1)
    else => false
  }
}

// Whether the record has a value for this field that its domain allows.
pub fn Field.accepts(self, record: Record) -> Bool {
  claim result == fits_field(record, self)

  match @domain {
    :range(low, high) => record.get(@name) is some(:number(n)) and low <= n <= high
    :categories(names) => record.get(@name) is some(:category(name)) and names.has(name)
  }
}

// Returns the domain's value, if it has just one.
pub fn Domain.only_value(self) -> Value? {
  match self {
    :range(low, high) if low == high => :number(low)
    :categories([name]) => :category(name)
    else => none
  }
}

// Returns the condition that a record's value is inside this field's domain.
pub fn Field.as_condition(self) -> Condition {
  claim every record: Record { meets(record, result) == fits_field(record, self) }

  match @domain {
    :range(low, high) => :between(@name, low, high)
    :categories(names) => :one_of(@name, names)
  }
}

// The package's claims are written in terms of these definitions, which are never compiled.

pub spec fn meets(record: Record, condition: Condition) -> Bool {
  match condition {
    :below(field, limit) => number_in(record, field) is some(n) and n < limit
    :at_most(field, limit) => number_in(record, field) is some(n) and n <= limit
    :equals(field, number) => number_in(record, field) is some(n) and n == number
    :at_least(field, limit) => number_in(record, field) is some(n) and n >= limit
    :above(field, limit) => number_in(record, field) is some(n) and n > limit
    :between(field, low, high) => number_in(record, field) is some(n) and low <= n <= high
    :one_of(field, names) => record.get(field) is some(:category(name)) and names.has(name)
    :all_of(parts) => every part in parts { meets(record, part) }
    :any_of(parts) => any part in parts { meets(record, part) }
    :negated(inner) => not meets(record, inner)
  }
}

pub spec fn number_in(record: Record, field: Text) -> Int? {
  if record.get(field) is some(:number(n)) { n } else { none }
}

pub spec fn passes(record: Record, rule: Rule) -> Bool {
  if meets(record, rule.when) { meets(record, rule.then) } else { true }
}

pub spec fn rule_mentions(rule: Rule, field: Text) -> Bool {
  mentions(rule.when, field) or mentions(rule.then, field)
}

spec fn mentions(condition: Condition, field: Text) -> Bool {
  match condition {
    :below(name, _)
      | :at_most(name, _)
      | :equals(name, _)
      | :at_least(name, _)
      | :above(name, _)
      | :between(name, _, _)
      | :one_of(name, _) => name == field
    :all_of(parts) | :any_of(parts) => any part in parts { mentions(part, field) }
    :negated(inner) => mentions(inner, field)
  }
}

pub spec fn fits_field(record: Record, field: Field) -> Bool {
  match field.domain {
    :range(low, high) => meets(record, :between(field.name, low, high))
    :categories(names) => meets(record, :one_of(field.name, names))
  }
}

pub spec fn Domain.has(self, value: Value) -> Bool {
  match self {
    :range(low, high) => value is :number(n) and low <= n <= high
    :categories(names) => value is :category(name) and names.has(name)
  }
}

// It has a value, and lists none twice.
pub spec fn Domain.is_well_formed(self) -> Bool {
  match self {
    :range(low, high) => low <= high
    :categories(names) => not names.is_empty() and are_distinct(names)
  }
}

pub spec fn are_well_formed(fields: [Field]) -> Bool {
  every at, field in fields {
    field.domain.is_well_formed() and every other in 0..at { fields[other].name != field.name }
  }
}

// It names only fields and categories that exist, and tests each field as its kind allows.
pub spec fn suits(condition: Condition, fields: [Field]) -> Bool {
  match condition {
    :below(name, _)
      | :at_most(name, _)
      | :equals(name, _)
      | :at_least(name, _)
      | :above(name, _)
      | :between(name, _, _) => has_range(fields, name)
    :one_of(name, categories) => has_categories(fields, name, categories)
    :all_of(parts) | :any_of(parts) => every part in parts { suits(part, fields) }
    :negated(inner) => suits(inner, fields)
  }
}

pub spec fn has_range(fields: [Field], name: Str) -> Bool {
  any field in fields { field.name == name and field.domain is :range(_, _) }
}

pub spec fn has_categories(fields: [Field], name: Str, categories: [Text]) -> Bool {
  any field in fields {
    field.name == name
      and field.domain is :categories(listed)
      and every category in categories { listed.has(category) }
  }
}

pub spec fn fits(record: Record, fields: [Field]) -> Bool {
  every field in fields { fits_field(record, field) }
}

pub spec fn have_distinct_names(rules: [Rule]) -> Bool {
  every at, rule in rules {
    every other in 0..at { rules[other].name != rule.name }
  }
}

pub spec fn can_be_audited(fields: [Field], rules: [Rule]) -> Bool {
  are_well_formed(fields)
    and have_distinct_names(rules)
    and every rule in rules { suits(rule.when, fields) and suits(rule.then, fields) }
    and every rule in rules {
      is_within(rule.when, 100_000) and is_within(rule.then, 100_000)
    }
}

// It's at most this many levels deep. It takes one itself, and its parts are on the next.
pub spec fn is_within(condition: Condition, levels: Int) -> Bool {
  levels >= 1 and match condition {
    :all_of(parts) | :any_of(parts) => every part in parts { is_within(part, levels - 1) }
    :negated(inner) => is_within(inner, levels - 1)
    else => true
  }
}
