// A slow and obvious account of a rule set, which tries record after record. It's written from the
// spec, and uses only the package's types.

import ruleaudit { Condition, Field, Record, Rule, Value }

pub data Sample { fields: List<Field>, rules: List<Rule> }

// A range that's too wide to try in full is tried at its ends, at 0, and on and beside each number
// that a rule compares it with. No comparison changes its answer between two of those.
pub fn Sample.values_of(self, field: Field) -> List<Value> {
  match field.domain {
    :range(low, high) if i128(high) - low < 10 =>
      List.filled_by(high - low + 1, at => Value.number(low + at))
    :range(low, high) => {
      limits = @rules.flat_map(rule => limits_in(:all_of([rule.when, rule.then]), field.name))
      tried = Set.of(limits.flat_map(neighborhood) + [low, 0, high]).keys()
      tried.filter(each => low <= each <= high).map(each => Value.number(each))
    }
    :categories(names) => names.map(name => Value.category(name))
  }
}

fn limits_in(condition: Condition, wanted: Str) -> List<Int> {
  match condition {
    :below(field, n)
      | :at_most(field, n)
      | :equals(field, n)
      | :at_least(field, n)
      | :above(field, n) => if field == wanted { [n] } else { [] }
    :between(field, low, high) => if field == wanted { [low, high] } else { [] }
    :one_of(_, _) => []
    :all_of(parts) | :any_of(parts) => parts.flat_map(part => limits_in(part, wanted))
    :negated(inner) => limits_in(inner, wanted)
  }
}

pub fn fields_in(condition: Condition) -> List<Text> {
  match condition {
    :below(field, _)
      | :at_most(field, _)
      | :equals(field, _)
      | :at_least(field, _)
      | :above(field, _)
      | :between(field, _, _)
      | :one_of(field, _) => [field]
    :all_of(parts) | :any_of(parts) => parts.flat_map(fields_in)
    :negated(inner) => fields_in(inner)
  }
}

fn neighborhood(middle: Int) -> List<Int> {
  [-1, 0, 1].filter_map(step => middle.checked_add(step))
}

pub fn Sample.records(self) -> List<Record> {
  var records: List<Record> = [Map()]
  for field in @fields {
    records = records.flat_map(record => @values_of(field).map(value => {
      var longer = copy record
      longer[field.name] = value
      longer
    }))
  }

  records
}

pub fn holds(condition: Condition, record: Record) -> Bool {
  match condition {
    :below(field, limit) => number(record, field) < limit
    :at_most(field, limit) => number(record, field) <= limit
    :equals(field, wanted) => number(record, field) == wanted
    :at_least(field, limit) => number(record, field) >= limit
    :above(field, limit) => number(record, field) > limit
    :between(field, low, high) => low <= number(record, field) <= high
    :one_of(field, names) => names.any(name => record[field] == :category(name))
    :all_of(parts) => parts.count(part => holds(part, record)) == parts.size
    :any_of(parts) => parts.count(part => holds(part, record)) > 0
    :negated(inner) => not holds(inner, record)
  }
}

fn number(record: Record, field: Str) -> Int {
  :number(value) = record[field] else panic("{field} is a range")
  value
}

pub fn Sample.names(self) -> List<Text> { @rules.map(rule => rule.name) }

// Whether these are the ends of some of a field's numbers.
pub fn Sample.has_numbers(self, name: Str, low: Int, high: Int) -> Bool {
  field = @fields.first_where(each => each.name == name) else return false
  field.domain is :range(least, most) and least <= low <= high <= most
}

// Returns those of the named rules that reject a record.
pub fn Sample.rejecting(self, names: [Text], record: Record) -> List<Text> {
  @rules.filter_map(rule => {
    rejects = names.has(rule.name) and holds(rule.when, record) and not holds(rule.then, record)
    if rejects { some(rule.name) } else { none }
  })
}

// Returns the records that pass the named rules.
pub fn Sample.passing(self, names: [Text]) -> List<Record> {
  @records().filter(record => @rejecting(names, record).is_empty())
}

pub fn without(names: [Text], left_out: [Text]) -> List<Text> {
  names.filter(name => not left_out.has(name))
}

pub fn is_inside(field: Field, value: Value) -> Bool {
  match field.domain {
    :range(low, high) => value is :number(n) and low <= n <= high
    :categories(names) => value is :category(name) and names.has(name)
  }
}
