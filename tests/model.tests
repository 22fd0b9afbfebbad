// A slow and obvious account of a rule set, which tries record after record. It's written from the
// spec, and uses only the package's types.

import random
import ruleaudit { Cause, Condition, Field, Record, Rule, Value }

pub data Sample { fields: List<Field>, rules: List<Rule> }

// A range that's too wide to try in full is tried at its ends, at 0, and on and beside each number
// that a rule compares it with. No comparison changes its answer between two of those.
pub fn Sample.values_of(self, field: Field) -> List<Value> {
  match field.domain {
    :range(low, high) if i128(high) - low < 10 =>
      List.filled_by(high - low + 1, at => Value.number(low + at))
    :range(low, high) => {
      limits = @rules.flat_map(rule => limits_in(:all_of([rule.when, rule.then]), field.name))
      tried = Set.of(limits.flat_map(neighborhood) + [low, 0, high]).keys()
      tried.filter(each => low <= each <= high).map(each => Value.number(each))
    }
    :categories(names) => names.map(name => Value.category(name))
  }
}

fn limits_in(condition: Condition, wanted: Str) -> List<Int> {
  match condition {
    :below(field, n)
      | :at_most(field, n)
      | :equals(field, n)
      | :at_least(field, n)
      | :above(field, n) => if field == wanted { [n] } else { [] }
    :between(field, low, high) => if field == wanted { [low, high] } else { [] }
    :one_of(_, _) => []
    :all_of(parts) | :any_of(parts) => parts.flat_map(part => limits_in(part, wanted))
    :negated(inner) => limits_in(inner, wanted)
  }
}

pub fn fields_in(condition: Condition) -> List<Text> {
  match condition {
    :below(field, _)
      | :at_most(field, _)
      | :equals(field, _)
      | :at_least(field, _)
      | :above(field, _)
      | :between(field, _, _)
      | :one_of(field, _) => [field]
    :all_of(parts) | :any_of(parts) => parts.flat_map(fields_in)
    :negated(inner) => fields_in(inner)
  }
}

fn neighborhood(middle: Int) -> List<Int> {
  [-1, 0, 1].filter_map(step => middle.checked_add(step))
}

pub fn Sample.records(self) -> List<Record> {
  var records: List<Record> = [Map()]
  for field in @fields {
    records = records.flat_map(record => @values_of(field).map(value => {
      var longer = copy record
      longer[field.name] = value
      longer
    }))
  }

  records
}

pub fn holds(condition: Condition, record: Record) -> Bool {
  match condition {
    :below(field, limit) => number(record, field) < limit
    :at_most(field, limit) => number(record, field) <= limit
    :equals(field, wanted) => number(record, field) == wanted
    :at_least(field, limit) => number(record, field) >= limit
    :above(field, limit) => number(record, field) > limit
    :between(field, low, high) => low <= number(record, field) <= high
    :one_of(field, names) => names.any(name => record[field] == :category(name))
    :all_of(parts) => parts.count(part => holds(part, record)) == parts.size
    :any_of(parts) => parts.count(part => holds(part, record)) > 0
    :negated(inner) => not holds(inner, record)
  }
}

fn number(record: Record, field: Str) -> Int {
  :number(value) = record[field] else panic("{field} is a range")
  value
}

pub fn Sample.names(self) -> List<Text> { @rules.map(rule => rule.name) }

// Whether these are the ends of some of a field's numbers.
pub fn Sample.has_numbers(self, name: Str, low: Int, high: Int) -> Bool {
  field = @fields.first_where(each => each.name == name) else return false
  field.domain is :range(least, most) and least <= low <= high <= most
}

// Returns those of the named rules that reject a record.
pub fn Sample.rejecting(self, names: [Text], record: Record) -> List<Text> {
  @rules.filter_map(rule => {
    rejects = names.has(rule.name) and holds(rule.when, record) and not holds(rule.then, record)
    if rejects { some(rule.name) } else { none }
  })
}

// Returns the records that pass the named rules.
pub fn Sample.passing(self, names: [Text]) -> List<Record> {
  @records().filter(record => @rejecting(names, record).is_empty())
}

pub fn without(names: [Text], left_out: [Text]) -> List<Text> {
  names.filter(name => not left_out.has(name))
}

// The only odd thing about a sample's names is that some have a space.
pub fn written(name: Str) -> Text {
  if name.contains(" ") { "\"{name}\"" } else { name }
}

// A category that's unreachable, lost or gained.
pub data ShutOut { field: Text, category: Text, cause: Cause }

// Expects the text to give each category once, with its own cause, and no cause twice for a field.
// `verb` is what comes before a cause.
pub fn Sample.expect_lines_for(self, found: [ShutOut], verb: Str, lines: [Str]) {
  for field in @fields {
    :categories(names) = field.domain else continue
    own = names.flat_map(
      name => found.filter(each => each.field == field.name and each.category == name)
    )

    start = "  {written(field.name)} = "
    expected = Set.of(own.map(each => each.cause)).map(cause => {
      alike = own.filter(each => each.cause == cause).map(each => written(each.category))
      "{start}{alike.join(", ")}, {verb}{cause_text(cause)}"
    })

    expect lines.filter(line => line.starts_with(start)).join("\n") == expected.join("\n")
  }
}

fn cause_text(cause: Cause) -> Text {
  if cause.rules.is_empty() { return "given only the domains" }
  caveat = if cause.is_minimal { "" } else { " (fewer may be enough)" }
  "because of {cause.rules.map(rule => "\"{rule}\"").join(" + ")}{caveat}"
}

pub fn lines_under(heading: Str, text: Str) -> List<Str> {
  rest = text.cut_text("\n{heading}\n").1 else return []
  rest.cut_text("\n\n").0.lines()
}

// Makes a rule set that's small enough for the model. Its constants go past the ends of the ranges,
// and some of its rules are repeats.
pub fn random_sample(seed: u64) -> Sample {
  var rng = random.new(seed), fields = List<Field>()
  for at in 0..1 + rng.below(4) {
    size = 1 + rng.below(5)
    low = rng.below(4) - 2
    fields.push(Field {
      name: "field {at}",
      domain: if rng.below(2) == 0 {
        :range(low, low + size - 1)
      } else {
        :categories(List.filled_by(size, k => "category {k}"))
      },
    })
  }

  with_random_rules(edit rng, fields)
}

// Makes a rule set with enough codes that scattered ones are often in the same lists.
pub fn coded_sample(seed: u64) -> Sample {
  var rng = random.new(seed)
  with_random_rules(edit rng, [
    Field { name: "code", domain: :categories(List.filled_by(24, at => "c{at}")) },
    Field { name: "count", domain: :range(0, 2) },
    Field { name: "area", domain: :categories(["c2", "c0", "c1"]) },
  ])
}

// Makes a rule set that ties many fields to each other. It has too many records to try them all.
pub fn linked_sample(seed: u64) -> Sample {
  var rng = random.new(seed), rules = List<Rule>()
  fields = List.filled_by(12, at => Field { name: "field {at}", domain: :range(0, 1 + at % 2) })
  spared = Map.of(fields, field => (field.name, Value.number(rng.below(2))))
  for at in 0..30 {
    rule = Rule {
      name: "rule {at}",
      when: :all_of(random_equalities(edit rng, fields)),
      then: :any_of(random_equalities(edit rng, fields)),
    }

    if holds(rule.then, spared) or not holds(rule.when, spared) { rules.push(rule) }
  }

  Sample { fields, rules }
}

fn random_equalities(edit rng: random.Rng, fields: [Field]) -> List<Condition> {
  List.filled_by(1 + rng.below(2), _ => :equals(fields[rng.below(fields.size)].name, rng.below(2)))
}

fn with_random_rules(edit rng: random.Rng, fields: [Field]) -> Sample {
  var rules = List<Rule>()

  // Most random rules reject so much that they clash, so some samples keep one record valid.
  records = Sample { fields, rules: [] }.records()
  spared = if rng.below(4) > 0 { some(records[rng.below(records.size)]) } else { none }
  for at in 0..rng.below(12) {
    rule = if not rules.is_empty() and rng.below(8) == 0 {
      Rule { ..rules[rng.below(rules.size)], name: "rule {at}" }
    } else {
      when = random_condition(edit rng, fields, 2)
      Rule { name: "rule {at}", when, then: random_condition(edit rng, fields, 2) }
    }

    if spared is some(record) and holds(rule.when, record) and not holds(rule.then, record) {
      continue
    }

    rules.push(rule)
  }

  Sample { fields, rules }
}

fn random_condition(edit rng: random.Rng, fields: [Field], depth: Int) -> Condition {
  if depth > 0 and rng.below(3) == 0 {
    parts = List.filled_by(rng.below(4), _ => random_condition(edit rng, fields, depth - 1))
    joined = if rng.below(2) == 0 { Condition.all_of(parts) } else { Condition.any_of(parts) }
    return if rng.below(3) == 0 { :negated(joined) } else { joined }
  }

  field = fields[rng.below(fields.size)]
  match field.domain {
    :categories(names) => :one_of(field.name, names.filter(_ => rng.below(2) == 0))
    :range(low, high) => {
      limit = low - 1 + rng.below(high - low + 3)
      match rng.below(6) {
        0 => :below(field.name, limit)
        1 => :at_most(field.name, limit)
        2 => :equals(field.name, limit)
        3 => :at_least(field.name, limit)
        4 => :above(field.name, limit)
        else => :between(field.name, limit, limit - 1 + rng.below(4))
      }
    }
  }
}

// Makes a small rule set, and then spreads its numbers out. Some stay neighbors, some end up far
// apart, and some are the least or the greatest Int.
pub fn wide_sample(seed: u64) -> Sample {
  var rng = random.new(seed)
  marks = [Int.min_value(), -(1 << 32), -1000, 0, 7, 1 << 31, 1 << 53, Int.max_value()]
  var places = Set<Int>()
  while places.size < 8 {
    if marks[rng.below(marks.size)].checked_add(rng.below(5) - 2) is some(place) {
      places.add(place)
    }
  }

  scale = places.keys().sorted()
  small = random_sample(seed)
  Sample {
    fields: small.fields.map(field => match field.domain {
      :range(low, high) => Field {
        ..field,
        domain: :range(scaled(scale, low), scaled(scale, high)),
      }
      :categories(_) => field
    }),
    rules: small.rules.map(rule => Rule {
      ..rule,
      when: spread(scale, rule.when),
      then: spread(scale, rule.then),
    }),
  }
}

// A small sample's ranges lie between -2 and 5, so they can reach both ends of the scale.
fn scaled(scale: [Int], small: Int) -> Int { scale[(small + 2).clamp(0, scale.size - 1)] }

fn spread(scale: [Int], condition: Condition) -> Condition {
  match condition {
    :below(field, n) => :below(field, scaled(scale, n))
    :at_most(field, n) => :at_most(field, scaled(scale, n))
    :equals(field, n) => :equals(field, scaled(scale, n))
    :at_least(field, n) => :at_least(field, scaled(scale, n))
    :above(field, n) => :above(field, scaled(scale, n))
    :between(field, low, high) => :between(field, scaled(scale, low), scaled(scale, high))
    :one_of(_, _) => condition
    :all_of(parts) => :all_of(parts.map(part => spread(scale, part)))
    :any_of(parts) => :any_of(parts.map(part => spread(scale, part)))
    :negated(inner) => :negated(spread(scale, inner))
  }
}

pub fn is_inside(field: Field, value: Value) -> Bool {
  match field.domain {
    :range(low, high) => value is :number(n) and low <= n <= high
    :categories(names) => value is :category(name) and names.has(name)
  }
}

// Makes a version of a sample. It has part of each domain and most of the rules, in another order,
// and a few of those have another's name.
pub fn Sample.variant(self, edit rng: random.Rng) -> Sample {
  var fields =
    @fields.map(field => if rng.below(3) == 0 { @narrowed(edit rng, field) } else { field })
  for edit field in fields {
    if edit field.domain is :categories(names) { rng.shuffle(edit names) }
  }

  var names = @names(), rules = List<Rule>()
  if names.size > 1 and rng.below(2) == 0 { names.swap(0, rng.below(names.size)) }
  for at, rule in @rules {
    if rng.below(4) == 0 { continue }
    rules.push(Rule {
      name: names[at],
      when: trimmed(rule.when, fields),
      then: trimmed(rule.then, fields),
    })
  }

  rng.shuffle(edit fields)
  rng.shuffle(edit rules)
  Sample { fields, rules }
}

fn Sample.narrowed(self, edit rng: random.Rng, field: Field) -> Field {
  values = @values_of(field)
  picks = [values[rng.below(values.size)], values[rng.below(values.size)]]
  match field.domain {
    :range(_, _) => {
      [:number(one), :number(other)] = picks else panic("a range has numbers")
      Field { ..field, domain: :range(min(one, other), max(one, other)) }
    }
    :categories(names) => {
      left = names.filter(name => picks.has(:category(name)) or rng.below(2) == 0)
      Field { ..field, domain: :categories(left) }
    }
  }
}

// Leaves out the categories that the fields don't have.
fn trimmed(condition: Condition, fields: [Field]) -> Condition {
  match condition {
    :one_of(name, categories) => :one_of(
      name,
      categories.filter(
        category => fields.any(
          field => field.name == name and is_inside(field, :category(category))
        )
      ),
    )
    :all_of(parts) => :all_of(parts.map(part => trimmed(part, fields)))
    :any_of(parts) => :any_of(parts.map(part => trimmed(part, fields)))
    :negated(inner) => :negated(trimmed(inner, fields))
    else => condition
  }
}
