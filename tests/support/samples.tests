// Random rule sets, to check against the model.

import random
import ruleaudit { Condition, Field, Rule, Value }
import ../model { Sample, holds, is_inside }

// Makes a rule set that's small enough for the model. Its constants go past the ends of the ranges,
// and some of its rules are repeats.
pub fn random_sample(seed: u64) -> Sample {
  var rng = random.new(seed), fields = List<Field>()
  for at in 0..1 + rng.below(4) {
    size = 1 + rng.below(5)
    low = rng.below(4) - 2
    fields.push(Field {
      name: "field {at}",
      domain: if rng.below(2) == 0 {
        :range(low, low + size - 1)
      } else {
        :categories(List.filled_by(size, k => "category {k}"))
      },
    })
  }

  with_random_rules(edit rng, fields)
}

// Makes a rule set with enough codes that scattered ones are often in the same lists.
pub fn coded_sample(seed: u64) -> Sample {
  var rng = random.new(seed)
  with_random_rules(edit rng, [
    Field { name: "code", domain: :categories(List.filled_by(24, at => "c{at}")) },
    Field { name: "count", domain: :range(0, 2) },
    Field { name: "area", domain: :categories(["c2", "c0", "c1"]) },
  ])
}

// Makes a rule set that ties many fields to each other. It has too many records to try them all.
pub fn linked_sample(seed: u64) -> Sample {
  var rng = random.new(seed), rules = List<Rule>()
  fields = List.filled_by(12, at => Field { name: "field {at}", domain: :range(0, 1 + at % 2) })
  spared = Map.of(fields, field => (field.name, Value.number(rng.below(2))))
  for at in 0..30 {
    rule = Rule {
      name: "rule {at}",
      when: :all_of(random_equalities(edit rng, fields)),
      then: :any_of(random_equalities(edit rng, fields)),
    }

    if holds(rule.then, spared) or not holds(rule.when, spared) { rules.push(rule) }
  }

  Sample { fields, rules }
}

fn random_equalities(edit rng: random.Rng, fields: [Field]) -> List<Condition> {
  List.filled_by(1 + rng.below(2), _ => :equals(fields[rng.below(fields.size)].name, rng.below(2)))
}

fn with_random_rules(edit rng: random.Rng, fields: [Field]) -> Sample {
  var rules = List<Rule>()

  // Most random rules reject so much that they clash, so some samples keep one record valid.
  records = Sample { fields, rules: [] }.records()
  spared = if rng.below(4) > 0 { some(records[rng.below(records.size)]) } else { none }
  for at in 0..rng.below(12) {
    rule = if not rules.is_empty() and rng.below(8) == 0 {
      Rule { ..rules[rng.below(rules.size)], name: "rule {at}" }
    } else {
      when = random_condition(edit rng, fields, 2)
      Rule { name: "rule {at}", when, then: random_condition(edit rng, fields, 2) }
    }

    if spared is some(record) and holds(rule.when, record) and not holds(rule.then, record) {
      continue
    }

    rules.push(rule)
  }

  Sample { fields, rules }
}

fn random_condition(edit rng: random.Rng, fields: [Field], depth: Int) -> Condition {
  if depth > 0 and rng.below(3) == 0 {
    parts = List.filled_by(rng.below(4), _ => random_condition(edit rng, fields, depth - 1))
    joined = if rng.below(2) == 0 { Condition.all_of(parts) } else { Condition.any_of(parts) }
    return if rng.below(3) == 0 { :negated(joined) } else { joined }
  }

  field = fields[rng.below(fields.size)]
  match field.domain {
    :categories(names) => :one_of(field.name, names.filter(_ => rng.below(2) == 0))
    :range(low, high) => {
      limit = low - 1 + rng.below(high - low + 3)
      match rng.below(6) {
        0 => :below(field.name, limit)
        1 => :at_most(field.name, limit)
        2 => :equals(field.name, limit)
        3 => :at_least(field.name, limit)
        4 => :above(field.name, limit)
        else => :between(field.name, limit, limit - 1 + rng.below(4))
      }
    }
  }
}

// Makes a small rule set, and then spreads its numbers out. Some stay neighbors, some end up far
// apart, and some are the least or the greatest Int.
pub fn wide_sample(seed: u64) -> Sample {
  var rng = random.new(seed)
  marks = [Int.min_value(), -(1 << 32), -1000, 0, 7, 1 << 31, 1 << 53, Int.max_value()]
  var places = Set<Int>()
  while places.size < 8 {
    if marks[rng.below(marks.size)].checked_add(rng.below(5) - 2) is some(place) {
      places.add(place)
    }
  }

  scale = places.keys().sorted()
  small = random_sample(seed)
  Sample {
    fields: small.fields.map(field => match field.domain {
      :range(low, high) => Field {
        ..field,
        domain: :range(scaled(scale, low), scaled(scale, high)),
      }
      :categories(_) => field
    }),
    rules: small.rules.map(rule => Rule {
      ..rule,
      when: spread(scale, rule.when),
      then: spread(scale, rule.then),
    }),
  }
}

// A small sample's ranges lie between -2 and 5, so they can reach both ends of the scale.
fn scaled(scale: [Int], small: Int) -> Int { scale[(small + 2).clamp(0, scale.size - 1)] }

fn spread(scale: [Int], condition: Condition) -> Condition {
  match condition {
    :below(field, n) => :below(field, scaled(scale, n))
    :at_most(field, n) => :at_most(field, scaled(scale, n))
    :equals(field, n) => :equals(field, scaled(scale, n))
    :at_least(field, n) => :at_least(field, scaled(scale, n))
    :above(field, n) => :above(field, scaled(scale, n))
    :between(field, low, high) => :between(field, scaled(scale, low), scaled(scale, high))
    :one_of(_, _) => condition
    :all_of(parts) => :all_of(parts.map(part => spread(scale, part)))
    :any_of(parts) => :any_of(parts.map(part => spread(scale, part)))
    :negated(inner) => :negated(spread(scale, inner))
  }
}

// Makes a version of a sample. It has part of each domain and most of the rules, in another order,
// and a few of those have another's name.
pub fn variant_of(sample: Sample, edit rng: random.Rng) -> Sample {
  var fields = sample.fields.map(field => if rng.below(3) == 0 {
    narrowed(sample, edit rng, field)
  } else {
    field
  })

  for edit field in fields {
    if edit field.domain is :categories(names) { rng.shuffle(edit names) }
  }

  var names = sample.names(), rules = List<Rule>()
  if names.size > 1 and rng.below(2) == 0 { names.swap(0, rng.below(names.size)) }
  for at, rule in sample.rules {
    if rng.below(4) == 0 { continue }
    rules.push(Rule {
      name: names[at],
      when: trimmed(rule.when, fields),
      then: trimmed(rule.then, fields),
    })
  }

  rng.shuffle(edit fields)
  rng.shuffle(edit rules)
  Sample { fields, rules }
}

fn narrowed(sample: Sample, edit rng: random.Rng, field: Field) -> Field {
  values = sample.values_of(field)
  picks = [values[rng.below(values.size)], values[rng.below(values.size)]]
  match field.domain {
    :range(_, _) => {
      [:number(one), :number(other)] = picks else panic("a range has numbers")
      Field { ..field, domain: :range(min(one, other), max(one, other)) }
    }
    :categories(names) => {
      left = names.filter(name => picks.has(:category(name)) or rng.below(2) == 0)
      Field { ..field, domain: :categories(left) }
    }
  }
}

// Leaves out the categories that the fields don't have.
fn trimmed(condition: Condition, fields: [Field]) -> Condition {
  match condition {
    :one_of(name, categories) => :one_of(
      name,
      categories.filter(
        category => fields.any(
          field => field.name == name and is_inside(field, :category(category))
        )
      ),
    )
    :all_of(parts) => :all_of(parts.map(part => trimmed(part, fields)))
    :any_of(parts) => :any_of(parts.map(part => trimmed(part, fields)))
    :negated(inner) => :negated(trimmed(inner, fields))
    else => condition
  }
}
