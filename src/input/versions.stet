// Two versions of a rule set, and the fields that have room for the records of both.

import ../output/quoting { quoted }
import ../output/report { is_valid }
import ./problem { Problem }
import ./rules { Domain, Field, Record, Rule, are_well_formed, can_be_audited, fits, fits_field }

pub data Version { fields: List<Field>, rules: List<Rule> }

pub type Side = old | new

pub fn Side.other(self) -> Side {
  if self is :old { :new } else { :old }
}

// Why two versions can't be compared.
pub type Refusal =
  | malformed(side: Side, problem: Problem)
  | only_in(side: Side, field: Text)
  | different_kinds(field: Text)

pub Refusal is Shown {
  fn text(self) -> Text {
    match self {
      :malformed(side, problem) => "in the {side.name} version, {problem}"
      :only_in(side, field) => "only the {side.name} version has a field named {quoted(field)}"
      :different_kinds(field) =>
        "field {quoted(field)} holds numbers in one version and categories in the other"
    }
  }
}

// Returns each field with a domain that includes both of its own.
pub fn merge_fields(old_fields: [Field], new_fields: [Field]) -> List<Field> fails Refusal {
  proved require are_well_formed(old_fields), are_well_formed(new_fields)
  claim succeeds == (are_all_in(old_fields, new_fields) and are_all_in(new_fields, old_fields))
  claim if succeeds { widen(result, old_fields) and widen(result, new_fields) }

  new_domains = Map.of(new_fields, field => (field.name, field.domain))
  var merged = List<Field>()
  for field in old_fields {
    new_domain = new_domains.get(field.name) else fail :only_in(:old, field.name)
    domain = merge_domains(field.domain, new_domain) else fail :different_kinds(field.name)
    merged.push(Field { name: field.name, domain })
  }

  old_names = Set.of(old_fields.map(field => field.name))
  for field in new_fields {
    if not old_names.has(field.name) { fail :only_in(:new, field.name) }
  }

  merged
}

// Returns none if they're of different kinds.
fn merge_domains(one: Domain, other: Domain) -> Domain? {
  claim (result is not none) == are_same_kind(one, other)
  claim if result is some(merged) { includes(merged, one) and includes(merged, other) }

  match one {
    :range(low, high) => {
      :range(other_low, other_high) = other else return none
      :range(min(low, other_low), max(high, other_high))
    }
    :categories(names) => {
      :categories(other_names) = other else return none
      known = Set.of(names)
      :categories(names + other_names.filter(name => not known.has(name)))
    }
  }
}

// The claims about comparisons are written in terms of these definitions, which are never compiled.

pub spec fn Version.accepts(self, record: Record) -> Bool { is_valid(record, @fields, @rules) }

pub spec fn can_be_compared(one: Version, other: Version) -> Bool {
  can_be_audited(one.fields, one.rules)
    and can_be_audited(other.fields, other.rules)
    and are_all_in(one.fields, other.fields)
    and are_all_in(other.fields, one.fields)
}

spec fn are_all_in(fields: [Field], others: [Field]) -> Bool {
  every field in fields {
    any other in others {
      other.name == field.name and are_same_kind(field.domain, other.domain)
    }
  }
}

spec fn are_same_kind(one: Domain, other: Domain) -> Bool {
  (one is :range(_, _)) == (other is :range(_, _))
}

// They're the same fields, with at least the same values.
pub spec fn widen(wider: [Field], fields: [Field]) -> Bool {
  (every field in fields {
    any wide in wider { wide.name == field.name }
  })
    and every record: Record {
      if fits(record, fields) { fits(record, wider) }
    }
}

spec fn includes(wide: Domain, narrow: Domain) -> Bool {
  every name: Text {
    every record: Record {
      if fits_field(record, Field { name, domain: narrow }) {
        fits_field(record, Field { name, domain: wide })
      }
    }
  }
}
