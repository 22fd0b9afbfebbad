// Two versions of a rule set, and the fields that have room for the records of both.

import ./problem { Problem }
import ./quoting { quoted }
import ./rules { Domain, Field, Rule }

pub data Version { fields: List<Field>, rules: List<Rule> }

pub type Side = old | new

pub fn Side.other(self) -> Side {
  if self is :old { :new } else { :old }
}

// Why two versions can't be compared.
pub type Refusal =
  | malformed(side: Side, problem: Problem)
  | only_in(side: Side, field: Text)
  | different_kinds(field: Text)

pub Refusal is Shown {
  fn text(self) -> Text {
    match self {
      :malformed(side, problem) => "in the {side.name} version, {problem}"
      :only_in(side, field) => "only the {side.name} version has a field named {quoted(field)}"
      :different_kinds(field) =>
        "field {quoted(field)} holds numbers in one version and categories in the other"
    }
  }
}

// Returns each field with a domain that includes both of its own. Neither list may repeat a name.
pub fn merge_fields(old_fields: [Field], new_fields: [Field]) -> List<Field> fails Refusal {
  new_domains = Map.of(new_fields, field => (field.name, field.domain))
  var merged = List<Field>()
  for field in old_fields {
    new_domain = new_domains.get(field.name) else fail :only_in(:old, field.name)
    domain = merge_domains(field.domain, new_domain) else fail :different_kinds(field.name)
    merged.push(Field { name: field.name, domain })
  }

  old_names = Set.of(old_fields.map(field => field.name))
  for field in new_fields {
    if not old_names.has(field.name) { fail :only_in(:new, field.name) }
  }

  merged
}

// Returns none if they're of different kinds.
fn merge_domains(one: Domain, other: Domain) -> Domain? {
  match one {
    :range(low, high) => {
      :range(other_low, other_high) = other else return none
      :range(min(low, other_low), max(high, other_high))
    }
    :categories(names) => {
      :categories(other_names) = other else return none
      known = Set.of(names)
      :categories(names + other_names.filter(name => not known.has(name)))
    }
  }
}
