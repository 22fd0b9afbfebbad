// Where there are about as many long causes as rules, the steps that it takes to make them all
// minimal grow with the square of the rules, as README.md says. A question for each rule of each
// cause would take the cube.

import random
import ruleaudit { Budget, Condition, Field, Rule, Version, audit, compare }

const rule_count = 144
const budget = Budget { total: 1000 * rule_count * rule_count }

fn choice(name: Str, count: Size, is_range: Bool) -> Field {
  names: List<Text> = List.filled_by(count, at => "{at}")
  Field { name, domain: if is_range { :range(0, count - 1) } else { :categories(names) } }
}

fn has(field: Field, value: Int) -> Condition {
  if field.domain is :range(_, _) {
    :equals(field.name, value)
  } else {
    :one_of(field.name, ["{value}"])
  }
}

// A price for each row and column. With one column it's a plain list.
fn price_table(edit rng: random.Rng, column_count: Size) -> Version {
  row = choice("row", rule_count / column_count, rng.below(2) == 0)
  column = choice("column", column_count, rng.below(2) == 0)
  rules = List.filled_by(rule_count, at => {
    price = 10 * rng.below(1000)
    Rule {
      name: "{at}",
      when: :all_of([has(row, at / column_count), has(column, at % column_count)]),
      then: :between("price", price, price + rng.below(5)),
    }
  })

  Version { fields: [row, column, Field { name: "price", domain: :range(0, 20_000) }], rules }
}

// Each question but the first needs a yes to an earlier one, at most `reach` before it.
fn questions(edit rng: random.Rng, reach: Size) -> Version {
  fields = List.filled_by(rule_count, at => choice("q{at}", 2 + rng.below(2), rng.below(2) == 0))
  rules = List.filled_by(rule_count, at => Rule {
    name: "{at}",
    when: if at == 0 { :all_of([]) } else { has(fields[at - 1 - rng.below(min(at, reach))], 1) },
    then: has(fields[at], 1),
  })

  Version { fields, rules }
}

test "price lists, rate tables, chains and trees take steps by the square, in any order" {
  set_time_limit(120s)
  seed = each(0..8)
  var rng = random.new(u64(seed))
  var version = match seed % 4 {
    0 => price_table(edit rng, column_count: 1)
    1 => price_table(edit rng, column_count: 6)
    2 => questions(edit rng, reach: 1)
    else => questions(edit rng, reach: 2)
  }

  rng.shuffle(edit version.fields)
  rng.shuffle(edit version.rules)

  :consistent(findings) = audit(version.fields, version.rules, budget) else panic("some are valid")
  expect findings.undecided.is_empty()
  causes = findings.unreachable.map(lost => lost.cause)
    + findings.unreachable_numbers.map(lost => lost.cause)
    + findings.forced.map(forced => forced.cause)
  expect causes.sum(cause => cause.rules.size) > rule_count * rule_count / 4
  expect causes.count(cause => not cause.is_minimal) == 0

  :compared(found) = compare(Version { ..version, rules: [] }, version, budget)
    else panic("each version has a valid record")
  expect found.undecided.is_empty() and found.lost.count(lost => not lost.cause.is_minimal) == 0
}
