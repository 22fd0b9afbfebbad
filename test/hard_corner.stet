// Checks that a ranking, which is hard for the search, hides nothing about the rest of a form.

import ruleaudit { Budget, Condition, Field, Rule, Version, audit, describe }
import /tests/support/rule_sets { workers }

fn main() {
  expect_workers_decided(ranking(), workers)
  expect_workers_decided(workers, ranking())
}

fn ranking() -> Version {
  fields = List.filled_by(10, at => Field { name: "thing {at}", domain: :range(1, 10) })
  var rules = List<Rule>()
  for at, one in fields {
    for other in fields[at + 1..] {
      ties = List.filled_by(10, rank => Condition.all_of([
        :equals(one.name, rank + 1),
        :equals(other.name, rank + 1),
      ]))
      rules.push(Rule { name: "{one.name} isn't {other.name}", then: :negated(:any_of(ties)) })
    }
  }

  for rank in 1..=10 {
    rules.push(Rule {
      name: "rank {rank}",
      then: :any_of(fields.map(field => :equals(field.name, rank))),
    })
  }

  Version { fields, rules }
}

fn expect_workers_decided(first: Version, second: Version) {
  budget = Budget { total: 200_000_000, per_question: 10_000_000 }
  text = describe(audit(first.fields + second.fields, first.rules + second.rules, budget))
  lines = text.lines()
  for line in [
    `  plan = senior, because of "working age" + "seniors"`,
    `  age = 0 to 15, because of "working age"`,
    `  age = 65 to 120, because of "working age"`,
    `  "seniors", because of "working age" + "seniors"`,
    `  "no children", because of "working age"`,
  ] {
    if not lines.has(line) { panic("the text has the line {line}") }
  }

  for rule in ["working age", "seniors"] {
    if not text.contains("\n  \"{rule}\" alone rejects ") { panic("{rule} is necessary") }
  }

  for line in lines.filter(each => each.starts_with("  whether ")) {
    if not line.contains("thing ") and not line.contains("rank ") { panic("it's decided {line}") }
  }
}
