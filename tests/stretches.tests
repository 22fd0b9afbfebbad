// Examples of numbers that no valid record has.

import ruleaudit { Budget, Field, Rule, audit, describe }
import ./support/rule_sets { workers }
import ./support/text { section }

fn stretches(fields: [Field], rules: [Rule]) -> List<Text> {
  section("Unreachable numbers", describe(audit(fields, rules)))
}

const age = Field { name: "age", domain: :range(0, 120) }

test "two necessary rules can shut out the ages that they disagree about" {
  fields = [age, Field { name: "plan", domain: :categories(["standard", "senior"]) }]
  rules = [
    Rule { name: "seniors", when: :at_least("age", 60), then: :one_of("plan", ["senior"]) },
    Rule { name: "standard", when: :below("age", 65), then: :one_of("plan", ["standard"]) },
  ]

  expect stretches(fields, rules) == [`age = 60 to 64, because of "seniors" + "standard"`]
  expect section("Necessary rules", describe(audit(fields, rules))).size == 2
}

test "a removable rule neither splits a stretch nor explains it" {
  expect stretches(workers.fields, workers.rules)
    == [`age = 0 to 15, because of "working age"`, `age = 65 to 120, because of "working age"`]
}

const n = Field { name: "n", domain: :range(-10, 50) }

fn gap(name: Str, low: Int, high: Int) -> Rule {
  Rule { name, then: :negated(:between("n", low, high)) }
}

const gaps = [gap("a", 10, 19), gap("b", 20, 29), gap("c", -3, -3)]

test "neighbors are one stretch, even if different rules shut them out" {
  expect stretches([n], gaps) == [`n = -3, because of "c"`, `n = 10 to 29, because of "a" + "b"`]
}

test "stretches of different fields aren't joined" {
  fields = [Field { ..n, domain: :range(-10, -1) }, age]
  expect stretches(fields, [Rule { name: "adult", then: :above("age", 17) }, gap("top", -2, -1)])
    == [`n = -2 to -1, because of "top"`, `age = 0 to 17, because of "adult"`]
}

test "the numbers on either side of a forced value are reported too" {
  (least, most) = each((0, 9), (Int.min_value(), Int.max_value()))
  fields = [Field { ..n, domain: :range(least, most) }]
  rules = [
    Rule { name: "low", then: :at_least("n", 5) },
    Rule { name: "high", then: :at_most("n", 5) },
  ]

  expect section("Forced fields", describe(audit(fields, rules)))
    == [`n = 5, because of "low" + "high"`]
  expect stretches(fields, rules)
    == ["n = {least} to 4, because of \"low\"", "n = 6 to {most}, because of \"high\""]
}

test "under any budget, a number that's shut out is reported or undecided, and never both" {
  var undecided_counts = Set<Size>()
  for total in 0..2000 {
    :consistent(findings) = audit([n], gaps, Budget { total }) else continue
    for number in -10..=50 {
      reported = findings.unreachable_numbers.count(lost => lost.low <= number <= lost.high)
      undecided = findings.undecided.count(
        each => each is :can_be_in("n", low, high) and low <= number <= high
      )
      expect if number == -3 or 10 <= number <= 29 {
        reported + undecided == 1
      } else {
        reported == 0
      }
    }

    // Numbers get the budget last.
    expect findings.unreachable_numbers.is_empty()
      or findings.undecided.all(each => each is :can_be_in(_, _, _))
    undecided_counts.add(findings.undecided.size)
  }

  expect undecided_counts.has(0) and undecided_counts.has(1)
}
