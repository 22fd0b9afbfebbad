// Mistakes in a rule set that the package doesn't point out, as README.md warns.

import ruleaudit { Field, Record, Rule, Value, audit, describe }
import ./support/results { because_of, findings_for }

const age = Field { name: "age", domain: :range(0, 120) }

fn yes_or_no(name: Str) -> Field { Field { name, domain: :categories(["yes", "no"]) } }

fn aged(years: Int, yes_to: Str) -> Record {
  Map.of_pairs([("age", Value.number(years)), ("{yes_to}", Value.category("yes"))])
}

test "a rule accepts a record that's outside the domains, or lacks the field of its condition" {
  drivers = Rule { name: "drivers", when: :one_of("licence", ["yes"]), then: :at_least("age", 17) }
  expect not drivers.accepts(aged(5, yes_to: "licence"))
  expect drivers.accepts(aged(5, yes_to: "license"))
  expect drivers.accepts(aged(500, yes_to: "licence"))
}

test "a removable rule is left out by its name, even once it has been edited" {
  plausible = Rule { name: "plausible", then: :between("age", 0, 120) }
  findings = findings_for([age], [plausible])
  expect findings.verdicts["plausible"] == :removable(because_of([]))
  expect findings.kept([Rule { ..plausible, then: :between("age", 18, 65) }]).is_empty()
}

test "nothing is said of a branch that's never met" {
  checked = Rule {
    name: "checked",
    when: :any_of([:one_of("licence", ["yes"]), :above("age", 650)]),
    then: :one_of("check", ["yes"]),
  }

  expect describe(audit([age, yes_or_no("licence"), yes_or_no("check")], [checked])).lines() == [
    `A valid record: {age: 0, licence: no, check: no}`,
    "",
    `Necessary rules`,
    `  "checked" alone rejects {age: 0, licence: yes, check: no}`,
  ]
}

test "a range with its ends swapped is never met, and isn't refused" {
  country = Field { name: "country", domain: :categories(["UK"]) }
  rule = Rule { name: "not working age", then: :negated(:between("age", 65, 18)) }
  expect describe(audit([age, country], [rule])).lines() == [
    `A valid record: {age: 0, country: UK}`,
    "",
    `Forced fields`,
    `  country = UK, given only the domains`,
    "",
    `Removable rules`,
    `  "not working age", given only the domains`,
  ]
}

test "two encodings of one accent are different names" {
  city = Field { name: "city", domain: :categories(["Zu\u{308}rich", "Bern"]) }
  home = Rule { name: "home", then: :one_of("city", ["Z\u{fc}rich"]) }
  expect audit([city], [home]) fails :unknown_category("home", "city", "Z\u{fc}rich")
}
