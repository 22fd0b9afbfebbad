// The line of a necessary rule or a stand-in is an edit to the valid record.

import ruleaudit {
  Condition, Field, Findings, Record, Rule, Value, Version, audit, compare, describe,
  describe_comparison,
}
import ./support/rule_sets { workers }

const age = Field { name: "age", domain: :range(0, 120) }
const region = Field { name: "region", domain: :categories(["north", "south"]) }
const licence = Field { name: "licence", domain: :categories(["yes", "no"]) }

const adult = Rule { name: "adult", then: :at_least("age", 18) }
const over_17 = Rule { name: "over 17", then: :above("age", 17) }

const drivers = Rule {
  name: "drivers",
  when: :one_of("licence", ["yes"]),
  then: :at_least("age", 17),
}

const legend = `Below, "..." stands for this record's other values.`

fn lines_for(fields: [Field], rules: [Rule]) -> List<Text> {
  describe(audit(fields, rules)).lines().map(line => "{line}")
}

test "README.md's first example" {
  expect lines_for(workers.fields, workers.rules) == [
    `A valid record: {age: 16, plan: junior}`,
    legend,
    "",
    `Unreachable categories`,
    `  plan = senior, because of "working age" + "seniors"`,
    "",
    `Unreachable numbers`,
    `  age = 0 to 15, because of "working age"`,
    `  age = 65 to 120, because of "working age"`,
    "",
    `Conditions that no valid record meets`,
    `  "seniors", because of "working age" + "seniors"`,
    "",
    `Removable rules`,
    `  "no children", because of "working age"`,
    "",
    `Necessary rules`,
    `  "working age" alone rejects {age: 65, ...}`,
    `  "seniors" alone rejects {age: 16, plan: senior}`,
  ]
}

test "a line has its rule's fields in the order given, and a program gets them all" {
  hours = Field { name: "hours", domain: :range(0, 168) }
  cap = Rule { name: "cap", then: :at_most("hours", 80) }
  report = audit([age, region, licence, hours], [drivers, cap])
  expect describe(report).lines() == [
    `A valid record: {age: 0, region: north, licence: no, hours: 0}`,
    legend,
    "",
    `Unreachable numbers`,
    `  hours = 81 to 168, because of "cap"`,
    "",
    `Necessary rules`,
    `  "drivers" alone rejects {age: 0, licence: yes, ...}`,
    `  "cap" alone rejects {hours: 81, ...}`,
  ]

  whole: Record = Map.of_pairs([
    ("age", Value.number(0)),
    ("region", Value.category("north")),
    ("licence", Value.category("no")),
    ("hours", Value.number(81)),
  ])
  expect report is :consistent(findings) and findings.verdicts["cap"] == :necessary(whole)
}

test "of 200 fields, the valid record shows all, and each rule's line shows its own" {
  numbers = List.filled_by(200, at => at + 1)
  lines = lines_for(
    numbers.map(n => Field { name: "q{n}", domain: :range(0, 9) }),
    numbers.map(n => Rule { name: "r{n}", then: :at_most("q{n}", 8) }),
  )

  expect lines[0] == "A valid record: \{{numbers.map(n => "q{n}: 0").join(", ")}}"
  expect lines.last_items(200) == numbers.map(n => "  \"r{n}\" alone rejects \{q{n}: 9, ...}")
}

test "a field that the rule doesn't mention is shown if another rule needs it" {
  minors = Rule { name: "minors", when: :below("age", 18), then: :one_of("region", ["south"]) }
  adults = Rule { name: "adults", when: :at_least("age", 18), then: :one_of("region", ["north"]) }
  lines = lines_for([age, region, licence], [minors, adults, adult])
  expect lines.last() == `  "adult" alone rejects {age: 0, region: south, ...}`

  // "minors" is removable, and a stand-in's record only has to pass the rules that stay.
  expect lines_for([age, region, licence], [minors, adults, adult, over_17])
    .has(`  "adult" then alone rejects {age: 0, ...}`)
}

test "a stand-in's record is short too" {
  lines = lines_for([age, region], [adult, over_17])
  expect lines[1] == legend and lines.last() == `  "adult" then alone rejects {age: 0, ...}`
}

test "a field that's mentioned twice is shown once, and quoted" {
  home = Field { name: "home region", domain: :categories(["north", "far south"]) }
  then =
    Condition.all_of([:one_of(home.name, ["north"]), :negated(:one_of(home.name, ["far south"]))])
  expect lines_for([home, age], [Rule { name: "served", then }]).last()
    == `  "served" alone rejects {"home region": "far south", ...}`
}

test "if nothing is left out, there's nothing to explain" {
  expect lines_for([age, licence], [drivers]) == [
    `A valid record: {age: 0, licence: no}`,
    "",
    `Necessary rules`,
    `  "drivers" alone rejects {age: 0, licence: yes}`,
  ]
}

test "a name that's three dots isn't taken for a short record" {
  dots = Field { name: "...", domain: :categories(["a", "..."]) }
  lines = lines_for([dots], [Rule { name: ", ...}", then: :one_of("...", ["a"]) }])
  expect not lines.has(legend) and lines.last() == `  ", ...}" alone rejects {...: ...}`
}

test "clashes and comparisons have whole records" {
  fields: List<Field> = [age, region]
  clash = lines_for(fields, [adult, Rule { name: "child", then: :below("age", 12) }])
  expect clash.has(`  of these, only "adult" rejects {age: 0, region: north}`)
  expect not clash.has(legend)

  change = describe_comparison(
    compare(
      Version { fields, rules: [adult] },
      Version { fields, rules: [Rule { ..adult, then: :at_least("age", 19) }] },
    )
  )
  expect change.lines().has(`  "adult" now rejects {age: 18, region: north}`)
  expect not change.contains(legend)
}

test "findings that don't say what a rule mentions are described with whole records" {
  :consistent(findings) = audit([age, region], [adult]) else panic("adults are valid")
  text = describe(:consistent(Findings { ..findings, mentioned_fields: Map() }))
  expect text.lines().last() == `  "adult" alone rejects {age: 0, region: north}`
  expect not text.contains(legend)
}
