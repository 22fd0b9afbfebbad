// The line of a necessary rule or a stand-in is an edit to the valid record.

import ruleaudit {
  Condition, Field, Findings, Rule, Version, audit, compare, describe, describe_comparison,
}

const age = Field { name: "age", domain: :range(0, 120) }
const region = Field { name: "region", domain: :categories(["north", "south"]) }
const licence = Field { name: "licence", domain: :categories(["yes", "no"]) }

const adult = Rule { name: "adult", then: :at_least("age", 18) }
const over_17 = Rule { name: "over 17", then: :above("age", 17) }

const drivers = Rule {
  name: "drivers",
  when: :one_of("licence", ["yes"]),
  then: :at_least("age", 17),
}

const legend = `Below, "..." stands for this record's other values.`

fn lines_for(fields: [Field], rules: [Rule]) -> List<Text> {
  describe(audit(fields, rules)).lines().map(line => "{line}")
}

test "a stand-in's record is short too" {
  lines = lines_for([age, region], [adult, over_17])
  expect lines[1] == legend and lines.last() == `  "adult" then alone rejects {age: 0, ...}`
}

test "a field that's mentioned twice is shown once, and quoted" {
  home = Field { name: "home region", domain: :categories(["north", "far south"]) }
  then =
    Condition.all_of([:one_of(home.name, ["north"]), :negated(:one_of(home.name, ["far south"]))])
  expect lines_for([home, age], [Rule { name: "served", then }]).last()
    == `  "served" alone rejects {"home region": "far south", ...}`
}

test "if nothing is left out, there's nothing to explain" {
  expect lines_for([age, licence], [drivers]) == [
    `A valid record: {age: 0, licence: no}`,
    "",
    `Necessary rules`,
    `  "drivers" alone rejects {age: 0, licence: yes}`,
  ]
}

test "a name that's three dots isn't taken for a short record" {
  dots = Field { name: "...", domain: :categories(["a", "..."]) }
  lines = lines_for([dots], [Rule { name: ", ...}", then: :one_of("...", ["a"]) }])
  expect not lines.has(legend) and lines.last() == `  ", ...}" alone rejects {...: ...}`
}

test "clashes and comparisons have whole records" {
  fields: List<Field> = [age, region]
  clash = lines_for(fields, [adult, Rule { name: "child", then: :below("age", 12) }])
  expect clash.has(`  of these, only "adult" rejects {age: 0, region: north}`)
  expect not clash.has(legend)

  change = describe_comparison(
    compare(
      Version { fields, rules: [adult] },
      Version { fields, rules: [Rule { ..adult, then: :at_least("age", 19) }] },
    )
  )
  expect change.lines().has(`  "adult" now rejects {age: 18, region: north}`)
  expect not change.contains(legend)
}

test "findings that don't say what a rule mentions are described with whole records" {
  :consistent(findings) = audit([age, region], [adult]) else panic("adults are valid")
  text = describe(:consistent(Findings { ..findings, mentioned_fields: Map() }))
  expect text.lines().last() == `  "adult" alone rejects {age: 0, region: north}`
  expect not text.contains(legend)
}
