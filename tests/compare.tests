// Examples of two versions, and of what the change from one to the other does.

import ruleaudit {
  Budget, Check, Condition, Covered, Differences, Exclusion, Field, Rule, Values, Version, audit,
  compare, describe, describe_comparison,
}
import ./support/results { because_of }
import ./support/rule_sets { workers }

const age = Field { name: "age", domain: :range(0, 120) }
const adult = Rule { name: "adult", then: :at_least("age", 18) }
const adults = Version { fields: [age], rules: [adult] }

const nobody = Version {
  fields: [age],
  rules: [adult, Rule { name: "child", then: :below("age", 12) }],
}

fn plans(names: [Text]) -> Field { Field { name: "plan", domain: :categories(names) } }

fn differences(before: Version, after: Version) -> Differences {
  :compared(found) = compare(before, after) else panic("each version has a valid record")
  found
}

const no_differences = Differences {
  outcome: :same,
  newly_rejected: [],
  newly_accepted: [],
  covered_new_rules: [],
  covered_old_rules: [],
  lost: [],
  gained: [],
  undecided: [],
}

fn driving_from(years: Int) -> Version {
  Version {
    fields: [age, Field { name: "licence", domain: :categories(["yes", "no"]) }],
    rules: [
      Rule { name: "drivers", when: :one_of("licence", ["yes"]), then: :at_least("age", years) },
    ],
  }
}

test "a mistyped driving age is stricter, and comes with a driver who's now rejected" {
  found = differences(driving_from(17), driving_from(71))
  [rejection] = found.newly_rejected else panic("one rule has changed")
  expect rejection.check == :rule("drivers") and rejection.record["licence"] == :category("yes")
  expect rejection.record["age"] is :number(17..=70)
  expect found == Differences {
    ..no_differences,
    outcome: :stricter,
    newly_rejected: [rejection],
    covered_old_rules: [Covered { rule: "drivers", cause: because_of(["drivers"]) }],
  }
}

test "dropping a removable rule changes nothing, and it's still covered" {
  expect differences(workers, Version { ..workers, rules: workers.rules[..2] }) == Differences {
    ..no_differences,
    covered_old_rules: [Covered { rule: "no children", cause: because_of(["working age"]) }],
  }
}

test "reversing the fields, the categories and the rules changes nothing" {
  fields = [plans(["senior", "standard", "junior"]), age]
  expect differences(workers, Version { fields, rules: workers.rules.reversed() }) == no_differences
}

test "a renamed rule is covered in both directions" {
  expect differences(adults, Version { ..adults, rules: [Rule { ..adult, name: "grown" }] })
    == Differences {
      ..no_differences,
      covered_new_rules: [Covered { rule: "grown", cause: because_of(["adult"]) }],
      covered_old_rules: [Covered { rule: "adult", cause: because_of(["grown"]) }],
    }
}

test "a rule is judged even on a category that its version doesn't have" {
  before = Version { fields: [age, plans(["basic", "gold"])], rules: [] }
  basic = Rule { name: "basic", then: :one_of("plan", ["basic"]) }
  found = differences(before, Version { fields: [plans(["basic"]), age], rules: [basic] })
  expect found.newly_rejected.map(each => each.check) == [Check.domain("plan"), Check.rule("basic")]
  expect found.newly_rejected.all(each => each.record.keys() == ["age", "plan"])
}

fn senior_from(years: Int) -> Version {
  Version {
    fields: [age, plans(["standard", "senior"])],
    rules: [
      Rule { name: "seniors", when: :at_least("age", years), then: :one_of("plan", ["senior"]) },
      Rule { name: "standard", when: :below("age", 65), then: :one_of("plan", ["standard"]) },
    ],
  }
}

test "closing a gap between two rules gains its ages, and opening it loses them" {
  gap = Exclusion {
    field: "age",
    values: :numbers(60, 64),
    cause: because_of(["seniors", "standard"]),
  }

  mended = differences(senior_from(60), senior_from(65))
  expect mended.outcome == :looser and mended.gained == [gap] and mended.lost.is_empty()

  broken = differences(senior_from(65), senior_from(60))
  expect broken.outcome == :stricter and broken.lost == [gap] and broken.gained.is_empty()
}

test "a stretch goes on across a domain's end, and leaves out what was unreachable already" {
  before = Version {
    fields: [Field { name: "n", domain: :range(0, 20) }],
    rules: [Rule { name: "gap", then: :negated(:equals("n", 12)) }],
  }

  found = differences(before, Version {
    fields: [Field { name: "n", domain: :range(0, 15) }],
    rules: ["a", "b"].map(name => Rule { name, then: :at_most("n", 9) }),
  })

  expect found.outcome == :stricter
  expect found.lost.map(each => each.values) == [Values.numbers(10, 11), Values.numbers(13, 20)]
  expect found.newly_rejected.map(each => each.check)
    == [Check.domain("n"), Check.rule("a"), Check.rule("b")]

  [covered] = found.covered_old_rules else panic("there's one old rule")
  expect covered.rule == "gap"
  for cause in found.lost.map(each => each.cause) + [covered.cause] {
    expect cause == because_of(["a"]) or cause == because_of(["b"])
  }
}

test "under any budget, the outcome is true and each change is reported or undecided" {
  for total in 0..10_000 {
    comparison = compare(senior_from(60), senior_from(65), Budget { total })
    if comparison is :undecided { continue }

    :compared(found) = comparison else panic("neither version has a clash")
    expect found.outcome is :looser | :undecided
    expect found.newly_accepted.any(each => each.check == :rule("seniors"))
      != found.undecided.has(:rejects(:old, :rule("seniors")))
    for years in 60..=64 {
      expect found.gained.any(each => includes(each.values, years)) != found.undecided.any(
        each => each is :excludes(:old, "age", values) and includes(values, years)
      )
    }

    // Values get the budget last.
    expect found.gained.is_empty() or found.undecided.all(each => each is :excludes(_, _, _))
    if found.undecided.is_empty() { return }
  }

  panic("some budget decides everything")
}

test "a lost value settles the outcome, even if the question about its rule was too hard" {
  fields = List.filled_by(8, at => Field { name: "{at}", domain: :range(0, 1) })
  decoys =
    fields[1..].map(field => Condition.all_of([:equals(field.name, 0), :equals(field.name, 1)]))
  rules = [Rule { name: "zero", then: :negated(:any_of([Condition.equals("0", 1)] + decoys)) }]

  var losses = 0
  for per_question in 0..400 {
    :compared(found) = compare(
      Version { fields, rules: [] },
      Version { fields, rules },
      Budget { per_question },
    ) else continue
    if found.lost.is_empty() { continue }
    expect found.outcome == :stricter and found.newly_rejected.size == 1
    losses += 1
  }

  expect losses > 0
}

fn includes(values: Values, number: Int) -> Bool {
  values is :numbers(low, high) and low <= number <= high
}

test "a version with no valid record gets only its clashes, and the new one comes first" {
  :contradictory(clashes) = audit(nobody.fields, nobody.rules) else panic("no adult is a child")
  expect clashes.clashes.map(clash => clash.rules.join(" + ")) == ["adult + child"]
  expect compare(adults, nobody) == :contradictory(:new, clashes)
  expect compare(nobody, adults) == :contradictory(:old, clashes)
  expect compare(nobody, nobody) == :contradictory(:new, clashes)
}

expect compare(adults, adults, Budget { total: 0 }) == :undecided

test "both versions draw on one budget" {
  var total: Size = 0
  while audit(adults.fields, adults.rules, Budget { total }) is :undecided { total += 1 }
  expect compare(adults, adults, Budget { total }) == :undecided
}

test "a field that only one version has, or whose kind differs, is refused by name" {
  regional = Version { ..nobody, fields: [age, Field { ..plans(["north"]), name: "region" }] }
  expect compare(adults, regional) fails :only_in(:new, "region")
  expect compare(regional, adults) fails :only_in(:old, "region")

  banded = Version { fields: [Field { ..plans(["young"]), name: "age" }], rules: [] }
  expect compare(adults, banded) fails :different_kinds("age")
}

test "a malformed version is refused first, and the old one if both are" {
  rules = [Rule { ..adult, when: :one_of("plan", ["gold"]) }]
  with_gold = Version { fields: [age, plans(["basic", "gold"])], rules }
  broken = Version { fields: [age, plans(["basic"])], rules }
  expect compare(each(with_gold, adults), broken) fails :malformed(
    :new,
    :unknown_category("adult", "plan", "gold"),
  )
  expect compare(broken, each(with_gold, broken, nobody)) fails :malformed(
    :old,
    :unknown_category("adult", "plan", "gold"),
  )
}

fn lines(before: Version, after: Version, budget: Budget = Budget {}) -> List<Text> {
  describe_comparison(compare(before, after, budget)).lines().map(line => "{line}")
}

expect lines(adults, adults) == ["Both versions accept the same records."]

fn stocking(sizes: [Text]) -> Version {
  Version {
    fields: [Field { name: "size", domain: :categories(["xs", "s", "m", "l", "xl"]) }],
    rules: [Rule { name: "stock", then: :one_of("size", sizes) }],
  }
}

test "the text of a rule whose list is reordered" {
  expect lines(stocking(["s", "m"]), stocking(["m", "s"])) == [
    `Both versions accept the same records.`,
    "",
    `New rules that the old version covers`,
    `  "stock", because of "stock"`,
    "",
    `Old rules that the new version covers`,
    `  "stock", because of "stock"`,
  ]
}

test "the text of a stricter version" {
  expect lines(driving_from(17), driving_from(71)) == [
    `The new version is stricter.`,
    "",
    `Newly rejected`,
    `  "drivers" now rejects {age: 17, licence: yes}`,
    "",
    `Old rules that the new version covers`,
    `  "drivers", because of "drivers"`,
  ]
}

test "the text of a looser version" {
  expect lines(senior_from(60), senior_from(65)) == [
    `The new version is looser.`,
    "",
    `Gained values`,
    `  age = 60 to 64, was unreachable because of "seniors" + "standard"`,
    "",
    `Newly accepted`,
    `  "seniors" used to reject {age: 60, plan: standard}`,
    "",
    `New rules that the old version covers`,
    `  "seniors", because of "seniors"`,
  ]

  expect lines(senior_from(65), senior_from(60))
    .has(`  age = 60 to 64, now unreachable because of "seniors" + "standard"`)
}

test "the text of a version whose domains have moved" {
  before = Version { fields: [age, plans(["basic", "gold"])], rules: [adult] }
  after = Version {
    fields: [Field { ..age, domain: :range(10, 130) }, plans(["plus", "basic"])],
    rules: [adult, Rule { name: "cap", then: :at_most("age", 125) }],
  }

  expect lines(before, after) == [
    `The new version is stricter in some ways and looser in others.`,
    "",
    `Lost values`,
    `  plan = gold, now unreachable given only the domains`,
    "",
    `Gained values`,
    `  age = 121 to 125, was unreachable given only the domains`,
    `  plan = plus, was unreachable given only the domains`,
    "",
    `Newly rejected`,
    `  the domain of plan now rejects {age: 18, plan: gold}`,
    "",
    `Newly accepted`,
    `  the domain of age used to reject {age: 121, plan: basic}`,
    // Any age from 18 to 125 would do.
    `  the domain of plan used to reject {age: 121, plan: plus}`,
    "",
    `New rules that the old version covers`,
    `  "cap", given only the domains`,
  ]
}

test "the text of a clash is an audit's, but says which version it's in" {
  audited = describe(audit(nobody.fields, nobody.rules))
  clashes = audited.strip_prefix("No record is valid.") else panic("no adult is a child")
  expect describe_comparison(compare(adults, nobody))
    == "No record is valid in the new version.{clashes}"
  expect describe_comparison(compare(nobody, adults))
    == "No record is valid in the old version.{clashes}"
}

test "the text of what's undecided" {
  var seen = Set<Text>()
  for total in 0..1000 {
    seen.extend(lines(senior_from(60), senior_from(65), Budget { total }))
  }

  for line in [
    `Undecided: the budget ran out before it was known whether each version has a valid record.`,
    `Undecided: how the versions compare.`,
    `Undecided`,
    `  whether old "seniors" rejects a record that the new version accepts`,
    `  whether the new domain of plan rejects a record that the old version accepts`,
    `  whether age = 60 to 120 is gained`,  // Undecided neighbors are one question, as in an audit.
    `  whether plan = senior is lost`,
  ] {
    expect seen.has(line)
  }
}
