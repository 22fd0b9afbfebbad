const age = Field { name: "age", domain: :range(0, 120) }
const status = Field { name: "status", domain: :categories(["single", "married", "widowed"]) }

fn person(years: Int, category: Str) -> Record {
  Map.of_pairs([("age", Value.number(years)), ("status", Value.category(category))])
}

const minors_are_single = Rule {
  name: "minors are single",
  when: :below("age", 18),
  then: :one_of("status", ["single"]),
}

test "a clash names just the rules that are in it, and shows how near each comes" {
  rules = [
    Rule { name: "children", then: :at_most("age", 12) },
    Rule { name: "not widowed", then: :negated(:one_of("status", ["widowed"])) },
    minors_are_single,
    Rule { name: "couples", then: :one_of("status", ["married"]) },
  ]

  :contradictory(contradiction) = audit([age, status], rules) else panic("no child is married")
  [clash] = contradiction.clashes else panic("there's one clash")
  expect clash.rules == ["children", "minors are single", "couples"] and clash.is_minimal
  expect clash.near_misses[..2] == [person(18, "married"), person(0, "married")]
  expect contradiction.rest is :consistent(_)
}

test "separate clashes are all reported, even of a rule with its field's domain" {
  rules = [
    Rule { name: "single", then: :one_of("status", ["single"]) },
    Rule { name: "ancient", then: :above("age", 120) },
    Rule { name: "married", then: :one_of("status", ["married"]) },
  ]

  :contradictory(contradiction) = audit([age, status], rules) else panic("nobody is that old")
  expect contradiction.clashes.map(clash => clash.rules.join(", ")).sorted()
    == ["ancient", "single, married"]
}

test "with no fields and no rules, the empty record is valid" {
  expect audit([], []) is :consistent(findings) and findings.example.is_empty()
}

expect audit([age, status], [minors_are_single], Budget { total: 0 }) == :undecided
expect audit([age], [minors_are_single]) fails :unknown_field("minors are single", "status")
