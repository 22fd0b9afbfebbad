fn person(age: Int, status: Str) -> Record {
  Map.of_pairs([("age", Value.number(age)), ("status", Value.category(status))])
}

fn ages_that_meet(condition: Condition) -> List<Int> {
  [17, 18, 19, 20].filter(age => condition.is_met_by(person(age, "single")))
}

expect ages_that_meet(:below("age", 18)) == [17]
expect ages_that_meet(:at_most("age", 18)) == [17, 18]
expect ages_that_meet(:equals("age", 18)) == [18]
expect ages_that_meet(:at_least("age", 19)) == [19, 20]
expect ages_that_meet(:above("age", 19)) == [20]
expect ages_that_meet(:between("age", 18, 19)) == [18, 19]
expect ages_that_meet(:between("age", 19, 18)).is_empty()
expect ages_that_meet(:negated(:equals("age", 18))) == [17, 19, 20]
expect ages_that_meet(:all_of([:above("age", 17), :below("age", 19)])) == [18]
expect ages_that_meet(:any_of([:equals("age", 17), :equals("age", 20)])) == [17, 20]
expect ages_that_meet(:all_of([])) == [17, 18, 19, 20]
expect ages_that_meet(:any_of([])).is_empty()

test "a rule only rejects records that it applies to" {
  rule = Rule { name: "minors", when: :below("age", 18), then: :one_of("status", ["single"]) }
  expect rule.accepts(person(17, "single")) and rule.accepts(person(18, "married"))
  expect not rule.accepts(person(17, "married"))
}

test "a rule with no condition applies to every record" {
  rule = Rule { name: "adults", then: :at_least("age", 18) }
  expect rule.accepts(person(18, "single")) and not rule.accepts(person(17, "single"))
}

test "a field needs a value of its own kind, inside its domain" {
  age = Field { name: "age", domain: :range(0, 120) }
  status = Field { name: "status", domain: :categories(["single"]) }
  expect age.accepts(person(0, "")) and age.accepts(person(120, ""))
  expect not age.accepts(person(-1, "")) and not age.accepts(person(121, ""))
  expect status.accepts(person(0, "single")) and not status.accepts(person(0, "married"))
  expect not Field { ..age, name: "status" }.accepts(person(0, "single"))
  expect not age.accepts(Map())
}
