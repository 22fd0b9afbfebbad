import /tests/support/results { because_of, findings_for }
import /tests/support/rule_sets { Overbooking, none_of }

const age = Field { name: "age", domain: :range(0, 120) }
const status = Field { name: "status", domain: :categories(["single", "married", "widowed"]) }

fn person(years: Int, category: Str) -> Record {
  Map.of_pairs([("age", Value.number(years)), ("status", Value.category(category))])
}

const minors_are_single = Rule {
  name: "minors are single",
  when: :below("age", 18),
  then: :one_of("status", ["single"]),
}

test "a clash names just the rules that are in it, and shows how near each comes" {
  rules = [
    Rule { name: "children", then: :at_most("age", 12) },
    Rule { name: "not widowed", then: :negated(:one_of("status", ["widowed"])) },
    minors_are_single,
    Rule { name: "couples", then: :one_of("status", ["married"]) },
  ]

  :contradictory(contradiction) = audit([age, status], rules) else panic("no child is married")
  [clash] = contradiction.clashes else panic("there's one clash")
  expect clash.rules == ["children", "minors are single", "couples"] and clash.is_minimal
  expect clash.near_misses[..2] == [person(18, "married"), person(0, "married")]
  expect contradiction.rest is :consistent(_)
}

test "separate clashes are all reported, even of a rule with its field's domain" {
  rules = [
    Rule { name: "single", then: :one_of("status", ["single"]) },
    Rule { name: "ancient", then: :above("age", 120) },
    Rule { name: "married", then: :one_of("status", ["married"]) },
  ]

  :contradictory(contradiction) = audit([age, status], rules) else panic("nobody is that old")
  expect contradiction.clashes.map(clash => clash.rules.join(", ")).sorted()
    == ["ancient", "single, married"]
}

test "with no fields and no rules, the empty record is valid" {
  expect audit([], []) is :consistent(findings) and findings.example.is_empty()
}

expect audit([age, status], [minors_are_single], Budget { total: 0 }) == :undecided
expect audit([age], [minors_are_single]) fails :unknown_field("minors are single", "status")

test "a weaker rule is removable, and the stronger one comes with a record that shows the gap" {
  children = Rule { ..minors_are_single, name: "children are single", when: :below("age", 16) }
  verdicts = findings_for([age, status], [children, minors_are_single]).verdicts
  expect verdicts["children are single"] == :removable(because_of(["minors are single"]))
  expect verdicts["minors are single"] is :necessary(record) and record["age"] == :number(16)
}

test "of two rules that say the same, the first stays, and isn't called necessary" {
  reworded = Rule {
    name: "only adults marry",
    when: :one_of("status", ["married", "widowed"]),
    then: :above("age", 17),
  }

  findings = findings_for([age, status], [minors_are_single, reworded])
  expect findings.verdicts["minors are single"] is :stand_in(_)
  expect findings.verdicts["only adults marry"] == :removable(because_of(["minors are single"]))
  expect findings.kept([minors_are_single, reworded]) == [minors_are_single]
}

test "a rule isn't explained by one that's removable too" {
  rules = [50, 60, 70].map(limit => Rule { name: "under {limit}", then: :below("age", limit) })
  verdicts = findings_for([age], [rules[1], rules[0], rules[2]]).verdicts
  expect verdicts["under 60"] == :removable(because_of(["under 50"]))
  expect verdicts["under 70"] == :removable(because_of(["under 50"]))
}

test "a rule that only repeats a domain needs no other to be removable" {
  verdicts = findings_for([age], [Rule { name: "born", then: :at_least("age", 0) }]).verdicts
  expect verdicts["born"] == :removable(because_of([]))
}

test "two rules that disagree make a legal choice impossible, though both are necessary" {
  widowed = Condition.one_of("status", ["widowed"])
  findings = findings_for(
    [age, status],
    [
      Rule { name: "pension", when: widowed, then: :at_least("age", 60) },
      Rule { name: "benefit", when: widowed, then: :below("age", 60) },
    ],
  )

  cause = because_of(["pension", "benefit"])
  expect findings.unreachable == [Unreachable { field: "status", categories: ["widowed"], cause }]
  expect findings.dead_conditions
    == [DeadCondition { rule: "pension", cause }, DeadCondition { rule: "benefit", cause }]
  expect findings.verdicts.all((_, verdict) => verdict is :necessary(_))
  expect findings.forced.is_empty() and findings.undecided.is_empty()
}

test "there's no whole number between two neighbors" {
  when = Condition.all_of([:above("age", 17), :below("age", 18)])
  findings = findings_for([age, status], [Rule { ..minors_are_single, when }])
  expect findings.dead_conditions
    == [DeadCondition { rule: "minors are single", cause: because_of([]) }]
}

test "one forced field can force another" {
  findings = findings_for(
    [age, status],
    [
      Rule { name: "teens", then: :between("age", 13, 17) },
      Rule { name: "drivers", then: :above("age", 16) },
      minors_are_single,
    ],
  )

  expect findings.forced == [
    Forced { field: "age", value: :number(17), cause: because_of(["teens", "drivers"]) },
    Forced {
      field: "status",
      value: :category("single"),
      cause: because_of(["teens", "minors are single"]),
    },
  ]
  expect findings.unreachable.flat_map(lost => lost.categories) == ["married", "widowed"]
}

test "a range can be every Int, and a rule can name either end" {
  (least, most) = (Int.min_value(), Int.max_value())
  findings = findings_for(
    [Field { name: "n", domain: :range(least, most) }],
    [
      Rule { name: "ends", then: :any_of([:at_most("n", least), :at_least("n", most)]) },
      Rule {
        name: "past the ends",
        when: :any_of([:above("n", most), :below("n", least)]),
        then: :any_of([]),
      },
      Rule { name: "not the top", then: :below("n", most) },
    ],
  )

  expect findings.forced.map(forced => forced.value) == [Value.number(least)]
  expect findings.dead_conditions.map(dead => dead.rule) == ["past the ends"]
}

test "shortening long explanations doesn't use up the budget for findings" {
  // Each pair of fields forces the next, so the last one's cause is every rule. No near miss is a
  // single field away from another, so each takes a question.
  fields = List.filled_by(120, at => Field { name: "{at}", domain: :range(0, 1) })
  are_on = fields.map(field => Condition.equals(field.name, 1))
  rules = List.filled_by(60, at => Rule {
    name: "{at}",
    when: if at == 0 { :all_of([]) } else { :any_of(are_on[2 * at - 2..2 * at]) },
    then: :all_of(are_on[2 * at..2 * at + 2]),
  })

  :consistent(findings) =
    audit(fields, rules, Budget { total: 1_000_000 }) else panic("all 1s is valid")
  expect findings.undecided.is_empty() and findings.forced.size == 120
  expect findings.forced[0].cause.is_minimal and not findings.forced[119].cause.is_minimal
}

test "one clash that's hard to shorten doesn't use up the budget for the other rules" {
  // Ten guests can't each have one of nine seats, but the search takes very long to see that.
  Overbooking { guests, ties } = Overbooking.new(seats: 9)

  // The first two plainly clash. It's only hard to tell whether the second is enough by itself.
  rules = [
    Rule { name: "together", then: ties[0].happens() },
    Rule { name: "apart", then: none_of(ties) },
    minors_are_single,
  ]

  report = audit([age, status] + guests, rules, Budget { total: 1_000_000 })
  :contradictory(contradiction) = report else panic("no record is valid")
  [clash] = contradiction.clashes else panic("there's one clash")
  expect clash.rules == ["together", "apart"] and not clash.is_minimal
  expect contradiction.rest is :consistent(_)
}

test "the original only goes in place of its repeat if the repeat is undecided" {
  fields = [Field { name: "x", domain: :categories(["a", "b", "c", "d"]) }]

  // The first and the last both reject just "d".
  rules = [
    Rule {
      name: "original",
      when: :one_of("x", ["c", "d"]),
      then: :negated(:one_of("x", ["a", "b", "d"])),
    },
    Rule { name: "other", when: :one_of("x", ["a", "b", "c"]), then: :one_of("x", ["b", "c"]) },
    Rule {
      name: "repeat",
      when: :one_of("x", ["b", "d"]),
      then: :negated(:one_of("x", ["a", "c", "d"])),
    },
  ]

  var removed = Set<Text>()
  for per_question in 0..200 {
    :consistent(findings) = audit(fields, rules, Budget { per_question }) else continue
    if findings.verdicts["original"] is :removable(_) {
      expect findings.undecided.has(:is_necessary("repeat"))
    }

    for name, verdict in findings.verdicts {
      if verdict is :removable(_) { removed.add(name) }
    }
  }

  expect removed.keys().sorted() == ["original", "repeat"]
}

test "a category with a stray space isn't described as the real one" {
  city = Field { name: "city", domain: :categories(["Paris", "Paris ", "", "Paris\n"]) }
  rule = Rule { name: `only "Paris"`, then: :one_of("city", ["Paris"]) }
  expect describe(audit([city], [rule])).lines()[2..4] == [
    `Unreachable categories`,
    `  city = "Paris ", "", "Paris\u{a}", because of "only \"Paris\""`,
  ]
}

test "a refusal shows a character that can't be seen" {
  expect "{Problem.unknown_field("adult", "\u{feff}age")}"
    == `rule "adult" tests "\u{feff}age", which isn't a field`
}
