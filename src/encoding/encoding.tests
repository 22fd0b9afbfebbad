import ../input/rules { Domain, Value }
import ../solver/solver { Solver }

const fields: List<Field> = [
  Field { name: "balance", domain: :range(-500, 500) },
  Field { name: "plan", domain: :categories(["free", "team", "firm", "school"]) },
  Field { name: "unused", domain: :range(3, 9) },
]

const policy: List<Rule> = [
  Rule { name: "debt", when: :below("balance", -100), then: :one_of("plan", ["team"]) },
  Rule { name: "round", then: :negated(:equals("balance", 250)) },
]

test "each domain is divided at the values that the rules mention" {
  expected: List<Domain> = [
    :range(-500, -101),
    :range(-100, 249),
    :range(250, 250),
    :range(251, 500),
    :categories(["free", "firm", "school"]),
    :categories(["team"]),
    :range(3, 9),
  ]

  expect Encoding.new(fields, policy).pieces.map(piece => piece.field.domain) == expected
}

test "a solution becomes a record, with the value nearest to 0 from each piece" {
  encoding = Encoding.new(fields, policy)
  var solver = Solver.new(encoding.variable_count(), encoding.clauses())
  goals = [encoding.rule_goals[0].rejects, encoding.pieces[5].outside()]
  :satisfied(values) =
    solver.solve(goals.flat_map(goal => goal.literals), 1000) else panic("it's possible")
  expect encoding.space.record_at(encoding.ranks_for(values)).values()
    == [Value.number(-101), Value.category("free"), Value.number(3)]
}

expect Encoding.new(fields, policy + [policy[0]]) fails :repeated_rule("debt")
expect Encoding.new(fields[..1], policy) fails :unknown_field("debt", "plan")
