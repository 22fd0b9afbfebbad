import ../input/rules { Condition, Field, Rule, Value }

const flags: List<Text> = ["x", "a", "b", "c"]

fn on(flag: Str) -> Condition { :equals(flag, 1) }

fn record_with(flags_on: [Text]) -> Record {
  Map.of(flags, flag => (flag, Value.number(Int(flags_on.has(flag)))))
}

// The first rule is "no x", and each other is a `when` and a `then`.
fn left_on(others: [(Condition, Condition)]) -> List<Text> {
  var rules: List<Rule> = [Rule { name: "no x", then: :negated(on("x")) }]
  for (when, then) in others { rules.push(Rule { name: "{rules.size}", when, then }) }
  left_on_by(rules)
}

// The valid record has every flag off, and the search's record for the first rule has every flag
// on.
fn left_on_by(rules: [Rule]) -> List<Text> {
  var verdicts = Map.of(rules, rule => (rule.name, Verdict.undecided))
  verdicts[rules[0].name] = :necessary(record_with(flags))
  fields = flags.map(name => Field { name, domain: :range(0, 1) })
  encoding = Encoding.new(fields, rules)
  shorten_records(encoding, record_with([]), encoding.all_rules(), edit verdicts)

  :necessary(record) = verdicts[rules[0].name] else panic("the kind of verdict stays")
  flags.filter(flag => record[flag] == :number(1))
}

test "a field stays if it's needed through a chain of rules" {
  expect left_on([(on("x"), on("c")), (on("c"), on("a"))]) == ["x", "a", "c"]
}

test "where any of several fields would do, only one stays" {
  expect left_on([(on("x"), :any_of([on("a"), on("b"), on("c")]))]).size == 2
}

test "fields that are only needed by each other go back together" {
  tied = [(on("a"), on("b")), (on("b"), on("a"))]
  expect left_on(tied) == ["x"]

  choice = Condition.any_of([on("a"), on("c")])
  then = Condition.all_of(if each(false, true) { [choice, on("c")] } else { [on("c"), choice] })
  expect left_on(tied + [(on("x"), then)]) == ["x", "c"]
}

test "a rule's own fields get other values if those drag fewer along" {
  // Either of x and a breaks the rule. With a, b follows, and with x, both b and c do.
  rules: List<Rule> = [
    Rule { name: "neither", then: :negated(:any_of([on("x"), on("a")])) },
    Rule { name: "after x", when: on("x"), then: :all_of([on("b"), on("c")]) },
    Rule { name: "after a", when: on("a"), then: on("b") },
  ]

  expect left_on_by(rules) == ["a", "b"]
  expect left_on_by(rules[..2]) == ["a"]
}
