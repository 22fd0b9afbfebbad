// A condition may be 100,000 levels deep. A deeper one is refused, and never runs out of stack.

import ruleaudit { Condition, Field, Rule, audit }

const age = Field { name: "age", domain: :range(0, 120) }

fn adult_inside(wrappers: Size) -> Rule {
  var then = Condition.at_least("age", 18)
  for _ in 0..wrappers {
    var parts = List<Condition>()
    parts.push(then)
    then = :all_of(parts)
  }

  Rule { name: "deep", then }
}

fn refusal(rules: [Rule]) -> Text {
  _ = audit([age], rules) catch problem { return "{problem}" }
  "accepted"
}

test "a rule that's as deep as the limit is audited" {
  :consistent(findings) = audit([age], [adult_inside(99_999)]) else panic("adults are valid")
  expect findings.verdicts["deep"] is :necessary(_)
}

test "a deeper rule is refused by name" {
  expect refusal([adult_inside(each(799_999, 100_000))])
    == `rule "deep" has a condition that's more than 100,000 levels deep`
}
