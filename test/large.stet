// Audits and compares large and hard rule sets with the default budget, and prints how long each
// took.

import random
import ruleaudit { Condition, Field, Rule, Value, Version, audit }
import /tests/support/large_sets {
  compared_in_time, complete_findings, expect_all_necessary, expect_text_cut_to_a_tenth,
}
import /tests/support/rule_sets { Overbooking }
import /tests/support/timing { timed }

fn main() {
  piled_up(200, 1000)
  deeply_nested(5000)
  too_hard(12)
}

// Rules about fields that are near each other on a form, which some real records all pass.
fn piled_up(field_count: Size, rule_count: Size) {
  var rng = random.new(1), rules = List<Rule>()
  codes = List.filled_by(8, at => "code {at}")
  fields = List.filled_by(field_count, at => Field {
    name: "field {at}",
    domain: if at % 2 == 0 { :range(0, 1000) } else { :categories(codes) },
  })

  real =
    List.filled_by(5, _ => Map.of(fields, field => (field.name, random_value(edit rng, field))))
  while rules.size < rule_count {
    start = rng.below(field_count - 10)
    nearby = fields[start..start + 10]
    when = Condition.all_of(List.filled_by(1 + rng.below(2), _ => random_test(edit rng, nearby)))
    rule = Rule { name: "rule {rules.size}", when, then: :negated(random_test(edit rng, nearby)) }
    if real.all(record => rule.accepts(record)) { rules.push(rule) }
  }

  findings = complete_findings(
    timed("{rule_count} rules on {field_count} fields", () => audit(fields, rules))
  )
  expect_text_cut_to_a_tenth(findings)
  kept = findings.kept(rules)
  if kept.size == rules.size { panic("some of these rules are removable") }

  // Every rule that's kept is necessary once the others are gone.
  again = timed("the {kept.size} that are kept", () => audit(fields, kept))
  expect_all_necessary(complete_findings(again))

  ten_edits(Version { fields, rules }, kept)
}

// Five of the rules that matter now ask less, and five ask the impossible.
fn ten_edits(before: Version, kept: [Rule]) {
  var after = copy before
  for nth in 0..10 {
    name = kept[nth * kept.size / 10].name
    edit rule = after.rules.first_where(each => each.name == name) else panic("it's one of them")
    rule.then = :any_of(if nth % 2 == 0 { [rule.then, :below("field 0", 500)] } else { [] })
  }

  found = compared_in_time("ten edited rules", before, after)
  if found.outcome != :mixed or found.lost.is_empty() { panic("the edits go both ways") }
}

fn random_value(edit rng: random.Rng, field: Field) -> Value {
  match field.domain {
    :range(low, high) => :number(low + rng.below(high - low + 1))
    :categories(names) => :category(names[rng.below(names.size)])
  }
}

fn random_test(edit rng: random.Rng, fields: [Field]) -> Condition {
  field = fields[rng.below(fields.size)]
  match random_value(edit rng, field) {
    :number(number) => :between(field.name, number, number + rng.below(400))
    :category(name) => :one_of(field.name, [name])
  }
}

// A condition that a program has built up by adding one more choice at a time.
fn deeply_nested(depth: Size) {
  var then = Condition.equals("code", 0)
  for code in 1..depth {
    var choices: List<Condition> = [:equals("code", code)]
    choices.push(then)
    then = :any_of(choices)
  }

  fields = [Field { name: "code", domain: :range(0, depth) }]
  report = timed("a condition {depth} deep", () => audit(fields, [Rule { name: "known", then }]))
  verdict = complete_findings(report).verdicts["known"]
  if not (verdict is :necessary(record) and record["code"] == :number(depth)) {
    panic("only the last code is rejected")
  }
}

fn too_hard(seats: Size) {
  seating = Overbooking.new(seats)
  var rules = List<Rule>()
  for at, tie in seating.ties {
    rules.push(Rule { name: "{at}", when: tie.guest_sits, then: :negated(tie.other_sits) })
  }

  report = timed("{seats + 1} guests on {seats} seats", () => audit(seating.guests, rules))
  if report is not :undecided { panic("the budget runs out") }
}
