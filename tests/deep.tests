// A condition may be 100,000 levels deep. A deeper one is refused, and never runs out of stack.

import random
import ruleaudit { Condition, Field, Rule, Version, audit, compare, describe }
import ./support/results { refusal }

const age = Field { name: "age", domain: :range(0, 120) }
const too_deep = `rule "deep" is more than 100,000 levels deep`

fn adult_inside(wrappers: Size) -> Rule {
  var then = Condition.at_least("age", 18)
  for _ in 0..wrappers {
    var parts = List<Condition>()
    parts.push(then)
    then = :all_of(parts)
  }

  Rule { name: "deep", then }
}

test "a rule that's as deep as the limit is audited" {
  :consistent(findings) = audit([age], [adult_inside(99_999)]) else panic("adults are valid")
  expect findings.verdicts["deep"] is :necessary(_)
  expect findings.unreachable_numbers.map(lost => (lost.low, lost.high)) == [(0, 17)]
}

test "the record of a rule that's as deep as the limit is shortened" {
  hours = Field { name: "hours", domain: :range(0, 168) }
  rules = [adult_inside(99_999), Rule { name: "cap", then: :at_most("hours", 80) }]
  expect describe(audit([age, hours], rules)).lines().has(`  "deep" alone rejects {age: 0, ...}`)
}

test "a deeper rule is refused by name" {
  expect refusal([age], [adult_inside(each(799_999, 100_000))]) == too_deep
}

test "a comparison has the same limit" {
  before = Version { fields: [age], rules: [adult_inside(99_999)] }
  expect compare(before, before) is :compared(found) and found.covered_new_rules.is_empty()
  expect compare(before, Version { fields: [age], rules: [adult_inside(99_998)] })
      is :compared(found)
    and found.outcome == :same
    and found.covered_old_rules.size == 1
  expect compare(before, Version {
    fields: [age],
    rules: [adult_inside(799_999)],
  }) fails :malformed(:new, :too_deep("deep"))
}

test "the limit is the same for any kind of nesting, in either half of a rule" {
  set_time_limit(120s)
  seed = each(0..8)
  extra = each(0, 1, 700_000)
  condition = random_nesting(u64(seed), levels: 100_000 + extra)
  shallow = Condition.at_most("age", 99)
  deep = if seed % 2 == 0 {
    Rule { name: "deep", when: condition, then: shallow }
  } else {
    Rule { name: "deep", when: shallow, then: condition }
  }

  expect refusal([age], [Rule { name: "shallow", then: shallow }, deep])
    == if extra == 0 { "accepted" } else { too_deep }
}

// The deep part may be alone, or come before or after a shallow one.
fn random_nesting(seed: u64, levels: Size) -> Condition {
  var rng = random.new(seed)
  innermost: List<Condition> = [:at_least("age", 18), :all_of([]), :any_of([])]
  var condition = copy innermost[Int(seed % 3)]
  for _ in 1..levels {
    if rng.below(3) == 0 {
      condition = :negated(condition)
      continue
    }

    var parts = List.filled(rng.below(2), Condition.below("age", 65))
    parts.insert(rng.below(parts.size + 1), condition)
    condition = if rng.below(2) == 0 { :all_of(parts) } else { :any_of(parts) }
  }

  condition
}
