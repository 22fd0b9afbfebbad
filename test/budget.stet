// Checks that the budget limits an audit's time, and not only its count of steps.

import ruleaudit { Budget, Condition, Field, Rule, audit }

// A step on a large rule set takes two or three times as long as on a small one. The rest is room
// for a busy machine.
const max_slowdown = 8

data RuleSet { title: Text, fields: List<Field>, rules: List<Rule> }

fn main() { expect_in_time(blocklist(80_000), total: 2_000_000) }

// An audit should take about as long as reading its rules and then searching for `total` steps.
// Both are timed here, so that the machine's speed doesn't matter.
fn expect_in_time(set: RuleSet, total: Size) {
  expected = time_of(set, total: 0) + time_of(endless(), total)
  taken = time_of(set, total)
  Console.print("{set.title}, {total} steps: {taken}, against {expected}")
  if taken > expected * max_slowdown { panic("the budget limits the time") }
}

fn time_of(set: RuleSet, total: Size) -> Duration {
  start = Clock.monotonic()
  _ = audit(set.fields, set.rules, Budget { total, per_question: total })
  Clock.monotonic() - start
}

// Its first question uses up any budget: can 15 guests each have one of 14 seats?
fn endless() -> RuleSet {
  fields = List.filled_by(15, at => Field { name: "{at}", domain: :range(1, 14) })
  var shared_seats = List<Condition>()
  for at, guest in fields {
    for other in fields[..at] {
      for seat in 1..=14 {
        shared_seats.push(:all_of([:equals(guest.name, seat), :equals(other.name, seat)]))
      }
    }
  }

  RuleSet {
    title: "endless",
    fields,
    rules: [Rule { name: "apart", then: :negated(:any_of(shared_seats)) }],
  }
}

const id = Field { name: "id", domain: :range(0, 1_000_000) }

fn blocklist(count: Size) -> RuleSet {
  rules = List.filled_by(count, at => Rule { name: "{at}", then: :negated(:equals("id", at)) })
  RuleSet { title: "{count} necessary rules", fields: [id], rules }
}
