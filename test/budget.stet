// Checks that the budget limits the time of an audit or a comparison, and not only its count of
// steps.

import ruleaudit { Budget, Condition, Field, Rule, Version, audit, compare }
import /tests/support/rule_sets { Overbooking, none_of }
import /tests/support/timing { measure }

// A step on a large rule set takes two or three times as long as on a small one. The rest is room
// for a busy machine.
const max_slowdown = 8

data RuleSet { title: Text, fields: List<Field>, rules: List<Rule> }

// Each set is large in its own way. The budgets run out early and then later in each.
fn main() {
  sets = [
    blocklist(80_000),
    repeats(40_000),
    clashing(40_000),
    allowlist(40_000),
    crossing_lists(15),
    allowed_numbers(20_000),
    one_of_many(40_000),
  ]
  for set in sets {
    for total in [2_000_000, 20_000_000] {
      expect_in_time(set, total)
      expect_compared_in_time(set, total)
    }
  }

  expect_in_time(shortcuts(2000), total: 200_000_000)
  expect_in_time(dragging(10_000, is_ladder: false), total: 100_000_000)
  expect_in_time(dragging(1000, is_ladder: true), total: 100_000_000)
  expect_compared_in_time(beside_long_list(blocklist(1000)), total: 20_000_000)
}

// An audit should take about as long as reading its rules and then searching for `total` steps.
// Both are timed here, so that the machine's speed doesn't matter.
fn expect_in_time(set: RuleSet, total: Size) {
  expected = time_of(set, total: 0) + time_of(endless(), total)
  expect_about(expected, taken: time_of(set, total))
}

fn time_of(set: RuleSet, total: Size) -> Duration {
  budget = Budget { total, per_question: total }
  measure("{set.title}, {total} steps", () => audit(set.fields, set.rules, budget)).1
}

fn expect_about(expected: Duration, taken: Duration) {
  Console.print("  against {expected}")
  if taken > expected * max_slowdown { panic("the budget limits the time") }
}

// So should a comparison, which reads each of two versions twice. The new one has every other rule
// under another name, so that there's a question about each.
fn expect_compared_in_time(set: RuleSet, total: Size) {
  before = Version { fields: set.fields, rules: set.rules }
  rules =
    List.filled_by(set.rules.size / 2, at => Rule { ..set.rules[2 * at + 1], name: "new {at}" })
  after = Version { fields: set.fields, rules }

  expected = time_of(set, total: 0) * 4 + time_of(endless(), total)
  budget = Budget { total, per_question: total }
  title = "{set.title}, compared in {total} steps"
  expect_about(expected, taken: measure(title, () => compare(before, after, budget)).1)
}

// Its first question uses up any budget: can 15 guests each have one of 14 seats?
fn endless() -> RuleSet {
  seating = Overbooking.new(seats: 14)
  rules = [Rule { name: "apart", then: none_of(seating.ties) }]
  RuleSet { title: "endless", fields: seating.guests, rules }
}

const id = Field { name: "id", domain: :range(0, 1_000_000) }

fn blocklist(count: Size) -> RuleSet {
  rules = List.filled_by(count, at => Rule { name: "{at}", then: :negated(:equals("id", at)) })
  RuleSet { title: "{count} necessary rules", fields: [id], rules }
}

fn repeats(count: Size) -> RuleSet {
  rules = List.filled_by(count, at => Rule { name: "{at}", then: :at_most("id", at) })
  RuleSet { title: "{count} removable rules", fields: [id], rules }
}

fn clashing(count: Size) -> RuleSet {
  rules = List.filled_by(count, at => Rule { name: "{at}", then: :equals("id", at) })
  RuleSet { title: "{count} clashing rules", fields: [id], rules }
}

fn allowlist(count: Size) -> RuleSet {
  fields = [Field { name: "code", domain: :categories(List.filled_by(count, at => "{at}")) }]
  then = Condition.one_of("code", List.filled_by(count / 2, at => "{2 * at}"))
  RuleSet { title: "{count} categories", fields, rules: [Rule { name: "even", then }] }
}

fn beside_long_list(set: RuleSet) -> RuleSet {
  RuleSet {
    ..set,
    title: "{set.title} and a long list",
    fields: set.fields + allowlist(40_000).fields,
  }
}

// Each rule names the codes that have one bit set, so no two codes are in the same lists.
fn crossing_lists(count: Size) -> RuleSet {
  codes = List.filled_by(1 << count, code => code)
  var fields: List<Field> = [
    Field { name: "code", domain: :categories(codes.map(code => "{code}")) },
  ]
  fields.append(List.filled_by(count, bit => Field { name: "{bit}", domain: :range(0, 1) }))
  rules = List.filled_by(count, bit => Rule {
    name: "{bit}",
    when: :one_of("code", codes.filter(code => (code >> bit) & 1 == 1).map(code => "{code}")),
    then: :equals("{bit}", 1),
  })

  RuleSet { title: "{count} crossing lists", fields, rules }
}

fn allowed_numbers(count: Size) -> RuleSet {
  then = Condition.any_of(List.filled_by(count, at => :equals("id", 2 * at)))
  RuleSet { title: "{count} stretches", fields: [id], rules: [Rule { name: "even", then }] }
}

fn one_of_many(count: Size) -> RuleSet {
  fields = List.filled_by(count, at => Field { name: "{at}", domain: :range(0, 1) })
  then = Condition.any_of(fields.map(field => :equals(field.name, 1)))
  RuleSet { title: "{count} fields", fields, rules: [Rule { name: "any", then }] }
}

// With id 0, every flag is off. Any other id needs them all on, or in a ladder, where each flag
// needs the one before it, just the first two. So each blocked id's record is a lot to shorten.
fn dragging(count: Size, is_ladder: Bool) -> RuleSet {
  flags = List.filled_by(count, at => Field { name: "{at}", domain: :range(0, 1) })
  are_on = flags.map(flag => Condition.equals(flag.name, 1))
  needed: List<Condition> = if is_ladder { [are_on[0], :any_of(are_on[1..])] } else { are_on }
  var rules: List<Rule> = [
    Rule { name: "off", when: :equals("id", 0), then: :negated(:any_of(are_on)) },
    Rule { name: "on", when: :above("id", 0), then: :all_of(needed) },
  ]
  if is_ladder {
    for at in 2..count {
      rules.push(Rule { name: "rung {at}", when: are_on[at], then: are_on[at - 1] })
    }
  }

  for at in 1..=100 {
    rules.push(Rule { name: "{at}", then: :negated(:equals("id", at)) })
  }

  // This is asked about first, which leaves the search with every flag on.
  rules.push(Rule { name: "all on", when: :all_of(are_on), then: :at_most("id", 5000) })
  RuleSet { title: "{count} fields dragged along", fields: flags + [id], rules }
}

// Each shortcut follows from a whole chain of weak links, and each of those from a strong one. So
// there are many long causes, which at first name only rules that turn out to be removable.
fn shortcuts(count: Size) -> RuleSet {
  fields = List.filled_by(count + 1, at => Field { name: "{at}", domain: :range(0, 3) })
  rules = List.filled_by(count, at => Rule {
    name: "shortcut {at}",
    when: :all_of([:at_least("0", 2), :equals("id", at)]),
    then: :at_least("{count}", 2),
  })

  RuleSet {
    title: "{count} long causes",
    fields: fields + [id],
    rules: chain("strong", count, from: 1, to: 3) + chain("weak", count, from: 2, to: 2) + rules,
  }
}

// If one field is at least `from`, the next is at least `to`.
fn chain(name: Str, count: Size, from: Int, to: Int) -> List<Rule> {
  List.filled_by(count, at => Rule {
    name: "{name} {at}",
    when: :at_least("{at}", from),
    then: :at_least("{at + 1}", to),
  })
}
