// Checks that rules about tens of thousands of codes are fully decided, each set within 10 seconds.

import random
import ruleaudit { Condition, Field, Rule, Unreachable, Version, describe_comparison }
import /tests/support/large_sets { compared_in_time, decided_in_time }
import /tests/support/results { because_of }

fn main() {
  for is_shuffled in [false, true] {
    every_other(listing(42_000, is_shuffled))
    states(listing(42_000, is_shuffled))
    scattered(listing(70_000, is_shuffled))
  }
}

fn listing(count: Size, is_shuffled: Bool) -> List<Text> {
  var codes: List<Text> = List.filled_by(count, at => "z{at}"), rng = random.new(1)
  if is_shuffled { rng.shuffle(edit codes) }
  codes
}

fn lost_to(rules: [Text], categories: [Text]) -> List<Unreachable> {
  [Unreachable { field: "code", categories, cause: because_of(rules) }]
}

fn every_other(codes: [Text]) {
  served = Set.of(List.filled_by(codes.size / 2, at => "z{2 * at}"))
  findings = decided_in_time(
    "every other code",
    [Field { name: "code", domain: :categories(codes) }],
    [Rule { name: "served", then: :one_of("code", served.keys()) }],
  )

  expected = lost_to(["served"], codes.filter(code => not served.has(code)))
  if findings.unreachable != expected { panic("the others are unreachable, in order") }
}

fn states(codes: [Text]) {
  fields = [
    Field { name: "code", domain: :categories(codes) },
    Field { name: "state", domain: :categories(List.filled_by(50, state => "s{state}")) },
  ]

  rules = List.filled_by(50, state => Rule {
    name: "s{state}",
    when: :one_of("state", ["s{state}"]),
    then: :one_of("code", List.filled_by(840, at => "z{840 * state + at}")),
  })

  findings = decided_in_time("50 states", fields, rules)
  if not findings.unreachable.is_empty() { panic("every code has a state") }
  moved_code(Version { fields, rules })
}

fn moved_code(before: Version) {
  var after = copy before
  if edit after.rules[3].then is :one_of(_, codes) { codes.retain(code => code != "z3000") }
  if edit after.rules[40].then is :one_of(_, codes) { codes.push("z3000") }

  found = compared_in_time("one code moved", before, after)
  expected = [
    `The new version is stricter in some ways and looser in others.`,
    "",
    `Newly rejected`,
    `  "s3" now rejects {code: z3000, state: s3}`,
    "",
    `Newly accepted`,
    `  "s40" used to reject {code: z3000, state: s40}`,
    "",
    `New rules that the old version covers`,
    `  "s40", because of "s40"`,
    "",
    `Old rules that the new version covers`,
    `  "s3", because of "s3"`,
  ]

  if describe_comparison(:compared(found)).lines() != expected {
    panic("just that code changes sides")
  }
}

// The codes that are both for children and for adults are unreachable.
fn scattered(codes: [Text]) {
  fields = [
    Field { name: "code", domain: :categories(codes) },
    Field { name: "age", domain: :range(0, 120) },
    Field { name: "nights", domain: :range(0, 365) },
    Field { name: "cost", domain: :range(0, 100_000) },
  ]

  limits: List<(Str, Size, Condition)> = [
    ("children", 3000, :below("age", 18)),
    ("adults", 10_000, :at_least("age", 18)),
    ("overnight", 5000, :above("nights", 0)),
    ("brief", 500, :below("nights", 4)),
    ("charged", 8000, :above("cost", 0)),
    ("capped", 50, :at_most("cost", 900)),
  ]

  var rng = random.new(2), deck = copy codes, lists = List<Set<Text>>(), rules = List<Rule>()
  for (name, count, then) in limits {
    rng.shuffle(edit deck)
    lists.push(Set.of(deck[..count]))
    rules.push(Rule { name, when: :one_of("code", deck[..count]), then })
  }

  findings = decided_in_time("six scattered lists", fields, rules)
  torn = codes.filter(code => lists[0].has(code) and lists[1].has(code))
  if findings.unreachable != lost_to(["children", "adults"], torn) {
    panic("the codes that suit no age are unreachable, in order")
  }
}
