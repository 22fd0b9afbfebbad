// Checks whole reports on seating plans, which are hard for the search and easy for a model that
// seats one guest after another. To see that six guests fill six seats between them, the search has
// to restart within a question. With seven, it learns so much that it forgets between questions.

import random
import ruleaudit {
  Budget, Condition, Field, Findings, Question, Record, Rule, Version, audit, compare,
}
import ./model { Sample, holds, without }

const guest_count = 9

// No two guests share a seat. A crowd of them accept only as many seats as they need, less
// `shortfall`, which shuts the others out of those seats.
fn seating_plan(seed: u64, crowd_size: Size, shortfall: Size) -> Sample {
  var rng = random.new(seed), seats: List<Text> = List.filled_by(guest_count, at => "seat {at}")
  fields =
    List.filled_by(guest_count, at => Field { name: "guest {at}", domain: :categories(seats) })
  rng.shuffle(edit seats)

  var rules = List<Rule>()
  for at, guest in fields {
    if at < crowd_size {
      rules.push(Rule {
        name: "{guest.name} is in the crowd",
        then: :one_of(guest.name, seats[..crowd_size - shortfall]),
      })
    } else if rng.below(3) > 0 {
      // This may leave one seat, though never the one that seats everybody.
      disliked = seats[crowd_size..].filter(seat => seat != seats[at] and rng.below(3) > 0)
      rules.push(Rule {
        name: "{guest.name} is fussy",
        then: :negated(:one_of(guest.name, disliked)),
      })
    }

    for seat in seats {
      taken = Condition.any_of(fields[..at].map(other => :one_of(other.name, [seat])))
      rules.push(Rule {
        name: "{guest.name} is alone in {seat}",
        when: :one_of(guest.name, [seat]),
        then: :negated(taken),
      })
    }
  }

  rng.shuffle(edit rules)
  Sample { fields, rules }
}

// Each rule's name begins with the last guest that it mentions, so it's tried once that one is
// seated.
fn valid_seatings(plan: Sample) -> List<Record> {
  var seatings: List<Record> = [Map()]
  for guest in plan.fields {
    rules = plan.rules.filter(rule => rule.name.starts_with("{guest.name} "))
    :categories(seats) = guest.domain else panic("seats are categories")
    seatings = seatings.flat_map(seating => seats.filter_map(seat => {
      var longer = copy seating
      longer[guest.name] = :category(seat)
      is_valid = rules.all(rule => not holds(rule.when, longer) or holds(rule.then, longer))
      if is_valid { some(longer) } else { none }
    }))
  }

  seatings
}

test "a hard rule set's findings are the model's, or else undecided" {
  set_time_limit(120s)
  seed = each(0..6)
  plan = seating_plan(u64(seed), crowd_size: if seed == 0 { 7 } else { 6 }, shortfall: 0)
  valid = valid_seatings(plan)
  expected = dead_ends_in(plan, valid)

  :consistent(findings) = audit(plan.fields, plan.rules) else panic("everybody can be seated")
  expect findings.undecided.is_empty() and valid.has(findings.example)
  expect Set.of(answered(findings)) == expected and answered(findings).size == expected.size

  // These stop the hard questions partway. The smallest may not even find a seating.
  var partial_count = 0
  for per_question in [20_000, 60_000, 180_000] {
    report = audit(plan.fields, plan.rules, Budget { per_question })
    if report is :undecided { continue }
    :consistent(partial) = report else panic("everybody can be seated")
    expect expected.has_all(Set.of(answered(partial)))
    expect Set.of(answered(partial) + partial.undecided).has_all(expected)
    if not partial.undecided.is_empty() { partial_count += 1 }
  }

  expect partial_count > 0
}

// Returns the questions whose answer is a finding.
fn dead_ends_in(plan: Sample, valid: [Record]) -> Set<Question> {
  var found = Set<Question>()
  for rule in plan.rules {
    if not valid.any(seating => holds(rule.when, seating)) { found.add(:can_apply(rule.name)) }
  }

  for guest in plan.fields {
    :categories(seats) = guest.domain else panic("seats are categories")
    used = Set.of(valid.map(seating => seating[guest.name]))
    if used.size == 1 { found.add(:is_forced(guest.name)) }
    for seat in seats {
      if not used.has(:category(seat)) { found.add(:is_reachable(guest.name, seat)) }
    }
  }

  found
}

fn answered(findings: Findings) -> List<Question> {
  findings.dead_conditions.map(dead => Question.can_apply(dead.rule))
    + findings.unreachable.flat_map(
      lost => lost.categories.map(seat => Question.is_reachable(lost.field, seat))
    )
    + findings.forced.map(forced => Question.is_forced(forced.field))
}

test "a hard clash is found, and cut down to the rules that it needs" {
  set_time_limit(120s)
  plan = seating_plan(u64(each(0..5)), crowd_size: 6, shortfall: 1)
  :contradictory(contradiction) = audit(plan.fields, plan.rules) else panic("a seat is missing")
  [clash] = contradiction.clashes else panic("there's one crowd")
  expect clash.is_minimal
  for at, record in clash.near_misses {
    expect plan.rejecting(clash.rules, record) == [clash.rules[at]]
  }

  expect valid_seatings(Sample {
    ..plan,
    rules: plan.rules.filter(rule => clash.rules.has(rule.name)),
  }).is_empty()

  expect contradiction.rest is :consistent(example)
    and plan.rejecting(without(plan.names(), clash.rules), example).is_empty()
}

test "a comparison of two plans agrees with their seatings" {
  set_time_limit(120s)
  seed = u64(each(0..3))
  (one, other) = (seating_plan(seed, 6, shortfall: 0), seating_plan(seed, 7, shortfall: 0))
  :compared(found) = compare(
    Version { fields: one.fields, rules: one.rules },
    Version { fields: other.fields, rules: other.rules },
  ) else panic("each plan has a seating")

  before = Set.of(valid_seatings(one).map(seating => seating.values()))
  after = Set.of(valid_seatings(other).map(seating => seating.values()))
  expect found.undecided.is_empty()
  expect found.newly_rejected.is_empty() == before.difference(after).is_empty()
  expect found.newly_accepted.is_empty() == after.difference(before).is_empty()
}
