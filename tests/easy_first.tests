// Hard questions don't take the budget from easy ones. A random rule set gets the same answers
// beside a hard corner as by itself, whichever is listed first.

import random
import ruleaudit { Budget, Condition, Differences, Field, Findings, Rule, Version, audit, compare }
import ./model { Sample }
import ./support/rule_sets { Overbooking, none_of }
import ./support/samples { random_sample, variant_of }

// Nine guests can't each have one of eight seats, but no budget here is enough to see that. So a
// question is hard if it's whether a guest can do something only when they all do.
fn hard_corner(kind: Int) -> Sample {
  Overbooking { guests, ties } = Overbooking.new(seats: 8, prefix: "hard guest ")
  apart = none_of(ties)
  flags = List.filled_by(6, at => Field { name: "hard {at}", domain: :categories(["no", "yes"]) })
  rules = flags.flat_map(flag => {
    is_on = Condition.one_of(flag.name, ["yes"])
    made: List<Rule> = match kind {
      // It's hard to tell whether the rule is necessary.
      0 => [Rule { name: flag.name, when: apart, then: is_on }]
      // It's hard to tell whether the flag can be on.
      1 => [Rule { name: flag.name, when: is_on, then: apart }]
      // It plainly can't, and it's hard to tell whether that takes both rules.
      else => [
        Rule { name: flag.name, when: is_on, then: apart },
        Rule { name: "{flag.name} tied", when: is_on, then: ties[0].happens() },
      ]
    }

    made
  })

  Sample { fields: guests + flags, rules }
}

fn Sample.beside(self, corner: Sample, is_corner_first: Bool) -> Version {
  (first, second) = if is_corner_first { (corner, self) } else { (self, corner) }
  Version { fields: first.fields + second.fields, rules: first.rules + second.rules }
}

fn Sample.alone(self) -> Version { Version { fields: @fields, rules: @rules } }

// One hard question could use up all of the first, and a few the second.
const budgets = [Budget { total: 2_000_000 }, Budget { total: 2_000_000, per_question: 500_000 }]

fn is_easy(line: Str) -> Bool { not line.contains("hard") }

// What's said of each thing outside the corner. A cause may name other rules from one run to the
// next.
fn easy_findings(findings: Findings) -> Set<Text> {
  verdicts = findings.verdicts.map((rule, verdict) => match verdict {
    :necessary(_) => "{rule} is necessary"
    :stand_in(_) => "{rule} is a stand-in"
    :removable(cause) => "{rule} is removable, {cause.is_minimal}"
    :undecided => "{rule} is undecided"
  })

  lines = verdicts
    + findings.dead_conditions.map(dead => "{dead.rule} is dead, {dead.cause.is_minimal}")
    + findings.unreachable.flat_map(
      lost => lost.categories.map(name => "{lost.field} isn't {name}, {lost.cause.is_minimal}")
    )
    + findings.unreachable_numbers.map(
      lost => "{lost.field} isn't {lost.low} to {lost.high}, {lost.cause.is_minimal}"
    )
    + findings.forced.map(forced => "{forced.field} is {forced.value}, {forced.cause.is_minimal}")
    + findings.undecided.map(question => "{question}")
  Set.of(lines.filter(line => is_easy(line)))
}

test "an audit finds the same beside a hard corner" {
  set_time_limit(120s)
  seed = each(0..36)
  sample = random_sample(u64(seed))
  :consistent(alone) = audit(sample.fields, sample.rules) else return

  both = sample.beside(hard_corner(seed % 3), is_corner_first: seed / 3 % 2 == 0)
  :consistent(findings) =
    audit(both.fields, both.rules, budgets[seed / 6 % 2]) else panic("some record is valid")
  expect easy_findings(findings) == easy_findings(alone)
  expect not findings.undecided.is_empty()
    or findings.unreachable.any(lost => not lost.cause.is_minimal)
}

fn easy_differences(found: Differences) -> Set<Text> {
  var lines = found.newly_rejected.map(each => "{each.check} now rejects")
    + found.newly_accepted.map(each => "{each.check} used to reject")
    + found.covered_new_rules.map(each => "new {each.rule} is covered, {each.cause.is_minimal}")
    + found.covered_old_rules.map(each => "old {each.rule} is covered, {each.cause.is_minimal}")
    + found.undecided.map(question => "{question}")
  for (verb, exclusions) in [("loses", found.lost), ("gains", found.gained)] {
    for each in exclusions {
      start = "{each.field} {verb}, {each.cause.is_minimal}:"
      match each.values {
        :categories(names) => lines.append(names.map(name => "{start} {name}"))
        :numbers(low, high) => lines.push("{start} {low} to {high}")
      }
    }
  }

  Set.of(lines.filter(line => is_easy(line)))
}

test "so does a comparison" {
  set_time_limit(120s)
  seed = each(0..36)
  var rng = random.new(u64(seed))
  sample = random_sample(u64(seed))
  (before, after) = (variant_of(sample, edit rng), variant_of(sample, edit rng))
  :compared(alone) = compare(before.alone(), after.alone()) else return

  corner = hard_corner(seed % 3)
  is_corner_first = seed / 3 % 2 == 0
  :compared(found) = compare(
    before.beside(Sample { ..corner, rules: [] }, is_corner_first),
    after.beside(corner, is_corner_first),
    budgets[seed / 6 % 2],
  ) else panic("each version has a valid record")
  expect easy_differences(found) == easy_differences(alone)
}
