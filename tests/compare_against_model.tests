// Checks whole comparisons against the model: nothing in one is false, and nothing true is missing.

import random
import ruleaudit {
  Budget, Cause, Check, Comparison, Covered, Differences, Exclusion, OpenQuestion, Outcome, Record,
  Rejection, Rule, Side, Value, Values, Version, audit, compare, describe_comparison,
}
import ./model { Sample, is_inside }
import ./support/causes { CauseCheck }
import ./support/samples { coded_sample, random_sample, variant_of, wide_sample }
import ./support/text { ShutOut, expect_lines_for, lines_under }

test "with an ample budget, every question is answered" {
  expect_right(pair_from(random_sample, u64(each(0..600))), Budget {})
}

test "with a tight budget, what isn't answered is undecided" (
  seed: u64,
  total: u16,
  per_question: u8,
) {
  pair = pair_from(random_sample, seed)
  expect_right(pair, Budget { total: total % 4000 })
  expect_right(pair, Budget { per_question })
}

test "wide ranges and grouped codes get the same care" {
  seed = each(0..150)
  for pair in [pair_from(wide_sample, u64(seed)), pair_from(coded_sample, u64(seed))] {
    expect_right(pair, Budget {})
    expect_right(pair, Budget { total: Size(40 * seed) })
  }
}

// `records` has all that the model tries, whichever domains they're in.
data Pair { before: Sample, after: Sample, records: List<Record> }

fn pair_from(draw: fn(u64) -> Sample, seed: u64) -> Pair {
  var rng = random.new(~seed), source = draw(seed)
  (before, after) = (variant_of(source, edit rng), variant_of(source, edit rng))

  // This has the model try the numbers around each domain's ends too.
  for field in before.fields + after.fields {
    if field.domain is :range(low, high) {
      source.rules.push(Rule { name: "", then: :between(field.name, low, high) })
    }
  }

  Pair { before, after, records: source.records() }
}

fn Pair.compare(self, budget: Budget) -> Comparison {
  compare(
    Version { fields: @before.fields, rules: @before.rules },
    Version { fields: @after.fields, rules: @after.rules },
    budget,
  )
}

fn failed_checks(sample: Sample, record: Record) -> List<Check> {
  outside = sample.fields.filter(field => not is_inside(field, record[field.name]))
  outside.map(field => Check.domain(field.name))
    + sample.rejecting(sample.names(), record).map(name => Check.rule(name))
}

// Returns the records that are inside a version's domains and pass the named rules.
fn passing(records: [Record], sample: Sample, names: [Text]) -> List<Record> {
  records.filter(
    record => sample.fields.all(field => is_inside(field, record[field.name]))
      and sample.rejecting(names, record).is_empty()
  )
}

fn accepted(records: [Record], sample: Sample) -> List<Record> {
  passing(records, sample, sample.names())
}

fn expect_right(pair: Pair, budget: Budget) {
  is_ample = budget == Budget {}
  match pair.compare(budget) {
    :undecided => expect not is_ample
    :contradictory(side, contradiction) => {
      expect (side == :new) == accepted(pair.records, pair.after).is_empty()
      sample = if side == :new { pair.after } else { pair.before }
      expect accepted(pair.records, sample).is_empty()
      if is_ample {
        expect audit(sample.fields, sample.rules) == :contradictory(contradiction)
      }
    }
    :compared(found) => expect_right_differences(pair, found, is_ample)
  }
}

// What the version `to`, which is on `side`, makes of the records that `from` accepts.
data Direction {
  from: Sample,
  to: Sample,
  side: Side,
  records: List<Record>,
  undecided: List<OpenQuestion>,
  is_ample: Bool,
}

fn expect_right_differences(pair: Pair, found: Differences, is_ample: Bool) {
  expect found.undecided.is_empty() or not is_ample
  forward = Direction {
    from: pair.before,
    to: pair.after,
    side: :new,
    records: pair.records,
    undecided: found.undecided,
    is_ample,
  }

  backward = Direction { ..forward, from: pair.after, to: pair.before, side: :old }

  forward.expect_right_checks(found.newly_rejected, found.covered_new_rules)
  backward.expect_right_checks(found.newly_accepted, found.covered_old_rules)
  forward.expect_right_values(found.lost)
  backward.expect_right_values(found.gained)

  text = describe_comparison(:compared(found))
  forward.expect_each_cause_once(found.lost, "now", lines_under("Lost values", text))
  backward.expect_each_cause_once(found.gained, "was", lines_under("Gained values", text))

  // A value that changes sides shows that a record does, whatever the open questions' answers are.
  expect found.lost.is_empty() or not found.newly_rejected.is_empty()
  expect found.gained.is_empty() or not found.newly_accepted.is_empty()

  var outcomes = Set<Outcome>()
  for is_stricter in forward.possibilities(found.newly_rejected) {
    for is_looser in backward.possibilities(found.newly_accepted) {
      outcomes.add(outcome_of(is_stricter, is_looser))
    }
  }

  expect found.outcome == if outcomes.keys() is [only] { only } else { :undecided }
  expect text.lines().count(line => line.starts_with("  "))
    == (found.newly_rejected + found.newly_accepted).size
      + (found.covered_new_rules + found.covered_old_rules).size
      + (found.lost + found.gained).size
      + found.undecided.size
}

table outcome_of(is_stricter: Bool, is_looser: Bool) -> Outcome {
  false | false => :same
  true  | false => :stricter
  false | true  => :looser
  true  | true  => :mixed
}

// Whether any record is rejected, if the open questions all turn out one way, and then the other.
fn Direction.possibilities(self, rejections: [Rejection]) -> List<Bool> {
  is_open = @undecided.any(question => question is :rejects(side, _) and side == @side)
  [not rejections.is_empty(), not rejections.is_empty() or is_open]
}

fn Direction.expect_right_checks(self, rejections: [Rejection], covered: [Covered]) {
  valid = accepted(@records, @from)
  expect not valid.is_empty()
  failed = Set.of(valid.flat_map(record => failed_checks(@to, record)))
  checks = @to.fields.map(field => Check.domain(field.name))
    + @to.rules.filter(rule => not @from.rules.has(rule)).map(rule => Check.rule(rule.name))

  open = @undecided.filter_map(question => {
    if question is :rejects(side, check) and side == @side { some(check) } else { none }
  })

  expect open == checks.filter(check => open.has(check))

  decided = checks.filter(check => not open.has(check))
  expect rejections.map(each => each.check) == decided.filter(check => failed.has(check))
  for each in rejections {
    expect each.record.keys() == @from.fields.map(field => field.name)
    expect failed_checks(@from, each.record).is_empty()
    expect failed_checks(@to, each.record).has(each.check)
  }

  expect covered.map(each => Check.rule(each.rule))
    == decided.filter(check => check is :rule(_) and not failed.has(check))
  causes = @causes_in(@from)
  for each in covered {
    causes.expect_right(each.cause, record => @to.rejecting([each.rule], record).size > 0)
  }
}

fn Direction.expect_right_values(self, exclusions: [Exclusion]) {
  reported = exclusions.map(each => (each.field, each.values))
  open = @undecided.filter_map(question => {
    if question is :excludes(side, field, values) and side == @side {
      some((field, values))
    } else {
      none
    }
  })

  expect_in_order_and_apart(@from, reported)
  expect_in_order_and_apart(@from, open)
  expect open.all(((_, values)) => values is :categories([_]) | :numbers(_, _))

  (allowed, still_allowed) =
    (values_in(accepted(@records, @from)), values_in(accepted(@records, @to)))
  for (field, value) in values_in(@records) {
    times_reported = reported.count(each => each.0 == field and includes(each.1, value))
    times_open = open.count(each => each.0 == field and includes(each.1, value))
    is_excluded = allowed.has((field, value)) and not still_allowed.has((field, value))
    expect if is_excluded { times_reported + times_open == 1 } else { times_reported == 0 }
  }

  causes = @causes_in(@to)
  for each in exclusions {
    causes.expect_right(each.cause, record => includes(each.values, record[each.field]))

    :categories(names) = each.values else continue
    for name in names {
      causes.expect_right(each.cause, record => record[each.field] == :category(name))
    }
  }
}

// However many categories share a cause, a field has one copy of it, for a program and in the text.
fn Direction.expect_each_cause_once(self, exclusions: [Exclusion], tense: Str, lines: [Str]) {
  var causes = List<(Text, Cause)>(), found = List<ShutOut>()
  for each in exclusions {
    :categories(names) = each.values else continue
    expect not causes.has((each.field, each.cause))
    causes.push((each.field, each.cause))
    found.append(names.map(category => ShutOut { field: each.field, category, cause: each.cause }))
  }

  expect_lines_for(@from.fields, found, "{tense} unreachable ", lines)
}

fn values_in(records: [Record]) -> Set<(Text, Value)> {
  Set.of(records.flat_map(record => record.map((field, value) => (field, value))))
}

fn includes(values: Values, value: Value) -> Bool {
  match values {
    :categories(names) => value is :category(name) and names.has(name)
    :numbers(low, high) => value is :number(n) and low <= n <= high
  }
}

fn expect_in_order_and_apart(sample: Sample, listed: [(Text, Values)]) {
  expect listed == sample.fields.flat_map(field => listed.filter(each => each.0 == field.name))
  for field in sample.fields {
    own = listed.filter(each => each.0 == field.name).map(each => each.1)
    if field.domain is :categories(names) {
      groups = own.map(values => {
        :categories(group) = values else panic("this field has categories")
        group
      })

      for some_names in groups + [groups.map(group => group[0])] {
        expect some_names == names.filter(name => some_names.has(name))
      }

      continue
    }

    for at, values in own {
      :numbers(low, high) = values else panic("a range has numbers")
      expect sample.has_numbers(field.name, low, high)
      expect at == 0 or (own[at - 1] is :numbers(_, end) and end + 1 < low)
    }
  }
}

// A cause may name any of its version's rules.
fn Direction.causes_in(self, sample: Sample) -> CauseCheck {
  records = passing(@records, sample, [])
  CauseCheck { sample, records, allowed: sample.names(), is_ample: @is_ample }
}

// This also shows that the pairs are varied enough for the tests above to mean something.
test "the budget can run out at every kind of question" {
  var seen = Set<Text>()
  for seed in 0..100 {
    pair = pair_from(random_sample, u64(seed))
    for total in 0..3000 by 75 {
      expect_right(pair, Budget { total })
      seen.add(describe_comparison(pair.compare(Budget { total })))
    }
  }

  phrases = [
    "the same records",
    "is stricter.",
    "is looser.",
    "in some ways",
    "how the versions compare",
    "valid in the new",
    "valid in the old",
    "whether each version",
    "Lost values",
    "Gained values",
    "New rules",
    "Old rules",
    "whether new",
    "whether the old domain",
    "is lost",
    "is gained",
    "fewer may be enough",
  ]

  expect phrases.filter(phrase => not seen.any(text => text.contains(phrase))) == []
}
