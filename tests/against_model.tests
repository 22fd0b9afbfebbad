// Checks whole reports against the model: nothing in one is false, and nothing true is missing.

import random
import ruleaudit {
  Budget, Condition, Contradiction, Findings, Question, Report, Value, audit, describe,
}
import ./model { Sample, fields_in, holds, without }
import ./support/causes { CauseCheck }
import ./support/samples { coded_sample, linked_sample, random_sample, wide_sample }
import ./support/text { ShutOut, expect_lines_for, lines_under, written }

test "with an ample budget, every question is answered" {
  sample = random_sample(u64(each(0..400)))
  expect_right_report(sample, Budget {}, is_ample: true)
}

test "with a tight budget, what isn't answered is undecided" (
  seed: u64,
  total: u16,
  per_question: u8,
) {
  sample = random_sample(seed)
  expect_right_report(sample, Budget { total }, is_ample: false)
  expect_right_report(sample, Budget { per_question }, is_ample: false)
}

test "wide ranges get the same care as narrow ones" {
  seed = each(0..200)
  sample = wide_sample(u64(seed))
  expect_right_report(sample, Budget {}, is_ample: true)
  expect_right_report(sample, Budget { total: Size(20 * seed) }, is_ample: false)
}

test "codes that are asked about together each get the right answer" {
  seed = each(0..100)
  sample = coded_sample(u64(seed))
  expect_right_report(sample, Budget {}, is_ample: true)
  expect_right_report(sample, Budget { total: Size(150 * seed) }, is_ample: false)
}

test "a line shows just the fields that matter, where one field's value drags others along" {
  seed = each(0..300)
  sample = linked_sample(u64(seed))
  for budget in [Budget {}, Budget { total: Size(30 * seed) }] {
    match audit(sample.fields, sample.rules, budget) {
      :consistent(findings) => expect_short_records(sample, findings)
      :contradictory(_) => panic("one record is spared")
      :undecided => expect budget != Budget {}
    }
  }
}

test "the order of categories doesn't change what's unreachable or removable" (seed: u64) {
  sample = coded_sample(seed)
  var rng = random.new(seed), shuffled = copy sample.fields
  for edit field in shuffled {
    if edit field.domain is :categories(categories) { rng.shuffle(edit categories) }
  }

  :consistent(one) = audit(sample.fields, sample.rules) else return
  :consistent(other) = audit(shuffled, sample.rules) else panic("the same records are valid")
  expect one.kept(sample.rules) == other.kept(sample.rules)
  expect Set.of(reported_categories(one)) == Set.of(reported_categories(other))
}

test "a description has a line for each verdict, finding and undecided question" {
  seed = each(0..200)
  sample = random_sample(u64(seed))
  report = audit(sample.fields, sample.rules, Budget { total: Size(30 * seed) })
  :consistent(findings) = report else return

  lines = describe(report).lines()
  answered = findings.verdicts.count((_, verdict) => verdict is not :undecided)
    + findings.dead_conditions.size
    + findings.unreachable.size
    + findings.unreachable_numbers.size
    + findings.forced.size
  expect lines.count(line => line.starts_with("  ")) == answered + findings.undecided.size
  expect lines.count(line => line.starts_with("  whether ")) == findings.undecided.size
  expect lines.has("Undecided") == (findings.undecided.size > 0)
}

fn expect_right_report(sample: Sample, budget: Budget, is_ample: Bool) {
  match audit(sample.fields, sample.rules, budget) {
    :consistent(findings) => expect_right_findings(sample, findings, is_ample)
    :contradictory(contradiction) => expect_right_contradiction(sample, contradiction, is_ample)
    :undecided => expect not is_ample
  }
}

fn expect_right_contradiction(sample: Sample, contradiction: Contradiction, is_ample: Bool) {
  expect not contradiction.clashes.is_empty()

  var left = sample.names()
  for clash in contradiction.clashes {
    expect clash.rules == left.filter(name => clash.rules.has(name))
    expect sample.passing(clash.rules).is_empty()
    expect clash.is_minimal or not is_ample
    expect clash.is_minimal == (clash.near_misses.size == clash.rules.size)
    for at, record in clash.near_misses {
      expect sample.records().has(record)
      expect sample.rejecting(clash.rules, record) == [clash.rules[at]]
    }

    left = without(left, clash.rules)
  }

  match contradiction.rest {
    :consistent(example) => expect sample.passing(left).has(example)
    :undecided => expect not is_ample
  }
}

fn expect_right_findings(sample: Sample, findings: Findings, is_ample: Bool) {
  expect sample.passing(sample.names()).has(findings.example)
  expect findings.undecided.is_empty() or not is_ample

  // A cause names only rules that are kept.
  kept = findings.kept(sample.rules).map(rule => rule.name)
  causes = CauseCheck { sample, records: sample.records(), allowed: kept, is_ample }
  expect_right_verdicts(sample, findings, causes)
  expect_right_dead_ends(sample, findings, causes)
  expect_categories_in_order(sample, findings)
  expect_each_cause_once(sample, findings)
  expect_right_stretches(sample, findings, causes)
  expect_nothing_missing(sample, findings)
  expect_no_number_missing(sample, findings)
  expect_only_open_questions(sample, findings)
  expect_earlier_rules_stay(sample, findings)
  expect_short_records(sample, findings)
}

// A line has the fields that its rule mentions, and those where the valid record's value won't do.
// Everywhere else, the report's record is the valid one. With up to three fields of its own, it
// only has others if no values for those alone will do.
fn expect_short_records(sample: Sample, findings: Findings) {
  text = describe(:consistent(findings))
  lines = text.lines()
  kept = findings.kept(sample.rules).map(rule => rule.name)
  for rule in sample.rules {
    (record, verb, counted) = match findings.verdicts[rule.name] {
      :necessary(record) => (record, "alone rejects", sample.names())
      :stand_in(record) => (record, "then alone rejects", kept)
      :removable(_) | :undecided => continue
    }

    expect record.keys() == sample.fields.map(field => field.name)
    var entries = List<Text>()
    for field, value in record {
      var reset = copy record
      reset[field] = findings.example[field]
      if fields_in(:all_of([rule.when, rule.then])).has(field)
          or sample.rejecting(counted, reset) != [rule.name] {
        entries.push(match value {
          :number(number) => "{written(field)}: {number}"
          :category(name) => "{written(field)}: {written(name)}"
        })
      } else {
        expect record == reset
      }
    }

    own = sample.fields.filter(field => fields_in(:all_of([rule.when, rule.then])).has(field.name))
    if own.size <= 3 and entries.size > own.size {
      for values in Sample { ..sample, fields: own }.records() {
        edited =
          Map.of(record.keys(), field => (field, values.get(field) else findings.example[field]))
        expect sample.rejecting(counted, edited) != [rule.name]
      }
    }

    if entries.size < record.size { entries.push("...") }
    expect lines.has("  \"{rule.name}\" {verb} \{{entries.join(", ")}}")
  }

  expect (lines.get(1) == `Below, "..." stands for this record's other values.`)
    == lines.any(line => line.ends_with(", ...}"))
}

// An undecided question is about something that exists, is listed once, and has no answer beside
// it.
fn expect_only_open_questions(sample: Sample, findings: Findings) {
  expect Set.of(findings.undecided).size == findings.undecided.size
  for question in findings.undecided {
    expect match question {
      :is_necessary(rule) => findings.verdicts.get(rule) == :undecided
      :can_apply(rule) =>
        sample.names().has(rule) and findings.dead_conditions.all(dead => dead.rule != rule)
      :is_reachable(field, category) => sample.records()
          .any(record => record[field] == :category(category))
        and shut_out(findings).all(lost => (lost.field, lost.category) != (field, category))
      :is_forced(field) =>
        findings.example.has(field) and findings.forced.all(forced => forced.field != field)
      :can_be_in(field, low, high) => sample.has_numbers(field, low, high)
        and findings.unreachable_numbers.all(
          lost => lost.field != field or lost.high < low or high < lost.low
        )
    }
  }
}

// A rule that the earlier ones imply is removable, unless the budget left it undecided.
fn expect_earlier_rules_stay(sample: Sample, findings: Findings) {
  var passing = sample.records()
  for name in sample.names() {
    count_before = passing.size
    passing.retain(record => sample.rejecting([name], record).is_empty())
    if passing.size == count_before { expect findings.verdicts[name] is :removable(_) | :undecided }
  }
}

fn expect_right_dead_ends(sample: Sample, findings: Findings, causes: CauseCheck) {
  for dead in findings.dead_conditions {
    rule = sample.rules.first_where(each => each.name == dead.rule) else panic("no such rule")
    causes.expect_right(dead.cause, record => holds(rule.when, record))
  }

  for lost in shut_out(findings) {
    value = Value.category(lost.category)
    expect sample.records().any(record => record[lost.field] == value)
    causes.expect_right(lost.cause, record => record[lost.field] == value)
  }

  for forced in findings.forced {
    causes.expect_right(forced.cause, record => record[forced.field] != forced.value)
  }
}

fn reported_categories(findings: Findings) -> List<Question> {
  shut_out(findings).map(lost => :is_reachable(lost.field, lost.category))
}

fn expect_categories_in_order(sample: Sample, findings: Findings) {
  var all = List<Question>()
  for field in sample.fields {
    :categories(categories) = field.domain else continue
    all.append(categories.map(category => :is_reachable(field.name, category)))
  }

  undecided = findings.undecided.filter(question => question is :is_reachable(_, _))
  groups = findings.unreachable.map(
    lost => lost.categories.map(category => Question.is_reachable(lost.field, category))
  )

  for listed in groups + [groups.map(group => group[0]), undecided] {
    expect listed == all.filter(question => listed.has(question))
  }
}

// However many categories share a cause, a field has one copy of it, for a program and in the text.
fn expect_each_cause_once(sample: Sample, findings: Findings) {
  causes = findings.unreachable.map(lost => (lost.field, lost.cause))
  expect Set.of(causes).size == causes.size

  text = describe(:consistent(findings))
  expect_lines_for(
    sample.fields,
    shut_out(findings),
    "",
    lines_under("Unreachable categories", text),
  )
}

fn shut_out(findings: Findings) -> List<ShutOut> {
  findings.unreachable.flat_map(lost => lost.categories.map(category => ShutOut {
    field: lost.field,
    category,
    cause: lost.cause,
  }))
}

fn expect_right_stretches(sample: Sample, findings: Findings, causes: CauseCheck) {
  for lost in findings.unreachable_numbers {
    expect sample.has_numbers(lost.field, lost.low, lost.high)
    inside = Condition.between(lost.field, lost.low, lost.high)
    causes.expect_right(lost.cause, record => holds(inside, record))
  }

  expect_in_order_and_apart(sample, reported_numbers(findings))
  expect_in_order_and_apart(sample, undecided_numbers(findings))
}

data Numbers { field: Text, low: Int, high: Int }

fn reported_numbers(findings: Findings) -> List<Numbers> {
  findings.unreachable_numbers.map(lost => Numbers {
    field: lost.field,
    low: lost.low,
    high: lost.high,
  })
}

fn undecided_numbers(findings: Findings) -> List<Numbers> {
  findings.undecided.filter_map(question => {
    if question is :can_be_in(field, low, high) { some(Numbers { field, low, high }) } else { none }
  })
}

fn expect_in_order_and_apart(sample: Sample, listed: [Numbers]) {
  expect listed == sample.fields.flat_map(field => listed.filter(each => each.field == field.name))
  for at in 1..listed.size {
    expect listed[at - 1].field != listed[at].field or listed[at - 1].high + 1 < listed[at].low
  }
}

fn expect_no_number_missing(sample: Sample, findings: Findings) {
  valid = sample.passing(sample.names())
  listed = reported_numbers(findings) + undecided_numbers(findings)
  for field in sample.fields {
    for value in sample.values_of(field) {
      if value is :number(n) and valid.all(record => record[field.name] != value) {
        expect listed.count(each => each.field == field.name and each.low <= n <= each.high) == 1
      }
    }
  }
}

// Whatever is wrong with the rules is either reported or undecided, and just once.
fn expect_nothing_missing(sample: Sample, findings: Findings) {
  valid = sample.passing(sample.names())
  for rule in sample.rules {
    expect (findings.verdicts[rule.name] is :undecided)
      == findings.undecided.has(:is_necessary(rule.name))
    if valid.any(record => holds(rule.when, record)) { continue }
    reported = findings.dead_conditions.count(dead => dead.rule == rule.name)
    expect reported + findings.undecided.count(each => each == :can_apply(rule.name)) == 1
  }

  for field in sample.fields {
    seen = Set.of(valid.map(record => record[field.name]))
    if seen.size == 1 {
      reported = findings.forced.count(forced => forced.field == field.name)
      expect reported + findings.undecided.count(each => each == :is_forced(field.name)) == 1
    }

    :categories(categories) = field.domain else continue
    for category in categories.filter(each => not seen.has(:category(each))) {
      reported =
        shut_out(findings).count(lost => (lost.field, lost.category) == (field.name, category))
      expect reported
          + findings.undecided.count(each => each == :is_reachable(field.name, category))
        == 1
    }
  }
}

fn expect_right_verdicts(sample: Sample, findings: Findings, causes: CauseCheck) {
  all = sample.names()
  kept = findings.kept(sample.rules).map(rule => rule.name)
  expect findings.verdicts.keys() == all
  expect sample.passing(kept) == sample.passing(all)

  records = sample.records()
  for name, verdict in findings.verdicts {
    expect kept.has(name) == (verdict is not :removable(_))
    match verdict {
      :necessary(record) => expect records.has(record) and sample.rejecting(all, record) == [name]
      :stand_in(record) => {
        expect records.has(record) and sample.rejecting(kept, record) == [name]
        expect not records.any(each => sample.rejecting(all, each) == [name])
      }
      :removable(cause) =>
        causes.expect_right(cause, record => not sample.rejecting([name], record).is_empty())
      :undecided => expect not causes.is_ample
    }
  }
}

// This also shows that the samples are varied enough for the tests above to mean something.
test "the budget can run out at every kind of question" {
  var seen = Set<Text>()
  for seed in 0..40 {
    sample = random_sample(u64(seed))
    for total in 0..6000 by 50 {
      expect_right_report(sample, Budget { total }, is_ample: false)
      seen.extend(kinds_in(audit(sample.fields, sample.rules, Budget { total })))
    }
  }

  expect seen.keys().sorted() == [
    "clash",
    "clash left long",
    "dead condition",
    "forced",
    "necessary",
    "removable",
    "stand-in",
    "undecided",
    "undecided category",
    "undecided condition",
    "undecided field",
    "undecided numbers",
    "undecided rest",
    "undecided rule",
    "unreachable",
    "unreachable numbers",
  ]
}

fn kinds_in(report: Report) -> List<Text> {
  var kinds = List<Text>()
  match report {
    :undecided => kinds.push("undecided")
    :contradictory(contradiction) => {
      if contradiction.rest is :undecided { kinds.push("undecided rest") }
      for clash in contradiction.clashes {
        kinds.push(if clash.is_minimal { "clash" } else { "clash left long" })
      }
    }
    :consistent(findings) => {
      if not findings.dead_conditions.is_empty() { kinds.push("dead condition") }
      if not findings.unreachable.is_empty() { kinds.push("unreachable") }
      if not findings.unreachable_numbers.is_empty() { kinds.push("unreachable numbers") }
      if not findings.forced.is_empty() { kinds.push("forced") }
      for _, verdict in findings.verdicts {
        match verdict {
          :necessary(_) => kinds.push("necessary")
          :stand_in(_) => kinds.push("stand-in")
          :removable(_) => kinds.push("removable")
          :undecided => {}
        }
      }

      for question in findings.undecided {
        kinds.push(match question {
          :is_necessary(_) => "undecided rule"
          :can_apply(_) => "undecided condition"
          :is_reachable(_, _) => "undecided category"
          :is_forced(_) => "undecided field"
          :can_be_in(_, _, _) => "undecided numbers"
        })
      }
    }
  }

  kinds
}
