import /tests/support/rule_sets { Overbooking, none_of }
import ../input/rules { Field, Rule, Value }

// Rules 1 and 3 clash, and so do 0, 2 and 3.
fn examiner_with(budget: Budget) -> Examiner {
  fields = [Field { name: "x", domain: :range(0, 9) }, Field { name: "y", domain: :range(0, 9) }]
  encoding = Encoding.new(fields, [
    Rule { name: "0", then: :above("y", 4) },
    Rule { name: "1", then: :below("x", 3) },
    Rule { name: "2", when: :above("y", 2), then: :below("x", 5) },
    Rule { name: "3", then: :above("x", 6) },
  ])

  Examiner.new(encoding, budget)
}

fn point(x: Int, y: Int) -> Record {
  Map.of_pairs([("x", Value.number(x)), ("y", Value.number(y))])
}

test "only the chosen rules count" {
  var examiner = examiner_with(Budget {})
  anything = examiner.encoding.anything
  expect examiner.ask_in_turn([2, 3], anything) == :found(point(7, 0))
  expect examiner.ask_in_turn([0, 1, 3], anything) == :impossible([1, 3])
  expect examiner.ask_in_turn([1], examiner.encoding.rule_goals[1].rejects) == :impossible([1])
}

test "a clash has no rule to spare" {
  var examiner = examiner_with(Budget {}), rules: List<Size> = [0, 1, 2, 3]
  near_misses = examiner.pare_clash(edit rules)
  expect rules == [1, 3]
  expect near_misses.map(record => record["x"]) == [Value.number(7), Value.number(0)]
}

test "nor has a cause" {
  var examiner = examiner_with(Budget {})
  expect examiner.pare_cause([0, 1, 2, 3], examiner.encoding.anything)
    == Grounds { rules: [1, 3], is_minimal: true }
}

test "with no budget, nothing is decided and no rule is left out" {
  var examiner = examiner_with(each(Budget { total: 0 }, Budget { per_question: 0 }))
  anything = examiner.encoding.anything
  expect examiner.ask_in_turn([], anything) == :undecided

  var rules: List<Size> = [0, 1, 3]
  expect examiner.pare_clash(edit rules).is_empty() and rules == [0, 1, 3]
  expect examiner.pare_cause(rules, anything) == Grounds { rules, is_minimal: false }
}

test "the total runs out, however easy each question is" {
  var examiner = examiner_with(Budget { total: 500 })
  answers = List.filled_by(100, _ => examiner.ask_in_turn([2, 3], examiner.encoding.anything))
  expect answers[0] is :found(_) and answers[99] == :undecided
  expect 500 <= examiner.searcher.meter.spent < 600
}

// Each guest has a rule against sharing.
fn overbooked(seats: Size) -> Encoding {
  Overbooking { guests, ties } = Overbooking.new(seats)
  rules = List.filled_by(guests.size, at => Rule {
    name: guests[at].name,
    then: none_of(ties.filter(tie => tie.guest == at)),
  })

  Encoding.new(guests, rules)
}

type SeatCount = Size where 2 <= it <= 8

test "however hard clashes are to pare, they leave about half of the budget" (
  seats: SeatCount,
  total: u16,
  per_question: u16,
) {
  var examiner = Examiner.new(overbooked(seats), Budget { total, per_question })
  for _ in 0..20 {
    var rules = examiner.encoding.all_rules()
    _ = examiner.pare_clash(edit rules)
  }

  one_pass = 2 * examiner.encoding.clauses().sum(clause => clause.size)
  expect examiner.searcher.meter.spent <= total / 2 + one_pass
}

test "a hard question is put off, and later rounds give it whatever the easy ones leave" {
  encoding = overbooked(6)
  (all, anything) = (encoding.all_rules(), encoding.anything)
  var ample = Examiner.new(encoding, Budget {})
  expect ample.ask_in_turn(all, anything) is :impossible(_) and not ample.next_round()

  var examiner = Examiner.new(encoding, Budget { total: Size(3 * ample.searcher.meter.spent) })
  expect examiner.ask_in_turn(all, anything) == :undecided
  easy = examiner.ask_in_turn(all[..3], anything)
  expect easy is :found(_)

  loop {
    expect examiner.next_round()
    hard = examiner.ask_in_turn(all, anything)
    spent_before = examiner.searcher.meter.spent
    expect examiner.ask_in_turn(all[..3], anything) == easy
      and examiner.searcher.meter.spent == spent_before
    if hard is :impossible(_) { break }
  }

  expect not examiner.next_round()
}

test "an earlier round's answer isn't used once its rules have changed" {
  var examiner = examiner_with(Budget {})
  anything = examiner.encoding.anything
  expect examiner.ask_in_turn([1, 3], anything) == :impossible([1, 3])

  examiner.cache.start_round()
  expect examiner.ask_in_turn([3], anything) is :found(_)

  examiner.cache.start_round()
  expect examiner.ask_in_turn([1, 3], anything) == :impossible([1, 3])
}

test "the rounds end once a question has had all that one may" {
  var examiner = Examiner.new(overbooked(8), Budget { total: 1_000_000, per_question: 400_000 })
  loop {
    expect examiner.ask_in_turn(examiner.encoding.all_rules(), examiner.encoding.anything)
      == :undecided
    if not examiner.next_round() { break }
  }

  expect 400_000 <= examiner.searcher.meter.spent < 700_000
}
