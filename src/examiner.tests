import ./rules { Field, Rule, Value }

// Rules 1 and 3 clash, and so do 0, 2 and 3.
fn examiner_with(budget: Budget) -> Examiner {
  fields = [Field { name: "x", domain: :range(0, 9) }, Field { name: "y", domain: :range(0, 9) }]
  encoding = Encoding.new(fields, [
    Rule { name: "0", then: :above("y", 4) },
    Rule { name: "1", then: :below("x", 3) },
    Rule { name: "2", when: :above("y", 2), then: :below("x", 5) },
    Rule { name: "3", then: :above("x", 6) },
  ])

  Examiner.new(encoding, budget)
}

fn point(x: Int, y: Int) -> Record {
  Map.of_pairs([("x", Value.number(x)), ("y", Value.number(y))])
}

test "only the chosen rules count" {
  var examiner = examiner_with(Budget {})
  anything = examiner.encoding.anything
  expect examiner.ask([2, 3], anything) == :found(point(7, 0))
  expect examiner.ask([0, 1, 3], anything) == :impossible([1, 3])
  expect examiner.ask([1], examiner.encoding.rule_goals[1].rejects) == :impossible([1])
}

test "an explanation has no rule to spare" {
  var examiner = examiner_with(Budget {})
  explanation = examiner.explain([0, 1, 2, 3], examiner.encoding.anything)
  expect explanation.rules == [1, 3]
  expect explanation.near_misses.map(record => record["x"]) == [Value.number(7), Value.number(0)]
}

test "with no budget, nothing is decided and no rule is left out" {
  var examiner = examiner_with(each(Budget { total: 0 }, Budget { per_question: 0 }))
  anything = examiner.encoding.anything
  expect examiner.ask([], anything) == :undecided
  expect examiner.explain([0, 1, 3], anything) == Explanation { rules: [0, 1, 3], near_misses: [] }
}

test "the total runs out, however easy each question is" {
  var examiner = examiner_with(Budget { total: 500 })
  answers = List.filled_by(100, _ => examiner.ask([2, 3], examiner.encoding.anything))
  expect answers[0] is :found(_) and answers[99] == :undecided
  expect 500 <= examiner.spent < 600
}
