import ../input/rules { Field, Value }
import ../questions/budget { Budget }

fn point(n: Int) -> Record { Map.of_pairs([("n", Value.number(n))]) }

fn up_to(high: Int) -> List<Field> { [Field { name: "n", domain: :range(0, high) }] }

// The half's n ends at 15 and the joint set's at 20. Rule 3 belongs to some other version.
fn half_beside(other: Condition) -> (Half, Examiner) {
  own = Encoding.new(up_to(15), [
    Rule { name: "cap", then: :at_most("n", 15) },
    Rule { name: "gap", then: :negated(:between("n", 13, 15)) },
  ])

  var rules = List<Rule>()
  half = Half.new(:new, own, point(0), edit rules)
  rules.push(Rule { name: "other", then: other })
  (half, Examiner.new(Encoding.new(up_to(20), rules), Budget {}))
}

test "a half accepts only what's inside its domains and passes its rules" {
  (limit, is_exceeded) = each((11, true), (12, false), (15, false))
  (half, fresh) = half_beside(:at_most("n", limit))
  var examiner = fresh
  answer = half.ask(edit examiner, examiner.encoding.rule_goals[3].rejects)
  expect if is_exceeded { answer == :found(point(12)) } else { answer is :impossible(_) }
}

test "a cause has the version's own names, and no rule that its domains make needless" {
  (half, fresh) = half_beside(:at_most("n", 12))
  var examiner = fresh
  expect half.cause(edit examiner, Set.of(half.all), examiner.encoding.rule_goals[3].rejects)
    == Cause { rules: ["gap"], is_minimal: true }
}
