import ../input/rules { Field, Rule, Value }
import ../questions/budget { Budget }

// Each of four fields has a low piece and a high one, and a and b can't both be high.
fn left_by_sweep(budget: Budget) -> List<Field> {
  fields = List.filled_by(4, at => Field { name: "abcd"[at..at + 1], domain: :range(0, 1) })
  own = Encoding.new(fields, [
    Rule { name: "apart", when: :equals("a", 1), then: :equals("b", 0) },
    Rule { name: "together", when: :equals("c", 1), then: :equals("d", 1) },
  ])

  var rules = List<Rule>()
  half = Half.new(:new, own, Map.of(fields, field => (field.name, Value.number(0))), edit rules)
  var examiner = Examiner.new(Encoding.new(fields, rules), budget)
  sweep(edit examiner, half).map(piece => piece.field)
}

test "only the pieces that can't share a record are left" {
  expect left_by_sweep(Budget {}) == ["a", "b"].map(name => Field { name, domain: :range(1, 1) })
}

expect left_by_sweep(Budget { total: 0 }).size == 8
