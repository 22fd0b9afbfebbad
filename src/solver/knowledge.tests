const a = Literal { variable: 0, is_positive: true }
const b = Literal { variable: 1, is_positive: true }
const c = Literal { variable: 2, is_positive: true }

// a implies b, and b implies c.
fn chain() -> Knowledge { Knowledge.new([[a.opposite(), b], [b.opposite(), c]]) }

expect chain().refutes([a, c.opposite()], [0, 1])
expect chain().refutes([a, c.opposite()], [1, 0])
expect chain().refutes([a, a.opposite()], [])

test "an argument with a gap is refused" {
  expect not chain().refutes([a, c.opposite()], [0])
  expect not chain().refutes([c.opposite()], [0, 1])
  expect not chain().refutes([], [])
}

test "a learned clause can be a reason, until it's forgotten" {
  var knowledge = chain()
  expect knowledge.learn([c], [0, 1]) is none
  expect knowledge.learn([a.opposite(), c], [0, 1]) == 2
  expect knowledge.refutes([a, c.opposite()], [2])

  knowledge.forget_learned()
  expect knowledge.clauses == chain().clauses
}
