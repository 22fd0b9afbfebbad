import ../solver/solver { Solver }

fn can_hold(circuit: Circuit, literals: [Literal]) -> Bool {
  var solver = Solver.new(circuit.variable_count(), circuit.clauses())
  solver.solve(literals, 1000) is :satisfied(_)
}

test "the same test is made only once" {
  var circuit = Circuit.new()
  adult = circuit.cut(0, 18)
  rich = circuit.cut(1, 18)
  both = circuit.all([adult, rich])
  expect circuit.cut(0, 18) == adult and circuit.all([adult, rich]) == both
  expect circuit.all([rich]) == rich
  expect circuit.variable_count() == 3
}

test "the cuts on one axis keep their order, and don't affect another's" {
  var circuit = Circuit.new()
  high = circuit.cut(0, 65)
  other = circuit.cut(1, 40)
  low = circuit.cut(0, -5)
  _ = circuit.cut(0, 18)
  expect circuit.cuts().map(cut => cut.rank) == [-5, 18, 65, 40]
  expect not can_hold(circuit, [high, low.opposite()])
  expect can_hold(circuit, [low, high.opposite()])
  expect can_hold(circuit, [other, low.opposite()]) and can_hold(circuit, [high, other.opposite()])
}

test "a gate is true exactly when its inputs are" {
  var circuit = Circuit.new()
  a = Literal { ..circuit.cut(0, 1), is_positive: each(false, true) }
  b = Literal { ..circuit.cut(1, 1), is_positive: each(false, true) }
  gate = circuit.all([circuit.cut(0, 1), circuit.cut(1, 1)])
  expect can_hold(circuit, [a, b, gate]) == (a.is_positive and b.is_positive)
  expect can_hold(circuit, [a, b, gate.opposite()]) != (a.is_positive and b.is_positive)
}

test "a gate with no inputs is always true" {
  var circuit = Circuit.new()
  gate = circuit.all([])
  expect can_hold(circuit, [gate]) and not can_hold(circuit, [gate.opposite()])
}
