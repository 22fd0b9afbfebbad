import random

test "a gate follows the point" {
  var circuit = Circuit.new()
  poor_adult = circuit.all([circuit.cut(0, 18), circuit.cut(1, 1000).opposite()])

  var probe = Probe.new(circuit, [17, 999]), changed = List<u32>()
  expect not probe.makes_true(poor_adult)
  probe.move(0, 18, edit changed)
  expect probe.makes_true(poor_adult)
  probe.move(1, 1000, edit changed)
  expect not probe.makes_true(poor_adult)
}

test "moving to a point is the same as starting there, and lists each change once" (seed: u64) {
  var rng = random.new(seed), circuit = Circuit.new()
  for _ in 0..8 { _ = circuit.cut(Size(rng.below(3)), rng.below(5)) }
  for _ in 0..20 {
    count = circuit.variable_count()
    _ = circuit.all(List.filled_by(rng.below(4), _ => Literal {
      variable: u32(rng.below(count)),
      is_positive: rng.below(2) == 0,
    }))
  }

  var probe = Probe.new(circuit, [0, 2, 4])
  for _ in 0..20 {
    before = copy probe.gates.values
    var changed = List<u32>()
    probe.move(Size(rng.below(3)), rng.below(5), edit changed)
    expect probe.gates.values == Probe.new(circuit, probe.ranks).gates.values
    for variable, value in probe.gates.values {
      expect changed.count(each => each == variable) == Int(value != before[variable])
    }
  }
}
