part of circuit

// The assignment that a point gives rise to. That there always is one is what lets a fact about all
// assignments say something about all points.
pub spec fn Circuit.assignment_at(self, point: Point) -> Assignment {
  claim @agrees(result, point) and result.values.size == @nodes.size

  evaluate(@nodes, point)
}

spec fn evaluate(nodes: [Node], point: Point) -> Assignment {
  require reads_only_earlier(nodes)
  claim result.values.size == nodes.size
  claim every variable, node in nodes { result.value(variable) == value_of(node, result, point) }

  last = nodes.last() else return Assignment { values: [] }
  earlier = evaluate(nodes[..nodes.size - 1], point)
  Assignment { values: earlier.values + [value_of(last, earlier, point)] }
}

// A point decides the first `count` variables, since a gate only reads earlier ones.
pub proof fn only_one_agrees(circuit: Circuit, point: Point, assignment: Assignment, count: Int) {
  require circuit.agrees(assignment, point), 0 <= count <= circuit.nodes.size
  claim every variable in 0..count {
    assignment.value(variable) == circuit.assignment_at(point).value(variable)
  }

  if count > 0 { only_one_agrees(circuit, point, assignment, count - 1) }
}

// Moving a point changes no variable, unless it crosses a cut.
pub proof fn moving_within_cuts(circuit: Circuit, assignment: Assignment, from: Point, to: Point) {
  require circuit.agrees(assignment, from)
  require every axis: Size { circuit.joins(axis, from.on(axis), to.on(axis)) }
  claim circuit.agrees(assignment, to)

  prove every node in circuit.nodes {
    if node is :cut(axis, rank) {
      circuit.is_cut_at(axis, rank) and circuit.joins(axis, from.on(axis), to.on(axis))
    }
  }
}
