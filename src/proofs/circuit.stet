part of circuit

// The assignment that a point gives rise to. That there always is one is what lets a fact about all
// assignments say something about all points.
pub spec fn Circuit.assignment_at(self, point: Point) -> Assignment {
  claim @agrees(result, point)

  evaluate(@nodes, point)
}

spec fn evaluate(nodes: [Node], point: Point) -> Assignment {
  require reads_only_earlier(nodes)
  claim result.values.size == nodes.size
  claim every variable, node in nodes { result.value(variable) == value_of(node, result, point) }

  last = nodes.last() else return Assignment { values: [] }
  earlier = evaluate(nodes[..nodes.size - 1], point)
  Assignment { values: earlier.values + [value_of(last, earlier, point)] }
}
