// Gives the solver's variables a meaning. Each is either a *cut*, which says that a point is at or
// past some rank on one axis, or a gate, which says that some earlier literals are all true.

import ../solver/logic { Assignment, Clause, Literal }

part proofs/circuit

pub type Node = cut(axis: Size, rank: Int) | all(inputs: List<Literal>)

pub data Cut { axis: Size, rank: Int, variable: u32 }

// A node's variable is its position. Rules that test the same thing share a node.
pub type Circuit { pub readonly nodes: List<Node> = [], variables: Map<Node, u32> = Map() }
  claim every node, variable in @variables { variable < @nodes.size and @nodes[variable] == node }
  claim reads_only_earlier(@nodes)

pub fn Circuit.new() -> Circuit { Circuit {} }

pub fn Circuit.variable_count(self) -> u32 { u32(@nodes.size) }

// Returns a literal that's true of the points that are at or past `rank` on an axis.
pub fn Circuit.cut(edit self, axis: Size, rank: Int) -> Literal {
  claim @extends(old self) and @has(result)
  claim every point: Point {
    every assignment: Assignment {
      if @agrees(assignment, point) { assignment.makes_true(result) == (point.on(axis) >= rank) }
    }
  }

  @add(:cut(axis, rank))
}

// Returns a literal that's true when all the inputs are.
pub fn Circuit.all(edit self, take inputs: List<Literal>) -> Literal {
  proved require every input in inputs { @has(input) }
  claim @extends(old self) and @has(result)
  claim every point: Point {
    every assignment: Assignment {
      if @agrees(assignment, point) {
        assignment.makes_true(result) == assignment.makes_all_true(old inputs)
      }
    }
  }

  if inputs is [only] { return only }
  @add(:all(inputs))
}

// Returns a literal that's true when any of the inputs is.
pub fn Circuit.any(edit self, inputs: [Literal]) -> Literal {
  proved require every input in inputs { @has(input) }
  claim @extends(old self) and @has(result)
  claim every point: Point {
    every assignment: Assignment {
      if @agrees(assignment, point) {
        assignment.makes_true(result) == assignment.satisfies(inputs)
      }
    }
  }

  @all(inputs.map(input => input.opposite())).opposite()
}

fn Circuit.add(edit self, take node: Node) -> Literal {
  proved require reads_below(node, @nodes.size)
  claim (old @nodes).is_prefix_of(@nodes)
  claim result.is_positive and @has(result) and @nodes[result.variable] == old node

  if @variables.get(node) is some(variable) { return positive(variable) }
  variable = @variable_count()
  @variables[node] = variable
  @nodes.push(node)
  positive(variable)
}

fn positive(variable: u32) -> Literal { Literal { variable, is_positive: true } }

// Returns the cuts in order of axis, and then of rank.
pub fn Circuit.cuts(self) -> List<Cut> {
  claim every cut in result { @has_cut(cut) }
  claim @is_cut_only_at(result)
  claim every at in 1..result.size {
    if result[at - 1].axis == result[at].axis { result[at - 1].rank <= result[at].rank }
  }

  var cuts = List<Cut>()
  for variable, node in @nodes {
    invariant every done in 0..variable {
      if @nodes[done] is :cut(axis, rank) {
        any cut in cuts { cut.axis == axis and cut.rank == rank }
      }
    }

    if node is :cut(axis, rank) { cuts.push(Cut { axis, rank, variable: u32(variable) }) }
  }

  cuts.sort_by(cut => (cut.axis, cut.rank))
  cuts
}

// Returns clauses that tie each variable to its meaning.
pub fn Circuit.clauses(self) -> List<Clause> {
  // They rule out no point.
  claim @implies(result)

  var clauses = List<Clause>()
  for variable, node in @nodes {
    if node is :all(inputs) {
      clauses.append(gate_clauses(positive(u32(variable)), inputs))
    }
  }

  // A point that's past one cut is past the cut before it.
  cuts = @cuts()
  for at in 1..cuts.size {
    if cuts[at - 1].axis == cuts[at].axis {
      clauses.push([positive(cuts[at].variable).opposite(), positive(cuts[at - 1].variable)])
    }
  }

  clauses
}

fn gate_clauses(output: Literal, inputs: [Literal]) -> List<Clause> {
  claim every assignment: Assignment {
    if assignment.makes_true(output) == assignment.makes_all_true(inputs) {
      assignment.satisfies_all(result)
    }
  }

  var clauses: List<Clause> = inputs.map(input => [output.opposite(), input])
  clauses.push(inputs.map(input => input.opposite()) + [output])
  clauses
}

// The claims above are written in terms of these definitions, which are never compiled.

// A rank on each axis.
pub spec data Point { ranks: List<Int> }

pub spec fn Point.on(self, axis: Size) -> Int {
  if axis < @ranks.size { @ranks[axis] } else { 0 }
}

// The assignment gives each variable the value that its meaning has at the point.
pub spec fn Circuit.agrees(self, assignment: Assignment, point: Point) -> Bool {
  every variable, node in @nodes {
    assignment.value(variable) == value_of(node, assignment, point)
  }
}

spec fn value_of(node: Node, assignment: Assignment, point: Point) -> Bool {
  match node {
    :cut(axis, rank) => point.on(axis) >= rank
    :all(inputs) => assignment.makes_all_true(inputs)
  }
}

pub spec fn Circuit.implies(self, clauses: [Clause]) -> Bool {
  every point: Point {
    every assignment: Assignment {
      if @agrees(assignment, point) { assignment.satisfies_all(clauses) }
    }
  }
}

pub spec fn Circuit.has(self, literal: Literal) -> Bool { literal.variable < @nodes.size }

pub spec fn Circuit.has_cut(self, cut: Cut) -> Bool {
  cut.variable < @nodes.size and @nodes[cut.variable] == :cut(cut.axis, cut.rank)
}

pub spec fn Circuit.is_cut_at(self, axis: Int, rank: Int) -> Bool {
  any node in @nodes { node is :cut(on, at) and on == axis and at == rank }
}

pub spec fn Circuit.is_cut_only_at(self, cuts: [Cut]) -> Bool {
  every node in @nodes {
    if node is :cut(axis, rank) {
      any cut in cuts { cut.axis == axis and cut.rank == rank }
    }
  }
}

// No cut lies between two ranks on an axis.
pub spec fn Circuit.joins(self, axis: Int, one: Int, other: Int) -> Bool {
  every rank: Int {
    if @is_cut_at(axis, rank) { (one >= rank) == (other >= rank) }
  }
}

// Each variable of the earlier circuit still has its meaning.
pub spec fn Circuit.extends(self, earlier: Circuit) -> Bool { earlier.nodes.is_prefix_of(@nodes) }

spec fn reads_only_earlier(nodes: [Node]) -> Bool {
  every variable, node in nodes { reads_below(node, variable) }
}

spec fn reads_below(node: Node, limit: Int) -> Bool {
  if node is :all(inputs) {
    every input in inputs { input.variable < limit }
  } else {
    true
  }
}
