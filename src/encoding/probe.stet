// What a circuit makes of one point, which moves along one axis at a time. A move only visits the
// cuts that it crosses, and the gates that they affect.

import ../solver/logic { Assignment, Literal }
import ./circuit { Circuit, Cut, Node, Point }
import ./gates { Gates, lists }

pub type Probe {
  pub readonly ranks: List<Int>,
  pub readonly gates: Gates,
  cuts: List<List<Cut>>,  // By axis, and then in order of rank.
}
  claim @cuts.size == @ranks.size and are_cuts_of(@cuts, @gates.nodes)

  // However it has moved, each variable has the value that its meaning has at the point.
  claim every variable, node in @gates.nodes {
    @gates.values[variable] == match node {
      :cut(axis, rank) => Point { ranks: @ranks }.on(axis) >= rank
      :all(inputs) => @assignment().makes_all_true(inputs)
    }
  }

pub fn Probe.new(circuit: Circuit, ranks: [Int]) -> Probe {
  claim result.gates.nodes == circuit.nodes and result.ranks == ranks

  var gates = Gates.new(circuit), changed = List<u32>()
  var cuts = List.filled(ranks.size, List<Cut>())
  for variable, node in circuit.nodes {
    invariant every axis, list in cuts {
      every cut in list { circuit.has_cut(cut) and cut.axis == axis }
    }

    invariant every done in 0..variable {
      if circuit.nodes[done] is :cut(axis, rank) {
        axis < ranks.size
          and cuts[axis].has(Cut { axis, rank, variable: u32(done) })
          and gates.values[done] == (ranks[axis] >= rank)
      }
    }

    :cut(axis, rank) = node else continue
    cuts[axis].push(Cut { axis, rank, variable: u32(variable) })
    if gates.values[variable] != (ranks[axis] >= rank) { gates.flip(u32(variable), edit changed) }
  }

  gates.settle(edit changed)
  Probe { ranks, gates, cuts: cuts.map(list => list.sorted_by(cut => cut.rank)) }
}

pub fn Probe.makes_true(self, literal: Literal) -> Bool {
  claim result == @assignment().makes_true(literal)

  @gates.values[literal.variable] == literal.is_positive
}

// Adds each variable that changes to `changed`.
pub fn Probe.move(edit self, axis: Size, rank: Int, edit changed: List<u32>) {
  claim @gates.nodes == old @gates.nodes and @ranks.size == (old @ranks).size
  claim every at, each in @ranks {
    each == if at == axis { rank } else { (old @ranks)[at] }
  }

  claim every variable, value in @gates.values {
    value == (old @gates.values)[variable] or lists(changed, variable)
  }

  from = replace(edit @ranks[axis], rank)
  (one, other) = (cuts_up_to(@cuts[axis], from), cuts_up_to(@cuts[axis], rank))
  for at in min(one, other)..max(one, other) {
    invariant every variable, value in @gates.values {
      value == (old @gates.values)[variable] or lists(changed, variable)
    }

    invariant every variable, node in @gates.nodes {
      if node is :cut(on, start) {
        @gates.values[variable] == (@ranks[on] >= start)
          or @cuts[axis][at..max(one, other)].has(Cut {
            axis: on,
            rank: start,
            variable: u32(variable),
          })
      }
    }

    cut = @cuts[axis][at]
    if @gates.values[cut.variable] != (rank >= cut.rank) { @gates.flip(cut.variable, edit changed) }
  }

  @gates.settle(edit changed)
}

// Returns the nearest rank up or down an axis that's past a cut.
pub fn Probe.next_rank(self, axis: Size, is_up: Bool) -> Int? {
  cuts = @cuts[axis]
  passed = cuts_up_to(cuts, @ranks[axis])
  if is_up { cuts.get(passed)?.rank } else { cuts.get(passed - 1).map(cut => cut.rank - 1) }
}

fn cuts_up_to(cuts: [Cut], rank: Int) -> Size {
  proved require are_in_order(cuts)
  claim result <= cuts.size and every at, cut in cuts { (at < result) == (cut.rank <= rank) }

  Size(cuts.partition_point(cut => cut.rank <= rank))
}

// The claims above are written in terms of these definitions, which are never compiled.

pub spec fn Probe.assignment(self) -> Assignment { Assignment { values: @gates.values } }

spec fn are_in_order(cuts: [Cut]) -> Bool {
  every at, cut in cuts {
    every earlier in 0..at { cuts[earlier].rank <= cut.rank }
  }
}

spec fn are_cuts_of(cuts: [List<Cut>], nodes: [Node]) -> Bool {
  (every axis, list in cuts {
    are_in_order(list) and every cut in list {
      cut.axis == axis
        and cut.variable < nodes.size
        and nodes[cut.variable] == :cut(cut.axis, cut.rank)
    }
  })
    and every variable, node in nodes {
      if node is :cut(axis, _) {
        axis < cuts.size and any cut in cuts[axis] { cut.variable == variable }
      }
    }
}
