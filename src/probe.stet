// What a circuit makes of one point, which moves along one axis at a time. A move only visits the
// gates that it affects, so a rule with thousands of fields isn't read again for each of them.

import ./circuit { Circuit, Cut }
import ./logic { Literal }

// A gate that has a variable as an input, and the value that it needs of it.
type Reader { gate: u32, needs: Bool }

pub type Probe {
  pub readonly ranks: List<Int>,
  cuts: List<List<Cut>>,  // By axis.

  // These are by variable.
  values: List<Bool> = [],
  false_inputs: List<Int>,
  readers: List<List<Reader>>,

  stale: Heap<u32> = Heap(),  // The gates that may have to flip. It's empty between moves.
}

pub fn Probe.new(circuit: Circuit, ranks: [Int]) -> Probe {
  var probe = Probe {
    ranks,
    cuts: List.filled(ranks.size, List<Cut>()),
    false_inputs: List.filled(circuit.nodes.size, 0),
    readers: List.filled(circuit.nodes.size, List<Reader>()),
  }

  for at, node in circuit.nodes {
    match node {
      :cut(axis, rank) => {
        probe.cuts[axis].push(Cut { axis, rank, variable: u32(at) })
        probe.values.push(ranks[axis] >= rank)
      }
      :all(inputs) => {
        for input in inputs {
          probe.readers[input.variable].push(Reader { gate: u32(at), needs: input.is_positive })
          if not probe.makes_true(input) { probe.false_inputs[at] += 1 }
        }

        probe.values.push(probe.false_inputs[at] == 0)
      }
    }
  }

  probe
}

pub fn Probe.makes_true(self, literal: Literal) -> Bool {
  @values[literal.variable] == literal.is_positive
}

// Adds each variable that changes to `changed`.
pub fn Probe.move(edit self, axis: Size, rank: Int, edit changed: List<u32>) {
  @ranks[axis] = rank
  for at in 0..@cuts[axis].size {
    cut = @cuts[axis][at]
    if @values[cut.variable] != (rank >= cut.rank) { @flip(cut.variable, edit changed) }
  }

  // A gate only reads earlier variables, so in this order none is flipped twice.
  while @stale.pop(is_earlier) is some(gate) {
    if @values[gate] != (@false_inputs[gate] == 0) { @flip(gate, edit changed) }
  }
}

fn Probe.flip(edit self, variable: u32, edit changed: List<u32>) {
  @values[variable] = not @values[variable]
  changed.push(variable)
  for reader in @readers[variable] {
    gate = reader.gate
    @false_inputs[gate] += if @values[variable] == reader.needs { -1 } else { 1 }
    if @values[gate] != (@false_inputs[gate] == 0) { @stale.push(gate, is_earlier) }
  }
}

fn is_earlier(one: u32, other: u32) -> Bool { one < other }
