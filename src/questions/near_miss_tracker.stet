// Tells walk.stet when it has come to a near miss, where just one of the literals that it wants is
// false. It keeps track of which are as the point moves, so that it needn't look at them all.

import ../encoding/circuit { Circuit }
import ../encoding/gates { lists }
import ../encoding/probe { Probe }
import ../solver/logic { Literal }

pub type NearMissTracker {
  pub readonly probe: Probe,
  pub readonly wanted: List<Literal>,
  positions: List<List<Size>>,  // In `wanted`, by variable.
  unmet: Set<Size>,
  changed: List<u32> = [],
}
  claim every at, literal in @wanted {
    literal.variable < @positions.size and @positions[literal.variable].has(at)
  }

  claim @positions.size == @probe.gates.nodes.size
  claim every at, literal in @wanted { @probe.assignment().makes_true(literal) or @unmet.has(at) }

pub fn NearMissTracker.new(
  circuit: Circuit,
  ranks: [Int],
  take wanted: List<Literal>,
) -> NearMissTracker {
  claim result.probe.gates.nodes == circuit.nodes and result.probe.ranks == ranks
  claim result.wanted == old wanted

  probe = Probe.new(circuit, ranks)
  var positions = List.filled(circuit.nodes.size, List<Size>()), unmet = Set<Size>()
  for at, literal in wanted {
    positions[literal.variable].push(at)
    if not probe.makes_true(literal) { unmet.add(at) }
  }

  NearMissTracker { probe, wanted, positions, unmet }
}

pub fn NearMissTracker.move(edit self, axis: Size, rank: Int) {
  claim @probe.gates.nodes == old @probe.gates.nodes and @wanted == old @wanted
  claim @probe.ranks.size == (old @probe.ranks).size
  claim every at, each in @probe.ranks {
    each == if at == axis { rank } else { (old @probe.ranks)[at] }
  }

  @changed.clear()
  @probe.move(axis, rank, edit @changed)
  for done, variable in @changed {
    invariant every at, literal in @wanted {
      @probe.assignment().makes_true(literal)
        or @unmet.has(at)
        or lists(@changed[done..], literal.variable)
    }

    for nth, at in @positions[variable] {
      invariant every other, literal in @wanted {
        @probe.assignment().makes_true(literal)
          or @unmet.has(other)
          or lists(@changed[done + 1..], literal.variable)
          or @positions[variable][nth..].has(other)
      }

      if @probe.makes_true(@wanted[at]) { _ = @unmet.swap_remove(at) } else { @unmet.add(at) }
    }
  }
}

// Returns the position of the false literal, if there's just one.
pub fn NearMissTracker.only_unmet(self) -> Size? {
  claim if result is some(only) {
    every at, literal in @wanted { at == only or @probe.assignment().makes_true(literal) }
  }

  if @unmet.size == 1 { @unmet.keys()[0] } else { none }
}
