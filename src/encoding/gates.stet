// The values of a circuit's variables, as its cuts are flipped. A flip only visits the gates that
// it affects, so a rule with thousands of fields isn't read again for each of them.

import ../solver/logic { Literal }
import ./circuit { Circuit, Node }

// A gate that has a variable as an input, and the value that it needs of it.
type Reader { gate: u32, needs: Bool }

// The lists are by variable.
pub type Gates {
  pub readonly nodes: ProofOnly<List<Node>>,
  pub readonly values: List<Bool>,
  pub readonly steps: Int = 0,  // One for each flip, and for each gate that it's passed on to.
  false_inputs: List<Int>,
  readers: List<List<Reader>>,
  stale: Heap<u32> = Heap(),  // The gates that may have to flip.
}
  claim @values.size == @nodes.size and @false_inputs.size == @nodes.size
  claim are_readers(@readers, @nodes, @nodes.size)
  claim every gate in @stale.items() { gate < @nodes.size and @nodes[gate] is :all(_) }
  claim every gate, node in @nodes {
    if node is :all(inputs) {
      @false_inputs[gate] == false_count(inputs, @values)
        and (@values[gate] == (@false_inputs[gate] == 0) or lists(@stale.items(), gate))
    }
  }

// Every cut starts out false.
pub fn Gates.new(circuit: Circuit) -> Gates {
  claim result.nodes == circuit.nodes

  count = circuit.variable_count()
  var values = List.filled(count, false), false_inputs = List.filled(count, 0)
  var readers = List.filled(count, List<Reader>())
  for gate, node in circuit.nodes {
    invariant values.size == count and false_inputs.size == count
    invariant are_readers(readers, circuit.nodes, gate)
    invariant every done in 0..gate {
      if circuit.nodes[done] is :all(inputs) {
        false_inputs[done] == false_count(inputs, values)
          and values[done] == (false_inputs[done] == 0)
      }
    }

    :all(inputs) = node else continue
    add_reader(edit readers, u32(gate), inputs)
    false_inputs[gate] = inputs.count(input => values[input.variable] != input.is_positive)
    values[gate] = false_inputs[gate] == 0
  }

  Gates { nodes: proof_only(circuit.nodes), values, false_inputs, readers }
}

fn add_reader(edit readers: [List<Reader>], gate: u32, inputs: [Literal]) {
  claim every variable, list in readers {
    every reader in list { (old readers)[variable].has(reader) or reader.gate == gate }
  }

  claim every variable, list in readers {
    every other: Int {
      every needs: Bool {
        times_listed(list, other, needs)
          == times_listed((old readers)[variable], other, needs)
            + if other == gate { times_read(inputs, variable, needs) } else { 0 }
      }
    }
  }

  for done, input in inputs {
    invariant every variable, list in readers {
      every other: Int {
        every needs: Bool {
          times_listed(list, other, needs)
            == times_listed((old readers)[variable], other, needs)
              + if other == gate { times_read(inputs[..done], variable, needs) } else { 0 }
        }
      }
    }

    readers[input.variable].push(Reader { gate, needs: input.is_positive })
  }
}

// Adds the variable to `changed`.
pub fn Gates.flip(edit self, variable: u32, edit changed: List<u32>) {
  proved require variable < @nodes.size
  proved require @nodes[variable] is :cut(_, _)
    or @values[variable] != (@false_inputs[variable] == 0)
  claim @nodes == old @nodes and changed == old changed + [variable]
  claim every at, value in @values { value == ((old @values)[at] != (at == variable)) }

  was = @values[variable]
  @values[variable] = not was
  @steps += 1 + @readers[variable].size
  changed.push(variable)
  for done, reader in @readers[variable] {
    invariant @false_inputs.size == @nodes.size
    invariant every gate in @stale.items() { gate < @nodes.size and @nodes[gate] is :all(_) }
    invariant every gate, node in @nodes {
      if node is :all(_) {
        @false_inputs[gate]
            == (old @false_inputs)[gate]
              + times_listed(@readers[variable][..done], gate, was)
              - times_listed(@readers[variable][..done], gate, not was)
          and (@values[gate] == (@false_inputs[gate] == 0) or lists(@stale.items(), gate))
      }
    }

    gate = reader.gate
    @false_inputs[gate] += if reader.needs == was { 1 } else { -1 }
    if @values[gate] != (@false_inputs[gate] == 0) { @stale.push(gate, is_earlier) }
  }

  prove every gate, node in @nodes {
    if node is :all(inputs) { @false_inputs[gate] == false_count(inputs, @values) }
  } by {
    if node is :all(inputs) { flip_changes_count(inputs, old @values, @values, variable) }
  }
}

// Flips the gates that have to follow the cuts, and adds each to `changed`.
pub fn Gates.settle(edit self, edit changed: List<u32>) {
  claim @nodes == old @nodes and (old changed).is_prefix_of(changed)
  claim every variable, node in @nodes {
    match node {
      :cut(_, _) => @values[variable] == (old @values)[variable]
      :all(inputs) => @values[variable] == (false_count(inputs, @values) == 0)
        and (@values[variable] == (old @values)[variable] or lists(changed, variable))
    }
  }

  // A gate only reads earlier variables, so in this order none is flipped twice.
  while @stale.peek() is some(gate) {
    invariant every variable, node in @nodes {
      @values[variable] == (old @values)[variable] or (node is :all(_) and lists(changed, variable))
    }

    if @values[gate] == (@false_inputs[gate] == 0) {
      @stale.pop(is_earlier)
    } else {
      @flip(gate, edit changed)
    }
  }
}

fn is_earlier(one: u32, other: u32) -> Bool { one < other }

// The claims above are written in terms of these definitions, which are never compiled.

pub spec fn lists(variables: [u32], variable: Int) -> Bool {
  any each in variables { each == variable }
}

pub spec fn false_count(inputs: [Literal], values: [Bool]) -> Int {
  inputs.count(
    input => (input.variable < values.size and values[input.variable]) != input.is_positive
  )
}

spec fn times_read(inputs: [Literal], variable: Int, needs: Bool) -> Int {
  inputs.count(input => input.variable == variable and input.is_positive == needs)
}

spec fn times_listed(readers: [Reader], gate: Int, needs: Bool) -> Int {
  readers.count(reader => reader.gate == gate and reader.needs == needs)
}

// Each of the first `count` gates is listed once for each of its inputs, and nothing else is.
spec fn are_readers(readers: [List<Reader>], nodes: [Node], count: Int) -> Bool {
  readers.size == nodes.size and every variable, list in readers {
    (every reader in list {
      reader.gate < count and reader.gate < nodes.size and nodes[reader.gate] is :all(_)
    })
      and every gate, node in nodes {
        if gate < count and node is :all(inputs) {
          every needs: Bool {
            times_listed(list, gate, needs) == times_read(inputs, variable, needs)
          }
        }
      }
  }
}

proof fn flip_changes_count(inputs: [Literal], before: [Bool], after: [Bool], variable: u32) {
  require variable < before.size, after.size == before.size
  require every at, value in after { value == (before[at] != (at == variable)) }
  claim false_count(inputs, after)
    == false_count(inputs, before)
      + times_read(inputs, variable, before[variable])
      - times_read(inputs, variable, after[variable])

  if not inputs.is_empty() {
    flip_changes_count(inputs[..inputs.size - 1], before, after, variable)
  }
}
