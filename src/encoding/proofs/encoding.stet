part of encoding

// Why one value can stand for its whole piece. Giving a record another value from the same
// piece crosses no cut. So no variable of the circuit changes, and no rule changes its answer.
proof fn uncut_is_uniform(
  circuit: Circuit,
  space: Space,
  fields: [Field],
  rules: [Rule],
  goals: [RuleGoals],
  piece: Piece,
) {
  require encodes(circuit, space, fields, rules, goals), is_uncut(circuit, space, piece)
  claim piece.is_uniform(fields, rules)

  prove every at, axis in space.axes {
    if piece.is_part_of(axis.field)
        and (every rank: Int {
          if circuit.is_cut_at(at, rank) { is_on_one_side(axis, piece, rank) }
        }) {
      piece.is_uniform(fields, rules)
    }
  } by {
    prove every record: Record {
      every value: Value {
        if fits(record, fields)
            and fits_field(record, piece.field)
            and piece.field.domain.has(value) {
          has_twin(fields, rules, record, piece.field.name, value)
        }
      }
    } by {
      make_twin(circuit, space, fields, rules, goals, at, record, value)
    }
  }
}

proof fn make_twin(
  circuit: Circuit,
  space: Space,
  fields: [Field],
  rules: [Rule],
  goals: [RuleGoals],
  at: Size,
  record: Record,
  value: Value,
) {
  require encodes(circuit, space, fields, rules, goals), fits(record, fields)
  require at < space.axes.size, space.axes[at].field.domain.has(value)
  require circuit.joins(at, space.axes[at].rank_in(record), space.axes[at].rank_of(value))
  claim has_twin(fields, rules, record, space.axes[at].field.name, value)

  moved = with_value(record, space.axes[at].field.name, value)
  prove every other, axis in space.axes {
    moved.get(axis.field.name)
      == if other == at { some(value) } else { record.get(axis.field.name) }
  }

  assignment = circuit.assignment_at(point_of(space, record))
  moving_within_cuts(circuit, assignment, point_of(space, record), point_of(space, moved))
  prove describes(circuit, space, assignment, record)
    and describes(circuit, space, assignment, moved)

  // So the moved record is the twin.
  prove fits(moved, fields) and every rule in rules { passes(moved, rule) == passes(record, rule) }
}

// Only proofs call this, but a spec function can't edit a Map.
fn with_value(record: Record, field: Text, value: Value) -> Record {
  require record.has(field)
  claim result.get(field) == value
  claim every other: Text { other == field or result.get(other) == record.get(other) }

  var changed = copy record
  edit held = changed.get(field) else panic("the record has this field")
  held = value
  changed
}

spec fn encodes(
  circuit: Circuit,
  space: Space,
  fields: [Field],
  rules: [Rule],
  goals: [RuleGoals],
) -> Bool {
  space.fields() == fields
    and goals.size == rules.size
    and every at, each in goals { are_goals_of(circuit, space, each, rules[at]) }
}

// A number is in a span if it's neither before it nor after it.
pub proof fn span_is_known(encoding: Encoding, span: Span) {
  require encoding.has_span(span)
  claim encoding.knows(span.goal())
}

// A probe's values are those of the record at its point, so they can show that one is a near miss.
pub proof fn shows_near_miss(
  encoding: Encoding,
  probe: Probe,
  literals: [Literal],
  chosen: [Size],
  goal: Goal,
  missed: Size,
) {
  require encoding.knows(goal), encoding.is_at_a_record(probe)
  require encoding.are_literals_for(literals, chosen, goal), missed < chosen.size
  require every at, literal in literals { at == missed or probe.assignment().makes_true(literal) }
  claim encoding.has_near_miss(chosen[missed], chosen, goal.condition)

  only_one_agrees(
    encoding.circuit,
    Point { ranks: probe.ranks },
    probe.assignment(),
    encoding.circuit.nodes.size,
  )
  prove every record: Record {
    if is_at(encoding.space, record, probe.ranks) {
      meets(record, goal.condition)
        and every nth, at in chosen { nth == missed or passes(record, encoding.rules[at]) }
    }
  }
}

// A point that moves within an axis still has a record.
pub proof fn moves_to_a_record(encoding: Encoding, from: Probe, to: Probe, axis: Size, rank: Int) {
  require encoding.is_at_a_record(from), to.gates.nodes == from.gates.nodes
  require axis < encoding.space.axes.size,
    encoding.space.axes[axis].low <= rank <= encoding.space.axes[axis].high
  require to.ranks.size == from.ranks.size
  require every at, each in to.ranks {
    each == if at == axis { rank } else { from.ranks[at] }
  }

  claim encoding.is_at_a_record(to)

  line = encoding.space.axes[axis]
  prove every record: Record {
    if is_at(encoding.space, record, from.ranks) { encoding.is_at_a_record(to) }
  } by {
    moved = with_value(record, line.field.name, line.value_at(rank))
    prove every other, each in encoding.space.axes {
      moved.get(each.field.name)
        == if other == axis { some(line.value_at(rank)) } else { record.get(each.field.name) }
    }

    prove is_at(encoding.space, moved, to.ranks)
  }
}
