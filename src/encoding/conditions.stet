// Turns a condition into a literal of a circuit, cutting each axis at the values that it mentions.

import ../input/problem { Problem }
import ../input/rules { Condition, Record, has_categories, has_range, meets, suits }
import ../solver/logic { Assignment, Literal }
import ./circuit { Circuit, Point }
import ./space { Space }

// `rule` is the name to give in a Problem.
pub fn encode(edit circuit: Circuit, space: Space, rule: Str, condition: Condition) -> Literal
    fails Problem {
  claim circuit.extends(old circuit)
  claim succeeds == suits(condition, space.fields())
  claim if succeeds { stands_for(circuit, space, result, condition) }

  match condition {
    :below(field, limit) =>
      at_least(edit circuit, space, range_axis(space, rule, field), limit).opposite()
    :at_most(field, limit) =>
      above(edit circuit, space, range_axis(space, rule, field), limit).opposite()
    :equals(field, number) =>
      between(edit circuit, space, range_axis(space, rule, field), number, number)
    :at_least(field, limit) => at_least(edit circuit, space, range_axis(space, rule, field), limit)
    :above(field, limit) => above(edit circuit, space, range_axis(space, rule, field), limit)
    :between(field, low, high) =>
      between(edit circuit, space, range_axis(space, rule, field), low, high)
    :one_of(field, names) => one_of(edit circuit, space, rule, field, names)
    :all_of(parts) => circuit.all(encode_each(edit circuit, space, rule, parts))
    :any_of(parts) => circuit.any(encode_each(edit circuit, space, rule, parts))
    :negated(inner) => encode(edit circuit, space, rule, inner).opposite()
  }
}

fn encode_each(edit circuit: Circuit, space: Space, rule: Str, parts: [Condition]) -> List<Literal>
    fails Problem {
  claim circuit.extends(old circuit)
  claim succeeds == every part in parts { suits(part, space.fields()) }
  claim if succeeds {
    result.size == parts.size
      and every at, literal in result { stands_for(circuit, space, literal, parts[at]) }
  }

  var literals = List<Literal>()
  for done, part in parts {
    invariant circuit.extends(old circuit) and literals.size == done

    literals.push(encode(edit circuit, space, rule, part))
  }

  literals
}

fn range_axis(space: Space, rule: Str, field: Str) -> Size fails Problem {
  claim succeeds == has_range(space.fields(), field)

  axis = space.find(field) else fail :unknown_field(rule, field)
  if space.axes[axis].field.domain is not :range(_, _) { fail :not_a_range(rule, field) }
  axis
}

fn one_of(edit circuit: Circuit, space: Space, rule: Str, field: Text, names: List<Text>) -> Literal
    fails Problem {
  claim circuit.extends(old circuit)
  claim succeeds == has_categories(space.fields(), field, names)
  claim if succeeds { stands_for(circuit, space, result, :one_of(field, names)) }

  axis = space.find(field) else fail :unknown_field(rule, field)
  if space.axes[axis].field.domain is not :categories(_) { fail :not_categories(rule, field) }

  var ranks = List<Size>()
  for done, name in names {
    invariant ranks.size == done
    invariant every at, rank in ranks { space.axes[axis].categories.position(names[at]) == rank }

    rank = space.axes[axis].categories.position(name) else fail :unknown_category(rule, field, name)
    ranks.push(rank)
  }

  among(edit circuit, space, axis, ranks)
}

// Neighboring ranks are tested together, so that the axis isn't cut between them.
fn among(edit circuit: Circuit, space: Space, axis: Size, ranks: [Size]) -> Literal {
  require axis < space.axes.size
  claim circuit.extends(old circuit) and circuit.has(result)
  claim every record: Record {
    every assignment: Assignment {
      if describes(circuit, space, assignment, record) {
        assignment.makes_true(result)
          == any rank in ranks { rank == space.axes[axis].rank_in(record) }
      }
    }
  }

  intervals = intervals_of(ranks)
  var choices = List<Literal>()
  for done, interval in intervals {
    invariant circuit.extends(old circuit) and choices.size == done
    invariant every at, choice in choices {
      spans(circuit, space, choice, axis, intervals[at].low, intervals[at].high)
    }

    choices.push(between(edit circuit, space, axis, interval.low, interval.high))
  }

  circuit.any(choices)
}

data Interval { low: Size, high: Size }

fn intervals_of(ranks: [Size]) -> List<Interval> {
  claim every rank: Size { is_in_any(result, rank) == ranks.has(rank) }

  sorted = ranks.sorted()
  var intervals = List<Interval>()
  for done, rank in sorted {
    invariant every each: Size { is_in_any(intervals, each) == sorted[..done].has(each) }
    invariant if intervals.last() is some(last) {
      done > 0 and last.low <= last.high == sorted[done - 1]
    }

    if edit intervals.last() is some(last) and rank <= last.high + 1 {
      last.high = rank
    } else {
      intervals.push(Interval { low: rank, high: rank })
    }
  }

  intervals
}

// Returns a literal for the ranks from `low` to `high` on an axis, including both.
pub fn between(edit circuit: Circuit, space: Space, axis: Size, low: Int, high: Int) -> Literal {
  require axis < space.axes.size
  claim circuit.extends(old circuit) and spans(circuit, space, result, axis, low, high)

  start = at_least(edit circuit, space, axis, low)
  end = above(edit circuit, space, axis, high)
  circuit.all([start, end.opposite()])
}

// A cut is only made inside the domain, so that there are values on both sides of it.
pub fn at_least(edit circuit: Circuit, space: Space, axis: Size, rank: Int) -> Literal {
  require axis < space.axes.size
  claim circuit.extends(old circuit) and spans(circuit, space, result, axis, rank, Int.max_value())

  if rank <= space.axes[axis].low { return circuit.all([]) }
  if rank > space.axes[axis].high { return circuit.any([]) }
  circuit.cut(axis, rank)
}

pub fn above(edit circuit: Circuit, space: Space, axis: Size, rank: Int) -> Literal {
  require axis < space.axes.size
  claim circuit.extends(old circuit)
  claim spans(circuit, space, result, axis, rank + 1, Int.max_value())

  if rank >= space.axes[axis].high { return circuit.any([]) }
  at_least(edit circuit, space, axis, rank + 1)
}

// The claims above are written in terms of these definitions, which are never compiled.

spec fn is_in_any(intervals: [Interval], rank: Int) -> Bool {
  any interval in intervals { interval.low <= rank <= interval.high }
}

pub spec fn point_of(space: Space, record: Record) -> Point {
  Point { ranks: space.axes.map(axis => axis.rank_in(record)) }
}

// The record is inside the domains, and the assignment is what the circuit makes of it.
pub spec fn describes(
  circuit: Circuit,
  space: Space,
  assignment: Assignment,
  record: Record,
) -> Bool {
  space.has(record) and circuit.agrees(assignment, point_of(space, record))
}

// The literal is true of exactly the records that meet the condition.
pub spec fn stands_for(
  circuit: Circuit,
  space: Space,
  literal: Literal,
  condition: Condition,
) -> Bool {
  circuit.has(literal) and every record: Record {
    every assignment: Assignment {
      if describes(circuit, space, assignment, record) {
        assignment.makes_true(literal) == meets(record, condition)
      }
    }
  }
}

// The literal is true of exactly the records whose rank on an axis is from `low` to `high`.
pub spec fn spans(
  circuit: Circuit,
  space: Space,
  literal: Literal,
  axis: Size,
  low: Int,
  high: Int,
) -> Bool {
  circuit.has(literal) and axis < space.axes.size and every record: Record {
    every assignment: Assignment {
      if describes(circuit, space, assignment, record) {
        assignment.makes_true(literal) == (low <= space.axes[axis].rank_in(record) <= high)
      }
    }
  }
}
