// A rule set in the solver's terms, with each domain divided into pieces at the values that the
// rules mention. No rule can tell two values of one piece apart, so one stands for them all.

import ../common/names { Names }
import ../input/problem { Problem }
import ../input/rules {
  Condition, Field, Record, Rule, Value, can_be_audited, fields_mentioned_by, fits, fits_field,
  have_distinct_names, is_within, max_levels, meets, passes, suits,
}
import ../output/report { is_in_domain, is_valid }
import ../solver/logic { Assignment, Clause, Literal }
import ./circuit { Circuit, Point, moving_within_cuts, only_one_agrees }
import ./conditions { above, at_least, between, describes, encode, point_of, stands_for }
import ./mentions { Mentions }
import ./probe { Probe }
import ./space { Axis, Space }

part proofs/encoding

// A kind of record that can be searched for, in the user's terms and in the solver's, where all of
// the literals have to hold.
pub data Goal { condition: Condition, literals: List<Literal> }

// The records that a rule applies to, those that it rejects, and those that it doesn't.
pub data RuleGoals { applies: Goal, rejects: Goal, accepts: Literal }

// A field that's narrowed to one of its pieces. The literals say where a record's value is.
pub data Piece { field: Field, example_rank: Int, before: Literal, within: Literal, after: Literal }

pub fn Piece.inside(self) -> Goal {
  Goal { condition: @field.as_condition(), literals: [@within] }
}

pub fn Piece.outside(self) -> Goal {
  Goal { condition: :negated(@field.as_condition()), literals: [@within.opposite()] }
}

// The numbers of one or more neighboring pieces of a range, including both ends.
pub data Span { field: Text, low: Int, high: Int, before: Literal, after: Literal }
  where low <= high

// Returns none for a piece that holds categories.
pub fn Piece.span(self) -> Span? {
  :range(low, high) = @field.domain else return none
  Span { field: @field.name, low, high, before: @before, after: @after }
}

// Returns the two as one, if `next` starts right after this one ends.
pub fn Span.joined(self, next: Span) -> Span? {
  if next.field != @field or @high.checked_add(1) != next.low { return none }
  Span { ..self, high: next.high, after: next.after }
}

pub fn Span.goal(self) -> Goal {
  Goal {
    condition: :between(@field, @low, @high),
    literals: [@before.opposite(), @after.opposite()],
  }
}

pub type Encoding {
  pub readonly fields: List<Field>,
  pub readonly rules: List<Rule>,
  pub readonly anything: Goal,
  pub readonly rule_goals: List<RuleGoals>,
  pub readonly pieces: List<Piece>,  // In order of field, and then of rank.
  pub readonly space: Space,
  pub readonly circuit: Circuit,
}
  claim every record: Record { @space.has(record) == fits(record, @fields) }
  claim have_distinct_names(@rules)
  claim @anything.condition == :all_of([]) and is_encoded(@circuit, @space, @anything)
  claim @rule_goals.size == @rules.size
  claim every at, goals in @rule_goals { are_goals_of(@circuit, @space, goals, @rules[at]) }
  claim every piece in @pieces { is_piece(@circuit, @space, piece) }
  claim every piece in @pieces {
    any field in @fields { piece.is_part_of(field) }
  }
  claim every field in @fields { cover(@pieces, field) }
  claim every piece in @pieces { piece.is_uniform(@fields, @rules) }

pub fn Encoding.new(fields: [Field], rules: [Rule]) -> Encoding fails Problem {
  claim succeeds == can_be_audited(fields, rules)
  claim if succeeds { result.fields == fields and result.rules == rules }

  check_depth(rules)  // This comes before anything else reads a condition.
  space = Space.new(fields, Mentions.new(rules))
  names = Names.new(rules.map(rule => rule.name)) catch e { fail :repeated_rule(e.name) }
  prove every at, rule in rules { names.position(rule.name) == at }
  prove space.fields() == fields

  var circuit = Circuit.new(), rule_goals = List<RuleGoals>()
  anything = Goal { condition: :all_of([]), literals: [circuit.all([])] }
  for rule in rules { rule_goals.push(encode_rule(edit circuit, space, rule)) }

  spec undivided = circuit
  pieces = divide(edit circuit, space)
  prove every piece in pieces { piece.is_uniform(fields, rules) } by {
    uncut_is_uniform(undivided, space, fields, rules, rule_goals, piece)
  }

  Encoding { fields, rules, anything, rule_goals, pieces, space, circuit }
}

fn check_depth(rules: [Rule]) fails Problem {
  claim succeeds == every rule in rules {
    is_within(rule.when, max_levels) and is_within(rule.then, max_levels)
  }

  for rule in rules {
    if rule.when.is_deeper_than(max_levels) or rule.then.is_deeper_than(max_levels) {
      fail :too_deep(rule.name)
    }
  }
}

fn encode_rule(edit circuit: Circuit, space: Space, rule: Rule) -> RuleGoals fails Problem {
  claim succeeds == (suits(rule.when, space.fields()) and suits(rule.then, space.fields()))
  claim circuit.extends(old circuit)
  claim if succeeds { are_goals_of(circuit, space, result, rule) }

  breach = Condition.all_of([rule.when, :negated(rule.then)])
  applies = encode(edit circuit, space, rule.name, rule.when)
  rejects = encode(edit circuit, space, rule.name, breach)
  RuleGoals {
    applies: Goal { condition: rule.when, literals: [applies] },
    rejects: Goal { condition: breach, literals: [rejects] },
    accepts: rejects.opposite(),
  }
}

// Returns the pieces that the circuit's cuts leave.
fn divide(edit circuit: Circuit, space: Space) -> List<Piece> {
  claim circuit.extends(old circuit)
  claim every piece in result {
    is_piece(circuit, space, piece) and is_uncut(old circuit, space, piece)
  }

  claim every piece in result {
    any axis in space.axes { piece.is_part_of(axis.field) }
  }

  claim every axis in space.axes { cover(result, axis.field) }

  var pieces = List<Piece>()
  for axis, lows in piece_starts(circuit, space) {
    pieces.append(divide_axis(edit circuit, space, axis, lows))
  }

  pieces
}

// Returns the first rank of each piece, for each axis.
fn piece_starts(circuit: Circuit, space: Space) -> List<List<Int>> {
  claim result.size == space.axes.size
  claim every axis, lows in result { lows.first() == space.axes[axis].low }
  claim every axis, lows in result {
    every rank: Int {
      if circuit.is_cut_at(axis, rank) { lows.has(rank) }
    }
  }

  var starts: List<List<Int>> = space.axes.map(axis => [axis.low])
  cuts = circuit.cuts()
  for done, cut in cuts {
    invariant every each in cuts[..done] {
      each.axis < starts.size and starts[each.axis].has(each.rank)
    }

    starts[cut.axis].push(cut.rank)
  }

  starts
}

fn divide_axis(edit circuit: Circuit, space: Space, axis: Size, lows: [Int]) -> List<Piece> {
  proved require axis < space.axes.size, lows.first() == space.axes[axis].low
  claim circuit.extends(old circuit)
  claim every piece in result {
    is_piece(circuit, space, piece) and piece.is_part_of(space.axes[axis].field)
  }

  claim cover(result, space.axes[axis].field)
  claim every piece in result {
    every low in lows { is_on_one_side(space.axes[axis], piece, low) }
  }

  spec line = space.axes[axis]
  var pieces = List<Piece>()
  for at, low in lows {
    invariant every done in 0..at {
      if at < lows.size { lows[done] < lows[at] }
    }

    invariant every piece in pieces {
      every done in 0..at { is_on_one_side(line, piece, lows[done]) }
    }

    invariant every piece in pieces {
      every value: Value {
        if at < lows.size and piece.field.domain.has(value) { line.rank_of(value) < lows[at] }
      }
    }

    invariant every value: Value {
      if line.field.domain.has(value) and (at == lows.size or line.rank_of(value) < lows[at]) {
        any piece in pieces { piece.field.domain.has(value) }
      }
    }

    high = if at + 1 < lows.size { lows[at + 1] - 1 } else { space.axes[axis].high }
    pieces.push(encode_piece(edit circuit, space, axis, low, high))
  }

  pieces
}

fn encode_piece(edit circuit: Circuit, space: Space, axis: Size, low: Int, high: Int) -> Piece {
  require axis < space.axes.size, space.axes[axis].low <= low <= high <= space.axes[axis].high
  claim circuit.extends(old circuit) and is_piece(circuit, space, result)
  claim result.is_part_of(space.axes[axis].field)
  claim every value: Value {
    result.field.domain.has(value)
      == (space.axes[axis].field.domain.has(value)
        and low <= space.axes[axis].rank_of(value) <= high)
  }

  field = space.axes[axis].narrowed(low, high)
  before = at_least(edit circuit, space, axis, low).opposite()
  within = between(edit circuit, space, axis, low, high)
  after = above(edit circuit, space, axis, high)

  // The value nearest to 0 is the easiest to read in an example.
  example_rank = 0.clamp(low, high)
  Piece { field, example_rank, before, within, after }
}

// Returns the position of every rule.
pub fn Encoding.all_rules(self) -> List<Size> {
  claim result.size == @rules.size and every at, position in result { position == at }

  List.filled_by(@rules.size, at => Size(at))
}

pub fn Encoding.names_of(self, chosen: [Size]) -> List<Text> {
  proved require @has_rules(chosen)
  claim result.size == chosen.size and every k, at in chosen { result[k] == @rules[at].name }

  chosen.map(at => @rules[at].name)
}

// Returns the positions of the fields that a rule mentions.
pub fn Encoding.axes_of(self, rule: Size) -> List<Size> {
  fields_mentioned_by(@rules[rule])
    .map(field => @space.find(field) else panic("a rule's fields exist"))
}

pub fn Encoding.variable_count(self) -> u32 { @circuit.variable_count() }

pub fn Encoding.clauses(self) -> List<Clause> {
  claim @implies(result)

  @circuit.clauses()
}

// Returns a rank on each axis, from the pieces that a solution of the clauses has chosen.
pub fn Encoding.ranks_for(self, values: [Bool]) -> List<Int> {
  var ranks = List<Int>()
  for piece in @pieces {
    literal = piece.within
    if values[literal.variable] == literal.is_positive { ranks.push(piece.example_rank) }
  }

  ranks
}

// The claims above are written in terms of these definitions, which are never compiled.

pub spec fn Encoding.has_rules(self, chosen: [Size]) -> Bool {
  every at in chosen { at < @rules.size }
}

// The record is inside the domains, passes the chosen rules and meets the condition.
pub spec fn Encoding.is_example(
  self,
  record: Record,
  chosen: [Size],
  condition: Condition,
) -> Bool {
  fits(record, @fields)
    and (every at in chosen { at < @rules.size and passes(record, @rules[at]) })
    and meets(record, condition)
}

pub spec fn Encoding.rule_out(self, chosen: [Size], condition: Condition) -> Bool {
  @has_rules(chosen) and every record: Record { not @is_example(record, chosen, condition) }
}

// For each needed rule, some record meets the condition and passes the other chosen ones.
pub spec fn Encoding.have_near_misses(
  self,
  needed: Set<Size>,
  chosen: [Size],
  condition: Condition,
) -> Bool {
  every rule in needed { @has_near_miss(rule, chosen, condition) }
}

pub spec fn Encoding.has_near_miss(self, rule: Size, chosen: [Size], condition: Condition) -> Bool {
  any record: Record {
    fits(record, @fields) and meets(record, condition) and every at in chosen {
      at == rule or (at < @rules.size and passes(record, @rules[at]))
    }
  }
}

pub spec fn Encoding.is_at_a_record(self, probe: Probe) -> Bool {
  probe.gates.nodes == @circuit.nodes and any record: Record { is_at(@space, record, probe.ranks) }
}

spec fn is_at(space: Space, record: Record, ranks: [Int]) -> Bool {
  space.has(record) and point_of(space, record).ranks == ranks
}

// They say that each of the chosen rules accepts a record, and then that it meets the goal.
pub spec fn Encoding.are_literals_for(
  self,
  literals: [Literal],
  chosen: [Size],
  goal: Goal,
) -> Bool {
  @has_rules(chosen)
    and literals.size == chosen.size + goal.literals.size
    and (every nth, at in chosen { literals[nth] == @rule_goals[at].accepts })
    and every nth, literal in goal.literals { literals[chosen.size + nth] == literal }
}

pub spec fn Encoding.are_named_in(self, names: [Text], chosen: [Size]) -> Bool {
  every name in names {
    any at in chosen { at < @rules.size and @rules[at].name == name }
  }
}

// The chosen rules reject every record that the whole set does.
pub spec fn Encoding.are_enough(self, chosen: [Size]) -> Bool {
  @has_rules(chosen) and every record: Record {
    if @is_example(record, chosen, :all_of([])) { is_valid(record, @fields, @rules) }
  }
}

// What the solver's variables are for a record.
pub spec fn Encoding.assignment_for(self, record: Record) -> Assignment {
  claim if fits(record, @fields) { describes(@circuit, @space, result, record) }

  @circuit.assignment_at(point_of(@space, record))
}

// The clauses rule out no record.
pub spec fn Encoding.implies(self, clauses: [Clause]) -> Bool {
  every record: Record {
    if fits(record, @fields) { @assignment_for(record).satisfies_all(clauses) }
  }
}

// The goal's two halves mean the same.
pub spec fn Encoding.knows(self, goal: Goal) -> Bool {
  every record: Record {
    if fits(record, @fields) {
      @assignment_for(record).makes_all_true(goal.literals) == meets(record, goal.condition)
    }
  }
}

// The span is part of its field's domain, and its literals mean what they say.
pub spec fn Encoding.has_span(self, span: Span) -> Bool {
  is_in_domain(@fields, span.field, :number(span.low))
    and is_in_domain(@fields, span.field, :number(span.high))
    and stands_for(@circuit, @space, span.before, :below(span.field, span.low))
    and stands_for(@circuit, @space, span.after, :above(span.field, span.high))
}

pub spec fn Piece.is_part_of(self, field: Field) -> Bool {
  @field.name == field.name and @field.domain.is_well_formed() and every value: Value {
    if @field.domain.has(value) { field.domain.has(value) }
  }
}

// No rule can tell the piece's values apart.
pub spec fn Piece.is_uniform(self, fields: [Field], rules: [Rule]) -> Bool {
  every record: Record {
    every value: Value {
      if fits(record, fields) and fits_field(record, @field) and @field.domain.has(value) {
        has_twin(fields, rules, record, @field.name, value)
      }
    }
  }
}

// Some record that has this value passes just the rules that `record` does.
pub spec fn has_twin(
  fields: [Field],
  rules: [Rule],
  record: Record,
  field: Text,
  value: Value,
) -> Bool {
  any twin: Record {
    fits(twin, fields)
      and twin.get(field) == value
      and every rule in rules { passes(twin, rule) == passes(record, rule) }
  }
}

// Each of the field's values is in one of its pieces.
pub spec fn cover(pieces: [Piece], field: Field) -> Bool {
  every value: Value {
    if field.domain.has(value) {
      any piece in pieces {
        piece.field.name == field.name and piece.field.domain.has(value)
      }
    }
  }
}

spec fn is_encoded(circuit: Circuit, space: Space, goal: Goal) -> Bool {
  goal.literals is [literal] and stands_for(circuit, space, literal, goal.condition)
}

spec fn are_goals_of(circuit: Circuit, space: Space, goals: RuleGoals, rule: Rule) -> Bool {
  is_encoded(circuit, space, goals.applies)
    and is_encoded(circuit, space, goals.rejects)
    and goals.accepts == goals.rejects.literals[0].opposite()
    and goals.applies.condition == rule.when
    and every record: Record {
      meets(record, goals.rejects.condition) != passes(record, rule)
    }
}

spec fn is_piece(circuit: Circuit, space: Space, piece: Piece) -> Bool {
  stands_for(circuit, space, piece.within, piece.field.as_condition())
    and if piece.field.domain is :range(low, high) {
      stands_for(circuit, space, piece.before, :below(piece.field.name, low))
        and stands_for(circuit, space, piece.after, :above(piece.field.name, high))
    }
}

// The piece is on some axis, and no cut passes through it.
spec fn is_uncut(circuit: Circuit, space: Space, piece: Piece) -> Bool {
  any at, axis in space.axes {
    piece.is_part_of(axis.field) and every rank: Int {
      if circuit.is_cut_at(at, rank) { is_on_one_side(axis, piece, rank) }
    }
  }
}

spec fn is_on_one_side(axis: Axis, piece: Piece, rank: Int) -> Bool {
  (every value: Value {
    if piece.field.domain.has(value) { axis.rank_of(value) < rank }
  })
    or every value: Value {
      if piece.field.domain.has(value) { axis.rank_of(value) >= rank }
    }
}
