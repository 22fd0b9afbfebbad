// The state of a search by conflict-driven clause learning: the values chosen so far, and why.
//
// The search alternates between a guess and the values that the clauses then force. The number of
// guesses in force is the *level*. Level 0 has only the assumptions and what follows from them.
// Nothing here is trusted, since solver.stet has each conclusion checked.

import ./agenda { Agenda }
import ./logic { Clause, Literal }

// Why a variable has its value. An assumption and a clause are given by position.
type Reason = guess | assumption(Size) | clause(Size)

// A clause that has to be looked at when a certain literal becomes false, unless `other`, which is
// another of its literals, is true. Most clauses are pairs, and then the watch says all there is.
type Watch { clause: Size, other: Literal, is_pair: Bool }

// A clause that would have avoided a conflict, and the clauses that it follows from.
pub data Lesson { clause: Clause, reasons: List<Size> }

// The assumptions that can't all hold, and the clauses that show it.
pub data Refutation { assumptions: List<Size>, reasons: List<Size> }

pub type Search {
  // The work done since `start`: one step for each value that's set and each literal looked at.
  pub readonly steps: Int = 0,

  // Each variable's value, or the one that it last had, which is the next guess for it.
  pub readonly values: List<Bool>,
  is_true: List<Bool>,  // By `slot`.
  levels: List<Size>,
  reasons: List<Reason>,
  is_marked: List<Bool>,  // All false, except while a conflict is traced.
  agenda: Agenda,

  // The true literals in order, where each guess is among them, and how many have been followed up.
  trail: List<Literal> = [],
  guesses: List<Size> = [],
  followed: Size = 0,

  // A clause can't force a value while two of its literals aren't false, so only two are watched.
  watches: List<List<Watch>>,        // By `slot`.
  watched: List<(Size, Size)> = [],  // Each clause's two, by position.
  short_clauses: List<Size> = [],    // Those that don't have two different literals.
}

fn slot(literal: Literal) -> Int { 2 * Int(literal.variable) + Int(literal.is_positive) }

pub fn Search.new(variable_count: u32, clauses: [Clause]) -> Search {
  var search = Search {
    values: List.filled(variable_count, false),
    is_true: List.filled(2 * Int(variable_count), false),
    levels: List.filled(variable_count, Size(0)),
    reasons: List.filled(variable_count, Reason.guess),
    is_marked: List.filled(variable_count, false),
    agenda: Agenda.new(variable_count),
    watches: List.filled(2 * Int(variable_count), List<Watch>()),
  }

  for clause in clauses { search.watch(clause) }
  search
}

// Starts to watch the clause that comes after those watched so far.
fn Search.watch(edit self, clause: Clause) {
  at = @watched.size
  second = clause.find_where(literal => literal != clause[0]) else {
    @watched.push((0, 0))
    @short_clauses.push(at)
    return
  }

  @watched.push((0, second))
  is_pair = clause.size == 2
  @watches[slot(clause[0])].push(Watch { clause: at, other: clause[second], is_pair })
  @watches[slot(clause[second])].push(Watch { clause: at, other: clause[0], is_pair })
}

// Begins a new question. Returns a refutation if the assumptions fail at once.
pub fn Search.start(edit self, clauses: [Clause], assumptions: [Literal]) -> Refutation? {
  @undo_from(0)
  @guesses.clear()
  @steps = assumptions.size

  for at, literal in assumptions {
    if @is_false(literal) {
      :assumption(rival) = @reasons[literal.variable] else panic("only assumptions are set so far")
      return Refutation { assumptions: [rival, at], reasons: [] }
    }

    if not @is_true[slot(literal)] { @set(literal, :assumption(at)) }
  }

  for at in copy @short_clauses {
    clause = clauses[at]
    if clause.is_empty() or @is_false(clause[0]) { return @refutation(clauses, at) }
    if not @is_true[slot(clause[0])] { @set(clause[0], :clause(at)) }
  }

  none
}

pub fn Search.level(self) -> Size { @guesses.size }

// Guesses a value for one more variable. Returns false if they all have one.
pub fn Search.guess(edit self) -> Bool {
  variable = @agenda.next(each => has_value(@is_true, each)) else return false
  @guesses.push(@trail.size)
  @set(Literal { variable, is_positive: @values[variable] }, :guess)
  true
}

fn has_value(is_true: [Bool], variable: u32) -> Bool {
  literal = Literal { variable, is_positive: true }
  is_true[slot(literal)] or is_true[slot(literal.opposite())]
}

fn Search.is_false(self, literal: Literal) -> Bool { @is_true[slot(literal.opposite())] }

fn Search.set(edit self, literal: Literal, reason: Reason) {
  @steps += 1
  @is_true[slot(literal)] = true
  @values[literal.variable] = literal.is_positive
  @levels[literal.variable] = @level()
  @reasons[literal.variable] = reason
  @trail.push(literal)
}

// Undoes every guess after the first `level`, and what followed from them.
pub fn Search.back_to(edit self, level: Size) {
  if level >= @level() { return }
  @undo_from(@guesses[level])
  @guesses.truncate(level)
}

fn Search.undo_from(edit self, start: Size) {
  for literal in @trail[start..] {
    @is_true[slot(literal)] = false
    @agenda.restore(literal.variable)
  }

  @trail.truncate(start)
  @followed = start
}

// Sets every value that the clauses force. Returns a clause whose literals are all false, if any.
pub fn Search.propagate(edit self, clauses: [Clause]) -> Size? {
  while @followed < @trail.size {
    falsified = @trail[@followed].opposite()
    @followed += 1

    var at: Size = 0
    while @watches[slot(falsified)].get(at) is some(watch) {
      @steps += 1
      if @is_true[slot(watch.other)] {
        at += 1
        continue
      }

      id = watch.clause
      if watch.is_pair {
        if @is_false(watch.other) { return id }
        @set(watch.other, :clause(id))
        at += 1
        continue
      }

      clause = clauses[id]
      (first, second) = @watched[id]
      (lost, kept) = if clause[first] == falsified { (first, second) } else { (second, first) }
      other = clause[kept]

      if @is_true[slot(other)] {
        @watches[slot(falsified)][at].other = other
        at += 1
      } else if @find_replacement(clause, lost, other) is some(found) {
        @watched[id] = (found, kept)
        _ = @watches[slot(falsified)].swap_remove(at)
        @watches[slot(clause[found])].push(Watch { clause: id, other, is_pair: false })
      } else if @is_false(other) {
        return id
      } else {
        @set(other, :clause(id))
        at += 1
      }
    }
  }

  none
}

// Finds a literal that isn't false or `other`. It goes round from the one that was lost, since
// starting over each time would take quadratic time on a long list of categories.
fn Search.find_replacement(edit self, clause: [Literal], lost: Size, other: Literal) -> Size? {
  var at = lost
  for _ in 1..clause.size {
    @steps += 1
    at = if at + 1 == clause.size { 0 } else { at + 1 }
    if not @is_false(clause[at]) and clause[at] != other { return at }
  }

  none
}

// Traces a conflict back until only one of its causes is on the current level. The lesson's first
// literal is the opposite of that one, and its second is the most recent of the others.
pub fn Search.lesson(edit self, clauses: [Clause], conflict: Size) -> Lesson {
  var reasons: List<Size> = [conflict], marked = List<u32>(), earlier = List<Literal>()
  var pending = 0, at = @trail.size
  loop {
    for literal in clauses[reasons[reasons.size - 1]] {
      if not @mark(literal.variable, edit marked) { continue }
      if @levels[literal.variable] == @level() { pending += 1 } else { earlier.push(literal) }
    }

    at = @trail[..at].find_last_where(literal => @is_marked[literal.variable])
      else panic("a conflict has a cause on the current level")
    pending -= 1
    if pending == 0 { break }

    :clause(reason) = @reasons[@trail[at].variable] else panic("a guess is the first of its level")
    reasons.push(reason)
  }

  for variable in marked { @is_marked[variable] = false }
  @agenda.promote(marked)

  if earlier.find_max_by(literal => @levels[literal.variable]) is some(latest) {
    earlier.swap(0, latest)
  }

  earlier.insert(0, @trail[at].opposite())
  Lesson { clause: earlier, reasons: reasons.reversed() }
}

// Goes back to the level where a lesson's clause forces its first literal, and sets that.
pub fn Search.apply_lesson(edit self, clauses: [Clause], at: Size) {
  clause = clauses[at]
  @back_to(if clause.size > 1 { @levels[clause[1].variable] } else { 0 })
  @watch(clause)
  @set(clause[0], :clause(at))
}

// Traces a conflict on level 0 all the way back to the assumptions.
pub fn Search.refutation(edit self, clauses: [Clause], conflict: Size) -> Refutation {
  var assumptions = List<Size>(), reasons: List<Size> = [conflict], marked = List<u32>()
  for literal in clauses[conflict] { _ = @mark(literal.variable, edit marked) }

  for at in reverse 0..@trail.size {
    variable = @trail[at].variable
    if not @is_marked[variable] { continue }

    match @reasons[variable] {
      :assumption(position) => assumptions.push(position)
      :clause(reason) => {
        reasons.push(reason)
        for literal in clauses[reason] { _ = @mark(literal.variable, edit marked) }
      }
      :guess => panic("level 0 has no guesses")
    }
  }

  for variable in marked { @is_marked[variable] = false }
  Refutation { assumptions: assumptions.reversed(), reasons: reasons.reversed() }
}

// Returns false if the variable was marked already.
fn Search.mark(edit self, variable: u32, edit marked: List<u32>) -> Bool {
  @steps += 1
  if @is_marked[variable] { return false }
  @is_marked[variable] = true
  marked.push(variable)
  true
}
