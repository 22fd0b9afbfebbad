// Every question in an audit has one form: is there a record that these rules accept, and that
// meets this goal? This module asks the solver, keeps to the budget, and checks each record that it
// finds.

import ./encoding { Encoding, Goal }
import ./report { Cause, rule_out }
import ./rules { Condition, Record, fits, meets, passes }
import ./solver { Solver, is_refuted }

// How much searching an audit may do, in steps. A step is one look at one part of a rule, so the
// same budget always gives the same report.
pub data Budget {
  // Up to half of this may go to making explanations shorter.
  total: Size = 5_000_000_000,
  // This keeps one hard question from using up the total.
  per_question: Size = 100_000_000,
}

// Rules are given by position. `impossible` has some of those that were asked about, which are
// enough to make it so.
pub type Answer = found(Record) | impossible(List<Size>) | undecided

// Rules that make a goal impossible. Near miss n is a record that meets the goal, and that only
// rule n of them rejects. If every rule has one, then none of them can be left out.
pub data Explanation { rules: List<Size>, near_misses: List<Record> }

pub fn Explanation.is_minimal(self) -> Bool { @near_misses.size == @rules.size }

pub type Examiner {
  pub readonly encoding: Encoding,
  solver: Solver,
  budget: Budget,
  spent: Int = 0,
  spent_explaining: Int = 0,  // This is part of `spent`.
}
  claim @encoding.implies(@solver.given())

pub fn Examiner.new(take encoding: Encoding, budget: Budget) -> Examiner {
  claim identical(result.encoding, old encoding)

  solver = Solver.new(encoding.variable_count(), encoding.clauses())
  Examiner { encoding, solver, budget }
}

pub fn Examiner.ask(edit self, chosen: [Size], goal: Goal) -> Answer {
  proved require @encoding.has_rules(chosen), @encoding.knows(goal)
  claim identical(@encoding, old @encoding)
  claim if result is :found(record) { @encoding.is_example(record, chosen, goal.condition) }
  claim if result is :impossible(core) {
    (every at in core { chosen.has(at) }) and @encoding.rule_out(core, goal.condition)
  }

  max_steps = min(@budget.per_question, @budget.total - @spent)
  if max_steps <= 0 { return :undecided }

  // The goal comes last, so that a rule has the same position here as in `chosen`.
  var assumptions = chosen.map(at => @encoding.rule_goals[at].rejects.literal.opposite())
  assumptions.push(goal.literal)
  outcome = @solver.solve(assumptions, max_steps)
  @spent += @solver.steps_taken()

  match outcome {
    :satisfied(values) => :found(checked(@encoding, @encoding.record_for(values), chosen, goal))
    :refuted(core) => :impossible(core.filter(at => at < chosen.size).map(at => chosen[at]))
    :unfinished => :undecided
  }
}

fn checked(encoding: Encoding, take record: Record, chosen: [Size], goal: Goal) -> Record {
  proved require encoding.has_rules(chosen)
  claim encoding.is_example(result, chosen, goal.condition)

  is_example = encoding.fields.all(field => field.accepts(record))
    and chosen.all(at => encoding.rules[at].accepts(record))
    and goal.condition.is_met_by(record)
  if not is_example { panic("the search finds what it was asked for") }
  record
}

// Takes rules that make a goal impossible, and leaves out as many as it can. That takes a question
// for each rule, so it stops at half of the budget, to leave the rest for finding things.
pub fn Examiner.explain(edit self, culprits: [Size], goal: Goal) -> Explanation {
  proved require @encoding.knows(goal), @encoding.rule_out(culprits, goal.condition)
  claim identical(@encoding, old @encoding)
  claim every at in result.rules { culprits.has(at) }
  claim @encoding.rule_out(result.rules, goal.condition)

  var suspects = copy culprits, near_misses = List<Record>()
  while near_misses.size < suspects.size and @spent_explaining < @budget.total / 2 {
    invariant every at in suspects { culprits.has(at) }

    // So the explanation is true wherever the budget stops it.
    invariant @encoding.rule_out(suspects, goal.condition)

    next = near_misses.size
    spent_before = @spent
    answer = @ask(suspects[..next] + suspects[next + 1..], goal)
    @spent_explaining += @spent - spent_before

    match answer {
      :found(record) => near_misses.push(record)
      // Those that have a near miss can't be left out, so they still come first.
      :impossible(fewer) => suspects = fewer
      :undecided => break
    }
  }

  Explanation { rules: suspects, near_misses }
}

// Explains why a goal is impossible, for a report.
pub fn Examiner.cause(edit self, culprits: [Size], goal: Goal) -> Cause {
  proved require @encoding.knows(goal), @encoding.rule_out(culprits, goal.condition)
  claim identical(@encoding, old @encoding)
  claim rule_out(@encoding.fields, @encoding.rules, result.rules, goal.condition)
  claim @encoding.are_named_in(result.rules, culprits)

  explanation = @explain(culprits, goal)
  Cause { rules: @encoding.names_of(explanation.rules), is_minimal: explanation.is_minimal() }
}
