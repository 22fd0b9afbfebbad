// Puts one question at a time to the solver, and charges its steps to the budget.

import ../encoding/encoding { Encoding, Goal }
import ../solver/solver { Solver }
import ./answers { Answer, checked_example }
import ./budget { Meter }

pub type Searcher {
  solver: Solver,
  pub meter: Meter,
  // The steps of one look at every rule, which is about what an easy question takes.
  pub readonly pass: Size,
}

pub fn Searcher.new(encoding: Encoding, meter: Meter) -> Searcher {
  claim result.is_for(encoding) and result.meter == meter

  clauses = encoding.clauses()
  pass = Size(encoding.rules.size + clauses.sum(clause => clause.size))
  Searcher { solver: Solver.new(encoding.variable_count(), clauses), meter, pass }
}

// `allowance` limits the question's steps further than the budget does.
pub fn Searcher.search(
  edit self,
  encoding: Encoding,
  chosen: [Size],
  goal: Goal,
  allowance: Int = Int.max_value(),
  is_paring: Bool = false,
) -> Answer {
  proved require @is_for(encoding), encoding.has_rules(chosen), encoding.knows(goal)
  claim @is_for(encoding)
  claim result.is_true_of(encoding, chosen, goal.condition)

  // It only gives up when the budget has run out.
  claim if result is :undecided {
    @meter.is_used_up()
      or @meter.spent - old @meter.spent >= min(@meter.budget.per_question, allowance)
  }

  claim @meter.comes_after(old @meter)
  claim is_paring or @meter.spent_paring == old @meter.spent_paring

  max_steps = min(allowance, @meter.left_for_question())
  if max_steps <= 0 { return :undecided }

  // The goal comes last, so that a rule has the same position here as in `chosen`.
  var assumptions = chosen.map(at => encoding.rule_goals[at].accepts)
  assumptions.extend(goal.literals)
  outcome = @solver.solve(assumptions, max_steps)
  @meter.charge(Size(@solver.steps_taken()), is_paring)

  match outcome {
    :satisfied(values) => {
      record = encoding.space.record_at(encoding.ranks_for(values))
      :found(checked_example(encoding, record, chosen, goal))
    }
    :refuted(core) => :impossible(core.filter(at => at < chosen.size).map(at => chosen[at]))
    :unfinished => :undecided
  }
}

// The solver's clauses rule out none of the encoding's records.
pub spec fn Searcher.is_for(self, encoding: Encoding) -> Bool { encoding.implies(@solver.given()) }
