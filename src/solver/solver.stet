// Answers many questions about one set of clauses, each of the form "can these literals all hold?"

import ../common/order { is_ascending, is_in_order }
import ./knowledge { Knowledge }
import ./logic { Assignment, Clause, Literal }
import ./search { Refutation, Search }

pub type Satisfiability =
  | satisfied(values: List<Bool>)
  | refuted(assumptions: List<Size>)  // The positions of some that can't all hold, in order.
  | unfinished

pub type Solver {
  knowledge: Knowledge,
  search: Search,
  variable_count: u32,
  // A search starts over after this many conflicts, and then after half as many again each time.
  first_restart: Int = 100,
  // Learned clauses help with later questions, but each slows the search a little. So they're
  // dropped between questions, once there are more than this.
  max_kept_lessons: Size = 5000,
}

pub spec fn Solver.given(self) -> [Clause] { @knowledge.given() }

pub fn Solver.new(variable_count: u32, take clauses: List<Clause>) -> Solver {
  claim result.given() == old clauses

  search = Search.new(variable_count, clauses)
  Solver { knowledge: Knowledge.new(clauses), search, variable_count }
}

// The number of steps that the last question took.
pub fn Solver.steps_taken(self) -> Int { @search.steps }

// Gives up once it has taken `max_steps`. It only looks at the count between passes over the
// clauses, so it may go over by one pass.
pub fn Solver.solve(edit self, assumptions: [Literal], max_steps: Int) -> Satisfiability {
  claim @given() == (old self).given()
  claim if result is :unfinished { @steps_taken() >= max_steps }
  claim if result is :refuted(core) {
    is_refuted(@given(), assumptions, core) and is_ascending(core)
  }

  if @knowledge.clauses.size - @knowledge.given_count > @max_kept_lessons {
    @knowledge.forget_learned()
    @search = Search.new(@variable_count, @knowledge.clauses)
  }

  if @search.start(@knowledge.clauses, assumptions) is some(refutation) {
    return :refuted(checked_core(@knowledge, assumptions, refutation))
  }

  var conflicts = 0, restart_at = @first_restart
  while @search.steps < max_steps {
    invariant @given() == (old self).given()

    conflict = @search.propagate(@knowledge.clauses) else {
      if conflicts >= restart_at {
        @search.back_to(0)
        (conflicts, restart_at) = (0, restart_at + restart_at / 2)
      }

      if @search.guess() { continue }
      return :satisfied(@search.values)
    }

    if @search.level() == 0 {
      refutation = @search.refutation(@knowledge.clauses, conflict)
      return :refuted(checked_core(@knowledge, assumptions, refutation))
    }

    conflicts += 1
    lesson = @search.lesson(@knowledge.clauses, conflict)
    at = @knowledge.learn(lesson.clause, lesson.reasons)
      else panic("the search's lessons are sound")
    @search.apply_lesson(@knowledge.clauses, at)
  }

  :unfinished
}

fn checked_core(
  knowledge: Knowledge,
  assumptions: [Literal],
  refutation: Refutation,
) -> List<Size> {
  claim is_refuted(knowledge.given(), assumptions, result) and is_ascending(result)

  if not is_in_order(refutation.assumptions) { panic("the search lists assumptions in order") }
  assumed = refutation.assumptions.map(at => assumptions[at])
  if not knowledge.refutes(assumed, refutation.reasons) {
    panic("the search's refutations are sound")
  }

  refutation.assumptions
}

// No assignment satisfies the clauses and the assumptions whose positions are in `core`.
pub spec fn is_refuted(clauses: [Clause], assumptions: [Literal], core: [Size]) -> Bool {
  (every at in core { at < assumptions.size }) and every assignment: Assignment {
    if assignment.satisfies_all(clauses) {
      any at in core { not assignment.makes_true(assumptions[at]) }
    }
  }
}
