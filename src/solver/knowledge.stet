// The clauses that the solver was given, and those that it has learned from them.
//
// The search is too intricate to trust, so it has to give reasons for whatever it concludes, and
// this module checks them. A slip in the search can then never make something seem impossible.

import ./logic { Assignment, Clause, Literal }

// `clauses` starts with the `given_count` that were given.
pub type Knowledge { pub readonly clauses: List<Clause>, pub readonly given_count: Size }
  claim @given_count <= @clauses.size

  // Nothing is learned that doesn't follow from what was given.
  claim every assignment: Assignment {
    if assignment.satisfies_all(@clauses[..@given_count]) { assignment.satisfies_all(@clauses) }
  }

pub spec fn Knowledge.given(self) -> [Clause] { @clauses[..@given_count] }

pub fn Knowledge.new(take given: List<Clause>) -> Knowledge {
  claim result.given() == old given

  Knowledge { given_count: given.size, clauses: given }
}

// Checks an argument that the `assumed` literals can't all be true. `reasons` lists clauses by
// position. Each has to leave only one of its literals open, which is then known to be true, until
// one leaves none.
pub fn Knowledge.refutes(self, assumed: [Literal], reasons: [Size]) -> Bool {
  claim every assignment: Assignment {
    if result and assignment.satisfies_all(@given()) { not assignment.makes_all_true(assumed) }
  }

  var known = Set.of(assumed)
  if assumed.any(literal => known.has(literal.opposite())) { return true }

  for reason in reasons {
    invariant every assignment: Assignment {
      if assignment.satisfies_all(@clauses) and assignment.makes_all_true(assumed) {
        every literal in known { assignment.makes_true(literal) }
      }
    }

    clause = @clauses[reason]
    open = clause.first_where(literal => not known.has(literal.opposite())) else return true
    if not clause.all(literal => literal == open or known.has(literal.opposite())) { return false }
    known.add(open)
  }

  false
}

// Adds a clause if `reasons` refute its opposite, and returns its position.
pub fn Knowledge.learn(edit self, take clause: Clause, reasons: [Size]) -> Size? {
  claim @given() == (old self).given()

  if not @refutes(clause.map(literal => literal.opposite()), reasons) { return none }
  @clauses.push(clause)
  @clauses.size - 1
}

pub fn Knowledge.forget_learned(edit self) {
  claim @given() == (old self).given()

  @clauses.truncate(@given_count)
}
