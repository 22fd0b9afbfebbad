// Statements about true-or-false variables, which is the form that the solver works in.

// A variable, or its opposite.
pub data Literal { variable: u32, is_positive: Bool }

pub fn Literal.opposite(self) -> Literal { Literal { ..self, is_positive: not @is_positive } }

// A clause holds if any of its literals does.
pub type Clause = List<Literal>

// A value for every variable. It's only for claims.
pub spec data Assignment { values: List<Bool> }

pub spec fn Assignment.value(self, variable: Int) -> Bool {
  0 <= variable < @values.size and @values[variable]
}

pub spec fn Assignment.makes_true(self, literal: Literal) -> Bool {
  @value(literal.variable) == literal.is_positive
}

pub spec fn Assignment.makes_all_true(self, literals: [Literal]) -> Bool {
  every literal in literals { @makes_true(literal) }
}

pub spec fn Assignment.satisfies(self, clause: [Literal]) -> Bool {
  any literal in clause { @makes_true(literal) }
}

pub spec fn Assignment.satisfies_all(self, clauses: [Clause]) -> Bool {
  every clause in clauses { @satisfies(clause) }
}
