// The limits on an audit or a comparison, and how much of them has been used.

// How much searching an audit or a comparison may do, in steps. A step is one look at one part of a
// rule, so the same budget always gives the same report.
pub data Budget {
  // Up to half of this may go to making explanations shorter.
  total: Size = 5_000_000_000,
  // This keeps one hard question from using up the total.
  per_question: Size = 100_000_000,
}

pub type Meter {
  pub readonly budget: Budget,
  pub readonly spent: Int = 0,
  pub readonly spent_paring: Int = 0,  // The part of `spent` that made causes and clashes shorter.
}
  claim 0 <= @spent_paring <= @spent

pub fn Meter.new(budget: Budget) -> Meter { Meter { budget } }

pub fn Meter.is_used_up(self) -> Bool { @spent >= @budget.total }

pub fn Meter.left_for_question(self) -> Int { min(@budget.per_question, @budget.total - @spent) }

// Paring takes a question for each rule, so it stops at half of the total, to leave the rest for
// finding things.
pub fn Meter.left_for_paring(self) -> Int {
  min(@budget.total / 2 - @spent_paring, @budget.total - @spent)
}

pub fn Meter.charge(edit self, steps: Size, is_paring: Bool) {
  @spent += steps
  if is_paring { @spent_paring += steps }
}

// All the steps so far are too few to have reached any of the budget's limits.
pub spec fn Meter.is_ample(self) -> Bool {
  @spent < @budget.per_question and @spent < @budget.total / 2
}

pub spec fn Meter.comes_after(self, earlier: Meter) -> Bool {
  @budget == earlier.budget and @spent >= earlier.spent
}
