// Keeps hard questions from taking the budget before the easy ones have been tried. The questions
// are asked in rounds. Each has a turn of so many steps, and one that needs more is put off to the
// next round, where the turns are longer.

pub type Rounds {
  pub readonly is_first_round: Bool = true,
  pub readonly has_put_off: Bool = false,
  turn: Int,
  // The steps that questions may still take past their turns, first come, first served. So a few
  // hard ones don't cost another round.
  overtime: Int,
}

// `pass` is about the steps that an easy question takes.
pub fn Rounds.new(pass: Size, total: Size) -> Rounds {
  claim not result.has_put_off

  Rounds { turn: 4 * pass, overtime: total / 8 }
}

// The most that the next question may take.
pub fn Rounds.allowance(self) -> Int { @turn + @overtime }

// A question that's unfinished within its allowance was stopped by the budget, and isn't put off.
pub fn Rounds.end_turn(edit self, steps: Int, is_finished: Bool) {
  claim @has_put_off == (old @has_put_off or (not is_finished and steps >= (old self).allowance()))

  if not is_finished and steps >= @allowance() { @has_put_off = true }
  @overtime = max(0, min(@overtime, @allowance() - steps))
}

// Turns grow about eightfold, and one round's is exactly `per_question`. So a question's earlier
// turns add little to its last.
pub fn Rounds.start_round(edit self, per_question: Size) {
  claim not @has_put_off

  var turn: Int = if @turn < per_question { per_question } else { 8 * @turn }
  while turn / 8 > 2 * @turn { turn /= 8 }
  self = Rounds { ..self, is_first_round: false, has_put_off: false, turn }
}
