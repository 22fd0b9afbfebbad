// Every question in an audit has one form: is there a record that these rules accept, and that
// meets this goal? This module asks the solver, keeps to the budget, and checks each record that it
// finds.

import ./answers { Answer, Grounds }
import ./budget { Budget, Meter }
import ./encoding { Encoding, Goal }
import ./notebook { Notebook }
import ./order { is_ascending }
import ./pace { Pace }
import ./paring { pare_cause, pare_clash }
import ./report { Cause, rule_out }
import ./rules { Record }
import ./searcher { Searcher }

pub type Examiner {
  pub readonly encoding: Encoding,
  searcher: Searcher,
  notebook: Notebook,
  pace: Pace,
}
  claim @searcher.is_for(@encoding) and @notebook.is_true_of(@encoding)

pub fn Examiner.new(take encoding: Encoding, budget: Budget) -> Examiner {
  claim identical(result.encoding, old encoding)

  Examiner.with_meter(encoding, Meter.new(budget))
}

// Goes on to another rule set, with what's left of the budget.
pub fn Examiner.turn_to(edit self, take encoding: Encoding) {
  claim identical(@encoding, old encoding) and @searcher.meter == old @searcher.meter

  self = Examiner.with_meter(encoding, @searcher.meter)
}

fn Examiner.with_meter(take encoding: Encoding, meter: Meter) -> Examiner {
  searcher = Searcher.new(encoding, meter)
  pace = Pace.new(searcher.pass, meter.budget.total)
  Examiner { notebook: Notebook.new(encoding), encoding, searcher, pace }
}

// No more can be answered, even from an earlier round's notes.
pub fn Examiner.is_exhausted(self) -> Bool { @searcher.meter.is_used_up() and @pace.is_first_round }

// Starts another round if a question was put off and there's budget left. The caller then asks all
// of its questions again, and those that have been answered take no steps.
pub fn Examiner.next_round(edit self) -> Bool {
  claim identical(@encoding, old @encoding)
  claim result == (old @pace.has_put_off and not @searcher.meter.is_used_up())
  claim if not result and @has_spent_little() { (old self).has_plenty() }

  if not @pace.has_put_off or @searcher.meter.is_used_up() { return false }
  @pace.start_round(@searcher.meter.budget.per_question)
  @notebook.start_round()
  true
}

// Gives a question its turn in this round. `topic` tells apart questions that have the same goal.
pub fn Examiner.ask(edit self, chosen: [Size], goal: Goal, topic: Size = 0) -> Answer {
  proved require @encoding.has_rules(chosen), @encoding.knows(goal)
  claim identical(@encoding, old @encoding)
  claim result.is_true_of(@encoding, chosen, goal.condition)
  claim if @has_plenty() { (old self).has_plenty() and result is not :undecided }

  // It only gives up when the budget has run out, or else until the next round.
  claim if result is :undecided {
    @searcher.meter.is_used_up()
      or @searcher.meter.spent - old @searcher.meter.spent >= @searcher.meter.budget.per_question
      or @pace.has_put_off
  }

  page = @notebook.page_for(topic, goal)
  if @notebook.answer_on(@encoding, page, chosen, goal) is some(noted) { return noted }

  spent_before = @searcher.meter.spent
  answer = @searcher.search(@encoding, chosen, goal, @pace.allowance())
  steps = @searcher.meter.spent - spent_before
  @pace.end_turn(
    steps,
    is_finished: answer is not :undecided or steps >= @searcher.meter.budget.per_question,
  )
  @notebook.write(@encoding, page, answer)
  answer
}

// Asks a question that can't wait for another round.
pub fn Examiner.search(edit self, chosen: [Size], goal: Goal) -> Answer {
  proved require @encoding.has_rules(chosen), @encoding.knows(goal)
  claim identical(@encoding, old @encoding)
  claim result.is_true_of(@encoding, chosen, goal.condition)
  claim if @has_spent_little() { (old self).has_spent_little() and result is not :undecided }

  @searcher.search(@encoding, chosen, goal)
}

// Pares a clash, as in paring.stet. Each clash depends on the ones before, so it can't wait either.
pub fn Examiner.pare_clash(edit self, edit rules: List<Size>) -> List<Record> {
  proved require @encoding.rule_out(rules, :all_of([])), is_ascending(rules)
  claim identical(@encoding, old @encoding)

  pare_clash(@encoding, edit @searcher, edit rules)
}

// Gives the paring of a cause its turn in this round. It goes on from where an earlier one stopped.
pub fn Examiner.pare_cause(edit self, culprits: [Size], goal: Goal) -> Grounds {
  proved require @encoding.knows(goal), @encoding.rule_out(culprits, goal.condition)
  proved require is_ascending(culprits)
  claim identical(@encoding, old @encoding)
  claim result.are_true(@encoding, culprits, goal.condition)
  claim if @has_plenty() { (old self).has_plenty() and result.is_minimal }

  noted = @notebook.grounds_for(@encoding, culprits, goal)
  if noted.is_minimal { return noted }

  spent_before = @searcher.meter.spent
  max_steps = min(@pace.allowance(), @searcher.meter.left_for_paring())
  grounds = pare_cause(@encoding, edit @searcher, noted.rules, goal, max_steps)
  @pace.end_turn(@searcher.meter.spent - spent_before, grounds.is_minimal)
  @notebook.write_grounds(@encoding, culprits, goal, grounds)
  grounds
}

// Explains why a goal is impossible, for a report.
pub fn Examiner.cause(edit self, culprits: [Size], goal: Goal) -> Cause {
  proved require @encoding.knows(goal), @encoding.rule_out(culprits, goal.condition)
  proved require is_ascending(culprits)
  claim identical(@encoding, old @encoding)
  claim rule_out(@encoding.fields, @encoding.rules, result.rules, goal.condition)
  claim result.is_as_short_as_it_says(@encoding.fields, @encoding.rules, goal.condition)
  claim @encoding.are_named_in(result.rules, culprits)
  claim if @has_plenty() { (old self).has_plenty() and result.is_minimal }

  grounds = @pare_cause(culprits, goal)
  Cause { rules: @encoding.names_of(grounds.rules), is_minimal: grounds.is_minimal }
}

// All the steps so far are too few to have reached any of the budget's limits.
pub spec fn Examiner.has_spent_little(self) -> Bool { @searcher.meter.is_ample() }

// Nor has anything in this round been put off to the next.
pub spec fn Examiner.has_plenty(self) -> Bool { @has_spent_little() and not @pace.has_put_off }
