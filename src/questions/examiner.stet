// An audit or a comparison asks all of its questions through an Examiner. Most are asked in rounds:
// it gives each its turn, and remembers the answer for the next round. The work itself is done in
// searcher.stet and paring.stet.

import ../common/order { is_ascending }
import ../encoding/encoding { Encoding, Goal }
import ../input/rules { Record }
import ../input/versions { Side }
import ../output/report { Cause, rule_out }
import ./answer_cache { AnswerCache }
import ./answers { Answer, Grounds }
import ./budget { Budget, Meter }
import ./paring { pare_cause, pare_clash }
import ./rounds { Rounds }
import ./searcher { Searcher }

pub type Examiner {
  pub readonly encoding: Encoding,
  searcher: Searcher,
  cache: AnswerCache,
  rounds: Rounds,
}
  claim @searcher.is_for(@encoding) and @cache.is_true_of(@encoding)

pub fn Examiner.new(take encoding: Encoding, budget: Budget) -> Examiner {
  claim identical(result.encoding, old encoding)

  Examiner.with_meter(encoding, Meter.new(budget))
}

// Goes on to another rule set, with what's left of the budget.
pub fn Examiner.turn_to(edit self, take encoding: Encoding) {
  claim identical(@encoding, old encoding) and @searcher.meter == old @searcher.meter

  self = Examiner.with_meter(encoding, @searcher.meter)
}

fn Examiner.with_meter(take encoding: Encoding, meter: Meter) -> Examiner {
  searcher = Searcher.new(encoding, meter)
  rounds = Rounds.new(searcher.pass, meter.budget.total)
  Examiner { cache: AnswerCache.new(encoding), encoding, searcher, rounds }
}

// Whether it's worth asking anything more. Once the total is spent, only an earlier round's answers
// are left to give.
pub fn Examiner.can_still_answer(self) -> Bool {
  not @searcher.meter.is_used_up() or not @rounds.is_first_round
}

// Starts another round if a question was put off and there's budget left. The caller then asks all
// of its questions again, and those that have been answered take no steps.
pub fn Examiner.next_round(edit self) -> Bool {
  claim identical(@encoding, old @encoding)
  claim result == (old @rounds.has_put_off and not @searcher.meter.is_used_up())
  claim if not result and @has_ample_budget() { (old self).has_ample_turns() }

  if not @rounds.has_put_off or @searcher.meter.is_used_up() { return false }
  @rounds.start_round(@searcher.meter.budget.per_question)
  @cache.start_round()
  true
}

// Gives a question its turn in this round. A comparison asks both versions about the same goals, so
// it says which `side` the chosen rules are.
pub fn Examiner.ask_in_turn(edit self, chosen: [Size], goal: Goal, side: Side? = none) -> Answer {
  proved require @encoding.has_rules(chosen), @encoding.knows(goal)
  claim identical(@encoding, old @encoding)
  claim result.is_true_of(@encoding, chosen, goal.condition)
  claim if @has_ample_turns() { (old self).has_ample_turns() and result is not :undecided }

  // It only gives up when the budget has run out, or else until the next round.
  claim if result is :undecided {
    @searcher.meter.is_used_up()
      or @searcher.meter.spent - old @searcher.meter.spent >= @searcher.meter.budget.per_question
      or @rounds.has_put_off
  }

  slot = @cache.next_slot(side, goal)
  if @cache.answer_in(@encoding, slot, chosen, goal) is some(cached) { return cached }

  spent_before = @searcher.meter.spent
  answer = @searcher.search(@encoding, chosen, goal, @rounds.allowance())
  steps = @searcher.meter.spent - spent_before
  @rounds.end_turn(
    steps,
    is_finished: answer is not :undecided or steps >= @searcher.meter.budget.per_question,
  )
  @cache.write(@encoding, slot, answer)
  answer
}

// Asks a question that can't wait for another round.
pub fn Examiner.ask_now(edit self, chosen: [Size], goal: Goal) -> Answer {
  proved require @encoding.has_rules(chosen), @encoding.knows(goal)
  claim identical(@encoding, old @encoding)
  claim result.is_true_of(@encoding, chosen, goal.condition)
  claim if @has_ample_budget() { (old self).has_ample_budget() and result is not :undecided }

  @searcher.search(@encoding, chosen, goal)
}

// Pares a clash, as in paring.stet. Each clash depends on the ones before, so it can't wait either.
pub fn Examiner.pare_clash(edit self, edit rules: List<Size>) -> List<Record> {
  proved require @encoding.rule_out(rules, :all_of([])), is_ascending(rules)
  claim identical(@encoding, old @encoding)

  pare_clash(@encoding, edit @searcher, edit rules)
}

// Gives the paring of a cause its turn in this round. It goes on from where an earlier one stopped.
pub fn Examiner.pare_cause(edit self, culprits: [Size], goal: Goal) -> Grounds {
  proved require @encoding.knows(goal), @encoding.rule_out(culprits, goal.condition)
  proved require is_ascending(culprits)
  claim identical(@encoding, old @encoding)
  claim result.are_true(@encoding, culprits, goal.condition)
  claim if @has_ample_turns() { (old self).has_ample_turns() and result.is_minimal }

  cached = @cache.grounds_for(@encoding, culprits, goal)
  if cached.is_minimal { return cached }

  spent_before = @searcher.meter.spent
  max_steps = min(@rounds.allowance(), @searcher.meter.left_for_paring())
  grounds = pare_cause(@encoding, edit @searcher, cached.rules, goal, max_steps)
  @rounds.end_turn(@searcher.meter.spent - spent_before, grounds.is_minimal)
  @cache.write_grounds(@encoding, culprits, goal, grounds)
  grounds
}

// Explains why a goal is impossible, for a report.
pub fn Examiner.cause(edit self, culprits: [Size], goal: Goal) -> Cause {
  proved require @encoding.knows(goal), @encoding.rule_out(culprits, goal.condition)
  proved require is_ascending(culprits)
  claim identical(@encoding, old @encoding)
  claim rule_out(@encoding.fields, @encoding.rules, result.rules, goal.condition)
  claim result.is_as_short_as_it_says(@encoding.fields, @encoding.rules, goal.condition)
  claim @encoding.are_named_in(result.rules, culprits)
  claim if @has_ample_turns() { (old self).has_ample_turns() and result.is_minimal }

  grounds = @pare_cause(culprits, goal)
  Cause { rules: @encoding.names_of(grounds.rules), is_minimal: grounds.is_minimal }
}

// The claims say what may be left open in these terms, which are never compiled.

// No limit of the budget has been reached, so a question that can't wait has had its answer.
pub spec fn Examiner.has_ample_budget(self) -> Bool { @searcher.meter.is_ample() }

// Nor has a question outrun its turn in this round, so those that can wait have had theirs too.
pub spec fn Examiner.has_ample_turns(self) -> Bool {
  @has_ample_budget() and not @rounds.has_put_off
}
