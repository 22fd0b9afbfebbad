// Every question in an audit has one form: is there a record that these rules accept, and that
// meets this goal? This module asks the solver, keeps to the budget, and checks each record that it
// finds.

import ./answers { Answer, Grounds }
import ./budget { Budget, Meter }
import ./encoding { Encoding, Goal }
import ./notebook { Notebook }
import ./order { is_ascending, start_alike }
import ./pace { Pace }
import ./report { Cause, rule_out }
import ./rules { Condition, Record, fits, meets, passes }
import ./searcher { Searcher }
import ./walk { walk }

// Rules that make a goal impossible. Near miss n is a record that meets the goal, and that only
// rule n of them rejects. If every rule has one, then none of them can be left out.
pub data Explanation { rules: List<Size>, near_misses: List<Record> }

pub fn Explanation.is_minimal(self) -> Bool { @near_misses.size == @rules.size }

pub type Examiner {
  pub readonly encoding: Encoding,
  searcher: Searcher,
  notebook: Notebook,
  pace: Pace,
}
  claim @searcher.is_for(@encoding) and @notebook.is_true_of(@encoding)

pub fn Examiner.new(take encoding: Encoding, budget: Budget) -> Examiner {
  claim identical(result.encoding, old encoding)

  Examiner.with_meter(encoding, Meter.new(budget))
}

// Goes on to another rule set, with what's left of the budget.
pub fn Examiner.turn_to(edit self, take encoding: Encoding) {
  claim identical(@encoding, old encoding) and @searcher.meter == old @searcher.meter

  self = Examiner.with_meter(encoding, @searcher.meter)
}

fn Examiner.with_meter(take encoding: Encoding, meter: Meter) -> Examiner {
  searcher = Searcher.new(encoding, meter)
  pace = Pace.new(searcher.pass, meter.budget.total)
  Examiner { notebook: Notebook.new(encoding), encoding, searcher, pace }
}

// No more can be answered, even from an earlier round's notes.
pub fn Examiner.is_exhausted(self) -> Bool { @searcher.meter.is_used_up() and @pace.is_first_round }

// Starts another round if a question was put off and there's budget left. The caller then asks all
// of its questions again, and those that have been answered take no steps.
pub fn Examiner.next_round(edit self) -> Bool {
  claim identical(@encoding, old @encoding)
  claim result == (old @pace.has_put_off and not @searcher.meter.is_used_up())
  claim if not result and @has_spent_little() { (old self).has_plenty() }

  if not @pace.has_put_off or @searcher.meter.is_used_up() { return false }
  @pace.start_round(@searcher.meter.budget.per_question)
  @notebook.start_round()
  true
}

// Gives a question its turn in this round. `topic` tells apart questions that have the same goal.
pub fn Examiner.ask(edit self, chosen: [Size], goal: Goal, topic: Size = 0) -> Answer {
  proved require @encoding.has_rules(chosen), @encoding.knows(goal)
  claim identical(@encoding, old @encoding)
  claim result.is_true_of(@encoding, chosen, goal.condition)
  claim if @has_plenty() { (old self).has_plenty() and result is not :undecided }

  // It only gives up when the budget has run out, or else until the next round.
  claim if result is :undecided {
    @searcher.meter.is_used_up()
      or @searcher.meter.spent - old @searcher.meter.spent >= @searcher.meter.budget.per_question
      or @pace.has_put_off
  }

  page = @notebook.page_for(topic, goal)
  if @notebook.answer_on(@encoding, page, chosen, goal) is some(noted) { return noted }

  spent_before = @searcher.meter.spent
  answer = @searcher.search(@encoding, chosen, goal, @pace.allowance())
  steps = @searcher.meter.spent - spent_before
  @pace.end_turn(
    steps,
    is_finished: answer is not :undecided or steps >= @searcher.meter.budget.per_question,
  )
  @notebook.write(@encoding, page, answer)
  answer
}

// Asks a question that can't wait for another round.
pub fn Examiner.search(edit self, chosen: [Size], goal: Goal) -> Answer {
  proved require @encoding.has_rules(chosen), @encoding.knows(goal)
  claim identical(@encoding, old @encoding)
  claim result.is_true_of(@encoding, chosen, goal.condition)
  claim if @has_spent_little() { (old self).has_spent_little() and result is not :undecided }

  @searcher.search(@encoding, chosen, goal)
}

// Takes rules that make a goal impossible, and leaves out as many as it can. That takes a question
// for each rule, so it stops at half of the budget, to leave the rest for finding things.
pub fn Examiner.explain(edit self, culprits: [Size], goal: Goal) -> Explanation {
  proved require @encoding.knows(goal), @encoding.rule_out(culprits, goal.condition)
  proved require is_ascending(culprits)
  claim identical(@encoding, old @encoding)
  claim every at in result.rules { culprits.has(at) }
  claim @encoding.rule_out(result.rules, goal.condition) and is_ascending(result.rules)
  claim are_near_misses(@encoding, result.near_misses, result.rules, goal.condition)
  claim if @has_spent_little() { (old self).has_spent_little() and result.is_minimal() }

  var suspects = copy culprits, near_misses = List<Record>()
  while near_misses.size < suspects.size {
    // So the explanation is true wherever the budget stops it.
    invariant @encoding.rule_out(suspects, goal.condition)
    invariant are_near_misses(@encoding, near_misses, suspects, goal.condition)

    next = near_misses.size
    others = suspects[..next] + suspects[next + 1..]
    match @searcher.search(
      @encoding,
      others,
      goal,
      @searcher.meter.left_for_paring(),
      is_paring: true,
    ) {
      :found(record) => near_misses.push(record)
      // Those that have a near miss can't be left out, so they still come first.
      :impossible(fewer) => {
        prove every at in 0..next { fewer.has(suspects[at]) } by {
          prove not @encoding.is_example(near_misses[at], fewer, goal.condition)
        }

        proof start_alike(suspects, fewer, next)
        suspects = fewer
      }
      :undecided => break
    }
  }

  Explanation { rules: suspects, near_misses }
}

// Does the same for a cause, in one turn of this round.
pub fn Examiner.grounds(edit self, culprits: [Size], goal: Goal) -> Grounds {
  proved require @encoding.knows(goal), @encoding.rule_out(culprits, goal.condition)
  proved require is_ascending(culprits)
  claim identical(@encoding, old @encoding)
  claim result.are_true(@encoding, culprits, goal.condition)
  claim if @has_plenty() { (old self).has_plenty() and result.is_minimal }

  noted = @notebook.grounds_for(@encoding, culprits, goal)
  if noted.is_minimal { return noted }

  spent_before = @searcher.meter.spent
  grounds = @pare(
    noted.rules,
    goal,
    stop_at: @searcher.meter.spent + min(@pace.allowance(), @searcher.meter.left_for_paring()),
  )
  @pace.end_turn(@searcher.meter.spent - spent_before, grounds.is_minimal)
  @notebook.write_grounds(@encoding, culprits, goal, grounds)
  grounds
}

// There may be as many causes as there are rules, so each near miss that the solver finds is a
// starting point for finding others without it. It gives up once `spent` reaches `stop_at`.
fn Examiner.pare(edit self, culprits: [Size], goal: Goal, stop_at: Int) -> Grounds {
  proved require @encoding.knows(goal), @encoding.rule_out(culprits, goal.condition)
  proved require is_ascending(culprits)
  claim identical(@encoding, old @encoding)
    and @searcher.meter.budget == old @searcher.meter.budget
    and @pace == old @pace
  claim @searcher.meter.spent >= old @searcher.meter.spent
  claim result.are_true(@encoding, culprits, goal.condition)
  claim if @has_spent_little() { result.is_minimal or @searcher.meter.spent >= stop_at }

  var suspects = copy culprits, needed = Set<Size>(), walks_left = 3
  while suspects.first_where(at => not needed.has(at)) is some(next) {
    invariant @encoding.rule_out(suspects, goal.condition)
    invariant @encoding.have_near_misses(needed, suspects, goal.condition)

    others = suspects.filter(at => at != next)
    match @searcher.search(
      @encoding,
      others,
      goal,
      stop_at - @searcher.meter.spent,
      is_paring: true,
    ) {
      :found(record) => {
        needed.add(next)

        // A walk costs about as much as a question, so it's only for where it may save several.
        needed_before = needed.size
        if walks_left == 0 or suspects.size - needed_before < 4 { continue }
        steps = walk(
          @encoding,
          suspects,
          goal,
          next,
          record,
          stop_at - @searcher.meter.spent,
          edit needed,
        )
        @searcher.meter.charge(steps, is_paring: true)
        walks_left += needed.size - needed_before - 1
      }
      :impossible(fewer) => suspects = fewer
      :undecided => return Grounds { rules: suspects, is_minimal: false }
    }
  }

  Grounds { rules: suspects, is_minimal: true }
}

// Explains why a goal is impossible, for a report.
pub fn Examiner.cause(edit self, culprits: [Size], goal: Goal) -> Cause {
  proved require @encoding.knows(goal), @encoding.rule_out(culprits, goal.condition)
  proved require is_ascending(culprits)
  claim identical(@encoding, old @encoding)
  claim rule_out(@encoding.fields, @encoding.rules, result.rules, goal.condition)
  claim result.is_as_short_as_it_says(@encoding.fields, @encoding.rules, goal.condition)
  claim @encoding.are_named_in(result.rules, culprits)
  claim if @has_plenty() { (old self).has_plenty() and result.is_minimal }

  grounds = @grounds(culprits, goal)
  Cause { rules: @encoding.names_of(grounds.rules), is_minimal: grounds.is_minimal }
}

// All the steps so far are too few to have reached any of the budget's limits.
pub spec fn Examiner.has_spent_little(self) -> Bool { @searcher.meter.is_ample() }

// Nor has anything in this round been put off to the next.
pub spec fn Examiner.has_plenty(self) -> Bool { @has_spent_little() and not @pace.has_put_off }

// Record n meets the condition, and passes all of the chosen rules but rule n.
pub spec fn are_near_misses(
  encoding: Encoding,
  records: [Record],
  chosen: [Size],
  condition: Condition,
) -> Bool {
  encoding.has_rules(chosen) and records.size <= chosen.size and every missed, record in records {
    fits(record, encoding.fields)
      and meets(record, condition)
      and every nth, at in chosen { nth == missed or passes(record, encoding.rules[at]) }
  }
}
