// Takes rules that make a goal impossible, and leaves out as many as it can. A rule has to stay if
// it has a *near miss*: a record that meets the goal, and passes the other rules.
//
// Clashes and causes are pared in the same way. But a clash shows its near misses, while a cause
// only has to know that there are some, and so can take a shortcut.

import ../common/order { is_ascending, start_alike }
import ../encoding/encoding { Encoding, Goal }
import ../input/rules { Condition, Record, fits, meets, passes }
import ./answers { Grounds }
import ./searcher { Searcher }
import ./walk { walk }

// Leaves in `rules` those that the clash needs, and returns a near miss for each, in order. If the
// budget runs out, the rules that it didn't get to stay too, and have none.
pub fn pare_clash(
  encoding: Encoding,
  edit searcher: Searcher,
  edit rules: List<Size>,
) -> List<Record> {
  proved require searcher.is_for(encoding)
  proved require encoding.rule_out(rules, :all_of([])), is_ascending(rules)
  claim searcher.is_for(encoding)
  claim every at in rules { (old rules).has(at) }
  claim encoding.rule_out(rules, :all_of([])) and is_ascending(rules)
  claim are_near_misses(encoding, result, rules, :all_of([]))
  claim if searcher.meter.is_ample() {
    (old searcher).meter.is_ample() and result.size == rules.size
  }

  var paring = Paring.new(rules, searcher, searcher.meter.left_for_paring())
  var near_misses = List<Record>()
  loop {
    invariant are_near_misses(encoding, near_misses, paring.suspects, :all_of([]))
    invariant paring.has_not_walked() and paring.settled == near_misses.size

    near_miss = paring.next_near_miss(encoding, edit searcher, encoding.anything) else break
    near_misses.push(near_miss.record)
  }

  rules = take paring.suspects
  near_misses
}

// A walk costs about as much as a question, so it's only taken where it may save this many.
const min_open_for_walk = 4

// A walk uses up one credit, and earns one for each question that it saves. So where walks find
// nothing, a cause gives them up after this many.
const starting_walk_credit = 3

// There may be as many causes as there are rules, so each near miss that the solver finds is a
// starting point for a walk to others. It gives up once it has taken `max_steps`.
pub fn pare_cause(
  encoding: Encoding,
  edit searcher: Searcher,
  culprits: [Size],
  goal: Goal,
  max_steps: Int,
) -> Grounds {
  proved require searcher.is_for(encoding), encoding.knows(goal)
  proved require encoding.rule_out(culprits, goal.condition), is_ascending(culprits)
  claim searcher.is_for(encoding) and searcher.meter.comes_after(old searcher.meter)
  claim result.are_true(encoding, culprits, goal.condition)
  claim if searcher.meter.is_ample() {
    result.is_minimal or searcher.meter.spent - old searcher.meter.spent >= max_steps
  }

  var paring = Paring.new(culprits, searcher, max_steps), credit = starting_walk_credit
  while paring.next_near_miss(encoding, edit searcher, goal) is some(near_miss) {
    open_before = paring.open_count()
    if credit == 0 or open_before < min_open_for_walk { continue }

    paring.walk_from(near_miss, encoding, edit searcher, goal)
    credit += open_before - paring.open_count() - 1
  }

  Grounds { is_minimal: paring.is_finished(), rules: take paring.suspects }
}

// The suspects are always enough, so a paring can stop anywhere. One is *open* until it's known to
// be needed.
type Paring {
  suspects: List<Size>,
  needed: Set<Size> = Set(),
  settled: Size = 0,  // So many of the first suspects are needed. A walk may have found later ones.
  stop_at: Int,       // It gives up once the meter reads this.
}

data NearMiss { rule: Size, record: Record }

fn Paring.new(culprits: [Size], searcher: Searcher, max_steps: Int) -> Paring {
  Paring { suspects: culprits, stop_at: searcher.meter.spent + max_steps }
}

fn Paring.is_finished(self) -> Bool { @settled == @suspects.size }

fn Paring.open_count(self) -> Int { @suspects.size - @needed.size }

// Tries leaving out each open suspect in turn, until one turns out to be needed. Returns none if
// none is left open, or the steps run out.
fn Paring.next_near_miss(
  edit self,
  encoding: Encoding,
  edit searcher: Searcher,
  goal: Goal,
) -> NearMiss? {
  proved require searcher.is_for(encoding), encoding.knows(goal), @is_true(encoding, goal.condition)
  claim searcher.is_for(encoding) and searcher.meter.comes_after(old searcher.meter)
  claim @is_true(encoding, goal.condition) and @stop_at == old @stop_at
  claim every at in @suspects { (old @suspects).has(at) }
  claim @settled >= old @settled
    and every nth in 0..old @settled { @suspects[nth] == (old @suspects)[nth] }
  claim if (old self).has_not_walked() {
    @has_not_walked() and @settled == old @settled + Int(result is not none)
  }

  claim if result is some(found) {
    @settled > 0
      and encoding.is_example(
        found.record,
        @suspects[..@settled - 1] + @suspects[@settled..],
        goal.condition,
      )
  }

  claim if result is none and searcher.meter.is_ample() {
    @is_finished() or searcher.meter.spent >= @stop_at
  }

  while @suspects.get(@settled) is some(rule) {
    invariant searcher.is_for(encoding) and @is_true(encoding, goal.condition)
    invariant @settled >= old @settled
      and every nth in 0..old @settled { @suspects[nth] == (old @suspects)[nth] }
    invariant if (old self).has_not_walked() { @has_not_walked() and @settled == old @settled }

    if @needed.has(rule) {
      @settled += 1
      continue
    }

    others = @suspects[..@settled] + @suspects[@settled + 1..]
    allowance = @stop_at - searcher.meter.spent
    match searcher.search(encoding, others, goal, allowance, is_paring: true) {
      :found(record) => {
        @needed.add(rule)
        @settled += 1
        return NearMiss { rule, record }
      }
      // Those that are needed can't be left out, so they still come first.
      :impossible(fewer) => {
        prove every nth in 0..@settled { fewer.has(@suspects[nth]) } by {
          prove encoding.has_near_miss(@suspects[nth], @suspects, goal.condition)
        }

        proof start_alike(@suspects, fewer, @settled)
        @suspects = fewer
      }
      :undecided => break
    }
  }

  none
}

// Finds more of the needed suspects without the solver.
fn Paring.walk_from(
  edit self,
  start: NearMiss,
  encoding: Encoding,
  edit searcher: Searcher,
  goal: Goal,
) {
  proved require encoding.knows(goal), @is_true(encoding, goal.condition)
  proved require fits(start.record, encoding.fields)
  claim @is_true(encoding, goal.condition)

  max_steps = @stop_at - searcher.meter.spent
  steps = walk(encoding, @suspects, goal, start.rule, start.record, max_steps, edit @needed)
  searcher.meter.charge(steps, is_paring: true)
}

// The claims above are written in terms of these definitions, which are never compiled.

spec fn Paring.is_true(self, encoding: Encoding, condition: Condition) -> Bool {
  is_ascending(@suspects)
    and encoding.rule_out(@suspects, condition)
    and encoding.have_near_misses(@needed, @suspects, condition)
    and @settled <= @suspects.size
    and every nth in 0..@settled { @needed.has(@suspects[nth]) }
}

// Only the settled suspects are known to be needed.
spec fn Paring.has_not_walked(self) -> Bool {
  every rule in @needed {
    any nth, at in @suspects { nth < @settled and at == rule }
  }
}

// Record n meets the condition, and passes all of the chosen rules but rule n.
pub spec fn are_near_misses(
  encoding: Encoding,
  records: [Record],
  chosen: [Size],
  condition: Condition,
) -> Bool {
  encoding.has_rules(chosen) and records.size <= chosen.size and every missed, record in records {
    fits(record, encoding.fields)
      and meets(record, condition)
      and every nth, at in chosen { nth == missed or passes(record, encoding.rules[at]) }
  }
}
