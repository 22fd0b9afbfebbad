// A rule is needed in a cause if it has a *near miss*: a record that meets the goal, and passes the
// cause's other rules. Asking the solver for one takes a pass over all the rules, but the next is
// often a single field away, such as the next product of a price list. So this walks from one near
// miss to another. Whatever route it takes, each one that it counts is proved to be real.

import ../encoding/encoding { Encoding, Goal, moves_to_a_record, shows_near_miss }
import ../input/rules { Record, fits }
import ./near_miss_tracker { NearMissTracker }

// A slide along an axis turns back after this many pieces in a row that show nothing new.
const patience = 16

// Starts from a near miss of the rule `first`, and adds to `needed` the rule of each other one that
// it finds. Returns the steps that it took, which may go over `max_steps` by a pass or two.
pub fn walk(
  encoding: Encoding,
  suspects: [Size],
  goal: Goal,
  first: Size,
  near_miss: Record,
  max_steps: Int,
  edit needed: Set<Size>,
) -> Size {
  proved require encoding.knows(goal),
    fits(near_miss, encoding.fields),
    encoding.has_rules(suspects)
  proved require encoding.have_near_misses(needed, suspects, goal.condition)
  claim encoding.have_near_misses(needed, suspects, goal.condition)
  claim every rule in old needed { needed.has(rule) }

  wanted = suspects.map(rule => encoding.rule_goals[rule].accepts) + goal.literals
  var walker = Walker {
    encoding,
    suspects,
    goal,
    tracker: NearMissTracker.new(encoding.circuit, encoding.space.ranks_in(near_miss), wanted),
    needed: replace(edit needed, Set()),
    max_steps,
    slide_costs: List.filled(encoding.fields.size, 0),
  }

  walker.explore(first)
  steps = walker.steps()
  needed = take walker.needed
  steps
}

type Walker {
  encoding: read Encoding,
  suspects: [Size],
  goal: read Goal,
  tracker: NearMissTracker,
  needed: Set<Size>,
  max_steps: Int,
  found_count: Int = 0,
  slide_costs: List<Int>,  // The steps of the last slide along each axis.
}
  claim @encoding.knows(@goal) and @encoding.is_at_a_record(@tracker.probe)
  claim @encoding.are_literals_for(@tracker.wanted, @suspects, @goal)
  claim @encoding.have_near_misses(@needed, @suspects, @goal.condition)

// What's left to do is a stack of these. A rule's axes are explored from its near miss, apart from
// the one that led there.
type Leg = move(axis: Size, rank: Int) | slide(axis: Size) | branch(rule: Size, led_by: Size?)

fn Walker.explore(edit self, first: Size) {
  claim @goes_on_from(old self)

  var legs: List<Leg> = [:branch(first, none)]
  while not @is_done() and legs.pop() is some(leg) {
    match leg {
      :move(axis, rank) => _ = @move(axis, rank)
      :slide(axis) => {
        (home, steps_before) = (@tracker.probe.ranks[axis], @steps())
        legs.push(:move(axis, home))
        for is_up in [false, true] {
          @slide(axis, is_up, edit legs)
          _ = @move(axis, home)
        }

        @slide_costs[axis] = @steps() - steps_before
      }
      // A field that all the rules mention is dear to move, so it waits until the others fail.
      :branch(rule, led_by) => {
        axes = @encoding.axes_of(rule).filter(axis => axis != led_by)
        for axis in axes.sorted_by(each => -@slide_costs[each]) { legs.push(:slide(axis)) }
      }
    }
  }
}

// Goes up or down an axis a piece at a time, and plans to come back to each new near miss.
fn Walker.slide(edit self, axis: Size, is_up: Bool, edit legs: List<Leg>) {
  claim @goes_on_from(old self)

  var misses = 0
  while misses < patience and not @is_done() {
    rank = @tracker.probe.next_rank(axis, is_up) else return
    if @move(axis, rank) is some(rule) {
      legs.extend([:branch(rule, axis), :move(axis, rank)])
      misses = 0
    } else {
      misses += 1
    }
  }
}

// Returns the rule whose near miss it arrives at, if that wasn't known to be needed.
fn Walker.move(edit self, axis: Size, rank: Int) -> Size? {
  require axis < @encoding.space.axes.size
  require @encoding.space.axes[axis].low <= rank <= @encoding.space.axes[axis].high
  claim @goes_on_from(old self)

  @tracker.move(axis, rank)
  proof moves_to_a_record(@encoding, old @tracker.probe, @tracker.probe, axis, rank)
  nth = try @tracker.only_unmet()
  rule = try @suspects.get(nth)
  if @needed.has(rule) { return none }

  proof shows_near_miss(@encoding, @tracker.probe, @tracker.wanted, @suspects, @goal, nth)
  @needed.add(rule)
  @found_count += 1
  rule
}

// It also stops once the solver would have found as many near misses sooner.
fn Walker.is_done(self) -> Bool {
  @needed.size == @suspects.size
    or @steps() >= min(@max_steps, (@found_count + 8) * @encoding.circuit.nodes.size)
}

fn Walker.steps(self) -> Size {
  Size(@encoding.circuit.nodes.size + @tracker.probe.gates.steps)
}

spec fn Walker.goes_on_from(self, other: Walker) -> Bool {
  identical(@encoding, other.encoding)
    and @suspects == other.suspects
    and @goal == other.goal
    and every rule in other.needed { @needed.has(rule) }
}
