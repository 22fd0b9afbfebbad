// Searches for a record that only one rule rejects, and that differs from the valid record in few
// fields apart from that rule's own. Fields and rules are given by position, and values by rank.

import ../encoding/encoding { Encoding }
import ../input/rules { Record }
import ../solver/logic { Literal }
import ../solver/solver { Solver }

// This takes no budget, so it has limits of its own, which README.md gives.
const max_own_fields = 3
const max_steps_per_rule = 10_000_000
const max_tries_per_rule = 10

// It has its own solver, so that it can't change another answer.
pub type NearbySearch {
  solver: Solver,
  is_unchanged: List<Literal>,  // By field. It's in the same piece as in the valid record.
  accepts: List<Literal>,       // By rule.
}

pub fn NearbySearch.new(encoding: Encoding, valid: Record) -> NearbySearch {
  NearbySearch {
    solver: Solver.new(encoding.variable_count(), encoding.clauses()),
    is_unchanged: encoding.pieces
      .filter(piece => piece.field.accepts(valid))
      .map(piece => piece.within),
    accepts: encoding.rule_goals.map(goals => goals.accepts),
  }
}

// Looks for a record that the rule rejects and the `others` accept, first with only its `own`
// fields changed, and then with those that were in the way too. Each try that fails shows that one
// more has to change, so it stops once it can't do with fewer than `extra_count` of those.
pub fn NearbySearch.find(
  edit self,
  encoding: Encoding,
  rule: Size,
  own: [Size],
  others: [Size],
  extra_count: Int,
) -> List<Int>? {
  if own.size > max_own_fields or extra_count == 0 { return none }

  wanted = others.map(other => @accepts[other]) + [@accepts[rule].opposite()]
  var unchanged =
    List.filled_by(@is_unchanged.size, field => Size(field)).filter(field => not own.has(field))
  var steps_left = max_steps_per_rule
  for _ in 0..min(extra_count, max_tries_per_rule) {
    match @solver.solve(unchanged.map(field => @is_unchanged[field]) + copy wanted, steps_left) {
      :satisfied(values) => return encoding.ranks_for(values)
      :refuted(core) => {
        in_the_way = Set.of(core.filter(at => at < unchanged.size).map(at => unchanged[at]))
        unchanged.retain(field => not in_the_way.has(field))
      }
      :unfinished => break
    }

    steps_left -= @solver.steps_taken()
  }

  none
}
