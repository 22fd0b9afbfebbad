// Two versions are searched as one rule set, over fields that have room for both, so they're
// divided into the same pieces. Each version is one half of that joint set, which has a rule for
// each of its domains, and then its own rules.

import ./encoding { Encoding, Goal }
import ./examiner { Answer, Examiner }
import ./report { Cause }
import ./rules { Condition, Record, Rule }
import ./versions { Side }

pub type Half {
  pub readonly side: Side,
  pub readonly own: Encoding,    // The version by itself.
  pub readonly example: Record,  // One that it accepts.

  // These are positions in the joint set.
  pub readonly domains: List<Size>,
  pub readonly rules: List<Size>,
  pub readonly all: List<Size>,
}

// Adds a version to the joint set's rules.
pub fn Half.new(
  side: Side,
  take own: Encoding,
  take example: Record,
  edit joint: List<Rule>,
) -> Half {
  as_rules = own.fields.map(field => Rule { name: field.name, then: field.as_condition() })
  domains = add_rules(edit joint, as_rules)
  rules = add_rules(edit joint, own.rules)
  Half { side, own, example, all: domains + rules, domains, rules }
}

// Returns their positions, which also become their names, since the versions' own may be the same.
fn add_rules(edit joint: List<Rule>, rules: [Rule]) -> List<Size> {
  start = joint.size
  for rule in rules { joint.push(Rule { ..rule, name: "{joint.size}" }) }
  List.filled_by(rules.size, at => Size(start + at))
}

// Asks whether this version accepts a record that meets a goal. `examiner` has the joint set.
pub fn Half.ask(self, edit examiner: Examiner, goal: Goal) -> Answer { examiner.ask(@all, goal) }

// Explains why this version accepts no such record. A cause takes the domains for granted, so they
// become part of the goal.
pub fn Half.cause(self, edit examiner: Examiner, culprits: Set<Size>, goal: Goal) -> Cause {
  suspects = @rules.filter(at => culprits.has(at))
  explanation = examiner.explain(suspects, @inside_domains(examiner.encoding, goal))
  Cause {
    rules: explanation.rules.map(at => @own.rules[at - @rules[0]].name),
    is_minimal: explanation.is_minimal(),
  }
}

fn Half.inside_domains(self, joint: Encoding, goal: Goal) -> Goal {
  var conditions = @own.fields.map(field => field.as_condition())
  conditions.push(goal.condition)
  Goal {
    condition: :all_of(conditions),
    literals: @domains.map(at => joint.rule_goals[at].accepts) + goal.literals,
  }
}

// Returns the record with its fields in this version's order.
pub fn Half.in_order(self, record: Record) -> Record {
  var ordered = copy @example
  for field, value in record { ordered[field] = value }
  ordered
}
