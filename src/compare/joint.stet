// Two versions are searched as one rule set, over fields that have room for both, so they're
// divided into the same pieces. Each version is one half of that joint set, which has a rule for
// each of its domains, and then its own rules.

import ../encoding/encoding { Encoding, Goal, Piece, has_twin }
import ../input/rules {
  Condition, Record, Rule, Value, are_well_formed, fits, fits_field, meets, passes,
}
import ../input/versions { Side, Version, widen }
import ../output/comparison { explains }
import ../output/report { Cause, can_have, can_meet, is_valid, passes_named, rule_out }
import ../questions/answers { Answer, Grounds }
import ../questions/examiner { Examiner }

part proofs/joint

pub type Half {
  pub readonly side: Side,
  pub readonly own: Encoding,    // The version by itself.
  pub readonly example: Record,  // One that it accepts.

  // These are positions in the joint set.
  pub readonly domains: List<Size>,
  pub readonly rules: List<Size>,
  pub readonly all: List<Size>,
}
  claim are_well_formed(@own.fields) and is_valid(@example, @own.fields, @own.rules)
  claim @all == @domains + @rules and are_consecutive(@rules)

// Adds a version to the joint set's rules.
pub fn Half.new(
  side: Side,
  take own: Encoding,
  take example: Record,
  edit joint: List<Rule>,
) -> Half {
  proved require are_well_formed(own.fields), is_valid(example, own.fields, own.rules)
  claim result.side == side and identical(result.own, old own)
  claim (old joint).is_prefix_of(joint) and result.is_placed_in(joint)

  as_rules = own.fields.map(field => Rule { name: field.name, then: field.as_condition() })
  domains = add_rules(edit joint, as_rules)
  rules = add_rules(edit joint, own.rules)
  Half { side, own, example, all: domains + rules, domains, rules }
}

// Returns their positions, which also become their names, since the versions' own may be the same.
fn add_rules(edit joint: List<Rule>, rules: [Rule]) -> List<Size> {
  claim (old joint).is_prefix_of(joint) and are_consecutive(result)
  claim are_copies(joint, result, rules)

  start = joint.size
  for done, rule in rules {
    invariant joint.size == start + done and (old joint).is_prefix_of(joint)
    invariant every at in 0..done { is_copy(joint[start + at], rules[at]) }

    joint.push(Rule { ..rule, name: "{joint.size}" })
  }

  List.filled_by(rules.size, at => Size(start + at))
}

// Asks whether this version accepts a record that meets a goal. `examiner` has the joint set.
pub fn Half.ask(self, edit examiner: Examiner, goal: Goal) -> Answer {
  proved require @is_in(examiner.encoding), examiner.encoding.knows(goal)
  claim identical(examiner.encoding, old examiner.encoding)
  claim @is_true_answer(examiner.encoding, result, goal.condition)
  claim if examiner.has_ample_turns() {
    (old examiner).has_ample_turns() and result is not :undecided
  }

  examiner.ask_in_turn(@all, goal, @side)
}

// Explains why this version accepts no such record. A cause takes the domains for granted, so they
// become part of the goal.
pub fn Half.cause(self, edit examiner: Examiner, culprits: Set<Size>, goal: Goal) -> Cause {
  proved require @is_in(examiner.encoding), examiner.encoding.knows(goal)
  proved require @shuts_out(examiner.encoding, culprits, goal.condition)
  claim identical(examiner.encoding, old examiner.encoding)
  claim explains(result, @version(), goal.condition)
  claim if examiner.has_ample_turns() { (old examiner).has_ample_turns() and result.is_minimal }

  suspects = @rules.filter(at => culprits.has(at))
  confined = @inside_domains(examiner.encoding, goal)
  grounds = examiner.pare_cause(suspects, confined)
  cause = @cause_from(grounds)
  proof keeps_its_meaning(
    self, examiner.encoding, grounds, cause, confined.condition, goal.condition,
  )
  cause
}

fn Half.cause_from(self, grounds: Grounds) -> Cause {
  proved require every at in grounds.rules { @rules.has(at) }
  proved require @rules.size == @own.rules.size
  claim @is_named_by(grounds, result)

  Cause {
    rules: grounds.rules.map(at => @own.rules[at - @rules[0]].name),
    is_minimal: grounds.is_minimal,
  }
}

fn Half.inside_domains(self, joint: Encoding, goal: Goal) -> Goal {
  proved require @is_in(joint), joint.knows(goal)
  claim joint.knows(result)
  claim every record: Record {
    meets(record, result.condition) == (fits(record, @own.fields) and meets(record, goal.condition))
  }

  var conditions = @own.fields.map(field => field.as_condition())
  conditions.push(goal.condition)
  Goal {
    condition: :all_of(conditions),
    literals: @domains.map(at => joint.rule_goals[at].accepts) + goal.literals,
  }
}

// Returns the record with its fields in this version's order.
pub fn Half.in_order(self, record: Record) -> Record {
  claim every field: Text { result.get(field) == record.get(field) }

  fields = record.keys().sorted_by(field => @own.space.find(field) else panic("the field exists"))
  Map.of(fields, field => (field, record[field]))
}

// The claims above are written in terms of these definitions, which are never compiled.

pub spec fn Half.version(self) -> Version { Version { fields: @own.fields, rules: @own.rules } }

// The joint set has room for this version's records, and has its domains and rules where it says.
pub spec fn Half.is_in(self, joint: Encoding) -> Bool {
  widen(joint.fields, @own.fields) and @is_placed_in(joint.rules)
}

pub spec fn Half.is_placed_in(self, joint: [Rule]) -> Bool {
  are_copies(joint, @rules, @own.rules)
    and @domains.size == @own.fields.size
    and every nth, field in @own.fields {
      @domains[nth] < joint.size and every record: Record {
        passes(record, joint[@domains[nth]]) == fits_field(record, field)
      }
    }
}

pub spec fn Half.allows(self, piece: Piece) -> Bool {
  can_meet(@own.fields, @own.rules, piece.field.as_condition())
}

pub spec fn Half.is_true_answer(
  self,
  joint: Encoding,
  answer: Answer,
  condition: Condition,
) -> Bool {
  match answer {
    :found(record) => @version().accepts(record) and meets(record, condition)
    :impossible(culprits) => joint.rule_out(culprits, condition)
      and every at in culprits { @all.has(at) }
    :undecided => true
  }
}

// The culprits that are in this half reject whatever meets the condition.
pub spec fn Half.shuts_out(
  self,
  joint: Encoding,
  culprits: Set<Size>,
  condition: Condition,
) -> Bool {
  every record: Record {
    if fits(record, joint.fields) and meets(record, condition) {
      any at in @all {
        culprits.has(at) and at < joint.rules.size and not passes(record, joint.rules[at])
      }
    }
  }
}

spec fn Half.is_named_by(self, grounds: Grounds, cause: Cause) -> Bool {
  cause.is_minimal == grounds.is_minimal
    and cause.rules.size == grounds.rules.size
    and every k, at in grounds.rules {
      any nth, rule in @own.rules {
        nth < @rules.size and @rules[nth] == at and cause.rules[k] == rule.name
      }
    }
}

spec fn are_consecutive(positions: [Size]) -> Bool {
  every nth, at in positions { at == positions[0] + nth }
}

spec fn are_copies(joint: [Rule], positions: [Size], rules: [Rule]) -> Bool {
  positions.size == rules.size
    and every nth, at in positions { at < joint.size and is_copy(joint[at], rules[nth]) }
}

spec fn is_copy(one: Rule, other: Rule) -> Bool {
  one.when == other.when and one.then == other.then
}
