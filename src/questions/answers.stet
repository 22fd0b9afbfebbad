// Every question in an audit or a comparison has one form: is there a record that these rules
// accept, and that meets this goal? These are its answers. Rules are given by position.

import ../common/order { is_ascending }
import ../encoding/encoding { Encoding, Goal }
import ../input/rules { Condition, Record }

// `impossible` has some of the rules that were asked about, which are enough to make it so.
pub type Answer = found(Record) | impossible(List<Size>) | undecided

// Rules that make a goal impossible, and whether each of them is known to be needed.
pub data Grounds { rules: List<Size>, is_minimal: Bool }

// Whatever proposes a record isn't trusted, so each one has to come through here.
pub fn checked_example(
  encoding: Encoding,
  take record: Record,
  chosen: [Size],
  goal: Goal,
) -> Record {
  proved require encoding.has_rules(chosen)
  claim encoding.is_example(result, chosen, goal.condition)

  if not is_example(encoding, record, chosen, goal) {
    panic("the search finds what it was asked for")
  }

  record
}

pub fn is_example(encoding: Encoding, record: Record, chosen: [Size], goal: Goal) -> Bool {
  proved require encoding.has_rules(chosen)
  claim result == encoding.is_example(record, chosen, goal.condition)

  encoding.fields.all(field => field.accepts(record))
    and chosen.all(at => encoding.rules[at].accepts(record))
    and goal.condition.is_met_by(record)
}

// The claims about answers are written in terms of these definitions, which are never compiled.

pub spec fn Answer.is_true_of(
  self,
  encoding: Encoding,
  chosen: [Size],
  condition: Condition,
) -> Bool {
  match self {
    :found(record) => encoding.is_example(record, chosen, condition)
    :impossible(core) => (every at in core { chosen.has(at) })
      and encoding.rule_out(core, condition)
      and if is_ascending(chosen) { is_ascending(core) }
    :undecided => true
  }
}

pub spec fn Grounds.are_true(
  self,
  encoding: Encoding,
  culprits: [Size],
  condition: Condition,
) -> Bool {
  is_ascending(@rules)
    and (every at in @rules { culprits.has(at) })
    and encoding.rule_out(@rules, condition)
    and if @is_minimal {
      every at in @rules { encoding.has_near_miss(at, @rules, condition) }
    }
}
