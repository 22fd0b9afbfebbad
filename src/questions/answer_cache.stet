// What the earlier rounds of an audit or a comparison found, so that a later one needn't search
// again. The rules that stay may change between rounds, so an entry is only used if it still fits.

import ../common/order { is_ascending }
import ../encoding/encoding { Encoding, Goal }
import ../input/rules { Condition }
import ../input/versions { Side }
import ../solver/logic { Literal }
import ./answers { Answer, Grounds, is_example }
import ./record_cache { RecordCache }

// The nth question in a round about this side and goal. So an entry is only read once a
// round, and reading them all takes no longer than the round that wrote them.
pub data Slot { side: Side?, literals: List<Literal>, nth: Size }

type Entry = found(in_records: Size) | impossible(List<Size>)

pub type AnswerCache {
  times_asked: Map<(Side?, List<Literal>), Size> = Map(),
  answers: Map<Slot, Entry> = Map(),
  records: RecordCache,
  grounds: Map<(List<Literal>, List<Size>), Grounds> = Map(),  // By the goal and the culprits.
}

pub fn AnswerCache.new(encoding: Encoding) -> AnswerCache {
  claim result.is_true_of(encoding)

  AnswerCache { records: RecordCache.new(encoding.fields.size) }
}

pub fn AnswerCache.start_round(edit self) { @times_asked.clear() }

pub fn AnswerCache.next_slot(edit self, side: Side?, goal: Goal) -> Slot {
  claim result.literals == goal.literals

  edit count = @times_asked.get_or_insert((side, goal.literals), 0)
  count += 1
  Slot { side, literals: goal.literals, nth: count }
}

// Returns the slot's answer, if it's also the answer for the chosen rules.
pub fn AnswerCache.answer_in(
  edit self,
  encoding: Encoding,
  slot: Slot,
  chosen: [Size],
  goal: Goal,
) -> Answer? {
  proved require @is_true_of(encoding), encoding.has_rules(chosen)
  proved require encoding.knows(goal), slot.literals == goal.literals
  claim @is_true_of(encoding)
  claim if result is some(answer) {
    answer is not :undecided and answer.is_true_of(encoding, chosen, goal.condition)
  }

  match try @answers.get(slot) {
    :found(at) => {
      record = encoding.space.record_at(@records.recall(at))
      if is_example(encoding, record, chosen, goal) { some(:found(record)) } else { none }
    }
    :impossible(culprits) => {
      blamed = Set.of(culprits)
      if not Set.of(chosen).has_all(blamed) { return none }

      core = chosen.filter(at => blamed.has(at))
      prove encoding.rule_out(culprits, goal.condition)

      prove every at in culprits { core.has(at) }
      some(:impossible(core))
    }
  }
}

pub fn AnswerCache.write(edit self, encoding: Encoding, take slot: Slot, answer: Answer) {
  proved require @is_true_of(encoding)
  proved require if answer is :impossible(culprits) {
    rule_out_all(encoding, culprits, slot.literals)
  }

  claim @is_true_of(encoding)

  match answer {
    :found(record) => @answers[slot] = :found(@records.add(encoding.space.ranks_in(record)))
    :impossible(culprits) => @answers[slot] = :impossible(culprits)
    :undecided => {}
  }
}

// Returns the culprits as they were last left, which is whole if they're new.
pub fn AnswerCache.grounds_for(self, encoding: Encoding, culprits: [Size], goal: Goal) -> Grounds {
  proved require @is_true_of(encoding), encoding.knows(goal)
  proved require encoding.rule_out(culprits, goal.condition), is_ascending(culprits)
  claim result.are_true(encoding, culprits, goal.condition)

  @grounds.get((copy goal.literals, copy culprits))
    else Grounds { rules: culprits, is_minimal: false }
}

pub fn AnswerCache.write_grounds(
  edit self,
  _encoding: Encoding,
  culprits: [Size],
  goal: Goal,
  grounds: Grounds,
) {
  proved require @is_true_of(_encoding), _encoding.knows(goal)
  proved require grounds.are_true(_encoding, culprits, goal.condition)
  claim @is_true_of(_encoding)

  @grounds[(copy goal.literals, copy culprits)] = grounds
}

// The claims above are written in terms of these definitions, which are never compiled.

// A record is checked when it's read, so nothing has to be known of those.
pub spec fn AnswerCache.is_true_of(self, encoding: Encoding) -> Bool {
  (every slot, entry in @answers {
    if entry is :impossible(culprits) { rule_out_all(encoding, culprits, slot.literals) }
  })
    and every key, grounds in @grounds {
      every condition: Condition {
        if encoding.knows(Goal { condition, literals: key.0 }) {
          grounds.are_true(encoding, key.1, condition)
        }
      }
    }
}

// The culprits rule out whatever condition the literals stand for.
spec fn rule_out_all(encoding: Encoding, culprits: [Size], literals: List<Literal>) -> Bool {
  every condition: Condition {
    if encoding.knows(Goal { condition, literals }) { encoding.rule_out(culprits, condition) }
  }
}
