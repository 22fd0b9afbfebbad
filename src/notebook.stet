// What the earlier rounds of an audit or a comparison found, so that a later one needn't search
// again. The rules that stay may change between rounds, so a note is only used if it still fits.

import ./answers { Answer, Grounds, is_example }
import ./encoding { Encoding, Goal }
import ./journal { Journal }
import ./logic { Literal }
import ./order { is_ascending }
import ./rules { Condition }

// The nth question in a round that has this topic and goal. So a note is only read once a round,
// and a round of notes takes no longer than the one that wrote them.
pub data Page { topic: Size, literals: List<Literal>, nth: Size }

type Note = found(in_journal: Size) | impossible(List<Size>)

pub type Notebook {
  times_asked: Map<(Size, List<Literal>), Size> = Map(),
  answers: Map<Page, Note> = Map(),
  records: Journal,
  grounds: Map<(List<Literal>, List<Size>), Grounds> = Map(),  // By the goal and the culprits.
}

pub fn Notebook.new(encoding: Encoding) -> Notebook {
  claim result.is_true_of(encoding)

  Notebook { records: Journal.new(encoding.fields.size) }
}

pub fn Notebook.start_round(edit self) { @times_asked.clear() }

pub fn Notebook.page_for(edit self, topic: Size, goal: Goal) -> Page {
  claim result.literals == goal.literals

  edit count = @times_asked.get_or_insert((topic, goal.literals), 0)
  count += 1
  Page { topic, literals: goal.literals, nth: count }
}

// Returns the page's answer, if it's also the answer for the chosen rules.
pub fn Notebook.answer_on(
  edit self,
  encoding: Encoding,
  page: Page,
  chosen: [Size],
  goal: Goal,
) -> Answer? {
  proved require @is_true_of(encoding), encoding.has_rules(chosen)
  proved require encoding.knows(goal), page.literals == goal.literals
  claim @is_true_of(encoding)
  claim if result is some(answer) {
    answer is not :undecided and answer.is_true_of(encoding, chosen, goal.condition)
  }

  match try @answers.get(page) {
    :found(at) => {
      record = encoding.space.record_at(@records.recall(at))
      if is_example(encoding, record, chosen, goal) { some(:found(record)) } else { none }
    }
    :impossible(culprits) => {
      blamed = Set.of(culprits)
      if not Set.of(chosen).has_all(blamed) { return none }

      core = chosen.filter(at => blamed.has(at))
      prove encoding.rule_out(culprits, goal.condition)

      prove every at in culprits { core.has(at) }
      some(:impossible(core))
    }
  }
}

pub fn Notebook.write(edit self, encoding: Encoding, take page: Page, answer: Answer) {
  proved require @is_true_of(encoding)
  proved require if answer is :impossible(culprits) {
    rule_out_all(encoding, culprits, page.literals)
  }

  claim @is_true_of(encoding)

  match answer {
    :found(record) => @answers[page] = :found(@records.add(encoding.space.ranks_in(record)))
    :impossible(culprits) => @answers[page] = :impossible(culprits)
    :undecided => {}
  }
}

// Returns the culprits as they were last left, which is whole if they're new.
pub fn Notebook.grounds_for(self, encoding: Encoding, culprits: [Size], goal: Goal) -> Grounds {
  proved require @is_true_of(encoding), encoding.knows(goal)
  proved require encoding.rule_out(culprits, goal.condition), is_ascending(culprits)
  claim result.are_true(encoding, culprits, goal.condition)

  @grounds.get((copy goal.literals, copy culprits))
    else Grounds { rules: culprits, is_minimal: false }
}

pub fn Notebook.write_grounds(
  edit self,
  _encoding: Encoding,
  culprits: [Size],
  goal: Goal,
  grounds: Grounds,
) {
  proved require @is_true_of(_encoding), _encoding.knows(goal)
  proved require grounds.are_true(_encoding, culprits, goal.condition)
  claim @is_true_of(_encoding)

  @grounds[(copy goal.literals, copy culprits)] = grounds
}

// The claims above are written in terms of these definitions, which are never compiled.

// A record is checked when it's read, so nothing has to be known of those.
pub spec fn Notebook.is_true_of(self, encoding: Encoding) -> Bool {
  (every page, note in @answers {
    if note is :impossible(culprits) { rule_out_all(encoding, culprits, page.literals) }
  })
    and every key, grounds in @grounds {
      every condition: Condition {
        if encoding.knows(Goal { condition, literals: key.0 }) {
          grounds.are_true(encoding, key.1, condition)
        }
      }
    }
}

// The culprits rule out whatever condition the literals stand for.
spec fn rule_out_all(encoding: Encoding, culprits: [Size], literals: List<Literal>) -> Bool {
  every condition: Condition {
    if encoding.knows(Goal { condition, literals }) { encoding.rule_out(culprits, condition) }
  }
}
