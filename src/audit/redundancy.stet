// Decides which rules can be removed together, and finds evidence for each of the others.

import ../common/order { is_ascending }
import ../encoding/encoding { Encoding }
import ../input/rules { Record, fits, passes }
import ../output/report { Verdict, have_verdicts, is_removable, is_true_verdict }
import ../questions/answers { Answer }
import ../questions/examiner { Examiner }

// Returns each rule's verdict by its name, and the positions of the rules that stay.
pub fn judge_rules(edit examiner: Examiner) -> (Map<Text, Verdict>, List<Size>) {
  claim identical(examiner.encoding, old examiner.encoding)
  claim have_verdicts(examiner.encoding.fields, examiner.encoding.rules, result.0)
  claim are_those_that_stay(examiner.encoding, result.0, result.1)
  claim if examiner.has_ample_turns() {
    (old examiner).has_ample_turns() and every _, verdict in result.0 { verdict.is_finished() }
  }

  spec encoding = examiner.encoding
  var kept = examiner.encoding.all_rules()
  var answers = thin_out(edit examiner, edit kept)
  replace_dropped_culprits(examiner.encoding, edit answers)

  var verdicts = Map<Text, Verdict>()
  for done in 0..answers.size {
    invariant if examiner.has_ample_turns() {
      (old examiner).has_ample_turns()
        and (every answer in answers { answer is not :undecided })
        and every _, verdict in verdicts { verdict.is_finished() }
    }

    invariant every at in 0..done {
      verdicts.get(encoding.rules[at].name) is some(verdict)
        and is_verdict_on(encoding, answers, at, verdict)
    }

    verdict = judge(edit examiner, answers, done)
    verdicts[examiner.encoding.rules[done].name] = verdict
  }

  (verdicts, kept)
}

// Asks of each rule whether it rejects a record that the others in `kept` accept, and drops it from
// that list if it can't. Asking about the whole set instead would drop both of two rules that imply
// each other. It goes from last to first, so that a repeat is dropped and the original kept.
fn thin_out(edit examiner: Examiner, edit kept: List<Size>) -> List<Answer> {
  proved require kept == examiner.encoding.all_rules()
  claim identical(examiner.encoding, old examiner.encoding)
  claim are_sound(examiner.encoding, result) and are_kept(result, kept)
  claim if examiner.has_ample_turns() {
    (old examiner).has_ample_turns() and every answer in result { answer is not :undecided }
  }

  spec encoding = examiner.encoding
  var answers = List.filled(examiner.encoding.rules.size, Answer.undecided)
  for at in reverse 0..answers.size {
    invariant identical(examiner.encoding, encoding) and are_sound(encoding, answers)
    invariant are_kept(answers, kept)
    invariant every earlier in 0..at { answers[earlier] is :undecided }
    invariant if examiner.has_ample_turns() {
      (old examiner).has_ample_turns()
        and every done in at..answers.size { answers[done] is not :undecided }
    }

    // Just listing the others takes a pass over the rules, which only a question pays for.
    if not examiner.can_still_answer() { break }

    others = kept.filter(other => other != at)
    answers[at] = examiner.ask_in_turn(others, examiner.encoding.rule_goals[at].rejects)
    if not is_kept(answers[at]) { kept = others }
  }

  answers
}

// A rule may have been dropped because of earlier ones that were then dropped too. This makes it
// rest on their reasons instead.
fn replace_dropped_culprits(encoding: Encoding, edit answers: List<Answer>) {
  proved require are_sound(encoding, answers)
  claim are_sound(encoding, answers) and rest_on_kept_rules(answers, answers.size)
  claim every at, answer in answers { (answer is :undecided) == ((old answers)[at] is :undecided) }
  claim every at, answer in answers { is_kept(answer) == is_kept((old answers)[at]) }

  for at in 0..answers.size {
    invariant are_sound(encoding, answers) and rest_on_kept_rules(answers, at)

    :impossible(culprits) = answers[at] else continue
    kept = kept_rules_behind(answers, culprits)
    prove every other in culprits { is_implied(encoding, answers, other, kept) } by {
      cases answers[other]
    }

    prove is_implied(encoding, answers, at, kept)
    answers[at] = :impossible(kept)
  }
}

// Returns the culprits that are kept, and the reasons for those that aren't.
fn kept_rules_behind(answers: [Answer], culprits: [Size]) -> List<Size> {
  proved require every at in culprits { at < answers.size }
  claim is_ascending(result)
  claim every rule in result {
    any at in culprits { is_behind(answers, at, rule) }
  }

  claim every at in culprits {
    if answers[at] is :impossible(reasons) {
      every reason in reasons { result.has(reason) }
    } else {
      result.has(at)
    }
  }

  var is_needed = List.filled(answers.size, false)
  for done, at in culprits {
    invariant every rule: Size {
      (rule < is_needed.size and is_needed[rule])
        == any each in culprits[..done] { is_behind(answers, each, rule) }
    }

    if answers[at] is :impossible(reasons) {
      mark(edit is_needed, reasons)
    } else {
      is_needed[at] = true
    }
  }

  marked(is_needed)
}

fn mark(edit marks: [Bool], positions: [Size]) {
  claim every at in positions { at < marks.size }
  claim every at, is_marked in marks { is_marked == ((old marks)[at] or positions.has(at)) }

  for at in positions { marks[at] = true }
}

fn marked(marks: [Bool]) -> List<Size> {
  claim is_ascending(result)
  claim every at in result { at < marks.size and marks[at] }
  claim every at, is_marked in marks {
    if is_marked { result.has(at) }
  }

  var positions = List<Size>()
  for at, is_marked in marks {
    if is_marked { positions.push(at) }
  }

  positions
}

fn is_kept(answer: Answer) -> Bool { answer is not :impossible(_) }

fn judge(edit examiner: Examiner, answers: [Answer], at: Size) -> Verdict {
  proved require are_sound(examiner.encoding, answers), at < answers.size
  proved require rest_on_kept_rules(answers, answers.size)
  claim identical(examiner.encoding, old examiner.encoding)
  claim is_verdict_on(examiner.encoding, answers, at, result)
  claim if examiner.has_ample_turns() {
    (old examiner).has_ample_turns() and (answers[at] is :undecided or result.is_finished())
  }

  rejects = examiner.encoding.rule_goals[at].rejects
  match answers[at] {
    :impossible(culprits) => :removable(examiner.cause(culprits, rejects))
    :found(record) => {
      if dropped_rules_accept(examiner.encoding, answers, record) { return :necessary(record) }
      match examiner.ask_in_turn(
        examiner.encoding.all_rules().filter(other => other != at),
        rejects,
      ) {
        :found(better) => :necessary(better)
        :impossible(_) => :stand_in(record)
        :undecided => :undecided
      }
    }
    :undecided => :undecided
  }
}

fn dropped_rules_accept(encoding: Encoding, answers: [Answer], record: Record) -> Bool {
  proved require answers.size == encoding.rules.size
  claim if result {
    every at, rule in encoding.rules { is_kept(answers[at]) or passes(record, rule) }
  }

  for at, rule in encoding.rules {
    if not is_kept(answers[at]) and not rule.accepts(record) { return false }
  }

  true
}

// The claims above are written in terms of these definitions, which are never compiled.

pub spec fn are_those_that_stay(
  encoding: Encoding,
  verdicts: Map<Text, Verdict>,
  kept: [Size],
) -> Bool {
  is_ascending(kept)
    and encoding.has_rules(kept)
    and every at, rule in encoding.rules { kept.has(at) != is_removable(verdicts, rule.name) }
}

spec fn are_kept(answers: [Answer], kept: [Size]) -> Bool {
  is_ascending(kept)
    and (every at in kept { at < answers.size })
    and every at, answer in answers { kept.has(at) == is_kept(answer) }
}

spec fn are_sound(encoding: Encoding, answers: [Answer]) -> Bool {
  answers.size == encoding.rules.size
    and kept_imply_all(encoding, answers)
    and every at in 0..answers.size { is_sound(encoding, answers, at) }
}

spec fn kept_imply_all(encoding: Encoding, answers: [Answer]) -> Bool {
  every record: Record {
    if fits(record, encoding.fields) and passes_kept(encoding, answers, record, -1) {
      every rule in encoding.rules { passes(record, rule) }
    }
  }
}

spec fn passes_kept(encoding: Encoding, answers: [Answer], record: Record, excepted: Int) -> Bool {
  every at, rule in encoding.rules {
    if at < answers.size and at != excepted and is_kept(answers[at]) { passes(record, rule) }
  }
}

spec fn is_sound(encoding: Encoding, answers: [Answer], at: Int) -> Bool {
  require 0 <= at < answers.size, answers.size == encoding.rules.size

  match answers[at] {
    :found(record) => is_only_kept_to_reject(encoding, answers, at, record)
    :impossible(culprits) => is_implied(encoding, answers, at, culprits)
    :undecided => true
  }
}

// The culprits reject whatever the rule does. They were all kept when it was asked about, so only
// earlier ones can have been dropped.
spec fn is_implied(encoding: Encoding, answers: [Answer], at: Int, culprits: [Size]) -> Bool {
  require 0 <= at < answers.size, answers.size == encoding.rules.size

  encoding.rule_out(culprits, encoding.rule_goals[at].rejects.condition)
    and is_ascending(culprits)
    and every other in culprits { other < at or is_kept(answers[other]) }
}

spec fn is_behind(answers: [Answer], culprit: Int, rule: Size) -> Bool {
  require 0 <= culprit < answers.size

  if answers[culprit] is :impossible(reasons) { reasons.has(rule) } else { rule == culprit }
}

// The first `count` answers name no rule that's dropped.
spec fn rest_on_kept_rules(answers: [Answer], count: Int) -> Bool {
  every at, answer in answers {
    if at < count and answer is :impossible(culprits) {
      every other in culprits { other < answers.size and is_kept(answers[other]) }
    }
  }
}

spec fn is_only_kept_to_reject(
  encoding: Encoding,
  answers: [Answer],
  at: Int,
  record: Record,
) -> Bool {
  require 0 <= at < encoding.rules.size

  fits(record, encoding.fields)
    and not passes(record, encoding.rules[at])
    and passes_kept(encoding, answers, record, at)
    // The earlier rules were all still kept when this one was asked about.
    and every earlier in 0..at { passes(record, encoding.rules[earlier]) }
}

spec fn is_verdict_on(encoding: Encoding, answers: [Answer], at: Int, verdict: Verdict) -> Bool {
  require 0 <= at < answers.size, answers.size == encoding.rules.size

  (verdict is :removable(_)) != is_kept(answers[at])
    and is_true_verdict(encoding.fields, encoding.rules, encoding.rules[at], verdict)
    and match verdict {
      :stand_in(record) => is_only_kept_to_reject(encoding, answers, at, record)
      :removable(cause) => every name in cause.rules {
        any other, rule in encoding.rules { rule.name == name and is_kept(answers[other]) }
      }
      :necessary(_) | :undecided => true
    }
}
