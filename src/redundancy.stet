// Decides which rules can be removed together, and finds evidence for each of the others.

import ./encoding { Encoding }
import ./examiner { Answer, Examiner }
import ./report { Verdict, have_verdicts, is_true_verdict }
import ./rules { Record, fits, passes }

pub fn judge_rules(edit examiner: Examiner) -> Map<Text, Verdict> {
  claim identical(examiner.encoding, old examiner.encoding)
  claim have_verdicts(examiner.encoding.fields, examiner.encoding.rules, result)

  spec encoding = examiner.encoding
  answers = thin_out(edit examiner)

  var verdicts = Map<Text, Verdict>()
  for done in 0..answers.size {
    invariant identical(examiner.encoding, encoding)
    invariant every at in 0..done {
      verdicts.get(encoding.rules[at].name) is some(verdict)
        and suits(encoding, answers, at, verdict)
    }

    verdict = judge(edit examiner, answers, done)
    verdicts[examiner.encoding.rules[done].name] = verdict
  }

  verdicts
}

// Asks of each rule whether it rejects a record that the rules that are still kept accept, and
// drops it if that's impossible. Asking about the whole set instead would drop both of two rules
// that imply each other. It goes from last to first, so that a repeat is dropped and the original
// kept.
fn thin_out(edit examiner: Examiner) -> List<Answer> {
  claim identical(examiner.encoding, old examiner.encoding)
  claim are_sound(examiner.encoding, result)

  spec encoding = examiner.encoding
  var answers = List.filled(examiner.encoding.rules.size, Answer.undecided)
  for at in reverse 0..answers.size {
    invariant identical(examiner.encoding, encoding) and are_sound(encoding, answers)
    invariant every earlier in 0..at { is_kept(answers[earlier]) }

    others = kept_rules(answers).filter(other => other != at)
    answers[at] = examiner.ask(others, examiner.encoding.rule_goals[at].rejects)
  }

  answers
}

fn is_kept(answer: Answer) -> Bool { answer is not :impossible(_) }

fn kept_rules(answers: [Answer]) -> List<Size> {
  claim every at in result { at < answers.size and is_kept(answers[at]) }
  claim every at, answer in answers {
    if is_kept(answer) { result.has(at) }
  }

  var kept = List<Size>()
  for at, answer in answers {
    if is_kept(answer) { kept.push(at) }
  }

  kept
}

fn judge(edit examiner: Examiner, answers: [Answer], at: Size) -> Verdict {
  proved require are_sound(examiner.encoding, answers), at < answers.size
  claim identical(examiner.encoding, old examiner.encoding)
  claim suits(examiner.encoding, answers, at, result)

  rejects = examiner.encoding.rule_goals[at].rejects
  match answers[at] {
    :impossible(culprits) => {
      // One of the rules that made it redundant may have been dropped since.
      are_kept = culprits.all(other => is_kept(answers[other]))
      :removable(examiner.cause(if are_kept { culprits } else { kept_rules(answers) }, rejects))
    }
    :found(record) => {
      if dropped_rules_accept(examiner.encoding, answers, record) { return :necessary(record) }
      match examiner.ask(examiner.encoding.all_rules().filter(other => other != at), rejects) {
        :found(better) => :necessary(better)
        :impossible(_) => :stand_in(record)
        :undecided => :undecided
      }
    }
    :undecided => :undecided
  }
}

fn dropped_rules_accept(encoding: Encoding, answers: [Answer], record: Record) -> Bool {
  proved require answers.size == encoding.rules.size
  claim if result {
    every at, rule in encoding.rules { is_kept(answers[at]) or passes(record, rule) }
  }

  for at, rule in encoding.rules {
    if not is_kept(answers[at]) and not rule.accepts(record) { return false }
  }

  true
}

// The claims above are written in terms of these definitions, which are never compiled.

spec fn are_sound(encoding: Encoding, answers: [Answer]) -> Bool {
  answers.size == encoding.rules.size
    and kept_imply_all(encoding, answers)
    and every at in 0..answers.size { is_sound(encoding, answers, at) }
}

spec fn kept_imply_all(encoding: Encoding, answers: [Answer]) -> Bool {
  every record: Record {
    if fits(record, encoding.fields) and passes_kept(encoding, answers, record, -1) {
      every rule in encoding.rules { passes(record, rule) }
    }
  }
}

spec fn passes_kept(encoding: Encoding, answers: [Answer], record: Record, excepted: Int) -> Bool {
  every at, rule in encoding.rules {
    if at < answers.size and at != excepted and is_kept(answers[at]) { passes(record, rule) }
  }
}

spec fn is_sound(encoding: Encoding, answers: [Answer], at: Int) -> Bool {
  require 0 <= at < answers.size, answers.size == encoding.rules.size

  match answers[at] {
    :found(record) => is_only_kept_to_reject(encoding, answers, at, record)
    :impossible(culprits) => encoding.rule_out(culprits, encoding.rule_goals[at].rejects.condition)
    :undecided => true
  }
}

spec fn is_only_kept_to_reject(
  encoding: Encoding,
  answers: [Answer],
  at: Int,
  record: Record,
) -> Bool {
  require 0 <= at < encoding.rules.size

  fits(record, encoding.fields)
    and not passes(record, encoding.rules[at])
    and passes_kept(encoding, answers, record, at)
}

spec fn suits(encoding: Encoding, answers: [Answer], at: Int, verdict: Verdict) -> Bool {
  require 0 <= at < answers.size, answers.size == encoding.rules.size

  (verdict is :removable(_)) != is_kept(answers[at])
    and is_true_verdict(encoding.fields, encoding.rules, encoding.rules[at], verdict)
    and if verdict is :stand_in(record) {
      is_only_kept_to_reject(encoding, answers, at, record)
    } else {
      true
    }
}
