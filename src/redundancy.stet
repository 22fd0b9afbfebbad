// Decides which rules can be removed together, and finds evidence for each of the others.

import ./encoding { Encoding }
import ./examiner { Answer, Examiner }
import ./order { is_ascending }
import ./report { Verdict, have_verdicts, is_true_verdict }
import ./rules { Record, fits, passes }

pub fn judge_rules(edit examiner: Examiner) -> Map<Text, Verdict> {
  claim identical(examiner.encoding, old examiner.encoding)
  claim have_verdicts(examiner.encoding.fields, examiner.encoding.rules, result)

  spec encoding = examiner.encoding
  answers = thin_out(edit examiner)

  var verdicts = Map<Text, Verdict>()
  for done in 0..answers.size {
    invariant every at in 0..done {
      verdicts.get(encoding.rules[at].name) is some(verdict)
        and suits(encoding, answers, at, verdict)
    }

    verdict = judge(edit examiner, answers, done)
    verdicts[examiner.encoding.rules[done].name] = verdict
  }

  verdicts
}

// Asks of each rule whether it rejects a record that the rules that are still kept accept, and
// drops it if that's impossible. Asking about the whole set instead would drop both of two rules
// that imply each other. It goes from last to first, so that a repeat is dropped and the original
// kept.
fn thin_out(edit examiner: Examiner) -> List<Answer> {
  claim identical(examiner.encoding, old examiner.encoding)
  claim are_sound(examiner.encoding, result)

  spec encoding = examiner.encoding
  var answers = List.filled(examiner.encoding.rules.size, Answer.undecided)
  for at in reverse 0..answers.size {
    invariant identical(examiner.encoding, encoding) and are_sound(encoding, answers)
    invariant every earlier in 0..at { answers[earlier] is :undecided }

    others = kept_rules(answers).filter(other => other != at)
    answer = examiner.ask(others, examiner.encoding.rule_goals[at].rejects)
    if answer is :impossible(culprits) {
      replace_culprit(examiner.encoding, edit answers, at, culprits)
    }

    answers[at] = answer
  }

  answers
}

// A rule that's being dropped may be the reason that others were. They now rest on its own reasons.
fn replace_culprit(encoding: Encoding, edit answers: List<Answer>, dropped: Size, reasons: [Size]) {
  proved require are_sound(encoding, answers), dropped < answers.size
  proved require is_implied(encoding, answers, dropped, reasons), not reasons.has(dropped)
  claim are_sound(encoding, answers)
  claim every at, answer in answers {
    if answer is :impossible(culprits) {
      not is_kept((old answers)[at]) and not culprits.has(dropped)
    } else {
      identical(answer, (old answers)[at])
    }
  }

  for done in 0..answers.size {
    invariant are_sound(encoding, answers)
    invariant every at, answer in answers {
      if answer is :impossible(culprits) {
        not is_kept((old answers)[at]) and (at >= done or not culprits.has(dropped))
      } else {
        identical(answer, (old answers)[at])
      }
    }

    if answers[done] is :impossible(culprits) and culprits.has(dropped) {
      merged = substituted(culprits, dropped, reasons)
      prove every record: Record {
        if encoding.is_example(record, merged, :all_of([])) {
          encoding.is_example(record, reasons, :all_of([]))
            and passes(record, encoding.rules[dropped])
            and encoding.is_example(record, culprits, :all_of([]))
        }
      }

      prove is_implied(encoding, answers, done, merged)
      answers[done] = :impossible(merged)
    }
  }
}

fn substituted(culprits: [Size], dropped: Size, reasons: [Size]) -> List<Size> {
  claim every at in result { (at != dropped and culprits.has(at)) or reasons.has(at) }
  claim every at in culprits { at == dropped or result.has(at) }
  claim every at in reasons { result.has(at) }
  claim is_ascending(result)

  var merged = culprits.filter(at => at != dropped) + reasons
  merged.sort()
  merged.dedup()
  merged
}

fn is_kept(answer: Answer) -> Bool { answer is not :impossible(_) }

fn kept_rules(answers: [Answer]) -> List<Size> {
  claim is_ascending(result)
  claim every at in result { at < answers.size and is_kept(answers[at]) }
  claim every at, answer in answers {
    if is_kept(answer) { result.has(at) }
  }

  var kept = List<Size>()
  for at, answer in answers {
    if is_kept(answer) { kept.push(at) }
  }

  kept
}

fn judge(edit examiner: Examiner, answers: [Answer], at: Size) -> Verdict {
  proved require are_sound(examiner.encoding, answers), at < answers.size
  claim identical(examiner.encoding, old examiner.encoding)
  claim suits(examiner.encoding, answers, at, result)

  rejects = examiner.encoding.rule_goals[at].rejects
  match answers[at] {
    :impossible(culprits) => :removable(examiner.cause(culprits, rejects))
    :found(record) => {
      if dropped_rules_accept(examiner.encoding, answers, record) { return :necessary(record) }
      match examiner.ask(examiner.encoding.all_rules().filter(other => other != at), rejects) {
        :found(better) => :necessary(better)
        :impossible(_) => :stand_in(record)
        :undecided => :undecided
      }
    }
    :undecided => :undecided
  }
}

fn dropped_rules_accept(encoding: Encoding, answers: [Answer], record: Record) -> Bool {
  proved require answers.size == encoding.rules.size
  claim if result {
    every at, rule in encoding.rules { is_kept(answers[at]) or passes(record, rule) }
  }

  for at, rule in encoding.rules {
    if not is_kept(answers[at]) and not rule.accepts(record) { return false }
  }

  true
}

// The claims above are written in terms of these definitions, which are never compiled.

spec fn are_sound(encoding: Encoding, answers: [Answer]) -> Bool {
  answers.size == encoding.rules.size
    and kept_imply_all(encoding, answers)
    and every at in 0..answers.size { is_sound(encoding, answers, at) }
}

spec fn kept_imply_all(encoding: Encoding, answers: [Answer]) -> Bool {
  every record: Record {
    if fits(record, encoding.fields) and passes_kept(encoding, answers, record, -1) {
      every rule in encoding.rules { passes(record, rule) }
    }
  }
}

spec fn passes_kept(encoding: Encoding, answers: [Answer], record: Record, excepted: Int) -> Bool {
  every at, rule in encoding.rules {
    if at < answers.size and at != excepted and is_kept(answers[at]) { passes(record, rule) }
  }
}

spec fn is_sound(encoding: Encoding, answers: [Answer], at: Int) -> Bool {
  require 0 <= at < answers.size, answers.size == encoding.rules.size

  match answers[at] {
    :found(record) => is_only_kept_to_reject(encoding, answers, at, record)
    :impossible(culprits) => is_implied(encoding, answers, at, culprits)
    :undecided => true
  }
}

// The culprits are all kept, and they reject whatever the rule does.
spec fn is_implied(encoding: Encoding, answers: [Answer], at: Int, culprits: [Size]) -> Bool {
  require 0 <= at < answers.size, answers.size == encoding.rules.size

  encoding.rule_out(culprits, encoding.rule_goals[at].rejects.condition)
    and is_ascending(culprits)
    and every other in culprits { is_kept(answers[other]) }
}

spec fn is_only_kept_to_reject(
  encoding: Encoding,
  answers: [Answer],
  at: Int,
  record: Record,
) -> Bool {
  require 0 <= at < encoding.rules.size

  fits(record, encoding.fields)
    and not passes(record, encoding.rules[at])
    and passes_kept(encoding, answers, record, at)
    // The earlier rules were all still kept when this one was asked about.
    and every earlier in 0..at { passes(record, encoding.rules[earlier]) }
}

spec fn suits(encoding: Encoding, answers: [Answer], at: Int, verdict: Verdict) -> Bool {
  require 0 <= at < answers.size, answers.size == encoding.rules.size

  (verdict is :removable(_)) != is_kept(answers[at])
    and is_true_verdict(encoding.fields, encoding.rules, encoding.rules[at], verdict)
    and match verdict {
      :stand_in(record) => is_only_kept_to_reject(encoding, answers, at, record)
      :removable(cause) => every name in cause.rules {
        any other, rule in encoding.rules { rule.name == name and is_kept(answers[other]) }
      }
      :necessary(_) | :undecided => true
    }
}
