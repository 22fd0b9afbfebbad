// Tries the domains and rules of one version, `to`, on the records that the other, `from`, accepts.

import ../encoding/encoding { Encoding }
import ../input/rules { Condition, Record, meets, passes }
import ../input/versions { Side }
import ../output/comparison {
  Check, Covered, OpenQuestion, Rejection, covers_checks, covers_rules, explains, is_open,
  rejects_more,
}
import ../questions/answers { Answer }
import ../questions/examiner { Examiner }
import ./joint { Half, accepts_in_joint }

part proofs/trials

// Whether a check rejects any of those records. `position` is the check's in the joint set.
pub data Trial { check: Check, position: Size, answer: Answer }

// An unchanged rule isn't tried, since whatever `from` accepts has passed it already.
pub fn try_checks(edit examiner: Examiner, from: Half, to: Half) -> List<Trial> {
  proved require from.is_in(examiner.encoding), to.is_in(examiner.encoding)
  claim identical(examiner.encoding, old examiner.encoding)
  claim if examiner.has_ample_turns() { (old examiner).has_ample_turns() and are_finished(result) }
  claim are_sound(examiner.encoding, from, to, result) and are_complete(from, to, result)

  spec joint = examiner.encoding
  var trials = List<Trial>()
  for at, field in to.own.fields {
    invariant identical(examiner.encoding, joint) and are_sound(joint, from, to, trials)
    invariant if examiner.has_ample_turns() {
      (old examiner).has_ample_turns() and are_finished(trials)
    }

    invariant every done in to.own.fields[..at] { is_tried(trials, :domain(done.name)) }

    trials.push(try_check(edit examiner, from, :domain(field.name), to.domains[at]))
  }

  namesakes = Map.of(from.own.rules, rule => (rule.name, rule))
  for at, rule in to.own.rules {
    invariant identical(examiner.encoding, joint) and are_sound(joint, from, to, trials)
    invariant every field in to.own.fields { is_tried(trials, :domain(field.name)) }
    invariant if examiner.has_ample_turns() {
      (old examiner).has_ample_turns() and are_finished(trials)
    }

    invariant every done in to.own.rules[..at] {
      from.own.rules.has(done) or is_tried(trials, :rule(done.name))
    }

    if namesakes.get(rule.name) == rule { continue }
    trials.push(try_check(edit examiner, from, :rule(rule.name), to.rules[at]))
  }

  trials
}

fn try_check(edit examiner: Examiner, from: Half, take check: Check, position: Size) -> Trial {
  proved require from.is_in(examiner.encoding), position < examiner.encoding.rules.size
  claim identical(examiner.encoding, old examiner.encoding)
  claim if examiner.has_ample_turns() {
    (old examiner).has_ample_turns() and result.answer is not :undecided
  }

  claim result.check == old check and result.position == position
  claim result.is_answered(examiner.encoding, from)

  answer = from.ask(edit examiner, examiner.encoding.rule_goals[position].rejects)
  Trial { check, position, answer }
}

// Tries the undecided checks on one record that `from` accepts.
pub fn retry_on(joint: Encoding, edit trials: List<Trial>, record: Record) {
  claim trials.size == (old trials).size and every at, trial in trials {
    trial.check == (old trials)[at].check
      and trial.position == (old trials)[at].position
      and (identical(trial.answer, (old trials)[at].answer)
        or ((old trials)[at].answer is :undecided
          and trial.position < joint.rules.size
          and not passes(record, joint.rules[trial.position])
          and identical(trial.answer, :found(record))))
  }

  for edit trial in trials {
    if trial.answer is :undecided and not joint.rules[trial.position].accepts(record) {
      trial.answer = :found(record)
    }
  }
}

pub fn explain_covered(edit examiner: Examiner, from: Half, trials: [Trial]) -> List<Covered> {
  proved require from.is_in(examiner.encoding)
  proved require every trial in trials { trial.is_answered(examiner.encoding, from) }
  claim identical(examiner.encoding, old examiner.encoding)
  claim if examiner.has_ample_turns() {
    (old examiner).has_ample_turns() and every each in result { each.cause.is_minimal }
  }

  claim are_explained(trials, result)
  claim every each in result {
    any trial in trials { trial.is_behind(examiner.encoding, from, each) }
  }

  spec joint = examiner.encoding
  var covered = List<Covered>()
  for done, trial in trials {
    invariant identical(examiner.encoding, joint) and are_explained(trials[..done], covered)
    invariant if examiner.has_ample_turns() {
      (old examiner).has_ample_turns() and every each in covered { each.cause.is_minimal }
    }

    invariant every each in covered {
      any one in trials { one.is_behind(joint, from, each) }
    }

    if trial.check is :rule(rule) and trial.answer is :impossible(culprits) {
      rejects = examiner.encoding.rule_goals[trial.position].rejects
      covered.push(Covered { rule, cause: from.cause(edit examiner, Set.of(culprits), rejects) })
    }
  }

  covered
}

pub fn rejections(from: Half, trials: [Trial]) -> List<Rejection> {
  claim are_reported(trials, result)

  var found = List<Rejection>()
  for trial in trials {
    if trial.answer is :found(record) {
      found.push(Rejection { check: trial.check, record: from.in_order(record) })
    }
  }

  found
}

pub fn open_questions(side: Side, trials: [Trial]) -> List<OpenQuestion> {
  claim are_listed(side, trials, result)
  claim every question in result { question is :rejects(of, _) and of == side }

  trials.filter(trial => trial.answer is :undecided).map(trial => :rejects(side, trial.check))
}

// Returns none if that depends on an unfinished trial.
pub fn is_any_rejected(trials: [Trial]) -> Bool? {
  if trials.any(trial => trial.answer is :found(_)) { return true }
  if trials.any(trial => trial.answer is :undecided) { none } else { false }
}

// The claims above are written in terms of these definitions, which are never compiled.

pub spec fn are_sound(joint: Encoding, from: Half, to: Half, trials: [Trial]) -> Bool {
  every trial in trials {
    trial.is_answered(joint, from) and trial.is_about(joint, from, to)
  }
}

spec fn Trial.is_answered(self, joint: Encoding, from: Half) -> Bool {
  @position < joint.rules.size
    and from.is_true_answer(joint, @answer, joint.rule_goals[@position].rejects.condition)
}

// The position is that of the check, which isn't an unchanged rule.
spec fn Trial.is_about(self, joint: Encoding, from: Half, to: Half) -> Bool {
  @position < joint.rules.size
    and (every record: Record {
      passes(record, joint.rules[@position]) != @check.rejects(to.version(), record)
    })
    and if @check is :rule(name) {
      any rule in to.own.rules { rule.name == name and not from.own.rules.has(rule) }
    }
}

pub spec fn are_complete(from: Half, to: Half, trials: [Trial]) -> Bool {
  (every field in to.own.fields { is_tried(trials, :domain(field.name)) })
    and every rule in to.own.rules {
      from.own.rules.has(rule) or is_tried(trials, :rule(rule.name))
    }
}

pub spec fn are_finished(trials: [Trial]) -> Bool {
  every trial in trials { trial.answer is not :undecided }
}

spec fn is_tried(trials: [Trial], check: Check) -> Bool {
  any trial in trials { trial.check == check }
}

pub spec fn are_explained(trials: [Trial], covered: [Covered]) -> Bool {
  every trial in trials {
    if trial.check is :rule(rule) and trial.answer is :impossible(_) {
      any each in covered { each.rule == rule }
    }
  }
}

spec fn Trial.is_behind(self, joint: Encoding, from: Half, covered: Covered) -> Bool {
  @check == :rule(covered.rule)
    and @position < joint.rules.size
    and explains(covered.cause, from.version(), joint.rule_goals[@position].rejects.condition)
}

// The rejections are just the trials that found a record.
pub spec fn are_reported(trials: [Trial], found: [Rejection]) -> Bool {
  (every trial in trials {
    if trial.answer is :found(_) {
      any each in found { each.check == trial.check }
    }
  })
    and every each in found {
      any trial in trials {
        trial.check == each.check and trial.answer is :found(record) and agree(record, each.record)
      }
    }
}

// This side's questions about checks are just the undecided trials.
pub spec fn are_listed(side: Side, trials: [Trial], undecided: [OpenQuestion]) -> Bool {
  (every trial in trials {
    if trial.answer is :undecided { undecided.has(:rejects(side, trial.check)) }
  })
    and every question in undecided {
      if question is :rejects(of, check) and of == side {
        any trial in trials { trial.check == check and trial.answer is :undecided }
      }
    }
}

spec fn agree(one: Record, other: Record) -> Bool {
  every field: Text { one.get(field) == other.get(field) }
}
