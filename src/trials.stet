// Tries the domains and rules of one version, `to`, on the records that the other, `from`, accepts.

import ./comparison { Check, Covered, OpenQuestion, Rejection }
import ./encoding { Encoding }
import ./examiner { Answer, Examiner }
import ./joint { Half }
import ./rules { Record }
import ./versions { Side }

// Whether a check rejects any of those records. `position` is the check's in the joint set.
pub data Trial { check: Check, position: Size, answer: Answer }

// An unchanged rule isn't tried, since whatever `from` accepts has passed it already.
pub fn try_checks(edit examiner: Examiner, from: Half, to: Half) -> List<Trial> {
  var trials = List<Trial>()
  for at, field in to.own.fields {
    trials.push(try_check(edit examiner, from, :domain(field.name), to.domains[at]))
  }

  namesakes = Map.of(from.own.rules, rule => (rule.name, rule))
  for at, rule in to.own.rules {
    if namesakes.get(rule.name) == rule { continue }
    trials.push(try_check(edit examiner, from, :rule(rule.name), to.rules[at]))
  }

  trials
}

fn try_check(edit examiner: Examiner, from: Half, take check: Check, position: Size) -> Trial {
  answer = from.ask(edit examiner, examiner.encoding.rule_goals[position].rejects)
  Trial { check, position, answer }
}

// Tries the undecided checks on one record that `from` accepts.
pub fn retry_on(joint: Encoding, edit trials: List<Trial>, record: Record) {
  for edit trial in trials {
    if trial.answer is :undecided and not joint.rules[trial.position].accepts(record) {
      trial.answer = :found(record)
    }
  }
}

pub fn explain_covered(edit examiner: Examiner, from: Half, trials: [Trial]) -> List<Covered> {
  var covered = List<Covered>()
  for trial in trials {
    if trial.check is :rule(rule) and trial.answer is :impossible(culprits) {
      rejects = examiner.encoding.rule_goals[trial.position].rejects
      covered.push(Covered { rule, cause: from.cause(edit examiner, Set.of(culprits), rejects) })
    }
  }

  covered
}

pub fn rejections(from: Half, trials: [Trial]) -> List<Rejection> {
  var found = List<Rejection>()
  for trial in trials {
    if trial.answer is :found(record) {
      found.push(Rejection { check: trial.check, record: from.in_order(record) })
    }
  }

  found
}

pub fn open_questions(side: Side, trials: [Trial]) -> List<OpenQuestion> {
  trials.filter(trial => trial.answer is :undecided).map(trial => :rejects(side, trial.check))
}

// Returns none if that depends on an unfinished trial.
pub fn is_any_rejected(trials: [Trial]) -> Bool? {
  if trials.any(trial => trial.answer is :found(_)) { return true }
  if trials.any(trial => trial.answer is :undecided) { none } else { false }
}
