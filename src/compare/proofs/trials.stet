part of trials

pub proof fn covered_rules_are_true(
  joint: Encoding,
  from: Half,
  to: Half,
  trials: [Trial],
  covered: [Covered],
) {
  require are_sound(joint, from, to, trials)
  require every each in covered {
    any trial in trials { trial.is_behind(joint, from, each) }
  }

  claim every each in covered { each.is_true_of(from.version(), to.version()) }

  prove every each in covered {
    every trial in trials {
      if trial.is_behind(joint, from, each) { each.is_true_of(from.version(), to.version()) }
    }
  } by {
    covered_rule_is_true(joint, from, to, trial, each)
  }
}

proof fn covered_rule_is_true(
  joint: Encoding,
  from: Half,
  to: Half,
  trial: Trial,
  covered: Covered,
) {
  require trial.is_about(joint, from, to), trial.is_behind(joint, from, covered)
  claim covered.is_true_of(from.version(), to.version())
}

proof fn rejections_are_true(
  joint: Encoding,
  from: Half,
  to: Half,
  trials: [Trial],
  found: [Rejection],
) {
  require are_sound(joint, from, to, trials), are_reported(trials, found)
  claim every each in found { each.is_true_of(from.version(), to.version()) }

  prove every each in found {
    every record: Record {
      if agree(record, each.record)
          and from.version().accepts(record)
          and each.check.rejects(to.version(), record) {
        each.is_true_of(from.version(), to.version())
      }
    }
  } by {
    prove every condition: Condition {
      meets(record, condition) == meets(each.record, condition)
    } by {
      order_is_ignored(record, each.record, condition)
    }
  }
}

proof fn order_is_ignored(one: Record, other: Record, condition: Condition) {
  require agree(one, other)
  claim meets(one, condition) == meets(other, condition)
}

// A check that rejects something was tried, and wasn't found to reject nothing.
proof fn no_check_escapes(joint: Encoding, from: Half, to: Half, trials: [Trial]) {
  require from.is_in(joint), are_sound(joint, from, to, trials), are_complete(from, to, trials)
  claim every check: Check {
    if check.rejects_more(from.version(), to.version()) {
      any trial in trials { trial.check == check and trial.answer is not :impossible(_) }
    }
  }

  accepts_in_joint(from, joint)
  prove every check: Check {
    if check.rejects_more(from.version(), to.version()) { is_tried(trials, check) }
  }

  prove every trial in trials {
    if trial.answer is :impossible(_) { not trial.check.rejects_more(from.version(), to.version()) }
  }
}

pub proof fn trials_decide(joint: Encoding, from: Half, to: Half, trials: [Trial]) {
  require from.is_in(joint), are_sound(joint, from, to, trials), are_complete(from, to, trials)
  claim if (any trial in trials { trial.answer is :found(_) }) {
    rejects_more(from.version(), to.version())
  }

  claim if (every trial in trials { trial.answer is :impossible(_) }) {
    not rejects_more(from.version(), to.version())
  }

  no_check_escapes(joint, from, to, trials)
}

// All that a comparison promises of one direction's checks follows from its trials.
pub proof fn trials_are_reported(
  joint: Encoding,
  from: Half,
  to: Half,
  trials: [Trial],
  found: [Rejection],
  covered: [Covered],
  undecided: [OpenQuestion],
) {
  require from.is_in(joint), are_sound(joint, from, to, trials), are_complete(from, to, trials)
  require are_reported(trials, found),
    are_explained(trials, covered),
    are_listed(to.side, trials, undecided)
  claim covers_checks(from.version(), to.version(), to.side, found, undecided)
  claim covers_rules(from.version(), to.version(), to.side, covered, undecided)
  claim every each in found { each.is_true_of(from.version(), to.version()) }
  claim match is_any_rejected(trials) {
    some(answer) => answer == rejects_more(from.version(), to.version())
      and not is_open(to.side, found, undecided)
    none => is_open(to.side, found, undecided)
  }

  rejections_are_true(joint, from, to, trials, found)
  trials_decide(joint, from, to, trials)
  no_check_escapes(joint, from, to, trials)
}
