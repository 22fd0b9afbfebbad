// Compares two versions, under one budget.

import ../encoding/encoding { Encoding }
import ../findings/clashes { find_clashes }
import ../input/rules { Rule }
import ../input/versions { Refusal, Side, Version, can_be_compared, merge_fields }
import ../output/comparison { Comparison, Covered, Differences, Outcome }
import ../questions/answers { Answer }
import ../questions/budget { Budget }
import ../questions/examiner { Examiner }
import ./exclusions { Exclusions, find_exclusions }
import ./joint { Half }
import ./trials {
  Trial, are_complete, are_explained, are_finished, are_listed, are_sound, covered_rules_are_true,
  explain_covered, is_any_rejected, open_questions, rejections, retry_on, trials_are_reported,
  trials_decide, try_checks,
}

pub fn compare(old_version: Version, new_version: Version, budget: Budget) -> Comparison
    fails Refusal {
  claim succeeds == can_be_compared(old_version, new_version)
  claim if succeeds { result.is_true_of(old_version, new_version) }

  old_encoding = encode_version(:old, old_version)
  new_encoding = encode_version(:new, new_version)
  fields = merge_fields(old_version.fields, new_version.fields)

  // Each version is first examined by itself, so that its clashes are the ones that an audit gives.
  var examiner = Examiner.new(new_encoding, budget)
  new_example = match find_valid_record(edit examiner) {
    :found(example) => example
    :impossible(culprits) => return :contradictory(:new, find_clashes(edit examiner, culprits))
    :undecided => return :undecided
  }

  examiner.turn_to(old_encoding)
  old_example = match find_valid_record(edit examiner) {
    :found(example) => example
    :impossible(culprits) => return :contradictory(:old, find_clashes(edit examiner, culprits))
    :undecided => return :undecided
  }

  var rules = List<Rule>()
  old_half = Half.new(:old, old_encoding, old_example, edit rules)
  new_half = Half.new(:new, new_encoding, new_example, edit rules)
  examiner.turn_to(Encoding.new(fields, rules) catch _ { panic("both halves are well formed") })
  :compared(find_in_rounds(edit examiner, old_half, new_half))
}

fn encode_version(side: Side, version: Version) -> Encoding fails Refusal {
  Encoding.new(version.fields, version.rules) catch problem { fail :malformed(side, problem) }
}

fn find_valid_record(edit examiner: Examiner) -> Answer {
  examiner.ask_now(examiner.encoding.all_rules(), examiner.encoding.anything)
}

fn find_in_rounds(edit examiner: Examiner, old_half: Half, new_half: Half) -> Differences {
  proved require old_half.is_in(examiner.encoding), new_half.is_in(examiner.encoding)
  proved require old_half.side == :old, new_half.side == :new
  claim result.are_true_of(old_half.version(), new_half.version())
  claim result.leave_nothing_out(old_half.version(), new_half.version())

  // Only the budget is an excuse for leaving something open.
  claim if examiner.has_ample_budget() { result.are_finished() }

  loop {
    found = find_differences(edit examiner, old_half, new_half)
    if not examiner.next_round() { return found }
  }
}

// The order of these steps is the order in which they get the budget, in each round.
fn find_differences(edit examiner: Examiner, old_half: Half, new_half: Half) -> Differences {
  proved require old_half.is_in(examiner.encoding), new_half.is_in(examiner.encoding)
  proved require old_half.side == :old, new_half.side == :new
  claim result.are_true_of(old_half.version(), new_half.version())
  claim result.leave_nothing_out(old_half.version(), new_half.version())
  claim identical(examiner.encoding, old examiner.encoding)
  claim if examiner.has_ample_turns() { result.are_finished() }

  spec joint = examiner.encoding
  var new_trials = try_checks(edit examiner, old_half, new_half)
  var old_trials = try_checks(edit examiner, new_half, old_half)
  covered_new_rules = explain_covered(edit examiner, old_half, new_trials)
  covered_old_rules = explain_covered(edit examiner, new_half, old_trials)
  proof covered_rules_are_true(joint, old_half, new_half, new_trials, covered_new_rules)

  // The argument is the same in the other direction.
  proof covered_rules_are_true(joint, new_half, old_half, old_trials, covered_old_rules)
  lost = compare_values(edit examiner, old_half, new_half, edit new_trials)
  gained = compare_values(edit examiner, new_half, old_half, edit old_trials)

  found = Differences {
    outcome: outcome(is_any_rejected(new_trials), is_any_rejected(old_trials)),
    newly_rejected: rejections(old_half, new_trials),
    newly_accepted: rejections(new_half, old_trials),
    covered_new_rules,
    covered_old_rules,
    lost: lost.found,
    gained: gained.found,
    undecided: open_questions(:new, new_trials)
      + open_questions(:old, old_trials)
      + lost.open_questions(:new)
      + gained.open_questions(:old),
  }

  // Each side's questions can still be told apart once they're in one list.
  prove are_listed(:new, new_trials, found.undecided)
    and are_listed(:old, old_trials, found.undecided)
  proof trials_are_reported(
    joint, old_half, new_half, new_trials, found.newly_rejected, found.covered_new_rules,
    found.undecided,
  )
  proof trials_are_reported(
    joint, new_half, old_half, old_trials, found.newly_accepted, found.covered_old_rules,
    found.undecided,
  )
  found
}

fn compare_values(
  edit examiner: Examiner,
  from: Half,
  to: Half,
  edit trials: List<Trial>,
) -> Exclusions {
  proved require from.is_in(examiner.encoding), to.is_in(examiner.encoding)
  proved require are_sound(examiner.encoding, from, to, trials), are_complete(from, to, trials)
  claim identical(examiner.encoding, old examiner.encoding)
  claim if examiner.has_ample_turns() { (old examiner).has_ample_turns() and result.are_finished() }
  claim are_sound(examiner.encoding, from, to, trials) and are_complete(from, to, trials)
  claim if are_finished(old trials) { are_finished(trials) }
  claim every covered: List<Covered> {
    if are_explained(old trials, covered) { are_explained(trials, covered) }
  }

  claim result.are_true(from, to)
    and every field in from.own.fields { result.cover(from, to, field) }

  proof trials_decide(examiner.encoding, from, to, trials)

  // A value can't be shut out unless a record is.
  if is_any_rejected(trials) == false { return Exclusions {} }
  exclusions = find_exclusions(edit examiner, from, to)

  // So finding one settles this half of the outcome, even if the trials were too hard.
  if exclusions.witness is some(record) { retry_on(examiner.encoding, edit trials, record) }
  exclusions
}

table outcome(is_stricter: Bool?, is_looser: Bool?) -> Outcome {
  some(false) | some(false) => :same
  some(true)  | some(false) => :stricter
  some(false) | some(true)  => :looser
  some(true)  | some(true)  => :mixed
  _           | _           => :undecided
}
