// Compares two versions, under one budget.

import ./clashes { find_clashes }
import ./comparison { Comparison, Differences, Outcome }
import ./encoding { Encoding }
import ./examiner { Answer, Budget, Examiner }
import ./exclusions { Exclusions, find_exclusions }
import ./joint { Half }
import ./rules { Rule }
import ./trials {
  Trial, explain_covered, is_any_rejected, open_questions, rejections, retry_on, try_checks,
}
import ./versions { Refusal, Side, Version, merge_fields }

pub fn compare(old_version: Version, new_version: Version, budget: Budget) -> Comparison
    fails Refusal {
  old_encoding = encode_version(:old, old_version)
  new_encoding = encode_version(:new, new_version)
  fields = merge_fields(old_version.fields, new_version.fields)

  // Each version is first examined by itself, so that its clashes are the ones that an audit gives.
  var examiner = Examiner.new(new_encoding, budget)
  new_example = match find_valid_record(edit examiner) {
    :found(example) => example
    :impossible(culprits) => return :contradictory(:new, find_clashes(edit examiner, culprits))
    :undecided => return :undecided
  }

  examiner.turn_to(old_encoding)
  old_example = match find_valid_record(edit examiner) {
    :found(example) => example
    :impossible(culprits) => return :contradictory(:old, find_clashes(edit examiner, culprits))
    :undecided => return :undecided
  }

  var rules = List<Rule>()
  old_half = Half.new(:old, old_encoding, old_example, edit rules)
  new_half = Half.new(:new, new_encoding, new_example, edit rules)
  examiner.turn_to(Encoding.new(fields, rules) catch _ { panic("both halves are well formed") })
  :compared(find_differences(edit examiner, old_half, new_half))
}

fn encode_version(side: Side, version: Version) -> Encoding fails Refusal {
  Encoding.new(version.fields, version.rules) catch problem { fail :malformed(side, problem) }
}

fn find_valid_record(edit examiner: Examiner) -> Answer {
  examiner.ask(examiner.encoding.all_rules(), examiner.encoding.anything)
}

// The order of these steps is the order in which they get the budget.
fn find_differences(edit examiner: Examiner, old_half: Half, new_half: Half) -> Differences {
  var new_trials = try_checks(edit examiner, old_half, new_half)
  var old_trials = try_checks(edit examiner, new_half, old_half)
  covered_new_rules = explain_covered(edit examiner, old_half, new_trials)
  covered_old_rules = explain_covered(edit examiner, new_half, old_trials)
  lost = compare_values(edit examiner, old_half, new_half, edit new_trials)
  gained = compare_values(edit examiner, new_half, old_half, edit old_trials)

  Differences {
    outcome: outcome(is_any_rejected(new_trials), is_any_rejected(old_trials)),
    newly_rejected: rejections(old_half, new_trials),
    newly_accepted: rejections(new_half, old_trials),
    covered_new_rules,
    covered_old_rules,
    lost: lost.found,
    gained: gained.found,
    undecided: open_questions(:new, new_trials)
      + open_questions(:old, old_trials)
      + lost.undecided
      + gained.undecided,
  }
}

fn compare_values(
  edit examiner: Examiner,
  from: Half,
  to: Half,
  edit trials: List<Trial>,
) -> Exclusions {
  // A value can't be shut out unless a record is.
  if is_any_rejected(trials) == false { return Exclusions {} }
  exclusions = find_exclusions(edit examiner, from, to)

  // So finding one settles this half of the outcome, even if the trials were too hard.
  if exclusions.witness is some(record) { retry_on(examiner.encoding, edit trials, record) }
  exclusions
}

table outcome(is_stricter: Bool?, is_looser: Bool?) -> Outcome {
  some(false) | some(false) => :same
  some(true)  | some(false) => :stricter
  some(false) | some(true)  => :looser
  some(true)  | some(true)  => :mixed
  _           | _           => :undecided
}
