// Audits a rule set, under one budget.

import ../encoding/encoding { Encoding }
import ../findings/clashes { find_clashes }
import ../input/problem { Problem }
import ../input/rules {
  Field, Record, Rule, can_be_audited, fields_mentioned_by, have_distinct_names,
}
import ../output/report {
  Findings, Question, Report, Verdict, are_mentioned_by, have_verdicts, is_valid,
}
import ../questions/budget { Budget }
import ../questions/examiner { Examiner }
import ./dead_ends { find_dead_conditions, find_forced, find_unreachable }
import ./redundancy { are_those_that_stay, judge_rules }
import ./shortening { shorten_records }
import ./stretches { find_stretches }

pub fn audit(fields: [Field], rules: [Rule], budget: Budget) -> Report fails Problem {
  claim succeeds == can_be_audited(fields, rules)
  claim if succeeds { result.is_true_of(fields, rules) }

  var examiner = Examiner.new(Encoding.new(fields, rules), budget)
  investigate(edit examiner)
}

fn investigate(edit examiner: Examiner) -> Report {
  claim result.is_true_of((old examiner).encoding.fields, (old examiner).encoding.rules)

  // Only the budget is an excuse for leaving something open.
  claim if examiner.has_ample_budget() { result.is_finished() }

  match examiner.ask_now(examiner.encoding.all_rules(), examiner.encoding.anything) {
    :found(example) => :consistent(examine_in_rounds(edit examiner, example))
    :impossible(culprits) => :contradictory(find_clashes(edit examiner, culprits))
    :undecided => :undecided
  }
}

fn examine_in_rounds(edit examiner: Examiner, example: Record) -> Findings {
  proved require is_valid(example, examiner.encoding.fields, examiner.encoding.rules)
  claim result.are_true_of((old examiner).encoding.fields, (old examiner).encoding.rules)
  claim result.leave_nothing_out((old examiner).encoding.fields, (old examiner).encoding.rules)
  claim if examiner.has_ample_budget() { result.are_finished() }

  loop {
    (verdicts, kept) = judge_rules(edit examiner)
    var findings = examine(edit examiner, example, verdicts, kept)
    if not examiner.next_round() {
      shorten_records(examiner.encoding, example, kept, edit findings.verdicts)
      return findings
    }
  }
}

// In each round, these steps get the budget after the verdicts, and in this order.
fn examine(
  edit examiner: Examiner,
  take example: Record,
  take verdicts: Map<Text, Verdict>,
  kept: [Size],
) -> Findings {
  proved require is_valid(example, examiner.encoding.fields, examiner.encoding.rules)
  proved require have_verdicts(examiner.encoding.fields, examiner.encoding.rules, verdicts)
  proved require are_those_that_stay(examiner.encoding, verdicts, kept)
  proved require if examiner.has_ample_turns() {
    every _, verdict in verdicts { verdict.is_finished() }
  }

  claim result.are_true_of((old examiner).encoding.fields, (old examiner).encoding.rules)
  claim result.leave_nothing_out((old examiner).encoding.fields, (old examiner).encoding.rules)
  claim identical(examiner.encoding, old examiner.encoding) and result.verdicts == old verdicts
  claim if examiner.has_ample_turns() { result.are_finished() }

  var undecided: List<Question> = examiner.encoding.rules
    .filter(rule => verdicts[rule.name] is :undecided)
    .map(rule => :is_necessary(rule.name))

  dead_conditions = find_dead_conditions(edit examiner, kept, example, edit undecided)
  unreachable = find_unreachable(edit examiner, kept, example, edit undecided)
  forced = find_forced(edit examiner, kept, example, edit undecided)
  unreachable_numbers = find_stretches(edit examiner, kept, example, edit undecided)
  Findings {
    example,
    verdicts,
    mentioned_fields: fields_by_rule(examiner.encoding.rules),
    dead_conditions,
    unreachable,
    unreachable_numbers,
    forced,
    undecided,
  }
}

fn fields_by_rule(rules: [Rule]) -> Map<Text, Set<Text>> {
  proved require have_distinct_names(rules)
  claim are_mentioned_by(rules, result)

  var mentioned = Map<Text, Set<Text>>()
  for rule in rules { mentioned[rule.name] = fields_mentioned_by(rule) }

  mentioned
}
