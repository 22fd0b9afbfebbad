// The search leaves arbitrary values in the fields that have nothing to do with its question. This
// gives those the valid record's values, so that a rule's record is a short edit to that one. It
// takes no budget. mixing.stet and nearby.stet do the work, and aren't trusted, so each result is
// checked.

import ../encoding/encoding { Encoding }
import ../input/rules { Record, Rule, fits, passes }
import ../output/report { Verdict, alone_rejects, have_verdicts, is_removable }
import ../questions/answers { checked_example }
import ./mixing { Mixer }
import ./nearby { NearbySearch }
import ./redundancy { are_those_that_stay }

pub fn shorten_records(
  encoding: Encoding,
  example: Record,
  kept: [Size],
  edit verdicts: Map<Text, Verdict>,
) {
  proved require have_verdicts(encoding.fields, encoding.rules, verdicts)
  proved require are_those_that_stay(encoding, verdicts, kept)
  claim have_verdicts(encoding.fields, encoding.rules, verdicts)
  claim differ_only_in_records(verdicts, old verdicts)

  all = encoding.all_rules()
  var mixer = Mixer.new(encoding, example), nearby = NearbySearch.new(encoding, example)
  for at, rule in encoding.rules {
    invariant every each in encoding.rules {
      verdicts.get(each.name) is some(verdict)
        and has_evidence(encoding, old verdicts, each, verdict)
    }

    verdicts[rule.name] = match verdicts[rule.name] {
      :necessary(record) =>
        :necessary(shortened(encoding, edit mixer, edit nearby, record, at, all))
      :stand_in(record) => :stand_in(shortened(encoding, edit mixer, edit nearby, record, at, kept))
      :removable(_) | :undecided => continue
    }
  }

  proof any_evidence_will_do(encoding, old verdicts, verdicts)
}

fn shortened(
  encoding: Encoding,
  edit mixer: Mixer,
  edit nearby: NearbySearch,
  record: Record,
  rule: Size,
  counted: [Size],
) -> Record {
  proved require is_only_one_to_reject(encoding, rule, counted, record)
  claim is_only_one_to_reject(encoding, rule, counted, result)

  others = counted.filter(other => other != rule)
  found = encoding.space.ranks_in(record)
  var ranks = mixer.mix(found, rule, others)

  // A mix keeps the found values of the rule's own fields, and those may be what drags others
  // along.
  extra_count = mixer.extra_count(ranks, rule)
  if nearby.find(encoding, rule, mixer.fields_of[rule], others, extra_count) is some(closer) {
    mix = mixer.mix(closer, rule, others)
    if mixer.extra_count(mix, rule) < extra_count { ranks = mix }
  }

  if ranks == found { return record }
  checked_example(
    encoding,
    encoding.space.record_at(ranks),
    others,
    encoding.rule_goals[rule].rejects,
  )
}

// The claims above are written in terms of these definitions, which are never compiled.

spec fn is_only_one_to_reject(
  encoding: Encoding,
  rule: Size,
  counted: [Size],
  record: Record,
) -> Bool {
  rule < encoding.rules.size
    and encoding.has_rules(counted)
    and fits(record, encoding.fields)
    and not passes(record, encoding.rules[rule])
    and every other in counted { other == rule or passes(record, encoding.rules[other]) }
}

spec fn differ_only_in_records(one: Map<Text, Verdict>, other: Map<Text, Verdict>) -> Bool {
  every rule: Text {
    match one.get(rule) {
      some(:necessary(_)) => other.get(rule) is some(:necessary(_))
      some(:stand_in(_)) => other.get(rule) is some(:stand_in(_))
      else => one.get(rule) == other.get(rule)
    }
  }
}

spec fn has_evidence(
  encoding: Encoding,
  verdicts: Map<Text, Verdict>,
  rule: Rule,
  verdict: Verdict,
) -> Bool {
  match verdict {
    :necessary(record) => alone_rejects(encoding.fields, encoding.rules, rule, record)
    :stand_in(record) => fits(record, encoding.fields)
      and not passes(record, rule)
      and every other in encoding.rules {
        other.name == rule.name or is_removable(verdicts, other.name) or passes(record, other)
      }
    :removable(_) | :undecided => true
  }
}

proof fn any_evidence_will_do(
  encoding: Encoding,
  before: Map<Text, Verdict>,
  after: Map<Text, Verdict>,
) {
  require have_verdicts(encoding.fields, encoding.rules, before),
    differ_only_in_records(after, before)
  require every rule in encoding.rules {
    after.get(rule.name) is some(verdict) and has_evidence(encoding, before, rule, verdict)
  }

  claim have_verdicts(encoding.fields, encoding.rules, after)

  prove every name: Text { is_removable(after, name) == is_removable(before, name) }
}
