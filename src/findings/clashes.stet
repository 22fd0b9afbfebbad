// Finds the groups of rules that contradict each other.

import ../common/order { is_ascending }
import ../encoding/encoding { Encoding }
import ../input/rules { Record }
import ../output/report { Clash, Contradiction, is_in_a_clash, rule_out, share_no_rule }
import ../questions/examiner { Examiner }
import ../questions/paring { are_near_misses }

// `first` is some rules that are known to clash. Each clash is set aside whole, until the rules
// that are left can be satisfied.
pub fn find_clashes(edit examiner: Examiner, first: [Size]) -> Contradiction {
  proved require examiner.encoding.rule_out(first, :all_of([])), is_ascending(first)
  claim result.is_true_of((old examiner).encoding.fields, (old examiner).encoding.rules)
  claim if examiner.has_ample_budget() {
    (old examiner).has_ample_budget() and result.is_finished()
  }

  spec encoding = examiner.encoding
  anything = examiner.encoding.anything
  var clashes = List<Clash>(), left = examiner.encoding.all_rules(), culprits = copy first
  prove every at in first { left[at] == at }

  loop {
    invariant identical(examiner.encoding, encoding)
    invariant encoding.has_rules(left) and encoding.rule_out(culprits, :all_of([]))
    invariant is_ascending(left) and is_ascending(culprits)
    invariant every at in culprits { left.has(at) }
    invariant every at in left { not is_in_a_clash(clashes, encoding.rules[at].name) }
    invariant share_no_rule(clashes)
    invariant if examiner.has_ample_budget() {
      (old examiner).has_ample_budget() and every clash in clashes { clash.is_minimal }
    }

    invariant every clash in clashes { clash.has_true_near_misses(encoding.fields, encoding.rules) }
    invariant every at, rule in encoding.rules { left.has(at) or is_in_a_clash(clashes, rule.name) }
    invariant every clash in clashes {
      rule_out(encoding.fields, encoding.rules, clash.rules, :all_of([]))
    }

    near_misses = examiner.pare_clash(edit culprits)
    clashes.push(clash_from(examiner.encoding, culprits, near_misses))

    set_aside = Set.of(culprits)
    left.retain(at => not set_aside.has(at))
    prove every at, rule in encoding.rules { left.has(at) or is_in_a_clash(clashes, rule.name) }

    match examiner.ask_now(left, anything) {
      :impossible(next) => culprits = next
      :found(example) => return Contradiction { clashes, rest: :consistent(example) }
      :undecided => return Contradiction { clashes, rest: :undecided }
    }
  }
}

fn clash_from(encoding: Encoding, rules: [Size], take near_misses: List<Record>) -> Clash {
  proved require encoding.rule_out(rules, :all_of([]))
  proved require are_near_misses(encoding, near_misses, rules, :all_of([]))
  claim rule_out(encoding.fields, encoding.rules, result.rules, :all_of([]))
  claim result.has_true_near_misses(encoding.fields, encoding.rules)
  claim encoding.are_named_in(result.rules, rules)
  claim every at in rules { result.rules.has(encoding.rules[at].name) }

  Clash { rules: encoding.names_of(rules), is_minimal: near_misses.size == rules.size, near_misses }
}
