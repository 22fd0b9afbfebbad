// Finds the groups of rules that contradict each other.

import ./examiner { Examiner }
import ./report { Clash, Contradiction, is_in_a_clash, rule_out }

// `first` is some rules that are known to clash. Each clash is set aside whole, until the rules
// that are left can be satisfied.
pub fn find_clashes(edit examiner: Examiner, first: [Size]) -> Contradiction {
  proved require examiner.encoding.rule_out(first, :all_of([]))
  claim result.is_true_of((old examiner).encoding.fields, (old examiner).encoding.rules)

  spec encoding = examiner.encoding
  anything = examiner.encoding.anything
  var clashes = List<Clash>(), left = examiner.encoding.all_rules(), culprits = copy first
  loop {
    invariant identical(examiner.encoding, encoding)
    invariant encoding.has_rules(left) and encoding.rule_out(culprits, :all_of([]))
    invariant every at, rule in encoding.rules { left.has(at) or is_in_a_clash(clashes, rule.name) }
    invariant every clash in clashes {
      rule_out(encoding.fields, encoding.rules, clash.rules, :all_of([]))
    }

    explanation = examiner.explain(culprits, anything)
    clashes.push(Clash {
      rules: examiner.encoding.names_of(explanation.rules),
      is_minimal: explanation.is_minimal(),
      near_misses: explanation.near_misses,
    })

    set_aside = Set.of(explanation.rules)
    left.retain(at => not set_aside.has(at))
    prove every at, rule in encoding.rules { left.has(at) or is_in_a_clash(clashes, rule.name) }

    match examiner.ask(left, anything) {
      :impossible(next) => culprits = next
      :found(example) => return Contradiction { clashes, rest: :consistent(example) }
      :undecided => return Contradiction { clashes, rest: :undecided }
    }
  }
}
