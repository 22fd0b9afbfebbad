part of joint

// An explanation in the joint set, of a condition that's confined to a version's domains, is a
// cause in that version.
proof fn keeps_its_meaning(
  half: Half,
  joint: Encoding,
  explanation: Explanation,
  cause: Cause,
  confined: Condition,
  condition: Condition,
) {
  require half.is_in(joint), half.is_named_by(explanation, cause), is_ascending(explanation.rules)
  require joint.rule_out(explanation.rules, confined)
  require are_near_misses(joint, explanation.near_misses, explanation.rules, confined)
  require every record: Record {
    meets(record, confined) == (fits(record, half.own.fields) and meets(record, condition))
  }

  claim explains(cause, half.version(), condition)

  prove every k, at in explanation.rules {
    every rule in half.own.rules {
      if rule.name == cause.rules[k] { is_copy(joint.rules[at], rule) }
    }
  }

  prove every record: Record {
    if fits(record, half.own.fields) and passes_named(record, half.own.rules, cause.rules) {
      not meets(record, condition)
    }
  } by {
    prove every at in explanation.rules { passes(record, joint.rules[at]) }
    prove not joint.is_example(record, explanation.rules, confined)
  }
}

pub proof fn accepts_in_joint(half: Half, joint: Encoding) {
  require half.is_in(joint)
  claim every record: Record {
    half.version().accepts(record) == joint.is_example(record, half.all, :all_of([]))
  }
}
