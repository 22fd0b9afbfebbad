// Checks that among 1,000 tightly knit rules, a line shows only its rule's fields wherever some
// values for those would do.

import ruleaudit { Condition, Field, Findings, Record, Rule, audit, describe }
import /tests/support/large_sets { expect_text_cut_to_a_tenth }

fn main() {
  expect_text_cut_to_a_tenth(audit_and_check(top: 4))
  _ = audit_and_check(top: 3)
}

// The fields go from 0 to `top`.
fn audit_and_check(top: Int) -> Findings {
  var x = 1, tests = List<Condition>()
  for _ in 0..3000 {
    x = x * 48_271 % 2_147_483_647
    field = "q{x % 200}"
    x = x * 48_271 % 2_147_483_647
    tests.push(:between(field, x % top, x % top + 1))
  }

  fields = List.filled_by(200, at => Field { name: "q{at}", domain: :range(0, top) })
  rules = List.filled_by(1000, at => Rule {
    name: "r{at}",
    when: :all_of(tests[3 * at..3 * at + 2]),
    then: tests[3 * at + 2],
  })

  :consistent(findings) = audit(fields, rules) else panic("some record is valid")
  text = describe(:consistent(findings))
  kept = findings.kept(rules)
  var own_count = 0
  for rule in rules {
    counted = match findings.verdicts[rule.name] {
      :necessary(_) => rules
      :stand_in(_) => kept
      :removable(_) => continue
      :undecided => panic("the default budget is enough")
    }

    own = findings.mentioned_fields[rule.name].keys()
    if not can_be_only_one(rule, counted, findings.example, own, top) { continue }

    line = text.lines().first_where(
      each => each.starts_with("  \"{rule.name}\" ") and each.contains(" alone rejects ")
    ) else panic("the rule has a line")
    if line.count(": ") != own.size { panic("its line shows only its own fields") }
    own_count += 1
  }

  Console.print("fields from 0 to {top}: {own_count} lines show only their own")
  if own_count == 0 { panic("some rules' own fields will do") }
  findings
}

// Tries every value in each of the free fields.
// allow(may-not-terminate): each call has one free field fewer
fn can_be_only_one(rule: Rule, counted: [Rule], record: Record, free: [Text], top: Int) -> Bool {
  [field, ..] = free else {
    if rule.accepts(record) { return false }
    return counted.all(other => other.name == rule.name or other.accepts(record))
  }

  var edited = copy record
  for number in 0..=top {
    edited[field] = :number(number)
    if can_be_only_one(rule, counted, edited, free[1..], top) { return true }
  }

  false
}
