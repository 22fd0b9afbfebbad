// Audits the rules of a membership form, which have piled up over the years. Then it tries out a
// rule that someone has proposed.

import ruleaudit { Field, Rule, audit, describe }

const fields: List<Field> = [
  Field { name: "age", domain: :range(0, 120) },
  Field { name: "plan", domain: :categories(["junior", "student", "standard", "senior"]) },
  Field { name: "payment", domain: :categories(["card", "invoice"]) },
]

const rules: List<Rule> = [
  Rule { name: "minimum age", then: :at_least("age", 12) },
  Rule { name: "minors are juniors", when: :below("age", 18), then: :one_of("plan", ["junior"]) },
  Rule { name: "no invoices", then: :negated(:one_of("payment", ["invoice"])) },
  Rule { name: "senior age", when: :one_of("plan", ["senior"]), then: :at_least("age", 65) },
  Rule {
    name: "students are invoiced",
    when: :one_of("plan", ["student"]),
    then: :all_of([:at_most("age", 26), :one_of("payment", ["invoice"])]),
  },
  Rule { name: "toddlers", when: :below("age", 4), then: :one_of("plan", ["junior"]) },
  Rule { name: "cards only", then: :one_of("payment", ["card"]) },
]

fn main() {
  report = audit(fields, rules)
  Console.print(describe(report))

  :consistent(findings) = report else return
  kept = findings.kept(rules)
  Console.print("Keeping {kept.size} of {rules.size} rules, and adding one for a student offer:\n")

  offer = Rule { name: "students only", then: :one_of("plan", ["student"]) }
  Console.print(describe(audit(fields, kept + [offer])).trim_end())
}
