// Checks that a thousand causes of up to a thousand rules are all minimal, within 10 seconds.

import ruleaudit { Condition, Exclusion, Field, Forced, Rule, Stretch, Version }
import /tests/support/large_sets { compared_in_time, decided_in_time }
import /tests/support/results { because_of }

fn main() {
  price_list()
  chain()
}

fn priced(product_count: Size) -> Version {
  Version {
    fields: [
      Field { name: "product", domain: :categories(List.filled_by(product_count, at => "p{at}")) },
      Field { name: "price", domain: :range(0, 1_000_000) },
    ],
    rules: List.filled_by(1000, at => Rule {
      name: "r{at}",
      when: :one_of("product", ["p{at}"]),
      then: :equals("price", 100 * at + 99),
    }),
  }
}

fn price_list() {
  before = priced(1000)
  cause = because_of(before.rules.map(rule => rule.name))
  stretches = List.filled_by(1001, at => Stretch {
    field: "price",
    low: 100 * at,
    high: if at == 1000 { 1_000_000 } else { 100 * at + 98 },
    cause,
  })

  if decided_in_time("1,000 prices", before.fields, before.rules).unreachable_numbers != stretches {
    panic("every other price is unreachable, because of all the rules")
  }

  found = compared_in_time("one more product", before, priced(1001))
  if found.outcome != :looser { panic("it's looser") }

  product = Exclusion { field: "product", values: :categories(["p1000"]), cause: because_of([]) }
  prices = stretches.map(each => Exclusion {
    field: "price",
    values: :numbers(each.low, each.high),
    cause,
  })

  if found.gained != [product] + prices { panic("the product and those prices are gained") }
}

fn is_yes(question: Int) -> Condition { :one_of("q{question}", ["yes"]) }

fn chain() {
  fields = List.filled_by(1000, at => Field { name: "q{at}", domain: :categories(["no", "yes"]) })
  var rules =
    List.filled_by(999, at => Rule { name: "r{at + 1}", when: is_yes(at + 1), then: is_yes(at) })
  rules.push(Rule { name: "last", then: is_yes(999) })

  findings = decided_in_time("1,000 questions", fields, rules)
  forced = List.filled_by(1000, at => Forced {
    field: "q{at}",
    value: :category("yes"),
    cause: because_of(rules[at..].map(rule => rule.name)),
  })

  if findings.forced != forced { panic("each is forced by the rules after it") }
  if findings.unreachable.map(lost => lost.cause) != forced.map(each => each.cause) {
    panic("the same rules make each no unreachable")
  }
}
