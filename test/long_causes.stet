// Checks that a thousand causes of up to a thousand rules are all minimal, within 10 seconds.

import unix
import ruleaudit {
  Cause, Condition, Exclusion, Field, Findings, Forced, Rule, Stretch, Version, audit, compare,
}

fn main() {
  price_list()
  chain()
}

fn in_time<T: Owned, E>(title: Str, run: fn() -> T fails E) -> T {
  start = processor_time()
  outcome = run()
  taken = processor_time() - start
  Console.print("{title}: {taken}")

  if taken > 10s { panic("it takes at most 10 seconds") }
  outcome
}

fn decided_in_time(title: Str, version: Version) -> Findings {
  :consistent(findings) =
    in_time(title, () => audit(version.fields, version.rules)) else panic("some record is valid")
  if not findings.undecided.is_empty() { panic("the default budget is enough") }
  if findings.verdicts.any((_, verdict) => verdict is not :necessary(_)) {
    panic("every rule is necessary")
  }

  findings
}

fn because_of(rules: [Rule]) -> Cause {
  Cause { rules: rules.map(rule => rule.name), is_minimal: true }
}

fn priced(product_count: Size) -> Version {
  Version {
    fields: [
      Field { name: "product", domain: :categories(List.filled_by(product_count, at => "p{at}")) },
      Field { name: "price", domain: :range(0, 1_000_000) },
    ],
    rules: List.filled_by(1000, at => Rule {
      name: "r{at}",
      when: :one_of("product", ["p{at}"]),
      then: :equals("price", 100 * at + 99),
    }),
  }
}

fn price_list() {
  before = priced(1000)
  cause = because_of(before.rules)
  stretches = List.filled_by(1001, at => Stretch {
    field: "price",
    low: 100 * at,
    high: if at == 1000 { 1_000_000 } else { 100 * at + 98 },
    cause,
  })

  if decided_in_time("1,000 prices", before).unreachable_numbers != stretches {
    panic("every other price is unreachable, because of all the rules")
  }

  :compared(found) = in_time("one more product", () => compare(before, priced(1001)))
    else panic("each version has a valid record")
  if found.outcome != :looser or not found.undecided.is_empty() { panic("it's looser") }

  product = Exclusion { field: "product", values: :categories(["p1000"]), cause: because_of([]) }
  prices = stretches.map(each => Exclusion {
    field: "price",
    values: :numbers(each.low, each.high),
    cause,
  })

  if found.gained != [product] + prices { panic("the product and those prices are gained") }
}

fn is_yes(question: Int) -> Condition { :one_of("q{question}", ["yes"]) }

fn chain() {
  fields = List.filled_by(1000, at => Field { name: "q{at}", domain: :categories(["no", "yes"]) })
  var rules =
    List.filled_by(999, at => Rule { name: "r{at + 1}", when: is_yes(at + 1), then: is_yes(at) })
  rules.push(Rule { name: "last", then: is_yes(999) })

  findings = decided_in_time("1,000 questions", Version { fields, rules })
  forced = List.filled_by(1000, at => Forced {
    field: "q{at}",
    value: :category("yes"),
    cause: because_of(rules[at..]),
  })

  if findings.forced != forced { panic("each is forced by the rules after it") }
  if findings.unreachable.map(lost => lost.cause) != forced.map(each => each.cause) {
    panic("the same rules make each no unreachable")
  }
}

// The scripts run side by side, so the clock would count the others' time too.
fn processor_time() -> Duration {
  :ok(user, system, _) = Process.resource_usage() else panic("a process can measure itself")
  Duration.from_ms((user + system) / 1000)
}
