// Checks that 58,000 codes with one cause of 1,000 rules take little time, memory and text. It's a
// script of its own, since the peak of memory is the whole process's.

import ruleaudit { Field, Rule, Version, audit, compare, describe, describe_comparison }
import unix
import /tests/support/timing { in_time }

fn main() {
  codes = List.filled_by(100_000, at => at.zero_pad(5))
  fields = [
    Field { name: "postcode", domain: :categories(codes) },
    Field { name: "county", domain: :categories(List.filled_by(1000, at => "c{at}")) },
  ]

  rules = List.filled_by(1000, at => Rule {
    name: "county {at}",
    when: :one_of("county", ["c{at}"]),
    then: :one_of("postcode", codes[42 * at..42 * (at + 1)]),
  })

  unused = "postcode = {codes[42_000..].join(", ")}"
  cause = "because of {rules.map(rule => "\"{rule.name}\"").join(" + ")}"

  audited = within_limits("an audit", () => describe(audit(fields, rules)))
  if not audited.contains("\nUnreachable categories\n  {unused}, {cause}\n\n") {
    panic("the unused codes are unreachable, on one line")
  }

  if audited.count("\" alone rejects ") != rules.size { panic("every rule is necessary") }

  compared = within_limits(
    "a comparison",
    () => describe_comparison(compare(Version { fields, rules: [] }, Version { fields, rules })),
  )
  if not compared.contains("\nLost values\n  {unused}, now unreachable {cause}\n\n") {
    panic("the unused codes are lost, on one line")
  }
}

fn within_limits<E>(title: Str, write: fn() -> Text fails E) -> Text {
  text = in_time(title, write)
  :ok(_, _, peak) = Process.resource_usage() else panic("a process can measure itself")
  Console.print("{peak / 1_000_000} MB, and {text.size} bytes of text")

  if peak > 300_000_000 { panic("it fits in 300 MB") }
  if text.size >= 1_000_000 { panic("the text is under 1 MB") }
  if text.contains("Undecided") { panic("the default budget is enough") }
  text
}
