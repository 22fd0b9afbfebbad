// A field's categories that have the same cause share a line.

import ruleaudit { Field, Rule, Version, audit, compare, describe, describe_comparison }
import ./support/results { because_of }
import ./support/text { section }

const sizes = Version {
  fields: [Field { name: "size", domain: :categories(["xs", "s", "m", "l", "xl"]) }],
  rules: [
    Rule { name: "no extremes", then: :negated(:one_of("size", ["xs", "xl"])) },
    Rule { name: "no large", then: :negated(:one_of("size", ["l"])) },
  ],
}

test "a line stands where its first category does" {
  expect section("Unreachable categories", describe(audit(sizes.fields, sizes.rules)))
    == [`size = xs, xl, because of "no extremes"`, `size = l, because of "no large"`]
}

test "a program can get each category's cause" {
  (size, rule) = each(("xs", "no extremes"), ("l", "no large"), ("xl", "no extremes"))
  :consistent(findings) = audit(sizes.fields, sizes.rules) else panic("s is valid")
  expect findings.unreachable.filter(lost => lost.categories.has(size)).map(lost => lost.cause)
    == [because_of([rule])]
}

test "lost and gained categories share lines too" {
  anything = Version { ..sizes, rules: [] }
  expect section("Lost values", describe_comparison(compare(anything, sizes))) == [
    `size = xs, xl, now unreachable because of "no extremes"`,
    `size = l, now unreachable because of "no large"`,
  ]

  expect section("Gained values", describe_comparison(compare(sizes, anything))) == [
    `size = xs, xl, was unreachable because of "no extremes"`,
    `size = l, was unreachable because of "no large"`,
  ]
}

test "each field has its own line, and each name its own quotes" {
  fields = [
    Field { name: "size", domain: :categories(["extra small", "s", "large, tall"]) },
    Field { name: "colour", domain: :categories(["red", "green", "blue"]) },
  ]

  stock = Rule {
    name: "stock",
    then: :all_of([:one_of("size", ["s"]), :one_of("colour", ["red"])]),
  }

  expect section("Unreachable categories", describe(audit(fields, [stock]))) == [
    `size = "extra small", "large, tall", because of "stock"`,
    `colour = green, blue, because of "stock"`,
  ]
}

test "categories share a line even if another rule tells them apart" {
  gift = Field { name: "gift", domain: :categories(["no", "yes"]) }
  rules = [
    Rule { name: "stock", then: :one_of("size", ["s", "m"]) },
    Rule { name: "wrapping", when: :one_of("gift", ["yes"]), then: :one_of("size", ["s", "xl"]) },
  ]

  expect describe(audit(sizes.fields + [gift], rules)).lines() == [
    `A valid record: {size: m, gift: no}`,
    `Below, "..." stands for this record's other values.`,
    "",
    `Unreachable categories`,
    `  size = xs, l, xl, because of "stock"`,
    "",
    `Necessary rules`,
    `  "stock" alone rejects {size: xl, ...}`,
    `  "wrapping" alone rejects {size: m, gift: yes}`,
  ]
}

test "lost categories are in the old order" {
  after = Version {
    fields: [Field { name: "size", domain: :categories(["m", "s", "xs"]) }],
    rules: [Rule { name: "no xs", then: :negated(:one_of("size", ["xs"])) }],
  }

  expect describe_comparison(compare(Version { ..sizes, rules: [] }, after)).lines() == [
    `The new version is stricter.`,
    "",
    `Lost values`,
    `  size = xs, now unreachable because of "no xs"`,
    `  size = l, xl, now unreachable given only the domains`,
    "",
    `Newly rejected`,
    `  the domain of size now rejects {size: l}`,
    `  "no xs" now rejects {size: xs}`,
  ]
}
