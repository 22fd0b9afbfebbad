// That malformed input is refused is proved. These check that the refusal points to the fault.

import random
import ruleaudit { Condition, Field, Rule }
import ./support/results { refusal }
import ./support/samples { random_sample }

const age = Field { name: "age", domain: :range(0, 120) }
const plan = Field { name: "plan", domain: :categories(["free", "team"]) }

test "a faulty field is named, wherever it is" (seed: u64) {
  var rng = random.new(seed)
  sample = random_sample(seed)
  faults: List<(Field, Str)> = [
    (age, `two fields are named "age"`),
    (Field { ..plan, domain: :range(1, 0) }, `field "plan" has no values`),
    (Field { ..plan, domain: :categories([]) }, `field "plan" has no values`),
    (Field { ..plan, domain: :categories(["a", "b", "a"]) }, `field "plan" lists "a" twice`),
  ]

  for (field, message) in faults {
    var fields = sample.fields + [age, field]
    rng.shuffle(edit fields)
    expect refusal(fields, sample.rules) == message
  }
}

test "a faulty rule is named, even if its fault could never matter" (seed: u64) {
  var rng = random.new(seed)
  sample = random_sample(seed)
  faults: List<(Condition, Str)> = [
    (:below("Age", 1), `tests "Age", which isn't a field`),
    (:one_of("plan ", []), `tests "plan ", which isn't a field`),
    (:one_of("plan", ["free", "tea"]), `names "tea", which isn't a category of "plan"`),
    (:between("plan", 1, 0), `compares "plan" with a number, but it holds categories`),
    (:one_of("age", []), `compares "age" with categories, but it holds numbers`),
  ]

  never_met = Condition.any_of([])
  for (fault, message) in faults {
    for rule in [
      Rule { name: "odd", when: never_met, then: fault },
      Rule { name: "odd", when: :all_of([never_met, :negated(:any_of([fault]))]), then: never_met },
    ] {
      var rules = sample.rules + [rule]
      rng.shuffle(edit rules)
      expect refusal(sample.fields + [age, plan], rules) == "rule \"odd\" {message}"
    }
  }
}

test "a repeated rule is named" {
  adult = Rule { name: "adult", then: :at_least("age", 18) }
  expect refusal([age], [adult, Rule { ..adult, name: "Adult" }]) == "accepted"
  expect refusal([age], [adult, adult]) == `two rules are named "adult"`
}
