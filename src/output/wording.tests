import ./report { Clash, Verdict }

fn aged(years: Int) -> Record { Map.of_pairs([("age", Value.number(years))]) }

test "a contradiction says which parts were left undecided" {
  clashes = [
    Clash { rules: ["old", "young"], is_minimal: true, near_misses: [aged(0), aged(65)] },
    Clash { rules: ["a", "b", "c"], is_minimal: false, near_misses: [] },
  ]

  expect describe(:contradictory(Contradiction { clashes, rest: :undecided })).lines() == [
    `No record is valid.`,
    "",
    `Clash of "old" + "young"`,
    `  of these, only "old" rejects {age: 0}`,
    `  of these, only "young" rejects {age: 65}`,
    "",
    `Clash of "a" + "b" + "c" (fewer may be enough)`,
    "",
    `Undecided: whether the other rules clash too`,
  ]
}

test "every undecided question is listed, and an empty section isn't" {
  findings = Findings {
    example: aged(1),
    verdicts: Map.of_pairs([("old", Verdict.undecided)]),
    dead_conditions: [],
    unreachable: [],
    unreachable_numbers: [],
    forced: [],
    undecided: [
      :is_necessary("old"),
      :can_apply("old"),
      :is_reachable("a", "b"),
      :is_forced("a"),
      :can_be_in("age", 60, 64),
      :can_be_in("age", 70, 70),
    ],
  }

  expect describe(:consistent(findings)).lines() == [
    `A valid record: {age: 1}`,
    "",
    `Undecided`,
    `  whether "old" is necessary`,
    `  whether a valid record can meet the condition of "old"`,
    `  whether a can be b`,
    `  whether a is forced`,
    `  whether age can be 60 to 64`,
    `  whether age can be 70`,
  ]
}

test because {
  Cause { rules: [], is_minimal: true }         => "given only the domains"
  Cause { rules: ["a", "b"], is_minimal: true } => `because of "a" + "b"`
  Cause { rules: ["a"], is_minimal: false }     => `because of "a" (fewer may be enough)`
}

expect describe(:undecided).starts_with("Undecided: ")
