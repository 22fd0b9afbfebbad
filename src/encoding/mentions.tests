test "categories that are in the same lists come together, and otherwise keep their order" {
  mentions = Mentions.new([
    Rule { name: "one", when: :one_of("x", ["e", "a", "c", "a"]), then: :one_of("y", ["b"]) },
    Rule { name: "two", then: :negated(:any_of([:one_of("x", ["c"])])) },
  ])

  expect mentions.grouped("x", ["a", "b", "c", "d", "e"]) == ["b", "d", "a", "e", "c"]
  expect mentions.grouped("z", ["c", "a", "b"]) == ["c", "a", "b"]
}
