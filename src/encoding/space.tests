const age = Field { name: "age", domain: :range(-1, 120) }
const status = Field { name: "status", domain: :categories(["single", "married"]) }

fn space_of(fields: [Field]) -> Space { Space.new(fields, Mentions.new([])) }

test "a number is its own rank, and a category's rank is its position" {
  space = space_of([age, status])
  expect space.axes.map(axis => (axis.low, axis.high)) == [(-1, 120), (0, 1)]
  expect space.find("status") == 1 and space.find("Status") is none
  expect space.record_at([-1, 1])
    == Map.of_pairs([("age", Value.number(-1)), ("status", Value.category("married"))])
}

expect space_of([age, status, age]) fails :repeated_field("age")
expect space_of([Field { name: "a", domain: :range(1, 0) }]) fails :empty_domain("a")
expect space_of([Field { name: "a", domain: :categories([]) }]) fails :empty_domain("a")

expect space_of([
  Field { name: "a", domain: :categories(["x", "y", "x"]) },
]) fails :repeated_category("a", "x")
