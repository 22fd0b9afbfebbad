import ../input/rules { Field }
import ./mentions { Mentions }

fn people() -> Space {
  Space.new(
    [
      Field { name: "age", domain: :range(0, 120) },
      Field { name: "status", domain: :categories(["single", "married", "widowed"]) },
      Field { name: "any", domain: :range(Int.min_value(), Int.max_value()) },
    ],
    Mentions.new([]),
  )
}

fn cuts_for(condition: Condition) -> List<Int> {
  var circuit = Circuit.new()
  _ = encode(edit circuit, people(), "rule", condition)
  circuit.cuts().map(cut => cut.rank)
}

test "an axis is cut just below the first value that's on the other side" {
  expect cuts_for(:below("age", 18)) == [18] and cuts_for(:at_least("age", 18)) == [18]
  expect cuts_for(:above("age", 18)) == [19] and cuts_for(:at_most("age", 18)) == [19]
  expect cuts_for(:equals("age", 18)) == [18, 19]
  expect cuts_for(:negated(:any_of([:between("age", 18, 64), :below("age", 5)]))) == [5, 18, 65]
  expect cuts_for(:one_of("status", ["married"])) == [1, 2]
}

test "a list makes no cut between neighbors, whatever its order or repeats" {
  expect cuts_for(:one_of("status", ["married", "single", "married"])) == [2]
  expect cuts_for(:one_of("status", ["widowed", "single"])) == [1, 2]
}

test "a value at the edge of a domain, or outside it, makes no cut" {
  expect cuts_for(:between("age", 0, 120)).is_empty()
  expect cuts_for(:equals("age", each(-1, 121, Int.min_value(), Int.max_value()))).is_empty()
  expect cuts_for(:equals("any", Int.max_value())) == [Int.max_value()]
  expect cuts_for(:equals("any", Int.min_value())) == [Int.min_value() + 1]
}

test "a condition that doesn't suit the fields is refused" {
  expect cuts_for(:negated(:below("agee", 1))) fails :unknown_field("rule", "agee")
  expect cuts_for(:one_of("state", [])) fails :unknown_field("rule", "state")
  expect cuts_for(:all_of([:equals("status", 1)])) fails :not_a_range("rule", "status")
  expect cuts_for(:one_of("age", [])) fails :not_categories("rule", "age")
  expect cuts_for(:one_of("status", ["single", "Married"])) fails :unknown_category(
    "rule",
    "status",
    "Married",
  )
}
