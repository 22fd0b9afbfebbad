test "names are numbered in order" {
  names = Names.new(["b", "", "a"])
  expect names.position("b") == 0 and names.position("") == 1 and names.position("a") == 2
  expect names.position("A") is none
}

expect Names.new(["a", "b", "a"]) fails Repeated { name: "a" }
