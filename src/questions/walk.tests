import ../input/rules { Field, Rule, Value }

// Products 0 to 9 each have one price, and the last rule repeats that of product 4. The walk starts
// at product 0, and wants a price of 0.
fn needed_within(max_steps: Int) -> List<Size> {
  products = List.filled_by(10, at => at) + [4]
  encoding = Encoding.new(
    [
      Field { name: "product", domain: :range(0, 9) },
      Field { name: "price", domain: :range(0, 10) },
    ],
    List.filled_by(11, at => Rule {
      name: "{at}",
      when: :equals("product", products[at]),
      then: :equals("price", products[at] + 1),
    }),
  )

  free =
    encoding.pieces.first_where(piece => piece.field.name == "price") else panic("it has pieces")
  start = Map.of(encoding.fields, field => (field.name, Value.number(0)))
  var needed = Set<Size>()
  needed.add(0)
  _ = walk(encoding, encoding.all_rules(), free.inside(), 0, start, max_steps, edit needed)
  needed.keys().sorted()
}

test "a rule isn't needed if another rejects its records too, and the walk goes on past it" {
  expect needed_within(100_000) == [0, 1, 2, 3, 5, 6, 7, 8, 9]
}

expect needed_within(0) == [0]
