part of dead_ends

// One valid record in a piece shows that all of its values are reachable.
pub proof fn reaches_whole_piece(encoding: Encoding, piece: Piece) {
  require encoding.pieces.has(piece),
    can_meet(encoding.fields, encoding.rules, piece.field.as_condition())
  claim every value: Value {
    if piece.field.domain.has(value) {
      can_have(encoding.fields, encoding.rules, piece.field.name, value)
    }
  }
}

// So a cause that's minimal for a piece is minimal for each of its categories.
proof fn explains_each_category(encoding: Encoding, piece: Piece, cause: Cause, category: Text) {
  require encoding.pieces.has(piece), piece.field.domain.has(:category(category))
  require cause.is_as_short_as_it_says(encoding.fields, encoding.rules, piece.field.as_condition())

  spec has_category = Condition.one_of(piece.field.name, [category])
  claim cause.is_as_short_as_it_says(encoding.fields, encoding.rules, has_category)
}

// A field isn't forced if the example's piece has more than one value.
proof fn varies_within_piece(encoding: Encoding, piece: Piece, example: Record) {
  require encoding.pieces.has(piece), piece.field.domain.only_value() is none
  require is_valid(example, encoding.fields, encoding.rules), fits_field(example, piece.field)
  claim can_vary(encoding.fields, encoding.rules, piece.field.name)

  reaches_whole_piece(encoding, piece)
  (one, other) = match piece.field.domain {
    :range(low, high) => (Value.number(low), Value.number(high))
    :categories(names) => (Value.category(names[0]), Value.category(names[1]))
  }

  prove one != other and piece.field.domain.has(one) and piece.field.domain.has(other)
}

// Nor is it if another valid record is outside that piece.
proof fn varies_across_pieces(encoding: Encoding, piece: Piece, example: Record) {
  require encoding.pieces.has(piece),
    can_meet(encoding.fields, encoding.rules, :negated(piece.field.as_condition()))
  require is_valid(example, encoding.fields, encoding.rules), fits_field(example, piece.field)
  claim can_vary(encoding.fields, encoding.rules, piece.field.name)

  name = piece.field.name
  prove every record: Record {
    if is_valid(record, encoding.fields, encoding.rules) and not fits_field(record, piece.field) {
      can_vary(encoding.fields, encoding.rules, name)
    }
  }
}

proof fn is_in_a_piece(encoding: Encoding, field: Field, record: Record) {
  require encoding.fields.has(field), fits_field(record, field)
  claim any piece in encoding.pieces {
    piece.field.name == field.name and fits_field(record, piece.field)
  }
}
