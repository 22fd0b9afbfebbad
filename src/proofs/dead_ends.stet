part of dead_ends

// One valid record in a piece shows that all of its values are reachable.
proof fn reaches_whole_piece(encoding: Encoding, piece: Piece) {
  require encoding.pieces.has(piece),
    can_meet(encoding.fields, encoding.rules, piece.inside.condition)
  claim every value: Value {
    if piece.field.domain.has(value) {
      can_have(encoding.fields, encoding.rules, piece.field.name, value)
    }
  }

  prove piece.is_uniform(encoding.fields, encoding.rules)
  prove every record: Record {
    if is_valid(record, encoding.fields, encoding.rules) and meets(record, piece.inside.condition) {
      record.get(piece.field.name) is some(value)
        and piece.field.domain.has(value)
        and can_have(encoding.fields, encoding.rules, piece.field.name, value)
    }
  }
}

// A field isn't forced if the example's piece has more than one value.
proof fn varies_within_piece(encoding: Encoding, piece: Piece, example: Record) {
  require encoding.pieces.has(piece), piece.field.domain.only_value() is none
  require is_valid(example, encoding.fields, encoding.rules), fits_field(example, piece.field)
  claim can_vary(encoding.fields, encoding.rules, piece.field.name)

  reaches_whole_piece(encoding, piece)
  prove piece.field.domain.is_well_formed()
  (one, other) = match piece.field.domain {
    :range(low, high) => (Value.number(low), Value.number(high))
    :categories(names) => (Value.category(names[0]), Value.category(names[1]))
  }

  prove one != other and piece.field.domain.has(one) and piece.field.domain.has(other)
}

// Nor is it if another valid record is outside that piece.
proof fn varies_across_pieces(encoding: Encoding, piece: Piece, example: Record) {
  require encoding.pieces.has(piece),
    can_meet(encoding.fields, encoding.rules, piece.inside.opposite().condition)
  require is_valid(example, encoding.fields, encoding.rules), fits_field(example, piece.field)
  claim can_vary(encoding.fields, encoding.rules, piece.field.name)

  name = piece.field.name
  prove every record: Record {
    if is_valid(record, encoding.fields, encoding.rules) and not fits_field(record, piece.field) {
      can_vary(encoding.fields, encoding.rules, name)
    }
  } by {
    prove record.has(name) and example[name] != record[name]
    prove can_have(encoding.fields, encoding.rules, name, example[name])
    prove can_have(encoding.fields, encoding.rules, name, record[name])
  }
}

proof fn is_in_a_piece(encoding: Encoding, field: Field, record: Record) {
  require encoding.fields.has(field), fits_field(record, field)
  claim any piece in encoding.pieces {
    piece.field.name == field.name and fits_field(record, piece.field)
  }

  prove field.domain.has(record[field.name])
}
