part of joint

// Grounds in the joint set, for a condition that's confined to a version's domains, are a
// cause in that version.
proof fn keeps_its_meaning(
  half: Half,
  joint: Encoding,
  grounds: Grounds,
  cause: Cause,
  confined: Condition,
  condition: Condition,
) {
  require half.is_in(joint), half.is_named_by(grounds, cause)
  require grounds.are_true(joint, grounds.rules, confined)
  require every record: Record {
    meets(record, confined) == (fits(record, half.own.fields) and meets(record, condition))
  }

  claim explains(cause, half.version(), condition)

  prove every k, at in grounds.rules {
    every rule in half.own.rules {
      if rule.name == cause.rules[k] { is_copy(joint.rules[at], rule) }
    }
  }

  prove every record: Record {
    if fits(record, half.own.fields) and passes_named(record, half.own.rules, cause.rules) {
      not meets(record, condition)
    }
  }
}

pub proof fn accepts_in_joint(half: Half, joint: Encoding) {
  require half.is_in(joint)
  claim every record: Record {
    half.version().accepts(record) == joint.is_example(record, half.all, :all_of([]))
  }
}

// The joint set's rules include a version's domains, so it can't tell a piece's values apart.
pub proof fn allows_whole_piece(half: Half, joint: Encoding, piece: Piece) {
  require half.is_in(joint), joint.pieces.has(piece)
  claim every value: Value {
    if piece.field.domain.has(value) {
      can_have(half.own.fields, half.own.rules, piece.field.name, value) == half.allows(piece)
    }
  }

  is_uniform_in_half(half, joint, piece)
}

// So a cause that's minimal for a piece is minimal for each of its categories.
pub proof fn explains_whole_piece(
  half: Half,
  joint: Encoding,
  piece: Piece,
  cause: Cause,
  category: Text,
) {
  require half.is_in(joint), joint.pieces.has(piece), piece.field.domain.has(:category(category))
  require explains(cause, half.version(), piece.field.as_condition())
  claim explains(cause, half.version(), :one_of(piece.field.name, [category]))

  is_uniform_in_half(half, joint, piece)
}

proof fn is_uniform_in_half(half: Half, joint: Encoding, piece: Piece) {
  require half.is_in(joint), joint.pieces.has(piece)
  claim piece.is_uniform(half.own.fields, half.own.rules)

  prove every record: Record {
    every value: Value {
      if fits(record, half.own.fields)
          and has_twin(joint.fields, joint.rules, record, piece.field.name, value) {
        has_twin(half.own.fields, half.own.rules, record, piece.field.name, value)
      }
    }
  } by {
    twin_is_in_half(half, joint.rules, record)
  }
}

proof fn twin_is_in_half(half: Half, joint: [Rule], record: Record) {
  require half.is_placed_in(joint), fits(record, half.own.fields)
  claim every twin: Record {
    if (every rule in joint { passes(twin, rule) == passes(record, rule) }) {
      fits(twin, half.own.fields)
        and every rule in half.own.rules { passes(twin, rule) == passes(record, rule) }
    }
  }
}
