part of exclusions

proof fn more_covers_more(from: Half, to: Half, fewer: Exclusions, more: Exclusions) {
  require more.include(fewer)
  claim every field: Field {
    if fewer.cover(from, to, field) { more.cover(from, to, field) }
  }
}

// Whatever `from` allows is in some piece of the joint set.
proof fn pieces_cover_fields(
  joint: Encoding,
  from: Half,
  to: Half,
  doubtful: [Piece],
  all: Exclusions,
) {
  require from.is_in(joint), to.is_in(joint)
  require every piece in joint.pieces { doubtful.has(piece) or to.allows(piece) }
  require every piece in doubtful { all.cover(from, to, piece.field) }
  claim every field in from.own.fields { all.cover(from, to, field) }

  prove every piece in joint.pieces { all.cover(from, to, piece.field) } by {
    allows_whole_piece(to, joint, piece)
  }

  prove every field in joint.fields { all.cover(from, to, field) }
}
