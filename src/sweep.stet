// A record has a value for every field, so one question can show that a version allows a piece of
// each. That's much quicker than asking about every piece by itself.

import ./encoding { Goal, Piece }
import ./examiner { Examiner }
import ./joint { Half }

// Returns the joint set's pieces, without those that the version was seen to allow. It's only a
// shortcut, so it leaves single pieces to its caller, and stops at the first hard question.
pub fn sweep(edit examiner: Examiner, half: Half) -> List<Piece> {
  var allowed = Set<Size>(), batches = one_from_each_field(examiner.encoding.pieces)
  while batches.pop() is some(batch) {
    if batch.size < 2 { continue }
    match half.ask(edit examiner, inside_all(examiner.encoding.pieces, batch)) {
      :found(_) => allowed.extend(batch)
      :impossible(_) => {
        batches.push(batch[..batch.size / 2])
        batches.push(batch[batch.size / 2..])
      }
      :undecided => break
    }
  }

  var doubtful = List<Piece>()
  for at, piece in examiner.encoding.pieces {
    if not allowed.has(at) { doubtful.push(piece) }
  }

  doubtful
}

// Batch n has the nth piece of each field that has so many.
fn one_from_each_field(pieces: [Piece]) -> List<List<Size>> {
  var batches = List<List<Size>>(), nth = 0
  for at, piece in pieces {
    nth = if at > 0 and pieces[at - 1].field.name == piece.field.name { nth + 1 } else { 0 }
    if nth == batches.size { batches.push([]) }
    batches[nth].push(at)
  }

  batches
}

fn inside_all(pieces: [Piece], batch: [Size]) -> Goal {
  Goal {
    condition: :all_of(batch.map(at => pieces[at].field.as_condition())),
    literals: batch.map(at => pieces[at].within),
  }
}
