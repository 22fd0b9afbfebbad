// A record has a value for every field, so one question can show that a version allows a piece of
// each. That's much quicker than asking about every piece by itself.

import ../encoding/encoding { Encoding, Goal, Piece }
import ../input/rules { Record, fits_field, meets }
import ../questions/examiner { Examiner }
import ./joint { Half }

// Returns the joint set's pieces, without those that the version was seen to allow. It's only a
// shortcut, so it leaves single pieces to its caller, and stops at the first hard question.
pub fn sweep(edit examiner: Examiner, half: Half) -> List<Piece> {
  proved require half.is_in(examiner.encoding)
  claim identical(examiner.encoding, old examiner.encoding)
  claim if examiner.has_ample_turns() { (old examiner).has_ample_turns() }
  claim every piece in result { examiner.encoding.pieces.has(piece) }
  claim every piece in examiner.encoding.pieces { result.has(piece) or half.allows(piece) }

  spec joint = examiner.encoding
  var allowed = Set<Size>(), batches = one_from_each_field(examiner.encoding.pieces)
  while batches.pop() is some(batch) {
    invariant if examiner.has_ample_turns() { (old examiner).has_ample_turns() }
    invariant every at, piece in joint.pieces {
      if allowed.has(at) { half.allows(piece) }
    }

    if batch.size < 2 { continue }
    match half.ask(edit examiner, inside_all(examiner.encoding, batch)) {
      :found(_) => allowed.extend(batch)
      :impossible(_) => {
        batches.push(batch[..batch.size / 2])
        batches.push(batch[batch.size / 2..])
      }
      :undecided => break
    }
  }

  var doubtful = List<Piece>()
  for at, piece in examiner.encoding.pieces {
    invariant every each in doubtful { joint.pieces.has(each) }
    invariant every done in joint.pieces[..at] { doubtful.has(done) or half.allows(done) }

    if not allowed.has(at) { doubtful.push(piece) }
  }

  doubtful
}

// Batch n has the nth piece of each field that has so many.
fn one_from_each_field(pieces: [Piece]) -> List<List<Size>> {
  var batches = List<List<Size>>(), nth = 0
  for at, piece in pieces {
    nth = if at > 0 and pieces[at - 1].field.name == piece.field.name { nth + 1 } else { 0 }
    if nth == batches.size { batches.push([]) }
    batches[nth].push(at)
  }

  batches
}

fn inside_all(joint: Encoding, batch: [Size]) -> Goal {
  claim joint.knows(result)
  claim every record: Record {
    if meets(record, result.condition) {
      every at in batch {
        at < joint.pieces.size and fits_field(record, joint.pieces[at].field)
      }
    }
  }

  Goal {
    condition: :all_of(batch.map(at => joint.pieces[at].field.as_condition())),
    literals: batch.map(at => joint.pieces[at].within),
  }
}
