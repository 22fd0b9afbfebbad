// Finds the stretches of each range that no valid record has. `kept` and `example` are as in
// dead_ends.stet.

import ../common/order { is_ascending }
import ../encoding/encoding { Encoding, Span, span_is_known }
import ../findings/runs { Run, add_run, include, is_shut_out }
import ../input/rules { Field, Record, Value }
import ../output/report { Question, Stretch, can_have, covers_numbers }
import ../questions/examiner { Examiner }
import ./dead_ends { reaches_whole_piece, speak_for_all }

pub fn find_stretches(
  edit examiner: Examiner,
  kept: [Size],
  example: Record,
  edit undecided: List<Question>,
) -> List<Stretch> {
  proved require speak_for_all(examiner.encoding, kept, example)
  claim identical(examiner.encoding, old examiner.encoding)
  claim (old undecided).is_prefix_of(undecided)
  claim if examiner.has_ample_turns() {
    (old examiner).has_ample_turns()
      and undecided == old undecided
      and every stretch in result { stretch.cause.is_minimal }
  }

  claim every stretch in result {
    stretch.is_true_of(examiner.encoding.fields, examiner.encoding.rules)
      and examiner.encoding.are_named_in(stretch.cause.rules, kept)
  }

  claim every field in examiner.encoding.fields {
    covers_numbers(examiner.encoding.fields, examiner.encoding.rules, field, result, undecided)
  }

  spec encoding = examiner.encoding
  Survey { shut_out, unsettled } = survey(edit examiner, kept, example)

  var found = List<Stretch>()
  for done, run in shut_out {
    invariant identical(examiner.encoding, encoding) and found.size == done

    // Each run becomes one stretch with the same ends, so no number is lost.
    invariant every at, stretch in found { reports(encoding, kept, stretch, shut_out[at].span) }

    found.push(explain_run(edit examiner, kept, run))
  }

  undecided.append(unsettled.map(run => :can_be_in(run.span.field, run.span.low, run.span.high)))
  found
}

type Survey { shut_out: List<Run>, unsettled: List<Run> }

// Asks of each piece of each range whether a valid record can be in it.
fn survey(edit examiner: Examiner, kept: [Size], example: Record) -> Survey {
  proved require speak_for_all(examiner.encoding, kept, example)
  claim identical(examiner.encoding, old examiner.encoding)
  claim if examiner.has_ample_turns() {
    (old examiner).has_ample_turns() and result.unsettled.is_empty()
  }

  claim every run in result.shut_out { is_shut_out(examiner.encoding, kept, run) }
  claim every field in examiner.encoding.fields {
    is_surveyed(examiner.encoding, field, result.shut_out, result.unsettled)
  }

  spec encoding = examiner.encoding
  var shut_out = List<Run>(), unsettled = List<Run>()
  for at, piece in copy examiner.encoding.pieces {
    invariant identical(examiner.encoding, encoding)
    invariant if examiner.has_ample_turns() {
      (old examiner).has_ample_turns() and unsettled.is_empty()
    }

    invariant every run in shut_out { is_shut_out(encoding, kept, run) }
    invariant every done in encoding.pieces[..at] {
      is_surveyed(encoding, done.field, shut_out, unsettled)
    }

    span = piece.span() else continue
    if piece.field.accepts(example) {
      proof reaches_whole_piece(encoding, piece)
      continue
    }

    proof span_is_known(encoding, span)
    match examiner.ask_in_turn(kept, span.goal()) {
      :found(_) => {
        proof reaches_whole_piece(encoding, piece)
      }
      :impossible(culprits) => {
        run = Run { span, culprits: Set.of(culprits) }
        prove is_shut_out(encoding, kept, run)
        add_run(edit shut_out, run)
      }
      :undecided => add_run(edit unsettled, Run { span, culprits: Set() })
    }
  }

  Survey { shut_out, unsettled }
}

// A rule that's needed for one piece may do for others too, so the cause is shortened as a whole.
fn explain_run(edit examiner: Examiner, kept: [Size], run: Run) -> Stretch {
  proved require is_ascending(kept), examiner.encoding.has_rules(kept)
  proved require is_shut_out(examiner.encoding, kept, run)
  claim identical(examiner.encoding, old examiner.encoding)
  claim if examiner.has_ample_turns() {
    (old examiner).has_ample_turns() and result.cause.is_minimal
  }

  claim reports(examiner.encoding, kept, result, run.span)

  cause = examiner.cause(kept.filter(at => run.culprits.has(at)), run.span.goal())
  Stretch { field: run.span.field, low: run.span.low, high: run.span.high, cause }
}

// The claims above are written in terms of these definitions, which are never compiled.

// Each of the field's numbers is reachable, or is in a run.
spec fn is_surveyed(encoding: Encoding, field: Field, shut_out: [Run], unsettled: [Run]) -> Bool {
  every value: Value {
    if field.domain.has(value) and value is :number(number) {
      can_have(encoding.fields, encoding.rules, field.name, value)
        or include(shut_out, field.name, number)
        or include(unsettled, field.name, number)
    }
  }
}

spec fn reports(encoding: Encoding, kept: [Size], stretch: Stretch, span: Span) -> Bool {
  stretch.field == span.field
    and stretch.low == span.low
    and stretch.high == span.high
    and stretch.is_true_of(encoding.fields, encoding.rules)
    and encoding.are_named_in(stretch.cause.rules, kept)
}
