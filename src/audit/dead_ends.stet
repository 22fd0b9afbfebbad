// Finds what no valid record does: meet a rule's condition, have a category, or vary a field.
//
// `kept` is the rules that aren't removable. They accept the same records as the whole set, and a
// cause that names only them is still true once the others are gone. `example` is a valid record.

import ../common/order { is_ascending }
import ../encoding/encoding { Encoding, Goal, Piece }
import ../findings/groups { Groups, Heading, add_to_group, is_in_a_group }
import ../input/rules { Condition, Field, Record, Value, fits_field }
import ../output/report {
  Cause, DeadCondition, Forced, Question, Unreachable, can_have, can_meet, can_vary,
  covers_categories, covers_condition, covers_field, is_valid, rule_out,
}
import ../questions/examiner { Examiner }

part proofs/dead_ends

pub fn find_dead_conditions(
  edit examiner: Examiner,
  kept: [Size],
  example: Record,
  edit undecided: List<Question>,
) -> List<DeadCondition> {
  proved require speak_for_all(examiner.encoding, kept, example)
  claim identical(examiner.encoding, old examiner.encoding)
  claim (old undecided).is_prefix_of(undecided)
  claim if examiner.has_ample_turns() {
    (old examiner).has_ample_turns()
      and undecided == old undecided
      and every dead in result { dead.cause.is_minimal }
  }

  claim every dead in result {
    dead.is_true_of(examiner.encoding.fields, examiner.encoding.rules)
      and examiner.encoding.are_named_in(dead.cause.rules, kept)
  }

  claim every rule in examiner.encoding.rules {
    covers_condition(examiner.encoding.fields, examiner.encoding.rules, rule, result, undecided)
  }

  spec encoding = examiner.encoding
  var found = List<DeadCondition>()
  for at in 0..examiner.encoding.rules.size {
    invariant identical(examiner.encoding, encoding) and (old undecided).is_prefix_of(undecided)
    invariant if examiner.has_ample_turns() {
      (old examiner).has_ample_turns()
        and undecided == old undecided
        and every dead in found { dead.cause.is_minimal }
    }

    invariant every dead in found { dead.is_true_of(encoding.fields, encoding.rules) }
    invariant every done in 0..at {
      covers_condition(encoding.fields, encoding.rules, encoding.rules[done], found, undecided)
    }

    rule = examiner.encoding.rules[at].name
    match possibility_of(edit examiner, kept, example, examiner.encoding.rule_goals[at].applies) {
      :possible => {}
      :impossible(cause) => found.push(DeadCondition { rule, cause })
      :undecided => undecided.push(:can_apply(rule))
    }
  }

  found
}

pub fn find_unreachable(
  edit examiner: Examiner,
  kept: [Size],
  example: Record,
  edit undecided: List<Question>,
) -> List<Unreachable> {
  proved require speak_for_all(examiner.encoding, kept, example)
  claim identical(examiner.encoding, old examiner.encoding)
  claim (old undecided).is_prefix_of(undecided)
  claim if examiner.has_ample_turns() {
    (old examiner).has_ample_turns()
      and undecided == old undecided
      and every lost in result { lost.cause.is_minimal }
  }

  claim every lost in result {
    lost.is_true_of(examiner.encoding.fields, examiner.encoding.rules)
      and examiner.encoding.are_named_in(lost.cause.rules, kept)
  }

  claim every field in examiner.encoding.fields {
    covers_categories(examiner.encoding.fields, examiner.encoding.rules, field, result, undecided)
  }

  spec encoding = examiner.encoding
  var groups = Groups(), unsettled = List<(Text, Text)>()
  for at, piece in copy examiner.encoding.pieces {
    invariant identical(examiner.encoding, encoding)
    invariant every done in encoding.pieces[..at] {
      is_grouped(encoding, done.field, groups, unsettled)
    }

    invariant if examiner.has_ample_turns() {
      (old examiner).has_ample_turns()
        and unsettled.is_empty()
        and every heading, _ in groups { heading.cause.is_minimal }
    }

    invariant every heading, categories in groups {
      encoding.are_named_in(heading.cause.rules, kept) and every category in categories {
        heading.cause.shuts_out(encoding.fields, encoding.rules, heading.field, category)
      }
    }

    :categories(categories) = piece.field.domain else continue
    field = piece.field.name
    match possibility_of(edit examiner, kept, example, piece.inside()) {
      :possible => {
        proof reaches_whole_piece(encoding, piece)
      }
      :impossible(cause) => {
        prove every category in categories {
          cause.shuts_out(encoding.fields, encoding.rules, field, category)
        } by {
          explains_each_category(encoding, piece, cause, category)
        }

        add_to_group(edit groups, Heading { field, cause }, categories)
      }
      :undecided => unsettled.append(categories.map(category => (copy field, category)))
    }
  }

  space = examiner.encoding.space
  unsettled.sort_by(((field, category)) => space.listed_at(field, category))
  spec listed = unsettled
  for (field, category) in take unsettled { undecided.push(:is_reachable(field, category)) }
  prove every each in listed { undecided.has(:is_reachable(each.0, each.1)) }

  // A group stands where its first category does.
  var found = groups.map((heading, categories) => Unreachable {
    field: heading.field,
    categories: space.as_listed(heading.field, categories),
    cause: heading.cause,
  })

  found.sort_by(lost => space.listed_at(lost.field, lost.categories[0]))
  found
}

// A field can only be forced to the value that the example has, and only if that value is a piece
// by itself, since no rule can tell it from another value in its piece.
pub fn find_forced(
  edit examiner: Examiner,
  kept: [Size],
  example: Record,
  edit undecided: List<Question>,
) -> List<Forced> {
  proved require speak_for_all(examiner.encoding, kept, example)
  claim identical(examiner.encoding, old examiner.encoding)
  claim (old undecided).is_prefix_of(undecided)
  claim if examiner.has_ample_turns() {
    (old examiner).has_ample_turns()
      and undecided == old undecided
      and every forced in result { forced.cause.is_minimal }
  }

  claim every forced in result {
    forced.is_true_of(examiner.encoding.fields, examiner.encoding.rules)
      and examiner.encoding.are_named_in(forced.cause.rules, kept)
  }

  claim every field in examiner.encoding.fields {
    covers_field(examiner.encoding.fields, examiner.encoding.rules, field.name, result, undecided)
  }

  spec encoding = examiner.encoding
  pieces = examiner.encoding.pieces.filter(each => each.field.accepts(example))
  var found = List<Forced>()
  for at, piece in pieces {
    invariant identical(examiner.encoding, encoding) and (old undecided).is_prefix_of(undecided)
    invariant every done in pieces[..at] {
      covers_field(encoding.fields, encoding.rules, done.field.name, found, undecided)
    }

    invariant if examiner.has_ample_turns() {
      (old examiner).has_ample_turns()
        and undecided == old undecided
        and every forced in found { forced.cause.is_minimal }
    }

    invariant every forced in found { forced.is_true_of(encoding.fields, encoding.rules) }
    invariant every forced in found { encoding.are_named_in(forced.cause.rules, kept) }

    value = piece.field.domain.only_value() else {
      proof varies_within_piece(encoding, piece, example)
      continue
    }

    field = piece.field.name
    match possibility_of(edit examiner, kept, example, piece.outside()) {
      :possible => {
        proof varies_across_pieces(encoding, piece, example)
      }
      :impossible(cause) => found.push(Forced { field, value, cause })
      :undecided => undecided.push(:is_forced(field))
    }
  }

  prove every field in encoding.fields {
    any piece in pieces { piece.field.name == field.name }
  } by {
    is_in_a_piece(encoding, field, example)
  }

  found
}

type Possibility = possible | impossible(Cause) | undecided

// Asks whether a valid record can meet a goal.
fn possibility_of(
  edit examiner: Examiner,
  kept: [Size],
  example: Record,
  goal: Goal,
) -> Possibility {
  proved require speak_for_all(examiner.encoding, kept, example), examiner.encoding.knows(goal)
  claim identical(examiner.encoding, old examiner.encoding)
  claim if result is :possible {
    can_meet(examiner.encoding.fields, examiner.encoding.rules, goal.condition)
  }

  claim if result is :impossible(cause) {
    rule_out(examiner.encoding.fields, examiner.encoding.rules, cause.rules, goal.condition)
      and cause.is_as_short_as_it_says(
        examiner.encoding.fields, examiner.encoding.rules, goal.condition,
      )
      and examiner.encoding.are_named_in(cause.rules, kept)
  }

  claim if examiner.has_ample_turns() {
    (old examiner).has_ample_turns()
      and (result is :possible or (result is :impossible(cause) and cause.is_minimal))
  }

  if goal.condition.is_met_by(example) { return :possible }
  match examiner.ask_in_turn(kept, goal) {
    :found(_) => :possible
    :impossible(culprits) => :impossible(examiner.cause(culprits, goal))
    :undecided => :undecided
  }
}

// What the top of this file says of `kept` and `example`.
pub spec fn speak_for_all(encoding: Encoding, kept: [Size], example: Record) -> Bool {
  is_ascending(kept)
    and encoding.are_enough(kept)
    and is_valid(example, encoding.fields, encoding.rules)
}

// Each of the field's categories is reachable, or is in a group, or is unsettled.
spec fn is_grouped(
  encoding: Encoding,
  field: Field,
  groups: Groups,
  unsettled: [(Text, Text)],
) -> Bool {
  :categories(categories) = field.domain else return true
  every category in categories {
    can_have(encoding.fields, encoding.rules, field.name, :category(category))
      or is_in_a_group(groups, field.name, category)
      or unsettled.has((field.name, category))
  }
}
