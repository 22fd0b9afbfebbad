// Finds the values that one version, `from`, allows and the other, `to`, shuts out. From the old
// version to the new they're lost, and the other way they're gained.

import ../encoding/encoding { Encoding, Piece, Span, span_is_known }
import ../encoding/space { Space }
import ../findings/groups { Groups, Heading, add_to_group, is_in_a_group }
import ../findings/runs { Run, add_run, include, is_shut_out }
import ../input/rules { Field, Record, Value }
import ../input/versions { Side }
import ../output/comparison {
  Exclusion, OpenQuestion, Values, covers_values, explains, is_excluded,
}
import ../output/report { can_have }
import ../questions/examiner { Examiner }
import ./joint { Half, accepts_in_joint, allows_whole_piece, explains_whole_piece }
import ./sweep { sweep }

part proofs/exclusions

pub data Exclusions {
  found: List<Exclusion> = [],
  unsettled: List<Unsettled> = [],
  witness: Record? = none,  // A record that `from` accepts, with one of the values that were found.
}

// Values that the budget left undecided: one category, or neighboring numbers.
pub data Unsettled { field: Text, values: Values }

// `side` is that of `to`.
pub fn Exclusions.open_questions(self, side: Side) -> List<OpenQuestion> {
  @unsettled.map(each => :excludes(side, each.field, each.values))
}

pub fn find_exclusions(edit examiner: Examiner, from: Half, to: Half) -> Exclusions {
  proved require from.is_in(examiner.encoding), to.is_in(examiner.encoding)
  claim identical(examiner.encoding, old examiner.encoding)
  claim if examiner.has_ample_turns() { (old examiner).has_ample_turns() and result.are_finished() }
  claim result.are_true(from, to)
  claim every field in from.own.fields { result.cover(from, to, field) }

  doubtful = sweep(edit examiner, to)
  categories = find_categories(edit examiner, from, to, doubtful)
  numbers = find_numbers(edit examiner, from, to, doubtful)

  all = merged(from.own.space, categories, numbers)
  proof more_covers_more(from, to, categories, all)
  proof more_covers_more(from, to, numbers, all)
  proof pieces_cover_fields(examiner.encoding, from, to, doubtful, all)
  all
}

// Returns both together, in the order of the space's fields and values.
fn merged(space: Space, one: Exclusions, other: Exclusions) -> Exclusions {
  claim is_permutation(result.found, one.found + other.found)
  claim is_permutation(result.unsettled, one.unsettled + other.unsettled)
  claim result.include(one) and result.include(other)
  claim identical(result.witness, one.witness) or identical(result.witness, other.witness)

  var found = one.found + other.found, unsettled = one.unsettled + other.unsettled
  found.sort_by(each => place(space, each.field, each.values))
  unsettled.sort_by(each => place(space, each.field, each.values))
  Exclusions { found, unsettled, witness: one.witness else other.witness }
}

// Returns a key that sorts values by field, and then within it. A group stands where its first
// category does, and numbers are found in order.
fn place(space: Space, field: Str, values: Values) -> (Size, Size) {
  match values {
    :categories(names) => space.listed_at(field, names[0])
    :numbers(_, _) => (space.find(field) else panic("the field exists"), 0)
  }
}

fn find_categories(edit examiner: Examiner, from: Half, to: Half, pieces: [Piece]) -> Exclusions {
  proved require from.is_in(examiner.encoding), to.is_in(examiner.encoding)
  proved require every piece in pieces { examiner.encoding.pieces.has(piece) }
  claim identical(examiner.encoding, old examiner.encoding)
  claim if examiner.has_ample_turns() { (old examiner).has_ample_turns() and result.are_finished() }
  claim result.are_true(from, to)
  claim every piece in pieces {
    if piece.field.domain is :categories(_) { result.cover(from, to, piece.field) }
  }

  spec joint = examiner.encoding
  var groups = Groups(), unsettled = List<Unsettled>(), witness: Record? = none
  for at, piece in pieces {
    invariant identical(examiner.encoding, joint)
    invariant if examiner.has_ample_turns() {
      (old examiner).has_ample_turns()
        and unsettled.is_empty()
        and every heading, _ in groups { heading.cause.is_minimal }
    }

    invariant if witness is some(record) { from.version().accepts(record) }
    invariant every heading, names in groups { are_lost(from, to, heading, names) }
    invariant every done in pieces[..at] { is_grouped(from, to, done.field, groups, unsettled) }

    :categories(names) = piece.field.domain else continue
    field = piece.field.name
    match fate_of(edit examiner, from, to, piece) {
      :not_excluded => {}
      :excluded(record, culprits) => {
        witness = record
        cause = to.cause(edit examiner, culprits, piece.inside())
        prove every name in names { explains(cause, to.version(), :one_of(field, [name])) } by {
          explains_whole_piece(to, joint, piece, cause, name)
        }

        add_to_group(edit groups, Heading { field, cause }, names)
      }
      :undecided =>
        unsettled.append(names.map(name => Unsettled { field, values: :categories([name]) }))
    }
  }

  found = groups.map((heading, names) => Exclusion {
    field: heading.field,
    values: :categories(from.own.space.as_listed(heading.field, names)),
    cause: heading.cause,
  })

  Exclusions { found, unsettled, witness }
}

fn find_numbers(edit examiner: Examiner, from: Half, to: Half, pieces: [Piece]) -> Exclusions {
  proved require from.is_in(examiner.encoding), to.is_in(examiner.encoding)
  proved require every piece in pieces { examiner.encoding.pieces.has(piece) }
  claim identical(examiner.encoding, old examiner.encoding)
  claim if examiner.has_ample_turns() { (old examiner).has_ample_turns() and result.are_finished() }
  claim result.are_true(from, to)
  claim every piece in pieces {
    if piece.field.domain is :range(_, _) { result.cover(from, to, piece.field) }
  }

  spec joint = examiner.encoding
  var excluded = List<Run>(), unsettled = List<Run>(), witness: Record? = none
  for at, piece in pieces {
    invariant if examiner.has_ample_turns() {
      (old examiner).has_ample_turns() and unsettled.is_empty()
    }

    invariant if witness is some(record) { from.version().accepts(record) }
    invariant are_excluded(joint, from, to, excluded)
    invariant every done in pieces[..at] { is_surveyed(from, to, done.field, excluded, unsettled) }

    span = piece.span() else continue
    match fate_of(edit examiner, from, to, piece) {
      :not_excluded => {}
      :excluded(record, culprits) => {
        witness = record
        prove is_shut_out(joint, to.all, Run { span, culprits })
        add_run(edit excluded, Run { span, culprits })
      }
      :undecided => add_run(edit unsettled, Run { span, culprits: Set() })
    }
  }

  Exclusions {
    found: explain_runs(edit examiner, to, excluded),
    unsettled: unsettled.map(run => Unsettled {
      field: run.span.field,
      values: numbers_in(run.span),
    }),
    witness,
  }
}

fn explain_runs(edit examiner: Examiner, to: Half, runs: [Run]) -> List<Exclusion> {
  proved require to.is_in(examiner.encoding)
  proved require every run in runs { is_shut_out(examiner.encoding, to.all, run) }
  claim identical(examiner.encoding, old examiner.encoding)
  claim if examiner.has_ample_turns() {
    (old examiner).has_ample_turns() and every each in result { each.cause.is_minimal }
  }

  claim result.size == runs.size and every at, each in result { reports(to, each, runs[at].span) }

  spec joint = examiner.encoding
  var found = List<Exclusion>()
  for done, run in runs {
    invariant identical(examiner.encoding, joint) and found.size == done

    proof span_is_known(joint, run.span)
    cause = to.cause(edit examiner, run.culprits, run.span.goal())
    found.push(Exclusion { field: run.span.field, values: numbers_in(run.span), cause })
  }

  found
}

fn numbers_in(span: Span) -> Values { :numbers(span.low, span.high) }

type Fate = not_excluded | excluded(witness: Record, culprits: Set<Size>) | undecided

// Most pieces are still allowed, and asking `to` first settles those with one question.
fn fate_of(edit examiner: Examiner, from: Half, to: Half, piece: Piece) -> Fate {
  proved require from.is_in(examiner.encoding), to.is_in(examiner.encoding)
  proved require examiner.encoding.pieces.has(piece)
  claim identical(examiner.encoding, old examiner.encoding)
  claim if examiner.has_ample_turns() {
    (old examiner).has_ample_turns() and result is not :undecided
  }

  claim if result is :not_excluded { Exclusions {}.cover(from, to, piece.field) }
  claim if result is :excluded(witness, culprits) {
    from.version().accepts(witness)
      and to.shuts_out(examiner.encoding, culprits, piece.field.as_condition())
      and every value: Value {
        if piece.field.domain.has(value) {
          can_have(from.own.fields, from.own.rules, piece.field.name, value)
        }
      }
  }

  proof allows_whole_piece(from, examiner.encoding, piece)
  proof allows_whole_piece(to, examiner.encoding, piece)
  proof accepts_in_joint(from, examiner.encoding)
  if not from.own.space.overlaps(piece.field) { return :not_excluded }
  if piece.field.accepts(to.example) { return :not_excluded }

  goal = piece.inside()
  answer = to.ask(edit examiner, goal)
  if answer is :found(_) { return :not_excluded }

  match from.ask(edit examiner, goal) {
    :found(record) => {
      :impossible(culprits) = answer else return :undecided
      :excluded(record, Set.of(culprits))
    }
    :impossible(_) => :not_excluded
    :undecided => :undecided
  }
}

// The claims above are written in terms of these definitions, which are never compiled.

pub spec fn Exclusions.are_true(self, from: Half, to: Half) -> Bool {
  (every each in @found { each.is_true_of(from.version(), to.version()) })
    and if @witness is some(record) { from.version().accepts(record) }
}

pub spec fn Exclusions.are_finished(self) -> Bool {
  @unsettled.is_empty() and every each in @found { each.cause.is_minimal }
}

pub spec fn Exclusions.cover(self, from: Half, to: Half, field: Field) -> Bool {
  covers_values(from.version(), to.version(), to.side, field, @found, @open_questions(to.side))
}

spec fn Exclusions.include(self, part: Exclusions) -> Bool {
  (every each in part.found { @found.has(each) })
    and every each in part.unsettled { @unsettled.has(each) }
}

spec fn are_lost(from: Half, to: Half, heading: Heading, names: [Text]) -> Bool {
  every name in names {
    can_have(from.own.fields, from.own.rules, heading.field, :category(name))
      and explains(heading.cause, to.version(), :one_of(heading.field, [name]))
  }
}

// Each of the field's categories that's excluded is in a group, or is unsettled.
spec fn is_grouped(
  from: Half,
  to: Half,
  field: Field,
  groups: Groups,
  unsettled: [Unsettled],
) -> Bool {
  :categories(names) = field.domain else return true
  every name in names {
    if is_excluded(from.version(), to.version(), field.name, :category(name)) {
      is_in_a_group(groups, field.name, name)
        or unsettled.has(Unsettled { field: field.name, values: :categories([name]) })
    }
  }
}

spec fn are_excluded(joint: Encoding, from: Half, to: Half, runs: [Run]) -> Bool {
  (every run in runs { is_shut_out(joint, to.all, run) }) and every field: Text {
    every number: Int {
      if include(runs, field, number) {
        can_have(from.own.fields, from.own.rules, field, :number(number))
      }
    }
  }
}

// Each of the field's numbers that's excluded is in a run.
spec fn is_surveyed(from: Half, to: Half, field: Field, excluded: [Run], unsettled: [Run]) -> Bool {
  every value: Value {
    if field.domain.has(value)
        and value is :number(number)
        and is_excluded(from.version(), to.version(), field.name, value) {
      include(excluded, field.name, number) or include(unsettled, field.name, number)
    }
  }
}

spec fn reports(to: Half, exclusion: Exclusion, span: Span) -> Bool {
  exclusion.field == span.field
    and exclusion.values == :numbers(span.low, span.high)
    and explains(exclusion.cause, to.version(), :between(span.field, span.low, span.high))
}
