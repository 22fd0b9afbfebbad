// Finds the values that one version, `from`, allows and the other, `to`, shuts out. From the old
// version to the new they're lost, and the other way they're gained.

import ./comparison { Exclusion, OpenQuestion, Values, covers_values, explains, is_excluded }
import ./encoding { Encoding, Piece, Span, span_is_known }
import ./examiner { Examiner }
import ./groups { Groups }
import ./joint { Half, accepts_in_joint, allows_whole_piece, explains_whole_piece }
import ./report { Unreachable, can_have }
import ./rules { Field, Record, Value }
import ./runs { Run, add_run, include, is_shut_out }
import ./space { Space }
import ./sweep { sweep }

part proofs/exclusions

pub data Exclusions {
  found: List<Exclusion> = [],
  undecided: List<OpenQuestion> = [],
  witness: Record? = none,  // A record that `from` accepts, with one of the values that were found.
}

pub fn find_exclusions(edit examiner: Examiner, from: Half, to: Half) -> Exclusions {
  proved require from.is_in(examiner.encoding), to.is_in(examiner.encoding)
  claim identical(examiner.encoding, old examiner.encoding)
  claim if examiner.has_ample_turns() { (old examiner).has_ample_turns() and result.are_finished() }
  claim result.are_true(from, to)
  claim every field in from.own.fields { result.cover(from, to, field) }

  doubtful = sweep(edit examiner, to)
  categories = find_categories(edit examiner, from, to, doubtful)
  numbers = find_numbers(edit examiner, from, to, doubtful)

  all = merged(from.own.space, categories, numbers)
  proof more_covers_more(from, to, categories, all)
  proof more_covers_more(from, to, numbers, all)
  proof pieces_cover_fields(examiner.encoding, from, to, doubtful, all)
  all
}

// Returns both together, in the order of the space's fields.
fn merged(space: Space, one: Exclusions, other: Exclusions) -> Exclusions {
  claim is_permutation(result.found, one.found + other.found)
  claim is_permutation(result.undecided, one.undecided + other.undecided)
  claim result.include(one) and result.include(other)
  claim identical(result.witness, one.witness) or identical(result.witness, other.witness)

  found = (one.found + other.found).sorted_by(each => place(space, each.field, each.values))
  undecided = (one.undecided + other.undecided).sorted_by(question => {
    :excludes(_, field, values) = question else panic("these are about values")
    place(space, field, values)
  })

  Exclusions { found, undecided, witness: one.witness else other.witness }
}

// Returns a key that sorts values by field, and then within it. Numbers are found in order.
fn place(space: Space, field: Str, values: Values) -> (Size, Size) {
  match values {
    :categories(names) => space.listed_at(field, names[0])
    :numbers(_, _) => (space.find(field) else panic("the field exists"), 0)
  }
}

fn find_categories(edit examiner: Examiner, from: Half, to: Half, pieces: [Piece]) -> Exclusions {
  proved require from.is_in(examiner.encoding), to.is_in(examiner.encoding)
  proved require every piece in pieces { examiner.encoding.pieces.has(piece) }
  claim identical(examiner.encoding, old examiner.encoding)
  claim if examiner.has_ample_turns() { (old examiner).has_ample_turns() and result.are_finished() }
  claim result.are_true(from, to)
  claim every piece in pieces {
    if piece.field.domain is :categories(_) { result.cover(from, to, piece.field) }
  }

  spec joint = examiner.encoding
  var groups = Groups.new(), undecided = List<OpenQuestion>(), witness: Record? = none
  for at, piece in pieces {
    invariant identical(examiner.encoding, joint)
    invariant if examiner.has_ample_turns() {
      (old examiner).has_ample_turns()
        and undecided.is_empty()
        and every group in groups.list { group.cause.is_minimal }
    }

    invariant Exclusions { undecided, witness }.are_true(from, to)
    invariant every group in groups.list { is_lost(from, to, group) }
    invariant every done in pieces[..at] {
      is_grouped(from, to, done.field, groups.list, undecided)
    }

    :categories(names) = piece.field.domain else continue
    field = piece.field.name
    match fate_of(edit examiner, from, to, piece) {
      :not_excluded => {}
      :excluded(record, culprits) => {
        witness = record
        cause = to.cause(edit examiner, culprits, piece.inside())
        prove every name in names { explains(cause, to.version(), :one_of(field, [name])) } by {
          explains_whole_piece(to, joint, piece, cause, name)
        }

        groups.add(Unreachable { field, categories: names, cause })
      }
      :undecided =>
        undecided.append(names.map(name => :excludes(to.side, field, :categories([name]))))
    }
  }

  ordered = groups.in_order(from.own.space)
  found = ordered.map(group => Exclusion {
    field: group.field,
    values: :categories(group.categories),
    cause: group.cause,
  })

  prove every piece in pieces {
    if piece.field.domain is :categories(_) {
      Exclusions { found, undecided }.cover(from, to, piece.field)
    }
  } by {
    prove every group in ordered {
      any each in found {
        each.field == group.field and each.values == :categories(group.categories)
      }
    }

    prove is_grouped(from, to, piece.field, ordered, undecided)
  }

  Exclusions { found, undecided, witness }
}

fn find_numbers(edit examiner: Examiner, from: Half, to: Half, pieces: [Piece]) -> Exclusions {
  proved require from.is_in(examiner.encoding), to.is_in(examiner.encoding)
  proved require every piece in pieces { examiner.encoding.pieces.has(piece) }
  claim identical(examiner.encoding, old examiner.encoding)
  claim if examiner.has_ample_turns() { (old examiner).has_ample_turns() and result.are_finished() }
  claim result.are_true(from, to)
  claim every piece in pieces {
    if piece.field.domain is :range(_, _) { result.cover(from, to, piece.field) }
  }

  spec joint = examiner.encoding
  var excluded = List<Run>(), unsettled = List<Run>(), witness: Record? = none
  for at, piece in pieces {
    invariant if examiner.has_ample_turns() {
      (old examiner).has_ample_turns() and unsettled.is_empty()
    }

    invariant if witness is some(record) { from.version().accepts(record) }
    invariant are_excluded(joint, from, to, excluded)
    invariant every done in pieces[..at] { is_surveyed(from, to, done.field, excluded, unsettled) }

    span = piece.span() else continue
    match fate_of(edit examiner, from, to, piece) {
      :not_excluded => {}
      :excluded(record, culprits) => {
        witness = record
        prove is_shut_out(joint, to.all, Run { span, culprits })
        add_run(edit excluded, Run { span, culprits })
      }
      :undecided => add_run(edit unsettled, Run { span, culprits: Set() })
    }
  }

  Exclusions {
    found: explain_runs(edit examiner, to, excluded),
    undecided: unsettled.map(run => :excludes(to.side, run.span.field, numbers_in(run.span))),
    witness,
  }
}

fn explain_runs(edit examiner: Examiner, to: Half, runs: [Run]) -> List<Exclusion> {
  proved require to.is_in(examiner.encoding)
  proved require every run in runs { is_shut_out(examiner.encoding, to.all, run) }
  claim identical(examiner.encoding, old examiner.encoding)
  claim if examiner.has_ample_turns() {
    (old examiner).has_ample_turns() and every each in result { each.cause.is_minimal }
  }

  claim result.size == runs.size and every at, each in result { reports(to, each, runs[at].span) }

  spec joint = examiner.encoding
  var found = List<Exclusion>()
  for done, run in runs {
    invariant identical(examiner.encoding, joint) and found.size == done

    proof span_is_known(joint, run.span)
    cause = to.cause(edit examiner, run.culprits, run.span.goal())
    found.push(Exclusion { field: run.span.field, values: numbers_in(run.span), cause })
  }

  found
}

fn numbers_in(span: Span) -> Values { :numbers(span.low, span.high) }

type Fate = not_excluded | excluded(witness: Record, culprits: Set<Size>) | undecided

// Most pieces are still allowed, and asking `to` first settles those with one question.
fn fate_of(edit examiner: Examiner, from: Half, to: Half, piece: Piece) -> Fate {
  proved require from.is_in(examiner.encoding), to.is_in(examiner.encoding)
  proved require examiner.encoding.pieces.has(piece)
  claim identical(examiner.encoding, old examiner.encoding)
  claim if examiner.has_ample_turns() {
    (old examiner).has_ample_turns() and result is not :undecided
  }

  claim if result is :not_excluded { Exclusions {}.cover(from, to, piece.field) }
  claim if result is :excluded(witness, culprits) {
    from.version().accepts(witness)
      and to.shuts_out(examiner.encoding, culprits, piece.field.as_condition())
      and every value: Value {
        if piece.field.domain.has(value) {
          can_have(from.own.fields, from.own.rules, piece.field.name, value)
        }
      }
  }

  proof allows_whole_piece(from, examiner.encoding, piece)
  proof allows_whole_piece(to, examiner.encoding, piece)
  proof accepts_in_joint(from, examiner.encoding)
  if not from.own.space.overlaps(piece.field) { return :not_excluded }
  if piece.field.accepts(to.example) { return :not_excluded }

  goal = piece.inside()
  answer = to.ask(edit examiner, goal)
  if answer is :found(_) { return :not_excluded }

  match from.ask(edit examiner, goal) {
    :found(record) => {
      :impossible(culprits) = answer else return :undecided
      :excluded(record, Set.of(culprits))
    }
    :impossible(_) => :not_excluded
    :undecided => :undecided
  }
}

// The claims above are written in terms of these definitions, which are never compiled.

pub spec fn Exclusions.are_true(self, from: Half, to: Half) -> Bool {
  (every each in @found { each.is_true_of(from.version(), to.version()) })
    and (every question in @undecided { question is :excludes(_, _, _) })
    and if @witness is some(record) { from.version().accepts(record) }
}

pub spec fn Exclusions.are_finished(self) -> Bool {
  @undecided.is_empty() and every each in @found { each.cause.is_minimal }
}

pub spec fn Exclusions.cover(self, from: Half, to: Half, field: Field) -> Bool {
  covers_values(from.version(), to.version(), to.side, field, @found, @undecided)
}

spec fn Exclusions.include(self, part: Exclusions) -> Bool {
  (every each in part.found { @found.has(each) })
    and every each in part.undecided { @undecided.has(each) }
}

spec fn is_lost(from: Half, to: Half, group: Unreachable) -> Bool {
  every name in group.categories {
    can_have(from.own.fields, from.own.rules, group.field, :category(name))
      and explains(group.cause, to.version(), :one_of(group.field, [name]))
  }
}

// Each of the field's categories that's excluded is in a group, or is undecided.
spec fn is_grouped(
  from: Half,
  to: Half,
  field: Field,
  groups: [Unreachable],
  undecided: [OpenQuestion],
) -> Bool {
  :categories(names) = field.domain else return true
  every name in names {
    if is_excluded(from.version(), to.version(), field.name, :category(name)) {
      (any group in groups { group.field == field.name and group.categories.has(name) })
        or undecided.has(:excludes(to.side, field.name, :categories([name])))
    }
  }
}

spec fn are_excluded(joint: Encoding, from: Half, to: Half, runs: [Run]) -> Bool {
  (every run in runs { is_shut_out(joint, to.all, run) }) and every field: Text {
    every number: Int {
      if include(runs, field, number) {
        can_have(from.own.fields, from.own.rules, field, :number(number))
      }
    }
  }
}

// Each of the field's numbers that's excluded is in a run.
spec fn is_surveyed(from: Half, to: Half, field: Field, excluded: [Run], unsettled: [Run]) -> Bool {
  every value: Value {
    if field.domain.has(value)
        and value is :number(number)
        and is_excluded(from.version(), to.version(), field.name, value) {
      include(excluded, field.name, number) or include(unsettled, field.name, number)
    }
  }
}

spec fn reports(to: Half, exclusion: Exclusion, span: Span) -> Bool {
  exclusion.field == span.field
    and exclusion.values == :numbers(span.low, span.high)
    and explains(exclusion.cause, to.version(), :between(span.field, span.low, span.high))
}
