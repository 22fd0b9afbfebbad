// Finds the values that one version, `from`, allows and the other, `to`, shuts out. From the old
// version to the new they're lost, and the other way they're gained.

import ./comparison { Exclusion, OpenQuestion, Values }
import ./encoding { Piece, Span }
import ./examiner { Examiner }
import ./joint { Half }
import ./rules { Record }
import ./space { Space }
import ./stretches { Run, add_run }
import ./sweep { sweep }

pub data Exclusions {
  found: List<Exclusion> = [],
  undecided: List<OpenQuestion> = [],
  witness: Record? = none,  // A record that `from` accepts, with one of the values that were found.
}

pub fn find_exclusions(edit examiner: Examiner, from: Half, to: Half) -> Exclusions {
  doubtful = sweep(edit examiner, to)
  categories = find_categories(edit examiner, from, to, doubtful)
  numbers = find_numbers(edit examiner, from, to, doubtful)

  space = from.own.space
  found =
    (categories.found + numbers.found).sorted_by(each => place(space, each.field, each.values))
  undecided = (categories.undecided + numbers.undecided).sorted_by(question => {
    :excludes(_, field, values) = question else panic("these are about values")
    place(space, field, values)
  })

  Exclusions { found, undecided, witness: categories.witness else numbers.witness }
}

// Returns a key that sorts values by field, and then within it. Numbers are found in order.
fn place(space: Space, field: Str, values: Values) -> (Size, Size) {
  match values {
    :category(category) => space.listed_at(field, category)
    :numbers(_, _) => (space.find(field) else panic("the field exists"), 0)
  }
}

fn find_categories(edit examiner: Examiner, from: Half, to: Half, pieces: [Piece]) -> Exclusions {
  var found = List<Exclusion>(), undecided = List<OpenQuestion>(), witness: Record? = none
  for piece in pieces {
    :categories(names) = piece.field.domain else continue
    field = piece.field.name
    match fate_of(edit examiner, from, to, piece) {
      :not_excluded => {}
      :excluded(record, culprits) => {
        witness = record
        cause = to.cause(edit examiner, culprits, piece.inside())
        found.append(names.map(name => Exclusion { field, values: :category(name), cause }))
      }
      :undecided => undecided.append(names.map(name => :excludes(to.side, field, :category(name))))
    }
  }

  Exclusions { found, undecided, witness }
}

fn find_numbers(edit examiner: Examiner, from: Half, to: Half, pieces: [Piece]) -> Exclusions {
  var excluded = List<Run>(), unsettled = List<Run>(), witness: Record? = none
  for piece in pieces {
    span = piece.span() else continue
    match fate_of(edit examiner, from, to, piece) {
      :not_excluded => {}
      :excluded(record, culprits) => {
        witness = record
        add_run(edit excluded, Run { span, culprits })
      }
      :undecided => add_run(edit unsettled, Run { span, culprits: Set() })
    }
  }

  var found = List<Exclusion>()
  for run in excluded {
    cause = to.cause(edit examiner, run.culprits, run.span.goal())
    found.push(Exclusion { field: run.span.field, values: numbers_in(run.span), cause })
  }

  Exclusions {
    found,
    undecided: unsettled.map(run => :excludes(to.side, run.span.field, numbers_in(run.span))),
    witness,
  }
}

fn numbers_in(span: Span) -> Values { :numbers(span.low, span.high) }

type Fate = not_excluded | excluded(witness: Record, culprits: Set<Size>) | undecided

// Most pieces are still allowed, and asking `to` first settles those with one question.
fn fate_of(edit examiner: Examiner, from: Half, to: Half, piece: Piece) -> Fate {
  if not from.own.space.overlaps(piece.field) { return :not_excluded }
  if piece.field.accepts(to.example) { return :not_excluded }

  goal = piece.inside()
  answer = to.ask(edit examiner, goal)
  if answer is :found(_) { return :not_excluded }

  match from.ask(edit examiner, goal) {
    :found(record) => {
      :impossible(culprits) = answer else return :undecided
      :excluded(record, Set.of(culprits))
    }
    :impossible(_) => :not_excluded
    :undecided => :undecided
  }
}
