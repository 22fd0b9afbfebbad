import random

const plenty = 1_000_000_000

fn holds(values: [Bool], literal: Literal) -> Bool {
  values[literal.variable] == literal.is_positive
}

fn is_solution(values: [Bool], clauses: [Clause], assumptions: [Literal]) -> Bool {
  assumptions.all(literal => holds(values, literal))
    and clauses.all(clause => clause.any(literal => holds(values, literal)))
}

fn has_solution(variable_count: u32, clauses: [Clause], assumptions: [Literal]) -> Bool {
  for bits in 0..1 << Int(variable_count) {
    values = List.filled_by(variable_count, at => (bits >> at) & 1 == 1)
    if is_solution(values, clauses, assumptions) { return true }
  }

  false
}

fn expect_right_answers(variable_count: u32, clauses: [Clause], questions: [List<Literal>]) {
  usual = Solver.new(variable_count, clauses)

  // Small questions only make a solver restart and forget if its limits are small too.
  restless = Solver { ..usual, first_restart: 2, max_kept_lessons: 1 }
  var solver = if each(false, true) { restless } else { usual }
  for assumptions in questions {
    match solver.solve(assumptions, plenty) {
      :satisfied(values) => expect is_solution(values, clauses, assumptions)
      :refuted(core) => {
        expect core.is_sorted()
        expect not has_solution(variable_count, clauses, core.map(at => assumptions[at]))
      }
      :unfinished => panic("the budget is ample")
    }
  }
}

type Small = Literal where it.variable < 4

// These have empty clauses, repeated literals and opposite ones.
test "odd clauses get right answers" (clauses: List<List<Small>>, questions: List<List<Small>>) {
  expect_right_answers(
    4,
    clauses.map(clause => clause.map(literal => Literal { ..literal })),
    questions.map(question => question.map(literal => Literal { ..literal })),
  )
}

fn random_literals(edit rng: random.Rng, variable_count: u32, count: Size) -> List<Literal> {
  List.filled_by(count, _ => Literal {
    variable: u32(rng.below(variable_count)),
    is_positive: rng.below(2) == 0,
  })
}

// About four clauses of three for each variable is where guesses go wrong most often.
test "tangled clauses get right answers" {
  var rng = random.new(each(0..100))
  clauses = List.filled_by(36, _ => random_literals(edit rng, 9, 3))
  expect_right_answers(9, clauses, List.filled_by(8, at => random_literals(edit rng, 9, at % 4)))
}

// Each pigeon is in a hole, and no two share one. The first `pigeons` variables switch each on.
fn pigeonholes(pigeons: Size, holes: Size) -> Solver {
  var clauses = List<Clause>()
  for pigeon in 0..pigeons {
    places = List.filled_by(holes, hole => positive(pigeons * (hole + 1) + pigeon))
    clauses.push(places + [positive(pigeon).opposite()])
    for hole, place in places {
      for other in 0..pigeon {
        clauses.push([place.opposite(), positive(pigeons * (hole + 1) + other).opposite()])
      }
    }
  }

  Solver.new(u32(pigeons * (holes + 1)), clauses)
}

fn positive(variable: Int) -> Literal { Literal { variable: u32(variable), is_positive: true } }

test "a hard question stops at its limit, and can be asked again" {
  var solver = Solver { ..pigeonholes(7, 6), max_kept_lessons: 200 }
  all = List.filled_by(7, pigeon => positive(pigeon))
  expect solver.solve(all, 10_000) == :unfinished
  expect 10_000 <= solver.steps_taken() < 12_000

  expect solver.solve(all, plenty) == :refuted([0, 1, 2, 3, 4, 5, 6])
  expect solver.knowledge.clauses.size > solver.knowledge.given_count + 200

  expect solver.solve(all[1..], plenty) is :satisfied(_)
  expect solver.knowledge.clauses.size < solver.knowledge.given_count + 200
}
