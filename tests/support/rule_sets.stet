// Rule sets that several tests and scripts use.

import ruleaudit { Condition, Field, Rule, Version }

// README.md's first example.
pub const workers = Version {
  fields: [
    Field { name: "age", domain: :range(0, 120) },
    Field { name: "plan", domain: :categories(["junior", "standard", "senior"]) },
  ],
  rules: [
    Rule { name: "working age", then: :between("age", 16, 64) },
    Rule { name: "seniors", when: :one_of("plan", ["senior"]), then: :at_least("age", 65) },
    Rule { name: "no children", then: :above("age", 12) },
  ],
}

// There's one more guest than there are seats, so two have to share. But no search of this kind can
// show that quickly, and it gets several times harder with each seat.
pub data Overbooking { guests: List<Field>, ties: List<Tie> }

// A guest, who's given by position, is in the same seat as an earlier one.
pub data Tie { guest: Size, guest_sits: Condition, other_sits: Condition }

// A guest's name is `prefix` and a number.
pub fn Overbooking.new(seats: Size, prefix: Str = "") -> Overbooking {
  guests = List.filled_by(seats + 1, at => Field { name: "{prefix}{at}", domain: :range(1, seats) })
  var ties = List<Tie>()
  for at, guest in guests {
    for other in guests[..at] {
      for seat in 1..=seats {
        ties.push(Tie {
          guest: at,
          guest_sits: :equals(guest.name, seat),
          other_sits: :equals(other.name, seat),
        })
      }
    }
  }

  Overbooking { guests, ties }
}

pub fn Tie.happens(self) -> Condition { :all_of([@guest_sits, @other_sits]) }

pub fn none_of(ties: [Tie]) -> Condition { :negated(:any_of(ties.map(tie => tie.happens()))) }
