// Gathers the categories of a field that have the same cause. There may be tens of thousands, and
// a cause may name thousands of rules, so they can't each have a copy.

import ./report { Cause, Unreachable }
import ./space { Space }

pub type Groups {
  pub readonly list: List<Unreachable> = [],
  positions: Map<(Text, Cause), Size> = Map(),
}
  claim every key, at in @positions {
    at < @list.size and (@list[at].field, @list[at].cause) == key
  }

pub fn Groups.new() -> Groups {
  claim result.list.is_empty()

  Groups {}
}

pub fn Groups.add(edit self, take added: Unreachable) {
  claim say_the_same(@list, old @list + [old added])

  if @positions.get((added.field, added.cause)) is some(at) {
    @list[at].categories.extend(added.categories)
  } else {
    @positions[(added.field, added.cause)] = @list.size
    @list.push(added)
  }
}

// Each group is in its field's order, and stands where its first category does.
pub fn Groups.in_order(self, space: Space) -> List<Unreachable> {
  claim say_the_same(result, @list)

  groups = @list.map(group => Unreachable {
    ..group,
    categories: group.categories.sorted_by(category => space.listed_at(group.field, category)),
  })

  groups.sorted_by(group => space.listed_at(group.field, group.categories[0]))
}

// They give the same categories the same causes.
pub spec fn say_the_same(one: [Unreachable], other: [Unreachable]) -> Bool {
  says_no_more(one, other) and says_no_more(other, one)
}

spec fn says_no_more(one: [Unreachable], other: [Unreachable]) -> Bool {
  (every group in one {
    any same in other { same.field == group.field and same.cause == group.cause }
  })
    and every group in one {
      every category in group.categories {
        any same in other {
          same.field == group.field and same.cause == group.cause and same.categories.has(category)
        }
      }
    }
}
