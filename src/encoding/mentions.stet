// Which of the rules' lists name each category. No rule can tell apart categories that are in the
// same lists, so once they're side by side, they're one piece, however many there are.

import ../input/rules { Condition, Rule }

// Each `:one_of` is a list, and they're numbered in order. `lists` is by field and then category.
pub type Mentions { lists: Map<Text, Map<Text, List<Size>>> = Map(), list_count: Size = 0 }

pub fn Mentions.new(rules: [Rule]) -> Mentions {
  var mentions = Mentions {}
  for rule in rules {
    mentions.add(rule.when)
    mentions.add(rule.then)
  }

  mentions
}

fn Mentions.add(edit self, condition: Condition) {
  match condition {
    :one_of(field, categories) => {
      edit by_category = @lists.get_or_insert(field, Map())
      for category in categories {
        edit lists = by_category.get_or_insert(category, [])
        if lists.last() != @list_count { lists.push(@list_count) }
      }

      @list_count += 1
    }
    :all_of(parts) | :any_of(parts) => {
      for part in parts { @add(part) }
    }
    :negated(inner) => @add(inner)
    else => {}
  }
}

// Returns a field's categories, with those that are in the same lists side by side.
pub fn Mentions.grouped(self, field: Str, categories: [Text]) -> List<Text> {
  claim is_permutation(result, categories)

  by_category = @lists.get(field) else return categories
  categories.sorted_by(category => copy (by_category.get(category) else List<Size>()))
}
