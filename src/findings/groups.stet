// Gathers the categories of a field that have the same cause, in an audit or a comparison. There
// may be tens of thousands, and a cause may name thousands of rules, so they can't each have a
// copy.

import ../output/report { Cause }

// What the categories of a group have in common.
pub data Heading { field: Text, cause: Cause }

pub type Groups = Map<Heading, List<Text>>

pub fn add_to_group(edit groups: Groups, take heading: Heading, categories: [Text]) {
  claim every each: Heading {
    groups.has(each) == ((old groups).has(each) or each == old heading)
  }

  claim every each: Heading {
    every category: Text {
      is_under(groups, each, category)
        == (is_under(old groups, each, category)
          or (each == old heading and categories.has(category)))
    }
  }

  groups.get_or_insert(heading, []).extend(categories)
}

// The claims about groups are written in terms of these definitions, which are never compiled.

spec fn is_under(groups: Groups, heading: Heading, category: Text) -> Bool {
  groups.get(heading) is some(categories) and categories.has(category)
}

pub spec fn is_in_a_group(groups: Groups, field: Text, category: Text) -> Bool {
  any heading, categories in groups { heading.field == field and categories.has(category) }
}
