// Why a rule set can't be audited.

import ../output/quoting { quoted }
import ./rules { max_levels }

pub type Problem =
  | repeated_field(field: Text)
  | empty_domain(field: Text)
  | repeated_category(field: Text, category: Text)
  | repeated_rule(rule: Text)
  | unknown_field(rule: Text, field: Text)
  | unknown_category(rule: Text, field: Text, category: Text)
  | not_a_range(rule: Text, field: Text)
  | not_categories(rule: Text, field: Text)
  | too_deep(rule: Text)

pub Problem is Shown {
  fn text(self) -> Text {
    match self {
      :repeated_field(field) => "two fields are named {quoted(field)}"
      :empty_domain(field) => "field {quoted(field)} has no values"
      :repeated_category(field, category) => "field {quoted(field)} lists {quoted(category)} twice"
      :repeated_rule(rule) => "two rules are named {quoted(rule)}"
      :unknown_field(rule, field) =>
        "rule {quoted(rule)} tests {quoted(field)}, which isn't a field"
      :unknown_category(rule, field, category) =>
        "rule {quoted(rule)} names {quoted(category)}, which isn't a category of {quoted(field)}"
      :not_a_range(rule, field) =>
        "rule {quoted(rule)} compares {quoted(field)} with a number, but it holds categories"
      :not_categories(rule, field) =>
        "rule {quoted(rule)} compares {quoted(field)} with categories, but it holds numbers"
      :too_deep(rule) => "rule {quoted(rule)} is more than {max_levels.with_commas()} levels deep"
    }
  }
}
