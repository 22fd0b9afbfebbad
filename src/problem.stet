// Why a rule set can't be audited.

pub type Problem =
  | repeated_field(field: Text)
  | empty_domain(field: Text)
  | repeated_category(field: Text, category: Text)
  | repeated_rule(rule: Text)
  | unknown_field(rule: Text, field: Text)
  | unknown_category(rule: Text, field: Text, category: Text)
  | not_a_range(rule: Text, field: Text)
  | not_categories(rule: Text, field: Text)

pub Problem is Shown {
  fn text(self) -> Text {
    match self {
      :repeated_field(field) => "two fields are named \"{field}\""
      :empty_domain(field) => "field \"{field}\" has no values"
      :repeated_category(field, category) => "field \"{field}\" lists \"{category}\" twice"
      :repeated_rule(rule) => "two rules are named \"{rule}\""
      :unknown_field(rule, field) => "rule \"{rule}\" tests \"{field}\", which isn't a field"
      :unknown_category(rule, field, category) =>
        "rule \"{rule}\" names \"{category}\", which isn't a category of \"{field}\""
      :not_a_range(rule, field) =>
        "rule \"{rule}\" compares \"{field}\" with a number, but it holds categories"
      :not_categories(rule, field) =>
        "rule \"{rule}\" compares \"{field}\" with categories, but it holds numbers"
    }
  }
}
