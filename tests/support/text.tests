// Reads the text of a report or a comparison, and says what it should be.

import ruleaudit { Cause, Field }

// The only odd thing about a sample's names is that some have a space.
pub fn written(name: Str) -> Text {
  if name.contains(" ") { "\"{name}\"" } else { name }
}

// A category that's unreachable, lost or gained.
pub data ShutOut { field: Text, category: Text, cause: Cause }

// Expects the text to give each category once, with its own cause, and no cause twice for a field.
// `verb` is what comes before a cause.
pub fn expect_lines_for(fields: [Field], found: [ShutOut], verb: Str, lines: [Str]) {
  for field in fields {
    :categories(names) = field.domain else continue
    own = names.flat_map(
      name => found.filter(each => each.field == field.name and each.category == name)
    )

    start = "  {written(field.name)} = "
    expected = Set.of(own.map(each => each.cause)).map(cause => {
      alike = own.filter(each => each.cause == cause).map(each => written(each.category))
      "{start}{alike.join(", ")}, {verb}{cause_text(cause)}"
    })

    expect lines.filter(line => line.starts_with(start)).join("\n") == expected.join("\n")
  }
}

fn cause_text(cause: Cause) -> Text {
  if cause.rules.is_empty() { return "given only the domains" }
  caveat = if cause.is_minimal { "" } else { " (fewer may be enough)" }
  "because of {cause.rules.map(rule => "\"{rule}\"").join(" + ")}{caveat}"
}

pub fn lines_under(heading: Str, text: Str) -> List<Str> {
  rest = text.cut_text("\n{heading}\n").1 else return []
  rest.cut_text("\n\n").0.lines()
}

// The same lines, without their indent.
pub fn section(heading: Str, text: Str) -> List<Text> {
  lines_under(heading, text).map(line => "{line.trim()}")
}
