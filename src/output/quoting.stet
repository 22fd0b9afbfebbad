// Writes a name for a person to read. Names are compared exactly, so a reader has to see where one
// ends and each character in it, and none may pass for the words around it.

import unicode

pub fn quoted(name: Str) -> Text { "\"{name.char_list().map(escaped).join("")}\"" }

// Leaves the quotes off a name that's one plain word.
pub fn quoted_if_needed(name: Str) -> Text {
  is_word = name.bytes.all(byte => byte.is_letter() or byte.is_digit() or byte is '_' | '-' | '.')
  if is_word and not name.is_empty() { name } else { quoted(name) }
}

fn escaped(c: Char) -> Text {
  if c is '"' | '\\' { return "\\{c}" }
  if unicode.is_printable(c) and not unicode.is_default_ignorable(c) { return "{c}" }
  "\\u\{{Int(c).to_radix(16)}}"
}
