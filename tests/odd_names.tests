// Whatever a name holds, a reader can tell where it starts and ends, and exactly what it is.

import ruleaudit {
  Cause, Check, Clash, Contradiction, Covered, DeadCondition, Differences, Exclusion, Findings,
  Forced, OpenQuestion, Problem, Refusal, Rejection, Report, Side, Stretch, Unreachable, Value,
  Values, Verdict, describe, describe_comparison,
}

const unseen = "\n\r\t\u{1b}\u{85}\u{a0}\u{200b}\u{2028}\u{202e}\u{3164}\u{feff}"
const alphabet = "aué7 ,:=+\{}\"\\{unseen}".char_list()

test "any name can be read back from every place that it's written" (picks: List<u8>, drawn: Text) {
  name = each(picks.map(pick => "{alphabet[pick % alphabet.size]}").join(""), drawn)
  text = everything_about(name)
  expected = tokens_in(everything_about("NAME"))
    .map(token => if token == :word("NAME") { Token.word(name) } else { token })
  expect tokens_in(text) == expected
  expect text.char_list().all(c => c == '\n' or not is_unseen(c))
}

fn is_unseen(c: Char) -> Bool { c.is_unsafe_to_print() or unseen.contains("{c}") }

// Returns every kind of line and refusal, with one name for each rule, field and category.
fn everything_about(name: Text) -> Text {
  record = Map.of_pairs([(name, Value.category(name))])
  cause = Cause { rules: [name, name], is_minimal: true }
  verdicts: List<Verdict> = [:necessary(record), :stand_in(record), :removable(cause)]
  var reports = verdicts.map(verdict => Report.consistent(Findings {
    example: record,
    verdicts: Map.of_pairs([(name, verdict)]),
    dead_conditions: [DeadCondition { rule: name, cause }],
    unreachable: [Unreachable { field: name, categories: [name, name], cause }],
    unreachable_numbers: [Stretch { field: name, low: 1, high: 2, cause }],
    forced: [Forced { field: name, value: :category(name), cause }],
    undecided: [
      :is_necessary(name),
      :can_apply(name),
      :is_reachable(name, name),
      :is_forced(name),
      :can_be_in(name, 1, 2),
    ],
  }))

  clash = Clash { rules: [name, name], is_minimal: true, near_misses: [record, record] }
  reports.push(:contradictory(Contradiction { clashes: [clash], rest: :consistent(record) }))

  problems: List<Problem> = [
    :repeated_field(name),
    :empty_domain(name),
    :repeated_category(name, name),
    :repeated_rule(name),
    :unknown_field(name, name),
    :unknown_category(name, name, name),
    :not_a_range(name, name),
    :not_categories(name, name),
    :too_deep(name),
  ]

  (reports.map(describe) + problems.map(problem => "{problem}")).join("\n")
    + "\n{comparisons_about(name)}"
}

fn comparisons_about(name: Text) -> Text {
  record = Map.of_pairs([(name, Value.category(name))])
  cause = Cause { rules: [name, name], is_minimal: true }
  checks = [Check.domain(name), Check.rule(name)]
  all_values = [Values.categories([name, name]), Values.numbers(1, 2)]
  rejections = checks.map(check => Rejection { check, record })
  exclusions = all_values.map(values => Exclusion { field: name, values, cause })

  var undecided = List<OpenQuestion>()
  for side in Side.all {
    undecided.append(checks.map(check => :rejects(side, check)))
    undecided.append(all_values.map(values => :excludes(side, name, values)))
  }

  differences = Differences {
    outcome: :mixed,
    newly_rejected: rejections,
    newly_accepted: rejections,
    covered_new_rules: [Covered { rule: name, cause }],
    covered_old_rules: [Covered { rule: name, cause }],
    lost: exclusions,
    gained: exclusions,
    undecided,
  }

  refusals: List<Refusal> = [
    :malformed(:old, :too_deep(name)),
    :only_in(:new, name),
    :different_kinds(name),
  ]
  describe_comparison(:compared(differences)) + refusals.map(refusal => "{refusal}").join("\n")
}

// A word is the same with quotes as without.
type Token = word(Text) | mark(Char)

fn is_mark(c: Char) -> Bool { c is ' ' | '\n' | ',' | ':' | '=' | '+' | '{' | '}' | '"' }

fn tokens_in(text: Str) -> List<Token> {
  var unread = text.char_list().reversed(), tokens = List<Token>()
  while unread.pop() is some(first) {
    if first == '"' {
      tokens.push(:word(read_quoted(edit unread)))
    } else if is_mark(first) {
      tokens.push(:mark(first))
    } else {
      tokens.push(:word("{first}{read_until_mark(edit unread)}"))
    }
  }

  tokens
}

// The next character is the last in `unread`.
fn read_until_mark(edit unread: List<Char>) -> Text {
  var word = ""
  while unread.last() is some(c) and not is_mark(c) {
    word.push_char(c)
    _ = unread.pop()
  }

  word
}

fn read_quoted(edit unread: List<Char>) -> Text {
  var word = ""
  while unread.pop() is some(c) and c != '"' {
    word.push_char(if c == '\\' { read_escape(edit unread) } else { c })
  }

  word
}

fn read_escape(edit unread: List<Char>) -> Char {
  c = unread.pop() else panic("a backslash isn't last")
  if c is '"' | '\\' { return c }

  expect c == 'u' and unread.pop() == '{'
  code = read_until_mark(edit unread).parse_digits(16) else panic("an escape is in hex")
  expect unread.pop() == '}'
  Char.of(u32(code)) else panic("an escape is of a character")
}
