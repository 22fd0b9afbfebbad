// What the scripts in test/ expect of a large rule set.

import ruleaudit { Differences, Field, Findings, Report, Rule, Version, audit, compare, describe }
import ./timing { in_time }

pub fn complete_findings(take report: Report) -> Findings {
  :consistent(findings) = report else panic("some record is valid")
  if not findings.undecided.is_empty() { panic("the default budget is enough") }
  findings
}

// Audits rules that are all necessary.
pub fn decided_in_time(title: Str, fields: [Field], rules: [Rule]) -> Findings {
  findings = complete_findings(in_time(title, () => audit(fields, rules)))
  expect_all_necessary(findings)
  findings
}

pub fn compared_in_time(title: Str, before: Version, after: Version) -> Differences {
  :compared(found) =
    in_time(title, () => compare(before, after)) else panic("each version has a valid record")
  if not found.undecided.is_empty() { panic("the default budget is enough") }
  found
}

pub fn expect_all_necessary(findings: Findings) {
  if findings.verdicts.any((_, verdict) => verdict is not :necessary(_)) {
    panic("every rule is necessary")
  }
}

pub fn expect_text_cut_to_a_tenth(findings: Findings) {
  short = describe(:consistent(findings)).size
  whole = describe(:consistent(Findings { ..findings, mentioned_fields: Map() })).size
  Console.print("its text: {short} bytes, against {whole} with whole records")
  if short > whole / 10 { panic("the text is at most a tenth as long") }
}
