// Short ways for tests and scripts to get a result, or to write the one that they expect.

import ruleaudit { Cause, Field, Findings, Rule, audit }

pub fn findings_for(fields: [Field], rules: [Rule]) -> Findings {
  :consistent(findings) = audit(fields, rules) else panic("some record is valid")
  findings
}

pub fn refusal(fields: [Field], rules: [Rule]) -> Text {
  _ = audit(fields, rules) catch problem { return "{problem}" }
  "accepted"
}

pub fn because_of(rules: [Text]) -> Cause { Cause { rules, is_minimal: true } }
