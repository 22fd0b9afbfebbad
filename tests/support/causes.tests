// Checks a cause against the model, in an audit or a comparison.

import ruleaudit { Cause, Record }
import ../model { Sample, without }

// `records` are those that the model tries inside the sample's domains. A cause may name the
// `allowed` rules, and has to be minimal if the budget `is_ample`.
pub data CauseCheck { sample: Sample, records: List<Record>, allowed: List<Text>, is_ample: Bool }

// The cause's rules are in order, and leave no record that `is_ruled_out`.
pub fn CauseCheck.expect_right(self, cause: Cause, is_ruled_out: fn(Record) -> Bool) {
  expect cause.rules == @allowed.filter(name => cause.rules.has(name))
  expect not @passing(cause.rules).any(is_ruled_out)
  expect cause.is_minimal or not @is_ample
  if cause.is_minimal {
    for name in cause.rules {
      expect @passing(without(cause.rules, [name])).any(is_ruled_out)
    }
  }
}

fn CauseCheck.passing(self, names: [Text]) -> List<Record> {
  @records.filter(record => @sample.rejecting(names, record).is_empty())
}
