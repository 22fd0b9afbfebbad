import system { FakeLog, FakeStdout }

const expected = """
  A valid record: \{age: 12, plan: junior, payment: card}
  Below, "..." stands for this record's other values.

  Unreachable categories
    plan = student, because of "no invoices" + "students are invoiced"
    payment = invoice, because of "no invoices"

  Unreachable numbers
    age = 0 to 11, because of "minimum age"

  Forced fields
    payment = card, because of "no invoices"

  Conditions that no valid record meets
    "students are invoiced", because of "no invoices" + "students are invoiced"
    "toddlers", because of "minimum age"

  Removable rules
    "toddlers", because of "minimum age"
    "cards only", because of "no invoices"

  Rules that are needed once those are removed
    "no invoices" then alone rejects \{payment: invoice, ...}

  Necessary rules
    "minimum age" alone rejects \{age: 4, ...}
    "minors are juniors" alone rejects \{age: 12, plan: standard, ...}
    "senior age" alone rejects \{age: 18, plan: senior, ...}
    "students are invoiced" alone rejects \{age: 18, plan: student, payment: card}

  Keeping 5 of 7 rules, and adding one for a student offer:

  No record is valid.

  Clash of "no invoices" + "students are invoiced" + "students only"
    of these, only "no invoices" rejects \{age: 12, plan: student, payment: invoice}
    of these, only "students are invoiced" rejects \{age: 12, plan: student, payment: card}
    of these, only "students only" rejects \{age: 12, plan: senior, payment: card}

  The other rules accept \{age: 12, plan: junior, payment: card}
  """

test "the demo shows each kind of finding" {
  var stdout = FakeStdout.new()
  code = with Console = edit stdout, Log = FakeLog.new() { main() }
  expect code == 0
  expect stdout.out.utf8_lossy().lines() == expected.lines()
}
