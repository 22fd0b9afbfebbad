# Reviews

## 2027-01-08, after "Shorten the records in an audit's text"
I found no false finding, wrong record or panic. There are two bugs, one of size and one of time.

### What I tried
- 20,000 random audits and 20,000 comparisons, under ample and tight budgets, with ranges at both ends of an Int. A separate program read the printed text back and checked it by trying every record. All were right, and apart from the short records and their second line, the text was as before the ticket.
- Odd names (empty, `...`, `a, ...}`, line breaks, invisible characters), no fields, no rules, budgets of 0 and 2^56, and conditions 100,000 levels deep, also inside tasks.
- About 50 large sets: chains and trees of questions, exclusive choices, lookup tables, price lists, states with counties and postcodes, and 500 clashes. Of those that I also ran on the code from before the ticket, none is more than about 1.6 times as slow.

### Bug 1: the text for 1,000 rules on 200 fields often isn't cut to a tenth
Input, with `top = 4`:
```stet
var x = 1, tests = List<Condition>()
for _ in 0..3000 {
  x = x * 48271 % 2147483647
  field = "q{x % 200}"
  x = x * 48271 % 2147483647
  tests.push(:between(field, x % top, x % top + 1))
}

fields = List.filled_by(200, n => Field { name: "q{n}", domain: :range(0, top) })
rules = List.filled_by(1000, n => Rule {
  name: "r{n}",
  when: :all_of(tests[3 * n..3 * n + 2]),
  then: tests[3 * n + 2],
})
Console.print(describe(audit(fields, rules)))
```
**Right answer:** at most 171,236 bytes, since whole records take 1,712,364. NOTES.md promises a tenth "for 1,000 rules on 200 fields, where each mentions up to three", and the ticket asks for it. It can be done here: with the same valid record, I found records that bring the text to about 95,000 bytes.

**What it did:** 210,590 bytes. The line of "r144" shows 72 fields, though that rule alone rejects `{q3: 0, q104: 3, q125: 2, q158: 1, ...}`. With `top = 3`, the text is a third of the whole (561,661 of 1,710,588), and the line of "r156" shows 114 fields, though its own three are enough: `{q21: 3, q71: 0, q150: 1, ...}`. NOTES.md allows that a line isn't the shortest, but in these the owner still can't spot the values that matter.

Other sets of that size came to between 3% and 83%. A tenth may be out of reach for some, such as 1,000 random rules "when a is at least 5, b or c is" (71%), so the promise in NOTES.md may need narrowing too.

### Bug 2: a price list takes time that grows with the cube of its rules
Input: a field "product" with the categories p0 to p(n-1), and "price", from 0 to 1,000,000. Rule i says that when the product is pi, the price equals 100 i + 99.

**Right answer:** a few seconds for 500 rules. README.md says that time grows with the square of the number of rules, and that 1,000 took about 2 s. The report itself only grows with the square, and is 2 MB for 500.

**What it did:** 125 rules took 0.5 s, 250 took 4.2 s and 500 took 29 s. It stops growing that fast only because half of the default budget is gone: 67 causes end with "fewer may be enough" at 500 rules, and 893 at 1,000 (35 s). Beside a field of 42,000 postcodes and one rule on it, the 500 took 58 s. Comparing the 1,000 with a version that has one more product, with no rule, took 34 s, though auditing that version takes 1.4 s. A chain of yes/no questions, where each needs the one before and the last is required, grows in the same way: 0.2 s for 100, 1.9 s for 200 and 17 s for 400.

### Known gaps, for the owner to decide
- **Removing a rule can leave a domain unchecked.** With age from 0 to 120, a rule that age is between 0 and 120 is removable, "given only the domains". But `rule.accepts` doesn't check domains, so a program that validates with `findings.kept(rules)` then accepts an age of -5, which it used to reject.
- **`rule.accepts` passes a record that lacks the field of its `when`.** "drivers" accepts `{age: 5, license: yes}`, where "licence" is misspelled.
- **`findings.kept` goes by name.** If the removable rule above is edited to 18 to 65 after the audit, `kept` still drops it, with no warning.
- **A dead branch of an `:any_of` isn't reported.** With age up to 120, a `when` of "licence is yes, or age is above 650" gets no finding, so the typo for 65 goes unseen.
- **A long list of separate numbers is slow.** One rule that allows the 21,000 even numbers below 42,000 took 100 s, and left a stretch undecided.
