# Reviews

## 2027-01-08, after "Shorten the records in an audit's text"
I found no false finding, wrong record or panic. There are two bugs, one of size and one of time.

### What I tried
- 20,000 random audits and 20,000 comparisons, under ample and tight budgets, with ranges at both ends of an Int. A separate program read the printed text back and checked it by trying every record. All were right, and apart from the short records and their second line, the text was as before the ticket.
- Odd names (empty, `...`, `a, ...}`, line breaks, invisible characters), no fields, no rules, budgets of 0 and 2^56, and conditions 100,000 levels deep, also inside tasks.
- About 50 large sets: chains and trees of questions, exclusive choices, lookup tables, price lists, states with counties and postcodes, and 500 clashes. Of those that I also ran on the code from before the ticket, none is more than about 1.6 times as slow.

### Bug 1: the text for 1,000 rules on 200 fields often isn't cut to a tenth
Input, with `top = 4`:
```stet
var x = 1, tests = List<Condition>()
for _ in 0..3000 {
  x = x * 48271 % 2147483647
  field = "q{x % 200}"
  x = x * 48271 % 2147483647
  tests.push(:between(field, x % top, x % top + 1))
}

fields = List.filled_by(200, n => Field { name: "q{n}", domain: :range(0, top) })
rules = List.filled_by(1000, n => Rule {
  name: "r{n}",
  when: :all_of(tests[3 * n..3 * n + 2]),
  then: tests[3 * n + 2],
})
Console.print(describe(audit(fields, rules)))
```
**Right answer:** at most 171,236 bytes, since whole records take 1,712,364. NOTES.md promises a tenth "for 1,000 rules on 200 fields, where each mentions up to three", and the ticket asks for it. It can be done here: with the same valid record, I found records that bring the text to about 95,000 bytes.

**What it did:** 210,590 bytes. The line of "r144" shows 72 fields, though that rule alone rejects `{q3: 0, q104: 3, q125: 2, q158: 1, ...}`. With `top = 3`, the text is a third of the whole (561,661 of 1,710,588), and the line of "r156" shows 114 fields, though its own three are enough: `{q21: 3, q71: 0, q150: 1, ...}`. NOTES.md allows that a line isn't the shortest, but in these the owner still can't spot the values that matter.

Other sets of that size came to between 3% and 83%. A tenth may be out of reach for some, such as 1,000 random rules "when a is at least 5, b or c is" (71%), so the promise in NOTES.md may need narrowing too.

### Bug 2: a price list takes time that grows with the cube of its rules
Input: a field "product" with the categories p0 to p(n-1), and "price", from 0 to 1,000,000. Rule i says that when the product is pi, the price equals 100 i + 99.

**Right answer:** a few seconds for 500 rules. README.md says that time grows with the square of the number of rules, and that 1,000 took about 2 s. The report itself only grows with the square, and is 2 MB for 500.

**What it did:** 125 rules took 0.5 s, 250 took 4.2 s and 500 took 29 s. It stops growing that fast only because half of the default budget is gone: 67 causes end with "fewer may be enough" at 500 rules, and 893 at 1,000 (35 s). Beside a field of 42,000 postcodes and one rule on it, the 500 took 58 s. Comparing the 1,000 with a version that has one more product, with no rule, took 34 s, though auditing that version takes 1.4 s. A chain of yes/no questions, where each needs the one before and the last is required, grows in the same way: 0.2 s for 100, 1.9 s for 200 and 17 s for 400.

### Known gaps, for the owner to decide
- **Removing a rule can leave a domain unchecked.** With age from 0 to 120, a rule that age is between 0 and 120 is removable, "given only the domains". But `rule.accepts` doesn't check domains, so a program that validates with `findings.kept(rules)` then accepts an age of -5, which it used to reject.
- **`rule.accepts` passes a record that lacks the field of its `when`.** "drivers" accepts `{age: 5, license: yes}`, where "licence" is misspelled.
- **`findings.kept` goes by name.** If the removable rule above is edited to 18 to 65 after the audit, `kept` still drops it, with no warning.
- **A dead branch of an `:any_of` isn't reported.** With age up to 120, a `when` of "licence is yes, or age is above 650" gets no finding, so the typo for 65 goes unseen.
- **A long list of separate numbers is slow.** One rule that allows the 21,000 even numbers below 42,000 took 100 s, and left a stretch undecided.

## 2027-01-08, a second look
I found no false finding, wrong record or panic. There are two more bugs, one of memory and one of time. The code hasn't changed since the review above, so its two are still open.

### What I tried
- The package as a user gets it, by `stet add` in a new program. Both of README.md's examples print what it shows, and `stet prove deps` and `stet release` pass there.
- About 2,300 random sets that are too large to check by trying every record, with 8 to 34 fields and up to 170 rules. Their answers were checked against each other: with the fields and rules shuffled, with the removable rules gone, under tight budgets, with a comparison's sides swapped, and with lost and gained values worked out from two audits. All agreed. A sample of the short records had no needless field.
- Time and memory on about 70 sets with shapes that users have: skip logic, rate tables, rankings, ordered dates, a sudoku, blocklists, one long list in many rules, twelve fields of 70,000 codes, 10,000 fields, and chains whose fields are shuffled.
- Every Unicode character in a category's name. No two gave the same bytes of text.

### Bug 1: unused codes take gigabytes
Input: a postcode is any five digits, and 42,000 of them are shared out among `n` counties.
```stet
codes = List.filled_by(100_000, i => i.zero_pad(5))
fields = [
  Field { name: "postcode", domain: :categories(codes) },
  Field { name: "county", domain: :categories(List.filled_by(n, i => "c{i}")) },
]
rules = List.filled_by(n, i => Rule {
  name: "postcodes of county {i}",
  when: :one_of("county", ["c{i}"]),
  then: :one_of("postcode", codes[42_000 * i / n..42_000 * (i + 1) / n]),
})
report = audit(fields, rules)
```
**Right answer:** the other 58,000 codes are unreachable, all for one cause, which names the `n` rules. That's a few megabytes of facts. README.md says that memory grows "with rules times fields", and there are two fields. It also says that long lists of codes are quick.

**What it did:** the findings are right, but memory and text grow with the rules times the unreachable codes.

| `n` | `audit` | With `describe` | Its text |
|-|-|-|-|
| 50 | 0.24 GB, 0.2 s | 0.46 GB, 2 s | 79 MB |
| 300 | 1.1 GB, 0.9 s | 2.5 GB, 12 s | 483 MB |
| 1,000 | 3.4 GB, 3 s | 8.2 GB, 41 s | 1.6 GB |
| 3,000 | 9.9 GB, 18 s | not run | |

The United States has about 3,000 counties, so a real table of this kind wouldn't fit on many machines, and even the text for 50 states is too long to read. A smaller budget doesn't help: 1,000 rules still took 3.4 GB with a `total` of 100 million. Comparing them with a version that has no rules took 3.5 GB.

### Bug 2: ten edits among 1,000 rules on 200 fields can use up the default budget
Input: yes/no fields, and rules of the form "when a and b, then c", which one known record passes. The new version changes r0 to r9.
```stet
var rng = random.new(1), rules = List<Rule>()
fields = List.filled_by(200, n => Field { name: "q{n}", domain: :range(0, 1) })
real = List.filled_by(1, _ => Map.of(fields, f => (f.name, Value.number(rng.below(2)))))
while rules.size < 1010 {
  tests = List.filled_by(3, _ => Condition.equals("q{rng.below(200)}", rng.below(2)))
  rule = Rule { name: "r{rules.size % 1000}", when: :all_of(tests[..2]), then: tests[2] }
  if real.all(record => rule.accepts(record)) { rules.push(rule) }
}

comparison = compare(Version { fields, rules: rules[..1000] }, Version { fields, rules: rules[10..] })
```
**Right answer:** everything decided within 10 seconds. NOTES.md promises that for "ten edited rules among 1,000 on 200 fields", whatever the rules are, and README.md gives 0.3 s.

**What it did:** it took 96 s, and left 338 questions undecided. Seeds 2 to 5 took 89 to 99 s, and left 173 to 389. With three known records in `real`, everything was decided, in 5 to 78 s, and with five it took about 1 s. Random rules like these are hard for any search, and nothing false was reported, so it may be the promise that needs narrowing.

### Known gaps, for the owner to decide
- **One hard corner of a form hides the easy findings elsewhere.** Take README.md's first example, and put before it ten fields that rank ten things from 1 to 10, with 45 rules that no two share a rank and ten that each rank is used. The audit takes 66 s, and leaves it undecided whether plan can be senior and whether age can be 0 to 15, though no rule links those fields to the ranking. Without the last ten rules, it decides everything in 0.01 s.
- **A `:between` with its ends swapped isn't refused,** though a misspelled category is. A rule whose `then` is `:negated(:between("age", 65, 18))` is just called removable, "given only the domains", so `findings.kept` drops it and the typo goes unseen.
- **Names that differ only in how an accent is encoded look the same.** With "Zürich" listed as `Zu\u{308}rich` and a rule that names `Z\u{fc}rich`, the refusal says that "Zürich" isn't a category of "city". If the field lists both, the text shows "Zürich" as both forced and unreachable.
