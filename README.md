# ruleaudit
Validation rules pile up, until some repeat others and a few make a legal choice impossible. This Stet package audits a set of rules, and reports those that clash, those that you can remove, conditions that never apply, values that nobody can choose and fields that are forced to one value. It names the rules behind each finding, and gives example records as evidence. It can also compare two versions of a rule set, to show what a change does.

Add it to a program with `stet add PATH_TO_THIS_FOLDER local/ruleaudit`. Before you rely on it, read [the mistakes that it can hide](#mistakes-that-it-can-hide). To work on the package itself, start with [the map of its code](src/README.md).

## Auditing a rule set
```stet
import local/ruleaudit { Field, Rule, audit, describe }

fn main() {
  fields = [
    Field { name: "age", domain: :range(0, 120) },
    Field { name: "plan", domain: :categories(["junior", "standard", "senior"]) },
  ]
  rules = [
    Rule { name: "working age", then: :between("age", 16, 64) },
    Rule { name: "seniors", when: :one_of("plan", ["senior"]), then: :at_least("age", 65) },
    Rule { name: "no children", then: :above("age", 12) },
  ]

  report = audit(fields, rules)
  Console.print(describe(report))

  match report {
    :consistent(findings) => {
      Console.print("Keep {findings.kept(rules).map(rule => rule.name).join(" and ")}.")
      if not findings.undecided.is_empty() { Console.print("A larger budget may find more.") }
    }
    :contradictory(_) => Console.print("Mend the clashes first.")
    :undecided => Console.print("Try a larger budget.")
  }
}
```
```text
A valid record: {age: 16, plan: junior}
Below, "..." stands for this record's other values.

Unreachable categories
  plan = senior, because of "working age" + "seniors"

Unreachable numbers
  age = 0 to 15, because of "working age"
  age = 65 to 120, because of "working age"

Conditions that no valid record meets
  "seniors", because of "working age" + "seniors"

Removable rules
  "no children", because of "working age"

Necessary rules
  "working age" alone rejects {age: 65, ...}
  "seniors" alone rejects {age: 16, plan: senior}

Keep working age and seniors.
```
The line of a necessary rule is an edit to the valid record, so `{age: 65, ...}` means `{age: 65, plan: junior}`. It shows the fields that its rule mentions, and another only if the valid record's value there would break a second rule. A program always gets the whole record. demo/main.stet is a longer example, with every kind of finding.

### Fields and rules
A field is a `:range(low, high)` of whole numbers or a list of `:categories`. Count money in cents and dates in days, since the audit knows that nothing lies between 17 and 18. A record has a value for every field, so give an optional field a category such as "blank".

A rule rejects the records that meet its `when` and don't meet its `then`. Without a `when`, it applies to every record. `rule.accepts(record)` tries one rule, and a record is *valid* if it's inside the domains and passes them all.

| For | A condition is |
|-|-|
| A range | `:below(field, n)`, `:at_most`, `:equals`, `:at_least`, `:above` or `:between(field, low, high)` |
| Categories | `:one_of(field, names)` |
| Other conditions | `:all_of(conditions)`, `:any_of(conditions)` or `:negated(condition)` |

A `low` and a `high` always include both ends.

`audit` fails with a `Problem` if two fields, two rules or two of a field's categories share a name, or if a domain is empty. It also fails if a rule names a field or a category that doesn't exist, tests a field of the wrong kind, or is [too deep](#fixed-limits).

### The report
If no record is valid, the report is `:contradictory`, and lists the `clashes`. A clash has its `rules` and, for each, a record that passes the rest of them. No rule is in two clashes, so audit again after you mend them. Otherwise the report is `:consistent`, with these findings:

| Finding | Meaning |
|-|-|
| `example` | A valid record. |
| `verdicts` | One of the verdicts below for each rule, by name. |
| `mentioned_fields` | The fields that each rule mentions, by name. `describe` uses these to shorten its lines. |
| `dead_conditions` | Rules whose `when` no valid record meets. Such a rule isn't always removable, since it may be what keeps those records out. |
| `unreachable` | Categories that no valid record has. Those of a field that have the same cause are one finding and one line. |
| `unreachable_numbers` | Each stretch of a range that no valid record has, even a deliberate limit. Neighbors are one stretch. |
| `forced` | Fields that have the same value in every valid record. |
| `undecided` | The questions that the budget left unfinished. If there are none, the lists above are complete. |

| Verdict | Meaning |
|-|-|
| `:necessary(record)` | This rule rejects the record, and no other does. |
| `:removable(cause)` | Rules that stay reject all that this one does. `findings.kept(rules)` leaves out all of these. |
| `:stand_in(record)` | Others cover this rule today, but it's needed once the removable ones are gone. Then only it rejects the record. |
| `:undecided` | The budget ran out, so the rule stays. |

A finding's `cause` names rules that are enough to make it true. If a cause or a clash `is_minimal`, each of its rules is needed. If not, the budget ran out while it was being shortened. src/output/report.stet gives each finding's fields.

## Comparing two versions
`compare(old, new)` finds what a change does. Here, a driving age of 17 has been mistyped as 71, and ages now end at 110.

```stet
import local/ruleaudit { Field, Rule, Version, compare, describe_comparison }

fn version(max_age: Int, driving_age: Int) -> Version {
  Version {
    fields: [
      Field { name: "age", domain: :range(0, max_age) },
      Field { name: "licence", domain: :categories(["yes", "no"]) },
    ],
    rules: [
      Rule { name: "drivers", when: :one_of("licence", ["yes"]), then: :at_least("age", driving_age) },
    ],
  }
}

fn main() {
  comparison = compare(version(120, 17), version(110, 71))
  Console.print(describe_comparison(comparison))

  is_safe = comparison is :compared(differences) and differences.outcome is :same | :looser
  Console.print(if is_safe { "Every valid record stays valid." } else { "Review this change." })
}
```
```text
The new version is stricter.

Lost values
  age = 111 to 120, now unreachable given only the domains

Newly rejected
  the domain of age now rejects {age: 111, licence: yes}
  "drivers" now rejects {age: 17, licence: yes}

Old rules that the new version covers
  "drivers", because of "drivers"

Review this change.
```
A version *accepts* the records that are valid in it. The two may differ in their domains and in any ordering. `compare` fails with a `Refusal` if a version is `:malformed`, or if a field is `:only_in` one of them or is of `:different_kinds`.

If a version has no valid record, the comparison is `:contradictory(side, contradiction)`, with the clashes that an audit gives. Otherwise it's `:compared`, with these differences, whose fields are in src/output/comparison.stet:

| Difference | Meaning |
|-|-|
| `outcome` | `:same` if both accept the same records, `:stricter` if records are only newly rejected, `:looser` if they're only newly accepted, and `:mixed` if both. It's `:undecided` if an unfinished question could still change it. |
| `newly_rejected` | Each new domain or rule that rejects a record that the old version accepts, with that record. |
| `covered_new_rules` | The other new rules, apart from unchanged ones. Each `cause` names old rules that reject all that it does, inside the old domains. |
| `lost` | Categories and stretches of numbers that were in accepted records, and no longer are. They're grouped as in an audit, and each `cause` names new rules that, with the new domains, shut them out. |
| `newly_accepted`, `covered_old_rules`, `gained` | The same three, with the versions swapped. |
| `undecided` | The unfinished questions: whether one `side` `:rejects` a record or `:excludes` values that the other accepts. If there are none, the lists above are complete. |

## Mistakes that it can hide
- **`rule.accepts` doesn't check domains, and passes a record that lacks the field of its `when`.** A rule that drivers are at least 17 accepts `{age: 500, licence: yes}`, and also the misspelled `{age: 5, license: yes}`. So check records against the fields yourself, especially since a rule that only repeats a domain is called removable.
- **`findings.kept` goes by name.** If you edit a removable rule after the audit, `kept` still leaves it out. Give it the rules that were audited, and audit again after any edit.
- **A dead branch of an `:any_of` isn't reported,** since only a rule's whole `when` is examined. In "licence is yes, or age is above 650", the typo for 65 goes unseen.
- **A `:between` with its ends swapped is never met, and isn't refused.** A rule that age is not between 65 and 18 is just called removable, "given only the domains".
- **Two encodings of one accent are different names, though they look the same.** If a field lists `Zu\u{308}rich` and a rule names `Z\u{fc}rich`, the refusal says that "Zürich" isn't a category. Normalize your names first.

## The budget
Each domain is divided into pieces at the values that the rules mention, and a SAT solver searches those, so a wide range costs no more than a narrow one. To limit the search, give `audit` or `compare` a third argument, such as `Budget { total: 1_000_000, per_question: 10_000 }`. Both numbers count steps and not time, so a result is the same on every machine.

Easy questions get the budget first, wherever they're listed, and harder ones come back in later rounds. So a hard corner of a form may stay undecided, but doesn't hide the findings elsewhere. If the budget runs out before it's known whether there's a valid record, the whole result is `:undecided`. Never take an undecided question for a no.

## Sizes, times and limits
### Fixed limits
- The default budget is 5 billion steps in all, and 100 million for a question. Using it up takes a few minutes. About half of the total may go to making causes minimal, and after that they end with "fewer may be enough".
- A `when` or a `then` may be 100,000 levels deep. A comparison or a `:one_of` is one level, and each `:all_of`, `:any_of` or `:negated` adds one.
- If a rule mentions up to three fields, and some values for those alone would do, its line shows only those. The search for such values gives up after 10 million steps for a rule. If there are none, it makes up to nine more tries, within the same steps, for a record with few other fields.

### Typical sizes
Time grows with the square of the number of rules, and memory with rules times fields. These times are for one core and the default budget. Where the last column promises a time, it also promises that everything is decided.

| Rule set | Measured | Promised |
|-|-|-|
| 1,000 loosely knit rules on 200 fields | 2 s | |
| 5,000 rules on 1,000 fields | 90 s | |
| Comparing ten edits among those 1,000 | 0.3 s | 10 s |
| Comparing ten edits among those 5,000 | 7 s | |
| Comparing ten edits among 25,000 on 5,000 fields | Out of budget in 3 minutes | |
| A price list of 1,000 products, audited or compared | 2 to 3 s, 110 MB | 10 s, every cause minimal |
| A chain of 1,000 questions whose last is required | 2 to 3 s | 10 s, every cause minimal |
| Codes in any order: 50 rules that share out 42,000, one rule that allows every other one, or six rules that each name up to 10,000 scattered codes of 70,000 | Under 0.1 s | 10 s |
| Comparing one code moved between those 50 rules | 0.1 s | 10 s |
| 1,000 rules that share out 42,000 of 100,000 codes | 1.5 s, 60 MB | 10 s and 300 MB, with the text |
| Comparing those with no rules | 2 s, 210 MB | The same |

In the loosely knit sets, as in test/large.stet, each rule tests up to three of ten neighboring fields, and five unrelated records pass them all.

Shortening the rules' records takes no budget, and changes nothing else in the report. For the first set, it added a few percent to the time, and cut the text from 3.3 MB to 81 KB. A tenth is promised for that set and the one with fields from 0 to 4 in test/own_fields.stet, but not for others.

### Shapes that are slow or large
| Shape | Cost | Measured |
|-|-|-|
| Tightly knit rules, such as random ones of the form "when a and b, then c" | They can use up the budget, in an audit or a comparison. Their lines may stay long. | Comparing ten edits among 1,000 on 200 fields took 2 minutes, and left 273 questions undecided. With five times the total and ten times `per_question`, it took 9 minutes and left 82. |
| A hard corner, such as a ranking of ten things | Its own questions may stay undecided. | |
| Many long causes, where records that break one rule each are two or more fields apart | Time grows with the cube. | A chain whose rules each set two fields took 5 s for 200 rules. With 400, it used up the half for causes. |
| A table whose rules each test all of many fields | Time grows with the cube. | A price for each of the 1,024 answers to ten yes/no questions used up that half in 11 s. |
| Many lists of codes that cross. Only codes in just the same lists are one piece. | Time grows with the square of the pieces. | Twelve rules that each name 10,000 random codes of 70,000 took 1 s, and twenty took 30 s. |
| An `:any_of` of single codes. Write one `:one_of` instead. | Each code is a piece. | 21,000 took 16 s. |
| Codes as numbers of a range. Use categories instead. | Each code is a piece. | Allowing 2,000 separate numbers took 2 s, and 21,000 used up the budget in 75 s. |
| Rules whose records each drag hundreds of other fields along | Shortening can double the time. | |
| Many long causes | Memory grows with the square of the rules. | A price list of 2,000 products took 410 MB. |
| A few rules that tie thousands of fields together | Memory grows with the square of the fields. | One rule that makes 2,000 fields equal took 210 MB. |

If the budget runs out, what's reported is still true. You can raise the `Budget`, or try your real records with `rule.accepts`, which needs no search. In a comparison, the `outcome` and the records that change sides may be enough. They get the budget first, and in the tightly knit run above, only lost and gained values were left open.

## What's proved
These hold for any fields, rules and budget. src/output/report.stet, src/output/comparison.stet and proved.stet state them exactly.

**An audit** fails exactly when its input is malformed in one of the ways above. Otherwise:
- Removing all the removable rules leaves the set of valid records unchanged. Each is implied by the rules of its cause and the domains.
- Every rule has a verdict, and one that the earlier rules imply is removable or undecided.
- A necessary rule's record is inside the domains, and only that rule rejects it. A stand-in's is rejected by it and by no other rule that stays, and until rules are removed, it rejects no record alone.
- A short record has each field that its rule mentions, and filling it in from the valid record gives the whole one. Shortening changes no rule's kind of verdict or cause.
- Each dead condition, unreachable value and forced field is true, follows from its cause and the domains, and is about a rule or a value that you supplied.
- Nothing is missed. In a `:consistent` report, each of those is reported or listed in `undecided`, and so is each undecided rule.
- A cause names only rules that stay, and needs each of them if it `is_minimal`. For a group, that holds of each category by itself.
- No record passes all the rules of a clash, and no rule is in two. The record for one of its rules is rejected by that rule and no other in the clash, and a minimal clash has one for each. Any example for the `rest` passes every rule that's in no clash.
- The `example` is valid, so rules that contradict each other never get advice on what to remove.
- Reordering a field's categories doesn't change which are unreachable, or which rules are removable, if nothing is undecided in either order.
- If the audit takes fewer steps than `per_question` and than half of `total`, nothing is undecided, and every cause and clash is minimal.

**A comparison** fails exactly when a version is malformed, or their fields differ in name or kind. Otherwise:
- The outcome is true, so `:same` means that exactly the same records are valid. It's `:undecided` exactly when `newly_rejected` or `newly_accepted` is empty, and an unfinished question could still add to that list.
- Each record that changes sides is accepted by one version, and rejected by the named domain or rule of the other.
- Each covered rule, and each lost or gained value, follows from its cause, which needs all of its rules if it `is_minimal`. The other version accepts a record with each such value. No unchanged rule is listed as covered.
- Nothing is missed. In a `:compared` result, each domain, rule and value that belongs in a list is there or in `undecided`.
- Versions are only `:compared` if both have a valid record, and the old one's clashes are only given if the new one has one. Clashes are true, as in an audit.
- If a `:compared` result took fewer steps than `per_question` and than half of `total`, nothing in it is undecided, and every cause is minimal.

The search and the shortening of records aren't proved themselves. Instead, each record that they give and each argument that something is impossible is **checked on every call**, by code that is proved. So a bug in either would be a panic, and not a false finding.

## What's only tested
Audits and comparisons of random rule sets are checked against a slow model that tries record after record, under ample and tight budgets. Other tests use hard seating plans, odd names and large sets. They're the only evidence for these:
- An audit or a comparison ends without a panic, and 100,000 levels fit on the stack of a native build.
- It stops when the budget runs out, spends only about half on causes, and gives easy questions their turn first and numbers or values theirs last. It's proved that a question is only given up at a limit or put off to another round, but not how much is decided after that.
- The default budget is enough for small sets, and the promised times and sizes above are met. With an ample budget, a comparison isn't `:undecided` as a whole, and its clashes are minimal and the same as an audit's.
- Lists, records and the rules of a cause are in order. Nothing is listed twice, or both reported and undecided, and an unchanged rule is never undecided.
- Stretches never overlap or touch, and no field has two groups of categories with the same cause.
- The text has the right line for each verdict, finding and undecided question, and any name can be read back from it.
- A rule's line leaves out the fields that it can do without, as described above.
- A `Problem` or a `Refusal` names the right fault.
