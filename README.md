# ruleaudit
A Stet package that audits a set of validation rules. Give it your fields and your rules, and it reports the rules that clash, the rules that you can remove, the conditions that never apply, the categories and numbers that nobody can choose and the fields that are forced to one value. It names the rules behind each finding, and gives example records as evidence. It also [compares two versions](#comparing-two-versions) of a rule set, to show what a change does.

Add it to a program with `stet add PATH_TO_THIS_FOLDER local/ruleaudit`.

```stet
import local/ruleaudit { Field, Rule, audit, describe }

fn main() {
  fields = [
    Field { name: "age", domain: :range(0, 120) },
    Field { name: "plan", domain: :categories(["junior", "standard", "senior"]) },
  ]
  rules = [
    Rule { name: "working age", then: :between("age", 16, 64) },
    Rule { name: "seniors", when: :one_of("plan", ["senior"]), then: :at_least("age", 65) },
    Rule { name: "no children", then: :above("age", 12) },
  ]

  report = audit(fields, rules)
  Console.print(describe(report))

  match report {
    :consistent(findings) => {
      Console.print("Keep {findings.kept(rules).map(rule => rule.name).join(" and ")}.")
      if not findings.undecided.is_empty() { Console.print("A larger budget may find more.") }
    }
    :contradictory(_) => Console.print("Mend the clashes first.")
    :undecided => Console.print("Try a larger budget.")
  }
}
```
```text
A valid record: {age: 16, plan: junior}
Below, "..." stands for this record's other values.

Unreachable categories
  plan = senior, because of "working age" + "seniors"

Unreachable numbers
  age = 0 to 15, because of "working age"
  age = 65 to 120, because of "working age"

Conditions that no valid record meets
  "seniors", because of "working age" + "seniors"

Removable rules
  "no children", because of "working age"

Necessary rules
  "working age" alone rejects {age: 65, ...}
  "seniors" alone rejects {age: 16, plan: senior}

Keep working age and seniors.
```
Read the line of a necessary rule or a stand-in as an edit to the valid record: copy that record, and put in the values that the line shows. So `{age: 65, ...}` above is `{age: 65, plan: junior}`, which is what a program gets from the report. A line shows each field that its rule mentions, and another only if the valid record's value there would break a second rule. If a rule mentions up to three fields, and some values for those alone would do, its line shows only those. The search for such values gives up after 10 million steps for a rule. If there are none, it makes up to nine more tries, within the same steps, for a record with few other fields.

demo/main.stet is a longer example, with every kind of finding.

## Fields and rules
A field is a `:range(low, high)` of whole numbers, including both ends, or a list of `:categories`. Count money in cents and dates in days: the audit knows that nothing lies between 17 and 18. A record has a value for every field, so give an optional field a category such as "blank".

A rule rejects the records that meet its `when` and don't meet its `then`. Without a `when`, it applies to every record. `rule.accepts(record)` tries one.

| For | A condition is |
|-|-|
| A range | `:below(field, n)`, `:at_most`, `:equals`, `:at_least`, `:above`, or `:between(field, low, high)`, which includes both ends |
| Categories | `:one_of(field, names)` |
| Other conditions | `:all_of(conditions)`, `:any_of(conditions)` or `:negated(condition)` |

`audit` fails with a `Problem` if two fields, two rules or two of a field's categories share a name, a domain is empty, or a rule names a field or a category that doesn't exist or tests a field of the wrong kind. It also fails if a rule's `when` or `then` is more than 100,000 levels deep. A comparison or a `:one_of` is one level, and each `:all_of`, `:any_of` or `:negated` adds one.

## The report
Rules clash if no record passes them all. Then the report is `:contradictory`, and lists the `clashes`. A clash has its `rules` and, for each, a record that passes the rest of them. No rule is in two clashes, so audit again after you mend them. Otherwise the report is `:consistent`, with these findings:

| Finding | Meaning |
|-|-|
| `example` | A valid record. |
| `verdicts` | One for each rule, by name. See below. |
| `mentioned_fields` | The fields that each rule mentions, by its name. `describe` uses these to shorten its lines. |
| `dead_conditions` | Rules whose `when` no valid record meets. Such a rule isn't always removable, since it may be what keeps those records out. |
| `unreachable` | The `categories` of a `field` that no valid record has. Those with the same `cause` are one finding and one line, as in `size = xs, xl, because of "no extremes"`. They're in their field's order, and a finding stands where its first category does. |
| `unreachable_numbers` | Each `Stretch` of a range that no valid record has, from `low` to `high`, including both. They're by field and then ascending, and neighbors are one stretch. Deliberate limits are listed too. |
| `forced` | Fields that have the same value in every valid record. |
| `undecided` | The questions that the budget left unfinished. Unsettled numbers are `:can_be_in(field, low, high)`. If there are no questions, the lists above are complete. |

| Verdict | Meaning |
|-|-|
| `:necessary(record)` | This rule rejects the record, and no other does. |
| `:removable(cause)` | Rules that stay reject all that this one does. `findings.kept(rules)` leaves out all of these. |
| `:stand_in(record)` | Others cover this rule today, but it's needed once the removable ones are gone. Then only it rejects the record. |
| `:undecided` | The budget ran out, so the rule stays. |

A finding's `cause` names rules that are enough to make it true. If a cause or a clash `is_minimal`, each of its rules is needed. If not, the budget ran out while it was being shortened.

Rules that only shut out some combinations of values aren't reported, unless that leads to one of these findings.

## The budget
Each domain is divided at the values that the rules mention, and a SAT solver searches the pieces, so a wide range costs no more than a narrow one. Categories that are in just the same `:one_of` lists are one piece, wherever their field lists them. To limit the search, write `audit(fields, rules, Budget { total: 1_000_000, per_question: 10_000 })`. Both count steps and not time, so a report is the same on every machine. The defaults are 5 billion and 100 million, and using up that total takes a few minutes. If the budget runs out before it's known whether any record is valid, the whole report is `:undecided`.

Easy questions get the budget first, wherever they're listed. Each question has a short turn, and those that need more come back in later rounds, whose turns grow to `per_question`. So a hard corner of a form, such as a ranking of ten things, may stay undecided, but doesn't hide the findings elsewhere.

Time grows with the square of the number of rules, and memory with rules times fields. On one core, 1,000 rules on 200 fields took about 2 s, and 5,000 rules on 1,000 fields took 90 s. Shortening the records takes no budget. It added a few percent to the time for those 1,000 rules, and cut their text from 3.3 MB to 81 KB. Tightly knit rules can gain much less, since each one's record may need many other fields. Where each rule's record drags hundreds of other fields along, it can double the time.

Time still grows with the square if there are as many causes as rules, and each names most of them. A price list with a rule for each of 1,000 products took 2 to 3 s, and so did a chain of 1,000 questions whose last is required. A cause is quick to make minimal when changing one field leads from a record that only one of its rules rejects to such a record for another. These shapes are known to grow with the cube instead, until half of the budget is gone and the other causes end "fewer may be enough":
- Many long causes where that takes two or more fields at once. A chain in which each rule sets two fields took 5 s for 200 rules, and used up that half with 400.
- A table in which every rule tests all of many fields. A price for each of the 1,024 answers to ten yes/no questions used up that half in 11 s.

Two shapes are known to take more memory than rules times fields. Many long causes take the square of the rules: 110 MB for that price list, and 410 MB for 2,000 products. And if a few rules tie thousands of fields together, it takes the square of the fields: 210 MB for one rule that makes 2,000 equal.

Long lists of codes are quick, in any order. These each took under 0.1 s: 50 rules that share out 42,000 postcodes, one rule that allows every other one of them, and six rules that each name up to 10,000 scattered codes out of 70,000. Unused codes share their cause: with 1,000 rules that share out 42,000 of 100,000 postcodes, an audit took 1.5 s and 60 MB, and a comparison 2 s and 210 MB.

But each piece takes a question, so time grows with the square of the number of pieces. Twelve rules that each named 10,000 random codes out of 70,000 took 1 s, and twenty took 30 s. Write a list as one `:one_of`, since an `:any_of` of single codes makes each a piece, and 21,000 of those took 16 s. Keep codes as categories too: a rule that allowed 2,000 separate numbers of a range took 2 s, and with 21,000 it used up the default total in 75 s.

## Comparing two versions
`compare(old, new)` finds what a change does. Here, a driving age of 17 has been mistyped as 71, and ages now end at 110.

```stet
import local/ruleaudit { Field, Rule, Version, compare, describe_comparison }

fn version(max_age: Int, driving_age: Int) -> Version {
  Version {
    fields: [
      Field { name: "age", domain: :range(0, max_age) },
      Field { name: "licence", domain: :categories(["yes", "no"]) },
    ],
    rules: [
      Rule { name: "drivers", when: :one_of("licence", ["yes"]), then: :at_least("age", driving_age) },
    ],
  }
}

fn main() {
  comparison = compare(version(120, 17), version(110, 71))
  Console.print(describe_comparison(comparison))

  is_safe = comparison is :compared(differences) and differences.outcome is :same | :looser
  Console.print(if is_safe { "Every valid record stays valid." } else { "Review this change." })
}
```
```text
The new version is stricter.

Lost values
  age = 111 to 120, now unreachable given only the domains

Newly rejected
  the domain of age now rejects {age: 111, licence: yes}
  "drivers" now rejects {age: 17, licence: yes}

Old rules that the new version covers
  "drivers", because of "drivers"

Review this change.
```
A version *accepts* a record that's inside its domains and passes its rules. The two may differ in their domains and in any ordering. `compare` fails with a `Refusal` if one is `:malformed(side, problem)`, where the side is `:old` or `:new`, and the old one if both are. It also fails if a field is `:only_in` one of them, or is of `:different_kinds`.

If a version has no valid record, the comparison is just `:contradictory(side, contradiction)`, with the clashes that an audit gives. The new one is checked first. Otherwise it's `:compared`, with these differences:

| Difference | Meaning |
|-|-|
| `outcome` | `:same` if both accept the same records, `:stricter` if records are only newly rejected, `:looser` if they're only newly accepted, and `:mixed` if both. It's `:undecided` if an unfinished question about a domain or a rule could still change it. |
| `newly_rejected` | A `Rejection` for each new domain, and then each new rule, that rejects a `record` that the old version accepts. Its `check` is `:domain(field)` or `:rule(name)`. A rule is judged by its conditions alone, even outside its version's domains. |
| `covered_new_rules` | Each other new `rule`, with a `cause`: old rules that, inside the old domains, reject all that it does. Rules whose name and conditions are identical in both versions are left out. |
| `lost` | An `Exclusion` for each group of `:categories(names)` and each stretch of `:numbers(low, high)` of a `field`, where all of those `values` were in accepted records and none now is. Its `cause` names new rules that, with the new domains, shut them out. Neighbors are one stretch, and categories with the same cause are one group, as in an audit. |
| `newly_accepted`, `covered_old_rules`, `gained` | The same three, with the versions swapped. |
| `undecided` | The unfinished questions: whether a version `:rejects(side, check)` a record, or `:excludes(side, field, values)`, that the other accepts. So the side is `:new` for what may be newly rejected or lost. Each category is a question by itself. If there are none, the lists above are complete. |

Domains and rules are in their own version's order. Values, and a record's fields, are in the order of the version that accepts them. A cause may name any of its version's rules.

A third argument is one `Budget` for the whole comparison. It goes first to whether each version has a valid record, and if that's left open, the comparison is `:undecided`. The rest goes in rounds, as in an audit. In each, domains and rules come first, and values last.

Ten edited rules among 1,000 on 200 fields took 0.3 s, where each rule ties a few fields that are near each other on a form, and one postcode moved between 50 states that share out 42,000 took 0.1 s. Time grows with the square of the size here too: ten edits among 5,000 rules on 1,000 fields took 7 s, and among 25,000 on 5,000 they used up the default total in three minutes.

Tightly knit rules can use up the default budget even with 1,000 on 200 fields, in a comparison or an audit. Ten edits among random yes/no rules of the form "when a and b, then c", drawn so that one known record passes, took about two minutes and left 273 questions undecided. What's reported is still true, so you can:
- Use the `outcome` and the records that change sides, if they're enough. They come first in each round, and in that run only lost and gained values were left open. Never take an undecided question for a no.
- Raise the `Budget`. Five times the total and ten times `per_question` took nine minutes, and left 82 undecided.
- Try your real records on both versions with `rule.accepts`, which needs no search.

## What's proved
A record is *valid* if it's inside the domains and passes every rule.

`audit` fails exactly when its input is malformed in one of the ways listed above. These hold of every report, for any fields, rules and budget (src/output/report.stet and proved.stet state them):
- Removing all the removable rules leaves the set of valid records unchanged. Each is implied by the rules of its cause and the domains. A rule that only repeats a domain is removable, so go on checking the domains yourself: `rule.accepts` doesn't.
- Every rule has a verdict. A necessary rule's record is inside the domains, and is rejected by that rule alone. A rule that the earlier ones imply is removable or undecided.
- A stand-in's record is rejected by it and by no other rule that stays. Before any rule is removed, no record is rejected by a stand-in alone.
- A short record has each field that its rule mentions, and filling it in from the valid record gives the rule's whole record. Shortening changes no rule's kind of verdict or cause. It isn't proved that any field is left out, or that a line is as short as it could be.
- Each dead condition, unreachable category, stretch and forced field is true, follows from the rules of its cause and the domains, and is about a rule or a value that you supplied.
- Nothing is missed. In a `:consistent` report, each dead condition, unreachable category, unreachable number and forced field is either reported or listed in `undecided`, and each rule whose verdict is `:undecided` is listed there too.
- A cause names only rules that stay. If it `is_minimal`, it's no longer enough without any one of them. For a group, that holds of each category by itself.
- No record passes all the rules of a clash, and no rule is in two clashes. The record that's shown for one of its rules is rejected by that rule and by no other in the clash, and a minimal clash has one for each rule. The example for the `rest`, if there is one, passes every rule that's in no clash.
- The `example` is valid, so rules that contradict each other never get advice on what to remove.
- Reordering a field's categories doesn't change which are unreachable, or which rules are removable, as long as nothing is undecided in either order.
- If the whole audit takes fewer steps than `per_question` and than half of `total`, nothing is undecided, and every cause and clash is minimal.

`compare` fails exactly when a version is malformed, or their fields differ in name or kind. These hold of every comparison, for any budget (src/output/comparison.stet and proved.stet state them):
- The outcome is true, so `:same` means that exactly the same records are valid. It's `:undecided` exactly when `newly_rejected` or `newly_accepted` is empty, and an unfinished question could still add to that list.
- Each record that's shown as changing sides is accepted by one version, and rejected by the named domain or rule of the other.
- Each covered rule, and each lost or gained value, follows from its cause, which needs all of its rules if it `is_minimal`. Every such value is in some record that the other version accepts. No unchanged rule is listed as covered.
- Nothing is missed. In a `:compared` result, each domain, rule and value that belongs in a list is there or in `undecided`.
- Versions are only `:compared` if both have a valid record, and the old one's clashes are only given if the new one has a valid record. Clashes are true, as in an audit.
- If a `:compared` result took fewer steps than `per_question` and than half of `total`, nothing in it is undecided, and every cause is minimal. It's only tested that such a budget keeps the whole comparison from being `:undecided`, and makes its clashes minimal.

The proofs stop in three places, which are the same for a comparison as for an audit:
- The search itself isn't proved, and nor is the shortening of records. Instead, each record that's found or shortened and each argument that something is impossible is **checked on every call**, by code that is proved. So a bug in either would be a panic, and not a false finding. It isn't proved that an audit ends or never panics. That 100,000 levels fit on the stack is only tested, in a native build.
- They don't say how many steps an audit takes, or that it stops when the budget runs out. Nor do they say how much is decided once one limit has been reached, though a question that's asked is only given up at a limit, or put off while another round is due.
- They're about the results that a program gets, and which values go in a short record. The text that `describe` and `describe_comparison` print is only tested.

## What's only tested
Reports on random rule sets are compared with a model, under ample and tight budgets. The sets are small ones, where the model tries every record, and ones with ranges as wide as an Int, where it tries the values around each number that's mentioned. That's the evidence that:
- The default budget is enough for such sets.
- Nothing is listed twice, or both reported and undecided, and rules are named in the order that you gave them.
- Categories and stretches are listed in order, and reported stretches never overlap or touch.
- `describe` has a line for each verdict, finding and undecided question. It gives each unreachable category once, with its own cause, and no field has two groups with the same cause.
- A rule's line has its fields in order, and none that it doesn't mention and that could have the valid record's value. If its rule has up to three fields, it has no others where some values for those would do.

Random seating plans, which are hard enough that the search restarts and forgets what it has learned, are checked against a model that lists every valid seating. Other tests cover which fault a `Problem` names, the wording of `describe`, that any name can be read back from both, that numbers get the budget last, and large rule sets. test/large.stet and test/own_fields.stet each check that short records cut the text for one set of 1,000 rules to a tenth. test/long_lists.stet gives each of the three quick sets above 10 s, and test/unused_codes.stet gives the unused postcodes 10 s and 300 MB. test/long_causes.stet gives the price list and the chain 10 s, and random ones are held to a count of steps that grows with the square. That easy questions get the budget first is tested by putting random sets beside a hard corner, and in test/hard_corner.stet. Keeping to the budget is tested by the count of steps, including the half for shortening causes, and by the clock in test/budget.stet.

Comparisons of random pairs of versions are checked against the same model. That's the evidence that their lists and records are in order, that stretches never overlap or touch, that categories are grouped and written as in an audit, that nothing is listed twice or both reported and undecided, that an unchanged rule is never undecided, and that the clashes are the same as an audit's. Other tests cover which fault a `Refusal` names, the wording of `describe_comparison`, and that values get the budget last. test/large.stet gives the ten edits among 1,000 rules 10 s, and test/long_lists.stet does the same for the moved postcode.
