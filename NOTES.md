# Notes

## Open questions about the spec
None.

## Rules that must always hold
1. If I remove all the rules that are suggested for removal, exactly the same records are valid.
2. A record that I'm shown is what it's said to be. A valid one is valid. A necessary rule comes with one, inside my domains, that it rejects and no other rule does. One that changes sides in a comparison really does, for the reason given.
3. When I'm told that rules clash, a value is unreachable, lost or gained, a condition never applies, a field is forced or a rule is covered, that's so, and the rules that are named are enough to make it so. A lost or gained value really is possible in the other version.
4. A cause or a clash that's called minimal needs each of its rules.
5. An audit or a comparison misses nothing, so running out of budget never looks like an answer. Whatever belongs in one of its lists is either there or undecided, and never both. Nothing is undecided unless the budget ran out.
6. If my rules contradict each other, I'm told that or that it's undecided, and I'm not advised to remove rules on the grounds that nothing is valid anyway.
7. A comparison's outcome is true under any budget. "Same" means that exactly the same records are valid.
8. My rule set is only refused if it's malformed. A rule whose `when` or `then` is more than 100,000 levels deep is malformed, and is refused by name.
9. If nothing is undecided, reordering a field's categories doesn't change which are unreachable, or which rules are removable.
10. The text can be read back. A rule's line, filled in from the valid record, is exactly the record that a program gets for that necessary rule or stand-in. Every unreachable, lost or gained category is there once, with its own cause.
11. Under any budget, shortening a rule's record changes nothing else in the report.

## Other rules
- Rules clash only if no record is valid. Rules that just shut out some values don't, and those values are reported as unreachable.
- Only a rule's whole `when` is examined, so a dead branch of an `:any_of` isn't reported.
- A rule that's only needed once its rivals are removed is a stand-in, and isn't called necessary.
- Numbers are whole, and a record has a value for every field.
- A rule that names a category that its field doesn't have is refused, since it may be a typo.
- Every stretch of a range that no valid record has is reported, even a deliberate limit or the numbers beside a forced value. Stretches are listed by field, in the order given, and then ascending.
- Unreachable, lost or gained stretches never overlap or touch, even across a domain's end. Neighbors are one stretch, even if different rules shut them out, and its cause is enough for all of it.
- Undecided numbers that are neighbors are one question, which may touch a reported stretch.
- Causes are the same if they name the same rules, and both or neither are minimal. Only categories are grouped by cause, and only within a field.
- Each undecided category has its own line, in its field's order.
- With 1,000 rules that share out 42,000 of 100,000 codes, an audit or a comparison fits in 300 MB and 10 seconds, text included.
- With tens of thousands of codes, in any order, the default budget decides everything within 10 seconds for sets like these: 50 rules that each have their own codes, one rule that allows every other code, or six rules that each name thousands of scattered ones.
- For a price list of 1,000 products, audited or compared, or a chain of 1,000 questions, the default budget decides everything within 10 seconds, and every cause is minimal.
- A rule that the earlier ones imply is removable, unless the budget leaves it undecided. So of rules that imply each other, the earlier one stays. But if the later one is undecided, that one stays, and the earlier one may be suggested for removal in its place.
- The suggestion is one set of rules that can be removed together, and may not be the largest.
- An audit's cause names only rules that stay, so it's still true after the removals.
- A field whose domain has one value is reported as forced, with a cause that names no rules.
- Names are compared exactly, including their case and spaces.
- `describe` quotes each rule's name, and each field or category that isn't one word of ASCII letters, digits, `_`, `-` and `.`. A `Problem`'s text quotes every name. Inside quotes, `"` and `\` get a backslash, and a character that can't be seen is written as in `\u{a}`.
- `rule.accepts` doesn't check a record against the domains. A comparison is false if its field is missing or has the other kind of value, so a rule with such a `when` accepts the record. Nor does it refuse a malformed rule, so one that's millions of levels deep can run it out of stack.
- `findings.kept` goes by name, so it has to be given the rules that were audited.
- A rule may compare a field with a number outside its range. An `:all_of` with no parts is always met, and an empty `:any_of`, `:one_of` or `:between` never is.
- An `:all_of` or `:any_of` with no parts is one level deep.
- A number in an example record is the one nearest to 0 in its piece of the domain.
- An audit's budget goes first to whether any record is valid, and then in rounds. Each round goes to the verdicts, and then to conditions, categories, forced fields and, last, numbers. At most about half of the total goes to shortening causes and clashes.
- In the first round, a question or the shortening of a cause gets four passes over the rules. Those that need more may share an eighth of the total, in order, and are otherwise put off. Each later round gives them about eight times as much, and `per_question` limits each try.
- What's been answered takes no budget in a later round. But if that round removes a rule, an answer that rested on it has to be found again, and may end up undecided.
- Clashes aren't sought in rounds, since each depends on which rules the ones before it took.
- A question may overrun its budget by one pass over the rules. Reading the rules, checking the answers, shortening records and putting the report together aren't counted.

### Short records
- The line of a necessary rule or a stand-in shows each field that the rule mentions, once, in the fields' order. It shows another field only if it matters: with the valid record's value there, a second rule would reject the record. For a stand-in, only rules that stay count.
- A line that shows other fields may not be the shortest there is. Other values for the rule's own fields might need fewer, and now and then several fields that each matter could be left out together.
- A record that leaves a field out ends with `, ...`. The text's second line explains that, and is only there if some record does. The valid record, clashes and comparisons are printed whole.
- If a program builds its own `Findings`, a rule that isn't in `mentioned_fields` is described with its whole record.
- The text is at most a tenth of what it would be with whole records for two sets of 1,000 rules on 200 fields: the one in test/large.stet, and the one with fields from 0 to 4 in test/own_fields.stet. That isn't promised of other sets.

### Comparing two versions
- A malformed version is refused before a field that doesn't match. If several fields don't match, the refusal names the first of the old version's, or else of the new one's.
- If it's left open whether the new version has a valid record, the comparison is undecided even if the old rules clash.
- A rule is only unchanged if it's written the same way, and then it's never undecided. One that's renamed, or whose `:one_of` list is reordered, is listed as covered.
- After the two valid records, each round's budget goes to the new domains and rules, the old ones, the covered rules' causes, lost values and, last, gained values. Undecided questions are listed in that order. Even an unchanged domain takes a question.
- If a value is listed as lost or gained, so is a record that changes sides that way.
- If it's known that no record is newly rejected, no value is undecided as lost. Nor is one outside the old domains. The same goes for gained values.
- The default budget decides each of these within 10 seconds: one postcode moved between states among 42,000, and ten edited rules among 1,000 on 200 fields that are loosely knit, as in test/large.stet. There each rule tests up to three of ten neighboring fields, and five unrelated records pass them all. Nothing is promised of the time for tightly knit rules.
- `describe_comparison` quotes names as `describe` does. After the outcome come lost and gained values, newly rejected and accepted records, covered new and old rules, and what's undecided. Empty sections are left out.
