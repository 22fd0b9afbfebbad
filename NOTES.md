# Notes

## Open questions about the spec
None.

## Rules that must always hold
1. If I remove all the rules that are suggested for removal, exactly the same records are valid.
2. A record that I'm shown is what it's said to be. A valid one is valid. A necessary rule comes with one, inside my domains, that it rejects and no other rule does. One that changes sides in a comparison really does, for the reason given.
3. When I'm told that rules clash, a value is unreachable, lost or gained, a condition never applies, a field is forced or a rule is covered, that's so, and the rules that are named are enough to make it so. A lost or gained value really is possible in the other version.
4. A cause or a clash that's called minimal needs each of its rules.
5. An audit or a comparison misses nothing, so running out of budget never looks like an answer. Whatever belongs in one of its lists is either there or undecided, and never both. Nothing is undecided unless the budget ran out.
6. If my rules contradict each other, I'm told that or that it's undecided, and I'm not advised to remove rules on the grounds that nothing is valid anyway.
7. A comparison's outcome is true under any budget. "Same" means that exactly the same records are valid.
8. My rule set is only refused if it's malformed. A rule whose `when` or `then` is more than 100,000 levels deep is malformed, and is refused by name.
9. If nothing is undecided, reordering a field's categories doesn't change which are unreachable, or which rules are removable.
10. The text can be read back. A rule's line, filled in from the valid record, is exactly the record that a program gets for that necessary rule or stand-in. Every unreachable, lost or gained category is there once, with its own cause.

## Other rules
### Input
- Names are compared exactly, including their case and spaces.
- A rule may compare a field with a number outside its range.
- An `:all_of` with no parts is always met, and an empty `:any_of` or `:one_of` never is. Each is one level deep.
- In `rule.accepts`, a comparison is false if its field is missing or has the other kind of value. It doesn't refuse a malformed rule, so one that's millions of levels deep can run it out of stack.

### Findings
- Of rules that imply each other, the earlier one stays. But if the later one is undecided, that one stays, and the earlier one may be suggested for removal in its place.
- The suggestion is one set of rules that can be removed together, and may not be the largest.
- Rules that only shut out some combinations of values aren't reported, unless that leads to a finding.
- A field whose domain has one value is forced, with a cause that names no rules.
- Rules are named in the order given. Values are listed by field, and then numbers ascending and categories in their field's order. A group stands where its first category does.
- Neighboring numbers are one stretch even if different rules shut them out, or a domain ends between them, and its cause is enough for all of it. The numbers beside a forced value are stretches too.
- Categories only share a cause if it names the same rules, and both or neither are minimal.
- Each undecided category is a question by itself. Undecided numbers that are neighbors are one question, which may touch a reported stretch.
- A number in an example record is the one nearest to 0 in its piece of the domain.

### Comparisons
- A malformed version is refused before a field that doesn't match, and the old one if both are malformed. If several fields don't match, the refusal names the first of the old version's, or else of the new one's.
- The new version is checked for a valid record first. If that's left open, the comparison is undecided even if the old rules clash.
- A rule is judged by its conditions alone, even outside its version's domains.
- A rule is only unchanged if its name and conditions are written the same way, and then it's never undecided. One that's renamed, or whose `:one_of` list is reordered, is listed as covered.
- Domains and then rules are listed in their own version's order. Values, and a record's fields, are in the order of the version that accepts them. A cause may name any of its version's rules.
- If a value is listed as lost or gained, so is a record that changes sides that way.
- If it's known that no record is newly rejected, no value is undecided as lost. Nor is one outside the old domains. The same goes for gained values.

### The budget
- An audit's budget goes first to whether any record is valid. If none is, it goes to one clash after another. Otherwise each round goes to the verdicts, and then to conditions, categories, forced fields and, last, numbers.
- A comparison has one budget for both versions. After their valid records, each round goes to the new domains and rules, the old ones, the covered rules' causes, lost values and, last, gained values. Undecided questions are listed in that order. Even an unchanged domain takes a question.
- In the first round, a question or the shortening of a cause gets four passes over the rules. Those that need more may share an eighth of the total, in order, and are otherwise put off. Each later round gives them about eight times as much, and `per_question` limits each try.
- What's been answered takes no budget in a later round. But if that round removes a rule, an answer that rested on it has to be found again, and may end up undecided.
- A question may overrun its budget by one pass over the rules. Reading the rules, checking the answers and putting the report together aren't counted.

### The text
- Each rule's name is quoted, and so is each field or category that isn't one word of ASCII letters, digits, `_`, `-` and `.`. A `Problem`'s text quotes every name. Inside quotes, `"` and `\` get a backslash, and a character that can't be seen is written as in `\u{a}`.
- Only the records of necessary rules and stand-ins are shortened. A line shows each field once, in the fields' order. For a stand-in, only rules that stay count toward whether a field matters.
- A line that shows other fields may not be the shortest there is. Other values for the rule's own fields might need fewer, and now and then several fields that each matter could be left out together.
- A record that leaves a field out ends with `, ...`. The text's second line explains that, and is only there if some record does.
- If a program builds its own `Findings`, a rule that isn't in `mentioned_fields` is described with its whole record.
- After a comparison's outcome come lost and gained values, newly rejected and accepted records, covered new and old rules, and what's undecided. Empty sections are left out.
