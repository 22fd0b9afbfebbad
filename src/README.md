# A map of the code
ruleaudit.stet, at the top of the project, has the public names. To follow a call from there, start at audit/audit_steps.stet or compare/comparison_steps.stet.

Both jobs work in the same way. They encode the rules, and then ask an `Examiner` many questions of one form: is there a record that these rules accept, and that meets this goal? The answer is such a record, or some rules that make it impossible, which are then pared down to a cause or a clash.

| Folder | What it's for | Its files |
|-|-|-|
| input/ | What a caller gives | `rules` has fields, rules and records, and `versions` has the two sides of a comparison. `problem` says why a rule set is refused. |
| output/ | What a caller gets | `report` and `comparison` have the results, and state what they promise. `wording` and `quoting` write them as text. |
| audit/ | An audit | `audit_steps` runs it. `redundancy` gives the verdicts, `dead_ends` finds dead conditions, unreachable categories and forced fields, and `stretches` finds unreachable numbers. `shortening` then shortens the verdicts' records, by `mixing` and `nearby`. |
| compare/ | A comparison | `comparison_steps` runs it. `joint` makes one rule set of both versions. `trials` finds the records that change sides, and `exclusions` finds lost and gained values, after a quick `sweep`. |
| findings/ | What both jobs find | `clashes` finds the rules that contradict each other. `groups` gathers categories, and `runs` gathers numbers. |
| questions/ | Asking, within a budget | `examiner` is the way in, and `answers` is what it gives. `searcher` puts a question to the solver, and charges the `budget`. `rounds` shares out turns, and `answer_cache` and `record_cache` remember earlier rounds. `paring` shortens causes and clashes, with the help of `walk` and its `near_miss_tracker`. |
| encoding/ | Rules in the solver's terms | `encoding` is a whole rule set, divided into pieces. `space` and `mentions` lay each field's values along a line, and `conditions` turns a condition into part of a `circuit`. `probe` and `gates` work out a circuit at one moving point, without the solver. |
| solver/ | A SAT solver, which knows nothing of rules | `solver` is the way in, and `logic` has its terms. `search` and `agenda` look for an answer, and `knowledge` checks their reasons. |
| common/ | Small helpers | `names` numbers distinct names, and `order` is about ascending lists. |

A folder's proofs/ has the longer lemmas of its modules. proved.stet, at the top of the project, states the spec's promises of the public calls.

## The tests
- A module's own tests are beside it, and ruleaudit.tests has examples of the public calls.
- tests/ has the rest, by subject. tests/model.tests is the slow model that results are checked against, and shares no code with the package.
- test/ has the scripts that check time and memory on large rule sets. `stet test --scripts` runs them.
- tests/support/ has the helpers for all of those. The scripts can only import its .stet files.
