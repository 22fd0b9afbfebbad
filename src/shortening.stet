// The search leaves arbitrary values in the fields that have nothing to do with its question. This
// gives those the valid record's values, so that a rule's record is a short edit to that one. It
// asks the solver nothing, so it takes no budget, and can't change another answer.

import ./encoding { Encoding }
import ./examiner { checked }
import ./logic { Literal }
import ./probe { Probe }
import ./report { Verdict }
import ./rules { Record, fields_mentioned_by }

pub fn shorten_records(encoding: Encoding, example: Record, edit verdicts: Map<Text, Verdict>) {
  valid = encoding.space.ranks_in(example)
  all = encoding.all_rules()
  kept = all.filter(at => verdicts[encoding.rules[at].name] is not :removable(_))

  var draft = Draft.new(encoding, valid)
  for at, rule in encoding.rules {
    verdicts[rule.name] = match verdicts[rule.name] {
      :necessary(record) => :necessary(shortened(encoding, edit draft, record, at, all))
      :stand_in(record) => :stand_in(shortened(encoding, edit draft, record, at, kept))
      :removable(_) | :undecided => continue
    }
  }
}

// Of the `counted` rules, only `rule` rejects the record, and the same goes for the result.
fn shortened(
  encoding: Encoding,
  edit draft: Draft,
  record: Record,
  rule: Size,
  counted: [Size],
) -> Record {
  others = counted.filter(other => other != rule)
  found = encoding.space.ranks_in(record)
  ranks = draft.mix_with(found, rule, others)
  if ranks == found { return record }
  checked(encoding, encoding.space.record_at(ranks), others, encoding.rule_goals[rule].rejects)
}

// A record that's being edited, which is the valid one between calls of `mix_with`. Fields and
// rules are given by position, and values by rank. It isn't trusted, so each result is checked.
type Draft {
  probe: Probe,
  rules_of: List<List<Size>>,  // By their variable in `accepts`.

  // These are by rule.
  accepts: List<Literal>,
  fields_of: List<List<Size>>,
  must_accept: List<Bool> = [],
}

fn Draft.new(encoding: Encoding, valid: [Int]) -> Draft {
  accepts = encoding.rule_goals.map(goals => goals.accepts)
  fields_of = encoding.rules.map(
    rule => fields_mentioned_by(rule)
      .map(field => encoding.space.find(field) else panic("a rule's fields exist"))
  )

  var rules_of = List.filled(encoding.variable_count(), List<Size>())
  for rule, literal in accepts { rules_of[literal.variable].push(rule) }
  Draft { probe: Probe.new(encoding.circuit, valid), rules_of, accepts, fields_of }
}

// Returns a mix of the valid record and the one that was found, which the `others` accept. It has
// the found values for the rule's own fields, and for no other field that can do without.
fn Draft.mix_with(edit self, found: [Int], rule: Size, others: [Size]) -> List<Int> {
  valid = copy @probe.ranks
  own = copy @fields_of[rule]
  var is_free = List.filled_by(found.size, field => found[field] != valid[field])
  for field in own { is_free[field] = false }
  if not is_free.has(true) { return found }

  @must_accept = List.filled(@accepts.size, false)
  for other in others { @must_accept[other] = true }

  // This is always accepted, since at worst a rule gets the found values in all of its fields.
  var extra = @set_with_followers(own, found, edit is_free).followers
  while @put_back(edit extra, valid, found) {}

  mix = copy @probe.ranks
  _ = @set(own + extra, valid)
  mix
}

// Tries the valid record's value in each extra field, and returns whether any could have it. Fields
// that are tied to each other can only go back together, so one may take others along. But each is
// only in one such attempt, or a rule that needs thousands of them would take quadratic time.
fn Draft.put_back(edit self, edit extra: List<Size>, valid: [Int], found: [Int]) -> Bool {
  var is_free = List.filled(found.size, false)
  for field in extra { is_free[field] = true }

  for field in extra {
    if replace(edit is_free[field], false) {
      attempt = @set_with_followers([field], valid, edit is_free)
      if not attempt.is_accepted { _ = @set(attempt.followers + [field], found) }
    } else {
      changed = @set([field], valid)
      if changed.any(variable => @rejecting_rule(variable) is not none) { _ = @set([field], found) }
    }
  }

  count_before = extra.size
  extra.retain(field => @probe.ranks[field] != valid[field])
  extra.size < count_before
}

type Attempt { followers: List<Size>, is_accepted: Bool }

// Gives some fields the source's values. Whenever a rule then rejects the draft, those of its
// fields that are free follow suit, and are no longer free. It stops if that doesn't help.
fn Draft.set_with_followers(
  edit self,
  fields: [Size],
  source: [Int],
  edit is_free: [Bool],
) -> Attempt {
  var followers = List<Size>(), changed = @set(fields, source)
  while changed.pop() is some(variable) {
    rule = @rejecting_rule(variable) else continue
    next = @fields_of[rule].filter(field => is_free[field])
    for field in next { is_free[field] = false }
    changed.append(@set(next, source))
    followers.append(next)
    if not @probe.makes_true(@accepts[rule]) { return Attempt { followers, is_accepted: false } }
  }

  Attempt { followers, is_accepted: true }
}

fn Draft.rejecting_rule(self, variable: u32) -> Size? {
  @rules_of[variable].first_where(
    rule => @must_accept[rule] and not @probe.makes_true(@accepts[rule])
  )
}

// Gives some fields the source's values, and returns the variables that changed.
fn Draft.set(edit self, fields: [Size], source: [Int]) -> List<u32> {
  var changed = List<u32>()
  for field in fields { @probe.move(field, source[field], edit changed) }
  changed
}
