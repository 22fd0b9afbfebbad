// The search leaves arbitrary values in the fields that have nothing to do with its question. This
// gives those the valid record's values, so that a rule's record is a short edit to that one. It
// has a solver of its own, so it takes no budget, and can't change another answer.

import ./answers { checked_example }
import ./encoding { Encoding }
import ./logic { Literal }
import ./probe { Probe }
import ./report { Verdict, alone_rejects, have_verdicts, is_removable }
import ./rules { Record, Rule, fits, passes }
import ./solver { Solver }

// For a rule with up to this many fields, other values are sought for those, that need fewer of the
// rest changed. That takes no budget, so it has limits of its own, which README.md gives.
const max_own_fields = 3
const max_steps_per_rule = 10_000_000
const max_tries_per_rule = 10

pub fn shorten_records(encoding: Encoding, example: Record, edit verdicts: Map<Text, Verdict>) {
  proved require have_verdicts(encoding.fields, encoding.rules, verdicts)
  claim have_verdicts(encoding.fields, encoding.rules, verdicts)
  claim differ_only_in_records(verdicts, old verdicts)

  all = encoding.all_rules()
  kept = all.filter(at => verdicts[encoding.rules[at].name] is not :removable(_))

  var draft = Draft.new(encoding, example)
  for at, rule in encoding.rules {
    invariant differ_only_in_records(verdicts, old verdicts)
    invariant every each in encoding.rules {
      verdicts.get(each.name) is some(verdict)
        and has_evidence(encoding, old verdicts, each, verdict)
    }

    verdicts[rule.name] = match verdicts[rule.name] {
      :necessary(record) => :necessary(shortened(encoding, edit draft, record, at, all))
      :stand_in(record) => :stand_in(shortened(encoding, edit draft, record, at, kept))
      :removable(_) | :undecided => continue
    }
  }

  proof any_evidence_will_do(encoding, old verdicts, verdicts)
}

fn shortened(
  encoding: Encoding,
  edit draft: Draft,
  record: Record,
  rule: Size,
  counted: [Size],
) -> Record {
  proved require is_only_one_to_reject(encoding, rule, counted, record)
  claim is_only_one_to_reject(encoding, rule, counted, result)

  others = counted.filter(other => other != rule)
  found = encoding.space.ranks_in(record)
  var ranks = draft.mix_with(found, rule, others)
  extra_count = draft.extra_count(ranks, rule)
  if draft.search_nearby(encoding, rule, others, extra_count) is some(nearby) {
    mix = draft.mix_with(nearby, rule, others)
    if draft.extra_count(mix, rule) < extra_count { ranks = mix }
  }

  if ranks == found { return record }
  checked_example(
    encoding,
    encoding.space.record_at(ranks),
    others,
    encoding.rule_goals[rule].rejects,
  )
}

// A record that's being edited, which is the valid one between calls of `mix_with`. Fields and
// rules are given by position, and values by rank. It isn't trusted, so each result is checked.
type Draft {
  probe: Probe,
  changed: List<u32> = [],     // The variables whose rules haven't been looked at since.
  rules_of: List<List<Size>>,  // By their variable in `accepts`.
  solver: Solver,
  is_unchanged: List<Literal>,  // By field. It's in the same piece as in the valid record.

  // These are by rule.
  accepts: List<Literal>,
  fields_of: List<List<Size>>,
  must_accept: List<Bool> = [],
}

fn Draft.new(encoding: Encoding, valid: Record) -> Draft {
  accepts = encoding.rule_goals.map(goals => goals.accepts)
  fields_of = encoding.all_rules().map(rule => encoding.axes_of(rule))

  var rules_of = List.filled(encoding.variable_count(), List<Size>())
  for rule, literal in accepts { rules_of[literal.variable].push(rule) }
  Draft {
    probe: Probe.new(encoding.circuit, encoding.space.ranks_in(valid)),
    rules_of,
    solver: Solver.new(encoding.variable_count(), encoding.clauses()),
    is_unchanged: encoding.pieces
      .filter(piece => piece.field.accepts(valid))
      .map(piece => piece.within),
    accepts,
    fields_of,
  }
}

// The number of fields that a record's line would show, apart from the rule's own.
fn Draft.extra_count(self, ranks: [Int], rule: Size) -> Int {
  changed = List.filled_by(ranks.size, field => ranks[field] != @probe.ranks[field])
  changed.count(is_changed => is_changed) - @fields_of[rule].count(field => changed[field])
}

// A mix keeps the found values of the rule's own fields, and those may be what drags the rest
// along. So this looks for a record with all the rest unchanged, and then lets go of the fields
// that were in the way. Each try that fails shows that one more has to change, so it stops at
// `extra_count`.
fn Draft.search_nearby(
  edit self,
  encoding: Encoding,
  rule: Size,
  others: [Size],
  extra_count: Int,
) -> List<Int>? {
  own = @fields_of[rule]
  if own.size > max_own_fields or extra_count == 0 { return none }

  wanted = others.map(other => @accepts[other]) + [@accepts[rule].opposite()]
  var held =
    List.filled_by(@is_unchanged.size, field => Size(field)).filter(field => not own.has(field))
  var steps_left = max_steps_per_rule
  for _ in 0..min(extra_count, max_tries_per_rule) {
    match @solver.solve(held.map(field => @is_unchanged[field]) + copy wanted, steps_left) {
      :satisfied(values) => return encoding.ranks_for(values)
      :refuted(core) => {
        in_the_way = Set.of(core.filter(at => at < held.size).map(at => held[at]))
        held.retain(field => not in_the_way.has(field))
      }
      :unfinished => break
    }

    steps_left -= @solver.steps_taken()
  }

  none
}

// Returns a mix of the valid record and the one that was found, which the `others` accept. It has
// the found values for the rule's own fields, and for no other field that can do without.
fn Draft.mix_with(edit self, found: [Int], rule: Size, others: [Size]) -> List<Int> {
  valid = copy @probe.ranks
  own = copy @fields_of[rule]
  var is_free = List.filled_by(found.size, field => found[field] != valid[field])
  for field in own { is_free[field] = false }
  if not is_free.has(true) { return found }

  @must_accept = List.filled(@accepts.size, false)
  for other in others { @must_accept[other] = true }

  // This is always accepted, since at worst a rule gets the found values in all of its fields.
  extra = @set_with_followers(own, found, edit is_free).followers
  @put_back(own, extra, valid, found)

  mix = copy @probe.ranks
  @set(own + extra, valid)
  mix
}

// Gives extra fields the valid record's values, until no single one can have its own. Fields that
// are tied to each other can only go back together, so one may take others along. A failed attempt
// may have moved thousands, so each field is in at most one a round, and otherwise is tried alone.
fn Draft.put_back(edit self, own: [Size], take extra: List<Size>, valid: [Int], found: [Int]) {
  var is_held = List.filled(found.size, false), is_first_round = true
  for field in own { is_held[field] = true }

  loop {
    var is_free = List.filled(found.size, false)
    for field in extra { is_free[field] = not is_held[field] }

    for field in extra {
      if is_free[field] {
        attempt = @set_with_followers([field], valid, edit is_free)
        rule = attempt.rejected_by else continue

        // It isn't this field's fault if an earlier attempt used up one that had to follow it.
        is_held[field] =
          @fields_of[rule].all(each => is_held[each] or @probe.ranks[each] == valid[each])
        @set([field] + attempt.followers, found)
      } else {
        @set([field], valid)
        if @next_rejecting_rule() is not none { @set([field], found) }
      }
    }

    // The first round shows which fields to hold still, so it's always worth a second.
    count_before = extra.size
    extra.retain(field => @probe.ranks[field] != valid[field])
    if extra.size == count_before and not is_first_round { return }
    is_first_round = false
    extra.reverse()  // A chain of fields may only come apart from its other end.
  }
}

type Attempt { followers: List<Size>, rejected_by: Size? }

// Gives some fields the source's values. Whenever a rule then rejects the draft, those of its
// fields that are free follow suit, and it stops if that doesn't help. None of them stays free.
fn Draft.set_with_followers(
  edit self,
  fields: [Size],
  source: [Int],
  edit is_free: [Bool],
) -> Attempt {
  for field in fields { is_free[field] = false }
  @set(fields, source)

  var followers = List<Size>()
  while @next_rejecting_rule() is some(rule) {
    next = @fields_of[rule].filter(field => is_free[field])
    for field in next { is_free[field] = false }
    @set(next, source)
    followers.append(next)
    if @is_rejected_by(rule) { return Attempt { followers, rejected_by: rule } }
  }

  Attempt { followers, rejected_by: none }
}

fn Draft.set(edit self, fields: [Size], source: [Int]) {
  for field in fields { @probe.move(field, source[field], edit @changed) }
}

// Finds a rule that the changes so far have broken.
fn Draft.next_rejecting_rule(edit self) -> Size? {
  while @changed.pop() is some(variable) {
    for rule in @rules_of[variable] {
      if @must_accept[rule] and @is_rejected_by(rule) { return rule }
    }
  }

  none
}

fn Draft.is_rejected_by(self, rule: Size) -> Bool { not @probe.makes_true(@accepts[rule]) }

// The claims above are written in terms of these definitions, which are never compiled.

spec fn is_only_one_to_reject(
  encoding: Encoding,
  rule: Size,
  counted: [Size],
  record: Record,
) -> Bool {
  rule < encoding.rules.size
    and encoding.has_rules(counted)
    and fits(record, encoding.fields)
    and not passes(record, encoding.rules[rule])
    and every other in counted { other == rule or passes(record, encoding.rules[other]) }
}

spec fn differ_only_in_records(one: Map<Text, Verdict>, other: Map<Text, Verdict>) -> Bool {
  every rule: Text {
    match one.get(rule) {
      some(:necessary(_)) => other.get(rule) is some(:necessary(_))
      some(:stand_in(_)) => other.get(rule) is some(:stand_in(_))
      else => one.get(rule) == other.get(rule)
    }
  }
}

spec fn has_evidence(
  encoding: Encoding,
  verdicts: Map<Text, Verdict>,
  rule: Rule,
  verdict: Verdict,
) -> Bool {
  match verdict {
    :necessary(record) => alone_rejects(encoding.fields, encoding.rules, rule, record)
    :stand_in(record) => fits(record, encoding.fields)
      and not passes(record, rule)
      and every other in encoding.rules {
        other.name == rule.name or is_removable(verdicts, other.name) or passes(record, other)
      }
    :removable(_) | :undecided => true
  }
}

proof fn any_evidence_will_do(
  encoding: Encoding,
  before: Map<Text, Verdict>,
  after: Map<Text, Verdict>,
) {
  require have_verdicts(encoding.fields, encoding.rules, before),
    differ_only_in_records(after, before)
  require every rule in encoding.rules {
    after.get(rule.name) is some(verdict) and has_evidence(encoding, before, rule, verdict)
  }

  claim have_verdicts(encoding.fields, encoding.rules, after)

  prove every name: Text { is_removable(after, name) == is_removable(before, name) }
}
