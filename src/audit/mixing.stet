// Mixes a record that only one rule rejects with the valid record, so that it has as many of the
// valid values as it can. Fields and rules are given by position, and values by rank. A field is
// *extra* if it isn't one of the rule's own, and doesn't have its valid value.

import ../encoding/encoding { Encoding }
import ../encoding/probe { Probe }
import ../input/rules { Record }
import ../solver/logic { Literal }

pub type Mixer {
  probe: Probe,                // It's at the valid record, except during a call of `mix`.
  changed: List<u32> = [],     // The variables whose rules haven't been looked at since.
  rules_of: List<List<Size>>,  // By their variable in `accepts`.

  // These are by rule.
  accepts: List<Literal>,
  pub readonly fields_of: List<List<Size>>,
}

pub fn Mixer.new(encoding: Encoding, valid: Record) -> Mixer {
  accepts = encoding.rule_goals.map(goals => goals.accepts)
  fields_of = encoding.all_rules().map(rule => encoding.axes_of(rule))

  var rules_of = List.filled(encoding.variable_count(), List<Size>())
  for rule, literal in accepts { rules_of[literal.variable].push(rule) }
  probe = Probe.new(encoding.circuit, encoding.space.ranks_in(valid))
  Mixer { probe, rules_of, accepts, fields_of }
}

pub fn Mixer.extra_count(self, ranks: [Int], rule: Size) -> Int {
  changed = List.filled_by(ranks.size, field => ranks[field] != @probe.ranks[field])
  changed.count(is_changed => is_changed) - @fields_of[rule].count(field => changed[field])
}

// What one call of `mix` works from. `must_accept` is by rule.
type Recipe { own: List<Size>, valid: List<Int>, found: [Int], must_accept: List<Bool> }

// Returns a mix that the `others` accept. It has the found values for the rule's own fields, and
// for no other field that can do without.
pub fn Mixer.mix(edit self, found: [Int], rule: Size, others: [Size]) -> List<Int> {
  var can_follow = List.filled_by(found.size, field => found[field] != @probe.ranks[field])
  for field in @fields_of[rule] { can_follow[field] = false }
  if not can_follow.has(true) { return found }

  var must_accept = List.filled(@accepts.size, false)
  for other in others { must_accept[other] = true }
  recipe = Recipe { own: @fields_of[rule], valid: @probe.ranks, found, must_accept }

  // This is always accepted, since at worst a rule gets the found values in all of its fields.
  extra = @set_with_followers(recipe, recipe.own, found, edit can_follow).followers
  @put_back(recipe, extra)

  mix = copy @probe.ranks
  @set(recipe.own + extra, recipe.valid)
  mix
}

// Gives extra fields their valid values, until no single one can have its own.
fn Mixer.put_back(edit self, recipe: Recipe, take extra: List<Size>) {
  // A pinned field keeps its found value while others go back, and is only tried alone.
  var is_pinned = List.filled(recipe.found.size, false)
  for field in recipe.own { is_pinned[field] = true }

  // The first pass shows which fields to pin, so it's always worth a second.
  @try_each(recipe, edit extra, edit is_pinned)
  loop {
    count_before = extra.size
    extra.reverse()  // A chain of fields may only come apart from its other end.
    @try_each(recipe, edit extra, edit is_pinned)
    if extra.size == count_before { return }
  }
}

// Tries putting back each extra field, and leaves in `extra` those that didn't go. A failed attempt
// may have moved thousands, so a field that has been in one is tried alone for the rest of the
// pass.
fn Mixer.try_each(edit self, recipe: Recipe, edit extra: List<Size>, edit is_pinned: [Bool]) {
  var can_follow = List.filled(recipe.found.size, false)
  for field in extra { can_follow[field] = not is_pinned[field] }

  for field in extra {
    if can_follow[field] {
      @try_with_followers(recipe, field, edit can_follow, edit is_pinned)
    } else {
      @try_alone(recipe, field)
    }
  }

  extra.retain(field => @probe.ranks[field] != recipe.valid[field])
}

fn Mixer.try_alone(edit self, recipe: Recipe, field: Size) {
  @set([field], recipe.valid)
  if @next_broken_rule(recipe) is not none { @set([field], recipe.found) }
}

// Fields that are tied to each other can only go back together, so one may take others along.
fn Mixer.try_with_followers(
  edit self,
  recipe: Recipe,
  field: Size,
  edit can_follow: [Bool],
  edit is_pinned: [Bool],
) {
  attempt = @set_with_followers(recipe, [field], recipe.valid, edit can_follow)
  rule = attempt.rejected_by else return

  // It isn't this field's fault if an earlier attempt used up one that had to follow it. So it's
  // only pinned if each of the rule's fields that could go back did.
  is_pinned[field] =
    @fields_of[rule].all(each => is_pinned[each] or @probe.ranks[each] == recipe.valid[each])
  @set([field] + attempt.followers, recipe.found)
}

type Attempt { followers: List<Size>, rejected_by: Size? }

// Gives some fields the source's values. Whenever that breaks a rule, those of its fields that can
// follow do, and it stops if that doesn't help. No field can follow once it has been moved.
fn Mixer.set_with_followers(
  edit self,
  recipe: Recipe,
  fields: [Size],
  source: [Int],
  edit can_follow: [Bool],
) -> Attempt {
  for field in fields { can_follow[field] = false }
  @set(fields, source)

  var followers = List<Size>()
  while @next_broken_rule(recipe) is some(rule) {
    next = @fields_of[rule].filter(field => can_follow[field])
    for field in next { can_follow[field] = false }
    @set(next, source)
    followers.append(next)
    if @is_rejected_by(rule) { return Attempt { followers, rejected_by: rule } }
  }

  Attempt { followers, rejected_by: none }
}

fn Mixer.set(edit self, fields: [Size], source: [Int]) {
  for field in fields { @probe.move(field, source[field], edit @changed) }
}

// Finds a rule that has to accept the mix, and that the changes so far have broken.
fn Mixer.next_broken_rule(edit self, recipe: Recipe) -> Size? {
  while @changed.pop() is some(variable) {
    for rule in @rules_of[variable] {
      if recipe.must_accept[rule] and @is_rejected_by(rule) { return rule }
    }
  }

  none
}

fn Mixer.is_rejected_by(self, rule: Size) -> Bool { not @probe.makes_true(@accepts[rule]) }
