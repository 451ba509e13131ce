// Laws about several calls, each as a function that makes them. This file is only here to be
// proved.

import ./answer { Answer }
import ./entries { Entries, Entry }
import ./hierarchy { Hierarchy }
import ./ladder {
  Ladder, equal_ladders_accept, equal_ladders_accept_removal, equal_ladders_accept_stop,
  met_in_any_form, refuses_an_unknown_name, same_name_removed, same_path_added, same_stop_set,
}
import ./scope { Label, Scope }
import ./total { Total }
import ./totals { Observation, Totals, history_is_ignored }

// Removing an observation gives the answers that there would have been without it, whatever else
// was changed in between.
pub fn remove_restores(
  table: Totals,
  id: Text,
  observation: Observation,
  between: [Change],
  key: [Text],
  now: Moment,
) -> Bool {
  claim if succeeds { result }
  claim succeeds
    == (not table.observations.has(id)
      and observation.key.size == key.size == table.ladder.hierarchies.size
      and table.ladder.widens_at_every_level(observation.key))

  var with_it = copy table, without_it = copy table
  with_it.add(id, observation)
  for change in between {
    // The two tables never differ in more than that observation.
    invariant differ_only_in_observation(with_it, without_it, id)

    apply_to_both(edit with_it, edit without_it, id, change)
  }

  with_it.remove(id)
  restored = with_it.lookup(key, now)
  expected = without_it.lookup(key, now)
  restored_votes = with_it.lookup_by_vote(key, now)
  expected_votes = without_it.lookup_by_vote(key, now)
  proof history_is_ignored(with_it, without_it, key, now)
  restored == expected and restored_votes == expected_votes
}

// Taking a name out changes no answer for a key that doesn't have it, whether or not it's refused.
pub fn other_keys_keep_their_totals(
  before: Totals,
  label: Label,
  key: [Text],
  now: Moment,
) -> Bool {
  claim succeeds == (key.size == before.ladder.hierarchies.size)
  claim if succeeds { result or before.ladder.is_in_key(label, key) }

  var after = copy before
  after.remove_name(label.tier, label.name) catch _ {}
  has_same_total = after.lookup(key, now) == before.lookup(key, now)
  has_same_poll = after.lookup_by_vote(key, now) == before.lookup_by_vote(key, now)
  proof totals.same_answers(after, before, key, now)
  has_same_total and has_same_poll
}

pub fn other_keys_keep_their_entries(
  before: Entries<Int>,
  label: Label,
  key: [Text],
  now: Moment,
) -> Bool {
  claim succeeds == (key.size == before.ladder.hierarchies.size)
  claim if succeeds { result or before.ladder.is_in_key(label, key) }

  var after = copy before
  after.remove_name(label.tier, label.name) catch _ {}
  has_same_entry = after.lookup(key, now) == before.lookup(key, now)
  proof entries.same_answers(after, before, key, now)
  has_same_entry
}

// A stop that was accepted is met by every key beneath it, until it's lifted.
pub fn a_stop_is_met_in_totals(
  edit table: Totals,
  scope: Scope,
  note: Text,
  later: [Change],
  key: [Text],
  now: Moment,
) -> Answer<Total> {
  claim succeeds
    == ((old table).ladder.accepts_stop(scope, note)
      and key.size == old table.ladder.hierarchies.size)
  claim if succeeds { is_stopped_by(result, table.ladder, key, scope, note) }

  table.stop(scope, note)
  for change in later {
    invariant table.ladder.holds_at(table.ladder.stops, scope, some(note))

    if change is :lift_stop(other) and has_same_labels(other, scope) { continue }
    apply(edit table, change)
  }

  answer = table.lookup(key, now)
  proof met_in_any_form(table.ladder, scope, key)
  answer
}

// The same in a table of fixed entries, just after the stop is put.
pub fn a_stop_is_met_in_entries(
  edit table: Entries<Text>,
  scope: Scope,
  note: Text,
  key: [Text],
  now: Moment,
) -> Answer<Text> {
  claim succeeds
    == ((old table).ladder.accepts_stop(scope, note)
      and key.size == old table.ladder.hierarchies.size)
  claim if succeeds { is_stopped_by(result, table.ladder, key, scope, note) }

  table.stop(scope, note)
  answer = table.lookup(key, now)
  proof met_in_any_form(table.ladder, scope, key)
  answer
}

// An entry that was accepted is met by every key beneath it. At each level that it's good enough
// for, the search has already ended, or finds a stop, or finds its value.
pub fn an_entry_is_met(
  edit table: Entries<Text>,
  scope: Scope,
  entry: Entry<Text>,
  key: [Text],
  now: Moment,
) -> Answer<Text> {
  claim succeeds
    == ((old table).ladder.accepts_scope(scope) and key.size == old table.ladder.hierarchies.size)
  claim if succeeds {
    every at, level in table.ladder.levels {
      if table.ladder.widens_to_in_any_order(key, at, scope)
          and entry.sources.size >= level.min_sources
          and entry.at <= now
          and (level.max_age is not some(limit) or now - entry.at <= limit) {
        result.misses.size < at
          or (result.misses.size == at and match result.outcome {
            :found(found) => found.value == entry.value
            :stopped(stop) => table.ladder.holds_at(table.ladder.stops, scope, some(stop.note))
            :exhausted => false
          })
      }
    }
  }

  table.put(scope, entry)
  answer = table.lookup(key, now)
  proof met_in_any_form(table.ladder, scope, key)
  answer
}

// If a hierarchy's names were listed, no stop or entry with another name is ever accepted for it.
// The label has such a name: it wasn't listed, and no later path adds it.
pub fn refuses_another_name(
  tiers: [Text],
  listed: [List<Text>],
  ladder: Ladder,
  later: [Change],
  label: Label,
  scope: Scope,
  note: Text,
  entry: Entry<Text>,
) -> Bool {
  require not listed.is_empty() and tiers.has(label.tier) and scope.labels.has(label)
  require listed.all(path => not has_label(tiers, path, label))
  require later.all(
    change => change is not :add_path(tier, path)
      or not (tiers.has(tier) and has_label(tiers, path, label))
  )
  claim if succeeds { result }

  hierarchy = Hierarchy(tiers, listed)
  part = ladder.hierarchies.find(hierarchy) else return true
  spec depth = tiers.find(label.tier) else 0
  var totals = Totals(ladder)
  for change in later {
    invariant totals.ladder.hierarchies.get(part) is some(grown)
      and grown.tiers == tiers
      and not grown.has_name(depth, label.name)

    apply(edit totals, change)
  }

  proof refuses_an_unknown_name(totals.ladder, part, depth, label, scope)
  var entries = Entries<Text>.new(totals.ladder), refusals = 0
  totals.stop(scope, note) catch _ { refusals += 1 }
  entries.stop(scope, note) catch _ { refusals += 1 }
  _ = entries.put(scope, entry) catch _ { refusals += 1 }
  refusals == 3
}

// Every call that changes a table of observations.
pub type Change =
  | add(Text, Observation)
  | remove(Text)
  | remove_where(matching: List<Observation>)  // Any test amounts to a list of what passes it.
  | add_path(Text, List<Text>)
  | remove_name(Label)
  | stop(Scope, Text)
  | lift_stop(Scope)

inline fn apply(edit table: Totals, change: Change) {
  match change {
    :add(id, observation) => table.add(id, observation) catch _ {}
    :remove(id) => table.remove(id)
    :remove_where(matching) => table.remove_where(each => matching.has(each))
    :add_path(tier, path) => table.add_path(tier, path) catch _ {}
    :remove_name(label) => table.remove_name(label.tier, label.name) catch _ {}
    :stop(scope, note) => table.stop(scope, note) catch _ {}
    :lift_stop(scope) => _ = table.lift_stop(scope) catch _ {}
  }
}

// An add under the id itself is skipped, since only the second table would accept it. So is taking
// out a name that's in that observation's key, while it's there.
fn apply_to_both(edit a: Totals, edit b: Totals, id: Str, change: Change) {
  proved require differ_only_in_observation(a, b, id)
  claim differ_only_in_observation(a, b, id)

  if change is :add(other, _) and other == id { return }
  if change is :remove_name(label) and a.observations.get(id) is some(extra) {
    if has_in_key(a.ladder, extra.key, label) { return }
  }

  spec a_before = a.ladder
  spec b_before = b.ladder
  apply(edit a, change)
  apply(edit b, change)
  prove differ_only_in_observation(a, b, id) by {
    equal_ladders_accept(a_before, b_before)
    match change {
      :add(_, _) | :remove(_) | :remove_where(_) => {}
      :add_path(tier, path) => same_path_added(a_before, b_before, a.ladder, b.ladder, tier, path)
      :remove_name(label) => {
        equal_ladders_accept_removal(a_before, b_before, label)
        same_name_removed(a_before, b_before, a.ladder, b.ladder, label)
      }
      :stop(scope, note) => {
        equal_ladders_accept_stop(a_before, b_before, scope, note)
        same_stop_set(a_before, b_before, a.ladder, b.ladder, scope, note)
      }
      :lift_stop(scope) => same_stop_set(a_before, b_before, a.ladder, b.ladder, scope, none)
    }
  }
}

// Whether a path, which ends at the widest tier, has a label's name at its tier.
fn has_label(tiers: [Text], path: [Text], label: Label) -> Bool {
  depth = tiers.find(label.tier) else return false
  path.get(depth + path.size - tiers.size) == label.name
}

fn has_in_key(ladder: Ladder, key: [Text], label: Label) -> Bool {
  claim result == ladder.is_in_key(label, key)

  for part, hierarchy in ladder.hierarchies {
    if hierarchy.tiers[0] == label.tier and key.get(part) == label.name { return true }
  }

  false
}

fn has_same_labels(a: Scope, b: Scope) -> Bool {
  a.labels.all(label => b.labels.has(label)) and b.labels.all(label => a.labels.has(label))
}

// Whether a search ended with this note at the first level where its key is in the scope, if it
// hadn't ended already.
spec fn is_stopped_by<V: Owned>(
  answer: Answer<V>,
  ladder: Ladder,
  key: [Text],
  scope: Scope,
  note: Str,
) -> Bool {
  every level in 0..ladder.levels.size {
    if ladder.widens_to_in_any_order(key, level, scope) {
      answer.misses.size < level
        or (answer.misses.size == level and answer.outcome is :stopped(stop) and stop.note == note)
    }
  }
}

// Whether two tables are the same, but for an observation with this id that the first may have.
spec fn differ_only_in_observation(a: Totals, b: Totals, id: Str) -> Bool {
  a.ladder == b.ladder and not b.observations.has(id) and every other: Text {
    other == id or a.observations.get(other) == b.observations.get(other)
  }
}
