// Laws about several calls, each as a function that makes them. This file is only here to be
// proved.

import ./answer { Answer }
import ./entries { Entries, Entry }
import ./ladder { Ladder, met_in_any_form }
import ./scope { Scope }
import ./total { Total }
import ./totals { Observation, Totals, history_is_ignored }

// Removing an observation gives the answers that there would have been without it, whatever other
// observations came and went in between.
pub fn remove_restores(
  table: Totals,
  id: Text,
  observation: Observation,
  between: [Report],
  key: [Text],
  now: Moment,
) -> Bool {
  claim if succeeds { result }
  claim succeeds
    == (not table.observations.has(id)
      and observation.key.size == key.size == table.ladder.hierarchies.size
      and table.ladder.places(observation.key))

  var with_it = copy table, without_it = copy table
  with_it.add(id, observation)
  for report in between {
    invariant not without_it.observations.has(id) and every other: Text {
      other == id or with_it.observations.get(other) == without_it.observations.get(other)
    }

    if report.id == id { continue }
    file(edit with_it, report)
    file(edit without_it, report)
  }

  with_it.remove(id)
  restored = with_it.lookup(key, now)
  expected = without_it.lookup(key, now)
  proof history_is_ignored(with_it, without_it, key, now)
  restored == expected
}

// With no observation, this withdraws the one that has the id.
pub data Report { id: Text, observation: Observation? }

fn file(edit table: Totals, report: Report) {
  if report.observation is some(observation) {
    table.add(report.id, observation) catch _ {}
  } else {
    table.remove(report.id)
  }
}

// A stop that was accepted is met by every key beneath it, whatever is observed or named later.
pub fn stop_totals(
  edit table: Totals,
  scope: Scope,
  note: Text,
  later: [Change],
  key: [Text],
  now: Moment,
) -> Answer<Total> {
  claim succeeds
    == ((old table).ladder.accepts_scope(scope) and key.size == old table.ladder.hierarchies.size)
  claim if succeeds { is_stopped_by(result, table.ladder, key, scope, note) }

  table.stop(scope, note)
  for change in later {
    invariant table.ladder.holds_at(table.ladder.stops, scope, some(note))

    apply(edit table, change)
  }

  answer = table.lookup(key, now)
  proof met_in_any_form(table.ladder, scope, key)
  answer
}

pub fn stop_entries(
  edit table: Entries<Text>,
  scope: Scope,
  note: Text,
  key: [Text],
  now: Moment,
) -> Answer<Text> {
  claim succeeds
    == ((old table).ladder.accepts_scope(scope) and key.size == old table.ladder.hierarchies.size)
  claim if succeeds { is_stopped_by(result, table.ladder, key, scope, note) }

  table.stop(scope, note)
  answer = table.lookup(key, now)
  proof met_in_any_form(table.ladder, scope, key)
  answer
}

// An entry that was accepted is met by every key beneath it. At each level that it's good enough
// for, the search has already ended, or finds a stop, or finds its value.
pub fn put_entry(
  edit table: Entries<Text>,
  scope: Scope,
  entry: Entry<Text>,
  key: [Text],
  now: Moment,
) -> Answer<Text> {
  claim succeeds
    == ((old table).ladder.accepts_scope(scope) and key.size == old table.ladder.hierarchies.size)
  claim if succeeds {
    every at, level in table.ladder.levels {
      if table.ladder.meets(key, at, scope)
          and entry.sources.size >= level.min_sources
          and entry.at <= now
          and (level.max_age is not some(limit) or now - entry.at <= limit) {
        result.misses.size < at
          or (result.misses.size == at and match result.outcome {
            :found(found) => found.value == entry.value
            :stopped(stop) => table.ladder.holds_at(table.ladder.stops, scope, some(stop.note))
            :exhausted => false
          })
      }
    }
  }

  table.put(scope, entry)
  answer = table.lookup(key, now)
  proof met_in_any_form(table.ladder, scope, key)
  answer
}

pub type Change =
  | add(Text, Observation)
  | remove(Text)
  | remove_source(Text)
  | add_path(Text, List<Text>)

fn apply(edit table: Totals, change: Change) {
  match change {
    :add(id, observation) => table.add(id, observation) catch _ {}
    :remove(id) => table.remove(id)
    :remove_source(source) => table.remove_where(each => each.source == source)
    :add_path(tier, path) => table.add_path(tier, path) catch _ {}
  }
}

// Whether a search ended with this note at the first level where its key is in the scope, if it
// hadn't ended already.
spec fn is_stopped_by<V: Owned>(
  answer: Answer<V>,
  ladder: Ladder,
  key: [Text],
  scope: Scope,
  note: Str,
) -> Bool {
  every level in 0..ladder.levels.size {
    if ladder.meets(key, level, scope) {
      answer.misses.size < level
        or (answer.misses.size == level and answer.outcome is :stopped(stop) and stop.note == note)
    }
  }
}
