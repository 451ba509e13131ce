// A table of fixed entries, each of which the caller puts at one scope.

import ./answer { Answer }
import ./ladder { Ladder, Level }
import ./problem { Problem }
import ./scope { Scope }
import ./search { Verdict, climb }
import ./window { Window }

// Its age is counted from `at`.
pub data Entry<V> { value: V, at: Moment, sources: Set<Text> = Set() }

pub type Entries<V: Owned + Copy> { pub readonly ladder: Ladder, entries: Map<Scope, Entry<V>> }

pub fn Entries.new(take ladder: Ladder) -> Entries<V> { Entries { ladder, entries: Map() } }

// Sets a scope's entry, for every level that keeps those tiers. Returns the one that it replaces.
pub fn Entries.put(edit self, scope: Scope, take entry: Entry<V>) -> ignorable Entry<V>?
    fails Problem {
  @entries.put(@ladder.resolve(scope), entry)
}

// Returns a scope's entry, whether or not it would qualify.
pub fn Entries.get(self, scope: Scope) -> read Entry<V>? fails Problem {
  try @entries.get(@ladder.resolve(scope))
}

pub fn Entries.remove(edit self, scope: Scope) -> ignorable Entry<V>? fails Problem {
  @entries.swap_remove(@ladder.resolve(scope))
}

// Adds a name at a tier, followed by the names above it.
pub fn Entries.add_path(edit self, tier: Str, path: [Text]) fails Problem {
  @ladder.add_path(tier, path)
}

// Ends every search that reaches this scope. An entry that's there is kept, but isn't used.
pub fn Entries.stop(edit self, scope: Scope, take note: Text) fails Problem {
  @ladder.stop(scope, note)
}

// Returns the stop's note, or none if there was no stop.
pub fn Entries.lift_stop(edit self, scope: Scope) -> ignorable Text? fails Problem {
  @ladder.lift_stop(scope)
}

// The key has a name from the narrowest tier of each hierarchy, in their order.
pub fn Entries.lookup(self, key: [Text], now: Moment) -> Answer<V> fails Problem {
  @ladder.check_key(key)
  climb(@ladder, key, (level, scope) => @judge(level, scope, now))
}

fn Entries.judge(self, level: Level, scope: Scope, now: Moment) -> Verdict<V> {
  entry = @entries.get(scope) else return :falls_short(:no_entry)
  window = Window { now, max_age: level.max_age }
  if not window.has(entry.at) {
    return :falls_short(if entry.at > now { :in_future } else { :too_old(now - entry.at) })
  }

  if entry.sources.size < level.min_sources {
    return :falls_short(:too_few_sources(entry.sources.size, level.min_sources))
  }

  :qualifies(entry.value)
}
