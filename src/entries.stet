// A table of fixed entries, each of which the caller puts at one scope.

part proofs/entries

import ./answer { Answer }
import ./ladder { Ladder, Level, equal_ladders_agree }
import ./problem { Problem }
import ./scope { Label, Scope }
import ./search { Verdict, climb, has_one_ending, is_first_that_decides }
import ./window { Window }

// Its age is counted from `at`.
pub data Entry<V> { value: V, at: Moment, sources: Set<Text> = Set() }

pub type Entries<V: Owned + Copy> {
  pub readonly ladder: Ladder,
  pub readonly entries: Map<Scope, Entry<V>>,
}
  claim every scope, _ in @entries { @ladder.accepts_in_key_order(scope) }
  claim every pub method {
    if fails { identical(self, old self) }
  }
  claim every pub method except [lift_stop] { @ladder.has_stops_of(old @ladder) }

pub fn Entries.new(take ladder: Ladder) -> Entries<V> {
  claim never panics
  claim identical(result.ladder, old ladder) and result.entries.is_empty()

  Entries { ladder, entries: Map() }
}

// Sets a scope's entry, for every level that keeps those tiers. Returns the one that it replaces.
pub fn Entries.put(edit self, scope: Scope, take entry: Entry<V>) -> ignorable Entry<V>?
    fails Problem {
  claim never panics
  claim succeeds == @ladder.accepts_scope(scope)
  claim if succeeds {
    @ladder.changes_only(old @entries, @entries, scope, some(old entry))
  }

  claim if succeeds { @ladder.holds_at(old @entries, scope, result) }
  claim identical(@ladder, old @ladder)

  @entries.put(@ladder.resolve(scope), entry)
}

// Returns a scope's entry, whether or not it would qualify.
pub fn Entries.get(self, scope: Scope) -> read Entry<V>? fails Problem {
  claim never panics
  claim succeeds == @ladder.accepts_scope(scope)
  claim if succeeds { @ladder.holds_at(@entries, scope, result) }

  try @entries.get(@ladder.resolve(scope))
}

pub fn Entries.remove(edit self, scope: Scope) -> ignorable Entry<V>? fails Problem {
  claim never panics
  claim succeeds == @ladder.accepts_scope(scope)
  claim if succeeds { @ladder.changes_only(old @entries, @entries, scope, none) }
  claim if succeeds { @ladder.holds_at(old @entries, scope, result) }
  claim identical(@ladder, old @ladder)

  @entries.swap_remove(@ladder.resolve(scope))
}

// Adds a name at a tier, followed by the names above it.
pub fn Entries.add_path(edit self, tier: Str, path: [Text]) fails Problem {
  claim never panics
  claim succeeds == (old @ladder).accepts_path(tier, path)
  claim if succeeds { @ladder.is_with_path(old @ladder, tier, path) }
  claim identical(@entries, old @entries)

  @ladder.add_path(tier, path)
}

// Takes a name out of a tier. It's refused while the name has a name beneath it, or a stop or an
// entry names it. This looks through the whole table.
pub fn Entries.remove_name(edit self, tier: Str, name: Str) fails Problem {
  // This is `label` again, since the claims can't use the code's locals, nor the code theirs.
  spec named = Label { tier, name }

  claim never panics
  claim succeeds
    == ((old @ladder).accepts_removal(named)
      and every scope, _ in @entries { not scope.labels.has(named) })
  claim if succeeds { @ladder.is_without(old @ladder, named) }
  claim identical(@entries, old @entries) and identical(@ladder.stops, old @ladder.stops)
  claim every key: List<Text> {
    if not (old @ladder).is_in_key(named, key) { @ladder.widens_like(old @ladder, key) }
  }

  label = Label { tier, name }
  position = @ladder.check_removal(label)
  if @entries.any((scope, _) => scope.labels.has(label)) { fail :name_in_use(label, :entry) }
  @ladder.remove_name(position, name)
}

// Ends every search that reaches this scope. An entry that's there is kept, but isn't used.
// It's refused while a stop with another note stands there.
pub fn Entries.stop(edit self, scope: Scope, take note: Text) fails Problem {
  claim never panics
  claim succeeds == (old @ladder).accepts_stop(scope, old note)
  claim if succeeds { @ladder.is_with_stop(old @ladder, scope, old note) }
  claim identical(@entries, old @entries)

  @ladder.stop(scope, note)
}

// Returns the stop's note, or none if there was no stop.
pub fn Entries.lift_stop(edit self, scope: Scope) -> ignorable Text? fails Problem {
  claim never panics
  claim succeeds == (old @ladder).accepts_scope(scope)
  claim if succeeds { @ladder.is_with_stop(old @ladder, scope, none) }
  claim if succeeds { (old @ladder).holds_at((old @ladder).stops, scope, result) }
  claim identical(@entries, old @entries)

  @ladder.lift_stop(scope)
}

// The key has a name from the narrowest tier of each hierarchy, in their order.
pub fn Entries.lookup(self, key: [Text], now: Moment) -> Answer<V> fails Problem {
  claim never panics
  claim fails == (key.size != @ladder.hierarchies.size)
  claim if succeeds {
    is_first_that_decides(
      result,
      @ladder,
      key,
      (level, scope, verdict) => @bears_out(level, scope, now, verdict),
    )
  }

  @ladder.check_key(key)
  climb(@ladder, key, (level, scope) => @judge(level, scope, now))
}

fn Entries.judge(self, level: Level, scope: Scope, now: Moment) -> Verdict<V> {
  claim @bears_out(level, scope, now, result)

  entry = @entries.get(scope) else return :falls_short(:no_entry)
  window = Window { now, max_age: level.max_age }
  if not window.has(entry.at) {
    return :falls_short(if entry.at > now { :in_future } else { :too_old(now - entry.at) })
  }

  if entry.sources.size < level.min_sources {
    return :falls_short(:too_few_sources(entry.sources.size, level.min_sources))
  }

  :qualifies(entry.value)
}

// Whether a verdict is true of a scope's entry. Just one verdict ever is.
spec fn Entries.bears_out(
  self,
  level: Level,
  scope: Scope,
  now: Moment,
  verdict: Verdict<V>,
) -> Bool {
  entry = @entries.get(scope) else return verdict is :falls_short(:no_entry)
  is_fresh = Window { now, max_age: level.max_age }.has(entry.at)
  match verdict {
    :qualifies(value) =>
      is_fresh and entry.sources.size >= level.min_sources and identical(value, entry.value)
    :falls_short(:in_future) => entry.at > now
    :falls_short(:too_old(age)) => not is_fresh and entry.at <= now and age == now - entry.at
    :falls_short(:too_few_sources(found, needed)) =>
      is_fresh and found == entry.sources.size and needed == level.min_sources and found < needed
    :falls_short(:no_entry | :unknown_name(_) | :too_much_spread(_, _, _, _)) => false
  }
}
