// A table of observations, each of which is totaled at every level.

import ./answer { Answer }
import ./ladder { Ladder, Level }
import ./problem { Problem }
import ./scope { Scope }
import ./search { Verdict, climb }
import ./timeline { Reading, Timeline }
import ./total { Total }
import ./window { Window }

// The key has a name from the narrowest tier of each hierarchy, in their order.
pub data Observation { key: List<Text>, value: Int, source: Text, at: Moment }

pub type Totals {
  pub readonly ladder: Ladder,
  pub readonly observations: Map<Text, Observation>,  // By id.

  // A scope only has a timeline while it has an observation.
  timelines: Map<Scope, Timeline>,
}

pub fn Totals.new(take ladder: Ladder) -> Totals {
  Totals { ladder, observations: Map(), timelines: Map() }
}

// An id that's in use is refused, so an observation that's delivered twice still counts once.
pub fn Totals.add(edit self, id: Str, take observation: Observation) fails Problem {
  if @observations.has(id) { fail :repeated_id(id) }

  for scope in @ladder.scopes_of(observation.key) {
    @timelines.get_or_insert(scope, Timeline()).add(observation.reading())
  }

  @observations[id] = observation
}

// Takes an observation out of every level and returns it, or returns none if the id isn't in use.
pub fn Totals.remove(edit self, id: Str) -> ignorable Observation? {
  observation = try @observations.swap_remove(id)
  scopes = @ladder.scopes_of(observation.key) catch _ {
    panic("the key was accepted once, and hierarchies only grow")
  }

  for scope in scopes {
    edit timeline = @timelines[scope]
    timeline.remove(observation.reading())
    if timeline.is_empty() { @timelines.swap_remove(scope) }
  }

  observation
}

// Removes the observations that match, and returns how many did. Nothing is removed just for being
// old, so a long-running program frees its memory with this.
pub fn Totals.remove_where(edit self, matches: fn(Observation) -> Bool) -> ignorable Size {
  var ids = List<Text>()
  for id, observation in @observations {
    if matches(observation) { ids.push(id) }
  }

  for id in ids { @remove(id) }
  ids.size
}

// Adds a name at a tier, followed by the names above it.
pub fn Totals.add_path(edit self, tier: Str, path: [Text]) fails Problem {
  @ladder.add_path(tier, path)
}

// Ends every search that reaches this scope. Its observations still count in other scopes.
pub fn Totals.stop(edit self, scope: Scope, take note: Text) fails Problem {
  @ladder.stop(scope, note)
}

// Returns the stop's note, or none if there was no stop.
pub fn Totals.lift_stop(edit self, scope: Scope) -> ignorable Text? fails Problem {
  @ladder.lift_stop(scope)
}

// At each level, only the observations that are fresh count, toward the sources and the total.
pub fn Totals.lookup(self, key: [Text], now: Moment) -> Answer<Total> fails Problem {
  @ladder.check_key(key)
  climb(@ladder, key, (level, scope) => @judge(level, scope, now))
}

fn Totals.judge(self, level: Level, scope: Scope, now: Moment) -> Verdict<Total> {
  timeline = @timelines.get(scope) else return :falls_short(:no_entry)
  window = Window { now, max_age: level.max_age }
  total = timeline.total(window) else {
    latest = timeline.latest(now) else return :falls_short(:in_future)
    return :falls_short(:too_old(now - latest))
  }

  sources = timeline.count_sources(window, level.min_sources)
  if sources < level.min_sources {
    return :falls_short(:too_few_sources(sources, level.min_sources))
  }

  :qualifies(total)
}

fn Observation.reading(self) -> Reading { Reading { at: @at, source: @source, value: @value } }
