// A table of observations, each of which is totaled at every level.

import ./answer { Answer }
import ./ladder { Ladder, Level }
import ./problem { Problem }
import ./scope { Scope }
import ./search { Verdict, climb, shortfall }
import ./timeline { Reading, Timeline, Window }
import ./total { Total }

// The key has a name from the narrowest tier of each hierarchy, in their order.
pub data Observation { key: List<Text>, value: Int, source: Text, at: Moment }

pub type Totals {
  pub readonly ladder: Ladder,
  pub readonly observations: Map<Text, Observation>,  // By id.

  // A scope only has a timeline while it has an observation.
  timelines: Map<Scope, Timeline>,
}

pub fn Totals.new(take ladder: Ladder) -> Totals {
  Totals { ladder, observations: Map(), timelines: Map() }
}

// An id that's in use is refused, so an observation that's delivered twice still counts once.
pub fn Totals.add(edit self, id: Str, take observation: Observation) fails Problem {
  if @observations.has(id) { fail :repeated_id(id) }

  for scope in @ladder.scopes_of(observation.key) {
    @timelines.get_or_insert(scope, Timeline()).add(observation.reading())
  }

  @observations[id] = observation
}

// Adds a name at a tier, followed by the names above it.
pub fn Totals.add_path(edit self, tier: Str, path: [Text]) fails Problem {
  @ladder.add_path(tier, path)
}

// Ends every search that reaches this scope. Its observations still count in other scopes.
pub fn Totals.stop(edit self, scope: Scope, take note: Text) fails Problem {
  @ladder.stop(scope, note)
}

// Returns the stop's note, or none if there was no stop.
pub fn Totals.lift_stop(edit self, scope: Scope) -> ignorable Text? fails Problem {
  @ladder.lift_stop(scope)
}

// At each level, only the observations that are fresh count, toward the sources and the total.
pub fn Totals.lookup(self, key: [Text], now: Moment) -> Answer<Total> fails Problem {
  @ladder.check_key(key)
  climb(@ladder, key, (level, scope) => @judge(level, scope, now))
}

fn Totals.judge(self, level: Level, scope: Scope, now: Moment) -> Verdict<Total> {
  timeline = @timelines.get(scope) else return :falls_short(:no_entry)
  latest = timeline.latest(now) else return :falls_short(:in_future)

  window = Window { now, max_age: level.max_age }
  sources = timeline.count_sources(window, level.min_sources)
  match shortfall(level, now - latest, sources) {
    some(reason) => :falls_short(reason)
    none => :qualifies(timeline.total(window) else panic("the latest reading is in the window"))
  }
}

fn Observation.reading(self) -> Reading { Reading { at: @at, source: @source, value: @value } }
