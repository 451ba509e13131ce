// A table of observations, each of which is totaled at every level.

part proofs/totals, proofs/votes

import ./answer { Answer, Found, Reason }
import ./ladder { Ladder, Level, equal_ladders_agree }
import ./poll { Poll, Vote }
import ./problem { Problem }
import ./scope { Label, Scope }
import ./search { Verdict, climb, end_alike, has_one_ending, is_first_that_decides }
import ./timeline { Band, Measure, Reading, Timeline }
import ./total { Total }
import ./window { Window }

// The key has a name from the narrowest tier of each hierarchy, in their order.
pub data Observation { key: List<Text>, value: Int, source: Text, at: Moment }

pub type Totals {
  pub readonly ladder: Ladder,
  pub readonly observations: Map<Text, Observation>,  // By id.

  // A scope only has a timeline while it has an observation.
  timelines: Map<Scope, Timeline>,
}
  // An observation counts once in each of its key's scopes, of which it has one at every level,
  // and nothing else counts.
  claim every _, observation in @observations {
    observation.key.size == @ladder.hierarchies.size
      and @ladder.widens_at_every_level(observation.key)
  }
  claim every scope: Scope {
    every measure: Measure {
      tally(@timelines, scope, measure) == observed(@observations, @ladder, scope, measure)
    }
  }
  claim every _, timeline in @timelines { timeline.tally(:all) > 0 }

  claim every pub method {
    if fails { identical(self, old self) }
  }
  claim every pub method except [lift_stop] { @ladder.has_stops_of(old @ladder) }

pub fn Totals.new(take ladder: Ladder) -> Totals {
  claim never panics
  claim identical(result.ladder, old ladder) and result.observations.is_empty()

  Totals { ladder, observations: Map(), timelines: Map() }
}

// An id that's in use is refused, so an observation that's delivered twice still counts once.
pub fn Totals.add(edit self, id: Str, take observation: Observation) fails Problem {
  claim never panics
  claim succeeds
    == (not (old @observations).has(id)
      and (old observation).key.size == @ladder.hierarchies.size
      and @ladder.widens_at_every_level((old observation).key))
  claim identical(@ladder, old @ladder)
  claim if succeeds {
    every other: Text {
      @observations.get(other)
        == if other == id { old observation } else { (old @observations).get(other) }
    }
  }

  if @observations.has(id) { fail :repeated_id(id) }

  scopes = @ladder.scopes_of(observation.key)
  for at, scope in scopes {
    invariant every _, timeline in @timelines { timeline.tally(:all) > 0 }
    invariant every other: Scope {
      every measure: Measure {
        tally(@timelines, other, measure)
          == tally(old @timelines, other, measure)
            + if scopes[..at].has(other) { measure.of(observation.reading()) } else { 0 }
      }
    }

    @timelines.get_or_insert(scope, Timeline()).add(observation.reading())
  }

  @observations[id] = observation
}

// Takes an observation out of every level and returns it, or returns none if the id isn't in use.
pub fn Totals.remove(edit self, id: Str) -> ignorable Observation? {
  claim never panics
  claim result == (old @observations).get(id)
  claim identical(@ladder, old @ladder)
  claim every other: Text {
    @observations.get(other) == if other == id { none } else { (old @observations).get(other) }
  }

  observation = try @observations.swap_remove(id)
  scopes = @ladder.scopes_of(observation.key) catch _ {
    panic("the key was accepted once, and its names can't be taken out")
  }

  for at, scope in scopes {
    invariant every _, timeline in @timelines { timeline.tally(:all) > 0 }
    invariant every other: Scope {
      every measure: Measure {
        tally(@timelines, other, measure)
          == tally(old @timelines, other, measure)
            - if scopes[..at].has(other) { measure.of(observation.reading()) } else { 0 }
      }
    }

    edit timeline = @timelines[scope]
    timeline.remove(observation.reading())
    if timeline.is_empty() { @timelines.swap_remove(scope) }
  }

  observation
}

// Removes the observations that match, and returns how many did. Nothing is removed just for being
// old, so a long-running program frees its memory with this.
pub fn Totals.remove_where(edit self, matches: pure fn(Observation) -> Bool) -> ignorable Size {
  claim never panics
  claim result == (old @observations).values().count(each => matches(each))
  claim identical(@ladder, old @ladder)
  claim every id: Text {
    @observations.get(id)
      == if (old @observations).get(id) is some(was) and not matches(was) { was } else { none }
  }

  var ids = List<Text>()
  for id, observation in @observations {
    if matches(observation) { ids.push(id) }
  }

  for at, id in ids {
    invariant every other: Text {
      @observations.get(other)
        == if ids[..at].has(other) { none } else { (old @observations).get(other) }
    }

    @remove(id)
  }

  ids.size
}

// Adds a name at a tier, followed by the names above it.
pub fn Totals.add_path(edit self, tier: Str, path: [Text]) fails Problem {
  claim never panics
  claim succeeds == (old @ladder).accepts_path(tier, path)
  claim if succeeds { @ladder.is_with_path(old @ladder, tier, path) }
  claim identical(@observations, old @observations)

  @ladder.add_path(tier, path)
}

// Takes a name out of a tier. It's refused while the name has a name beneath it, or a stop names
// it, or it's in the key of an observation of any date. This looks through the whole table.
pub fn Totals.remove_name(edit self, tier: Str, name: Str) fails Problem {
  // This is `label` again, since the claims can't use the code's locals, nor the code theirs.
  spec named = Label { tier, name }

  claim never panics
  claim succeeds
    == ((old @ladder).accepts_removal(named)
      and every _, each in @observations { not (old @ladder).is_in_key(named, each.key) })
  claim if succeeds { @ladder.is_without(old @ladder, named) }
  claim identical(@observations, old @observations) and identical(@ladder.stops, old @ladder.stops)
  claim every key: List<Text> {
    if not (old @ladder).is_in_key(named, key) { @ladder.widens_like(old @ladder, key) }
  }

  label = Label { tier, name }
  position = @ladder.check_removal(label)

  // A key only has names of the narrowest tiers.
  if position.depth == 0 and @observations.any((_, each) => each.key[position.part] == name) {
    fail :name_in_use(label, :observation)
  }

  spec before = @ladder
  @ladder.remove_name(position, name)
  proof observed_alike(@observations, @ladder, before)
}

// Ends every search that reaches this scope. Its observations still count in other scopes.
// It's refused while a stop with another note stands there.
pub fn Totals.stop(edit self, scope: Scope, take note: Text) fails Problem {
  claim never panics
  claim succeeds == (old @ladder).accepts_stop(scope, old note)
  claim if succeeds { @ladder.is_with_stop(old @ladder, scope, old note) }
  claim identical(@observations, old @observations)

  @ladder.stop(scope, note)
}

// Returns the stop's note, or none if there was no stop.
pub fn Totals.lift_stop(edit self, scope: Scope) -> ignorable Text? fails Problem {
  claim never panics
  claim succeeds == (old @ladder).accepts_scope(scope)
  claim if succeeds { @ladder.is_with_stop(old @ladder, scope, none) }
  claim if succeeds { (old @ladder).holds_at((old @ladder).stops, scope, result) }
  claim identical(@observations, old @observations)

  @ladder.lift_stop(scope)
}

// At each level, only the observations that are fresh count, toward the sources and the total.
pub fn Totals.lookup(self, key: [Text], now: Moment) -> Answer<Total> fails Problem {
  claim never panics
  claim fails == (key.size != @ladder.hierarchies.size)
  claim if succeeds { @is_right(result, key, now) }
  claim if succeeds and result.outcome is :found(found) { @has_fresh_observation(found, now) }

  // This follows from `is_right`, but by lemmas that a caller can't cite (see test/callers.sh).
  claim if succeeds and result.outcome is :found(found) { @rests_on_its_sources(found) } by {
    if succeeds { a_total_has_its_sources(self, key, now, result) }
  }

  @ladder.check_key(key)
  climb(@ladder, key, (level, scope) => @judge(level, scope, now))
}

// Ends where `lookup` does, with the same misses, but gives each source there one vote.
pub fn Totals.lookup_by_vote(self, key: [Text], now: Moment) -> Answer<Poll> fails Problem {
  claim never panics
  claim fails == (key.size != @ladder.hierarchies.size)
  claim if succeeds { @is_right_by_vote(result, key, now) }

  // These follow from that, but by lemmas that a caller can't cite (see test/callers.sh).
  claim if succeeds and @lookup(key, now) returns plain { end_alike(plain, result) } by {
    if succeeds and @lookup(key, now) returns plain {
      same_ending(self, self, key, now, plain, result)
    }
  }

  claim if succeeds and result.outcome is :found(found) { @suits_its_level(found) } by {
    if succeeds and result.outcome is :found(found) { a_poll_suits_its_level(self, found, now) }
  }

  claim every bad: Set<Text> {
    if succeeds and result.outcome is :found(found) { @outvotes(bad, found, now) }
  } by {
    if succeeds and result.outcome is :found(found) { a_poll_outvotes(self, bad, found, now) }
  }

  @ladder.check_key(key)
  climb(@ladder, key, (level, scope) => @judge_by_vote(level, scope, now))
}

fn Totals.judge(self, level: Level, scope: Scope, now: Moment) -> Verdict<Total> {
  claim never panics
  claim @bears_out(level, scope, now, result)

  // Votes take far longer to work out than a total, so only a level with a limit does that.
  verdict = @judge_evidence(level, scope, now)
  if verdict is :qualifies(_) and level.max_spread is not none {
    if @judge_spread(level, scope, now) is :falls_short(reason) { return :falls_short(reason) }
  }

  verdict
}

fn Totals.judge_by_vote(self, level: Level, scope: Scope, now: Moment) -> Verdict<Poll> {
  claim never panics
  claim @bears_out_by_vote(level, scope, now, result)

  if @judge_evidence(level, scope, now) is :falls_short(reason) { return :falls_short(reason) }
  @judge_spread(level, scope, now)
}

// Judges a scope by all that a level asks for, except its limit on spread.
fn Totals.judge_evidence(self, level: Level, scope: Scope, now: Moment) -> Verdict<Total> {
  claim never panics
  claim @bears_out(Level { ..level, max_spread: none }, scope, now, result)

  prove @measure(scope, :all) <= @observations.size
  timeline = @timelines.get(scope) else return :falls_short(:no_entry)
  window = Window { now, max_age: level.max_age }
  total = timeline.total(window) else {
    latest = timeline.latest(now) else return :falls_short(:in_future)
    return :falls_short(:too_old(now - latest))
  }

  sources = timeline.count_sources(window, level.min_sources)
  if sources < level.min_sources {
    return :falls_short(:too_few_sources(sources, level.min_sources))
  }

  :qualifies(total)
}

// Works out the votes of a scope that has enough evidence, and applies any limit on their spread.
fn Totals.judge_spread(self, level: Level, scope: Scope, now: Moment) -> Verdict<Poll> {
  proved require @measure(scope, :count(Window { now, max_age: level.max_age })) > 0

  poll = @poll(scope, Window { now, max_age: level.max_age })
  if level.max_spread is some(limit) and poll.spread_over(limit) is some(reason) {
    return :falls_short(reason)
  }

  :qualifies(poll)
}

fn Totals.poll(self, scope: Scope, window: Window) -> Poll {
  proved require @measure(scope, :count(window)) > 0
  claim never panics
  claim @is_poll(result, scope, window)

  timeline = @timelines[scope]
  newest = timeline.latest(window.now) else panic("the window has an observation")
  values = timeline.values_by_source(window)
  proof lists_each_source(self, scope, window, values)
  poll = Poll.of(values, newest)
  prove every vote in poll.votes { @is_vote(vote, scope, window) } by {
    a_middle_is_a_vote(self, scope, window, values, vote)
  }

  poll
}

fn Observation.reading(self) -> Reading { Reading { at: @at, source: @source, value: @value } }

// The claims are written in terms of these definitions, which are never compiled. The first few
// say what a lookup promises, and the rest say what's true of one scope.

// Whether an answer is from the first level that decides, with a true reason for each miss.
spec fn Totals.is_right(self, answer: Answer<Total>, key: [Text], now: Moment) -> Bool {
  is_first_that_decides(
    answer,
    @ladder,
    key,
    (level, scope, verdict) => @bears_out(level, scope, now, verdict),
  )
}

spec fn Totals.is_right_by_vote(self, answer: Answer<Poll>, key: [Text], now: Moment) -> Bool {
  is_first_that_decides(
    answer,
    @ladder,
    key,
    (level, scope, verdict) => @bears_out_by_vote(level, scope, now, verdict),
  )
}

// No value comes out of thin air, or from the future, or from past the level's age limit. This
// doesn't go by `Window` or `bears_out`, so that it can't share a mistake with them.
spec fn Totals.has_fresh_observation(self, found: Found<Total>, now: Moment) -> Bool {
  level = @ladder.levels.get(found.level) else return false
  any _, observation in @observations {
    @ladder.is_scope_of(found.scope, observation.key)
      and observation.at <= now
      and (level.max_age is not some(limit) or now - observation.at <= limit)
  }
}

// Each of the sources that the level asks for has an observation in the total, and one source can't
// pass for several, however much it reports.
spec fn Totals.rests_on_its_sources(self, found: Found<Total>) -> Bool {
  level = @ladder.levels.get(found.level) else return false
  found.value.count >= level.min_sources
    and (level.min_sources < 2 or every source: Text { @has_other_source(found.scope, source) })
}

spec fn Totals.has_other_source(self, scope: Scope, source: Str) -> Bool {
  any _, observation in @observations {
    @ladder.is_scope_of(scope, observation.key) and observation.source != source
  }
}

// A median never rests on too few votes, or on votes that are too far apart.
spec fn Totals.suits_its_level(self, found: Found<Poll>) -> Bool {
  level = @ladder.levels.get(found.level) else return false
  poll = found.value
  poll.votes.size >= level.min_sources
    and poll.low <= poll.median <= poll.high
    and (level.max_spread is not some(limit) or poll.is_within(limit))
}

// If fewer than half of the sources at the answering level are bad, then whatever and however much
// they report, the median lies between two fresh values that the others reported there.
spec fn Totals.outvotes(self, bad: Set<Text>, found: Found<Poll>, now: Moment) -> Bool {
  poll = found.value
  if 2 * bad.size >= poll.votes.size { return true }

  level = @ladder.levels.get(found.level) else return false
  window = Window { now, max_age: level.max_age }
  others = @observations.values().filter(
    each => @ladder.is_scope_of(found.scope, each.key)
      and window.has(each.at)
      and not bad.has(each.source)
  )

  others.any(each => each.value <= poll.median) and others.any(each => each.value >= poll.median)
}

// A measure of a scope, worked out from the observations themselves.
spec fn observed(
  observations: Map<Text, Observation>,
  ladder: Ladder,
  scope: Scope,
  measure: Measure,
) -> Int {
  observations.values().sum(each => if ladder.is_scope_of(scope, each.key) {
    measure.of(Reading { at: each.at, source: each.source, value: each.value })
  } else {
    0
  })
}

// The same, as it's kept.
spec fn tally(timelines: Map<Scope, Timeline>, scope: Scope, measure: Measure) -> Int {
  if timelines.get(scope) is some(timeline) { timeline.tally(measure) } else { 0 }
}

spec fn Totals.measure(self, scope: Scope, measure: Measure) -> Int {
  observed(@observations, @ladder, scope, measure)
}

// Whether these are the sources of a scope's observations in a window.
spec fn Totals.are_sources(self, sources: SpecSet<Text>, scope: Scope, window: Window) -> Bool {
  every source: Text {
    sources.has(source) == (@measure(scope, :count_from(source, window)) > 0)
  }
}

// Whether a verdict is true of the observations in a scope.
spec fn Totals.bears_out(
  self,
  level: Level,
  scope: Scope,
  now: Moment,
  verdict: Verdict<Total>,
) -> Bool {
  window = Window { now, max_age: level.max_age }
  fresh = @measure(scope, :count(window))
  match verdict {
    :qualifies(total) => total.count == fresh
      and total.sum == @measure(scope, :sum(window))
      and @has_enough_sources(level, scope, window)
      and (level.max_spread is not some(limit)
        or any poll: Poll { @is_poll(poll, scope, window) and poll.is_within(limit) })
    :falls_short(:no_entry) => @measure(scope, :all) == 0
    :falls_short(:in_future) => @measure(scope, :all) > 0
      and fresh == 0
      and @measure(scope, :count(Window { now, max_age: none })) == 0
    :falls_short(:too_old(age)) => fresh == 0 and every limit: Duration {
      (@measure(scope, :count(Window { now, max_age: limit })) > 0) == (limit >= age)
    }
    :falls_short(:too_few_sources(found, needed)) => fresh > 0
      and needed == level.min_sources
      and found < needed
      and every sources: SpecSet<Text> {
        if @are_sources(sources, scope, window) { sources.size() == found }
      }
    :falls_short(:too_much_spread(low, median, high, limit)) => fresh > 0
      and @has_enough_sources(level, scope, window)
      and level.max_spread == limit
      and any poll: Poll {
        @is_poll(poll, scope, window)
          and not poll.is_within(limit)
          and (poll.low, poll.median, poll.high) == (low, median, high)
      }
    :falls_short(:unknown_name(_)) => false
  }
}

// The same for a lookup by vote, in which only the value is different.
spec fn Totals.bears_out_by_vote(
  self,
  level: Level,
  scope: Scope,
  now: Moment,
  verdict: Verdict<Poll>,
) -> Bool {
  match verdict {
    :qualifies(poll) => @is_poll(poll, scope, Window { now, max_age: level.max_age })
      and any total: Total { @bears_out(level, scope, now, :qualifies(total)) }
    :falls_short(reason) => @bears_out(level, scope, now, :falls_short(reason))
  }
}

spec fn Totals.has_enough_sources(self, level: Level, scope: Scope, window: Window) -> Bool {
  every sources: SpecSet<Text> {
    if @are_sources(sources, scope, window) { sources.size() >= level.min_sources }
  }
}

// Whether this is the poll of a scope's observations in a window.
spec fn Totals.is_poll(self, poll: Poll, scope: Scope, window: Window) -> Bool {
  opaque

  has_each_source_once = poll.votes.all_distinct(vote => vote.source) and every source: Text {
    (@measure(scope, :count_from(source, window)) > 0)
      == any vote in poll.votes { vote.source == source }
  }

  // A window that ends at the same time has an observation just if it has the newest.
  has_newest = window.has(poll.newest) and every max_age: Duration? {
    (@measure(scope, :count(Window { ..window, max_age })) > 0)
      == Window { ..window, max_age }.has(poll.newest)
  }

  has_each_source_once
    and has_newest
    and poll.follows_from_its_votes()
    and every vote in poll.votes { @is_vote(vote, scope, window) }
}

spec fn Totals.is_vote(self, vote: Vote, scope: Scope, window: Window) -> Bool {
  vote.is_middle(
    @measure(scope, :count_from(vote.source, window)),
    @measure(scope, :count_in(:below(vote.value), vote.source, window)),
    @measure(scope, :count_in(:above(vote.value), vote.source, window)),
  )
}
