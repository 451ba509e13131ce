// The lemmas about totals. Those about votes are in votes.stet.

part of totals

// An answer, by either kind of lookup, depends only on which levels, paths, stops and observations
// there are. It doesn't matter in what order the last three came, or what else has come and gone.
pub proof fn history_is_ignored(a: Totals, b: Totals, key: [Text], now: Moment) {
  require a.ladder == b.ladder, a.observations == b.observations
  claim if a.lookup(key, now) returns first and b.lookup(key, now) returns second {
    first == second
  }

  claim if a.lookup_by_vote(key, now) returns first and b.lookup_by_vote(key, now) returns second {
    first == second
  }

  equal_ladders_agree(a.ladder, b.ladder)
  same_answers(a, b, key, now)
}

// A key's answers depend only on the observations and their scopes, and on the levels, scopes and
// stops that it tries. So they don't depend on a name that neither it nor an observation has.
internal proof fn same_answers(a: Totals, b: Totals, key: [Text], now: Moment) {
  require a.observations == b.observations
  require every _, each in a.observations { a.ladder.widens_like(b.ladder, each.key) }
  claim if a.lookup(key, now) returns first and b.lookup(key, now) returns second {
    if a.ladder.searches_like(b.ladder, key) { first == second }
  }

  claim if a.lookup_by_vote(key, now) returns first and b.lookup_by_vote(key, now) returns second {
    if a.ladder.searches_like(b.ladder, key) { first == second }
  }

  same_measures(a, b)
  if a.ladder.searches_like(b.ladder, key) {
    if a.lookup(key, now) returns first and b.lookup(key, now) returns second {
      same_ending(a, b, key, now, first, second)
    }

    // A total is spelled out by the measures, but it takes a lemma to show that a poll is.
    if a.lookup_by_vote(key, now) returns first and b.lookup_by_vote(key, now) returns second {
      same_ending(a, b, key, now, first, second)
      if first.outcome is :found(x) and second.outcome is :found(y) {
        window = Window { now, max_age: a.ladder.levels[x.level].max_age }
        has_one_poll(a, b, x.scope, window, x.value, y.value)
      }
    }
  }
}

// Whether another table counts the same in every scope, which is all that a verdict depends on.
spec fn Totals.measures_like(self, other: Totals) -> Bool {
  every scope: Scope {
    every measure: Measure { @measure(scope, measure) == other.measure(scope, measure) }
  }
}

// Whether a scope falls short for this reason, or qualifies if there's none.
spec fn Totals.has_reason(self, level: Level, scope: Scope, now: Moment, reason: Reason?) -> Bool {
  if reason is some(given) {
    @bears_out(level, scope, now, :falls_short(given))
  } else {
    any total: Total { @bears_out(level, scope, now, :qualifies(total)) }
  }
}

// Whether an answer is right in all but its value, as one from either kind of lookup is.
spec fn Totals.ends_rightly<V: Owned>(self, answer: Answer<V>, key: [Text], now: Moment) -> Bool {
  is_first_that_decides(
    answer,
    @ladder,
    key,
    (level, scope, verdict) => @has_reason(level, scope, now, verdict.reason()),
  )
}

// The two answers may be from one table or two, and each from either kind of lookup.
proof fn same_ending<A: Owned, B: Owned>(
  a: Totals,
  b: Totals,
  key: [Text],
  now: Moment,
  first: Answer<A>,
  second: Answer<B>,
) {
  require a.measures_like(b), a.ladder.searches_like(b.ladder, key)
  require a.ends_rightly(first, key, now), b.ends_rightly(second, key, now)
  claim end_alike(first, second)

  prove every level: Level {
    every scope: Scope {
      every x: Reason? {
        every y: Reason? {
          if a.has_reason(level, scope, now, x) and b.has_reason(level, scope, now, y) { x == y }
        }
      }
    }
  } by {
    same_reason(a, b, level, scope, now, x, y)
  }

  has_one_ending(
    first,
    second,
    a.ladder,
    b.ladder,
    key,
    (level, scope, verdict) => a.has_reason(level, scope, now, verdict.reason()),
    (level, scope, verdict) => b.has_reason(level, scope, now, verdict.reason()),
  )
}

proof fn same_reason(
  a: Totals,
  b: Totals,
  level: Level,
  scope: Scope,
  now: Moment,
  x: Reason?,
  y: Reason?,
) {
  require a.measures_like(b)
  require a.has_reason(level, scope, now, x), b.has_reason(level, scope, now, y)
  claim x == y

  prove every first: Verdict<Total> {
    every second: Verdict<Total> {
      if a.bears_out(level, scope, now, first) and b.bears_out(level, scope, now, second) {
        first == second
      }
    }
  } by {
    same_verdict(a, b, level, scope, now, first, second)
  }
}

proof fn same_verdict(
  a: Totals,
  b: Totals,
  level: Level,
  scope: Scope,
  now: Moment,
  x: Verdict<Total>,
  y: Verdict<Total>,
) {
  require a.measures_like(b)
  require a.bears_out(level, scope, now, x), b.bears_out(level, scope, now, y)
  claim x == y

  window = Window { now, max_age: level.max_age }
  sources = a.sources_in(scope, window)
  prove a.are_sources(sources, scope, window) and b.are_sources(sources, scope, window)
  prove every first: Poll {
    every second: Poll {
      if a.is_poll(first, scope, window) and b.is_poll(second, scope, window) { first == second }
    }
  } by {
    has_one_poll(a, b, scope, window, first, second)
  }

  counts_are_bounded(a, scope, now)
  if x is :falls_short(:too_old(age)) {
    prove a.measure(scope, :count(Window { now, max_age: age })) > 0
  }

  if y is :falls_short(:too_old(age)) {
    prove a.measure(scope, :count(Window { now, max_age: age })) > 0
  }

  prove x == y by { cases x }
}

proof fn same_measures(a: Totals, b: Totals) {
  require a.observations == b.observations
  require every _, each in a.observations { a.ladder.widens_like(b.ladder, each.key) }
  claim a.measures_like(b)

  observed_alike(a.observations, a.ladder, b.ladder)
  prove every scope: Scope {
    every measure: Measure { a.measure(scope, measure) == b.measure(scope, measure) }
  } by {
    permutation_of_equal_maps(a.observations, b.observations)
  }
}

proof fn observed_alike(observations: Map<Text, Observation>, a: Ladder, b: Ladder) {
  require every _, each in observations { a.widens_like(b, each.key) }
  claim every scope: Scope {
    every measure: Measure {
      observed(observations, a, scope, measure) == observed(observations, b, scope, measure)
    }
  }
}

proof fn counts_are_bounded(table: Totals, scope: Scope, now: Moment) {
  spec past = table.measure(scope, :count(Window { now, max_age: none }))
  claim past <= table.measure(scope, :all)
  claim every max_age: Duration? {
    0 <= table.measure(scope, :count(Window { now, max_age })) <= past
  }
}

// What `bears_out` says of every set of a scope's sources would be empty if there were no such set.
spec fn Totals.sources_in(self, scope: Scope, window: Window) -> SpecSet<Text> {
  claim @are_sources(result, scope, window)

  SpecSet.of(@observations.values().map(each => each.source))
    .filter(source => @measure(scope, :count_from(source, window)) > 0)
}

proof fn a_total_has_its_sources(table: Totals, key: [Text], now: Moment, answer: Answer<Total>) {
  require table.is_right(answer, key, now)
  claim if answer.outcome is :found(found) { table.rests_on_its_sources(found) }

  if answer.outcome is :found(found) {
    level = table.ladder.levels[found.level]
    each_source_is_counted(table, level, found.scope, now, found.value)
    if level.min_sources >= 2 {
      one_source_is_not_two(table, level, found.scope, now, found.value)
    }
  }
}

proof fn one_source_is_not_two(
  table: Totals,
  level: Level,
  scope: Scope,
  now: Moment,
  total: Total,
) {
  require table.bears_out(level, scope, now, :qualifies(total)), level.min_sources >= 2
  claim every source: Text { table.has_other_source(scope, source) }

  window = Window { now, max_age: level.max_age }
  prove every source: Text { table.has_other_source(scope, source) } by {
    if not table.has_other_source(scope, source) {
      prove table.measure(scope, :count_from(source, window)) > 0
      prove table.are_sources(SpecSet<Text>().with_key(source), scope, window)
    }
  }
}

proof fn each_source_is_counted(
  table: Totals,
  level: Level,
  scope: Scope,
  now: Moment,
  total: Total,
) {
  require table.bears_out(level, scope, now, :qualifies(total))
  claim total.count >= level.min_sources

  window = Window { now, max_age: level.max_age }
  fresh = table.observations.values()
    .filter(each => table.ladder.is_scope_of(scope, each.key) and window.has(each.at))
  prove fresh.size == table.measure(scope, :count(window))
  sources = table.sources_in(scope, window)
  reporters = fresh.map(each => each.source)
  prove every source in sources.keys() { reporters.has(source) } by {
    prove table.measure(scope, :count_from(source, window)) > 0
    prove any each in fresh { each.source == source }
  }

  pigeonhole(sources.keys(), source => source, reporters)
}
