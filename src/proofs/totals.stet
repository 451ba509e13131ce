// The lemmas about totals. Those about votes are in votes.stet.

part of totals

// An answer depends only on which levels, paths, stops and observations there are. It doesn't
// matter in what order the last three came, or what else has come and gone.
pub proof fn history_is_ignored(a: Totals, b: Totals, key: [Text], now: Moment) {
  require a.ladder == b.ladder, a.observations == b.observations
  claim if a.lookup(key, now) returns first and b.lookup(key, now) returns second {
    first == second
  }

  if a.lookup(key, now) returns first and b.lookup(key, now) returns second {
    same_answer(a, b, key, now, first, second)
  }
}

spec fn Totals.is_right(self, answer: Answer<Total>, key: [Text], now: Moment) -> Bool {
  is_first_that_decides(
    answer,
    @ladder,
    key,
    (level, scope, verdict) => @bears_out(level, scope, now, verdict),
  )
}

proof fn same_answer(
  a: Totals,
  b: Totals,
  key: [Text],
  now: Moment,
  first: Answer<Total>,
  second: Answer<Total>,
) {
  require a.ladder == b.ladder, a.observations == b.observations
  require a.is_right(first, key, now), b.is_right(second, key, now)
  claim first == second

  prove every level: Level {
    every scope: Scope {
      every x: Verdict<Total> {
        every y: Verdict<Total> {
          if a.bears_out(level, scope, now, x) and b.bears_out(level, scope, now, y) { x == y }
        }
      }
    }
  } by {
    same_verdict(a, b, level, scope, now, x, y)
  }

  is_right_on_an_equal_ladder(b, a.ladder, key, now, second)
  has_one_answer(
    first,
    second,
    a.ladder,
    key,
    (level, scope, verdict) => a.bears_out(level, scope, now, verdict),
    (level, scope, verdict) => b.bears_out(level, scope, now, verdict),
  )
}

// As a step of `same_answer`, this takes a long search.
proof fn is_right_on_an_equal_ladder(
  table: Totals,
  ladder: Ladder,
  key: [Text],
  now: Moment,
  answer: Answer<Total>,
) {
  require ladder == table.ladder, table.is_right(answer, key, now)
  claim is_first_that_decides(
    answer,
    ladder,
    key,
    (level, scope, verdict) => table.bears_out(level, scope, now, verdict),
  )

  equal_ladders_agree(ladder, table.ladder)
}

proof fn same_verdict(
  a: Totals,
  b: Totals,
  level: Level,
  scope: Scope,
  now: Moment,
  x: Verdict<Total>,
  y: Verdict<Total>,
) {
  require a.ladder == b.ladder, a.observations == b.observations
  require a.bears_out(level, scope, now, x), b.bears_out(level, scope, now, y)
  claim x == y

  same_measures(a, b, scope)
  window = Window { now, max_age: level.max_age }
  sources = a.sources_in(scope, window)
  prove a.are_sources(sources, scope, window) and b.are_sources(sources, scope, window)
  prove every first: Poll {
    every second: Poll {
      if a.is_poll(first, scope, window) and b.is_poll(second, scope, window) { first == second }
    }
  } by {
    has_one_poll(a, b, scope, window, first, second)
  }

  counts_are_bounded(a, scope, now)
  if x is :falls_short(:too_old(age)) {
    prove a.measure(scope, :count(Window { now, max_age: age })) > 0
  }

  if y is :falls_short(:too_old(age)) {
    prove a.measure(scope, :count(Window { now, max_age: age })) > 0
  }

  prove x == y by { cases x }
}

proof fn same_measures(a: Totals, b: Totals, scope: Scope) {
  require a.ladder == b.ladder, a.observations == b.observations
  claim every measure: Measure { a.measure(scope, measure) == b.measure(scope, measure) } by {
    equal_ladders_agree(a.ladder, b.ladder)
    prove every key: List<Text> { a.ladder.covers(scope, key) == b.ladder.covers(scope, key) }
    prove observed(b.observations, a.ladder, scope, measure)
      == observed(b.observations, b.ladder, scope, measure)
    permutation_of_equal_maps(a.observations, b.observations)
  }
}

proof fn counts_are_bounded(table: Totals, scope: Scope, now: Moment) {
  spec past = table.measure(scope, :count(Window { now, max_age: none }))
  claim past <= table.measure(scope, :all)
  claim every max_age: Duration? {
    0 <= table.measure(scope, :count(Window { now, max_age })) <= past
  }
}

// What `bears_out` says of every set of a scope's sources would be empty if there were no such set.
spec fn Totals.sources_in(self, scope: Scope, window: Window) -> SpecSet<Text> {
  claim @are_sources(result, scope, window)

  SpecSet.of(@observations.values().map(each => each.source))
    .filter(source => @measure(scope, :count_from(source, window)) > 0)
}

proof fn one_source_is_not_two(
  table: Totals,
  level: Level,
  scope: Scope,
  now: Moment,
  total: Total,
) {
  require table.bears_out(level, scope, now, :qualifies(total)), level.min_sources >= 2
  claim every source: Text { table.has_other_source(scope, source) }

  window = Window { now, max_age: level.max_age }
  prove every source: Text { table.has_other_source(scope, source) } by {
    if not table.has_other_source(scope, source) {
      prove table.measure(scope, :count_from(source, window)) > 0
      prove table.are_sources(SpecSet<Text>().with_key(source), scope, window)
    }
  }
}

proof fn each_source_is_counted(
  table: Totals,
  level: Level,
  scope: Scope,
  now: Moment,
  total: Total,
) {
  require table.bears_out(level, scope, now, :qualifies(total))
  claim total.count >= level.min_sources

  window = Window { now, max_age: level.max_age }
  fresh = table.observations.values()
    .filter(each => table.ladder.covers(scope, each.key) and window.has(each.at))
  prove fresh.size == table.measure(scope, :count(window))
  sources = table.sources_in(scope, window)
  reporters = fresh.map(each => each.source)
  prove every source in sources.keys() { reporters.has(source) } by {
    prove table.measure(scope, :count_from(source, window)) > 0
    prove any each in fresh { each.source == source }
  }

  pigeonhole(sources.keys(), source => source, reporters)
}
