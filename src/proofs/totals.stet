// The lemmas about totals.

part of totals

// An answer depends only on which levels, paths, stops and observations there are. It doesn't
// matter in what order the last three came, or what else has come and gone.
pub proof fn history_is_ignored(a: Totals, b: Totals, key: [Text], now: Moment) {
  require a.ladder == b.ladder, a.observations == b.observations
  claim if a.lookup(key, now) returns first and b.lookup(key, now) returns second {
    first == second
  }

  if a.lookup(key, now) returns first and b.lookup(key, now) returns second {
    same_answer(a, b, key, now, first, second)
  }
}

spec fn Totals.is_right(self, answer: Answer<Total>, key: [Text], now: Moment) -> Bool {
  is_first_that_decides(
    answer,
    @ladder,
    key,
    (level, scope, verdict) => @bears_out(level, scope, now, verdict),
  )
}

proof fn same_answer(
  a: Totals,
  b: Totals,
  key: [Text],
  now: Moment,
  first: Answer<Total>,
  second: Answer<Total>,
) {
  require a.ladder == b.ladder, a.observations == b.observations
  require a.is_right(first, key, now), b.is_right(second, key, now)
  claim first == second

  prove every level: Level {
    every scope: Scope {
      every x: Verdict<Total> {
        every y: Verdict<Total> {
          if a.bears_out(level, scope, now, x) and b.bears_out(level, scope, now, y) { x == y }
        }
      }
    }
  } by {
    same_verdict(a, b, level, scope, now, x, y)
  }

  is_right_on_an_equal_ladder(b, a.ladder, key, now, second)
  has_one_answer(
    first,
    second,
    a.ladder,
    key,
    (level, scope, verdict) => a.bears_out(level, scope, now, verdict),
    (level, scope, verdict) => b.bears_out(level, scope, now, verdict),
  )
}

// As a step of `same_answer`, this takes a long search.
proof fn is_right_on_an_equal_ladder(
  table: Totals,
  ladder: Ladder,
  key: [Text],
  now: Moment,
  answer: Answer<Total>,
) {
  require ladder == table.ladder, table.is_right(answer, key, now)
  claim is_first_that_decides(
    answer,
    ladder,
    key,
    (level, scope, verdict) => table.bears_out(level, scope, now, verdict),
  )

  equal_ladders_agree(ladder, table.ladder)
}

proof fn same_verdict(
  a: Totals,
  b: Totals,
  level: Level,
  scope: Scope,
  now: Moment,
  x: Verdict<Total>,
  y: Verdict<Total>,
) {
  require a.ladder == b.ladder, a.observations == b.observations
  require a.bears_out(level, scope, now, x), b.bears_out(level, scope, now, y)
  claim x == y

  same_measures(a, b, scope)
  window = Window { now, max_age: level.max_age }
  sources = a.sources_in(scope, window)
  prove a.are_sources(sources, scope, window) and b.are_sources(sources, scope, window)
  prove every first: Poll {
    every second: Poll {
      if a.is_poll(first, scope, window) and b.is_poll(second, scope, window) { first == second }
    }
  } by {
    same_poll(a, b, scope, window, first, second)
  }

  counts_are_bounded(a, scope, now)
  if x is :falls_short(:too_old(age)) {
    prove a.measure(scope, :count(Window { now, max_age: age })) > 0
  }

  if y is :falls_short(:too_old(age)) {
    prove a.measure(scope, :count(Window { now, max_age: age })) > 0
  }

  prove x == y by { cases x }
}

proof fn same_poll(a: Totals, b: Totals, scope: Scope, window: Window, x: Poll, y: Poll) {
  require a.ladder == b.ladder, a.observations == b.observations
  require a.is_poll(x, scope, window), b.is_poll(y, scope, window)
  claim x == y

  same_measures(a, b, scope)

  // The second has all of the first's votes.
  has_the_same_votes(a, scope, window, x, y)

  // The first has all of the second's, and both are in order.
  has_the_same_votes(a, scope, window, y, x)
  same_members_sorted(x.votes, y.votes, (first, second) => first.is_before(second))
  prove a.measure(scope, :count(Window { ..window, max_age: window.now - x.newest })) > 0
  prove a.measure(scope, :count(Window { ..window, max_age: window.now - y.newest })) > 0
}

proof fn has_the_same_votes(table: Totals, scope: Scope, window: Window, x: Poll, y: Poll) {
  require table.is_poll(x, scope, window), table.is_poll(y, scope, window)
  claim every vote in x.votes { y.votes.has(vote) } by {
    prove every other in y.votes {
      if other.source == vote.source { other == vote }
    } by {
      has_one_vote(table, scope, window, vote, other)
      has_one_vote(table, scope, window, other, vote)
    }
  }
}

// If a source had two middles, each of its values would be above the lesser or below the greater.
// But at most half are the first, and fewer than half are the second.
proof fn has_one_vote(table: Totals, scope: Scope, window: Window, x: Vote, y: Vote) {
  require table.is_vote(x, scope, window), table.is_vote(y, scope, window), x.source == y.source
  claim x.value >= y.value

  prove if x.value < y.value {
    table.measure(scope, :count_from(x.source, window))
      <= table.measure(scope, :count_in(:above(x.value), x.source, window))
        + table.measure(scope, :count_in(:below(y.value), x.source, window))
  }
}

// Whether these are the values that each source has in a scope and a window.
spec fn Totals.are_values(
  self,
  values: Map<Text, List<Int>>,
  scope: Scope,
  window: Window,
) -> Bool {
  (every _, listed in values { listed.size > 0 }) and every source: Text {
    every band: Band {
      band.count_in(values, source) == @measure(scope, :count_in(band, source, window))
    }
  }
}

proof fn lists_each_source(
  table: Totals,
  scope: Scope,
  window: Window,
  values: Map<Text, List<Int>>,
) {
  require table.are_values(values, scope, window), table.measure(scope, :count(window)) > 0
  claim values.size > 0
  claim every source: Text {
    values.has(source) == (table.measure(scope, :count_from(source, window)) > 0)
  }

  prove every source: Text {
    values.has(source) == (table.measure(scope, :count_from(source, window)) > 0)
  } by {
    prove table.measure(scope, :count_from(source, window))
      == table.measure(scope, :count_in(:every_value, source, window))
  }

  if table.observations.values()
        .first_where(each => table.ladder.covers(scope, each.key) and window.has(each.at))
      is some(fresh) {
    prove table.measure(scope, :count_from(fresh.source, window)) > 0
  }
}

proof fn a_middle_is_a_vote(
  table: Totals,
  scope: Scope,
  window: Window,
  values: Map<Text, List<Int>>,
  vote: Vote,
) {
  require table.are_values(values, scope, window)
  require values.get(vote.source) is some(listed) and vote.is_middle_of(listed)
  claim table.is_vote(vote, scope, window)

  prove table.measure(scope, :count_from(vote.source, window))
    == table.measure(scope, :count_in(:every_value, vote.source, window))
  prove Band.every_value.count_in(values, vote.source) == vote.count
  prove 2 * Band.below(vote.value).count_in(values, vote.source) < vote.count
  prove 2 * Band.above(vote.value).count_in(values, vote.source) <= vote.count
}

proof fn same_measures(a: Totals, b: Totals, scope: Scope) {
  require a.ladder == b.ladder, a.observations == b.observations
  claim every measure: Measure { a.measure(scope, measure) == b.measure(scope, measure) } by {
    equal_ladders_agree(a.ladder, b.ladder)
    prove every key: List<Text> { a.ladder.covers(scope, key) == b.ladder.covers(scope, key) }
    prove observed(b.observations, a.ladder, scope, measure)
      == observed(b.observations, b.ladder, scope, measure)
    permutation_of_equal_maps(a.observations, b.observations)
  }
}

proof fn counts_are_bounded(table: Totals, scope: Scope, now: Moment) {
  spec past = table.measure(scope, :count(Window { now, max_age: none }))
  claim past <= table.measure(scope, :all)
  claim every max_age: Duration? {
    0 <= table.measure(scope, :count(Window { now, max_age })) <= past
  }
}

// What `bears_out` says of every set of a scope's sources would be empty if there were no such set.
spec fn Totals.sources_in(self, scope: Scope, window: Window) -> SpecSet<Text> {
  claim @are_sources(result, scope, window)

  SpecSet.of(@observations.values().map(each => each.source))
    .filter(source => @measure(scope, :count_from(source, window)) > 0)
}

proof fn one_source_is_not_two(
  table: Totals,
  level: Level,
  scope: Scope,
  now: Moment,
  total: Total,
) {
  require table.bears_out(level, scope, now, :qualifies(total)), level.min_sources >= 2
  claim every source: Text { table.has_other_source(scope, source) }

  window = Window { now, max_age: level.max_age }
  prove every source: Text { table.has_other_source(scope, source) } by {
    if not table.has_other_source(scope, source) {
      prove table.measure(scope, :count_from(source, window)) > 0
      prove table.are_sources(SpecSet<Text>().with_key(source), scope, window)
    }
  }
}

proof fn each_source_is_counted(
  table: Totals,
  level: Level,
  scope: Scope,
  now: Moment,
  total: Total,
) {
  require table.bears_out(level, scope, now, :qualifies(total))
  claim total.count >= level.min_sources

  window = Window { now, max_age: level.max_age }
  fresh = table.observations.values()
    .filter(each => table.ladder.covers(scope, each.key) and window.has(each.at))
  prove fresh.size == table.measure(scope, :count(window))
  sources = table.sources_in(scope, window)
  reporters = fresh.map(each => each.source)
  prove every source in sources.keys() { reporters.has(source) } by {
    prove table.measure(scope, :count_from(source, window)) > 0
    prove any each in fresh { each.source == source }
  }

  pigeonhole(sources.keys(), source => source, reporters)
}
