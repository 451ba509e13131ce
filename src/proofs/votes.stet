// The lemmas about votes.

part of totals

proof fn a_poll_outvotes(table: Totals, bad: Set<Text>, found: Found<Poll>, now: Moment) {
  spec poll = found.value
  spec window = Window { now, max_age: table.ladder.levels[found.level].max_age }

  require found.level < table.ladder.levels.size, table.is_poll(poll, found.scope, window)

  claim table.outvotes(bad, found, now)

  if 2 * bad.size < poll.votes.size {
    // At least half of the votes are at most the median, and at least half are at least it.
    middle = (poll.votes.size - 1) / 2
    lower = a_good_vote(poll.votes[..middle + 1], bad)
    upper = a_good_vote(poll.votes[middle..], bad)
    prove lower.value <= poll.median <= upper.value
    a_vote_was_reported(table, found.scope, window, lower)
    a_vote_was_reported(table, found.scope, window, upper)
  }
}

spec fn a_good_vote(votes: [Vote], bad: Set<Text>) -> Vote {
  require votes.all_distinct(vote => vote.source), votes.size > bad.size
  claim votes.has(result) and not bad.has(result.source)

  if votes.first_where(vote => not bad.has(vote.source)) is some(good) { return good }
  proof pigeonhole(votes, vote => vote.source, bad.keys())
  votes[0]
}

proof fn a_vote_was_reported(table: Totals, scope: Scope, window: Window, vote: Vote) {
  require table.is_vote(vote, scope, window)
  claim any each in table.observations.values() {
    table.ladder.is_scope_of(scope, each.key)
      and window.has(each.at)
      and each.source == vote.source
      and each.value == vote.value
  }

  prove table.measure(scope, :count_in(:below(vote.value), vote.source, window))
      + table.measure(scope, :count_in(:above(vote.value), vote.source, window))
    < table.measure(scope, :count_from(vote.source, window))
}

proof fn a_poll_suits_its_level(table: Totals, found: Found<Poll>, now: Moment) {
  spec poll = found.value
  spec level = table.ladder.levels[found.level]

  require found.level < table.ladder.levels.size
  require table.bears_out_by_vote(level, found.scope, now, :qualifies(poll))

  claim table.suits_its_level(found)

  window = Window { now, max_age: level.max_age }
  sources = table.sources_in(found.scope, window)
  pigeonhole(sources.keys(), source => source, poll.votes.map(vote => vote.source))
  prove every other: Poll {
    if table.is_poll(other, found.scope, window) { other == poll }
  } by {
    has_one_poll(table, table, found.scope, window, other, poll)
  }
}

proof fn has_one_poll(a: Totals, b: Totals, scope: Scope, window: Window, x: Poll, y: Poll) {
  require a.measures_like(b)
  require a.is_poll(x, scope, window), b.is_poll(y, scope, window)
  claim x == y

  // The second has all of the first's votes.
  has_the_same_votes(a, scope, window, x, y)

  // The first has all of the second's, and both are in order.
  has_the_same_votes(a, scope, window, y, x)
  same_members_sorted(x.votes, y.votes, (first, second) => first.is_before(second))
  prove a.measure(scope, :count(Window { ..window, max_age: window.now - x.newest })) > 0
  prove a.measure(scope, :count(Window { ..window, max_age: window.now - y.newest })) > 0
}

proof fn has_the_same_votes(table: Totals, scope: Scope, window: Window, x: Poll, y: Poll) {
  require table.is_poll(x, scope, window), table.is_poll(y, scope, window)
  claim every vote in x.votes { y.votes.has(vote) } by {
    prove every other in y.votes {
      if other.source == vote.source { other == vote }
    } by {
      has_one_vote(table, scope, window, vote, other)
      has_one_vote(table, scope, window, other, vote)
    }
  }
}

// If a source had two middles, each of its values would be above the lesser or below the greater.
// But at most half are the first, and fewer than half are the second.
proof fn has_one_vote(table: Totals, scope: Scope, window: Window, x: Vote, y: Vote) {
  require table.is_vote(x, scope, window), table.is_vote(y, scope, window), x.source == y.source
  claim x.value >= y.value

  prove if x.value < y.value {
    table.measure(scope, :count_from(x.source, window))
      <= table.measure(scope, :count_in(:above(x.value), x.source, window))
        + table.measure(scope, :count_in(:below(y.value), x.source, window))
  }
}

// Whether these are the values that each source has in a scope and a window.
spec fn Totals.are_values(
  self,
  values: Map<Text, List<Int>>,
  scope: Scope,
  window: Window,
) -> Bool {
  (every _, listed in values { listed.size > 0 }) and every source: Text {
    every band: Band {
      band.count_in(values, source) == @measure(scope, :count_in(band, source, window))
    }
  }
}

proof fn lists_each_source(
  table: Totals,
  scope: Scope,
  window: Window,
  values: Map<Text, List<Int>>,
) {
  require table.are_values(values, scope, window), table.measure(scope, :count(window)) > 0
  claim values.size > 0
  claim every source: Text {
    values.has(source) == (table.measure(scope, :count_from(source, window)) > 0)
  }

  prove every source: Text {
    values.has(source) == (table.measure(scope, :count_from(source, window)) > 0)
  } by {
    prove table.measure(scope, :count_from(source, window))
      == table.measure(scope, :count_in(:every_value, source, window))
  }

  if table.observations.values()
        .first_where(each => table.ladder.is_scope_of(scope, each.key) and window.has(each.at))
      is some(fresh) {
    prove table.measure(scope, :count_from(fresh.source, window)) > 0
  }
}

proof fn a_middle_is_a_vote(
  table: Totals,
  scope: Scope,
  window: Window,
  values: Map<Text, List<Int>>,
  vote: Vote,
) {
  require table.are_values(values, scope, window)
  require values.get(vote.source) is some(listed) and vote.is_middle_of(listed)
  claim table.is_vote(vote, scope, window)

  prove table.measure(scope, :count_from(vote.source, window))
    == table.measure(scope, :count_in(:every_value, vote.source, window))
  prove Band.every_value.count_in(values, vote.source) == vote.count
  prove 2 * Band.below(vote.value).count_in(values, vote.source) < vote.count
  prove 2 * Band.above(vote.value).count_in(values, vote.source) <= vote.count
}
