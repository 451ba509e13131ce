// The lemmas about taking a name out of a table of observations.

part of totals

// A key's answer doesn't depend on the names that neither it nor any observation comes to.
internal proof fn same_total_found(a: Totals, b: Totals, key: [Text], now: Moment) {
  require a.counts_like(b)
  claim if a.lookup(key, now) returns first and b.lookup(key, now) returns second {
    if a.ladder.searches_like(b.ladder, key) { first == second }
  }

  if a.lookup(key, now) returns first
      and b.lookup(key, now) returns second
      and a.ladder.searches_like(b.ladder, key) {
    is_right_for_both(a, b, key, now, second)
    same_answer(a, a, key, now, first, second)
  }
}

internal proof fn same_poll_found(a: Totals, b: Totals, key: [Text], now: Moment) {
  require a.counts_like(b)
  claim if a.lookup_by_vote(key, now) returns first and b.lookup_by_vote(key, now) returns second {
    if a.ladder.searches_like(b.ladder, key) { first == second }
  }

  if a.lookup_by_vote(key, now) returns first
      and b.lookup_by_vote(key, now) returns second
      and a.ladder.searches_like(b.ladder, key) {
    is_right_by_vote_for_both(a, b, key, now, second)
    same_answer_by_vote(a, a, key, now, first, second)
  }
}

// Whether another table has the same observations, each in the same scopes.
internal spec fn Totals.counts_like(self, other: Totals) -> Bool {
  identical(@observations, other.observations)
    and every _, each in @observations { @ladder.widens_like(other.ladder, each.key) }
}

proof fn is_right_for_both(a: Totals, b: Totals, key: [Text], now: Moment, answer: Answer<Total>) {
  require a.counts_like(b), a.ladder.searches_like(b.ladder, key), b.is_right(answer, key, now)
  claim a.is_right(answer, key, now)

  prove every level: Level {
    every scope: Scope {
      every verdict: Verdict<Total> {
        if b.bears_out(level, scope, now, verdict) { a.bears_out(level, scope, now, verdict) }
      }
    }
  } by {
    is_true_of_both(a, b, level, scope, now, verdict)
  }
}

proof fn is_right_by_vote_for_both(
  a: Totals,
  b: Totals,
  key: [Text],
  now: Moment,
  answer: Answer<Poll>,
) {
  require a.counts_like(b), a.ladder.searches_like(b.ladder, key)
  require b.is_right_by_vote(answer, key, now)
  claim a.is_right_by_vote(answer, key, now)

  prove every level: Level {
    every scope: Scope {
      every verdict: Verdict<Poll> {
        if b.bears_out_by_vote(level, scope, now, verdict) {
          a.bears_out_by_vote(level, scope, now, verdict)
        }
      }
    }
  } by {
    same_polls(a, b, scope, Window { now, max_age: level.max_age })
    prove every other: Verdict<Total> {
      if b.bears_out(level, scope, now, other) { a.bears_out(level, scope, now, other) }
    } by {
      is_true_of_both(a, b, level, scope, now, other)
    }
  }
}

proof fn is_true_of_both(
  a: Totals,
  b: Totals,
  level: Level,
  scope: Scope,
  now: Moment,
  verdict: Verdict<Total>,
) {
  require a.counts_like(b), b.bears_out(level, scope, now, verdict)
  claim a.bears_out(level, scope, now, verdict)

  observed_alike(a.observations, a.ladder, b.ladder)
  same_polls(a, b, scope, Window { now, max_age: level.max_age })
}

proof fn same_polls(a: Totals, b: Totals, scope: Scope, window: Window) {
  require a.counts_like(b)
  claim every poll: Poll {
    if b.is_poll(poll, scope, window) { a.is_poll(poll, scope, window) }
  }

  observed_alike(a.observations, a.ladder, b.ladder)
}

proof fn observed_alike(observations: Map<Text, Observation>, a: Ladder, b: Ladder) {
  require every _, each in observations { a.widens_like(b, each.key) }
  claim every scope: Scope {
    every measure: Measure {
      observed(observations, a, scope, measure) == observed(observations, b, scope, measure)
    }
  }
}
