// The laws of lookups by vote, and their lemmas.

part of totals

// An answer by vote depends only on which levels, paths, stops and observations there are.
pub proof fn votes_ignore_history(a: Totals, b: Totals, key: [Text], now: Moment) {
  require a.ladder == b.ladder, a.observations == b.observations
  claim if a.lookup_by_vote(key, now) returns first and b.lookup_by_vote(key, now) returns second {
    first == second
  }

  if a.lookup_by_vote(key, now) returns first and b.lookup_by_vote(key, now) returns second {
    same_answer_by_vote(a, b, key, now, first, second)
  }
}

// Both kinds of lookup end at the same level, with the same misses, and the same stop if any.
pub proof fn both_lookups_end_alike(table: Totals, key: [Text], now: Moment) {
  claim if table.lookup(key, now) returns first and table.lookup_by_vote(key, now) returns second {
    end_alike(first, second)
  }

  if table.lookup(key, now) returns first and table.lookup_by_vote(key, now) returns second {
    same_ending(table, key, now, first, second)
  }
}

spec fn Totals.is_right_by_vote(self, answer: Answer<Poll>, key: [Text], now: Moment) -> Bool {
  is_first_that_decides(
    answer,
    @ladder,
    key,
    (level, scope, verdict) => @bears_out_by_vote(level, scope, now, verdict),
  )
}

proof fn same_ending(
  table: Totals,
  key: [Text],
  now: Moment,
  first: Answer<Total>,
  second: Answer<Poll>,
) {
  require table.is_right(first, key, now), table.is_right_by_vote(second, key, now)
  claim end_alike(first, second)

  prove every level: Level {
    every scope: Scope {
      every x: Verdict<Total> {
        every y: Verdict<Poll> {
          if table.bears_out(level, scope, now, x)
              and table.bears_out_by_vote(level, scope, now, y) {
            x.reason() == y.reason()
          }
        }
      }
    }
  } by {
    same_reason(table, table, level, scope, now, x, y)
  }

  has_one_ending(
    first,
    second,
    table.ladder,
    key,
    (level, scope, verdict) => table.bears_out(level, scope, now, verdict),
    (level, scope, verdict) => table.bears_out_by_vote(level, scope, now, verdict),
  )
}

proof fn same_reason(
  a: Totals,
  b: Totals,
  level: Level,
  scope: Scope,
  now: Moment,
  x: Verdict<Total>,
  y: Verdict<Poll>,
) {
  require a.ladder == b.ladder, a.observations == b.observations
  require a.bears_out(level, scope, now, x), b.bears_out_by_vote(level, scope, now, y)
  claim x.reason() == y.reason()

  match y {
    :falls_short(reason) => same_verdict(a, b, level, scope, now, x, :falls_short(reason))
    :qualifies(_) => {
      prove every total: Total {
        if b.bears_out(level, scope, now, :qualifies(total)) { x is :qualifies(_) }
      } by {
        same_verdict(a, b, level, scope, now, x, :qualifies(total))
      }
    }
  }
}

proof fn same_answer_by_vote(
  a: Totals,
  b: Totals,
  key: [Text],
  now: Moment,
  first: Answer<Poll>,
  second: Answer<Poll>,
) {
  require a.ladder == b.ladder, a.observations == b.observations
  require a.is_right_by_vote(first, key, now), b.is_right_by_vote(second, key, now)
  claim first == second

  prove every level: Level {
    every scope: Scope {
      every x: Verdict<Poll> {
        every y: Verdict<Poll> {
          if a.bears_out_by_vote(level, scope, now, x)
              and b.bears_out_by_vote(level, scope, now, y) {
            x == y
          }
        }
      }
    }
  } by {
    same_verdict_by_vote(a, b, level, scope, now, x, y)
  }

  is_right_by_vote_on_an_equal_ladder(b, a.ladder, key, now, second)
  has_one_answer(
    first,
    second,
    a.ladder,
    key,
    (level, scope, verdict) => a.bears_out_by_vote(level, scope, now, verdict),
    (level, scope, verdict) => b.bears_out_by_vote(level, scope, now, verdict),
  )
}

proof fn is_right_by_vote_on_an_equal_ladder(
  table: Totals,
  ladder: Ladder,
  key: [Text],
  now: Moment,
  answer: Answer<Poll>,
) {
  require ladder == table.ladder, table.is_right_by_vote(answer, key, now)
  claim is_first_that_decides(
    answer,
    ladder,
    key,
    (level, scope, verdict) => table.bears_out_by_vote(level, scope, now, verdict),
  )

  equal_ladders_agree(ladder, table.ladder)
}

proof fn same_verdict_by_vote(
  a: Totals,
  b: Totals,
  level: Level,
  scope: Scope,
  now: Moment,
  x: Verdict<Poll>,
  y: Verdict<Poll>,
) {
  require a.ladder == b.ladder, a.observations == b.observations
  require a.bears_out_by_vote(level, scope, now, x), b.bears_out_by_vote(level, scope, now, y)
  claim x == y

  if x is :falls_short(reason) {
    same_reason(a, b, level, scope, now, :falls_short(reason), y)
  }

  if y is :falls_short(reason) {
    same_reason(b, a, level, scope, now, :falls_short(reason), x)
  }

  if x is :qualifies(first) and y is :qualifies(second) {
    same_poll(a, b, scope, Window { now, max_age: level.max_age }, first, second)
  }
}
