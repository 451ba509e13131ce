// The lemmas about fixed entries.

part of entries

// An answer depends only on which levels, paths, stops and entries there are, in whatever order.
pub proof fn history_is_ignored(a: Entries<Int>, b: Entries<Int>, key: [Text], now: Moment) {
  require a.ladder == b.ladder, a.entries == b.entries
  claim if a.lookup(key, now) returns first and b.lookup(key, now) returns second {
    first == second
  }

  if a.lookup(key, now) returns first and b.lookup(key, now) returns second {
    is_right_on_an_equal_ladder(b, a.ladder, key, now, second)
    has_one_answer(
      first,
      second,
      a.ladder,
      key,
      (level, scope, verdict) => a.bears_out(level, scope, now, verdict),
      (level, scope, verdict) => b.bears_out(level, scope, now, verdict),
    )
  }
}

// A key's answer doesn't depend on the names that its search never comes to.
internal proof fn same_entry_found(a: Entries<Int>, b: Entries<Int>, key: [Text], now: Moment) {
  require identical(a.entries, b.entries)
  claim if a.lookup(key, now) returns first and b.lookup(key, now) returns second {
    if a.ladder.searches_like(b.ladder, key) { first == second }
  }

  if a.lookup(key, now) returns first
      and b.lookup(key, now) returns second
      and a.ladder.searches_like(b.ladder, key) {
    has_one_answer(
      first,
      second,
      a.ladder,
      key,
      (level, scope, verdict) => a.bears_out(level, scope, now, verdict),
      (level, scope, verdict) => b.bears_out(level, scope, now, verdict),
    )
  }
}

proof fn is_right_on_an_equal_ladder(
  table: Entries<Int>,
  ladder: Ladder,
  key: [Text],
  now: Moment,
  answer: Answer<Int>,
) {
  require ladder == table.ladder
  require is_first_that_decides(
    answer,
    table.ladder,
    key,
    (level, scope, verdict) => table.bears_out(level, scope, now, verdict),
  )
  claim is_first_that_decides(
    answer,
    ladder,
    key,
    (level, scope, verdict) => table.bears_out(level, scope, now, verdict),
  )

  equal_ladders_agree(ladder, table.ladder)
}
