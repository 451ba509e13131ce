// The lemmas about fixed entries. They mirror the first two in totals.stet, since a claim has to
// name one table's lookup. The argument that they share is `has_one_ending`.

part of entries

// An answer depends only on which levels, paths, stops and entries there are, in whatever order.
pub proof fn history_is_ignored(a: Entries<Int>, b: Entries<Int>, key: [Text], now: Moment) {
  require a.ladder == b.ladder, a.entries == b.entries
  claim if a.lookup(key, now) returns first and b.lookup(key, now) returns second {
    first == second
  }

  equal_ladders_agree(a.ladder, b.ladder)
  same_answers(a, b, key, now)
}

// A key's answer depends only on the entries, and on the levels, scopes and stops that it tries.
internal proof fn same_answers(a: Entries<Int>, b: Entries<Int>, key: [Text], now: Moment) {
  require a.entries == b.entries
  claim if a.lookup(key, now) returns first and b.lookup(key, now) returns second {
    if a.ladder.searches_like(b.ladder, key) { first == second }
  }

  if a.lookup(key, now) returns first
      and b.lookup(key, now) returns second
      and a.ladder.searches_like(b.ladder, key) {
    has_one_ending(
      first,
      second,
      a.ladder,
      b.ladder,
      key,
      (level, scope, verdict) => a.bears_out(level, scope, now, verdict),
      (level, scope, verdict) => b.bears_out(level, scope, now, verdict),
    )
  }
}
