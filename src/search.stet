// The search itself, which is the same for fixed entries and for totals.

import ./answer { Answer, Found, Miss, Outcome, Reason, Stop }
import ./ladder { Ladder, Level, widens_one_way }
import ./scope { Scope }

// What a table makes of one scope at one level.
internal type Verdict<V> = qualifies(V) | falls_short(Reason)

internal fn climb<V: Owned>(
  ladder: Ladder,
  key: [Text],
  judge: pure fn(Level, Scope) -> Verdict<V>,
) -> Answer<V> {
  proved require key.size == ladder.hierarchies.size
  claim is_first_that_decides(
    result,
    ladder,
    key,
    (level, scope, verdict) => identical(verdict, judge(level, scope)),
  )

  var misses = List<Miss>()
  for level in 0..ladder.levels.size {
    match take attempt(ladder, key, level, judge) {
      :ends(outcome) => return Answer { outcome, misses }
      :misses(miss) => misses.push(miss)
    }
  }

  Answer { outcome: :exhausted, misses }
}

type Attempt<V> = ends(Outcome<V>) | misses(Miss)

fn attempt<V: Owned>(
  ladder: Ladder,
  key: [Text],
  level: Size,
  judge: pure fn(Level, Scope) -> Verdict<V>,
) -> Attempt<V> {
  proved require key.size == ladder.hierarchies.size and level < ladder.levels.size

  scope = match take ladder.widen(key, level) {
    :scope(known) => known
    :unknown(label) => return :misses(Miss { level, scope: none, reason: :unknown_name(label) })
  }

  if ladder.stops.get(scope) is some(note) { return :ends(:stopped(Stop { level, scope, note })) }

  match take judge(ladder.levels[level], scope) {
    :qualifies(value) => :ends(:found(Found { level, scope, value }))
    :falls_short(reason) => :misses(Miss { level, scope, reason })
  }
}

// Whether an answer is the right one, given a table's test of whether a verdict is true.
internal spec fn is_first_that_decides<V: Owned>(
  answer: Answer<V>,
  ladder: Ladder,
  key: [Text],
  is_true: fn(Level, Scope, Verdict<V>) -> Bool,
) -> Bool {
  last = answer.misses.size
  if last > ladder.levels.size { return false }

  // Each earlier level has a miss with a true reason, and none of them has a stop.
  earlier_ones_missed = every level, miss in answer.misses {
    miss.level == level and match miss.scope {
      some(scope) => ladder.widens_to(key, level, scope)
        and ladder.stops.get(scope) is none
        and is_true(ladder.levels[level], scope, :falls_short(miss.reason))
      none => miss.reason is :unknown_name(label)
        and ladder.first_lacks(key, level, label)
        and every scope: Scope { not ladder.widens_to(key, level, scope) }
    }
  }

  earlier_ones_missed and match answer.outcome {
    :found(found) => found.level == last
      and last < ladder.levels.size
      and ladder.widens_to(key, last, found.scope)
      and ladder.stops.get(found.scope) is none
      and is_true(ladder.levels[last], found.scope, :qualifies(found.value))
    :stopped(stop) => stop.level == last
      and ladder.widens_to(key, last, stop.scope)
      and ladder.stops.get(stop.scope) == stop.note
    :exhausted => last == ladder.levels.size
  }
}

internal spec fn Verdict.reason(self) -> Reason? {
  if self is :falls_short(reason) { reason } else { none }
}

// Whether two answers differ in nothing but the value that they found.
internal spec fn end_alike<A: Owned, B: Owned>(first: Answer<A>, second: Answer<B>) -> Bool {
  first.misses == second.misses and match first.outcome {
    :found(found) =>
      second.outcome is :found(other) and other.level == found.level and other.scope == found.scope
    :stopped(stop) => second.outcome is :stopped(other) and other == stop
    :exhausted => second.outcome is :exhausted
  }
}

// Two searches end alike if they try the same scopes, and agree on why each falls short. They may
// be of different tables, and for different kinds of value. Every rule that compares two answers
// rests on this, and then only has the two values left to compare.
internal proof fn has_one_ending<A: Owned, B: Owned>(
  first: Answer<A>,
  second: Answer<B>,
  first_ladder: Ladder,
  second_ladder: Ladder,
  key: [Text],
  first_is_true: fn(Level, Scope, Verdict<A>) -> Bool,
  second_is_true: fn(Level, Scope, Verdict<B>) -> Bool,
) {
  require first_ladder.searches_like(second_ladder, key)
  require is_first_that_decides(first, first_ladder, key, first_is_true)
  require is_first_that_decides(second, second_ladder, key, second_is_true)
  require every level: Level {
    every scope: Scope {
      every x: Verdict<A> {
        every y: Verdict<B> {
          if first_is_true(level, scope, x) and second_is_true(level, scope, y) {
            x.reason() == y.reason()
          }
        }
      }
    }
  }

  claim end_alike(first, second)

  both = min(first.misses.size, second.misses.size)
  widens_one_way(first_ladder, key, both)
  prove first.misses.size == second.misses.size
  prove every level in 0..both { first.misses[level] == second.misses[level] } by {
    widens_one_way(first_ladder, key, level)
  }
}
