// The search itself, which is the same for fixed entries and for totals.

import ./answer { Answer, Found, Miss, Outcome, Reason, Stop }
import ./ladder { Ladder, Level }
import ./scope { Scope }

// What a table makes of one scope at one level.
internal type Verdict<V> = qualifies(V) | falls_short(Reason)

internal fn climb<V: Owned>(
  ladder: Ladder,
  key: [Text],
  judge: pure fn(Level, Scope) -> Verdict<V>,
) -> Answer<V> {
  var misses = List<Miss>()
  for level in 0..ladder.levels.size {
    match take attempt(ladder, key, level, judge) {
      :ends(outcome) => return Answer { outcome, misses }
      :misses(miss) => misses.push(miss)
    }
  }

  Answer { outcome: :exhausted, misses }
}

type Attempt<V> = ends(Outcome<V>) | misses(Miss)

fn attempt<V: Owned>(
  ladder: Ladder,
  key: [Text],
  level: Size,
  judge: pure fn(Level, Scope) -> Verdict<V>,
) -> Attempt<V> {
  scope = match take ladder.widen(key, level) {
    :scope(known) => known
    :unknown(label) => return :misses(Miss { level, scope: none, reason: :unknown_name(label) })
  }

  if ladder.stop_at(scope) is some(note) { return :ends(:stopped(Stop { level, scope, note })) }

  match take judge(ladder.levels[level], scope) {
    :qualifies(value) => :ends(:found(Found { level, scope, value }))
    :falls_short(reason) => :misses(Miss { level, scope, reason })
  }
}
