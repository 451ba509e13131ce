// Fills one scope with observations that all have the same time, as a daily import does, nearly all
// from one source. It then checks the answers as they're removed.

import widen { Hierarchy, Ladder, Level, Observation, Total, Totals }

const count = 300_000

fn check(table: Totals, level: Int, total: Total) {
  answer = table.lookup(["shop"], Moment.epoch())
  if answer.outcome is not :found(found) or found.level != level or found.value != total {
    panic("expected level {level}, with {total.count} observations that sum to {total.sum}")
  }
}

fn main() {
  levels: List<Level> = [Level { keeps: ["shop"], min_sources: 2 }, Level { keeps: [] }]
  var table = Totals(Ladder([Hierarchy(["shop"])], levels))
  at = Moment.epoch()
  for n in 0..count {
    table.add("{n}", Observation { key: ["shop"], value: n % 2, source: "robot", at })
  }

  check(table, 1, Total { count, sum: count / 2 })

  table.add("last", Observation { key: ["shop"], value: 0, source: "ann", at })
  check(table, 0, Total { count: count + 1, sum: count / 2 })

  table.remove_where(observation => observation.value == 0)
  check(table, 1, Total { count: count / 2, sum: count / 2 })
}
