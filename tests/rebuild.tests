// A program saves or rebuilds a table from what it can read of it.

import widen { Entries, Entry, Ladder, Level, Total, Totals }
import /src/rebuild { rebuild_entries, rebuild_totals }
import ./helpers { found, now, places, region, scope_of, seen, stopped, town_ladder }

fn by_region() -> Ladder {
  Ladder([places()], [Level { keeps: ["region"] }, Level { keeps: [] }])
}

test "a rebuilt table has the names that were added, and a stop on a region with no towns" {
  var before = Totals(by_region())
  before.add_path("region", ["Wales"])
  before.add_path("town", ["Diss", "East"])
  before.add_path("town", ["Leeds", "North"])
  before.add("1", seen(["Diss"]))
  before.stop(scope_of(region("Wales")), "closed")

  var after = rebuild_totals(before)
  expect found(after.lookup(["Ely"], now)) == (0, Total { count: 1, sum: 100 })
  expect after.lookup(["Ely"], now) == before.lookup(["Ely"], now)

  after.add_path("town", ["Bala", "Wales"])
  expect stopped(after.lookup(["Bala"], now)) == (0, "closed")
  expect after.ladder.hierarchies[0].paths().map(path => path.names[0])
    == ["Bala", "Diss", "Ely", "Leeds", "York"]
}

test "a table of fixed entries is rebuilt in the same way" {
  var before = Entries<Int>.new(by_region())
  before.add_path("town", ["Hull", "East"])
  before.put(scope_of(region("East")), Entry { value: 5, at: now })
  expect found(rebuild_entries(before).lookup(["Hull"], now)) == (0, 5)
}

test "what's read from one table can be put in another that has other names and levels" {
  var totals = Totals(by_region()), entries = Entries<Text>.new(by_region())
  totals.add("1", seen(["Ely"]))
  totals.stop(scope_of(region("North")), "closed")
  entries.put(scope_of(region("East")), Entry { value: "flat", at: now })

  var ladder = town_ladder()
  ladder.add_path("town", ["Hull", "East"])
  var other_totals = Totals(ladder), other_entries = Entries<Text>.new(ladder)
  for id, observation in totals.observations { other_totals.add(id, observation) }
  for scope, note in totals.ladder.stops { other_totals.stop(scope, note) }
  for scope, entry in entries.entries { other_entries.put(scope, entry) }

  expect found(other_totals.lookup(["Hull"], now)) == (1, Total { count: 1, sum: 100 })
  expect stopped(other_totals.lookup(["York"], now)) == (1, "closed")
  expect found(other_entries.lookup(["Hull"], now)) == (1, "flat")
}
