// A program saves or rebuilds a table from what it can read of it.

import widen { Entries, Entry, Hierarchy, Ladder, Level, Observation, Scope, Totals }
import /src/rebuild { rebuild_totals }

fn ladder_with_hull_in(region: Text) -> Ladder {
  places = Hierarchy(["town", "region"], [["Hull", region], ["York", "North"], ["Ely", "East"]])
  Ladder([places], [Level { keeps: ["region"] }])
}

test "a name is moved to another group by building a new table" {
  now = Moment.epoch()
  var before = Totals(ladder_with_hull_in("North"))
  before.add("1", Observation { key: ["Hull"], value: 5, source: "ann", at: now })
  before.stop(Scope([("region", "North")]), "closed")

  var after = Totals(ladder_with_hull_in("East"))
  for id, observation in before.observations { after.add(id, observation) }
  for scope, note in before.ladder.stops { after.stop(scope, note) }

  expect after.lookup(["Ely"], now).outcome is :found(found) and found.value.sum == 5
  expect after.lookup(["York"], now).outcome is :stopped(stop) and stop.note == "closed"
}

test "fixed entries can be copied to a new table" {
  now = Moment.epoch()
  var before = Entries<Text>.new(ladder_with_hull_in("North"))
  before.put(Scope([("region", "East")]), Entry { value: "flat", at: now })

  var after = Entries<Text>.new(ladder_with_hull_in("East"))
  for scope, entry in before.entries { after.put(scope, entry) }
  expect after.lookup(["Hull"], now).outcome is :found(found) and found.value == "flat"
}

test "a saved table is rebuilt with the paths that the program kept" {
  now = Moment.epoch()
  var before = Totals(ladder_with_hull_in("North"))
  before.add_path("town", ["Diss", "East"])
  observation = Observation { key: ["Diss"], value: 5, source: "ann", at: now }
  before.add("1", observation)

  var after = Totals(ladder_with_hull_in("North"))
  expect after.add("1", observation) fails :unknown_name(_)

  after.add_path("town", ["Diss", "East"])
  for id, each in before.observations { after.add(id, each) }
  expect after.lookup(["Ely"], now) == before.lookup(["Ely"], now)
}

test "a rebuilt table has the names that were added, and a stop on a region with no towns" {
  now = Moment.epoch()
  places = Hierarchy(["town", "region"], [["Leeds", "North"], ["Ely", "East"]])
  var before = Totals(Ladder([places], [Level { keeps: ["region"] }, Level { keeps: [] }]))
  before.add_path("region", ["Wales"])
  before.add_path("town", ["Diss", "East"])
  before.add_path("town", ["Leeds", "North"])
  before.add("1", Observation { key: ["Diss"], value: 100, source: "ann", at: now })
  before.stop(Scope([("region", "Wales")]), "closed")

  var after = rebuild_totals(before)
  expect after.lookup(["Ely"], now).outcome is :found(found)
    and found.level == 0
    and found.value.sum == 100

  after.add_path("town", ["Bala", "Wales"])
  expect after.lookup(["Bala"], now).outcome is :stopped(stop) and stop.level == 0
  expect after.ladder.hierarchies[0].paths().map(path => path.names[0])
    == ["Bala", "Diss", "Ely", "Leeds"]
}
