// A program saves or rebuilds a table from what it can read of it.

import widen { Entries, Entry, Hierarchy, Ladder, Level, Observation, Scope, Totals }

fn ladder_with_hull_in(region: Text) -> Ladder {
  places = Hierarchy(["town", "region"], [["Hull", region], ["York", "North"], ["Ely", "East"]])
  Ladder([places], [Level { keeps: ["region"] }])
}

test "a name is moved to another group by building a new table" {
  now = Moment.epoch()
  var before = Totals(ladder_with_hull_in("North"))
  before.add("1", Observation { key: ["Hull"], value: 5, source: "ann", at: now })
  before.stop(Scope([("region", "North")]), "closed")

  var after = Totals(ladder_with_hull_in("East"))
  for id, observation in before.observations { after.add(id, observation) }
  for scope, note in before.ladder.stops { after.stop(scope, note) }

  expect after.lookup(["Ely"], now).outcome is :found(found) and found.value.sum == 5
  expect after.lookup(["York"], now).outcome is :stopped(stop) and stop.note == "closed"
}

test "fixed entries can be copied to a new table" {
  now = Moment.epoch()
  var before = Entries<Text>.new(ladder_with_hull_in("North"))
  before.put(Scope([("region", "East")]), Entry { value: "flat", at: now })

  var after = Entries<Text>.new(ladder_with_hull_in("East"))
  for scope, entry in before.entries { after.put(scope, entry) }
  expect after.lookup(["Hull"], now).outcome is :found(found) and found.value == "flat"
}

test "a saved table is rebuilt with the paths that the program kept" {
  now = Moment.epoch()
  var before = Totals(ladder_with_hull_in("North"))
  before.add_path("town", ["Diss", "East"])
  observation = Observation { key: ["Diss"], value: 5, source: "ann", at: now }
  before.add("1", observation)

  var after = Totals(ladder_with_hull_in("North"))
  expect after.add("1", observation) fails :unknown_name(_)

  after.add_path("town", ["Diss", "East"])
  for id, each in before.observations { after.add(id, each) }
  expect after.lookup(["Ely"], now) == before.lookup(["Ely"], now)
}
