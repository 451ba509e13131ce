// A scope has one stop, which stands until it's lifted.

import widen { Entries, Hierarchy, Ladder, Level, Observation, Scope, Totals }

const now = Moment.epoch()

fn york() -> Scope { Scope([("town", "York")]) }
fn north() -> Scope { Scope([("region", "North")]) }

fn places() -> Hierarchy {
  Hierarchy(["town", "region"], [["Leeds", "North"], ["York", "North"], ["Hull", "East"]])
}

fn towns() -> Ladder {
  Ladder([places()], [Level { keeps: ["town"] }, Level { keeps: ["region"] }])
}

test "a stop with another note is refused until the first is lifted" {
  var table = Totals(towns())
  table.add("1", Observation { key: ["York"], value: 100, source: "ann", at: now })
  table.stop(york(), "recall")
  expect table.stop(york(), each("flooded", "Recall")) fails :already_stopped(scope, "recall")
    and scope == york()

  expect table.stop(york(), "recall") succeeds
  expect table.stop(north(), "flooded") succeeds
  expect table.lookup(["York"], now).outcome is :stopped(stop)
    and (stop.level, stop.note) == (0, "recall")

  expect table.lift_stop(york()) == "recall"
  expect table.lookup(["York"], now).outcome is :found(found)
    and (found.level, found.value.mean()) == (0, 100)

  expect table.stop(york(), "flooded") succeeds
}

test "a table of fixed entries accepts and refuses the same stops" {
  var table = Entries<Int>.new(towns())
  table.stop(york(), "recall")
  expect table.stop(york(), each("flooded", "Recall")) fails :already_stopped(scope, "recall")
    and scope == york()

  expect table.stop(york(), "recall") succeeds
  expect table.stop(north(), "flooded") succeeds
  expect table.lift_stop(york()) == "recall"
  expect table.stop(york(), "flooded") succeeds
}

test "a ladder alone accepts and refuses the same stops" {
  var ladder = towns()
  ladder.stop(york(), "recall")
  expect ladder.stop(york(), each("flooded", "Recall")) fails :already_stopped(scope, "recall")
    and scope == york()

  expect ladder.stop(york(), "recall") succeeds
  expect ladder.stop(north(), "flooded") succeeds
  expect ladder.lift_stop(york()) == "recall"
  expect ladder.stop(york(), "flooded") succeeds
}

test "a second stop is refused in whatever order it gives the scope's parts" {
  var table =
    Totals(Ladder([Hierarchy(["product"]), places()], [Level { keeps: ["product", "town"] }]))

  milk_in_york = Scope([("product", "milk"), ("town", "York")])
  table.stop(milk_in_york, "recall")
  expect table.stop(Scope([("town", "York"), ("product", "milk")]), "flooded") fails problem
    and problem == :already_stopped(milk_in_york, "recall")

  expect table.lookup(["milk", "York"], now).outcome is :stopped(stop) and stop.note == "recall"
}
