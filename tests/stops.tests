// A scope has one stop, which stands until it's lifted.

import widen { Entries, Hierarchy, Ladder, Level, Scope, Total, Totals }
import ./helpers { found, now, places, region, scope_of, seen, stopped, town, town_ladder }

fn york() -> Scope { scope_of(town("York")) }
fn north() -> Scope { scope_of(region("North")) }

test "a stop with another note is refused until the first is lifted" {
  var table = Totals(town_ladder())
  table.add("1", seen(["York"]))
  table.stop(york(), "recall")
  expect table.stop(york(), each("flooded", "Recall")) fails :already_stopped(scope, "recall")
    and scope == york()

  expect table.stop(york(), "recall") succeeds
  expect table.stop(north(), "flooded") succeeds
  expect stopped(table.lookup(["York"], now)) == (0, "recall")

  expect table.lift_stop(york()) == "recall"
  expect found(table.lookup(["York"], now)) == (0, Total { count: 1, sum: 100 })
  expect table.stop(york(), "flooded") succeeds
}

test "a table of fixed entries accepts and refuses the same stops" {
  var table = Entries<Int>.new(town_ladder())
  table.stop(york(), "recall")
  expect table.stop(york(), each("flooded", "Recall")) fails :already_stopped(scope, "recall")
    and scope == york()

  expect table.stop(york(), "recall") succeeds
  expect table.stop(north(), "flooded") succeeds
  expect table.lift_stop(york()) == "recall"
  expect table.stop(york(), "flooded") succeeds
}

test "a ladder alone accepts and refuses the same stops" {
  var ladder = town_ladder()
  ladder.stop(york(), "recall")
  expect ladder.stop(york(), each("flooded", "Recall")) fails :already_stopped(scope, "recall")
    and scope == york()

  expect ladder.stop(york(), "recall") succeeds
  expect ladder.stop(north(), "flooded") succeeds
  expect ladder.lift_stop(york()) == "recall"
  expect ladder.stop(york(), "flooded") succeeds
}

test "a second stop is refused in whatever order it gives the scope's parts" {
  var table =
    Totals(Ladder([Hierarchy(["product"]), places()], [Level { keeps: ["product", "town"] }]))

  milk_in_york = Scope([("product", "milk"), ("town", "York")])
  table.stop(milk_in_york, "recall")
  expect table.stop(Scope([("town", "York"), ("product", "milk")]), "flooded") fails problem
    and problem == :already_stopped(milk_in_york, "recall")

  expect stopped(table.lookup(["milk", "York"], now)) == (0, "recall")
}
