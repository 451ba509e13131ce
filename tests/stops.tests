// Stops, on a ladder and in both kinds of table.

import widen { Entries, Entry, Hierarchy, Ladder, Level, Scope, Stop, Total, Totals }
import ./helpers {
  dairy_in_north, day, found, grocery_ladder, lookup_both_ways, milk_in_leeds, now, on_day, places,
  reasons, region, scope_of, seen, stopped, town, town_ladder,
}

fn york() -> Scope { scope_of(town("York")) }
fn north() -> Scope { scope_of(region("North")) }

fn fixed_prices() -> Entries<Int> {
  var table = Entries<Int>.new(grocery_ladder([
    Level { keeps: ["product", "town"] },
    Level { keeps: ["category", "region"], max_age: day * 30 },
    Level { keeps: [] },
  ]))

  table.put(milk_in_leeds(), Entry { value: 95, at: now })
  table.put(dairy_in_north(), Entry { value: 150, at: now })
  table.put(Scope([]), Entry { value: 200, at: now })
  table
}

// What a stop does to a search.

test "a stop ends the search, though its own level and a later one would qualify" {
  var table = fixed_prices()
  table.stop(dairy_in_north(), "recalled")
  answer = table.lookup(["brie", "York"], on_day(each(-1, 10, 100_000)))
  expect answer.outcome == :stopped(Stop { level: 1, scope: dairy_in_north(), note: "recalled" })
  expect reasons(answer) == [:no_entry]
}

test "a stop leaves alone the searches that don't reach it" {
  var table = fixed_prices()
  table.stop(dairy_in_north(), "recalled")
  expect found(table.lookup(["milk", "Leeds"], now)) == (0, 95)
  expect found(table.lookup(["milk", "Ely"], now)) == (2, 200)
}

test "lifting a stop brings back the entry beneath it" {
  var table = fixed_prices()
  table.stop(dairy_in_north(), "recalled")
  expect table.lift_stop(dairy_in_north()) == "recalled"
  expect table.lift_stop(dairy_in_north()) is none
  expect table == fixed_prices()
}

test "a stop holds against any evidence, until it's lifted" {
  var table = Totals(grocery_ladder([
    Level { keeps: ["product", "town"], min_sources: 2 },
    Level { keeps: ["category", "region"], min_sources: 2 },
  ]))

  table.add("1", seen(["milk", "Leeds"], 90, "ann"))
  table.add("2", seen(["milk", "Leeds"], 100, "bo"))
  table.add("3", seen(["brie", "York"], 300, "ann"))
  table.stop(milk_in_leeds(), "not sold")
  table.add("4", seen(["milk", "Leeds"], 10, "di"))
  expect lookup_both_ways(table, ["milk", "Leeds"]).outcome
    == :stopped(Stop { level: 0, scope: milk_in_leeds(), note: "not sold" })

  expect found(table.lookup(["milk", "York"], now)) == (1, Total { count: 4, sum: 500 })

  table.lift_stop(milk_in_leeds())
  expect found(table.lookup(["milk", "Leeds"], now)) == (0, Total { count: 3, sum: 200 })
}

test "a stop on everything ends every search that gets that far, even with an empty note" {
  everything = Scope([])
  var table = Totals(Ladder([places()], [Level { keeps: ["town"] }, Level { keeps: [] }]))
  table.add("1", seen(["York"]))
  table.stop(everything, "")
  expect table.stop(everything, "closed") fails problem
    and "{problem}" == `everything is already stopped for ""`

  expect found(lookup_both_ways(table, ["York"])) == (0, Total { count: 1, sum: 100 })
  expect stopped(lookup_both_ways(table, [each("Leeds", "Paris")])) == (1, "")
  expect reasons(lookup_both_ways(table, ["Paris"])) == [:unknown_name(town("Paris"))]

  expect table.lift_stop(everything) == ""
  expect table.lift_stop(everything) is none
  expect found(lookup_both_ways(table, ["Leeds"])) == (1, Total { count: 1, sum: 100 })
}

test "a table starts with its ladder's stops, and shares no later change with it" {
  var ladder = Ladder([places()], [Level { keeps: ["town"] }, Level { keeps: ["region"] }])
  ladder.stop(york(), "recall")
  var first = Totals(ladder)
  second = Totals(ladder)
  entries = Entries<Int>.new(ladder)
  first.lift_stop(york())
  ladder.stop(scope_of(town("Leeds")), "flooded")

  expect reasons(lookup_both_ways(first, ["York"])) == [:no_entry, :no_entry]
  expect stopped(lookup_both_ways(second, ["York"])) == (0, "recall")
  expect stopped(entries.lookup(["York"], now)) == (0, "recall")
  expect reasons(lookup_both_ways(second, ["Leeds"])) == [:no_entry, :no_entry]
  expect reasons(entries.lookup(["Leeds"], now)) == [:no_entry, :no_entry]
  expect ladder.stops.get(york()) == "recall"
  expect ladder.stops.get(scope_of(town("Leeds"))) == "flooded"
}

// Which stops are accepted. A scope has just one, which stands until it's lifted.

test "a stop that could never be reached is refused" {
  var table = fixed_prices()
  expect table.stop(Scope([("category", "diary"), ("region", "North")]), "") fails :unknown_name(_)
  expect table.stop(Scope([("category", "dairy")]), "") fails :unreachable(_)
}

test "a stop with another note is refused until the first is lifted" {
  var table = Totals(town_ladder())
  table.add("1", seen(["York"]))
  table.stop(york(), "recall")
  expect table.stop(york(), each("flooded", "Recall")) fails :already_stopped(scope, "recall")
    and scope == york()

  expect table.stop(york(), "recall") succeeds
  expect table.stop(north(), "flooded") succeeds
  expect stopped(table.lookup(["York"], now)) == (0, "recall")

  expect table.lift_stop(york()) == "recall"
  expect found(table.lookup(["York"], now)) == (0, Total { count: 1, sum: 100 })
  expect table.stop(york(), "flooded") succeeds
}

test "a table of fixed entries accepts and refuses the same stops" {
  var table = Entries<Int>.new(town_ladder())
  table.stop(york(), "recall")
  expect table.stop(york(), each("flooded", "Recall")) fails :already_stopped(scope, "recall")
    and scope == york()

  expect table.stop(york(), "recall") succeeds
  expect table.stop(north(), "flooded") succeeds
  expect table.lift_stop(york()) == "recall"
  expect table.stop(york(), "flooded") succeeds
}

test "a ladder alone accepts and refuses the same stops" {
  var ladder = town_ladder()
  ladder.stop(york(), "recall")
  expect ladder.stop(york(), each("flooded", "Recall")) fails :already_stopped(scope, "recall")
    and scope == york()

  expect ladder.stop(york(), "recall") succeeds
  expect ladder.stop(north(), "flooded") succeeds
  expect ladder.lift_stop(york()) == "recall"
  expect ladder.stop(york(), "flooded") succeeds
}

test "a second stop is refused in whatever order it gives the scope's parts" {
  var table =
    Totals(Ladder([Hierarchy(["product"]), places()], [Level { keeps: ["product", "town"] }]))

  milk_in_york = Scope([("product", "milk"), ("town", "York")])
  table.stop(milk_in_york, "recall")
  expect table.stop(Scope([("town", "York"), ("product", "milk")]), "flooded") fails problem
    and problem == :already_stopped(milk_in_york, "recall")

  expect stopped(table.lookup(["milk", "York"], now)) == (0, "recall")
}

// A key with an unknown name is beneath no group, so it passes that group's stop.

test "an unknown name passes over a stop on the group that it would be in" {
  var table = fixed_prices()
  table.stop(dairy_in_north(), "recalled")
  answer = table.lookup(["milk", "leeds"], now)
  expect found(answer) == (2, 200)
  expect answer.misses[1].reason is :unknown_name(label) and label.name == "leeds"
}

test "a misspelled key passes a stop, and its miss says that the name is unknown" {
  var table = Totals(Ladder([places()], [Level { keeps: ["region"] }, Level { keeps: [] }]))
  table.add_path("region", ["Wales"])
  table.add_path("town", ["Diss", "East"])
  table.add("1", seen(["Ely"]))
  table.stop(north(), "closed")
  expect table.lookup(["Leeds"], now).outcome is :stopped(stop) and stop.level == 0

  answer = table.lookup(["leeds"], now)
  expect found(answer) == (1, Total { count: 1, sum: 100 })
  expect reasons(answer) == [:unknown_name(town("leeds"))]
}

test "a town that's taken out passes a stop on its old region, like any unknown name" {
  var table = Totals(town_ladder())
  table.add("1", seen(["Ely"]))
  table.stop(north(), "closed")

  table.remove_name("town", "York")
  answer = lookup_both_ways(table, ["York"])
  expect reasons(answer) == [:unknown_name(town("York")), :unknown_name(town("York"))]
  expect found(answer) == (2, Total { count: 1, sum: 100 })
  expect found(table.lookup_by_vote(["York"], now)) is some((2, poll)) and poll.median == 100
  expect stopped(table.lookup(["Leeds"], now)) == (1, "closed")
}
