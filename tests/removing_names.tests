// Taking a name out of a table.

import widen { Entries, Entry, Hierarchy, Ladder, Level, Reason, Total, Totals }
import /src/rebuild { rebuild_totals }
import ./helpers {
  found, listed_paths, lookup_both_ways, now, on_day, places, reasons, region, scope_of, seen, shop,
  stopped, town, town_ladder,
}

fn shops(names: [Text]) -> Ladder {
  Ladder([Hierarchy(["shop"], names.map(name => [name]))], [Level { keeps: ["shop"] }])
}

// Checks that both kinds of lookup miss for these reasons, and find 100 at the next level.
fn expect_100_after(table: Totals, name: Str, expected: [Reason]) {
  answer = lookup_both_ways(table, [name])
  expect reasons(answer) == expected
  expect found(answer) == (expected.size, Total { count: 1, sum: 100 })
  expect table.lookup_by_vote([name], now).outcome is :found(hit) and hit.value.median == 100
}

test "a town that's taken out is unknown, and in none of the paths" {
  var table = Totals(town_ladder())
  table.add("1", seen(["Leeds"]))
  table.remove_name("town", "York")

  expect_100_after(table, "York", [:unknown_name(town("York")), :unknown_name(town("York"))])
  expect_100_after(table, "Leeds", [])
  expect table.add("2", seen(["York"])) fails :unknown_name(label) and label == town("York")
  expect table.stop(scope_of(town("York")), "") fails :unknown_name(label) and label == town("York")
  expect listed_paths(table) == ["town Ely, East", "town Leeds, North"]
}

test "a region can be taken out once it has no town and no stop" {
  var table = Totals(town_ladder())
  expect table.remove_name("region", "East") fails :name_in_use(label, :name_beneath)
    and label == region("East")

  table.remove_name("town", "Ely")
  expect listed_paths(table) == ["town Leeds, North", "town York, North", "region East"]

  table.stop(scope_of(region("East")), "closed")
  expect table.remove_name("region", "East") fails :name_in_use(label, :stop)
    and label == region("East")

  table.lift_stop(scope_of(region("East")))
  table.remove_name("region", "East")
  expect listed_paths(table) == ["town Leeds, North", "town York, North"]
}

test "a town that's taken out can be added to another region" {
  var table = Totals(town_ladder())
  table.add("1", seen(["Leeds"]))
  table.add_path("town", ["Hull", "East"])
  expect table.add_path("town", ["Hull", "North"]) fails :other_parent("Hull")

  table.remove_name("town", "Hull")
  table.add_path("town", ["Hull", "North"])
  expect_100_after(table, "Hull", [:no_entry])
}

test "a town that's moved counts in its new region, and leaves the old one's stop behind" {
  var table = Totals(town_ladder())
  table.add_path("town", ["Hull", "North"])
  table.add("1", seen(["Hull"]))
  table.stop(scope_of(region("North")), "closed")

  observation = table.remove("1") else panic("it was added")
  table.remove_name("town", "Hull")
  table.add_path("town", ["Hull", "East"])
  table.add("1", observation)
  expect_100_after(table, "Ely", [:no_entry])
  expect stopped(table.lookup(["York"], now)) == (1, "closed")
}

test "a stop keeps a town in, and then an observation does, even one that's dated later" {
  var table = Totals(town_ladder())
  table.stop(scope_of(town("York")), "flooded")
  table.add("1", seen(["York"], at: on_day(1)))
  expect table.remove_name("town", "York") fails :name_in_use(label, :stop)
    and label == town("York")

  table.lift_stop(scope_of(town("York")))
  expect table.remove_name("town", "York") fails :name_in_use(label, :observation)
    and label == town("York")

  table.remove("1")
  expect table.remove_name("town", "York") succeeds
}

test "an entry keeps its town in, and one on the region doesn't" {
  var table = Entries<Text>.new(town_ladder())
  table.put(scope_of(town("York")), Entry { value: "van", at: now })
  table.put(scope_of(region("North")), Entry { value: "post", at: now })
  before = table.lookup(["Leeds"], now)
  expect found(before) == (1, "post")
  expect table.remove_name("town", "York") fails :name_in_use(label, :entry)
    and label == town("York")

  table.remove(scope_of(town("York")))
  table.remove_name("town", "York")
  expect table.lookup(["Leeds"], now) == before
}

test "a name has to be listed at its tier" {
  var table = Totals(town_ladder())
  expect table.remove_name("town", "Hull") fails :unknown_name(label) and label == town("Hull")
  expect table.remove_name("town", "North") fails :unknown_name(label) and label == town("North")
  expect table.remove_name("county", "Kent") fails :unknown_tier("county")

  table.remove_name("town", "York")
  expect table.remove_name("town", "York") fails :unknown_name(label) and label == town("York")
}

test "the same name at another tier stays, and so does its stop" {
  var table = Totals(town_ladder())
  table.add_path("town", ["East", "North"])
  table.add("1", seen(["Ely"]))
  table.stop(scope_of(region("East")), "closed")

  table.remove_name("town", "East")
  expect listed_paths(table) == ["town Ely, East", "town Leeds, North", "town York, North"]
  expect_100_after(table, "Ely", [])
  expect table.ladder.stops.get(scope_of(region("East"))) == "closed"
}

test "a shop can be taken out of a list, but not out of an open hierarchy" {
  var listed = Totals(shops(["corner", "kiosk", "market"]))
  listed.remove_name("shop", "kiosk")
  expect listed.stop(scope_of(shop("kiosk")), "closed") fails :unknown_name(_)
  expect listed.stop(scope_of(shop("market")), "closed") succeeds

  var open = Totals(shops([]))
  expect open.remove_name("shop", "kiosk") fails :unknown_name(label) and label == shop("kiosk")
  expect open.stop(scope_of(shop("kiosk")), "closed") succeeds
}

test "a list that loses its last shop doesn't become open, even when it's rebuilt" {
  var first = Totals(shops(["kiosk"]))
  first.remove_name("shop", "kiosk")

  var table = each(first, rebuild_totals(first))
  expect table.stop(scope_of(shop(each("kiosk", "market"))), "closed") fails :unknown_name(_)

  table.add_path("shop", ["kiosk"])
  expect listed_paths(table) == ["shop kiosk"]
}

test "an observation uses just the names in its key, even if no level keeps them" {
  var table = Totals(Ladder([Hierarchy(["shop"]), places()], [Level { keeps: [] }]))
  table.add_path("region", ["Wales"])
  table.add("1", seen(["York", "Leeds"]))
  table.add("2", seen(["kiosk", "Wales"]))

  expect table.remove_name("town", "Leeds") fails :name_in_use(_, :observation)
  expect table.remove_name("town", "York") succeeds
  expect table.remove_name("region", "Wales") succeeds
}

test "a name beneath is reported before a stop, and a stop before an entry" {
  var table = Entries<Text>.new(town_ladder())
  table.put(scope_of(region("East")), Entry { value: "post", at: now })
  table.stop(scope_of(region("East")), "closed")
  expect table.remove_name("region", "East") fails :name_in_use(_, :name_beneath)

  table.remove_name("town", "Ely")
  expect table.remove_name("region", "East") fails :name_in_use(_, :stop)

  table.lift_stop(scope_of(region("East")))
  expect table.remove_name("region", "East") fails :name_in_use(_, :entry)
}
