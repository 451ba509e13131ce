// A hierarchy with one tier keeps to its names if it was made with any, and otherwise takes all.

import widen { Entries, Entry, Hierarchy, Ladder, Level, Total, Totals }
import /src/rebuild { rebuild_totals }
import ./helpers { found, listed_paths, now, reasons, scope_of, seen, shop }

fn shop_ladder(shops: [List<Text>]) -> Ladder {
  Ladder([Hierarchy(["shop"], shops)], [Level { keeps: ["shop"] }, Level { keeps: [] }])
}

fn aldi_and_lidl() -> Totals {
  var table = Totals(shop_ladder([["Aldi"], ["Lidl"]]))
  table.add("1", seen(["Aldi"], 100))
  table.add("2", seen(["Lidl"], 200))
  table
}

test "a stop, an observation or an entry at a shop that wasn't listed is refused" {
  var table = aldi_and_lidl(), entries = Entries<Int>.new(table.ladder)
  expect table.stop(scope_of(shop("Aldo")), "closed") fails :unknown_name(label)
    and label == shop("Aldo")
  expect table.add("3", seen(["Aldo"], 900)) fails :unknown_name(label) and label == shop("Aldo")
  expect entries.stop(scope_of(shop("Aldo")), "closed") fails :unknown_name(label)
    and label == shop("Aldo")
  expect entries.put(scope_of(shop("Aldo")), Entry { value: 1, at: now }) fails :unknown_name(label)
    and label == shop("Aldo")
}

test "a shop that wasn't listed misses the level that keeps the shop" {
  expect found(aldi_and_lidl().lookup(["Aldi"], now)) == (0, Total { count: 1, sum: 100 })
  expect found(aldi_and_lidl().lookup(["Aldo"], now)) == (1, Total { count: 2, sum: 300 })
  expect reasons(aldi_and_lidl().lookup(["Aldo"], now)) == [:unknown_name(shop("Aldo"))]
}

test "a shop can be added to those that were listed" {
  var table = aldi_and_lidl()
  table.add_path("shop", ["Aldo"])
  table.add("3", seen(["Aldo"], 900))
  expect found(table.lookup(["Aldo"], now)) == (0, Total { count: 1, sum: 900 })
  expect found(table.lookup(["Tesco"], now)) == (1, Total { count: 3, sum: 1200 })
  expect listed_paths(table) == ["shop Aldi", "shop Aldo", "shop Lidl"]
}

test "if no shops were listed, any is accepted, even after one is added" {
  var table = Totals(shop_ladder([]))
  table.add_path("shop", ["Aldi"])
  table.add("1", seen(["Lidl"], 200))
  expect found(table.lookup(["Lidl"], now)) == (0, Total { count: 1, sum: 200 })
  expect found(table.lookup(["Tesco"], now)) == (1, Total { count: 1, sum: 200 })
  expect reasons(table.lookup(["Tesco"], now)) == [:no_entry]
  expect table.ladder.hierarchies[0].paths().is_empty()
}

test "an observation can be at a shop that wasn't listed if no level keeps the shop" {
  var table = Totals(Ladder([Hierarchy(["shop"], [["Aldi"], ["Lidl"]])], [Level { keeps: [] }]))
  table.add("1", seen(["Aldo"], 900))
  expect found(table.lookup(["Aldi"], now)) == (0, Total { count: 1, sum: 900 })
}

test "a rebuilt table keeps to its shops only if the first did" {
  var listed = rebuild_totals(aldi_and_lidl())
  expect listed.stop(scope_of(shop("Aldo")), "closed") fails :unknown_name(label)
    and label == shop("Aldo")

  var first = Totals(shop_ladder([]))
  first.add_path("shop", ["Aldi"])
  first.add("1", seen(["Lidl"], 200))
  var open = rebuild_totals(first)
  expect open.stop(scope_of(shop("Tesco")), "closed") succeeds
}

test "a list of shops can start empty, and is still a list once it's rebuilt" {
  shops = Hierarchy(["shop"], can_be_open: false)
  first = Totals(Ladder([shops], [Level { keeps: ["shop"] }]))
  var table = each(first, rebuild_totals(first))
  expect table.stop(scope_of(shop("Aldi")), "closed") fails :unknown_name(_)

  table.add_path("shop", ["Aldi"])
  expect table.stop(scope_of(shop("Aldi")), "closed") succeeds
  expect table.stop(scope_of(shop("Aldo")), "closed") fails :unknown_name(label)
    and label == shop("Aldo")
}
