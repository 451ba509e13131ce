// A hierarchy with one tier keeps to its names if it was made with any, and otherwise takes all.

import widen { Entries, Entry, Hierarchy, Label, Ladder, Level, Observation, Reason, Scope, Totals }
import /src/rebuild { rebuild_totals }

const now = Moment.epoch()

fn shop(name: Str) -> Scope { Scope([("shop", name)]) }
fn aldo() -> Label { Label { tier: "shop", name: "Aldo" } }

fn seen(name: Str, value: Int) -> Observation {
  Observation { key: [name], value, source: "ann", at: now }
}

fn ladder_of(shops: [List<Text>]) -> Ladder {
  Ladder([Hierarchy(["shop"], shops)], [Level { keeps: ["shop"] }, Level { keeps: [] }])
}

fn aldi_and_lidl() -> Totals {
  var table = Totals(ladder_of([["Aldi"], ["Lidl"]]))
  table.add("1", seen("Aldi", 100))
  table.add("2", seen("Lidl", 200))
  table
}

// Returns the level, the count and the sum that a shop finds.
fn found(table: Totals, name: Str) -> (Int, Int, i128)? {
  :found(hit) = table.lookup([name], now).outcome else return none
  (hit.level, hit.value.count, hit.value.sum)
}

fn reasons(table: Totals, name: Str) -> List<Reason> {
  table.lookup([name], now).misses.map(miss => miss.reason)
}

test "a stop, an observation or an entry at a shop that wasn't listed is refused" {
  var table = aldi_and_lidl(), entries = Entries<Int>.new(table.ladder)
  expect table.stop(shop("Aldo"), "closed") fails :unknown_name(label) and label == aldo()
  expect table.add("3", seen("Aldo", 900)) fails :unknown_name(label) and label == aldo()
  expect entries.stop(shop("Aldo"), "closed") fails :unknown_name(label) and label == aldo()
  expect entries.put(shop("Aldo"), Entry { value: 1, at: now }) fails :unknown_name(label)
    and label == aldo()
}

test "a shop that wasn't listed misses the level that keeps the shop" {
  expect found(aldi_and_lidl(), "Aldi") == (0, 1, 100)
  expect found(aldi_and_lidl(), "Aldo") == (1, 2, 300)
  expect reasons(aldi_and_lidl(), "Aldo") == [:unknown_name(aldo())]
}

test "a shop can be added to those that were listed" {
  var table = aldi_and_lidl()
  table.add_path("shop", ["Aldo"])
  table.add("3", seen("Aldo", 900))
  expect found(table, "Aldo") == (0, 1, 900)
  expect found(table, "Tesco") == (1, 3, 1200)
  expect table.ladder.hierarchies[0].paths().map(path => "{path.tier} {path.names.join(", ")}")
    == ["shop Aldi", "shop Aldo", "shop Lidl"]
}

test "if no shops were listed, any is accepted, even after one is added" {
  var table = Totals(ladder_of([]))
  table.add_path("shop", ["Aldi"])
  table.add("1", seen("Lidl", 200))
  expect found(table, "Lidl") == (0, 1, 200)
  expect found(table, "Tesco") == (1, 1, 200)
  expect reasons(table, "Tesco") == [:no_entry]
  expect table.ladder.hierarchies[0].paths().is_empty()
}

test "an observation can be at a shop that wasn't listed if no level keeps the shop" {
  var table = Totals(Ladder([Hierarchy(["shop"], [["Aldi"], ["Lidl"]])], [Level { keeps: [] }]))
  table.add("1", seen("Aldo", 900))
  expect found(table, "Aldi") == (0, 1, 900)
}

test "a rebuilt table keeps to its shops only if the first did" {
  var listed = rebuild_totals(aldi_and_lidl())
  expect listed.stop(shop("Aldo"), "closed") fails :unknown_name(label) and label == aldo()

  var first = Totals(ladder_of([]))
  first.add_path("shop", ["Aldi"])
  first.add("1", seen("Lidl", 200))
  var open = rebuild_totals(first)
  expect open.stop(shop("Tesco"), "closed") succeeds
}

test "a list of shops can start empty, and is still a list once it's rebuilt" {
  shops = Hierarchy(["shop"], can_be_open: false)
  first = Totals(Ladder([shops], [Level { keeps: ["shop"] }]))
  var table = each(first, rebuild_totals(first))
  expect table.stop(shop("Aldi"), "closed") fails :unknown_name(_)

  table.add_path("shop", ["Aldi"])
  expect table.stop(shop("Aldi"), "closed") succeeds
  expect table.stop(shop("Aldo"), "closed") fails :unknown_name(label) and label == aldo()
}
