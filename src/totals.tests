import ./scope { Label }
import /tests/helpers { day, found, grocery_ladder, on_day, reasons, seen }

fn prices() -> Totals {
  Totals.new(grocery_ladder([
    Level { keeps: ["product", "town"], min_sources: 2, max_age: day * 7 },
    Level { keeps: ["category", "region"], min_sources: 2, max_age: day * 30 },
    Level { keeps: [] },
  ]))
}

fn stocked() -> Totals {
  var table = prices()
  table.add("1", seen(["milk", "Leeds"], 90, "ann", on_day(0)))
  table.add("2", seen(["milk", "Leeds"], 100, "bo", on_day(5)))
  table.add("3", seen(["brie", "York"], 300, "ann", on_day(5)))
  table.add("4", seen(["rye", "Ely"], 210, "cy", on_day(5)))
  table
}

test "each level totals the observations in its scope" {
  expect found(stocked().lookup(["milk", "Leeds"], on_day(5))) == (0, Total { count: 2, sum: 190 })
  expect found(stocked().lookup(["milk", "York"], on_day(5))) == (1, Total { count: 3, sum: 490 })
  expect found(stocked().lookup(["milk", "Ely"], on_day(5))) == (2, Total { count: 4, sum: 700 })
}

test "one source isn't enough, however much it reports" {
  var table = prices()
  for n in 0..2000 {
    table.add("{n}", seen([["milk", "brie"][n % 2], "Leeds"], 1, "ann", on_day(0)))
  }

  expect reasons(table.lookup(["milk", "Leeds"], on_day(0)))
    == [:too_few_sources(1, 2), :too_few_sources(1, 2)]
}

test "observations age out one at a time" {
  key: List<Text> = ["milk", "Leeds"]
  expect reasons(stocked().lookup(key, on_day(7))) == []
  expect reasons(stocked().lookup(key, on_day(7) + 1us)) == [:too_few_sources(1, 2)]
  expect reasons(stocked().lookup(key, on_day(13))) == [:too_old(day * 8)]
  expect found(stocked().lookup(key, on_day(31))) == (1, Total { count: 2, sum: 400 })
}

test "an observation doesn't count before its time" {
  var table = stocked()
  table.add("typo", seen(["rye", "Ely"], 9999, "bo", on_day(365_000)))
  expect table.lookup(["rye", "Ely"], on_day(5)) == stocked().lookup(["rye", "Ely"], on_day(5))
  expect reasons(table.lookup(["rye", "Ely"], on_day(-1))) == [:in_future, :in_future, :in_future]
}

test "levels that keep the same tiers each count an observation once" {
  var table = Totals.new(grocery_ladder([
    Level { keeps: ["product", "town"], max_age: day },
    Level { keeps: ["town", "product"] },
  ]))

  table.add("1", seen(["milk", "Leeds"], 90, "ann", on_day(0)))
  expect found(table.lookup(["milk", "Leeds"], on_day(1))) == (0, Total { count: 1, sum: 90 })
  expect found(table.lookup(["milk", "Leeds"], on_day(2))) == (1, Total { count: 1, sum: 90 })
}

test "the most extreme values and times are totaled exactly" {
  var table = prices()
  value = each(Int.min_value(), Int.max_value())
  for n in 0..3 {
    table.add("{n}", seen(["milk", "Leeds"], value, "ann", on_day(Int.min_value())))
  }

  (level, total) =
    found(table.lookup(["milk", "Leeds"], on_day(Int.max_value()))) else panic("none")
  expect level == 2 and total.sum == i128(value) * 3 and total.mean() == value
}

test "a refused observation counts nowhere" {
  var table = stocked()
  expect table.add("1", seen(["rye", "York"], 1, "di", on_day(5))) fails :repeated_id("1")
  expect table.add("5", seen(["rye", "Hull"], 1, "di", on_day(5))) fails :unknown_name(Label {
    tier: "town",
    name: "Hull",
  })

  expect table.add("5", seen(["rye"], 1, "di", on_day(5))) fails :wrong_key_size(_)
  expect table == stocked()
}

test "a name can be observed once it's added" {
  var table = stocked()
  table.add_path("town", ["Hull", "North"])
  table.add("5", seen(["milk", "Hull"], 10, "di", on_day(5)))
  expect found(table.lookup(["milk", "Hull"], on_day(5))) == (1, Total { count: 4, sum: 500 })
}

test "removing an observation restores the earlier answer, and frees its id" {
  var table = stocked()
  before = table.lookup(["brie", "York"], on_day(9))
  table.add("5", seen(["brie", "York"], 320, "bo", on_day(9)))
  expect found(table.lookup(["brie", "York"], on_day(9))) == (0, Total { count: 2, sum: 620 })

  expect table.remove("5") == seen(["brie", "York"], 320, "bo", on_day(9))
  expect table.remove("5") is none
  expect table.lookup(["brie", "York"], on_day(9)) == before
  table.add("5", seen(["rye", "Ely"], 1, "bo", on_day(9)))
}

test "a source counts until its last observation is removed" {
  var table = stocked()
  table.add("twin", seen(["milk", "Leeds"], 100, "bo", on_day(5)))
  table.remove("2")
  expect found(table.lookup(["milk", "Leeds"], on_day(5))) == (0, Total { count: 2, sum: 190 })
  table.remove("twin")
  expect reasons(table.lookup(["milk", "Leeds"], on_day(5)))[0] == :too_few_sources(1, 2)
}

test "removing the newest observation makes a scope as old as it was" {
  var table = stocked()
  table.add("5", seen(["milk", "Leeds"], 1, "bo", on_day(20)))
  table.remove("5")
  expect reasons(table.lookup(["milk", "Leeds"], on_day(20)))[0] == :too_old(day * 15)
}

test "remove_where takes out just what matches, and leaves nothing behind" {
  var table = stocked()
  expect table.remove_where(observation => observation.source == "ann") == 2
  expect found(table.lookup(["milk", "Leeds"], on_day(5))) == (2, Total { count: 2, sum: 310 })
  expect table.remove_where(_ => true) == 2
  expect table == prices()
}

test "an observation can have an unknown name in a part that no level keeps" {
  var table = Totals.new(grocery_ladder([Level { keeps: ["category"] }]))
  table.add("1", seen(["milk", "Hull"], 90, "ann", on_day(0)))
  expect found(table.lookup(["brie", "York"], on_day(0))) == (0, Total { count: 1, sum: 90 })
}
