import /tests/helpers { dairy_in_north, day, found, grocery_ladder, milk_in_leeds, on_day, reasons }

fn prices() -> Entries<Int> {
  Entries.new(grocery_ladder([
    Level { keeps: ["product", "town"], min_sources: 2, max_age: day * 7 },
    Level { keeps: ["category", "region"], min_sources: 1 },
    Level { keeps: [] },
  ]))
}

fn entry(value: Int, on: Int, sources: [Text]) -> Entry<Int> {
  Entry { value, at: on_day(on), sources: Set.of(sources) }
}

fn stocked() -> Entries<Int> {
  var table = prices()
  table.put(milk_in_leeds(), entry(95, 10, ["ann", "bo"]))
  table.put(dairy_in_north(), entry(150, 0, ["ann"]))
  table.put(Scope([]), entry(200, 0, []))
  table
}

test "the answer comes from the first level that qualifies" {
  expect found(stocked().lookup(["milk", "Leeds"], on_day(10))) == (0, 95)
  expect found(stocked().lookup(["brie", "York"], on_day(10))) == (1, 150)
  expect found(stocked().lookup(["milk", "Ely"], on_day(10))) == (2, 200)
}

test "an entry is fresh from its own time until exactly max_age later" {
  key: List<Text> = ["milk", "Leeds"]
  expect reasons(stocked().lookup(key, on_day(10) - 1us)) == [:in_future]
  expect reasons(stocked().lookup(key, each(on_day(10), on_day(17)))) == []
  expect reasons(stocked().lookup(key, on_day(17) + 1us)) == [:too_old(day * 7 + 1us)]
}

test "a source that's listed twice counts once" {
  var table = stocked()
  table.put(milk_in_leeds(), entry(95, 10, ["ann", "ann"]))
  expect reasons(table.lookup(["milk", "Leeds"], on_day(10))) == [:too_few_sources(1, 2)]
}

test "if nothing qualifies, every level says why" {
  var table = prices()
  table.put(milk_in_leeds(), entry(95, 0, []))
  table.put(dairy_in_north(), entry(150, 0, []))
  answer = table.lookup(["milk", "Leeds"], on_day(9))
  expect answer.outcome is :exhausted
  expect answer.misses.map(miss => "{miss}") == [
    "level 0 (product milk, town Leeds): too old, at 9 days",
    "level 1 (category dairy, region North): 0 sources, and needs 1",
    "level 2 (everything): no entry",
  ]
}

test "an unknown name misses the levels that keep its part, until it's added" {
  var table = stocked()
  answer = table.lookup(["kefir", "Leeds"], on_day(10))
  expect found(answer) == (2, 200)
  expect "{answer.misses[1]}" == "level 1: product kefir isn't in its hierarchy"

  table.add_path("product", ["kefir", "dairy"])
  expect found(table.lookup(["kefir", "Leeds"], on_day(10))) == (1, 150)
}

test "levels that keep the same tiers share an entry" {
  var table = Entries<Text>.new(grocery_ladder([
    Level { keeps: ["town"], max_age: day },
    Level { keeps: ["town"] },
  ]))

  table.put(Scope([("town", "York")]), Entry { value: "wet", at: on_day(0) })
  expect found(table.lookup(["rye", "York"], on_day(1))) == (0, "wet")
  expect found(table.lookup(["rye", "York"], on_day(2))) == (1, "wet")
}

test "an entry can be read, replaced and removed, whatever the order of its labels" {
  var table = stocked()
  swapped = Scope([("town", "Leeds"), ("product", "milk")])
  expect table.put(swapped, entry(99, 10, ["bo", "cy"]))?.value == 95
  expect table.get(swapped)?.value == 99
  expect table.remove(swapped)?.value == 99
  expect table.remove(swapped) is none and table.get(swapped) is none
  expect found(table.lookup(["milk", "Leeds"], on_day(10))) == (1, 150)
}

test "a bad key or scope is refused" {
  var table = stocked()
  expect table.lookup(["milk"], on_day(0)) fails :wrong_key_size(_)
  expect table.put(Scope([("town", "Leeds")]), entry(1, 0, [])) fails :unreachable(_)
  expect table == stocked()
}
