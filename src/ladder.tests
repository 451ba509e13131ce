import /tests/helpers { grocery_ladder, places, products }

fn widened(ladder: Ladder, key: [Text]) -> Text {
  match ladder.widen(key, 0) {
    :scope(scope) => "{scope}"
    :unknown(label) => "unknown {label}"
  }
}

fn keeping(keeps: [Text]) -> Ladder { grocery_ladder([Level { keeps }]) }

test "a level keeps, generalizes or drops each part" {
  key: List<Text> = ["milk", "Leeds"]
  expect widened(keeping(["product", "town"]), key) == "product milk, town Leeds"
  expect widened(keeping(["category", "town"]), key) == "category dairy, town Leeds"
  expect widened(keeping(["region"]), key) == "region North"
  expect widened(keeping([]), key) == "everything"
}

test "a level's tiers can be listed in any order" {
  expect widened(keeping(["region", "product"]), ["rye", "Ely"]) == "product rye, region East"
}

test "an unknown name only matters where its part is kept" {
  expect widened(keeping(["category", "town"]), ["kefir", "Leeds"]) == "unknown product kefir"
  expect widened(keeping(["town"]), ["kefir", "Leeds"]) == "town Leeds"
}

test "a name can be added to a ladder that's in use" {
  var ladder = keeping(["category", "region"])
  ladder.add_path("product", ["kefir", "dairy"])
  ladder.add_path("town", ["Hull", "North"])
  expect widened(ladder, ["kefir", "Hull"]) == "category dairy, region North"
  expect ladder.add_path("aisle", ["7"]) fails :unknown_tier("aisle")
}

test "a ladder that makes no sense is refused" {
  expect grocery_ladder([]) fails :no_levels
  expect keeping(["county"]) fails :unknown_tier("county")
  expect keeping(["town", "product", "region"]) fails :part_kept_twice("region")
  expect keeping(["town", "town"]) fails :part_kept_twice("town")
  expect grocery_ladder([Level { keeps: [], max_age: -1us }]) fails :negative_max_age
  expect Ladder.new([places(), products(), places()], [Level { keeps: [] }]) fails :repeated_tier(
    "town"
  )
}

test "a key has a name for each hierarchy" {
  keeping([]).check_key(["milk", "Leeds"])
  expect keeping([]).check_key(["milk"]) fails :wrong_key_size(WrongSize { expected: 2, given: 1 })
}

test "a scope resolves to what its keys widen to" {
  ladder = keeping(["category", "town"])
  scope = ladder.resolve(Scope([("town", "Leeds"), ("category", "dairy")]))
  expect ladder.widen(["brie", "Leeds"], 0) == :scope(scope)
}

test "a scope that no lookup could reach is refused" {
  ladder = keeping(["category"])
  expect ladder.resolve(Scope([("category", "diary")])) fails :unknown_name(Label {
    tier: "category",
    name: "diary",
  })

  expect ladder.resolve(Scope([("category", "milk")])) fails :unknown_name(_)
  expect ladder.resolve(Scope([("aisle", "7")])) fails :unknown_tier("aisle")
  expect ladder.resolve(Scope([("product", "milk")])) fails :unreachable(_)
  expect ladder.resolve(Scope([])) fails :unreachable(_)
  expect ladder.resolve(Scope([
    ("category", "dairy"),
    ("category", "bread"),
  ])) fails :part_kept_twice("category")
}
