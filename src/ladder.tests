import ./groceries { ladder_of, places, products }

fn widened(ladder: Ladder, key: [Text]) -> Text {
  match ladder.widen(key, 0) {
    :scope(scope) => "{scope}"
    :unknown(label) => "unknown {label}"
  }
}

fn keeping(keeps: [Text]) -> Ladder { ladder_of([Level { keeps }]) }

test "a level keeps, generalizes or drops each part" {
  key: List<Text> = ["milk", "Leeds"]
  expect widened(keeping(["product", "town"]), key) == "product milk, town Leeds"
  expect widened(keeping(["category", "town"]), key) == "category dairy, town Leeds"
  expect widened(keeping(["region"]), key) == "region North"
  expect widened(keeping([]), key) == "everything"
}

test "a level's tiers can be listed in any order" {
  expect widened(keeping(["region", "product"]), ["rye", "Bath"]) == "product rye, region South"
}

test "an unknown name only matters where its part is kept" {
  expect widened(keeping(["category", "town"]), ["kefir", "Leeds"]) == "unknown product kefir"
  expect widened(keeping(["town"]), ["kefir", "Leeds"]) == "town Leeds"
}

test "a name can be added to a ladder that's in use" {
  var ladder = keeping(["category", "region"])
  ladder.add_path("product", ["kefir", "dairy"])
  ladder.add_path("town", ["Hull", "North"])
  expect widened(ladder, ["kefir", "Hull"]) == "category dairy, region North"
  expect ladder.add_path("aisle", ["7"]) fails :unknown_tier("aisle")
}

test "a ladder that makes no sense is refused" {
  expect ladder_of([]) fails :no_levels
  expect keeping(["county"]) fails :unknown_tier("county")
  expect keeping(["town", "product", "region"]) fails :part_kept_twice("region")
  expect keeping(["town", "town"]) fails :part_kept_twice("town")
  expect ladder_of([Level { keeps: [], max_age: -1us }]) fails :negative_max_age
  expect Ladder.new([places(), products(), places()], [Level { keeps: [] }]) fails :repeated_tier(
    "town"
  )
}

test "a key has a name for each hierarchy" {
  keeping([]).check_key(["milk", "Leeds"])
  expect keeping([]).check_key(["milk"]) fails :wrong_key_size(WrongSize { expected: 2, given: 1 })
}
