// These need a third tier, which the shared `places` lacks.
fn yorkshire() -> Hierarchy {
  Hierarchy.new(
    ["town", "region", "country"],
    [["Leeds", "Yorkshire", "England"], ["York", "Yorkshire", "England"]],
  )
}

test "a name generalizes to each tier above it" {
  expect yorkshire().generalize("Leeds", 0) == "Leeds"
  expect yorkshire().generalize("Leeds", 1) == "Yorkshire"
  expect yorkshire().generalize("York", 2) == "England"
}

test "an unknown name generalizes to nothing, even if a wider tier has it" {
  expect yorkshire().generalize(each("Paris", "Yorkshire", ""), each(0..3)) is none
}

test "a hierarchy with one tier and no paths knows every name" {
  expect Hierarchy.new(["shop"]).generalize("any shop", 0) == "any shop"
}

test "two tiers can use the same name" {
  var hierarchy = yorkshire()
  hierarchy.add_path("town", ["New York", "New York", "USA"])
  hierarchy.add_path("town", ["Yorkshire", "New York", "USA"])
  expect hierarchy.generalize("Yorkshire", 1) == "New York"
  expect hierarchy.generalize("Leeds", 2) == "England"
}

test "a group can be added before it has members" {
  var hierarchy = yorkshire()
  hierarchy.add_path("region", ["Fife", "Scotland"])
  expect hierarchy.knows(1, "Fife") and hierarchy.knows(2, "Scotland")
  expect not hierarchy.knows(0, "Fife")
}

test "adding a path again changes nothing" {
  var hierarchy = yorkshire()
  hierarchy.add_path("town", ["Leeds", "Yorkshire", "England"])
  expect hierarchy == yorkshire()
}

test "a bad path is refused whole" {
  var hierarchy = yorkshire()
  expect hierarchy.add_path("town", ["Leeds", "Kent", "England"]) fails :other_parent("Leeds")
  expect hierarchy.add_path("town", ["Hull", "Yorkshire", "Wales"]) fails :other_parent("Yorkshire")
  expect hierarchy.add_path("town", ["York", "Yorkshire", "Wales"]) fails :other_parent("Yorkshire")
  expect hierarchy.add_path("street", ["Briggate"]) fails :unknown_tier("street")
  expect hierarchy.add_path("town", ["Hull", "Yorkshire"]) fails :wrong_path_size(WrongSize {
    expected: 3,
    given: 2,
  })

  expect hierarchy == yorkshire()
}

test "a hierarchy needs tiers, each with its own name" {
  expect Hierarchy.new([]) fails :no_tiers
  expect Hierarchy.new(["town", "region", "town"]) fails :repeated_tier("town")
}

test "an open hierarchy checks a path, and keeps none" {
  var shops = Hierarchy.new(["shop"])
  shops.add_path("shop", ["Aldi"])
  expect shops.add_path("shop", ["Aldi", "cheap"]) fails :wrong_path_size(_)
  expect shops.add_path("town", ["Aldi"]) fails :unknown_tier("town")
  expect shops == Hierarchy.new(["shop"])
}

test "a hierarchy is only open if it can be, and has one tier and no paths" {
  expect Hierarchy.new(["shop"]).is_open
  expect not Hierarchy.new(["shop"], can_be_open: false).is_open
  expect not Hierarchy.new(["shop"], [["Aldi"]]).is_open
  expect not Hierarchy.new(["shop", "chain"]).is_open
}
