// A program can list a hierarchy's paths as they stand now.

import widen { Entries, Hierarchy, Ladder, Level, TierPath, Totals }

fn town(name: Text, region: Text) -> TierPath { TierPath { tier: "town", names: [name, region] } }
fn region(name: Text) -> TierPath { TierPath { tier: "region", names: [name] } }
fn places(paths: [List<Text>]) -> Hierarchy { Hierarchy(["town", "region"], paths) }

test "a ladder and both kinds of table list the paths that were given and added" {
  levels: List<Level> = [Level { keeps: ["region"] }, Level { keeps: [] }]
  var ladder = Ladder([places([["Leeds", "North"], ["Ely", "East"]])], levels)
  var totals = Totals(ladder), entries = Entries<Int>.new(ladder)
  for path in [region("Wales"), town("Diss", "East"), town("Leeds", "North")] {
    ladder.add_path(path.tier, path.names)
    totals.add_path(path.tier, path.names)
    entries.add_path(path.tier, path.names)
  }

  expect each(ladder, totals.ladder, entries.ladder).hierarchies[0].paths()
    == [town("Diss", "East"), town("Ely", "East"), town("Leeds", "North"), region("Wales")]
}

test "a hierarchy with no names has no paths" { expect places([]).paths().is_empty() }

test "paths are sorted by their bytes, in whatever order they were given" {
  sorted: List<TierPath> = [town("", "b"), town("York", "b"), town("ely", "a"), town("Évry", "a")]
  var given = sorted.map(path => path.names)
  given.swap(each(0..4), each(0..4))
  expect places(given).paths() == sorted
}

test "a name has a path of its own even if the same name has members in another tier" {
  var hierarchy = Hierarchy(["town", "state", "country"], [["Atlanta", "Georgia", "USA"]])
  hierarchy.add_path("country", ["Georgia"])
  hierarchy.add_path("state", ["USA", "Japan"])
  expect hierarchy.paths() == [
    TierPath { tier: "town", names: ["Atlanta", "Georgia", "USA"] },
    TierPath { tier: "state", names: ["USA", "Japan"] },
    TierPath { tier: "country", names: ["Georgia"] },
  ]
}
