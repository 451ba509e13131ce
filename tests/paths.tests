// A program can list a hierarchy's paths as they stand now.

import widen { Entries, Hierarchy, Ladder, Level, TierPath, Totals }
import ./helpers { now, seen, town_ladder }

fn town_path(name: Text, region: Text) -> TierPath {
  TierPath { tier: "town", names: [name, region] }
}

fn region_path(name: Text) -> TierPath { TierPath { tier: "region", names: [name] } }
fn hierarchy_of(paths: [List<Text>]) -> Hierarchy { Hierarchy(["town", "region"], paths) }

test "a ladder and both kinds of table list the paths that were given and added" {
  levels: List<Level> = [Level { keeps: ["region"] }, Level { keeps: [] }]
  var ladder = Ladder([hierarchy_of([["Leeds", "North"], ["Ely", "East"]])], levels)
  var totals = Totals(ladder), entries = Entries<Int>.new(ladder)
  for path in [region_path("Wales"), town_path("Diss", "East"), town_path("Leeds", "North")] {
    ladder.add_path(path.tier, path.names)
    totals.add_path(path.tier, path.names)
    entries.add_path(path.tier, path.names)
  }

  expect each(ladder, totals.ladder, entries.ladder).hierarchies[0].paths() == [
    town_path("Diss", "East"),
    town_path("Ely", "East"),
    town_path("Leeds", "North"),
    region_path("Wales"),
  ]
}

test "a path that's added to one table doesn't reach another on the same ladder" {
  ladder = town_ladder()
  var first = Totals(ladder), second = Totals(ladder)
  first.add_path("town", ["Diss", "East"])
  expect first.add("1", seen(["Diss"])) succeeds
  expect second.add("1", seen(["Diss"])) fails :unknown_name(_)

  second.add_path("town", ["Diss", "East"])
  second.add("1", seen(["Diss"]))
  expect second.lookup(["Ely"], now) == first.lookup(["Ely"], now)
}

test "a hierarchy with no names has no paths" { expect hierarchy_of([]).paths().is_empty() }

test "paths are sorted by their bytes, in whatever order they were given" {
  sorted: List<TierPath> = [
    town_path("", "b"),
    town_path("York", "b"),
    town_path("ely", "a"),
    town_path("Évry", "a"),
  ]
  var given = sorted.map(path => path.names)
  given.swap(each(0..4), each(0..4))
  expect hierarchy_of(given).paths() == sorted
}

test "a name has a path of its own even if the same name has members in another tier" {
  var hierarchy = Hierarchy(["town", "state", "country"], [["Atlanta", "Georgia", "USA"]])
  hierarchy.add_path("country", ["Georgia"])
  hierarchy.add_path("state", ["USA", "Japan"])
  expect hierarchy.paths() == [
    TierPath { tier: "town", names: ["Atlanta", "Georgia", "USA"] },
    TierPath { tier: "state", names: ["USA", "Japan"] },
    TierPath { tier: "country", names: ["Georgia"] },
  ]
}
