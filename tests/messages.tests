// How misses and refusals read, from the calls that give them.

import widen { Hierarchy, Ladder, Level, Totals }
import ./helpers { day, lookup_both_ways, now, places, seen }

// Looks up York's one observation when it's this old.
fn verdict(max_age: Duration, age: Duration) -> Text {
  var table = Totals(Ladder([places()], [Level { keeps: ["town"], max_age }]))
  table.add("1", seen(["York"]))
  answer = lookup_both_ways(table, ["York"], now + age)
  if answer.outcome is :found(_) { "found" } else { "{answer.misses[0].reason}" }
}

test verdict {
  day * 7, day * 7       => "found"
  day * 7, day * 7 + 1s  => "too old, at over 7 days"
  day * 7, day * 7 + 20h => "too old, at over 7 days"
  day * 7, day * 8       => "too old, at 8 days"
  1h, 3h + 30m           => "too old, at over 3 hours"
  1h, 3h                 => "too old, at 3 hours"
  1h, 49h                => "too old, at over 2 days"
  0s, 0s                 => "found"
  0s, -1s                => "dated in the future"
  0s, 1s                 => "too old, at 1s"
  0s, 2h - 1s            => "too old, at 7199s"
  0s, 2h + 1s            => "too old, at over 2 hours"
}

test "one name or one part isn't plural" {
  var shops = Totals(Ladder([Hierarchy(["shop"])], [Level { keeps: ["shop"] }]))
  expect shops.add_path("shop", ["kiosk", "York"]) fails problem
    and "{problem}" == "the path needs 1 name, and has 2"

  expect shops.lookup(["kiosk", "York"], now) fails problem
    and "{problem}" == "the key needs 1 part, and has 2"

  var towns = places()
  expect towns.add_path("town", ["Hull"]) fails problem
    and "{problem}" == "the path needs 2 names, and has 1"
}

test "a miss gives the first unknown name in the key that its level needs" {
  milk = Hierarchy(["product", "category"], [["milk", "dairy"]])
  levels: List<Level> = [Level { keeps: ["region", "category"] }, Level { keeps: ["region"] }]
  answer = lookup_both_ways(Totals(Ladder([milk, places()], levels)), ["kefir", "Paris"])
  expect answer.outcome is :exhausted
  expect answer.misses.map(miss => "{miss}") == [
    "level 0: product kefir isn't in its hierarchy",
    "level 1: town Paris isn't in its hierarchy",
  ]
}
