// How misses and refusals read, from the calls that give them.

import widen { Hierarchy, Ladder, Level, Totals }
import ./helpers { day, now, places, seen }

// Looks up York's one observation when it's this old.
fn verdict(max_age: Duration, age: Duration) -> Text {
  var table = Totals(Ladder([places()], [Level { keeps: ["town"], max_age }]))
  table.add("1", seen(["York"]))
  answer = table.lookup(["York"], now + age)
  if answer.outcome is :found(_) { "found" } else { "{answer.misses[0].reason}" }
}

test verdict {
  day * 7, day * 7       => "found"
  day * 7, day * 7 + 1s  => "too old, at over 7 days"
  day * 7, day * 7 + 20h => "too old, at over 7 days"
  day * 7, day * 8       => "too old, at 8 days"
  1h, 3h + 30m           => "too old, at over 3 hours"
  1h, 3h                 => "too old, at 3 hours"
  1h, 49h                => "too old, at over 2 days"
}

test "one name or one part isn't plural" {
  var shops = Totals(Ladder([Hierarchy(["shop"])], [Level { keeps: ["shop"] }]))
  expect shops.add_path("shop", ["kiosk", "York"]) fails problem
    and "{problem}" == "the path needs 1 name, and has 2"

  expect shops.lookup(["kiosk", "York"], now) fails problem
    and "{problem}" == "the key needs 1 part, and has 2"

  var towns = places()
  expect towns.add_path("town", ["Hull"]) fails problem
    and "{problem}" == "the path needs 2 names, and has 1"
}
