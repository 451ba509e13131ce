// Lists the paths of a large hierarchy that was given them out of order, and rebuilds its table.

import widen { Hierarchy, Ladder, Level, Observation, Scope, Totals }
import /src/rebuild { rebuild_totals }

const towns = 200_000
const regions = 20_000  // The second half of these have no towns.

fn town(n: Int) -> Text { "town {n.zero_pad(7)}" }
fn region(n: Int) -> Text { "region {n.zero_pad(7)}" }
fn town_path(n: Int) -> List<Text> { [town(n), region(n % (regions / 2))] }

fn main() {
  at = Moment.epoch()
  places = Hierarchy(["town", "region"], List.filled_by(towns, n => town_path(n * 7919 % towns)))
  var first = Totals(Ladder([places], [Level { keeps: ["region"] }]))
  for n in reverse 0..regions {
    first.add_path("region", [region(n)])
    if n % 2 == 1 { first.stop(Scope([("region", region(n))]), "closed") }
  }

  for n in 0..towns {
    first.add("{n}", Observation { key: [town(n)], value: n, source: "ann", at })
  }

  second = rebuild_totals(first)
  expected = List.filled_by(towns, n => town_path(n))
    + List.filled_by<List<Text>>(regions / 2, n => [region(regions / 2 + n)])

  if second.ladder.hierarchies[0].paths().map(path => path.names) != expected {
    panic("expected each town in order, and then each region that has none")
  }

  for n in 0..towns {
    if second.lookup([town(n)], at) != first.lookup([town(n)], at) {
      panic("the rebuilt table has another answer for {town(n)}")
    }
  }
}
