// Lists the paths of a large hierarchy that was given them out of order, and rebuilds its table.
// It then takes a region's towns out, and the region.

import widen { Hierarchy, Ladder, Level, Observation, Scope, Totals }
import /src/rebuild { rebuild_totals }

const towns = 200_000
const regions = 20_000  // The second half of these have no towns.

fn town(n: Int) -> Text { "town {n.zero_pad(7)}" }
fn region(n: Int) -> Text { "region {n.zero_pad(7)}" }
fn town_path(n: Int) -> List<Text> { [town(n), region(n % (regions / 2))] }

fn main() {
  at = Moment.epoch()
  places = Hierarchy(["town", "region"], List.filled_by(towns, n => town_path(n * 7919 % towns)))
  var first = Totals(Ladder([places], [Level { keeps: ["region"] }]))
  for n in reverse 0..regions {
    first.add_path("region", [region(n)])
    if n % 2 == 1 { first.stop(Scope([("region", region(n))]), "closed") }
  }

  for n in 0..towns {
    first.add("{n}", Observation { key: [town(n)], value: n, source: "ann", at })
  }

  second = rebuild_totals(first)
  expected = List.filled_by(towns, n => town_path(n))
    + List.filled_by<List<Text>>(regions / 2, n => [region(regions / 2 + n)])

  if second.ladder.hierarchies[0].paths().map(path => path.names) != expected {
    panic("expected each town in order, and then each region that has none")
  }

  for n in 0..towns {
    if second.lookup([town(n)], at) != first.lookup([town(n)], at) {
      panic("the rebuilt table has another answer for {town(n)}")
    }
  }

  take_out_first_region(edit first)
  left = expected.filter(path => not path.has(region(0)))
  if first.ladder.hierarchies[0].paths().map(path => path.names) != left {
    panic("expected every path but those of the first region")
  }
}

fn take_out_first_region(edit table: Totals) {
  for n in 0..towns by regions / 2 {
    if not is_in_use(edit table, "region", region(0))
        or not is_in_use(edit table, "town", town(n)) {
      panic("expected {town(n)} and its region to be in use")
    }

    table.remove("{n}")
    table.remove_name("town", town(n))
  }

  table.remove_name("region", region(0))
}

fn is_in_use(edit table: Totals, tier: Str, name: Str) -> Bool {
  table.remove_name(tier, name) catch :name_in_use(_, _) { return true }
  false
}
