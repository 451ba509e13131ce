// Rebuilds a table from what can be read of it, in the way that README.md shows.

import widen { Entries, Hierarchy, Ladder, TierPath, Totals }

fn rebuild_hierarchy(tiers: [Text], paths: [TierPath]) -> Hierarchy {
  full = paths.filter(path => path.tier == tiers[0])
  var hierarchy = Hierarchy(tiers, full.map(path => path.names))
  for path in paths {
    if path.tier != tiers[0] { hierarchy.add_path(path.tier, path.names) }
  }

  hierarchy
}

fn rebuild_ladder(first: Ladder) -> Ladder {
  hierarchies = first.hierarchies.map(each => rebuild_hierarchy(each.tiers, each.paths()))
  var ladder = Ladder(hierarchies, first.levels)
  for scope, note in first.stops { ladder.stop(scope, note) }
  ladder
}

pub fn rebuild_totals(first: Totals) -> Totals {
  var table = Totals(rebuild_ladder(first.ladder))
  for id, observation in first.observations { table.add(id, observation) }
  table
}

pub fn rebuild_entries(first: Entries<Int>) -> Entries<Int> {
  var table = Entries<Int>.new(rebuild_ladder(first.ladder))
  for scope, entry in first.entries { table.put(scope, entry) }
  table
}
