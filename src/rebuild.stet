// Rebuilds a table from what can be read of it, in the way that README.md shows. This file is only
// here to be proved and tested.

import ./entries { Entries }
import ./hierarchy { Hierarchy, full_paths_agree, makes_a_part, paths_hold_every_name }
import ./ladder {
  Ladder, declared_alike, equal_hierarchies_suit, equal_ladders_accept, held_as_given,
}
import ./scope { Scope }
import ./totals { Totals }

fn rebuild_hierarchy(first: Hierarchy) -> Hierarchy {
  claim succeeds and result == first

  tiers = first.tiers
  paths = first.paths()
  full = paths.filter(path => path.tier == tiers[0]).map(path => path.names)
  proof full_paths_agree(first, paths, full)
  var hierarchy = Hierarchy(tiers, full, can_be_open: first.is_open)
  proof makes_a_part(first, full, hierarchy)
  for at, path in paths {
    // Every name so far has the groups that it had in the first, so no path can be refused.
    invariant hierarchy.is_part_of(first) and hierarchy.is_open == first.is_open
    invariant every i, each in paths {
      if i < at or each.tier == tiers[0] {
        hierarchy.has_path(tiers.size - each.names.size, each.names)
      }
    }

    if path.tier != tiers[0] { hierarchy.add_path(path.tier, path.names) }
  }

  proof paths_hold_every_name(first, paths, hierarchy)
  hierarchy
}

fn rebuild_ladder(first: Ladder) -> Ladder {
  claim succeeds and result == first

  hierarchies = first.hierarchies.map(each => rebuild_hierarchy(each))
  prove hierarchies == first.hierarchies
  proof equal_hierarchies_suit(first, hierarchies)
  var ladder = Ladder(hierarchies, first.levels)
  for scope, note in first.stops {
    invariant ladder.hierarchies == first.hierarchies and ladder.levels == first.levels
    invariant every other: Scope {
      ladder.stops.get(other) == if _rest.has(other) { none } else { first.stops.get(other) }
    }

    proof held_as_given(first, ladder, scope)
    ladder.stop(scope, note)
  }

  proof declared_alike(ladder, first)
  ladder
}

pub fn rebuild_totals(first: Totals) -> Totals {
  claim succeeds and result.ladder == first.ladder and result.observations == first.observations

  var table = Totals(rebuild_ladder(first.ladder))
  spec ladder = table.ladder
  proof equal_ladders_accept(table.ladder, first.ladder)
  for id, observation in first.observations {
    invariant identical(table.ladder, ladder)
    invariant every other: Text {
      table.observations.get(other)
        == if _rest.has(other) { none } else { first.observations.get(other) }
    }

    table.add(id, observation)
  }

  table
}

pub fn rebuild_entries(first: Entries<Int>) -> Entries<Int> {
  claim succeeds and result.ladder == first.ladder and result.entries == first.entries

  var table = Entries<Int>.new(rebuild_ladder(first.ladder))
  for scope, entry in first.entries {
    invariant table.ladder == first.ladder
    invariant every other: Scope {
      if _rest.has(other) {
        table.entries.get(other) is none
      } else {
        identical(table.entries.get(other), first.entries.get(other))
      }
    }

    proof held_as_given(first.ladder, table.ladder, scope)
    table.put(scope, entry)
  }

  table
}
