// How one part of a key generalizes, as from a town to its region and then to its country.

import ./problem { Problem, WrongSize }

// A hierarchy only grows, and a name never moves to another group. Totals depend on that, since
// they work out an observation's groups again when it's removed.
pub type Hierarchy {
  pub readonly tiers: List<Text>,  // The narrowest comes first.

  // For each tier, its names, each with the names above it from the nearest to the widest.
  ancestors: List<Map<Text, List<Text>>>,
}

// Each path has a name for every tier, as in ["Leeds", "Yorkshire", "England"].
pub fn Hierarchy.new(tiers: [Text], paths: [List<Text>] = []) -> Hierarchy fails Problem {
  narrowest = tiers.first() else fail :no_tiers
  if first_repeat(tiers) is some(tier) { fail :repeated_tier(tier) }

  var hierarchy = Hierarchy { tiers, ancestors: List.filled(tiers.size, Map()) }
  for path in paths { hierarchy.add_path(narrowest, path) }
  hierarchy
}

// Adds a name at a tier, followed by the names above it. Any of them may be known already.
pub fn Hierarchy.add_path(edit self, tier: Str, path: [Text]) fails Problem {
  claim if fails { identical(self, old self) }
  claim @extends(old self)

  start = @depth_of(tier) else fail :unknown_tier(tier)
  expected = @tiers.size - start
  if path.size != expected {
    fail :wrong_path_size(WrongSize { expected, given: path.size })
  }

  // Going from the top down blames the name whose own parent differs.
  for at, name in reverse path {
    if @ancestors[start + at].get(name) is some(known) and known != path[at + 1..] {
      fail :other_parent(name)
    }
  }

  for at, name in path { @ancestors[start + at][name] = path[at + 1..] }
}

// Returns a tier's position, which is 0 for the narrowest.
internal fn Hierarchy.depth_of(self, tier: Str) -> Size? {
  try @tiers.find_where(each => each == tier)
}

// With only one tier there's nothing to declare about a name, so every name is known.
internal fn Hierarchy.knows(self, depth: Size, name: Str) -> Bool {
  @tiers.size == 1 or @ancestors[depth].has(name)
}

// Returns what a name of the narrowest tier is called at a depth, or none if it isn't known.
internal fn Hierarchy.generalize(self, name: Str, depth: Size) -> Text? {
  claim every group: Text { @is_under(name, depth, group) == (result == group) }

  if depth == 0 {
    return if @knows(0, name) { Text(name) } else { none }
  }

  above = try @ancestors[0].get(name)
  above[depth - 1]
}

// Whether a name of the narrowest tier generalizes to `group` at a depth.
internal spec fn Hierarchy.is_under(self, name: Str, depth: Int, group: Str) -> Bool {
  above = @ancestors.first()?.get(name)
  if depth == 0 {
    name == group and (@tiers.size == 1 or above is not none)
  } else {
    above is some(names) and names.get(depth - 1) is some(found) and found == group
  }
}

// Whether every name that was known before still has the same groups.
internal spec fn Hierarchy.extends(self, before: Hierarchy) -> Bool {
  @tiers == before.tiers and every name: Text {
    every depth: Size {
      every group: Text {
        if before.is_under(name, depth, group) { @is_under(name, depth, group) }
      }
    }
  }
}

internal fn first_repeat(names: [Text]) -> Text? {
  var seen = Set<Text>()
  for name in names {
    if not seen.add(name) { return name }
  }

  none
}
