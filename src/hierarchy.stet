// How one part of a key generalizes, as from a town to its region and then to its country.

part proofs/hierarchy

import ./problem { Problem, WrongSize }

// A name keeps its groups until it's taken out, which a table only allows if nothing uses it.
// Totals depend on that, since they work out an observation's groups again when it's removed.
pub type Hierarchy {
  pub readonly tiers: List<Text>,  // The narrowest comes first.

  // Whether it accepts any name, and lists none. This never changes.
  pub readonly is_open: Bool,

  // For each tier, its names, each with the names above it from the nearest to the widest.
  ancestors: List<Map<Text, List<Text>>>,
}
  claim @tiers.size >= 1 and @ancestors.size == @tiers.size
  claim @tiers.all_distinct(tier => tier)
  claim if @is_open {
    @tiers.size == 1 and every name: Text { names_above(@ancestors, 0, name) is none }
  }
  claim every depth in 0..@tiers.size {
    every name: Text { is_linked(@ancestors, depth, name) }
  }

// A name at a tier, followed by the names above it, as `add_path` takes them.
pub data TierPath { tier: Text, names: List<Text> }

// Each path has a name for every tier, as in ["Leeds", "Yorkshire", "England"]. With one tier and
// no paths, the hierarchy is open: it accepts any name, and always will. If `can_be_open` is false,
// it knows no names until they're added.
pub fn Hierarchy.new(tiers: [Text], paths: [List<Text>] = [], can_be_open: Bool = true) -> Hierarchy
    fails Problem {
  claim never panics
  claim succeeds == (tiers.size >= 1 and tiers.all_distinct(tier => tier) and agree(tiers, paths))
  claim if succeeds { result.tiers == tiers }
  claim if succeeds {
    result.is_open == (can_be_open and tiers.size == 1 and paths.is_empty())
  }

  claim if succeeds {
    every path in paths { result.has_path(0, path) }
  }

  // So the first name of a path generalizes to each of the others.
  claim if succeeds {
    every path in paths {
      every depth, group in path { result.is_under(path[0], depth, group) }
    }
  }

  // It has no names but those.
  claim if succeeds {
    every depth in 0..tiers.size {
      every name: Text {
        if result.above(depth, name) is not none {
          any path in paths { path.get(depth) == name }
        }
      }
    }
  }

  if tiers.is_empty() { fail :no_tiers }
  if first_repeat(tiers) is some(tier) { fail :repeated_tier(tier) }

  // With only one tier there's nothing to declare about a name, so none have to be listed.
  is_open = can_be_open and tiers.size == 1 and paths.is_empty()
  var hierarchy = Hierarchy { tiers, is_open, ancestors: List.filled(tiers.size, Map()) }
  for at, path in paths {
    invariant every i in 0..at { hierarchy.has_path(0, paths[i]) }
    invariant every depth in 0..tiers.size {
      every name: Text {
        if hierarchy.above(depth, name) is not none {
          any i in 0..at { paths[i].get(depth) == name }
        }
      }
    }

    hierarchy.check_path(0, path)
    hierarchy.store_path(0, path)
  }

  hierarchy
}

// Adds a name at a tier, followed by the names above it. Any of them may be known already.
// An open hierarchy stays as it is.
pub fn Hierarchy.add_path(edit self, tier: Str, path: [Text]) fails Problem {
  claim never panics
  claim if fails { identical(self, old self) }
  claim @extends(old self)
  claim succeeds == (old self).accepts(tier, path)
  claim if succeeds { @is_with_path(old self, path) }
  claim @is_open == (old self).is_open
  claim if succeeds and path.size == @tiers.size {
    every depth, group in path { @is_under(path[0], depth, group) }
  }

  start = @depth_of(tier) else fail :unknown_tier(tier)
  @check_path(start, path)
  if not @is_open { @store_path(start, path) }
}

// Takes out a name that has no name beneath it. The groups above it stay.
internal fn Hierarchy.remove_name(edit self, depth: Size, name: Str) {
  proved require @is_leaf(depth, name)
  claim never panics
  claim @is_without(old self, depth, name)

  // Every other name of the narrowest tier generalizes as it did.
  claim every other: Text {
    every at: Size {
      every group: Text {
        if depth > 0 or other != name {
          @is_under(other, at, group) == (old self).is_under(other, at, group)
        }
      }
    }
  }

  proof a_leaf_is_no_group(self, depth, name)
  @ancestors[depth].swap_remove(name)
  prove every at: Int {
    every other: Text {
      names_above(@ancestors, at, other)
        == if at == depth and other == name { none } else { names_above(old @ancestors, at, other) }
    }
  }

  prove every at in 0..@tiers.size {
    every other: Text { is_linked(@ancestors, at, other) }
  }
}

// Returns a path for each name that has no name beneath it. Those that start at the narrowest tier
// come first, and within a tier they're sorted by their first name. An open hierarchy has none.
pub fn Hierarchy.paths(self) -> List<TierPath> {
  claim never panics
  claim @are_its_paths(result) and is_in_listing_order(result)

  var paths = List<TierPath>()
  for depth in 0..@tiers.size {
    invariant every path in paths {
      @is_leaf_path(path) and path.names.size > @tiers.size - depth
    }

    paths.append(@paths_from(depth))
  }

  paths
}

fn Hierarchy.paths_from(self, depth: Size) -> List<TierPath> {
  proved require depth < @tiers.size
  claim never panics
  claim @lists_leaves(result, depth) and is_in_listing_order(result)
  claim every path in result {
    @is_leaf_path(path) and path.names.size == @tiers.size - depth
  }

  @leaves(depth)
    .map(name => TierPath { tier: @tiers[depth], names: [name] + @ancestors[depth][name] })
}

// Returns the names at a depth that have no name beneath them, in order.
fn Hierarchy.leaves(self, depth: Size) -> List<Text> {
  proved require depth < @tiers.size
  claim never panics
  claim every name: Text { result.has(name) == @is_leaf(depth, name) }
  claim every j in 0..result.size {
    every i in 0..j { result[i] < result[j] }
  }

  parents = @parents(depth)
  var names = @ancestors[depth].keys().filter(name => not parents.has(name))
  prove every name: Text { names.has(name) == @is_leaf(depth, name) }
  prove names.all_distinct(name => name)
  names.sort()
  names
}

// Returns the names at a depth that have a name beneath them.
internal fn Hierarchy.parents(self, depth: Size) -> Set<Text> {
  proved require depth < @tiers.size
  claim never panics
  claim every name: Text { result.has(name) == @is_parent(depth, name) }

  var parents = Set<Text>()
  if depth == 0 { return parents }

  for _, above in @ancestors[depth - 1] {
    invariant every name in parents { @is_parent(depth, name) }

    parents.add(above[0])
  }

  parents
}

fn Hierarchy.check_path(self, start: Size, path: [Text]) fails Problem {
  proved require start < @tiers.size
  claim succeeds == @fits(start, path)

  expected = @tiers.size - start
  if path.size != expected {
    fail :wrong_path_size(WrongSize { expected, given: path.size })
  }

  // Going from the top down blames the name whose own parent differs.
  for at, name in reverse path {
    if @ancestors[start + at].get(name) is some(known) and known != path[at + 1..] {
      fail :other_parent(name)
    }
  }
}

fn Hierarchy.store_path(edit self, start: Size, path: [Text]) {
  proved require @fits(start, path) and not @is_open
  claim never panics
  claim @gains_only_path(old self, path)

  for at, name in path {
    invariant @ancestors.size == @tiers.size
    invariant every depth in 0..@tiers.size {
      every other: Text {
        names_above(@ancestors, depth, other)
          == if start <= depth < start + at and path[depth - start] == other {
            path[depth - start + 1..]
          } else {
            names_above(old @ancestors, depth, other)
          }
      }
    }

    @ancestors[start + at][name] = path[at + 1..]
  }

  prove every depth in 0..@tiers.size {
    every name: Text {
      if names_above(old @ancestors, depth, name) is some(above) {
        names_above(@ancestors, depth, name) == above
      }
    }
  }

  prove every depth in 0..@tiers.size {
    every name: Text { is_linked(@ancestors, depth, name) }
  }
}

// Returns a tier's position, which is 0 for the narrowest.
internal fn Hierarchy.depth_of(self, tier: Str) -> Size? {
  try @tiers.find_where(each => each == tier)
}

internal fn Hierarchy.knows(self, depth: Size, name: Str) -> Bool {
  @is_open or @lists(depth, name)
}

internal fn Hierarchy.lists(self, depth: Size, name: Str) -> Bool { @ancestors[depth].has(name) }

// Returns what a name of the narrowest tier is called at a depth, or none if it isn't known.
internal fn Hierarchy.generalize(self, name: Str, depth: Size) -> Text? {
  proved require depth < @tiers.size
  claim never panics
  claim every group: Text { @is_under(name, depth, group) == (result == group) }

  if depth == 0 {
    return if @knows(0, name) { Text(name) } else { none }
  }

  above = try @ancestors[0].get(name)
  above[depth - 1]
}

internal fn first_repeat(names: [Text]) -> Text? {
  claim (result is none) == names.all_distinct(name => name)

  var seen = Set<Text>()
  for name in names {
    if not seen.add(name) { return name }
  }

  none
}

// The claims are written in terms of these definitions, which are never compiled.

// Whether a name of the narrowest tier generalizes to `group` at a depth.
internal spec fn Hierarchy.is_under(self, name: Str, depth: Int, group: Str) -> Bool {
  above = @ancestors.first()?.get(name)
  if depth == 0 {
    name == group and (@is_open or above is not none)
  } else {
    above is some(names) and names.get(depth - 1) is some(found) and found == group
  }
}

// Whether every name that was known before still has the same groups.
internal spec fn Hierarchy.extends(self, before: Hierarchy) -> Bool {
  @tiers == before.tiers and every name: Text {
    every depth: Size {
      every group: Text {
        if before.is_under(name, depth, group) { @is_under(name, depth, group) }
      }
    }
  }
}

spec fn names_above(ancestors: [Map<Text, List<Text>>], depth: Int, name: Str) -> [Text]? {
  names = try ancestors.get(depth)
  above = try names.get(name)
  above[..]
}

// Whether a name that's there has a known group in each wider tier, which are its parent's groups.
spec fn is_linked(ancestors: [Map<Text, List<Text>>], depth: Int, name: Str) -> Bool {
  above = names_above(ancestors, depth, name) else return true
  above.size == ancestors.size - depth - 1
    and (above.size == 0 or names_above(ancestors, depth + 1, above[0]) == above[1..])
    and every at, group in above { names_above(ancestors, depth + 1 + at, group) is not none }
}

// The names above one at a depth, from the nearest to the widest, or none if no path had it.
internal spec fn Hierarchy.above(self, depth: Int, name: Str) -> [Text]? {
  names_above(@ancestors, depth, name)
}

internal spec fn Hierarchy.has_name(self, depth: Int, name: Str) -> Bool {
  @is_open or @above(depth, name) is not none
}

// Whether each name of a path that starts at a depth has the rest of the path above it.
internal spec fn Hierarchy.has_path(self, start: Int, path: [Text]) -> Bool {
  start + path.size == @tiers.size
    and every at, name in path { @above(start + at, name) == path[at + 1..] }
}

// Whether a name is known at a depth, and has no name beneath it.
internal spec fn Hierarchy.is_leaf(self, depth: Int, name: Str) -> Bool {
  @above(depth, name) is not none and not @is_parent(depth, name)
}

spec fn Hierarchy.is_parent(self, depth: Int, name: Str) -> Bool {
  any child: Text {
    @above(depth - 1, child) is some(groups) and groups.first() == name
  }
}

// Whether a path is one that the hierarchy has, from a name with no name beneath it.
spec fn Hierarchy.is_leaf_path(self, path: TierPath) -> Bool {
  start = @tiers.size - path.names.size
  @tiers.get(start) == path.tier and @has_path(start, path.names) and @is_leaf(start, path.names[0])
}

// Whether these are the paths of just the names that have no name beneath them.
internal spec fn Hierarchy.are_its_paths(self, paths: [TierPath]) -> Bool {
  (every path in paths { @is_leaf_path(path) })
    and every depth in 0..@tiers.size { @lists_leaves(paths, depth) }
}

spec fn Hierarchy.lists_leaves(self, paths: [TierPath], depth: Int) -> Bool {
  every name: Text {
    if @is_leaf(depth, name) { has_path_from(paths, @tiers[depth], name) }
  }
}

spec fn has_path_from(paths: [TierPath], tier: Str, name: Str) -> Bool {
  any path in paths { path.tier == tier and path.names.first() == name }
}

// Whether longer paths come first, and those of one size are in the strict order of their first
// names.
spec fn is_in_listing_order(paths: [TierPath]) -> Bool {
  every j in 0..paths.size {
    every i in 0..j {
      earlier = paths[i].names
      later = paths[j].names
      earlier.size > later.size or (earlier.size == later.size > 0 and earlier[0] < later[0])
    }
  }
}

// Whether a path has a name for a tier and each wider one, and moves none to another group.
internal spec fn Hierarchy.accepts(self, tier: Str, path: [Text]) -> Bool {
  start = @tiers.size - path.size
  @tiers.get(start) is some(first) and first == tier and @fits(start, path)
}

spec fn Hierarchy.fits(self, start: Int, path: [Text]) -> Bool {
  start + path.size == @tiers.size and every at, name in path {
    @above(start + at, name) is not some(known) or known == path[at + 1..]
  }
}

// Whether each path has a name for every tier, and no two put a name in different groups.
spec fn agree(tiers: [Text], paths: [List<Text>]) -> Bool {
  (every path in paths { path.size == tiers.size }) and every one in paths {
    every other in paths {
      every depth in 0..tiers.size {
        if one[depth] == other[depth] { one[depth + 1..] == other[depth + 1..] }
      }
    }
  }
}

// Whether this is what `add_path` should make of an earlier hierarchy.
internal spec fn Hierarchy.is_with_path(self, before: Hierarchy, path: [Text]) -> Bool {
  if before.is_open { identical(self, before) } else { @gains_only_path(before, path) }
}

// Whether this is an earlier hierarchy with a path added, and no other change.
spec fn Hierarchy.gains_only_path(self, before: Hierarchy, path: [Text]) -> Bool {
  start = @tiers.size - path.size
  @tiers == before.tiers
    and @is_open == before.is_open
    and @has_path(start, path)
    and every depth in 0..@tiers.size {
      every name: Text {
        if before.above(depth, name) is not none or path.get(depth - start) != name {
          @above(depth, name) == before.above(depth, name)
        }
      }
    }
}

// Whether this is an earlier hierarchy with one name taken out, and no other change.
internal spec fn Hierarchy.is_without(self, before: Hierarchy, depth: Int, name: Str) -> Bool {
  @tiers == before.tiers and @is_open == before.is_open and every at in 0..@tiers.size {
    every other: Text {
      @above(at, other)
        == if at == depth and other == name { none } else { before.above(at, other) }
    }
  }
}
