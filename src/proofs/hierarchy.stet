// The lemmas about hierarchies.

part of hierarchy

// Adding a path to equal hierarchies leaves them equal.
internal proof fn stay_equal_with_a_path(
  a_before: Hierarchy,
  b_before: Hierarchy,
  a: Hierarchy,
  b: Hierarchy,
  path: [Text],
) {
  require a_before == b_before, a.is_with_path(a_before, path), b.is_with_path(b_before, path)
  claim a == b

  prove a_before.is_open == b_before.is_open
  prove every depth in 0..a.tiers.size {
    every name: Text { a.above(depth, name) == b.above(depth, name) }
  }
}

// Taking a name out of equal hierarchies leaves them equal.
internal proof fn stay_equal_without_a_name(
  a_before: Hierarchy,
  b_before: Hierarchy,
  a: Hierarchy,
  b: Hierarchy,
  depth: Int,
  name: Str,
) {
  require a_before == b_before
  require a.is_without(a_before, depth, name), b.is_without(b_before, depth, name)
  claim a == b

  prove every at in 0..a.tiers.size {
    every other: Text { a.above(at, other) == b.above(at, other) }
  }
}

internal proof fn has_the_same_leaves(a: Hierarchy, b: Hierarchy, depth: Int, name: Str) {
  require a == b
  claim a.is_leaf(depth, name) == b.is_leaf(depth, name)

  prove every child: Text { a.above(depth - 1, child) == b.above(depth - 1, child) }
}

// Whether each name that this hierarchy has is in another, with the same groups.
internal spec fn Hierarchy.is_part_of(self, whole: Hierarchy) -> Bool {
  @tiers == whole.tiers and every depth in 0..@tiers.size {
    every name: Text {
      if @above(depth, name) is some(groups) { whole.above(depth, name) == groups }
    }
  }
}

// The listed paths that start at the narrowest tier can be given to `Hierarchy.new`.
internal proof fn full_paths_agree(whole: Hierarchy, paths: [TierPath], full: [List<Text>]) {
  require whole.are_its_paths(paths)
  require full == paths.filter(path => path.tier == whole.tiers[0]).map(path => path.names)
  claim every path in full { whole.has_path(0, path) }
  claim every path in paths {
    if path.tier == whole.tiers[0] { full.has(path.names) }
  }

  claim agree(whole.tiers, full)
  claim if whole.is_open { full.is_empty() }
}

internal proof fn makes_a_part(whole: Hierarchy, full: [List<Text>], piece: Hierarchy) {
  require piece.tiers == whole.tiers
  require every path in full { whole.has_path(0, path) and piece.has_path(0, path) }
  require every depth in 0..piece.tiers.size {
    every name: Text {
      if piece.above(depth, name) is not none {
        any path in full { path.get(depth) == name }
      }
    }
  }

  claim piece.is_part_of(whole)
}

// A part of a hierarchy that has all of its listed paths is the whole of it.
internal proof fn paths_hold_every_name(whole: Hierarchy, paths: [TierPath], piece: Hierarchy) {
  require whole.are_its_paths(paths), piece.is_part_of(whole), piece.is_open == whole.is_open
  require every path in paths {
    piece.has_path(whole.tiers.size - path.names.size, path.names)
  }

  claim piece == whole

  prove every depth in 0..whole.tiers.size {
    every name: Text { piece.above(depth, name) == whole.above(depth, name) }
  } by {
    leaves_hold_a_tier(whole, piece, depth)
  }
}

proof fn leaves_hold_a_tier(whole: Hierarchy, piece: Hierarchy, depth: Int) {
  require piece.is_part_of(whole), 0 <= depth < whole.tiers.size
  require every at in 0..whole.tiers.size {
    every name: Text {
      if whole.is_leaf(at, name) { piece.above(at, name) is not none }
    }
  }

  claim every name: Text {
    if whole.above(depth, name) is not none { piece.above(depth, name) is not none }
  }

  decreases depth

  if depth > 0 { leaves_hold_a_tier(whole, piece, depth - 1) }
}

// A name with none directly beneath it has none further down either.
proof fn a_leaf_is_no_group(hierarchy: Hierarchy, depth: Int, leaf: Str) {
  require hierarchy.is_leaf(depth, leaf)
  claim every below in 0..depth {
    every name: Text {
      if hierarchy.above(below, name) is some(groups) { groups[depth - below - 1] != leaf }
    }
  } by {
    if hierarchy.above(below, name) is some(groups) {
      a_group_is_a_parent(hierarchy, below, name, depth - below - 1)
    }
  }
}

proof fn a_group_is_a_parent(hierarchy: Hierarchy, depth: Int, name: Str, at: Int) {
  claim if hierarchy.above(depth, name) is some(groups) and 0 <= at < groups.size {
    hierarchy.is_parent(depth + 1 + at, groups[at])
  }

  decreases at

  if hierarchy.above(depth, name) is some(groups) and 0 < at < groups.size {
    a_group_is_a_parent(hierarchy, depth + 1, groups[0], at - 1)
  }
}
