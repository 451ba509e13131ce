// The lemmas about ladders.

part of ladder

// A key's scope at a level has just the tiers that the level declared, each with the key's group.
pub proof fn widens_as_declared(ladder: Ladder, key: [Text], level: Size, scope: Scope) {
  require level < ladder.levels.size
  claim ladder.widens_to(key, level, scope)
    == (ladder.levels[level].keeps_just(scope)
      and ladder.is_beneath(key, scope)
      and ladder.is_in_key_order(scope))

  tiers_as_declared(ladder, level, scope)
}

// A stop or an entry can be put at any scope that a lookup reaches.
pub proof fn a_reached_scope_is_accepted(ladder: Ladder, key: [Text], level: Size, scope: Scope) {
  require ladder.widens_to(key, level, scope)
  claim ladder.accepts_scope(scope)
}

internal proof fn refuses_an_unknown_name(
  ladder: Ladder,
  part: Size,
  depth: Size,
  label: Label,
  scope: Scope,
) {
  require is_at(ladder.hierarchies, Position { part, depth }, label.tier), scope.labels.has(label)
  require not ladder.hierarchies[part].has_name(depth, label.name)
  claim not ladder.accepts_scope(scope)
}

internal proof fn met_in_any_form(ladder: Ladder, given: Scope, key: [Text]) {
  claim every level in 0..ladder.levels.size {
    every scope: Scope {
      if ladder.widens_to_in_any_order(key, level, given) and ladder.is_form_of(scope, given) {
        ladder.widens_to(key, level, scope) and every other: Scope {
          if ladder.widens_to(key, level, other) { other == scope }
        }
      }
    }
  } by {
    widens_as_declared(ladder, key, level, scope)
  }
}

internal proof fn widens_one_way(ladder: Ladder, key: [Text], level: Int) {
  claim every a: Scope {
    every b: Scope {
      if ladder.widens_to(key, level, a) and ladder.widens_to(key, level, b) { a == b }
    }
  }
}

// It doesn't matter in what order a ladder was given its paths and its stops.
internal proof fn equal_ladders_agree(a: Ladder, b: Ladder) {
  require a == b
  claim a.levels == b.levels and a.hierarchies.size == b.hierarchies.size
  claim every scope: Scope { a.stops.get(scope) == b.stops.get(scope) }
  claim every key: List<Text> {
    every level: Int {
      every scope: Scope {
        a.widens_to(key, level, scope) == b.widens_to(key, level, scope)
      }
    }
  }

  claim every key: List<Text> {
    every level: Int {
      every label: Label {
        a.first_lacks(key, level, label) == b.first_lacks(key, level, label)
      }
    }
  }
}

internal proof fn equal_ladders_accept(a: Ladder, b: Ladder) {
  require a == b
  claim every key: List<Text> { a.widens_at_every_level(key) == b.widens_at_every_level(key) }
  claim every scope: Scope { a.accepts_scope(scope) == b.accepts_scope(scope) }
  claim every tier: Text {
    every path: List<Text> { a.accepts_path(tier, path) == b.accepts_path(tier, path) }
  }

  equal_ladders_agree(a, b)
}

internal proof fn equal_ladders_accept_stop(a: Ladder, b: Ladder, scope: Scope, note: Str) {
  require a == b
  claim a.accepts_stop(scope, note) == b.accepts_stop(scope, note)

  equal_ladders_accept(a, b)
  prove every other: Scope { a.is_form_of(other, scope) == b.is_form_of(other, scope) }
}

internal proof fn equal_ladders_accept_removal(a: Ladder, b: Ladder, label: Label) {
  require a == b
  claim a.accepts_removal(label) == b.accepts_removal(label)
  claim every key: List<Text> { a.is_in_key(label, key) == b.is_in_key(label, key) }

  prove every part in 0..a.hierarchies.size {
    every depth: Size {
      a.hierarchies[part].is_leaf(depth, label.name)
        == b.hierarchies[part].is_leaf(depth, label.name)
    }
  } by {
    has_the_same_leaves(a.hierarchies[part], b.hierarchies[part], depth, label.name)
  }
}

internal proof fn same_path_added(
  a_before: Ladder,
  b_before: Ladder,
  a: Ladder,
  b: Ladder,
  tier: Str,
  path: [Text],
) {
  require a_before == b_before
  claim if a.is_with_path(a_before, tier, path) and b.is_with_path(b_before, tier, path) { a == b }

  if a.is_with_path(a_before, tier, path) and b.is_with_path(b_before, tier, path) {
    prove every part in 0..a.hierarchies.size { a.hierarchies[part] == b.hierarchies[part] } by {
      if a_before.hierarchies[part].tiers.has(tier) {
        stay_equal_with_a_path(
          a_before.hierarchies[part],
          b_before.hierarchies[part],
          a.hierarchies[part],
          b.hierarchies[part],
          path,
        )
      }
    }

    prove every level in 0..a.levels.size { a.kept[level] == b.kept[level] } by {
      positions_agree(a.hierarchies, a.kept[level], b.kept[level], a.levels[level].keeps)
    }
  }
}

internal proof fn same_name_removed(
  a_before: Ladder,
  b_before: Ladder,
  a: Ladder,
  b: Ladder,
  label: Label,
) {
  require a_before == b_before
  claim if a.is_without(a_before, label) and b.is_without(b_before, label) { a == b }

  if a.is_without(a_before, label) and b.is_without(b_before, label) {
    prove every part in 0..a.hierarchies.size { a.hierarchies[part] == b.hierarchies[part] } by {
      if a_before.hierarchies[part].tiers.find(label.tier) is some(depth) {
        stay_equal_without_a_name(
          a_before.hierarchies[part],
          b_before.hierarchies[part],
          a.hierarchies[part],
          b.hierarchies[part],
          depth,
          label.name,
        )
      }
    }
  }
}

internal proof fn same_stop_set(
  a_before: Ladder,
  b_before: Ladder,
  a: Ladder,
  b: Ladder,
  scope: Scope,
  note: Text?,
) {
  require a_before == b_before
  claim if a_before.accepts_scope(scope)
      and a.is_with_stop(a_before, scope, note)
      and b.is_with_stop(b_before, scope, note) {
    a == b
  }

  if a_before.accepts_scope(scope)
      and a.is_with_stop(a_before, scope, note)
      and b.is_with_stop(b_before, scope, note) {
    prove every other: Scope {
      a_before.is_form_of(other, scope) == b_before.is_form_of(other, scope)
    }

    prove every other: Scope { a.stops.get(other) == b.stops.get(other) } by {
      if a_before.is_form_of(other, scope) { has_one_form(a_before, scope, other) }
    }
  }
}

internal proof fn equal_hierarchies_suit(ladder: Ladder, hierarchies: [Hierarchy]) {
  require hierarchies == ladder.hierarchies
  claim is_sensible(hierarchies, ladder.levels)
}

// A ladder has nothing but what can be read of it.
internal proof fn declared_alike(a: Ladder, b: Ladder) {
  require a.hierarchies == b.hierarchies, a.levels == b.levels, a.stops == b.stops
  claim a == b

  prove every level in 0..a.levels.size { a.kept[level] == b.kept[level] } by {
    positions_agree(a.hierarchies, a.kept[level], b.kept[level], a.levels[level].keeps)
  }
}

// A scope that's read from one ladder is accepted by another like it, and kept just as it is.
internal proof fn held_as_given(a: Ladder, b: Ladder, scope: Scope) {
  require a.hierarchies == b.hierarchies, a.levels == b.levels, a.accepts_in_key_order(scope)
  claim b.accepts_scope(scope)
  claim every other: Scope { b.is_form_of(other, scope) == (other == scope) }

  prove b.accepts_scope(scope)

  has_one_form(b, scope, scope)
}

proof fn met_in_its_form(ladder: Ladder, given: Scope, scope: Scope) {
  require ladder.is_form_of(scope, given), given.labels.all_distinct(label => label.tier)
  claim every key: List<Text> {
    every level in 0..ladder.levels.size {
      ladder.widens_to(key, level, scope) == ladder.widens_to_in_any_order(key, level, given)
    }
  } by {
    widens_as_declared(ladder, key, level, scope)
  }
}

// So "the" entry or stop at a scope makes sense, in whatever order its labels are given.
proof fn has_one_form(ladder: Ladder, given: Scope, scope: Scope) {
  require ladder.accepts_scope(given), ladder.is_form_of(scope, given)
  claim every other: Scope {
    if ladder.is_form_of(other, given) { other == scope }
  } by {
    if ladder.levels.find_where(level => level.keeps_just(given)) is some(level) {
      tiers_as_declared(ladder, level, scope)
      tiers_as_declared(ladder, level, other)
    }
  }
}

proof fn kept_tiers_are_of_different_parts(ladder: Ladder, scope: Scope) {
  spec tiers = scope.labels.map(label => label.tier)
  claim every at, level in ladder.levels {
    if level.keeps_just(scope) { are_of_different_parts(ladder.hierarchies, tiers) }
  } by {
    prove are_positions_of(ladder.hierarchies, ladder.kept[at], tiers)
  }
}

proof fn kept_by_a_level(ladder: Ladder, scope: Scope, positions: [Position]) {
  spec tiers = scope.labels.map(label => label.tier)

  require are_of_different_parts(ladder.hierarchies, tiers),
    are_positions_of(ladder.hierarchies, positions, tiers)

  claim scope.labels.all_distinct(label => label.tier)
  claim every at, level in ladder.levels {
    (ladder.kept[at] == positions) == level.keeps_just(scope)
  } by {
    if level.keeps_just(scope) {
      positions_agree(ladder.hierarchies, ladder.kept[at], positions, level.keeps)
    }
  }
}

spec fn Ladder.has_tiers(self, scope: Scope, positions: [Position]) -> Bool {
  scope.labels.size == positions.size
    and every i, position in positions { is_at(@hierarchies, position, scope.labels[i].tier) }
}

proof fn tiers_as_declared(ladder: Ladder, level: Size, scope: Scope) {
  require level < ladder.levels.size
  claim ladder.has_tiers(scope, ladder.kept[level])
    == (ladder.levels[level].keeps_just(scope) and ladder.is_in_key_order(scope))

  if ladder.levels[level].keeps_just(scope) and ladder.is_in_key_order(scope) {
    found = scope.labels.map(label => where_is(ladder.hierarchies, label.tier))
    positions_agree(ladder.hierarchies, found, ladder.kept[level], ladder.levels[level].keeps)
  }
}

spec fn where_is(hierarchies: [Hierarchy], tier: Str) -> Position {
  claim every position: Position {
    if is_at(hierarchies, position, tier) { is_at(hierarchies, result, tier) }
  }

  part = hierarchies.find_where(hierarchy => hierarchy.tiers.has(tier))
    else return Position { part: 0, depth: 0 }

  Position { part: Size.of(part) else 0, depth: hierarchies[part].depth_of(tier) else 0 }
}

proof fn positions_agree(hierarchies: [Hierarchy], a: [Position], b: [Position], tiers: [Text]) {
  require names_each_tier_once(hierarchies)
  require are_positions_of(hierarchies, a, tiers), are_positions_of(hierarchies, b, tiers)
  claim a == b

  a_tier_has_one_position(hierarchies)
}

proof fn a_tier_has_one_position(hierarchies: [Hierarchy]) {
  require names_each_tier_once(hierarchies)
  claim every tier: Text {
    every a: Position {
      every b: Position {
        if is_at(hierarchies, a, tier) and is_at(hierarchies, b, tier) { a == b }
      }
    }
  }
}

proof fn all_tiers_differ(hierarchies: [Hierarchy]) {
  spec tiers = hierarchies.flat_map(hierarchy => hierarchy.tiers)
  claim tiers.all_distinct(tier => tier) == names_each_tier_once(hierarchies)
  claim every tier: Text {
    tiers.has(tier) == any hierarchy in hierarchies { hierarchy.tiers.has(tier) }
  }

  decreases hierarchies.size

  if hierarchies.last() is some(last) {
    rest = hierarchies[..hierarchies.size - 1]
    all_tiers_differ(rest)
  }
}
