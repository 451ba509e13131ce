// The levels that a lookup tries, and how a key widens at each, and where a search has to stop.

part proofs/ladder

import ./hierarchy {
  Hierarchy, first_repeat, has_the_same_leaves, stay_equal_with_a_path, stay_equal_without_a_name,
}
import ./problem { Problem, WrongSize }
import ./scope { Label, Scope }

pub data Level {
  // The tier at which each part of the key is kept, in any order. Other parts are dropped.
  keeps: List<Text>,

  // How many different sources an entry needs.
  min_sources: Size = 0,

  // The greatest age that still counts as fresh. With none, any age does.
  max_age: Duration? = none,

  // How far apart the low and the high vote may be, as a percentage of the median. With none, any
  // spread passes, and so does a fixed entry, which has no votes.
  max_spread: Int? = none,
}

// Where a tier is: which part of the key it belongs to, and how far up that part's hierarchy.
internal data Position { part: Size, depth: Size }

pub type Ladder {
  pub readonly hierarchies: List<Hierarchy>,
  pub readonly levels: List<Level>,

  // For each level, the tiers that it keeps, in the order of the key's parts.
  kept: List<List<Position>>,

  // Each stop has a note that says why it's there.
  pub readonly stops: Map<Scope, Text> = Map(),
}
  claim is_sensible(@hierarchies, @levels)
  claim @kept.size == @levels.size
    and every at, level in @levels { are_positions_of(@hierarchies, @kept[at], level.keeps) }
  claim every scope, _ in @stops { @accepts_in_key_order(scope) }
  claim every pub method except [lift_stop] { @has_stops_of(old self) }

// A key at one level. It has no scope there if the level keeps a part whose name is unknown.
internal type Widened = scope(Scope) | unknown(Label)

// Takes a hierarchy for each part of the key, and the levels in the order to try them. A level
// needn't be wider than the one before, and may keep the same tiers with other limits.
pub fn Ladder.new(take hierarchies: List<Hierarchy>, take levels: List<Level>) -> Ladder
    fails Problem {
  claim never panics
  claim succeeds == is_sensible(old hierarchies, old levels)
  claim if succeeds {
    identical(result.hierarchies, old hierarchies)
      and result.levels == old levels
      and result.stops.is_empty()
  }

  if levels.is_empty() { fail :no_levels }
  if levels.any(level => level.max_age is some(age) and age < 0s) { fail :negative_max_age }
  if levels.any(level => level.max_spread is some(limit) and limit < 0) {
    fail :negative_max_spread
  }

  // Levels name a tier without its hierarchy, so a name can only be used once among them all.
  tiers = hierarchies.flat_map(hierarchy => hierarchy.tiers)
  proof all_tiers_differ(hierarchies)
  if first_repeat(tiers) is some(tier) { fail :repeated_tier(tier) }

  kept = levels.map(level => positions_of(hierarchies, level.keeps))
  Ladder { hierarchies, levels, kept }
}

// Adds a path to the hierarchy that has this tier.
pub fn Ladder.add_path(edit self, tier: Str, path: [Text]) fails Problem {
  claim never panics
  claim if fails { identical(self, old self) }
  claim @extends(old self)
  claim succeeds == (old self).accepts_path(tier, path)
  claim if succeeds { @is_with_path(old self, tier, path) }

  position = position_of(@hierarchies, tier)
  @hierarchies[position.part].add_path(tier, path)
}

// Returns where a name is listed, unless it has a name beneath it or a stop names it. A table then
// looks for uses of its own, before it calls `remove_name`.
internal fn Ladder.check_removal(self, label: Label) -> Position fails Problem {
  claim never panics
  claim succeeds == @accepts_removal(label)
  claim if succeeds { is_at(@hierarchies, result, label.tier) }
  claim if succeeds {
    every key: List<Text> {
      @is_in_key(label, key) == (result.depth == 0 and key.get(result.part) == label.name)
    }
  }

  position = position_of(@hierarchies, label.tier)
  hierarchy = @hierarchies[position.part]
  if not hierarchy.lists(position.depth, label.name) { fail :unknown_name(label) }
  if hierarchy.parents(position.depth).has(label.name) { fail :name_in_use(label, :name_beneath) }
  if @stops.any((scope, _) => scope.labels.has(label)) { fail :name_in_use(label, :stop) }
  position
}

// Takes the position that `check_removal` returned for the name.
internal fn Ladder.remove_name(edit self, position: Position, name: Str) {
  spec label = Label { tier: (old @hierarchies)[position.part].tiers[position.depth], name }

  proved require position.part < @hierarchies.size
    and position.depth < @hierarchies[position.part].tiers.size
  proved require @accepts_removal(label)
  claim never panics
  claim @is_without(old self, label)
  claim every key: List<Text> {
    if not (old self).is_in_key(label, key) { @widens_like(old self, key) }
  }

  // No stop or entry can name it now, even if it was the last in its list. Others are as they were.
  claim every scope: Scope {
    @accepts_in_key_order(scope)
      == ((old self).accepts_in_key_order(scope) and not scope.labels.has(label))
  }

  proof a_tier_has_one_position(@hierarchies)
  @hierarchies[position.part].remove_name(position.depth, name)
}

// Ends every search that reaches this scope, whatever evidence is there. A stop never expires.
// A scope has one stop, so another note is refused while it stands, and the same changes nothing.
pub fn Ladder.stop(edit self, scope: Scope, take note: Text) fails Problem {
  claim never panics
  claim if fails { identical(self, old self) }
  claim succeeds == (old self).accepts_stop(scope, old note)
  claim if succeeds { @is_with_stop(old self, scope, old note) }

  resolved = @resolve(scope)
  if @stops.get(resolved) is some(standing) and standing != note {
    fail :already_stopped(resolved, standing)
  }

  @stops.put(resolved, note)
}

// Returns the stop's note, or none if there was no stop.
pub fn Ladder.lift_stop(edit self, scope: Scope) -> ignorable Text? fails Problem {
  claim never panics
  claim if fails { identical(self, old self) }
  claim succeeds == (old self).accepts_scope(scope)
  claim if succeeds {
    @is_with_stop(old self, scope, none) and (old self).holds_at((old self).stops, scope, result)
  }

  @stops.swap_remove(@resolve(scope))
}

internal fn Ladder.check_key(self, key: [Text]) fails Problem {
  if key.size != @hierarchies.size {
    fail :wrong_key_size(WrongSize { expected: @hierarchies.size, given: key.size })
  }
}

internal fn Ladder.widen(self, key: [Text], level: Size) -> Widened {
  proved require key.size == @hierarchies.size and level < @levels.size
  claim never panics
  claim every scope: Scope { @widens_to(key, level, scope) == (result == :scope(scope)) }
  claim every label: Label {
    @first_lacks(key, level, label) == (result == :unknown(label))
  }

  var labels = List<Label>()
  for at, position in @kept[level] {
    invariant labels.size == at and every i in 0..at { @is_label(key, @kept[level][i], labels[i]) }

    hierarchy = @hierarchies[position.part]
    name = hierarchy.generalize(key[position.part], position.depth)
      else return :unknown(Label { tier: hierarchy.tiers[0], name: key[position.part] })

    labels.push(Label { tier: hierarchy.tiers[position.depth], name })
  }

  :scope(Scope { labels })
}

// Returns the key's scope at every level. One that several levels share is listed once.
internal fn Ladder.scopes_of(self, key: [Text]) -> List<Scope> fails Problem {
  claim succeeds == (key.size == @hierarchies.size and @widens_at_every_level(key))
  claim if succeeds {
    @widens_at_every_level(key)
      and result.all_distinct(scope => scope)
      and every scope: Scope { result.has(scope) == @is_scope_of(scope, key) }
  }

  @check_key(key)

  var scopes = List<Scope>()
  for level in 0..@levels.size {
    match take @widen(key, level) {
      :scope(scope) => scopes.push_unique(scope)
      :unknown(label) => fail :unknown_name(label)
    }
  }

  scopes
}

// Puts a caller's scope in the form that widen gives. One that no lookup could reach is refused,
// since a misspelled entry would otherwise be passed over in silence.
internal fn Ladder.resolve(self, scope: Scope) -> Scope fails Problem {
  claim succeeds == @accepts_scope(scope)
  claim if succeeds {
    every other: Scope { @is_form_of(other, scope) == (other == result) }
  }

  // It's the scope of just the keys beneath the given one, at just the levels that keep its tiers.
  claim if succeeds {
    every key: List<Text> {
      every level in 0..@levels.size {
        @widens_to(key, level, result) == @widens_to_in_any_order(key, level, scope)
      }
    }
  }

  proof a_tier_has_one_position(@hierarchies)
  proof kept_tiers_are_of_different_parts(self, scope)
  positions = positions_of(@hierarchies, scope.labels.map(label => label.tier))
  proof kept_by_a_level(self, scope, positions)
  if not @kept.has(positions) { fail :unreachable(scope) }

  var labels = List<Label>()
  for at, position in positions {
    invariant labels.size == at and every i in 0..at {
      scope.labels.has(labels[i])
        and is_at(@hierarchies, positions[i], labels[i].tier)
        and @hierarchies[positions[i].part].has_name(positions[i].depth, labels[i].name)
    }

    hierarchy = @hierarchies[position.part]
    label = scope.labels.first_where(each => each.tier == hierarchy.tiers[position.depth])
      else panic("each position came from a label")

    if not hierarchy.knows(position.depth, label.name) { fail :unknown_name(label) }
    labels.push(label)
  }

  resolved = Scope { labels }
  proof met_in_its_form(self, scope, resolved)
  proof has_one_form(self, scope, resolved)
  resolved
}

fn position_of(hierarchies: [Hierarchy], tier: Str) -> Position fails Problem {
  claim succeeds == any hierarchy in hierarchies { hierarchy.tiers.has(tier) }
  claim if succeeds { is_at(hierarchies, result, tier) }

  for part, hierarchy in hierarchies {
    if hierarchy.depth_of(tier) is some(depth) { return Position { part, depth } }
  }

  fail :unknown_tier(tier)
}

// The result is in the order of the key's parts, however the tiers were listed.
fn positions_of(hierarchies: [Hierarchy], tiers: [Text]) -> List<Position> fails Problem {
  proved require names_each_tier_once(hierarchies)
  claim succeeds == are_of_different_parts(hierarchies, tiers)
  claim if succeeds { are_positions_of(hierarchies, result, tiers) }

  var positions = List<Position>()
  for at, tier in tiers {
    invariant positions.size == at
      and every i in 0..at { is_at(hierarchies, positions[i], tiers[i]) }
    invariant positions.all_distinct(position => position.part)

    position = position_of(hierarchies, tier)
    if positions.any(other => other.part == position.part) { fail :part_kept_twice(tier) }
    positions.push(position)
  }

  positions.sort_by(position => position.part)
  positions
}

// The claims are written in terms of these definitions, which are never compiled. They're in
// five groups: tiers and levels, keys, scopes, calls and changes.

// 1. Tiers and levels: what makes a ladder.

// Whether a ladder can be made from these.
spec fn is_sensible(hierarchies: [Hierarchy], levels: [Level]) -> Bool {
  levels.size > 0 and names_each_tier_once(hierarchies) and every level in levels {
    are_of_different_parts(hierarchies, level.keeps)
      and (level.max_age is not some(age) or age >= 0s)
      and (level.max_spread is not some(limit) or limit >= 0)
  }
}

spec fn names_each_tier_once(hierarchies: [Hierarchy]) -> Bool {
  every j in 0..hierarchies.size {
    every i in 0..j {
      every tier in hierarchies[i].tiers { not hierarchies[j].tiers.has(tier) }
    }
  }
}

// Whether each of these tiers exists, and no two are of the same part of the key.
spec fn are_of_different_parts(hierarchies: [Hierarchy], tiers: [Text]) -> Bool {
  every j, tier in tiers {
    any hierarchy in hierarchies {
      hierarchy.tiers.has(tier) and every i in 0..j { not hierarchy.tiers.has(tiers[i]) }
    }
  }
}

// Whether these are the positions of just those tiers, in the order of the key's parts.
spec fn are_positions_of(hierarchies: [Hierarchy], positions: [Position], tiers: [Text]) -> Bool {
  (every j in 0..positions.size {
    every i in 0..j { positions[i].part < positions[j].part }
  })
    and (every position in positions {
      any tier in tiers { is_at(hierarchies, position, tier) }
    })
    and every tier in tiers {
      any position in positions { is_at(hierarchies, position, tier) }
    }
}

// Whether the tier at a position has this name.
spec fn is_at(hierarchies: [Hierarchy], position: Position, tier: Str) -> Bool {
  position.part < hierarchies.size
    and position.depth < hierarchies[position.part].tiers.size
    and hierarchies[position.part].tiers[position.depth] == tier
}

// 2. Keys: which scopes a key widens to.

// Whether this is the key's scope at a level. `widens_as_declared` says the same without `kept`.
internal spec fn Ladder.widens_to(self, key: [Text], level: Int, scope: Scope) -> Bool {
  @kept.get(level) is some(positions)
    and scope.labels.size == positions.size
    and every i in 0..positions.size { @is_label(key, positions[i], scope.labels[i]) }
}

// The same, for a scope as a caller gives it, with its labels in any order.
internal spec fn Ladder.widens_to_in_any_order(
  self,
  key: [Text],
  level: Int,
  scope: Scope,
) -> Bool {
  @levels.get(level) is some(declared) and declared.keeps_just(scope) and @is_beneath(key, scope)
}

// Whether this is the key's scope at some level.
internal spec fn Ladder.is_scope_of(self, scope: Scope, key: [Text]) -> Bool {
  any level in 0..@levels.size { @widens_to(key, level, scope) }
}

// Whether the key has a scope at every level.
internal spec fn Ladder.widens_at_every_level(self, key: [Text]) -> Bool {
  every level in 0..@levels.size {
    any scope: Scope { @widens_to(key, level, scope) }
  }
}

// Whether this is the first of the key's names that a level needs and its hierarchy lacks.
internal spec fn Ladder.first_lacks(self, key: [Text], level: Int, label: Label) -> Bool {
  positions = @kept.get(level) else return false
  any at, position in positions {
    @lacks(key, position.part)
      and label.tier == @hierarchies[position.part].tiers[0]
      and label.name == key[position.part]
      and every i in 0..at { not @lacks(key, positions[i].part) }
  }
}

spec fn Ladder.lacks(self, key: [Text], part: Size) -> Bool {
  part < @hierarchies.size and part < key.size and not @hierarchies[part].has_name(0, key[part])
}

// Whether a name is one of a key's own, and not just a group that the key is in.
internal spec fn Ladder.is_in_key(self, label: Label, key: [Text]) -> Bool {
  any part, hierarchy in @hierarchies {
    hierarchy.tiers[0] == label.tier and key.get(part) == label.name
  }
}

// Whether the key is in each group that a scope names.
internal spec fn Ladder.is_beneath(self, key: [Text], scope: Scope) -> Bool {
  every label in scope.labels {
    any position: Position { @is_label(key, position, label) }
  }
}

// Whether a label is the key's own name, or its group, at a position.
spec fn Ladder.is_label(self, key: [Text], position: Position, label: Label) -> Bool {
  @hierarchies.get(position.part) is some(hierarchy)
    and key.get(position.part) is some(name)
    and hierarchy.tiers.get(position.depth) is some(tier)
    and tier == label.tier
    and hierarchy.is_under(name, position.depth, label.name)
}

// 3. Scopes: a caller gives their labels in any order, and they're kept in the key's.

// Whether a scope has one label for each tier that the level names, and no others.
internal spec fn Level.keeps_just(self, scope: Scope) -> Bool {
  scope.labels.all_distinct(label => label.tier)
    and (every label in scope.labels { @keeps.has(label.tier) })
    and every tier in @keeps {
      any label in scope.labels { label.tier == tier }
    }
}

spec fn Ladder.is_in_key_order(self, scope: Scope) -> Bool {
  every j in 0..scope.labels.size {
    every i in 0..j {
      every first: Position {
        every second: Position {
          if is_at(@hierarchies, first, scope.labels[i].tier)
              and is_at(@hierarchies, second, scope.labels[j].tier) {
            first.part < second.part
          }
        }
      }
    }
  }
}

// Whether a scope has the same labels as one that was given, in the order of the key's parts.
internal spec fn Ladder.is_form_of(self, scope: Scope, given: Scope) -> Bool {
  @is_in_key_order(scope)
    and scope.labels.all_distinct(label => label.tier)
    and (every label in scope.labels { given.labels.has(label) })
    and every label in given.labels { scope.labels.has(label) }
}

// Whether a map has this value, or nothing if it's none, for a scope that a caller gave.
internal spec fn Ladder.holds_at<T: Owned>(
  self,
  map: Map<Scope, T>,
  given: Scope,
  value: T?,
) -> Bool {
  any scope: Scope {
    @is_form_of(scope, given) and identical(map.get(scope), value)
  }
}

// Whether a map now has this value for a scope that a caller gave, and what it had for the others.
internal spec fn Ladder.changes_only<T: Owned>(
  self,
  before: Map<Scope, T>,
  after: Map<Scope, T>,
  given: Scope,
  value: T?,
) -> Bool {
  @holds_at(after, given, value) and every other: Scope {
    @is_form_of(other, given) or identical(after.get(other), before.get(other))
  }
}

// 4. Calls: which of them are accepted.

internal spec fn Ladder.accepts_path(self, tier: Str, path: [Text]) -> Bool {
  any hierarchy in @hierarchies { hierarchy.accepts(tier, path) }
}

// Whether a name is listed at its tier, and has no name beneath it, and no stop names it. A table
// also asks that none of its own data uses the name.
internal spec fn Ladder.accepts_removal(self, label: Label) -> Bool {
  (any position: Position {
    is_at(@hierarchies, position, label.tier)
      and @hierarchies[position.part].is_leaf(position.depth, label.name)
  }) and every scope, _ in @stops { not scope.labels.has(label) }
}

// Whether a caller may give this scope: some level keeps just its tiers, and its names are known.
internal spec fn Ladder.accepts_scope(self, scope: Scope) -> Bool {
  (any level in @levels { level.keeps_just(scope) }) and every label in scope.labels {
    any position: Position {
      is_at(@hierarchies, position, label.tier)
        and @hierarchies[position.part].has_name(position.depth, label.name)
    }
  }
}

// Whether a scope is one that's accepted, in the form in which its stop or its entry is kept.
internal spec fn Ladder.accepts_in_key_order(self, scope: Scope) -> Bool {
  @accepts_scope(scope) and @is_in_key_order(scope)
}

// Whether a scope is accepted, and no stop with another note stands there.
internal spec fn Ladder.accepts_stop(self, given: Scope, note: Str) -> Bool {
  @accepts_scope(given) and every scope, standing in @stops {
    if @is_form_of(scope, given) { standing == note }
  }
}

// 5. Changes: what each call makes of a ladder, and what it leaves alone.

// Whether this is an earlier ladder with a path added to one hierarchy, and no other change.
internal spec fn Ladder.is_with_path(self, before: Ladder, tier: Str, path: [Text]) -> Bool {
  @levels == before.levels
    and identical(@stops, before.stops)
    and @hierarchies.size == before.hierarchies.size
    and every part, was in before.hierarchies {
      if was.tiers.has(tier) {
        @hierarchies[part].is_with_path(was, path)
      } else {
        identical(@hierarchies[part], was)
      }
    }
}

// Whether this is an earlier ladder with a name taken out of one hierarchy, and no other change.
internal spec fn Ladder.is_without(self, before: Ladder, label: Label) -> Bool {
  @levels == before.levels
    and @kept == before.kept
    and identical(@stops, before.stops)
    and @hierarchies.size == before.hierarchies.size
    and every part, was in before.hierarchies {
      if was.tiers.find(label.tier) is some(depth) {
        @hierarchies[part].is_without(was, depth, label.name)
      } else {
        identical(@hierarchies[part], was)
      }
    }
}

// Whether this is an earlier ladder with a scope's stop set or lifted, and no other change.
internal spec fn Ladder.is_with_stop(self, before: Ladder, scope: Scope, note: Text?) -> Bool {
  identical(self, Ladder { ..before, stops: @stops })
    and before.changes_only(before.stops, @stops, scope, note)
}

// Whether every stop of an earlier ladder still stands, with its note.
internal spec fn Ladder.has_stops_of(self, before: Ladder) -> Bool {
  every scope, note in before.stops { @stops.get(scope) == note }
}

// Whether every key that had a scope at each level before still has just those scopes.
internal spec fn Ladder.extends(self, before: Ladder) -> Bool {
  every key: List<Text> {
    if before.widens_at_every_level(key) {
      @widens_at_every_level(key)
        and every scope: Scope { @is_scope_of(scope, key) == before.is_scope_of(scope, key) }
    }
  }
}

// Whether a key has the same scope at each level on another ladder, or lacks the same name there.
internal spec fn Ladder.widens_like(self, other: Ladder, key: [Text]) -> Bool {
  every level: Int {
    (every scope: Scope {
      @widens_to(key, level, scope) == other.widens_to(key, level, scope)
    })
      and every label: Label {
        @first_lacks(key, level, label) == other.first_lacks(key, level, label)
      }
  }
}

// Whether a key's search tries the same levels, scopes and stops on another ladder.
internal spec fn Ladder.searches_like(self, other: Ladder, key: [Text]) -> Bool {
  @levels == other.levels and @stops == other.stops and @widens_like(other, key)
}
