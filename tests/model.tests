// Compares both kinds of table with a slow model, through the package's public names. The model
// keeps plain lists, works every answer out from scratch, and has its own copy of the hierarchies,
// which it climbs one parent at a time.

import widen { Answer, Entries, Entry, Found, Hierarchy, Ladder, Level, Miss, Observation }
import widen { Label, Poll, Problem, Reason, Scope, Stop, TierPath, Total, Totals, Use, Vote }
import /src/rebuild { rebuild_entries, rebuild_totals }

// Every tier uses the same three names, so that one could be confused with another.
type Name = a | b | c
type Source = ann | bo | cy | di | ed  // These are in the order of their bytes.
type Small = Int where 0 <= it <= 3

// There are up to three hierarchies of up to four tiers. Any spare items of an array are ignored.
type Key = [Name; 3]
type Path = [Name; 4]

// A hierarchy starts with paths from a and b, or from a, or with none. Only a step can add c.
type Listed = both | one | neither
data Part { top: Small, listed: Listed, above_a: [Name; 3], above_b: [Name; 3] }

// A depth of none drops the part. The level lists its tiers in an order that `turn` chooses.
data Rung {
  depths: [Small?; 3],
  turn: Small,
  min_sources: Small,
  max_days: Small?,
  max_spread: u8?,
}

data Shape { part_count: Small, parts: [Part; 3], first: Rung, rest: List<Rung> }

data Model {
  tiers: List<List<Text>>,
  rungs: List<Rung>,
  parents: Map<Label, Text> = Map(),  // A name in a widest tier has the parent "".
  open_parts: Set<Int> = Set(),       // Those with one tier that were made with no names.
  stops: Map<Scope, Text> = Map(),
}

fn day(n: Int) -> Moment { Moment.epoch() + 24h * n }
fn texts(names: [Name]) -> List<Text> { names.map(name => Text(name.name)) }
fn Rung.is_fresh(self, on: Int, today: Int) -> Bool { 0 <= today - on <= (@max_days else 99) }

fn reordered<T: Copy + Owned>(items: [T], turn: Small) -> List<T> {
  cut = min(turn, items.size)
  if turn == 3 { items.reversed() } else { items[cut..] + items[..cut] }
}

fn start(shape: Shape) -> (Model, Ladder) {
  parts = shape.parts[..shape.part_count]
  var model = Model {
    tiers: List.filled_by(parts.size, n => List.filled_by(parts[n].top + 1, up => "tier {n}.{up}")),
    rungs: shape.rest + [shape.first],
  }

  var hierarchies = List<Hierarchy>()
  for n, part in parts {
    var paths = List<List<Text>>()
    starts = [(Name.a, part.above_a), (Name.b, part.above_b)]
    for (name, above) in starts[..2 - Int(part.listed)] {
      path = model.fitted(n, 0, [name, above[0], above[1], above[2]])
      model.learn(n, 0, path)
      paths.push(path)
    }

    if part.top == 0 and paths.is_empty() { model.open_parts.add(n) }
    hierarchies.push(Hierarchy(model.tiers[n], paths))
  }

  ladder = Ladder(hierarchies, model.rungs.map(rung => Level {
    keeps: reordered(model.kept(rung).map(((part, depth)) => model.tiers[part][depth]), rung.turn),
    min_sources: rung.min_sources,
    max_age: rung.max_days.map(days => 24h * days),
    max_spread: rung.max_spread.map(limit => Int(limit)),
  }))

  (model, ladder)
}

fn Model.label(self, part: Int, depth: Int, name: Str) -> Label {
  Label { tier: @tiers[part][depth], name }
}

fn Model.knows(self, part: Int, depth: Int, name: Str) -> Bool {
  @open_parts.has(part) or @parents.has(@label(part, depth, name))
}

// Changes a path to follow the parents that are known already, so that it can be added.
fn Model.fitted(self, part: Int, depth: Int, names: Path) -> List<Text> {
  var path = texts(names[..@tiers[part].size - depth])
  for at in 1..path.size {
    if @parents.get(@label(part, depth + at - 1, path[at - 1])) is some(parent) {
      path[at] = parent
    }
  }

  path
}

fn Model.learn(edit self, part: Int, depth: Int, path: [Text]) {
  for at, name in path {
    @parents[@label(part, depth + at, name)] = path.get(at + 1) else ""
  }
}

fn Model.is_parent(self, part: Int, depth: Int, name: Name) -> Bool {
  depth > 0
    and Name.all.any(child => @parents.get(@label(part, depth - 1, child.name)) == name.name)
}

fn Model.paths(self, part: Int) -> List<TierPath> {
  var paths = List<TierPath>()
  if @open_parts.has(part) { return paths }

  for depth, tier in @tiers[part] {
    for name in Name.all {
      if @knows(part, depth, name.name) and not @is_parent(part, depth, name) {
        paths.push(TierPath { tier, names: @fitted(part, depth, [name; 4]) })
      }
    }
  }

  paths
}

// Returns the part and the depth of each tier that a level keeps.
fn Model.kept(self, rung: Rung) -> List<(Int, Int)> {
  var kept = List<(Int, Int)>()
  for part, tiers in @tiers {
    if rung.depths[part] is some(depth) { kept.push((part, depth % tiers.size)) }
  }

  kept
}

// Returns the first name that the level needs and that isn't known.
fn Model.unknown(self, rung: Rung, key: Key) -> Label? {
  for (part, _) in @kept(rung) {
    if not @knows(part, 0, key[part].name) { return @label(part, 0, key[part].name) }
  }

  none
}

// A name with no known parent stands for itself, which makes a scope that may well be refused.
fn Model.scope(self, rung: Rung, key: Key) -> Scope {
  var labels = List<Label>()
  for (part, depth) in @kept(rung) {
    var name = Text(key[part].name)
    for below in 0..depth {
      if @parents.get(@label(part, below, name)) is some(parent) { name = parent }
    }

    labels.push(@label(part, depth, name))
  }

  Scope { labels }
}

fn Model.names(self, key: Key) -> List<Text> { texts(key[..@tiers.size]) }

fn Model.every_key(self) -> List<Key> {
  List.filled_by(3.pow(@tiers.size), n => [Name.all[n % 3], Name.all[n / 3 % 3], Name.all[n / 9]])
}

// An observation, or a fixed entry.
data Fact { on: Int, sources: List<Source>, value: Int }

// Takes the least and the greatest away until one or two are left.
fn middle(values: [Int]) -> Int {
  var left = values.sorted()
  while left.size > 2 { left = copy left[1..left.size - 1] }
  left[0]
}

fn poll_of(facts: [Fact]) -> Poll {
  var votes = List<Vote>()
  for source in Source.all {
    values = facts.filter(fact => fact.sources.has(source)).map(fact => fact.value)
    if values.is_empty() { continue }

    vote = Vote { source: source.name, value: middle(values), count: values.size }
    votes.insert(votes.count(earlier => earlier.value <= vote.value), vote)
  }

  all = votes.map(vote => vote.value)
  left = all[all.size / 4..all.size - all.size / 4]
  Poll {
    median: middle(all),
    low: left.min() else panic("a vote is left"),
    high: left.max() else panic("a vote is left"),
    newest: day(facts.map(fact => fact.on).max() else panic("there's a fact")),
    votes,
  }
}

fn spread_miss(rung: Rung, facts: [Fact]) -> Reason? {
  limit = try rung.max_spread
  poll = poll_of(facts)
  allowed = (i128(poll.median) * Int(limit) / 100).abs()
  if poll.high <= poll.low + allowed { return none }
  :too_much_spread(poll.low, poll.median, poll.high, limit)
}

fn Model.answer<V: Owned>(
  self,
  key: Key,
  today: Int,
  has_votes: Bool,
  facts_in: fn(Rung, Scope) -> List<Fact>,
  value_of: fn([Fact]) -> V,
) -> Answer<V> {
  var misses = List<Miss>()
  for level, rung in @rungs {
    if @unknown(rung, key) is some(label) {
      misses.push(Miss { level, scope: none, reason: :unknown_name(label) })
      continue
    }

    scope = @scope(rung, key)
    if @stops.get(scope) is some(note) {
      return Answer { outcome: :stopped(Stop { level, scope, note }), misses }
    }

    facts = facts_in(rung, scope)
    fresh = facts.filter(fact => rung.is_fresh(fact.on, today))
    sources = Source.all.count(source => fresh.any(fact => fact.sources.has(source)))
    if not fresh.is_empty() and sources >= rung.min_sources {
      if has_votes and spread_miss(rung, fresh) is some(reason) {
        misses.push(Miss { level, scope, reason })
        continue
      }

      return Answer { outcome: :found(Found { level, scope, value: value_of(fresh) }), misses }
    }

    youngest = facts.map(fact => today - fact.on).filter(age => age >= 0).min()
    reason: Reason = if facts.is_empty() {
      :no_entry
    } else if not fresh.is_empty() {
      :too_few_sources(sources, rung.min_sources)
    } else if youngest is some(days) {
      :too_old(24h * days)
    } else {
      :in_future
    }

    misses.push(Miss { level, scope, reason })
  }

  Answer { outcome: :exhausted, misses }
}

// A step's scope is its key's at one of the levels, or now and then at a level that's made up.
data Aim { pick: u8, key: Key, turn: Small, made_up: Rung }

// A table is given the labels in any order, and should keep them in the order of `scope`.
data Target { given: Scope, scope: Scope, problem: Problem? }

fn Model.target(self, aim: Aim) -> Target {
  rung = if aim.pick % 5 == 4 { aim.made_up } else { @rungs[Int(aim.pick) % @rungs.size] }
  scope = @scope(rung, aim.key)
  given = Scope { labels: reordered(scope.labels, aim.turn) }
  if @rungs.all(each => @kept(each) != @kept(rung)) {
    return Target { given, scope, problem: :unreachable(given) }
  }

  for at, (part, depth) in @kept(rung) {
    if not @knows(part, depth, scope.labels[at].name) {
      return Target { given, scope, problem: :unknown_name(scope.labels[at]) }
    }
  }

  Target { given, scope, problem: none }
}

data Sighting { key: Key, on: Small, source: Source, value: Int }

// A table of each kind on the same ladder, and what the model has for each.
data World {
  model: Model,
  totals: Totals,
  entries: Entries<Int>,
  sightings: Map<Text, Sighting> = Map(),
  facts: Map<Scope, Fact> = Map(),
}

type Edit =
  | put(on: Small, sources: List<Source>, value: Int)
  | remove
  | stop(note: Name)
  | lift_stop

type Step =
  | add(id: u8, Sighting)
  | remove(pick: u8)
  | remove_source(Source)
  | change(Aim, Edit)
  | add_path(part: Small, depth: Small, Path, is_fitted: Bool)
  | remove_name(part: Small, depth: Small, Name)
  | rebuild

fn World.take_step(edit self, step: Step) {
  match step {
    :add(number, sighting) => @add("{number}", sighting)
    :remove(pick) => {
      id = copy (@sightings.keys().get(Int(pick) % (@sightings.size + 1)) else "absent")
      expect @totals.remove(id)?.value == @sightings.swap_remove(id)?.value
    }
    :remove_source(source) => {
      expect @totals.remove_where(observation => observation.source == source.name)
        == @sightings.count((_, sighting) => sighting.source == source)

      @sightings.retain((_, sighting) => sighting.source != source)
    }
    :change(aim, change) => {
      target = @model.target(aim)
      if target.problem is some(problem) {
        @expect_refused(target.given, problem)
      } else {
        @change(target, change)
      }
    }
    :add_path(part_pick, depth_pick, names, is_fitted) => if not @model.tiers.is_empty() {
      part = part_pick % @model.tiers.size
      @add_path(part, depth_pick % @model.tiers[part].size, names, is_fitted)
    }
    :remove_name(part_pick, depth_pick, name) => if not @model.tiers.is_empty() {
      part = part_pick % @model.tiers.size
      @remove_name(part, depth_pick % @model.tiers[part].size, name)
    }
    :rebuild => {
      @totals = rebuild_totals(@totals)
      @entries = rebuild_entries(@entries)
    }
  }
}

fn World.add(edit self, id: Str, sighting: Sighting) {
  observation = Observation {
    key: @model.names(sighting.key),
    value: sighting.value,
    source: sighting.source.name,
    at: day(sighting.on),
  }

  if @sightings.has(id) {
    expect @totals.add(id, observation) fails :repeated_id(_)
  } else if @model.rungs.all(rung => @model.unknown(rung, sighting.key) is none) {
    @totals.add(id, observation)
    @sightings[id] = sighting
  } else {
    expect @totals.add(id, observation) fails :unknown_name(_)
  }
}

fn World.change(edit self, target: Target, change: Edit) {
  match change {
    :put(on, sources, value) => {
      entry = Entry { value, at: day(on), sources: Set.of(sources.map(each => Text(each.name))) }
      expect @entries.put(target.given, entry)?.value
        == @facts.put(target.scope, Fact { on, sources, value })?.value
    }
    :remove =>
      expect @entries.remove(target.given)?.value == @facts.swap_remove(target.scope)?.value
    :stop(note) => if @model.stops.get(target.scope) is some(standing) and standing != note.name {
      problem = Problem.already_stopped(target.scope, standing)
      expect @totals.stop(target.given, note.name) fails given and given == problem
      expect @entries.stop(target.given, note.name) fails given and given == problem
    } else {
      @totals.stop(target.given, note.name)
      @entries.stop(target.given, note.name)
      @model.stops[target.scope] = note.name
    }
    :lift_stop => {
      note = @model.stops.swap_remove(target.scope)
      expect @totals.lift_stop(target.given) == note and @entries.lift_stop(target.given) == note
    }
  }

  expect @entries.get(target.given)?.value == @facts.get(target.scope)?.value
}

fn World.expect_refused(edit self, scope: Scope, problem: Problem) {
  expect @entries.put(scope, Entry { value: 0, at: day(0) }) fails given and given == problem
  expect @entries.get(scope) fails given and given == problem
  expect @entries.remove(scope) fails given and given == problem
  expect @entries.stop(scope, "") fails given and given == problem
  expect @entries.lift_stop(scope) fails given and given == problem
  expect @totals.stop(scope, "") fails given and given == problem
  expect @totals.lift_stop(scope) fails given and given == problem
}

fn World.add_path(edit self, part: Int, depth: Int, names: Path, is_fitted: Bool) {
  tier = copy @model.tiers[part][depth]
  fitted = @model.fitted(part, depth, names)
  path = if is_fitted { copy fitted } else { texts(names[..fitted.size]) }
  if path == fitted {
    @totals.add_path(tier, path)
    @entries.add_path(tier, path)
    @model.learn(part, depth, path)
  } else {
    expect @totals.add_path(tier, path) fails :other_parent(_)
    expect @entries.add_path(tier, path) fails :other_parent(_)
  }
}

// Returns each use of a name in either table, in the order in which they're reported.
fn World.uses_of(self, part: Int, depth: Int, name: Name) -> List<Use> {
  label = @model.label(part, depth, name.name)
  var found = List<Use>()
  if @model.is_parent(part, depth, name) { found.push(:name_beneath) }
  if @model.stops.keys().flat_map(scope => scope.labels).has(label) { found.push(:stop) }
  if @facts.keys().flat_map(scope => scope.labels).has(label) { found.push(:entry) }
  if @sightings.values().any(each => @model.label(part, 0, each.key[part].name) == label) {
    found.push(:observation)
  }

  found
}

// The tables have to keep the same names, so if just one refuses, the other is tried on a copy.
fn World.remove_name(edit self, part: Int, depth: Int, name: Name) {
  label = @model.label(part, depth, name.name)
  if @model.open_parts.has(part) or not @model.parents.has(label) {
    expect @totals.remove_name(label.tier, label.name) fails :unknown_name(given) and given == label
    expect @entries.remove_name(label.tier, label.name) fails :unknown_name(given)
      and given == label

    return
  }

  found = @uses_of(part, depth, name)
  if found.is_empty() {
    @totals.remove_name(label.tier, label.name)
    @entries.remove_name(label.tier, label.name)
    @model.parents.swap_remove(label)
    return
  }

  if found.first_where(each => each != :entry) is some(first) {
    expect @totals.remove_name(label.tier, label.name) fails given
      and given == :name_in_use(label, first)
  } else {
    var spare = copy @totals
    expect spare.remove_name(label.tier, label.name) succeeds
  }

  if found.first_where(each => each != :observation) is some(first) {
    expect @entries.remove_name(label.tier, label.name) fails given
      and given == :name_in_use(label, first)
  } else {
    var spare = copy @entries
    expect spare.remove_name(label.tier, label.name) succeeds
  }
}

fn World.observed_in(self, rung: Rung, scope: Scope) -> List<Fact> {
  @sightings.values()
    .filter(each => @model.scope(rung, each.key) == scope)
    .map(each => Fact { on: each.on, sources: [each.source], value: each.value })
}

fn World.expect_same_answers(self, key: Key, today: Int) {
  expect @totals.lookup(@model.names(key), day(today)) == @model.answer(
    key,
    today,
    has_votes: true,
    (rung, scope) => @observed_in(rung, scope),
    facts => Total { count: facts.size, sum: facts.sum(fact => i128(fact.value)) },
  )

  expect @totals.lookup_by_vote(@model.names(key), day(today)) == @model.answer(
    key,
    today,
    has_votes: true,
    (rung, scope) => @observed_in(rung, scope),
    facts => poll_of(facts),
  )

  expect @entries.lookup(@model.names(key), day(today)) == @model.answer(
    key,
    today,
    has_votes: false,
    (_, scope) => if @facts.get(scope) is some(fact) { [fact] } else { [] },
    fresh => fresh[0].value,
  )
}

test "both tables agree with the model" (shape: Shape, steps: List<Step>) {
  (model, ladder) = start(shape)
  var world = World { model, totals: Totals(ladder), entries: Entries<Int>.new(ladder) }
  for step in steps { world.take_step(step) }
  for part in 0..world.model.tiers.size {
    expect world.totals.ladder.hierarchies[part].paths() == world.model.paths(part)
    expect world.entries.ladder.hierarchies[part].paths() == world.model.paths(part)
  }

  for key in world.model.every_key() {
    for today in -1..=5 { world.expect_same_answers(key, today) }
  }
}
