// A slow model of both kinds of table, written from the rules in README.md and NOTES.md. It works
// every answer out from scratch, and climbs its own copy of the hierarchies one parent at a time.
// It uses the package's plain data types, and none of its code.

import widen { Answer, Entry, Found, Label, Level, Miss, Observation, Poll, Problem, Reason, Scope }
import widen { Stop, TierPath, Total, Use, Vote }

// It stands for a table of each kind, which have the same ladder.
pub data Model {
  tiers: List<List<Text>>,  // For each part of the key, narrowest first.
  levels: List<Level> = [],
  open_parts: Set<Int> = Set(),
  listed: Set<Label> = Set(),
  parents: Map<Label, Label> = Map(),
  stops: Map<Scope, Text> = Map(),
  observations: Map<Text, Observation> = Map(),
  entries: Map<Scope, Entry<Int>> = Map(),
}

// Hierarchies.

pub fn Model.label(self, part: Int, depth: Int, name: Str) -> Label {
  Label { tier: @tiers[part][depth], name }
}

fn Model.part_of(self, tier: Str) -> Int {
  @tiers.find_where(tiers => tiers.has(tier)) else panic("only the ladder's own tiers are drawn")
}

fn Model.knows(self, label: Label) -> Bool {
  @open_parts.has(@part_of(label.tier)) or @listed.has(label)
}

fn Model.is_parent(self, label: Label) -> Bool { @parents.values().has(label) }

// Returns a name followed by each of the groups that it's in.
fn Model.lineage(self, label: Label) -> List<Label> {
  var labels: List<Label> = [label]
  while @parents.get(labels[labels.size - 1]) is some(parent) { labels.push(parent) }
  labels
}

pub fn Model.paths(self, part: Int) -> List<TierPath> {
  var paths = List<TierPath>()
  for tier in @tiers[part] {
    leaves = @listed.keys().filter(label => label.tier == tier and not @is_parent(label))
    for leaf in leaves.sorted_by(label => label.name[..]) {
      paths.push(TierPath { tier, names: @lineage(leaf).map(label => label.name) })
    }
  }

  paths
}

pub fn Model.add_path(edit self, part: Int, depth: Int, path: [Text]) {
  if @open_parts.has(part) { return }
  for at, name in path {
    label = @label(part, depth + at, name)
    @listed.add(label)
    if path.get(at + 1) is some(parent) { @parents[label] = @label(part, depth + at + 1, parent) }
  }
}

pub fn Model.remove_name(edit self, label: Label) {
  @listed.swap_remove(label)
  @parents.swap_remove(label)
}

// Widening a key.

// Returns the key's own names in the parts that a level keeps.
fn Model.kept_names(self, level: Level, key: [Text]) -> List<Label> {
  level.keeps.map(tier => @part_of(tier)).sorted().map(part => @label(part, 0, key[part]))
}

fn Model.first_unknown(self, level: Level, key: [Text]) -> Label? {
  try @kept_names(level, key).first_where(label => not @knows(label))
}

// The level has to know the key's names.
fn Model.widen(self, level: Level, key: [Text]) -> Scope {
  groups = @kept_names(level, key).flat_map(label => @lineage(label))
  Scope { labels: groups.filter(label => level.keeps.has(label.tier)) }
}

// Returns a scope in the form in which it's kept and reported.
pub fn Model.in_key_order(self, scope: Scope) -> Scope {
  Scope { labels: scope.labels.sorted_by(label => @part_of(label.tier)) }
}

// Lookups.

// An observation or a fixed entry, as a level judges it.
data Fact { value: Int, sources: List<Text>, at: Moment }

pub fn Model.lookup(self, key: [Text], now: Moment) -> Answer<Total> {
  @search(
    key,
    now,
    has_votes: true,
    (level, scope) => @observed_in(level, scope),
    fresh => Total { count: fresh.size, sum: fresh.sum(fact => i128(fact.value)) },
  )
}

pub fn Model.lookup_by_vote(self, key: [Text], now: Moment) -> Answer<Poll> {
  @search(key, now, has_votes: true, (level, scope) => @observed_in(level, scope), poll_of)
}

pub fn Model.lookup_entry(self, key: [Text], now: Moment) -> Answer<Int> {
  @search(key, now, has_votes: false, (_, scope) => @entered_at(scope), fresh => fresh[0].value)
}

fn Model.observed_in(self, level: Level, scope: Scope) -> List<Fact> {
  @observations.values()
    .filter(each => @widen(level, each.key) == scope)
    .map(each => Fact { value: each.value, sources: [each.source], at: each.at })
}

fn Model.entered_at(self, scope: Scope) -> List<Fact> {
  entry = @entries.get(scope) else return []
  [Fact { value: entry.value, sources: entry.sources.keys(), at: entry.at }]
}

fn Model.search<V: Owned>(
  self,
  key: [Text],
  now: Moment,
  has_votes: Bool,
  facts_in: fn(Level, Scope) -> List<Fact>,
  value_of: fn([Fact]) -> V,
) -> Answer<V> {
  var misses = List<Miss>()
  for level, rules in @levels {
    if @first_unknown(rules, key) is some(label) {
      misses.push(Miss { level, scope: none, reason: :unknown_name(label) })
      continue
    }

    scope = @widen(rules, key)
    if @stops.get(scope) is some(note) {
      return Answer { outcome: :stopped(Stop { level, scope, note }), misses }
    }

    facts = facts_in(rules, scope)
    if reason_to_miss(rules, facts, now, has_votes) is some(reason) {
      misses.push(Miss { level, scope, reason })
      continue
    }

    value = value_of(fresh_among(facts, rules, now))
    return Answer { outcome: :found(Found { level, scope, value }), misses }
  }

  Answer { outcome: :exhausted, misses }
}

fn fresh_among(facts: [Fact], level: Level, now: Moment) -> List<Fact> {
  facts.filter(
    fact => fact.at <= now and (level.max_age is not some(limit) or now - fact.at <= limit)
  )
}

// Returns each source once, in the order of their bytes.
fn sources_of(facts: [Fact]) -> List<Text> {
  Set.of(facts.flat_map(fact => fact.sources)).keys().sorted()
}

fn reason_to_miss(level: Level, facts: [Fact], now: Moment, has_votes: Bool) -> Reason? {
  if facts.is_empty() { return :no_entry }

  newest = facts.map(fact => fact.at).filter(at => at <= now).max() else return :in_future
  fresh = fresh_among(facts, level, now)
  if fresh.is_empty() { return :too_old(now - newest) }

  sources = sources_of(fresh).size
  if sources < level.min_sources { return :too_few_sources(sources, level.min_sources) }
  if not has_votes { return none }

  limit = try level.max_spread
  poll = poll_of(fresh)
  allowed = (i128(poll.median) * limit / 100).abs()
  if poll.high <= poll.low + allowed { return none }
  :too_much_spread(poll.low, poll.median, poll.high, limit)
}

fn poll_of(facts: [Fact]) -> Poll {
  var votes = List<Vote>()
  for source in sources_of(facts) {
    values = facts.filter(fact => fact.sources.has(source)).map(fact => fact.value)
    vote = Vote { source, value: middle(values), count: values.size }
    votes.insert(votes.count(earlier => earlier.value <= vote.value), vote)
  }

  all = votes.map(vote => vote.value)
  left = all[all.size / 4..all.size - all.size / 4]
  Poll {
    median: middle(all),
    low: left.min() else panic("a vote is left"),
    high: left.max() else panic("a vote is left"),
    newest: facts.map(fact => fact.at).max() else panic("there's a fact"),
    votes,
  }
}

// Takes the least and the greatest away until one or two are left.
fn middle(values: [Int]) -> Int {
  var left = values.sorted()
  while left.size > 2 { left = copy left[1..left.size - 1] }
  left[0]
}

// Refusals. Each of these returns none if the call should be accepted.

pub fn Model.observation_problem(self, id: Str, key: [Text]) -> Problem? {
  if @observations.has(id) { return :repeated_id(id) }
  for level in @levels {
    if @first_unknown(level, key) is some(label) { return :unknown_name(label) }
  }

  none
}

// This is for any call that takes a scope.
pub fn Model.scope_problem(self, scope: Scope) -> Problem? {
  tiers = scope.labels.map(label => label.tier).sorted()
  if @levels.all(level => level.keeps.sorted() != tiers) { return :unreachable(scope) }
  :unknown_name(try @in_key_order(scope).labels.first_where(label => not @knows(label)))
}

// The scope has to be one that's accepted, in key order.
pub fn Model.stop_problem(self, scope: Scope, note: Str) -> Problem? {
  standing = try @stops.get(scope)
  if standing == note { none } else { :already_stopped(scope, standing) }
}

// It's the widest name that would get a second parent that's blamed.
pub fn Model.path_problem(self, part: Int, depth: Int, path: [Text]) -> Problem? {
  for at, name in reverse path {
    if @parents.get(@label(part, depth + at, name)) is some(parent)
        and parent.name != path[at + 1] {
      return :other_parent(name)
    }
  }

  none
}

// `contents` is the use that the table's own kind of data makes: :entry or :observation.
pub fn Model.removal_problem(self, label: Label, contents: Use) -> Problem? {
  if not @listed.has(label) { return :unknown_name(label) }
  for use in [:name_beneath, :stop, contents] {
    if @is_in_use(label, use) { return :name_in_use(label, use) }
  }

  none
}

fn Model.is_in_use(self, label: Label, use: Use) -> Bool {
  part = @part_of(label.tier)
  match use {
    :name_beneath => @is_parent(label)
    :stop => @stops.keys().flat_map(scope => scope.labels).has(label)
    :entry => @entries.keys().flat_map(scope => scope.labels).has(label)
    :observation => @observations.values().any(each => @label(part, 0, each.key[part]) == label)
  }
}
