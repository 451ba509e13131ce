// The hierarchies and helpers that the tests share, both here and in src/.

import widen { Answer, Hierarchy, Label, Ladder, Level, Observation, Reason, Scope, Total, Totals }

pub const now = Moment.epoch()
pub const day = 24h

// Day 0 is `now`.
pub fn on_day(n: Int) -> Moment { now + day * n }

pub fn products() -> Hierarchy {
  Hierarchy(["product", "category"], [["milk", "dairy"], ["brie", "dairy"], ["rye", "bread"]])
}

pub fn places() -> Hierarchy {
  Hierarchy(["town", "region"], [["Leeds", "North"], ["York", "North"], ["Ely", "East"]])
}

// The key is a product and then a town.
pub fn grocery_ladder(levels: [Level]) -> Ladder { Ladder([products(), places()], levels) }

pub fn milk_in_leeds() -> Scope { Scope([("product", "milk"), ("town", "Leeds")]) }
pub fn dairy_in_north() -> Scope { Scope([("category", "dairy"), ("region", "North")]) }

// The key is just a town.
pub fn town_ladder() -> Ladder {
  Ladder([places()], [Level { keeps: ["town"] }, Level { keeps: ["region"] }, Level { keeps: [] }])
}

pub fn town(name: Str) -> Label { Label { tier: "town", name } }
pub fn region(name: Str) -> Label { Label { tier: "region", name } }
pub fn shop(name: Str) -> Label { Label { tier: "shop", name } }
pub fn scope_of(label: Label) -> Scope { Scope { labels: [label] } }

pub fn seen(key: [Text], value: Int = 100, source: Str = "ann", at: Moment = now) -> Observation {
  Observation { key, value, source, at }
}

// Returns what `lookup` does, once it has checked that a lookup by vote ends in the same way.
pub fn lookup_both_ways(table: Totals, key: [Text], at: Moment = now) -> Answer<Total> {
  plain = table.lookup(key, at)
  by_vote = table.lookup_by_vote(key, at)
  expect by_vote.misses == plain.misses
  match plain.outcome {
    :found(hit) => expect by_vote.outcome is :found(other)
      and (other.level, other.scope) == (hit.level, hit.scope)
    :stopped(stop) => expect by_vote.outcome == :stopped(stop)
    :exhausted => expect by_vote.outcome is :exhausted
  }

  plain
}

pub fn reasons<V>(answer: Answer<V>) -> List<Reason> { answer.misses.map(miss => miss.reason) }

pub fn reason_texts<V>(answer: Answer<V>) -> List<Text> {
  answer.misses.map(miss => "{miss.reason}")
}

// Returns the level and the value that were found.
pub fn found<V: Copy>(answer: Answer<V>) -> (Int, V)? {
  if answer.outcome is :found(hit) { (hit.level, hit.value) } else { none }
}

// Returns the level and the note of the stop that ended a search.
pub fn stopped<V>(answer: Answer<V>) -> (Int, Text)? {
  if answer.outcome is :stopped(stop) { (stop.level, stop.note) } else { none }
}

// Lists the paths of the key's first part, as in "town York, North".
pub fn listed_paths(table: Totals) -> List<Text> {
  table.ladder.hierarchies[0].paths().map(path => "{path.tier} {path.names.join(", ")}")
}
