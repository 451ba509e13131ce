// The hierarchies and helpers that the tests share, both here and in src/.

import widen { Answer, Hierarchy, Ladder, Level, Observation, Reason }

pub const now = Moment.epoch()
pub const day = 24h

// Day 0 is `now`.
pub fn on_day(n: Int) -> Moment { now + day * n }

pub fn products() -> Hierarchy {
  Hierarchy(["product", "category"], [["milk", "dairy"], ["brie", "dairy"], ["rye", "bread"]])
}

pub fn places() -> Hierarchy {
  Hierarchy(["town", "region"], [["Leeds", "North"], ["York", "North"], ["Ely", "East"]])
}

// The key is a product and then a town.
pub fn grocery_ladder(levels: [Level]) -> Ladder { Ladder([products(), places()], levels) }

pub fn seen(key: [Text], value: Int = 100, source: Str = "ann", at: Moment = now) -> Observation {
  Observation { key, value, source, at }
}

pub fn reasons<V>(answer: Answer<V>) -> List<Reason> { answer.misses.map(miss => miss.reason) }

// Returns the level and the value that were found.
pub fn found<V: Copy>(answer: Answer<V>) -> (Int, V)? {
  if answer.outcome is :found(hit) { (hit.level, hit.value) } else { none }
}
