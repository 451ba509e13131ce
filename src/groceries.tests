// The hierarchies and helpers that the tests share.

import ./answer { Answer, Reason }
import ./hierarchy { Hierarchy }
import ./ladder { Ladder, Level }

pub fn products() -> Hierarchy {
  Hierarchy.new(["product", "category"], [["milk", "dairy"], ["brie", "dairy"], ["rye", "bread"]])
}

pub fn places() -> Hierarchy {
  Hierarchy.new(["town", "region"], [["Leeds", "North"], ["York", "North"], ["Bath", "South"]])
}

pub fn ladder_of(levels: [Level]) -> Ladder { Ladder.new([products(), places()], levels) }

pub fn day(n: Int) -> Moment { Moment.epoch() + 24h * n }

pub fn reasons<V>(answer: Answer<V>) -> List<Reason> { answer.misses.map(miss => miss.reason) }

// Returns the level and the value that were found.
pub fn found<V: Copy>(answer: Answer<V>) -> (Int, V)? {
  if answer.outcome is :found(hit) { (hit.level, hit.value) } else { none }
}
