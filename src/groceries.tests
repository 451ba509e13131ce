// The hierarchies that the tests share.

import ./hierarchy { Hierarchy }
import ./ladder { Ladder, Level }

pub fn products() -> Hierarchy {
  Hierarchy.new(["product", "category"], [["milk", "dairy"], ["brie", "dairy"], ["rye", "bread"]])
}

pub fn places() -> Hierarchy {
  Hierarchy.new(["town", "region"], [["Leeds", "North"], ["York", "North"], ["Bath", "South"]])
}

pub fn ladder_of(levels: [Level]) -> Ladder { Ladder.new([products(), places()], levels) }
