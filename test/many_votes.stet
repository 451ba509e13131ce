// Looks up a million fresh observations in one scope by vote. Half of them are from one dear feed,
// and each of the others has a source of its own.

import widen { Ladder, Level, Observation, Totals, Vote }

const shoppers = 500_000

fn main() {
  var table =
    Totals(Ladder([], [Level { keeps: [], max_spread: 99 }, Level { keeps: [], max_spread: 100 }]))
  now = Moment.epoch()
  for n in 0..shoppers {
    at = now - 1s * n
    table.add("shopper {n}", Observation { key: [], value: n, source: "shopper {n}", at })
    table.add("feed {n}", Observation { key: [], value: 1_000_000 + n, source: "feed", at })
  }

  answer = table.lookup_by_vote([], now)
  if answer.misses.map(miss => miss.reason) != [:too_much_spread(125_000, 250_000, 375_000, 99)]
      or answer.misses != table.lookup([], now).misses {
    panic("expected both kinds of lookup to miss level 0 for its spread")
  }

  :found(found) = answer.outcome else panic("expected level 1 to answer")
  expected = List.filled_by(shoppers, n => Vote { source: "shopper {n}", value: n, count: 1 })
    + [Vote { source: "feed", value: 1_249_999, count: shoppers }]

  if found.value.median != 250_000 or found.value.votes != expected {
    panic("expected one vote from each shopper, and then one from the feed")
  }
}
