// Estimates grocery prices from what shoppers have reported, and explains each answer.

import widen { Hierarchy, Ladder, Level, Observation, Scope, Totals }

const day = 24h

fn price_ladder() -> Ladder {
  products =
    Hierarchy(["product", "category"], [["milk", "dairy"], ["yogurt", "dairy"], ["rye", "bread"]])

  places = Hierarchy(["town", "region"], [["Leeds", "North"], ["York", "North"], ["Bath", "South"]])

  Ladder(
    [products, places],
    [
      Level { keeps: ["product", "town"], min_sources: 2, max_age: day * 7 },
      Level { keeps: ["product", "region"], min_sources: 2, max_age: day * 7 },
      Level { keeps: ["category", "region"], min_sources: 3, max_age: day * 30 },
      Level { keeps: ["category"], min_sources: 3, max_age: day * 90 },
    ],
  )
}

fn explain(prices: Totals, product: Str, town: Str, now: Moment) {
  answer = prices.lookup([product, town], now)
  Console.print(match answer.outcome {
    :found(found) => "{product} in {town}: {found.value.mean()}p, from {found.value.count} prices for {found.scope}"
    :stopped(stop) => "{product} in {town}: no estimate ({stop.note})"
    :exhausted => "{product} in {town}: not enough evidence"
  })

  for miss in answer.misses { Console.print("  {miss}") }
}

fn main() {
  now = Clock.now()
  var prices = Totals(price_ladder())
  for (receipt, product, town, pence, shopper, days_ago) in [
    ("r1", "milk", "Leeds", 95, "ann", 1),
    ("r2", "milk", "Leeds", 105, "bo", 2),
    ("r3", "yogurt", "York", 130, "cy", 12),
    ("r4", "rye", "Bath", 210, "ann", 3),
  ] {
    at = now - day * days_ago
    prices.add(receipt, Observation { key: [product, town], value: pence, source: shopper, at })
  }

  explain(prices, "milk", "Leeds", now)
  explain(prices, "yogurt", "York", now)

  Console.print("\nWith a stop on dairy in the South:")
  prices.stop(Scope([("category", "dairy"), ("region", "South")]), "prices are under review")
  explain(prices, "milk", "Bath", now)

  Console.print("\nAfter Bo withdraws a receipt:")
  prices.remove("r2")
  explain(prices, "milk", "Leeds", now)
}
