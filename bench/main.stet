// Times a table of observations. It takes how many to add, which is a million by default.

import random
import widen { Hierarchy, Ladder, Level, Observation, Totals }

const products = 10_000
const towns = 1000
const lookups = 2000
const slow_lookups = 5
const year = 24h * 365

fn ladder(min_sources: Size) -> Ladder {
  Ladder(
    [
      Hierarchy(["product", "category"], List.filled_by(products, n => ["p{n}", "c{n % 100}"])),
      Hierarchy(["town", "region"], List.filled_by(towns, n => ["t{n}", "r{n % 10}"])),
    ],
    [
      Level { keeps: ["product", "town"], min_sources, max_age: 24h * 30 },
      Level { keeps: ["product", "region"], min_sources, max_age: 24h * 30 },
      Level { keeps: ["category", "region"], min_sources, max_age: 24h * 90 },
      Level { keeps: [], min_sources, max_age: 24h * 300 },
    ],
  )
}

fn random_key(edit rng: random.Rng) -> List<Text> {
  ["p{rng.below(products)}", "t{rng.below(towns)}"]
}

fn report(job: Str, times: Int, start: MonotonicTime) {
  micros = F64((Clock.monotonic() - start).micros()) / F64(times)
  Console.print("  {job}: {micros.to_fixed(1)} µs each")
}

fn run(count: Int, sources: Int, min_sources: Size) {
  Console.print(
    "{count} observations, from {sources.with_noun("source", "sources")} where {min_sources} are needed"
  )
  var rng = random.new(1), table = Totals(ladder(min_sources))
  now = Moment.epoch() + year

  var start = Clock.monotonic()
  for id in 0..count {
    table.add("{id}", Observation {
      key: random_key(edit rng),
      value: rng.below(1000),
      source: "s{rng.below(sources)}",
      at: now - 1s * rng.below(year.seconds()),
    })
  }

  report("add", count, start)

  start = Clock.monotonic()
  var misses = 0
  for _ in 0..lookups {
    misses += table.lookup(random_key(edit rng), now).misses.size
  }

  report("lookup, with {(F64(misses) / F64(lookups)).to_fixed(1)} misses", lookups, start)

  start = Clock.monotonic()
  misses = 0
  for _ in 0..lookups { misses += table.lookup(["new", "new"], now).misses.size }
  report("lookup at the widest level, with {misses / lookups} misses", lookups, start)

  // A name that isn't in use is the slowest to take out, since every observation is looked at.
  start = Clock.monotonic()
  for _ in 0..slow_lookups {
    table.add_path("town", ["new", "r0"])
    table.remove_name("town", "new")
  }

  report("take a name out", slow_lookups, start)

  start = Clock.monotonic()
  report("remove", table.remove_where(_ => true), start)
}

// A lookup that works out votes visits every fresh observation, so this puts them all in one scope.
fn run_votes(count: Int, sources: Int) {
  Console.print(
    "{count} fresh observations in one scope, from {sources.with_noun("source", "sources")}"
  )
  var rng = random.new(1), table = Totals(Ladder([], [Level { keeps: [], max_spread: 200 }]))
  now = Moment.epoch() + year
  for id in 0..count {
    table.add("{id}", Observation {
      key: [],
      value: rng.below(1000),
      source: "s{id % sources}",
      at: now - 1s * rng.below(year.seconds()),
    })
  }

  var start = Clock.monotonic(), misses = 0
  for _ in 0..slow_lookups { misses += table.lookup_by_vote([], now).misses.size }
  report("lookup by vote, with {misses / slow_lookups} misses", slow_lookups, start)

  start = Clock.monotonic()
  misses = 0
  for _ in 0..slow_lookups { misses += table.lookup([], now).misses.size }
  report("lookup with a limit, with {misses / slow_lookups} misses", slow_lookups, start)
}

fn main() -> u8 {
  args = Env.args()
  count = if args.first() is some(arg) { arg.to_int() } else { 1_000_000 }
  if count is not some(n) or n < 1 {
    Log.line("the argument is how many observations to add")
    return 2
  }

  run(n, 50_000, 3)

  // A lookup is slowest where a scope is one source short, since the search never ends early, and
  // it meets each of the other sources again in every block.
  run(n, 2, 3)
  run(n, 49, 50)

  for sources in [1, 50, 50_000, n] { run_votes(n, sources) }
  0
}
