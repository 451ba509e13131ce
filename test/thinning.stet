// Thins a table out as it's filled, and checks how much memory that takes.

import io
import random
import widen { Hierarchy, Ladder, Level, Observation, Totals }

// The peak that `Process.resource_usage` gives would include that of the program that started this.
const status = "/proc/self/status"

fn peak_bytes() -> Int {
  text = io.read_text(status)
  line = text.lines().first_where(each => each.starts_with("VmHWM:")) else panic("expected a peak")
  1024 * (line.words().get(1)?.to_int() else panic("expected a number of kB"))
}

// Fills a table in batches and thins each out, in a drawn way. Returns the most that it held.
fn thin_somehow(edit rng: random.Rng) -> Int {
  batch = 3000
  shops = [1, 8, 40][rng.below(3)]
  sources = [1, 30, batch][rng.below(3)]
  has_new_shops = rng.below(2) == 0
  is_in_order = rng.below(2) == 0
  keep_one_in = 100 + rng.below(400)

  ladder = Ladder([Hierarchy(["shop"])], [Level { keeps: ["shop"] }, Level { keeps: [] }])
  var table = Totals(ladder), most = 0
  for round in 0..60 {
    first_shop = if has_new_shops { round * shops } else { 0 }
    for n in 0..batch {
      table.add("{round} {n}", Observation {
        key: ["shop {first_shop + rng.below(shops)}"],
        value: rng.below(keep_one_in),
        source: "source {rng.below(sources)}",
        at: Moment.epoch() + 24h * round + 1s * if is_in_order { n } else { rng.below(batch) },
      })
    }

    most = max(most, table.observations.size)
    table.remove_where(each => each.value > 0)
  }

  most
}

// Memory follows the most that a table has held at once, whatever has passed through it.
fn thin_in_many_ways() {
  at_start = peak_bytes()
  var rng = random.new(1), most = 0
  for way in 0..30 {
    most = max(most, thin_somehow(edit rng))
    for_each = (peak_bytes() - at_start) / most
    Console.print("way {way}: {for_each} bytes for each of {most} observations")

    // The benchmark, which only adds, takes about 1200.
    if for_each > 3000 {
      panic("expected no more than 3000 bytes for each observation")
    }
  }
}

// One source reports once a second, and each day all but one in 300 are removed.
fn thin_daily_for_60_days() {
  per_day = 86_400
  places = Hierarchy(["town", "region"], [["Leeds", "North"], ["York", "North"], ["Hull", "East"]])
  var table = Totals(Ladder([places], [Level { keeps: ["town"] }, Level { keeps: ["region"] }]))
  for n in 0..60 * per_day {
    at = Moment.epoch() + 1s * n
    table.add("{n}", Observation { key: ["York"], value: n, source: "meter", at })
    if n % per_day == per_day - 1 { table.remove_where(each => each.value % 300 != 0) }
  }

  outcome = table.lookup(["York"], Moment.epoch() + 24h * 60).outcome
  if table.observations.size != 17_280
      or outcome is not :found(found)
      or found.value.count != 17_280 {
    panic("expected 17,280 observations to be left, and York to count them all")
  }

  peak = peak_bytes()
  Console.print("60 days: {peak / 1_000_000} MB")
  if peak > 100_000_000 { panic("expected to take no more than 100 MB") }
}

fn main() {
  if not io.exists(status) and Env.get("SKIP_FILE") is some(skip_file) {
    io.save("{skip_file}", "this needs {status}")
    return
  }

  // A peak never falls, so the smaller tables come first.
  thin_in_many_ways()
  thin_daily_for_60_days()
}
