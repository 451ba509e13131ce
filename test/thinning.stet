// Thins a table out as it's filled, and checks how much memory that takes.

import io
import widen { Hierarchy, Ladder, Level, Observation, Totals }

// The peak that `Process.resource_usage` gives would include that of the program that started this.
const status = "/proc/self/status"

fn peak_bytes() -> Int {
  text = io.read_text(status)
  line = text.lines().first_where(each => each.starts_with("VmHWM:")) else panic("expected a peak")
  1024 * (line.words().get(1)?.to_int() else panic("expected a number of kB"))
}

// One source reports once a second, and each day all but one in 300 are removed.
fn thin_daily_for_60_days() {
  day = 86_400
  places = Hierarchy(["town", "region"], [["Leeds", "North"], ["York", "North"], ["Hull", "East"]])
  var table = Totals(Ladder([places], [Level { keeps: ["town"] }, Level { keeps: ["region"] }]))
  for n in 0..60 * day {
    at = Moment.epoch() + 1s * n
    table.add("{n}", Observation { key: ["York"], value: n, source: "meter", at })
    if n % day == day - 1 { table.remove_where(each => each.value % 300 != 0) }
  }

  outcome = table.lookup(["York"], Moment.epoch() + 24h * 60).outcome
  if table.observations.size != 17_280
      or outcome is not :found(found)
      or found.value.count != 17_280 {
    panic("expected 17,280 observations to be left, and York to count them all")
  }

  peak = peak_bytes()
  Console.print("60 days: {peak / 1_000_000} MB")
  if peak > 100_000_000 { panic("expected to take no more than 100 MB") }
}

fn main() {
  if not io.exists(status) and Env.get("SKIP_FILE") is some(skip_file) {
    io.save("{skip_file}", "this needs {status}")
    return
  }

  thin_daily_for_60_days()
}
