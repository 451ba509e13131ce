// Lookups by vote and limits on spread, for towns in the North.

import widen { Entries, Entry, Ladder, Level, Poll, Total, Totals, Vote }
import /src/rebuild { rebuild_totals }
import ./helpers {
  day, found, lookup_both_ways, now, on_day, places, reason_texts, reasons, region, scope_of, seen,
  stopped, town,
}

// The limit is level 0's.
fn north(max_spread: Int? = none) -> Ladder {
  Ladder(
    [places()],
    [
      Level { keeps: ["town"], min_sources: 3, max_age: day * 7, max_spread },
      Level { keeps: ["region"], min_sources: 3, max_age: day * 30 },
    ],
  )
}

// The observation's id is its source and its value, as in "ann 100".
fn report(edit table: Totals, source: Str, value: Int, place: Str = "Leeds", days_old: Int = 0) {
  table.add("{source} {value}", seen([place], value, source, on_day(-days_old)))
}

fn reported(ann: Int, bo: Int, cy: Int, max_spread: Int? = none) -> Totals {
  var table = Totals(north(max_spread))
  report(edit table, "ann", ann)
  report(edit table, "bo", bo)
  report(edit table, "cy", cy)
  table
}

fn poll_at(table: Totals, level: Int, place: Str = "Leeds") -> Poll {
  (answering, poll) = found(table.lookup_by_vote([place], now)) else panic("nothing was found")
  expect answering == level
  poll
}

fn low_median_high(poll: Poll) -> (Int, Int, Int) { (poll.low, poll.median, poll.high) }
fn vote(source: Str, value: Int, count: Size = 1) -> Vote { Vote { source, value, count } }

test "a wild value spoils the total, and not the median" {
  table = reported(100, 110, 10500)
  expect low_median_high(poll_at(table, 0)) == (100, 110, 10500)
  expect found(table.lookup(["Leeds"], now)) == (0, Total { count: 3, sum: 10710 })
}

test "a source has one vote, however much it reports" {
  var table = Totals(north())
  report(edit table, "ann", 100)
  report(edit table, "cy", 104)
  report(edit table, "bo", 104)
  for value in [160, 130, 150, 140] { report(edit table, "feed", value) }

  poll = poll_at(table, 0)
  expect poll.votes == [vote("ann", 100), vote("bo", 104), vote("cy", 104), vote("feed", 140, 4)]
  expect low_median_high(poll) == (104, 104, 104)
}

test "sources and ids that differ only in case are different" {
  var table = Totals(Ladder([places()], [Level { keeps: ["town"], min_sources: 2 }]))
  table.add("r1", seen(["York"], 100, "ann"))
  table.add("R1", seen(["York"], 120, "Ann"))
  expect found(lookup_both_ways(table, ["York"])) is some((0, total))
    and (total.count, total.mean()) == (2, 110)

  expect poll_at(table, 0, "York").median == 100

  table.remove("R1")
  expect reason_texts(lookup_both_ways(table, ["York"])) == ["1 source, and needs 2"]
}

test "each level works out the votes from what's fresh there" {
  var table = Totals(north())
  report(edit table, "ann", 100, days_old: 2)
  report(edit table, "ann", 60, days_old: 8)
  report(edit table, "ann", 70, days_old: 9)
  report(edit table, "bo", 110, days_old: 7)
  report(edit table, "cy", 120, days_old: 3)
  report(edit table, "di", 5, days_old: -1)

  leeds = poll_at(table, 0)
  expect leeds.votes == [vote("ann", 100), vote("bo", 110), vote("cy", 120)]
  expect leeds.newest == now - day * 2

  york = poll_at(table, 1, "York")
  expect reasons(lookup_both_ways(table, ["York"])) == [:no_entry]
  expect york.votes == [vote("ann", 70, 3), vote("bo", 110), vote("cy", 120)]
  expect york.newest == now - day * 2
}

test "a vote that's set aside can have the newest observation" {
  var table = Totals(north())
  for source in ["ann", "bo", "cy"] { report(edit table, source, 100, days_old: 3) }
  report(edit table, "di", 9999, days_old: 1)
  expect poll_at(table, 0).high == 100 and poll_at(table, 0).newest == now - day
}

test "a lookup by vote refuses a key of the wrong size" {
  expect Totals(north()).lookup_by_vote(["Leeds", "North"], now) fails :wrong_key_size(size)
    and (size.expected, size.given) == (1, 2)
}

test "a level misses for its spread until the wild value is put right" {
  var table = reported(100, 110, 10500, max_spread: 20)
  report(edit table, "di", 104, "York")
  report(edit table, "ed", 120, "York")
  expect reasons(lookup_both_ways(table, ["Leeds"])) == [:too_much_spread(100, 110, 10500, 20)]
  expect low_median_high(poll_at(table, 1)) == (104, 110, 120) and poll_at(table, 1).votes.size == 5
  expect found(table.lookup(["Leeds"], now)) == (1, Total { count: 5, sum: 10934 })

  table.remove("cy 10500")
  report(edit table, "cy", 105)
  expect low_median_high(poll_at(table, 0)) == (100, 105, 110)
}

test "a wider level that comes first can miss for its sources and then its spread" {
  var table = Totals(
    Ladder(
      [places()],
      [Level { keeps: ["region"], min_sources: 3, max_spread: 10 }, Level { keeps: ["town"] }],
    )
  )

  report(edit table, "ann", 100, "York")
  report(edit table, "ann", 104, "York")
  report(edit table, "bo", 200)
  before = lookup_both_ways(table, ["York"])
  expect reason_texts(before) == ["2 sources, and needs 3"]
  expect found(before) is some((1, total)) and total.mean() == 102
  expect poll_at(table, 1, "York").median == 100

  report(edit table, "cy", 204)
  after = lookup_both_ways(table, ["York"])
  expect reason_texts(after) == ["spread from 100 to 204, which is over 10% of the median 200"]
  expect found(after) == found(before) and poll_at(table, 1, "York").median == 100
}

fn passes(low: Int, median: Int, high: Int, limit: Int) -> Bool {
  table = reported(low, median, high, limit)
  if reasons(lookup_both_ways(table, ["Leeds"])).is_empty() {
    expect low_median_high(poll_at(table, 0)) == (low, median, high)
    return true
  }

  expect reasons(lookup_both_ways(table, ["Leeds"])) == [:too_much_spread(low, median, high, limit)]
  false
}

test "exactly the limit passes, whatever the median's sign" {
  expect passes(90, 100, 110, 20) and passes(-110, -100, -90, 20) and passes(0, 0, 0, 20)
  expect not passes(90, 100, 111, 20) and not passes(-111, -100, -90, 20)
  expect not passes(0, 0, 1, 20)
}

test "a limit of 0 needs the low and the high to be equal" {
  expect passes(1000, 1000, 1000, 0) and not passes(1000, 1000, 1001, 0)
}

test "the most extreme values and limits are compared exactly" {
  (least, greatest) = (Int.min_value(), Int.max_value())
  expect not passes(least, greatest, greatest, 200) and passes(least, greatest, greatest, 201)
  expect not passes(least, least, greatest, 199) and passes(least, least, greatest, 200)
  expect passes(least, least, greatest, greatest) and not passes(least, 0, greatest, greatest)
  expect not passes(least, 200, greatest, greatest) and passes(least, 201, greatest, greatest)
}

test "a stop wins over a miss for spread, and so do too few sources" {
  var table = reported(100, 110, 10500, max_spread: 20)
  table.stop(scope_of(region("North")), "closed")
  for same in [table, rebuild_totals(table)] {
    expect stopped(lookup_both_ways(same, ["Leeds"])) == (1, "closed")
    expect reasons(lookup_both_ways(same, ["Leeds"])) == [:too_much_spread(100, 110, 10500, 20)]
  }

  table.stop(scope_of(town("Leeds")), "flooded")
  expect stopped(lookup_both_ways(table, ["Leeds"])) == (0, "flooded")
  expect reasons(lookup_both_ways(table, ["Leeds"])).is_empty()

  table.lift_stop(scope_of(town("Leeds")))
  table.remove("bo 110")
  expect reasons(lookup_both_ways(table, ["Leeds"])) == [:too_few_sources(2, 3)]
}

test "a level can pass its limit while a wild value spoils its mean" {
  var table = reported(100, 100, 100, max_spread: 0)
  report(edit table, "di", 10100)
  expect poll_at(table, 0).median == 100
  expect found(table.lookup(["Leeds"], now)) is some((0, total)) and total.mean() == 2600
}

test "a ladder with a negative limit is refused" { expect north(-1) fails :negative_max_spread }

test "a limit never makes a fixed entry miss" {
  var table = Entries<Int>.new(north(0))
  entry = Entry { value: 100, at: now, sources: Set.of([Text("ann"), "bo", "cy"]) }
  table.put(scope_of(town("Leeds")), entry)
  expect found(table.lookup(["Leeds"], now)) == (0, 100)
}

test "a bad minority can't move the median past what the others reported" (
  good: [Int; 3],
  more_good: List<Int>,
  lies: List<(u8, Int)>,
) {
  var table = Totals(north())
  values = more_good + good
  for n, value in values { report(edit table, "good {n}", value) }
  for n, (pick, value) in lies {
    source = "bad {Int(pick) % (values.size - 1)}"
    table.add("{n}", seen(["Leeds"], value, source))
  }

  median = poll_at(table, 0).median
  expect values.any(value => value <= median) and values.any(value => value >= median)
}
