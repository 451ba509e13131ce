// Lookups by vote, for towns in the North.

import widen { Hierarchy, Ladder, Level, Observation, Poll, Reason, Total, Totals, Vote }

const now = Moment.epoch()
const day = 24h

fn north() -> Ladder {
  Ladder(
    [Hierarchy(["town", "region"], [["Leeds", "North"], ["York", "North"]])],
    [
      Level { keeps: ["town"], min_sources: 3, max_age: day * 7 },
      Level { keeps: ["region"], min_sources: 3, max_age: day * 30 },
    ],
  )
}

// The observation's id is its source and its value, as in "ann 100".
fn report(edit table: Totals, source: Str, value: Int, town: Str = "Leeds", days_old: Int = 0) {
  table.add("{source} {value}", Observation {
    key: [town],
    value,
    source,
    at: now - day * days_old,
  })
}

fn reported(ann: Int, bo: Int, cy: Int) -> Totals {
  var table = Totals(north())
  report(edit table, "ann", ann)
  report(edit table, "bo", bo)
  report(edit table, "cy", cy)
  table
}

fn poll_at(table: Totals, level: Int, town: Str = "Leeds") -> Poll {
  :found(found) = table.lookup_by_vote([town], now).outcome else panic("nothing was found")
  expect found.level == level
  found.value
}

fn total_at(table: Totals, level: Int) -> Total {
  :found(found) = table.lookup(["Leeds"], now).outcome else panic("nothing was found")
  expect found.level == level
  found.value
}

// Returns the reasons for the misses, which both kinds of lookup have to share.
fn reasons(table: Totals, town: Str = "Leeds") -> List<Reason> {
  misses = table.lookup_by_vote([town], now).misses
  expect misses == table.lookup([town], now).misses
  misses.map(miss => miss.reason)
}

fn low_median_high(poll: Poll) -> (Int, Int, Int) { (poll.low, poll.median, poll.high) }
fn vote(source: Str, value: Int, count: Size = 1) -> Vote { Vote { source, value, count } }

test "a wild value spoils the total, and not the median" {
  table = reported(100, 110, 10500)
  expect low_median_high(poll_at(table, 0)) == (100, 110, 10500)
  expect total_at(table, 0) == Total { count: 3, sum: 10710 }
}

test "a source has one vote, however much it reports" {
  var table = Totals(north())
  report(edit table, "ann", 100)
  report(edit table, "cy", 104)
  report(edit table, "bo", 104)
  for value in [160, 130, 150, 140] { report(edit table, "feed", value) }

  poll = poll_at(table, 0)
  expect poll.votes == [vote("ann", 100), vote("bo", 104), vote("cy", 104), vote("feed", 140, 4)]
  expect low_median_high(poll) == (104, 104, 104)
}

test "each level works out the votes from what's fresh there" {
  var table = Totals(north())
  report(edit table, "ann", 100, days_old: 2)
  report(edit table, "ann", 60, days_old: 8)
  report(edit table, "ann", 70, days_old: 9)
  report(edit table, "bo", 110, days_old: 7)
  report(edit table, "cy", 120, days_old: 3)
  report(edit table, "di", 5, days_old: -1)

  leeds = poll_at(table, 0)
  expect leeds.votes == [vote("ann", 100), vote("bo", 110), vote("cy", 120)]
  expect leeds.newest == now - day * 2

  york = poll_at(table, 1, "York")
  expect reasons(table, "York") == [:no_entry]
  expect york.votes == [vote("ann", 70, 3), vote("bo", 110), vote("cy", 120)]
  expect york.newest == now - day * 2
}

test "a vote that's set aside can have the newest observation" {
  var table = Totals(north())
  for source in ["ann", "bo", "cy"] { report(edit table, source, 100, days_old: 3) }
  report(edit table, "di", 9999, days_old: 1)
  expect poll_at(table, 0).high == 100 and poll_at(table, 0).newest == now - day
}

test "a lookup by vote refuses a key of the wrong size" {
  expect Totals(north()).lookup_by_vote(["Leeds", "North"], now) fails :wrong_key_size(size)
    and (size.expected, size.given) == (1, 2)
}
