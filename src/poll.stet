// What the sources in a scope say when each of them has one vote.

import ./answer { Reason }

// The value is the middle of a source's fresh observations, and the count is how many there are.
pub data Vote { source: Text, value: Int, count: Size }

pub data Poll {
  median: Int,

  // The least and the greatest vote that are left once a quarter is set aside at each end.
  low: Int,
  high: Int,

  // The time of the newest observation behind any of the votes.
  newest: Moment,

  // All of them, even those that were set aside, by value and then by source.
  votes: List<Vote>,
}

// Takes each source's values, in any order.
internal fn Poll.of(values_by_source: Map<Text, List<Int>>, newest: Moment) -> Poll {
  var votes = values_by_source.map((source, values) => Vote.of(source, values))
  votes.sort_by(vote => (vote.value, vote.source[..]))

  set_aside = votes.size / 4
  Poll {
    median: votes[middle_of(votes.size)].value,
    low: votes[set_aside].value,
    high: votes[votes.size - 1 - set_aside].value,
    newest,
    votes,
  }
}

// Returns the reason for a miss if the spread is over a limit, which is a percentage of the median.
internal fn Poll.spread_over(self, limit: Int) -> Reason? {
  // An i128 has room for both products, so nothing has to be divided or rounded.
  spread = i128(@high) - @low
  allowed = i128(limit) * i128(@median).abs()
  if spread * 100 > allowed { :too_much_spread(@low, @median, @high, limit) } else { none }
}

fn Vote.of(source: Str, values: [Int]) -> Vote {
  var in_order = copy values
  in_order.sort_by_int(value => value)
  Vote { source, value: in_order[middle_of(values.size)], count: values.size }
}

// Returns where the middle of that many items is. Of two in the middle, it's the lower.
fn middle_of(count: Size) -> Size { (count - 1) / 2 }
