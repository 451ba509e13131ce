// What the sources in a scope say when each of them has one vote.

import ./answer { Reason }

// The value is the middle of a source's fresh observations, and the count is how many there are.
pub data Vote { source: Text, value: Int, count: Size }

pub data Poll {
  median: Int,

  // The least and the greatest vote that are left once a quarter is set aside at each end.
  low: Int,
  high: Int,

  // The time of the newest observation behind any of the votes.
  newest: Moment,

  // All of them, even those that were set aside, by value and then by source.
  votes: List<Vote>,
}

// Takes each source's values, in any order.
internal fn Poll.of(values_by_source: Map<Text, List<Int>>, newest: Moment) -> Poll {
  proved require values_by_source.size > 0
    and every _, values in values_by_source { values.size > 0 }
  claim never panics
  claim result.follows_from_its_votes() and result.newest == newest

  // Each source has one vote, and nobody else has any.
  claim result.votes.all_distinct(vote => vote.source)
  claim every source, _ in values_by_source {
    any vote in result.votes { vote.source == source }
  }

  claim every vote in result.votes {
    values_by_source.get(vote.source) is some(values) and vote.is_middle_of(values)
  }

  // With `map` in place of this loop, a caller's release would have to show that `Vote.of` suits
  // any map at all, even one with an empty list.
  var votes = List<Vote>()
  for source, values in values_by_source { votes.push(Vote.of(source, values)) }
  votes.sort_by(vote => (vote.value, vote.source[..]))

  set_aside = votes.size / 4
  Poll {
    median: votes[middle_of(votes.size)].value,
    low: votes[set_aside].value,
    high: votes[votes.size - 1 - set_aside].value,
    newest,
    votes,
  }
}

// Returns the reason for a miss if the spread is over a limit, which is a percentage of the median.
internal fn Poll.spread_over(self, limit: Int) -> Reason? {
  claim never panics
  claim result
    == if @is_within(limit) { none } else { :too_much_spread(@low, @median, @high, limit) }

  // An i128 has room for both products, so nothing has to be divided or rounded.
  spread = i128(@high) - @low
  allowed = i128(limit) * i128(@median).abs()
  if spread * 100 > allowed { :too_much_spread(@low, @median, @high, limit) } else { none }
}

fn Vote.of(source: Str, values: [Int]) -> Vote {
  proved require values.size > 0
  claim never panics
  claim result.source == source and result.is_middle_of(values)

  var in_order = copy values
  in_order.sort_by_int(value => value)
  proof the_middle_splits(in_order, middle_of(values.size))
  Vote { source, value: in_order[middle_of(values.size)], count: values.size }
}

// Returns where the middle of that many items is. Of two in the middle, it's the lower.
fn middle_of(count: Size) -> Size { (count - 1) / 2 }

// The claims are written in terms of these definitions, which are never compiled.

// Whether a vote is the middle of its values, given how many of them are less and greater than it.
// With an even number, only the lower of the two in the middle has fewer than half below it.
internal spec fn Vote.is_middle(self, count: Int, below: Int, above: Int) -> Bool {
  @count == count and 2 * below < count and 2 * above <= count
}

internal spec fn Vote.is_middle_of(self, values: [Int]) -> Bool {
  @is_middle(
    values.size,
    values.count(value => value < @value),
    values.count(value => value > @value),
  )
}

internal spec fn Vote.is_before(self, other: Vote) -> Bool {
  @value < other.value or (@value == other.value and @source < other.source)
}

// Whether the votes are in order, and the median, the low and the high are theirs.
internal spec fn Poll.follows_from_its_votes(self) -> Bool {
  count = @votes.size
  count > 0
    and (every j in 0..count {
      every i in 0..j { @votes[i].is_before(@votes[j]) }
    })
    and @median == @votes[if count % 2 == 0 { count / 2 - 1 } else { count / 2 }].value
    and @low == @votes[count / 4].value
    and @high == @votes[count - count / 4 - 1].value
}

internal spec fn Poll.is_within(self, limit: Int) -> Bool {
  100 * (@high - @low) <= limit * max(@median, -@median)
}

proof fn the_middle_splits(values: [Int], at: Int) {
  require values.sorted((a, b) => a < b), 0 <= at < values.size
  claim values.count(value => value < values[at]) <= at
  claim values.count(value => value > values[at]) < values.size - at
}
