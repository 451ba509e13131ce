fn poll_of(values: [Int]) -> Poll {
  Poll.of(
    Map.of_pairs(List.filled_by(values.size, n => ("{n}", List.filled(1, values[n])))),
    Moment.epoch(),
  )
}

fn low_median_high(values: [Int]) -> (Int, Int, Int) {
  poll = poll_of(values)
  (poll.low, poll.median, poll.high)
}

test "a quarter of the votes is set aside at each end, rounded down" {
  expect low_median_high([1]) == (1, 1, 1)
  expect low_median_high([2, 1]) == (1, 1, 2)
  expect low_median_high([3, 1, 2]) == (1, 2, 3)
  expect low_median_high([3, 1, 4, 2]) == (2, 2, 3)
  expect low_median_high([7, 6, 5, 4, 3, 2, 1]) == (2, 4, 6)
  expect low_median_high([8, 7, 6, 5, 4, 3, 2, 1]) == (3, 4, 6)
}

test "equal values each count" {
  expect Vote.of("ann", [9, 1, 9, 2, 9]) == Vote { source: "ann", value: 9, count: 5 }
  expect low_median_high([9, 1, 9, 2, 9]) == (2, 9, 9)
}

test "the lower of two middle values is the lesser, even if they're negative" {
  expect Vote.of("ann", [-1, -2]).value == -2
  expect Vote.of("ann", [Int.max_value(), Int.min_value()]).value == Int.min_value()
}

test "equal votes are in the order of their sources' bytes" {
  var values = Map<Text, List<Int>>()
  for source in ["émile", "zoe", "ann2", "ann10", "ann", "Zoe", ""] { values[source] = [5] }
  expect Poll.of(values, Moment.epoch()).votes.map(vote => vote.source)
    == ["", "Zoe", "ann", "ann10", "ann2", "zoe", "émile"]
}
