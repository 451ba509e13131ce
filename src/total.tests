test "a mean rounds as it's asked to, and to even by default" {
  total = Total { count: 2, sum: -5 }
  expect total.mean() == -2 and total.mean(:floor) == -3 and total.float_mean() == -2.5
  expect Total { count: 2, sum: 7 }.mean() == 4
}

test "the mean of any values is between the least and the greatest" (
  first: Int,
  rest: List<Int>,
  rounding: Round,
) {
  values = rest + [first]
  mean = Total { count: values.size, sum: values.sum(value => i128(value)) }.mean(rounding)
  expect values.any(value => value <= mean) and values.any(value => value >= mean)
}

test "the float mean of five equal values is that value" {
  value = each(1, -1) * ((1 << 53) - 1)
  expect Total { count: 5, sum: i128(value) * 5 }.float_mean() == F64(value)
}

test "a float mean is between the whole numbers beside the exact one" (
  whole: Int,
  others: u32,
  pick: u32,
) {
  count = Int(others) + 1
  for rest in [0, if whole == Int.max_value() { 0 } else { Int(pick) % count }] {
    mean = Total { count, sum: i128(whole) * count + rest }.float_mean()
    expect F64(whole) <= mean <= F64(whole + rest.sign())
  }
}

test "a float mean keeps its fraction, however large the sum is" (whole: i32, doublings: u8) {
  count = 4 << (doublings % 60)
  total = Total { count, sum: i128(whole) * count + count / 4 }
  expect total.float_mean() == F64(whole) + 0.25
}

test "the float mean of a small sum is the nearest float" (sum: i32, others: u32) {
  count = Int(others) + 1
  expect Total { count, sum }.float_mean() == F64(sum) / F64(count)
}

test "every total has a mean" (total: Total, rounding: Round) {
  expect total.mean(rounding) succeeds
}
