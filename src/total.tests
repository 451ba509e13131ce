test "a mean rounds as it's asked to, and to even by default" {
  total = Total { count: 2, sum: -5 }
  expect total.mean() == -2 and total.mean(:floor) == -3 and total.float_mean() == -2.5
  expect Total { count: 2, sum: 7 }.mean() == 4
}

test "the mean of any values is between the least and the greatest" (
  first: Int,
  rest: List<Int>,
  rounding: Round,
) {
  values = rest + [first]
  mean = Total { count: values.size, sum: values.sum(value => i128(value)) }.mean(rounding)
  expect values.any(value => value <= mean) and values.any(value => value >= mean)
}

test "the float mean of five equal values is that value" {
  value = (1 << 53) - 1
  expect Total { count: 5, sum: i128(value) * 5 }.float_mean() == F64(value)
}
