// What one or more observations add up to.

// Values are whole numbers so that a removal undoes an addition exactly, as it wouldn't with
// floats. An i128 has room for the sum of as many Ints as fit in memory.
pub data Total { count: Int, sum: i128 }
  where count >= 1 and i128(count) * Int.min_value() <= sum <= i128(count) * Int.max_value()

// The sum is one that `count` Ints could have, so their mean fits in an Int.
pub fn Total.mean(self, rounding: Round = :half_even) -> Int {
  claim never panics

  // It's one of the two whole numbers beside the exact mean, and the one that was asked for.
  spec excess = result * @count - @sum
  spec outward = if @sum < 0 { -excess } else { excess }
  claim -@count < excess < @count
  claim match rounding {
    :floor => excess <= 0
    :ceiling => excess >= 0
    :down => outward <= 0
    :up => outward >= 0
    :half_down => -@count <= 2 * outward < @count
    :half_up => -@count < 2 * outward <= @count
    :half_even =>
      -@count < 2 * excess < @count or (-@count <= 2 * excess <= @count and result % 2 == 0)
  }

  Int(@sum.div_round(@count, rounding) else panic("a total's count isn't 0"))
}

pub fn Total.float_mean(self) -> F64 {
  // A float holds a sum of this size exactly, so only the division rounds.
  if -(1 << 53) <= @sum <= 1 << 53 { return F64(@sum) / F64(@count) }

  // Rounding a larger one first could put the mean outside all of the values.
  F64(@sum / @count) + F64(@sum % @count) / F64(@count)
}
