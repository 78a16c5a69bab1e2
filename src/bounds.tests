import ./exact

fn spanning(a: u64, b: u64) -> Bounds {
  Bounds { low: Float.of(min(a, b), -64), high: Float.of(max(a, b), -64) }
}

test "a result holds the exact result for each end of its operands" (ends: [u64; 4]) {
  a = spanning(ends[0], ends[1])
  b = spanning(ends[2], ends[3])
  for x in [exact.of(a.low), exact.of(a.high)] {
    expect exact.whole(1).excess_over(x).is_within(a.complement())
    for y in [exact.of(b.low), exact.of(b.high)] {
      expect x.plus(y).is_within(a.plus(b))
      expect x.times(y).is_within(a.times(b))
      if not b.low.is_zero() { expect x.over(y).is_within(a.over(b)) }
    }
  }
}

expect spanning(1, 5).intersection(spanning(3, 9)) == spanning(3, 5)

test "a power of ten is closely bounded" (digits: u32, power: i8) {
  result = whole(digits).times_power_of_ten(power)
  expect exact.decimal(digits, power).is_within(result) and exact.is_narrow(result, 58)
}
