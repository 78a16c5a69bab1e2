import ./exact { Fraction }

// Says whether `low` and `high` are the nearest floats on either side of `value`.
fn are_nearest(low: Float, high: Float, value: Fraction) -> Bool {
  if exact.of(low).equals(value) or exact.of(high).equals(value) { return low == high }
  next = exact.of(low).plus(exact.whole(1).scaled(low.exponent))
  exact.of(low).is_at_most(value) and value.is_at_most(next) and exact.of(high).equals(next)
}

fn expect_correct_rounding(a: Float, b: Float) {
  (x, y) = (exact.of(a), exact.of(b))
  expect (a <= b) == x.is_at_most(y)
  expect are_nearest(a.plus(b, :down), a.plus(b, :up), x.plus(y))
  expect are_nearest(a.times(b, :down), a.times(b, :up), x.times(y))
  expect are_nearest(a.excess_over(b, :down), a.excess_over(b, :up), x.excess_over(y))
  if not b.is_zero() {
    expect are_nearest(a.over(b, :down), a.over(b, :up), x.over(y))
  }
}

test "arithmetic rounds to the nearest float in each direction" (a: u64, b: u64, gap: i8) {
  expect_correct_rounding(Float.of(a), Float.of(b, gap))
}

test "arithmetic rounds correctly where it carries, cancels or shifts out every bit" {
  edges = [0, top_bit, top_bit + 1, 0xb504_f333_f9de_6484, u64.max_value() - 1, u64.max_value()]
  for a in edges {
    for b in edges {
      for gap in [0, 1, 2, 62, 63, 64, 65, 66, 200] {
        expect_correct_rounding(Float.of(a), Float.of(b, -gap))
        expect_correct_rounding(Float.of(a), Float.of(b, gap))
      }
    }
  }
}

test "a wide integer rounds to the nearest float" (high: u64, low: u64, exponent: i8) {
  n = (i128(high / 2) << 64) + low
  value = exact.of(Float.of(high / 2, 64)).plus(exact.of(Float.of(low))).scaled(exponent)
  expect are_nearest(Float.of_wide(n, exponent, :down), Float.of_wide(n, exponent, :up), value)
}

test "numbers far below a double's range keep their value" {
  tiny = Float.of(3, -1_000_000_000_000)
  expect tiny.times(tiny, :down) == Float.of(9, -2_000_000_000_000)
  expect one.plus(tiny, :down) == one and one.plus(tiny, :up) > one
  expect one.excess_over(tiny, :down) < one and one.excess_over(tiny, :up) == one
}

test "the next whole number is above a float, by at most 1" (n: u64, exponent: i8) {
  x = Float.of(n, exponent)
  match x.whole_above() {
    some(whole) => expect Float.of(u64(whole - 1)) <= x < Float.of(u64(whole))
    none => expect x >= Float.of(u64(Int.max_value()))
  }
}
