// Software floats that are never negative, with a 64-bit mantissa and a 64-bit exponent. Every
// operation is told which way to round.
part proofs/float

import ./ratio { Ratio }

pub type Direction = down | up

pub fn Direction.opposite(self) -> Direction {
  if self is :down { :up } else { :down }
}

// Says whether `bound` is at most x for :down, or at least x for :up.
pub spec fn Direction.is_beyond(self, bound: Ratio, x: Ratio) -> Bool {
  if self is :down { bound.is_at_most(x) } else { x.is_at_most(bound) }
}

// The exponent's range leaves room in an Int to add two exponents and compare such sums. A result
// outside it panics, and is never rounded to zero.
pub const max_exponent = 1 << 59

// This is so low that zero sorts first, and that a product with zero has a lower sum of exponents
// than any other product.
pub const zero_exponent = -(1 << 61)

const top_bit: u64 = 1 << 63

// The number mantissa * 2^exponent. Each number has just one form.
pub type Float { pub readonly exponent: Int, pub readonly mantissa: u64 }
  where if mantissa == 0 {
    exponent == zero_exponent
  } else {
    mantissa >= top_bit and -max_exponent <= exponent <= max_exponent
  }

pub Float is Ordered

pub spec fn Float.value(self) -> Ratio { ratio.binary(@mantissa, @exponent) }

// Every float is a whole number of units, of which this many make one. That turns sums of floats
// into sums of integers.
pub spec fn units_in_one() -> Int { ratio.two_to(-zero_exponent) }

pub spec fn Float.units(self) -> Int { @mantissa * ratio.two_to(@exponent - zero_exponent) }

pub spec fn Float.is_bound(self, x: Ratio, direction: Direction) -> Bool {
  direction.is_beyond(@value(), x)
}

// Says whether this bounds x, and is zero only if x is.
pub spec fn Float.is_faithful(self, x: Ratio, direction: Direction) -> Bool {
  @is_bound(x, direction) and @is_zero() == x.is_zero()
}

pub const zero = Float { exponent: zero_exponent, mantissa: 0 }
pub const half = Float { exponent: -64, mantissa: top_bit }
pub const one = Float { exponent: -63, mantissa: top_bit }

// Returns n * 2^exponent, exactly.
pub fn Float.of(n: u64, exponent: Int = 0) -> Float {
  claim result.is_zero() == (n == 0)
  claim every direction: Direction { result.bounds(n, exponent, direction) }
  claim result.value().equals(ratio.binary(n, exponent)) by {
    beyond_is_by_value(result.mantissa, result.exponent, n, exponent)
  }

  if n == 0 { return zero }
  shift = n.leading_zeros()
  Float { exponent: exponent - shift, mantissa: n << shift }
}

// Returns n * 2^exponent, rounded.
pub fn Float.of_wide(n: i128, exponent: Int, direction: Direction) -> Float {
  require n >= 0
  claim result.is_zero() == (n == 0)
  claim result.bounds(n, exponent, direction)
  claim result.is_bound(ratio.binary(n, exponent), direction) by {
    beyond_is_by_value(result.mantissa, result.exponent, n, exponent)
  }

  high = u64(n >> 64)
  if high == 0 { return Float.of(u64(n), exponent) }
  shift = high.bit_width()
  kept = n >> shift
  rounded(u64(kept), exponent + shift, kept << shift != n, direction)
}

pub fn Float.is_zero(self) -> Bool { @mantissa == 0 }

pub fn Float.times(self, other: Float, direction: Direction) -> Float {
  claim result.is_zero() == (@is_zero() or other.is_zero())
  claim result.bounds(@mantissa * other.mantissa, @exponent + other.exponent, direction)
  claim every x: Ratio, y: Ratio {
    if @is_bound(x, direction) and other.is_bound(y, direction) {
      result.is_bound(x.times(y), direction)
    }
  } by {
    product_is_bound(self, other, result, x, y, direction)
  }

  if @is_zero() or other.is_zero() { return zero }
  high = @mantissa.mul_high(other.mantissa)
  low = @mantissa *% other.mantissa
  exponent = @exponent + other.exponent
  if high >= top_bit { return rounded(high, exponent + 64, low != 0, direction) }
  rounded(high * 2 + low / top_bit, exponent + 63, low % top_bit != 0, direction)
}

pub fn Float.over(self, divisor: Float, direction: Direction) -> Float {
  require not divisor.is_zero()
  claim result.is_zero() == @is_zero()

  // The quotient times the divisor is on the right side of the dividend.
  claim is_beyond(
    result.mantissa * divisor.mantissa,
    result.exponent + divisor.exponent,
    @mantissa,
    @exponent,
    direction,
  )

  claim every x: Ratio, y: Ratio {
    if @is_bound(x, direction) and divisor.is_bound(y, direction.opposite()) and not y.is_zero() {
      result.is_bound(x.over(y), direction)
    }
  } by {
    quotient_is_bound(self, divisor, result, x, y, direction)
  }

  if @is_zero() { return zero }
  exponent = @exponent - divisor.exponent
  if @mantissa < divisor.mantissa {
    (quotient, remainder) = @mantissa.div_wide(0, divisor.mantissa)
    return rounded(quotient, exponent - 64, remainder != 0, direction)
  }

  (quotient, remainder) = (@mantissa / 2).div_wide(@mantissa % 2 * top_bit, divisor.mantissa)
  rounded(quotient, exponent - 63, remainder != 0, direction)
}

pub fn Float.plus(self, other: Float, direction: Direction) -> Float {
  spec unit = min(@exponent, other.exponent)

  claim result.is_zero() == (@is_zero() and other.is_zero())
  claim result.bounds(@in_units(unit) + other.in_units(unit), unit, direction)
  claim every x: Ratio, y: Ratio {
    if @is_bound(x, direction) and other.is_bound(y, direction) {
      result.is_bound(x.plus(y), direction)
    }
  } by {
    sum_is_bound(self, other, result, x, y, direction)
  }

  (large, small) = if @exponent >= other.exponent { (self, other) } else { (other, self) }
  if small.is_zero() { return large }
  (part, is_inexact) = shifted(small.mantissa, large.exponent - small.exponent)
  sum = i128(large.mantissa) + part
  if sum <= u64.max_value() {
    return rounded(u64(sum), large.exponent, is_inexact, direction)
  }

  rounded(u64(sum / 2), large.exponent + 1, is_inexact or sum % 2 != 0, direction)
}

// Returns self - other, or zero if that would be negative.
pub fn Float.excess_over(self, other: Float, direction: Direction) -> Float {
  spec unit = min(@exponent, other.exponent)

  claim result.is_zero() == (self <= other)
  claim result.bounds(max(@in_units(unit) - other.in_units(unit), 0), unit, direction)
  claim every x: Ratio, y: Ratio {
    if @is_bound(x, direction) and other.is_bound(y, direction.opposite()) {
      result.is_bound(x.excess_over(y), direction)
    }
  } by {
    excess_is_bound(self, other, result, x, y, direction)
  }

  if self <= other { return zero }
  if other.is_zero() { return self }

  // Leading bits can only cancel if the exponents are within 1, and then this difference is exact.
  gap = @exponent - other.exponent
  if gap == 0 { return Float.of(@mantissa - other.mantissa, @exponent) }
  (part, is_inexact) = shifted(other.mantissa, gap - 1)
  difference = i128(@mantissa) * 2 - part - Int(is_inexact and direction is :down)
  excess = Float.of_wide(difference, @exponent - 1, direction)
  proof bounds_in_finer_units(
    excess,
    difference,
    @exponent - 1,
    @in_units(unit) - other.in_units(unit),
    gap - 1,
    direction,
  )
  excess
}

// Returns self * 2^power, exactly.
pub fn Float.scaled(self, power: Int) -> Float {
  claim result.is_zero() == @is_zero()
  claim every x: Ratio, direction: Direction {
    if @is_bound(x, direction) { result.is_bound(x.scaled(power), direction) }
  } by {
    scaled_is_bound(self, power, result, x, direction)
  }

  if @is_zero() { zero } else { Float { exponent: @exponent + power, mantissa: @mantissa } }
}

// Returns the next whole number above this, or none if that doesn't fit an Int.
pub fn Float.whole_above(self) -> Int? {
  claim if result is some(n) { n > 0 and @value().is_at_most(ratio.whole(n)) }

  if @exponent >= 0 { return none }
  Int(shifted(@mantissa, -@exponent).0).checked_add(1)
}

// Rounds a number that is `mantissa` if it's exact, and otherwise between that and the next one.
fn rounded(mantissa: u64, exponent: Int, is_inexact: Bool, direction: Direction) -> Float {
  require mantissa >= top_bit

  if direction is :down or not is_inexact { return Float { exponent, mantissa } }
  if mantissa == u64.max_value() { return Float { exponent: exponent + 1, mantissa: top_bit } }
  Float { exponent, mantissa: mantissa + 1 }
}

// Shifts right by any count, and says whether a set bit was lost.
fn shifted(n: u64, count: Int) -> (u64, Bool) {
  require count >= 0
  claim result.0 * (1 << count) <= n < (result.0 + 1) * (1 << count)
  claim result.1 == (result.0 * (1 << count) != n)

  if count >= 64 {
    proof shift_of_sum(64, count - 64)
    return (0, n != 0)
  }

  kept = n >> count
  (kept, kept << count != n)
}

// Says whether a * 2^a_exponent is at most b * 2^b_exponent for :down, or at least that for :up.
spec fn is_beyond(a: Int, a_exponent: Int, b: Int, b_exponent: Int, direction: Direction) -> Bool {
  left = if a_exponent > b_exponent { a * (1 << (a_exponent - b_exponent)) } else { a }
  right = if b_exponent > a_exponent { b * (1 << (b_exponent - a_exponent)) } else { b }
  if direction is :down { left <= right } else { left >= right }
}

// Says whether this is a lower bound on n * 2^exponent for :down, or an upper one for :up.
spec fn Float.bounds(self, n: Int, exponent: Int, direction: Direction) -> Bool {
  is_beyond(@mantissa, @exponent, n, exponent, direction)
}

// Returns this number as a multiple of 2^unit, which mustn't be above its own exponent.
spec fn Float.in_units(self, unit: Int) -> Int { @mantissa * (1 << max(@exponent - unit, 0)) }

// Comparing two floats compares the numbers that they stand for.
pub proof fn order_is_by_value(a: Float, b: Float) {
  claim (a <= b) == a.bounds(b.mantissa, b.exponent, :down)
  claim (a <= b) == a.value().is_at_most(b.value()) by {
    beyond_is_by_value(a.mantissa, a.exponent, b.mantissa, b.exponent)
  }
}
