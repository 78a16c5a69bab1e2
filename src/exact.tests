// Exact fractions, which the tests compare the rounded numbers with.
import big { Nat }
import ./bounds { Bounds }
import ./float { Direction, Float }

pub data Fraction { top: Nat, bottom: Nat }

pub fn whole(n: Int) -> Fraction { ratio(n, 1) }

pub fn ratio(top: Int, bottom: Int) -> Fraction {
  Fraction { top: Nat.from_u64(u64(top)), bottom: Nat.from_u64(u64(bottom)) }
}

pub fn of(x: Float) -> Fraction {
  if x.mantissa == 0 { return whole(0) }
  Fraction { top: Nat.from_u64(x.mantissa), bottom: Nat.from_u64(1) }.scaled(x.exponent)
}

pub fn Fraction.scaled(self, power: Int) -> Fraction {
  Fraction { top: @top.shl(max(power, 0)), bottom: @bottom.shl(max(-power, 0)) }
}

pub fn Fraction.plus(self, other: Fraction) -> Fraction {
  top = @top.mul(other.bottom).add(other.top.mul(@bottom))
  Fraction { top, bottom: @bottom.mul(other.bottom) }
}

// Returns self - other, or zero if that would be negative.
pub fn Fraction.excess_over(self, other: Fraction) -> Fraction {
  top = @top.mul(other.bottom).checked_sub(other.top.mul(@bottom)) else Nat.zero()
  Fraction { top, bottom: @bottom.mul(other.bottom) }
}

pub fn Fraction.times(self, other: Fraction) -> Fraction {
  Fraction { top: @top.mul(other.top), bottom: @bottom.mul(other.bottom) }
}

pub fn Fraction.over(self, other: Fraction) -> Fraction {
  Fraction { top: @top.mul(other.bottom), bottom: @bottom.mul(other.top) }
}

pub fn Fraction.is_at_most(self, other: Fraction) -> Bool {
  @top.mul(other.bottom).compare(other.top.mul(@bottom)) <= 0
}

pub fn Fraction.equals(self, other: Fraction) -> Bool {
  @is_at_most(other) and other.is_at_most(self)
}

pub fn Fraction.is_within(self, bounds: Bounds) -> Bool {
  of(bounds.low).is_at_most(self) and @is_at_most(of(bounds.high))
}

pub fn Fraction.is_bounded_by(self, bound: Float, direction: Direction) -> Bool {
  if direction is :down { of(bound).is_at_most(self) } else { @is_at_most(of(bound)) }
}

// Returns digits * 10^power.
pub fn decimal(digits: Int, power: Int) -> Fraction {
  ten = Nat.from_u64(10)
  whole(digits).times(Fraction { top: ten.pow(max(power, 0)), bottom: ten.pow(max(-power, 0)) })
}

// Says whether the bounds agree to that many bits.
pub fn is_narrow(bounds: Bounds, bits: Int) -> Bool {
  bounds.high.excess_over(bounds.low, :up) <= bounds.low.scaled(-bits)
}

// Returns two fractions on either side of e^-x, which agree to over 100 bits. It sums the plain
// series for e^x, so x has to be small.
pub fn exp_of_negative(x: Fraction) -> (Fraction, Fraction) {
  require x.is_at_most(whole(16))

  var low = whole(1), high = whole(2)
  for n in reverse 1..100 {
    low = whole(1).plus(low.times(x).over(whole(n)))
    high = whole(1).plus(high.times(x).over(whole(n)))
  }

  (whole(1).over(high), whole(1).over(low))
}

pub fn Fraction.power(self, n: Int) -> Fraction {
  Fraction { top: @top.pow(n), bottom: @bottom.pow(n) }
}

// Returns two fractions on either side of the nth root of x, which are 2^-256 apart. It finds them
// a bit at a time, so x has to be at most 1.
pub fn root(x: Fraction, n: Int) -> (Fraction, Fraction) {
  require x.is_at_most(whole(1))

  if n == 1 or x.equals(whole(1)) { return (x, x) }
  one = Nat.from_u64(1)
  bottom = one.shl(256)
  var top = Nat.zero()
  for bit in reverse 0..256 {
    more = top.add(one.shl(bit))
    if more.pow(n).mul(x.bottom).compare(x.top.shl(256 * n)) <= 0 { top = more }
  }

  (Fraction { top, bottom }, Fraction { top: top.add(one), bottom })
}
