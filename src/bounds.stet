// A number that's known to lie between two floats. Each operation rounds outward, so if its
// operands hold their true values, its result holds the true result.
part conversions

import ./float { Direction, Float }
import ./ratio { Ratio }

pub data Bounds { low: Float, high: Float } where low <= high

pub spec fn Bounds.holds(self, x: Ratio) -> Bool {
  @low.is_bound(x, :down) and @high.is_bound(x, :up)
}

// Says whether these hold x, and are both positive if it is and both zero if it isn't.
pub spec fn Bounds.are_faithful(self, x: Ratio) -> Bool {
  @low.is_faithful(x, :down) and @high.is_faithful(x, :up)
}

pub spec fn Bounds.is_positive(self) -> Bool { not @low.is_zero() }

pub spec fn Bounds.is_zero(self) -> Bool { @high.is_zero() }

pub const zero = exactly(float.zero)
pub const one = exactly(float.one)
pub const any_chance = Bounds { low: float.zero, high: float.one }

pub fn exactly(x: Float) -> Bounds { Bounds { low: x, high: x } }

pub fn whole(n: Int) -> Bounds {
  require n >= 0
  claim result.holds(ratio.whole(n))
  claim result.is_positive() == (n > 0), result.is_zero() == (n == 0)

  exactly(Float.of(u64(n)))
}

pub fn Bounds.end(self, direction: Direction) -> Float {
  if direction is :down { @low } else { @high }
}

pub fn Bounds.plus(self, other: Bounds) -> Bounds {
  claim every x: Ratio, y: Ratio {
    if @holds(x) and other.holds(y) { result.holds(x.plus(y)) }
  }

  claim result.is_positive() == (@is_positive() or other.is_positive())
  claim result.is_zero() == (@is_zero() and other.is_zero())

  Bounds { low: @low.plus(other.low, :down), high: @high.plus(other.high, :up) }
}

pub fn Bounds.times(self, other: Bounds) -> Bounds {
  claim every x: Ratio, y: Ratio {
    if @holds(x) and other.holds(y) { result.holds(x.times(y)) }
  }

  claim result.is_positive() == (@is_positive() and other.is_positive())
  claim result.is_zero() == (@is_zero() or other.is_zero())

  Bounds { low: @low.times(other.low, :down), high: @high.times(other.high, :up) }
}

pub fn Bounds.over(self, divisor: Bounds) -> Bounds {
  require not divisor.low.is_zero()
  claim every x: Ratio, y: Ratio {
    if @holds(x) and divisor.holds(y) { result.holds(x.over(y)) }
  } by {
    float.bound_on_zero(divisor.low, y)
  }

  claim result.is_positive() == @is_positive(), result.is_zero() == @is_zero()

  Bounds { low: @low.over(divisor.high, :down), high: @high.over(divisor.low, :up) }
}

// For a probability, returns the probability of the opposite event.
pub fn Bounds.complement(self) -> Bounds {
  claim every x: Ratio {
    if @holds(x) { result.holds(x.complement()) }
  }

  claim result.is_positive() == (@high < float.one)

  Bounds { low: float.one.excess_over(@high, :down), high: float.one.excess_over(@low, :up) }
}

// Combines two pairs of bounds on the same number. It panics if they contradict each other.
pub fn Bounds.intersection(self, other: Bounds) -> Bounds {
  claim every x: Ratio {
    if @holds(x) and other.holds(x) { result.holds(x) }
  }

  claim result.is_positive() == (@is_positive() or other.is_positive())
  claim result.is_zero() == (@is_zero() or other.is_zero())

  Bounds { low: max(@low, other.low), high: min(@high, other.high) }
}

// Returns self * 10^power.
pub fn Bounds.times_power_of_ten(self, power: Int) -> Bounds {
  claim every x: Ratio {
    if @holds(x) { result.holds(x.times_power_of_ten(power)) }
  }

  claim result.is_positive() == @is_positive(), result.is_zero() == @is_zero()

  count = power.abs()
  var factor = one
  for bit in reverse 0..count.bit_width() {
    invariant factor.holds(ratio.ten_to(count >> bit)) and factor.is_positive()

    prove count >> bit == 2 * (count >> (bit + 1)) + (count >> bit) % 2
    proof ratio.ten_to_sum(2 * (count >> (bit + 1)), 1)
    factor = factor.times(factor)
    if (count >> bit) % 2 == 1 { factor = factor.times(whole(10)) }
  }

  if power < 0 { @over(factor) } else { @times(factor) }
}

pub proof fn faithful_if_decided(bounds: Bounds, x: Ratio) {
  claim bounds.are_faithful(x) == (bounds.holds(x) and (bounds.is_positive() or bounds.is_zero()))
}

pub proof fn is_a_chance(x: Ratio) { claim any_chance.holds(x) == (x.top <= x.bottom) }
