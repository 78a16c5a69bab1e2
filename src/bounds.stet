// A number that's known to lie between two floats. Each operation rounds outward, so if its
// operands hold their true values, its result holds the true result.
part conversions

import ./float { Direction, Float }

pub data Bounds { low: Float, high: Float } where low <= high

pub const zero = exactly(float.zero)
pub const one = exactly(float.one)
pub const any_chance = Bounds { low: float.zero, high: float.one }

pub fn exactly(x: Float) -> Bounds { Bounds { low: x, high: x } }

pub fn whole(n: Int) -> Bounds {
  require n >= 0

  exactly(Float.of(u64(n)))
}

pub fn Bounds.end(self, direction: Direction) -> Float {
  if direction is :down { @low } else { @high }
}

pub fn Bounds.plus(self, other: Bounds) -> Bounds {
  Bounds { low: @low.plus(other.low, :down), high: @high.plus(other.high, :up) }
}

pub fn Bounds.times(self, other: Bounds) -> Bounds {
  Bounds { low: @low.times(other.low, :down), high: @high.times(other.high, :up) }
}

pub fn Bounds.over(self, divisor: Bounds) -> Bounds {
  require not divisor.low.is_zero()

  Bounds { low: @low.over(divisor.high, :down), high: @high.over(divisor.low, :up) }
}

// For a probability, returns the probability of the opposite event.
pub fn Bounds.complement(self) -> Bounds {
  Bounds { low: float.one.excess_over(@high, :down), high: float.one.excess_over(@low, :up) }
}

// Combines two pairs of bounds on the same number. It panics if they contradict each other.
pub fn Bounds.intersection(self, other: Bounds) -> Bounds {
  Bounds { low: max(@low, other.low), high: min(@high, other.high) }
}

// Returns self * 10^power.
pub fn Bounds.times_power_of_ten(self, power: Int) -> Bounds {
  count = power.abs()
  var factor = one
  for bit in reverse 0..count.bit_width() {
    factor = factor.times(factor)
    if (count >> bit) % 2 == 1 { factor = factor.times(whole(10)) }
  }

  if power < 0 { @over(factor) } else { @times(factor) }
}
