// What the scripts in this folder check an answer with.
import panjer { Bounds, Float, Portfolio }

// Checks that the bounds agree to nine digits, or that many bits, and fit a true value that begins
// with `digits`, the last of which stands for 10^power.
pub fn check(found: Bounds, digits: Int, power: Int, bits: Int = 30) {
  range = Bounds { low: Float.of(u64(digits)), high: Float.of(u64(digits + 1)) }
  truth = range.times_power_of_ten(power)
  if found.high < truth.low or truth.high < found.low { panic("{found} doesn't hold {truth}") }
  if found.high.excess_over(found.low, :up) > found.low.scaled(-bits) {
    panic("{found} is too wide")
  }
}

pub fn check_threshold(portfolio: Portfolio, chance: F64, expected: Int) {
  found = portfolio.threshold(chance)
  if found != :exactly(expected) {
    panic("the threshold for {chance} is {found}, not {expected}")
  }
}
