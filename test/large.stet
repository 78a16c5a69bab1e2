// Runs large portfolios through the built package. The expected numbers were worked out to 50
// digits with Python's decimal module.
import panjer { Bounds, ClaimSize, Float, Portfolio }

// Checks that the bounds agree to nine digits, and fit a true value that begins with `digits`, the
// last of which stands for 10^power.
fn check(found: Bounds, digits: Int, power: Int) {
  range = Bounds { low: Float.of(u64(digits)), high: Float.of(u64(digits + 1)) }
  truth = range.times_power_of_ten(power)
  if found.high < truth.low or truth.high < found.low { panic("{found} doesn't hold {truth}") }
  if found.high.excess_over(found.low, :up) > found.low.scaled(-30) { panic("{found} is too wide") }
}

fn check_threshold(portfolio: Portfolio, chance: F64, expected: Int) {
  found = portfolio.threshold(chance)
  if found != :exactly(expected) {
    panic("the threshold for {chance} is {found}, not {expected}")
  }
}

fn ten_million_equal_claims() {
  portfolio = Portfolio(1e7, [ClaimSize { amount: 1, weight: 1.0 }])
  totals = portfolio.distribution(10_000_000, 10_100_000)
  check(totals.probability(10_000_000), 126_156_625_049_702_789, -21)
  check(totals.above(10_100_000), 469_134_602_070_921_861, -236)
  check_threshold(portfolio, 0.005, 10_008_146)
  check_threshold(portfolio, 1e-12, 10_022_253)
  check_threshold(portfolio, 1e-300, 10_117_382)
}

fn three_hundred_sizes() {
  sizes = List.filled_by(300, i => ClaimSize { amount: i + 1, weight: F64(300 - i) })
  portfolio = Portfolio(2000.1, sizes)
  totals = portfolio.distribution(0, 250_000)
  check(totals.probability(1000), 661_083_383_745_120_312, -793)
  check(totals.probability(200_000), 706_184_010_757_111_758, -22)
  check(totals.above(250_000), 134_771_780_150_624_472, -34)
  check_threshold(portfolio, 0.005, 215_691)
  check_threshold(portfolio, 1e-12, 241_507)
}

fn main() {
  ten_million_equal_claims()
  three_hundred_sizes()
}
