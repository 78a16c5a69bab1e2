// Runs large portfolios through the built package. The expected numbers were worked out to 50
// digits with Python's decimal module.
import panjer { ClaimSize, Distribution, Portfolio }
import ./checks { check, check_threshold }

// This many bits are over seven digits.
const long_tail_bits = 24

fn ten_million_equal_claims() {
  portfolio = Portfolio(1e7, [ClaimSize { amount: 1, weight: 1.0 }])
  totals = portfolio.distribution(10_000_000, 10_100_000)
  check(totals.probability(10_000_000), 126_156_625_049_702_789, -21)
  check(totals.above(10_100_000), 469_134_602_070_921_861, -236)
  check(totals.between(10_000_000, 10_001_000), 124_205_232_931_649_125, -18)
  check(totals.between(10_090_000, 10_100_000), 608_302_338_632_218_974, -195)
  check_threshold(portfolio, 0.005, 10_008_146)
  check_threshold(portfolio, 1e-12, 10_022_253)
  check_threshold(portfolio, 1e-300, 10_117_382)
}

fn three_hundred_sizes() {
  sizes = List.filled_by(300, i => ClaimSize { amount: i + 1, weight: F64(300 - i) })
  portfolio = Portfolio(2000.1, sizes)
  totals = portfolio.distribution(0, 250_000)
  check(totals.probability(1000), 661_083_383_745_120_312, -793)
  check(totals.probability(200_000), 706_184_010_757_111_758, -22)
  check(totals.above(250_000), 134_771_780_150_624_472, -34)
  check_threshold(portfolio, 0.005, 215_691)
  check_threshold(portfolio, 1e-12, 241_507)
}

fn good_and_bad_years() {
  sizes = [ClaimSize { amount: 100, weight: 0.7 }, ClaimSize { amount: 500, weight: 0.3 }]
  plain = Portfolio(100_000.0, sizes)
  varied = plain.with_contagion(0.0025)
  totals = varied.distribution(0, 23_000_000)
  check(totals.probability(0), 135_055_230_225_810_457, -977)
  check(totals.above(22_233_700), 409_942_132_681_517_086, -18)
  check(totals.above(23_000_000), 181_584_053_307_691_056, -18)
  check_threshold(varied, 0.005, 24_946_600)

  steady = plain.with_contagion(1e-300)
  steady_totals = steady.distribution(0, 23_000_000)
  check(steady_totals.probability(0), 356_294_956_530_937_312, -43_447)
  check(steady_totals.above(23_000_000), 361_733_103_738_687_001, -45)
  check_threshold(steady, 0.005, 22_233_700)

  expected = plain.distribution(0, 23_000_000)
  found = plain.with_contagion(0.0).distribution(0, 23_000_000)
  for total in 0..=23_000_000 by 100 {
    if found.probability(total) != expected.probability(total)
        or found.at_most(total) != expected.at_most(total)
        or found.above(total) != expected.above(total) {
      panic("a contagion of 0 changed the bounds for {total}")
    }
  }
}

fn a_million_contagious_claims() {
  sizes = [ClaimSize { amount: 1, weight: 1.0 }]
  slight = Portfolio(1e6, sizes).with_contagion(0.0001)
  check(slight.distribution(0, 0).probability(0), 611_310_947_876_208_186, -20_061)
  totals = slight.distribution(1_500_000, 1_500_000)
  check(totals.probability(1_500_000), 282_351_251_507_613_315, -429)
  check(totals.above(1_500_000), 852_184_874_672_291_246, -427)

  // The first of these tails has to be added up, and the second is far too long for that.
  last = 10_000_000
  strong = Portfolio(999_999.9, sizes).with_contagion(1.1).distribution(9_000_000, last)
  check(strong.probability(last), 789_677_942_707_773_990, -28, long_tail_bits)
  check(strong.above(last), 860_819_257_874_496_281, -22, long_tail_bits)
  bands_in_a_million_steps(strong)
  largest = Portfolio(1e6, sizes).with_contagion(100.0).distribution(last, last)
  check(largest.probability(last), 889_286_749_082_002_491, -27)
  check(largest.above(last), 181_353_156_463_618_811, -19)
}

fn bands_in_a_million_steps(totals: Distribution) {
  check(totals.between(9_000_000, 10_000_000), 129_439_426_708_618_886, -21, long_tail_bits)
  check(totals.between(9_999_990, 10_000_000), 868_649_724_863_589_802, -27, long_tail_bits)

  // This would take hours if each band ran the recursion, or went through the whole range.
  for total in 9_000_000..=10_000_000 {
    if totals.between(total, total) != totals.probability(total) {
      panic("the band of just {total} doesn't have that total's bounds")
    }
  }
}

fn main() {
  ten_million_equal_claims()
  three_hundred_sizes()
  good_and_bad_years()
  a_million_contagious_claims()
}
