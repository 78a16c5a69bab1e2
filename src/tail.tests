import /model { Contagion, Small }
import ./exact { Fraction }
import ./rates { ClaimSize, Rates }
import ./samples { AmountPower, AveragePower, TotalTo200, ZerosTo323, rare_claim, rates_like }
import ./step_limits

// The rough bounds hold the true tail.

// The refined bounds leave so little to the rough one that a slip in it wouldn't show there.
fn expect_rough_bounds_hold(small: Small, contagion: Contagion) {
  rates = rates_like(small, contagion)
  var recursion = Recursion.new(rates)
  truths = small.chances(24, contagion)
  for total in 0..=24 by rates.step {
    expect truths[total].above().is_within(rough_chance_above(recursion))
    recursion.advance()
  }
}

test "the rough bounds hold every Poisson tail" (small: Small) {
  expect_rough_bounds_hold(small, :zero)
}

test "the rough bounds hold every tail with any contagion" (small: Small, contagion: Contagion) {
  expect_rough_bounds_hold(small, contagion)
}

// With a contagion of 1 and one size, more than n claims have a chance of (m / (1 + m))^(n + 1).
test "the bound on the rest of a geometric tail is above it, and closes in on it" {
  average = each(1, 3, 20)
  rates = Rates.new(F64(average), [ClaimSize { amount: 1, weight: 1.0 }]).with_contagion(1.0)
  var recursion = Recursion.new(rates)
  for total in 1..300 {
    recursion.advance()
    truth = exact.ratio(average, 1 + average).power(total + 1)
    expect truth.is_bounded_by(bound_on_rest(recursion), :up)
    if total >= 10 * average {
      expect truth.times(exact.ratio(5, 4)).is_bounded_by(bound_on_rest(recursion), :down)
    }
  }
}

// The formula of `bound_on_rest`, with no rounding. `highs` bound each probability so far.
fn exact_rest(rates: Rates, highs: [Float]) -> Fraction {
  var mean = exact.whole(0), crossing = exact.whole(0)
  for each in rates.by_size.filter(each => each.size < highs.size) {
    factor = exact.of(each.rate.high).times(exact.whole(each.size))
    mean = mean.plus(factor)
    for high in highs.last_items(each.size) {
      crossing = crossing.plus(factor.times(exact.of(high)))
    }
  }

  next = exact.whole(highs.size)
  if next.is_at_most(mean) { exact.whole(1) } else { crossing.over(next.excess_over(mean)) }
}

fn expect_rest_is_rounded_up(rates: Rates) {
  var recursion = Recursion.new(rates), highs = List<Float>()
  for _ in 0..16 {
    highs.push(recursion.row.probability.high)
    expect exact_rest(rates, highs).is_bounded_by(bound_on_rest(recursion), :up)
    recursion.advance()
  }
}

// The formula is well above the true tail, so only this comparison shows how it's rounded.
test "the bound on the rest is never below its formula" (small: Small) {
  expect_rest_is_rounded_up(rates_like(small))
}

test "the bound on the rest is rounded up where only the division rounds, or the rates are wide" {
  expect_rest_is_rounded_up(Rates.new(1.0, [ClaimSize { amount: 1, weight: 1.0 }]))
  subnormal = [ClaimSize { amount: 1, weight: 5e-324 }, ClaimSize { amount: 3, weight: 5e-324 }]
  expect_rest_is_rounded_up(Rates.new(1.0, subnormal))
}

// A tail that's added up is close, and doesn't take long.

// A row whose amount and weight may be of any order of magnitude.
data WildRow { digit: u8, power: AmountPower, zeros: ZerosTo323 }

fn WildRow.size(self) -> ClaimSize { rare_claim(@digit + Int(10).pow(@power), @zeros) }

// Returns the chance of exceeding the total, and how many steps the recursion took to find it.
pub fn timed_tail(rates: Rates, total: Int) -> (Bounds, Int) {
  var recursion = Recursion.new(rates)
  for _ in 0..total { recursion.advance() }
  found = chance_above(edit recursion, :threshold)
  (found, recursion.total)
}

test "a tail is close, and takes time in proportion to its total" (
  rows: [WildRow; 4],
  claims: u8,
  power: AveragePower,
  contagion: Contagion,
  total: TotalTo200,
) {
  (average, its_contagion) = each(
    (F64(claims) / each(1.0, 100.0, 1e200), 0.0),
    (F64.from_decimal(1, power), contagion.double()),
  )

  rates = Rates.new(average, rows.map(row => row.size())).with_contagion(its_contagion)
  (found, steps) = timed_tail(rates, total)
  expect steps <= step_limits.of(rates).for_tail(total)
  expect found.low.is_zero() == (average == 0.0)
  if average <= 1e6 and rows.all(row => row.zeros < 308) { expect exact.is_narrow(found, 24) }
}

test "the slowest Poisson tail, just past the median, is within the limit on steps" {
  rates = Rates.new(1.61, [ClaimSize { amount: 1, weight: 1.0 }])
  expect timed_tail(rates, 1).1 <= step_limits.of(rates).for_tail(1)
}

test "a long tail is close, and soon over, wherever it's cut" {
  sizes = [ClaimSize { amount: 1, weight: 0.7 }, ClaimSize { amount: 3, weight: 0.3 }]
  contagion = each(0.3, 1.1, 99.9)
  rates = Rates.new(100.1 / contagion, sizes).with_contagion(contagion)
  total = each(3, 30, 100, 300, 1000, 2000, 3000, 4000, 6000, 20_000)
  (found, steps) = timed_tail(rates, total)
  expect exact.is_narrow(found, 24) and steps <= 3 * total + 4
}

test "a long geometric tail lies between its bounds" {
  rates = Rates.new(50.0, [ClaimSize { amount: 1, weight: 1.0 }]).with_contagion(1.0)
  total = each(1, 24, 25, 500, 1200, 2000)
  expect exact.ratio(50, 51).power(total + 1).is_within(timed_tail(rates, total).0)
}

test "a tail ends even if subnormal weights keep its upper bounds from falling" {
  sizes = [ClaimSize { amount: 1, weight: 5e-324 }]
  total = each(10, 300, 5000)
  rates = Rates.new(100.0, sizes).with_contagion(1.0)
  (found, steps) = timed_tail(rates, total)
  expect exact.ratio(100, 101).power(total + 1).is_within(found) and not found.low.is_zero()
  expect steps <= step_limits.of(rates).for_tail(total)
}
