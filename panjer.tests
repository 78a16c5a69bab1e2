import random
import sim
import tasks
import ./model { Contagion, Small }
import ./src/exact
import ./src/samples { HugeAveragePower, Percent, TotalTo24, ZerosTo24 }

fn portfolio(average: F64, sizes: [(Int, F64)]) -> Portfolio {
  Portfolio(average, sizes.map(((amount, weight)) => ClaimSize { amount, weight }))
}

// A Poisson portfolio is given no contagion at all, as most programs would build it.
fn portfolio_like(small: Small, contagion: Contagion = :zero) -> Portfolio {
  plain = Portfolio(small.average_claims(), small.sizes())
  if contagion is :zero { plain } else { plain.with_contagion(contagion.double()) }
}

// Checks that the bounds agree to seven digits, and fit a true value that rounds to `digits`, the
// last of which stands for 10^power.
fn expect_rounds_to(found: Bounds, digits: Int, power: Int) {
  low = bounds.whole(10 * digits - 5).times_power_of_ten(power - 1).low
  high = bounds.whole(10 * digits + 5).times_power_of_ten(power - 1).high
  expect low <= found.high and found.low <= high and exact.is_narrow(found, 24)
}

fn expect_panic(ask: concurrent fn()) {
  sim.allow_panics(1)
  expect tasks.isolated(ask) fails tasks.StopReport { reason: :panic, .. }
}

// The true chances lie between close bounds.

// A tail of 1 in 1,000 or more may be one minus the rest, which loses up to ten bits.
fn bits_in_tails(totals: Distribution) -> Int {
  if exact.ratio(1, 1000).is_bounded_by(totals.above(totals.last).high, :up) { 34 } else { 44 }
}

fn expect_close_bounds(small: Small, contagion: Contagion, a: Int, b: Int) {
  (first, last) = (min(a, b), max(a, b))
  totals = portfolio_like(small, contagion).distribution(first, last)
  truths = small.chances(last, contagion)
  for total in first..=last {
    expect truths[total].probability.is_within(totals.probability(total))
    expect truths[total].at_most.is_within(totals.at_most(total))
    expect truths[total].above().is_within(totals.above(total))

    // A narrow pair of bounds is either positive or exactly zero.
    expect exact.is_narrow(totals.probability(total), 44)
    expect exact.is_narrow(totals.at_most(total), 44)
    expect exact.is_narrow(totals.above(total), bits_in_tails(totals))
  }
}

test "the true Poisson chances lie between close bounds" (
  small: Small,
  a: TotalTo24,
  b: TotalTo24,
) {
  expect_close_bounds(small, :zero, a, b)
}

test "the true chances lie between close bounds with any contagion" (
  small: Small,
  contagion: Contagion,
  a: TotalTo24,
  b: TotalTo24,
) {
  expect_close_bounds(small, contagion, a, b)
}

// These digits are from Python's decimal module.
test "a tail that's too small for a double is still closely bounded" {
  totals = portfolio(2.0, [(1, 1.0)]).distribution(0, 500)
  expect totals.above(500).to_decimal(12) == "[1.45521211554e-987, 1.45521211555e-987]"
}

test "a contagion of 1 makes the count geometric" {
  book = portfolio(2.0, [(100, 1.0)]).with_contagion(1.0)
  totals = book.distribution(0, 200)
  expect exact.ratio(1, 3).is_within(totals.probability(0))
  expect exact.ratio(2, 9).is_within(totals.probability(100))
  expect exact.ratio(4, 27).is_within(totals.probability(200))
  expect exact.ratio(8, 27).is_within(totals.above(200))
  expect totals.probability(150) == bounds.zero and book.threshold(0.005) == :exactly(1300)
}

test "a distribution that can't have both speed and seven digits keeps the closer bounds" {
  totals = portfolio(2.0, [(1, 5e-324)]).distribution(0, 3)
  expect exact.decimal(1_428_765_395, -10).is_within(totals.above(3))
  expect "{totals.above(3)}" == "[1.353671059e-1, 1.508169945e-1]"
  expect "{totals.at_most(3).complement()}" == "[1.265035958e-1, 1.588250062e-1]"
}

// A huge average's bounds are wide, but only so wide.

// Returns the natural logarithm of how many times apart the bounds are.
fn log_of_width(found: Bounds) -> F64 {
  width = found.high.over(found.low, :up)
  F64(width.mantissa).ln() + F64(width.exponent) * F64(2).ln()
}

// This is the limit that README.md gives, in the same terms.
fn log_of_widest(average: F64, rows: Int) -> F64 { average * (3e-16 + 1e-19 * F64(rows)) }

// The widest bounds come with claims for nothing, and a contagion of about 1 / average.
test "a huge average's bounds are within README.md's limit" (
  seed: u64,
  power: HugeAveragePower,
  last: TotalTo24,
) {
  var rng = random.new(seed)
  average = F64.from_decimal(1, power) * (1.0 + 9.0 * rng.float())
  rows = each(2, 5, 300)
  var sizes: List<(Int, F64)> = [(0, F64(rows) * rng.float())]
  for amount in 1..rows { sizes.push((amount, 0.1 + rng.float())) }
  book = portfolio(average, sizes).with_contagion(each(0.0, 4.0 / average, 100.0) * rng.float())
  totals = book.distribution(last, last)
  for found in [totals.probability(last), totals.at_most(last), totals.above(last)] {
    expect log_of_width(found) <= log_of_widest(average, rows)
  }
}

test "near the largest average, bounds can be a billion times apart, or more with many rows" {
  many_rows = [(0, 70_000.0)] + List.filled_by(100_000, i => (i + 1, 0.7))
  paid: List<(Int, F64)> = [(1, 0.7), (0, 0.3)]
  widest: List<(Int, F64)> = [(1, 3.522895920888908e305), (0, 1.756573870536835e305)]
  (average, sizes, contagion, times) = each(
    (9.876543210987654e16, paid, 0.0, 130.0),
    (9.876543210987654e16, paid, 1e-17, 24_000.0),
    (9.91513874939846e16, widest, 1.446997878200927e-17, 1e9),
    (1e17, many_rows, 1e-17, 1e56),
  )

  found = portfolio(average, sizes).with_contagion(contagion).distribution(0, 0).probability(0)
  expect times.ln() <= log_of_width(found) <= log_of_widest(average, sizes.size)
}

// A band's true chance lies between close bounds.

test "a band's true chance lies between close bounds" (
  small: Small,
  contagion: Contagion,
  ends: [TotalTo24; 4],
) {
  [first, lowest, highest, last] = ends.sorted() else panic("there are four")
  totals = portfolio_like(small, contagion).distribution(first, last)
  found = totals.between(lowest, highest)
  expect small.chance_between(lowest, highest, contagion).is_within(found)
  expect exact.is_narrow(found, 44)
}

test "a band includes both of its ends, which needn't be totals that can happen" {
  totals = portfolio(2.0, [(100, 1.0)]).distribution(0, 500)
  expect_rounds_to(totals.between(100, 300), 7_217_881_773, -10)
  expect_rounds_to(totals.between(50, 350), 7_217_881_773, -10)
  expect_rounds_to(totals.between(101, 300), 4_511_176_108, -10)
  expect_rounds_to(totals.between(100, 299), 5_413_411_329, -10)
  expect_rounds_to(totals.between(200, 200), 2_706_705_665, -10)
  expect_rounds_to(totals.between(0, 200), 6_766_764_162, -10)
  expect totals.between(101, 199) == bounds.zero and totals.between(150, 150) == bounds.zero
}

test "a band works with a contagion, and may be the whole range" {
  totals = portfolio(2.0, [(100, 1.0)]).with_contagion(1.0).distribution(0, 500)
  (some_totals, all_totals) = (totals.between(100, 200), totals.between(0, 500))
  expect exact.ratio(10, 27).is_within(some_totals) and exact.is_narrow(some_totals, 44)
  expect exact.ratio(665, 729).is_within(all_totals) and exact.is_narrow(all_totals, 44)
}

test "a band may begin where a range that isn't from 0 does" {
  book = portfolio(3.0, [(0, 1.0), (2, 1.0), (5, 1.0)]).with_contagion(2.0)
  totals = book.distribution(3, 20)
  expect_rounds_to(totals.between(3, 10), 2_368_085_431, -10)
  expect_rounds_to(totals.between(5, 20), 3_349_746_981, -10)
}

test "a band may reach the largest total" {
  largest = Int.max_value()
  never_pays = portfolio(0.0, [(3, 1.0)]).distribution(0, largest)
  expect never_pays.between(0, largest) == bounds.one
  expect never_pays.between(1, largest) == bounds.zero

  totals = portfolio(2.0, [(largest - 1, 1.0)]).distribution(1, largest)
  expect_rounds_to(totals.between(1, largest), 2_706_705_665, -10)
  expect totals.between(largest, largest) == bounds.zero
}

test "a band agrees with the other chances" (small: Small, contagion: Contagion, total: TotalTo24) {
  totals = portfolio_like(small, contagion).distribution(0, 24)
  expect totals.between(total, total) == totals.probability(total)
  expect totals.between(0, total) == totals.at_most(total)
}

test "a large portfolio's bands are closely bounded" {
  book = portfolio(100_000.0, [(100, 0.7), (500, 0.3)])
  plain = book.distribution(21_900_000, 24_000_000)
  expect_rounds_to(plain.between(21_900_000, 22_100_000), 7_307_832, -7)
  varied = book.with_contagion(0.0025).distribution(21_900_000, 24_000_000)
  expect_rounds_to(varied.between(21_900_000, 22_100_000), 7_221_308, -8)
  expect_rounds_to(varied.between(22_000_000, 24_000_000), 4_555_548, -7)
}

// These digits are from Python's decimal module.
test "a band is closely bounded in either tail, and between two peaks" {
  tails = portfolio(1000.0, [(1, 1.0)]).distribution(0, 3000)
  expect_rounds_to(tails.between(10, 20), 2_128_915_280, -402)
  expect_rounds_to(tails.between(2900, 3000), 1_813_612_650, -527)

  // Both `at_most` and `above` are the same at each end of this band, to over 150 digits.
  peaks = portfolio(2.0, [(1, 1.0), (1000, 1.0)]).distribution(0, 2000)
  expect_rounds_to(peaks.between(100, 999), 1_464_631_363, -168)
}

// A chance is zero just if it can't happen, and is never above 1.

test "in a large portfolio, just the totals that can't happen have no chance" {
  plain = portfolio(1e12, [(30, 1.0), (50, 5e-324)])
  book = each(plain, plain.with_contagion(each(5e-324, 1e-9, 1.0, 100.0)))
  totals = book.distribution(0, 200)
  for total in 0..=200 {
    can_happen = total % 10 == 0 and not [10, 20, 40, 70].has(total)
    chance = totals.probability(total)
    expect if can_happen { not chance.low.is_zero() } else { chance == bounds.zero }
  }
}

test "a band has no chance just if no total in it can happen" {
  book = portfolio(1e12, [(9, 1.0), (15, 5e-324)]).with_contagion(each(0.0, 1.0))
  first = each(0, 1, 8, 9)
  totals = book.distribution(first, 31)
  for lowest in first..=31 {
    for highest in lowest..=31 {
      can_happen = [0, 9, 15, 18, 24, 27, 30].any(total => lowest <= total <= highest)
      chance = totals.between(lowest, highest)
      expect if can_happen { not chance.low.is_zero() } else { chance == bounds.zero }
    }
  }
}

test "a portfolio that never pays has a total of 0, and can be asked about any total at once" {
  plain = each(portfolio(0.0, [(each(3, 1_000_000), 1.0)]), portfolio(5.0, [(0, 1.0)]))
  book = each(plain, plain.with_contagion(each(1e-300, 5.0, 100.0)))
  last = each(3, 1_000_000_000, 1_000_000_000_000, Int.max_value())
  totals = book.distribution(0, last)
  expect totals.probability(0) == bounds.one and totals.above(0) == bounds.zero
  for total in [1, 3, 1_000_000_000, 1_000_000_000_000, Int.max_value()] {
    if total > last { break }
    expect totals.probability(total) == bounds.zero
    expect totals.at_most(total) == bounds.one and totals.above(total) == bounds.zero
  }

  expect book.threshold(0.005) == :exactly(0)
}

test "a total's upper bound is never above 1, even if subnormal weights make its bounds wide" {
  (contagion, digits) = each((0.0, 7_978_047_723), (0.01, 2_521_000_571))
  book = portfolio(1000.0, [(1, 5e-324), (2, 5e-324)]).with_contagion(contagion)
  totals = book.distribution(0, 3000)
  found = totals.probability(1500)
  expect exact.decimal(digits, -12).is_within(found) and found == totals.between(1500, 1500)
  for total in 0..=3000 {
    expect not totals.probability(total).low.is_zero()
    expect totals.probability(total).high <= float.one
  }
}

test "a band's upper bound is never above 1" {
  book = portfolio(20.0, [(1, each(0.1, 5e-324)), (2, 5e-324)])
  expect book.distribution(0, 200).between(0, 200).high == float.one
}

// A threshold is one number unless there's a tie, and then a range that holds it.

test "the true Poisson threshold is one number, even for a tiny chance" (
  small: Small,
  percent: Percent,
  zeros: ZerosTo24,
) {
  found = portfolio_like(small).threshold(F64.from_decimal(percent, -2 - zeros))
  chance = exact.decimal(percent, -2 - zeros)
  :exactly(total) = found else panic("{found} is a range, though there's no tie")
  truths = small.chances(total)
  expect truths[total].above().high.is_at_most(chance)
  if total > 0 { expect not truths[total - 1].above().low.is_at_most(chance) }
}

// The model is too slow for a long tail, so each chance is a little above that of an early total.
test "the true threshold is one number with any contagion" (
  small: Small,
  contagion: Contagion,
  at: TotalTo24,
) {
  book = portfolio_like(small, contagion)
  (_, high) = book.distribution(at, at).above(at).to_doubles() else panic("it's in range")
  if high == 0.0 { return }
  double = min(high * 1.000001, 1.0)
  (digits, power) = double.decimal_digits() else panic("it's finite")
  chance = exact.decimal(digits, power)
  truth =
    small.chances(at, contagion).find_where(chances => chances.above().high.is_at_most(chance))
  expect book.threshold(double) == :exactly(truth else panic("the early total does"))
}

test "a threshold takes any chance above 0 and up to 1, and no other" {
  book = portfolio(2.0, [(1, 1.0)])
  expect book.threshold(1.0) == :exactly(0)
  expect book.threshold(5e-324) == :exactly(203)
  expect portfolio(0.0, [(1, 1.0)]).threshold(5e-324) == :exactly(0)
  expect book.threshold(each(0.0, -0.5, 1.5, F64.nan())) fails :bad_chance
}

// By Python's decimal module, the chance above 11 is 0.0020979131413571060.
test "a threshold uses more of a likely tail's digits than a distribution does" {
  book = portfolio(2.1, [(1, 1.0), (1_000_000_000_000, 0.001)])
  expect book.threshold(0.00209791314135712) == :exactly(11)
  expect book.threshold(0.00209791314135710) == :exactly(12)
}

test "a huge claim that isn't a tie leaves the threshold as one number" {
  expect portfolio(1.0, [(1, 1.0), (1_000_000_000_000, 9e-31)]).threshold(1e-30) == :exactly(28)
  expect portfolio(1.0, [(1, 1.0), (70_000, 1.1e-30)]).threshold(1e-30) == :exactly(70_000)
}

test "a chance that's too close to call gives both candidates" (small: Small, at: TotalTo24) {
  book = portfolio_like(small)

  // A range that ends far out in the tail has the closest bounds.
  totals = book.distribution(0, 200)
  if totals.probability(at) == bounds.zero or totals.above(at) == bounds.zero { return }
  (low, high) = totals.above(at).to_doubles() else panic("it's in range")
  truths = small.chances(at + small.weights.size)
  for double in [low, high, (low + high) / 2.0] {
    (digits, power) = double.decimal_digits() else panic("it's finite")
    chance = exact.decimal(digits, power)
    truth = truths.find_where(chances => chances.above().high.is_at_most(chance))
    match book.threshold(double) {
      :exactly(total) => expect truth == total
      :between(lowest, highest) => {
        expect lowest == at and lowest < highest
        expect truth == lowest or truth == highest
      }
    }
  }
}

test "a tie's range runs to the next total that can happen" {
  // The chance of any claim at all is 1e-30 - 5e-61.
  expect portfolio(1e-30, [(300, 0.1), (700, 0.9)]).threshold(1e-30) == :between(0, 300)
}

test "a tie that's quick to go through gets the closest range" {
  book = portfolio(1.0, [(1, 1.0), (1000, 1e-30), (1_000_000_000_000, 1e-90)])
  expect book.threshold(1e-30) == :between(38, 1000)
}

test "a long tie's range ends after the smallest claim that breaks it" {
  sizes = [(1, 1.0), (100_000, 1e-90), (1_000_000_000, 5e-31), (1_000_000_000_000, 5e-31)]
  expect portfolio(1.0, sizes).threshold(1e-30) == :between(38, 1_000_000_050)
}

test "subnormal weights with a contagion can end a threshold's range far too high" {
  expect portfolio(100.0, [(1, 1.0)]).with_contagion(1.0).threshold(0.005) == :exactly(532)
  expect portfolio(100.0, [(1, 5e-324)]).with_contagion(1.0).threshold(0.005) == :between(96, 1920)
}

// Neither a huge claim nor a long tail makes a call wait.

test "huge claims don't make the recursion go as far as their amounts" {
  sizes = List.filled_by(60, power => (1 << power, if power == 0 { 1.0 } else { 1e-40 }))
  totals = portfolio(1.0, sizes).distribution(100, 100)

  // To 40 digits, the total is only above 100 if there's a claim of one of the 53 larger amounts.
  expect totals.above(100).to_decimal(12) == "[5.29999999999e-39, 5.30000000001e-39]"
}

// By Python's decimal module, the true threshold is 46 for 1e-30, and 38 for the nearest double.
test "a tie with a huge claim doesn't make the recursion go as far as its amount" {
  book = portfolio(1.0, [(1, 1.0), (1_000_000_000_000, 1e-30)])
  expect book.threshold(1e-30) == :between(38, 1_000_000_000_050)
}

test "with a contagion, neither a huge claim nor a tie with it makes the recursion go far" {
  book = portfolio(1.0, [(1, 999_999_998.0), (1_000_000_000_000, 1.0)]).with_contagion(1.0)
  expect book.threshold(0.005) == :exactly(7)
  expect_rounds_to(book.distribution(200, 200).above(200), 1_000_000_000, -18)
  expect book.threshold(1e-9) == :between(83, 1_000_000_000_099)
}

test "the very long tail of a large contagion doesn't make the recursion go far" {
  book = portfolio(1e9, [(1, 1.0)]).with_contagion(100.0)
  totals = book.distribution(0, 10)
  expect_rounds_to(totals.probability(0), 7_762_471_166, -10)
  expect_rounds_to(totals.above(10), 2_007_422_301, -10)
  expect book.threshold(0.22) == :exactly(1)
}

// A contagion of 0 changes nothing, a tiny one costs no accuracy, and only the last one counts.

test "a contagion of 0 changes no answer" (small: Small, last: TotalTo24, zeros: ZerosTo24) {
  plain = portfolio_like(small)
  book = each(plain, plain.with_contagion(3.0)).with_contagion(0.0)
  (totals, expected) = (book.distribution(0, last), plain.distribution(0, last))
  for total in 0..=last {
    expect totals.probability(total) == expected.probability(total)
    expect totals.at_most(total) == expected.at_most(total)
    expect totals.above(total) == expected.above(total)
  }

  chance = F64.from_decimal(1, -zeros)
  expect book.threshold(chance) == plain.threshold(chance)
}

test "a tiny contagion's bounds are as close as Poisson's" (
  small: Small,
  last: u8,
  zeros: ZerosTo24,
) {
  plain = portfolio_like(small)
  book = plain.with_contagion(each(1e-300, 5e-324))
  (totals, expected) = (book.distribution(last, last), plain.distribution(last, last))
  for (found, poisson) in [
    (totals.probability(last), expected.probability(last)),
    (totals.above(last), expected.above(last)),
  ] {
    error = poisson.high.excess_over(poisson.low, :up).plus(poisson.low.scaled(-56), :up)
    expect found.low <= poisson.high and poisson.low <= found.high
    expect found.high.excess_over(found.low, :up) <= error.scaled(2)
  }

  chance = F64.from_decimal(3, -1 - zeros)
  expect book.threshold(chance) == plain.threshold(chance)
}

test "a second contagion replaces the first" {
  plain = portfolio(2.0, [(100, 1.0)])
  book = plain.with_contagion(3.0).with_contagion(0.5)
  (totals, expected) = (book.distribution(0, 300), plain.with_contagion(0.5).distribution(0, 300))
  for (total, sixteenths) in [(0, 4), (100, 4), (200, 3), (300, 2)] {
    expect exact.ratio(sixteenths, 16).is_within(totals.probability(total))
    expect totals.probability(total) == expected.probability(total)
    expect totals.at_most(total) == expected.at_most(total)
    expect totals.above(total) == expected.above(total)
  }

  expect exact.ratio(3, 16).is_within(totals.above(300))
  expect book.threshold(0.005) == :exactly(1000)
}

// Every row takes its share of the claims.

test "rows with the same amount add their weights, and a row with no weight is ignored" {
  book = portfolio(4.0, [(500, 1.0), (7, 0.0), (300, 2.0), (500, 1.0), (9, -0.0)])
  totals = book.distribution(750, 1150)
  expect totals.step == 100 and totals.probability(750) == bounds.zero
  expect_rounds_to(totals.probability(800), 7_326_255_555, -11)
  expect_rounds_to(totals.between(750, 1150), 2_075_772_407, -10)
  expect book.threshold(0.005) == :exactly(4100)
}

test "a claim for nothing takes its share of a contagious count" {
  book = portfolio(3.0, [(0, 1.0), (2, 1.0), (5, 1.0)]).with_contagion(2.0)
  totals = book.distribution(0, 10)
  expect_rounds_to(totals.probability(0), 4_472_135_955, -10)
  expect_rounds_to(totals.probability(7), 5_366_563_146, -11)
  expect_rounds_to(totals.probability(10), 2_795_979_399, -11)
  expect_rounds_to(totals.at_most(10), 7_734_648_577, -10)
  expect_rounds_to(totals.above(10), 2_265_351_423, -10)
  expect totals.probability(3) == bounds.zero and book.threshold(0.005) == :exactly(62)
}

// Input that makes no sense is refused, and a question that's out of range panics.

// Returns the words in which the portfolio, or else its threshold for that chance, is refused.
fn refusal(average: F64, sizes: [(Int, F64)], chance: F64 = 0.5) -> Text {
  book = portfolio(average, sizes) catch reason { return "{reason}" }
  _ = book.threshold(chance) catch reason { return "{reason}" }
  "not refused"
}

test "a refusal names the first thing that's wrong" {
  nan = F64.nan()
  expect refusal(-1.0, [(-5, nan)]) == "the average claim count has to be from 0 to 1e17"
  expect refusal(1.0, [(1, 1.0), (5, nan), (-5, 1.0)])
    == "the claim size at index 1 has a negative, infinite or NaN weight"
  expect refusal(1.0, [(1, 1.0), (-5, nan)]) == "the claim size at index 1 has a negative amount"
  expect refusal(1.0, [(5, 0.0)]) == "no claim size has a positive weight"
  expect refusal(1.0, [(1, 1.0)], -0.0) == "the chance has to be above 0 and at most 1"
  expect refusal(0.1, [(Int.max_value(), 1.0)], 0.001)
    == "the threshold may be too large for a 64-bit integer"
}

test "a contagion that makes no sense is refused" {
  bad = each(-0.01, 100.5, F64.infinity(), F64.nan())
  expect portfolio(1.0, [(1, 1.0)]).with_contagion(bad) fails :bad_contagion
}

test "a threshold that doesn't fit an Int is refused" {
  book = portfolio(0.1, [(Int.max_value(), 1.0)])
  expect book.threshold(0.01) == :exactly(Int.max_value())
  expect book.threshold(0.001) fails :too_large
  tied = portfolio(1.0, [(each(1, 7), 1.0), (Int.max_value(), 1e-30)])
  expect tied.threshold(1e-30) fails :too_large
}

test "a distribution whose range is backward panics" {
  book = portfolio(2.0, [(100, 1.0)])
  (first, last) = (5, 4)
  expect_panic(() => { _ = book.distribution(first, last) })
}

test "a total outside a distribution's range panics" {
  totals = portfolio(2.0, [(100, 1.0)]).distribution(100, 500)
  total = each(99, 501)
  expect_panic(() => {
    _ = each(totals.probability(total), totals.at_most(total), totals.above(total))
  })
}

test "a band that's out of range or backward panics" {
  totals = portfolio(2.0, [(100, 1.0)]).distribution(100, 500)
  (lowest, highest) = each((99, 200), (200, 501), (300, 200), (201, 200))
  expect_panic(() => { _ = totals.between(lowest, highest) })
}

// A program that builds against the package keeps building.

// A program may match every reason for a refusal.
fn reason_for(average: F64) -> Str fails InvalidPortfolio {
  _ = Portfolio(average, []) catch reason {
    return match reason {
      :bad_average => "average"
      :negative_amount(_) | :bad_weight(_) => fail reason
      :no_weight => "table"
    }
  }

  "none"
}

expect reason_for(-1.0) == "average"

// A program's claims may use either form of these.
pub proof fn short_forms_are_in_steps(truth: Truth, rate: TrueRate, limit: Int, total: Int) {
  claim truth.inflow(limit, total) == truth.inflow_in(limit, total, Measure.steps)
  claim rate.flow(limit) == rate.flow_in(limit, Measure.steps)
}
