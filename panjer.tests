import ./model { Small }
import ./src/exact

fn portfolio(average: F64, sizes: [(Int, F64)]) -> Portfolio {
  Portfolio(average, sizes.map(((amount, weight)) => ClaimSize { amount, weight }))
}

fn portfolio_like(small: Small) -> Portfolio { Portfolio(small.average_claims(), small.sizes()) }

type Early = Int where 0 <= it <= 24

test "the true chances lie between close bounds" (small: Small, a: Early, b: Early) {
  (first, last) = (min(a, b), max(a, b))
  totals = portfolio_like(small).distribution(first, last)
  truths = small.chances(last)
  for total in first..=last {
    expect truths[total].probability.is_within(totals.probability(total))
    expect truths[total].at_most.is_within(totals.at_most(total))
    expect truths[total].above().is_within(totals.above(total))

    // A narrow pair of bounds is either positive or exactly zero.
    expect exact.is_narrow(totals.probability(total), 44)
    expect exact.is_narrow(totals.at_most(total), 44)
    expect exact.is_narrow(totals.above(total), 44)
  }
}

test "in a large portfolio, just the totals that can't happen have no chance" {
  totals = portfolio(1e12, [(30, 1.0), (50, 5e-324)]).distribution(0, 200)
  for total in 0..=200 {
    can_happen = total % 10 == 0 and not [10, 20, 40, 70].has(total)
    chance = totals.probability(total)
    expect if can_happen { not chance.low.is_zero() } else { chance == bounds.zero }
  }
}

test "a portfolio that never pays has a total of 0" {
  totals = portfolio(0.0, [(3, 1.0)]).distribution(0, 3)
  expect totals.probability(0) == bounds.one and totals.probability(3) == bounds.zero
  expect totals.at_most(3) == bounds.one and totals.above(0) == bounds.zero
}

test "and it can be asked about any total at once" {
  book = each(portfolio(0.0, [(3, 1.0)]), portfolio(5.0, [(0, 1.0)]))
  totals = book.distribution(0, Int.max_value())
  total = each(1, 1_000_000_000_000, Int.max_value())
  expect totals.probability(total) == bounds.zero
  expect totals.at_most(total) == bounds.one and totals.above(total) == bounds.zero
}

// These digits are from Python's decimal module.
test "a tail that's too small for a double is still closely bounded" {
  totals = portfolio(2.0, [(1, 1.0)]).distribution(0, 500)
  expect totals.above(500).to_decimal(12) == "[1.45521211554e-987, 1.45521211555e-987]"
}

test "huge claims don't make the recursion go as far as their amounts" {
  sizes = List.filled_by(60, power => (1 << power, if power == 0 { 1.0 } else { 1e-40 }))
  totals = portfolio(1.0, sizes).distribution(100, 100)

  // To 40 digits, the total is only above 100 if there's a claim of one of the 53 larger amounts.
  expect totals.above(100).to_decimal(12) == "[5.29999999999e-39, 5.30000000001e-39]"
}

type Percent = Int where 1 <= it <= 100
type Zeros = Int where 0 <= it <= 24

test "the true threshold is given as one number" (small: Small, percent: Percent, zeros: Zeros) {
  found = portfolio_like(small).threshold(F64.from_decimal(percent, -2 - zeros))
  chance = exact.decimal(percent, -2 - zeros)
  :exactly(total) = found else panic("{found} is a range, though there's no tie")
  truths = small.chances(total)
  expect truths[total].above().high.is_at_most(chance)
  if total > 0 { expect not truths[total - 1].above().low.is_at_most(chance) }
}

test "a chance that's too close to call gives both candidates" (small: Small, at: Early) {
  book = portfolio_like(small)
  totals = book.distribution(0, at)
  if totals.probability(at) == bounds.zero or totals.above(at) == bounds.zero { return }
  (low, high) = totals.above(at).to_doubles() else panic("it's in range")
  truths = small.chances(at + small.weights.size)
  for double in [low, high, (low + high) / 2.0] {
    (digits, power) = double.decimal_digits() else panic("it's finite")
    chance = exact.decimal(digits, power)
    truth = truths.find_where(chances => chances.above().high.is_at_most(chance))
    match book.threshold(double) {
      :exactly(total) => expect truth == total
      :between(lowest, highest) => {
        expect lowest == at and lowest < highest
        expect truth == lowest or truth == highest
      }
    }
  }
}

test "a tie's range runs to the next total that can happen" {
  // The chance of any claim at all is 1e-30 - 5e-61.
  expect portfolio(1e-30, [(300, 0.1), (700, 0.9)]).threshold(1e-30) == :between(0, 300)
}

// By Python's decimal module, the true threshold is 46 for 1e-30, and 38 for the nearest double.
test "a tie with a huge claim doesn't make the recursion go as far as its amount" {
  book = portfolio(1.0, [(1, 1.0), (1_000_000_000_000, 1e-30)])
  expect book.threshold(1e-30) == :between(38, 1_000_000_000_050)
}

test "a long tie's range ends after the smallest claim that breaks it" {
  sizes = [(1, 1.0), (100_000, 1e-90), (1_000_000_000, 5e-31), (1_000_000_000_000, 5e-31)]
  expect portfolio(1.0, sizes).threshold(1e-30) == :between(38, 1_000_000_050)
}

test "a tie that's quick to go through gets the closest range" {
  book = portfolio(1.0, [(1, 1.0), (1000, 1e-30), (1_000_000_000_000, 1e-90)])
  expect book.threshold(1e-30) == :between(38, 1000)
}

test "a huge claim that isn't a tie leaves the threshold as one number" {
  expect portfolio(1.0, [(1, 1.0), (1_000_000_000_000, 9e-31)]).threshold(1e-30) == :exactly(28)
  expect portfolio(1.0, [(1, 1.0), (70_000, 1.1e-30)]).threshold(1e-30) == :exactly(70_000)
}

test "thresholds at the ends of the range of chances" {
  book = portfolio(2.0, [(1, 1.0)])
  expect book.threshold(1.0) == :exactly(0)
  expect book.threshold(5e-324) == :exactly(203)
  expect portfolio(0.0, [(1, 1.0)]).threshold(5e-324) == :exactly(0)
  expect book.threshold(each(0.0, -0.5, 1.5, F64.nan())) fails :bad_chance
}

test "a threshold that doesn't fit an Int is refused" {
  book = portfolio(0.1, [(Int.max_value(), 1.0)])
  expect book.threshold(0.01) == :exactly(Int.max_value())
  expect book.threshold(0.001) fails :too_large
  tied = portfolio(1.0, [(each(1, 7), 1.0), (Int.max_value(), 1e-30)])
  expect tied.threshold(1e-30) fails :too_large
}
