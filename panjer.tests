import ./model { Small }
import ./src/exact

fn portfolio(average: F64, sizes: [(Int, F64)]) -> Portfolio {
  Portfolio(average, sizes.map(((amount, weight)) => ClaimSize { amount, weight }))
}

fn portfolio_like(small: Small) -> Portfolio {
  sizes = List.filled_by(small.weights.size, amount => (amount, F64(small.weights[amount]) / 10.0))
  portfolio(F64(small.average) / 10.0, sizes)
}

type Early = Int where 0 <= it <= 24

test "the true chances lie between close bounds" (small: Small, a: Early, b: Early) {
  (first, last) = (min(a, b), max(a, b))
  totals = portfolio_like(small).distribution(first, last)
  truths = small.chances(last)
  for total in first..=last {
    expect truths[total].probability.is_within(totals.probability(total))
    expect truths[total].at_most.is_within(totals.at_most(total))

    // A narrow pair of bounds is either positive or exactly zero.
    expect exact.is_narrow(totals.probability(total), 44)
    expect exact.is_narrow(totals.at_most(total), 44)
  }
}

test "in a large portfolio, just the totals that can't happen have no chance" {
  totals = portfolio(1e12, [(30, 1.0), (50, 5e-324)]).distribution(0, 200)
  for total in 0..=200 {
    can_happen = total % 10 == 0 and not [10, 20, 40, 70].has(total)
    chance = totals.probability(total)
    expect if can_happen { not chance.low.is_zero() } else { chance == bounds.zero }
  }
}

test "a portfolio that never pays has a total of 0" {
  totals = portfolio(0.0, [(3, 1.0)]).distribution(0, 3)
  expect totals.probability(0) == bounds.one and totals.probability(3) == bounds.zero
  expect totals.at_most(3) == bounds.one
}
