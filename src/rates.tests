fn size(amount: Int, weight: F64) -> ClaimSize { ClaimSize { amount, weight } }

test "a table is merged, sorted, scaled and counted in steps" {
  table_rows = [size(2500, 1.0), size(0, 4.0), size(1000, 2.0), size(7, 0.0), size(2500, 1.0)]
  rates = Rates.new(12.0, table_rows)
  expect rates.step == 500 and rates.overall == bounds.whole(6)
  three = bounds.whole(3)
  expect rates.by_size == [Rate { size: 2, rate: three }, Rate { size: 5, rate: three }]
}

test "a portfolio that never pays has no rates" {
  for rates in [Rates.new(0.0, [size(5, 1.0)]), Rates.new(9.0, [size(0, 1.0), size(5, 0.0)])] {
    expect rates.by_size.is_empty() and rates.overall == bounds.zero
  }
}

test "weights whose sum is too large for a double are accepted" {
  rates = Rates.new(max_average, [size(1, F64.max_value()), size(2, F64.max_value())])
  expect rates.by_size.size == 2
}

test "input that makes no sense is refused" {
  good = size(1, 1.0)
  expect Rates.new(each(-1.0, 1.1e17, F64.infinity(), F64.nan()), [good]) fails :bad_average
  expect Rates.new(1.0, [good, size(-1, 0.0)]) fails :negative_amount(1)
  expect Rates.new(0.0, [size(1, each(-0.5, F64.infinity(), F64.nan()))]) fails :bad_weight(0)
  expect Rates.new(1.0, []) fails :no_weight
  expect Rates.new(1.0, [size(1, 0.0)]) fails :no_weight
}

expect "{InvalidPortfolio.negative_amount(3)}" == "the claim size at index 3 has a negative amount"

test "a contagion is any number from 0 to 100" {
  rates = Rates.new(1.0, [size(1, 1.0)])
  expect rates.is_poisson() and rates.with_contagion(each(0.0, -0.0)) == rates
  expect not rates.with_contagion(each(5e-324, 1.5, 100.0)).is_poisson()
}

test "a contagion that isn't from 0 to 100 is refused" {
  above_100 = 100.0.nextafter(F64.infinity())
  bad = each(-0.01, -5e-324, above_100, 100.5, F64.infinity(), -F64.infinity(), F64.nan())
  expect Rates.new(each(0.0, 1.0), [size(1, 1.0)]).with_contagion(bad) fails :bad_contagion
}

expect "{InvalidContagion.bad_contagion}" == "the contagion has to be from 0 to 100"
