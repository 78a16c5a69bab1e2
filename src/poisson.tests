import ./exact
import ./samples { Halvings }

test "a Poisson count's chances of no claim and of some are closely bounded" (
  n: u64,
  halvings: Halvings,
) {
  average = Float.of(n, -halvings)
  none_at_all = chance_of_none(bounds.exactly(average))
  at_least_one = chance_of_some(bounds.exactly(average))
  (low, high) = exact.exp_of_negative(exact.of(average))
  for truth in [low, high] {
    expect truth.is_within(none_at_all)
    expect exact.whole(1).excess_over(truth).is_within(at_least_one)
  }

  expect exact.is_narrow(none_at_all, 54) and exact.is_narrow(at_least_one, 54)
}

// With all of the terms, the rest of the series is smaller than the rounding and can't be seen.
test "an exponential's series that's cut short still holds the rest of its terms" {
  x = Float.of(each(1, 11, 16), -5)
  found = exp_minus_one(bounds.exactly(x), each(1..series_terms))
  (low, high) = exact.exp_of_negative(exact.of(x))
  one = exact.whole(1)
  for truth in [low, high] { expect one.over(truth).excess_over(one).is_within(found) }
}

expect chance_of_none(bounds.zero) == bounds.one and chance_of_some(bounds.zero) == bounds.zero

fn printed(average: Int, digits: Int) -> Text {
  chance_of_none(bounds.whole(average)).to_decimal(digits)
}

// These digits are from Python's decimal module.
test printed {
  1, 17            => "[3.6787944117144232e-1, 3.6787944117144233e-1]"
  1000, 13         => "[5.075958897549e-435, 5.075958897550e-435]"
  100_000, 12      => "[3.56294956530e-43430, 3.56294956531e-43430]"
  1_000_000_000, 8 => "[1.2495342e-434294482, 1.2495343e-434294482]"
}

test "the largest average still has positive bounds" {
  chance = chance_of_none(bounds.whole(100_000_000_000_000_000))
  truth = bounds.whole(171_746).times_power_of_ten(-43_429_448_190_325_188)
  expect chance.low <= truth.low and truth.high <= chance.high and exact.is_narrow(chance, 2)
}
