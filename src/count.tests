import ./exact
import ./float { Float }
import ./samples { Halvings }

type Part = Int where 1 <= it <= 12

test "with a contagion, the chances of no claim and of some are closely bounded" (
  n: u64,
  halvings: Halvings,
  top: Part,
  bottom: Part,
) {
  average = Float.of(n, -halvings)
  contagion = bounds.whole(top).over(bounds.whole(bottom))
  none_at_all = chance_of_none(bounds.exactly(average), contagion)
  at_least_one = chance_of_some(bounds.exactly(average), contagion)
  one = exact.whole(1)
  growth = one.plus(exact.ratio(top, bottom).times(exact.of(average)))
  (low, high) = exact.root(one.over(growth).power(bottom), top)
  for truth in [low, high] {
    expect truth.is_within(none_at_all) and one.excess_over(truth).is_within(at_least_one)
  }

  expect exact.is_narrow(none_at_all, 53) and exact.is_narrow(at_least_one, 53)
}

test "a geometric count's chance of no claim is closely bounded for any average" (average: u64) {
  found = chance_of_none(bounds.exactly(Float.of(average)), bounds.one)
  one = exact.whole(1)
  expect one.over(one.plus(exact.of(Float.of(average)))).is_within(found)
  expect exact.is_narrow(found, 52)
}

test "without a contagion, the chances are Poisson's to the last bit" (n: u64, halvings: Halvings) {
  average = bounds.exactly(Float.of(n, -halvings))
  expect chance_of_none(average, bounds.zero) == poisson.chance_of_none(average)
  expect chance_of_some(average, bounds.zero) == poisson.chance_of_some(average)
}

test "a tiny contagion loses no digits, even if it's subnormal" {
  contagion = Bounds.of_double(each(1e-30, 1e-300, 5e-324)) else panic("it's a number")
  expect chance_of_none(bounds.whole(100_000), contagion).to_decimal(12)
    == "[3.56294956530e-43430, 3.56294956531e-43430]"
}

expect chance_of_none(bounds.zero, bounds.whole(5)) == bounds.one
expect chance_of_some(bounds.zero, bounds.whole(5)) == bounds.zero

// With all of the terms, the rest of the series is smaller than the rounding and can't be seen.
test "a logarithm's series that's cut short still holds the rest of its terms" {
  u = bounds.exactly(float.half)
  found = u.times(log_bracket(u, bounds.whole(2), each(1..50)))
  ln_2 = 693_147_180_559_945_309
  for digits in [ln_2, ln_2 + 1] { expect exact.decimal(digits, -18).is_within(found) }
}
