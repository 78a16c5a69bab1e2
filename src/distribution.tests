import /model { Contagion, Small }
import ./exact
import ./rates { ClaimSize }
import ./samples { FewClaims, LargeAmountPower, RarityTo30, TotalTo400, rare_claim }
import ./step_limits
import ./threshold

test "a portfolio that never pays keeps no more rows than one that does" {
  policy = ClaimSize { amount: 1_000_000, weight: 1.0 }
  nothing = ClaimSize { amount: 0, weight: 1.0 }
  (average, sizes) = each((0.001, [policy]), (0.0, [policy]), (5.0, [nothing]))
  expect compute(Rates.new(average, sizes), 0, 1_000_000).rows.size <= 2
}

// Returns the chance above `last`, and how many steps the recursion took past that total.
fn timed_above(rates: Rates, last: Total) -> (Bounds, Int) {
  var recursion = Recursion.new(rates)
  totals = tabulate(edit recursion, last, last)
  (totals.above(last), recursion.total - last / rates.step)
}

// A step past the last total can cost far more than those before it did, so none is allowed.
test "with few claims, only an unlikely tail takes the recursion past the last total" (
  small: Small,
  claims: FewClaims,
  contagion: Contagion,
  power: LargeAmountPower,
  rarity: RarityTo30,
  last: TotalTo400,
) {
  large = rare_claim(Int(10).pow(power), rarity)
  plain = Rates.new(F64(claims) / each(1.0, 30.0), small.sizes() + [large])
  rates = plain.with_contagion(contagion.double())
  (above, extra_steps) = timed_above(rates, last)
  total = last / rates.step
  expect total + extra_steps <= step_limits.of(rates).for_tail(total) and exact.is_narrow(above, 24)
  if exact.ratio(1, 1000).is_bounded_by(above.high, :up) { expect extra_steps == 0 }
}

test "a distribution stops at its last total right up to 100 claims and a tail of 1 in 1,000" {
  sizes = [ClaimSize { amount: 1, weight: 0.7 }, ClaimSize { amount: 3, weight: 0.3 }]
  rates = Rates.new(each(1.61, 99.9, 100.0), sizes).with_contagion(each(Contagion.all).double())
  :exactly(too_far) = threshold.find(rates, 0.001) else panic("it's no tie")
  (above, extra_steps) = timed_above(rates, too_far - 1)
  expect extra_steps == 0 and exact.is_narrow(above, 24)
}

test "a distribution stops at its last total if few of its many claims are paid" {
  paid = List.filled_by(20_000, i => ClaimSize { amount: i + 1, weight: 1.0 })
  rates = Rates.new(1000.0, [ClaimSize { amount: 0, weight: 9_980_000.0 }] + paid)
  (above, extra_steps) = timed_above(rates, 20_000)
  expect extra_steps == 0 and above.to_decimal(10) == "[4.245194584e-1, 4.245194585e-1]"
}
