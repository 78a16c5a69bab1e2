import /model { Contagion, Small }
import ./rates { ClaimSize }
import ./samples { PercentBelow100, rates_like }
import ./tail { timed_tail }

fn expect_distances_are_far_enough(small: Small, contagion: Contagion, percent: Int) {
  rates = rates_like(small, contagion)
  var recursion = Recursion.new(rates)
  truths = small.chances(2 * small.weights.size, contagion)
  for total in 0..rates.largest_size() {
    above = tail.rough_chance_above(recursion)
    chance = above.times(bounds.whole(percent).over(bounds.whole(100)))
    if distance_past_large_claims(recursion, above, chance) is some(distance) {
      expect truths[(total + distance) * rates.step].above().high.is_bounded_by(chance.low, :up)
    }

    recursion.advance()
  }
}

test "the distance past large Poisson claims is far enough" (
  small: Small,
  percent: PercentBelow100,
) {
  expect_distances_are_far_enough(small, :zero, percent)
}

test "the distance past large claims is far enough with a contagion" (
  small: Small,
  contagion: Contagion,
  percent: PercentBelow100,
) {
  if contagion is not :zero { expect_distances_are_far_enough(small, contagion, percent) }
}

// No claim has a chance of 1/2 and one claim of 1/4, where a Poisson count's product would be 1/2.
test "a contagion makes a lone large claim rarer than its rate suggests" {
  rates = Rates.new(1.0, [ClaimSize { amount: 1, weight: 1.0 }]).with_contagion(1.0)
  recursion = Recursion.new(rates)
  above = tail.rough_chance_above(recursion)
  expect distance_past_large_claims(recursion, above, bounds.exactly(Float.of(65, -8))) == 1
  expect distance_past_large_claims(recursion, above, bounds.exactly(Float.of(63, -8))) is none
}

test "the distance in the worst case is far enough" (
  small: Small,
  contagion: Contagion,
  percent: PercentBelow100,
) {
  rates = rates_like(small, contagion)
  chance = bounds.whole(percent).over(bounds.whole(each(100, 100_000)))
  distance = distance_in_worst_case(rates, chance) else panic("it's small")
  expect timed_tail(rates, distance).0.high <= chance.low
}
