// Lets a search exit early, if going on wouldn't decide anything for a long time. Its range then
// ends at a later total that's surely exceeded with at most `chance`, which is found by a formula.
//
// Throughout this file, a distance is the number of steps from the recursion's total to such a
// later one, and `above` is the chance of exceeding the recursion's total.
part of threshold

// Going through a tie of up to this many steps is quick, and gives the closest range.
const longest_tie = 1 << 16

// Says whether the total at that distance is surely within the chance, if `above` is true.
spec fn is_far_enough(
  distance: Int,
  rates: Rates,
  total: Int,
  above: Bounds,
  chance: Bounds,
) -> Bool {
  total + distance > Int.max_value() or every truth: Truth {
    if rates.allow(truth) and above.holds(truth.fraction(truth.above(total))) {
      chance.low.is_bound(truth.fraction(truth.above(total + distance)), :up)
    }
  }
}

// Returns the distance to the end of the range, or none if the search should go on.
fn distance_to_exit(recursion: Recursion, above: Bounds, chance: Bounds) -> Int?
    fails ThresholdError {
  proved require recursion.has_all_claims()
  claim never fails :bad_chance
  claim if succeeds
      and result is some(distance)
      and recursion.total + distance <= Int.max_value()
      and holds_tail(above, recursion.rates, recursion.total) {
    surely_does(recursion.rates, chance, recursion.total + distance)
  }

  if not has_run_away(recursion) { return distance_past_long_tie(recursion, above, chance) }

  // A later total is never exceeded more often than an earlier one. So a distance that's far enough
  // from 0 is far enough from here, and from here it also gets past all of the candidates.
  distance = distance_in_worst_case(recursion.rates, chance) else fail :too_large
  proof later_total_does_too(recursion.rates, chance, distance, recursion.total + distance)
  distance
}

// If the chance of a rare, huge claim is too close to `chance` to call, so is every total up to
// that claim's size. Returns the distance past such a tie, if the search is in one.
fn distance_past_long_tie(recursion: Recursion, above: Bounds, chance: Bounds) -> Int? {
  proved require recursion.has_all_claims()
  claim if result is some(distance)
      and recursion.total + distance <= Int.max_value()
      and holds_tail(above, recursion.rates, recursion.total) {
    surely_does(recursion.rates, chance, recursion.total + distance)
  }

  if recursion.rates.largest_size() <= longest_tie or above.low > chance.high { return none }
  distance = try distance_past_large_claims(recursion, above, chance)
  if distance > longest_tie and is_level(recursion) { distance } else { none }
}

// Says whether the smaller claims have so little part in the chance of exceeding the recursion's
// total that going on can't lower it, until the total gets to a larger claim's size. Their part
// is then below the last of a mantissa's 64 bits.
fn is_level(recursion: Recursion) -> Bool {
  tail.bound_on_rest(recursion) <= tail.chance_of_larger_claim(recursion).low.scaled(-64)
}

// Returns the smallest claim size above the recursion's total that's surely far enough, going only
// by the years with one such claim. Returns none if there's no such size.
fn distance_past_large_claims(recursion: Recursion, above: Bounds, chance: Bounds) -> Int? {
  proved require recursion.has_all_claims()
  claim if result is some(distance) {
    is_far_enough(distance, recursion.rates, recursion.total, above, chance)
  }

  if recursion.rates.is_poisson() {
    distance_without_contagion(recursion, above, chance)
  } else {
    distance_with_contagion(recursion, above, chance)
  }
}

// A year with just one claim above the total, whose other claims add up to no more than the total,
// is within that claim's size of it. With a Poisson count, its chance is the claim's rate times
// 1 - `above`.
fn distance_without_contagion(recursion: Recursion, above: Bounds, chance: Bounds) -> Int? {
  require recursion.rates.is_poisson()
  spec rates = recursion.rates
  spec total = recursion.total
  claim if result is some(distance) { is_far_enough(distance, rates, total, above, chance) }

  within = above.complement()
  var rate = bounds.zero
  for at, each in recursion.rates.by_size {
    invariant holds_large_rates(rate, rates, total, at)

    if each.size <= recursion.total { continue }
    rate = rate.plus(each.rate)
    prove holds_large_rates(rate, rates, total, at + 1) by { next_large_rate(rates, total, at) }
    later = above.high.excess_over(rate.times(within).low, :up)
    if later <= chance.low {
      proof float.order_is_by_value(later, chance.low)
      proof one_claim_lowers_any_tail(rates, total, at)
      return each.size
    }
  }

  none
}

// With a contagion, the rate times 1 - `above` is too high. So for a total of n, add up the
// recursion's first equation from n + 1 to n + d. It shows that the chance of those totals, times
// n + d, is at least the sum of size * rate for the sizes from n + 1 to d, times the sum of Q up
// to n. By the second, that last sum is (1 - `above` - contagion * recent_claims) / damping.
fn distance_with_contagion(recursion: Recursion, above: Bounds, chance: Bounds) -> Int? {
  require not recursion.rates.is_poisson()
  proved require recursion.has_all_claims()
  spec rates = recursion.rates
  spec total = recursion.total
  claim if result is some(distance) { is_far_enough(distance, rates, total, above, chance) }

  carried =
    recursion.rates.contagion.high.times(tail.sums_within_reach(recursion).recent_claims, :up)
  within =
    above.complement().low.excess_over(carried, :down).over(tail.damping(recursion).high, :down)
  prove every truth: Truth {
    if rates.allow(truth) and above.holds(truth.fraction(truth.above(total))) {
      within.is_bound(others_within(truth, total), :down)
    }
  } by {
    others_from_tail(truth, recursion.reach(), total)
    prove carried.is_bound(tail.carried_of(truth, recursion.reach(), total), :up)
  }

  var flow = float.zero
  for at, each in recursion.rates.by_size {
    invariant bounds_large_flow(flow, rates, total, at)

    if each.size <= recursion.total { continue }
    flow = flow.plus(each.rate.low.times(Float.of(u64(each.size)), :down), :down)
    prove bounds_large_flow(flow, rates, total, at + 1) by { next_large_flow(rates, total, at) }
    end = Float.of(u64(recursion.total) + u64(each.size))
    later = above.high.excess_over(flow.times(within, :down).over(end, :down), :up)
    if later <= chance.low {
      proof float.order_is_by_value(later, chance.low)
      proof large_claims_lower_any_tail(rates, total, at)
      prove every truth: Truth {
        if rates.allow(truth) and above.holds(truth.fraction(truth.above(total))) {
          later.is_bound(lowered_tail(truth, total, total + each.size, at + 1), :up)
        }
      }

      return each.size
    }
  }

  none
}

// With a contagion, each Q is nearly an average of earlier ones. If subnormal weights make the
// rates wide enough, the upper bounds grow instead, and never show that a tail is small. Says
// whether that may be so, and the upper bounds so far have no more to tell.
fn has_run_away(recursion: Recursion) -> Bool {
  if recursion.rates.is_poisson() or recursion.row.at_most.high < float.one { return false }
  dispersion = count.dispersion(recursion.rates.sum_above(0), recursion.rates.contagion)
  dispersion.high.excess_over(dispersion.low, :up) >= float.half
}

// Returns a distance that's far enough even from a total of 0, or none if it doesn't fit an Int. It
// needs no recursion, but takes every claim to be of the largest size.
//
// Past twice the average count, a bound on the tail halves with every 2 * dispersion claims.
fn distance_in_worst_case(rates: Rates, chance: Bounds) -> Int? {
  require not chance.low.is_zero()
  claim if result is some(distance) {
    distance >= 0 and every truth: Truth {
      if rates.allow(truth) {
        chance.low.is_bound(truth.fraction(truth.above(distance)), :up)
      }
    }
  }

  start = try rates.overall.high.scaled(1).whole_above()
  per_halving = try count.dispersion(rates.overall, rates.contagion).high.scaled(1).whole_above()
  halvings = max(-63 - chance.low.exponent, 0)
  claims = try start.checked_add(try per_halving.checked_mul(halvings))
  distance = try claims.checked_mul(rates.largest_size())
  prove every truth: Truth {
    if rates.allow(truth) {
      chance.low.is_bound(truth.fraction(truth.above(distance)), :up)
    }
  } by {
    theory.dispersion_is_exact(truth, 0)
    tail_halves(truth, start, per_halving, halvings)
    power_is_below(chance.low, halvings)
  }

  distance
}
