// The chance that a total is exceeded. One minus the chance that it isn't would lose every digit
// far out in the tail, so there the later totals are added up. src/effort.stet decides how far.
//
// A total n is exceeded if some claim is above n, which has a closed form, or if the smaller claims
// add up to more than n. Keeping those apart means that a rare, huge claim costs no time.
part effort, proofs/contagion, proofs/one_large_claim, proofs/tail

import ./bounds { Bounds }
import ./count
import ./float { Float }
import ./rates { Rates, sizes_rise }
import ./ratio { Ratio }
import ./recursion { Recursion, Row, are_true }
import ./theory { Measure, Truth }

// Says whether these are the chances of exceeding `first` steps, `first` + 1 steps and so on.
pub spec fn are_tails(tails: [Bounds], truth: Truth, first: Int) -> Bool {
  every i in 0..tails.size {
    tails[i].are_faithful(truth.fraction(truth.above(first + i)))
  }
}

// Returns the chance of exceeding each of the rows' totals, which are the latest that the recursion
// has gone through. This uses the recursion up.
pub fn chances_above(rows: [Row], edit recursion: Recursion, purpose: Purpose) -> List<Bounds> {
  proved require recursion.has_all_claims()
  spec first = old recursion.total + 1 - rows.size
  claim result.size == rows.size and every chance in result { chance.high <= float.one }
  claim every truth: Truth {
    if (old recursion.rates).allow(truth) and are_true(rows, truth, first) {
      are_tails(result, truth, first)
    }
  }

  var above = chance_above(edit recursion, purpose)
  var chances = List.filled(rows.size, bounds.zero)
  for at, row in reverse rows {
    invariant every truth: Truth {
      if (old recursion.rates).allow(truth) and are_true(rows, truth, first) {
        above.are_faithful(truth.fraction(truth.above(first + at - 1)))
          and every i in at..rows.size {
            chances[i].are_faithful(truth.fraction(truth.above(first + i)))
          }
      }
    }

    chance = above.intersection(row.at_most.complement())
    chances[at] = chance
    above = chance.plus(row.probability)
    prove every truth: Truth {
      if (old recursion.rates).allow(truth) and are_true(rows, truth, first) {
        chance.are_faithful(truth.fraction(truth.above(first + at)))
          and above.are_faithful(truth.fraction(truth.above(first + at - 1)))
      }
    } by {
      theory.above_follows(truth, first + at)
      bounds.faithful_if_decided(chance, truth.fraction(truth.above(first + at)))
      bounds.faithful_if_decided(above, truth.fraction(truth.above(first + at - 1)))
    }
  }

  chances
}

// Bounds the chance of exceeding the recursion's total without going any further. The upper bound
// shrinks toward 0 as the total grows, but the lower one may be 0.
pub fn rough_chance_above(recursion: Recursion) -> Bounds {
  proved require recursion.has_all_claims()
  claim every truth: Truth {
    if recursion.rates.allow(truth) { result.holds(truth.fraction(truth.above(recursion.total))) }
  }

  rough_chance_given(chance_of_larger_claim(recursion), recursion)
}

// The same, for a caller that already has the chance of a larger claim.
fn rough_chance_given(large: Bounds, recursion: Recursion) -> Bounds {
  proved require recursion.has_all_claims()
  spec total = recursion.total
  claim every truth: Truth {
    if recursion.rates.allow(truth) and large.holds(truth.fraction(summed(truth, total, total))) {
      result.holds(truth.fraction(truth.above(total)))
    }
  }

  either = Bounds { low: large.low, high: large.high.plus(bound_on_rest(recursion), :up) }
  proof tail_has_two_parts(recursion.total, recursion.total)
  either.intersection(recursion.row.at_most.complement())
}

// Says whether the smaller claims have so little part in the chance of exceeding the recursion's
// total that going on can't lower it, until the total gets to a larger claim's size.
pub fn is_level(recursion: Recursion) -> Bool {
  bound_on_rest(recursion) <= chance_of_larger_claim(recursion).low.scaled(-64)
}

// Says whether the total at that distance is surely within the chance, if `above` is true.
pub spec fn is_far_enough(
  distance: Int,
  rates: Rates,
  total: Int,
  above: Bounds,
  chance: Bounds,
) -> Bool {
  total + distance > Int.max_value() or every truth: Truth {
    if rates.allow(truth) and above.holds(truth.fraction(truth.above(total))) {
      chance.low.is_bound(truth.fraction(truth.above(total + distance)), :up)
    }
  }
}

// `above` is the chance of exceeding `total`. Returns how many steps further a total is surely
// exceeded with at most `chance`, if that can be told without the recursion. The count is Poisson.
//
// A year with just one claim above `total`, whose other claims add up to no more than `total`, is
// within that claim's size of it. Its chance is the claim's rate times 1 - `above`.
pub fn distance_to_chance(rates: Rates, total: Int, above: Bounds, chance: Bounds) -> Int? {
  require total >= 0, rates.is_poisson()
  claim if result is some(distance) { is_far_enough(distance, rates, total, above, chance) }

  within = above.complement()
  var rate = bounds.zero
  for at, each in rates.by_size {
    invariant holds_large_rates(rate, rates, total, at)

    if each.size <= total { continue }
    rate = rate.plus(each.rate)
    prove holds_large_rates(rate, rates, total, at + 1) by { next_large_rate(rates, total, at) }
    later = above.high.excess_over(rate.times(within).low, :up)
    if later <= chance.low {
      proof float.order_is_by_value(later, chance.low)
      proof one_claim_lowers_any_tail(rates, total, at)
      return each.size
    }
  }

  none
}

// The same for the recursion's total, n, where there's a contagion and that product is too high.
//
// Add up the recursion's first equation for the totals from n + 1 to n + d. It shows that their
// chance, times n + d, is at least the sum of size * rate for the sizes from n + 1 to d, times the
// sum of Q up to n. By the second, that last sum is (1 - `above` - contagion * recent_claims) /
// damping.
pub fn distance_with_contagion(recursion: Recursion, above: Bounds, chance: Bounds) -> Int? {
  require not recursion.rates.is_poisson()
  proved require recursion.has_all_claims()
  spec rates = recursion.rates
  spec total = recursion.total
  claim if result is some(distance) { is_far_enough(distance, rates, total, above, chance) }

  carried = recursion.rates.contagion.high.times(sums_within_reach(recursion).recent_claims, :up)
  within = above.complement().low.excess_over(carried, :down).over(damping(recursion).high, :down)
  prove every truth: Truth {
    if rates.allow(truth) and above.holds(truth.fraction(truth.above(total))) {
      within.is_bound(others_within(truth, total), :down)
    }
  } by {
    others_from_tail(truth, recursion.reach(), total)
    prove carried.is_bound(carried_of(truth, recursion.reach(), total), :up)
  }

  var flow = float.zero
  for at, each in recursion.rates.by_size {
    invariant bounds_large_flow(flow, rates, total, at)

    if each.size <= recursion.total { continue }
    flow = flow.plus(each.rate.low.times(Float.of(u64(each.size)), :down), :down)
    prove bounds_large_flow(flow, rates, total, at + 1) by { next_large_flow(rates, total, at) }
    end = Float.of(u64(recursion.total) + u64(each.size))
    later = above.high.excess_over(flow.times(within, :down).over(end, :down), :up)
    if later <= chance.low {
      proof float.order_is_by_value(later, chance.low)
      proof large_claims_lower_any_tail(rates, total, at)
      prove every truth: Truth {
        if rates.allow(truth) and above.holds(truth.fraction(truth.above(total))) {
          later.is_bound(lowered_tail(truth, total, total + each.size, at + 1), :up)
        }
      }

      return each.size
    }
  }

  none
}

// With a contagion, each Q is nearly an average of earlier ones. If subnormal weights make the
// rates wide enough, the upper bounds grow instead, and never show that a tail is small. Says
// whether that may be so, and the upper bounds so far have no more to tell.
pub fn has_run_away(recursion: Recursion) -> Bool {
  if recursion.rates.is_poisson() or recursion.row.at_most.high < float.one { return false }
  dispersion = count.dispersion(recursion.rates.sum_above(0), recursion.rates.contagion)
  dispersion.high.excess_over(dispersion.low, :up) >= float.half
}

// Returns a total that's surely exceeded with at most this chance, or none if it doesn't fit an
// Int. It needs no recursion, but takes every claim to be of the largest size.
//
// Past twice the average count, a bound on the tail halves with every 2 * dispersion claims.
pub fn distant_total(rates: Rates, chance: Bounds) -> Int? {
  require not chance.low.is_zero()
  claim if result is some(total) {
    total >= 0 and every truth: Truth {
      if rates.allow(truth) { chance.low.is_bound(truth.fraction(truth.above(total)), :up) }
    }
  }

  start = try rates.overall.high.scaled(1).whole_above()
  per_halving = try count.dispersion(rates.overall, rates.contagion).high.scaled(1).whole_above()
  halvings = max(-63 - chance.low.exponent, 0)
  claims = try start.checked_add(try per_halving.checked_mul(halvings))
  total = try claims.checked_mul(rates.largest_size())
  prove every truth: Truth {
    if rates.allow(truth) { chance.low.is_bound(truth.fraction(truth.above(total)), :up) }
  } by {
    theory.dispersion_is_exact(truth, 0)
    tail_halves(truth, start, per_halving, halvings)
    power_is_below(chance.low, halvings)
  }

  total
}

fn chance_above(edit recursion: Recursion, purpose: Purpose) -> Bounds {
  proved require recursion.has_all_claims()
  spec total = old recursion.total
  spec reach = (old recursion).reach()
  spec rates = old recursion.rates
  claim every truth: Truth {
    if rates.allow(truth) { result.are_faithful(truth.fraction(truth.above(total))) }
  } by {
    bounds.faithful_if_decided(result, truth.fraction(truth.above(total)))
  }

  large = chance_of_larger_claim(recursion)
  rough = rough_chance_given(large, recursion)
  goal = goal_for(purpose, recursion, rough, large) else return rough

  var sum = large
  recursion.exclude_larger_claims()
  loop {
    invariant is_summed(sum, recursion, rates, total)

    rest = bound_on_rest(recursion)
    if goal.is_met(sum, rest, large, recursion.total) {
      later = Bounds { low: float.zero, high: rest }
      proof tail_has_two_parts(total, recursion.total)
      prove every truth: Truth {
        if rates.allow(truth) {
          later.holds(truth.fraction(rest_of(truth, reach, recursion.total)))
        }
      }

      return sum.plus(later).intersection(rough)
    }

    for _ in 0..stride(recursion) {
      invariant is_summed(sum, recursion, rates, total)

      recursion.advance()
      sum = sum.plus(recursion.row.probability)
      proof sum_grows_by_a_total(total, recursion.total)
      prove every truth: Truth {
        if rates.allow(truth) {
          sum.are_faithful(truth.fraction(summed(truth, total, recursion.total)))
        }
      } by {
        before = truth.fraction(summed(truth, total, recursion.total - 1))
        added = truth.fraction(truth.chance(reach, recursion.total))
        prove recursion.row.probability.are_faithful(added)
        prove sum.holds(before.plus(added))
      }
    }
  }
}

fn chance_of_larger_claim(recursion: Recursion) -> Bounds {
  spec total = recursion.total
  claim every truth: Truth {
    if recursion.rates.allow(truth) {
      result.are_faithful(truth.fraction(summed(truth, total, total)))
    }
  } by {
    larger_claim_decays(truth, total)
    bounds.faithful_if_decided(result, truth.fraction(summed(truth, total, total)))
  }

  count.chance_of_some(recursion.rates.sum_above(recursion.total), recursion.rates.contagion)
}

// Returns an upper bound on R, the chance that the total is above the current one, n, in a year
// whose claims are all within the recursion's reach.
//
// Add up both of the recursion's equations for every total above n, and write U for the sum of Q.
//
//   (n + 1) * R <= mean * U + crossing
//   damping * U <= R + contagion * recent_claims
//
// With m for mean / damping, R <= (crossing + m * contagion * recent_claims) / (n + 1 - m), once
// that divisor is positive. For a Poisson count, that's crossing / (n + 1 - mean).
fn bound_on_rest(recursion: Recursion) -> Float {
  spec reach = recursion.reach()
  spec total = recursion.total
  claim every truth: Truth {
    if recursion.rates.allow(truth) {
      result.is_bound(truth.fraction(rest_of(truth, reach, total)), :up)
    }
  }

  sums = sums_within_reach(recursion)
  var mean = sums.mean, crossing = sums.crossing
  proof poisson_sums_are_damped(sums, recursion)
  if not recursion.rates.is_poisson() {
    mean = mean.over(damping(recursion).low, :up)
    carried = recursion.rates.contagion.high.times(sums.recent_claims, :up)
    crossing = crossing.plus(mean.times(carried, :up), :up)
  }

  prove bound_damped(mean, crossing, recursion)
  divisor = Float.of(u64(recursion.total + 1)).excess_over(mean, :down)
  proof formula_bounds_rest(recursion, divisor)
  if divisor.is_zero() { float.one } else { crossing.over(divisor, :up) }
}

// A year with no claim beyond the recursion's reach tends to be a good one. Returns how many times
// lower its rates are, on average.
fn damping(recursion: Recursion) -> Bounds {
  claim result.is_positive()
  claim every truth: Truth {
    if recursion.rates.allow(truth) {
      result.holds(truth.product(truth.dispersion(recursion.reach())))
    }
  } by {
    theory.dispersion_is_exact(truth, recursion.reach())
  }

  count.dispersion(recursion.rates.sum_above(recursion.reach()), recursion.rates.contagion)
}

// Upper bounds on three sums, over the sizes within the recursion's reach. A size's `recent` is the
// sum of the last `size` values of Q.
data Sums {
  // The sum of size * rate.
  mean: Float,
  // The sum of size * rate * recent.
  crossing: Float,
  // The sum of rate * recent, which is only worked out if there's a contagion.
  recent_claims: Float,
}

fn sums_within_reach(recursion: Recursion) -> Sums {
  spec reach = recursion.reach()
  spec total = recursion.total
  claim result.are_bounds(recursion, recursion.rates.by_size.size)

  var mean = float.zero, crossing = float.zero, recent_claims = float.zero
  var recent = float.zero, counted = 0
  spec var done = 0
  for at, each in recursion.rates.by_size {
    invariant done == at and 0 <= counted <= reach
    invariant counted == if at == 0 { 0 } else { recursion.rates.by_size[at - 1].size }
    invariant bounds_latest(recent, recursion, counted)
    invariant bounds_mean(mean, recursion, at) and bounds_crossing(crossing, recursion, at, :steps)
    invariant recursion.rates.is_poisson() or bounds_crossing(recent_claims, recursion, at, :claims)

    if each.size > recursion.reach() { break }
    for back in counted..each.size {
      invariant bounds_latest(recent, recursion, back)

      proof next_latest(reach, total, back)
      recent = recent.plus(recursion.earlier_high(back), :up)
    }

    counted = each.size
    factor = each.rate.high.times(Float.of(u64(each.size)), :up)
    prove bounds_flow(factor, recursion, at, :steps) by { flow_is_product(recursion.rates, at) }
    proof next_size_of_any(reach, total, at, :steps)
    mean = mean.plus(factor, :up)
    crossing = crossing.plus(factor.times(recent, :up), :up)
    if not recursion.rates.is_poisson() {
      prove bounds_flow(each.rate.high, recursion, at, :claims)
      proof next_size_of_any(reach, total, at, :claims)
      recent_claims = recent_claims.plus(each.rate.high.times(recent, :up), :up)
    }

    spec done += 1
  }

  sums = Sums { mean, crossing, recent_claims }
  proof sums_are_whole(sums, recursion, done)
  sums
}
