// The chance that a total is exceeded. One minus the chance that it isn't would lose every digit
// far out in the tail, so there the later totals are added up. src/effort.stet decides how far.
//
// A total n is exceeded if some claim is above n, which has a closed form, or if the smaller claims
// add up to more than n. Keeping those apart means that a rare, huge claim costs no time.
part effort, proofs/tail

import ./bounds { Bounds }
import ./count
import ./float { Float }
import ./rates { Rates, sizes_rise }
import ./ratio { Ratio }
import ./recursion { Recursion, Row, are_true }
import ./theory { Measure, Truth }

// Says whether these are the chances of exceeding `first` steps, `first` + 1 steps and so on.
pub spec fn are_tails(tails: [Bounds], truth: Truth, first: Int) -> Bool {
  every i in 0..tails.size {
    tails[i].are_faithful(truth.fraction(truth.above(first + i)))
  }
}

// Returns the chance of exceeding each of the rows' totals, which are the latest that the recursion
// has gone through. This uses the recursion up.
pub fn chances_above(rows: [Row], edit recursion: Recursion, purpose: Purpose) -> List<Bounds> {
  proved require recursion.has_all_claims()
  spec first = old recursion.total + 1 - rows.size
  claim result.size == rows.size and every chance in result { chance.high <= float.one }
  claim every truth: Truth {
    if (old recursion.rates).allow(truth) and are_true(rows, truth, first) {
      are_tails(result, truth, first)
    }
  }

  var above = chance_above(edit recursion, purpose)
  var chances = List.filled(rows.size, bounds.zero)
  for at, row in reverse rows {
    invariant every truth: Truth {
      if (old recursion.rates).allow(truth) and are_true(rows, truth, first) {
        above.are_faithful(truth.fraction(truth.above(first + at - 1)))
          and every i in at..rows.size {
            chances[i].are_faithful(truth.fraction(truth.above(first + i)))
          }
      }
    }

    chance = above.intersection(row.at_most.complement())
    chances[at] = chance
    above = chance.plus(row.probability)
    prove every truth: Truth {
      if (old recursion.rates).allow(truth) and are_true(rows, truth, first) {
        chance.are_faithful(truth.fraction(truth.above(first + at)))
          and above.are_faithful(truth.fraction(truth.above(first + at - 1)))
      }
    } by {
      theory.above_follows(truth, first + at)
      bounds.faithful_if_decided(chance, truth.fraction(truth.above(first + at)))
      bounds.faithful_if_decided(above, truth.fraction(truth.above(first + at - 1)))
    }
  }

  chances
}

// Bounds the chance of exceeding the recursion's total without going any further. The upper bound
// shrinks toward 0 as the total grows, but the lower one may be 0.
pub fn rough_chance_above(recursion: Recursion) -> Bounds {
  proved require recursion.has_all_claims()
  claim every truth: Truth {
    if recursion.rates.allow(truth) { result.holds(truth.fraction(truth.above(recursion.total))) }
  }

  rough_chance_given(chance_of_larger_claim(recursion), recursion)
}

// The same, for a caller that already has the chance of a larger claim.
fn rough_chance_given(large: Bounds, recursion: Recursion) -> Bounds {
  proved require recursion.has_all_claims()
  spec total = recursion.total
  claim every truth: Truth {
    if recursion.rates.allow(truth) and large.holds(truth.fraction(summed(truth, total, total))) {
      result.holds(truth.fraction(truth.above(total)))
    }
  }

  either = Bounds { low: large.low, high: large.high.plus(bound_on_rest(recursion), :up) }
  proof tail_has_two_parts(recursion.total, recursion.total)
  either.intersection(recursion.row.at_most.complement())
}

fn chance_above(edit recursion: Recursion, purpose: Purpose) -> Bounds {
  proved require recursion.has_all_claims()
  spec total = old recursion.total
  spec reach = (old recursion).reach()
  spec rates = old recursion.rates
  claim every truth: Truth {
    if rates.allow(truth) { result.are_faithful(truth.fraction(truth.above(total))) }
  } by {
    bounds.faithful_if_decided(result, truth.fraction(truth.above(total)))
  }

  large = chance_of_larger_claim(recursion)
  rough = rough_chance_given(large, recursion)
  goal = goal_for(purpose, recursion, rough, large) else return rough

  var sum = large
  recursion.exclude_larger_claims()
  loop {
    invariant is_summed(sum, recursion, rates, total)

    rest = bound_on_rest(recursion)
    if goal.is_met(sum, rest, large, recursion.total) {
      later = Bounds { low: float.zero, high: rest }
      proof tail_has_two_parts(total, recursion.total)
      prove every truth: Truth {
        if rates.allow(truth) {
          later.holds(truth.fraction(rest_of(truth, reach, recursion.total)))
        }
      }

      return sum.plus(later).intersection(rough)
    }

    for _ in 0..stride(recursion) {
      invariant is_summed(sum, recursion, rates, total)

      recursion.advance()
      sum = sum.plus(recursion.row.probability)
      proof sum_grows_by_a_total(total, recursion.total)
      prove every truth: Truth {
        if rates.allow(truth) {
          sum.are_faithful(truth.fraction(summed(truth, total, recursion.total)))
        }
      } by {
        before = truth.fraction(summed(truth, total, recursion.total - 1))
        added = truth.fraction(truth.chance(reach, recursion.total))
        prove recursion.row.probability.are_faithful(added)
        prove sum.holds(before.plus(added))
      }
    }
  }
}

pub fn chance_of_larger_claim(recursion: Recursion) -> Bounds {
  spec total = recursion.total
  claim every truth: Truth {
    if recursion.rates.allow(truth) {
      result.are_faithful(truth.fraction(summed(truth, total, total)))
    }
  } by {
    larger_claim_decays(truth, total)
    bounds.faithful_if_decided(result, truth.fraction(summed(truth, total, total)))
  }

  count.chance_of_some(recursion.rates.sum_above(recursion.total), recursion.rates.contagion)
}

// Returns an upper bound on R, the chance that the total is above the current one, n, in a year
// whose claims are all within the recursion's reach.
//
// Add up both of the recursion's equations for every total above n, and write U for the sum of Q.
//
//   (n + 1) * R <= mean * U + crossing
//   damping * U <= R + contagion * recent_claims
//
// With m for mean / damping, R <= (crossing + m * contagion * recent_claims) / (n + 1 - m), once
// that divisor is positive. For a Poisson count, that's crossing / (n + 1 - mean).
pub fn bound_on_rest(recursion: Recursion) -> Float {
  spec reach = recursion.reach()
  spec total = recursion.total
  claim every truth: Truth {
    if recursion.rates.allow(truth) {
      result.is_bound(truth.fraction(rest_of(truth, reach, total)), :up)
    }
  }

  sums = sums_within_reach(recursion)
  var mean = sums.mean, crossing = sums.crossing
  proof poisson_sums_are_damped(sums, recursion)
  if not recursion.rates.is_poisson() {
    mean = mean.over(damping(recursion).low, :up)
    carried = recursion.rates.contagion.high.times(sums.recent_claims, :up)
    crossing = crossing.plus(mean.times(carried, :up), :up)
  }

  prove bound_damped(mean, crossing, recursion)
  divisor = Float.of(u64(recursion.total + 1)).excess_over(mean, :down)
  proof formula_bounds_rest(recursion, divisor)
  if divisor.is_zero() { float.one } else { crossing.over(divisor, :up) }
}

// A year with no claim beyond the recursion's reach tends to be a good one. Returns how many times
// lower its rates are, on average.
pub fn damping(recursion: Recursion) -> Bounds {
  claim result.is_positive()
  claim every truth: Truth {
    if recursion.rates.allow(truth) {
      result.holds(truth.product(truth.dispersion(recursion.reach())))
    }
  } by {
    theory.dispersion_is_exact(truth, recursion.reach())
  }

  count.dispersion(recursion.rates.sum_above(recursion.reach()), recursion.rates.contagion)
}

// Upper bounds on three sums, over the sizes within the recursion's reach. A size's `recent` is the
// sum of the last `size` values of Q.
pub data Sums {
  // The sum of size * rate.
  mean: Float,
  // The sum of size * rate * recent.
  crossing: Float,
  // The sum of rate * recent, which is only worked out if there's a contagion.
  recent_claims: Float,
}

pub fn sums_within_reach(recursion: Recursion) -> Sums {
  spec reach = recursion.reach()
  spec total = recursion.total
  claim result.are_bounds(recursion, recursion.rates.by_size.size)

  var mean = float.zero, crossing = float.zero, recent_claims = float.zero
  var recent = float.zero, counted = 0
  spec var done = 0
  for at, each in recursion.rates.by_size {
    invariant done == at and 0 <= counted <= reach
    invariant counted == if at == 0 { 0 } else { recursion.rates.by_size[at - 1].size }
    invariant bounds_latest(recent, recursion, counted)
    invariant bounds_mean(mean, recursion, at) and bounds_crossing(crossing, recursion, at, :steps)
    invariant recursion.rates.is_poisson() or bounds_crossing(recent_claims, recursion, at, :claims)

    if each.size > recursion.reach() { break }
    for back in counted..each.size {
      invariant bounds_latest(recent, recursion, back)

      proof next_latest(reach, total, back)
      recent = recent.plus(recursion.earlier_high(back), :up)
    }

    counted = each.size
    factor = each.rate.high.times(Float.of(u64(each.size)), :up)
    prove bounds_flow(factor, recursion, at, :steps) by { flow_is_product(recursion.rates, at) }
    proof next_size_of_any(reach, total, at, :steps)
    mean = mean.plus(factor, :up)
    crossing = crossing.plus(factor.times(recent, :up), :up)
    if not recursion.rates.is_poisson() {
      prove bounds_flow(each.rate.high, recursion, at, :claims)
      proof next_size_of_any(reach, total, at, :claims)
      recent_claims = recent_claims.plus(each.rate.high.times(recent, :up), :up)
    }

    spec done += 1
  }

  sums = Sums { mean, crossing, recent_claims }
  proof sums_are_whole(sums, recursion, done)
  sums
}
