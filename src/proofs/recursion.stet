// Terms and lemmas for the proof of the recursion.
part of recursion

// Says whether the factors are true, and so is the history, which ends at `total`.
spec fn Side.follows(self, truth: Truth, limit: Int, total: Int) -> Bool {
  are_true_factors(@factors, truth, :steps, @direction)
    and is_history(@history, truth, limit, total, @direction)
    and if @feedback is some(feedback) {
      feedback.is_true(truth, @direction)
    } else {
      truth.contagion == 0
    }
}

spec fn Feedback.is_true(self, truth: Truth, direction: Direction) -> Bool {
  are_true_factors(@factors, truth, :claims, direction)
    and @contagion.is_faithful(truth.fraction(truth.contagion), direction)
    and @dispersion.is_bound(truth.product(truth.dispersion(0)), direction.opposite())
}

spec fn are_true_factors(
  all: Factors,
  truth: Truth,
  measure: Measure,
  direction: Direction,
) -> Bool {
  factors = all.given
  factors.size == truth.rates.size and every i in 0..factors.size {
    rate = truth.fraction(truth.rates[i].rate)
    weight = if measure is :steps { rate.times(ratio.whole(factors[i].size)) } else { rate }
    factors[i].size == truth.rates[i].size
      and not factors[i].value.is_zero()
      and factors[i].value.is_bound(weight, direction)
  }
}

spec fn is_history(
  history: Column,
  truth: Truth,
  limit: Int,
  total: Int,
  direction: Direction,
) -> Bool {
  floats = history.floats
  floats.size <= total + 1 and every i in 0..floats.size {
    floats[i].is_faithful(
      truth.fraction(truth.others(limit, total + 1 - floats.size + i)),
      direction,
    )
  }
}

spec fn is_step(truth: Truth, limit: Int, total: Int, reach: Int) -> Bool {
  truth.is_compound()
    and 0 <= limit <= truth.largest()
    and 0 <= total <= truth.horizon
    and reach == min(total, limit)
}

// Says whether a sum of floats' products is faithful to one of true rates times true chances.
spec fn is_faithful_sum(sum: Int, truth: Truth, inflow: Int, direction: Direction) -> Bool {
  left = sum * (truth.scale * truth.scale)
  right = inflow * (float.units_in_one() * float.units_in_one())
  sum >= 0
    and inflow >= 0
    and (sum == 0) == (inflow == 0)
    and if direction is :down { left <= right } else { left >= right }
}

spec fn inflow_as_ratio(truth: Truth, limit: Int, total: Int, measure: Measure) -> Ratio {
  truth.product(truth.inflow_in(limit, total, measure))
}

proof fn term_is_faithful(
  factors: Factors,
  history: Column,
  direction: Direction,
  truth: Truth,
  limit: Int,
  total: Int,
  measure: Measure,
  at: Int,
) {
  spec past = Past { floats: history.floats, reach: min(total, limit) }

  require are_true_factors(factors, truth, measure, direction),
    is_history(history, truth, limit, total - 1, direction),
    past.reach <= past.floats.size,
    0 <= at < truth.rates.size

  spec each = truth.rates[at]
  spec factor = factors.given[at]
  spec chance = truth.others(limit, total - each.size)
  claim is_faithful_sum(
    convolution.exact_term(factor, past),
    truth,
    each.flow_in(limit, measure) * chance,
    direction,
  )

  if each.size <= past.reach {
    earlier = past.at(each.size)
    prove earlier.is_faithful(truth.fraction(chance), direction)
    float.bound_in_units(factor.value, truth.fraction(each.weight(measure)))
    float.bound_in_units(earlier, truth.fraction(chance))
    (a, b) = (factor.value.units() * truth.scale, earlier.units() * truth.scale)
    (x, y) = (each.weight(measure) * float.units_in_one(), chance * float.units_in_one())
    if direction is :down {
      prove a <= x and b <= y
      prove a * b <= x * y
    } else {
      prove a >= x and b >= y
      prove a * b >= x * y
    }
  }
}

proof fn sum_is_inflow(
  factors: Factors,
  history: Column,
  direction: Direction,
  sum: Float,
  truth: Truth,
  limit: Int,
  total: Int,
  measure: Measure,
) {
  spec past = Past { floats: history.floats, reach: min(total, limit) }
  spec exact = convolution.exact_sum(factors.given, past)

  require are_true_factors(factors, truth, measure, direction),
    is_history(history, truth, limit, total - 1, direction),
    past.reach <= past.floats.size
  require sum.is_bound(convolution.in_products(exact), direction), sum.is_zero() == (exact == 0)

  claim sum.is_faithful(inflow_as_ratio(truth, limit, total, measure), direction)

  prove every n in 0..truth.rates.size + 1 {
    is_faithful_sum(
      convolution.exact_sum(factors.given[..n], past),
      truth,
      truth.rates[..n].sum(
        each => each.flow_in(limit, measure) * truth.others(limit, total - each.size)
      ),
      direction,
    )
  } by {
    if n > 0 {
      term_is_faithful(factors, history, direction, truth, limit, total, measure, n - 1)
    }
  }

  prove is_faithful_sum(exact, truth, truth.inflow_in(limit, total, measure), direction)
  prove direction.is_beyond(
    convolution.in_products(exact),
    inflow_as_ratio(truth, limit, total, measure),
  )
}

proof fn inflow_over_total(truth: Truth, limit: Int, total: Int) {
  require truth.is_compound(), 0 <= limit <= truth.largest(), 1 <= total <= truth.horizon

  spec chance = truth.fraction(truth.chance(limit, total))
  claim inflow_as_ratio(truth, limit, total, :steps).over(ratio.binary(total, 0)).equals(chance)
  claim inflow_as_ratio(truth, limit, total, :steps).is_zero() == chance.is_zero()
  claim not ratio.binary(total, 0).is_zero()

  theory.facts_at(truth, limit, total)
  prove ratio.binary(total, 0) == ratio.whole(total)
}

proof fn others_from_inflow(truth: Truth, limit: Int, total: Int) {
  require truth.is_compound(), 0 <= limit <= truth.largest(), 0 <= total <= truth.horizon

  spec others = truth.fraction(truth.others(limit, total))
  spec chance = truth.fraction(truth.chance(limit, total))
  spec inflow = inflow_as_ratio(truth, limit, total, :claims)
  spec contagion = truth.fraction(truth.contagion)
  spec dispersion = truth.product(truth.dispersion(0))
  claim chance.plus(contagion.times(inflow)).over(dispersion).equals(others)
  claim others.is_zero() == (chance.is_zero() and (contagion.is_zero() or inflow.is_zero()))
  claim not dispersion.is_zero()

  theory.facts_at(truth, limit, total)
  prove dispersion.top * others.top
    == truth.scale * truth.scale * chance.top + contagion.top * inflow.top
}
