// Terms and lemmas for the proof of the recursion.
part of recursion

// Says whether the factors are true, and so is the history, which ends at `total`.
spec fn Side.follows(self, truth: Truth, limit: Int, total: Int) -> Bool {
  factors = @factors.given
  floats = @history.floats
  factors.size == truth.rates.size
    and (every i in 0..factors.size {
      factors[i].size == truth.rates[i].size
        and not factors[i].value.is_zero()
        and factors[i].value.is_bound(
          truth.fraction(truth.rates[i].rate).times(ratio.whole(factors[i].size)),
          @direction,
        )
    })
    and floats.size <= total + 1
    and every i in 0..floats.size {
      floats[i].is_faithful(
        truth.fraction(truth.chance(limit, total + 1 - floats.size + i)),
        @direction,
      )
    }
}

spec fn is_step(truth: Truth, limit: Int, total: Int, reach: Int) -> Bool {
  truth.is_compound_poisson()
    and 0 <= limit <= truth.largest()
    and total >= 1
    and reach == min(total, limit)
}

// Says whether a sum of floats' products is faithful to one of true rates times true chances.
spec fn is_faithful_sum(sum: Int, truth: Truth, inflow: Int, direction: Direction) -> Bool {
  left = sum * (truth.scale * truth.scale)
  right = inflow * (float.units_in_one() * float.units_in_one())
  sum >= 0
    and inflow >= 0
    and (sum == 0) == (inflow == 0)
    and if direction is :down { left <= right } else { left >= right }
}

spec fn inflow_of(truth: Truth, limit: Int, total: Int) -> Ratio {
  truth.product(truth.inflow(limit, total))
}

proof fn term_is_faithful(side: Side, truth: Truth, limit: Int, total: Int, at: Int) {
  spec past = Past { floats: side.history.floats, reach: min(total, limit) }

  require side.follows(truth, limit, total - 1),
    past.reach <= past.floats.size,
    0 <= at < truth.rates.size

  spec each = truth.rates[at]
  spec factor = side.factors.given[at]
  spec chance = truth.chance(limit, total - each.size)
  claim is_faithful_sum(
    convolution.exact_term(factor, past),
    truth,
    each.flow(limit) * chance,
    side.direction,
  )

  if each.size <= past.reach {
    earlier = past.at(each.size)
    prove earlier.is_faithful(truth.fraction(chance), side.direction)
    float.bound_in_units(factor.value, truth.fraction(each.size * each.rate))
    float.bound_in_units(earlier, truth.fraction(chance))
    (a, b) = (factor.value.units() * truth.scale, earlier.units() * truth.scale)
    (x, y) = (each.size * each.rate * float.units_in_one(), chance * float.units_in_one())
    prove a >= 0 and b >= 0 and x >= 0 and y >= 0
    if side.direction is :down {
      prove a <= x and b <= y
      prove a * b <= x * y
    } else {
      prove a >= x and b >= y
      prove a * b >= x * y
    }
  }
}

proof fn sum_is_inflow(side: Side, sum: Float, truth: Truth, limit: Int, total: Int) {
  spec past = Past { floats: side.history.floats, reach: min(total, limit) }
  spec exact = convolution.exact_sum(side.factors.given, past)

  require side.follows(truth, limit, total - 1), past.reach <= past.floats.size
  require sum.is_bound(convolution.in_products(exact), side.direction),
    sum.is_zero() == (exact == 0)

  claim sum.is_faithful(inflow_of(truth, limit, total), side.direction)

  prove every n in 0..truth.rates.size + 1 {
    is_faithful_sum(
      convolution.exact_sum(side.factors.given[..n], past),
      truth,
      truth.rates[..n].sum(each => each.flow(limit) * truth.chance(limit, total - each.size)),
      side.direction,
    )
  } by {
    if n > 0 { term_is_faithful(side, truth, limit, total, n - 1) }
  }

  prove is_faithful_sum(exact, truth, truth.inflow(limit, total), side.direction)
  prove side.direction.is_beyond(convolution.in_products(exact), inflow_of(truth, limit, total))
}

proof fn inflow_over_total(truth: Truth, limit: Int, total: Int) {
  require truth.is_compound_poisson(), 0 <= limit <= truth.largest(), 1 <= total <= truth.horizon

  spec chance = truth.fraction(truth.chance(limit, total))
  claim inflow_of(truth, limit, total).over(ratio.binary(total, 0)).equals(chance)
  claim inflow_of(truth, limit, total).is_zero() == chance.is_zero()
  claim not ratio.binary(total, 0).is_zero()

  theory.facts_at(truth, limit, total)
  prove ratio.binary(total, 0) == ratio.whole(total)
}
