// Derives from the recursion's two equations what `distance_with_contagion` and `distant_total`
// rely on.
part of tail

// The sum of size * rate for the sizes above `total`, among the first `count`.
spec fn large_flow(truth: Truth, total: Int, count: Int) -> Int {
  claim result >= 0

  if not (0 < count <= truth.rates.size) { return 0 }
  each = truth.rates[count - 1]
  large_flow(truth, total, count - 1) + if each.size > total { each.weight(:steps) } else { 0 }
}

spec fn bounds_large_flow(flow: Float, rates: Rates, total: Int, count: Int) -> Bool {
  every truth: Truth {
    if rates.allow(truth) {
      flow.is_bound(truth.fraction(large_flow(truth, total, count)), :down)
    }
  }
}

proof fn next_large_flow(rates: Rates, total: Int, at: Int) {
  require 0 <= at < rates.by_size.size, total < rates.by_size[at].size
  claim every truth: Truth {
    if rates.allow(truth) {
      truth.fraction(large_flow(truth, total, at))
        .plus(truth.fraction(truth.rates[at].rate).times(ratio.binary(rates.by_size[at].size, 0)))
        .equals(truth.fraction(large_flow(truth, total, at + 1)))
    }
  } by {
    flow_is_product(rates, at)
    ratio.with_one_bottom(
      truth.fraction(large_flow(truth, total, at)),
      truth.fraction(truth.rates[at].weight(:steps)),
    )
  }
}

proof fn inflows_of_one_size(truth: Truth, limit: Int, total: Int, last: Int, at: Int) {
  require 0 <= at < truth.rates.size

  spec each = truth.rates[at]
  claim inflows(truth, limit, total, last, at + 1)
    == inflows(truth, limit, total, last, at) + each.flow(limit) * (
      truth.others_up_to(limit, last - each.size) - truth.others_up_to(limit, total - each.size)
    )
}

// Each of the first `large` sizes that's above `total` brings in all of Q up to `total`.
proof fn large_claims_flow_in(truth: Truth, total: Int, last: Int, large: Int, count: Int) {
  require truth.is_compound(), 0 <= total <= last, 0 <= count <= truth.rates.size
  require 0 <= large <= truth.rates.size,
    every i in 0..large { truth.rates[i].size <= last - total }
  decreases count

  spec limit = truth.largest()
  claim large_flow(truth, total, min(count, large)) * truth.others_up_to(limit, total)
    <= inflows(truth, limit, total, last, count)

  if count > 0 {
    large_claims_flow_in(truth, total, last, large, count - 1)
    inflows_of_one_size(truth, limit, total, last, count - 1)
    each = truth.rates[count - 1]
    theory.others_up_to_grows(truth, limit, total - each.size, last - each.size)
    if count <= large and each.size > total {
      theory.others_up_to_grows(truth, limit, total, last - each.size)
      prove each.weight(:steps) * truth.others_up_to(limit, total)
        <= each.weight(:steps) * truth.others_up_to(limit, last - each.size)
    }
  }
}

spec fn others_within(truth: Truth, total: Int) -> Ratio {
  truth.fraction(truth.others_up_to(truth.largest(), total))
}

// What's left of the tail at `total` after the years with one of the first `count` sizes.
spec fn lowered_tail(truth: Truth, total: Int, last: Int, count: Int) -> Ratio {
  passed = truth.fraction(large_flow(truth, total, count)).times(others_within(truth, total))
  truth.fraction(truth.above(total)).excess_over(passed.over(ratio.binary(last, 0)))
}

proof fn large_claims_lower_tail(truth: Truth, total: Int, last: Int, count: Int) {
  require truth.is_compound(), 0 <= total < last <= truth.horizon
  require 0 <= count <= truth.rates.size,
    every i in 0..count { truth.rates[i].size <= last - total }
  claim truth.fraction(truth.above(last)).is_at_most(lowered_tail(truth, total, last, count))

  large_claims_flow_in(truth, total, last, count, truth.rates.size)
  later_totals_add_up(truth, truth.largest(), total, last)
  theory.up_to_grows(truth, truth.largest(), total, last)
  theory.above_follows(truth, last)
  above = truth.fraction(truth.above(total))
  drop = truth.fraction(truth.at_most(last) - truth.at_most(total))
  passed = truth.fraction(large_flow(truth, total, count)).times(others_within(truth, total))
  prove ratio.binary(last, 0) == ratio.whole(last)
  prove drop.times(ratio.whole(last)).equals(truth.product(last * truth.scale * drop.top))
  ratio.with_one_bottom(passed, truth.product(last * truth.scale * drop.top))
  ratio.division_undoes(passed, ratio.whole(last), drop)
  ratio.with_one_bottom(above, drop)
  ratio.excess_grows(above, drop, above, passed.over(ratio.whole(last)))
}

proof fn large_claims_lower_any_tail(rates: Rates, total: Int, at: Int) {
  require 0 <= at < rates.by_size.size, total >= 0

  spec last = total + rates.by_size[at].size
  claim not ratio.binary(last, 0).is_zero()
  claim every truth: Truth {
    if rates.allow(truth) and last <= Int.max_value() {
      truth.fraction(truth.above(last)).is_at_most(lowered_tail(truth, total, last, at + 1))
    }
  } by {
    if rates.allow(truth) and last <= Int.max_value() {
      large_claims_lower_tail(truth, total, last, at + 1)
    }
  }
}

proof fn solve_for_others(others: Int, damping: Int, within: Int, carried: Int, scale: Int) {
  require others >= 0, damping > 0, within >= 0, carried >= 0, scale > 0
  require damping * others + carried == scale * scale * within

  spec cube = scale * (scale * scale)
  spec left = Ratio { top: within, bottom: scale }.excess_over(Ratio { top: carried, bottom: cube })
  spec divisor = Ratio { top: damping, bottom: scale * scale }
  claim left.over(divisor).is_at_most(Ratio { top: others, bottom: scale })

  (a, b) =
    (Ratio { top: scale * scale * within, bottom: cube }, Ratio { top: carried, bottom: cube })
  ratio.excess_grows(Ratio { top: within, bottom: scale }, b, a, b)
}

proof fn others_from_tail(truth: Truth, limit: Int, total: Int) {
  require truth.is_compound(), 0 <= total <= truth.horizon
  require min(total, truth.largest()) == limit

  spec within = truth.fraction(truth.above(total)).complement()
  spec damping = truth.product(truth.dispersion(limit))
  claim within.excess_over(carried_of(truth, limit, total))
    .over(damping)
    .is_at_most(others_within(truth, total))
  claim not damping.is_zero()

  theory.same_within_reach(truth, truth.largest(), total)
  theory.above_follows(truth, total)
  theory.complement_of(truth, truth.above(total))
  prove every n in 0..total + 1 {
    truth.others_up_to(limit, n) == truth.others_up_to(truth.largest(), n)
  }

  others_add_up(truth, limit, total)
  crossing_is_positive(truth, limit, total, truth.rates.size, :claims)
  solve_for_others(
    truth.others_up_to(limit, total),
    damping.top,
    truth.at_most(total),
    carried_of(truth, limit, total).top,
    truth.scale,
  )
}

// The sum of Q after a total, with claims of every size.
spec fn all_after(truth: Truth, total: Int) -> Int { others_after(truth, truth.largest(), total) }

proof fn no_size_is_above_largest(truth: Truth, total: Int, count: Int) {
  require truth.is_compound(), 0 <= count <= truth.rates.size, total <= truth.horizon
  decreases count

  spec limit = truth.largest()
  spec claims = mean_of(truth, limit, count, :claims)
  claim mean_of(truth, limit, count, :steps) <= limit * claims
  claim every measure: Measure {
    crossing_of(truth, limit, total, count, measure)
      <= mean_of(truth, limit, count, measure) * latest(truth, limit, total, limit)
  }

  if count > 0 {
    no_size_is_above_largest(truth, total, count - 1)
    each = truth.rates[count - 1]
    theory.others_up_to_grows(truth, limit, total - limit, total - each.size)
  }
}

proof fn all_after_is_a_chance(truth: Truth, total: Int) {
  require truth.is_compound(), total <= truth.horizon
  claim 0 <= all_after(truth, total) <= truth.scale
  claim truth.dispersion(truth.largest()) == truth.scale * truth.scale
  claim whole_mean(truth, truth.largest(), :claims) == truth.rate_above(0)

  limit = truth.largest()
  theory.none_above(truth, truth.rates.size, limit)
  rates_split(truth, limit, truth.rates.size)
  others_add_up(truth, limit, truth.horizon)
  crossing_is_positive(truth, limit, truth.horizon, truth.rates.size, :claims)
  prove truth.scale * truth.scale * truth.others_up_to(limit, truth.horizon)
    <= truth.scale * truth.scale * truth.scale
}

// Says whether the total is past twice the average count of the largest claims.
spec fn is_far_out(truth: Truth, total: Int) -> Bool {
  0 <= total <= truth.horizon and 2 * truth.largest() * truth.rate_above(0) <= total * truth.scale
}

proof fn tail_is_half_of_others(truth: Truth, total: Int) {
  require truth.is_compound(), is_far_out(truth, total)

  spec limit = truth.largest()
  claim 2 * truth.above(total) <= all_after(truth, total - limit)

  rest_adds_up(truth, limit, total)
  no_size_is_above_largest(truth, total, truth.rates.size)
  all_after_is_a_chance(truth, total - limit)
  (mean, before) = (whole_mean(truth, limit, :steps), all_after(truth, total - limit))
  prove (total + 1) * truth.scale * truth.above(total) <= mean * before
  prove 2 * mean <= (total + 1) * truth.scale
}

proof fn others_fall(truth: Truth, total: Int) {
  require truth.is_compound(), is_far_out(truth, total)

  spec limit = truth.largest()
  spec before = all_after(truth, total - limit)
  claim truth.scale * truth.scale * before
    <= 2 * truth.dispersion(0) * (before - all_after(truth, total))

  rest_adds_up(truth, limit, total)
  no_size_is_above_largest(truth, total, truth.rates.size)
  all_after_is_a_chance(truth, total - limit)
  tail_is_half_of_others(truth, total)
  (one, recent) = (truth.scale * truth.scale, latest(truth, limit, total, limit))
  prove rest_of(truth, limit, total) == truth.above(total)
  prove before == all_after(truth, total) + recent
  prove whole_crossing(truth, limit, total, :claims) <= truth.rate_above(0) * recent
  prove truth.contagion * whole_crossing(truth, limit, total, :claims)
    <= truth.contagion * (truth.rate_above(0) * recent)
  prove one * (2 * truth.above(total)) <= one * before
}

proof fn others_keep_falling(truth: Truth, first: Int, claims: Int) {
  spec limit = truth.largest()
  spec last = first + claims * limit

  require truth.is_compound(), claims >= 0, is_far_out(truth, first + limit), last <= truth.horizon
  decreases claims

  claim claims * (truth.scale * truth.scale) * all_after(truth, last)
    <= 2 * truth.dispersion(0) * (all_after(truth, first) - all_after(truth, last))

  if claims > 0 {
    others_keep_falling(truth, first, claims - 1)
    prove first + limit <= last
    prove (first + limit) * truth.scale <= last * truth.scale
    others_fall(truth, last)
    theory.others_up_to_grows(truth, limit, last - limit, last)
    prove claims * (truth.scale * truth.scale) * all_after(truth, last)
      <= claims * (truth.scale * truth.scale) * all_after(truth, last - limit)
  }
}

proof fn others_halve(truth: Truth, first: Int, claims: Int, halvings: Int) {
  spec limit = truth.largest()
  spec last = first + halvings * claims * limit

  require truth.is_compound(), halvings >= 0, is_far_out(truth, first + limit)
  require last + limit <= truth.horizon, claims > 0
  require 2 * truth.dispersion(0) <= claims * (truth.scale * truth.scale)
  decreases halvings

  claim ratio.two_to(halvings) * all_after(truth, last) <= truth.scale

  all_after_is_a_chance(truth, last)
  if halvings > 0 {
    middle = first + (halvings - 1) * claims * limit
    prove first <= middle <= last and last == middle + claims * limit
    others_halve(truth, first, claims, halvings - 1)
    others_keep_falling(truth, middle, claims)
    (before, after) = (all_after(truth, middle), all_after(truth, last))

    // That many claims are enough to halve it.
    prove 2 * after <= before
  }
}

proof fn tail_halves(truth: Truth, start: Int, per_halving: Int, halvings: Int) {
  spec limit = truth.largest()
  spec total = (start + per_halving * halvings) * limit

  require truth.is_compound(), start >= 0, per_halving > 0, halvings >= 0, total <= truth.horizon
  require truth.fraction(truth.rate_above(0)).scaled(1).is_at_most(ratio.whole(start))
  require truth.product(truth.dispersion(0)).scaled(1).is_at_most(ratio.whole(per_halving))

  claim truth.fraction(truth.above(total)).is_at_most(ratio.binary(1, -halvings))

  prove 2 * truth.rate_above(0) <= start * truth.scale
  others_halve(truth, start * limit - limit, per_halving, halvings)
  tail_is_half_of_others(truth, total)
}

proof fn power_is_below(x: Float, halvings: Int) {
  require not x.is_zero(), -halvings <= x.exponent + 63
  claim ratio.binary(1, -halvings).is_at_most(x.value())

  ratio.binary_in_finer_units(1, x.exponent + 63, x.exponent)
  ratio.with_one_exponent(1 << 63, x.mantissa, x.exponent)
  ratio.binary_in_finer_units(1, x.exponent + 63, -halvings)
  ratio.with_one_exponent(1, 1 << (x.exponent + 63 + halvings), -halvings)
}
