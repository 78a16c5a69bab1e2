// Derives from the recursion's two equations what `distance_with_contagion` relies on: the years
// with a large claim on top of a small total lower the tail by at least so much.
part of threshold

// The sum of size * rate for the sizes above `total`, among the first `count`.
spec fn large_flow(truth: Truth, total: Int, count: Int) -> Int {
  claim result >= 0

  if not (0 < count <= truth.rates.size) { return 0 }
  each = truth.rates[count - 1]
  large_flow(truth, total, count - 1) + if each.size > total { each.weight(:steps) } else { 0 }
}

spec fn bounds_large_flow(flow: Float, rates: Rates, total: Int, count: Int) -> Bool {
  every truth: Truth {
    if rates.allow(truth) {
      flow.is_bound(truth.fraction(large_flow(truth, total, count)), :down)
    }
  }
}

proof fn next_large_flow(rates: Rates, total: Int, at: Int) {
  require 0 <= at < rates.by_size.size, total < rates.by_size[at].size
  claim every truth: Truth {
    if rates.allow(truth) {
      truth.fraction(large_flow(truth, total, at))
        .plus(truth.fraction(truth.rates[at].rate).times(ratio.binary(rates.by_size[at].size, 0)))
        .equals(truth.fraction(large_flow(truth, total, at + 1)))
    }
  } by {
    tail.flow_is_product(rates, at)
    ratio.with_one_bottom(
      truth.fraction(large_flow(truth, total, at)),
      truth.fraction(truth.rates[at].weight(:steps)),
    )
  }
}

proof fn inflows_of_one_size(truth: Truth, limit: Int, total: Int, last: Int, at: Int) {
  require 0 <= at < truth.rates.size

  spec each = truth.rates[at]
  claim tail.inflows(truth, limit, total, last, at + 1)
    == tail.inflows(truth, limit, total, last, at) + each.flow_in(limit, :steps) * (
      truth.others_up_to(limit, last - each.size) - truth.others_up_to(limit, total - each.size)
    )
}

// Each of the first `large` sizes that's above `total` brings in all of Q up to `total`.
proof fn large_claims_flow_in(truth: Truth, total: Int, last: Int, large: Int, count: Int) {
  require truth.is_compound(), 0 <= total <= last, 0 <= count <= truth.rates.size
  require 0 <= large <= truth.rates.size,
    every i in 0..large { truth.rates[i].size <= last - total }
  decreases count

  spec limit = truth.largest()
  claim large_flow(truth, total, min(count, large)) * truth.others_up_to(limit, total)
    <= tail.inflows(truth, limit, total, last, count)

  if count > 0 {
    large_claims_flow_in(truth, total, last, large, count - 1)
    inflows_of_one_size(truth, limit, total, last, count - 1)
    each = truth.rates[count - 1]
    theory.others_up_to_grows(truth, limit, total - each.size, last - each.size)
    if count <= large and each.size > total {
      theory.others_up_to_grows(truth, limit, total, last - each.size)
      prove each.weight(:steps) * truth.others_up_to(limit, total)
        <= each.weight(:steps) * truth.others_up_to(limit, last - each.size)
    }
  }
}

spec fn others_within(truth: Truth, total: Int) -> Ratio {
  truth.fraction(truth.others_up_to(truth.largest(), total))
}

// What's left of the tail at `total` after the years with one of the first `count` sizes.
spec fn lowered_tail(truth: Truth, total: Int, last: Int, count: Int) -> Ratio {
  passed = truth.fraction(large_flow(truth, total, count)).times(others_within(truth, total))
  truth.fraction(truth.above(total)).excess_over(passed.over(ratio.binary(last, 0)))
}

proof fn large_claims_lower_tail(truth: Truth, total: Int, last: Int, count: Int) {
  require truth.is_compound(), 0 <= total < last <= truth.horizon
  require 0 <= count <= truth.rates.size,
    every i in 0..count { truth.rates[i].size <= last - total }
  claim truth.fraction(truth.above(last)).is_at_most(lowered_tail(truth, total, last, count))

  large_claims_flow_in(truth, total, last, count, truth.rates.size)
  tail.later_totals_add_up(truth, truth.largest(), total, last)
  theory.up_to_grows(truth, truth.largest(), total, last)
  theory.above_follows(truth, last)
  above = truth.fraction(truth.above(total))
  drop = truth.fraction(truth.at_most(last) - truth.at_most(total))
  passed = truth.fraction(large_flow(truth, total, count)).times(others_within(truth, total))
  prove ratio.binary(last, 0) == ratio.whole(last)
  prove drop.times(ratio.whole(last)).equals(truth.product(last * truth.scale * drop.top))
  ratio.with_one_bottom(passed, truth.product(last * truth.scale * drop.top))
  ratio.division_undoes(passed, ratio.whole(last), drop)
  ratio.with_one_bottom(above, drop)
  ratio.excess_grows(above, drop, above, passed.over(ratio.whole(last)))
}

proof fn large_claims_lower_any_tail(rates: Rates, total: Int, at: Int) {
  require 0 <= at < rates.by_size.size, total >= 0

  spec last = total + rates.by_size[at].size
  claim not ratio.binary(last, 0).is_zero()
  claim every truth: Truth {
    if rates.allow(truth) and last <= Int.max_value() {
      truth.fraction(truth.above(last)).is_at_most(lowered_tail(truth, total, last, at + 1))
    }
  } by {
    if rates.allow(truth) and last <= Int.max_value() {
      large_claims_lower_tail(truth, total, last, at + 1)
    }
  }
}

proof fn solve_for_others(others: Int, damping: Int, within: Int, carried: Int, scale: Int) {
  require others >= 0, damping > 0, within >= 0, carried >= 0, scale > 0
  require damping * others + carried == scale * scale * within

  spec cube = scale * (scale * scale)
  spec left = Ratio { top: within, bottom: scale }.excess_over(Ratio { top: carried, bottom: cube })
  spec divisor = Ratio { top: damping, bottom: scale * scale }
  claim left.over(divisor).is_at_most(Ratio { top: others, bottom: scale })

  (a, b) =
    (Ratio { top: scale * scale * within, bottom: cube }, Ratio { top: carried, bottom: cube })
  ratio.excess_grows(Ratio { top: within, bottom: scale }, b, a, b)
}

proof fn others_from_tail(truth: Truth, limit: Int, total: Int) {
  require truth.is_compound(), 0 <= total <= truth.horizon
  require min(total, truth.largest()) == limit

  spec within = truth.fraction(truth.above(total)).complement()
  spec damping = truth.product(truth.dispersion(limit))
  claim within.excess_over(tail.carried_of(truth, limit, total))
    .over(damping)
    .is_at_most(others_within(truth, total))
  claim not damping.is_zero()

  theory.same_within_reach(truth, truth.largest(), total)
  theory.above_follows(truth, total)
  theory.complement_of(truth, truth.above(total))
  prove every n in 0..total + 1 {
    truth.others_up_to(limit, n) == truth.others_up_to(truth.largest(), n)
  }

  tail.others_add_up(truth, limit, total)
  tail.crossing_is_positive(truth, limit, total, truth.rates.size, :claims)
  solve_for_others(
    truth.others_up_to(limit, total),
    damping.top,
    truth.at_most(total),
    tail.carried_of(truth, limit, total).top,
    truth.scale,
  )
}
