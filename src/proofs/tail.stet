// Terms and lemmas for the proofs about the tail.
part of tail

// The chance of exceeding `total`, in a year with no claim above `limit`.
pub spec fn rest_of(truth: Truth, limit: Int, total: Int) -> Int {
  truth.up_to(limit, truth.horizon) - truth.up_to(limit, total)
}

// The sum of the last `count` values of Q up to `total`.
pub spec fn latest(truth: Truth, limit: Int, total: Int, count: Int) -> Int {
  truth.others_up_to(limit, total) - truth.others_up_to(limit, total - count)
}

// The sum of Q for every later total.
pub spec fn others_after(truth: Truth, limit: Int, total: Int) -> Int {
  truth.others_up_to(limit, truth.horizon) - truth.others_up_to(limit, total)
}

// `mean_of`, `crossing_of` and `inflow_of` are sums over the first `count` sizes.
pub spec fn mean_of(truth: Truth, limit: Int, count: Int, measure: Measure) -> Int {
  claim result >= 0

  if not (0 < count <= truth.rates.size) { return 0 }
  mean_of(truth, limit, count - 1, measure) + truth.rates[count - 1].flow_in(limit, measure)
}

pub spec fn crossing_of(truth: Truth, limit: Int, total: Int, count: Int, measure: Measure) -> Int {
  if not (0 < count <= truth.rates.size) { return 0 }
  each = truth.rates[count - 1]
  crossing_of(truth, limit, total, count - 1, measure)
    + each.flow_in(limit, measure) * latest(truth, limit, total, each.size)
}

pub spec fn inflow_of(truth: Truth, limit: Int, total: Int, count: Int, measure: Measure) -> Int {
  if not (0 < count <= truth.rates.size) { return 0 }
  each = truth.rates[count - 1]
  inflow_of(truth, limit, total, count - 1, measure)
    + each.flow_in(limit, measure) * truth.others(limit, total - each.size)
}

// Each `whole_…` is such a sum over all of the sizes.
pub spec fn whole_mean(truth: Truth, limit: Int, measure: Measure) -> Int {
  mean_of(truth, limit, truth.rates.size, measure)
}

pub spec fn whole_crossing(truth: Truth, limit: Int, total: Int, measure: Measure) -> Int {
  crossing_of(truth, limit, total, truth.rates.size, measure)
}

// Each `bounds_…` says what a variable of `sums_within_reach` is an upper bound on.
spec fn bounds_latest(recent: Float, recursion: Recursion, count: Int) -> Bool {
  (reach, total) = (recursion.reach(), recursion.total)
  every truth: Truth {
    if recursion.rates.allow(truth) {
      recent.is_bound(truth.fraction(latest(truth, reach, total, count)), :up)
    }
  }
}

spec fn bounds_mean(mean: Float, recursion: Recursion, count: Int) -> Bool {
  every truth: Truth {
    if recursion.rates.allow(truth) {
      mean.is_bound(truth.fraction(mean_of(truth, recursion.reach(), count, :steps)), :up)
    }
  }
}

spec fn bounds_crossing(sum: Float, recursion: Recursion, count: Int, measure: Measure) -> Bool {
  (reach, total) = (recursion.reach(), recursion.total)
  every truth: Truth {
    if recursion.rates.allow(truth) {
      sum.is_bound(truth.product(crossing_of(truth, reach, total, count, measure)), :up)
    }
  }
}

spec fn Sums.are_bounds(self, recursion: Recursion, count: Int) -> Bool {
  bounds_mean(@mean, recursion, count)
    and bounds_crossing(@crossing, recursion, count, :steps)
    and (recursion.rates.is_poisson() or bounds_crossing(@recent_claims, recursion, count, :claims))
}

spec fn bounds_flow(factor: Float, recursion: Recursion, at: Int, measure: Measure) -> Bool {
  every truth: Truth {
    if recursion.rates.allow(truth) and 0 <= at < truth.rates.size {
      factor.is_bound(truth.fraction(truth.rates[at].flow_in(recursion.reach(), measure)), :up)
    }
  }
}

pub proof fn flow_is_product(rates: Rates, at: Int) {
  require 0 <= at < rates.by_size.size
  claim every truth: Truth {
    if rates.allow(truth) {
      truth.fraction(truth.rates[at].rate).times(ratio.binary(rates.by_size[at].size, 0))
        == truth.fraction(truth.rates[at].weight(:steps))
    }
  }
}

spec fn is_next_latest(truth: Truth, limit: Int, total: Int, back: Int) -> Bool {
  before = truth.fraction(latest(truth, limit, total, back))
  truth.fraction(latest(truth, limit, total, back + 1))
    .is_at_most(before.plus(truth.fraction(truth.others(limit, total - back))))
}

proof fn next_latest(limit: Int, total: Int, back: Int) {
  require back >= 0
  claim every truth: Truth { is_next_latest(truth, limit, total, back) }
}

spec fn is_next_size(truth: Truth, limit: Int, total: Int, at: Int, measure: Measure) -> Bool {
  each = truth.rates.get(at) else return false
  flow = truth.fraction(each.flow_in(limit, measure))
  term = flow.times(truth.fraction(latest(truth, limit, total, each.size)))
  truth.fraction(mean_of(truth, limit, at + 1, measure))
      .is_at_most(truth.fraction(mean_of(truth, limit, at, measure)).plus(flow))
    and truth.product(crossing_of(truth, limit, total, at + 1, measure))
      .is_at_most(truth.product(crossing_of(truth, limit, total, at, measure)).plus(term))
}

proof fn next_size(truth: Truth, limit: Int, total: Int, at: Int, measure: Measure) {
  require 0 <= at < truth.rates.size
  claim is_next_size(truth, limit, total, at, measure)

  each = truth.rates[at]
  recent = latest(truth, limit, total, each.size)
  theory.others_up_to_grows(truth, limit, total - each.size, total)
  crossing_is_positive(truth, limit, total, at, measure)
  ratio.with_one_bottom(
    truth.product(crossing_of(truth, limit, total, at, measure)),
    truth.product(each.flow_in(limit, measure) * recent),
  )
}

proof fn next_size_of_any(limit: Int, total: Int, at: Int, measure: Measure) {
  require at >= 0
  claim every truth: Truth {
    if at < truth.rates.size { is_next_size(truth, limit, total, at, measure) }
  } by {
    next_size(truth, limit, total, at, measure)
  }
}

pub proof fn crossing_is_positive(
  truth: Truth,
  limit: Int,
  total: Int,
  count: Int,
  measure: Measure,
) {
  claim crossing_of(truth, limit, total, count, measure) >= 0
  claim total >= 0 or crossing_of(truth, limit, total, count, measure) == 0

  if 0 < count <= truth.rates.size {
    crossing_is_positive(truth, limit, total, count - 1, measure)
  }
}

proof fn larger_sizes_add_nothing(
  truth: Truth,
  limit: Int,
  total: Int,
  count: Int,
  last: Int,
  measure: Measure,
) {
  require 0 <= count <= last <= truth.rates.size
  require every i in count..last { truth.rates[i].size > limit }
  decreases last

  claim mean_of(truth, limit, count, measure) == mean_of(truth, limit, last, measure)
  claim crossing_of(truth, limit, total, count, measure)
    == crossing_of(truth, limit, total, last, measure)

  if count < last {
    larger_sizes_add_nothing(truth, limit, total, count, last - 1, measure)
  }
}

proof fn sums_are_whole(sums: Sums, recursion: Recursion, count: Int) {
  spec sizes = recursion.rates.by_size
  spec reach = recursion.reach()
  spec total = recursion.total

  require count == sizes.size or (0 <= count < sizes.size and sizes[count].size > reach)
  require sums.are_bounds(recursion, count)

  claim sums.are_bounds(recursion, sizes.size)

  sizes_rise(recursion.rates)
  prove every truth: Truth, measure: Measure {
    if recursion.rates.allow(truth) {
      mean_of(truth, reach, count, measure) == mean_of(truth, reach, sizes.size, measure)
        and crossing_of(truth, reach, total, count, measure)
          == crossing_of(truth, reach, total, sizes.size, measure)
    }
  } by {
    larger_sizes_add_nothing(truth, reach, total, count, sizes.size, measure)
  }
}

// Each total adds to the crossing as its Q enters the latest ones, and the inflow is what leaves.
proof fn crossing_moves(truth: Truth, limit: Int, total: Int, count: Int, measure: Measure) {
  require total >= 0
  claim crossing_of(truth, limit, total, count, measure)
      + inflow_of(truth, limit, total, count, measure)
    == crossing_of(truth, limit, total - 1, count, measure)
      + mean_of(truth, limit, count, measure) * truth.others(limit, total)

  if 0 < count <= truth.rates.size {
    crossing_moves(truth, limit, total, count - 1, measure)
    size = truth.rates[count - 1].size
    prove latest(truth, limit, total, size) + truth.others(limit, total - size)
      == latest(truth, limit, total - 1, size) + truth.others(limit, total)
  }
}

pub proof fn whole_inflow(truth: Truth, limit: Int, total: Int, measure: Measure) {
  claim inflow_of(truth, limit, total, truth.rates.size, measure)
    == truth.inflow_in(limit, total, measure)
}

// The sum of the inflows of the totals after `total` up to `last`, from the first `count` sizes.
pub spec fn inflows(truth: Truth, limit: Int, total: Int, last: Int, count: Int) -> Int {
  mean_of(truth, limit, count, :steps) * (
    truth.others_up_to(limit, last) - truth.others_up_to(limit, total)
  )
    + crossing_of(truth, limit, total, count, :steps)
    - crossing_of(truth, limit, last, count, :steps)
}

// The recursion's first equation, added up for the totals after `total` up to `last`.
pub proof fn later_totals_add_up(truth: Truth, limit: Int, total: Int, last: Int) {
  require truth.is_compound(), 0 <= limit <= truth.largest(), 0 <= total <= last <= truth.horizon
  decreases last

  spec later = truth.up_to(limit, last) - truth.up_to(limit, total)
  claim (total + 1) * truth.scale * later <= inflows(truth, limit, total, last, truth.rates.size)
  claim inflows(truth, limit, total, last, truth.rates.size) <= last * truth.scale * later

  if last > total {
    later_totals_add_up(truth, limit, total, last - 1)
    theory.facts_at(truth, limit, last)
    theory.up_to_grows(truth, limit, total, last - 1)
    whole_inflow(truth, limit, last, :steps)
    crossing_moves(truth, limit, last, truth.rates.size, :steps)
    prove inflows(truth, limit, total, last, truth.rates.size)
      == inflows(truth, limit, total, last - 1, truth.rates.size)
        + last * truth.scale * truth.chance(limit, last)
  }
}

pub proof fn rates_split(truth: Truth, limit: Int, count: Int) {
  require 0 <= count <= truth.rates.size
  claim mean_of(truth, limit, count, :claims) + truth.rate_above(limit) + truth.rate_from(count, 0)
    == truth.rate_above(0) + truth.rate_from(count, limit)

  if count > 0 { rates_split(truth, limit, count - 1) }
}

// Its second equation, added up for the totals from 0 to `last`.
pub proof fn others_add_up(truth: Truth, limit: Int, last: Int) {
  require truth.is_compound(), 0 <= limit <= truth.largest(), -1 <= last <= truth.horizon
  decreases last + 1

  claim truth.dispersion(limit) * truth.others_up_to(limit, last)
      + truth.contagion * whole_crossing(truth, limit, last, :claims)
    == truth.scale * truth.scale * truth.up_to(limit, last)

  crossing_is_positive(truth, limit, last, truth.rates.size, :claims)
  if last >= 0 {
    others_add_up(truth, limit, last - 1)
    theory.facts_at(truth, limit, last)
    whole_inflow(truth, limit, last, :claims)
    crossing_moves(truth, limit, last, truth.rates.size, :claims)
    rates_split(truth, limit, truth.rates.size)
    prove truth.dispersion(0)
      == truth.dispersion(limit) + truth.contagion * whole_mean(truth, limit, :claims)
    unfold truth.others_follow(limit, last)
  }
}

// These are the two inequalities in the comment on `bound_on_rest`.
pub proof fn rest_adds_up(truth: Truth, limit: Int, total: Int) {
  require truth.is_compound(), 0 <= limit <= truth.largest(), 0 <= total <= truth.horizon

  spec rest = rest_of(truth, limit, total)
  spec others = others_after(truth, limit, total)
  claim 0 <= rest <= truth.scale and others >= 0
  claim whole_crossing(truth, limit, total, :steps) >= 0
    and whole_crossing(truth, limit, total, :claims) >= 0
  claim (total + 1) * truth.scale * rest
    <= whole_mean(truth, limit, :steps) * others + whole_crossing(truth, limit, total, :steps)
  claim truth.dispersion(limit) * others
    <= truth.scale * truth.scale * rest
      + truth.contagion * whole_crossing(truth, limit, total, :claims)

  later_totals_add_up(truth, limit, total, truth.horizon)
  others_add_up(truth, limit, total)
  others_add_up(truth, limit, truth.horizon)
  crossing_is_positive(truth, limit, total, truth.rates.size, :steps)
  crossing_is_positive(truth, limit, total, truth.rates.size, :claims)
  crossing_is_positive(truth, limit, truth.horizon, truth.rates.size, :steps)
  crossing_is_positive(truth, limit, truth.horizon, truth.rates.size, :claims)
}

// `bound_on_rest` works out upper bounds on `damped_mean`, `carried_of` and `damped_crossing`.
spec fn damped_mean(truth: Truth, limit: Int) -> Ratio {
  truth.fraction(whole_mean(truth, limit, :steps)).over(truth.product(truth.dispersion(limit)))
}

pub spec fn carried_of(truth: Truth, limit: Int, total: Int) -> Ratio {
  truth.fraction(truth.contagion).times(truth.product(whole_crossing(truth, limit, total, :claims)))
}

spec fn damped_crossing(truth: Truth, limit: Int, total: Int) -> Ratio {
  truth.product(whole_crossing(truth, limit, total, :steps))
    .plus(damped_mean(truth, limit).times(carried_of(truth, limit, total)))
}

proof fn nothing_is_damped(truth: Truth, limit: Int, total: Int) {
  require truth.contagion == 0
  claim damped_mean(truth, limit).equals(truth.fraction(whole_mean(truth, limit, :steps)))
  claim damped_crossing(truth, limit, total)
    .equals(truth.product(whole_crossing(truth, limit, total, :steps)))

  prove damped_mean(truth, limit).times(carried_of(truth, limit, total)).is_zero()
}

proof fn others_drop_out(others: Ratio, rest: Ratio, mean: Ratio, carried: Ratio, damping: Ratio) {
  require not damping.is_zero(), others.times(damping).is_at_most(rest.plus(carried))

  spec damped = mean.over(damping)
  claim mean.times(others).is_at_most(damped.times(rest).plus(damped.times(carried)))

  ratio.division_undoes(rest.plus(carried), damping, others)
  ratio.product_grows(mean, others, mean, rest.plus(carried).over(damping))
  ratio.quotient_moves(mean, rest.plus(carried), damping)
  ratio.product_spreads(damped, rest, carried)
}

proof fn solve_for_rest(rest: Ratio, next: Ratio, mean: Ratio, crossing: Ratio) {
  require next.times(rest).is_at_most(mean.times(rest).plus(crossing))

  spec divisor = next.excess_over(mean)
  claim divisor.is_zero() or rest.is_at_most(crossing.over(divisor))

  if not divisor.is_zero() {
    ratio.excess_grows(
      next.times(rest),
      mean.times(rest),
      mean.times(rest).plus(crossing),
      mean.times(rest),
    )
    ratio.excess_undoes(mean.times(rest), crossing)
    ratio.product_spreads_over_excess(rest, next, mean)
    ratio.division_undoes(crossing, divisor, rest)
  }
}

proof fn sum_in_any_order(a: Ratio, b: Ratio, c: Ratio) {
  claim a.plus(b).plus(c).equals(a.plus(c.plus(b)))
}

proof fn rest_adds_up_in_fractions(truth: Truth, limit: Int, total: Int) {
  require truth.is_compound(), 0 <= limit <= truth.largest(), 0 <= total <= truth.horizon

  spec rest = truth.fraction(rest_of(truth, limit, total))
  spec others = truth.fraction(others_after(truth, limit, total))
  spec mean = truth.fraction(whole_mean(truth, limit, :steps))
  spec crossing = truth.product(whole_crossing(truth, limit, total, :steps))
  spec damping = truth.product(truth.dispersion(limit))
  claim rest.top <= rest.bottom
  claim ratio.whole(total + 1).times(rest).is_at_most(mean.times(others).plus(crossing))
  claim others.times(damping).is_at_most(rest.plus(carried_of(truth, limit, total)))

  rest_adds_up(truth, limit, total)
  first_in_fractions(total + 1, rest.top, mean.top, others.top, crossing.top, truth.scale)
  second_in_fractions(
    others.top,
    damping.top,
    rest.top,
    carried_of(truth, limit, total).top,
    truth.scale,
  )
}

proof fn first_in_fractions(
  next: Int,
  rest: Int,
  mean: Int,
  others: Int,
  crossing: Int,
  scale: Int,
) {
  require next >= 0, rest >= 0, mean >= 0, others >= 0, crossing >= 0, scale > 0
  require next * scale * rest <= mean * others + crossing

  spec left = ratio.whole(next).times(Ratio { top: rest, bottom: scale })
  spec right = Ratio { top: mean, bottom: scale }.times(Ratio { top: others, bottom: scale })
    .plus(Ratio { top: crossing, bottom: scale * scale })
  claim left.is_at_most(right)
}

proof fn second_in_fractions(others: Int, damping: Int, rest: Int, carried: Int, scale: Int) {
  require others >= 0, damping >= 0, rest >= 0, carried >= 0, scale > 0
  require damping * others <= scale * scale * rest + carried

  spec cube = scale * (scale * scale)
  spec left =
    Ratio { top: others, bottom: scale }.times(Ratio { top: damping, bottom: scale * scale })
  spec right = Ratio { top: rest, bottom: scale }.plus(Ratio { top: carried, bottom: cube })
  claim left.is_at_most(right)
}

proof fn rest_is_bounded(truth: Truth, limit: Int, total: Int) {
  require truth.is_compound(), 0 <= limit <= truth.largest(), 0 <= total <= truth.horizon

  spec rest = truth.fraction(rest_of(truth, limit, total))
  spec divisor = ratio.binary(total + 1, 0).excess_over(damped_mean(truth, limit))
  claim rest.top <= rest.bottom
  claim divisor.is_zero() or rest.is_at_most(damped_crossing(truth, limit, total).over(divisor))

  rest_adds_up_in_fractions(truth, limit, total)
  others = truth.fraction(others_after(truth, limit, total))
  mean = truth.fraction(whole_mean(truth, limit, :steps))
  crossing = truth.product(whole_crossing(truth, limit, total, :steps))
  (damped, carried) = (damped_mean(truth, limit), carried_of(truth, limit, total))
  others_drop_out(others, rest, mean, carried, truth.product(truth.dispersion(limit)))
  ratio.sum_grows(
    mean.times(others),
    crossing,
    damped.times(rest).plus(damped.times(carried)),
    crossing,
  )
  sum_in_any_order(damped.times(rest), damped.times(carried), crossing)
  prove ratio.binary(total + 1, 0) == ratio.whole(total + 1)
  solve_for_rest(rest, ratio.whole(total + 1), damped, damped_crossing(truth, limit, total))
}

spec fn bound_damped(mean: Float, crossing: Float, recursion: Recursion) -> Bool {
  every truth: Truth {
    if recursion.rates.allow(truth) {
      mean.is_bound(damped_mean(truth, recursion.reach()), :up)
        and crossing.is_bound(damped_crossing(truth, recursion.reach(), recursion.total), :up)
    }
  }
}

proof fn poisson_sums_are_damped(sums: Sums, recursion: Recursion) {
  require sums.are_bounds(recursion, recursion.rates.by_size.size)
  claim if recursion.rates.is_poisson() { bound_damped(sums.mean, sums.crossing, recursion) }

  prove every truth: Truth {
    if recursion.rates.allow(truth) and recursion.rates.is_poisson() {
      sums.mean.is_bound(damped_mean(truth, recursion.reach()), :up)
        and sums.crossing.is_bound(damped_crossing(truth, recursion.reach(), recursion.total), :up)
    }
  } by {
    nothing_is_damped(truth, recursion.reach(), recursion.total)
  }
}

proof fn formula_bounds_rest(recursion: Recursion, divisor: Float) {
  spec reach = recursion.reach()
  spec total = recursion.total

  claim every truth: Truth {
    rest = truth.fraction(rest_of(truth, reach, total))
    exact = ratio.binary(total + 1, 0).excess_over(damped_mean(truth, reach))
    if recursion.rates.allow(truth) {
      float.one.is_bound(rest, :up)
        and (divisor.is_zero()
          or not divisor.is_bound(exact, :down)
          or (not exact.is_zero()
            and rest.is_at_most(damped_crossing(truth, reach, total).over(exact))))
    }
  } by {
    if recursion.rates.allow(truth) {
      float.bound_on_zero(
        divisor,
        ratio.binary(total + 1, 0).excess_over(damped_mean(truth, reach)),
      )
      rest_is_bounded(truth, reach, total)
    }
  }
}

// The chance of a claim above `total`, plus that of the other years' totals from there to `last`.
spec fn summed(truth: Truth, total: Int, last: Int) -> Int {
  limit = min(total, truth.largest())
  truth.scale
    - truth.up_to(limit, truth.horizon)
    + truth.up_to(limit, last)
    - truth.up_to(limit, total)
}

spec fn is_summed(sum: Bounds, recursion: Recursion, rates: Rates, total: Int) -> Bool {
  identical(recursion.rates, rates)
    and recursion.total >= total
    and recursion.size_limit == min(total, rates.largest_size())
    and every truth: Truth {
      if rates.allow(truth) {
        sum.are_faithful(truth.fraction(summed(truth, total, recursion.total)))
      }
    }
}

proof fn above_splits(truth: Truth, total: Int, last: Int) {
  require truth.is_compound(), 0 <= total <= last <= truth.horizon

  spec limit = min(total, truth.largest())
  spec sum = truth.fraction(summed(truth, total, last))
  spec above = truth.fraction(truth.above(total))
  claim summed(truth, total, last) >= 0 and sum.is_at_most(above)
  claim sum.plus(truth.fraction(rest_of(truth, limit, last))).equals(above)

  theory.same_within_reach(truth, truth.largest(), total)
  ratio.with_one_bottom(sum, truth.fraction(rest_of(truth, limit, last)))
}

proof fn tail_has_two_parts(total: Int, last: Int) {
  require 0 <= total <= last <= Int.max_value()
  claim every truth: Truth {
    sum = truth.fraction(summed(truth, total, last))
    rest = truth.fraction(rest_of(truth, min(total, truth.largest()), last))
    above = truth.fraction(truth.above(total))
    if truth.is_compound() {
      sum.is_at_most(above)
        and sum.plus(rest).equals(above)
        and truth.fraction(truth.at_most(total)).complement().equals(above)
    }
  } by {
    if truth.is_compound() { above_splits(truth, total, last) }
  }
}

proof fn sum_grows_by_a_total(total: Int, last: Int) {
  require 0 <= total < last <= Int.max_value()
  claim every truth: Truth {
    before = truth.fraction(summed(truth, total, last - 1))
    added = truth.fraction(truth.chance(min(total, truth.largest()), last))
    after = truth.fraction(summed(truth, total, last))
    if truth.is_compound() {
      before.plus(added).equals(after) and after.is_zero() == (before.is_zero() and added.is_zero())
    }
  } by {
    if truth.is_compound() {
      above_splits(truth, total, last - 1)
      ratio.with_one_bottom(
        truth.fraction(summed(truth, total, last - 1)),
        truth.fraction(truth.chance(min(total, truth.largest()), last)),
      )
    }
  }
}

proof fn larger_claim_decays(truth: Truth, total: Int) {
  require truth.is_compound(), total >= 0

  spec limit = min(total, truth.largest())
  spec no_larger = truth.fraction(truth.up_to(limit, truth.horizon))
  claim truth.is_chance_of_none_above(total, truth.up_to(limit, truth.horizon))
  claim no_larger.complement() == truth.fraction(summed(truth, total, total))
}
