// Terms and lemmas for the proofs about the tail.
part of tail

import ../exponential

// The chance of exceeding `total`, in a year with no claim above `limit`.
spec fn rest_of(truth: Truth, limit: Int, total: Int) -> Int {
  truth.up_to(limit, truth.horizon) - truth.up_to(limit, total)
}

// The sum of the last `count` probabilities up to `total`.
spec fn latest(truth: Truth, limit: Int, total: Int, count: Int) -> Int {
  truth.up_to(limit, total) - truth.up_to(limit, total - count)
}

// These three are sums over the first `count` sizes.
spec fn mean_of(truth: Truth, limit: Int, count: Int) -> Int {
  claim result >= 0

  if not (0 < count <= truth.rates.size) { return 0 }
  mean_of(truth, limit, count - 1) + truth.rates[count - 1].flow(limit)
}

spec fn crossing_of(truth: Truth, limit: Int, total: Int, count: Int) -> Int {
  if not (0 < count <= truth.rates.size) { return 0 }
  each = truth.rates[count - 1]
  crossing_of(truth, limit, total, count - 1)
    + each.flow(limit) * latest(truth, limit, total, each.size)
}

spec fn inflow_of(truth: Truth, limit: Int, total: Int, count: Int) -> Int {
  if not (0 < count <= truth.rates.size) { return 0 }
  each = truth.rates[count - 1]
  inflow_of(truth, limit, total, count - 1)
    + each.flow(limit) * truth.chance(limit, total - each.size)
}

// These three say what the variables of `bound_on_rest` are upper bounds on.
spec fn bounds_latest(recent: Float, recursion: Recursion, count: Int) -> Bool {
  (reach, total) = (recursion.reach(), recursion.total)
  every truth: Truth {
    if recursion.rates.allow(truth) {
      recent.is_bound(truth.fraction(latest(truth, reach, total, count)), :up)
    }
  }
}

spec fn bound_sums(mean: Float, crossing: Float, recursion: Recursion, count: Int) -> Bool {
  (reach, total) = (recursion.reach(), recursion.total)
  every truth: Truth {
    if recursion.rates.allow(truth) {
      mean.is_bound(truth.fraction(mean_of(truth, reach, count)), :up)
        and crossing.is_bound(truth.product(crossing_of(truth, reach, total, count)), :up)
    }
  }
}

spec fn bounds_flow(factor: Float, recursion: Recursion, at: Int) -> Bool {
  every truth: Truth {
    if recursion.rates.allow(truth) and 0 <= at < truth.rates.size {
      factor.is_bound(truth.fraction(truth.rates[at].flow(recursion.reach())), :up)
    }
  }
}

proof fn flow_is_product(recursion: Recursion, at: Int) {
  require 0 <= at < recursion.rates.by_size.size

  spec size = recursion.rates.by_size[at].size

  require size <= recursion.reach()

  claim every truth: Truth {
    if recursion.rates.allow(truth) {
      truth.fraction(truth.rates[at].rate).times(ratio.binary(size, 0))
        == truth.fraction(truth.rates[at].flow(recursion.reach()))
    }
  }
}

spec fn is_next_latest(truth: Truth, limit: Int, total: Int, back: Int) -> Bool {
  before = truth.fraction(latest(truth, limit, total, back))
  truth.fraction(latest(truth, limit, total, back + 1))
    .is_at_most(before.plus(truth.fraction(truth.chance(limit, total - back))))
}

proof fn next_latest(limit: Int, total: Int, back: Int) {
  require back >= 0
  claim every truth: Truth { is_next_latest(truth, limit, total, back) }
}

spec fn is_next_size(truth: Truth, limit: Int, total: Int, at: Int) -> Bool {
  each = truth.rates.get(at) else return false
  flow = truth.fraction(each.flow(limit))
  term = flow.times(truth.fraction(latest(truth, limit, total, each.size)))
  truth.fraction(mean_of(truth, limit, at + 1))
      .is_at_most(truth.fraction(mean_of(truth, limit, at)).plus(flow))
    and truth.product(crossing_of(truth, limit, total, at + 1))
      .is_at_most(truth.product(crossing_of(truth, limit, total, at)).plus(term))
}

proof fn next_size(truth: Truth, limit: Int, total: Int, at: Int) {
  require 0 <= at < truth.rates.size
  claim is_next_size(truth, limit, total, at)

  each = truth.rates[at]
  flow = truth.fraction(each.flow(limit))
  recent = latest(truth, limit, total, each.size)
  theory.up_to_grows(truth, limit, total - each.size, total)
  crossing_is_positive(truth, limit, total, at)
  prove flow.times(truth.fraction(recent)) == truth.product(each.flow(limit) * recent)
  ratio.with_one_bottom(truth.fraction(mean_of(truth, limit, at)), flow)
  ratio.with_one_bottom(
    truth.product(crossing_of(truth, limit, total, at)),
    truth.product(each.flow(limit) * recent),
  )
}

proof fn next_size_of_any(limit: Int, total: Int, at: Int) {
  require at >= 0
  claim every truth: Truth {
    if at < truth.rates.size { is_next_size(truth, limit, total, at) }
  } by {
    next_size(truth, limit, total, at)
  }
}

proof fn crossing_is_positive(truth: Truth, limit: Int, total: Int, count: Int) {
  claim crossing_of(truth, limit, total, count) >= 0

  if 0 < count <= truth.rates.size { crossing_is_positive(truth, limit, total, count - 1) }
}

// Each total adds to the crossing as its chance enters the latest ones, and the inflow is what
// leaves.
proof fn crossing_moves(truth: Truth, limit: Int, total: Int, count: Int) {
  require total >= 1
  claim crossing_of(truth, limit, total, count) + inflow_of(truth, limit, total, count)
    == crossing_of(truth, limit, total - 1, count)
      + mean_of(truth, limit, count) * truth.chance(limit, total)

  if 0 < count <= truth.rates.size {
    crossing_moves(truth, limit, total, count - 1)
    size = truth.rates[count - 1].size
    prove latest(truth, limit, total, size) + truth.chance(limit, total - size)
      == latest(truth, limit, total - 1, size) + truth.chance(limit, total)
  }
}

// Says whether the first `count` sizes include all that are within the limit.
spec fn are_all_within(truth: Truth, limit: Int, count: Int) -> Bool {
  0 <= count <= truth.rates.size
    and every i in count..truth.rates.size { truth.rates[i].size > limit }
}

proof fn whole_inflow(truth: Truth, limit: Int, total: Int, count: Int) {
  require are_all_within(truth, limit, count)
  claim inflow_of(truth, limit, total, count) == truth.inflow(limit, total)

  prove every n in 0..truth.rates.size + 1 {
    inflow_of(truth, limit, total, min(n, count))
      == truth.rates[..n].sum(each => each.flow(limit) * truth.chance(limit, total - each.size))
  }
}

// This is the argument in the comment on `bound_on_rest`, for the totals up to `last`.
proof fn later_totals_add_up(truth: Truth, limit: Int, total: Int, last: Int, count: Int) {
  require truth.is_compound_poisson(),
    0 <= limit <= truth.largest(),
    are_all_within(truth, limit, count)
  require 0 <= total <= last <= truth.horizon
  decreases last

  spec later = truth.up_to(limit, last) - truth.up_to(limit, total)
  claim ((total + 1) * truth.scale - mean_of(truth, limit, count)) * later
    <= crossing_of(truth, limit, total, count) - crossing_of(truth, limit, last, count)

  if last > total {
    later_totals_add_up(truth, limit, total, last - 1, count)
    theory.facts_at(truth, limit, last)
    whole_inflow(truth, limit, last, count)
    crossing_moves(truth, limit, last, count)
  }
}

proof fn rest_is_bounded(truth: Truth, limit: Int, total: Int, count: Int) {
  require truth.is_compound_poisson(),
    0 <= limit <= truth.largest(),
    are_all_within(truth, limit, count)
  require 0 <= total <= truth.horizon

  spec rest = truth.fraction(rest_of(truth, limit, total))
  spec divisor =
    ratio.binary(total + 1, 0).excess_over(truth.fraction(mean_of(truth, limit, count)))
  claim rest.top <= rest.bottom
  claim divisor.is_zero()
    or rest.is_at_most(truth.product(crossing_of(truth, limit, total, count)).over(divisor))

  later_totals_add_up(truth, limit, total, truth.horizon, count)
  crossing_is_positive(truth, limit, truth.horizon, count)
  gap = (total + 1) * truth.scale - mean_of(truth, limit, count)
  prove divisor == truth.fraction(gap)
  if gap > 0 {
    crossing = truth.product(crossing_of(truth, limit, total, count))
    prove rest.times(divisor) == truth.product(rest.top * gap)
    ratio.with_one_bottom(rest.times(divisor), crossing)
    ratio.division_undoes(crossing, divisor, rest)
  }
}

proof fn formula_bounds_rest(recursion: Recursion, count: Int, divisor: Float) {
  spec sizes = recursion.rates.by_size
  spec reach = recursion.reach()
  spec total = recursion.total

  require count == sizes.size or (0 <= count < sizes.size and sizes[count].size > reach)

  claim every truth: Truth {
    rest = truth.fraction(rest_of(truth, reach, total))
    exact = ratio.binary(total + 1, 0).excess_over(truth.fraction(mean_of(truth, reach, count)))
    if recursion.rates.allow(truth) {
      float.one.is_bound(rest, :up)
        and (divisor.is_zero()
          or not divisor.is_bound(exact, :down)
          or (not exact.is_zero()
            and rest.is_at_most(
              truth.product(crossing_of(truth, reach, total, count)).over(exact)
            )))
    }
  } by {
    if recursion.rates.allow(truth) {
      sizes_rise(recursion.rates)
      float.bound_on_zero(
        divisor,
        ratio.binary(total + 1, 0).excess_over(truth.fraction(mean_of(truth, reach, count))),
      )
      rest_is_bounded(truth, reach, total, count)
    }
  }
}

// The chance of a claim above `total`, plus that of the other years' totals from there to `last`.
spec fn summed(truth: Truth, total: Int, last: Int) -> Int {
  limit = min(total, truth.largest())
  truth.scale
    - truth.up_to(limit, truth.horizon)
    + truth.up_to(limit, last)
    - truth.up_to(limit, total)
}

spec fn is_summed(sum: Bounds, recursion: Recursion, rates: Rates, total: Int) -> Bool {
  identical(recursion.rates, rates)
    and recursion.total >= total
    and recursion.size_limit == min(total, rates.largest_size())
    and every truth: Truth {
      if rates.allow(truth) {
        sum.are_faithful(truth.fraction(summed(truth, total, recursion.total)))
      }
    }
}

proof fn above_splits(truth: Truth, total: Int, last: Int) {
  require truth.is_compound_poisson(), 0 <= total <= last <= truth.horizon

  spec limit = min(total, truth.largest())
  spec sum = truth.fraction(summed(truth, total, last))
  spec above = truth.fraction(truth.above(total))
  claim summed(truth, total, last) >= 0 and sum.is_at_most(above)
  claim sum.plus(truth.fraction(rest_of(truth, limit, last))).equals(above)

  theory.same_within_reach(truth, truth.largest(), total)
  ratio.with_one_bottom(sum, truth.fraction(rest_of(truth, limit, last)))
}

proof fn tail_has_two_parts(total: Int, last: Int) {
  require 0 <= total <= last <= Int.max_value()
  claim every truth: Truth {
    sum = truth.fraction(summed(truth, total, last))
    rest = truth.fraction(rest_of(truth, min(total, truth.largest()), last))
    above = truth.fraction(truth.above(total))
    if truth.is_compound_poisson() {
      sum.is_at_most(above)
        and sum.plus(rest).equals(above)
        and truth.fraction(truth.at_most(total)).complement().equals(above)
    }
  } by {
    if truth.is_compound_poisson() { above_splits(truth, total, last) }
  }
}

proof fn sum_grows_by_a_total(total: Int, last: Int) {
  require 0 <= total < last <= Int.max_value()
  claim every truth: Truth {
    before = truth.fraction(summed(truth, total, last - 1))
    added = truth.fraction(truth.chance(min(total, truth.largest()), last))
    after = truth.fraction(summed(truth, total, last))
    if truth.is_compound_poisson() {
      before.plus(added).equals(after) and after.is_zero() == (before.is_zero() and added.is_zero())
    }
  } by {
    if truth.is_compound_poisson() {
      above_splits(truth, total, last - 1)
      ratio.with_one_bottom(
        truth.fraction(summed(truth, total, last - 1)),
        truth.fraction(truth.chance(min(total, truth.largest()), last)),
      )
    }
  }
}

proof fn larger_claim_decays(truth: Truth, total: Int) {
  require truth.is_compound_poisson(), total >= 0

  spec limit = min(total, truth.largest())
  spec no_larger = truth.fraction(truth.up_to(limit, truth.horizon))
  claim exponential.is_decay(no_larger, truth.fraction(truth.rate_above(total)))
  claim no_larger.complement() == truth.fraction(summed(truth, total, total))
}
