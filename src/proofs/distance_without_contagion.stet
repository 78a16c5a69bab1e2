// Derives from Panjer's equation what `distance_without_contagion` relies on: the chance of a total
// is at least that of getting there by one large claim on top of a small total.
part of threshold

// Totals and claims up to `limit` are small. Each `count` below takes that many of the sizes.
spec data Split { truth: Truth, limit: Int } where limit >= 0

spec fn Split.small_total(self, total: Int) -> Int {
  claim result >= 0

  if total <= @limit { @truth.probability(total) } else { 0 }
}

spec fn Split.large_rate(self, at: Int) -> Int {
  claim result >= 0

  each = @truth.rates.get(at) else return 0
  if each.size > @limit { each.rate } else { 0 }
}

spec fn Split.small_flow(self, at: Int) -> Int {
  claim result >= 0

  each = @truth.rates.get(at) else return 0
  each.flow_in(@limit, :steps)
}

spec fn Split.size(self, at: Int) -> Int {
  claim result > 0

  @truth.rates.get(at)?.size else 1
}

spec fn Split.large_rates(self, count: Int) -> Int {
  claim result >= 0

  if count <= 0 { 0 } else { @large_rates(count - 1) + @large_rate(count - 1) }
}

// The chance of this total by one large claim on top of a small total.
spec fn Split.by_one(self, total: Int, count: Int) -> Int {
  if count <= 0 { return 0 }
  at = count - 1
  @by_one(total, at) + @large_rate(at) * @small_total(total - @size(at))
}

// The same, for this total or less.
spec fn Split.up_to_by_one(self, total: Int, count: Int) -> Int {
  if count <= 0 { return 0 }
  at = count - 1
  @up_to_by_one(total, at) + @large_rate(at) * @truth.at_most(min(total - @size(at), @limit))
}

// The part of Panjer's sum that's a large claim after a small total.
spec fn Split.large_after_small(self, total: Int, count: Int) -> Int {
  if count <= 0 { return 0 }
  at = count - 1
  @large_after_small(total, at) + @size(at) * @large_rate(at) * @small_total(total - @size(at))
}

// The part that's a small claim after a small total.
spec fn Split.small_after_small(self, total: Int, count: Int) -> Int {
  claim result >= 0

  if count <= 0 { return 0 }
  at = count - 1
  @small_after_small(total, at) + @small_flow(at) * @small_total(total - @size(at))
}

// The part that's a small claim after one of the first `large` large ones.
spec fn Split.small_after_large(self, total: Int, large: Int, count: Int) -> Int {
  if count <= 0 { return 0 }
  at = count - 1
  @small_after_large(total, large, at) + @small_flow(at) * @by_one(total - @size(at), large)
}

proof fn claims_commute(split: Split, total: Int, at: Int, count: Int) {
  require at >= 0
  claim split.small_after_large(total, at + 1, count)
    == split.small_after_large(total, at, count)
      + split.large_rate(at) * split.small_after_small(total - split.size(at), count)
  claim split.small_after_large(total, 0, count) == 0

  if count > 0 { claims_commute(split, total, at, count - 1) }
}

proof fn small_totals_need_small_claims(split: Split, total: Int) {
  spec truth = split.truth

  require truth.is_compound_poisson(), total <= truth.horizon

  claim total * truth.scale * split.small_total(total)
    <= split.small_after_small(total, truth.rates.size)

  if 0 < total <= split.limit { tail.whole_inflow(truth, truth.largest(), total, :steps) }
}

proof fn parts_cover_one_claim(split: Split, total: Int, count: Int) {
  spec truth = split.truth

  require truth.is_compound_poisson(), total <= truth.horizon, count >= 0
  decreases count

  claim total * truth.scale * split.by_one(total, count)
    <= split.small_after_large(total, count, truth.rates.size)
      + truth.scale * split.large_after_small(total, count)

  at = max(count - 1, 0)
  claims_commute(split, total, at, truth.rates.size)
  if count > 0 {
    parts_cover_one_claim(split, total, at)
    rest = total - split.size(at)
    small_totals_need_small_claims(split, rest)
  }
}

proof fn parts_are_in_inflow(split: Split, total: Int, large: Int, count: Int) {
  spec truth = split.truth

  require 0 <= count <= truth.rates.size,
    large >= 0,
    truth.contagion == 0,
    every each in truth.rates { each.size <= truth.largest() }
  require every each in truth.rates {
    split.by_one(total - each.size, large) <= truth.scale * truth.probability(total - each.size)
  }

  claim split.small_after_large(total, large, count)
      + truth.scale * split.large_after_small(total, min(count, large))
    <= truth.scale * tail.inflow_of(truth, truth.largest(), total, count, :steps)

  if count > 0 {
    parts_are_in_inflow(split, total, large, count - 1)
    each = truth.rates[count - 1]
    rest = total - each.size
    prove split.small_flow(count - 1) * split.by_one(rest, large)
      <= split.small_flow(count - 1) * (truth.scale * truth.probability(rest))
  }
}

proof fn none_by_one_within(split: Split, total: Int, count: Int) {
  require total <= split.limit
  claim split.by_one(total, count) == 0 and split.up_to_by_one(total, count) == 0

  if count > 0 { none_by_one_within(split, total, count - 1) }
}

proof fn one_claim_is_a_way(split: Split, total: Int, count: Int) {
  spec truth = split.truth

  require truth.is_compound_poisson(), total <= truth.horizon, 0 <= count <= truth.rates.size
  decreases max(total, 0)

  claim split.by_one(total, count) <= truth.scale * truth.probability(total)

  if total <= split.limit {
    none_by_one_within(split, total, count)
  } else {
    prove every each in truth.rates {
      split.by_one(total - each.size, count) <= truth.scale * truth.probability(total - each.size)
    } by {
      one_claim_is_a_way(split, total - each.size, count)
    }

    parts_are_in_inflow(split, total, count, truth.rates.size)
    parts_cover_one_claim(split, total, count)
    tail.whole_inflow(truth, truth.largest(), total, :steps)
    theory.facts_at(truth, truth.largest(), total)
    prove total * truth.scale * split.by_one(total, count)
      <= total * truth.scale * (truth.scale * truth.probability(total))
  }
}

proof fn up_to_by_one_grows(split: Split, total: Int, count: Int) {
  claim split.up_to_by_one(total, count)
    == split.up_to_by_one(total - 1, count) + split.by_one(total, count)

  if count > 0 { up_to_by_one_grows(split, total, count - 1) }
}

proof fn one_claim_adds_up(split: Split, total: Int, count: Int) {
  spec truth = split.truth

  require truth.is_compound_poisson(),
    split.limit <= total <= truth.horizon,
    0 <= count <= truth.rates.size
  decreases total

  claim split.up_to_by_one(total, count)
    <= truth.scale * (truth.at_most(total) - truth.at_most(split.limit))

  if total == split.limit {
    none_by_one_within(split, total, count)
  } else {
    one_claim_adds_up(split, total - 1, count)
    one_claim_is_a_way(split, total, count)
    up_to_by_one_grows(split, total, count)
  }
}

proof fn one_claim_lowers_tail(split: Split, distance: Int, count: Int) {
  spec truth = split.truth
  spec above = truth.fraction(truth.above(split.limit))

  require truth.is_compound_poisson(), 0 <= distance <= truth.horizon - split.limit
  require 0 <= count <= truth.rates.size, every i in 0..count { truth.rates[i].size <= distance }

  spec passed = truth.fraction(split.large_rates(count)).times(above.complement())
  claim truth.fraction(truth.above(split.limit + distance)).is_at_most(above.excess_over(passed))

  total = split.limit + distance
  within = truth.at_most(split.limit)
  prove every n in 0..count + 1 {
    split.up_to_by_one(total, n) == split.large_rates(n) * within
  }

  one_claim_adds_up(split, total, count)
  drop = truth.fraction(truth.at_most(total) - within)
  prove passed.is_at_most(drop)
  ratio.with_one_bottom(above, drop)
  ratio.excess_grows(above, drop, above, passed)
}

spec fn large_rates_of(truth: Truth, limit: Int, count: Int) -> Ratio {
  truth.fraction(Split { truth, limit: max(limit, 0) }.large_rates(count))
}

spec fn holds_large_rates(sum: Bounds, rates: Rates, limit: Int, count: Int) -> Bool {
  every truth: Truth {
    if rates.allow(truth) { sum.holds(large_rates_of(truth, limit, count)) }
  }
}

proof fn next_large_rate(rates: Rates, limit: Int, at: Int) {
  require 0 <= at < rates.by_size.size, 0 <= limit < rates.by_size[at].size
  claim every truth: Truth {
    if rates.allow(truth) {
      large_rates_of(truth, limit, at)
        .plus(truth.fraction(truth.rates[at].rate))
        .equals(large_rates_of(truth, limit, at + 1))
    }
  } by {
    ratio.with_one_bottom(large_rates_of(truth, limit, at), truth.fraction(truth.rates[at].rate))
  }
}

proof fn one_claim_lowers_any_tail(rates: Rates, limit: Int, at: Int) {
  require 0 <= at < rates.by_size.size, limit >= 0, rates.is_poisson()

  spec distance = rates.by_size[at].size
  claim every truth: Truth {
    above = truth.fraction(truth.above(limit))
    passed = large_rates_of(truth, limit, at + 1).times(above.complement())
    if rates.allow(truth) and limit + distance <= Int.max_value() {
      truth.fraction(truth.above(limit + distance)).is_at_most(above.excess_over(passed))
    }
  } by {
    if rates.allow(truth) and limit + distance <= Int.max_value() {
      one_claim_lowers_tail(Split { truth, limit }, distance, at + 1)
    }
  }
}
