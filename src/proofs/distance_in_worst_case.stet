// Derives from the recursion's two equations what `distance_in_worst_case` relies on: far enough
// out, a bound on the tail keeps halving.
part of threshold

// The sum of Q after a total, with claims of every size.
spec fn all_after(truth: Truth, total: Int) -> Int {
  tail.others_after(truth, truth.largest(), total)
}

proof fn no_size_is_above_largest(truth: Truth, total: Int, count: Int) {
  require truth.is_compound(), 0 <= count <= truth.rates.size, total <= truth.horizon
  decreases count

  spec limit = truth.largest()
  spec claims = tail.mean_of(truth, limit, count, :claims)
  claim tail.mean_of(truth, limit, count, :steps) <= limit * claims
  claim every measure: Measure {
    tail.crossing_of(truth, limit, total, count, measure)
      <= tail.mean_of(truth, limit, count, measure) * tail.latest(truth, limit, total, limit)
  }

  if count > 0 {
    no_size_is_above_largest(truth, total, count - 1)
    each = truth.rates[count - 1]
    theory.others_up_to_grows(truth, limit, total - limit, total - each.size)
  }
}

proof fn all_after_is_a_chance(truth: Truth, total: Int) {
  require truth.is_compound(), total <= truth.horizon
  claim 0 <= all_after(truth, total) <= truth.scale
  claim truth.dispersion(truth.largest()) == truth.scale * truth.scale
  claim tail.whole_mean(truth, truth.largest(), :claims) == truth.rate_above(0)

  limit = truth.largest()
  theory.none_above(truth, truth.rates.size, limit)
  tail.rates_split(truth, limit, truth.rates.size)
  tail.others_add_up(truth, limit, truth.horizon)
  tail.crossing_is_positive(truth, limit, truth.horizon, truth.rates.size, :claims)
  prove truth.scale * truth.scale * truth.others_up_to(limit, truth.horizon)
    <= truth.scale * truth.scale * truth.scale
}

// Says whether the total is past twice the average count of the largest claims.
spec fn is_far_out(truth: Truth, total: Int) -> Bool {
  0 <= total <= truth.horizon and 2 * truth.largest() * truth.rate_above(0) <= total * truth.scale
}

proof fn tail_is_half_of_others(truth: Truth, total: Int) {
  require truth.is_compound(), is_far_out(truth, total)

  spec limit = truth.largest()
  claim 2 * truth.above(total) <= all_after(truth, total - limit)

  tail.rest_adds_up(truth, limit, total)
  no_size_is_above_largest(truth, total, truth.rates.size)
  all_after_is_a_chance(truth, total - limit)
  (mean, before) = (tail.whole_mean(truth, limit, :steps), all_after(truth, total - limit))
  prove (total + 1) * truth.scale * truth.above(total) <= mean * before
  prove 2 * mean <= (total + 1) * truth.scale
}

proof fn others_fall(truth: Truth, total: Int) {
  require truth.is_compound(), is_far_out(truth, total)

  spec limit = truth.largest()
  spec before = all_after(truth, total - limit)
  claim truth.scale * truth.scale * before
    <= 2 * truth.dispersion(0) * (before - all_after(truth, total))

  tail.rest_adds_up(truth, limit, total)
  no_size_is_above_largest(truth, total, truth.rates.size)
  all_after_is_a_chance(truth, total - limit)
  tail_is_half_of_others(truth, total)
  (one, recent) = (truth.scale * truth.scale, tail.latest(truth, limit, total, limit))
  prove tail.rest_of(truth, limit, total) == truth.above(total)
  prove before == all_after(truth, total) + recent
  prove tail.whole_crossing(truth, limit, total, :claims) <= truth.rate_above(0) * recent
  prove truth.contagion * tail.whole_crossing(truth, limit, total, :claims)
    <= truth.contagion * (truth.rate_above(0) * recent)
  prove one * (2 * truth.above(total)) <= one * before
}

proof fn others_keep_falling(truth: Truth, first: Int, claims: Int) {
  spec limit = truth.largest()
  spec last = first + claims * limit

  require truth.is_compound(), claims >= 0, is_far_out(truth, first + limit), last <= truth.horizon
  decreases claims

  claim claims * (truth.scale * truth.scale) * all_after(truth, last)
    <= 2 * truth.dispersion(0) * (all_after(truth, first) - all_after(truth, last))

  if claims > 0 {
    others_keep_falling(truth, first, claims - 1)
    prove first + limit <= last
    prove (first + limit) * truth.scale <= last * truth.scale
    others_fall(truth, last)
    theory.others_up_to_grows(truth, limit, last - limit, last)
    prove claims * (truth.scale * truth.scale) * all_after(truth, last)
      <= claims * (truth.scale * truth.scale) * all_after(truth, last - limit)
  }
}

proof fn others_halve(truth: Truth, first: Int, claims: Int, halvings: Int) {
  spec limit = truth.largest()
  spec last = first + halvings * claims * limit

  require truth.is_compound(), halvings >= 0, is_far_out(truth, first + limit)
  require last + limit <= truth.horizon, claims > 0
  require 2 * truth.dispersion(0) <= claims * (truth.scale * truth.scale)
  decreases halvings

  claim ratio.two_to(halvings) * all_after(truth, last) <= truth.scale

  all_after_is_a_chance(truth, last)
  if halvings > 0 {
    middle = first + (halvings - 1) * claims * limit
    prove first <= middle <= last and last == middle + claims * limit
    others_halve(truth, first, claims, halvings - 1)
    others_keep_falling(truth, middle, claims)
    (before, after) = (all_after(truth, middle), all_after(truth, last))

    // That many claims are enough to halve it.
    prove 2 * after <= before
  }
}

proof fn tail_halves(truth: Truth, start: Int, per_halving: Int, halvings: Int) {
  spec limit = truth.largest()
  spec total = (start + per_halving * halvings) * limit

  require truth.is_compound(), start >= 0, per_halving > 0, halvings >= 0, total <= truth.horizon
  require truth.fraction(truth.rate_above(0)).scaled(1).is_at_most(ratio.whole(start))
  require truth.product(truth.dispersion(0)).scaled(1).is_at_most(ratio.whole(per_halving))

  claim truth.fraction(truth.above(total)).is_at_most(ratio.binary(1, -halvings))

  prove 2 * truth.rate_above(0) <= start * truth.scale
  others_halve(truth, start * limit - limit, per_halving, halvings)
  tail_is_half_of_others(truth, total)
}

proof fn power_is_below(x: Float, halvings: Int) {
  require not x.is_zero(), -halvings <= x.exponent + 63
  claim ratio.binary(1, -halvings).is_at_most(x.value())

  ratio.binary_in_finer_units(1, x.exponent + 63, x.exponent)
  ratio.with_one_exponent(1 << 63, x.mantissa, x.exponent)
  ratio.binary_in_finer_units(1, x.exponent + 63, -halvings)
  ratio.with_one_exponent(1, 1 << (x.exponent + 63 + halvings), -halvings)
}
