// Terms and lemmas for the proof of the search. Its totals are in steps.
part of threshold

spec fn holds_tail(above: Bounds, rates: Rates, total: Int) -> Bool {
  every truth: Truth {
    if rates.allow(truth) { above.holds(truth.fraction(truth.above(total))) }
  }
}

spec fn holds_tails(tails: [Bounds], rates: Rates, first: Int) -> Bool {
  every i in 0..tails.size { holds_tail(tails[i], rates, first + i) }
}

spec fn surely_does(rates: Rates, chance: Bounds, total: Int) -> Bool {
  every truth: Truth {
    if rates.allow(truth) { chance.low.is_bound(truth.fraction(truth.above(total)), :up) }
  }
}

// Says whether the total before `first`, if there is one, is surely exceeded too often.
spec fn may_skip(rates: Rates, chance: Bounds, first: Int) -> Bool {
  first == 0 or every truth: Truth {
    if rates.allow(truth) {
      not chance.high.is_bound(truth.fraction(truth.above(first - 1)), :up)
    }
  }
}

proof fn skips_a_total(recursion: Recursion, chance: Bounds, needed: Float) {
  require recursion.has_all_claims(), recursion.row.at_most.high < needed
  require needed.is_bound(chance.high.value().complement(), :down)
  claim may_skip(recursion.rates, chance, recursion.total + 1)

  total = recursion.total
  float.order_is_by_value(needed, recursion.row.at_most.high)
  prove every truth: Truth {
    if recursion.rates.allow(truth) {
      not chance.high.is_bound(truth.fraction(truth.above(total)), :up)
    }
  } by {
    theory.complement_of(truth, truth.above(total))
    ratio.excess_grows(
      ratio.whole(1),
      chance.high.value(),
      ratio.whole(1),
      truth.fraction(truth.above(total)),
    )
  }
}

proof fn skips_earlier_totals(recursion: Recursion, chance: Bounds) {
  require recursion.has_all_claims(), recursion.row.probability.low > chance.high
  claim may_skip(recursion.rates, chance, recursion.total)

  total = recursion.total
  float.order_is_by_value(recursion.row.probability.low, chance.high)
  prove every truth: Truth {
    if recursion.rates.allow(truth) {
      not chance.high.is_bound(truth.fraction(truth.above(total - 1)), :up)
    }
  } by {
    theory.above_follows(truth, total)
    ratio.with_one_bottom(
      truth.fraction(truth.probability(total)),
      truth.fraction(truth.above(total - 1)),
    )
  }
}

proof fn tails_fall(truth: Truth, first: Int, last: Int) {
  require first <= last
  claim truth.fraction(truth.above(last)).is_at_most(truth.fraction(truth.above(first)))
}

proof fn skips_a_likely_tail(rates: Rates, chance: Bounds, above: Bounds, total: Int) {
  require holds_tail(above, rates, total), above.low > chance.high
  claim may_skip(rates, chance, total)

  float.order_is_by_value(above.low, chance.high)
  prove every truth: Truth {
    if rates.allow(truth) {
      not chance.high.is_bound(truth.fraction(truth.above(total - 1)), :up)
    }
  } by {
    tails_fall(truth, total - 1, total)
  }
}

proof fn later_total_does_too(rates: Rates, chance: Bounds, first: Int, last: Int) {
  require first <= last, surely_does(rates, chance, first)
  claim surely_does(rates, chance, last)

  prove every truth: Truth {
    if rates.allow(truth) { chance.low.is_bound(truth.fraction(truth.above(last)), :up) }
  }
}

proof fn skips_tails(rates: Rates, chance: Bounds, tails: [Bounds], first: Int, count: Int) {
  require first >= 0, may_skip(rates, chance, first), holds_tails(tails, rates, first)
  require 0 <= count <= tails.size, every i in 0..count { tails[i].low > chance.high }
  claim may_skip(rates, chance, first + count)

  if count > 0 { float.order_is_by_value(tails[count - 1].low, chance.high) }
}

spec fn includes_threshold(found: Threshold, rates: Rates, chance: Bounds) -> Bool {
  every truth: Truth, exact: Ratio {
    if rates.allow(truth) and chance.holds(exact) { found.includes_that_of(truth, exact) }
  }
}

proof fn range_includes_threshold(
  found: Threshold,
  rates: Rates,
  chance: Bounds,
  low: Int,
  high: Int,
) {
  require 0 <= low <= high, low % rates.step == 0
  require (found is :exactly(total) and low == total and high == total)
    or (found is :between(a, b) and low == a and high == b)
  require may_skip(rates, chance, low / rates.step), surely_does(rates, chance, high / rates.step)
  claim includes_threshold(found, rates, chance)

  last = low / rates.step - 1
  prove every truth: Truth, exact: Ratio, total: Int {
    if rates.allow(truth) and chance.holds(exact) and 0 <= total < low {
      not truth.chance_of_more_than(total).is_at_most(exact)
    }
  } by {
    theory.up_to_grows(truth, truth.largest(), total / rates.step, last)
    ratio.with_one_bottom(truth.fraction(truth.above(last)), truth.chance_of_more_than(total))
  }
}

proof fn tie_includes_threshold(
  found: Threshold,
  rates: Rates,
  chance: Bounds,
  tails: [Bounds],
  first: Int,
  highest: Int,
) {
  require first >= 0, may_skip(rates, chance, first), holds_tails(tails, rates, first)
  require is_tie(found, tails, chance, first, highest, rates.step),
    surely_does(rates, chance, highest)
  claim includes_threshold(found, rates, chance)

  if found is :between(low, high) {
    skips_tails(rates, chance, tails, first, low / rates.step - first)
    range_includes_threshold(found, rates, chance, low, high)
  }
}

proof fn choice_includes_threshold(
  found: Threshold,
  rates: Rates,
  chance: Bounds,
  tails: [Bounds],
  first: Int,
) {
  spec low = match found {
    :exactly(total) => total
    :between(lowest, _) => lowest
  }

  spec high = match found {
    :exactly(total) => total
    :between(_, highest) => highest
  }

  require first >= 0, may_skip(rates, chance, first), holds_tails(tails, rates, first)
  require low <= high, low % rates.step == 0
  require are_candidates(tails, chance, low / rates.step - first, high / rates.step - first)

  claim includes_threshold(found, rates, chance)

  last = tails[high / rates.step - first]
  skips_tails(rates, chance, tails, first, low / rates.step - first)
  float.order_is_by_value(last.high, chance.low)
  prove holds_tail(last, rates, high / rates.step)
  range_includes_threshold(found, rates, chance, low, high)
}
