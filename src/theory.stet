// What the claims mean by the true probabilities. None of this is built into a program.
//
// They aren't fractions, and there's no end to them, so a Truth stands in for them: a table of
// fractions that ends at a horizon, past every total that an Int can hold. To get one, run Panjer's
// recursion exactly, from the start that makes the table add up to 1. As the horizon grows, such
// tables close in on the true probabilities, and meet `is_compound` from some point on. So
// bounds that hold every Truth hold the true probabilities too.
part old_names

import ./count { is_chance_of_none }
import ./exponential
import ./ratio { Ratio }

// Claims of `size` steps come `rate` times a year, on average.
pub spec data TrueRate { size: Int, rate: Int } where size > 0 and rate > 0

// A sum over the sizes may count each claim's steps, or just the claims.
pub spec type Measure = steps | claims

// Each rate and chance is a whole number, of which `scale` make one, and so is the contagion.
pub spec data Truth {
  scale: Int,
  step: Int,
  rates: List<TrueRate>,
  horizon: Int,
  chances: List<List<Int>>,
  contagion: Int = 0,
  chances_of_others: List<List<Int>> = [],
} where scale > 0 and step > 0 and horizon >= Int.max_value() and contagion >= 0

pub spec fn Truth.is_compound_poisson(self) -> Bool { @contagion == 0 and @is_compound() }

pub spec fn Truth.is_compound(self) -> Bool {
  opaque
  (every each in @rates { each.size <= @largest() })
    and @up_to(@largest(), @horizon) == @scale
    and every limit in 0..=@largest() { @is_right_within(limit) }
}

pub spec fn Truth.is_right_within(self, limit: Int) -> Bool {
  // A total of 0 means no claim at all.
  @is_chance_of_none_above(0, @chance(limit, 0))
    // Panjer's equation gives each later total.
    and (every total in 1..=@horizon {
      total * @scale * @chance(limit, total) == @inflow_in(limit, total, :steps)
    })
    // A claim is a sign of a bad year, unless there's no contagion.
    and (every total in 0..=@horizon { @others_follow(limit, total) })
    // The limit makes no difference to a total that's within it.
    and (every total in 0..=limit {
      @chance(limit, total) == @probability(total)
        and @others(limit, total) == @others(@largest(), total)
    })
    // The totals add up to the chance of no claim above the limit.
    and @is_chance_of_none_above(limit, @up_to(limit, @horizon))
    and @up_to(limit, @horizon) <= @scale
}

pub spec fn Truth.is_chance_of_none_above(self, size: Int, chance: Int) -> Bool {
  is_chance_of_none(@fraction(chance), @fraction(@rate_above(size)), @fraction(@contagion))
}

// This is the second equation in src/recursion.stet. The two together are Panjer's equation for a
// negative binomial count.
pub spec fn Truth.others_follow(self, limit: Int, total: Int) -> Bool {
  opaque
  @dispersion(0) * @others(limit, total)
    == @scale * @scale * @chance(limit, total) + @contagion * @inflow_in(limit, total, :claims)
}

// 1 + the contagion times the rate of claims above `size`, of which `scale` squared make one.
pub spec fn Truth.dispersion(self, size: Int) -> Int {
  claim result > 0

  @scale * @scale + @contagion * @rate_above(size)
}

// The chance of this many steps, in a year with no claim above `limit` steps.
pub spec fn Truth.chance(self, limit: Int, total: Int) -> Int {
  opaque

  claim result >= 0 and (total >= 0 or result == 0)

  row = @chances.get(limit) else return 0
  max(row.get(total) else 0, 0)
}

// The chance of this many steps or fewer, in such a year.
pub spec fn Truth.up_to(self, limit: Int, total: Int) -> Int {
  claim result >= @chance(limit, total)
  decreases max(total + 1, 0)

  if total < 0 { 0 } else { @up_to(limit, total - 1) + @chance(limit, total) }
}

// The chance that the other claims in a given claim's year make this many steps, and that none of
// them is above `limit`.
pub spec fn Truth.others(self, limit: Int, total: Int) -> Int {
  opaque

  claim result >= 0 and (total >= 0 or result == 0)
  claim @contagion != 0 or result == @chance(limit, total)

  if @contagion == 0 { return @chance(limit, total) }
  row = @chances_of_others.get(limit) else return 0
  max(row.get(total) else 0, 0)
}

pub spec fn Truth.others_up_to(self, limit: Int, total: Int) -> Int {
  claim result >= @others(limit, total)
  decreases max(total + 1, 0)

  if total < 0 { 0 } else { @others_up_to(limit, total - 1) + @others(limit, total) }
}

// The sum over the sizes in an equation of src/recursion.stet. In steps it's that of the first, and
// in claims that of the second.
pub spec fn Truth.inflow_in(self, limit: Int, total: Int, measure: Measure) -> Int {
  @rates.sum(each => each.flow_in(limit, measure) * @others(limit, total - each.size))
}

// How many steps or claims this size brings in a year, on average, or 0 if it's above `limit`.
pub spec fn TrueRate.flow_in(self, limit: Int, measure: Measure) -> Int {
  if @size <= limit { @weight(measure) } else { 0 }
}

pub spec fn TrueRate.weight(self, measure: Measure) -> Int {
  claim result > 0

  if measure is :steps { @size * @rate } else { @rate }
}

pub spec fn Truth.rate_above(self, limit: Int) -> Int { @rate_from(0, limit) }

// The sum of the rates above `limit`, from the one at index `at` on.
pub spec fn Truth.rate_from(self, at: Int, limit: Int) -> Int {
  claim result >= 0
  decreases max(@rates.size - at, 0)

  each = @rates.get(at) else return 0
  @rate_from(at + 1, limit) + if each.size > limit { each.rate } else { 0 }
}

pub spec fn Truth.largest(self) -> Int { @rates.last()?.size else 0 }

pub spec fn Truth.fraction(self, n: Int) -> Ratio { Ratio { top: max(n, 0), bottom: @scale } }

// The same, for a rate times a chance.
pub spec fn Truth.product(self, n: Int) -> Ratio {
  Ratio { top: max(n, 0), bottom: @scale * @scale }
}

pub spec fn Truth.probability(self, total: Int) -> Int { @chance(@largest(), total) }

pub spec fn Truth.at_most(self, total: Int) -> Int { @up_to(@largest(), total) }

pub spec fn Truth.above(self, total: Int) -> Int { @scale - @at_most(total) }

// The chances that a user asks about. Each `chance_of_…` takes amounts of money, where the
// functions above take numbers of steps.
pub spec fn Truth.chance_of_exactly(self, amount: Int) -> Ratio {
  @fraction(if amount % @step == 0 { @probability(amount / @step) } else { 0 })
}

pub spec fn Truth.chance_of_at_most(self, amount: Int) -> Ratio {
  @fraction(@at_most(amount / @step))
}

pub spec fn Truth.chance_of_more_than(self, amount: Int) -> Ratio {
  @fraction(@above(amount / @step))
}

pub spec fn Truth.chance_of_between(self, lowest: Int, highest: Int) -> Ratio {
  @fraction(@in_band(lowest, highest))
}

// Adds up the chance of every amount of money from `lowest` to `highest`, even if it can't happen.
pub spec fn Truth.in_band(self, lowest: Int, highest: Int) -> Int {
  decreases max(highest - lowest + 1, 0)

  if highest < lowest { return 0 }
  @in_band(lowest, highest - 1) + @chance_of_exactly(highest).top
}

pub proof fn band_in_steps(truth: Truth, lowest: Int, highest: Int) {
  require 0 <= lowest <= highest
  claim truth.in_band(lowest, highest)
    == truth.at_most(highest / truth.step) - truth.at_most(lowest.ceil_div(truth.step) - 1)
  decreases highest - lowest

  if lowest < highest { band_in_steps(truth, lowest, highest - 1) }
}

pub proof fn up_to_grows(truth: Truth, limit: Int, first: Int, last: Int) {
  require first <= last
  claim truth.up_to(limit, first) <= truth.up_to(limit, last)
}

pub proof fn others_up_to_grows(truth: Truth, limit: Int, first: Int, last: Int) {
  require first <= last
  claim truth.others_up_to(limit, first) <= truth.others_up_to(limit, last)
}

// What `is_compound` says of one limit and one total.
pub proof fn facts_at(truth: Truth, limit: Int, total: Int) {
  require truth.is_compound(), 0 <= limit <= truth.largest(), 0 <= total <= truth.horizon
  claim total == 0
    or total * truth.scale * truth.chance(limit, total) == truth.inflow_in(limit, total, :steps)
  claim truth.others_follow(limit, total)
  claim truth.up_to(limit, total) <= truth.up_to(limit, truth.horizon) <= truth.scale
  claim if total <= limit {
    truth.chance(limit, total) == truth.probability(total)
      and truth.up_to(limit, total) == truth.at_most(total)
  }
}

pub proof fn same_within_reach(truth: Truth, limit: Int, total: Int) {
  require truth.is_compound(), 0 <= limit <= truth.largest(), 0 <= total <= truth.horizon

  spec reach = min(total, limit)
  claim truth.up_to(reach, total) == truth.up_to(limit, total)
  claim every n in 0..=total { truth.chance(reach, n) == truth.chance(limit, n) }
  claim every n in 0..=total { truth.others(reach, n) == truth.others(limit, n) }
}

pub proof fn none_above(truth: Truth, count: Int, limit: Int) {
  require 0 <= count <= truth.rates.size, every i in 0..count { truth.rates[i].size <= limit }
  claim truth.rate_from(count, limit) == truth.rate_above(limit)
}

pub proof fn above_follows(truth: Truth, total: Int) {
  require truth.is_compound(), 0 <= total <= truth.horizon

  spec above = truth.fraction(truth.above(total))
  claim truth.above(total) >= 0
  claim truth.fraction(truth.at_most(total)).complement().equals(above)
  claim above.plus(truth.fraction(truth.probability(total)))
    .equals(truth.fraction(truth.above(total - 1)))
}

pub proof fn complement_of(truth: Truth, n: Int) {
  require n >= 0
  claim truth.fraction(n).complement() == truth.fraction(truth.scale - n)
}

pub proof fn dispersion_is_exact(truth: Truth, size: Int) {
  claim count.exact_dispersion(
    truth.fraction(truth.rate_above(size)),
    truth.fraction(truth.contagion),
  ) == truth.product(truth.dispersion(size))
}

// A check on the definition, by the one Truth that's short enough to write down.
pub proof fn nothing_to_pay_is_a_truth() {
  spec truth = Truth { scale: 1, step: 1, rates: [], horizon: Int.max_value(), chances: [[1]] }
  claim truth.is_compound_poisson()

  exponential.nothing_decays()
}
