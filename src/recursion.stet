// Panjer's recursion, which goes through the totals in order. With totals and sizes in steps,
//
//   P(0)     = the chance of no claims
//   P(total) = (the sum, over the sizes, of size * rate * Q(total - size)) / total
//
// Q(total) is the chance that the other claims in a given claim's year add up to that total. With a
// Poisson count that's just P(total). With a contagion c, a claim is a sign of a bad year, and
//
//   Q(total) = (P(total) + c * (the sum, over the sizes, of rate * Q(total - size)))
//              / (1 + c * (the sum of the rates))
//
// Nothing in it is subtracted, so rounding every operation down gives a lower bound, and rounding
// every one up gives an upper bound.
part proofs/recursion

import ./bounds { Bounds }
import ./convolution { Column, Factor, Factors, Past }
import ./count
import ./float { Direction, Float }
import ./rates { Rate, Rates }
import ./ratio { Ratio }
import ./theory { Measure, Truth }

// Old probabilities are dropped at least this many at a time.
const drop_batch = 1024

// A total's probability, and the chance of that total or less.
pub type Row { pub readonly probability: Bounds, pub readonly at_most: Bounds }
  claim @at_most.high <= float.one

// Says whether these are the total's chances, in a year with no claim above `limit`.
pub spec fn Row.is_true(self, truth: Truth, limit: Int, total: Int) -> Bool {
  @probability.are_faithful(truth.fraction(truth.chance(limit, total)))
    and @at_most.are_faithful(truth.fraction(truth.up_to(limit, total)))
}

// Says whether these are the rows of `first` steps, `first` + 1 steps and so on.
pub spec fn are_true(rows: [Row], truth: Truth, first: Int) -> Bool {
  first >= 0 and every i in 0..rows.size { rows[i].is_true(truth, truth.largest(), first + i) }
}

pub type Recursion {
  pub readonly rates: read Rates,
  lower: Side,
  upper: Side,
  pub readonly size_limit: Int,
  // The total that has been reached, and its chances.
  pub readonly total: Int = 0,
  pub readonly row: Row,
}
  claim @total >= 0 and 0 <= @size_limit <= @rates.largest_size()
  claim @lower.direction is :down and @upper.direction is :up
  claim every truth: Truth {
    if @rates.allow(truth) {
      @row.is_true(truth, @size_limit, @total)
        and @lower.follows(truth, @size_limit, @total)
        and @upper.follows(truth, @size_limit, @total)
    }
  }

pub fn Recursion.new(rates: Rates) -> Recursion {
  claim identical(result.rates, rates)
    and result.total == 0
    and result.size_limit == rates.largest_size()

  start = count.chance_of_none(rates.overall, rates.contagion)
  prove every truth: Truth {
    if rates.allow(truth) { start.are_faithful(truth.fraction(truth.probability(0))) }
  } by {
    float.bound_on_zero(start.low, truth.fraction(truth.probability(0)))
  }

  row = Row { probability: start, at_most: start }
  lower = Side.new(rates, start, :down)
  upper = Side.new(rates, start, :up)
  Recursion { rates, lower, upper, size_limit: rates.largest_size(), row }
}

// Moves on to the next total.
pub fn Recursion.advance(edit self) {
  claim @total == old @total + 1
    and @size_limit == old @size_limit
    and identical(@rates, old @rates)

  @total += 1
  reach = min(@total, @size_limit)
  probability = Bounds { low: @lower.next(@total, reach), high: @upper.next(@total, reach) }
  at_most = @row.at_most.plus(probability).intersection(bounds.any_chance)
  prove every truth: Truth {
    if @rates.allow(truth) {
      at_most.are_faithful(truth.fraction(truth.up_to(@size_limit, @total)))
    }
  } by {
    theory.facts_at(truth, @size_limit, @total)
    before = truth.fraction(truth.up_to(@size_limit, @total - 1))
    now = truth.fraction(truth.chance(@size_limit, @total))
    prove probability.are_faithful(now)
    ratio.with_one_bottom(before, now)
    bounds.is_a_chance(truth.fraction(truth.up_to(@size_limit, @total)))
  }

  @row = Row { probability, at_most }
}

// From here on, each probability only counts the years with no claim above the current total. That
// was already so of the earlier ones.
pub fn Recursion.exclude_larger_claims(edit self) {
  claim @size_limit == (old self).reach() and @total == old @total and identical(@rates, old @rates)

  prove every truth: Truth {
    if @rates.allow(truth) {
      truth.up_to(@reach(), @total) == truth.up_to(@size_limit, @total)
        and every total in 0..=@total {
          truth.chance(@reach(), total) == truth.chance(@size_limit, total)
            and truth.others(@reach(), total) == truth.others(@size_limit, total)
        }
    }
  } by {
    theory.same_within_reach(truth, @size_limit, @total)
  }

  @size_limit = @reach()
}

pub spec fn Recursion.has_all_claims(self) -> Bool { @size_limit == @rates.largest_size() }

pub spec fn Recursion.is_at(self, rates: Rates, total: Int) -> Bool {
  identical(@rates, rates) and @has_all_claims() and @total == total
}

// Says whether these are the rows of the totals from `first` to the current one.
pub spec fn Recursion.has_given(self, rows: [Row], first: Int) -> Bool {
  first >= 0 and rows.size > 0 and first + rows.size - 1 == @total and every truth: Truth {
    if @rates.allow(truth) { are_true(rows, truth, first) }
  }
}

// No claim that's larger than this has a part in the current total.
pub fn Recursion.reach(self) -> Int { min(@total, @size_limit) }

// Returns the upper bound on Q, for the total that's `back` steps before this one.
pub fn Recursion.earlier_high(self, back: Int) -> Float {
  require 0 <= back < @reach()
  claim every truth: Truth {
    if @rates.allow(truth) {
      result.is_bound(truth.fraction(truth.others(@reach(), @total - back)), :up)
    }
  }

  @upper.history.from_end(back)
}

// The recursion for one of the two bounds. Its history holds the latest values of Q.
type Side { direction: Direction, factors: Factors, feedback: Feedback?, history: Column }

// What a side needs to get Q from P, if there's a contagion. Its factors are the plain rates.
type Feedback { factors: Factors, contagion: Float, dispersion: Float }

fn Feedback.new(rates: Rates, direction: Direction) -> Feedback {
  claim every truth: Truth {
    if rates.allow(truth) { result.is_true(truth, direction) }
  } by {
    theory.dispersion_is_exact(truth, 0)
  }

  factors = rates.by_size.map(each => Factor { size: each.size, value: each.rate.end(direction) })
  Feedback {
    // allow(slow-guard): the order of the sizes is checked once for each run of the recursion.
    factors: Factors.new(factors),
    contagion: rates.contagion.end(direction),
    dispersion: count.dispersion(rates.overall, rates.contagion).end(direction.opposite()),
  }
}

// Returns Q for the total after the history's last one, given its probability.
fn Feedback.others(
  self,
  probability: Float,
  history: Column,
  reach: Int,
  direction: Direction,
) -> Float {
  claim every truth: Truth, limit: Int, total: Int {
    if is_step(truth, limit, total, reach)
        and @is_true(truth, direction)
        and is_history(history, truth, limit, total - 1, direction)
        and probability.is_faithful(truth.fraction(truth.chance(limit, total)), direction) {
      result.is_faithful(truth.fraction(truth.others(limit, total)), direction)
    }
  } by {
    others_from_inflow(truth, limit, total)
  }

  sum = @factors.convolve(history, reach, direction)
  prove every truth: Truth, limit: Int, total: Int {
    if is_step(truth, limit, total, reach)
        and @is_true(truth, direction)
        and is_history(history, truth, limit, total - 1, direction) {
      sum.is_faithful(inflow_as_ratio(truth, limit, total, :claims), direction)
    }
  } by {
    sum_is_inflow(@factors, history, direction, sum, truth, limit, total, :claims)
  }

  probability.plus(@contagion.times(sum, direction), direction).over(@dispersion, direction)
}

fn Side.new(rates: Rates, start: Bounds, direction: Direction) -> Side {
  claim result.direction == direction
  claim every truth: Truth {
    if rates.allow(truth) and start.are_faithful(truth.fraction(truth.probability(0))) {
      result.follows(truth, truth.largest(), 0)
    }
  }

  factors = rates.by_size.map(each => factor_for(each, direction))
  feedback = if rates.is_poisson() { none } else { Feedback.new(rates, direction) }

  // allow(slow-guard): the order of the sizes is checked once for each run of the recursion.
  var side = Side { direction, factors: Factors.new(factors), feedback, history: Column.new() }
  prove every truth: Truth {
    if rates.allow(truth) {
      side.follows(truth, truth.largest(), -1) and is_step(truth, truth.largest(), 0, 0)
    }
  }

  side.remember(start.end(direction), 0)
  side
}

fn factor_for(each: Rate, direction: Direction) -> Factor {
  claim result.size == each.size
  claim every rate: Ratio {
    if each.rate.holds(rate) {
      result.value.is_bound(rate.times(ratio.whole(each.size)), direction)
    }
  }

  claim not result.value.is_zero()

  Factor { size: each.size, value: each.rate.times(bounds.whole(each.size)).end(direction) }
}

fn Side.next(edit self, total: Int, reach: Int) -> Float {
  claim @direction == old @direction
  claim every truth: Truth, limit: Int {
    if total >= 1
        and is_step(truth, limit, total, reach)
        and (old self).follows(truth, limit, total - 1) {
      result.is_faithful(truth.fraction(truth.chance(limit, total)), @direction)
        and @follows(truth, limit, total)
    }
  }

  sum = @factors.convolve(@history, reach, @direction)
  probability = sum.over(Float.of(u64(total)), @direction)
  prove every truth: Truth, limit: Int {
    if total >= 1 and is_step(truth, limit, total, reach) and @follows(truth, limit, total - 1) {
      probability.is_faithful(truth.fraction(truth.chance(limit, total)), @direction)
    }
  } by {
    sum_is_inflow(@factors, @history, @direction, sum, truth, limit, total, :steps)
    inflow_over_total(truth, limit, total)
  }

  @remember(probability, reach)
  probability
}

// Adds the next total to the history, given its probability.
inline fn Side.remember(edit self, probability: Float, reach: Int) {
  claim @direction == old @direction
  claim every truth: Truth, limit: Int, total: Int {
    if is_step(truth, limit, total, reach)
        and (old self).follows(truth, limit, total - 1)
        and probability.is_faithful(truth.fraction(truth.chance(limit, total)), @direction) {
      @follows(truth, limit, total)
    }
  }

  others = if @feedback is some(feedback) {
    feedback.others(probability, @history, reach, @direction)
  } else {
    probability
  }

  // The history only gets this far ahead of the reach once the reach has stopped growing.
  if @history.size() >= 2 * reach + drop_batch { @history.keep_last(reach) }
  @history.push(others)
}
