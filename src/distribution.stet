// The bounded probabilities of a range of totals.
import ./bounds { Bounds }
import ./float
import ./rates { Rates }
import ./ratio
import ./recursion { Recursion, Row, are_true }
import ./tail
import ./theory { Truth }

pub type Total = Int where it >= 0

// It can be asked about any total from `first` to `last`. Only multiples of `step` can happen.
pub type Distribution {
  pub readonly first: Total,
  pub readonly last: Total,
  pub readonly step: Int,
  rows: List<Row>,
  tails: List<Bounds>,
  rates: ProofOnly<Rates>,
} where step > 0
  claim @step == @rates.step and @tails.size == @rows.size
  claim every above in @tails { above.high <= float.one }
  claim every truth: Truth {
    if @rates.allow(truth) {
      are_true(@rows, truth, @first / @step) and tail.are_tails(@tails, truth, @first / @step)
    }
  }

// Says whether those may be the true probabilities of the portfolio that this came from.
pub spec fn Distribution.allows(self, truth: Truth) -> Bool { @rates.allow(truth) }

pub fn compute(rates: Rates, first: Total, last: Total) -> Distribution {
  require first <= last
  claim result.first == first and result.last == last
  claim every truth: Truth { result.allows(truth) == rates.allow(truth) }

  var recursion = Recursion.new(rates)
  tabulate(edit recursion, first, last)
}

// This is apart from `compute` so that a test can see how far the recursion went.
fn tabulate(edit recursion: Recursion, first: Total, last: Total) -> Distribution {
  require first <= last
  proved require recursion.has_all_claims() and recursion.total == 0
  claim result.first == first and result.last == last
  claim every truth: Truth { result.allows(truth) == (old recursion.rates).allow(truth) }

  rates = recursion.rates
  for _ in 0..first / rates.step { recursion.advance() }

  var rows: List<Row> = [recursion.row]
  for total in first / rates.step..last / rates.step {
    invariant recursion.is_at(rates, total) and recursion.has_given(rows, first / rates.step)

    recursion.advance()
    rows.push(recursion.row)
  }

  tails = tail.chances_above(rows, edit recursion, :distribution)
  Distribution { first, last, step: rates.step, rows, tails, rates: proof_only(rates) }
}

// Returns the chance that the year's claims add up to exactly this total.
pub fn Distribution.probability(self, total: Int) -> Bounds {
  require @first <= total <= @last
  claim every truth: Truth {
    if @allows(truth) { result.are_faithful(truth.chance_of_exactly(total)) }
  }

  claim result.high <= float.one

  if total % @step != 0 { return bounds.zero }

  // Wide rates can take the recursion's upper bound above 1.
  @rows[@index(total)].probability.intersection(bounds.any_chance)
}

// Returns the chance that they add up to this total or less.
pub fn Distribution.at_most(self, total: Int) -> Bounds {
  require @first <= total <= @last
  claim every truth: Truth {
    if @allows(truth) { result.are_faithful(truth.chance_of_at_most(total)) }
  }

  claim result.high <= float.one

  @rows[@index(total)].at_most
}

// Returns the chance that they add up to more than this total.
pub fn Distribution.above(self, total: Int) -> Bounds {
  require @first <= total <= @last
  claim every truth: Truth {
    if @allows(truth) { result.are_faithful(truth.chance_of_more_than(total)) }
  }

  claim result.high <= float.one

  @tails[@index(total)]
}

// Returns the chance that they add up to a total from `lowest` to `highest`, including both. It
// takes time in proportion to the steps between them.
pub fn Distribution.between(self, lowest: Int, highest: Int) -> Bounds {
  require @first <= lowest <= highest <= @last
  claim every truth: Truth {
    if @allows(truth) {
      result.are_faithful(truth.chance_of_between(lowest, highest))
    }
  } by {
    theory.band_in_steps(truth, lowest, highest)
    theory.facts_at(truth, truth.largest(), highest / @step)
    bounds.is_a_chance(truth.chance_of_between(lowest, highest))
  }

  claim result.high <= float.one

  // The totals are added up, because a difference of two `at_most` or two `above` would lose every
  // digit of a band that's far less likely than the totals on each side of it.
  (start, end) = (lowest.ceil_div(@step), highest / @step + 1)
  var sum = bounds.zero
  for total in start..end {
    invariant every truth: Truth {
      if @allows(truth) {
        sum.are_faithful(truth.fraction(truth.at_most(total - 1) - truth.at_most(start - 1)))
      }
    }

    probability = @rows[total - @first / @step].probability
    sum = sum.plus(probability)
    prove every truth: Truth {
      if @allows(truth) {
        sum.are_faithful(truth.fraction(truth.at_most(total) - truth.at_most(start - 1)))
      }
    } by {
      theory.up_to_grows(truth, truth.largest(), start - 1, total - 1)
      before = truth.fraction(truth.at_most(total - 1) - truth.at_most(start - 1))
      now = truth.fraction(truth.probability(total))
      prove probability.are_faithful(now)
      ratio.with_one_bottom(before, now)
    }
  }

  sum.intersection(bounds.any_chance)
}

fn Distribution.index(self, total: Total) -> Int { total / @step - @first / @step }
