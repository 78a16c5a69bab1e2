// Panjer's recursion, which goes through the totals in order. With totals and sizes in steps,
//
//   P(0)     = e^-(the sum of the rates)
//   P(total) = (the sum, over the sizes, of size * rate * P(total - size)) / total
//
// Nothing in it is subtracted, so rounding every operation down gives a lower bound, and rounding
// every one up gives an upper bound.
import ./bounds { Bounds }
import ./float { Float }
import ./poisson
import ./rates { Rates }

// A total's probability, and the chance of that total or less.
pub data Row { probability: Bounds, at_most: Bounds }

pub type Recursion {
  pub readonly rates: read Rates,
  history: List<Bounds>,
  size_limit: Int,
  // The total that has been reached, and its chances.
  pub readonly total: Int = 0,
  pub readonly row: Row,
}

pub fn Recursion.new(rates: Rates) -> Recursion {
  start = poisson.chance_of_none(rates.overall)
  row = Row { probability: start, at_most: start }
  Recursion { rates, history: [start], size_limit: rates.largest_size(), row }
}

// Moves on to the next total.
pub fn Recursion.advance(edit self) {
  @total += 1
  var sum = bounds.zero
  for each in @rates.by_size {
    if each.size > @reach() { break }
    sum = sum.plus(each.rate.times(bounds.whole(each.size)).times(@history[@total - each.size]))
  }

  probability = sum.over(bounds.whole(@total))
  @history.push(probability)
  @row = Row {
    probability,
    at_most: @row.at_most.plus(probability).intersection(bounds.any_chance),
  }
}

// From here on, each probability only counts the years with no claim above the current total. That
// was already so of the earlier ones.
pub fn Recursion.exclude_larger_claims(edit self) { @size_limit = @reach() }

// No claim that's larger than this has a part in the current total.
pub fn Recursion.reach(self) -> Int { min(@total, @size_limit) }

// Returns the upper bound on the probability of the total that's `back` steps before this one.
pub fn Recursion.earlier_high(self, back: Int) -> Float {
  require 0 <= back < @reach()

  @history[@total - back].high
}
