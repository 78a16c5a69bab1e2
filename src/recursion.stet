// Panjer's recursion, which goes through the totals in order. With totals and sizes in steps,
//
//   P(0)     = e^-(the sum of the rates)
//   P(total) = (the sum, over the sizes, of size * rate * P(total - size)) / total
//
// Nothing in it is subtracted, so rounding every operation down gives a lower bound, and rounding
// every one up gives an upper bound.
import ./bounds { Bounds }
import ./poisson
import ./rates { Rates }

pub type Recursion {
  rates: read Rates,
  history: List<Bounds>,
  // The total that has been reached, its probability, and the chance of that total or less.
  pub readonly total: Int,
  pub readonly probability: Bounds,
  pub readonly at_most: Bounds,
}

pub fn Recursion.new(rates: Rates) -> Recursion {
  start = poisson.chance_of_none(rates.overall)
  Recursion { rates, history: [start], total: 0, probability: start, at_most: start }
}

// Moves on to the next total.
pub fn Recursion.advance(edit self) {
  @total += 1
  var sum = bounds.zero
  for each in @rates.by_size {
    if each.size > @total { break }
    sum = sum.plus(each.rate.times(bounds.whole(each.size)).times(@history[@total - each.size]))
  }

  @probability = sum.over(bounds.whole(@total))
  @history.push(@probability)
  @at_most = @at_most.plus(@probability).intersection(bounds.any_chance)
}
