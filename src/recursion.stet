// Panjer's recursion, which goes through the totals in order. With totals and sizes in steps,
//
//   P(0)     = e^-(the sum of the rates)
//   P(total) = (the sum, over the sizes, of size * rate * P(total - size)) / total
//
// Nothing in it is subtracted, so rounding every operation down gives a lower bound, and rounding
// every one up gives an upper bound.
import ./bounds { Bounds }
import ./convolution { Column, Factor, Factors }
import ./float { Direction, Float }
import ./poisson
import ./rates { Rates }

// Old probabilities are dropped at least this many at a time.
const drop_batch = 1024

// A total's probability, and the chance of that total or less.
pub data Row { probability: Bounds, at_most: Bounds }

pub type Recursion {
  pub readonly rates: read Rates,
  lower: Side,
  upper: Side,
  size_limit: Int,
  // The total that has been reached, and its chances.
  pub readonly total: Int = 0,
  pub readonly row: Row,
}

pub fn Recursion.new(rates: Rates) -> Recursion {
  start = poisson.chance_of_none(rates.overall)
  row = Row { probability: start, at_most: start }
  lower = Side.new(rates, start, :down)
  upper = Side.new(rates, start, :up)
  Recursion { rates, lower, upper, size_limit: rates.largest_size(), row }
}

// Moves on to the next total.
pub fn Recursion.advance(edit self) {
  @total += 1
  reach = @reach()
  probability = Bounds { low: @lower.next(@total, reach), high: @upper.next(@total, reach) }
  @row = Row {
    probability,
    at_most: @row.at_most.plus(probability).intersection(bounds.any_chance),
  }
}

// From here on, each probability only counts the years with no claim above the current total. That
// was already so of the earlier ones.
pub fn Recursion.exclude_larger_claims(edit self) { @size_limit = @reach() }

// No claim that's larger than this has a part in the current total.
pub fn Recursion.reach(self) -> Int { min(@total, @size_limit) }

// Returns the upper bound on the probability of the total that's `back` steps before this one.
pub fn Recursion.earlier_high(self, back: Int) -> Float {
  require 0 <= back < @reach()

  @upper.history.from_end(back)
}

// The recursion for one of the two bounds. Its history holds the latest probabilities.
type Side { direction: Direction, factors: Factors, history: Column }

fn Side.new(rates: Rates, start: Bounds, direction: Direction) -> Side {
  factors = rates.by_size.map(each => {
    Factor { size: each.size, value: each.rate.times(bounds.whole(each.size)).end(direction) }
  })

  var history = Column.new()
  history.push(start.end(direction))

  // allow(slow-guard): the order of the sizes is checked once for each run of the recursion.
  Side { direction, factors: Factors.new(factors), history }
}

fn Side.next(edit self, total: Int, reach: Int) -> Float {
  sum = @factors.convolve(@history, reach, @direction)
  probability = sum.over(Float.of(u64(total)), @direction)

  // The history only gets this far ahead of the reach once the reach has stopped growing.
  if @history.size() >= 2 * reach + drop_batch { @history.keep_last(reach) }
  @history.push(probability)
  probability
}
