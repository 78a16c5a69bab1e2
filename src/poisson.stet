// The chances that a Poisson count with a given average is zero, and that it isn't.
import ./bounds { Bounds }
import ./float { Float, half }

// With x at most a half, the last of this many terms is below x * 2^-64.
const series_terms = 17

// Returns e^-average.
pub fn chance_of_none(average: Bounds) -> Bounds {
  // e^x is e^(x / 2^n), squared n times.
  halvings = if average.high <= half { 0 } else { average.high.exponent + 65 }
  small = Bounds { low: average.low.scaled(-halvings), high: average.high.scaled(-halvings) }
  var growth = bounds.one.plus(exp_minus_one(small))
  for _ in 0..halvings { growth = growth.times(growth) }
  bounds.one.over(growth)
}

// Returns 1 - e^-average, without the cancellation that would turn a tiny chance into zero.
pub fn chance_of_some(average: Bounds) -> Bounds {
  if average.high > half { return chance_of_none(average).complement() }
  excess = exp_minus_one(average)
  excess.over(bounds.one.plus(excess))
}

// Returns e^x - 1, as x * (1 + x/2 * (1 + x/3 * (…))). All of its terms are positive, and
// fewer of them only make the bounds wider.
fn exp_minus_one(x: Bounds, terms: Int = series_terms) -> Bounds {
  require x.high <= half, terms >= 1

  // The innermost bracket stands for the rest of the series, which is at most 1 + 1/2 + 1/4 + ….
  var bracket = Bounds { low: float.one, high: Float.of(2) }
  for n in reverse 2..terms + 1 {
    bracket = bounds.one.plus(x.times(bracket).over(bounds.whole(n)))
  }

  x.times(bracket)
}
