// The chances that a Poisson count with a given average is zero, and that it isn't.
import ./bounds { Bounds }
import ./exponential { is_decay, series, squared }
import ./float { Float, half }
import ./ratio { Ratio }

// With x at most a half, the last of this many terms is below x * 2^-64.
const series_terms = 17

// Returns e^-average.
pub fn chance_of_none(average: Bounds) -> Bounds {
  claim every x: Ratio, p: Ratio {
    if average.holds(x) and is_decay(p, x) { result.holds(p) }
  }

  claim result.is_positive() and result.high <= float.one

  // e^x is e^(x / 2^n), squared n times.
  halvings = if average.high <= half { 0 } else { average.high.exponent + 65 }
  small = Bounds { low: average.low.scaled(-halvings), high: average.high.scaled(-halvings) }
  var growth = bounds.one.plus(exp_minus_one(small))
  proof float.constants_are_exact()
  proof float.order_is_by_value(small.high, half)
  for done in 0..halvings {
    invariant growth.low >= float.one
    invariant every x: Ratio, rest: Ratio {
      if average.holds(x) and (rest == ratio.whole(1) or rest == ratio.whole(2)) {
        growth.holds(
          squared(ratio.whole(1).plus(series(x.scaled(-halvings), series_terms, rest)), done)
        )
      }
    }

    growth = growth.times(growth)
  }

  prove every x: Ratio, p: Ratio {
    if is_decay(p, x) { exponential.is_in_range(p, x, series_terms, halvings) }
  }

  bounds.one.over(growth)
}

// Returns 1 - e^-average, without the cancellation that would turn a tiny chance into zero.
pub fn chance_of_some(average: Bounds) -> Bounds {
  claim every x: Ratio, p: Ratio {
    if average.holds(x) and is_decay(p, x) { result.holds(p.complement()) }
  }

  claim if average.is_positive() { result.is_positive() }
  claim if average.is_zero() { result.is_zero() }

  if average.high > half {
    likely = chance_of_none(average).complement()
    if likely.low.is_zero() { panic("the bounds on an average are never this far apart") }
    return likely
  }

  excess = exp_minus_one(average)
  chance = excess.over(bounds.one.plus(excess))
  proof float.constants_are_exact()
  proof float.order_is_by_value(average.high, half)
  prove every x: Ratio, p: Ratio {
    if average.holds(x) and is_decay(p, x) { chance.holds(p.complement()) }
  } by {
    prove exponential.is_in_range(p, x, series_terms, 0)
    prove x.scaled(0) == x
    least = series(x, series_terms, ratio.whole(1))
    most = series(x, series_terms, ratio.whole(2))
    prove chance.holds(least.over(ratio.whole(1).plus(least)))
    prove chance.holds(most.over(ratio.whole(1).plus(most)))
    exponential.complement_without_cancelling(p, least)
    exponential.complement_without_cancelling(p, most)
  }

  chance
}

// Returns e^x - 1, as x * (1 + x/2 * (1 + x/3 * (…))). All of its terms are positive, and
// fewer of them only make the bounds wider.
fn exp_minus_one(x: Bounds, terms: Int = series_terms) -> Bounds {
  require x.high <= half, terms >= 1
  claim every value: Ratio, rest: Ratio {
    if x.holds(value) and (rest == ratio.whole(1) or rest == ratio.whole(2)) {
      result.holds(series(value, terms, rest))
    }
  }

  claim result.is_positive() == x.is_positive(), result.is_zero() == x.is_zero()

  // The innermost bracket stands for the rest of the series, which is at most 1 + 1/2 + 1/4 + ….
  var bracket = Bounds { low: float.one, high: Float.of(2) }
  prove bracket.holds(ratio.whole(1)) and bracket.holds(ratio.whole(2))
  for n in reverse 2..terms + 1 {
    invariant bracket.is_positive()
    invariant every value: Ratio, rest: Ratio {
      if x.holds(value) and (rest == ratio.whole(1) or rest == ratio.whole(2)) {
        bracket.holds(exponential.bracket(value, n, terms, rest))
      }
    }

    bracket = bounds.one.plus(x.times(bracket).over(bounds.whole(n)))
  }

  x.times(bracket)
}
