// The chances that a count of claims is zero, and that it isn't. With an average of m and a
// contagion of c, it's zero with a chance of (1 + c * m)^(-1/c), which is e^-m in the limit of no
// contagion.
part proofs/count

import ./bounds { Bounds }
import ./exponential { is_decay }
import ./float { Direction }
import ./logarithm { argument, is_logarithm }
import ./poisson
import ./ratio { Ratio }

// With u near a half or below, the last of this many terms is below u * 2^-64.
const series_terms = 72

// Says whether p is as good as (1 + c * m)^(-1/c), which is e^-x for an x of ln(1 + c * m) / c.
pub spec fn is_chance_of_none(p: Ratio, m: Ratio, c: Ratio) -> Bool {
  opaque
  any x: Ratio { is_poisson_average(x, m, c) and is_decay(p, x) }
}

pub spec fn is_poisson_average(x: Ratio, m: Ratio, c: Ratio) -> Bool {
  if c.is_zero() { x.equals(m) } else { is_logarithm(c.times(x), exact_dispersion(m, c)) }
}

pub spec fn exact_dispersion(m: Ratio, c: Ratio) -> Ratio { ratio.whole(1).plus(c.times(m)) }

pub fn chance_of_none(average: Bounds, contagion: Bounds) -> Bounds {
  claim every m: Ratio, c: Ratio, p: Ratio {
    if average.holds(m) and contagion.are_faithful(c) and is_chance_of_none(p, m, c) {
      result.holds(p)
    }
  }

  claim result.is_positive() and result.high <= float.one

  poisson.chance_of_none(poisson_average(average, contagion))
}

pub fn chance_of_some(average: Bounds, contagion: Bounds) -> Bounds {
  claim every m: Ratio, c: Ratio, p: Ratio {
    if average.holds(m) and contagion.are_faithful(c) and is_chance_of_none(p, m, c) {
      result.holds(p.complement())
    }
  }

  claim if average.is_positive() { result.is_positive() }
  claim if average.is_zero() { result.is_zero() }

  poisson.chance_of_some(poisson_average(average, contagion))
}

// Returns 1 + contagion * average, which is the count's variance divided by its average.
pub fn dispersion(average: Bounds, contagion: Bounds) -> Bounds {
  claim every m: Ratio, c: Ratio {
    if average.holds(m) and contagion.holds(c) { result.holds(exact_dispersion(m, c)) }
  }

  claim result.is_positive()

  bounds.one.plus(contagion.times(average))
}

// Returns the average of the Poisson count that's zero just as often: ln(dispersion) / contagion.
fn poisson_average(average: Bounds, contagion: Bounds) -> Bounds {
  claim holds_poisson_average(result, average, contagion)
  claim if average.is_positive() { result.is_positive() }
  claim if average.is_zero() { result.is_zero() }

  if contagion.high.is_zero() or average.high.is_zero() {
    proof average_is_its_own(average, contagion)
    return average
  }

  growth = dispersion(average, contagion)
  halvings = growth.low.exponent + 63
  if halvings > 0 {
    log = large_logarithm(growth, halvings)
    found = log.over(contagion)
    prove holds_poisson_average(found, average, contagion) by { quotients_undo_products() }
    return found
  }

  // In this form the contagion cancels, so a tiny one loses no digits.
  u = contagion.times(average).over(growth)
  bracket = log_bracket(u, growth)
  found = average.over(growth).times(bracket)
  prove every m: Ratio, c: Ratio, x: Ratio {
    if average.holds(m) and contagion.are_faithful(c) and is_poisson_average(x, m, c) {
      found.holds(x)
    }
  } by {
    contagion_cancels(x, m, c)
    prove u.holds(argument(exact_dispersion(m, c)))
    prove found.holds(cancelled(m, c, :down)) and found.holds(cancelled(m, c, :up))
  }

  found
}

// Returns ln(x), as halvings * ln(2) + ln(x / 2^halvings).
fn large_logarithm(x: Bounds, halvings: Int) -> Bounds {
  require halvings > 0, halvings == x.low.exponent + 63
  claim every value: Ratio, y: Ratio {
    if x.holds(value) and is_logarithm(y, value) { result.holds(y) }
  }

  claim result.is_positive()

  rest = Bounds { low: x.low.scaled(-halvings), high: x.high.scaled(-halvings) }
  log = bounds.whole(halvings).times(small_logarithm(bounds.whole(2))).plus(small_logarithm(rest))
  prove every value: Ratio, y: Ratio {
    if x.holds(value) and is_logarithm(y, value) { log.holds(y) }
  } by {
    float.constants_are_exact()
    float.order_is_by_value(float.one, rest.low)
    prove rest.holds(value.scaled(-halvings))
    prove logarithm.is_in_range(y, value, series_terms, halvings)
    prove log.holds(logarithm.estimate(value, series_terms, halvings, :down))
    prove log.holds(logarithm.estimate(value, series_terms, halvings, :up))
  }

  log
}

// Returns ln(x), for an x from 1 to about 2.
fn small_logarithm(x: Bounds) -> Bounds {
  claim every value: Ratio, direction: Direction {
    if x.holds(value) {
      result.holds(logarithm.series(value, series_terms, direction))
    }
  }

  claim if x.low.exponent > -63 { result.is_positive() }

  u = bounds.one.over(x).complement()
  u.times(log_bracket(u, x))
}

// For u = 1 - 1/x, returns ln(x) / u, as 1 + u * (1/2 + u * (1/3 + …)). All of its terms are
// positive, and fewer of them only make the bounds wider.
fn log_bracket(u: Bounds, x: Bounds, terms: Int = series_terms) -> Bounds {
  require terms >= 1
  claim every value: Ratio, direction: Direction {
    if x.holds(value) and u.holds(argument(value)) {
      result.holds(logarithm.bracket(value, 1, terms, direction))
    }
  }

  claim result.is_positive()

  // The innermost bracket stands for the rest of the series, which is at most 1 + u + u^2 + … = x.
  var bracket = Bounds { low: float.zero, high: x.high }

  for n in reverse 1..terms + 1 {
    invariant every value: Ratio, direction: Direction {
      if x.holds(value) and u.holds(argument(value)) {
        bracket.holds(logarithm.bracket(value, n, terms, direction))
      }
    }

    bracket = bounds.one.over(bounds.whole(n)).plus(u.times(bracket))
  }

  bracket
}
