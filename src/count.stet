// The chances that a count of claims is zero, and that it isn't. With an average of m and a
// contagion of c, it's zero with a chance of (1 + c * m)^(-1/c), which is e^-m in the limit of no
// contagion.
import ./bounds { Bounds }
import ./float
import ./poisson

// With u near a half or below, the last of this many terms is below u * 2^-64.
const series_terms = 72

pub fn chance_of_none(average: Bounds, contagion: Bounds) -> Bounds {
  poisson.chance_of_none(poisson_average(average, contagion))
}

pub fn chance_of_some(average: Bounds, contagion: Bounds) -> Bounds {
  poisson.chance_of_some(poisson_average(average, contagion))
}

// Returns 1 + contagion * average, which is the count's variance divided by its average.
pub fn dispersion(average: Bounds, contagion: Bounds) -> Bounds {
  bounds.one.plus(contagion.times(average))
}

// Returns the average of the Poisson count that's zero just as often: ln(dispersion) / contagion.
fn poisson_average(average: Bounds, contagion: Bounds) -> Bounds {
  if contagion.high.is_zero() or average.high.is_zero() { return average }
  growth = dispersion(average, contagion)
  halvings = growth.low.exponent + 63
  if halvings > 0 { return logarithm(growth, halvings).over(contagion) }

  // In this form the contagion cancels, so a tiny one loses no digits.
  average.over(growth).times(log_bracket(contagion.times(average).over(growth), growth))
}

// Returns ln(x), as halvings * ln(2) + ln(x / 2^halvings).
fn logarithm(x: Bounds, halvings: Int) -> Bounds {
  rest = Bounds { low: x.low.scaled(-halvings), high: x.high.scaled(-halvings) }
  bounds.whole(halvings).times(small_logarithm(bounds.whole(2))).plus(small_logarithm(rest))
}

// Returns ln(x), for an x from 1 to about 2.
fn small_logarithm(x: Bounds) -> Bounds {
  u = bounds.one.over(x).complement()
  u.times(log_bracket(u, x))
}

// For u = 1 - 1/x, returns ln(x) / u, as 1 + u * (1/2 + u * (1/3 + …)). All of its terms are
// positive, and fewer of them only make the bounds wider.
fn log_bracket(u: Bounds, x: Bounds, terms: Int = series_terms) -> Bounds {
  require terms >= 1

  // The innermost bracket stands for the rest of the series, which is at most 1 + u + u^2 + … = x.
  var bracket = Bounds { low: float.zero, high: x.high }
  for n in reverse 1..terms + 1 {
    bracket = bounds.one.over(bounds.whole(n)).plus(u.times(bracket))
  }

  bracket
}
