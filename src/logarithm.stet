// What the claims mean by ln(x), for an x of at least 1. Like e^-x, it's pinned down by ever
// narrower ranges.
import ./float { Direction }
import ./ratio { Ratio, whole }

// Says whether y is as good as ln(x): it's in the range that the series gives, for any number of
// terms, and of halvings of x, that a 64-bit Int can hold. As with `is_decay`, it's only because of
// that limit that any fraction will do.
pub spec fn is_logarithm(y: Ratio, x: Ratio) -> Bool {
  opaque
  every terms: Int, halvings: Int {
    if terms >= 1 and halvings >= 0 { is_in_range(y, x, terms, halvings) }
  }
}

pub spec fn is_in_range(y: Ratio, x: Ratio, terms: Int, halvings: Int) -> Bool {
  not whole(1).is_at_most(x.scaled(-halvings))
    or (estimate(x, terms, halvings, :down).is_at_most(y)
      and y.is_at_most(estimate(x, terms, halvings, :up)))
}

// ln(x) is n * ln(2) + ln(x / 2^n).
pub spec fn estimate(x: Ratio, terms: Int, halvings: Int, direction: Direction) -> Ratio {
  whole(halvings)
    .times(series(whole(2), terms, direction))
    .plus(series(x.scaled(-halvings), terms, direction))
}

// With u for 1 - 1/x, ln(x) is u + u^2/2 + u^3/3 + ….
pub spec fn series(x: Ratio, terms: Int, direction: Direction) -> Ratio {
  argument(x).times(bracket(x, 1, terms, direction))
}

pub spec fn argument(x: Ratio) -> Ratio { whole(1).over(x).complement() }

// Returns 1/n + u * (1/(n + 1) + … u * (1/terms + u * rest)). The rest is from 0 to x, which is the
// sum of 1 + u + u^2 + ….
pub spec fn bracket(x: Ratio, n: Int, terms: Int, direction: Direction) -> Ratio {
  decreases max(terms + 1 - n, 0)

  if n > terms {
    return if direction is :down { whole(0) } else { x }
  }

  whole(1).over(whole(n)).plus(argument(x).times(bracket(x, n + 1, terms, direction)))
}

// A check on the definition: the ranges have ln(3) in them, and they close in on it.
pub proof fn ranges_hold_a_known_value() {
  claim is_in_range(Ratio { top: 1_098_612_289, bottom: 1_000_000_000 }, whole(3), 4, 1)
  claim not is_in_range(Ratio { top: 108, bottom: 100 }, whole(3), 4, 1)
  claim not is_in_range(Ratio { top: 116, bottom: 100 }, whole(3), 4, 1)
}
