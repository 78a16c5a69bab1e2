// What the claims mean by e^-x. It isn't a fraction, so it's pinned down by ever narrower ranges.
import ./ratio { Ratio, whole }

// Says whether p is as good as e^-x: it's in the range that the series gives, for any number of
// terms, and of halvings of x, that a 64-bit Int can hold. Every fraction that's close enough to
// e^-x is.
//
// Keep that limit, which `every` puts on an Int. Without it, no fraction would do for an x above 0,
// and every claim about a Truth that pays anything would be proved and say nothing.
pub spec fn is_decay(p: Ratio, x: Ratio) -> Bool {
  opaque
  every terms: Int, halvings: Int {
    if terms >= 1 and halvings >= 0 { is_in_range(p, x, terms, halvings) }
  }
}

// e^x is e^(x / 2^n), squared n times. The series' innermost bracket is from 1 to 2.
pub spec fn is_in_range(p: Ratio, x: Ratio, terms: Int, halvings: Int) -> Bool {
  small = x.scaled(-halvings)
  least = squared(whole(1).plus(series(small, terms, whole(1))), halvings)
  most = squared(whole(1).plus(series(small, terms, whole(2))), halvings)
  not small.is_at_most(Ratio { top: 1, bottom: 2 })
    or (whole(1).over(most).is_at_most(p) and p.is_at_most(whole(1).over(least)))
}

// Returns x + x^2/2! + … + rest * x^terms/terms!. With the right `rest`, that's e^x - 1.
pub spec fn series(x: Ratio, terms: Int, rest: Ratio) -> Ratio {
  x.times(bracket(x, 2, terms, rest))
}

// Returns 1 + x/n * (1 + x/(n + 1) * (… (1 + x/terms * rest))).
pub spec fn bracket(x: Ratio, n: Int, terms: Int, rest: Ratio) -> Ratio {
  decreases max(terms + 1 - n, 0)

  if n > terms { return rest }
  whole(1).plus(x.times(bracket(x, n + 1, terms, rest)).over(whole(n)))
}

pub spec fn squared(x: Ratio, times: Int) -> Ratio {
  if times <= 0 { return x }
  before = squared(x, times - 1)
  before.times(before)
}

// However many terms follow, they keep a bracket in the range that `is_in_range` gives it.
pub proof fn rest_is_from_one_to_two(x: Ratio, n: Int, terms: Int) {
  require n >= 2, x.is_at_most(Ratio { top: 1, bottom: 2 })
  decreases max(terms + 1 - n, 0)

  spec rest = bracket(x, n, terms, whole(1))
  claim whole(1).is_at_most(rest) and rest.is_at_most(whole(2))

  if n <= terms { rest_is_from_one_to_two(x, n + 1, terms) }
}

// 1 - 1/(1 + excess) is excess/(1 + excess).
pub proof fn complement_without_cancelling(p: Ratio, excess: Ratio) {
  spec growth = whole(1).plus(excess)
  claim if p.is_at_most(whole(1).over(growth)) { excess.over(growth).is_at_most(p.complement()) }
  claim if whole(1).over(growth).is_at_most(p) { p.complement().is_at_most(excess.over(growth)) }

  prove whole(1).over(growth).complement().equals(excess.over(growth))
  ratio.excess_grows(whole(1), p, whole(1), whole(1).over(growth))
  ratio.excess_grows(whole(1), whole(1).over(growth), whole(1), p)
}

// A check on the definition: the ranges have e^-1 in them, and they close in on it.
pub proof fn ranges_hold_a_known_value() {
  claim is_in_range(Ratio { top: 367_879_441, bottom: 1_000_000_000 }, whole(1), 4, 1)
  claim not is_in_range(Ratio { top: 365, bottom: 1000 }, whole(1), 4, 1)
  claim not is_in_range(Ratio { top: 369, bottom: 1000 }, whole(1), 4, 1)
}

pub proof fn nothing_decays() {
  claim is_decay(whole(1), whole(0))

  prove every terms: Int, halvings: Int { is_in_range(whole(1), whole(0), terms, halvings) } by {
    small = whole(0).scaled(-halvings)
    least = whole(1).plus(series(small, terms, whole(1)))
    one_squared(least, halvings)
  }
}

proof fn one_squared(x: Ratio, times: Int) {
  require x.top == x.bottom
  claim squared(x, times).top == squared(x, times).bottom
}
