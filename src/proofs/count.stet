// Terms and lemmas for the proofs about the count.
part of count

spec fn holds_poisson_average(found: Bounds, average: Bounds, contagion: Bounds) -> Bool {
  every m: Ratio, c: Ratio, x: Ratio {
    if average.holds(m) and contagion.are_faithful(c) and is_poisson_average(x, m, c) {
      found.holds(x)
    }
  }
}

// The series for ln(1 + c * m), divided by c.
spec fn cancelled(m: Ratio, c: Ratio, direction: Direction) -> Ratio {
  growth = exact_dispersion(m, c)
  m.over(growth).times(logarithm.bracket(growth, 1, series_terms, direction))
}

proof fn quotients_undo_products() {
  claim every x: Ratio, c: Ratio { c.is_zero() or c.times(x).over(c).equals(x) }
}

proof fn argument_of_dispersion(m: Ratio, c: Ratio) {
  spec growth = exact_dispersion(m, c)
  claim c.times(m).over(growth).equals(argument(growth))
  claim growth.scaled(0) == growth and ratio.whole(1).is_at_most(growth)
}

proof fn factor_cancels(c: Ratio, u: Ratio, v: Ratio, bracket: Ratio, x: Ratio) {
  require not c.is_zero(), u.equals(c.times(v))
  claim if u.times(bracket).is_at_most(c.times(x)) { v.times(bracket).is_at_most(x) }
  claim if c.times(x).is_at_most(u.times(bracket)) { x.is_at_most(v.times(bracket)) }

  ratio.product_grows(u, bracket, c.times(v), bracket)
  ratio.product_grows(c.times(v), bracket, u, bracket)
  prove c.times(v).times(bracket) == c.times(v.times(bracket))
  factor_keeps_order(c, v.times(bracket), x)
  factor_keeps_order(c, x, v.times(bracket))
}

proof fn factor_keeps_order(c: Ratio, a: Ratio, b: Ratio) {
  require not c.is_zero()
  claim if c.times(a).is_at_most(c.times(b)) { a.is_at_most(b) }
}

proof fn no_halvings(x: Ratio, direction: Direction) {
  require x.scaled(0) == x
  claim logarithm.estimate(x, series_terms, 0, direction)
    .equals(logarithm.series(x, series_terms, direction))
}

proof fn contagion_cancels(x: Ratio, m: Ratio, c: Ratio) {
  require not c.is_zero(), is_poisson_average(x, m, c)

  spec growth = exact_dispersion(m, c)
  claim c.times(m).over(growth).equals(argument(growth))
  claim cancelled(m, c, :down).is_at_most(x) and x.is_at_most(cancelled(m, c, :up))

  argument_of_dispersion(m, c)
  no_halvings(growth, :down)
  no_halvings(growth, :up)
  least = logarithm.bracket(growth, 1, series_terms, :down)
  most = logarithm.bracket(growth, 1, series_terms, :up)
  factor_cancels(c, argument(growth), m.over(growth), least, x)
  factor_cancels(c, argument(growth), m.over(growth), most, x)
}

proof fn average_is_its_own(average: Bounds, contagion: Bounds) {
  require average.is_zero() or contagion.is_zero()
  claim holds_poisson_average(average, average, contagion)

  prove every m: Ratio, c: Ratio, x: Ratio {
    if average.holds(m) and contagion.are_faithful(c) and is_poisson_average(x, m, c) {
      average.holds(x)
    }
  } by {
    if not c.is_zero() {
      contagion_cancels(x, m, c)
      float.bound_on_zero(average.high, m)
      prove x.is_zero()
    }
  }
}
