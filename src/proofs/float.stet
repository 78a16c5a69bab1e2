// Lemmas for the claims about floats.
part of float

proof fn bounds_in_finer_units(
  x: Float,
  coarse: Int,
  exponent: Int,
  fine: Int,
  bits: Int,
  direction: Direction,
) {
  require bits >= 0, x.bounds(coarse, exponent, direction)
  require if direction is :down {
    coarse * (1 << bits) <= fine
  } else {
    coarse * (1 << bits) >= fine
  }

  claim x.bounds(fine, exponent - bits, direction)

  if x.exponent >= exponent {
    shift_of_sum(x.exponent - exponent, bits)
  } else if x.exponent >= exponent - bits {
    shift_of_sum(exponent - x.exponent, x.exponent - exponent + bits)
  } else {
    shift_of_sum(exponent - bits - x.exponent, bits)
  }
}

proof fn beyond_is_by_value(a: Int, a_exponent: Int, b: Int, b_exponent: Int) {
  require a >= 0, b >= 0

  spec x = ratio.binary(a, a_exponent)
  spec y = ratio.binary(b, b_exponent)
  claim is_beyond(a, a_exponent, b, b_exponent, :down) == x.is_at_most(y)
  claim is_beyond(a, a_exponent, b, b_exponent, :up) == y.is_at_most(x)

  if a_exponent > b_exponent {
    ratio.binary_in_finer_units(a, a_exponent, b_exponent)
    ratio.with_one_exponent(a * (1 << (a_exponent - b_exponent)), b, b_exponent)
    ratio.with_one_exponent(b, a * (1 << (a_exponent - b_exponent)), b_exponent)
  } else {
    ratio.binary_in_finer_units(b, b_exponent, a_exponent)
    ratio.with_one_exponent(a, b * (1 << (b_exponent - a_exponent)), a_exponent)
    ratio.with_one_exponent(b * (1 << (b_exponent - a_exponent)), a, a_exponent)
  }
}

proof fn product_is_bound(
  a: Float,
  b: Float,
  product: Float,
  x: Ratio,
  y: Ratio,
  direction: Direction,
) {
  require product.bounds(a.mantissa * b.mantissa, a.exponent + b.exponent, direction)
  claim if a.is_bound(x, direction) and b.is_bound(y, direction) {
    product.is_bound(x.times(y), direction)
  }

  beyond_is_by_value(
    product.mantissa,
    product.exponent,
    a.mantissa * b.mantissa,
    a.exponent + b.exponent,
  )
  ratio.binary_product(a.mantissa, a.exponent, b.mantissa, b.exponent)
  ratio.product_grows(a.value(), b.value(), x, y)
  ratio.product_grows(x, y, a.value(), b.value())
}

proof fn quotient_is_bound(
  a: Float,
  b: Float,
  quotient: Float,
  x: Ratio,
  y: Ratio,
  direction: Direction,
) {
  require not b.is_zero()
  require is_beyond(
    quotient.mantissa * b.mantissa,
    quotient.exponent + b.exponent,
    a.mantissa,
    a.exponent,
    direction,
  )
  claim if a.is_bound(x, direction) and b.is_bound(y, direction.opposite()) and not y.is_zero() {
    quotient.is_bound(x.over(y), direction)
  }

  beyond_is_by_value(
    quotient.mantissa * b.mantissa,
    quotient.exponent + b.exponent,
    a.mantissa,
    a.exponent,
  )
  ratio.binary_product(quotient.mantissa, quotient.exponent, b.mantissa, b.exponent)
  ratio.division_undoes(a.value(), b.value(), quotient.value())
  ratio.quotient_grows(a.value(), b.value(), x, y)
  ratio.quotient_grows(x, y, a.value(), b.value())
}

proof fn sum_is_bound(a: Float, b: Float, sum: Float, x: Ratio, y: Ratio, direction: Direction) {
  spec unit = min(a.exponent, b.exponent)

  require sum.bounds(a.in_units(unit) + b.in_units(unit), unit, direction)

  claim if a.is_bound(x, direction) and b.is_bound(y, direction) {
    sum.is_bound(x.plus(y), direction)
  }

  (m, n) = (a.in_units(unit), b.in_units(unit))
  beyond_is_by_value(sum.mantissa, sum.exponent, m + n, unit)
  value_in_units(a, unit)
  value_in_units(b, unit)
  ratio.with_one_exponent(m, n, unit)
  ratio.sum_grows(ratio.binary(m, unit), ratio.binary(n, unit), x, y)
  ratio.sum_grows(x, y, ratio.binary(m, unit), ratio.binary(n, unit))
}

proof fn excess_is_bound(
  a: Float,
  b: Float,
  excess: Float,
  x: Ratio,
  y: Ratio,
  direction: Direction,
) {
  spec unit = min(a.exponent, b.exponent)

  require excess.bounds(max(a.in_units(unit) - b.in_units(unit), 0), unit, direction)

  claim if a.is_bound(x, direction) and b.is_bound(y, direction.opposite()) {
    excess.is_bound(x.excess_over(y), direction)
  }

  (m, n) = (a.in_units(unit), b.in_units(unit))
  beyond_is_by_value(excess.mantissa, excess.exponent, max(m - n, 0), unit)
  value_in_units(a, unit)
  value_in_units(b, unit)
  ratio.with_one_exponent(m, n, unit)
  ratio.excess_grows(ratio.binary(m, unit), ratio.binary(n, unit), x, y)
  ratio.excess_grows(x, y, ratio.binary(m, unit), ratio.binary(n, unit))
}

proof fn value_in_units(x: Float, unit: Int) {
  require unit <= x.exponent
  claim x.in_units(unit) >= 0 and x.value().equals(ratio.binary(x.in_units(unit), unit))

  ratio.binary_in_finer_units(x.mantissa, x.exponent, unit)
}

pub proof fn constants_are_exact() {
  claim zero.value().equals(ratio.whole(0))
  claim half.value().equals(Ratio { top: 1, bottom: 2 })
  claim one.value().equals(ratio.whole(1))
}

pub proof fn bound_on_zero(bound: Float, x: Ratio) {
  claim if bound.is_zero() {
    bound.is_bound(x, :down) and bound.is_bound(x, :up) == x.is_zero()
  }

  claim if x.is_zero() {
    bound.is_bound(x, :up) and bound.is_bound(x, :down) == bound.is_zero()
  }
}

proof fn scaled_is_bound(a: Float, power: Int, scaled: Float, x: Ratio, direction: Direction) {
  require scaled.mantissa == a.mantissa, a.is_zero() or scaled.exponent == a.exponent + power
  claim if a.is_bound(x, direction) { scaled.is_bound(x.scaled(power), direction) }

  factor = ratio.binary(1, power)
  ratio.binary_product(a.mantissa, a.exponent, 1, power)
  ratio.product_grows(a.value(), factor, x, factor)
  ratio.product_grows(x, factor, a.value(), factor)
}

pub proof fn bound_in_units(bound: Float, x: Ratio) {
  claim bound.units() >= 0 and (bound.units() == 0) == bound.is_zero()
  claim bound.is_bound(x, :down) == (bound.units() * x.bottom <= x.top * units_in_one())
  claim bound.is_bound(x, :up) == (bound.units() * x.bottom >= x.top * units_in_one())

  ratio.binary_in_units(bound.mantissa, bound.exponent, zero_exponent)
}
