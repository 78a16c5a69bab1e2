// Exact fractions of any size, which the claims compare the rounded numbers with. None of this is
// built into a program.

pub spec data Ratio { top: Int, bottom: Int } where top >= 0 and bottom > 0

pub spec fn whole(n: Int) -> Ratio { Ratio { top: max(n, 0), bottom: 1 } }

// Returns n * 2^exponent.
pub spec fn binary(n: Int, exponent: Int) -> Ratio {
  opaque
  Ratio { top: max(n, 0) * two_to(exponent), bottom: two_to(-exponent) }
}

// Returns digits * 10^power.
pub spec fn decimal(digits: Int, power: Int) -> Ratio { whole(digits).times_power_of_ten(power) }

// Returns 2^power, or 1 if the power is negative.
pub spec fn two_to(power: Int) -> Int {
  opaque

  claim result > 0

  1 << max(power, 0)
}

pub spec fn Ratio.is_zero(self) -> Bool { @top == 0 }

pub spec fn Ratio.is_at_most(self, other: Ratio) -> Bool {
  opaque
  @top * other.bottom <= other.top * @bottom
}

pub spec fn Ratio.equals(self, other: Ratio) -> Bool {
  @is_at_most(other) and other.is_at_most(self)
}

pub spec fn Ratio.plus(self, other: Ratio) -> Ratio {
  opaque
  Ratio { top: @top * other.bottom + other.top * @bottom, bottom: @bottom * other.bottom }
}

// Returns self - other, or zero if that would be negative.
pub spec fn Ratio.excess_over(self, other: Ratio) -> Ratio {
  opaque
  Ratio { top: max(@top * other.bottom - other.top * @bottom, 0), bottom: @bottom * other.bottom }
}

pub spec fn Ratio.times(self, other: Ratio) -> Ratio {
  opaque
  Ratio { top: @top * other.top, bottom: @bottom * other.bottom }
}

// No claim is about a divisor of zero, for which this only has to return something.
pub spec fn Ratio.over(self, divisor: Ratio) -> Ratio {
  opaque
  Ratio { top: @top * divisor.bottom, bottom: @bottom * max(divisor.top, 1) }
}

// Returns self * 2^power.
pub spec fn Ratio.scaled(self, power: Int) -> Ratio { @times(binary(1, power)) }

pub spec fn Ratio.complement(self) -> Ratio { whole(1).excess_over(self) }

pub spec fn Ratio.times_power_of_ten(self, power: Int) -> Ratio {
  if power < 0 { @over(ten_to(-power)) } else { @times(ten_to(power)) }
}

pub spec fn ten_to(power: Int) -> Ratio { whole(Int(10).power(power)) }

pub proof fn is_itself(a: Ratio) {
  about a.is_at_most(a)
  claim a.is_at_most(a)
}

pub proof fn in_order(a: Ratio, b: Ratio, c: Ratio) {
  about a.is_at_most(b), b.is_at_most(c)
  claim if a.is_at_most(b) and b.is_at_most(c) { a.is_at_most(c) }
}

pub proof fn sum_grows(a: Ratio, b: Ratio, x: Ratio, y: Ratio) {
  claim if a.is_at_most(x) and b.is_at_most(y) { a.plus(b).is_at_most(x.plus(y)) }
}

pub proof fn excess_grows(a: Ratio, b: Ratio, x: Ratio, y: Ratio) {
  claim if a.is_at_most(x) and y.is_at_most(b) { a.excess_over(b).is_at_most(x.excess_over(y)) }

  // Over one denominator, each term is on the right side of its partner.
  if a.is_at_most(x) and y.is_at_most(b) {
    (left, right) = (a.bottom * b.bottom, x.bottom * y.bottom)
    differences_grow(a, b, x, y)
    zero_keeps_order(
      a.top * b.bottom - b.top * a.bottom,
      left,
      x.top * y.bottom - y.top * x.bottom,
      right,
    )
    unfold a.excess_over(b)
    unfold x.excess_over(y)
  }
}

proof fn differences_grow(a: Ratio, b: Ratio, x: Ratio, y: Ratio) {
  require a.top * x.bottom <= x.top * a.bottom, y.top * b.bottom <= b.top * y.bottom
  claim (a.top * b.bottom - b.top * a.bottom) * (x.bottom * y.bottom)
    <= (x.top * y.bottom - y.top * x.bottom) * (a.bottom * b.bottom)

  // Multiply each requirement by the other two denominators, and subtract.
  prove a.top * x.bottom * (b.bottom * y.bottom) <= x.top * a.bottom * (b.bottom * y.bottom)

  // This is the second of them.
  prove y.top * b.bottom * (a.bottom * x.bottom) <= b.top * y.bottom * (a.bottom * x.bottom)
}

proof fn zero_keeps_order(a: Int, a_bottom: Int, b: Int, b_bottom: Int) {
  require a_bottom > 0, b_bottom > 0, a * b_bottom <= b * a_bottom
  claim Ratio { top: max(a, 0), bottom: a_bottom }.is_at_most(Ratio {
    top: max(b, 0),
    bottom: b_bottom,
  })
}

pub proof fn product_grows(a: Ratio, b: Ratio, x: Ratio, y: Ratio) {
  claim if a.is_at_most(x) and b.is_at_most(y) { a.times(b).is_at_most(x.times(y)) }
}

pub proof fn quotient_grows(a: Ratio, b: Ratio, x: Ratio, y: Ratio) {
  claim if a.is_at_most(x) and y.is_at_most(b) and not y.is_zero() {
    a.over(b).is_at_most(x.over(y))
  }
}

pub proof fn two_to_sum(a: Int, b: Int) {
  require a >= 0, b >= 0
  claim two_to(a + b) == two_to(a) * two_to(b)

  shift_of_sum(a, b)
}

pub proof fn binary_in_units(n: Int, exponent: Int, unit: Int) {
  require n >= 0, unit <= exponent, unit <= 0
  claim binary(n, exponent)
    .equals(Ratio { top: n * two_to(exponent - unit), bottom: two_to(-unit) })

  if exponent >= 0 { two_to_sum(exponent, -unit) } else { two_to_sum(exponent - unit, -exponent) }
}

pub proof fn binary_product(a: Int, a_exponent: Int, b: Int, b_exponent: Int) {
  require a >= 0, b >= 0
  claim binary(a * b, a_exponent + b_exponent)
    .equals(binary(a, a_exponent).times(binary(b, b_exponent)))

  exponents_add(a_exponent, b_exponent)
}

proof fn exponents_add(a: Int, b: Int) {
  claim two_to(a + b) * two_to(-a) * two_to(-b) == two_to(-a - b) * two_to(a) * two_to(b)

  two_to_sum(max(a + b, 0), max(-a, 0))
  two_to_sum(max(a + b, 0) + max(-a, 0), max(-b, 0))
  two_to_sum(max(-a - b, 0), max(a, 0))
  two_to_sum(max(-a - b, 0) + max(a, 0), max(b, 0))
}

pub proof fn binary_in_finer_units(n: Int, exponent: Int, unit: Int) {
  require n >= 0, unit <= exponent
  claim binary(n, exponent).equals(binary(n * (1 << (exponent - unit)), unit))

  exponents_add(unit, exponent - unit)
}

pub proof fn with_one_exponent(a: Int, b: Int, exponent: Int) {
  require a >= 0, b >= 0

  spec x = binary(a, exponent)
  spec y = binary(b, exponent)
  claim x.is_at_most(y) == (a <= b)
  claim binary(a + b, exponent).equals(x.plus(y))
  claim binary(max(a - b, 0), exponent).equals(x.excess_over(y))
}

pub proof fn division_undoes(dividend: Ratio, divisor: Ratio, x: Ratio) {
  require not divisor.is_zero()
  claim x.times(divisor).is_at_most(dividend) == x.is_at_most(dividend.over(divisor))
  claim dividend.is_at_most(x.times(divisor)) == dividend.over(divisor).is_at_most(x)
}

pub proof fn excess_undoes(a: Ratio, b: Ratio) {
  claim a.plus(b).excess_over(a).is_at_most(b)

  prove a.plus(b).top * a.bottom - a.top * a.plus(b).bottom == b.top * a.bottom * a.bottom
}

pub proof fn quotient_moves(a: Ratio, b: Ratio, divisor: Ratio) {
  claim a.times(b.over(divisor)) == a.over(divisor).times(b)
}

pub proof fn product_spreads(x: Ratio, a: Ratio, b: Ratio) {
  claim x.times(a.plus(b)).equals(x.times(a).plus(x.times(b)))
}

pub proof fn product_spreads_over_excess(x: Ratio, a: Ratio, b: Ratio) {
  require not a.excess_over(b).is_zero()
  claim x.times(a.excess_over(b)).equals(a.times(x).excess_over(b.times(x)))

  (left, right) = (x.times(a.excess_over(b)), a.times(x).excess_over(b.times(x)))
  gap = a.top * b.bottom - b.top * a.bottom
  prove gap > 0 and left.top == x.top * gap
  prove a.times(x).top * b.times(x).bottom - b.times(x).top * a.times(x).bottom
    == left.top * x.bottom
}

pub proof fn ten_to_sum(a: Int, b: Int) {
  require a >= 0, b >= 0
  claim ten_to(a + b) == ten_to(a).times(ten_to(b))
}

pub proof fn power_of_ten_undoes(x: Ratio, y: Ratio, power: Int) {
  claim y.is_at_most(x.times_power_of_ten(-power)) == y.times_power_of_ten(power).is_at_most(x)
  claim x.times_power_of_ten(-power).is_at_most(y) == x.is_at_most(y.times_power_of_ten(power))
}

pub proof fn next_power_of_ten(tens: Int, ones: Int, power: Int) {
  require tens >= 0, ones >= 0
  claim decimal(tens, power + 1).is_at_most(decimal(ones, power)) == (tens * 10 <= ones)
  claim decimal(ones, power).is_at_most(decimal(tens, power + 1)) == (ones <= tens * 10)

  if power >= 0 { power_of_sum(10, power, 1) } else { power_of_sum(10, -power - 1, 1) }
  prove Int(10).power(power.abs()) > 0
}

pub proof fn with_one_bottom(a: Ratio, b: Ratio) {
  require a.bottom == b.bottom
  claim a.is_at_most(b) == (a.top <= b.top) and b.is_at_most(a) == (b.top <= a.top)
  claim a.plus(b).equals(Ratio { top: a.top + b.top, bottom: a.bottom })
  claim a.excess_over(b).equals(Ratio { top: max(a.top - b.top, 0), bottom: a.bottom })
}
