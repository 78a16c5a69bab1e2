// Conversions between bounds, doubles and decimal text. They all round outward.
part of bounds

// A mantissa holds about 19 decimal digits, and scaling it by a power of ten rounds the last.
pub type Digits = Int where 1 <= it <= 18

const default_digits = 10

// log10(2) * 2^64, rounded down.
const log10_of_two = 0x4d10_4d42_7de7_fbcc

// Says whether `value` is the double's binary value or its decimal one, as std takes it apart.
pub spec fn is_reading_of(value: Ratio, x: F64) -> Bool {
  (fraction, exponent) = x.frexp()
  (fraction.ldexp(53).to_int() is some(mantissa)
      and value.equals(ratio.binary(mantissa, exponent - 53)))
    or (x.decimal_digits() is some((digits, power)) and value.equals(ratio.decimal(digits, power)))
}

// Says whether the double was made from 53 bits and a normal exponent, so that making it rounds
// nothing, and whether that number bounds x.
pub spec fn is_double_bound(double: F64, x: Float, direction: Direction) -> Bool {
  if x.is_zero() { return double == 0.0 }
  any bits: Int, exponent: Int {
    1 << 52 <= bits <= 1 << 53
      and exponent + 52 >= -1022
      and double.is_finite()
      and identical(double, F64(bits).ldexp(exponent))
      and direction.is_beyond(ratio.binary(bits, exponent), x.value())
  }
}

// Returns bounds that hold both the double and the decimal that it prints as, since someone who
// writes 0.1 means a tenth. Returns none if x is negative, infinite or NaN.
pub fn Bounds.of_double(x: F64) -> Bounds? {
  claim (result is none) == (not x.is_finite() or x < 0.0)
  claim every value: Ratio {
    if result is some(found) and is_reading_of(value, x) { found.holds(value) }
  }

  if not x.is_finite() or x < 0.0 { return none }
  (fraction, exponent) = x.frexp()
  mantissa = fraction.ldexp(53).to_int() else panic("a double has 53 bits")
  binary = Float.of(u64(mantissa), exponent - 53)
  (digits, power) = x.decimal_digits() else panic("a finite double has digits")
  written = whole(digits).times_power_of_ten(power)
  proof {
    float.order_is_by_value(binary, written.low)
    float.order_is_by_value(written.low, binary)
    float.order_is_by_value(binary, written.high)
    float.order_is_by_value(written.high, binary)
  }

  Bounds { low: min(binary, written.low), high: max(binary, written.high) }
}

// Returns the lower and the upper bound, or none if either is outside the range of normal doubles.
// So a positive bound never becomes 0.0.
pub fn Bounds.to_doubles(self) -> (F64, F64)? {
  claim if result is some((low, high)) {
    is_double_bound(low, @low, :down) and is_double_bound(high, @high, :up)
  }

  (try to_double(@low, :down), try to_double(@high, :up))
}

// Writes both bounds in scientific notation, as in [3.562e-43430, 3.563e-43430].
pub fn Bounds.to_decimal(self, digits: Digits) -> Text {
  "[{to_decimal(@low, :down, digits)}, {to_decimal(@high, :up, digits)}]"
}

pub Bounds is Shown {
  fn text(self) -> Text { @to_decimal(default_digits) }
}

fn to_double(x: Float, direction: Direction) -> F64? {
  claim if result is some(double) { is_double_bound(double, x, direction) }

  if x.is_zero() { return 0.0 }
  if not (-1022 <= x.exponent + 63 <= 1023) { return none }
  kept = divided(x.mantissa, 1 << 11, direction)
  proof {
    ratio.binary_in_finer_units(kept, x.exponent + 11, x.exponent)
    ratio.with_one_exponent(kept * 2048, x.mantissa, x.exponent)
    ratio.with_one_exponent(x.mantissa, kept * 2048, x.exponent)
  }

  double = F64(Int(kept)).ldexp(x.exponent + 11)
  if double.is_finite() { double } else { none }
}

fn to_decimal(x: Float, direction: Direction, digits: Digits) -> Text {
  if x.is_zero() { return "0" }
  (kept, power) = to_digits(x, direction, digits)
  text = kept.text()
  point = if text.size > 1 { "." } else { "" }
  "{text[..1]}{point}{text[1..]}e{power + text.size - 1}"
}

// Rounds x to that many digits, and returns them with the power of ten of the last one.
fn to_digits(x: Float, direction: Direction, digits: Digits) -> (i128, Int) {
  require not x.is_zero()
  claim result.0 >= 0 and direction.is_beyond(ratio.decimal(result.0, result.1), x.value())

  // log10(x) is above estimate - 1, so this scales x to at least as many digits as are wanted.
  estimate = Int((i128(x.exponent + 63) * log10_of_two) >> 64)
  var power = estimate - digits
  scaled = exactly(x).times_power_of_ten(-power).end(direction)
  var kept = if scaled.exponent >= 0 {
    i128(scaled.mantissa) << scaled.exponent
  } else {
    divided(scaled.mantissa, i128(1) << -scaled.exponent, direction)
  }

  prove direction.is_beyond(ratio.whole(kept), scaled.value())
  proof ratio.power_of_ten_undoes(x.value(), ratio.whole(kept), power)
  while kept >= u64(10).pow(digits) {
    // Dropping a digit keeps the number on its side of x.
    invariant kept >= 0 and direction.is_beyond(ratio.decimal(kept, power), x.value())
    decreases kept

    proof ratio.next_power_of_ten(divided(kept, 10, direction), kept, power)
    kept = divided(kept, 10, direction)
    power += 1
  }

  (kept, power)
}

fn divided(n: i128, divisor: i128, direction: Direction) -> i128 {
  require n >= 0, divisor > 0
  claim result >= 0
  claim if direction is :down { result * divisor <= n } else { result * divisor >= n }

  n / divisor + Int(direction is :up and n % divisor != 0)
}
