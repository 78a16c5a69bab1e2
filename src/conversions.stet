// Conversions between bounds, doubles and decimal text. They all round outward.
part of bounds

// A mantissa holds about 19 decimal digits, and scaling it by a power of ten rounds the last.
pub type Digits = Int where 1 <= it <= 18

const default_digits = 10

// log10(2) * 2^64, rounded down.
const log10_of_two = 0x4d10_4d42_7de7_fbcc

// Returns bounds that hold both the double and the decimal that it prints as, since someone who
// writes 0.1 means a tenth. Returns none if x is negative, infinite or NaN.
pub fn Bounds.of_double(x: F64) -> Bounds? {
  if not x.is_finite() or x < 0.0 { return none }
  (fraction, exponent) = x.frexp()
  mantissa = fraction.ldexp(53).to_int() else panic("a double has 53 bits")
  binary = Float.of(u64(mantissa), exponent - 53)
  (digits, power) = x.decimal_digits() else panic("a finite double has digits")
  written = whole(digits).times_power_of_ten(power)
  Bounds { low: min(binary, written.low), high: max(binary, written.high) }
}

// Returns the lower and the upper bound, or none if either is outside the range of normal doubles.
// So a positive bound never becomes 0.0.
pub fn Bounds.to_doubles(self) -> (F64, F64)? {
  (try to_double(@low, :down), try to_double(@high, :up))
}

// Writes both bounds in scientific notation, as in [3.562e-43430, 3.563e-43430].
pub fn Bounds.to_decimal(self, digits: Digits) -> Text {
  "[{to_decimal(@low, :down, digits)}, {to_decimal(@high, :up, digits)}]"
}

pub Bounds is Shown {
  fn text(self) -> Text { @to_decimal(default_digits) }
}

fn to_double(x: Float, direction: Direction) -> F64? {
  if x.is_zero() { return 0.0 }
  if not (-1022 <= x.exponent + 63 <= 1023) { return none }
  kept = divided(x.mantissa, 1 << 11, direction)
  double = F64(Int(kept)).ldexp(x.exponent + 11)
  if double.is_finite() { double } else { none }
}

fn to_decimal(x: Float, direction: Direction, digits: Digits) -> Text {
  if x.is_zero() { return "0" }

  // log10(x) is above estimate - 1, so this scales x to at least as many digits as are wanted.
  estimate = Int((i128(x.exponent + 63) * log10_of_two) >> 64)
  var power = estimate - digits
  scaled = exactly(x).times_power_of_ten(-power).end(direction)
  var kept = if scaled.exponent >= 0 {
    i128(scaled.mantissa) << scaled.exponent
  } else {
    divided(scaled.mantissa, i128(1) << -scaled.exponent, direction)
  }

  while kept >= u64(10).pow(digits) {
    decreases kept

    kept = divided(kept, 10, direction)
    power += 1
  }

  text = kept.text()
  point = if digits > 1 { "." } else { "" }
  "{text[..1]}{point}{text[1..]}e{power + digits - 1}"
}

fn divided(n: i128, divisor: i128, direction: Direction) -> i128 {
  require n >= 0, divisor > 0

  n / divisor + Int(direction is :up and n % divisor != 0)
}
