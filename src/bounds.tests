import ./exact

fn spanning(a: u64, b: u64) -> Bounds {
  Bounds { low: Float.of(min(a, b), -64), high: Float.of(max(a, b), -64) }
}

test "a result holds the exact result for each end of its operands" (ends: [u64; 4]) {
  a = spanning(ends[0], ends[1])
  b = spanning(ends[2], ends[3])
  for x in [exact.of(a.low), exact.of(a.high)] {
    expect exact.whole(1).excess_over(x).is_within(a.complement())
    for y in [exact.of(b.low), exact.of(b.high)] {
      expect x.plus(y).is_within(a.plus(b))
      expect x.times(y).is_within(a.times(b))
      if not b.low.is_zero() { expect x.over(y).is_within(a.over(b)) }
    }
  }
}

expect spanning(1, 5).intersection(spanning(3, 9)) == spanning(3, 5)

test "a power of ten is closely bounded" (digits: u32, power: i8) {
  result = whole(digits).times_power_of_ten(power)
  expect exact.decimal(digits, power).is_within(result) and exact.is_narrow(result, 58)
}

fn read_double(x: F64) -> Bounds { Bounds.of_double(x) else panic("{x} was refused") }

test "a double is read as both its binary and its decimal value" {
  tenth = read_double(0.1)
  expect exact.ratio(1, 10).is_within(tenth)
  expect exact.ratio(3602879701896397, 1 << 55).is_within(tenth)
  expect exact.is_narrow(tenth, 53)
  expect exact.decimal(5, -324).is_within(read_double(5e-324))
  expect exact.whole(1).scaled(-1074).is_within(read_double(5e-324))
  expect exact.decimal(17976931348623157, 292).is_within(read_double(F64.max_value()))
}

// The proof takes std's word for a double's parts, so this reads them from its bits as well.
test "any double is read as both of its values, and only zero as zero" (bits: u64) {
  x = F64.from_bits(bits).abs()
  if not x.is_finite() { return }
  (biased, fraction) = (Int(x.bits() >> 52), Int(x.bits() % (1 << 52)))
  mantissa = if biased == 0 { fraction } else { fraction + (1 << 52) }
  (digits, power) = x.decimal_digits() else panic("it's finite")
  found = read_double(x)
  expect exact.whole(mantissa).scaled(max(biased, 1) - 1075).is_within(found)
  expect "{digits}e{power}".to_float() == x and exact.decimal(digits, power).is_within(found)
  expect found.low.is_zero() == (x == 0.0)
    and exact.is_narrow(found, if biased == 0 { 0 } else { 52 })
}

expect read_double(0.375) == exactly(Float.of(3, -3))
expect read_double(1e17) == whole(100_000_000_000_000_000)
expect read_double(-0.0) == zero
expect Bounds.of_double(each(-1e-300, F64.infinity(), F64.nan())) is none

test "the doubles for a pair of bounds are the nearest ones outside it" (n: u64, power: i8) {
  x = Float.of(n, power)
  (low, high) = exactly(x).to_doubles() else panic("it's in range")
  expect high == low or high == low.nextafter(F64.infinity())
  for (double, direction) in [(low, Direction.down), (high, Direction.up)] {
    (fraction, exponent) = double.frexp()
    back = Float.of(u64(fraction.ldexp(53).to_int() else panic("53 bits")), exponent - 53)
    expect if direction is :down { back <= x } else { back >= x }
  }
}

test "a number that no normal double can bound isn't converted" {
  smallest = F64.smallest_normal()
  expect exactly(Float.of(1, -1022)).to_doubles() == (smallest, smallest)
  expect exactly(Float.of(1, -1023)).to_doubles() is none
  expect exactly(Float.of(u64.max_value(), 960)).to_doubles() is none
  expect zero.to_doubles() == (0.0, 0.0)
}

// Returns the digits of some scientific notation, and the power of ten of the last one.
fn parse(text: Str) -> (Int, Int)? {
  (number, exponent) = text.cut('e')
  digits = number.replace(".", "")
  (try digits.to_int(), try (try exponent).to_int() - digits.size + 1)
}

test "printing rounds outward, to within two steps" (n: u64, power: i16, digits: Digits) {
  if n == 0 { return }
  x = Float.of(n, power)
  (low, low_power) = parse(to_decimal(x, :down, digits)) else panic("it's a number")
  (high, high_power) = parse(to_decimal(x, :up, digits)) else panic("it's a number")
  expect "{low}".size == digits and "{high}".size == digits
  expect exact.decimal(low, low_power).is_at_most(exact.of(x))
  expect exact.of(x).is_at_most(exact.decimal(high, high_power))

  // Powers of ten this large are only known to about 16 digits.
  if digits > 15 { return }
  expect exact.of(x).is_at_most(exact.decimal(low + 2, low_power))
  expect exact.decimal(max(high - 2, 0), high_power).is_at_most(exact.of(x))
}

expect "{zero} {one}" == "[0, 0] [1.000000000e0, 1.000000000e0]"
expect whole(2).over(whole(3)).to_decimal(1) == "[6e-1, 7e-1]"
expect whole(9999).to_decimal(3) == "[9.99e3, 1.00e4]"
expect whole(Int.max_value()).to_decimal(18) == "[9.22337203685477580e18, 9.22337203685477581e18]"

expect exactly(Float.of(1, -1_000_000_000)).to_decimal(5)
  == "[2.1677e-301029996, 2.1678e-301029996]"

test "a chance's upper bound stays within 1 when it's printed or turned into a double" (gap: u8) {
  high = float.one.excess_over(Float.of(gap, -64), :up)
  (kept, power) = to_digits(high, :up, each(1..=18))
  expect exact.decimal(Int(kept), power).is_at_most(exact.whole(1))
  expect to_double(high, :up) is some(double) and double <= 1.0
}
