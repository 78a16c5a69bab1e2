import big { Nat }
import random
import ./bounds { Bounds }
import ./exact { Fraction }

type Count = Int where 0 <= it <= 120
type Spread = Int where 1 <= it <= 100
type Gap = Int where 1 <= it <= 7

// Every product in these tests is a whole multiple of 2^-this.
const scale = 400

// The plain version, with no rounding at all.
fn plain_sum(factors: [Factor], history: [Float], reach: Int) -> Fraction {
  var top = Nat.zero()
  for factor in factors.filter(factor => factor.size <= reach) {
    (a, b) = (factor.value, history[history.size - factor.size])
    if a.is_zero() or b.is_zero() { continue }
    product = Nat.from_u64(a.mantissa).mul(Nat.from_u64(b.mantissa))
    top = top.add(product.shl(a.exponent + b.exponent + scale))
  }

  Fraction { top, bottom: Nat.from_u64(1).shl(scale) }
}

fn expect_close_bounds(factors: [Factor], history: [Float], reach: Int) {
  var column = Column.new()
  for x in history { column.push(x) }
  all = Factors.new(factors)
  sum = Bounds { low: all.convolve(column, reach, :down), high: all.convolve(column, reach, :up) }
  expect plain_sum(factors, history, reach).is_within(sum) and exact.is_narrow(sum, 51)
}

fn random_float(edit rng: random.Rng, spread: Spread) -> Float {
  if rng.below(5) == 0 { return float.zero }
  mantissa = (u64(rng.below(1 << 32)) << 32) + u64(rng.below(1 << 32))
  Float.of(mantissa, -rng.below(spread))
}

test "a convolution's exact sum is closely bounded" (
  seed: u32,
  count: Count,
  gap: Gap,
  spread: Spread,
) {
  var rng = random.new(seed), factors = List<Factor>(), size = 0
  for _ in 0..count {
    size += 1 + rng.below(gap)
    factors.push(Factor { size, value: random_float(edit rng, spread) })
  }

  history = List.filled_by(size + rng.below(3), _ => random_float(edit rng, spread))
  expect_close_bounds(factors, history, size)
  expect_close_bounds(factors, history, rng.below(size + 1))
}

test "the upper bound holds when every product loses the most that it can" {
  // Each of the three parts that a rough product drops is nearly a whole unit.
  worst = Float.of(0x8000_0001_ffff_fffe)
  count = each(1, min_run - 1, min_run, lanes + 1, 100)
  factors = List.filled_by(count, i => Factor { size: i + 1, value: worst })
  expect_close_bounds(factors, List.filled(count, worst), count)
}

test "a product with zero doesn't hide one at the bottom of the range" {
  tiny = Float.of(1 << 63, -float.max_exponent)
  huge = Float.of(1 << 63, float.max_exponent)
  var history = Column.new()
  for x in [tiny, float.zero] { history.push(x) }
  factors = Factors.new([Factor { size: 1, value: huge }, Factor { size: 2, value: Float.of(2) }])
  expect factors.convolve(history, 2, :down) == tiny.scaled(1)
  expect factors.convolve(history, 1, :up) == float.zero
}
