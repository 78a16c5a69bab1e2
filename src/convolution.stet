// The sum at the heart of Panjer's recursion, where nearly all of the time goes.
//
// Adding floats one by one would align and round after every term. This finds the largest product's
// exponent first, and then adds all the products as integers on that one scale, with vector
// instructions. Each product is cut short, so the sum is a lower bound as it stands, and an upper
// bound once the most that could have been cut is added back.
//
// The wrapping operators here never wrap, and only spare the loops their overflow guards. A Float's
// range makes the sums of exponents fit, and a u64 holds the sum of 2^32 halves of a term.
part proofs/convolution

import ./float { Direction, Float }
import ./ratio { Ratio }

const lanes = 16
const lowest_sum = 2 * float.zero_exponent
const low_half: u64 = 0xffff_ffff

// A term is less than this many units below the product that it stands for.
const max_loss = 3

// Multiplying by this many zeros in a row is about as quick as starting another run.
const max_gap = 4

// A shorter run is quicker without vectors.
const min_run = 12

// A list of floats, with the mantissas and the exponents apart so that vectors can load them.
pub type Column {
  mantissas: List<u64> = [],
  exponents: List<Int> = [],
  pub readonly floats: ProofOnly<List<Float>> = proof_only([]),
} where mantissas.size == exponents.size
  claim @floats.size == @mantissas.size
  claim every i in 0..@floats.size {
    @floats[i].mantissa == @mantissas[i] and @floats[i].exponent == @exponents[i]
  }

pub fn Column.new() -> Column {
  claim result.floats.size == 0

  Column {}
}

pub fn Column.size(self) -> Size { @mantissas.size }

pub fn Column.push(edit self, x: Float) {
  claim @floats == old @floats + [x]

  @mantissas.push(x.mantissa)
  @exponents.push(x.exponent)
  @floats = proof_only(@floats + [x])
}

// Returns the float that's `back` places before the last one.
pub fn Column.from_end(self, back: Int) -> Float {
  require 0 <= back < @size()
  claim result == @floats[@floats.size - 1 - back]

  at = @size() - 1 - back
  Float.of(@mantissas[at], @exponents[at])
}

pub fn Column.keep_last(edit self, count: Int) {
  require 0 <= count <= @size()
  claim @floats == (old @floats)[old @floats.size - count..]

  dropped = @size() - count
  @mantissas.remove_range(0, dropped)
  @exponents.remove_range(0, dropped)
  @floats = proof_only(@floats[dropped..])
}

pub data Factor { size: Int, value: Float } where size > 0

// The history that the factors multiply, as far back as `reach`.
pub spec data Past { floats: List<Float>, reach: Int }

pub spec fn Past.at(self, size: Int) -> Float {
  if 1 <= size <= min(@reach, @floats.size) { @floats[@floats.size - size] } else { float.zero }
}

// The sum with no rounding, of which `float.units_in_one()` squared make one.
pub spec fn exact_sum(factors: [Factor], past: Past) -> Int {
  factors.sum(factor => exact_term(factor, past))
}

pub spec fn exact_term(factor: Factor, past: Past) -> Int {
  opaque

  claim result >= 0
  claim if factor.size > past.reach or factor.value.is_zero() { result == 0 }

  factor.value.units() * past.at(factor.size).units()
}

pub spec fn in_products(n: Int) -> Ratio {
  Ratio { top: max(n, 0), bottom: float.units_in_one() * float.units_in_one() }
}

// The sizes from `smallest` to `largest`. Their factors are stored largest first, which is the
// order of the history that they multiply, and they end just before `end`.
data Run { smallest: Int, largest: Int, end: Int, factors: ProofOnly<List<Factor>> }

// A factor for each size. Sizes that are close together share a run, so a full table is one long
// run. The others are loose, so a scattered table costs nothing for its gaps.
pub type Factors {
  runs: List<Run>,
  values: Column,
  loose: List<Factor>,
  pub readonly given: ProofOnly<List<Factor>>,
}
  // The runs and the loose factors add up as the given ones do.
  claim every past: Past {
    exact_sum(@given, past) == sum_of_runs(@runs, past) + exact_sum(@loose, past)
  }
  claim every run in @runs { run.is_stored_in(@values.floats) }
  claim @runs.sum(run => run.factors.size) == @values.floats.size
  claim every j in 0..@runs.size {
    every i in 0..j { @runs[i].smallest <= @runs[j].smallest }
  }
  claim in_order(@loose)

pub fn Factors.new(factors: [Factor]) -> Factors {
  require every i in 1..factors.size { factors[i - 1].size < factors[i].size }
  claim result.given == factors

  var all = Factors { runs: [], values: Column.new(), loose: [], given: proof_only([]) }, start = 0
  for end in 1..factors.size + 1 {
    invariant 0 <= start < end and all.given == factors[..start]
    invariant start == factors.size or all.is_below(factors[start].size)

    if end < factors.size and factors[end].size - factors[end - 1].size <= max_gap { continue }
    close = factors[start..end]
    if close.size < min_run { all.add_loose(close) } else { all.add_run(close) }
    start = end
  }

  all
}

fn Factors.add_loose(edit self, factors: [Factor]) {
  proved require factors.size > 0 and in_order(factors) and @is_below(factors[0].size)
  claim @given == old @given + factors and @is_below(factors[factors.size - 1].size + 1)

  @loose.extend(factors)
  @given = proof_only(@given + factors)
}

fn Factors.add_run(edit self, factors: [Factor]) {
  require factors.size > 0
  proved require in_order(factors) and @is_below(factors[0].size)
  claim @given == old @given + factors and @is_below(factors[factors.size - 1].size + 1)

  run = store_run(edit @values, factors)
  @runs.push(run)
  @given = proof_only(@given + factors)
}

// Adds the factors to `values`, with a zero for each size that's missing between them.
fn store_run(edit values: Column, factors: [Factor]) -> Run {
  require factors.size > 0
  proved require in_order(factors)
  claim result.smallest == factors[0].size and result.is_stored_in(values.floats)
  claim (old values.floats).is_prefix_of(values.floats)
  claim values.floats.size == old values.floats.size + result.factors.size
  claim every past: Past { exact_sum(result.factors, past) == exact_sum(factors, past) }

  largest = factors[factors.size - 1].size
  var previous = largest
  spec before = values.floats
  spec var stored = List<Factor>()
  for at, factor in reverse factors {
    invariant previous == factors[min(at, factors.size - 1)].size
    invariant stored.size == if at == factors.size { 0 } else { largest - previous + 1 }
    invariant every past: Past { exact_sum(stored, past) == exact_sum(factors[at..], past) }

    spec earlier = stored
    for gap in 1..previous - factor.size {
      invariant is_stored_after(before, stored, largest, values.floats)
      invariant every past: Past { exact_sum(stored, past) == exact_sum(earlier, past) }

      values.push(float.zero)
      spec stored = stored + [Factor { size: previous - gap, value: float.zero }]
    }

    values.push(factor.value)
    spec stored = stored + [factor]
    previous = factor.size
  }

  Run { smallest: previous, largest, end: values.size(), factors: proof_only(stored) }
}

// Returns the sum, over the sizes up to `reach`, of the size's factor times the float that's that
// many places from the history's end. Size 1 takes the last one.
pub simd fn Factors.convolve(self, history: Column, reach: Int, direction: Direction) -> Float {
  require 0 <= reach <= history.size()
  spec past = Past { floats: history.floats, reach }
  claim result.is_bound(in_products(exact_sum(@given, past)), direction)
  claim result.is_zero() == (exact_sum(@given, past) == 0)

  top = @top_exponent(history, reach)

  // Only a product with zero has an exponent this low.
  if top < -2 * float.max_exponent {
    prove every run in @runs { exact_sum(run.factors, past) == 0 } by {
      all_zero(run.factors, past, top)
    }

    return float.zero
  }

  var sum: i128 = 0, terms = 0
  for done, run in @runs {
    invariant is_close(sum, terms, top, sum_of_runs(@runs[..done], past))
    invariant terms <= @runs[..done].sum(each => each.factors.size)

    if run.smallest > reach {
      proof runs_out_of_reach(@runs, done, past)
      break
    }

    (count, at, from) = run.overlap(history.size(), reach)
    proof run_in_columns(run, @values, history, reach, top)
    sum += sum_on_scale(
      @values.mantissas[at..][..count],
      @values.exponents[at..][..count],
      history.mantissas[from..][..count],
      history.exponents[from..][..count],
      top,
    )
    terms += count
  }

  for done, factor in @loose {
    invariant is_close(sum, terms, top, sum_of_runs(@runs, past) + exact_sum(@loose[..done], past))

    if factor.size > reach {
      proof factors_out_of_reach(@loose, done, past)
      break
    }

    from = history.size() - factor.size
    product = factor.value.mantissa.mul_high(history.mantissas[from])
    term = on_scale(product, factor.value.exponent +% history.exponents[from], top)
    proof term_is_product(factor, past)
    proof term_is_close(
      factor.value.mantissa,
      history.mantissas[from],
      factor.value.exponent + history.exponents[from],
      product,
      term,
      top,
    )
    sum += term
    terms += 1
  }

  prove sum > 0 and exact_sum(@given, past) > 0 by {
    top_term_is_kept(sum, terms, top, exact_sum(@given, past))
  }

  if direction is :up { sum += max_loss * terms }
  proof scale_is_binary(sum, top, exact_sum(@given, past))
  Float.of_wide(sum, top + 64, direction)
}

inline fn Factors.top_exponent(self, history: Column, reach: Int) -> Int {
  require 0 <= reach <= history.size()
  spec past = Past { floats: history.floats, reach }
  claim is_top(result, @loose, past) and every run in @runs { is_top(result, run.factors, past) }
  claim is_reached(result, exact_sum(@given, past))

  var top = lowest_sum
  for done, run in @runs {
    // No product in the runs so far has a higher exponent.
    invariant every i in 0..done { is_top(top, @runs[i].factors, past) }

    if run.smallest > reach { break }
    (count, at, from) = run.overlap(history.size(), reach)
    largest = largest_sum(@values.exponents[at..][..count], history.exponents[from..][..count])
    proof top_of_run(run, @values, history, reach, largest)
    proof run_is_part(@runs, @loose, done, past)
    top = max(top, largest)
  }

  for done, factor in @loose {
    if factor.size > reach { break }
    proof term_reaches(@loose, done, past)
    top = max(top, factor.value.exponent +% history.exponents[history.size() - factor.size])
  }

  top
}

// Returns how many of the run's sizes are within reach, and where they start among the factors and
// in the history.
inline fn Run.overlap(self, history_size: Int, reach: Int) -> (Int, Int, Int) {
  largest = min(@largest, reach)
  count = largest - @smallest + 1
  (count, @end - count, history_size - largest)
}

inline fn largest_sum(a: [Int], b: [Int]) -> Int {
  require a.size == b.size
  claim every i in 0..a.size { a[i] +% b[i] <= result }
  claim is_a_sum(result, a, b)

  // A single running maximum would make each comparison wait for the one before it.
  var tops = [lowest_sum; lanes], at: Size = 0
  while at + lanes <= a.size {
    invariant at % lanes == 0 and at <= a.size

    for k in 0..lanes {
      invariant every i in 0..at + k { a[i] +% b[i] <= tops[i % lanes] }

      tops[k] = max(tops[k], a[at + k] +% b[at + k])
    }

    at += lanes
  }

  var top = lowest_sum
  for k in 0..lanes {
    invariant is_a_sum(top, a, b) and every j in 0..k { tops[j] <= top }

    top = max(top, tops[k])
  }

  for i in at..a.size { top = max(top, a[i] +% b[i]) }

  top
}

// Adds up the products, in units of 2^(top + 64).
inline fn sum_on_scale(
  a: [u64],
  a_exponents: [Int],
  b: [u64],
  b_exponents: [Int],
  top: Int,
) -> i128 {
  require a.size < 1 << 32, a_exponents.size == a.size, b.size == a.size, b_exponents.size == a.size
  proved require top <= 2 * float.max_exponent
  proved require every i in 0..a.size { lowest_sum <= a_exponents[i] + b_exponents[i] <= top }
  claim is_close(result, a.size, top, sum_of_products(a, a_exponents, b, b_exponents, a.size))

  var highs: u64 = 0, lows: u64 = 0
  for i in 0..a.size {
    invariant highs <= i * low_half and lows <= i * low_half

    // The two halves together are close to the products so far.
    invariant is_close(
      (highs << 32) + lows,
      i,
      top,
      sum_of_products(a, a_exponents, b, b_exponents, i),
    )

    product = rough_product(a[i], b[i])
    x = on_scale(product, a_exponents[i] +% b_exponents[i], top)
    proof term_is_close(a[i], b[i], a_exponents[i] + b_exponents[i], product, x, top)
    highs +%= x >> 32
    lows +%= x & low_half
  }

  (i128(highs) << 32) + lows
}

// Returns a * b / 2^64, or less by under `max_loss`. Vectors can only multiply halves.
inline fn rough_product(a: u64, b: u64) -> u64 {
  claim result << 64 <= a * b < (result + max_loss) << 64

  (a_high, b_high) = (a >> 32, b >> 32)
  middle = ((a_high * (b & low_half)) >> 32) + (((a & low_half) * b_high) >> 32)
  a_high * b_high +% middle
}

inline fn on_scale(product: u64, exponent: Int, top: Int) -> u64 {
  proved require lowest_sum <= exponent <= top <= 2 * float.max_exponent
  claim result * (1 << (top - exponent)) <= product < (result + 1) * (1 << (top - exponent))

  shift = u64.wrap(top -% exponent)
  proof if top - exponent >= 64 { shift_of_sum(64, top - exponent - 64) }
  if shift < 64 { product >> Int(shift) } else { 0 }
}
