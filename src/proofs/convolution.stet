// Terms and lemmas for the proof of the vector sum.
part of convolution

spec fn sum_of_runs(runs: [Run], past: Past) -> Int {
  runs.sum(run => exact_sum(run.factors, past))
}

spec fn Run.is_stored_in(self, values: [Float]) -> Bool {
  1 <= @smallest <= @largest
    and @factors.size == @largest - @smallest + 1
    and @factors.size <= @end <= values.size
    and every i in 0..@factors.size {
      @factors[i].size == @largest - i and @factors[i].value == values[@end - @factors.size + i]
    }
}

// Says whether `values` are `before` and then the factors, whose sizes count down from `largest`.
spec fn is_stored_after(before: [Float], factors: [Factor], largest: Int, values: [Float]) -> Bool {
  before.is_prefix_of(values)
    and values.size == before.size + factors.size
    and every i in 0..factors.size {
      factors[i].size == largest - i and factors[i].value == values[before.size + i]
    }
}

spec fn Factors.is_below(self, size: Int) -> Bool {
  (every run in @runs { run.smallest < size }) and every factor in @loose { factor.size < size }
}

spec fn in_order(factors: [Factor]) -> Bool {
  every j in 0..factors.size {
    every i in 0..j { factors[i].size < factors[j].size }
  }
}

// Returns n * 2^exponent in the units of `exact_sum`.
spec fn scaled_up(n: Int, exponent: Int) -> Int { n * ratio.two_to(exponent - lowest_sum) }

// Says whether `sum` is what's left of `exact` on the scale of `top`, after that many terms'
// losses.
spec fn is_close(sum: Int, terms: Int, top: Int, exact: Int) -> Bool {
  sum >= 0
    and terms >= 0
    and scaled_up(sum, top + 64) <= exact <= scaled_up(sum + max_loss * terms, top + 64)
}

// Says whether no product within reach has a larger sum of exponents than `top`.
spec fn is_top(top: Int, factors: [Factor], past: Past) -> Bool {
  every factor in factors {
    factor.size > past.reach or factor.value.exponent + past.at(factor.size).exponent <= top
  }
}

// Says whether `exact` is at least the smallest product with this sum of exponents.
spec fn is_reached(top: Int, exact: Int) -> Bool {
  top <= 2 * float.max_exponent
    and (top < -2 * float.max_exponent or scaled_up(1 << 126, top) <= exact)
}

spec fn is_a_sum(n: Int, a: [Int], b: [Int]) -> Bool {
  n == lowest_sum or any i in 0..min(a.size, b.size) { a[i] +% b[i] == n }
}

spec fn sum_of_products(
  a: [u64],
  a_exponents: [Int],
  b: [u64],
  b_exponents: [Int],
  count: Int,
) -> Int {
  require count <= a.size, count <= a_exponents.size, count <= b.size, count <= b_exponents.size

  if count <= 0 { return 0 }
  i = count - 1
  sum_of_products(a, a_exponents, b, b_exponents, i)
    + scaled_up(a[i] * b[i], a_exponents[i] + b_exponents[i])
}

proof fn term_is_product(factor: Factor, past: Past) {
  spec a = factor.value
  spec b = past.at(factor.size)
  claim exact_term(factor, past) == scaled_up(a.mantissa * b.mantissa, a.exponent + b.exponent)
}

proof fn term_is_close(a: Int, b: Int, exponent: Int, product: Int, term: Int, top: Int) {
  require lowest_sum <= exponent <= top, term >= 0
  require product << 64 <= a * b < (product + max_loss) << 64
  require term * (1 << (top - exponent)) <= product < (term + 1) * (1 << (top - exponent))
  claim is_close(term, 1, top, scaled_up(a * b, exponent))

  ratio.two_to_sum(64, top - lowest_sum)
  gap = ratio.two_to(top - exponent)
  prove (term * gap) << 64 <= a * b <= ((term + max_loss) * gap) << 64
}

proof fn all_zero(factors: [Factor], past: Past, top: Int) {
  require is_top(top, factors, past), top < -2 * float.max_exponent
  claim exact_sum(factors, past) == 0
}

proof fn factors_out_of_reach(factors: [Factor], count: Int, past: Past) {
  require 0 <= count < factors.size, in_order(factors), factors[count].size > past.reach
  claim exact_sum(factors, past) == exact_sum(factors[..count], past)
}

proof fn runs_out_of_reach(runs: [Run], count: Int, past: Past) {
  require 0 <= count < runs.size
  require every run in runs[count..] {
    every factor in run.factors { factor.size > past.reach }
  }

  claim sum_of_runs(runs, past) == sum_of_runs(runs[..count], past)
}

proof fn run_is_part(runs: [Run], loose: [Factor], at: Int, past: Past) {
  require 0 <= at < runs.size
  claim exact_sum(runs[at].factors, past) <= sum_of_runs(runs, past) + exact_sum(loose, past)
}

proof fn term_reaches(factors: [Factor], at: Int, past: Past) {
  require 0 <= at < factors.size

  spec a = factors[at].value
  spec b = past.at(factors[at].size)
  claim is_reached(a.exponent + b.exponent, exact_sum(factors, past))

  term_is_product(factors[at], past)
  prove exact_term(factors[at], past) <= exact_sum(factors, past)
}

proof fn top_of_run(run: Run, values: Column, history: Column, reach: Int, top: Int) {
  spec past = Past { floats: history.floats, reach }
  spec count = min(run.largest, reach) - run.smallest + 1
  spec at = run.end - count
  spec from = history.floats.size - min(run.largest, reach)

  require run.is_stored_in(values.floats), run.smallest <= reach <= history.floats.size

  spec a = values.exponents[at..][..count]
  spec b = history.exponents[from..][..count]

  require is_a_sum(top, a, b), every i in 0..count { a[i] +% b[i] <= top }

  claim is_top(top, run.factors, past) and is_reached(top, exact_sum(run.factors, past))

  skipped = run.factors.size - count

  prove every i in 0..count { is_reached(a[i] +% b[i], exact_sum(run.factors, past)) } by {
    term_reaches(run.factors, skipped + i, past)
  }
}

proof fn run_in_columns(run: Run, values: Column, history: Column, reach: Int, top: Int) {
  spec past = Past { floats: history.floats, reach }
  spec count = min(run.largest, reach) - run.smallest + 1
  spec at = run.end - count
  spec from = history.floats.size - min(run.largest, reach)

  require run.is_stored_in(values.floats), run.smallest <= reach <= history.floats.size
  require is_top(top, run.factors, past)

  spec a = values.mantissas[at..][..count]
  spec a_exponents = values.exponents[at..][..count]
  spec b = history.mantissas[from..][..count]
  spec b_exponents = history.exponents[from..][..count]
  claim every i in 0..count { lowest_sum <= a_exponents[i] + b_exponents[i] <= top }
  claim exact_sum(run.factors, past) == sum_of_products(a, a_exponents, b, b_exponents, count)

  skipped = run.factors.size - count

  prove every i in 0..count {
    exact_term(run.factors[skipped + i], past)
      == scaled_up(a[i] * b[i], a_exponents[i] + b_exponents[i])
  }

  prove every n in 0..count + 1 {
    exact_sum(run.factors[..skipped + n], past)
      == sum_of_products(a, a_exponents, b, b_exponents, n)
  }
}

// The largest product is at least 2^62 on its own scale, which is more than all the terms can lose.
proof fn top_term_is_kept(sum: Int, terms: Int, top: Int, exact: Int) {
  require top >= -2 * float.max_exponent, terms < 1 << 60
  require is_close(sum, terms, top, exact), is_reached(top, exact)
  claim sum > 0 and exact > 0

  ratio.two_to_sum(64, top - lowest_sum)
}

proof fn scale_is_binary(sum: Int, top: Int, exact: Int) {
  require sum >= 0, exact >= 0, top >= lowest_sum
  claim if scaled_up(sum, top + 64) <= exact {
    ratio.binary(sum, top + 64).is_at_most(in_products(exact))
  }

  claim if scaled_up(sum, top + 64) >= exact {
    in_products(exact).is_at_most(ratio.binary(sum, top + 64))
  }

  ratio.binary_in_units(sum, top + 64, lowest_sum)
  ratio.two_to_sum(-float.zero_exponent, -float.zero_exponent)
  ratio.with_one_bottom(in_products(exact), in_products(scaled_up(sum, top + 64)))
}
