// Terms and lemmas for the proof of the vector sum.
part of convolution

spec fn sum_of_runs(runs: [Run], past: Past) -> Int {
  runs.sum(run => exact_sum(run.factors, past))
}

spec fn Run.is_stored_in(self, values: [Float]) -> Bool {
  1 <= @smallest <= @largest
    and @factors.size == @largest - @smallest + 1
    and @factors.size <= @end <= values.size
    and every i in 0..@factors.size {
      @factors[i].size == @largest - i and @factors[i].value == values[@end - @factors.size + i]
    }
}

// Says whether `values` are `before` and then the factors, whose sizes count down from `largest`.
spec fn is_stored_after(before: [Float], factors: [Factor], largest: Int, values: [Float]) -> Bool {
  before.is_prefix_of(values)
    and values.size == before.size + factors.size
    and every i in 0..factors.size {
      factors[i].size == largest - i and factors[i].value == values[before.size + i]
    }
}

spec fn Factors.is_below(self, size: Int) -> Bool {
  (every run in @runs { run.smallest < size }) and every factor in @loose { factor.size < size }
}

spec fn in_order(factors: [Factor]) -> Bool {
  every j in 0..factors.size {
    every i in 0..j { factors[i].size < factors[j].size }
  }
}

proof fn neighbors_in_order(factors: [Factor]) {
  require every i in 1..factors.size { factors[i - 1].size < factors[i].size }
  claim in_order(factors)
}
