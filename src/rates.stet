// Checks what an actuary gives, and turns it into the average yearly count of each size of claim.
import ./bounds { Bounds }
import ./ratio
import ./theory { Truth }

// The chance of no claims is about 2^(-1.44 * average), which has to fit a float's exponent.
pub const max_average = 1e17

// A row of the table of claim sizes. A claim has this amount with a chance that's in proportion to
// the weight, so the weights don't have to add up to 1.
pub data ClaimSize { amount: Int, weight: F64 }

// A case's number is the index of the row that's at fault.
pub type InvalidPortfolio = bad_average | negative_amount(Int) | bad_weight(Int) | no_weight

pub InvalidPortfolio is Shown {
  fn text(self) -> Text {
    match self {
      :bad_average => "the average claim count has to be from 0 to 1e17"
      :negative_amount(row) => "the claim size at index {row} has a negative amount"
      :bad_weight(row) => "the claim size at index {row} has a negative, infinite or NaN weight"
      :no_weight => "no claim size has a positive weight"
    }
  }
}

// Claims of `size` steps come `rate` times a year, on average.
pub data Rate { size: Int, rate: Bounds } where size > 0 and not rate.low.is_zero()

pub type Rates {
  // Every total is a multiple of this amount. Sizes and totals are counted in such steps.
  pub readonly step: Int,
  pub readonly by_size: List<Rate>,
  // The sum of the rates. A claim for nothing changes no total, so it's in neither.
  pub readonly overall: Bounds,
} where step > 0 and every i in 1..by_size.size { by_size[i - 1].size < by_size[i].size }

// Says whether that's the distribution for rates that lie between these bounds.
pub spec fn Rates.allow(self, truth: Truth) -> Bool {
  truth.is_compound_poisson()
    and truth.step == @step
    and @overall.holds(truth.fraction(truth.rate_above(0)))
    and truth.rates.size == @by_size.size
    and every i in 0..@by_size.size {
      truth.rates[i].size == @by_size[i].size
        and @by_size[i].rate.holds(truth.fraction(truth.rates[i].rate))
    }
}

pub fn Rates.new(average_claims: F64, sizes: [ClaimSize]) -> Rates fails InvalidPortfolio {
  average = Bounds.of_double(average_claims) else fail :bad_average
  if average_claims > max_average { fail :bad_average }
  var weights = weights_by_amount(sizes)
  if weights.is_empty() { fail :no_weight }

  unpaid = weights.swap_remove(0) else bounds.zero
  if weights.is_empty() or average_claims == 0.0 {
    return Rates { step: 1, by_size: [], overall: bounds.zero }
  }

  var step = 0, paid = bounds.zero
  for amount, weight in weights {
    step = step.gcd(amount)
    paid = paid.plus(weight)
  }

  per_weight = average.over(paid.plus(unpaid))
  var by_size = weights.map((amount, weight) => {
    Rate { size: amount / step, rate: weight.times(per_weight) }
  })

  by_size.sort_by_int(each => each.size)

  // In this form the weights' rounding drops out if every claim is paid.
  Rates { step, by_size, overall: average.over(bounds.one.plus(unpaid.over(paid))) }
}

// Returns 0 if no claim is ever paid.
pub fn Rates.largest_size(self) -> Int { @by_size.last()?.size else 0 }

// Returns how many claims a year are above this size, on average.
pub fn Rates.sum_above(self, size: Int) -> Bounds {
  claim every truth: Truth {
    if @allow(truth) { result.holds(truth.fraction(truth.rate_above(size))) }
  }

  claim result.is_positive() or result.is_zero()

  var sum = bounds.zero
  prove every truth: Truth { sum.holds(truth.fraction(0)) }
  for at, each in reverse @by_size {
    invariant sum.is_positive() or sum.is_zero()
    invariant every truth: Truth {
      if @allow(truth) { sum.holds(truth.fraction(truth.rate_from(at, size))) }
    }

    if each.size <= size {
      proof sizes_rise(self)
      prove every truth: Truth {
        if @allow(truth) { truth.rate_from(at + 1, size) == truth.rate_above(size) }
      } by {
        theory.none_above(truth, at + 1, size)
      }

      break
    }

    sum = sum.plus(each.rate)
    prove every truth: Truth {
      if @allow(truth) { sum.holds(truth.fraction(truth.rate_from(at, size))) }
    } by {
      prove truth.rate_from(at, size) == truth.rate_from(at + 1, size) + truth.rates[at].rate
      ratio.with_one_bottom(
        truth.fraction(truth.rate_from(at + 1, size)),
        truth.fraction(truth.rates[at].rate),
      )
    }
  }

  sum
}

// Adds up the rows that have the same amount, and leaves out those with no weight.
fn weights_by_amount(sizes: [ClaimSize]) -> Map<Int, Bounds> fails InvalidPortfolio {
  var weights = Map<Int, Bounds>()
  for row, size in sizes {
    if size.amount < 0 { fail :negative_amount(row) }
    weight = Bounds.of_double(size.weight) else fail :bad_weight(row)
    if size.weight > 0.0 {
      weights[size.amount] = weight.plus(weights.get(size.amount) else bounds.zero)
    }
  }

  weights
}

pub proof fn sizes_rise(rates: Rates) {
  claim every j in 0..rates.by_size.size {
    every i in 0..j { rates.by_size[i].size < rates.by_size[j].size }
  }
}
