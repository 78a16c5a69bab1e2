// Checks what an actuary gives, and turns it into the average yearly count of each size of claim.
part proofs/rates

import ./bounds { Bounds, is_reading_of }
import ./float
import ./ratio { Ratio }
import ./theory { Truth }

// The chance of no claims is about 2^(-1.44 * average), which has to fit a float's exponent.
pub const max_average = 1e17

// A row of the table of claim sizes. A claim has this amount with a chance that's in proportion to
// the weight, so the weights don't have to add up to 1.
pub data ClaimSize { amount: Int, weight: F64 }

// A case's number is the index of the row that's at fault.
pub type InvalidPortfolio = bad_average | negative_amount(Int) | bad_weight(Int) | no_weight

pub InvalidPortfolio is Shown {
  fn text(self) -> Text {
    match self {
      :bad_average => "the average claim count has to be from 0 to 1e17"
      :negative_amount(row) => "the claim size at index {row} has a negative amount"
      :bad_weight(row) => "the claim size at index {row} has a negative, infinite or NaN weight"
      :no_weight => "no claim size has a positive weight"
    }
  }
}

// Claims of `size` steps come `rate` times a year, on average.
pub data Rate { size: Int, rate: Bounds } where size > 0 and not rate.low.is_zero()

pub type Rates {
  // Every total is a multiple of this amount. Sizes and totals are counted in such steps.
  pub readonly step: Int,
  pub readonly by_size: List<Rate>,
  // The sum of the rates. A claim for nothing changes no total, so it's in neither.
  pub readonly overall: Bounds,
} where step > 0 and every i in 1..by_size.size { by_size[i - 1].size < by_size[i].size }

// Says whether that's the distribution for rates that lie between these bounds.
pub spec fn Rates.allow(self, truth: Truth) -> Bool {
  truth.is_compound_poisson()
    and truth.step == @step
    and @overall.holds(truth.fraction(truth.rate_above(0)))
    and truth.rates.size == @by_size.size
    and every i in 0..@by_size.size {
      truth.rates[i].size == @by_size[i].size
        and @by_size[i].rate.holds(truth.fraction(truth.rates[i].rate))
    }
}

// Exact values for the average and for each row's weight, of which `unit` make one.
pub spec data Reading { average: Ratio, weights: List<Int>, unit: Int } where unit > 0

pub spec fn Reading.is_of(self, average_claims: F64, sizes: [ClaimSize]) -> Bool {
  is_reading_of(@average, average_claims) and @has_weights_of(sizes)
}

pub spec fn Reading.has_weights_of(self, sizes: [ClaimSize]) -> Bool {
  every row in 0..sizes.size { is_reading_of(@fraction(@weight(row)), sizes[row].weight) }
}

pub spec fn Reading.weight(self, row: Int) -> Int { max(@weights.get(row) else 0, 0) }

pub spec fn Reading.fraction(self, n: Int) -> Ratio { Ratio { top: max(n, 0), bottom: @unit } }

// The weight of the first `count` rows.
pub spec fn Reading.all_weight(self, count: Int) -> Int {
  claim result >= 0

  if count <= 0 { 0 } else { @all_weight(count - 1) + @weight(count - 1) }
}

// The weight of those that have one of these amounts.
pub spec fn Reading.weight_of(self, sizes: [ClaimSize], amounts: [Int], count: Int) -> Int {
  claim result >= 0

  if not (0 < count <= sizes.size) { return 0 }
  row = count - 1
  @weight_of(sizes, amounts, row) + if amounts.has(sizes[row].amount) { @weight(row) } else { 0 }
}

// The share of the average count that goes with this much weight.
pub spec fn Reading.share(self, sizes: [ClaimSize], weight: Int) -> Ratio {
  @average.times(Ratio { top: max(weight, 0), bottom: max(@all_weight(sizes.size), 1) })
}

pub spec fn Reading.rate_of(self, sizes: [ClaimSize], amount: Int) -> Ratio {
  @share(sizes, @weight_of(sizes, [amount], sizes.size))
}

pub spec fn Reading.paid_rate(self, sizes: [ClaimSize]) -> Ratio {
  @share(sizes, @all_weight(sizes.size) - @weight_of(sizes, [0], sizes.size))
}

// Says whether each rate holds its amount's share of the average, and no paid amount is left out.
pub spec fn Rates.hold(self, reading: Reading, sizes: [ClaimSize]) -> Bool {
  @overall.holds(reading.paid_rate(sizes))
    and (every each in @by_size { each.rate.holds(reading.rate_of(sizes, each.size * @step)) })
    and every amount: Int {
      amount == 0
        or reading.rate_of(sizes, amount).is_zero()
        or any each in @by_size { each.size * @step == amount }
    }
}

// Says whether that's the distribution for exactly these values.
pub spec fn Reading.gives(self, sizes: [ClaimSize], truth: Truth) -> Bool {
  truth.is_compound_poisson()
    and truth.fraction(truth.rate_above(0)).equals(@paid_rate(sizes))
    and (every i in 1..truth.rates.size { truth.rates[i - 1].size < truth.rates[i].size })
    and (every each in truth.rates {
      truth.fraction(each.rate).equals(@rate_of(sizes, each.size * truth.step))
    })
    and every amount: Int {
      amount == 0
        or @rate_of(sizes, amount).is_zero()
        or any each in truth.rates { each.size * truth.step == amount }
    }
}

pub spec fn makes_sense(average_claims: F64, sizes: [ClaimSize]) -> Bool {
  0.0 <= average_claims <= max_average and every size in sizes { size.makes_sense() }
}

pub spec fn ClaimSize.makes_sense(self) -> Bool {
  @amount >= 0 and @weight.is_finite() and @weight >= 0.0
}

pub fn Rates.new(average_claims: F64, sizes: [ClaimSize]) -> Rates fails InvalidPortfolio {
  claim (succeeds or fails :no_weight) == makes_sense(average_claims, sizes)
  claim every reading: Reading {
    if reading.is_of(average_claims, sizes) {
      if succeeds {
        result.hold(reading, sizes)
      } else if fails :no_weight {
        reading.all_weight(sizes.size) == 0
      }
    }
  }

  average = Bounds.of_double(average_claims) else fail :bad_average
  if average_claims > max_average { fail :bad_average }
  var weights = weights_by_amount(sizes)
  if weights.is_empty() {
    proof nothing_is_paid(weights, sizes)
    fail :no_weight
  }

  spec all = weights
  unpaid = weights.swap_remove(0) else bounds.zero
  prove is_paid_part(weights, all)
  if weights.is_empty() or average.high.is_zero() {
    rates = Rates { step: 1, by_size: [], overall: bounds.zero }
    prove every reading: Reading {
      if reading.is_of(average_claims, sizes) { rates.hold(reading, sizes) }
    } by {
      float.bound_on_zero(average.high, reading.average)
      float.bound_on_zero(float.zero, reading.paid_rate(sizes))
      if weights.is_empty() { nothing_is_paid(all, sizes) }
      prove reading.paid_rate(sizes).is_zero()
      prove every amount: Int { amount == 0 or reading.rate_of(sizes, amount).is_zero() }
    }

    return rates
  }

  var step = 0, paid = bounds.zero
  spec var seen = List<Int>()
  prove is_sum_of(paid, sizes, seen) by { sum_of_nothing(sizes) }
  for amount, weight in weights {
    invariant every other: Int {
      seen.has(other) == (weights.has(other) and not _rest.has(other))
    }

    invariant step >= 0 and every other in seen { step > 0 and other > 0 and other % step == 0 }
    invariant is_sum_of(paid, sizes, seen)

    spec before = step
    step = step.gcd(amount)
    prove every other in seen { other % step == 0 } by { divisor_divides(other, before, step) }
    paid = paid.plus(weight)
    prove every reading: Reading {
      if reading.has_weights_of(sizes) {
        paid.holds(reading.fraction(reading.weight_of(sizes, seen + [amount], sizes.size)))
      }
    } by {
      prove all.get(amount) == weight
      next_amount(reading, sizes, seen, amount)
    }

    spec seen = seen + [amount]
  }

  per_weight = average.over(paid.plus(unpaid))

  // In this form the weights' rounding drops out if every claim is paid.
  overall = average.over(bounds.one.plus(unpaid.over(paid)))
  prove every reading: Reading {
    if reading.is_of(average_claims, sizes) {
      overall.holds(reading.paid_rate(sizes)) and is_per_weight(per_weight, reading, sizes)
    }
  } by {
    only_listed_amounts(reading, all, sizes)
    all_amounts(reading, sizes, seen)
    of_paid = reading.weight_of(sizes, seen, sizes.size)
    of_unpaid = reading.weight_of(sizes, [0], sizes.size)
    prove paid.holds(reading.fraction(of_paid)) and unpaid.holds(reading.fraction(of_unpaid))
    float.bound_on_zero(paid.low, reading.fraction(of_paid))
    float.constants_are_exact()
    share_of_weight(reading.average, 0, of_paid, of_unpaid, reading.unit)
    ratio.with_one_bottom(reading.fraction(of_paid), reading.fraction(of_unpaid))
    prove overall.holds(reading.paid_rate(sizes))
  }

  by_size = rates_by_size(weights, step, per_weight)
  rates = Rates { step, by_size, overall }
  prove every reading: Reading {
    if reading.is_of(average_claims, sizes) { rates.hold(reading, sizes) }
  } by {
    scaled_weights_are_rates(rates, reading, sizes, all, weights, per_weight)
  }

  rates
}

fn rates_by_size(weights: Map<Int, Bounds>, step: Int, per_weight: Bounds) -> List<Rate> {
  require step > 0
  proved require every amount, _ in weights { amount > 0 and amount % step == 0 }
  claim are_scaled_weights(result, weights, step, per_weight)

  var by_size = List<Rate>()
  for amount, weight in weights {
    invariant every each in by_size { is_scaled_weight(each, weights, step, per_weight) }

    by_size.push(Rate { size: amount / step, rate: weight.times(per_weight) })
  }

  by_size.sort_by_int(each => each.size)
  by_size
}

// Returns 0 if no claim is ever paid.
pub fn Rates.largest_size(self) -> Int { @by_size.last()?.size else 0 }

// Returns how many claims a year are above this size, on average.
pub fn Rates.sum_above(self, size: Int) -> Bounds {
  claim every truth: Truth {
    if @allow(truth) { result.holds(truth.fraction(truth.rate_above(size))) }
  }

  claim result.is_positive() or result.is_zero()

  var sum = bounds.zero
  prove every truth: Truth { sum.holds(truth.fraction(0)) }
  for at, each in reverse @by_size {
    invariant every truth: Truth {
      if @allow(truth) { sum.holds(truth.fraction(truth.rate_from(at, size))) }
    }

    if each.size <= size {
      proof sizes_rise(self)
      prove every truth: Truth {
        if @allow(truth) { truth.rate_from(at + 1, size) == truth.rate_above(size) }
      } by {
        theory.none_above(truth, at + 1, size)
      }

      break
    }

    sum = sum.plus(each.rate)
    prove every truth: Truth {
      if @allow(truth) { sum.holds(truth.fraction(truth.rate_from(at, size))) }
    } by {
      prove truth.rate_from(at, size) == truth.rate_from(at + 1, size) + truth.rates[at].rate
      ratio.with_one_bottom(
        truth.fraction(truth.rate_from(at + 1, size)),
        truth.fraction(truth.rates[at].rate),
      )
    }
  }

  sum
}

// Adds up the rows that have the same amount, and leaves out those with no weight.
fn weights_by_amount(sizes: [ClaimSize]) -> Map<Int, Bounds> fails InvalidPortfolio {
  claim succeeds == every size in sizes { size.makes_sense() }
  claim never fails :no_weight
  claim if succeeds { are_weights_of(result, sizes, sizes.size) }

  var weights = Map<Int, Bounds>()
  for row, size in sizes {
    if size.amount < 0 { fail :negative_amount(row) }
    weight = Bounds.of_double(size.weight) else fail :bad_weight(row)
    if not weight.high.is_zero() {
      weights[size.amount] = weight.plus(weights.get(size.amount) else bounds.zero)
    }

    prove every reading: Reading, amount: Int {
      if reading.has_weights_of(sizes) {
        (weights.get(amount) else bounds.zero).holds(
          reading.fraction(reading.weight_of(sizes, [amount], row + 1))
        )
      }
    } by {
      next_row(reading, sizes, amount, row)
      prove weight.holds(reading.fraction(reading.weight(row)))
      float.bound_on_zero(weight.high, reading.fraction(reading.weight(row)))
    }
  }

  weights
}
