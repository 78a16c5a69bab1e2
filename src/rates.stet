// Checks what an actuary gives, and turns it into the average yearly count of each size of claim.
part reading, proofs/rates

import ./bounds { Bounds, is_reading_of }
import ./float
import ./ratio { Ratio }
import ./theory { Truth }

// The chance of no claims is about 2^(-1.44 * average), which has to fit a float's exponent.
pub const max_average = 1e17

pub const max_contagion = 100.0

// A row of the table of claim sizes. A claim has this amount with a chance that's in proportion to
// the weight, so the weights don't have to add up to 1.
pub data ClaimSize { amount: Int, weight: F64 }

// A case's number is the index of the row that's at fault.
pub type InvalidPortfolio = bad_average | negative_amount(Int) | bad_weight(Int) | no_weight

pub InvalidPortfolio is Shown {
  fn text(self) -> Text {
    match self {
      :bad_average => "the average claim count has to be from 0 to 1e17"
      :negative_amount(row) => "the claim size at index {row} has a negative amount"
      :bad_weight(row) => "the claim size at index {row} has a negative, infinite or NaN weight"
      :no_weight => "no claim size has a positive weight"
    }
  }
}

// This isn't a case of InvalidPortfolio, since a program may match every one of those.
pub type InvalidContagion = bad_contagion

pub InvalidContagion is Shown {
  fn text(self) -> Text { "the contagion has to be from 0 to 100" }
}

// Claims of `size` steps come `rate` times a year, on average.
pub data Rate { size: Int, rate: Bounds } where size > 0 and not rate.low.is_zero()

pub type Rates {
  // Every total is a multiple of this amount. Sizes and totals are counted in such steps.
  pub readonly step: Int,
  pub readonly by_size: List<Rate>,
  // The sum of the rates. A claim for nothing changes no total, so it's in neither.
  pub readonly overall: Bounds,
  // The variance of a factor, with an average of 1, that multiplies all of a year's rates.
  pub readonly contagion: Bounds = bounds.zero,
}
  where step > 0
    and contagion.low.is_zero() == contagion.high.is_zero()
    and every i in 1..by_size.size { by_size[i - 1].size < by_size[i].size }

// Says whether that's the distribution for rates and a contagion that lie between these bounds.
pub spec fn Rates.allow(self, truth: Truth) -> Bool {
  @allow_rates_of(truth) and @contagion.are_faithful(truth.fraction(truth.contagion))
}

// The same, whatever its contagion is.
pub spec fn Rates.allow_rates_of(self, truth: Truth) -> Bool {
  truth.is_compound()
    and truth.step == @step
    and @overall.holds(truth.fraction(truth.rate_above(0)))
    and truth.rates.size == @by_size.size
    and every i in 0..@by_size.size {
      truth.rates[i].size == @by_size[i].size
        and @by_size[i].rate.holds(truth.fraction(truth.rates[i].rate))
    }
}

// Says whether no larger step would do. A smaller one would waste time and memory.
pub spec fn Rates.have_largest_step(self) -> Bool {
  every unit: Int {
    if unit > 0 and (every each in @by_size { each.size * @step % unit == 0 }) { unit <= @step }
  }
}

pub spec fn makes_sense(average_claims: F64, sizes: [ClaimSize]) -> Bool {
  0.0 <= average_claims <= max_average and every size in sizes { size.makes_sense() }
}

pub spec fn ClaimSize.makes_sense(self) -> Bool {
  @amount >= 0 and @weight.is_finite() and @weight >= 0.0
}

pub fn Rates.new(average_claims: F64, sizes: [ClaimSize]) -> Rates fails InvalidPortfolio {
  claim (succeeds or fails :no_weight) == makes_sense(average_claims, sizes)
  claim if succeeds {
    result.have_largest_step() and result.contagion == bounds.zero
  }

  claim every reading: Reading {
    if reading.is_of(average_claims, sizes) {
      if succeeds {
        result.hold(reading, sizes)
      } else if fails :no_weight {
        reading.all_weight(sizes.size) == 0
      }
    }
  }

  average = Bounds.of_double(average_claims) else fail :bad_average
  if average_claims > max_average { fail :bad_average }
  var weights = weights_by_amount(sizes)
  if weights.is_empty() {
    proof nothing_is_paid(weights, sizes)
    fail :no_weight
  }

  spec all = weights
  unpaid = weights.swap_remove(0) else bounds.zero
  prove is_paid_part(weights, all)
  if weights.is_empty() or average.high.is_zero() {
    // The total is always 0, which is a multiple of any step.
    rates = Rates { step: Int.max_value(), by_size: [], overall: bounds.zero }
    proof no_rates_hold(rates, average, all, sizes)
    return rates
  }

  paid = sum_of(weights)
  per_weight = average.over(paid.plus(unpaid))

  // In this form the weights' rounding drops out if every claim is paid.
  overall = average.over(bounds.one.plus(unpaid.over(paid)))
  proof shares_of_weight(all, weights, paid, sizes)

  step = common_step(weights)
  rates = Rates { step, by_size: rates_by_size(weights, step, per_weight), overall }
  prove every reading: Reading {
    if reading.is_of(average_claims, sizes) { rates.hold(reading, sizes) }
  } by {
    prove is_per_weight(per_weight, reading, sizes) and overall.holds(reading.paid_rate(sizes))
    scaled_weights_are_rates(rates, reading, sizes, all, weights, per_weight)
  }

  rates
}

pub fn Rates.with_contagion(self, contagion: F64) -> Rates fails InvalidContagion {
  claim succeeds == (0.0 <= contagion <= max_contagion)
  claim if succeeds {
    identical(result, Rates { ..self, contagion: result.contagion })
  }

  claim every c: Ratio {
    if succeeds and is_reading_of(c, contagion) { result.contagion.are_faithful(c) }
  } by {
    bounds.faithful_if_decided(result.contagion, c)
  }

  found = Bounds.of_double(contagion) else fail :bad_contagion
  if contagion > max_contagion { fail :bad_contagion }
  Rates { ..self, contagion: found }
}

pub fn Rates.is_poisson(self) -> Bool { @contagion.high.is_zero() }

fn sum_of(weights: Map<Int, Bounds>) -> Bounds {
  spec entries = weights.entry_list()
  claim holds_sum(result, entries)

  var sum = bounds.zero
  for at, entry in weights.entry_list() {
    invariant holds_sum(sum, entries[..at])

    proof next_entry(entries[..at + 1])
    prove entries[..at + 1][..at] == entries[..at]
    sum = sum.plus(entry.value)
  }

  sum
}

fn common_step(weights: Map<Int, Bounds>) -> Int {
  proved require every amount, _ in weights { amount > 0 }
  claim every amount, _ in weights { result > 0 and amount % result == 0 }
  claim every unit: Int {
    if unit > 0 and (every amount, _ in weights { amount % unit == 0 }) { result % unit == 0 }
  }

  var step = 0
  for amount, _ in weights { step = step.gcd(amount) }

  step
}

fn rates_by_size(weights: Map<Int, Bounds>, step: Int, per_weight: Bounds) -> List<Rate> {
  require step > 0
  proved require every amount, _ in weights { amount > 0 and amount % step == 0 }
  claim are_scaled_weights(result, weights, step, per_weight)

  var by_size = List<Rate>()
  for amount, weight in weights {
    invariant every each in by_size { is_scaled_weight(each, weights, step, per_weight) }

    by_size.push(Rate { size: amount / step, rate: weight.times(per_weight) })
  }

  by_size.sort_by_int(each => each.size)
  by_size
}

// Returns 0 if no claim is ever paid.
pub fn Rates.largest_size(self) -> Int { @by_size.last()?.size else 0 }

// Returns how many claims a year are above this size, on average.
pub fn Rates.sum_above(self, size: Int) -> Bounds {
  claim every truth: Truth {
    if @allow(truth) { result.holds(truth.fraction(truth.rate_above(size))) }
  }

  claim result.is_positive() or result.is_zero()

  var sum = bounds.zero
  for at, each in reverse @by_size {
    invariant every truth: Truth {
      if @allow(truth) { sum.holds(truth.fraction(truth.rate_from(at, size))) }
    }

    if each.size <= size {
      prove every truth: Truth {
        if @allow(truth) { truth.rate_from(at + 1, size) == truth.rate_above(size) }
      } by {
        theory.none_above(truth, at + 1, size)
      }

      break
    }

    sum = sum.plus(each.rate)
    prove every truth: Truth {
      if @allow(truth) { sum.holds(truth.fraction(truth.rate_from(at, size))) }
    } by {
      prove truth.rate_from(at, size) == truth.rate_from(at + 1, size) + truth.rates[at].rate
      ratio.with_one_bottom(
        truth.fraction(truth.rate_from(at + 1, size)),
        truth.fraction(truth.rates[at].rate),
      )
    }
  }

  sum
}

// Adds up the rows that have the same amount, and leaves out those with no weight.
fn weights_by_amount(sizes: [ClaimSize]) -> Map<Int, Bounds> fails InvalidPortfolio {
  claim succeeds == every size in sizes { size.makes_sense() }
  claim never fails :no_weight
  claim if succeeds { are_weights_of(result, sizes, sizes.size) }

  var weights = Map<Int, Bounds>()
  for row, size in sizes {
    if size.amount < 0 { fail :negative_amount(row) }
    weight = Bounds.of_double(size.weight) else fail :bad_weight(row)
    if not weight.high.is_zero() {
      weights[size.amount] = weight.plus(weights.get(size.amount) else bounds.zero)
    }

    prove every reading: Reading, amount: Int {
      if reading.has_weights_of(sizes) {
        (weights.get(amount) else bounds.zero).holds(
          reading.fraction(reading.weight_of(sizes, [amount], row + 1))
        )
      }
    } by {
      next_row(reading, sizes, amount, row)
      prove weight.holds(reading.fraction(reading.weight(row)))
      float.bound_on_zero(weight.high, reading.fraction(reading.weight(row)))
    }
  }

  weights
}
