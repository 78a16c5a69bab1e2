// What the claims mean by the true rates, for the numbers that an actuary gave.
part of rates

// Exact values for the average and for each row's weight, of which `unit` make one.
pub spec data Reading { average: Ratio, weights: List<Int>, unit: Int } where unit > 0

pub spec fn Reading.is_of(self, average_claims: F64, sizes: [ClaimSize]) -> Bool {
  is_reading_of(@average, average_claims) and @has_weights_of(sizes)
}

pub spec fn Reading.has_weights_of(self, sizes: [ClaimSize]) -> Bool {
  every row in 0..sizes.size { is_reading_of(@fraction(@weight(row)), sizes[row].weight) }
}

pub spec fn Reading.weight(self, row: Int) -> Int { max(@weights.get(row) else 0, 0) }

pub spec fn Reading.fraction(self, n: Int) -> Ratio { Ratio { top: max(n, 0), bottom: @unit } }

// The weight of the first `count` rows.
pub spec fn Reading.all_weight(self, count: Int) -> Int {
  claim result >= 0

  if count <= 0 { 0 } else { @all_weight(count - 1) + @weight(count - 1) }
}

// The weight of those that have one of these amounts.
pub spec fn Reading.weight_of(self, sizes: [ClaimSize], amounts: [Int], count: Int) -> Int {
  claim result >= 0

  if not (0 < count <= sizes.size) { return 0 }
  row = count - 1
  @weight_of(sizes, amounts, row) + if amounts.has(sizes[row].amount) { @weight(row) } else { 0 }
}

// The share of the average count that goes with this much weight.
pub spec fn Reading.share(self, sizes: [ClaimSize], weight: Int) -> Ratio {
  @average.times(Ratio { top: max(weight, 0), bottom: max(@all_weight(sizes.size), 1) })
}

pub spec fn Reading.rate_of(self, sizes: [ClaimSize], amount: Int) -> Ratio {
  @share(sizes, @weight_of(sizes, [amount], sizes.size))
}

pub spec fn Reading.paid_rate(self, sizes: [ClaimSize]) -> Ratio {
  @share(sizes, @all_weight(sizes.size) - @weight_of(sizes, [0], sizes.size))
}

// Says whether each rate holds its amount's share of the average, and no paid amount is left out.
pub spec fn Rates.hold(self, reading: Reading, sizes: [ClaimSize]) -> Bool {
  @overall.holds(reading.paid_rate(sizes))
    and (every each in @by_size { each.rate.holds(reading.rate_of(sizes, each.size * @step)) })
    and every amount: Int {
      amount == 0
        or reading.rate_of(sizes, amount).is_zero()
        or any each in @by_size { each.size * @step == amount }
    }
}

// Says whether that's the distribution for exactly these values, and a Poisson count.
pub spec fn Reading.gives(self, sizes: [ClaimSize], truth: Truth) -> Bool {
  truth.is_compound_poisson() and @gives_rates_of(sizes, truth)
}

// The same, whatever its contagion is.
pub spec fn Reading.gives_rates_of(self, sizes: [ClaimSize], truth: Truth) -> Bool {
  truth.is_compound()
    and truth.fraction(truth.rate_above(0)).equals(@paid_rate(sizes))
    and (every i in 1..truth.rates.size { truth.rates[i - 1].size < truth.rates[i].size })
    and (every each in truth.rates {
      truth.fraction(each.rate).equals(@rate_of(sizes, each.size * truth.step))
    })
    and every amount: Int {
      amount == 0
        or @rate_of(sizes, amount).is_zero()
        or any each in truth.rates { each.size * truth.step == amount }
    }
}
