// Terms and lemmas for the proof that the rates are those of the table.
part of rates

// Says whether each amount has the weight of its rows among the first `count`.
spec fn are_weights_of(weights: Map<Int, Bounds>, sizes: [ClaimSize], count: Int) -> Bool {
  (every amount, _ in weights { amount >= 0 }) and every reading: Reading, amount: Int {
    if reading.has_weights_of(sizes) {
      (weights.get(amount) else bounds.zero).holds(
        reading.fraction(reading.weight_of(sizes, [amount], count))
      )
    }
  }
}

spec data Input { reading: Reading, sizes: List<ClaimSize> }

spec fn Input.weight_of(self, amounts: [Int]) -> Ratio {
  @reading.fraction(@reading.weight_of(@sizes, amounts, @sizes.size))
}

spec fn amounts_of(entries: [MapEntry<Int, Bounds>]) -> [Int] { entries.map(entry => entry.key) }

// Says whether `sum` holds the weight of all these amounts, given that each entry holds its own.
spec fn holds_sum(sum: Bounds, entries: [MapEntry<Int, Bounds>]) -> Bool {
  every input: Input {
    if every entry in entries { entry.value.holds(input.weight_of([entry.key])) } {
      sum.holds(input.weight_of(amounts_of(entries)))
    }
  }
}

proof fn next_entry(entries: [MapEntry<Int, Bounds>]) {
  require entries.size > 0

  spec before = amounts_of(entries[..entries.size - 1])
  spec amount = entries[entries.size - 1].key

  require not before.has(amount)

  claim every input: Input {
    input.weight_of(before)
      .plus(input.weight_of([amount]))
      .equals(input.weight_of(amounts_of(entries)))
  } by {
    next_amount(input.reading, input.sizes, before, amount)
  }

  prove amounts_of(entries) == before + [amount]
}

proof fn next_row(reading: Reading, sizes: [ClaimSize], amount: Int, row: Int) {
  require 0 <= row < sizes.size

  spec before = reading.fraction(reading.weight_of(sizes, [amount], row))
  spec after = reading.fraction(reading.weight_of(sizes, [amount], row + 1))
  claim if sizes[row].amount == amount {
    reading.fraction(reading.weight(row)).plus(before).equals(after)
  }

  claim if sizes[row].amount != amount or reading.weight(row) == 0 { before == after }
}

proof fn no_amounts(reading: Reading, sizes: [ClaimSize], count: Int) {
  claim reading.weight_of(sizes, [], count) == 0
}

proof fn next_amount(reading: Reading, sizes: [ClaimSize], amounts: [Int], amount: Int) {
  require not amounts.has(amount)

  spec before = reading.fraction(reading.weight_of(sizes, amounts, sizes.size))
  spec added = reading.fraction(reading.weight_of(sizes, [amount], sizes.size))
  claim before.plus(added)
    .equals(reading.fraction(reading.weight_of(sizes, amounts + [amount], sizes.size)))

  prove every n in 0..sizes.size + 1 {
    reading.weight_of(sizes, amounts + [amount], n)
      == reading.weight_of(sizes, amounts, n) + reading.weight_of(sizes, [amount], n)
  }
}

// If no other amount has any weight, these and 0 have all of it.
proof fn all_amounts(reading: Reading, sizes: [ClaimSize], amounts: [Int]) {
  require not amounts.has(0)
  require every amount: Int {
    amount == 0 or amounts.has(amount) or reading.weight_of(sizes, [amount], sizes.size) == 0
  }

  claim reading.all_weight(sizes.size)
    == reading.weight_of(sizes, amounts, sizes.size) + reading.weight_of(sizes, [0], sizes.size)

  prove every row in 0..sizes.size {
    reading.weight(row) <= reading.weight_of(sizes, [sizes[row].amount], sizes.size)
  }
}

proof fn share_of_weight(average: Ratio, weight: Int, paid: Int, unpaid: Int, unit: Int) {
  require weight >= 0, paid > 0, unpaid >= 0, unit > 0

  spec of_paid = Ratio { top: paid, bottom: unit }
  spec of_unpaid = Ratio { top: unpaid, bottom: unit }
  claim Ratio { top: weight, bottom: unit }.times(average.over(of_paid.plus(of_unpaid)))
    .equals(average.times(Ratio { top: weight, bottom: paid + unpaid }))
  claim average.over(ratio.whole(1).plus(of_unpaid.over(of_paid)))
    .equals(average.times(Ratio { top: paid, bottom: paid + unpaid }))
}

pub proof fn sizes_rise(rates: Rates) {
  claim every j in 0..rates.by_size.size {
    every i in 0..j { rates.by_size[i].size < rates.by_size[j].size }
  }
}

spec fn is_paid_part(paid: Map<Int, Bounds>, all: Map<Int, Bounds>) -> Bool {
  not paid.has(0) and every amount: Int { amount == 0 or paid.get(amount) == all.get(amount) }
}

proof fn only_listed_amounts(reading: Reading, weights: Map<Int, Bounds>, sizes: [ClaimSize]) {
  require are_weights_of(weights, sizes, sizes.size), reading.has_weights_of(sizes)
  claim every amount: Int {
    weights.has(amount) or reading.weight_of(sizes, [amount], sizes.size) == 0
  }
}

proof fn nothing_is_paid(weights: Map<Int, Bounds>, sizes: [ClaimSize]) {
  require are_weights_of(weights, sizes, sizes.size),
    every amount: Int { amount == 0 or not weights.has(amount) }
  claim every reading: Reading {
    if reading.has_weights_of(sizes) {
      reading.all_weight(sizes.size) == reading.weight_of(sizes, [0], sizes.size)
        and every amount: Int {
          weights.has(amount) or reading.weight_of(sizes, [amount], sizes.size) == 0
        }
    }
  } by {
    only_listed_amounts(reading, weights, sizes)
    no_amounts(reading, sizes, sizes.size)
    all_amounts(reading, sizes, [])
  }
}

proof fn no_rates_hold(rates: Rates, average: Bounds, all: Map<Int, Bounds>, sizes: [ClaimSize]) {
  require rates.by_size.is_empty(),
    rates.overall == bounds.zero,
    are_weights_of(all, sizes, sizes.size)
  require average.is_zero() or every amount: Int { amount == 0 or not all.has(amount) }
  claim every reading: Reading {
    if average.holds(reading.average) and reading.has_weights_of(sizes) {
      rates.hold(reading, sizes)
    }
  } by {
    float.bound_on_zero(average.high, reading.average)
    if not average.is_zero() { nothing_is_paid(all, sizes) }
  }
}

proof fn shares_of_weight(
  all: Map<Int, Bounds>,
  weights: Map<Int, Bounds>,
  sum: Bounds,
  sizes: [ClaimSize],
) {
  require are_weights_of(all, sizes, sizes.size), is_paid_part(weights, all)
  require holds_sum(sum, weights.entry_list()), sum.is_positive()
  claim ratio.whole(1).equals(float.one.value())
  claim every reading: Reading {
    unpaid = reading.weight_of(sizes, [0], sizes.size)
    paid = reading.all_weight(sizes.size) - unpaid
    growth = ratio.whole(1).plus(reading.fraction(unpaid).over(reading.fraction(paid)))
    if reading.has_weights_of(sizes) {
      paid > 0
        and sum.holds(reading.fraction(paid))
        and reading.average.over(growth).equals(reading.paid_rate(sizes))
    }
  } by {
    amounts = amounts_of(weights.entry_list())
    input = Input { reading, sizes }
    only_listed_amounts(reading, all, sizes)
    all_amounts(reading, sizes, amounts)
    prove every entry in weights.entry_list() { entry.value.holds(input.weight_of([entry.key])) }

    float.bound_on_zero(sum.low, input.weight_of(amounts))
    share_of_weight(
      reading.average,
      0,
      reading.weight_of(sizes, amounts, sizes.size),
      reading.weight_of(sizes, [0], sizes.size),
      reading.unit,
    )
  }
}

spec fn is_per_weight(per_weight: Bounds, reading: Reading, sizes: [ClaimSize]) -> Bool {
  unpaid = reading.weight_of(sizes, [0], sizes.size)
  paid = reading.all_weight(sizes.size) - unpaid
  paid > 0
    and per_weight.holds(
      reading.average.over(reading.fraction(paid).plus(reading.fraction(unpaid)))
    )
}

spec fn is_scaled_weight(
  each: Rate,
  weights: Map<Int, Bounds>,
  step: Int,
  per_weight: Bounds,
) -> Bool {
  any amount, weight in weights {
    amount == each.size * step and every x: Ratio, y: Ratio {
      if weight.holds(x) and per_weight.holds(y) { each.rate.holds(x.times(y)) }
    }
  }
}

spec fn are_scaled_weights(
  by_size: [Rate],
  weights: Map<Int, Bounds>,
  step: Int,
  per_weight: Bounds,
) -> Bool {
  (every each in by_size { is_scaled_weight(each, weights, step, per_weight) })
    and every amount, _ in weights {
      any each in by_size { each.size * step == amount }
    }
}

proof fn scaled_weights_are_rates(
  rates: Rates,
  reading: Reading,
  sizes: [ClaimSize],
  all: Map<Int, Bounds>,
  weights: Map<Int, Bounds>,
  per_weight: Bounds,
) {
  require are_weights_of(all, sizes, sizes.size),
    reading.has_weights_of(sizes),
    is_paid_part(weights, all)
  require are_scaled_weights(rates.by_size, weights, rates.step, per_weight),
    is_per_weight(per_weight, reading, sizes)
  require rates.overall.holds(reading.paid_rate(sizes))
  claim rates.hold(reading, sizes)

  only_listed_amounts(reading, all, sizes)
  unpaid = reading.weight_of(sizes, [0], sizes.size)
  paid = reading.all_weight(sizes.size) - unpaid
  prove every amount, weight in weights {
    weight.holds(reading.fraction(reading.weight_of(sizes, [amount], sizes.size)))
  }

  prove every each in rates.by_size {
    each.rate.holds(reading.rate_of(sizes, each.size * rates.step))
  } by {
    weight = reading.weight_of(sizes, [each.size * rates.step], sizes.size)
    prove each.rate.holds(
      reading.fraction(weight)
        .times(reading.average.over(reading.fraction(paid).plus(reading.fraction(unpaid))))
    )
    share_of_weight(reading.average, weight, paid, unpaid, reading.unit)
  }
}

proof fn weight_has_a_row(reading: Reading, sizes: [ClaimSize], amount: Int, count: Int) {
  claim reading.weight_of(sizes, [amount], count) == 0
    or any size in sizes { size.amount == amount }
}

pub proof fn true_rates_are_allowed(
  rates: Rates,
  reading: Reading,
  sizes: [ClaimSize],
  truth: Truth,
) {
  claim if rates.hold(reading, sizes)
      and reading.gives_rates_of(sizes, truth)
      and truth.step == rates.step {
    rates.allow_rates_of(truth)
  }

  if rates.hold(reading, sizes)
      and reading.gives_rates_of(sizes, truth)
      and truth.step == rates.step {
    prove every each in rates.by_size {
      any other in truth.rates { other.size == each.size }
    } by {
      amount = each.size * rates.step
      weight_has_a_row(reading, sizes, amount, sizes.size)
    }

    prove every each in truth.rates {
      any other in rates.by_size { other.size == each.size }
    }

    (ours, theirs) = (rates.by_size.map(each => each.size), truth.rates.map(each => each.size))
    same_sizes(ours, theirs)
  }
}

proof fn same_sizes(a: [Int], b: [Int]) {
  require every i in 1..a.size { a[i - 1] < a[i] }, every i in 1..b.size { b[i - 1] < b[i] }
  require every x in a { b.has(x) }, every x in b { a.has(x) }
  claim a == b

  prove every j in 0..a.size {
    every i in 0..j { a[i] < a[j] }
  }

  prove every j in 0..b.size {
    every i in 0..j { b[i] < b[j] }
  }
}
