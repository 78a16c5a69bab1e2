import /model { Contagion, Small }
import ./exact
import ./rates { ClaimSize }
import ./samples { rates_like }

test "each row holds the true chances" (small: Small, contagion: Contagion) {
  rates = rates_like(small, contagion)
  var recursion = Recursion.new(rates)
  truths = small.chances(24, contagion)
  for total in 0..=24 by rates.step {
    row = recursion.row
    expect truths[total].probability.is_within(row.probability)
    expect truths[total].at_most.is_within(row.at_most)
    expect exact.is_narrow(row.probability, 44) and exact.is_narrow(row.at_most, 44)
    recursion.advance()
  }
}

// This is Panjer's recursion as the textbooks give it, with no Q. It rounds term by term, and keeps
// every probability. With no contagion, its factor is just the size and its dispersion is 1.
fn textbook_probabilities(rates: Rates, last: Int) -> List<Bounds> {
  dispersion = bounds.one.plus(rates.contagion.times(rates.overall))
  var all: List<Bounds> = [count.chance_of_none(rates.overall, rates.contagion)]
  for total in 1..=last {
    var sum = bounds.zero
    for each in rates.by_size {
      if each.size > total { break }
      factor = bounds.whole(each.size).plus(rates.contagion.times(bounds.whole(total - each.size)))
      sum = sum.plus(each.rate.times(factor).times(all[total - each.size]))
    }

    all.push(sum.over(dispersion.times(bounds.whole(total))))
  }

  all
}

test "the recursion agrees with the textbook's after old totals are dropped" {
  // This has two runs, one of them with gaps, and loose sizes before, between and after them.
  amounts = [3, 45, 200] + List.filled_by(20, i => 10 + i) + List.filled_by(14, i => 60 + 3 * i)
  sizes = amounts.map(amount => ClaimSize { amount, weight: 1.0 / F64(amount) })
  rates = Rates.new(each(1e-200, 30.0, 5000.0), sizes).with_contagion(each(0.0, 0.01, 7.3))
  var recursion = Recursion.new(rates)
  for plain in textbook_probabilities(rates, 3 * drop_batch) {
    fast = recursion.row.probability
    expect fast.low <= plain.high and plain.low <= fast.high
    expect exact.is_narrow(fast, 40) and exact.is_narrow(plain, 40)
    recursion.advance()
  }

  expect recursion.lower.history.size() <= 2 * 200 + drop_batch
}

// The start is exact here, since the width of e^-x would hide a step that rounds the wrong way.
test "each step of the recursion rounds its own way" {
  direction = each(Direction.all)
  rates = Rates.new(each(1.0, 3.0, 7.0), [ClaimSize { amount: 1, weight: 1.0 }])
  var side = Side.new(rates, bounds.one, direction), truth = exact.whole(1)
  for total in 1..=30 {
    sum = side.factors.convolve(side.history, 1, direction)
    found = side.next(total, 1)
    truth = truth.times(exact.of(rates.overall.low)).over(exact.whole(total))
    expect truth.is_bounded_by(found, direction)

    // The sum's own margin may be more than the division loses, so that is checked by itself.
    expect exact.of(sum).over(exact.whole(total)).is_bounded_by(found, direction)
  }
}

test "the earlier upper bounds are the ones that were given at the time" {
  sizes = [ClaimSize { amount: 1, weight: 0.7 }, ClaimSize { amount: 9, weight: 0.3 }]
  rates = Rates.new(2.1, sizes)
  var recursion = Recursion.new(rates), highs = List<Float>()
  for total in 0..drop_batch + 40 {
    highs.push(recursion.row.probability.high)
    for back in 0..recursion.reach() { expect recursion.earlier_high(back) == highs[total - back] }
    recursion.advance()
  }
}
