import sim
import /model { Contagion, Small }
import ./count
import ./poisson
import ./rates { ClaimSize }

fn span(low: u64, high: u64) -> Bounds {
  Bounds { low: Float.of(low, -8), high: Float.of(high, -8) }
}

test "a threshold is one number only if both bounds agree on it" {
  tails = [span(50, 60), span(30, 40), span(28, 35), span(10, 20)]
  expect choose(tails, span(60, 60), 7, 10) == :exactly(70)
  expect choose(tails, span(45, 45), 7, 10) == :exactly(80)
  expect choose(tails, span(50, 50), 7, 10) == :between(70, 80)
  expect choose(tails, span(33, 33), 7, 10) == :between(80, 100)
  expect choose(tails, span(25, 29), 7, 10) == :between(90, 100)
}

// Returns the threshold, and how many steps the recursion took to find it.
fn timed_search(rates: Rates, chance: F64) -> (Threshold, Int) {
  var recursion = Recursion.new(rates)
  found = search(edit recursion, Bounds.of_double(chance) else panic("it's a chance"))
  (found, recursion.total)
}

type Zeros = Int where 0 <= it <= 323

test "a search takes time in proportion to its answer" (small: Small, zeros: Zeros) {
  rates = Rates.new(small.average_claims(), small.sizes())
  (found, steps) = timed_search(rates, F64.from_decimal(1, -zeros))
  (:exactly(total) | :between(total, _)) = found
  expect steps <= 24 * (total / rates.step + 5)
}

type FewZeros = Int where 0 <= it <= 40

test "and so it does with a contagion" (small: Small, contagion: Contagion, zeros: FewZeros) {
  rates = Rates.new(small.average_claims(), small.sizes()).with_contagion(contagion.double())
  (found, steps) = timed_search(rates, F64.from_decimal(1, -zeros))
  (:exactly(total) | :between(total, _)) = found
  expect steps <= 33 * (total / rates.step + 70)
}

type Magnitude = Int where 6 <= it <= 18
type Rarity = Int where -1 <= it <= 323

test "a tie with a huge claim is left early" (small: Small, magnitude: Magnitude, rarity: Rarity) {
  huge = Int(10).pow(magnitude) + 1
  rare = ClaimSize { amount: huge, weight: F64.from_decimal(1, -rarity) }
  rates = Rates.new(small.average_claims() + 0.1, small.sizes() + [rare])
  largest = rates.by_size.last() else panic("it pays")
  if largest.size <= longest_tie { return }
  var recursion = Recursion.new(rates)
  found = search(edit recursion, poisson.chance_of_some(largest.rate))
  :between(lowest, highest) = found else panic("{found} is one number, though it's a tie")

  // The chance that the small claims add up to this much is below any double.
  most = 2500
  expect lowest <= most and huge <= highest <= huge + most and recursion.total <= 2 * most
}

// The small claims' tail is long, so how far the search goes depends on the lowest candidate.
fn expect_tie_is_left_early(rates: Rates) {
  largest = rates.by_size.last() else panic("it pays")
  var recursion = Recursion.new(rates)
  found = search(edit recursion, count.chance_of_some(largest.rate, rates.contagion))
  :between(lowest, highest) = found else panic("{found} is one number, though it's a tie")
  most = 3 * lowest + 100
  expect recursion.total <= most and largest.size <= highest <= largest.size + most
}

type Uncommon = Int where -1 <= it <= 30

test "so is one with a contagion" (small: Small, contagion: Contagion, rarity: Uncommon) {
  rare = ClaimSize { amount: 1_000_000_000_001, weight: F64.from_decimal(1, -rarity) }
  sizes = small.sizes() + [rare, ClaimSize { amount: 1, weight: 0.1 }]
  rates = Rates.new(small.average_claims() / 10.0 + 0.1, sizes)
  expect_tie_is_left_early(rates.with_contagion(contagion.double()))
}

test "even if the huge claim's chance is subnormal, or it isn't rare at all" {
  (average, weight) = each((2.0, 5e-324), (1e17, 1e17))
  sizes = [ClaimSize { amount: 1, weight: 1.0 }, ClaimSize { amount: 1_000_000_000_000, weight }]
  expect_tie_is_left_early(Rates.new(average, sizes).with_contagion(100.0))
}

// The huge claim's chance is above this one by less than the rounding of a long run of totals.
test "a search that has to go as far as a huge claim doesn't give an early candidate" {
  sizes = [
    ClaimSize { amount: 8, weight: 7.6 },
    ClaimSize { amount: 1_000_001, weight: 0.013090734087375112 },
  ]

  rates = Rates.new(0.0034507520314593187, sizes).with_contagion(22.234382699193876)
  (found, steps) = timed_search(rates, 5.933170280989169e-6)
  (:exactly(lowest) | :between(lowest, _)) = found
  expect steps <= 33 * (lowest + 70)
}

type Bits = Int where 1 <= it <= 64

// No total below that claim's amount can be the threshold, however close the chances are.
test "a chance below a huge claim's gives no candidate below half its amount" (
  small: Small,
  contagion: Contagion,
  rarity: Uncommon,
  bits: Bits,
) {
  huge = 1009
  rare = ClaimSize { amount: huge, weight: F64.from_decimal(1, -rarity) }
  plain = Rates.new(small.average_claims() + 0.1, small.sizes() + [rare])
  rates = plain.with_contagion(each(0.0, contagion.double()))
  largest = rates.by_size.last() else panic("it pays")
  its_chance = count.chance_of_some(largest.rate, rates.contagion).low
  chance = bounds.exactly(its_chance.excess_over(its_chance.scaled(-bits), :down))
  var recursion = Recursion.new(rates)
  (:exactly(lowest) | :between(lowest, _)) = search(edit recursion, chance)
  expect 2 * lowest >= huge and recursion.total <= 33 * (lowest / rates.step + 70)
}

test "on each side of a long tie, and in it, a search's time follows its lowest candidate" {
  sizes = [ClaimSize { amount: 1, weight: 0.7 }, ClaimSize { amount: 70_001, weight: 3.3e-7 }]
  rates = Rates.new(32.6, sizes).with_contagion(each(0.0, 1e-300, 0.3))
  its_chance = count.chance_of_some(rates.by_size[1].rate, rates.contagion)
  (low, _) = its_chance.to_doubles() else panic("it's in range")
  (found, steps) = timed_search(rates, F64.from_bits(low.bits() - 2 + u64(each(0..7))))
  (:exactly(lowest) | :between(lowest, _)) = found
  expect steps <= 33 * (lowest + 70)
}

// Every reading of one weight gives the same portfolio as a weight of 1 does.
test "a search ends even if subnormal weights keep its upper bounds from falling" {
  (average, contagion) = each((100.0, 1.0), (21.0, 1.0), (3000.0, 0.01), (5.0, 100.0))
  chance = each(0.3, 0.005, 1e-30)
  weight = each(5e-324, 1e-322)
  wide = Rates.new(average, [ClaimSize { amount: 1, weight }]).with_contagion(contagion)
  narrow = Rates.new(average, [ClaimSize { amount: 1, weight: 1.0 }]).with_contagion(contagion)
  :exactly(truth) = find(narrow, chance) else panic("it's no tie")
  (found, steps) = timed_search(wide, chance)
  (lowest, highest) = match found {
    :exactly(total) => (total, total)
    :between(low, high) => (low, high)
  }

  expect lowest <= truth <= highest and steps <= 100 * (lowest + 70)
}

// A step of the history or a row takes under 100 bytes, and a list asks for more as it grows.
fn expect_little_memory(rates: Rates, chance: F64) {
  bytes = sim.bytes_allocated(() => { _ = find(rates, chance) })
  expect bytes <= 1500 * rates.largest_size() + 200_000
}

test "a tiny chance takes no more memory than a few of the largest claim" {
  sizes = [ClaimSize { amount: 1, weight: 1.0 }, ClaimSize { amount: 1000, weight: 1.0 }]
  expect_little_memory(Rates.new(1.0, sizes), each(0.005, 1e-300))
}

type Large = Int where 100 <= it <= 300
type Few = Int where -1 <= it <= 30

test "nor does any chance or table" (small: Small, amount: Large, rarity: Few, zeros: Zeros) {
  large = ClaimSize { amount, weight: F64.from_decimal(1, -rarity) }
  rates = Rates.new(small.average_claims(), small.sizes() + [large])
  expect_little_memory(rates, F64.from_decimal(1, -zeros))
}

test "with a contagion, a search only keeps the totals near its answer" {
  sizes = [ClaimSize { amount: 1, weight: 1.0 }, ClaimSize { amount: 500, weight: 1.0 }]
  expect_little_memory(Rates.new(1.0, sizes).with_contagion(1.0), each(0.005, 1e-300))
  (average, chance) = each((60_000.0, 0.005), (100.0, 1e-300))
  expect_little_memory(Rates.new(average, sizes[..1]).with_contagion(1.0), chance)
}
