import sim
import /model { Contagion, Small }
import ./count
import ./rates { ClaimSize }
import ./samples {
  AmountInHundreds, HugeAmountPower, MantissaBits, RarityTo30, RarityTo323, ZerosTo40, ZerosTo323,
  rare_claim, rates_like,
}
import ./step_limits { Limits }

// A threshold's lowest and highest candidates, and how many steps the recursion took to find them.
data Found { lowest: Int, highest: Int, steps: Int }

fn timed_search(rates: Rates, chance: Bounds) -> Found {
  var recursion = Recursion.new(rates)
  (lowest, highest) = match search(edit recursion, chance) {
    :exactly(total) => (total, total)
    :between(low, high) => (low, high)
  }

  Found { lowest, highest, steps: recursion.total }
}

// Checks that the search's time follows its lowest candidate, and returns that.
fn quick_search(rates: Rates, chance: Bounds, limits: Limits) -> Int {
  found = timed_search(rates, chance)
  expect found.steps <= limits.for_search(found.lowest / rates.step)
  found.lowest
}

fn chance_of(double: F64) -> Bounds { Bounds.of_double(double) else panic("it's a chance") }

fn chance_of_largest_claim(rates: Rates) -> Bounds {
  largest = rates.by_size.last() else panic("it pays")
  count.chance_of_some(largest.rate, rates.contagion)
}

// A threshold is one number only if both bounds agree on it.

fn span(low: u64, high: u64) -> Bounds {
  Bounds { low: Float.of(low, -8), high: Float.of(high, -8) }
}

test "a threshold is one number only if both bounds agree on it" {
  tails = [span(50, 60), span(30, 40), span(28, 35), span(10, 20)]
  expect choose(tails, span(60, 60), 7, 10) == :exactly(70)
  expect choose(tails, span(45, 45), 7, 10) == :exactly(80)
  expect choose(tails, span(50, 50), 7, 10) == :between(70, 80)
  expect choose(tails, span(33, 33), 7, 10) == :between(80, 100)
  expect choose(tails, span(25, 29), 7, 10) == :between(90, 100)
}

// A search's time follows its lowest candidate.

test "a Poisson search takes time in proportion to its answer" (small: Small, zeros: ZerosTo323) {
  _ = quick_search(rates_like(small), chance_of(F64.from_decimal(1, -zeros)), step_limits.poisson)
}

// A long tail makes this slow, so it gets fewer inputs, and only chances down to 1e-40.
test "a search with any contagion takes time in proportion to its answer" (
  small: Small,
  contagion: Contagion,
  zeros: ZerosTo40,
) {
  chance = chance_of(F64.from_decimal(1, -zeros))
  _ = quick_search(rates_like(small, contagion), chance, step_limits.any_count)
}

// Every reading of one weight gives the same portfolio as a weight of 1 does.
test "a search ends even if subnormal weights keep its upper bounds from falling" {
  (average, contagion) = each((100.0, 1.0), (21.0, 1.0), (3000.0, 0.01), (5.0, 100.0))
  chance = each(0.3, 0.005, 1e-30)
  weight = each(5e-324, 1e-322)
  wide = Rates.new(average, [ClaimSize { amount: 1, weight }]).with_contagion(contagion)
  narrow = Rates.new(average, [ClaimSize { amount: 1, weight: 1.0 }]).with_contagion(contagion)
  :exactly(truth) = find(narrow, chance) else panic("it's no tie")
  found = timed_search(wide, chance_of(chance))
  expect found.lowest <= truth <= found.highest

  // Wide bounds put the lowest candidate far too low, so `step_limits` would ask too much.
  expect found.steps <= 100 * (found.lowest + 70)
}

// A tie with a huge claim is left early.

test "a Poisson tie with a huge claim is left within a fixed number of steps" (
  small: Small,
  power: HugeAmountPower,
  rarity: RarityTo323,
) {
  huge = Int(10).pow(power) + 1
  rare = rare_claim(huge, rarity)
  rates = Rates.new(small.average_claims() + 0.1, small.sizes() + [rare])
  if rates.largest_size() <= longest_tie { return }
  found = timed_search(rates, chance_of_largest_claim(rates))

  // The chance that the small claims add up to this much is below any double.
  most = 2500
  expect found.lowest <= most and huge <= found.highest <= huge + most and found.steps <= 2 * most
}

// The small claims' tail is long, so how far the search goes depends on the lowest candidate.
fn expect_tie_is_left_early(rates: Rates) {
  found = timed_search(rates, chance_of_largest_claim(rates))
  (huge, most) = (rates.largest_size(), 3 * found.lowest + 100)
  expect found.lowest < found.highest and huge <= found.highest <= huge + most
  expect found.steps <= most
}

test "a tie with a huge claim is left early with any contagion" (
  small: Small,
  contagion: Contagion,
  rarity: RarityTo30,
) {
  rare = rare_claim(1_000_000_000_001, rarity)
  sizes = small.sizes() + [rare, ClaimSize { amount: 1, weight: 0.1 }]
  rates = Rates.new(small.average_claims() / 10.0 + 0.1, sizes)
  expect_tie_is_left_early(rates.with_contagion(contagion.double()))
}

test "a tie is left early even if the huge claim's chance is subnormal, or it isn't rare" {
  (average, weight) = each((2.0, 5e-324), (1e17, 1e17))
  sizes = [ClaimSize { amount: 1, weight: 1.0 }, ClaimSize { amount: 1_000_000_000_000, weight }]
  expect_tie_is_left_early(Rates.new(average, sizes).with_contagion(100.0))
}

test "on each side of a long tie, and in it, a search's time follows its lowest candidate" {
  sizes = [ClaimSize { amount: 1, weight: 0.7 }, ClaimSize { amount: 70_001, weight: 3.3e-7 }]
  rates = Rates.new(32.6, sizes).with_contagion(each(0.0, 1e-300, 0.3))
  (low, _) = chance_of_largest_claim(rates).to_doubles() else panic("it's in range")
  chance = chance_of(F64.from_bits(low.bits() - 2 + u64(each(0..7))))
  _ = quick_search(rates, chance, step_limits.any_count)
}

// A search that goes as far as a huge claim gives no candidate far below it.

// The huge claim's chance is above this one by less than the rounding of a long run of totals.
test "a search that has to go as far as a huge claim doesn't give an early candidate" {
  sizes = [
    ClaimSize { amount: 8, weight: 7.6 },
    ClaimSize { amount: 1_000_001, weight: 0.013090734087375112 },
  ]

  rates = Rates.new(0.0034507520314593187, sizes).with_contagion(22.234382699193876)
  _ = quick_search(rates, chance_of(5.933170280989169e-6), step_limits.any_count)
}

// No total below that claim's amount can be the threshold, however close the chances are.
test "a chance below a huge claim's gives no candidate below half its amount" (
  small: Small,
  contagion: Contagion,
  rarity: RarityTo30,
  bits: MantissaBits,
) {
  huge = 1009
  rare = rare_claim(huge, rarity)
  plain = Rates.new(small.average_claims() + 0.1, small.sizes() + [rare])
  rates = plain.with_contagion(each(0.0, contagion.double()))
  its_chance = chance_of_largest_claim(rates).low
  chance = bounds.exactly(its_chance.excess_over(its_chance.scaled(-bits), :down))

  // The lowest candidate may be well short of that claim, so Poisson's limit would ask too much.
  expect 2 * quick_search(rates, chance, step_limits.any_count) >= huge
}

// A search takes memory in proportion to the largest claim.

// A step of the history or a row takes under 100 bytes, and a list asks for more as it grows.
fn expect_little_memory(rates: Rates, chance: F64) {
  bytes = sim.bytes_allocated(() => { _ = find(rates, chance) })
  expect bytes <= 1500 * rates.largest_size() + 200_000
}

test "a search only keeps the totals near its answer, even for a tiny chance" {
  (average, amounts, contagion, chance) = each<(F64, List<Int>, F64, F64)>(
    (1.0, [1, 1000], 0.0, each(0.005, 1e-300)),
    (1.0, [1, 500], 1.0, each(0.005, 1e-300)),
    (60_000.0, [1], 1.0, 0.005),
    (100.0, [1], 1.0, 1e-300),
  )

  sizes = amounts.map(amount => ClaimSize { amount, weight: 1.0 })
  expect_little_memory(Rates.new(average, sizes).with_contagion(contagion), chance)
}

test "a Poisson search takes little memory for any chance or small table" (
  small: Small,
  amount: AmountInHundreds,
  rarity: RarityTo30,
  zeros: ZerosTo323,
) {
  large = rare_claim(amount, rarity)
  rates = Rates.new(small.average_claims(), small.sizes() + [large])
  expect_little_memory(rates, F64.from_decimal(1, -zeros))
}
