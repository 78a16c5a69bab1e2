// Decides how far a tail is added up. That only changes how close its bounds are and how long they
// take, so no proof depends on it.
part of tail

// A sum is as close as its rounding allows once the totals that are left are below 2^-this of it.
const full_bits = 56

// This many bits are over seven digits. A tail makes do with them where more would take long.
const enough_bits = 25

// With up to this many claims a year, adding up even a likely tail can take many times as long as
// reaching its total did.
const few_claims = Float.of(100)

// A tail is likely if it comes at least once in this many years.
const likely_years = Float.of(1000)

// A contagion's tail is short if it falls by a factor of e within `short_steps`, plus one step for
// every `short_share` in its total. `full_bits` are 39 such factors, so adding it up in full takes
// about as many steps again as the total did, and 1,250 more.
const short_steps = 32
const short_share = 32

// With a contagion, wide rates may keep the upper bounds from ever falling, so a sum gives up at
// `max_stretch` times its total, plus `spare_steps`. Those leave room for an ordinary tail, which
// goes up to about 24 times as far as its total, and for the 1,250 steps of a short one.
const max_stretch = 32
const spare_steps = 2080

// A threshold may turn on a likely tail's last digits, but a distribution needn't wait for them.
pub type Purpose = distribution | threshold

// When a sum of the later totals stops. It always does once it has `full_bits`.
data Goal { settles_for_enough_bits: Bool, gives_up_at: Int? }

// Returns the goal for the tail above the recursion's total, or none if its `rough` bounds will do.
// `large` is the part of it that comes from claims above that total.
fn goal_for(purpose: Purpose, recursion: Recursion, rough: Bounds, large: Bounds) -> Goal? {
  // From a half up, one minus the rest loses no digits.
  if rough.low >= float.half { return none }

  error = rough.high.excess_over(rough.low, :up)
  if purpose is :distribution
      and recursion.rates.overall.low <= few_claims
      and rough.high.times(likely_years, :up) >= float.one
      and error <= rough.low.scaled(-enough_bits) {
    return none
  }

  if recursion.rates.is_poisson() {
    return Goal { settles_for_enough_bits: false, gives_up_at: none }
  }

  gives_up_at = max_stretch * recursion.total + spare_steps
  fall = steps_to_fall(recursion)
  if fall <= Float.of(u64(short_steps + recursion.total / short_share)) {
    return Goal { settles_for_enough_bits: false, gives_up_at }
  }

  // A tail that takes over twice its total to fall is large, so one minus the rest loses few
  // digits. But a lower bound of zero never does, since the tail may be positive.
  is_large = fall > Float.of(u64(recursion.total), 1)
  if not rough.low.is_zero() and (is_large or has_enough_bits(rough, error, large)) { return none }
  Goal { settles_for_enough_bits: true, gives_up_at }
}

// `sum` is `large`, plus the later totals up to `total`. `rest` bounds those that are left.
fn Goal.is_met(self, sum: Bounds, rest: Float, large: Bounds, total: Int) -> Bool {
  if rest <= sum.low.scaled(-full_bits) { return true }

  // A tail that can happen has to get a positive lower bound, however long that takes.
  if sum.low.is_zero() { return false }
  if @gives_up_at is some(limit) and total >= limit { return true }
  @settles_for_enough_bits and has_enough_bits(sum, rest, large)
}

// Returns how many totals to go through between two looks at the tail, so that looking takes little
// of the time and doesn't overshoot by much.
pub fn stride(recursion: Recursion) -> Int { 4 + recursion.reach() / 4 }

// Returns about how many steps a contagion's tail takes to fall by a factor of e, which is the
// contagion times the average total.
fn steps_to_fall(recursion: Recursion) -> Float {
  mean = sums_within_reach(recursion).mean.over(damping(recursion).low, :up)
  recursion.rates.contagion.high.times(mean, :up)
}

// Only the smaller claims' part of the tail counts here, since a threshold may turn on it alone.
fn has_enough_bits(above: Bounds, error: Float, large: Bounds) -> Bool {
  error <= above.low.excess_over(large.low, :down).scaled(-enough_bits)
}
