// How many steps the tests let the recursion take in all, counting from a total of 0. These are
// README.md's limits, and are written out here so that a change to src/effort.stet can't move them.
import ./rates { Rates }

// Each limit is `stretch` times the total that was asked about or found, and a few steps more.
pub data Limits { stretch: Int, steps_past_tail: Int, totals_past_threshold: Int }

// 56 bits of a Poisson tail take up to 24 more claims, and the last stride may go 4 steps too far.
// A search may also go a stride past its lowest candidate before it adds up the tail.
pub const poisson = Limits { stretch: 24, steps_past_tail: 4, totals_past_threshold: 5 }

// With a contagion, a sum gives up at 32 times its total and 2,080 steps, and ends its last stride.
// For a search, 70 totals stand for those steps and for the stride past its lowest candidate.
pub const any_count = Limits { stretch: 33, steps_past_tail: 2100, totals_past_threshold: 70 }

pub fn of(rates: Rates) -> Limits {
  if rates.is_poisson() { poisson } else { any_count }
}

// Returns the limit for the chance above a total of this many steps.
pub fn Limits.for_tail(self, total: Int) -> Int { @stretch * total + @steps_past_tail }

// Returns the limit for a threshold whose lowest candidate is this many steps.
pub fn Limits.for_search(self, lowest: Int) -> Int { @stretch * (lowest + @totals_past_threshold) }
