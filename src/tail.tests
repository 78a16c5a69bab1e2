import /model { Small }
import ./rates { Rates }

// The refined bounds leave so little to the rough one that a slip in it wouldn't show there.
test "the rough bounds hold the true tail at every total" (small: Small) {
  rates = Rates.new(small.average_claims(), small.sizes())
  var recursion = Recursion.new(rates)
  truths = small.chances(24)
  for total in 0..=24 by rates.step {
    expect truths[total].above().is_within(rough_chance_above(recursion))
    recursion.advance()
  }
}
