// Finds the smallest total that's exceeded with at most a given chance.
part candidates, early_exit, proofs/threshold
part proofs/distance_in_worst_case, proofs/distance_with_contagion
part proofs/distance_without_contagion

import ./bounds { Bounds, is_reading_of }
import ./count
import ./float { Float }
import ./rates { Rates }
import ./recursion { Recursion, Row }
import ./ratio { Ratio }
import ./tail
import ./theory { Measure, Truth }

// `between` gives the lowest and the highest candidate, and the true threshold may be either.
pub type Threshold = exactly(Int) | between(Int, Int)

// Says whether the true threshold is among the candidates: the highest is exceeded with at most
// that chance, and every total below the lowest is exceeded with more.
pub spec fn Threshold.includes_that_of(self, truth: Truth, chance: Ratio) -> Bool {
  (low, high) = match self {
    :exactly(total) => (total, total)
    :between(lowest, highest) => (lowest, highest)
  }

  0 <= low <= high
    and truth.chance_of_more_than(high).is_at_most(chance)
    and every total in 0..low { not truth.chance_of_more_than(total).is_at_most(chance) }
}

pub type ThresholdError = bad_chance | too_large

pub ThresholdError is Shown {
  fn text(self) -> Text {
    match self {
      :bad_chance => "the chance has to be above 0 and at most 1"
      :too_large => "the threshold may be too large for a 64-bit integer"
    }
  }
}

pub fn find(rates: Rates, given_chance: F64) -> Threshold fails ThresholdError {
  claim (fails :bad_chance) == not (0.0 < given_chance <= 1.0)
  claim every truth: Truth, exact: Ratio {
    if succeeds and rates.allow(truth) and is_reading_of(exact, given_chance) {
      result.includes_that_of(truth, exact)
    }
  }

  if not (0.0 < given_chance <= 1.0) { fail :bad_chance }
  chance = Bounds.of_double(given_chance) else panic("it's positive and finite")
  var recursion = Recursion.new(rates)
  search(edit recursion, chance)
}

// This is apart from `find` so that a test can see how far the recursion went.
fn search(edit recursion: Recursion, chance: Bounds) -> Threshold fails ThresholdError {
  proved require recursion.has_all_claims() and recursion.total == 0
  spec rates = old recursion.rates
  claim never fails :bad_chance
  claim every truth: Truth, exact: Ratio {
    if succeeds and rates.allow(truth) and chance.holds(exact) {
      result.includes_that_of(truth, exact)
    }
  }

  var candidates = Candidates.new(edit recursion, chance)
  while candidates.above.high > chance.low {
    // No total that has been dropped is the threshold.
    invariant identical(recursion.rates, rates) and candidates.are_at(recursion, chance)

    if distance_to_exit(recursion, candidates.above, chance) is some(distance) {
      return end_early(candidates, edit recursion, chance, distance)
    }

    candidates.extend(edit recursion, chance)
  }

  end_among(candidates, edit recursion, chance)
}

// Ends a search whose last candidate is surely within the chance.
fn end_among(candidates: Candidates, edit recursion: Recursion, chance: Bounds) -> Threshold
    fails ThresholdError {
  proved require candidates.are_at(recursion, chance)
  spec rates = old recursion.rates
  claim never fails :bad_chance
  claim if succeeds { includes_threshold(result, rates, chance) }

  step = recursion.rates.step

  // Unless the chance is tiny or nearly a tie, the first total that may do is sure to.
  tails = if candidates.rows.size == 1 {
    [candidates.above]
  } else {
    tail.chances_above(candidates.rows, edit recursion, :threshold)
  }

  prove holds_tails(tails, rates, candidates.first)
  found = choose(tails, chance, candidates.first, step)
  proof choice_includes_threshold(found, rates, chance, tails, candidates.first)
  found
}

// Ends a search with a range that goes on for `distance` steps past its last candidate.
fn end_early(
  candidates: Candidates,
  edit recursion: Recursion,
  chance: Bounds,
  distance: Int,
) -> Threshold fails ThresholdError {
  proved require candidates.are_at(recursion, chance)
  proved require recursion.total + distance > Int.max_value()
    or surely_does(recursion.rates, chance, recursion.total + distance)
  spec rates = old recursion.rates
  claim never fails :bad_chance
  claim if succeeds { includes_threshold(result, rates, chance) }

  step = recursion.rates.step
  highest = recursion.total.checked_add(distance) else fail :too_large
  tails = tail.chances_above(candidates.rows, edit recursion, :threshold)
  prove holds_tails(tails, rates, candidates.first)
  found = choose_in_tie(tails, chance, candidates.first, highest, step)
  proof tie_includes_threshold(found, rates, chance, tails, candidates.first, highest)
  found
}

// Returns the range from the first total that may do to `highest` steps, which surely does.
fn choose_in_tie(tails: [Bounds], chance: Bounds, first: Int, highest: Int, step: Int) -> Threshold
    fails ThresholdError {
  require first >= 0, step > 0, first + tails.size < highest
  claim if succeeds { is_tie(result, tails, chance, first, highest, step) }
  claim if fails { fails :too_large and highest * step > Int.max_value() }

  lowest = first + (tails.find_where(above => above.low <= chance.high) else tails.size)
  high = highest.checked_mul(step) else fail :too_large
  :between(lowest * step, high)
}

// `tails` are the chances of exceeding `first` steps, `first` + 1 steps and so on. The last of them
// has to be surely small enough.
fn choose(tails: [Bounds], chance: Bounds, first: Int, step: Int) -> Threshold
    fails ThresholdError {
  require first >= 0, step > 0
  require tails.size > 0 and tails[tails.size - 1].high <= chance.low

  // One number is only given if it surely does, and every total before it surely doesn't.
  claim if succeeds and result is :exactly(total) {
    are_candidates(tails, chance, total / step - first, total / step - first) and total % step == 0
  }

  claim if succeeds and result is :between(low, high) {
    low < high
      and low % step == 0
      and high % step == 0
      and are_candidates(tails, chance, low / step - first, high / step - first)
  }

  claim never fails :bad_chance
  claim if fails { (first + tails.size - 1) * step > Int.max_value() }

  lowest = tails.find_where(above => above.low <= chance.high) else panic("the last one may do")
  highest = tails.find_where(above => above.high <= chance.low) else panic("the last one does")
  high = (first + highest).checked_mul(step) else fail :too_large
  if lowest == highest { :exactly(high) } else { :between((first + lowest) * step, high) }
}

// Says whether `lowest` is the first tail that may be within the chance, and `highest` is the first
// that surely is.
spec fn are_candidates(tails: [Bounds], chance: Bounds, lowest: Int, highest: Int) -> Bool {
  0 <= lowest <= highest < tails.size
    and tails[lowest].low <= chance.high
    and tails[highest].high <= chance.low
    and every i in 0..lowest { tails[i].low > chance.high }
    and every i in 0..highest { tails[i].high > chance.low }
}

// Says whether the range ends at `highest`, and no tail before its start may be within the chance.
spec fn is_tie(
  found: Threshold,
  tails: [Bounds],
  chance: Bounds,
  first: Int,
  highest: Int,
  step: Int,
) -> Bool {
  require step > 0

  :between(low, high) = found else return false
  lowest = low / step - first
  low % step == 0
    and low < high
    and high == highest * step
    and 0 <= lowest <= tails.size
    and (lowest == tails.size or tails[lowest].low <= chance.high)
    and every i in 0..lowest { tails[i].low > chance.high }
}
