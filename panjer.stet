// The distribution of a year's insurance claims, with a lower and an upper bound on every
// probability. The number of claims is Poisson, or negative binomial if there's a contagion, and
// their sizes are independent.

pub module

import ./src/bounds
import ./src/distribution
import ./src/float
import ./src/rates
import ./src/ratio
import ./src/theory
import ./src/threshold

pub type ClaimSize = rates.ClaimSize
pub type InvalidPortfolio = rates.InvalidPortfolio
pub type InvalidContagion = rates.InvalidContagion
pub type Total = distribution.Total
pub type Distribution = distribution.Distribution
pub type Threshold = threshold.Threshold
pub type ThresholdError = threshold.ThresholdError
pub type Bounds = bounds.Bounds
pub type Digits = bounds.Digits
pub type Float = float.Float
pub type Direction = float.Direction

// Only claims use these. src/theory.stet says how a Truth stands for the true probabilities.
pub type Ratio = ratio.Ratio
pub type Reading = rates.Reading
pub type Truth = theory.Truth
pub type TrueRate = theory.TrueRate
pub type Measure = theory.Measure

pub type Portfolio { rates: rates.Rates }

// Says whether those may be this portfolio's true probabilities, with its rates and its contagion.
pub spec fn Portfolio.allows(self, truth: Truth) -> Bool { @rates.allow(truth) }

// Says whether they fit its rates, whatever their contagion is.
pub spec fn Portfolio.allows_rates_of(self, truth: Truth) -> Bool { @rates.allow_rates_of(truth) }

// Every amount that can be paid is a multiple of this.
pub spec fn Portfolio.step(self) -> Int { @rates.step }

// The amounts are whole numbers in a unit of your choice, and totals are in the same unit. They may
// be in any order, and may repeat.
pub fn Portfolio.new(average_claims: F64, sizes: [ClaimSize]) -> Portfolio fails InvalidPortfolio {
  claim (succeeds or fails :no_weight) == rates.makes_sense(average_claims, sizes)
  claim every reading: Reading {
    if fails :no_weight and reading.is_of(average_claims, sizes) {
      reading.all_weight(sizes.size) == 0
    }
  }

  // With any other step, no Truth would fit the next claim, and it would say nothing.
  claim every reading: Reading, amount: Int {
    if succeeds and reading.is_of(average_claims, sizes) {
      reading.rate_of(sizes, amount).is_zero() or amount % result.step() == 0
    }
  }

  // Its bounds are about the Poisson distribution for these numbers, whichever way each is read.
  // `gives` and `allows` cover a Truth's contagion, which here has to be 0.
  claim every reading: Reading, truth: Truth {
    if succeeds
        and reading.is_of(average_claims, sizes)
        and reading.gives(sizes, truth)
        and truth.step == result.step() {
      result.allows(truth)
    }
  } by {
    if succeeds {
      rates.true_rates_are_allowed(result.rates, reading, sizes, truth)
    }
  }

  // The `…_rates_of` forms leave the contagion out, so this covers a Truth with any contagion. It's
  // what `with_contagion` needs to show that the bounds are about that Truth.
  claim every reading: Reading, truth: Truth {
    if succeeds
        and reading.is_of(average_claims, sizes)
        and reading.gives_rates_of(sizes, truth)
        and truth.step == result.step() {
      result.allows_rates_of(truth)
    }
  }

  Portfolio { rates: rates.Rates.new(average_claims, sizes) }
}

// Returns this portfolio with good and bad years, in place of any contagion that it had. With an
// average of m, its claim count has a variance of m + contagion * m^2. So a claim rate that varies
// by 5% from year to year is a contagion of 0.0025. It has to be from 0, which is Poisson, to 100.
pub fn Portfolio.with_contagion(self, contagion: F64) -> Portfolio fails InvalidContagion {
  claim succeeds == (0.0 <= contagion <= 100.0)
  claim if succeeds { result.step() == @step() }
  claim every truth: Truth {
    if succeeds { result.allows_rates_of(truth) == @allows_rates_of(truth) }
  }

  // Its bounds are about the distribution for this contagion, whichever way that's read.
  claim every truth: Truth {
    if succeeds
        and @allows_rates_of(truth)
        and bounds.is_reading_of(truth.fraction(truth.contagion), contagion) {
      result.allows(truth)
    }
  }

  Portfolio { rates: @rates.with_contagion(contagion) }
}

// Works out the probabilities of the totals from `first` to `last`, including both. The recursion
// always starts at 0, so ask once for all that you need. A later `first` only saves memory.
pub fn Portfolio.distribution(self, first: Total, last: Total) -> Distribution {
  require first <= last
  claim result.first == first and result.last == last
  claim every truth: Truth { result.allows(truth) == @allows(truth) }

  distribution.compute(@rates, first, last)
}

// Returns the smallest total that's exceeded with at most this chance. So 0.005 gives the 99.5%
// value at risk. If the bounds can't tell which total that is, it returns the range of candidates.
pub fn Portfolio.threshold(self, chance: F64) -> Threshold fails ThresholdError {
  claim (fails :bad_chance) == not (0.0 < chance <= 1.0)

  // The true threshold is among the candidates, whichever way the chance is read.
  claim every truth: Truth, exact: Ratio {
    if succeeds and @allows(truth) and bounds.is_reading_of(exact, chance) {
      result.includes_that_of(truth, exact)
    }
  }

  threshold.find(@rates, chance)
}
