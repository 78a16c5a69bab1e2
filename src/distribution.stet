// The bounded probabilities of a range of totals.
import ./bounds { Bounds }
import ./rates { Rates }
import ./recursion { Recursion, Row }
import ./tail

pub type Total = Int where it >= 0

// It can be asked about any total from `first` to `last`. Only multiples of `step` can happen.
pub type Distribution {
  pub readonly first: Total,
  pub readonly last: Total,
  pub readonly step: Int,
  rows: List<Row>,
  tails: List<Bounds>,
} where step > 0

pub fn compute(rates: Rates, first: Total, last: Total) -> Distribution {
  require first <= last

  var recursion = Recursion.new(rates)
  for _ in 0..first / rates.step { recursion.advance() }
  var rows: List<Row> = [recursion.row]
  for _ in first / rates.step..last / rates.step {
    recursion.advance()
    rows.push(recursion.row)
  }

  tails = tail.chances_above(rows, edit recursion)
  Distribution { first, last, step: rates.step, rows, tails }
}

// Returns the chance that the year's claims add up to exactly this total.
pub fn Distribution.probability(self, total: Int) -> Bounds {
  require @first <= total <= @last

  if total % @step == 0 { @rows[@index(total)].probability } else { bounds.zero }
}

// Returns the chance that they add up to this total or less.
pub fn Distribution.at_most(self, total: Int) -> Bounds {
  require @first <= total <= @last

  @rows[@index(total)].at_most
}

// Returns the chance that they add up to more than this total.
pub fn Distribution.above(self, total: Int) -> Bounds {
  require @first <= total <= @last

  @tails[@index(total)]
}

fn Distribution.index(self, total: Total) -> Int { total / @step - @first / @step }
