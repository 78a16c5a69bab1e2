// The bounded probabilities of a range of totals.
import ./bounds { Bounds }
import ./rates { Rates }
import ./recursion { Recursion }

pub type Total = Int where it >= 0

data Row { probability: Bounds, at_most: Bounds }

// It can be asked about any total from `first` to `last`. Only multiples of `step` can happen.
pub type Distribution {
  pub readonly first: Total,
  pub readonly last: Total,
  pub readonly step: Int,
  rows: List<Row>,
} where step > 0

pub fn compute(rates: Rates, first: Total, last: Total) -> Distribution {
  require first <= last

  var recursion = Recursion.new(rates)
  for _ in 0..first / rates.step { recursion.advance() }
  var rows: List<Row> = [row_of(recursion)]
  for _ in first / rates.step..last / rates.step {
    recursion.advance()
    rows.push(row_of(recursion))
  }

  Distribution { first, last, step: rates.step, rows }
}

// Returns the chance that the year's claims add up to exactly this total.
pub fn Distribution.probability(self, total: Int) -> Bounds {
  require @first <= total <= @last

  if total % @step == 0 { @row(total).probability } else { bounds.zero }
}

// Returns the chance that they add up to this total or less.
pub fn Distribution.at_most(self, total: Int) -> Bounds {
  require @first <= total <= @last

  @row(total).at_most
}

fn Distribution.row(self, total: Total) -> Row { @rows[total / @step - @first / @step] }

fn row_of(recursion: Recursion) -> Row {
  Row { probability: recursion.probability, at_most: recursion.at_most }
}
