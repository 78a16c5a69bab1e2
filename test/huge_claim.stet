// Asks the built package for thresholds at and around the chance of one huge claim.
import panjer { ClaimSize, Portfolio }
import ./checks { check_threshold }

fn portfolio(average: F64, small_weight: F64, huge: Int, huge_weight: F64) -> Portfolio {
  Portfolio(average, [
    ClaimSize { amount: 1, weight: small_weight },
    ClaimSize { amount: huge, weight: huge_weight },
  ])
}

// Checks that the candidates start at `least` or above, and include those from `low` to `high`.
fn check_candidates(book: Portfolio, chance: F64, least: Int, low: Int, high: Int) {
  found = book.threshold(chance)
  (lowest, highest) = match found {
    :exactly(total) => (total, total)
    :between(first, last) => (first, last)
  }

  if not (least <= lowest <= low and high <= highest) {
    panic("the threshold for {chance} is {found}")
  }
}

fn main() {
  book = portfolio(1000.0, 99_999.0, 1_000_000, 1.0)
  check_candidates(book, 0.009950166250831945, 500_000, 1_000_752, 1_000_753)
  check_threshold(book, 0.005, 1_001_000)
  check_threshold(book, 0.01, 1125)

  rare = portfolio(32.6, 0.7, 1_000_001, 3.3e-7)
  check_candidates(rare, 1.5368446087613584e-5, 500_001, 1_000_001, 1_000_001)
}
