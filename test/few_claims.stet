// Runs portfolios with few claims and many sizes through the built package. The expected numbers
// were worked out to 50 digits with Python's decimal module.
import panjer { ClaimSize, Distribution, Portfolio }
import ./checks { check, check_threshold }

// Returns a portfolio with every amount from 1 to `largest`, all equally likely.
fn even_portfolio(average: F64, largest: Size) -> Portfolio {
  Portfolio(average, List.filled_by(largest, i => ClaimSize { amount: i + 1, weight: 1.0 }))
}

// Returns the distribution from 0 to `last`, which is the threshold for `chance`, and checks that
// it takes at most twice as long as that threshold. A busy machine gets several tries.
fn quick_distribution(portfolio: Portfolio, last: Int, chance: F64) -> Distribution {
  for _ in 0..5 {
    start = Clock.monotonic()
    check_threshold(portfolio, chance, last)
    reached = Clock.monotonic()
    totals = portfolio.distribution(0, last)
    if Clock.monotonic() - reached <= (reached - start) * 2 { return totals }
  }

  panic("the distribution up to {last} takes over twice as long as reaching that total")
}

fn main() {
  plain = quick_distribution(even_portfolio(2.0, 20_000), 20_000, 0.42452)
  check(plain.above(20_000), 424_519_458_401_868_204, -18)
  check(plain.above(18_000), 486_872_696_741_961_071, -18)
  varied = quick_distribution(even_portfolio(1.0, 20_000).with_contagion(0.1), 40_000, 0.025028)
  check(varied.above(40_000), 250_276_198_742_923_230, -19)

  // These tails are far too small to be one minus the rest.
  far = even_portfolio(2.0, 2000).distribution(0, 40_000)
  check(far.above(40_000), 263_665_075_473_768_911, -43)
  varied_far = even_portfolio(1.0, 2000).with_contagion(0.1).distribution(0, 40_000)
  check(varied_far.above(40_000), 436_354_930_988_264_440, -43)
}
