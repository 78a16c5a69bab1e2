// A motor insurer expects 25,000 claims a year, and asks how much it has to be able to pay.
import panjer { ClaimSize, Portfolio, Threshold }

fn described(threshold: Threshold) -> Text {
  match threshold {
    :exactly(total) => total.with_commas()
    :between(low, high) => "from {low.with_commas()} to {high.with_commas()}"
  }
}

fn main() {
  // The weights are how many of 1,000 past claims had each amount.
  portfolio = Portfolio(25_000.0, [
    ClaimSize { amount: 500, weight: 610.0 },
    ClaimSize { amount: 2_000, weight: 300.0 },
    ClaimSize { amount: 10_000, weight: 85.0 },
    ClaimSize { amount: 150_000, weight: 5.0 },
  ])

  totals = portfolio.distribution(0, 80_000_000)
  Console.print("No claims at all:     {totals.probability(0)}")
  Console.print("Exactly 62,625,000:   {totals.probability(62_625_000)}")
  Console.print("Up to 50,000,000:     {totals.at_most(50_000_000)}")
  Console.print("More than 80,000,000: {totals.above(80_000_000)}")

  for chance in [0.005, 1e-30] {
    amount = described(portfolio.threshold(chance))
    Console.print("Exceeded with a chance of at most {chance}: {amount}")
  }

  // Its yearly counts have had a variance of 1,587,500, which is far more than Poisson's 25,000.
  contagion = (1_587_500.0 - 25_000.0) / (25_000.0 * 25_000.0)
  varied = portfolio.with_contagion(contagion)
  Console.print("With a contagion of {contagion}, for 0.005: {described(varied.threshold(0.005))}")
}
