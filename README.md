# panjer

The distribution of a year's insurance claims, from an average claim count and a table of claim sizes, with a lower and an upper bound on every probability.

Panjer's recursion starts from the chance of no claims, which underflows a double at about 745 claims a year. This package runs it in software floats with 64-bit mantissas and exponents, rounding both down and up.

## Using it
Add it to a program with `stet add PATH_TO_THIS_FOLDER local/panjer`.

```stet
import local/panjer { ClaimSize, Portfolio }

fn main() {
  portfolio = Portfolio(100_000.0, [
    ClaimSize { amount: 100, weight: 0.7 },
    ClaimSize { amount: 500, weight: 0.3 },
  ])

  totals = portfolio.distribution(0, 23_000_000)
  Console.print("{totals.probability(0)}")  // [3.562949565e-43430, 3.562949566e-43430]
  Console.print("{totals.above(23_000_000)}")  // [3.617331037e-28, 3.617331038e-28]

  match portfolio.threshold(0.005) {
    :exactly(total) => Console.print("{total}")  // 22233700
    :between(low, high) => Console.print("from {low} to {high}")
  }
}
```

| Call | What it gives |
|-|-|
| `Portfolio(average_claims, sizes)` | A portfolio with a Poisson count of claims. Amounts are whole numbers, and weights needn't add up to 1. It fails on a negative, infinite or NaN number, an average above 1e17, or a table with no positive weight. |
| `portfolio.distribution(first, last)` | The totals in that range. Ask it for `probability(total)`, `at_most(total)` or `above(total)`, each of which is a `Bounds`. A total outside the range panics. |
| `portfolio.threshold(chance)` | The smallest total that's exceeded with at most that chance: `:exactly(total)`, or `:between(low, high)` if the bounds disagree. It fails unless 0 < chance ≤ 1, or if a candidate doesn't fit an Int. |
| `"{bounds}"`, `bounds.to_decimal(digits)` | Both bounds as text, rounded outward. |
| `bounds.to_doubles()` | Both bounds as doubles, rounded outward, or none if they're too small for that. |
| `bounds.low`, `bounds.high` | Floats that you can compare. Each is `mantissa * 2^exponent`. |

The bounds hold whether `0.1` means a tenth or the double nearest to it. They widen with the number of claims, and agree to about nine digits at a million.

demo/main.stet is a longer example: `stet run demo/main.stet`.

## Time and memory
The recursion goes through every total from 0 to the one that you ask about, and somewhat past it, in steps of the amounts' greatest common divisor. So round the amounts to the coarsest unit that will do. Each step takes about 50 ns, plus 0.6 ns for each row of a full table or 6 ns for each row of a scattered one. bench/main.stet measured these times for a threshold, on one core with AVX-512:

| Claims a year | Sizes | Totals | Time |
|-:|-:|-:|-:|
| 10,000,000 | 3 | 13,000,000 | 0.7 s |
| 100,000 | 1,000 | 480,000 | 0.3 s |
| 10,000 | 10,000 | 84,000 | 0.5 s |

It only remembers about as many steps as the largest claim has. A distribution also keeps 96 bytes for each step from `first` to `last`. Nothing limits a call's time or memory, so limit the inputs yourself if they come from strangers.

## What's proved, and what's tested
**Proved:**
- Adding, subtracting, multiplying or dividing two floats gives a result on the side of the exact answer that was asked for, and gives zero only when the exact answer is zero. A negative difference counts as zero. Floats compare as the numbers that they stand for.
- Given bounds on the chances of exceeding a run of totals, the threshold is one number exactly when the lower and the upper bounds pick the same total. Otherwise the range runs from the one's pick to the other's. Finding that run and its bounds is only tested.

**Only tested:**
- That the true probability lies between the returned bounds, that they're close, and that a positive one never becomes zero. Small portfolios are compared with exact fractions, worked out without Panjer's recursion, and large ones with 50-digit numbers from Python.
- The parts that this rests on: the exponential, the vector sum inside the recursion, the bound on the far tail, and the conversions to and from doubles and text.
- That bad input is refused.

**Checked as it runs:** a lower bound is never above its upper one, and an exponent stays within ±2^59. A breach would panic, and not return a wrong number.
