# panjer

The distribution of a year's insurance claims, from an average claim count and a table of claim sizes, with a lower and an upper bound on every probability.

Panjer's recursion starts from the chance of no claims, which underflows a double at about 745 claims a year. This package runs it in software floats with 64-bit mantissas and exponents, rounding both down and up.

## Using it
Add it to a program with `stet add PATH_TO_THIS_FOLDER local/panjer`.

```stet
import local/panjer { ClaimSize, Portfolio }

fn main() {
  portfolio = Portfolio(100_000.0, [
    ClaimSize { amount: 100, weight: 0.7 },
    ClaimSize { amount: 500, weight: 0.3 },
  ])

  totals = portfolio.distribution(0, 23_000_000)
  Console.print("{totals.probability(0)}")  // [3.562949565e-43430, 3.562949566e-43430]
  Console.print("{totals.above(23_000_000)}")  // [3.617331037e-28, 3.617331038e-28]

  match portfolio.threshold(0.005) {
    :exactly(total) => Console.print("{total}")  // 22233700
    :between(low, high) => Console.print("from {low} to {high}")
  }
}
```

| Call | What it gives |
|-|-|
| `Portfolio(average_claims, sizes)` | A portfolio with a Poisson count of claims. Amounts are whole numbers, and weights needn't add up to 1. It fails on a negative, infinite or NaN number, an average above 1e17, or a table with no positive weight. |
| `portfolio.with_contagion(c)` | The same portfolio with good and bad years (see below), in place of any contagion that it had. It fails with `InvalidContagion` unless 0 ≤ c ≤ 100. |
| `portfolio.distribution(first, last)` | The totals in that range. Ask it for `probability(total)`, `at_most(total)` or `above(total)`, each of which is a `Bounds`. A total outside the range panics. |
| `totals.between(lowest, highest)` | The chance of a total in that band, including both ends, as a `Bounds` (see below). |
| `portfolio.threshold(chance)` | The smallest total that's exceeded with at most that chance: `:exactly(total)`, or `:between(low, high)` if the bounds disagree. It fails unless 0 < chance ≤ 1, or if a candidate doesn't fit an Int. |
| `"{bounds}"`, `bounds.to_decimal(digits)` | Both bounds as text, rounded outward. |
| `bounds.to_doubles()` | Both bounds as doubles, rounded outward, or none if they're too small for that. |
| `bounds.low`, `bounds.high` | Floats that you can compare. Each is `mantissa * 2^exponent`. |

The bounds hold whether `0.1` means a tenth or the double nearest to it. They widen with the number of claims, and agree to about nine digits at a million.

Near the largest average, they have no digits left. From 1e12 claims up, the upper bound can be as much as e^(average × (3e-16 + 1e-19 × rows)) times the lower. For a small table, that limit is about 1.35 times at an average of 1e15, 20 times at 1e16 and 1e13 times at 1e17, where the widest pair that's been found is a billion times apart. A table of 100,000 rows has given 1e56 times. Subnormal weights can be far beyond the limit.

demo/main.stet is a longer example: `stet run demo/main.stet`.

## A band of totals
A reinsurance layer or a budget turns on the chance that the total lands between two amounts.

```stet
year = portfolio.distribution(21_900_000, 24_000_000)
Console.print("{year.between(21_900_000, 22_100_000)}")  // [7.307832219e-1, 7.307832220e-1]
```

A band includes both of its ends. They may be the same total, and needn't be totals that can happen. An end outside the distribution's range panics, and so does a lowest total above the highest.

It adds up the probabilities that the distribution already has, so its bounds are about as close as theirs. That holds far out in a tail or between two peaks, where subtracting one `at_most` from another would lose every digit.

## Good and bad years
With a Poisson count, a large portfolio's years all look alike. If its claim rate varies from year to year, give it a *contagion* c. Its count is then negative binomial, with the same average m and a variance of m + c × m². You ask it the same questions.

```stet
// The claim rate has a standard deviation of 5%, and 0.05² is 0.0025.
varied = portfolio.with_contagion(0.0025)
Console.print("{varied.threshold(0.005)}")  // exactly(24946600)

// The Poisson threshold for one year in 200 is exceeded in 41% of years.
chance = varied.distribution(22_233_700, 22_233_700).above(22_233_700)
Console.print(chance.to_decimal(4))  // [4.099e-1, 4.100e-1]
```

**From a count's average m and variance v,** the contagion is (v − m) / m². An average of 100,000 and a variance of 25,100,000 give 0.0025. Count the same claims in both, including any of amount 0. If v is below m, no contagion fits, and 0 is the nearest.

A contagion of 0 gives the very same answers as none, and a tiny one is as accurate. Up to a million claims a year and ten million steps, the bounds agree to seven digits or more, unless a number that you gave is subnormal. A very large table can fall short of that, with or without a contagion: each claim in a total can widen its bounds by up to 7e-19 for each row, so it takes about ten thousand rows and ten million claims.

## Time and memory
The recursion goes through every total from 0 to the one that you ask about, and often past it (see below), in steps of the amounts' greatest common divisor. So round the amounts to the coarsest unit that will do. Each step takes about 50 ns, plus 0.6 ns for each row of a full table or 6 ns for each row of a scattered one. bench/main.stet measured these times for a threshold, on one core with AVX-512:

| Claims a year | Sizes | Totals | Time |
|-:|-:|-:|-:|
| 10,000,000 | 3 | 13,000,000 | 0.7 s |
| 100,000 | 1,000 | 480,000 | 0.3 s |
| 10,000 | 10,000 | 84,000 | 0.5 s |

With a contagion, a step takes about twice as long.

**How far a distribution goes past its last total** depends on the chance above that total:
- If the bounds show that it's over a half, it goes no further.
- With up to 100 claims a year, it goes no further for any chance of 1 in 1,000 or more, with any contagion or none. Storing the totals then makes it take at most about twice as long as reaching the last one. `above` is one minus the rest, and may have just seven digits. If it would have fewer, the next case applies. That takes subnormal weights, millions of rows or hundreds of millions of steps.
- Otherwise it adds up the later totals. With no contagion and many claims of like sizes, that's only a little further. If the total turns on a few large claims, it's up to about 24 times as far, and subnormal weights can make it more.
- A contagion's tail falls by a factor of e in about c times the average total. Where that's far beyond the last total, the tail isn't added up, and costs nothing. Otherwise the recursion may go several times as far, and never more than about 33 times and 2,100 steps.

A step only pays for the rows up to its own total, or up to the last total once it's past that. So with a large table the later steps are the slowest, and the time can grow by more than the distance does. A threshold adds up the later totals too, if its chance is tiny or nearly a tie.

A band doesn't run the recursion again. It takes about 20 ns for each step in the band, so 0.2 s for ten million, and no memory.

A rare, huge claim costs no time unless the answer reaches its amount. If its chance is too close to the one that you ask about to call, every total up to its amount is a candidate. When such a *long tie* has more than 65,536 steps to go, `threshold` returns at once, with a range that ends at that amount plus a total that the smaller claims almost never reach. If its chance is surely above yours, however slightly, the search goes as far as its amount, and no candidate is below half of that. Only subnormal weights with a contagion can end it early, with a lower candidate.

The recursion only remembers about as many steps as the largest claim has. A distribution also keeps 96 bytes for each step from `first` to `last`. A threshold keeps as much for the steps around its answer, back to the last total whose own probability is above the chance that you ask about. If the answer is a rare, huge claim, that can be a large share of the steps up to its amount, and a contagion's long tail makes it many steps too. Nothing limits a call's time or memory, so limit the inputs yourself if they come from strangers.

## What's proved, and what's tested
**Proved,** for every call that returns, with any contagion or none:
- The bounds from `probability`, `at_most` and `above` hold the true chance, for the average, the table and the contagion that you gave. Both are positive if that chance is, and both are zero if it isn't.
- The same goes for `between` and the chance of a total in its band, including both ends.
- None of those four gives an upper bound above 1.
- If `threshold` gives one number, that's the true threshold. If it gives a range, the true threshold is in it, even in a long tie.
- A threshold is one number when the lower and the upper bounds pick the same total, and otherwise the range between their picks. That's proved of the step that picks. A long tie skips that step and can give a wider range, and so can subnormal weights with a contagion. That nothing else skips it is only tested.
- The recursion counts in the largest step that divides every amount that can be paid.
- Arithmetic on `Bounds` rounds outward, and so does `to_doubles`. Printed bounds are rounded outward too, but only the rounding of one number, down or up, is proved. That the lower bound is the one that goes down, that a chance stays within 1 as text or as a double, and the text itself, are only tested.
- A negative, infinite or NaN number, an average above 1e17, and a chance outside 0 < chance ≤ 1 are refused. The only other portfolio that's refused is one with no weight. A contagion is refused exactly when it isn't from 0 to 100.

**Where the proofs stop:**
- A "true chance" is one that follows Panjer's equation, with the usual formulas for the chance of no claims, and of none above a given size. src/theory.stet defines it. That a Poisson or negative binomial portfolio has those chances is textbook mathematics, and isn't proved here.
- The true chances aren't fractions, so the proofs use tables of fractions that come ever closer to them. That such tables exist, and that bounds on them hold the true chances too, is only argued in a comment in that file.
- They trust Stet's standard library to take a double apart, into its binary and its decimal digits, and to make one.
- They say nothing about a call that panics or doesn't end.

**Only tested:**
- That the definitions above are the right ones. Small portfolios are compared with exact fractions, worked out without Panjer's recursion, and large ones with 50-digit numbers from Python. Both are done with contagions too, where the recursion is also compared with the textbook's.
- That the bounds are close, as in the seven digits above, and that a threshold is one number unless there's a tie. With a contagion, chances that agree to about seven digits can count as a tie, so a large portfolio may give a short range for an ordinary chance.
- The limit on how far apart a huge average's bounds are.
- That a band's bounds are close too, in the tails and between two peaks as well. That a band in the range is answered, that one outside it or backward panics, and that a narrow band is quick however large the range is.
- That a contagion of 0 changes no bit of an answer, and that a tiny one costs no accuracy.
- That a distribution with up to 100 claims and a likely tail stops at its last total, and takes at most twice as long as reaching it.
- That the loops end, and soon. On generated tables, with amounts up to 1e18 and weights down to 1e-323, a tail takes at most about 24 times as many steps as its total, or with a contagion 33 times and 2,100 more. A threshold has the same kind of limit on small tables, and in or near a tie with a huge claim.
- That a chance below a huge claim's gives no candidate below half its amount, with ordinary weights.
- That a threshold's memory is in proportion to the largest claim, on small tables. With a contagion, that's only tried on a few examples, and a step's time is only measured by the benchmark.
- That `to_doubles` gives none only if a bound is outside the range of normal doubles.
- Which reason and row a refusal names, that a table with no weight is refused, and that a threshold is only refused as too large when a candidate doesn't fit.

**Checked as it runs:** a lower bound is never above its upper one, an exponent stays within ±2^59, the rates are positive and in order of size, a contagion's bounds are both positive or both zero, and an average that may be above a half gives a positive chance of some claim. A breach would panic, and not return a wrong number.

The lemmas are in src/proofs/. `stet doc FILE --code` prints a source file without its proofs.
