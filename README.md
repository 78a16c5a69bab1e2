# panjer

This Stet package works out how much a year's insurance claims may add up to. You give it an average claim count and a table of claim sizes. It tells you the chance of each total, and the total that's only exceeded with a small chance that you choose, such as one year in 200. Every chance comes as a lower and an upper bound, with the true value between them.

It uses Panjer's recursion, which starts from the chance of no claims at all. That's too small for a double from about 745 claims a year, so the package has its own floats, with 64-bit mantissas and exponents, and rounds both down and up.

## Getting started
To see it at work, run `stet run demo/main.stet` in this folder.

To use it in your own program, run `stet add PATH_TO_THIS_FOLDER local/panjer` in that program's folder. Each example on this page is a whole program, which you can save as src/main.stet and start with `stet run src/main.stet`. Its comments show what it prints.

```stet
import local/panjer { ClaimSize, Portfolio }

fn main() {
  // There are 100,000 claims in an average year, and 70% of them are for an amount of 100.
  portfolio = Portfolio(100_000.0, [
    ClaimSize { amount: 100, weight: 0.7 },
    ClaimSize { amount: 500, weight: 0.3 },
  ])

  totals = portfolio.distribution(0, 23_000_000)
  Console.print("{totals.probability(0)}")  // [3.562949565e-43430, 3.562949566e-43430]
  Console.print("{totals.above(23_000_000)}")  // [3.617331037e-28, 3.617331038e-28]

  // This total is only exceeded one year in 200.
  match portfolio.threshold(0.005) {
    :exactly(total) => Console.print("{total}")  // 22233700
    :between(low, high) => Console.print("from {low} to {high}")
  }
}
```

| Call | What it does |
|-|-|
| `Portfolio(average_claims, sizes)` | It makes a portfolio with a Poisson count of claims. Amounts are whole numbers, and weights needn't add up to 1. It fails on a negative, infinite or NaN number, an average above 1e17, or a table with no positive weight. |
| `portfolio.with_contagion(c)` | It returns the same portfolio with good and bad years, in place of any contagion that it had. It fails with `InvalidContagion` unless 0 ≤ c ≤ 100. |
| `portfolio.threshold(chance)` | It returns the smallest total that's exceeded with at most that chance. That's `:exactly(total)`, or `:between(low, high)` if the bounds can't tell which total it is. It fails unless 0 < chance ≤ 1, or if a candidate doesn't fit an Int. |
| `portfolio.distribution(first, last)` | It works out the totals in that range, including both ends. It panics if `first` is above `last`. |
| `totals.probability(total)`, `totals.at_most(total)`, `totals.above(total)` | They return the chance of exactly that total, of no more, and of more, as a `Bounds`. They panic on a total outside the range. |
| `totals.between(lowest, highest)` | It returns the chance of a total in that band, as a `Bounds`. |
| `"{bounds}"`, `bounds.to_decimal(digits)` | They write both bounds as text, rounded outward. |
| `bounds.to_doubles()` | It returns both bounds as doubles, rounded outward, or none if they're too small for that. |
| `bounds.low`, `bounds.high` | These are floats that you can compare. Each is `mantissa * 2^exponent`. |

The bounds hold whether `0.1` means a tenth or the double nearest to it. They widen with the number of claims, and typically agree to about nine digits at a million. Up to a million claims a year and ten million steps of the recursion, they agree to seven digits or more, apart from the [rare limits](#rare-limits) below.

## A band of totals
A reinsurance layer or a budget turns on the chance that the total lands between two amounts.

```stet
import local/panjer { ClaimSize, Portfolio }

fn main() {
  sizes = [ClaimSize { amount: 100, weight: 0.7 }, ClaimSize { amount: 500, weight: 0.3 }]
  totals = Portfolio(100_000.0, sizes).distribution(21_900_000, 24_000_000)
  Console.print("{totals.between(21_900_000, 22_100_000)}")  // [7.307832219e-1, 7.307832220e-1]
}
```

A band includes both of its ends. They may be the same total, and needn't be totals that can happen. An end outside the distribution's range panics, and so does a lowest total above the highest.

A band adds up the probabilities that the distribution already has, so its bounds are about as close as theirs. That holds far out in a tail or between two peaks, where subtracting one `at_most` from another would lose every digit.

## Good and bad years
With a Poisson count, a large portfolio's years all look alike. If its claim rate varies from year to year, give it a *contagion* c. Its count is then negative binomial, with the same average m and a variance of m + c × m². You ask it the same questions.

```stet
import local/panjer { ClaimSize, Portfolio }

fn main() {
  sizes = [ClaimSize { amount: 100, weight: 0.7 }, ClaimSize { amount: 500, weight: 0.3 }]

  // The claim rate has a standard deviation of 5%, and 0.05² is 0.0025.
  varied = Portfolio(100_000.0, sizes).with_contagion(0.0025)
  Console.print("{varied.threshold(0.005)}")  // exactly(24946600)

  // The Poisson threshold for one year in 200 is exceeded in 41% of years.
  chance = varied.distribution(22_233_700, 22_233_700).above(22_233_700)
  Console.print(chance.to_decimal(4))  // [4.099e-1, 4.100e-1]
}
```

If your yearly counts have an average of m and a variance of v, the contagion is (v − m) / m². An average of 100,000 and a variance of 25,100,000 give 0.0025. Count the same claims in both, including any of amount 0. If v is below m, no contagion fits, and 0 is the nearest. A contagion of 0 gives the very same answers as none, and a tiny one is as accurate.

## Time and memory
The recursion goes through every total from 0 to the one that you ask about, in *steps* of the amounts' greatest common divisor. So round the amounts to the coarsest unit that will do. **Nothing limits a call's time or memory,** so limit the inputs yourself if they come from strangers.

A step takes about 50 ns, plus 0.9 ns for each row of a full table or 4 ns for each row of a scattered one. With a contagion it takes about twice as long. A band doesn't run the recursion again, and takes about 20 ns for each of its steps, and no memory.

To run the benchmark, which times a threshold, run this in the package's folder:

```sh
stet build bench/main.stet -o tmp/bench && tmp/bench
```

Don't time anything with `stet run`, which doesn't optimize, and is several times slower. These are the best of seven runs on one core of a shared Xeon with AVX-512, where a run at a busy moment took up to twice as long.

| Claims a year | Sizes | Steps | Poisson | With a contagion |
|-:|-:|-:|-:|-:|
| 10,000,000 | 3 | 13,000,000 | 0.6 s | 1.1 s |
| 1,000,000 | 100 | 3,200,000 | 0.4 s | 0.8 s |
| 100,000 | 1,000 | 480,000 | 0.4 s | 0.9 s |
| 10,000 | 10,000 | 84,000 | 0.8 s | 1.5 s |
| 10,000 | 50, scattered | 1,900,000 | 0.5 s | 1.0 s |

A distribution often goes past its last total, to add up the *tail*, which is the chance above that total. How far it goes depends on the tail:
- If the bounds show that it's over a half, the distribution goes no further.
- With up to 100 claims a year and a tail of 1 in 1,000 or more, it goes no further either, with any contagion or none. It then takes at most about twice as long as reaching its last total. `above` is one minus the rest, and may have just seven digits.
- Otherwise it adds up the later totals. With no contagion and many claims of like sizes, that's only a little further. If the total turns on a few large claims, it's up to about 24 times as far.
- A contagion's tail falls by a factor of e in about c times the average total. Where that's far beyond the last total, the tail isn't added up, and costs nothing. Otherwise the recursion may go several times as far, and never more than about 33 times and 2,100 steps.

A threshold adds up the later totals too, if its chance is tiny or nearly a tie. A step only pays for the rows up to its own total, or up to the last total once it's past that. So with a large table the later steps are the slowest, and the time can grow by more than the distance does.

The recursion only remembers about as many steps as the largest claim has. A distribution also keeps 96 bytes for each step from `first` to `last`. A threshold keeps as much for the steps around its answer, back to the last total whose own probability is above the chance that you ask about. A contagion's long tail can make that many steps.

## Rare limits
**A rare, huge claim** costs no time unless the answer reaches its amount.
- If its chance is surely above the one that you ask about, however slightly, a threshold's search goes as far as its amount, and no candidate is below half of that. The search may keep a large share of those steps in memory.
- If its chance is too close to yours to call, every total up to its amount is a candidate. When such a *long tie* has more than 65,536 steps to go, `threshold` returns at once, with a range that ends at that amount plus a total that the smaller claims almost never reach. That end is surely exceeded with at most your chance, but may not be the first total that surely is.

**With a contagion,** chances that agree to about seven digits can count as a tie, so a large portfolio may give a short range for an ordinary chance.

**A very large table** can fall short of seven digits, with or without a contagion. Each claim in a total can widen its bounds by up to 7e-19 for each row, so it takes about ten thousand rows and ten million claims.

**Millions of rows or hundreds of millions of steps** can leave one minus the rest with fewer than seven digits. A distribution with few claims then adds up even a likely tail, which is slower but keeps the closer bounds.

**Near the largest average,** the bounds have no digits left. From 1e12 claims up, the upper bound can be as much as e^(average × (3e-16 + 1e-19 × rows)) times the lower. For a small table, that limit is about 1.35 times at an average of 1e15, 20 times at 1e16 and 1e13 times at 1e17, where the widest pair that's been found is a billion times apart. A table of 100,000 rows has given 1e56 times.

**A subnormal number** is one below about 2.2e-308, such as 5e-324. It's far from the decimal that it prints as, and the bounds have to hold for both, so they can have far fewer than seven digits. It isn't refused for that. As a weight, it has these effects too:
- A huge average's bounds can be far beyond the limit above.
- A distribution with few claims may add up a likely tail, and a Poisson tail can go more than 24 times as far as its total.
- With a contagion, the upper bounds may never fall. A threshold's search then ends early, and its range ends at a total that's enough even if every claim is of the largest amount, which can be far too high. Its lowest candidate can then be below half the amount of a huge claim that's likelier than your chance.

## What's proved, and what's tested
`stet prove --thorough` checks the proofs, and `stet test --thorough --scripts` runs the tests.

**These are proved** for every call that returns, with any contagion or none:
- The bounds from `probability`, `at_most`, `above` and `between` hold the true chance, for the average, the table and the contagion that you gave. Both are positive if that chance is, both are zero if it isn't, and neither is above 1.
- If `threshold` gives one number, that's the true threshold. If it gives a range, the true threshold is in it, even if the search ended early.
- The step that picks a threshold gives one number when the lower and the upper bounds pick the same total, and otherwise the range between their picks. A search that ends early skips that step, and can give a wider range.
- Arithmetic on `Bounds` rounds outward, and so does `to_doubles`. The digits of one printed number are rounded in the direction that's asked for.
- A negative, infinite or NaN number, an average above 1e17, and a chance outside 0 < chance ≤ 1 are refused. The only other portfolio that's refused is one with no weight. A contagion is refused exactly when it isn't from 0 to 100.
- The recursion counts in the largest step that divides every amount that can be paid.

**The proofs stop here:**
- A "true chance" is one that follows Panjer's equation, with the usual formulas for the chance of no claims, and of none above a given size. src/theory.stet defines it. That a Poisson or negative binomial portfolio has those chances is textbook mathematics, and isn't proved here.
- The true chances aren't fractions, so the proofs use tables of fractions that come ever closer to them. That such tables exist, and that bounds on them hold the true chances too, is only argued in a comment in that file.
- The proofs trust Stet's standard library to take a double apart, into its binary and its decimal digits, and to make one.
- They say nothing about a call that panics or doesn't end.

**These are only tested:**
- **The definitions are the right ones.** With and without a contagion, small portfolios are compared with exact fractions that are worked out without Panjer's recursion, large ones with 50-digit numbers from Python, and the recursion with the textbook's.
- **The bounds are as close as this page says,** for totals, for bands and for huge averages. A contagion of 0 changes no bit of an answer, and a tiny one costs no accuracy.
- **A threshold's range is no wider than this page says.** It's one number unless there's a tie, a search only ends early in the two cases under "Rare limits", and a chance below a huge claim's gives no candidate below half its amount.
- **Calls end, and are as quick as this page says.** The limits on a tail's steps are tried on generated tables, with amounts up to 1e18 and weights down to 1e-323. A threshold has the same kind of limit on small tables, and in or near a tie with a huge claim. A distribution with few claims is timed against a threshold, and a narrow band is quick however large the range is. A step's time is only measured by the benchmark.
- **A threshold's memory is in proportion to the largest claim.** That's tried on small tables, and with a contagion only on a few examples.
- **Bounds are printed and converted correctly.** The text is right, the lower bound is the one that's rounded down, a chance stays within 1 as text or as a double, and `to_doubles` only gives none for a bound outside the range of normal doubles.
- **Refusals and panics come when they should.** A refusal names the right reason and row, a table with no weight is refused, and a threshold is only too large when a candidate doesn't fit. A band in the range is answered, and a range, total or band that's backward or out of range panics.

**A few rules are checked as it runs,** and a breach would panic and not return a wrong number. A lower bound is never above its upper one, an exponent stays within ±2^59, the rates are positive and in order of size, a contagion's bounds are both positive or both zero, and an average that may be above a half gives a positive chance of some claim.

## Reading the code
Start with panjer.stet, which has the public calls. The recursion is in src/recursion.stet, tails are added up in src/tail.stet as far as src/effort.stet decides, and a threshold's search is in src/threshold.stet. The lemmas are in src/proofs/, and `stet doc FILE --code` prints a source file without its proofs.
