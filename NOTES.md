# Notes

## Open questions about the spec
1. With up to 100 claims and a tail of 1 in 1,000 or more, a distribution is to be quick, and its bounds may only widen for that if they keep seven digits. Subnormal weights, millions of rows or hundreds of millions of steps can make it impossible to have both. It then keeps the closer bounds, and adds up the tail. Should it be quick instead?

## Rules that must always hold
1. With any contagion or none, the true probability, of a total or of a band of totals, lies between the bounds that I'm given, and still does when they're printed or turned into doubles.
2. A total that can happen never has a bound of zero, however large my portfolio is. One that can't happen has exactly zero. The same goes for a band, which can happen if any total in it can.
3. I'm given a single threshold only when the lower and the upper bounds agree on it. Otherwise I get a range, and the true threshold is in it.
4. The bounds are close enough to use, even far out in the tail, or for a band that's far less likely than the totals on each side of it. Up to a million claims a year and ten million steps, they agree to seven digits or more, unless a number that I gave is subnormal or my table is very large (see below).
5. Input that makes no sense is refused with the reason, and never answered.
6. A call's time follows the total that I ask about, or the lowest candidate that I'm given. A rare, huge claim far beyond it doesn't make me wait, nor does a tie with its chance, nor does the very long tail of a large contagion.
7. A contagion of 0 changes no answer, to the last bit, and a tiny one costs me no accuracy to speak of.
8. No chance that I'm given has an upper bound above 1.

## Other rules
- The claim count is Poisson, unless the portfolio is given a contagion c above 0. With an average of m, it's then negative binomial, with variance m + c × m².
- A contagion is any number from 0 to 100. Any other is refused, with a reason that names the contagion.
- Giving a portfolio a second contagion replaces the first.
- A program that gives no contagion builds as it did before there was one, even if it matches every reason for a refusal.
- With up to 100 claims a year, and a chance of 1 in 1,000 or more above its last total, a distribution takes at most about twice as long as reaching that total, with any contagion or none. Its `above` may have just seven digits. Claims of amount 0 don't count toward the 100.
- A threshold never gives up digits for time in that way, so it can be one number where a distribution's bounds couldn't tell.
- A step with a contagion takes at most about three times as long as one without.
- The bounds hold whether each number that's passed in is read as its decimal or as its double.
- A band includes both of its ends. They may be the same total, and needn't be totals that can happen.
- A band panics if an end is outside the distribution's range, or if its lowest total is above its highest.
- Asking about a band doesn't run the recursion again. It takes time in proportion to the steps in the band, and no memory.
- A program that asks about no band pays nothing for them, in time or in memory.
- The table holds weights, and each is divided by their exact sum, so claim counts or percentages do as well as probabilities.
- A threshold is the smallest total `t` for which P(total > `t`) is at most the given chance.
- No call is refused for being slow. A threshold that really is a trillion steps out takes a trillion steps, even if it's then refused as too large for an Int.
- Rows with the same amount add their weights, and a row with no weight is ignored.
- A claim may have an amount of 0. It takes its share of the average count, and adds nothing to the total.
- An average of 0, or a table whose amounts are all 0, gives a total of 0 for certain, whatever the contagion. Its distribution takes no time or memory to speak of, and its `step` is the largest Int.
- A threshold's range includes both of its ends.
- If the chance that I ask about is surely below that of a huge claim, however slightly, no candidate is below half that claim's amount, with any contagion or none. Subnormal weights with a contagion may instead give a lower one, without the wait.
- If the chance that I ask about is too close to call against that of a huge claim, more than 65,536 steps on, the range ends at that claim's amount plus a total that the smaller claims almost never reach. That end surely does, but may not be the first total that surely does. If it doesn't fit an Int, the call is refused.
- A very large table can fall short of seven digits, with or without a contagion. Each claim in a total can widen its bounds by up to 7e-19 for each row, so it takes about ten thousand rows and ten million claims.
- A subnormal double, such as 5e-324, is far from the decimal that it prints as, so it gives wide bounds. It isn't refused for that.
- With such weights and a contagion, the upper bounds may never fall. A threshold's range then ends at a total that surely does even if every claim is of the largest amount, which can be far too high. If it doesn't fit an Int, the call is refused.
