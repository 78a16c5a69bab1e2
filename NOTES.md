# Notes

## Open questions about the spec
- **Which claim count?** The spec gives only an average, so the count is taken to be Poisson. That is the one member of Panjer's family that an average determines.
- **Is 0.1 a tenth, or the double nearest to it?** The bounds hold for both readings of every number that's passed in.
- **Must the table add up to 1?** No. It holds weights, and each is divided by their exact sum, so claim counts or percentages do as well as probabilities.
- **"Exceeded only with a given chance"** is read as the smallest total `t` for which P(total > `t`) is at most that chance.
- **Should a call that would take hours be refused?** The spec sets no limit, so none is. A threshold that really is a trillion steps out takes a trillion steps, even if it's then refused as too large for an Int. The alternative is a limit on steps that the caller sets.
- **May a long tie's range be wider than its candidates?** It is, so that the call returns at once. With a million claims of 1, and a claim of 2,000,000 whose chance ties, it ends at 3,258,925, though 2,993,031 surely does. If that wider end doesn't fit an Int, the call is refused. The alternative is to go through every total up to the huge amount.

## Rules that must always hold
1. The true probability lies between the bounds that I'm given, and still does when they're printed or turned into doubles.
2. A total that can happen never has a bound of zero, however large my portfolio is. One that can't happen has exactly zero.
3. I'm given a single threshold only when the lower and the upper bounds agree on it. Otherwise I get a range, and the true threshold is in it.
4. The bounds are close enough to use, even far out in the tail.
5. Input that makes no sense is refused with the reason, and never answered.
6. A call's time follows the total that I ask about, or the lowest candidate that I'm given. A rare, huge claim far beyond it doesn't make me wait.

## Other rules
- Rows with the same amount add their weights, and a row with no weight is ignored.
- A claim may have an amount of 0. It takes its share of the average count, and adds nothing to the total.
- An average of 0, or a table whose amounts are all 0, gives a total of 0 for certain. Its distribution takes no time or memory to speak of, and its `step` is the largest Int.
- A threshold's range includes both of its ends.
- If the chance that I ask about is too close to call against that of a huge claim, more than 65,536 steps on, the range ends at that claim's amount plus a total that the smaller claims almost never reach. That end surely does, but may not be the first total that surely does.
- A subnormal double, such as 5e-324, is far from the decimal that it prints as, so it gives wide bounds. If a table's main weights are that small, the upper bound from `probability` can be far above 1.
