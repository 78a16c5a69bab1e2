# Notes

## Rules that must always hold
1. With any contagion or none, the true probability, of a total or of a band of totals, lies between the bounds that I'm given, and the upper one is never above 1. That's still so when they're printed or turned into doubles.
2. A total that can happen never has a bound of zero, however large my portfolio is. One that can't happen has exactly zero. The same goes for a band, which can happen if any total in it can.
3. I'm given a single threshold only when the lower and the upper bounds agree on it. Otherwise I get a range, which includes both of its ends, and the true threshold is in it.
4. The bounds are close enough to use, even far out in the tail, or for a band that's far less likely than the totals on each side of it. Up to a million claims a year and ten million steps, they agree to seven digits or more, unless a number that I gave is subnormal or my table is very large (see README.md).
5. Input that makes no sense is refused with the reason, and never answered.
6. A call's time follows the total that I ask about, or the lowest candidate that I'm given. A rare, huge claim far beyond it doesn't make me wait, nor does a tie with its chance, nor does the very long tail of a large contagion.
7. A contagion of 0 changes no answer, to the last bit, and a tiny one costs me no accuracy to speak of.

## Other rules
These are the ones that neither SPEC.md nor README.md gives.

- Each weight is divided by the exact sum of the weights. Rows with the same amount add their weights, and a row with no weight is ignored.
- A claim may have an amount of 0. It takes its share of the average count, and adds nothing to the total. It doesn't count toward the 100 claims a year up to which a distribution is quick.
- An average of 0, or a table whose amounts are all 0, gives a total of 0 for certain, whatever the contagion. Its distribution takes no time or memory to speak of, and its `step` is the largest Int.
- A refusal names the first thing that's wrong: the average, and then each row in turn, with its amount before its weight.
- Where a distribution can't have both speed and seven digits, it keeps the closer bounds. A threshold doesn't give up a likely tail's last digits for speed as a distribution does, so it can be one number where a distribution's bounds couldn't tell.
- A step with a contagion takes at most about three times as long as one without.
- No call is refused for being slow. A threshold that really is a trillion steps out takes a trillion steps, even if it's then refused as too large for an Int.
