# Reviews

## 2027-01-07, at ae93b7a
**No bug found.**

### What was tried
All of it went through a built program that imports the package.
- 4,000 random small portfolios, Poisson and with contagions from 1e-200 to 100, against the textbook recursion in 700 digits, with each number read as its double and as its decimal. That checked `probability`, `at_most`, `above`, `between` and `threshold`, exact zeros, ties, and the bounds as doubles and as text.
- 900 random large ones, up to a million claims and ten million steps, for seven digits, for time, and for a threshold built from a known total. The slowest took 22 s.
- 12,000 with huge claims, subnormal or huge weights and averages up to 1e17, with a threshold at or just above the huge claims' chance where its answer is small. None panicked or hung.
- Bands at the largest Int, between two steps, out of range and backward. Tables of up to two million rows. README.md's examples, from another project after `stet add`.

### For the owner to decide
None of these breaks SPEC.md, and the bounds were never seen to miss the true value.
1. **A threshold that lands on a huge claim can fill the memory, with no warning.** With average 1, amount 1 at weight 0.99 and amount 1,000,000,000 at weight 0.01, `threshold(0.005)` had taken 1.5 GB when I stopped it after 5 s, with a billion steps to go. The change is sudden: a chance of 0.009950166250831947 gives 19 at once, and 0.009950166250831945 had taken 3.4 GB after 5 s. The 24 random small portfolios that ran past 5 s all had a huge claim too. README.md and NOTES.md say that nothing limits a call. Should a caller be able to set a limit, and get a refusal?
2. **With a large contagion, a round chance can give a range where there's no tie.** With average 1,000,000, one amount of 1 and contagion 1.1, `threshold(0.0004)` gives `between(8326734, 8326735)`. The true threshold is 8326735, as the chance above 8326734 is 0.00040000000685. A long tail is only bounded to about seven digits, so this happened for 5 of 63 round chances, each time with two neighboring totals. Is that close enough?
3. **Subnormal weights give bounds that are of no use, with no warning.** With average 1,000 and amounts 1 and 2 at weight 5e-324, `probability(1500)` is from 5.2e-8 to 1,232, and the band from 0 to 3000 is from 7e-6 to 1. NOTES.md allows it. Should such a table be refused?
4. **Near the largest average, the bounds can be further apart than README.md's "several times".** With average 9.876543210987654e16, amount 1 at weight 0.7 and amount 0 at weight 0.3, those of `probability(0)` are 138 times apart, and 25,000 times with contagion 1e-17.

## 2027-01-07, at e084174
**Two bugs, both about time.** No bound or range was seen to miss the true value.

### Bugs
1. **With few claims and a large table, a distribution that ends just past the median takes minutes where seconds would do.**
   - Input: average 2, no contagion, and every amount from 1 to 100,000 at weight 1. Ask for `distribution(0, 88_000)`.
   - Right: about 10 s. `distribution(0, 87_000)` takes that long, and so does `threshold(0.498757)`, which goes through the same totals and gives `exactly(88000)`. README.md says that the recursion only goes "somewhat past" the total, and its time for a step makes this about 5 s. Rule 4's seven digits don't call for more: `above(88_000)` is about a half, and one minus `at_most(88_000)` has 13 digits of it.
   - Seen: 321 s, and 335 s on another run, before any question could be asked of it. It isn't only at the median. With amounts up to 20,000, ranges that end at 10,000, 18,000, 20,000 and 40,000 took 0.06, 7, 9 and 10 s, where `threshold(0.005)` got to 74,476 in 2 s. README.md's only hint is the "24 times as many steps" in its list of what's tested.
2. **With no contagion, a threshold can go all the way to a huge claim, and then give a lowest candidate far below it.** That breaks rule 6 in NOTES.md.
   - Input: average 1,000,000, amount 1 at weight 99,999,999 and amount 50,000,000 at weight 1. Ask for `threshold(0.00995016625083)`, which is the huge claim's chance, 1 − e^−0.01 = 0.009950166250831946…, to 12 digits.
   - Right: either a lowest candidate near the huge claim, or an answer at once. The true threshold is at least 50,000,000, as that claim alone is likelier than the chance asked about. The package's own bounds show it: `above(1_100_000)` is at least 0.00995016625083194642. With contagion 1e-300, the same call gives `between(44724949, 50992967)`.
   - Seen: `between(1007963, 50992955)`, after 70 s and 8.3 GB. Getting to that lowest candidate takes 0.14 s. So the caller waits, and is still given a range that starts 50 times too low.
   - A smaller one: average 1,000, amount 1 at weight 99,999 and amount 10,000,000 at weight 1. `threshold(0.009950166250831945)` gives `between(1286, 10000771)` after 11 s and 1.8 GB.
   - It needs a chance just below the huge claim's, agreeing to about 12 digits at a million claims, or 14 at a thousand.

### What was tried
All of it went through a built program that imports the package, and looked where the last review hadn't.
- The time of a distribution as its last total moves, on full tables of 20,000 and 100,000 rows with one or two claims a year.
- 1,500 thresholds on each side of a huge claim's chance, mostly just below it, with up to three huge claims. Bug 2 showed in 49 of the 614 without a contagion, and in none of the 886 with one.
- 400 tables of up to 160 rows, with runs, gaps, repeats and scattered amounts, and ranges that start between two steps, against the textbook recursion in 120 digits. Every bound that was compared held, and all 12,800 pairs agreed to seven digits.
- 60,000 bounds printed with 1 to 18 digits and turned into doubles, with powers of ten up to ±1e17 and at the edges of the normal doubles. All were rounded outward.
- Negative zero as an average, a weight, a contagion and a chance, and 5e-324 as an average, a contagion and a chance.

### For the owner to decide
1. **A contagion has a jump in time like bug 1's, which README.md allows.** With average 1, contagion 0.1 and every amount from 1 to 20,000 at weight 1, `distribution(0, 20_000)` takes 0.9 s and `distribution(0, 40_000)` takes 23 s. `threshold(0.005)` gets to 54,476 in 3.7 s. Is that acceptable?
