# Reviews

## 2027-01-07, at ae93b7a
**No bug found.**

### What was tried
All of it went through a built program that imports the package.
- 4,000 random small portfolios, Poisson and with contagions from 1e-200 to 100, against the textbook recursion in 700 digits, with each number read as its double and as its decimal. That checked `probability`, `at_most`, `above`, `between` and `threshold`, exact zeros, ties, and the bounds as doubles and as text.
- 900 random large ones, up to a million claims and ten million steps, for seven digits, for time, and for a threshold built from a known total. The slowest took 22 s.
- 12,000 with huge claims, subnormal or huge weights and averages up to 1e17, with a threshold at or just above the huge claims' chance where its answer is small. None panicked or hung.
- Bands at the largest Int, between two steps, out of range and backward. Tables of up to two million rows. README.md's examples, from another project after `stet add`.

### For the owner to decide
None of these breaks SPEC.md, and the bounds were never seen to miss the true value.
1. **A threshold that lands on a huge claim can fill the memory, with no warning.** With average 1, amount 1 at weight 0.99 and amount 1,000,000,000 at weight 0.01, `threshold(0.005)` had taken 1.5 GB when I stopped it after 5 s, with a billion steps to go. The change is sudden: a chance of 0.009950166250831947 gives 19 at once, and 0.009950166250831945 had taken 3.4 GB after 5 s. The 24 random small portfolios that ran past 5 s all had a huge claim too. README.md and NOTES.md say that nothing limits a call. Should a caller be able to set a limit, and get a refusal?
2. **With a large contagion, a round chance can give a range where there's no tie.** With average 1,000,000, one amount of 1 and contagion 1.1, `threshold(0.0004)` gives `between(8326734, 8326735)`. The true threshold is 8326735, as the chance above 8326734 is 0.00040000000685. A long tail is only bounded to about seven digits, so this happened for 5 of 63 round chances, each time with two neighboring totals. Is that close enough?
3. **Subnormal weights give bounds that are of no use, with no warning.** With average 1,000 and amounts 1 and 2 at weight 5e-324, `probability(1500)` is from 5.2e-8 to 1,232, and the band from 0 to 3000 is from 7e-6 to 1. NOTES.md allows it. Should such a table be refused?
4. **Near the largest average, the bounds can be further apart than README.md's "several times".** With average 9.876543210987654e16, amount 1 at weight 0.7 and amount 0 at weight 0.3, those of `probability(0)` are 138 times apart, and 25,000 times with contagion 1e-17.
