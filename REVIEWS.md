# Reviews

## 2027-01-09, at d7cbf2f
One bug was found, which is a slow search. No wrong label, error or set was found.

Below, distances are absolute, tolerances are 1, options are the defaults, the last stage is the answer, and times are from `stet build`.

### What was tried
- 400,000 random graphs of up to 8 stages, by stage and by routine, with lists to keep, several limits, errors that cancel, tolerances of 0, NaNs and missing results. Against a separate run from scratch, every set passed, needed each of its parts, had nothing kept and came once. The sources that weren't kept gave a set whenever they mended the answer. A list changed no finding or routine's row, and both comparisons gave the same findings.
- Chains of 250 to 1,000 stages with 12 patterns of error, two of them also at 2,000 and 3,000, and one stage with up to 100,000 drifted inputs.
- Names that are empty or have spaces, commas, newlines, escapes or wide characters. A stage that runs a comparison of its own and fails with a `KeepError`. A port that's wrong on just one call.
- README.md's two whole programs, in a new project after `stet add`.

### Bug: finding 3 stages among 2,000 takes minutes when their errors go both ways
**Input.** `compare` on a chain of n stages, 0 to n - 1. Each trusted stage gives the sum of its inputs, which is 0. Each ported stage adds 0.75 to that if its name is under n / 2 + 2, and otherwise takes 0.75 away. So the answer is off by 3. A time-stepped model that heats and then cools at a slightly wrong rate drifts like this.

**The right answer** is sets of 3 stages, within seconds. README.md says that finding k stages among n typically takes about k log n mixed runs, and the worst that it warns of is a time that grows with the square of n, when nearly every stage has to be replaced. The last column is that case, a chain in which every stage adds 2.

**What it did.** The sets are right, but the time grows with the cube of n.

| n | Runs of the last stage | Time | Time if every stage has to be replaced |
|-|-|-|-|
| 250 | 25,000 | 0.2 s | 0.02 s |
| 500 | 124,000 | 1.8 s | 0.05 s |
| 1,000 | 502,000 | 13 s | 0.2 s |
| 2,000 | not counted | 186 s | 0.6 s |
| 3,000 | not counted | stopped after 9 minutes | 1.5 s |

These stages cost almost nothing, so real ones would take far longer. With `max_replacements: 1`, 2,000 stages still take 55 s. It isn't special to these numbers: at 1,000 stages, steps of 0.25 or 1 take 18 to 22 s, and turning at 60% of the chain takes 23 s. Errors of many different sizes, from a sine or from noise, took under 0.1 s.

### For the owner to decide
Each of these is known, and each was seen.
1. **Keeping a stage can lose sets that never had it.** `a`, `b`, `c` and `d` are 0 trusted, and 4, -4, 0.75 and 0.75 ported, and `z` is their sum. With no list, the sets are `d` and `c`, each off by 0.75. With `a` kept, there's no report, only "found no set that mends the answer without replacing what's kept". Keeping `b` too brings both sets back, but the message doesn't suggest that. A deliberate change that another stage undoes, such as an offset, looks like this. Of 74,903 such failures on the random graphs, a set existed in 2,222, and in 788 the report with no list proposed one. Should a list at least get those sets?
2. **A kept stage that does too much harm alone costs the whole report.** With `a` off by 1.5 and kept, `b` off by 4, and `z` their sum, there are no findings, and nothing says that replacing `b` gets from 5.5 to 1.5. This is the open question in NOTES.md.
3. **One kind of existing program no longer compiles,** though the ticket for keeping stages asks that they work unchanged. `Report { findings, answer, replacements, stopped_early } = report` ran before that ticket, and now needs `kept` or `..`. README.md doesn't mention it.
4. **A stage that gathers many drifted inputs takes time with the square of their number,** even by routine, and no option limits it. A sum of 100,000 stages that are each off by 0.001, in two routines, takes 25 s, and one of 10,000 takes 0.2 s. README.md gives the number of runs, but not this effect.
5. **The label `amplifier` misleads in both ways that README.md names.** `100 * (x + y)` is `inherits` if x and y are off by 0.008 and an input that it ignores is off by 0.9. `1000 * (x - y) + z` is an `amplifier` if x and y are both off by 0.5 and z by 2.
6. **A port that varies can pass with no warning.** A stage that's off by 5 on just its second call is a `source` with a total error of 0, and the answer is called within tolerance, as README.md allows.
