# Reviews

## 2027-01-09, at d7cbf2f
One bug was found, which is a slow search. No wrong label, error or set was found.

Below, distances are absolute, tolerances are 1, options are the defaults, the last stage is the answer, and times are from `stet build`.

### What was tried
- 400,000 random graphs of up to 8 stages, by stage and by routine, with lists to keep, several limits, errors that cancel, tolerances of 0, NaNs and missing results. Against a separate run from scratch, every set passed, needed each of its parts, had nothing kept and came once. The sources that weren't kept gave a set whenever they mended the answer. A list changed no finding or routine's row, and both comparisons gave the same findings.
- Chains of 250 to 1,000 stages with 12 patterns of error, two of them also at 2,000 and 3,000, and one stage with up to 100,000 drifted inputs.
- Names that are empty or have spaces, commas, newlines, escapes or wide characters. A stage that runs a comparison of its own and fails with a `KeepError`. A port that's wrong on just one call.
- README.md's two whole programs, in a new project after `stet add`.

### Bug: finding 3 stages among 2,000 takes minutes when their errors go both ways
**Input.** `compare` on a chain of n stages, 0 to n - 1. Each trusted stage gives the sum of its inputs, which is 0. Each ported stage adds 0.75 to that if its name is under n / 2 + 2, and otherwise takes 0.75 away. So the answer is off by 3. A time-stepped model that heats and then cools at a slightly wrong rate drifts like this.

**The right answer** is sets of 3 stages, within seconds. README.md says that finding k stages among n typically takes about k log n mixed runs, and the worst that it warns of is a time that grows with the square of n, when nearly every stage has to be replaced. The last column is that case, a chain in which every stage adds 2.

**What it did.** The sets are right, but the time grows with the cube of n.

| n | Runs of the last stage | Time | Time if every stage has to be replaced |
|-|-|-|-|
| 250 | 25,000 | 0.2 s | 0.02 s |
| 500 | 124,000 | 1.8 s | 0.05 s |
| 1,000 | 502,000 | 13 s | 0.2 s |
| 2,000 | not counted | 186 s | 0.6 s |
| 3,000 | not counted | stopped after 9 minutes | 1.5 s |

These stages cost almost nothing, so real ones would take far longer. With `max_replacements: 1`, 2,000 stages still take 55 s. It isn't special to these numbers: at 1,000 stages, steps of 0.25 or 1 take 18 to 22 s, and turning at 60% of the chain takes 23 s. Errors of many different sizes, from a sine or from noise, took under 0.1 s.

### For the owner to decide
Each of these is known, and each was seen.
1. **Keeping a stage can lose sets that never had it.** `a`, `b`, `c` and `d` are 0 trusted, and 4, -4, 0.75 and 0.75 ported, and `z` is their sum. With no list, the sets are `d` and `c`, each off by 0.75. With `a` kept, there's no report, only "found no set that mends the answer without replacing what's kept". Keeping `b` too brings both sets back, but the message doesn't suggest that. A deliberate change that another stage undoes, such as an offset, looks like this. Of 74,903 such failures on the random graphs, a set existed in 2,222, and in 788 the report with no list proposed one. Should a list at least get those sets?
2. **A kept stage that does too much harm alone costs the whole report.** With `a` off by 1.5 and kept, `b` off by 4, and `z` their sum, there are no findings, and nothing says that replacing `b` gets from 5.5 to 1.5. This is the open question in NOTES.md.
3. **One kind of existing program no longer compiles,** though the ticket for keeping stages asks that they work unchanged. `Report { findings, answer, replacements, stopped_early } = report` ran before that ticket, and now needs `kept` or `..`. README.md doesn't mention it.
4. **A stage that gathers many drifted inputs takes time with the square of their number,** even by routine, and no option limits it. A sum of 100,000 stages that are each off by 0.001, in two routines, takes 25 s, and one of 10,000 takes 0.2 s. README.md gives the number of runs, but not this effect.
5. **The label `amplifier` misleads in both ways that README.md names.** `100 * (x + y)` is `inherits` if x and y are off by 0.008 and an input that it ignores is off by 0.9. `1000 * (x - y) + z` is an `amplifier` if x and y are both off by 0.5 and z by 2.
6. **A port that varies can pass with no warning.** A stage that's off by 5 on just its second call is a `source` with a total error of 0, and the answer is called within tolerance, as README.md allows.

## 2027-01-09, second review, at 56d7578
No new bug was found. The slow search above is still there, and ordinary single-precision ports run into it. The conventions are those above.

### What was tried
- Ports of real models in chains of 1,000 to 9,000 stages: an oscillator, Lorenz's equations, the logistic map, a clock, compound interest and a falling body. They differed by single precision, a wrong constant or one wrong step.
- A separate project whose trusted stages run another program, through `stet run`, `stet release` and `stet prove deps`. Names that are tuples, and results that are variants, lists or optionals.
- A chain of a million stages, compared and printed in under 2 s, and a cycle as long. By routine, 9,000 results of 100 KB each, which took memory for three copies of them all.
- One tiny error that's magnified among up to 1,000 small ones, with low and high limits. Its set of one stage was always found.
- The gaps that README.md and NOTES.md name and the first review didn't list, which gave the items below.

### The slow search, on single-precision ports
This looks like the bug above, and gives more inputs for whoever fixes it. That review found errors of many different sizes to be quick, but the logistic map's aren't.

**Input.** `compare` on a chain of n stages, whose ported versions round the trusted version's result by `F64(F32(x))`.
- The clock: each stage adds 0.1 to the sum of its inputs. Tolerances are 0.0001.
- The logistic map: the first stage is 0.3, and each other gives `3.9 * x * (1.0 - x)`. Tolerances are 0.001.

**The right answer** is a report within seconds. README.md's "about k log n mixed runs" for each set comes to about 2,000 in all for the clock at 6,000 stages, and 1,600 for the map at 9,000.

**What it did.** It took minutes, with hundreds of times as many runs. Three of these ran at a time, on four cores.

| Model | n | Stages in each set | Runs of the last stage | Time |
|-|-|-|-|-|
| Clock | 5,000 | 1,390, in five sets | 25,000 | 2 s |
| Clock | 6,000 | 30, in five sets | 1,287,000 | 102 s |
| Clock | 9,000 | 1,190, in five sets | 1,253,000 | 195 s |
| Logistic map | 3,000 | 40 | 51,000 | 3 s |
| Logistic map | 6,000 | 80 and 94 | 647,000 | 73 s |
| Logistic map | 9,000 | 123 | 847,000 | 150 s |

With `max_replacements: 1`, the two at 6,000 stages still take about 20 s and 45 s.

### For the owner to decide
Each was seen, and none is ruled out by NOTES.md. The numbers go on from those above.

7. **Gathering several final numbers can pass a badly wrong one.** README.md says to end with a stage that gathers them, and offers `largest_relative` for lists. It doesn't say that this divides by the list's largest item, which only distances.stet does. With that distance and tolerances of 0.001, `pressure` is 101,325, `fraction` is 0.4 trusted and 40 ported, and the answer lists both. `fraction` is labeled a source, but the answer is "off by 0.000391, which is within tolerance", so `passes()` is true and there's no set. Should README.md warn of it, or should there be a distance that's relative to each item?
8. **`no_set_found` can miss a set even when no errors cancel,** which is the only way that README.md and NOTES.md name. `a` and `c` are 0 trusted, and 0.25 and 0.875 ported. `check` copies a, but its trusted version gives no result unless a is 0. `z` is check + c. With no list, one set is `c`, off by 0.25. With `a` kept, the comparison fails, and keeping `check` too brings `c` back. This widens item 1 to the ticket's own case, a stage in single precision, if the old code checks its input strictly.
9. **A change of units gets harmless stages proposed, and hides the real set.** `km` is 5 trusted and 5,000 ported, `t` is 2 × km trusted and km / 500 ported, and `z` is t + 1 trusted and t + 4 ported. Replacing `z` alone mends the answer. The only set is `km + t + z`, even with limits of 1,000 sets and 100,000 attempts, and `stopped_early` is false. README.md warns of smaller sets where errors cancel, but the report gives no sign. Keeping both `km` and `t` finds `z`.
10. **A distance that rounds just below 0 costs the whole report.** With the usual cosine distance, `1 - a·b / (|a| |b|)`, and a tolerance of 1e-6, a port that's exactly right fails with "the distance of stage v gave a negative number" on `[1, 1, 1]`, where it's -2.2e-16. So do 190 of the 1,000 lists of three whole numbers from 1 to 10. NOTES.md has the rule, but README.md doesn't.
11. **`inherits` can label the stage that makes nearly all of the error,** though README.md says that it "only passes on the drift". `a` is off by 0.01, and `b` copies it and ported adds 0.995. `b` is `inherits`, with a total error of 1.005.
12. **The printed numbers can still seem to contradict the words.**
    - By routine, the `tolerance` column is the worst stage's, and the answer's may appear nowhere. If `a`, in a routine of its own, is off by 0.5, and the answer copies it with a tolerance of 0.01, its row has `builds up`, a tolerance of 1 and an error alone of 0.5.
    - In a chain of three stages in one routine, every tolerance is 0.9996, and the first two ported stages add 0.5. The row has `builds up`, a tolerance of 1 and an error alone of 1, and the answer is "off by 1, which is outside tolerance". That keeps rule 10 only because the 1 is another stage's tolerance.
    - In a chain of two with those tolerances, whose ported stages add 0.00012 and 0.99955, the answer is "off by 0.9997, which is outside tolerance", and a set that mends it leaves it "off by 1".
