# Notes

## Open questions
There are none.

## Rules that must always hold
A *part* is what's replaced as a whole: one stage, or by routine all the stages of a routine.

1. A stage is labeled a source exactly when it doesn't match on trusted inputs, and a routine exactly when one of its stages doesn't.
2. Every proposed set has been run with its parts trusted and all the others ported, and brings the answer within tolerance. Putting back any one of its parts fails.
3. A proposed set is never empty, even for a port that isn't repeatable. No set of several parts has one that mends the answer alone.
4. A stage receives only the results of its declared inputs, in the order that they were declared.
5. A port whose answer is out of tolerance always gets a set, unless the comparison fails. If a set that's proposed with no list has nothing that the caller keeps, then that list and the same options give a set.
6. No proposed set has a part that the caller keeps. The findings, the routines' rows and the verdict are what they'd be with nothing kept.
7. A missing result, or a distance that isn't a number, never counts as a match for a trusted result.
8. A stage whose two versions give the same result on drifted inputs is never labeled fragile.
9. Where tolerances are above 0, a stage with drifted inputs is an amplifier only if the error that it really inherits is more than `amplifier_gain` times the error of at least one of them, each counted in its own tolerances.
10. An error that's out of tolerance never prints the same as its tolerance.
11. A routine's error alone is what a run from scratch would give.
12. `relative_by_item` is within a tolerance exactly when the lists are of one size and every item's relative distance is within it.
13. The same comparison of a repeatable port always gives the same report.

## Other rules
- An amplifier is a stage whose trusted version, fed drifted inputs, ends out of tolerance with a gain over `amplifier_gain`, which is 2 by default. Drift is counted in each result's own tolerances.
- In a replacement, the trusted stage stands in for the ported one, and "putting back" restores the ported one.
- The search is bounded. There can be exponentially many sets, so it proposes a few, and the caller sets how hard it looks.
- If the search reaches a set in which several stages or routines each mend the answer alone, the first in running order takes its place. The others are only proposed if a later attempt reaches them.
- A graph is refused if it has a cycle, two stages with one name, an input or an answer that isn't a stage, or a tolerance that's negative, infinite or NaN.
- Options with an `amplifier_gain` under 1 or NaN, or a limit of 0, are the caller's mistake, and making them panics.
- A comparison fails if a trusted stage gives no result for trusted inputs, if a trusted result doesn't match itself, or if a distance is negative.
- If the search finds that the wholly ported pipeline passes, after its first run failed, the comparison fails with `not_repeatable`. That names the first stage, in running order, whose distance from the trusted result isn't the same in those two runs. No runs are added to look for this, and no other port is refused for varying.
- A distance is given the expected result first. One that's NaN is reported as infinite, as is a missing result.
- A stage isn't run if one of its inputs has no result. A panic in a stage isn't caught.
- A stage may list the same input twice, and then receives it twice.
- Findings are in running order. Stages that the answer doesn't need come last, and are labeled but never proposed for replacement.
- A port whose answer is within tolerance gets no replacement sets, even if it has sources.
- If replacing all the sources that aren't kept mends the answer, one proposed set has only those, however low the limits are.
- If a stage inherits too much error from several drifted inputs, each is also fed to it alone, and the smaller of that run's error and the inherited error counts. Its gain is the greatest of these, leaving out any that end within tolerance. Groups of inputs aren't tried.
- If a stage or one of its drifted inputs has a tolerance of 0, its gain compares plain distances, so turning km into m can count as amplifying.
- A trusted stage that gives no result for drifted inputs has an infinite inherited error, so it's an amplifier unless their drift was infinite too.
- If neither version gives a result for drifted inputs, their disagreement is 0, so the stage isn't fragile. Its total error is still infinite.
- A disagreement that's out of tolerance is reported as 0 if each of the two results is at least that far from itself. So with `abs(a - b)`, the versions agree if both give a NaN or an infinity, of any sign.
- A stage has an infinite gain if it inherits an error though every one of its inputs is at a distance of 0, since those distances can't see what changed. An input at a distance of 0 is never fed alone.
- Rounding can put a gain just over the true one, so with an `amplifier_gain` of exactly 1 a plain sum may be labeled an amplifier. If rounding would break rule 9, the gain is reported as `amplifier_gain`.
- A row's tolerance and three errors are printed with the fewest significant digits, three at least, at which none of its errors that's out of tolerance looks equal to the tolerance. The verdict's error and tolerance, and each set's error, have the digits of the answer's row. Gains have three.
- A set's line shows a stage's name just as the table does, so a newline or another control character is U+FFFD in both.
- A comparison by routine has the same findings, verdict and refusals as one by stage, and searches only for sets of routines. The limits and `not_repeatable` apply to that search in the same way. A run for an error alone is no part of the search, so it never causes that refusal.
- Stages whose routines are equal texts are one routine, wherever they are in the graph. Routines are listed in the running order of their first stages, in sets too.
- A routine's error alone is the answer's error with all its stages ported and all others trusted. It's a `source` if any of its stages is, even one that the answer doesn't need. Otherwise it `builds up` if its error alone is outside the answer's tolerance, and else it `passes alone`.
- A routine's worst stage has the greatest own error in its own tolerances, compared with no rounding. An infinite error ties with any error over a tolerance of 0, and a tie goes to the first in running order. If every own error is 0, there's none.
- A routine with no stage that the answer needs is never proposed. If replacing all the source routines that aren't kept mends the answer, one set has only those. No set is repeated, and those with fewer routines come first.
- The number of mixed runs in a comparison by routine depends on the number of routines and the limits, and not on how many stages a routine has.
- A routine's row prints its worst stage's tolerance and own error as that stage's row would. Its error alone has three digits, or, if it's outside the answer's tolerance, the fewest at which the two differ.
- By routine, if the answer's tolerance would print the same as an error alone that's outside it, as 0.9996 and 1 do, it gets more digits, to keep rule 10. So do the verdict's error, each set's error, and the own error in a row whose worst stage is the answer. Otherwise it keeps the digits of the answer's row, so 0.9996 can print as 1 below a routine that builds up with 0.9998.
- A kept stage or routine stays ported while sets are tried, so a set's errors include its error. The limits count only the sets and attempts that do without it, except as in the next line.
- If the answer is out of tolerance, and neither replacing all that isn't kept nor replacing just the sources among those mends it, the search is made as with no list and the same options. Those of its sets that have nothing kept are proposed, in its order and with its `stopped_early`. If there are none, the comparison fails with `no_set_found`, though a set that wasn't tried might pass.
- The order of the list to keep doesn't matter, a name given twice counts once, and it may have a stage or routine that the answer doesn't need. An empty list changes nothing.
- The first name in that list that isn't a stage, or by routine isn't a routine, is refused before any stage is run.
- A report lists what was kept in the order of its table. If anything was, it's printed straight after the verdict, with names as the table shows them.
- `compare` and `compare_by_routine` take no list and never fail with a `KeepError`, so that a program which matches on every `CompareError` needs no change.
