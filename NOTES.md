# Notes

## Open questions
There are none.

## Rules that must always hold
A *part* is what's replaced as a whole: one stage, or by routine all the stages of a routine.

1. A stage is labeled a source exactly when it doesn't match on trusted inputs, and a routine exactly when one of its stages doesn't.
2. Every proposed set has been run with its parts trusted and all the others ported, and brings the answer within tolerance. Putting back any one of its parts fails.
3. A proposed set is never empty, even for a port that isn't repeatable. No set of several parts has one that mends the answer alone.
4. A stage receives only the results of its declared inputs, in the order that they were declared.
5. A port whose answer is out of tolerance always gets a set, unless the comparison fails. If a set that's proposed with no list has nothing that the caller keeps, then that list and the same options give a set.
6. No proposed set has a part that the caller keeps. The findings, the routines' rows and the verdict are what they'd be with nothing kept.
7. A missing result, or a distance that isn't a number, never counts as a match for a trusted result.
8. A stage whose two versions give the same result on drifted inputs is never labeled fragile.
9. Where tolerances are above 0, a stage with drifted inputs is an amplifier only if the error that it really inherits is more than `amplifier_gain` times the error of at least one of them, each counted in its own tolerances.
10. An error that's out of tolerance never prints the same as its tolerance.
11. A routine's error alone is what a run from scratch would give.
12. `relative_by_item` is within a tolerance exactly when the lists are of one size and every item's relative distance is within it.
13. The same comparison of a repeatable port always gives the same report.

## Other rules
### Running stages
- A stage may list the same input twice, and then receives it twice.
- A stage isn't run if one of its inputs has no result. A panic in a stage isn't caught.
- Stages that the answer doesn't need come last. They're labeled and may be kept, but a part that has only such stages is never proposed.
- Results are shared and never copied, and a mixed run repeats only the stages that its change reaches.
- Making `Options` with an `amplifier_gain` under 1 or NaN, or a limit of 0, panics.
- `not_repeatable` names the first stage whose distance from the trusted result differed between the two runs. A run for a routine's error alone never causes it.
- By `relative` and `relative_by_item`, only 0 is close to an expected 0.

### Labels
- An input that's fed alone counts for the smaller of that run's error and the inherited error, and is left out if the run stays within tolerance. An input at a distance of 0 is never fed alone.
- A trusted stage that gives no result for drifted inputs is an amplifier, unless their drift was infinite too.
- A stage has an infinite gain if it inherits an error though all its inputs are at a distance of 0.
- Rounding can put a gain just over the true one, so with an `amplifier_gain` of exactly 1 a plain sum may be an amplifier. If rounding would break rule 9, the gain is reported as `amplifier_gain`.
- The disagreement of two versions is 0 if neither gives a result. One that's out of tolerance is reported as 0 if each result is at least that far from itself, as two NaNs may be.

### Routines
- Routines are listed in the running order of their first stages, in sets too.
- A stage that's both a source and an amplifier counts as each. A routine is a source even if the answer doesn't need the stage that makes it one.
- The worst stage is chosen with no rounding. An infinite error ties with any error over a tolerance of 0, and a tie goes to the first in running order. If every own error is 0, there's none.

### Sets and the list to keep
- If the search reaches a set in which several parts each mend the answer alone, the first in running order takes its place. The others are only proposed if a later attempt reaches them.
- If replacing all the sources that aren't kept mends the answer, one set has only those, however low the limits are.
- If that mends it, or replacing all that isn't kept does, no set with a kept part uses up a limit. Otherwise the search is made as with no list and the same options, and those of its sets that have nothing kept are proposed, in its order and with its `stopped_early`.
- The order of the list doesn't matter, a name given twice counts once, and an empty list changes nothing. Its first wrong name is refused before any stage is run.

### Printing
- A row's tolerance and errors have the fewest significant digits that keep rule 10, and three at least. The verdict and the sets have the digits of the answer's row. Gains have three.
- A routine's row prints its worst stage's tolerance and own error as that stage's row would. Its error alone has the fewest digits that keep rule 10 against the answer's tolerance.
- By routine, if the answer's tolerance would print the same as an error alone that's outside it, as 0.9996 and 1 do, it gets more digits. So do the verdict's error, each set's error, and the own error in a row whose worst stage is the answer.
- What was kept is printed straight after the verdict. There and in a set's line, a name is shown as the table shows it, so a newline or another control character is U+FFFD.
