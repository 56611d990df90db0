# Notes

## Open questions
- **What is an amplifier?** SPEC.md doesn't say. Here it's a stage whose trusted version, fed drifted inputs, ends out of tolerance and more than doubles their drift. Results have different units, so drift is counted in each result's own tolerances.
- **Which way does a replacement go?** Here the trusted stage stands in for the ported one, and "putting back" restores the ported one.
- **How many replacement sets?** There can be exponentially many, so the search proposes a few, and the caller sets how hard it looks.

## Rules that must always hold
1. A stage that matches on trusted inputs is never labeled a source of error, and one that doesn't match always is.
2. Every proposed replacement set has been run, and brings the final answer within tolerance.
3. Putting back any one stage of a proposed set fails.
4. A stage receives only the results of its declared inputs, in the order that they were declared.
5. A port whose answer is out of tolerance always gets a replacement set.
6. A missing result, or a distance that isn't a number, never counts as a match.
