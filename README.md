# stagecross
You've ported a long calculation, its final numbers differ, and every intermediate value looks slightly wrong. This Stet package crosses the ported stages with the trusted ones, to separate the errors that a stage introduces from those that it inherits or magnifies. It then finds the stages that you'd have to replace with their trusted versions to bring the answer within tolerance.

## Running a comparison
Add the package to your project with `stet add PATH/TO/THIS/FOLDER lab/stagecross`. This program compares a calculation with a port that uses 22 / 7 for pi.

```stet
import lab/stagecross { Graph, Stage, compare }
import lab/stagecross/distances

type Step = radius | area | excess

fn stage(name: Step, inputs: List<Step>) -> Stage<Step, F64> {
  Stage { name, inputs, distance: distances.relative, tolerance: 1e-3 }
}

fn calculate(step: Step, inputs: [read F64], pi: F64) -> F64 {
  match step {
    :radius => 10.0
    :area => pi * inputs[0] * inputs[0]
    :excess => inputs[0] - 314.0
  }
}

fn main() {
  stages = [stage(:radius, []), stage(:area, [:radius]), stage(:excess, [:area])]
  report = compare(
    Graph.new(stages, answer: :excess),
    trusted: (step, inputs) => calculate(step, inputs, 3.14159265),
    ported: (step, inputs) => calculate(step, inputs, 22.0 / 7.0),
  )

  Console.print("{report}")
}
```
```
stage   label      tolerance       own  inherited     total      gain
radius  matches        0.001         0          0         0         -
area    matches        0.001  0.000403          0  0.000403         -
excess  amplifier      0.001         0      0.794     0.794  1.97e+03

The answer is off by 0.794, which is outside its tolerance of 0.001.
With trusted area, it's off by 0.
```
The ported `area` is within its tolerance, but `excess` magnifies its small error about 2,000 times. So the stage to mend is `area`. demo/main.stet is a longer example.

You supply three things:
- **The stages** can be in any order, and a name can be a case, a text or a number. Their results are all of one type, so use a variant if they differ.
- **A distance and a tolerance** say when a stage's result matches the trusted one, which is when the distance is at most the tolerance. `distances` has `absolute` and `relative` for numbers, and `largest_absolute`, `largest_relative` and `relative_by_item` for lists. A distance of your own is given the expected result first.
- **Both implementations** get a stage's name and the results of its inputs, and have to give the same result whenever those are the same. They can use ports, say to run the old program. They may get a mix of trusted and drifted inputs that neither pipeline produces, and should return `none` if they have no result for those.

If there are several final numbers, end with a stage that gathers them, and give it `relative_by_item`, which measures each item against its own expected value. `largest_relative` divides by the largest finite item that was expected. That suits samples of one quantity, but lets a large number hide a wrong small one.

## Reading the report
`report.passes()` says whether the ported answer is within tolerance. `report.findings` has a row for each stage, in running order, with three distances from the trusted result:
- Its **own** error is that of the ported stage on trusted inputs.
- Its **inherited** error is that of the trusted stage on drifted inputs, which are those that the ported pipeline gives it.
- Its **total** error is that of the whole ported pipeline.

A missing result, or a distance that's NaN, counts as an infinite error. A stage's **gain** is its inherited error divided by the sum of its inputs' errors, each counted in its own stage's tolerances. If it inherits too much error from several inputs, each is also fed to it alone, which may show a greater gain.

| The first label that applies | Meaning |
|-|-|
| `source_and_amplifier` | Both of the next two apply. |
| `source` | Its own error is out of tolerance. |
| `amplifier` | Its inherited error is out of tolerance, and its gain is over 2. |
| `not_reached` | The ported pipeline gave no result for one of its inputs. |
| `matches` | Its total error is within tolerance. |
| `fragile` | The two versions agree on trusted inputs, but not on drifted ones. |
| `inherits` | Its total error is out of tolerance, though the two versions agree on both trusted and drifted inputs. |

`report.sources()` and `report.amplifiers()` list the names of those stages.

If the answer is out of tolerance, `report.replacements` has sets of stages whose trusted versions mend it, smallest first. If replacing all the sources mends it, one set has only sources.

A fourth argument, `Options { amplifier_gain: 2.0, max_replacements: 5, max_attempts: 100 }`, sets the gain that counts and how long the search for sets goes on. `report.stopped_early` says whether a limit ended it.

## Comparing by routine
Use `compare_by_routine` when the same code runs at many stages, as in a time-stepped model. You can't mend one call there, and a slightly wrong routine can be within tolerance at every call. Its extra argument gives each stage's routine as a text, and stages with equal texts are one routine wherever they are in the graph. This call is from demo/steps.stet, whose port has a slightly wrong constant.

```stet
report = compare_by_routine(
  Graph.new(stages, answer: Call { routine: :drag, step: 3000 }),
  routine_of: call => call.routine.name,
  trusted: (call, inputs) => calculate(call, inputs, 9.80665),
  ported: (call, inputs) => calculate(call, inputs, 9.81),
)
```
```
routine  label         stages  sources  amplifiers  fragile  worst        tolerance       own   alone
thrust   passes alone    3000        0           0        0  -                    -         -       0
gravity  builds up       3000        0           0        0  gravity 168      0.001  3.35e-05  0.0318
drag     passes alone    3000        0           0        0  -                    -         -       0

The answer is off by 0.0318, which is outside its tolerance of 0.001.
With trusted gravity, it's off by 0.
```
The findings and the verdict are those that `compare` gives, but the sets hold whole routines. `report.routines` has a row for each routine, which counts its stages by label. Its `worst` stage has the greatest own error, counted in that stage's tolerances, and the row shows that stage's tolerance and own error. Its `error_alone` is the answer's error when its stages are ported and all others are trusted.

| The first label that applies | Meaning |
|-|-|
| `source` | One of its stages is a source. |
| `builds_up` | Its error alone is outside the answer's tolerance. |
| `passes_alone` | It does no harm by itself, though it may together with other routines. |

## Keeping some stages ported
If a stage differs on purpose, say because it now runs in single precision, call `compare_keeping(graph, keep, trusted, ported)` with a list of the stages that you won't replace. For a list of routines, call `compare_by_routine_keeping(graph, routine_of, keep, trusted, ported)`.

What you keep stays ported while sets are tried, so no set has it, and a set's errors include its error. It's labeled as usual, and `report.kept` lists it.

## When a comparison fails
If an implementation fails, the comparison stops with that failure. These are the package's own failures, of which only the two functions that keep stages can give a `KeepError`.

| Failure | Cause |
|-|-|
| `GraphError` | `Graph.new` was given a cycle, two stages with one name, an input or an answer that isn't a stage, or a tolerance that's negative, infinite or NaN. |
| `CompareError.no_trusted_result` | A trusted stage gave no result for trusted inputs, even if the answer doesn't need it. |
| `CompareError.far_from_itself` | A trusted result doesn't match itself. |
| `CompareError.negative_distance` | A distance was negative, however slightly. Even a cosine distance that rounds to -2e-16 fails, so have yours return at least 0. |
| `CompareError.not_repeatable` | The search saw the wholly ported pipeline pass, after its first run had failed. |
| `KeepError.not_a_stage`, `not_a_routine` | A name in the list to keep isn't one. |
| `KeepError.no_set_found` | The answer needs a set, and none was found that has nothing kept. |

`no_set_found` usually means that what you keep does too much harm by itself, so keep less or loosen the answer's tolerance. To see the findings, compare with no list.

## Known limits
**A label can mislead.**
- A stage that `inherits` may do more than pass on drift, since its own error may be just within tolerance. One that adds 0.995 to a drift of 0.01 inherits if its tolerance is 1.
- A stage can be an amplifier just because its tolerance is much tighter than its inputs'. If it or a drifted input has a tolerance of 0, the gain compares plain distances, so turning km into m counts as amplifying. Use a relative distance where the units change.
- Inputs are fed all together or alone, and never in groups. So `100 * (x + y)` inherits if x and y only do harm together, and an input that it ignores has drifted far. And `1000 * (x - y) + z` can be an amplifier if x and y drift alike and cancel, though all of its error comes from a larger drift in z.

**The search can miss sets.** Where errors cancel, there may be other or smaller sets than it finds. There may be one even after `no_set_found`, if another stage's error cancels a kept one's, or a trusted stage has no result for a kept one's drift. Keeping that stage too, or raising the limits, can find it.

**A port that varies between calls isn't always noticed,** and its labels and sets can then mislead. No runs are added to look for this, and only `not_repeatable` refuses such a port, since a parallel sum often varies harmlessly.

**A printed tolerance is rounded.** By routine, the verdict can print a tolerance of 0.9996 as 1, below a routine that builds up with 0.9998.

**Some comparisons are slow.** Labeling takes four runs of each stage, and one more for each input that's fed alone. The search then makes mixed runs, each of which may repeat all n stages.
- If errors only add up, finding a set of k stages typically takes about k log n mixed runs, and a few times n if k is large.
- If errors cancel or the calculation is chaotic, as with many single-precision ports, a set typically takes a few times n mixed runs, so the time grows with the square of n. A clock of 6,000 cheap stages takes about 2 s.
- At worst the time grows with the cube of n. That happens if, again and again, only one of a set's stages can be put back. No option cuts the first set's search short.
- If one stage gathers very many drifted inputs, the time grows with the square of their number, by routine too.
- By routine, the number of mixed runs depends on the number of routines, and not on their sizes. Each routine takes one even if the port passes, so with nearly as many routines as stages, the time grows with the square of their number.
- A list to keep can cost a whole search with no list, even if it ends in `no_set_found`.

## What's proved
These hold for every graph and any list to keep, by stage and by routine, whenever a comparison returns a report.
- **Errors.** Each stage's own, inherited and total errors, the disagreement of its two versions, and each routine's error alone are what runs from scratch would give. In those runs a stage gets just its declared inputs, in their declared order.
- **Labels.** Each label is the one that its table gives for those errors and the reported gain. So a stage that matches on trusted inputs is never a source, one labeled `matches` is within tolerance, and one whose versions give the same result on drifted inputs is never `fragile`. Every routine is listed.
- **The verdict.** `passes()` is true exactly when the ported answer is within tolerance, and there's a set exactly when it isn't.
- **Sets.** With a set replaced, a run from scratch is within tolerance, and with any one of its stages or routines put back, it isn't. The set's errors are those runs' errors. No set of several has one that mends the answer alone. The sets come smallest first, and there are at most `max_replacements`.
- **What's kept.** No set has anything that's kept, and `report.kept` lists just that, in the order of the table.

These are proved too:
- By stage, `sources()` and `amplifiers()` list just the stages with those labels, and a stage that the ported pipeline gives exactly the trusted inputs is labeled `matches` or `source`.
- A list to keep is refused as `not_a_stage` or `not_a_routine` exactly when one of its names isn't one.
- `no_set_found` only happens if something is kept, replacing everything else doesn't mend the answer, and each set that's proposed with no list and the same options has something kept.
- A repeatable port is never refused as `not_repeatable`.
- Making a graph and comparing always come to an end, though it isn't proved how soon.
- A ready-made distance is never NaN or negative, and is 0 exactly when the values are equal, counting two NaNs as equal. It's infinite between a NaN and a number, and between lists of different sizes. `relative_by_item` is within a tolerance exactly when the lists are of one size and every item's `relative` distance is within it.

The proofs suppose that your functions always return or fail, and always give the same result for the same arguments. They don't promise a report, since a comparison could still fail in another way, or panic. They're checked for names and results that are Ints, with any implementations and any distance, and other types run the same code.

Three rules are checked on every call: a graph has each stage after its inputs, the options are in range, and no proposed set is empty, even for a port that varies.

## What's only tested
The proofs leave these to tests:
- The gain, and so whether a stage that inherits too much error is an amplifier.
- Which sets the search finds, `stopped_early` and the number of runs. That includes that each set was really run, that none is proposed twice, and that the same comparison always gives the same report.
- The order of the rows, each routine's stages, counts and worst stage, and that neither the kind of comparison nor a list to keep changes a gain or a count.
- The other failures and the names that they give, and that no call along the way gets an undeclared input.
- The ready-made distances' other values, and the printed report.

The tests compare whole reports on generated calculations with a plain model. They also try ports that vary, gains across the whole range of F64, every way to link four stages, and graphs of up to 100,000 stages. They hold the search to 20n mixed runs on chains of n stages whose errors cancel or are chaotic, but that isn't a limit for every port.
