# stagecross
You've ported a long calculation, its final numbers differ, and every intermediate value looks slightly wrong. This Stet package crosses the ported stages with the trusted ones, to separate the errors that a stage introduces from those that it inherits or magnifies. It then finds the stages that you'd have to replace with their trusted versions to bring the answer within tolerance.

Add it to your project with `stet add PATH/TO/THIS/FOLDER lab/stagecross`.

```stet
import lab/stagecross { Graph, Stage, compare }
import lab/stagecross/distances

type Step = radius | area | excess

fn stage(name: Step, inputs: List<Step>) -> Stage<Step, F64> {
  Stage { name, inputs, distance: distances.relative, tolerance: 1e-3 }
}

fn calculate(step: Step, inputs: [read F64], pi: F64) -> F64 {
  match step {
    :radius => 10.0
    :area => pi * inputs[0] * inputs[0]
    :excess => inputs[0] - 314.0
  }
}

fn main() {
  stages = [stage(:radius, []), stage(:area, [:radius]), stage(:excess, [:area])]
  report = compare(
    Graph.new(stages, answer: :excess),
    trusted: (step, inputs) => calculate(step, inputs, 3.14159265),
    ported: (step, inputs) => calculate(step, inputs, 22.0 / 7.0),
  )

  Console.print("{report}")
}
```
```
stage   label      tolerance       own  inherited     total      gain
radius  matches        0.001         0          0         0         -
area    matches        0.001  0.000403          0  0.000403         -
excess  amplifier      0.001         0      0.794     0.794  1.97e+03

The answer is off by 0.794, which is outside its tolerance of 0.001.
With trusted area, it's off by 0.
```
demo/main.stet is a longer example, with lists of numbers and a stage that's a source.

## What you supply
- **The stages,** in any order. A name can be a case, a text or a number. Results are all of one type of your choice, so use a variant if they differ. If there are several final numbers, end with a stage that gathers them, and give it `distances.relative_by_item`, so that a large number can't hide a wrong small one.
- **A distance and a tolerance** for each stage. `distances` has `absolute` and `relative`, and for lists `largest_absolute` and two relative ones. A result matches if its distance from the trusted one is at most the tolerance.
  - `relative_by_item` divides each difference by its own expected item, and gives the greatest. Only 0 is close to an expected 0.
  - `largest_relative` divides the largest difference by the largest finite item that was expected. That suits samples of one quantity, some of which are near 0. But beside 101,325, it puts 40 in place of 0.4 at only 0.000391.
- **Both implementations.** Each gets a stage's name and the results of its inputs, and has to give the same result whenever those are the same. It can use ports, say to run the old program. It can be given a mix of trusted and drifted inputs that neither pipeline produces. If a stage has no result for its inputs, return `none`, which never matches. If it fails, `compare` stops with that failure.

**A port that varies** between calls, as one with a race may, isn't always noticed, and its labels and sets can then mislead. If the search happens to find that the wholly ported pipeline passes after its first run failed, `compare` fails with `CompareError.not_repeatable`. That names the first stage whose distance from the trusted result differed between the two runs. No runs are added to look for this, and no other port is refused for varying, since a parallel sum often varies harmlessly.

## What you get
`report.findings` has each stage's label and three distances from the trusted result: its **own** error (the ported stage on trusted inputs), its **inherited** error (the trusted stage on the ported pipeline's drifted inputs) and its **total** error (the ported pipeline). `report.sources()` and `report.amplifiers()` list names.

| The first label that applies | Meaning |
|-|-|
| `source_and_amplifier` | Both of the next two. |
| `source` | Its own error is out of tolerance. |
| `amplifier` | Its inherited error is out of tolerance, and its gain is over 2. |
| `not_reached` | The ported pipeline gave no result for one of its inputs. |
| `matches` | Its total error is within tolerance. |
| `fragile` | The two versions agree on trusted inputs, but not on drifted ones. |
| `inherits` | It's out of tolerance, but only passes on the drift that it's given. |

**Gain** is the inherited error divided by the sum of the inputs' errors, each counted in its own stage's tolerances. So a stage also gains if its tolerance is much tighter than its inputs'. If the stage or a drifted input has a tolerance of 0, the gain compares plain distances, and turning km into m would count as amplifying. So use a relative distance where the units change.

**Several drifted inputs** are first fed to the trusted stage together. If it then ends out of tolerance, each is also fed alone, with the others trusted. A run that stays within tolerance is left out. For each of the rest, the smaller of its error and the stage's inherited error is divided by that one input's error, and the stage's gain is the greatest that's found. Groups of inputs aren't tried, so the label can still mislead both ways:
- `100 * (x + y)` is `inherits` if x and y only do harm together, and an input that it ignores has drifted far.
- `1000 * (x - y) + z` can be an `amplifier` if x and y drift alike and cancel, though all of its error comes from a larger drift in z.

`report.replacements` has sets of stages whose trusted versions bring the answer within tolerance, smallest first. Putting back any one stage of a set fails, and no set of several has a stage that mends the answer alone. As above, a set may hold a stage that matches, if its small error is magnified later. When errors cancel each other, there may be other or smaller sets that the search doesn't find.

A fourth argument, `Options { amplifier_gain: 2.0, max_replacements: 5, max_attempts: 100 }`, sets the gain that counts and how long the search goes on. `report.stopped_early` says whether a limit ended it.

Labeling costs four runs of each stage, and one more for each drifted input of a stage that inherits too much error from several. Results are shared and never copied. The search makes mixed runs, each of which repeats only the stages that a change reaches, which may be all n of them. For each set:
- If errors only add up, finding k stages typically takes about k log n runs, and a few times n if k is large.
- If errors cancel or the calculation is chaotic, as with many single-precision ports, it typically takes a few times n runs, so the time grows with the square of n. A clock of 6,000 cheap stages takes about 2 s in all.
- **At worst the runs grow with the square of n, and the time with its cube.** That happens if, again and again, only one of the remaining stages can be put back. A port of 1,000 stages that was built to do that took 312,000 runs. No option cuts the first set's search short.

Each stage of a set of several is also tried alone, once in the whole search. The search shuffles stages with a fixed seed, so the same comparison always gives the same report.

## Comparing by routine
Use `compare` when each stage is its own piece of code, or to see where along a calculation the error enters and grows. Use `compare_by_routine` when the same code runs at many stages, as in a time-stepped model. You can't mend one call there, and a slightly wrong routine can be within tolerance at every call, so `compare` would give thousands of rows and a set of thousands of stages.

```stet
import lab/stagecross { Graph, Stage, compare_by_routine }
import lab/stagecross/distances

type Routine = thrust | gravity | drag
data Call { routine: Routine, step: Int }

Call is Shown {
  fn text(self) -> Text { "{@routine.name} {@step}" }
}

fn calculate(call: Call, inputs: [read F64], g: F64) -> F64 {
  speed = if inputs.is_empty() { 0.0 } else { inputs[0] }
  match call.routine {
    :thrust => speed + 0.01 * 15.0
    :gravity => speed - 0.01 * g
    :drag => speed * 0.999
  }
}

fn main() {
  // Each call is a stage, and takes the speed from the call before it.
  var stages = List<Stage<Call, F64>>(), previous = List<Call>()
  for step in 1..=3000 {
    for routine in Routine.all {
      name = Call { routine, step }
      stages.push(Stage { name, inputs: previous, distance: distances.absolute, tolerance: 1e-3 })
      previous = [name]
    }
  }

  report = compare_by_routine(
    Graph.new(stages, answer: Call { routine: :drag, step: 3000 }),
    routine_of: call => call.routine.name,
    trusted: (call, inputs) => calculate(call, inputs, 9.80665),
    ported: (call, inputs) => calculate(call, inputs, 9.81),
  )

  Console.print("{report}")
}
```
```
routine  label         stages  sources  amplifiers  fragile  worst        tolerance       own   alone
thrust   passes alone    3000        0           0        0  -                    -         -       0
gravity  builds up       3000        0           0        0  gravity 168      0.001  3.35e-05  0.0318
drag     passes alone    3000        0           0        0  -                    -         -       0

The answer is off by 0.0318, which is outside its tolerance of 0.001.
With trusted gravity, it's off by 0.
```
That's demo/steps.stet. The arguments are those of `compare`, with `routine_of`, which gives each stage's routine as a text. Stages with equal texts are one routine wherever they are in the graph, so routines may feed each other both ways. The same things are refused, and `not_repeatable` still names a stage.

`report.findings`, `report.answer` and `report.passes()` are just as `compare` gives them. `report.routines` lists the routines in the running order of their first stages. Each has:
- Its `stages`, and how many are `sources`, `amplifiers` and `fragile`. One that's both a source and an amplifier counts as each.
- The finding of its `worst` stage, which has the greatest own error, counted in that stage's tolerances. Any error over a tolerance of 0 counts as infinite, and a tie goes to the first. If every own error is 0, there's none. The table's tolerance and own error are that stage's.
- Its `error_alone`, which is the answer's error when all its stages are ported and all others are trusted.

| The first label that applies | Meaning |
|-|-|
| `source` | One of its stages is a source. |
| `builds_up` | Its error alone is outside the answer's tolerance. |
| `passes_alone` | It does no harm by itself, though it may together with other routines. |

`report.replacements` has sets of `routines`, fewest first, and no sets of stages are looked for. Replacing a routine makes all its stages trusted, and putting back any one whole routine of a set fails. No set of several has a routine that mends the answer alone. A routine with no stage that the answer needs is never proposed. If replacing all the source routines mends the answer, one set has only those. `Options` and `report.stopped_early` work as above.

After the stages are labeled, there's one mixed run for each routine, and then a search among the routines. So the number of mixed runs doesn't depend on how many stages a routine has. Each run can go through the whole graph, so with nearly as many routines as stages, the time grows with the square of their number, even if the port passes.

## Keeping some stages ported
If a stage differs on purpose, say because it now runs in single precision, give `compare_keeping` a list of the stages that you won't replace. Its other arguments are those of `compare`. Here `a` and `b` are each off by 0.75, `z` adds them up, and every tolerance is 1.

```stet
report = compare_keeping(graph, keep: ["a"], trusted: trusted, ported: ported)
```
```
stage  label     tolerance   own  inherited  total  gain
a      matches           1  0.75          0   0.75     -
b      matches           1  0.75          0   0.75     -
z      inherits          1     0        1.5    1.5     1

The answer is off by 1.5, which is outside its tolerance of 1.
Kept ported: a.
With trusted b, it's off by 0.75.
```
By routine, call `compare_by_routine_keeping(graph, routine_of, keep, trusted, ported)` with a list of routines. All that follows holds for those too.
- No proposed set has a kept stage. A kept stage stays ported while sets are tried, and a set's errors include its error.
- If replacing all the sources that aren't kept mends the answer, one set has only those.
- If that mends it, or replacing everything that isn't kept does, no set with a kept stage uses up a limit. Otherwise you get those sets that you'd get with no list and the same options, and that have nothing kept. That takes as long as comparing with no list.
- The findings, the routines' rows and the verdict are what they'd be with nothing kept. A kept source is still a source.
- The list's order doesn't matter, a name given twice counts once, and you may keep a stage that the answer doesn't need. An empty list changes nothing.
- `report.kept` lists what was kept, in the order of the table.

These two functions can also fail with a `KeepError`, which `compare` and `compare_by_routine` never do:

| Case | When |
|-|-|
| `not_a_stage`, `not_a_routine` | A name in the list isn't one. The first such name is given, before any stage is run. |
| `no_set_found` | The answer is out of tolerance, and stays so both when everything that isn't kept is replaced, and when just the sources among those are. And each set that you'd get with no list has something kept. |

So a report on a port that's out of tolerance always has a set. `no_set_found` usually means that what you keep does too much harm by itself, so keep less or loosen the answer's tolerance. To see the findings, compare with no list. There may still be a set that wasn't tried, if another stage's error cancels a kept one's, or a trusted stage has no result for a kept one's drift. Keeping that stage too, or raising the limits, can find it.

## What's proved
These hold for every graph, whenever `compare` or `compare_keeping` returns a report:
- A stage is labeled a source exactly when it doesn't match on trusted inputs.
- Each stage's own, inherited and total errors, and the disagreement of its two versions on drifted inputs, are those that runs from scratch would give, with the expected result as the distance's first argument.
- Each label is the one that the table of labels gives for those errors and the reported gain. Working out the gain is only tested.
- A stage labeled `matches` really is within tolerance in the ported pipeline. If that pipeline gives a stage exactly the trusted inputs, its label is `matches` or `source`.
- A stage whose two versions give the same result on drifted inputs is never labeled `fragile`, whatever its distance.
- `sources()` and `amplifiers()` list just the stages with those labels.
- With each proposed set replaced, a run from scratch is within tolerance. With any one of its stages put back, it isn't. The errors reported with the set are those runs' errors.
- No set of several stages has one whose replacement alone brings the answer within tolerance.
- The sets come smallest first, and there are at most `max_replacements`.
- `passes()` is true exactly when the ported answer is within tolerance. If it's false, there's at least one set.
- Each stage's result is what its implementation gives for the results of its declared inputs, in their declared order.
- In all of these, a missing result or a distance that's NaN counts as out of tolerance. The exception is that two versions don't disagree if both give no result, or if their results are no further from each other than each is from itself, as two NaNs may be.

These hold for every graph and any way to group its stages, whenever `compare_by_routine` or `compare_by_routine_keeping` returns a report:
- Each stage's errors are those that runs from scratch would give, and its label is the one that the table of labels gives for those errors and the reported gain.
- Every stage's routine is listed. A routine is labeled a source exactly when one of its stages doesn't match on trusted inputs.
- A routine's error alone is what a run from scratch would give. One that isn't a source is labeled `passes_alone` exactly when that run is within tolerance.
- With all the stages of a proposed set's routines trusted and the rest ported, a run from scratch is within tolerance. With any one whole routine put back, it isn't. The errors reported with the set are those runs' errors.
- No set of several routines has one whose replacement alone brings the answer within tolerance.
- The sets with fewest routines come first, and there are at most `max_replacements`.
- `passes()` is true exactly when the ported answer is within tolerance. There's at least one set if it's false, and none if it's true.

These hold for any list of stages or routines to keep:
- No proposed set has one that's kept, and `report.kept` lists just what's kept, in the order of the report's rows.
- The list is refused as `not_a_stage` or `not_a_routine` exactly when one of its names isn't one.
- A comparison fails with `no_set_found` only if something is kept, and the answer is out of tolerance both as it is and with everything that isn't kept replaced. Then each set that's proposed with no list and the same options has something kept. That doesn't mean that no set exists.

These are proved too:
- Making a graph and comparing in either way always come to an end. How soon isn't proved.
- A repeatable port is never refused as `not_repeatable`.
- A ready-made distance is never NaN or negative, and is 0 exactly when the values are equal, counting two NaNs as equal. It's infinite between a NaN and a number, and between lists of different sizes.
- `relative_by_item` is within a stage's tolerance exactly when the lists are of one size and every item's `relative` distance is within it.

The proofs have these limits:
- They suppose that an implementation always returns or fails, and always gives the same result for the same inputs, and that `routine_of` always gives a stage the same text.
- They don't promise a report. A comparison could still fail in another way, or panic.
- They're checked for names and results that are Ints, with any such functions and any distance (proved.stet). Other types run the same code. meaning.stet defines the proofs' terms.

**Checked at run time:** each new graph has every stage after its inputs, options are in range, and no proposed set is empty, even for a port that varies.

**Only tested:**
- The gain, and so whether a stage that inherits too much error is an amplifier. That includes the rule that, where tolerances are above 0, an amplifier with drifted inputs really inherits more than `amplifier_gain` times the error of one of them.
- That each proposed set was really run, and that no call along the way is given an undeclared input.
- Which sets the search finds, that they're the same each time, that none is proposed twice, and `stopped_early`.
- That both comparisons give the same findings. The order of routines and that none is listed twice, and each one's list of stages, counts and worst stage.
- That a list to keep changes nothing else in a finding or a routine's row, such as a gain or a count. That the sources which aren't kept give a set whenever replacing them mends the answer, and that a list which would otherwise fail gets all of the sets from no list that do without it. Which wrong name is given, and that no stage is run first.
- Which graphs and other comparisons are refused, which stage is named when a port isn't repeatable, that a failure ends a comparison, and that stages which the answer doesn't need come last.
- How many runs it takes, the ready-made distances' other values, and the printed report, including that an error which is out of tolerance never prints the same as its tolerance.

tests/model.tests compares whole reports of both kinds on generated calculations with a plain model, with and without a list to keep, using distances that are lopsided, coarse or NaN, and shows that every label comes up. tests/gain.tests checks the gain across the whole range of F64. tests/varying.tests tries ports whose results vary. tests/graphs.tests tries every way to link four stages. test/large.stet compares up to 100,000 stages with a few wrong, and 1,000 with all wrong, and by routine 100,000 with all wrong. It also keeps 50,000 of 100,000 stages. tests/effort.tests holds the search to 20 runs of the last stage for each stage, on chains of up to 6,000 whose errors cancel or are chaotic. That's not a limit for every port.
