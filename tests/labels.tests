import stagecross { Graph, Label, OnDrift, Options, Stage, compare, compare_by_routine }
import stagecross/distances
import ./helpers { Sum, chain_of, compare_sums, graph_of, labels, ported_sum, sets, trusted_sum }

test "an error is blamed on its source, and not on the stages that carry or magnify it" {
  report = compare_sums([
    Sum { name: "load" },
    Sum { name: "slip", terms: [("load", 1.0)], bias: 4.0 },
    Sum { name: "carry", terms: [("slip", 1.0)] },
    Sum { name: "scale", terms: [("carry", 8.0)], bias: 0.5 },
    Sum { name: "damp", terms: [("scale", 0.015625)] },
  ])

  expect labels(report) == [:matches, :source, :inherits, :amplifier, :matches]
  expect report.sources() == ["slip"] and report.amplifiers() == ["scale"]
  expect report.passes() and report.answer.stage == "damp"

  scale = report.findings[3]
  expect scale.own_error == 0.5 and scale.total_error == 32.5
  expect scale.on_drift == OnDrift { inherited_error: 32.0, disagreement: 0.5, gain: 8.0 }
}

test "an error of exactly the tolerance matches" {
  at_limit = compare_sums([Sum { name: "a", bias: 1.0 }])
  expect labels(at_limit) == [:matches] and at_limit.passes()

  past_limit = compare_sums([Sum { name: "a", bias: 1.0 + F64.epsilon() }])
  expect labels(past_limit) == [:source] and not past_limit.passes()
}

test "each distance is given the expected result first" {
  first = Stage<Text, F64> { name: "a", distance: distances.relative, tolerance: 0.5 }
  report = compare(
    Graph.new([first, Stage { ..first, name: "b", inputs: ["a"] }], "b"),
    (name, inputs) => if name == "a" { 4.0 } else { inputs[0] },
    (name, inputs) => if name == "a" { 12.0 } else { inputs[0] + 1.5 },
  )

  // The trusted result is 4. On the drifted 12, the trusted stage gives 12 and the ported one 13.5.
  expect report.answer.own_error == 0.375 and report.answer.total_error == 2.375
  expect report.answer.on_drift == OnDrift { inherited_error: 2.0, disagreement: 0.125, gain: 1.0 }
  expect report.replacements[0].answer_error == 0.375
  expect report.replacements[0].put_back_errors == [2.375]
}

fn scaled(bias: F64, weight: F64) -> List<Sum> {
  [Sum { name: "a", bias }, Sum { name: "b", terms: [("a", weight)] }]
}

test "drift that's magnified to exactly the tolerance makes no amplifier" {
  expect labels(compare_sums(scaled(0.25, 4.0))) == [:matches, :matches]
  expect labels(compare_sums(scaled(0.25 + F64.epsilon(), 4.0))) == [:matches, :amplifier]
}

test "an amplifier has to more than double its drift" {
  expect labels(compare_sums(scaled(1.0, 2.0))) == [:matches, :inherits]
  expect labels(compare_sums(scaled(1.0, 2.0 + 2.0 * F64.epsilon()))) == [:matches, :amplifier]
}

test "a stage that exactly triples its drift isn't an amplifier if the gain has to be over 3" {
  sums = [
    Sum { name: "a", bias: 7.0, tolerance: 10.0 },
    Sum { name: "b", terms: [("a", 3.0)], tolerance: 10.0 },
  ]

  tripled = compare_sums(sums, Options { amplifier_gain: 3.0 }).answer
  expect tripled.label == :inherits and tripled.on_drift?.gain == 3.0
}

test "an amplifier can spoil the answer when there's no source" {
  sums = [Sum { name: "a", bias: 0.25 }, Sum { name: "b", terms: [("a", 16.0)] }]
  expect labels(compare_sums(sums)) == [:matches, :amplifier]
  expect labels(compare_sums(sums, Options { amplifier_gain: 16.0 })) == [:matches, :inherits]
}

test "a stage can be both a source and an amplifier, even if the two errors cancel" {
  report =
    compare_sums([Sum { name: "a", bias: 0.5 }, Sum { name: "b", terms: [("a", 8.0)], bias: -4.0 }])

  expect labels(report) == [:matches, :source_and_amplifier] and report.passes()
  expect report.sources() == ["b"] and report.amplifiers() == ["b"]
}

test "adding errors up, or changing units along with the tolerance, isn't amplifying" {
  report = compare_sums([
    Sum { name: "a", bias: 0.75 },
    Sum { name: "b", bias: 0.75 },
    Sum { name: "c", bias: 0.75 },
    Sum { name: "km", terms: [("a", 1.0), ("b", 1.0), ("c", 1.0)] },
    Sum { name: "m", terms: [("km", 1000.0)], tolerance: 1000.0 },
  ])

  expect labels(report) == [:matches, :matches, :matches, :inherits, :inherits]
}

test "a large drift in one input doesn't hide the magnifying of another" {
  report = compare_sums([
    Sum { name: "small", bias: 0.25 },
    Sum { name: "large", bias: 1024.0 },
    Sum { name: "mix", terms: [("large", 0.0), ("small", 64.0)] },
    Sum { name: "sum", terms: [("small", 1.0), ("large", 1.0), ("mix", 1.0)] },
  ])

  expect labels(report) == [:matches, :source, :amplifier, :inherits]
  expect report.findings[2].on_drift?.gain == 64.0
}

test "an input that's NaN doesn't hide the magnifying of another" {
  report = compare_sums([
    Sum { name: "small", bias: 0.25 },
    Sum { name: "broken", bias: F64.nan() },
    Sum { name: "mix", terms: [("small", 64.0), ("broken", 1.0)] },
  ])

  expect labels(report) == [:matches, :source, :amplifier]
  expect report.findings[2].on_drift?.gain == 64.0
}

test "an input that's magnified but does no harm, or is listed three times, makes no amplifier" {
  report = compare_sums([
    Sum { name: "small", bias: 0.0625 },
    Sum { name: "large", bias: 8.0 },
    Sum { name: "mix", terms: [("small", 8.0), ("large", 1.0), ("large", 1.0), ("large", 1.0)] },
  ])

  expect labels(report) == [:matches, :source, :inherits]
}

// The answer multiplies the drift of "small" by 4, and adds that of "large".
fn mix_of(small: F64, large: F64) -> List<Sum> {
  [
    Sum { name: "small", bias: small },
    Sum { name: "large", bias: large },
    Sum { name: "mix", terms: [("small", 4.0), ("large", 1.0)] },
  ]
}

test "an input that ends exactly at the tolerance when it's fed alone is left out of the gain" {
  at_limit = compare_sums(mix_of(0.25, 5.75)).answer
  expect at_limit.label == :inherits and at_limit.on_drift?.gain == 1.125

  past_limit = compare_sums(mix_of(0.25 + F64.epsilon(), 5.75)).answer
  expect past_limit.label == :amplifier and past_limit.on_drift?.gain == 4.0
}

test "inputs aren't fed alone if together they end exactly at the tolerance" {
  mix = compare_sums(mix_of(1.0, -3.0)).answer
  expect mix.label == :matches
  expect mix.on_drift == OnDrift { inherited_error: 1.0, disagreement: 0.0, gain: 0.25 }
}

fn accounts(name: Str, inputs: [read F64], rate: F64) -> F64 {
  match name {
    "rate" => rate
    "income" => 1000.0 * inputs[0]
    "cost" => 990.0 * inputs[0]
    else => inputs[0] - inputs[1]
  }
}

test "the difference of two inputs that drift together only inherits their error" {
  rate = Stage<Text, F64> { name: "rate", distance: distances.relative, tolerance: 0.001 }
  stages = [
    rate,
    Stage { ..rate, name: "income", inputs: ["rate"] },
    Stage { ..rate, name: "cost", inputs: ["rate"] },
    Stage { ..rate, name: "profit", inputs: ["income", "cost"] },
  ]

  report = compare(
    Graph.new(stages, "profit"),
    (name, inputs) => accounts(name, inputs, 100.0),
    (name, inputs) => accounts(name, inputs, 101.0),
  )

  expect report.answer.label == :inherits
  expect report.answer.on_drift == OnDrift { inherited_error: 0.01, disagreement: 0.0, gain: 1.0 }
  expect report.amplifiers().is_empty() and sets(report) == [["rate"]]
}

// The answer, "s", is a weighted sum of two stages that are off by `x` and `y`.
fn pair(x: F64, y: F64, x_weight: F64, y_weight: F64) -> List<Sum> {
  [
    Sum { name: "x", bias: x },
    Sum { name: "y", bias: y },
    Sum { name: "s", terms: [("x", x_weight), ("y", y_weight)] },
  ]
}

fn if_equal(inputs: [read F64]) -> F64? {
  if inputs[0] == inputs[1] { inputs[0] } else { none }
}

test "a stage that has no result for one drifted input alone isn't an amplifier for that" {
  s = compare(
    graph_of(pair(0.0, 0.0, 1.0, 1.0)),
    (name, inputs) => if name == "s" { if_equal(inputs) } else { 10.0 },
    (name, inputs) => if name == "s" { if_equal(inputs) } else { 20.0 },
  ).answer

  expect s.label == :inherits
  expect s.on_drift == OnDrift { inherited_error: 10.0, disagreement: 0.0, gain: 1.0 }
}

test "an input that's fed alone counts for no more error than the stage inherits" {
  s = compare_sums(pair(0.625, 0.5, 100.0, -100.0)).answer
  expect s.label == :amplifier
  expect s.on_drift == OnDrift { inherited_error: 12.5, disagreement: 0.0, gain: 25.0 }
}

test "an input that's fed alone counts in full if the stage inherits all of its error" {
  s = compare_sums(pair(0.5, 500.0, 100.0, 0.0)).answer
  expect s.label == :amplifier and s.on_drift?.gain == 100.0
}

test "one drifted input with a tolerance of 0 makes the gain compare plain distances" {
  report = compare_sums([
    Sum { name: "exact", bias: 0.5, tolerance: 0.0 },
    Sum { name: "loose", bias: 0.5, tolerance: 8.0 },
    Sum { name: "steady", tolerance: 0.0 },
    Sum { name: "one", terms: [("exact", 4.0)], tolerance: 0.25 },
    Sum { name: "both", terms: [("exact", 1.0), ("loose", 1.0)], tolerance: 0.5 },
    Sum { name: "undrifted", terms: [("steady", 1.0), ("loose", 1.0)], tolerance: 2.0 },
    Sum { name: "answer", terms: [("one", 0.0), ("both", 0.0), ("undrifted", 0.0)] },
  ])

  expect report.amplifiers() == ["one"]
  expect report.findings[3..6].map(finding => finding.on_drift?.gain) == [4.0, 1.0, 4.0]
}

test "with tolerances of 0, plain distances are compared" {
  zero = each(0.0, -0.0)
  report = compare_sums([
    Sum { name: "a", bias: 0.5, tolerance: zero },
    Sum { name: "b", terms: [("a", 1.0)], tolerance: zero },
    Sum { name: "c", terms: [("b", 4.0)], tolerance: zero },
    Sum { name: "d", terms: [("c", 1.0)], tolerance: 0.125 },
  ])

  expect labels(report) == [:source, :inherits, :amplifier, :inherits]
}

test "errors too large to count in tolerances still have their true gain" {
  (bias, tolerance) = each((1.5e302, 1e-6), (1e303, 1e-6), (1.0, 1e-320), (1e307, 0.0))
  weight = each(0.125, 1.5, 2.0, 10.0)
  report = compare_sums([
    Sum { name: "a", bias, tolerance },
    Sum { name: "b", terms: [("a", weight)], tolerance },
  ])

  expect report.answer.label == if weight > 2.0 { :amplifier } else { :inherits }
  expect report.answer.on_drift?.gain is some(gain) and distances.relative(weight, gain) < 1e-12
}

test "a huge error is still counted in its own stage's tolerances" {
  report = compare_sums([
    Sum { name: "a", bias: 1e308, tolerance: 0.25 },
    Sum { name: "b", terms: [("a", 1.0)], tolerance: 0.0625 },
  ])

  expect report.answer.label == :amplifier and report.answer.on_drift?.gain == 4.0
}

test "drifts too large to add up still have their true gain" {
  report = compare_sums([
    Sum { name: "a", bias: 1e308, tolerance: 0.0 },
    Sum { name: "b", terms: [("a", 0.75), ("a", 0.75)], tolerance: 0.0 },
  ])

  expect report.answer.on_drift?.gain is some(gain) and distances.relative(0.75, gain) < 1e-12
}

test "a stage that turns a huge drift into an infinite one is an amplifier" {
  report = compare_sums([
    Sum { name: "a", bias: 1e303, tolerance: each(1e-6, 1e-320) },
    Sum { name: "b", terms: [("a", 1e10)], tolerance: 1e-6 },
    Sum { name: "c", terms: [("b", 1e10)], tolerance: 1e-6 },
  ])

  expect labels(report) == [:source, :amplifier, :inherits]
}

test "errors and tolerances that are very far apart still have their true gain" {
  steep = compare_sums([
    Sum { name: "a", bias: 1e308 },
    Sum { name: "b", terms: [("a", 1e-309)], tolerance: 1e-320 },
  ]).answer

  expect steep.label == :amplifier
  expect steep.on_drift?.gain is some(gain) and distances.relative(1e11, gain) < 1e-3

  // An infinite tolerance is refused, so this is how to say that any result will do.
  tolerance = F64.max_value()
  loose = compare_sums([
    Sum { name: "a", bias: each(1e-16, 1e-20), tolerance },
    Sum { name: "b", terms: [("a", 8.0)], tolerance },
  ]).answer

  expect loose.on_drift?.gain == 8.0
}

test "a relative error stays finite when the difference behind it overflows" {
  first = Stage<Text, F64> { name: "a", distance: distances.relative, tolerance: 0.125 }
  report = compare(
    Graph.new([first, Stage { ..first, name: "b", inputs: ["a"] }], "b"),
    (name, inputs) => if name == "a" { 1e300 } else { inputs[0] * 1e8 },
    (name, inputs) => if name == "a" { -1e300 } else { inputs[0] * 1e8 },
  )

  expect labels(report) == [:source, :inherits] and report.answer.total_error == 2.0
}

test "no options make an amplifier of a stage that only passes its drift on" (options: Options) {
  expect labels(compare_sums(chain_of([4.0, 0.0, 0.0]), options)) == [:source, :inherits, :inherits]
}

test "a stage that inherits may still make nearly all of its error itself" {
  report = compare_sums(chain_of([0.01, 0.995]))
  expect labels(report) == [:matches, :inherits] and report.sources().is_empty()
  expect "{report}".lines()[2].words().list()
    == ["b", "inherits", "1", "0.995", "0.01", "1.005", "1"]
}

fn times_8(name: Text, inputs: [read F64]) -> F64? {
  if name == "a" { 0.0 } else { 8.0 * inputs[0] }
}

fn drifted_times_100(name: Text, inputs: [read F64]) -> F64? {
  if name == "a" { 0.5 } else { 100.0 * inputs[0] }
}

test "an amplifier whose versions also disagree on drift isn't counted as fragile" {
  graph = graph_of(chain_of([0.0, 0.0]))
  b = compare(graph, times_8, drifted_times_100).answer
  expect b.label == :amplifier and b.own_error == 0.0
  expect b.on_drift == OnDrift { inherited_error: 4.0, disagreement: 46.0, gain: 8.0 }

  routine = compare_by_routine(graph, name => name, times_8, drifted_times_100).routines[1]
  expect routine.amplifiers == 1 and routine.fragile == 0
}

test "a ported stage that goes wrong only on drifted inputs is fragile, and not a source" {
  sums = chain_of([0.5, 0.0, 0.0])
  report = compare(
    graph_of(sums),
    (name, inputs) => trusted_sum(sums, name, inputs),
    (name, inputs) => {
      if name == "b" and inputs[0] != 0.0 { 99.0 } else { ported_sum(sums, name, inputs) }
    },
  )

  expect labels(report) == [:matches, :fragile, :inherits]
}

// On the drifted 0.75, which the trusted stage "b" passes on, the ported one gives `on_drift`.
fn label_if_drift_gives(on_drift: F64) -> Label {
  sums = chain_of([0.75, 0.0, 0.0])
  report = compare(
    graph_of(sums),
    (name, inputs) => trusted_sum(sums, name, inputs),
    (name, inputs) => {
      if name == "b" and inputs[0] != 0.0 { on_drift } else { ported_sum(sums, name, inputs) }
    },
  ) catch e {
    panic("{e}")
  }

  report.findings[1].label
}

test "a stage whose result is within tolerance matches, even if its versions disagree on drift" {
  expect label_if_drift_gives(-1.0) == :matches
  expect label_if_drift_gives(-1.25) == :fragile
}

test "versions that disagree by exactly the tolerance aren't fragile" {
  expect label_if_drift_gives(1.75) == :inherits
  expect label_if_drift_gives(1.75 + F64.epsilon()) == :fragile
}

test "a ported stage that gives NaN or nothing is a source, and later ones are still checked" {
  graph = graph_of(chain_of([0.0, 0.0, 0.0]))
  with_nan = compare(
    graph,
    (_, inputs) => inputs.sum(x => x),
    (name, inputs) => {
      if name == "a" { F64.nan() } else { inputs.sum(x => x) }
    },
  )

  expect labels(with_nan) == [:source, :inherits, :inherits] and not with_nan.passes()

  with_none = compare(
    graph,
    (_, _) => 0.0,
    (name, _) => match name {
      "a" => none
      "b" => 0.0
      else => 7.0
    },
  )

  expect labels(with_none) == [:source, :not_reached, :source] and not with_none.passes()
}

test "a trusted stage that refuses drifted inputs is an amplifier" {
  graph = graph_of(chain_of([0.0, 0.0, 0.0]))
  report = compare(
    graph,
    (_, inputs) => if inputs.any(x => x < 0.0) { none } else { 0.0 },
    (_, inputs) => if inputs.any(x => x < 0.0) { none } else { -0.5 },
  )

  expect labels(report) == [:matches, :amplifier, :not_reached]
}

test "versions that both refuse an input agree, though the missing result doesn't match" {
  report = compare(
    graph_of(scaled(0.0, 1.0)),
    (_, inputs) => if inputs.any(x => x.is_nan()) { none } else { 0.0 },
    (name, inputs) => if name == "a" { F64.nan() } else if inputs[0].is_nan() { none } else { 0.0 },
  )

  expect labels(report) == [:source, :inherits] and not report.passes()
  expect report.answer.on_drift
    == OnDrift { inherited_error: F64.infinity(), disagreement: 0.0, gain: none }
}

// Distances as a user might write them. By each, some value is far from itself.
type Homemade = difference | fraction | equality

fn homemade(expected: F64, actual: F64, kind: Homemade) -> F64 {
  match kind {
    :difference => (expected - actual).abs()
    :fraction => ((expected - actual) / expected).abs()
    :equality => if expected == actual { 0.0 } else { 1.0 }
  }
}

// Stage "a" gives `drifted` in place of 1. The trusted "b" passes that on, and the ported one gives
// `ported_on_drift` for it.
fn label_by(kind: Homemade, drifted: F64, ported_on_drift: F64) -> Label {
  first = Stage<Text, F64> { name: "a", distance: homemade(_, _, kind), tolerance: 0.125 }
  report = compare(
    Graph.new([first, Stage { ..first, name: "b", inputs: ["a"] }], "b"),
    (name, inputs) => if name == "a" { 1.0 } else { inputs[0] },
    (name, inputs) => if name == "a" {
      drifted
    } else if inputs[0] == 1.0 {
      1.0
    } else {
      ported_on_drift
    },
  )

  report.answer.label
}

test "versions that give the same result aren't fragile, even if it's far from itself" {
  (kind, drifted) = each(
    (Homemade.difference, each(F64.nan(), F64.infinity())),
    (Homemade.fraction, 0.0),
    (Homemade.equality, F64.nan()),
  )

  expect label_by(kind, drifted, ported_on_drift: drifted) == :inherits
}

test "versions still disagree if just one gives a result that's far from itself" {
  expect label_by(:fraction, 0.0, ported_on_drift: 5.0) == :fragile
  expect label_by(:fraction, 5.0, ported_on_drift: 0.0) == :fragile
  expect label_by(:equality, F64.nan(), ported_on_drift: 5.0) == :fragile
  expect label_by(:equality, 5.0, ported_on_drift: F64.nan()) == :fragile
}

fn gap_in_size(expected: F64, actual: F64) -> F64 { (expected.abs() - actual.abs()).abs() }

test "a stage that's harmed by a change which its input's distance can't see is an amplifier" {
  stages = [
    Stage<Text, F64> { name: "a", distance: gap_in_size, tolerance: 1.0 },
    Stage<Text, F64> { name: "b", inputs: ["a"], distance: distances.absolute, tolerance: 1.0 },
  ]

  report = compare(
    Graph.new(stages, "b"),
    (_, inputs) => inputs.sum(x => x) + 3.0,
    (name, inputs) => if name == "a" { -3.0 } else { inputs[0] + 3.0 },
  )

  expect labels(report) == [:matches, :amplifier] and report.answer.on_drift?.gain == F64.infinity()
}

data Crashed {}

test "an implementation's failure ends the comparison" {
  graph = graph_of(chain_of([0.0, 0.0, 0.0]))
  expect compare(
    graph,
    (_, _) => 0.0,
    (name, _) => if name == "b" { fail Crashed {} } else { 0.0 },
  ) fails Crashed {}
}
