import stagecross { OnDrift, Options, compare }
import ./helpers { Sum, compare_sums, graph_of, labels, ported_sum, trusted_sum }

test "an error is blamed on its source, and not on the stages that carry or magnify it" {
  report = compare_sums([
    Sum { name: "load" },
    Sum { name: "slip", terms: [("load", 1.0)], bias: 4.0 },
    Sum { name: "carry", terms: [("slip", 1.0)] },
    Sum { name: "scale", terms: [("carry", 8.0)], bias: 0.5 },
    Sum { name: "damp", terms: [("scale", 0.015625)] },
  ])

  expect labels(report) == [:matches, :source, :inherits, :amplifier, :matches]
  expect report.sources() == ["slip"] and report.amplifiers() == ["scale"]
  expect report.passes() and report.answer.stage == "damp"

  scale = report.findings[3]
  expect scale.own_error == 0.5 and scale.total_error == 32.5
  expect scale.on_drift == OnDrift { inherited_error: 32.0, disagreement: 0.5, gain: 8.0 }
}

test "an error of exactly the tolerance matches" {
  at_limit = compare_sums([Sum { name: "a", bias: 1.0 }])
  expect labels(at_limit) == [:matches] and at_limit.passes()

  past_limit = compare_sums([Sum { name: "a", bias: 1.0 + F64.epsilon() }])
  expect labels(past_limit) == [:source] and not past_limit.passes()
}

test "an amplifier can spoil the answer when there's no source" {
  sums = [Sum { name: "a", bias: 0.25 }, Sum { name: "b", terms: [("a", 16.0)] }]
  expect labels(compare_sums(sums)) == [:matches, :amplifier]
  expect labels(compare_sums(sums, Options { amplifier_gain: 16.0 })) == [:matches, :inherits]
}

test "a stage can be both a source and an amplifier, even if the two errors cancel" {
  report =
    compare_sums([Sum { name: "a", bias: 0.5 }, Sum { name: "b", terms: [("a", 8.0)], bias: -4.0 }])

  expect labels(report) == [:matches, :source_and_amplifier] and report.passes()
  expect report.sources() == ["b"] and report.amplifiers() == ["b"]
}

test "adding errors up, or changing units along with the tolerance, isn't amplifying" {
  report = compare_sums([
    Sum { name: "a", bias: 0.75 },
    Sum { name: "b", bias: 0.75 },
    Sum { name: "c", bias: 0.75 },
    Sum { name: "km", terms: [("a", 1.0), ("b", 1.0), ("c", 1.0)] },
    Sum { name: "m", terms: [("km", 1000.0)], tolerance: 1000.0 },
  ])

  expect labels(report) == [:matches, :matches, :matches, :inherits, :inherits]
}

test "a large drift in one input doesn't hide the magnifying of another" {
  report = compare_sums([
    Sum { name: "small", bias: 0.25 },
    Sum { name: "large", bias: 1024.0 },
    Sum { name: "mix", terms: [("large", 0.0), ("small", 64.0)] },
    Sum { name: "sum", terms: [("small", 1.0), ("large", 1.0), ("mix", 1.0)] },
  ])

  expect labels(report) == [:matches, :source, :amplifier, :inherits]
  expect report.findings[2].on_drift?.gain == 64.0
}

test "an input that's NaN doesn't hide the magnifying of another" {
  report = compare_sums([
    Sum { name: "small", bias: 0.25 },
    Sum { name: "broken", bias: F64.nan() },
    Sum { name: "mix", terms: [("small", 64.0), ("broken", 1.0)] },
  ])

  expect labels(report) == [:matches, :source, :amplifier]
  expect report.findings[2].on_drift?.gain == 64.0
}

test "an input that's magnified but does no harm, or is listed three times, makes no amplifier" {
  report = compare_sums([
    Sum { name: "small", bias: 0.0625 },
    Sum { name: "large", bias: 8.0 },
    Sum { name: "mix", terms: [("small", 8.0), ("large", 1.0), ("large", 1.0), ("large", 1.0)] },
  ])

  expect labels(report) == [:matches, :source, :inherits]
}

test "with tolerances of 0, plain distances are compared" {
  zero = each(0.0, -0.0)
  report = compare_sums([
    Sum { name: "a", bias: 0.5, tolerance: zero },
    Sum { name: "b", terms: [("a", 1.0)], tolerance: zero },
    Sum { name: "c", terms: [("b", 4.0)], tolerance: zero },
    Sum { name: "d", terms: [("c", 1.0)], tolerance: 0.125 },
  ])

  expect labels(report) == [:source, :inherits, :amplifier, :inherits]
}

fn chain(first_bias: F64) -> List<Sum> {
  [
    Sum { name: "a", bias: first_bias },
    Sum { name: "b", terms: [("a", 1.0)] },
    Sum { name: "c", terms: [("b", 1.0)] },
  ]
}

test "a ported stage that goes wrong only on drifted inputs is fragile, and not a source" {
  sums = chain(0.5)
  report = compare(
    graph_of(sums),
    (name, inputs) => trusted_sum(sums, name, inputs),
    (name, inputs) => {
      if name == "b" and inputs[0] != 0.0 { 99.0 } else { ported_sum(sums, name, inputs) }
    },
  )

  expect labels(report) == [:matches, :fragile, :inherits]
}

test "a ported stage that gives NaN or nothing is a source, and later ones are still checked" {
  graph = graph_of(chain(0.0))
  with_nan = compare(
    graph,
    (_, inputs) => inputs.sum(x => x),
    (name, inputs) => {
      if name == "a" { F64.nan() } else { inputs.sum(x => x) }
    },
  )

  expect labels(with_nan) == [:source, :inherits, :inherits] and not with_nan.passes()

  with_none = compare(
    graph,
    (_, _) => 0.0,
    (name, _) => match name {
      "a" => none
      "b" => 0.0
      else => 7.0
    },
  )

  expect labels(with_none) == [:source, :not_reached, :source] and not with_none.passes()
}

test "a trusted stage that refuses drifted inputs is an amplifier" {
  graph = graph_of(chain(0.0))
  report = compare(
    graph,
    (_, inputs) => if inputs.any(x => x < 0.0) { none } else { 0.0 },
    (_, inputs) => if inputs.any(x => x < 0.0) { none } else { -0.5 },
  )

  expect labels(report) == [:matches, :amplifier, :not_reached]
}

data Crashed {}

test "an implementation's failure ends the comparison" {
  graph = graph_of(chain(0.0))
  expect compare(
    graph,
    (_, _) => 0.0,
    (name, _) => if name == "b" { fail Crashed {} } else { 0.0 },
  ) fails Crashed {}
}
