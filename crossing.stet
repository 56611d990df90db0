// Runs each version of a stage on each version of its inputs, and labels the stage by the outcome.
import ./drift { Drift, gain_of, without_false_excess }
import ./meaning {
  applied, disagreement_between, error_between, given, has_true_errors, is_rightly_labeled,
  value_of,
}
import ./mixing { CompareError, Implementation, Outcome, measure, run_stage }
import ./wiring { Graph, Node, Stage }

// A stage's part in the error. The first that applies is chosen.
pub table Label        | is_source: Bool | is_amplifier: Bool {
  // Both of the next two.
  source_and_amplifier | true            | true
  // The ported stage is out of tolerance even on trusted inputs.
  source               | true            | false
  // The trusted stage magnifies its inputs' drift, and ends out of tolerance.
  amplifier            | false           | true
  // The ported pipeline didn't get this far, since a stage before this one gave no result.
  not_reached          | false           | false
  // The ported pipeline's result is within tolerance here.
  matches              | false           | false
  // The two versions agree on trusted inputs, but not on drifted ones.
  fragile              | false           | false
  // The result is out of tolerance, but the stage only passes on the drift that it's given.
  inherits             | false           | false
}

// What the crossing showed about one stage. Each error is a distance, by the stage's own measure.
pub data Finding<Name: Owned> {
  stage: Name,
  label: Label,
  tolerance: F64,
  // The ported stage on trusted inputs, against the trusted result.
  own_error: F64,
  // The ported pipeline's result, against the trusted result.
  total_error: F64,
  // This is none if the ported pipeline didn't get as far as this stage.
  on_drift: OnDrift?,
}

// How a stage behaves on drifted inputs, which are those that the ported pipeline gives it.
pub data OnDrift {
  // The trusted stage on drifted inputs, against the trusted result.
  inherited_error: F64,
  // The ported stage against the trusted stage, both on drifted inputs. It's 0 if the distance
  // can't tell their results apart, as when both are NaN.
  disagreement: F64,
  // How many times the trusted stage magnifies the drift of all its inputs, or of one alone if
  // that's more. One alone counts for no more than the inherited error. It's none if no error went
  // in and none came out, or if both were infinite.
  gain: F64?,
}

// The outcomes of the two unmixed pipelines.
internal data Baselines<Value: Owned> { trusted: [Outcome<Value>], ported: [Outcome<Value>] }

// Returns a finding for each node.
internal fn cross<Name: Key + Copy + Owned + Shown, Value: Owned, E>(
  graph: Graph<Name, Value>,
  baselines: Baselines<Value>,
  amplifier_gain: F64,
  trusted: Implementation<Name, Value, E>,
  ported: Implementation<Name, Value, E>,
) -> List<Finding<Name>> fails CompareError | E {
  proved require baselines.trusted.size == graph.nodes.size
    and baselines.ported.size == graph.nodes.size
  claim never fails CompareError.not_repeatable(_)
  claim if succeeds {
    result.size == graph.nodes.size
      and every at, finding in result { finding.stage == graph.nodes[at].stage.name }
  }

  spec expected = baselines.trusted.map(value_of)
  spec actual = baselines.ported.map(value_of)
  claim if succeeds {
    every at, finding in result {
      has_true_errors(finding, graph.nodes[at], at, expected, actual, trusted, ported)
    }
  }

  claim if succeeds {
    every finding in result { is_rightly_labeled(finding, amplifier_gain) }
  }

  var findings = List<Finding<Name>>(), scratch = copy baselines.trusted
  for at, node in graph.nodes {
    invariant findings.size == at

    stage = node.stage
    own_error = measure(stage, baselines.trusted[at], run_stage(node, baselines.trusted, ported))
    total_error = measure(stage, baselines.trusted[at], baselines.ported[at])
    on_drift = feed_drift(node, at, baselines, findings, amplifier_gain, edit scratch, trusted)
    label = label_for(stage.tolerance, own_error, total_error, on_drift, amplifier_gain)
    findings.push(Finding {
      stage: stage.name,
      label,
      tolerance: stage.tolerance,
      own_error,
      total_error,
      on_drift,
    })
  }

  findings
}

// Feeds the ported pipeline's inputs to a trusted stage. `earlier` has the findings for its inputs.
// `scratch` is a copy of the trusted outcomes, which is left as it was found.
fn feed_drift<Name: Owned + Shown, Value: Owned, E>(
  node: Node<Name, Value>,
  at: Size,
  baselines: Baselines<Value>,
  earlier: [Finding<Name>],
  amplifier_gain: F64,
  edit scratch: List<Outcome<Value>>,
  trusted: Implementation<Name, Value, E>,
) -> OnDrift? fails CompareError | E {
  spec inputs = given(node, baselines.ported.map(value_of))
  spec inherited = applied(node.stage.name, inputs, trusted)

  proved require at < baselines.trusted.size and at < baselines.ported.size
  proved require every input in node.inputs { input < at }
  proved require identical(scratch[..], baselines.trusted)
  claim never fails CompareError.not_repeatable(_)
  claim if succeeds { identical(scratch[..], baselines.trusted) }
  claim if succeeds {
    (result is none) == any input in inputs { input is none }
  }

  claim if succeeds and result is some(drift) {
    drift.inherited_error == error_between(node.stage, value_of(baselines.trusted[at]), inherited)
      and drift.disagreement
        == disagreement_between(node.stage, inherited, value_of(baselines.ported[at]))
  }

  if node.inputs.any(input => baselines.ported[input] is none) { return none }

  outcome = run_stage(node, baselines.ported, trusted)
  inherited_error = measure(node.stage, baselines.trusted[at], outcome)
  disagreement = disagreement_of(node.stage, outcome, baselines.ported[at])

  drifted = node.inputs.filter(input => earlier[input].total_error > 0.0)
  went_in = drifted.map(input => drift_of(earlier[input]))
  came_out = Drift { error: inherited_error, tolerance: node.stage.tolerance }
  alone = gain_alone(node, at, baselines, earlier, drifted, inherited_error, edit scratch, trusted)
  gain = greater(gain_of(went_in, came_out), alone)
    .map(found => without_false_excess(found, amplifier_gain, went_in, came_out))

  OnDrift { inherited_error, disagreement, gain }
}

// A large drift in an input that hardly matters would hide a small one that's magnified. So if a
// stage inherits too much error from several `drifted` inputs, this feeds it each one alone, and
// returns the greatest gain.
fn gain_alone<Name: Owned + Shown, Value: Owned, E>(
  node: Node<Name, Value>,
  at: Size,
  baselines: Baselines<Value>,
  earlier: [Finding<Name>],
  drifted: [Size],
  inherited_error: F64,
  edit scratch: List<Outcome<Value>>,
  trusted: Implementation<Name, Value, E>,
) -> F64? fails CompareError | E {
  proved require at < baselines.trusted.size and at < baselines.ported.size
  proved require every input in node.inputs { input < at }
  proved require identical(scratch[..], baselines.trusted)
  claim never fails CompareError.not_repeatable(_)
  claim if succeeds { identical(scratch[..], baselines.trusted) }

  tolerance = node.stage.tolerance
  if inherited_error <= tolerance { return none }
  uses_of = drifted.group_by(input => input)
  if uses_of.size < 2 { return none }

  var gain: F64? = none
  for input, uses in uses_of {
    // So each run here has just one drifted input.
    invariant identical(scratch[..], baselines.trusted)

    scratch[input] = baselines.ported[input]
    error = measure(node.stage, baselines.trusted[at], run_stage(node, scratch, trusted))
    scratch[input] = baselines.trusted[input]

    // Rounding alone can multiply a tiny drift, so one that stays within tolerance is left out.
    if error <= tolerance { continue }

    // Inputs that drift together can cancel, and only error that's really inherited counts.
    counted = Drift { error: min(error, inherited_error), tolerance }
    gain = greater(gain, gain_of(uses.map(_ => drift_of(earlier[input])), counted))
  }

  gain
}

// Only trusted results are known to match themselves. A drifted one, such as a NaN, may not, so two
// that are no further from each other than from themselves show no disagreement.
fn disagreement_of<Name: Owned + Shown, Value: Owned>(
  stage: Stage<Name, Value>,
  by_trusted: Outcome<Value>,
  by_ported: Outcome<Value>,
) -> F64 fails CompareError {
  claim never fails CompareError.not_repeatable(_)
  claim if succeeds {
    result == disagreement_between(stage, value_of(by_trusted), value_of(by_ported))
  }

  apart = measure(stage, by_trusted, by_ported)
  is_blind = apart > stage.tolerance
    and apart <= measure(stage, by_trusted, by_trusted)
    and apart <= measure(stage, by_ported, by_ported)

  if is_blind { 0.0 } else { apart }
}

fn greater(a: F64?, b: F64?) -> F64? { max(a else return b, b else return a) }

fn drift_of<Name: Owned>(finding: Finding<Name>) -> Drift {
  Drift { error: finding.total_error, tolerance: finding.tolerance }
}

fn label_for(
  tolerance: F64,
  own_error: F64,
  total_error: F64,
  on_drift: OnDrift?,
  amplifier_gain: F64,
) -> Label {
  is_source = own_error > tolerance
  drift = on_drift else return if is_source { :source } else { :not_reached }
  is_amplifier =
    drift.inherited_error > tolerance and drift.gain is some(gain) and gain > amplifier_gain

  if is_source {
    return if is_amplifier { :source_and_amplifier } else { :source }
  }

  if is_amplifier { return :amplifier }
  if total_error <= tolerance { return :matches }
  if drift.disagreement > tolerance { :fragile } else { :inherits }
}
