// A plain model of what a comparison finds. It shares no code with the package, and runs every
// pipeline from scratch. agreement.tests checks the package against it.
import stagecross { CompareError, Finding, Label, OnDrift, RoutineFinding, RoutineLabel }
import ./calculations { Step, all_stages, compute, gauged, inputs_of }

fn result_on(step: Step, is_trusted: Bool, inputs: [Int?]) -> Int? {
  var numbers = List<Int>()
  for input in inputs { numbers.push(try input) }
  compute(step, is_trusted, numbers)
}

pub fn result_of(steps: [Step], replaced: [Int], stage: Int) -> Int? {
  inputs = inputs_of(steps, stage).map(input => result_of(steps, replaced, input))
  result_on(steps[stage], replaced.has(stage), inputs)
}

pub fn trusted_result(steps: [Step], stage: Int) -> Int? {
  result_of(steps, all_stages(steps), stage)
}

fn distance_of(step: Step, expected: Int?, actual: Int?) -> F64 {
  if expected is none and actual is none { return 0.0 }
  wanted = expected else return F64.infinity()
  distance = gauged(step.gauge, wanted, actual else return F64.infinity())
  if distance.is_nan() { F64.infinity() } else { distance }
}

pub fn error_of(steps: [Step], replaced: [Int], stage: Int) -> F64 {
  distance_of(steps[stage], trusted_result(steps, stage), result_of(steps, replaced, stage))
}

fn own_error_of(steps: [Step], stage: Int) -> F64 {
  error_of(steps, all_stages(steps).filter(other => other != stage), stage)
}

// The trusted stage's error when only the inputs in `fed` come from the ported pipeline.
fn error_if_fed(steps: [Step], stage: Int, fed: [Int]) -> F64 {
  inputs = inputs_of(steps, stage).map(input => {
    if fed.has(input) { result_of(steps, [], input) } else { trusted_result(steps, input) }
  })

  distance_of(steps[stage], trusted_result(steps, stage), result_on(steps[stage], true, inputs))
}

pub fn drifted_inputs(steps: [Step], stage: Int) -> List<Int> {
  inputs_of(steps, stage).filter(input => error_of(steps, [], input) != 0.0)
}

// The drifted inputs that are also fed to a stage one at a time.
pub fn fed_alone(steps: [Step], stage: Int) -> List<Int> {
  drifted = Set.of(drifted_inputs(steps, stage)).keys()
  is_too_much = error_of(steps, [stage], stage) > F64(steps[stage].tolerance)
  if is_too_much and drifted.size >= 2 { drifted } else { [] }
}

// How many times `error` is the drift of these inputs.
fn ratio(steps: [Step], stage: Int, error: F64, drifted: [Int]) -> F64 {
  if (drifted + [stage]).any(each => steps[each].tolerance == 0) {
    return error / drifted.sum(input => error_of(steps, [], input))
  }

  drift = drifted.sum(input => error_of(steps, [], input) / F64(steps[input].tolerance))
  error / F64(steps[stage].tolerance) / drift
}

fn disagreement_at(steps: [Step], stage: Int) -> F64 {
  step = steps[stage]
  results = [result_of(steps, [stage], stage), result_of(steps, [], stage)]
  apart = distance_of(step, results[0], results[1])
  is_telling = results.any(each => distance_of(step, each, each) < apart)
  if is_telling or apart <= F64(step.tolerance) { apart } else { 0.0 }
}

fn on_drift_of(steps: [Step], stage: Int) -> OnDrift? {
  if inputs_of(steps, stage).any(input => result_of(steps, [], input) is none) { return none }

  inherited_error = error_of(steps, [stage], stage)
  drifted = drifted_inputs(steps, stage)
  var gains: List<F64> = [ratio(steps, stage, inherited_error, drifted)]
  for input in fed_alone(steps, stage) {
    error = min(error_if_fed(steps, stage, [input]), inherited_error)
    if error > F64(steps[stage].tolerance) {
      gains.push(ratio(steps, stage, error, drifted.filter(each => each == input)))
    }
  }

  OnDrift {
    inherited_error,
    disagreement: disagreement_at(steps, stage),
    gain: gains.filter(gain => not gain.is_nan()).max_by(gain => gain),
  }
}

// The table of labels in README.md.
table label_of(
  is_source: Bool,
  magnifies: Bool,
  is_reached: Bool,
  ends_within: Bool,
  disagrees: Bool,
) -> Label {
  true | true | _     | _    | _    => :source_and_amplifier
  true | _    | _     | _    | _    => :source
  _    | true | _     | _    | _    => :amplifier
  _    | _    | false | _    | _    => :not_reached
  _    | _    | _     | true | _    => :matches
  _    | _    | _     | _    | true => :fragile
  _    | _    | _     | _    | _    => :inherits
}

pub fn finding_of(steps: [Step], stage: Int, amplifier_gain: F64) -> Finding<Int> {
  tolerance = F64(steps[stage].tolerance)
  own_error = own_error_of(steps, stage)
  total_error = error_of(steps, [], stage)
  on_drift = on_drift_of(steps, stage)
  label = label_of(
    is_source: own_error > tolerance,
    magnifies: on_drift is some(drift)
      and drift.inherited_error > tolerance
      and drift.gain is some(gain)
      and gain > amplifier_gain,
    is_reached: on_drift is not none,
    ends_within: total_error <= tolerance,
    disagrees: on_drift?.disagreement is some(disagreement) and disagreement > tolerance,
  )

  Finding { stage, label, tolerance, own_error, total_error, on_drift }
}

pub fn named(findings: [Finding<Int>], labels: [Label]) -> List<Int> {
  findings.filter(finding => labels.has(finding.label)).map(finding => finding.stage)
}

// Why the comparison is refused, if that's the fault of this stage.
pub fn refusal_at(steps: [Step], stage: Int) -> CompareError? {
  if inputs_of(steps, stage).any(input => trusted_result(steps, input) is none) { return none }
  if trusted_result(steps, stage) is none { return :no_trusted_result("{stage}") }
  if error_of(steps, all_stages(steps), stage) <= F64(steps[stage].tolerance) { return none }
  :far_from_itself("{stage}")
}

pub fn leads_to(steps: [Step], stage: Int, goal: Int) -> Bool {
  stage == goal or inputs_of(steps, goal).any(input => leads_to(steps, stage, input))
}

// A part is a routine, or a stage whose name is written as a text. `parts` has each stage's part.
pub fn stages_in(parts: [Text], chosen: [Text]) -> List<Int> {
  List.filled_by(parts.size, stage => stage).filter(stage => chosen.has(parts[stage]))
}

// Whether the answer is within tolerance with the `chosen` parts replaced.
pub fn passes_with(steps: [Step], parts: [Text], answer: Int, chosen: [Text]) -> Bool {
  error_of(steps, stages_in(parts, chosen), answer) <= F64(steps[answer].tolerance)
}

// The parts that have a source, apart from those in `keep`.
pub fn source_parts(steps: [Step], parts: [Text], keep: [Text]) -> List<Text> {
  all_stages(steps)
    .filter(stage => own_error_of(steps, stage) > F64(steps[stage].tolerance))
    .map(stage => parts[stage])
    .filter(part => not keep.has(part))
}

// These numbers are small, so dividing makes no false tie.
fn in_tolerances(finding: Finding<Int>) -> F64 {
  if finding.tolerance == 0.0 { F64.infinity() } else { finding.own_error / finding.tolerance }
}

// `findings` has those of just this routine's stages.
pub fn routine_finding_of(
  steps: [Step],
  answer: Int,
  routine: Str,
  findings: [Finding<Int>],
) -> RoutineFinding<Int> {
  stages = findings.map(finding => finding.stage)
  error_alone = error_of(steps, all_stages(steps).filter(stage => not stages.has(stage)), answer)
  wrong = findings.filter(finding => finding.own_error != 0.0)
  label: RoutineLabel = if findings.any(finding => finding.own_error > finding.tolerance) {
    :source
  } else if error_alone <= F64(steps[answer].tolerance) {
    :passes_alone
  } else {
    :builds_up
  }

  RoutineFinding {
    routine,
    label,
    stages,
    sources: named(findings, [:source, :source_and_amplifier]).size,
    amplifiers: named(findings, [:amplifier, :source_and_amplifier]).size,
    fragile: named(findings, [:fragile]).size,
    worst: wrong
      .filter(one => wrong.all(other => in_tolerances(one) >= in_tolerances(other)))
      .first(),
    error_alone,
  }
}
