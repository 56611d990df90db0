// Checks reports on generated calculations against a plain model, which shares no code with the
// package and runs every pipeline from scratch.
import stagecross { Graph, Options, Report, Stage, compare }

type Formula = sum | difference | product | remainder
type Flaw = sound | plus(Small) | minus(Small) | wrong_if_odd | stops_if_odd
type Small = Int where 0 <= it <= 3

// Each pick chooses one of the earlier stages as an input.
data Step { picks: Picks, formula: Formula, flaw: Flaw, tolerance: Small }
type Picks = List<u8> where it.size <= 3
type Steps = List<Step> where 1 <= it.size <= 7

// A result remembers which stage gave it, and which trusted stages went into it.
data Traced { number: Int, stage: Int, trusted: Set<Int> }

fn inputs_of(steps: [Step], stage: Int) -> List<Int> {
  if stage == 0 { [] } else { steps[stage].picks.map(pick => Int(pick) % stage) }
}

fn compute(step: Step, is_trusted: Bool, numbers: [Int]) -> Int? {
  exact = match step.formula {
    :sum => numbers.sum() + 2
    :difference => 2 * (numbers.first() else 0) - numbers.sum()
    :product => numbers.sum() * 5
    :remainder => numbers.sum() % 3
  }

  if is_trusted { return exact }
  is_odd = numbers.sum() % 2 != 0
  match step.flaw {
    :sound => exact
    :plus(bias) => exact + bias
    :minus(bias) => exact - bias
    :wrong_if_odd => if is_odd { exact + 7 } else { exact }
    :stops_if_odd => if is_odd { none } else { exact }
  }
}

// The model.
fn result_of(steps: [Step], replaced: [Int], stage: Int) -> Int? {
  var numbers = List<Int>()
  for input in inputs_of(steps, stage) { numbers.push(try result_of(steps, replaced, input)) }
  compute(steps[stage], replaced.has(stage), numbers)
}

fn all_stages(steps: [Step]) -> List<Int> { List.filled_by(steps.size, stage => stage) }

fn error_of(steps: [Step], replaced: [Int], stage: Int) -> F64 {
  expected = result_of(steps, all_stages(steps), stage) else panic("trusted stages don't stop")
  actual = result_of(steps, replaced, stage) else return F64.infinity()
  F64((expected - actual).abs())
}

fn leads_to(steps: [Step], stage: Int, goal: Int) -> Bool {
  stage == goal or inputs_of(steps, goal).any(input => leads_to(steps, stage, input))
}

// The package's side.
fn gap(expected: Traced, actual: Traced) -> F64 { F64((expected.number - actual.number).abs()) }

fn traced(steps: [Step], is_trusted: Bool, stage: Int, inputs: [read Traced]) -> Traced? {
  expect inputs.map(input => input.stage) == inputs_of(steps, stage)

  var trusted = Set<Int>()
  if is_trusted { trusted.add(stage) }
  for input in inputs { trusted.add_all(input.trusted) }
  number = try compute(steps[stage], is_trusted, inputs.map(input => input.number))
  Traced { number, stage, trusted }
}

// Returns the report, and the trusted stages behind each answer that was really computed.
fn run_comparison(steps: [Step], answer: Int) -> (Report<Int>, List<Set<Int>>) {
  stages = all_stages(steps).reversed().map(stage => Stage<Int, Traced> {
    name: stage,
    inputs: inputs_of(steps, stage),
    distance: gap,
    tolerance: F64(steps[stage].tolerance),
  })

  var by_trusted = List<Set<Int>>(), by_ported = List<Set<Int>>()
  report = compare(
    Graph.new(stages, answer),
    (stage, inputs) => {
      value = try traced(steps, true, stage, inputs)
      if stage == answer { by_trusted.push(value.trusted) }
      value
    },
    (stage, inputs) => {
      value = try traced(steps, false, stage, inputs)
      if stage == answer { by_ported.push(value.trusted) }
      value
    },
    Options { max_replacements: 1000, max_attempts: 1000 },
  )

  (report, by_trusted + by_ported)
}

fn check_findings(steps: [Step], report: Report<Int>) {
  expect report.findings.map(finding => finding.stage).sorted() == all_stages(steps)
  for finding in report.findings {
    stage = finding.stage
    own_error = error_of(steps, all_stages(steps).filter(other => other != stage), stage)
    expect finding.own_error == own_error
    expect report.sources().has(stage) == (own_error > F64(steps[stage].tolerance))
    expect finding.total_error == error_of(steps, [], stage)

    inputs = inputs_of(steps, stage)
    expect (finding.on_drift is none) == inputs.any(input => result_of(steps, [], input) is none)
    if finding.on_drift is some(drift) {
      expect drift.inherited_error == error_of(steps, [stage], stage)
    }

    // A stage can't magnify what it isn't given.
    if inputs.all(input => error_of(steps, [], input) == 0.0) {
      expect not report.amplifiers().has(stage)
    }
  }
}

fn check_replacements(steps: [Step], answer: Int) {
  (report, computed) = run_comparison(steps, answer)
  check_findings(steps, report)

  tolerance = F64(steps[answer].tolerance)
  expect report.passes() == (error_of(steps, [], answer) <= tolerance)
  expect report.replacements.is_empty() == report.passes() and not report.stopped_early
  for found in report.replacements {
    expect report.replacements.count(other => other.stages == found.stages) == 1
    expect found.answer_error == error_of(steps, found.stages, answer)
    expect found.answer_error <= tolerance
    expect computed.has(Set.of(found.stages))
    expect found.stages.all(stage => leads_to(steps, stage, answer))
    expect found.put_back_errors == found.stages.map(stage => {
      error_of(steps, found.stages.filter(other => other != stage), answer)
    })

    expect found.put_back_errors.all(error => error > tolerance)
  }
}

test "a report agrees with the model" (steps: Steps, pick: u8) {
  check_replacements(steps, steps.size - 1)
  check_replacements(steps, Int(pick) % steps.size)
}

type Biases = List<Small> where 1 <= it.size <= 6

// Each stage adds its bias to the result of the one before.
test "when errors only add up, every minimal set is found" (biases: Biases, tolerance: Small) {
  steps = List.filled_by(biases.size, at => {
    Step { picks: [u8(max(at - 1, 0))], formula: :sum, flaw: :plus(biases[at]), tolerance }
  })

  var minimal = Set<List<Int>>()
  for bits in 1..1 << steps.size {
    chosen = all_stages(steps).filter(stage => ((bits >> stage) & 1) == 1)
    left = biases.sum() - chosen.sum(stage => biases[stage])
    if left <= tolerance and chosen.all(stage => left + biases[stage] > tolerance) {
      minimal.add(chosen)
    }
  }

  (report, _) = run_comparison(steps, steps.size - 1)
  expect Set.of(report.replacements.map(found => found.stages)) == minimal
}
