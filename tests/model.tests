// Checks reports on generated calculations against a plain model, which shares no code with the
// package and runs every pipeline from scratch.
import random
import stagecross {
  CompareError, Finding, Graph, KeepError, Label, OnDrift, Options, Report, RoutineFinding,
  RoutineLabel, RoutineReport, Stage, compare, compare_by_routine, compare_by_routine_keeping,
  compare_keeping,
}

type Formula = sum | difference | product | remainder | not_negative
type Flaw = sound | plus(Small) | minus(Small) | wrong_if_odd | stops_if_odd
type Gauge = plain | lopsided | coarse | nan_if_far | nan_if_large | never_zero
type Small = Int where 0 <= it <= 3

// Each pick chooses one of the earlier stages as an input.
data Step { picks: Picks, formula: Formula, flaw: Flaw, gauge: Gauge, tolerance: Small }
type Picks = List<u8> where it.size <= 3
type Steps = List<Step> where 1 <= it.size <= 7

// A result remembers which stage gave it, and which trusted stages went into it.
data Traced { number: Int, stage: Int, trusted: Set<Int> }

fn inputs_of(steps: [Step], stage: Int) -> List<Int> {
  if stage == 0 { [] } else { steps[stage].picks.map(pick => Int(pick) % stage) }
}

fn compute(step: Step, is_trusted: Bool, numbers: [Int]) -> Int? {
  exact = match step.formula {
    :sum => numbers.sum() + 2
    :difference => 2 * (numbers.first() else 0) - numbers.sum()
    :product => numbers.sum() * 5
    :remainder => numbers.sum() % 3
    :not_negative => if numbers.sum() < 0 { return none } else { numbers.sum() }
  }

  if is_trusted { return exact }
  is_odd = numbers.sum() % 2 != 0
  match step.flaw {
    :sound => exact
    :plus(bias) => exact + bias
    :minus(bias) => exact - bias
    :wrong_if_odd => if is_odd { exact + 7 } else { exact }
    :stops_if_odd => if is_odd { none } else { exact }
  }
}

fn gauged(gauge: Gauge, expected: Int, actual: Int) -> F64 {
  gap = F64((expected - actual).abs())
  match gauge {
    :plain => gap
    :lopsided => if actual < expected { gap / 2.0 } else { gap }
    :coarse => F64((expected / 2 - actual / 2).abs())
    :nan_if_far => if gap > 5.0 { F64.nan() } else { gap }
    :nan_if_large => if max(expected, actual) > 12 { F64.nan() } else { gap }
    :never_zero => max(gap, 1.0)
  }
}

// The model.
fn result_on(step: Step, is_trusted: Bool, inputs: [Int?]) -> Int? {
  var numbers = List<Int>()
  for input in inputs { numbers.push(try input) }
  compute(step, is_trusted, numbers)
}

fn result_of(steps: [Step], replaced: [Int], stage: Int) -> Int? {
  inputs = inputs_of(steps, stage).map(input => result_of(steps, replaced, input))
  result_on(steps[stage], replaced.has(stage), inputs)
}

fn all_stages(steps: [Step]) -> List<Int> { List.filled_by(steps.size, stage => stage) }

fn trusted_result(steps: [Step], stage: Int) -> Int? { result_of(steps, all_stages(steps), stage) }

fn distance_of(step: Step, expected: Int?, actual: Int?) -> F64 {
  if expected is none and actual is none { return 0.0 }
  wanted = expected else return F64.infinity()
  distance = gauged(step.gauge, wanted, actual else return F64.infinity())
  if distance.is_nan() { F64.infinity() } else { distance }
}

fn error_of(steps: [Step], replaced: [Int], stage: Int) -> F64 {
  distance_of(steps[stage], trusted_result(steps, stage), result_of(steps, replaced, stage))
}

fn own_error_of(steps: [Step], stage: Int) -> F64 {
  error_of(steps, all_stages(steps).filter(other => other != stage), stage)
}

// The trusted stage's error when only the inputs in `fed` come from the ported pipeline.
fn error_if_fed(steps: [Step], stage: Int, fed: [Int]) -> F64 {
  inputs = inputs_of(steps, stage).map(input => {
    if fed.has(input) { result_of(steps, [], input) } else { trusted_result(steps, input) }
  })

  distance_of(steps[stage], trusted_result(steps, stage), result_on(steps[stage], true, inputs))
}

fn drifted_inputs(steps: [Step], stage: Int) -> List<Int> {
  inputs_of(steps, stage).filter(input => error_of(steps, [], input) != 0.0)
}

// The drifted inputs that are also fed to a stage one at a time.
fn fed_alone(steps: [Step], stage: Int) -> List<Int> {
  drifted = Set.of(drifted_inputs(steps, stage)).keys()
  is_too_much = error_of(steps, [stage], stage) > F64(steps[stage].tolerance)
  if is_too_much and drifted.size >= 2 { drifted } else { [] }
}

// How many times `error` is the drift of these inputs.
fn ratio(steps: [Step], stage: Int, error: F64, drifted: [Int]) -> F64 {
  if (drifted + [stage]).any(each => steps[each].tolerance == 0) {
    return error / drifted.sum(input => error_of(steps, [], input))
  }

  drift = drifted.sum(input => error_of(steps, [], input) / F64(steps[input].tolerance))
  error / F64(steps[stage].tolerance) / drift
}

fn disagreement_at(steps: [Step], stage: Int) -> F64 {
  step = steps[stage]
  results = [result_of(steps, [stage], stage), result_of(steps, [], stage)]
  apart = distance_of(step, results[0], results[1])
  is_telling = results.any(each => distance_of(step, each, each) < apart)
  if is_telling or apart <= F64(step.tolerance) { apart } else { 0.0 }
}

fn on_drift_of(steps: [Step], stage: Int) -> OnDrift? {
  if inputs_of(steps, stage).any(input => result_of(steps, [], input) is none) { return none }

  inherited_error = error_of(steps, [stage], stage)
  drifted = drifted_inputs(steps, stage)
  var gains: List<F64> = [ratio(steps, stage, inherited_error, drifted)]
  for input in fed_alone(steps, stage) {
    error = min(error_if_fed(steps, stage, [input]), inherited_error)
    if error > F64(steps[stage].tolerance) {
      gains.push(ratio(steps, stage, error, drifted.filter(each => each == input)))
    }
  }

  OnDrift {
    inherited_error,
    disagreement: disagreement_at(steps, stage),
    gain: gains.filter(gain => not gain.is_nan()).max_by(gain => gain),
  }
}

// The table of labels in README.md.
table label_of(
  is_source: Bool,
  magnifies: Bool,
  is_reached: Bool,
  ends_within: Bool,
  disagrees: Bool,
) -> Label {
  true | true | _     | _    | _    => :source_and_amplifier
  true | _    | _     | _    | _    => :source
  _    | true | _     | _    | _    => :amplifier
  _    | _    | false | _    | _    => :not_reached
  _    | _    | _     | true | _    => :matches
  _    | _    | _     | _    | true => :fragile
  _    | _    | _     | _    | _    => :inherits
}

fn finding_of(steps: [Step], stage: Int, amplifier_gain: F64) -> Finding<Int> {
  tolerance = F64(steps[stage].tolerance)
  own_error = own_error_of(steps, stage)
  total_error = error_of(steps, [], stage)
  on_drift = on_drift_of(steps, stage)
  label = label_of(
    is_source: own_error > tolerance,
    magnifies: on_drift is some(drift)
      and drift.inherited_error > tolerance
      and drift.gain is some(gain)
      and gain > amplifier_gain,
    is_reached: on_drift is not none,
    ends_within: total_error <= tolerance,
    disagrees: on_drift?.disagreement is some(disagreement) and disagreement > tolerance,
  )

  Finding { stage, label, tolerance, own_error, total_error, on_drift }
}

// Why the comparison is refused, if that's the fault of this stage.
fn refusal_at(steps: [Step], stage: Int) -> CompareError? {
  if inputs_of(steps, stage).any(input => trusted_result(steps, input) is none) { return none }
  if trusted_result(steps, stage) is none { return :no_trusted_result("{stage}") }
  if error_of(steps, all_stages(steps), stage) <= F64(steps[stage].tolerance) { return none }
  :far_from_itself("{stage}")
}

fn leads_to(steps: [Step], stage: Int, goal: Int) -> Bool {
  stage == goal or inputs_of(steps, goal).any(input => leads_to(steps, stage, input))
}

// A part is a routine, or a stage whose name is written as a text. `parts` has each stage's part.
fn stages_in(parts: [Text], chosen: [Text]) -> List<Int> {
  List.filled_by(parts.size, stage => stage).filter(stage => chosen.has(parts[stage]))
}

// Whether the answer is within tolerance with the `chosen` parts replaced.
fn passes_with(steps: [Step], parts: [Text], answer: Int, chosen: [Text]) -> Bool {
  error_of(steps, stages_in(parts, chosen), answer) <= F64(steps[answer].tolerance)
}

// The parts that have a source, apart from those in `keep`.
fn source_parts(steps: [Step], parts: [Text], keep: [Text]) -> List<Text> {
  all_stages(steps)
    .filter(stage => own_error_of(steps, stage) > F64(steps[stage].tolerance))
    .map(stage => parts[stage])
    .filter(part => not keep.has(part))
}

// The package's side.
fn gap(expected: Traced, actual: Traced, gauge: Gauge) -> F64 {
  gauged(gauge, expected.number, actual.number)
}

// One of the two implementations, which records what it's asked.
type Tracer {
  steps: [Step],
  answer: Int,
  is_trusted: Bool,
  computed: List<Set<Int>> = [],
  calls: Int = 0,
}

fn Tracer.call(edit self, stage: Int, inputs: [read Traced]) -> Traced? {
  expect inputs.map(input => input.stage) == inputs_of(@steps, stage)

  @calls += 1
  var trusted = Set<Int>()
  if @is_trusted { trusted.add(stage) }
  for input in inputs { trusted.add_all(input.trusted) }
  number = try compute(@steps[stage], @is_trusted, inputs.map(input => input.number))
  if stage == @answer { @computed.push(trusted) }
  Traced { number, stage, trusted }
}

fn graph_of(steps: [Step], answer: Int) -> Graph<Int, Traced> {
  stages = all_stages(steps).reversed().map(stage => Stage<Int, Traced> {
    name: stage,
    inputs: inputs_of(steps, stage),
    distance: gap(_, _, steps[stage].gauge),
    tolerance: F64(steps[stage].tolerance),
  })

  Graph.new(stages, answer) catch e { panic("{e}") }
}

// A report, the trusted stages behind each answer that was really computed, and how many times an
// implementation was called.
data Observed<R: Owned> { report: R, computed: List<Set<Int>>, calls: Int }

type Implementation = fn(Int, [read Traced]) -> Traced?

// `run` is given the graph, and the trusted and ported implementations.
fn observe<R: Owned, E>(
  steps: [Step],
  answer: Int,
  run: fn(Graph<Int, Traced>, Implementation, Implementation) -> R fails E,
) -> Observed<R> fails E {
  var trusted = Tracer { steps, answer, is_trusted: true }
  var ported = Tracer { steps, answer, is_trusted: false }
  report = run(
    graph_of(steps, answer),
    (stage, inputs) => trusted.call(stage, inputs),
    (stage, inputs) => ported.call(stage, inputs),
  )

  Observed {
    report,
    computed: trusted.computed + ported.computed,
    calls: trusted.calls + ported.calls,
  }
}

fn run_comparison(steps: [Step], answer: Int, options: Options) -> Observed<Report<Int>> {
  observe(steps, answer, (graph, trusted, ported) => compare(graph, trusted, ported, options))
}

// What a report of either kind proposes, and which answers were really computed.
data Proposal {
  kept: List<Text>,
  sets: List<PartSet>,
  stopped_early: Bool,
  computed: List<Set<Int>>,
}

data PartSet { parts: List<Text>, answer_error: F64, put_back_errors: List<F64> }

fn as_texts(stages: [Int]) -> List<Text> { stages.map(stage => "{stage}") }

fn stages_proposed(observed: Observed<Report<Int>>) -> Proposal {
  Observed { report, computed, .. } = observed
  sets = report.replacements.map(found => PartSet {
    parts: as_texts(found.stages),
    answer_error: found.answer_error,
    put_back_errors: found.put_back_errors,
  })

  Proposal { kept: as_texts(report.kept), sets, stopped_early: report.stopped_early, computed }
}

fn routines_proposed(observed: Observed<RoutineReport<Int>>) -> Proposal {
  Observed { report, computed, .. } = observed
  sets = report.replacements.map(found => PartSet {
    parts: found.routines,
    answer_error: found.answer_error,
    put_back_errors: found.put_back_errors,
  })

  Proposal { kept: report.kept, sets, stopped_early: report.stopped_early, computed }
}

fn check_findings(steps: [Step], answer: Int, options: Options, report: Report<Int>) {
  order = report.findings.map(finding => finding.stage)
  expect order.sorted() == all_stages(steps) and order == graph_of(steps, answer).names()
  for stage in report.amplifiers() { check_magnifies(steps, stage, options.amplifier_gain) }
  expected = order.map(stage => finding_of(steps, stage, options.amplifier_gain))
  expect report.findings == expected
  expect report.answer == finding_of(steps, answer, options.amplifier_gain)
  expect report.sources() == named(expected, [:source, :source_and_amplifier])
  expect report.amplifiers() == named(expected, [:amplifier, :source_and_amplifier])

  // A stage can't magnify what it isn't given.
  for stage in report.amplifiers() {
    expect inputs_of(steps, stage)
      .any(input => { result_of(steps, [], input) != trusted_result(steps, input) })
  }
}

// However the gain is worked out, an amplifier has to really inherit that many times the error of
// one of its inputs. The numbers are small, so these products are exact.
fn check_magnifies(steps: [Step], stage: Int, amplifier_gain: F64) {
  drifted = drifted_inputs(steps, stage)
  if drifted.is_empty() or (drifted + [stage]).any(each => steps[each].tolerance == 0) { return }

  inherited_error = error_of(steps, [stage], stage)
  expect drifted.any(input => {
    inherited_error * F64(steps[input].tolerance)
      > amplifier_gain * error_of(steps, [], input) * F64(steps[stage].tolerance)
  })
}

fn named(findings: [Finding<Int>], labels: [Label]) -> List<Int> {
  findings.filter(finding => labels.has(finding.label)).map(finding => finding.stage)
}

// What makes a report's sets right, of either kind, with any list to keep and any limits.
fn check_sets(steps: [Step], parts: [Text], answer: Int, keep: [Text], proposal: Proposal) {
  Proposal { kept, sets, computed, .. } = proposal
  tolerance = F64(steps[answer].tolerance)
  in_order = Set.of(graph_of(steps, answer).names().map(stage => parts[stage])).keys()
  expect kept == in_order.filter(part => keep.has(part))
  expect sets.is_empty() == passes_with(steps, parts, answer, [])
  expect sets.map(found => found.parts.size).is_sorted()
  for found in sets {
    replaced = stages_in(parts, found.parts)
    needed = replaced.filter(stage => leads_to(steps, stage, answer))

    // Its parts are in running order, and the answer needs a stage of each.
    expect found.parts == in_order.filter(part => needed.any(stage => parts[stage] == part))
    expect found.parts.all(part => not keep.has(part))
    expect sets.count(other => other.parts == found.parts) == 1
    expect computed.has(Set.of(needed))
    expect found.answer_error == error_of(steps, replaced, answer)
    expect found.put_back_errors == found.parts.map(part => {
      error_of(steps, replaced.filter(stage => parts[stage] != part), answer)
    })

    expect found.answer_error <= tolerance and found.put_back_errors.all(error => error > tolerance)
    expect found.parts.size == 1
      or not found.parts.any(part => passes_with(steps, parts, answer, [part]))
  }

  sources = source_parts(steps, parts, keep)
  if not sets.is_empty() and passes_with(steps, parts, answer, sources) {
    expect sets.any(found => found.parts.all(part => sources.has(part)))
  }
}

// A search that's cut short proposes some of the full search's sets, and says if it left any out.
fn check_limits(steps: [Step], answer: Int, full: Report<Int>) {
  for limit in 1..=3 {
    few_sets = run_comparison(steps, answer, Options { ..unlimited, max_replacements: limit })
    few_tries = run_comparison(steps, answer, Options { ..unlimited, max_attempts: limit })
    expect few_sets.report.replacements.size == min(limit, full.replacements.size)
    expect 1 <= few_tries.report.replacements.size <= limit
    for observed in [few_sets, few_tries] {
      report = observed.report
      expect report.replacements.all(found => full.replacements.has(found))
      expect report.stopped_early or report.replacements == full.replacements
      check_sets(steps, as_texts(all_stages(steps)), answer, [], stages_proposed(observed))
    }
  }
}

const unlimited = Options { max_replacements: 1000, max_attempts: 1000 }

// Returns the report, or none if the comparison was rightly refused.
fn checked_report(steps: [Step], answer: Int, amplifier_gain: F64) -> Report<Int>? {
  options = Options { ..unlimited, amplifier_gain }
  refusals = all_stages(steps).filter_map(stage => refusal_at(steps, stage))
  observed = run_comparison(steps, answer, options) catch e {
    expect refusals.has(e)
    return none
  }

  report = observed.report
  expect refusals.is_empty() and not report.stopped_early
  expect report.passes() == (error_of(steps, [], answer) <= F64(steps[answer].tolerance))
  check_findings(steps, answer, options, report)
  check_sets(steps, as_texts(all_stages(steps)), answer, [], stages_proposed(observed))
  if not report.passes() { check_limits(steps, answer, report) }

  // A port that passes needs no search, so this is the cost of labeling.
  if report.passes() {
    expect observed.calls
      <= 4 * steps.size + all_stages(steps).sum(stage => fed_alone(steps, stage).size)
  }

  report
}

test "a report agrees with the model" (steps: Steps, pick: u8, extra_gain: Small) {
  _ = checked_report(steps, steps.size - 1, 2.0)
  _ = checked_report(steps, Int(pick) % steps.size, 1.0 + F64(extra_gain))
}

fn random_step(edit rng: random.Rng) -> Step {
  bias = rng.below(4)
  flaws: List<Flaw> = [:sound, :plus(bias), :plus(1), :minus(bias), :wrong_if_odd, :stops_if_odd]
  Step {
    picks: rng.bytes(rng.below(4)),
    formula: Formula.all[rng.below(Formula.all.size)],
    flaw: flaws[rng.below(flaws.size)],
    gauge: Gauge.all[rng.below(Gauge.all.size)],
    tolerance: rng.below(4),
  }
}

// Generated inputs lean toward small, sound calculations, and a quick run tries only a few. These
// are the same on every run, and are shown to reach each kind of outcome.
test "reports with every label agree with the model" {
  var rng = random.new(1), seen = List<Label>(), refused = 0, with_several_sets = 0
  for _ in 0..2000 {
    var steps = List<Step>()
    for _ in 0..6 { steps.push(random_step(edit rng)) }
    some(report) = checked_report(steps, 5, 2.0) else {
      refused += 1
      continue
    }

    for finding in report.findings { seen.push(finding.label) }
    if report.replacements.size > 1 { with_several_sets += 1 }
  }

  expect Label.all.all(label => seen.count(each => each == label) >= 20)
  expect refused >= 20 and with_several_sets >= 20
}

type Biases = List<Small> where 1 <= it.size <= 6

// Each stage adds its bias to the result of the one before.
fn chain_of(biases: Biases, tolerance: Small) -> List<Step> {
  List.filled_by(biases.size, at => {
    picks: Picks = [u8(max(at - 1, 0))]
    Step { picks, formula: :sum, flaw: :plus(biases[at]), gauge: :plain, tolerance }
  })
}

test "when errors only add up, every minimal set is found" (biases: Biases, tolerance: Small) {
  steps = chain_of(biases, tolerance)
  var minimal = Set<List<Int>>()
  for bits in 1..1 << steps.size {
    chosen = all_stages(steps).filter(stage => ((bits >> stage) & 1) == 1)
    left = biases.sum() - chosen.sum(stage => biases[stage])
    if left <= tolerance and chosen.all(stage => left + biases[stage] > tolerance) {
      minimal.add(chosen)
    }
  }

  report = run_comparison(steps, steps.size - 1, unlimited).report
  expect Set.of(report.replacements.map(found => found.stages)) == minimal
}

// Comparing by routine. `routines` has each stage's routine.
// These numbers are small, so dividing makes no false tie.
fn in_tolerances(finding: Finding<Int>) -> F64 {
  if finding.tolerance == 0.0 { F64.infinity() } else { finding.own_error / finding.tolerance }
}

// `findings` has those of just this routine's stages.
fn routine_finding_of(
  steps: [Step],
  answer: Int,
  routine: Str,
  findings: [Finding<Int>],
) -> RoutineFinding<Int> {
  stages = findings.map(finding => finding.stage)
  error_alone = error_of(steps, all_stages(steps).filter(stage => not stages.has(stage)), answer)
  wrong = findings.filter(finding => finding.own_error != 0.0)
  label: RoutineLabel = if findings.any(finding => finding.own_error > finding.tolerance) {
    :source
  } else if error_alone <= F64(steps[answer].tolerance) {
    :passes_alone
  } else {
    :builds_up
  }

  RoutineFinding {
    routine,
    label,
    stages,
    sources: named(findings, [:source, :source_and_amplifier]).size,
    amplifiers: named(findings, [:amplifier, :source_and_amplifier]).size,
    fragile: named(findings, [:fragile]).size,
    worst: wrong
      .filter(one => wrong.all(other => in_tolerances(one) >= in_tolerances(other)))
      .first(),
    error_alone,
  }
}

fn run_by_routine(
  steps: [Step],
  routines: [Text],
  answer: Int,
  options: Options,
) -> Observed<RoutineReport<Int>> {
  var asked = List<Int>()
  observed = observe(steps, answer, (graph, trusted, ported) => {
    compare_by_routine(graph, stage => {
      asked.push(stage)
      routines[stage]
    }, trusted, ported, options)
  })

  expect asked.sorted() == all_stages(steps)
  observed
}

fn check_routine_search(steps: [Step], routines: [Text], answer: Int, options: Options) {
  observed = run_by_routine(steps, routines, answer, options)
  check_sets(steps, routines, answer, [], routines_proposed(observed))

  report = observed.report
  expect report.replacements.size <= min(options.max_replacements, options.max_attempts)
  full = run_by_routine(steps, routines, answer, unlimited).report
  expect not full.stopped_early
    and (report.stopped_early or report.replacements == full.replacements)
}

// Returns the report, or none if the comparison was refused just as one by stage is.
fn checked_routine_report(
  steps: [Step],
  routines: [Text],
  answer: Int,
  amplifier_gain: F64,
) -> RoutineReport<Int>? {
  options = Options { ..unlimited, amplifier_gain }
  by_stage = run_comparison(steps, answer, options).report catch refusal {
    _ = run_by_routine(steps, routines, answer, options) catch e {
      expect e == refusal
      return none
    }

    panic("it wasn't refused")
  }

  report = run_by_routine(steps, routines, answer, options).report
  expect report.findings == by_stage.findings and report.answer == by_stage.answer
  expect report.passes() == by_stage.passes()

  findings = report.findings.map(finding => finding_of(steps, finding.stage, amplifier_gain))
  var names = List<Text>()
  for finding in findings { _ = names.push_unique(routines[finding.stage]) }
  expect report.routines == names.map(name => {
    routine_finding_of(
      steps,
      answer,
      name,
      findings.filter(finding => routines[finding.stage] == name),
    )
  })

  for limits in [options, Options { max_replacements: 1 }, Options { max_attempts: 2 }] {
    check_routine_search(steps, routines, answer, limits)
  }

  report
}

test "a report by routine agrees with the model" (
  steps: Steps,
  owners: [Small; 7],
  pick: u8,
  extra_gain: Small,
) {
  routines = all_stages(steps).map(stage => "{owners[stage]}")
  _ = checked_routine_report(steps, routines, steps.size - 1, 2.0)
  _ = checked_routine_report(steps, routines, Int(pick) % steps.size, 1.0 + F64(extra_gain))
}

test "reports by routine with every label agree with the model" {
  var rng = random.new(2), seen = List<RoutineLabel>(), refused = 0, with_several_sets = 0
  for _ in 0..2000 {
    var steps = List<Step>(), routines = List<Text>()
    for _ in 0..6 {
      steps.push(random_step(edit rng))
      routines.push("{rng.below(4)}")
    }

    some(report) = checked_routine_report(steps, routines, 5, 2.0) else {
      refused += 1
      continue
    }

    for found in report.routines { seen.push(found.label) }
    if report.replacements.size > 1 { with_several_sets += 1 }
  }

  expect RoutineLabel.all.all(label => seen.count(each => each == label) >= 20)
  expect refused >= 20 and with_several_sets >= 20
}

// Keeping some parts ported.
// Returns none if no set was found. Nothing but the sets may differ from a report with no list.
fn run_keeping(steps: [Step], answer: Int, keep: [Int], options: Options) -> Proposal? {
  observed = observe(steps, answer, (graph, trusted, ported) => {
    compare_keeping(graph, keep, trusted, ported, options)
  }) catch KeepError.no_set_found {
    return none
  }

  report = observed.report
  plain = run_comparison(steps, answer, options).report
  expect report.findings == plain.findings and report.answer == plain.answer
  expect report == plain or not keep.is_empty()
  stages_proposed(observed)
}

fn run_keeping_routines(
  steps: [Step],
  routines: [Text],
  answer: Int,
  keep: [Text],
  options: Options,
) -> Proposal? {
  observed = observe(steps, answer, (graph, trusted, ported) => {
    compare_by_routine_keeping(graph, stage => routines[stage], keep, trusted, ported, options)
  }) catch KeepError.no_set_found {
    return none
  }

  report = observed.report
  plain = run_by_routine(steps, routines, answer, options).report
  expect report.findings == plain.findings and report.answer == plain.answer
  expect report.routines == plain.routines
  expect report == plain or not keep.is_empty()
  routines_proposed(observed)
}

type Ending = passes | has_sets | only_sources_mend | only_plain_sets | no_set_found

// `parts` has each stage's part, and `outcome` is none if no set was found. `with_no_list` is the
// outcome with the same options and nothing kept.
fn check_kept(
  steps: [Step],
  parts: [Text],
  answer: Int,
  keep: [Text],
  outcome: Proposal?,
  with_no_list: Proposal?,
) -> Ending {
  plain = with_no_list else panic("only a list can leave no set")
  spared = plain.sets.filter(found => found.parts.all(part => not keep.has(part)))
  passes = passes_with(steps, parts, answer, [])
  all_mend = passes_with(steps, parts, answer, parts.filter(part => not keep.has(part)))
  sources_mend = passes_with(steps, parts, answer, source_parts(steps, parts, keep))
  expect (outcome is not none) == (passes or all_mend or sources_mend or not spared.is_empty())

  proposal = outcome else return :no_set_found
  check_sets(steps, parts, answer, keep, proposal)
  if passes { return :passes }
  if all_mend { return :has_sets }
  if sources_mend { return :only_sources_mend }
  expect proposal.sets == spared and proposal.stopped_early == plain.stopped_early
  :only_plain_sets
}

// Keeps the stages in `keep`, and then their routines. Returns how each comparison ended.
fn checked_endings(steps: [Step], routines: [Text], answer: Int, keep: [Int]) -> List<Ending> {
  var endings = List<Ending>()
  if all_stages(steps).any(stage => refusal_at(steps, stage) is not none) { return endings }

  names = as_texts(all_stages(steps))
  kept_routines = keep.map(stage => routines[stage])
  full = run_keeping(steps, answer, keep, unlimited)
  expect run_keeping(steps, answer, keep.reversed() + keep, unlimited) == full
  for options in [unlimited, Options { max_replacements: 2 }, Options { max_attempts: 1 }] {
    plain = run_keeping(steps, answer, [], options)
    plain_by_routine = run_keeping_routines(steps, routines, answer, [], options)
    by_stage = run_keeping(steps, answer, keep, options)
    by_routine = run_keeping_routines(steps, routines, answer, kept_routines, options)
    endings = [
      check_kept(steps, names, answer, as_texts(keep), by_stage, plain),
      check_kept(steps, routines, answer, kept_routines, by_routine, plain_by_routine),
    ]

    // A set with a kept stage uses up no limit, unless it's the search with no list that finds it.
    if endings[0] is :only_plain_sets | :no_set_found { continue }
    limit = min(options.max_replacements, options.max_attempts)
    expect by_stage?.sets.size == full.map(found => min(found.sets.size, limit))
  }

  endings
}

test "a report that keeps some parts agrees with the model" (
  steps: Steps,
  owners: [Small; 7],
  pick: u8,
  picks: Picks,
) {
  routines = all_stages(steps).map(stage => "{owners[stage]}")
  keep = picks.map(kept => Int(kept) % steps.size)
  _ = checked_endings(steps, routines, steps.size - 1, keep)
  _ = checked_endings(steps, routines, Int(pick) % steps.size, keep)
}

// A step of a chain in which errors often cancel. Few of random_step's do.
fn drifting_step(stage: Int, edit rng: random.Rng) -> Step {
  picks: Picks = [u8(max(stage - 1, 0))]
  bias = rng.below(4)
  flaw: Flaw = if rng.below(2) == 0 { :plus(bias) } else { :minus(bias) }
  Step { picks, formula: :sum, flaw, gauge: :plain, tolerance: 1 + rng.below(2) }
}

test "reports that keep some parts agree with the model, however they end" {
  var rng = random.new(3), seen = List<List<Ending>>()
  for round in 0..2000 {
    var steps = List<Step>(), routines = List<Text>(), keep = List<Int>()
    for stage in 0..6 {
      steps.push(
        if round % 2 == 0 { random_step(edit rng) } else { drifting_step(stage, edit rng) }
      )
      routines.push("{rng.below(4)}")
      if rng.below(4) == 0 { keep.push(stage) }
    }

    seen.push(checked_endings(steps, routines, 5, keep))
  }

  for kind in 0..2 {
    expect Ending.all.all(ending => seen.count(endings => endings.get(kind) == ending) >= 10)
  }
}

test "when errors only add up, every minimal set without a kept stage is found" (
  biases: Biases,
  tolerance: Small,
  picks: Picks,
) {
  steps = chain_of(biases, tolerance)
  keep = picks.map(pick => Int(pick) % steps.size)
  plain = run_comparison(steps, steps.size - 1, unlimited).report
  wanted = plain.replacements.filter(found => found.stages.all(stage => not keep.has(stage)))
  outcome = run_keeping(steps, steps.size - 1, keep, unlimited)
  expect (outcome is none) == (wanted.is_empty() and not plain.passes())
  if outcome is some(proposal) {
    expect proposal.sets.map(found => found.parts).sorted()
      == wanted.map(found => as_texts(found.stages)).sorted()
  }
}
