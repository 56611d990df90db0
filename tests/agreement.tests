// Checks reports on generated calculations against the plain model in model.tests.
import random
import stagecross {
  KeepError, Label, Options, Report, RoutineLabel, RoutineReport, compare_by_routine_keeping,
  compare_keeping,
}
import ./calculations {
  Biases, Picks, Small, Step, Steps, all_stages, chain_of, drifting_step, inputs_of, random_step,
}
import ./model {
  drifted_inputs, error_of, fed_alone, finding_of, leads_to, named, passes_with, refusal_at,
  result_of, routine_finding_of, source_parts, stages_in, trusted_result,
}
import ./tracing {
  Proposal, as_texts, graph_of, observe, routines_proposed, run_by_routine, run_comparison,
  stages_proposed,
}

const unlimited = Options { max_replacements: 1000, max_attempts: 1000 }

fn check_findings(steps: [Step], answer: Int, options: Options, report: Report<Int>) {
  order = report.findings.map(finding => finding.stage)
  expect order.sorted() == all_stages(steps) and order == graph_of(steps, answer).names()
  for stage in report.amplifiers() { check_magnifies(steps, stage, options.amplifier_gain) }
  expected = order.map(stage => finding_of(steps, stage, options.amplifier_gain))
  expect report.findings == expected
  expect report.answer == finding_of(steps, answer, options.amplifier_gain)
  expect report.sources() == named(expected, [:source, :source_and_amplifier])
  expect report.amplifiers() == named(expected, [:amplifier, :source_and_amplifier])

  // A stage can't magnify what it isn't given.
  for stage in report.amplifiers() {
    expect inputs_of(steps, stage)
      .any(input => { result_of(steps, [], input) != trusted_result(steps, input) })
  }
}

// However the gain is worked out, an amplifier has to really inherit that many times the error of
// one of its inputs. The numbers are small, so these products are exact.
fn check_magnifies(steps: [Step], stage: Int, amplifier_gain: F64) {
  drifted = drifted_inputs(steps, stage)
  if drifted.is_empty() or (drifted + [stage]).any(each => steps[each].tolerance == 0) { return }

  inherited_error = error_of(steps, [stage], stage)
  expect drifted.any(input => {
    inherited_error * F64(steps[input].tolerance)
      > amplifier_gain * error_of(steps, [], input) * F64(steps[stage].tolerance)
  })
}

// What makes a report's sets right, of either kind, with any list to keep and any limits.
fn check_sets(steps: [Step], parts: [Text], answer: Int, keep: [Text], proposal: Proposal) {
  Proposal { kept, sets, computed, .. } = proposal
  tolerance = F64(steps[answer].tolerance)
  in_order = Set.of(graph_of(steps, answer).names().map(stage => parts[stage])).keys()
  expect kept == in_order.filter(part => keep.has(part))
  expect sets.is_empty() == passes_with(steps, parts, answer, [])
  expect sets.map(found => found.parts.size).is_sorted()
  for found in sets {
    replaced = stages_in(parts, found.parts)
    needed = replaced.filter(stage => leads_to(steps, stage, answer))

    // Its parts are in running order, and the answer needs a stage of each.
    expect found.parts == in_order.filter(part => needed.any(stage => parts[stage] == part))
    expect found.parts.all(part => not keep.has(part))
    expect sets.count(other => other.parts == found.parts) == 1
    expect computed.has(Set.of(needed))
    expect found.answer_error == error_of(steps, replaced, answer)
    expect found.put_back_errors == found.parts.map(part => {
      error_of(steps, replaced.filter(stage => parts[stage] != part), answer)
    })

    expect found.answer_error <= tolerance and found.put_back_errors.all(error => error > tolerance)
    expect found.parts.size == 1
      or not found.parts.any(part => passes_with(steps, parts, answer, [part]))
  }

  sources = source_parts(steps, parts, keep)
  if not sets.is_empty() and passes_with(steps, parts, answer, sources) {
    expect sets.any(found => found.parts.all(part => sources.has(part)))
  }
}

// A search that's cut short proposes some of the full search's sets, and says if it left any out.
fn check_limits(steps: [Step], answer: Int, full: Report<Int>) {
  for limit in 1..=3 {
    few_sets = run_comparison(steps, answer, Options { ..unlimited, max_replacements: limit })
    few_tries = run_comparison(steps, answer, Options { ..unlimited, max_attempts: limit })
    expect few_sets.report.replacements.size == min(limit, full.replacements.size)
    expect 1 <= few_tries.report.replacements.size <= limit
    for observed in [few_sets, few_tries] {
      report = observed.report
      expect report.replacements.all(found => full.replacements.has(found))
      expect report.stopped_early or report.replacements == full.replacements
      check_sets(steps, as_texts(all_stages(steps)), answer, [], stages_proposed(observed))
    }
  }
}

// Returns the report, or none if the comparison was rightly refused.
fn checked_report(steps: [Step], answer: Int, amplifier_gain: F64) -> Report<Int>? {
  options = Options { ..unlimited, amplifier_gain }
  refusals = all_stages(steps).filter_map(stage => refusal_at(steps, stage))
  observed = run_comparison(steps, answer, options) catch e {
    expect refusals.has(e)
    return none
  }

  report = observed.report
  expect refusals.is_empty() and not report.stopped_early
  expect report.passes() == (error_of(steps, [], answer) <= F64(steps[answer].tolerance))
  check_findings(steps, answer, options, report)
  check_sets(steps, as_texts(all_stages(steps)), answer, [], stages_proposed(observed))
  if not report.passes() { check_limits(steps, answer, report) }

  // A port that passes needs no search, so this is the cost of labeling.
  if report.passes() {
    expect observed.calls
      <= 4 * steps.size + all_stages(steps).sum(stage => fed_alone(steps, stage).size)
  }

  report
}

test "a report agrees with the model" (steps: Steps, pick: u8, extra_gain: Small) {
  _ = checked_report(steps, steps.size - 1, 2.0)
  _ = checked_report(steps, Int(pick) % steps.size, 1.0 + F64(extra_gain))
}

// Generated inputs lean toward small, sound calculations, and a quick run tries only a few. These
// are the same on every run, and are shown to reach each kind of outcome.
test "reports with every label agree with the model" {
  var rng = random.new(1), seen = List<Label>(), refused = 0, with_several_sets = 0
  for _ in 0..2000 {
    var steps = List<Step>()
    for _ in 0..6 { steps.push(random_step(edit rng)) }
    some(report) = checked_report(steps, 5, 2.0) else {
      refused += 1
      continue
    }

    for finding in report.findings { seen.push(finding.label) }
    if report.replacements.size > 1 { with_several_sets += 1 }
  }

  expect Label.all.all(label => seen.count(each => each == label) >= 20)
  expect refused >= 20 and with_several_sets >= 20
}

test "when errors only add up, every minimal set is found" (biases: Biases, tolerance: Small) {
  steps = chain_of(biases, tolerance)
  var minimal = Set<List<Int>>()
  for bits in 1..1 << steps.size {
    chosen = all_stages(steps).filter(stage => ((bits >> stage) & 1) == 1)
    left = biases.sum() - chosen.sum(stage => biases[stage])
    if left <= tolerance and chosen.all(stage => left + biases[stage] > tolerance) {
      minimal.add(chosen)
    }
  }

  report = run_comparison(steps, steps.size - 1, unlimited).report
  expect Set.of(report.replacements.map(found => found.stages)) == minimal
}

// Comparing by routine. `routines` has each stage's routine.
fn check_routine_search(steps: [Step], routines: [Text], answer: Int, options: Options) {
  observed = run_by_routine(steps, routines, answer, options)
  check_sets(steps, routines, answer, [], routines_proposed(observed))

  report = observed.report
  expect report.replacements.size <= min(options.max_replacements, options.max_attempts)
  full = run_by_routine(steps, routines, answer, unlimited).report
  expect not full.stopped_early
    and (report.stopped_early or report.replacements == full.replacements)
}

// Returns the report, or none if the comparison was refused just as one by stage is.
fn checked_routine_report(
  steps: [Step],
  routines: [Text],
  answer: Int,
  amplifier_gain: F64,
) -> RoutineReport<Int>? {
  options = Options { ..unlimited, amplifier_gain }
  by_stage = run_comparison(steps, answer, options).report catch refusal {
    _ = run_by_routine(steps, routines, answer, options) catch e {
      expect e == refusal
      return none
    }

    panic("it wasn't refused")
  }

  report = run_by_routine(steps, routines, answer, options).report
  expect report.findings == by_stage.findings and report.answer == by_stage.answer
  expect report.passes() == by_stage.passes()

  findings = report.findings.map(finding => finding_of(steps, finding.stage, amplifier_gain))
  var names = List<Text>()
  for finding in findings { _ = names.push_unique(routines[finding.stage]) }
  expect report.routines == names.map(name => {
    routine_finding_of(
      steps,
      answer,
      name,
      findings.filter(finding => routines[finding.stage] == name),
    )
  })

  for limits in [options, Options { max_replacements: 1 }, Options { max_attempts: 2 }] {
    check_routine_search(steps, routines, answer, limits)
  }

  report
}

test "a report by routine agrees with the model" (
  steps: Steps,
  owners: [Small; 7],
  pick: u8,
  extra_gain: Small,
) {
  routines = all_stages(steps).map(stage => "{owners[stage]}")
  _ = checked_routine_report(steps, routines, steps.size - 1, 2.0)
  _ = checked_routine_report(steps, routines, Int(pick) % steps.size, 1.0 + F64(extra_gain))
}

test "reports by routine with every label agree with the model" {
  var rng = random.new(2), seen = List<RoutineLabel>(), refused = 0, with_several_sets = 0
  for _ in 0..2000 {
    var steps = List<Step>(), routines = List<Text>()
    for _ in 0..6 {
      steps.push(random_step(edit rng))
      routines.push("{rng.below(4)}")
    }

    some(report) = checked_routine_report(steps, routines, 5, 2.0) else {
      refused += 1
      continue
    }

    for found in report.routines { seen.push(found.label) }
    if report.replacements.size > 1 { with_several_sets += 1 }
  }

  expect RoutineLabel.all.all(label => seen.count(each => each == label) >= 20)
  expect refused >= 20 and with_several_sets >= 20
}

// Keeps some stages ported, and returns none if no set was found. Nothing but the sets may differ
// from a report with no list.
fn run_keeping(steps: [Step], answer: Int, keep: [Int], options: Options) -> Proposal? {
  observed = observe(steps, answer, (graph, trusted, ported) => {
    compare_keeping(graph, keep, trusted, ported, options)
  }) catch KeepError.no_set_found {
    return none
  }

  report = observed.report
  plain = run_comparison(steps, answer, options).report
  expect report.findings == plain.findings and report.answer == plain.answer
  expect report == plain or not keep.is_empty()
  stages_proposed(observed)
}

fn run_keeping_routines(
  steps: [Step],
  routines: [Text],
  answer: Int,
  keep: [Text],
  options: Options,
) -> Proposal? {
  observed = observe(steps, answer, (graph, trusted, ported) => {
    compare_by_routine_keeping(graph, stage => routines[stage], keep, trusted, ported, options)
  }) catch KeepError.no_set_found {
    return none
  }

  report = observed.report
  plain = run_by_routine(steps, routines, answer, options).report
  expect report.findings == plain.findings and report.answer == plain.answer
  expect report.routines == plain.routines
  expect report == plain or not keep.is_empty()
  routines_proposed(observed)
}

type Ending = passes | has_sets | only_sources_mend | only_plain_sets | no_set_found

// `parts` has each stage's part, and `outcome` is none if no set was found. `with_no_list` is the
// outcome with the same options and nothing kept.
fn check_kept(
  steps: [Step],
  parts: [Text],
  answer: Int,
  keep: [Text],
  outcome: Proposal?,
  with_no_list: Proposal?,
) -> Ending {
  plain = with_no_list else panic("only a list can leave no set")
  spared = plain.sets.filter(found => found.parts.all(part => not keep.has(part)))
  passes = passes_with(steps, parts, answer, [])
  all_mend = passes_with(steps, parts, answer, parts.filter(part => not keep.has(part)))
  sources_mend = passes_with(steps, parts, answer, source_parts(steps, parts, keep))
  expect (outcome is not none) == (passes or all_mend or sources_mend or not spared.is_empty())

  proposal = outcome else return :no_set_found
  check_sets(steps, parts, answer, keep, proposal)
  if passes { return :passes }
  if all_mend { return :has_sets }
  if sources_mend { return :only_sources_mend }
  expect proposal.sets == spared and proposal.stopped_early == plain.stopped_early
  :only_plain_sets
}

// Keeps the stages in `keep`, and then their routines. Returns how each comparison ended.
fn checked_endings(steps: [Step], routines: [Text], answer: Int, keep: [Int]) -> List<Ending> {
  var endings = List<Ending>()
  if all_stages(steps).any(stage => refusal_at(steps, stage) is not none) { return endings }

  names = as_texts(all_stages(steps))
  kept_routines = keep.map(stage => routines[stage])
  full = run_keeping(steps, answer, keep, unlimited)
  expect run_keeping(steps, answer, keep.reversed() + keep, unlimited) == full
  for options in [unlimited, Options { max_replacements: 2 }, Options { max_attempts: 1 }] {
    plain = run_keeping(steps, answer, [], options)
    plain_by_routine = run_keeping_routines(steps, routines, answer, [], options)
    by_stage = run_keeping(steps, answer, keep, options)
    by_routine = run_keeping_routines(steps, routines, answer, kept_routines, options)
    endings = [
      check_kept(steps, names, answer, as_texts(keep), by_stage, plain),
      check_kept(steps, routines, answer, kept_routines, by_routine, plain_by_routine),
    ]

    // A set with a kept stage uses up no limit, unless it's the search with no list that finds it.
    if endings[0] is :only_plain_sets | :no_set_found { continue }
    limit = min(options.max_replacements, options.max_attempts)
    expect by_stage?.sets.size == full.map(found => min(found.sets.size, limit))
  }

  endings
}

test "a report that keeps some parts agrees with the model" (
  steps: Steps,
  owners: [Small; 7],
  pick: u8,
  picks: Picks,
) {
  routines = all_stages(steps).map(stage => "{owners[stage]}")
  keep = picks.map(kept => Int(kept) % steps.size)
  _ = checked_endings(steps, routines, steps.size - 1, keep)
  _ = checked_endings(steps, routines, Int(pick) % steps.size, keep)
}

test "reports that keep some parts agree with the model, however they end" {
  var rng = random.new(3), seen = List<List<Ending>>()
  for round in 0..2000 {
    var steps = List<Step>(), routines = List<Text>(), keep = List<Int>()
    for stage in 0..6 {
      steps.push(
        if round % 2 == 0 { random_step(edit rng) } else { drifting_step(stage, edit rng) }
      )
      routines.push("{rng.below(4)}")
      if rng.below(4) == 0 { keep.push(stage) }
    }

    seen.push(checked_endings(steps, routines, 5, keep))
  }

  for kind in 0..2 {
    expect Ending.all.all(ending => seen.count(endings => endings.get(kind) == ending) >= 10)
  }
}

test "when errors only add up, every minimal set without a kept stage is found" (
  biases: Biases,
  tolerance: Small,
  picks: Picks,
) {
  steps = chain_of(biases, tolerance)
  keep = picks.map(pick => Int(pick) % steps.size)
  plain = run_comparison(steps, steps.size - 1, unlimited).report
  wanted = plain.replacements.filter(found => found.stages.all(stage => not keep.has(stage)))
  outcome = run_keeping(steps, steps.size - 1, keep, unlimited)
  expect (outcome is none) == (wanted.is_empty() and not plain.passes())
  if outcome is some(proposal) {
    expect proposal.sets.map(found => found.parts).sorted()
      == wanted.map(found => as_texts(found.stages)).sorted()
  }
}
