// Sums up the findings of the stages that are calls of one routine.
import ./comparison { Comparison }
import ./crossing { Finding }
import ./drift { Drift }
import ./meaning { has_true_error_alone, is_standard }
import ./mixing { CompareError, Implementation }
import ./wiring { Graph }

// A routine's part in the error. The first that applies is chosen.
pub type RoutineLabel =
  | source     // One of its stages is a source.
  | builds_up  // Its error alone is outside the answer's tolerance.
  | passes_alone

// What the crossing showed about one routine.
pub data RoutineFinding<Name: Owned> {
  routine: Text,
  label: RoutineLabel,
  // In the order that they run.
  stages: List<Name>,
  // How many of those have each label. One that's a source and an amplifier counts as each.
  sources: Size,
  amplifiers: Size,
  fragile: Size,
  // The first stage with the greatest own error, counted in its own tolerances. It's none if every
  // own error is 0.
  worst: Finding<Name>?,
  // The final answer's error when this routine's stages are ported, and all the others are trusted.
  error_alone: F64,
}

// Returns each stage's routine, in the order that the stages run.
internal fn of_stages<Name: Key + Copy + Owned + Shown, Value: Owned>(
  graph: Graph<Name, Value>,
  routine_of: fn(Name) -> Text,
) -> List<Text> {
  claim result.size == graph.nodes.size
    and every at, node in graph.nodes { result[at] == routine_of(node.stage.name) }

  graph.nodes.map(node => routine_of(node.stage.name))
}

// Returns each routine once, in the order of their first stages. `parts` has each stage's routine.
internal fn in_running_order(parts: [Text]) -> List<Text> {
  claim every part in parts { result.has(part) }
  claim every routine in result { parts.has(routine) }

  Set.of(parts).keys()
}

// Returns a finding for each routine, at the cost of one mixed run each.
internal fn label_routines<Name: Key + Copy + Owned + Shown, Value: Owned, E>(
  comparison: Comparison<Name, Value, Text>,
  trusted: Implementation<Name, Value, E>,
  ported: Implementation<Name, Value, E>,
) -> List<RoutineFinding<Name>> fails CompareError | E {
  spec is_ready = is_standard(comparison.graph, comparison.parts, comparison.standard, trusted)

  proved require comparison.findings.size == comparison.parts.size
  claim never fails CompareError.not_repeatable(_)
  claim if succeeds {
    result.size == comparison.standard.replaced.size
      and every at, found in result { found.routine == comparison.standard.replaced[at] }
  }

  claim if succeeds {
    every found in result {
      (found.label == :source) == has_source(found.routine, comparison.parts, comparison.findings)
    }
  }

  claim if succeeds and is_ready {
    every found in result {
      has_true_error_alone(comparison.graph, comparison.parts, found, trusted, ported)
    }
  }

  tolerance = comparison.graph.nodes[comparison.graph.answer].stage.tolerance
  findings_of = by_routine(comparison.parts, comparison.findings)
  var labeled = List<RoutineFinding<Name>>()
  for at, routine in comparison.standard.replaced {
    invariant labeled.size == at
    invariant every done, found in labeled { found.routine == comparison.standard.replaced[done] }
    invariant every found in labeled {
      (found.label == :source) == has_source(found.routine, comparison.parts, comparison.findings)
    }

    invariant if is_ready {
      every found in labeled {
        has_true_error_alone(comparison.graph, comparison.parts, found, trusted, ported)
      }
    }

    findings = findings_of.get(routine) else panic("every routine has a stage")
    labeled.push(
      sum_up(routine, findings, comparison.error_alone(routine, trusted, ported), tolerance)
    )
  }

  labeled
}

internal spec fn has_source<Name: Owned>(
  routine: Text,
  parts: [Text],
  findings: [Finding<Name>],
) -> Bool {
  any at, part in parts {
    part == routine and at < findings.size and findings[at].label.is_source
  }
}

fn by_routine<Name: Copy + Owned>(
  parts: [Text],
  findings: [Finding<Name>],
) -> Map<Text, List<Finding<Name>>> {
  proved require findings.size == parts.size
  claim every routine, group in result {
    group.any(finding => finding.label.is_source) == has_source(routine, parts, findings)
  }

  var groups = Map<Text, List<Finding<Name>>>()
  for at, part in parts {
    invariant every done in 0..at { groups.has(parts[done]) }
    invariant every routine, group in groups {
      group.any(finding => finding.label.is_source) == has_source(routine, parts[..at], findings)
    }

    groups.get_or_insert(part, []).push(findings[at])
  }

  groups
}

// `findings` has those of just this routine's stages.
fn sum_up<Name: Copy + Owned>(
  routine: Str,
  findings: [Finding<Name>],
  error_alone: F64,
  answer_tolerance: F64,
) -> RoutineFinding<Name> {
  claim result.routine == routine and identical(result.error_alone, error_alone)
  claim (result.label == :source) == findings.any(finding => finding.label.is_source)
  claim result.label == :source or (result.label == :builds_up) == (error_alone > answer_tolerance)

  sources = findings.count(finding => finding.label.is_source)
  RoutineFinding {
    routine,
    label: label_for(sources, error_alone, answer_tolerance),
    stages: findings.map(finding => finding.stage),
    sources,
    amplifiers: findings.count(finding => finding.label.is_amplifier),
    fragile: findings.count(finding => finding.label == :fragile),
    worst: worst_of(findings),
    error_alone,
  }
}

fn label_for(sources: Size, error_alone: F64, answer_tolerance: F64) -> RoutineLabel {
  if sources > 0 { return :source }
  if error_alone > answer_tolerance { :builds_up } else { :passes_alone }
}

fn worst_of<Name: Copy + Owned>(findings: [Finding<Name>]) -> Finding<Name>? {
  var worst = try findings.find_where(finding => finding.own_error > 0.0)
  for at, finding in findings {
    if finding.own_error > 0.0 and is_worse(finding, findings[worst]) { worst = at }
  }

  findings[worst]
}

// Compares two own errors above 0, each in its own tolerances.
fn is_worse<Name: Owned>(a: Finding<Name>, b: Finding<Name>) -> Bool {
  if counts_as_infinite(b) { return false }
  counts_as_infinite(a) or own_drift(a).is_over(own_drift(b))
}

fn own_drift<Name: Owned>(finding: Finding<Name>) -> Drift {
  Drift { error: finding.own_error, tolerance: finding.tolerance }
}

fn counts_as_infinite<Name: Owned>(finding: Finding<Name>) -> Bool {
  finding.tolerance == 0.0 or not finding.own_error.is_finite()
}
