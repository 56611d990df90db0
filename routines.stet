// Sums up the findings of the stages that are calls of one routine.
import ./crossing { Finding, is_product_over }

// A routine's part in the error. The first that applies is chosen.
pub type RoutineLabel =
  | source     // One of its stages is a source.
  | builds_up  // Its error alone is outside the answer's tolerance.
  | passes_alone

// What the crossing showed about one routine.
pub data RoutineFinding<Name: Owned> {
  routine: Text,
  label: RoutineLabel,
  // In the order that they run.
  stages: List<Name>,
  // How many of those have each label. One that's a source and an amplifier counts as each.
  sources: Size,
  amplifiers: Size,
  fragile: Size,
  // The first stage with the greatest own error, counted in its own tolerances. It's none if every
  // own error is 0.
  worst: Finding<Name>?,
  // The final answer's error when this routine's stages are ported, and all the others are trusted.
  error_alone: F64,
}

// `findings` has those of just this routine's stages.
internal fn sum_up<Name: Copy + Owned>(
  routine: Str,
  findings: [Finding<Name>],
  error_alone: F64,
  answer_tolerance: F64,
) -> RoutineFinding<Name> {
  sources = findings.count(finding => finding.label.is_source)
  RoutineFinding {
    routine,
    label: label_for(sources, error_alone, answer_tolerance),
    stages: findings.map(finding => finding.stage),
    sources,
    amplifiers: findings.count(finding => finding.label.is_amplifier),
    fragile: findings.count(finding => finding.label == :fragile),
    worst: worst_of(findings),
    error_alone,
  }
}

fn label_for(sources: Size, error_alone: F64, answer_tolerance: F64) -> RoutineLabel {
  if sources > 0 { return :source }
  if error_alone > answer_tolerance { :builds_up } else { :passes_alone }
}

fn worst_of<Name: Copy + Owned>(findings: [Finding<Name>]) -> Finding<Name>? {
  var worst = try findings.find_where(finding => finding.own_error > 0.0)
  for at, finding in findings {
    if finding.own_error > 0.0 and is_worse(finding, findings[worst]) { worst = at }
  }

  findings[worst]
}

// Compares two own errors above 0, each in its own tolerances. Dividing would make false ties, by
// rounding or by leaving F64's range.
fn is_worse<Name: Owned>(a: Finding<Name>, b: Finding<Name>) -> Bool {
  if counts_as_infinite(b) { return false }
  counts_as_infinite(a)
    or is_product_over((a.own_error, b.tolerance), (1.0, b.own_error, a.tolerance))
}

fn counts_as_infinite<Name: Owned>(finding: Finding<Name>) -> Bool {
  finding.tolerance == 0.0 or not finding.own_error.is_finite()
}
