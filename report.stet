// What a comparison found.
import ./crossing { Finding }
import ./search { Replacement }

pub data Report<Name: Copy + Owned + Shown> {
  // A finding for each stage, in the order that they run.
  findings: List<Finding<Name>>,
  // The finding for the stage that gives the final answer.
  answer: Finding<Name>,
  // Ways to bring the final answer within tolerance, smallest first. There are none if it already
  // is.
  replacements: List<Replacement<Name>>,
  // Whether a limit in Options ended the search for more of those.
  stopped_early: Bool,
}

// Whether the ported pipeline's final answer is within tolerance as it stands.
pub fn Report.passes(self) -> Bool { @answer.total_error <= @answer.tolerance }

// The stages that introduce error.
pub fn Report.sources(self) -> List<Name> {
  @findings.filter(finding => finding.label.is_source).map(finding => finding.stage)
}

// The stages that magnify the error that they're given.
pub fn Report.amplifiers(self) -> List<Name> {
  @findings.filter(finding => finding.label.is_amplifier).map(finding => finding.stage)
}
