// What a comparison found.
import printf
import unicode
import ./crossing { Finding }
import ./routines { RoutineFinding }
import ./search { Replacement, RoutineReplacement }

const usual_digits = 3
const all_digits = 17  // These are enough to tell any two F64s apart.

pub data Report<Name: Copy + Owned + Shown> {
  // A finding for each stage, in the order that they run.
  findings: List<Finding<Name>>,
  // The finding for the stage that gives the final answer.
  answer: Finding<Name>,
  // Ways to bring the final answer within tolerance, smallest first. There are none if it already
  // is.
  replacements: List<Replacement<Name>>,
  // Whether a limit in Options ended the search for more of those.
  stopped_early: Bool,
}

// Whether the ported pipeline's final answer is within tolerance as it stands.
pub fn Report.passes(self) -> Bool { @answer.total_error <= @answer.tolerance }

// The stages that introduce error.
pub fn Report.sources(self) -> List<Name> {
  claim every finding in @findings {
    if finding.label.is_source {
      any name in result { identical(name, finding.stage) }
    }
  }

  claim every name in result {
    any finding in @findings { finding.label.is_source and identical(name, finding.stage) }
  }

  @findings.filter(finding => finding.label.is_source).map(finding => finding.stage)
}

// The stages that magnify the error that they're given.
pub fn Report.amplifiers(self) -> List<Name> {
  claim every finding in @findings {
    if finding.label == :amplifier or finding.label == :source_and_amplifier {
      any name in result { identical(name, finding.stage) }
    }
  }

  claim every name in result {
    any finding in @findings {
      (finding.label == :amplifier or finding.label == :source_and_amplifier)
        and identical(name, finding.stage)
    }
  }

  @findings.filter(finding => finding.label.is_amplifier).map(finding => finding.stage)
}

// A table of the findings, and then the verdict and each replacement set.
Report<Name: Copy + Owned + Shown> is Shown {
  fn text(self) -> Text {
    var rows: List<List<Text>> = [
      ["stage", "label", "tolerance", "own", "inherited", "total", "gain"],
    ]
    for finding in @findings { rows.push(row_for(finding)) }

    var out = unicode.format_table(rows, [:left, :left, :right, :right, :right, :right, :right])
    verdict = if @passes() { "within" } else { "outside" }
    error = number(@answer.total_error, digits_for(@answer))
    out.add("\nThe answer is off by {error}, which is {verdict} tolerance.")
    for replacement in @replacements {
      names = replacement.stages.map(name => as_in_table("{name}")).join(" + ")
      out.add("\nWith trusted {names}, it's off by {number(replacement.answer_error)}.")
    }

    if @stopped_early {
      out.add("\nThe search reached a limit, so there may be other sets.")
    }

    out
  }
}

// What a comparison by routine found.
pub data RoutineReport<Name: Key + Copy + Owned + Shown> {
  // These two are just as in a Report.
  findings: List<Finding<Name>>,
  answer: Finding<Name>,
  // A finding for each routine, in the order that their first stages run.
  routines: List<RoutineFinding<Name>>,
  // Ways to bring the final answer within tolerance, fewest routines first. There are none if it
  // already is.
  replacements: List<RoutineReplacement>,
  // Whether a limit in Options ended the search for more of those.
  stopped_early: Bool,
}

// Whether the ported pipeline's final answer is within tolerance as it stands.
pub fn RoutineReport.passes(self) -> Bool { @answer.total_error <= @answer.tolerance }

// A table replaces or drops the characters that could break its lines.
fn as_in_table(take name: Text) -> Text { unicode.format_table([[name]], []).trim_suffix("\n") }

fn row_for<Name: Owned + Shown>(finding: Finding<Name>) -> List<Text> {
  digits = digits_for(finding)
  [
    "{finding.stage}",
    finding.label.name.replace("_", " "),
    number(finding.tolerance, digits),
    number(finding.own_error, digits),
    number(finding.on_drift?.inherited_error, digits),
    number(finding.total_error, digits),
    number(finding.on_drift?.gain),
  ]
}

// The fewest digits at which no error that's out of tolerance looks equal to the tolerance. Numbers
// that look different can look equal again with one more digit, so the errors are tried together.
fn digits_for<Name: Owned>(finding: Finding<Name>) -> Size {
  errors: List<F64?> = [finding.own_error, finding.on_drift?.inherited_error, finding.total_error]
  too_large = errors.filter(error => error is some(size) and size > finding.tolerance)
  for digits in usual_digits..all_digits {
    if too_large.all(error => number(error, digits) != number(finding.tolerance, digits)) {
      return digits
    }
  }

  all_digits
}

fn number(value: F64?, digits: Size = usual_digits) -> Text {
  printf.format_double(value else return "-", 'g', digits)
}
