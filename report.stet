// What a comparison found.
import printf
import unicode
import ./crossing { Finding }
import ./routines { RoutineFinding }

const usual_digits = 3
const all_digits = 17  // These are enough to tell any two F64s apart.

pub data Report<Name: Copy + Owned + Shown> {
  // A finding for each stage, in the order that they run.
  findings: List<Finding<Name>>,
  // The finding for the stage that gives the final answer.
  answer: Finding<Name>,
  // Ways to bring the final answer within tolerance, smallest first. There are none if it already
  // is.
  replacements: List<Replacement<Name>>,
  // Whether a limit in Options ended the search for more of those.
  stopped_early: Bool,
  // The stages that the caller kept ported, in the order that they run.
  kept: List<Name> = [],
}

// Whether the ported pipeline's final answer is within tolerance as it stands.
pub fn Report.passes(self) -> Bool { @answer.total_error <= @answer.tolerance }

// The stages that introduce error.
pub fn Report.sources(self) -> List<Name> {
  claim every finding in @findings {
    if finding.label.is_source {
      any name in result { identical(name, finding.stage) }
    }
  }

  claim every name in result {
    any finding in @findings { finding.label.is_source and identical(name, finding.stage) }
  }

  @findings.filter(finding => finding.label.is_source).map(finding => finding.stage)
}

// The stages that magnify the error that they're given.
pub fn Report.amplifiers(self) -> List<Name> {
  claim every finding in @findings {
    if finding.label == :amplifier or finding.label == :source_and_amplifier {
      any name in result { identical(name, finding.stage) }
    }
  }

  claim every name in result {
    any finding in @findings {
      (finding.label == :amplifier or finding.label == :source_and_amplifier)
        and identical(name, finding.stage)
    }
  }

  @findings.filter(finding => finding.label.is_amplifier).map(finding => finding.stage)
}

// With the trusted versions of these stages, and the ported versions of the rest, the final answer
// is within tolerance. If any one of them is put back, it isn't.
pub data Replacement<Name: Owned> {
  // In the order that they run.
  stages: List<Name>,
  // The final answer's distance from the trusted one.
  answer_error: F64,
  // For each of `stages`, what that distance was with just that stage put back.
  put_back_errors: List<F64>,
}

// What a comparison by routine found.
pub data RoutineReport<Name: Key + Copy + Owned + Shown> {
  // These two are just as in a Report.
  findings: List<Finding<Name>>,
  answer: Finding<Name>,
  // A finding for each routine, in the order that their first stages run.
  routines: List<RoutineFinding<Name>>,
  // Ways to bring the final answer within tolerance, fewest routines first. There are none if it
  // already is.
  replacements: List<RoutineReplacement>,
  // Whether a limit in Options ended the search for more of those.
  stopped_early: Bool,
  // The routines that the caller kept ported, in the order of `routines`.
  kept: List<Text> = [],
}

// Whether the ported pipeline's final answer is within tolerance as it stands.
pub fn RoutineReport.passes(self) -> Bool { @answer.total_error <= @answer.tolerance }

// With the trusted versions of all these routines' stages, and the ported versions of the rest, the
// final answer is within tolerance. If any one whole routine is put back, it isn't.
pub data RoutineReplacement {
  // In the order that their first stages run.
  routines: List<Text>,
  // The final answer's distance from the trusted one.
  answer_error: F64,
  // For each of `routines`, what that distance was with just that routine put back.
  put_back_errors: List<F64>,
}

table Column | align: unicode.Align {
  stage      | :left
  routine    | :left
  label      | :left
  worst      | :left
  stages     | :right
  sources    | :right
  amplifiers | :right
  fragile    | :right
  tolerance  | :right
  own        | :right
  inherited  | :right
  total      | :right
  gain       | :right
  alone      | :right
}

const stage_columns: List<Column> = [:stage, :label, :tolerance, :own, :inherited, :total, :gain]

const routine_columns: List<Column> = [
  :routine,
  :label,
  :stages,
  :sources,
  :amplifiers,
  :fragile,
  :worst,
  :tolerance,
  :own,
  :alone,
]

Report<Name: Copy + Owned + Shown> is Shown {
  fn text(self) -> Text {
    digits = fewest_digits(@answer.tolerance, errors_of(@answer))
    sets = @replacements.map(found => (found.stages[..], found.answer_error))
    table_of(stage_columns, @findings.map(row_for))
      + ending(@answer, @passes(), @kept, sets, @stopped_early, digits)
  }
}

RoutineReport<Name: Key + Copy + Owned + Shown> is Shown {
  fn text(self) -> Text {
    // The answer's tolerance is also that of every error alone.
    errors = errors_of(@answer) + @routines.map(routine => @error_alone(routine))
    digits = fewest_digits(@answer.tolerance, errors)
    sets = @replacements.map(found => (found.routines[..], found.answer_error))
    table_of(routine_columns, @routines.map(routine => @row_for(routine, answer_digits: digits)))
      + ending(@answer, @passes(), @kept, sets, @stopped_early, digits)
  }
}

fn table_of(columns: [Column], take rows: List<List<Text>>) -> Text {
  rows.insert(0, columns.map(column => "{column.name}"))
  unicode.format_table(rows, columns.map(column => column.align))
}

// The lines below a table: the verdict, what was kept, each set with the answer's error, and
// whether there may be more.
fn ending<Name: Owned, Part: Shown>(
  answer: Finding<Name>,
  passes: Bool,
  kept: [Part],
  sets: [([Part], F64)],
  stopped_early: Bool,
  digits: Size,
) -> Text {
  verdict = if passes { "within" } else { "outside" }
  error = number(answer.total_error, digits)
  tolerance = number(answer.tolerance, digits)
  var out = "\nThe answer is off by {error}, which is {verdict} its tolerance of {tolerance}."
  if not kept.is_empty() { out.add("\nKept ported: {joined(kept, ", ")}.") }
  for (parts, answer_error) in sets {
    out.add("\nWith trusted {joined(parts, " + ")}, it's off by {number(answer_error, digits)}.")
  }

  if stopped_early {
    out.add("\nThe search reached a limit, so there may be other sets.")
  }

  out
}

// Shows each name as a table does, which replaces or drops the characters that could break a line.
fn joined<Part: Shown>(names: [Part], separator: Str) -> Text {
  names.map(name => "{unicode.format_table([["{name}"]], []).trim_suffix("\n")}").join(separator)
}

fn row_for<Name: Owned + Shown>(finding: Finding<Name>) -> List<Text> {
  digits = fewest_digits(finding.tolerance, errors_of(finding))
  [
    "{finding.stage}",
    finding.label.name.replace("_", " "),
    number(finding.tolerance, digits),
    number(finding.own_error, digits),
    number(finding.on_drift?.inherited_error, digits),
    number(finding.total_error, digits),
    number(finding.on_drift?.gain),
  ]
}

fn RoutineReport.row_for(self, routine: RoutineFinding<Name>, answer_digits: Size) -> List<Text> {
  counts = [routine.stages.size, routine.sources, routine.amplifiers, routine.fragile]
  [routine.routine, routine.label.name.replace("_", " ")]
    + counts.map(count => "{count}")
    + @cells_for_worst(routine.worst, answer_digits)
    + [@error_alone(routine).text(answer_digits)]
}

fn RoutineReport.cells_for_worst(self, finding: Finding<Name>?, answer_digits: Size) -> List<Text> {
  worst = finding else return ["-", "-", "-"]
  digits = if worst.stage == @answer.stage {
    answer_digits
  } else {
    fewest_digits(worst.tolerance, errors_of(worst))
  }

  ["{worst.stage}", number(worst.tolerance, digits), number(worst.own_error, digits)]
}

// An error that a reader will hold against a tolerance. It's printed with as many digits as that
// is, unless it has its own.
data PrintedError { size: F64, own_digits: Size? = none }

fn PrintedError.text(self, digits: Size) -> Text { number(@size, @own_digits else digits) }

fn errors_of<Name: Owned>(finding: Finding<Name>) -> List<PrintedError> {
  sizes: List<F64?> = [finding.own_error, finding.on_drift?.inherited_error, finding.total_error]
  sizes.filter_map(size => PrintedError { size: try size })
}

fn RoutineReport.error_alone(self, routine: RoutineFinding<Name>) -> PrintedError {
  error = PrintedError { size: routine.error_alone }
  PrintedError { ..error, own_digits: fewest_digits(@answer.tolerance, [error]) }
}

// The fewest digits at which no error that's out of tolerance looks equal to the tolerance. Numbers
// that look different can look equal again with one more digit, so the errors are tried together.
fn fewest_digits(tolerance: F64, errors: [PrintedError]) -> Size {
  too_large = errors.filter(error => error.size > tolerance)
  for digits in usual_digits..all_digits {
    if too_large.all(error => error.text(digits) != number(tolerance, digits)) { return digits }
  }

  all_digits
}

fn number(value: F64?, digits: Size = usual_digits) -> Text {
  printf.format_double(value else return "-", 'g', digits)
}
