// Small calculations on numbers, in which each stage is a weighted sum of its inputs.
import stagecross {
  Graph, Label, Options, Report, RoutineReport, Stage, compare, compare_by_routine,
  compare_by_routine_keeping, compare_keeping,
}
import stagecross/distances

// The ported stage adds `bias` to what the trusted one gives.
pub data Sum { name: Text, terms: List<(Text, F64)> = [], bias: F64 = 0.0, tolerance: F64 = 1.0 }

// "a" to "z", and then "aa" and so on.
fn name_at(at: Size) -> Text { "{Char(u8(97 + at % 26))}".repeat(1 + at / 26) }

// Stages named "a", "b" and so on, with these biases, and "z", which adds them up.
pub fn total_of(biases: [F64]) -> List<Sum> {
  sums = List.filled_by(biases.size, at => Sum { name: name_at(at), bias: biases[at] })
  sums + [Sum { name: "z", terms: sums.map(sum => (sum.name, 1.0)) }]
}

// Stages named "a", "b" and so on, with these biases. Each copies the one before.
pub fn chain_of(biases: [F64], tolerance: F64 = 1.0) -> List<Sum> {
  List.filled_by(biases.size, at => Sum {
    name: name_at(at),
    terms: if at == 0 { [] } else { [(name_at(at - 1), 1.0)] },
    bias: biases[at],
    tolerance,
  })
}

// Stages named from 0 up, each of which takes the one before. The last is the answer.
pub fn numbered_chain(size: Size, tolerance_of: fn(Int) -> F64) -> Graph<Int, F64> {
  stages = List.filled_by(size, name => Stage<Int, F64> {
    name,
    inputs: if name == 0 { [] } else { [name - 1] },
    distance: distances.absolute,
    tolerance: tolerance_of(name),
  })

  Graph.new(stages, size - 1) catch e { panic("{e}") }
}

// The answer is the last stage, unless one is named "answer".
pub fn graph_of(sums: [Sum]) -> Graph<Text, F64> {
  stages = sums.map(sum => Stage<Text, F64> {
    name: sum.name,
    inputs: sum.terms.map(((input, _)) => input),
    distance: distances.absolute,
    tolerance: sum.tolerance,
  })

  answer = sums.find_where(sum => sum.name == "answer") else sums.size - 1
  Graph.new(stages, sums[answer].name) catch e { panic("{e}") }
}

pub fn trusted_sum(sums: [Sum], name: Str, inputs: [read F64]) -> F64 {
  var total = 0.0
  for at, (_, weight) in named(sums, name).terms { total += weight * inputs[at] }
  total
}

pub fn ported_sum(sums: [Sum], name: Str, inputs: [read F64]) -> F64 {
  trusted_sum(sums, name, inputs) + named(sums, name).bias
}

pub fn never_run(name: Text, _inputs: [read F64]) -> F64? { panic("{name} was run") }

fn named(sums: [Sum], name: Str) -> read Sum {
  from sums

  sums.first_where(sum => sum.name == name) else panic("every stage comes from sums")
}

pub fn compare_sums(sums: [Sum], options: Options = Options {}) -> Report<Text> {
  compare(
    graph_of(sums),
    (name, inputs) => trusted_sum(sums, name, inputs),
    (name, inputs) => ported_sum(sums, name, inputs),
    options,
  )
}

pub fn compare_sums_keeping(
  sums: [Sum],
  keep: [Text],
  options: Options = Options {},
) -> Report<Text> {
  compare_keeping(
    graph_of(sums),
    keep,
    (name, inputs) => trusted_sum(sums, name, inputs),
    (name, inputs) => ported_sum(sums, name, inputs),
    options,
  )
}

pub fn labels(report: Report<Text>) -> List<Label> { report.findings.map(finding => finding.label) }

pub fn sets(report: Report<Text>) -> List<List<Text>> {
  report.replacements.map(replacement => replacement.stages)
}

// `routines` has the routine of each of `sums`.
pub fn compare_routines(
  sums: [Sum],
  routines: [Str],
  options: Options = Options {},
) -> RoutineReport<Text> {
  compare_by_routine(
    graph_of(sums),
    name => routines[sums.find_where(sum => sum.name == name) else panic("it's one of sums")],
    (name, inputs) => trusted_sum(sums, name, inputs),
    (name, inputs) => ported_sum(sums, name, inputs),
    options,
  )
}

// Each stage is its own routine.
pub fn compare_routines_keeping(
  sums: [Sum],
  keep: [Text],
  options: Options = Options {},
) -> RoutineReport<Text> {
  compare_by_routine_keeping(
    graph_of(sums),
    name => name,
    keep,
    (name, inputs) => trusted_sum(sums, name, inputs),
    (name, inputs) => ported_sum(sums, name, inputs),
    options,
  )
}
