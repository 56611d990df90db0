// This file is only here for its proofs. Generic code is proved for the types and functions that
// it's given, so this gives it implementations and distances about which nothing is known.
import ./stagecross {
  Graph, Options, Report, RoutineReport, Stage, compare, compare_by_routine,
  compare_by_routine_keeping, compare_keeping,
}

pub type Answer = value(Int) | no_result | broke
pub data Broke {}

// A proof can assume only that each of these gives the same answer to the same arguments.
pub port Unknown {
  trusted(name: Int, inputs: [read Int]) pure -> Answer
  ported(name: Int, inputs: [read Int]) pure -> Answer
  routine(name: Int) pure -> Text
}

fn unwrap(answer: Answer) -> Int? fails Broke {
  match answer {
    :value(number) => number
    :no_result => none
    :broke => fail Broke {}
  }
}

fn look_up(expected: Int, actual: Int, distances: Map<(Int, Int), F64>) -> F64 {
  distances.get((expected, actual)) else F64.nan()
}

pub fn stage_with_any_distance(
  name: Int,
  inputs: List<Int>,
  distances: Map<(Int, Int), F64>,
  tolerance: F64,
) -> Stage<Int, Int> {
  Stage { name, inputs, distance: look_up(_, _, distances), tolerance }
}

pub fn compare_any(stages: [Stage<Int, Int>], answer: Int, options: Options) -> Report<Int> {
  claim terminates

  compare(
    Graph.new(stages, answer),
    (name, inputs) => unwrap(Unknown.trusted(name, inputs)),
    (name, inputs) => unwrap(Unknown.ported(name, inputs)),
    options,
  )
}

pub fn compare_any_by_routine(
  stages: [Stage<Int, Int>],
  answer: Int,
  options: Options,
) -> RoutineReport<Int> {
  claim terminates

  compare_by_routine(
    Graph.new(stages, answer),
    name => Unknown.routine(name),
    (name, inputs) => unwrap(Unknown.trusted(name, inputs)),
    (name, inputs) => unwrap(Unknown.ported(name, inputs)),
    options,
  )
}

pub fn compare_any_keeping(
  stages: [Stage<Int, Int>],
  answer: Int,
  keep: [Int],
  options: Options,
) -> Report<Int> {
  claim terminates

  compare_keeping(
    Graph.new(stages, answer),
    keep,
    (name, inputs) => unwrap(Unknown.trusted(name, inputs)),
    (name, inputs) => unwrap(Unknown.ported(name, inputs)),
    options,
  )
}

pub fn compare_any_by_routine_keeping(
  stages: [Stage<Int, Int>],
  answer: Int,
  keep: [Text],
  options: Options,
) -> RoutineReport<Int> {
  claim terminates

  compare_by_routine_keeping(
    Graph.new(stages, answer),
    name => Unknown.routine(name),
    keep,
    (name, inputs) => unwrap(Unknown.trusted(name, inputs)),
    (name, inputs) => unwrap(Unknown.ported(name, inputs)),
    options,
  )
}
