// This file is only here for its proofs. Generic code is proved for the types and functions that
// it's given, so this gives it implementations and distances about which nothing is known.
import ./stagecross {
  Graph, KeepError, Options, Report, RoutineReport, Stage, compare, compare_by_routine,
  compare_by_routine_keeping, compare_keeping,
}

pub type Answer = value(Int) | no_result | broke
pub data Broke {}

// A proof can assume only that each of these gives the same answer to the same arguments.
pub port Unknown {
  trusted(name: Int, inputs: [read Int]) pure -> Answer
  ported(name: Int, inputs: [read Int]) pure -> Answer
  routine(name: Int) pure -> Text
}

fn routine_of(name: Int) -> Text { Unknown.routine(name) }

fn by_trusted(name: Int, inputs: [read Int]) -> Int? fails Broke {
  unwrap(Unknown.trusted(name, inputs))
}

fn by_ported(name: Int, inputs: [read Int]) -> Int? fails Broke {
  unwrap(Unknown.ported(name, inputs))
}

fn unwrap(answer: Answer) -> Int? fails Broke {
  match answer {
    :value(number) => number
    :no_result => none
    :broke => fail Broke {}
  }
}

fn look_up(expected: Int, actual: Int, distances: Map<(Int, Int), F64>) -> F64 {
  distances.get((expected, actual)) else F64.nan()
}

pub fn stage_with_any_distance(
  name: Int,
  inputs: List<Int>,
  distances: Map<(Int, Int), F64>,
  tolerance: F64,
) -> Stage<Int, Int> {
  Stage { name, inputs, distance: look_up(_, _, distances), tolerance }
}

pub fn compare_any(stages: [Stage<Int, Int>], answer: Int, options: Options) -> Report<Int> {
  claim terminates

  compare(Graph.new(stages, answer), by_trusted, by_ported, options)
}

pub fn compare_any_by_routine(
  stages: [Stage<Int, Int>],
  answer: Int,
  options: Options,
) -> RoutineReport<Int> {
  claim terminates

  compare_by_routine(Graph.new(stages, answer), routine_of, by_trusted, by_ported, options)
}

pub fn compare_any_keeping(
  stages: [Stage<Int, Int>],
  answer: Int,
  keep: [Int],
  options: Options,
) -> Report<Int> {
  claim terminates

  compare_keeping(Graph.new(stages, answer), keep, by_trusted, by_ported, options)
}

pub fn compare_any_by_routine_keeping(
  stages: [Stage<Int, Int>],
  answer: Int,
  keep: [Text],
  options: Options,
) -> RoutineReport<Int> {
  claim terminates

  compare_by_routine_keeping(
    Graph.new(stages, answer),
    routine_of,
    keep,
    by_trusted,
    by_ported,
    options,
  )
}

// If a set that's proposed with no list has nothing in `keep`, then that list gets a set too.
pub proof fn keeping_loses_no_set(graph: Graph<Int, Int>, keep: [Int], options: Options) {
  claim if compare_keeping(
    graph, keep, by_trusted, by_ported, options,
  ) fails KeepError.no_set_found {
    if compare_keeping(graph, [], by_trusted, by_ported, options) returns plain {
      every found in plain.replacements {
        any name in found.stages { keep.has(name) }
      }
    }
  }
}

pub proof fn keeping_loses_no_set_of_routines(
  graph: Graph<Int, Int>,
  keep: [Text],
  options: Options,
) {
  claim if compare_by_routine_keeping(
    graph, routine_of, keep, by_trusted, by_ported, options,
  ) fails KeepError.no_set_found {
    if compare_by_routine_keeping(
      graph,
      routine_of,
      [],
      by_trusted,
      by_ported,
      options,
    ) returns plain {
      every found in plain.replacements {
        any name in found.routines { keep.has(name) }
      }
    }
  }
}
