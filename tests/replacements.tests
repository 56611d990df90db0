import stagecross {
  Graph, Options, Replacement, RoutineReplacement, Stage, compare, compare_by_routine,
}
import stagecross/distances
import ./helpers {
  Sum, chain_of, compare_routines, compare_sums, graph_of, numbered_chain, ported_sum, sets,
  total_of, trusted_sum,
}

test "a port that passes needs no replacement, even if it has sources" {
  report = compare_sums(total_of([4.0, -4.0]))
  expect report.passes() and report.sources() == ["a", "b"] and report.replacements.is_empty()
}

test "a set holds the stages that are needed, with the errors that were measured" {
  expect compare_sums(total_of([4.0, 0.25, 8.0])).replacements
    == [Replacement<Text> { stages: ["a", "c"], answer_error: 0.25, put_back_errors: [4.25, 8.25] }]
}

test "a source that doesn't harm the answer isn't replaced" {
  report = compare_sums([
    Sum { name: "damped", bias: 64.0 },
    Sum { name: "harmful", bias: 2.0 },
    Sum { name: "plot", terms: [("harmful", 1.0)], bias: 99.0 },
    Sum { name: "answer", terms: [("damped", 0.0), ("harmful", 1.0)] },
  ])

  expect report.sources() == ["damped", "harmful", "plot"] and sets(report) == [["harmful"]]
}

test "a stage within tolerance is replaced if its error is magnified" {
  report = compare_sums([Sum { name: "a", bias: 0.25 }, Sum { name: "b", terms: [("a", 16.0)] }])
  expect report.sources().is_empty() and sets(report) == [["a"]]
}

test "a stage that gives no result is replaced" {
  sums = total_of([0.0, 0.0])
  report = compare(graph_of(sums), (_, _) => 0.0, (name, _) => if name == "b" { none } else { 0.0 })
  expect sets(report) == [["b"]] and report.replacements[0].put_back_errors == [F64.infinity()]
}

// Stages can go back only in the order c, b, a, which is the opposite of how they are tried.
test "a stage is tried again after another has been put back" {
  sums = total_of([2.0, 4.0, 8.0, 16.0])
  report = compare(
    graph_of(sums),
    (name, inputs) => verdict_on(trusted_sum(sums, name, inputs)),
    (name, inputs) => if name == "z" {
      verdict_on(inputs.sum(x => x))
    } else {
      ported_sum(sums, name, inputs)
    },
  )

  expect sets(report) == [["d"]]
}

fn verdict_on(total: F64) -> F64 {
  if [0.0, 8.0, 12.0, 14.0].has(total) { 0.0 } else { 99.0 }
}

test "each way to mend the answer is proposed, smallest first" {
  report = compare_sums(total_of([0.25, 0.25, 0.375, 0.625]))
  expect sets(report) == [["d"], ["b", "c"], ["a", "c"], ["a", "b"]] and not report.stopped_early
}

test "a smaller set goes first even if it's found later" {
  sums = [
    Sum { name: "a", bias: 0.875 },
    Sum { name: "b", bias: 0.375, tolerance: 0.25 },
    Sum { name: "c", bias: 0.375, tolerance: 0.25 },
    Sum { name: "answer", terms: [("a", 1.0), ("b", 1.0), ("c", 1.0)] },
  ]

  expect sets(compare_sums(sums, Options { max_replacements: 1 })) == [["b", "c"]]
  expect sets(compare_sums(sums)) == [["a"], ["b", "c"]]
}

test "if replacing the sources is enough, the first set found has only sources" {
  // If stages were only put back by halves, "d" would go back with "c", which partly cancels it.
  sums = total_of([0.75, 0.75, -0.75, 1.25])
  expect sets(compare_sums(sums, Options { max_replacements: 1 })) == [["d"]]
}

test "of two stages that would each do, the one that uses more of its tolerance is found first" {
  tight = each(0.5, 0.0, -0.0)
  sums = [
    Sum { name: "tight", bias: 0.625, tolerance: tight },
    Sum { name: "loose", bias: 0.875, tolerance: 0.75 },
    Sum { name: "answer", terms: [("tight", 1.0), ("loose", 1.0)] },
  ]

  expect sets(compare_sums(sums, Options { max_replacements: 1 })) == [["tight"]]
}

test "by default the search stops at 5 sets or 100 attempts" {
  many_sets = compare_sums(total_of(List.filled(9, 0.125)))
  expect many_sets.replacements.size == 5 and many_sets.stopped_early

  // One attempt finds the only set, and then there's one for each of its stages.
  expect not compare_sums(chain_of(List.filled(99, 2.0))).stopped_early
  expect compare_sums(chain_of(List.filled(100, 2.0))).stopped_early
}

test "no attempt is made twice" {
  // Any three of the six can stay ported, and there are 57 ways to keep up to four.
  options = Options { max_replacements: 100, max_attempts: 57 }
  report = compare_sums(total_of(List.filled(6, 0.3125)), options)
  expect report.replacements.size == 20 and not report.stopped_early
}

test "a limit stops the search, and the report says so" {
  sums = total_of([0.5, 0.5, 0.5])
  expect sets(compare_sums(sums)).size == 3

  options = each(Options { max_replacements: 1 }, Options { max_attempts: 1 })
  report = compare_sums(sums, options)
  expect sets(report) == [["c"]] and report.stopped_early
}

test "one wrong stage in a long chain is found in few runs" {
  size = 1024
  var trusted_calls = 0, ported_calls = 0
  report = compare(
    numbered_chain(size, name => if name == size - 1 { 0.125 } else { 1.0 }),
    (_, inputs) => {
      trusted_calls += 1
      inputs.sum(x => x)
    },
    (name, inputs) => {
      ported_calls += 1
      inputs.sum(x => x) + if name == 300 { 0.5 } else { 0.0 }
    },
  )

  expect report.sources().is_empty()
  expect report.replacements.map(replacement => replacement.stages) == [[300]]
  expect trusted_calls + ported_calls <= size * 25
}

fn gathered(name: Str, inputs: [read List<F64>], fraction: F64) -> List<F64> {
  match name {
    "pressure" => [101_325.0]
    "fraction" => [fraction]
    else => inputs[0] + inputs[1]
  }
}

// The end of the report on a port that has 40 for a fraction of 0.4.
fn verdict_on_gathered(take distance: fn(List<F64>, List<F64>) -> F64) -> Text {
  pressure = Stage<Text, List<F64>> { name: "pressure", distance, tolerance: 0.001 }
  stages = [
    pressure,
    Stage { ..pressure, name: "fraction" },
    Stage { ..pressure, name: "both", inputs: ["pressure", "fraction"] },
  ]

  report = compare(
    Graph.new(stages, "both"),
    (name, inputs) => gathered(name, inputs, 0.4),
    (name, inputs) => gathered(name, inputs, 40.0),
  )

  "{report}".lines()[5..].join("\n")
}

test "a small final number that's wrong isn't hidden by a large one" {
  expect verdict_on_gathered(distances.relative_by_item) == """
    The answer is off by 99, which is outside its tolerance of 0.001.
    With trusted fraction, it's off by 0.
    """

  // This distance divides by the largest item, so it isn't the one for gathering final numbers.
  expect verdict_on_gathered(distances.largest_relative)
    == "The answer is off by 0.000391, which is within its tolerance of 0.001."
}

// The first two stages change units together, and z has a slip.
fn journey(name: Str, inputs: [read F64], is_ported: Bool) -> F64 {
  match name {
    "km" => if is_ported { 5000.0 } else { 5.0 }
    "t" => if is_ported { inputs[0] / 500.0 } else { 2.0 * inputs[0] }
    else => inputs[0] + if is_ported { 4.0 } else { 1.0 }
  }
}

test "a stage that mends the answer alone is proposed alone" {
  graph = graph_of([
    Sum { name: "km" },
    Sum { name: "t", terms: [("km", 1.0)] },
    Sum { name: "z", terms: [("t", 1.0)] },
  ])

  options = each(Options {}, Options { max_replacements: 1, max_attempts: 1 })
  by_stage = compare(
    graph,
    (name, inputs) => journey(name, inputs, is_ported: false),
    (name, inputs) => journey(name, inputs, is_ported: true),
    options,
  )

  by_routine = compare_by_routine(
    graph,
    name => name,
    (name, inputs) => journey(name, inputs, is_ported: false),
    (name, inputs) => journey(name, inputs, is_ported: true),
    options,
  )

  expect by_stage.replacements
    == [Replacement<Text> { stages: ["z"], answer_error: 0.0, put_back_errors: [3.0] }]
  expect by_routine.replacements
    == [RoutineReplacement { routines: ["z"], answer_error: 0.0, put_back_errors: [3.0] }]
}

test "of a set's stages that each mend the answer alone, the first in running order is proposed" {
  sums = total_of([4.0, 4.0, -4.0])
  options = Options { max_replacements: 1, max_attempts: 1 }
  expect compare_sums(sums, options).replacements
    == [Replacement<Text> { stages: ["a"], answer_error: 0.0, put_back_errors: [4.0] }]
  expect compare_routines(sums, ["a", "b", "c", "z"], options).replacements
    == [RoutineReplacement { routines: ["a"], answer_error: 0.0, put_back_errors: [4.0] }]
}
