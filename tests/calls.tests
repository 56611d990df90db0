// What `compare` does with the functions and results that it's given.
import stagecross { CompareError, Graph, Stage, compare, compare_by_routine }
import ./helpers { Sum, graph_of, never_run, ported_sum, total_of, trusted_sum }

data Crashed {}

// Both implementations report each call to this port, which says whether that call crashes.
port Fuse {
  blows(name: Str) -> Bool
}

type FakeFuse { ticks: Int = 0, blows_at: Int }

FakeFuse is Fuse {
  fn blows(edit self, _name: Str) -> Bool {
    @ticks += 1
    @ticks == @blows_at
  }
}

// This takes every kind of run: the answer inherits too much from two inputs, and has two sets.
const sums = total_of([0.75, 0.75])

fn compare_with_fuse() {
  _ = compare(
    graph_of(sums),
    (name, inputs) => if Fuse.blows(name) {
      fail Crashed {}
    } else {
      trusted_sum(sums, name, inputs)
    },
    (name, inputs) => if Fuse.blows(name) {
      fail Crashed {}
    } else {
      ported_sum(sums, name, inputs)
    },
  )
}

test "a failure at any call ends the comparison there" {
  var whole = FakeFuse { blows_at: 0 }
  with Fuse = edit whole { compare_with_fuse() }
  expect whole.ticks > 4 * sums.size + 2

  for call in 1..=whole.ticks {
    var fuse = FakeFuse { blows_at: call }
    with Fuse = edit fuse { expect compare_with_fuse() fails Crashed {} }
    expect fuse.ticks == call
  }
}

fn compare_routines_with_fuse() {
  _ = compare_by_routine(
    graph_of(sums),
    name => if name == "a" { "first" } else { "rest" },
    (name, inputs) => if Fuse.blows(name) {
      fail Crashed {}
    } else {
      trusted_sum(sums, name, inputs)
    },
    (name, inputs) => if Fuse.blows(name) {
      fail Crashed {}
    } else {
      ported_sum(sums, name, inputs)
    },
  )
}

test "a failure at any call ends a comparison by routine there" {
  var whole = FakeFuse { blows_at: 0 }
  with Fuse = edit whole { compare_routines_with_fuse() }
  expect whole.ticks > 4 * sums.size + 2

  for call in 1..=whole.ticks {
    var fuse = FakeFuse { blows_at: call }
    with Fuse = edit fuse { expect compare_routines_with_fuse() fails Crashed {} }
    expect fuse.ticks == call
  }
}

fn negative_at(expected: F64, actual: F64, odd_one: F64) -> F64 {
  if actual == odd_one { -1e-300 } else { (expected - actual).abs() }
}

test "a distance that's even slightly negative is refused, in whichever run it turns up" {
  // Stage "c" gives these in the trusted run, ported on trusted inputs, on drifted inputs, on one
  // of those alone, and in the ported pipeline. Only a mixed run passes 2 on to the answer.
  (at_fault, odd_one) = each(("c", each(0.0, 16.0, 6.0, 2.0, 22.0)), ("answer", 2.0))
  links: List<(Text, List<Text>)> = [("a", []), ("b", []), ("c", ["a", "b"]), ("answer", ["c"])]
  stages = links.map(((name, inputs)) => Stage<Text, F64> {
    name,
    inputs,
    distance: negative_at(_, _, if name == at_fault { odd_one } else { 99.0 }),
    tolerance: 1.0,
  })

  expect compare(
    Graph.new(stages, "answer"),
    (_, inputs) => inputs.sum(x => x),
    (name, inputs) => inputs.sum(x => x) + match name {
      "a" => 2.0
      "b" => 4.0
      "c" => 16.0
      else => 0.0
    },
  ) fails CompareError.negative_distance(at_fault)
}

fn without_plot(name: Text, _inputs: [read F64]) -> F64? {
  if name == "plot" { none } else { 0.0 }
}

test "a trusted stage has to give a result, even if the answer doesn't need it" {
  graph = graph_of([Sum { name: "answer" }, Sum { name: "plot", terms: [("answer", 1.0)] }])
  by_stage = "{compare(graph, without_plot, never_run)}" catch e { "{e}" }
  by_routine = "{compare_by_routine(graph, name => name, without_plot, never_run)}" catch e {
    "{e}"
  }

  expect by_stage == "trusted stage plot gave no result for trusted inputs"
    and by_routine == by_stage
}

unique type Buffer { number: F64 }

fn buffer_gap(expected: Buffer, actual: Buffer) -> F64 { (expected.number - actual.number).abs() }

test "results can be of a type that can't be copied" {
  first = Stage<Int, Buffer> { name: 0, distance: buffer_gap, tolerance: 1.0 }
  report = compare(
    Graph.new([first, Stage { ..first, name: 1, inputs: [0] }], 1),
    (_, inputs) => Buffer { number: inputs.sum(input => input.number) },
    (_, inputs) => Buffer { number: inputs.sum(input => input.number) + 0.75 },
  )

  expect not report.passes() and report.replacements.size == 2
}
