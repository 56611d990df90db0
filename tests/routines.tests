// Comparing by routine.
import stagecross { RoutineReport, compare, compare_by_routine }
import ./helpers { Sum, compare_routines, compare_sums, graph_of }

fn copies(name: Str, input: Str, bias: F64 = 0.0, tolerance: F64 = 1.0) -> Sum {
  Sum { name, terms: [("{input}", 1.0)], bias, tolerance }
}

fn errors_alone(report: RoutineReport<Text>) -> List<(Text, F64)> {
  report.routines.map(found => (found.routine, found.error_alone))
}

fn worst_stages(report: RoutineReport<Text>) -> List<Text> {
  report.routines.map(found => found.worst?.stage else "-")
}

fn account_routine(name: Str) -> Text {
  if name == "f0" { "open" } else if name.starts_with("d") { "deposit" } else { "fee" }
}

fn account_step(name: Str, inputs: [read F64], deposit: F64, fee: F64) -> F64 {
  if name == "f0" {
    0.0
  } else if name.starts_with("d") {
    inputs[0] + deposit
  } else {
    inputs[0] - fee
  }
}

test "a routine whose calls are all within tolerance builds up" {
  var sums: List<Sum> = [Sum { name: "f0" }]
  for k in 1..=100 {
    sums.extend([copies("d{k}", "f{k - 1}"), copies("f{k}", "d{k}")])
  }

  report = compare_by_routine(
    graph_of(sums),
    name => account_routine(name),
    (name, inputs) => account_step(name, inputs, 1.0, 0.5),
    (name, inputs) => account_step(name, inputs, 1.25, if name == "f40" { 2.5 } else { 0.5 }),
  )

  expect report.routines.map(found => found.label) == [:passes_alone, :builds_up, :source]
  expect errors_alone(report) == [("open", 0.0), ("deposit", 25.0), ("fee", 2.0)]
  expect worst_stages(report) == ["-", "d1", "f40"]
  expect report.routines[1].stages == List.filled_by(100, at => "d{at + 1}")
}

test "a routine whose errors cancel is still a source" {
  report = compare_by_routine(
    graph_of([Sum { name: "km" }, copies("t", "km"), copies("z", "t")]),
    name => if name == "z" { "finish" } else { "units" },
    (name, inputs) => match name {
      "km" => 5.0
      "t" => 2.0 * inputs[0]
      else => inputs[0] + 1.0
    },
    (name, inputs) => match name {
      "km" => 5000.0
      "t" => inputs[0] / 500.0
      else => inputs[0] + 4.0
    },
  )

  expect report.routines.map(found => found.label) == [:source, :source]
  expect errors_alone(report) == [("units", 0.0), ("finish", 3.0)]
}

test "routines may feed each other both ways" {
  sums = [Sum { name: "a", bias: 4.0 }, copies("b", "a", -4.0), copies("c", "b", 4.0)]
  report = compare_routines(sums, ["p", "q", "p"])
  expect report.findings == compare_sums(sums).findings and report.answer.total_error == 4.0
  expect errors_alone(report) == [("p", 8.0), ("q", 4.0)] and worst_stages(report) == ["a", "b"]
}

test "a routine that the answer doesn't need is labeled" {
  sums = [
    Sum { name: "a", bias: 3.0, tolerance: 10.0 },
    copies("b", "a", 0.5),
    copies("answer", "b", tolerance: 10.0),
    copies("plot", "answer", 50.0),
    copies("axis", "plot", 0.125, tolerance: 0.0),
  ]

  report = compare_routines(sums, ["r", "r", "r", "draw", "draw"])
  expect report.passes() and report.answer.total_error == 3.5
  expect report.routines.map(found => (found.sources, found.amplifiers)) == [(0, 1), (2, 1)]
  expect errors_alone(report) == [("r", 3.5), ("draw", 0.0)]
    and worst_stages(report) == ["b", "axis"]
}

test "routines that each pass alone can fail together" {
  report = compare_by_routine(
    graph_of([Sum { name: "a" }, copies("b", "a")]),
    name => if name == "a" { "read" } else { "lookup" },
    (name, inputs) => if name == "a" { 2.0 } else { inputs[0] },
    (name, inputs) => {
      if name == "a" { return 2.5 }
      if inputs[0] == inputs[0].floor() { inputs[0] } else { none }
    },
  )

  expect report.answer.total_error == F64.infinity()
  expect report.routines.map(found => found.label) == [:passes_alone, :passes_alone]
  expect errors_alone(report) == [("read", 0.5), ("lookup", 0.0)]
  expect report.routines[1].fragile == 1 and report.routines[1].worst is none
}

// The worst of a routine's stages, which have these own errors and tolerances.
fn worst_among(errors: [(F64, F64)]) -> Text {
  sums = List.filled_by(errors.size, at => Sum {
    name: "{at}",
    terms: if at == 0 { [] } else { [("{at - 1}", 0.0)] },
    bias: errors[at].0,
    tolerance: errors[at].1,
  })

  worst_stages(compare_routines(sums, sums.map(_ => "all")))[0]
}

test "a tie for the worst stage goes to the first, and an error of 0 is never the worst" {
  infinite = (F64.infinity(), 1.0)
  expect worst_among([(1.0, 1.0), (6.0, 3.0), (2.0, 1.0)]) == "1"
  expect worst_among([(9.0, 1.0), (0.5, each(0.0, -0.0)), (7.0, 0.0), infinite]) == "1"
  expect worst_among([(9.0, 1.0), infinite, (7.0, 0.0), infinite]) == "1"
  expect worst_among([(0.0, 0.0), (0.5, 1.0), (0.0, 0.0)]) == "1"
  expect worst_among([(0.0, 0.0), (0.0, 1.0)]) == "-"
}

test "rounding and F64's range don't make a tie for the worst stage" {
  expect worst_among([(1.0 / 3.0, 1.0), (1.0, 3.0)]) == "1"
  expect worst_among([(0.0, 1.0), (1e-300, 1e300), (2e-300, 1e300)]) == "2"
  expect worst_among([(1e300, 1e-300), (2e300, 1e-300)]) == "1"
  expect worst_among([(1e300, 1e-300), (5e-324, 0.0)]) == "1"
}
