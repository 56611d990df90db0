// Comparing by routine.
import stagecross {
  KeepError, Options, RoutineReplacement, RoutineReport, compare_by_routine,
  compare_by_routine_keeping,
}
import ./helpers { Sum, chain_of, compare_routines, compare_sums, graph_of, never_run }

fn copies(name: Str, input: Str, bias: F64 = 0.0, tolerance: F64 = 1.0) -> Sum {
  Sum { name, terms: [("{input}", 1.0)], bias, tolerance }
}

fn errors_alone(report: RoutineReport<Text>) -> List<(Text, F64)> {
  report.routines.map(found => (found.routine, found.error_alone))
}

fn worst_stages(report: RoutineReport<Text>) -> List<Text> {
  report.routines.map(found => found.worst?.stage else "-")
}

fn sets(report: RoutineReport<Text>) -> List<List<Text>> {
  report.replacements.map(found => found.routines)
}

fn account_routine(name: Str) -> Text {
  if name == "f0" { "open" } else if name.starts_with("d") { "deposit" } else { "fee" }
}

fn account_step(name: Str, inputs: [read F64], deposit: F64, fee: F64) -> F64 {
  if name == "f0" {
    0.0
  } else if name.starts_with("d") {
    inputs[0] + deposit
  } else {
    inputs[0] - fee
  }
}

fn account_sums(steps: Int) -> List<Sum> {
  var sums: List<Sum> = [Sum { name: "f0" }]
  for k in 1..=steps {
    sums.extend([copies("d{k}", "f{k - 1}"), copies("f{k}", "d{k}")])
  }

  sums
}

test "a routine whose calls are all within tolerance builds up" {
  report = compare_by_routine(
    graph_of(account_sums(100)),
    name => account_routine(name),
    (name, inputs) => account_step(name, inputs, 1.0, 0.5),
    (name, inputs) => account_step(name, inputs, 1.25, if name == "f40" { 2.5 } else { 0.5 }),
  )

  expect "{report}" == """
    routine  label         stages  sources  amplifiers  fragile  worst  tolerance   own  alone
    open     passes alone       1        0           0        0  -              -     -      0
    deposit  builds up        100        0           0        0  d1             1  0.25     25
    fee      source           100        1           0        0  f40            1     2      2

    The answer is off by 23, which is outside its tolerance of 1.
    With trusted deposit + fee, it's off by 0.
    """

  expect report.routines.map(found => found.label) == [:passes_alone, :builds_up, :source]
  expect errors_alone(report) == [("open", 0.0), ("deposit", 25.0), ("fee", 2.0)]
  expect worst_stages(report) == ["-", "d1", "f40"]
  expect report.routines[1].stages == List.filled_by(100, at => "d{at + 1}")
  expect report.replacements == [
    RoutineReplacement {
      routines: ["deposit", "fee"],
      answer_error: 0.0,
      put_back_errors: [25.0, 2.0],
    },
  ]
}

test "a routine whose errors cancel is still a source" {
  report = compare_by_routine(
    graph_of([Sum { name: "km" }, copies("t", "km"), copies("z", "t")]),
    name => if name == "z" { "finish" } else { "units" },
    (name, inputs) => match name {
      "km" => 5.0
      "t" => 2.0 * inputs[0]
      else => inputs[0] + 1.0
    },
    (name, inputs) => match name {
      "km" => 5000.0
      "t" => inputs[0] / 500.0
      else => inputs[0] + 4.0
    },
  )

  expect report.routines.map(found => found.label) == [:source, :source]
  expect errors_alone(report) == [("units", 0.0), ("finish", 3.0)]
  expect sets(report) == [["finish"]]
}

test "routines may feed each other both ways" {
  sums = chain_of([4.0, -4.0, 4.0])
  report = compare_routines(sums, ["p", "q", "p"])
  expect report.findings == compare_sums(sums).findings and report.answer.total_error == 4.0
  expect errors_alone(report) == [("p", 8.0), ("q", 4.0)] and worst_stages(report) == ["a", "b"]

  // Replacing just the stage c would pass, but that's only some of a routine.
  expect report.replacements
    == [RoutineReplacement { routines: ["p", "q"], answer_error: 0.0, put_back_errors: [8.0, 4.0] }]
}

test "a routine that the answer doesn't need is labeled" {
  sums = [
    Sum { name: "a", bias: 3.0, tolerance: 10.0 },
    copies("b", "a", 0.5),
    copies("answer", "b", tolerance: 10.0),
    copies("plot", "answer", 50.0),
    copies("axis", "plot", 0.125, tolerance: 0.0),
  ]

  report = compare_routines(sums, ["r", "r", "r", "draw", "draw"])
  expect report.passes() and report.answer.total_error == 3.5 and report.replacements.is_empty()
  expect report.routines.map(found => (found.sources, found.amplifiers)) == [(0, 1), (2, 1)]
  expect errors_alone(report) == [("r", 3.5), ("draw", 0.0)]
    and worst_stages(report) == ["b", "axis"]
  expect "{report}" == """
    routine  label         stages  sources  amplifiers  fragile  worst  tolerance    own  alone
    r        passes alone       3        0           1        0  b              1    0.5    3.5
    draw     source             2        2           1        0  axis           0  0.125      0

    The answer is off by 3.5, which is within its tolerance of 10.
    """
}

test "routines that each pass alone can fail together" {
  report = compare_by_routine(
    graph_of(chain_of([0.0, 0.0])),
    name => if name == "a" { "read" } else { "lookup" },
    (name, inputs) => if name == "a" { 2.0 } else { inputs[0] },
    (name, inputs) => {
      if name == "a" { return 2.5 }
      if inputs[0] == inputs[0].floor() { inputs[0] } else { none }
    },
  )

  expect report.answer.total_error == F64.infinity()
  expect report.routines.map(found => found.label) == [:passes_alone, :passes_alone]
  expect errors_alone(report) == [("read", 0.5), ("lookup", 0.0)]
  expect report.routines[1].fragile == 1 and report.routines[1].worst is none
  expect report.replacements.map(found => (found.routines[0], found.answer_error)).sorted()
    == [("lookup", 0.5), ("read", 0.0)]
  expect sets(report).sorted() == [["lookup"], ["read"]]
  expect "{report}".lines()[2].words().list()
    == ["lookup", "passes", "alone", "1", "0", "0", "1", "-", "-", "-", "0"]
}

test "a port that fails once and then passes is refused, with the stage that varied" {
  var calls_of_b = 0
  _ = compare_by_routine(
    graph_of(chain_of([0.0, 0.0, 0.0])),
    name => if name == "a" { "load" } else { "step" },
    (_, inputs) => inputs.sum(x => x),
    (name, inputs) => {
      if name == "b" { calls_of_b += 1 }
      inputs.sum(x => x) + if name == "b" and calls_of_b == 1 { 5.0 } else { 0.0 }
    },
  ) catch e {
    expect "{e}" == "the port isn't repeatable: two runs first differ at stage b"
    return
  }

  panic("it wasn't refused")
}

test "a set with fewer routines goes first, however many stages they have" {
  report = compare_routines(chain_of([0.375, 0.25, 0.25, 0.375, 0.25]), ["z", "y", "y", "x", "y"])
  expect sets(report) == [["y"], ["z", "x"]] and not report.stopped_early
}

test "at any limit, one set has only source routines, and the report says that it stopped" {
  // The only source among s's stages is one that the answer doesn't need.
  sums = [Sum { name: "a", bias: 0.5 }, copies("answer", "a", 0.75), copies("plot", "a", 1.25)]

  options = each(Options { max_replacements: 1 }, Options { max_attempts: 1 })
  report = compare_routines(sums, ["s", "t", "s"], options)
  expect sets(report) == [["s"]] and report.stopped_early
  expect "{report}".lines().last() == "The search reached a limit, so there may be other sets."
}

// The answer adds up every other stage, so each mixed run calls it once.
fn calls_of_answer(stages_each: Size) -> Int {
  routines = ["x", "y", "z"]
  var sums = List.filled_by(3 * stages_each, at => Sum { name: "{at}" })
  sums.push(Sum { name: "answer", terms: sums.map(sum => (sum.name, 1.0)) })

  // Only the first three stages drift, so that labeling the answer always takes as many calls.
  var trusted_calls = 0, ported_calls = 0
  report = compare_by_routine(
    graph_of(sums),
    name => if name.to_int() is some(at) { routines[at % 3] } else { "total" },
    (name, inputs) => {
      if name == "answer" { trusted_calls += 1 }
      inputs.sum(x => x)
    },
    (name, inputs) => {
      if name == "answer" { ported_calls += 1 }
      inputs.sum(x => x) + if name is "0" | "1" | "2" { 0.5 } else { 0.0 }
    },
  )

  expect sets(report).sorted() == [["x"], ["y"], ["z"]]
  trusted_calls + ported_calls
}

test "the number of mixed runs doesn't depend on how many stages a routine has" {
  expect calls_of_answer(each(2, 300)) == calls_of_answer(1)
}

// The worst of a routine's stages, which have these own errors and tolerances.
fn worst_among(errors: [(F64, F64)]) -> Text {
  sums = List.filled_by(errors.size, at => Sum {
    name: "{at}",
    terms: if at == 0 { [] } else { [("{at - 1}", 0.0)] },
    bias: errors[at].0,
    tolerance: errors[at].1,
  })

  worst_stages(compare_routines(sums, sums.map(_ => "all")))[0]
}

test "a tie for the worst stage goes to the first, and an error of 0 is never the worst" {
  infinite = (F64.infinity(), 1.0)
  expect worst_among([(1.0, 1.0), (6.0, 3.0), (2.0, 1.0)]) == "1"
  expect worst_among([(9.0, 1.0), (0.5, each(0.0, -0.0)), (7.0, 0.0), infinite]) == "1"
  expect worst_among([(9.0, 1.0), infinite, (7.0, 0.0), infinite]) == "1"
  expect worst_among([(0.0, 0.0), (0.5, 1.0), (0.0, 0.0)]) == "1"
  expect worst_among([(0.0, 0.0), (0.0, 1.0)]) == "-"
}

test "rounding and F64's range don't make a tie for the worst stage" {
  expect worst_among([(1.0 / 3.0, 1.0), (1.0, 3.0)]) == "1"
  expect worst_among([(0.0, 1.0), (1e-300, 1e300), (2e-300, 1e300)]) == "2"
  expect worst_among([(1e300, 1e-300), (2e300, 1e-300)]) == "1"
  expect worst_among([(1e300, 1e-300), (5e-324, 0.0)]) == "1"
}

fn account_keeping(keep: [Text]) -> RoutineReport<Text> {
  compare_by_routine_keeping(
    graph_of(account_sums(3)),
    name => account_routine(name),
    keep,
    (name, inputs) => account_step(name, inputs, 1.0, 0.5),
    (name, inputs) => account_step(name, inputs, 1.25, 0.25),
  )
}

test "a kept routine has its usual row, and isn't proposed" {
  report = account_keeping(["deposit"])
  expect report.kept == ["deposit"] and report.routines == account_keeping([]).routines
  expect "{report}" == """
    routine  label         stages  sources  amplifiers  fragile  worst  tolerance   own  alone
    open     passes alone       1        0           0        0  -              -     -      0
    deposit  passes alone       3        0           0        0  d1             1  0.25   0.75
    fee      passes alone       3        0           0        0  f1             1  0.25   0.75

    The answer is off by 1.5, which is outside its tolerance of 1.
    Kept ported: deposit.
    With trusted fee, it's off by 0.75.
    """
}

test "kept routines are listed once, in the table's order" {
  report = account_keeping(["fee", "open", "fee"])
  expect "{report}".lines()[6..]
    == ["Kept ported: open, fee.", "With trusted deposit, it's off by 0.75."]
}

test "a wrong port that can't be mended without a kept routine gets no report" {
  expect account_keeping(["deposit", "fee"]) fails KeepError.no_set_found
}

test "a name that isn't a routine is refused before any stage is run" {
  expect compare_by_routine_keeping(
    graph_of(account_sums(3)),
    name => account_routine(name),
    each(["d1"], ["fee", "d1", "a"]),
    never_run,
    never_run,
  ) fails KeepError.not_a_routine("d1")
  expect "{KeepError.not_a_routine("d1")}" == "can't keep d1, which isn't a routine"
}
