import ./distances

// Each result spells out how it was made, with ported stages in capitals.
fn spelled(name: Str, inputs: [read Text]) -> Text {
  "{name}({inputs.map(input => "{input}").join(",")})"
}

fn differs(expected: Text, actual: Text) -> F64 {
  if expected == actual { 0.0 } else { 1.0 }
}

fn stage(name: Str, inputs: List<Text>) -> Stage<Text, Text> {
  Stage { name, inputs, distance: differs, tolerance: 0.0 }
}

fn diamond() -> Graph<Text, Text> {
  stages = [
    stage("a", []),
    stage("plot", ["a"]),
    stage("b", ["a"]),
    stage("c", ["a"]),
    stage("d", ["c", "b"]),
  ]

  Graph.new(stages, "d") catch e { panic("{e}") }
}

fn texts(outcomes: [Outcome<Text>]) -> List<Text> {
  outcomes.map(outcome => if outcome is some(text) { text.value } else { "-" })
}

test "each stage gets its declared inputs, in their order" {
  expect texts(run_whole(diamond(), spelled))
    == ["a()", "b(a())", "c(a())", "d(c(a()),b(a()))", "plot(a())"]
}

test "a stage isn't run when one of its inputs has no result" {
  outcomes = run_whole(diamond(), (name, inputs) => {
    if name == "b" { none } else { spelled(name, inputs) }
  })

  expect texts(outcomes) == ["a()", "-", "c(a())", "-", "plot(a())"]
}

test "a mixed run repeats only the stages that the change reaches, up to the answer" {
  graph = diamond()
  var trusted_calls = List<Text>(), ported_calls = List<Text>()
  run = run_mixed(
    graph,
    graph.names(),
    Run { replaced: graph.names(), outcomes: run_trusted(graph, spelled) },
    ["a", "c", "d"],
    (name, inputs) => {
      trusted_calls.push(name)
      spelled(name, inputs)
    },
    (name, inputs) => {
      ported_calls.push(name)
      spelled(name.upper_ascii(), inputs)
    },
  )

  expect texts(run.outcomes) == ["a()", "B(a())", "c(a())", "d(c(a()),B(a()))"]
  expect trusted_calls == ["d"] and ported_calls == ["b"]
}

test "the trusted run has to give every result" {
  expect run_trusted(diamond(), (name, _) => if name == "c" {
    none
  } else {
    name
  }) fails CompareError.no_trusted_result("c")
}

fn signed(expected: F64, actual: F64) -> F64 { actual - expected }

test "a missing result or a NaN is infinitely far, and a negative distance is refused" {
  number = Stage<Text, F64> { name: "x", distance: signed, tolerance: 1.0 }
  one = Frozen.of(1.0)
  expect measure(number, one, Frozen.of(3.0)) == 2.0
  expect measure(number, one, none) == F64.infinity()
  expect measure(number, none, one) == F64.infinity()
  expect measure(number, one, Frozen.of(F64.nan())) == F64.infinity()
  expect measure(number, one, Frozen.of(-9.0)) fails :negative_distance("x")
}

test "a trusted NaN is the standard only if the distance can match it" {
  number = Stage<Text, F64> { name: "x", distance: signed, tolerance: 1.0 }
  expect run_trusted(
    Graph.new([number], "x"),
    (_, _) => F64.nan(),
  ) fails CompareError.far_from_itself("x")

  lenient = Stage { ..number, distance: distances.absolute }
  expect run_trusted(Graph.new([lenient], "x"), (_, _) => F64.nan()) succeeds
}

test "an error names the stage at fault" {
  expect "{CompareError.no_trusted_result("a")}"
    == "trusted stage a gave no result for trusted inputs"
  expect "{CompareError.far_from_itself("a")}"
    == "the trusted result of stage a doesn't match itself"
  expect "{CompareError.negative_distance("a")}" == "the distance of stage a gave a negative number"
}
