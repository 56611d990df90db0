fn gap(expected: F64, actual: F64) -> F64 { (expected - actual).abs() }

fn stage(name: Str, inputs: List<Text> = [], tolerance: F64 = 1.0) -> Stage<Text, F64> {
  Stage { name, inputs, distance: gap, tolerance }
}

test "stages that are already in order stay in it" {
  stages = [stage("a"), stage("b"), stage("c", ["b", "a"])]
  expect Graph.new(stages, "c").names() == ["a", "b", "c"]
}

test "a stage runs after its inputs, and what the answer doesn't need runs last" {
  stages = [stage("plot", ["a"]), stage("c", ["b", "a", "b"]), stage("b", ["a"]), stage("a")]
  built = Graph.new(stages, "c")
  expect built.names() == ["a", "b", "c", "plot"]
  expect built.answer == 2 and built.nodes[2].inputs == [1, 0, 1]
}

test "every name has to mean one stage" {
  expect Graph.new([stage("a"), stage("a")], "a") fails :duplicate_stage("a")
  expect Graph.new([stage("a", ["b"])], "a") fails :unknown_input("a", "b")
  expect Graph.new([stage("a")], "b") fails :unknown_answer("b")
  expect Graph<Text, F64>.new([], "a") fails :unknown_answer("a")
}

test "a cycle is refused, even if the answer doesn't need it" {
  expect Graph.new([stage("a", ["a"])], "a") fails :cycle(["a"])
  expect Graph.new([stage("a"), stage("b", ["c"]), stage("c", ["b"])], "a") fails :cycle(["b", "c"])
}

test "a tolerance is finite and not negative" {
  tolerance = each(-1e-300, F64.nan(), F64.infinity())
  expect Graph.new([stage("a", [], tolerance)], "a") fails :bad_tolerance("a")
  expect Graph.new([stage("a", [], 0.0)], "a") succeeds
  expect Graph.new([stage("a", [], F64.max_value())], "a") succeeds
}

test "an error names the stages at fault" {
  expect "{GraphError.duplicate_stage("a")}" == "two stages are named a"
  expect "{GraphError.unknown_input("a", "b")}" == "stage a needs b, which isn't a stage"
  expect "{GraphError.unknown_answer("a")}" == "the answer, a, isn't a stage"
  expect "{GraphError.cycle(["a", "b"])}" == "these stages need each other in a cycle: a, b"
  expect "{GraphError.bad_tolerance("a")}"
    == "the tolerance of stage a has to be finite and not negative"
}
