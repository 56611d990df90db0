// Keeping some stages ported. routines.tests has the cases for routines.
import stagecross { KeepError, Options, Replacement, Report, compare, compare_keeping }
import ./helpers {
  Sum, chain_of, compare_routines_keeping, compare_sums, compare_sums_keeping, graph_of, never_run,
  ported_sum, sets, total_of, trusted_sum,
}

test "a report says what was kept, straight after the verdict" {
  expect "{compare_sums_keeping(total_of([0.75, 0.75]), ["a"])}" == """
    stage  label     tolerance   own  inherited  total  gain
    a      matches           1  0.75          0   0.75     -
    b      matches           1  0.75          0   0.75     -
    z      inherits          1     0        1.5    1.5     1

    The answer is off by 1.5, which is outside its tolerance of 1.
    Kept ported: a.
    With trusted b, it's off by 0.75.
    """
}

test "both reports end with the verdict, what was kept, the sets and the limit" {
  sums = total_of([0.25, 0.5, 0.625])
  options = Options { max_replacements: 1 }
  text = each(
    "{compare_sums_keeping(sums, ["a"], options)}",
    "{compare_routines_keeping(sums, ["a"], options)}",
  )

  expect text.lines().last_items(4) == [
    "The answer is off by 1.38, which is outside its tolerance of 1.",
    "Kept ported: a.",
    "With trusted c, it's off by 0.75.",
    "The search reached a limit, so there may be other sets.",
  ]
}

test "what's kept is listed once, in the table's order, even if the port passes" {
  report = compare_sums_keeping(chain_of([0.5, 0.0]), ["b", "a", "b"])
  expect report.passes() and report.replacements.is_empty() and report.kept == ["a", "b"]
  expect "{report}".lines().last() == "Kept ported: a, b."
}

test "a stage that the answer doesn't need can be kept" {
  sums = [Sum { name: "plot", bias: 9.0 }, Sum { name: "a" }, Sum { name: "answer", bias: 2.0 }]
  report = compare_sums_keeping(sums, ["plot"])
  expect report.kept == ["plot"] and sets(report) == [["answer"]]
}

test "a set with a kept stage doesn't use up a limit" {
  sums = total_of([0.75, 0.75])
  options = each(Options { max_replacements: 1 }, Options { max_attempts: 1 })
  expect sets(compare_sums_keeping(sums, ["a"], options)) == [["b"]]
  expect sets(compare_sums_keeping(sums, ["b"], options)) == [["a"]]
}

test "a set's errors include the kept stage's error" {
  expect compare_sums_keeping(total_of([0.875, 0.5, 0.5]), ["a"]).replacements == [
    Replacement<Text> { stages: ["b", "c"], answer_error: 0.875, put_back_errors: [1.375, 1.375] },
  ]
}

test "a kept source is still a source" {
  sums = [
    Sum { name: "a", bias: 4.0 },
    Sum { name: "b", terms: [("a", 0.125)] },
    Sum { name: "c", terms: [("b", 1.0)], bias: 0.75 },
  ]

  report = compare_sums_keeping(sums, ["a"])
  expect report.sources() == ["a"] and report.findings == compare_sums(sums).findings
  expect report.replacements
    == [Replacement<Text> { stages: ["c"], answer_error: 0.5, put_back_errors: [1.25] }]
}

test "the sources that aren't kept are proposed, even if replacing every other stage too fails" {
  // The error of b, which isn't a source, cancels half of the kept stage's.
  options = each(Options {}, Options { max_replacements: 1 }, Options { max_attempts: 1 })
  expect compare_sums_keeping(total_of([1.5, -0.75, 3.0]), ["a"], options).replacements
    == [Replacement<Text> { stages: ["c"], answer_error: 0.75, put_back_errors: [3.75] }]
}

test "a wrong port that can't be mended without a kept stage gets no report" {
  sums = total_of([4.0, each(0.0, 0.5, 2.0)])
  expect compare_sums_keeping(sums, ["a"]) fails KeepError.no_set_found
  expect compare_sums_keeping(sums, ["a", "b", "z"]) fails KeepError.no_set_found
  expect "{KeepError.no_set_found}"
    == "found no set that mends the answer without replacing what's kept"
}

test "a port that passes gets a report, though the kept stage alone would fail" {
  report = compare_sums_keeping(total_of([4.0, -4.0]), ["a"])
  expect report.passes() and report.replacements.is_empty()
}

test "the first name that isn't a stage is refused before any stage is run" {
  expect compare_keeping(
    graph_of(total_of([0.75, 0.75])),
    ["a", "y", "x"],
    never_run,
    never_run,
  ) fails KeepError.not_a_stage("y")
  expect "{KeepError.not_a_stage("y")}" == "can't keep y, which isn't a stage"
}

// This would stop compiling if `compare` could fail in a new way.
test "a program that keeps nothing can still match on all of its failures" {
  _ = compare(graph_of(total_of([0.75])), (_, _) => none, never_run) catch e {
    at_fault = match e {
      :no_trusted_result(name) | :far_from_itself(name) => name
      :negative_distance(name) | :not_repeatable(name) => name
    }

    expect at_fault == "a"
    return
  }

  panic("it wasn't refused")
}

fn sets_and_errors(report: Report<Text>) -> List<(List<Text>, F64)> {
  report.replacements.map(found => (found.stages, found.answer_error)).sorted_by(found => found.0)
}

test "keeping a stage whose error another cancels doesn't lose the sets that never had it" {
  sums = total_of([4.0, -4.0, 0.75, 0.75])
  expect sets_and_errors(compare_sums_keeping(sums, ["a"])) == [(["c"], 0.75), (["d"], 0.75)]
  expect compare_sums_keeping(sums, ["a", "c", "d"]) fails KeepError.no_set_found

  by_routine = compare_routines_keeping(sums, ["a"])
  expect by_routine.replacements.map(found => (found.routines[0], found.answer_error)).sorted()
    == [("c", 0.75), ("d", 0.75)]
  expect by_routine.replacements.all(found => found.routines.size == 1)
}

test "nor does keeping a stage whose drift a trusted stage refuses" {
  sums = [
    Sum { name: "a", bias: 0.25 },
    Sum { name: "c", bias: 0.875 },
    Sum { name: "check", terms: [("a", 1.0)] },
    Sum { name: "z", terms: [("check", 1.0), ("c", 1.0)] },
  ]

  report = compare_keeping(
    graph_of(sums),
    ["a"],
    (name, inputs) => {
      if name == "check" and inputs[0] != 0.0 { return none }
      trusted_sum(sums, name, inputs)
    },
    (name, inputs) => ported_sum(sums, name, inputs),
  )

  expect sets_and_errors(report) == [(["c"], 0.25)]
}
