// What the package's claims mean by a pipeline's results, and by a match. None of this is compiled.
// It works every result out from scratch, and calls none of the code that it judges.
import ./crossing { Finding }
import ./mixing { Implementation, Outcome, Run }
import ./routines { RoutineFinding }
import ./wiring { Graph, Node, Stage }

// The results of a node's inputs.
internal spec fn given<Name: Owned, Value: Owned>(
  node: Node<Name, Value>,
  results: [Value?],
) -> [Value?] {
  node.inputs.map(at => if at < results.size { results[at] } else { none })
}

// What a stage gives for these inputs, which is nothing if one of them is missing or if it fails.
internal spec fn applied<Name: Owned, Value: Owned, E>(
  name: Name,
  inputs: [Value?],
  implementation: Implementation<Name, Value, E>,
) -> Value? {
  opaque

  if any input in inputs { input is none } { return none }
  implementation(name, inputs.filter_map(input => input)) catch _ { none }
}

// The results of the first `count` stages, if they all come from one implementation.
internal spec fn unmixed<Name: Key + Copy + Owned + Shown, Value: Owned, E>(
  graph: Graph<Name, Value>,
  count: Int,
  implementation: Implementation<Name, Value, E>,
) -> [Value?] {
  if count <= 0 or count > graph.nodes.size { return [] }
  earlier = unmixed(graph, count - 1, implementation)
  node = graph.nodes[count - 1]
  earlier + [applied(node.stage.name, given(node, earlier), implementation)]
}

// The results of the first `count` stages, if those whose part is in `replaced` are trusted and the
// rest ported. `parts` has each stage's part, which is its own name or its routine.
internal spec fn pipeline<Name: Key + Copy + Owned + Shown, Value: Owned, Part: Key + Copy + Owned, E>(
  graph: Graph<Name, Value>,
  parts: [Part],
  replaced: [Part],
  count: Int,
  trusted: Implementation<Name, Value, E>,
  ported: Implementation<Name, Value, E>,
) -> [Value?] {
  if count <= 0 or count > graph.nodes.size or count > parts.size { return [] }
  earlier = pipeline(graph, parts, replaced, count - 1, trusted, ported)
  node = graph.nodes[count - 1]
  if replaced.has(parts[count - 1]) {
    earlier + [applied(node.stage.name, given(node, earlier), trusted)]
  } else {
    earlier + [applied(node.stage.name, given(node, earlier), ported)]
  }
}

internal spec fn every_name<Name: Key + Copy + Owned + Shown, Value: Owned>(
  graph: Graph<Name, Value>,
) -> [Name] {
  graph.nodes.map(node => node.stage.name)
}

// A missing result never matches, and nor does one whose distance is NaN.
internal spec fn is_match<Name: Owned, Value: Owned>(
  stage: Stage<Name, Value>,
  expected: Value?,
  actual: Value?,
) -> Bool {
  expected is some(wanted)
    and actual is some(found)
    and stage.distance(wanted, found) <= stage.tolerance
}

// The error that's reported for a result. It's infinite if the distance is NaN, or if just one of
// the two is missing.
internal spec fn error_between<Name: Owned, Value: Owned>(
  stage: Stage<Name, Value>,
  expected: Value?,
  actual: Value?,
) -> F64 {
  if expected is none and actual is none { return 0.0 }
  some(wanted) = expected else return F64.infinity()
  some(found) = actual else return F64.infinity()
  distance = stage.distance(wanted, found)
  if distance.is_nan() { F64.infinity() } else { distance }
}

// The disagreement that's reported for two results. It's their error, unless that's out of
// tolerance and each is at least as far from itself.
internal spec fn disagreement_between<Name: Owned, Value: Owned>(
  stage: Stage<Name, Value>,
  a: Value?,
  b: Value?,
) -> F64 {
  error = error_between(stage, a, b)
  is_telling = error > error_between(stage, a, a) or error > error_between(stage, b, b)
  if error > stage.tolerance and not is_telling { 0.0 } else { error }
}

// Whether a finding has the true errors of the node at `at`. `expected` has the trusted pipeline's
// results, and `actual` has the ported pipeline's.
internal spec fn has_true_errors<Name: Key + Owned, Value: Owned, E>(
  finding: Finding<Name>,
  node: Node<Name, Value>,
  at: Size,
  expected: [Value?],
  actual: [Value?],
  trusted: Implementation<Name, Value, E>,
  ported: Implementation<Name, Value, E>,
) -> Bool {
  if at >= expected.size or at >= actual.size { return false }
  stage = node.stage
  own = applied(stage.name, given(node, expected), ported)
  inherited = applied(stage.name, given(node, actual), trusted)
  finding.tolerance == stage.tolerance
    and finding.own_error == error_between(stage, expected[at], own)
    and finding.total_error == error_between(stage, expected[at], actual[at])
    and (finding.on_drift is none) == (any input in given(node, actual) { input is none })
    and if finding.on_drift is some(drift) {
      drift.inherited_error == error_between(stage, expected[at], inherited)
        and drift.disagreement == disagreement_between(stage, inherited, actual[at])
    }
}

// Whether a finding's label is the one that README.md gives to its errors and its gain.
internal spec fn is_rightly_labeled<Name: Owned>(
  finding: Finding<Name>,
  amplifier_gain: F64,
) -> Bool {
  tolerance = finding.tolerance
  is_source = finding.own_error > tolerance
  magnifies = finding.on_drift is some(drift)
    and drift.inherited_error > tolerance
    and drift.gain is some(gain)
    and gain > amplifier_gain
  is_blameless = not is_source and not magnifies
  ends_within = finding.total_error <= tolerance
  disagrees = finding.on_drift is some(drift) and drift.disagreement > tolerance
  is_reached = finding.on_drift is not none

  match finding.label {
    :source_and_amplifier => is_source and magnifies
    :source => is_source and not magnifies
    :amplifier => not is_source and magnifies
    :not_reached => is_blameless and not is_reached
    :matches => is_blameless and is_reached and ends_within
    :fragile => is_blameless and is_reached and not ends_within and disagrees
    :inherits => is_blameless and is_reached and not ends_within and not disagrees
  }
}

// Whether the final answer is within tolerance when these parts are replaced.
internal spec fn passes_with<Name: Key + Copy + Owned + Shown, Value: Owned, Part: Key + Copy + Owned, E>(
  graph: Graph<Name, Value>,
  parts: [Part],
  replaced: [Part],
  trusted: Implementation<Name, Value, E>,
  ported: Implementation<Name, Value, E>,
) -> Bool {
  expected = unmixed(graph, graph.answer + 1, trusted)
  actual = pipeline(graph, parts, replaced, graph.answer + 1, trusted, ported)
  is_match(graph.nodes[graph.answer].stage, expected.last() else none, actual.last() else none)
}

// Whether replacing these parts passes, and putting back any one of them doesn't.
internal spec fn is_minimal_mend<Name: Key + Copy + Owned + Shown, Value: Owned, Part: Key + Copy + Owned, E>(
  graph: Graph<Name, Value>,
  parts: [Part],
  replaced: [Part],
  trusted: Implementation<Name, Value, E>,
  ported: Implementation<Name, Value, E>,
) -> Bool {
  passes_with(graph, parts, replaced, trusted, ported) and every part in replaced {
    not passes_with(graph, parts, replaced.filter(other => other != part), trusted, ported)
  }
}

// Whether there are several of these parts, though replacing just one of them passes.
internal spec fn hides_lone_mend<Name: Key + Copy + Owned + Shown, Value: Owned, Part: Key + Copy + Owned, E>(
  graph: Graph<Name, Value>,
  parts: [Part],
  replaced: [Part],
  trusted: Implementation<Name, Value, E>,
  ported: Implementation<Name, Value, E>,
) -> Bool {
  replaced.size > 1 and any part in replaced { passes_with(graph, parts, [part], trusted, ported) }
}

// The final answer's error when these parts are replaced.
internal spec fn answer_error_with<Name: Key + Copy + Owned + Shown, Value: Owned, Part: Key + Copy + Owned, E>(
  graph: Graph<Name, Value>,
  parts: [Part],
  replaced: [Part],
  trusted: Implementation<Name, Value, E>,
  ported: Implementation<Name, Value, E>,
) -> F64 {
  expected = unmixed(graph, graph.answer + 1, trusted)
  actual = pipeline(graph, parts, replaced, graph.answer + 1, trusted, ported)
  error_between(graph.nodes[graph.answer].stage, expected.last() else none, actual.last() else none)
}

// Whether a set has the answer's true error, and its true error with each part put back.
internal spec fn has_true_answer_errors<Name: Key + Copy + Owned + Shown, Value: Owned, Part: Key + Copy + Owned, E>(
  graph: Graph<Name, Value>,
  parts: [Part],
  replaced: [Part],
  answer_error: F64,
  put_back_errors: [F64],
  trusted: Implementation<Name, Value, E>,
  ported: Implementation<Name, Value, E>,
) -> Bool {
  answer_error == answer_error_with(graph, parts, replaced, trusted, ported)
    and put_back_errors.size == replaced.size
    and every at, part in replaced {
      put_back_errors[at]
        == answer_error_with(graph, parts, replaced.filter(other => other != part), trusted, ported)
    }
}

// Whether a routine has the answer's true error with only its own stages ported, and, unless it's a
// source, is labeled by whether that passes.
internal spec fn has_true_error_alone<Name: Key + Copy + Owned + Shown, Value: Owned, E>(
  graph: Graph<Name, Value>,
  parts: [Text],
  found: RoutineFinding<Name>,
  trusted: Implementation<Name, Value, E>,
  ported: Implementation<Name, Value, E>,
) -> Bool {
  others = parts.filter(other => other != found.routine)
  found.error_alone == answer_error_with(graph, parts, others, trusted, ported)
    and (found.label == :source
      or (found.label == :passes_alone) == passes_with(graph, parts, others, trusted, ported))
}

// Whether the ported version of the stage at `at` matches the trusted one on trusted inputs.
internal spec fn matches_on_trusted_inputs<Name: Key + Copy + Owned + Shown, Value: Owned, E>(
  graph: Graph<Name, Value>,
  at: Size,
  trusted: Implementation<Name, Value, E>,
  ported: Implementation<Name, Value, E>,
) -> Bool {
  node = graph.nodes.get(at) else return false
  inputs = given(node, unmixed(graph, at, trusted))
  name = node.stage.name
  is_match(node.stage, applied(name, inputs, trusted), applied(name, inputs, ported))
}

internal spec fn value_of<Value: Owned>(outcome: Outcome<Value>) -> Value? {
  if outcome is some(frozen) { frozen.value } else { none }
}

// Whether the outcome at `at` is what this implementation gives for the outcomes before it.
internal spec fn follows<Name: Owned, Value: Owned, E>(
  node: Node<Name, Value>,
  earlier: [Outcome<Value>],
  outcome: Outcome<Value>,
  implementation: Implementation<Name, Value, E>,
) -> Bool {
  identical(
    value_of(outcome),
    applied(node.stage.name, given(node, earlier.map(value_of)), implementation),
  )
}

// Whether each of a run's outcomes comes from the version of the stage that the run says it does.
internal spec fn is_genuine<Name: Key + Copy + Owned + Shown, Value: Owned, Part: Key + Copy + Owned, E>(
  graph: Graph<Name, Value>,
  parts: [Part],
  run: Run<Part, Value>,
  trusted: Implementation<Name, Value, E>,
  ported: Implementation<Name, Value, E>,
) -> Bool {
  if parts.size != graph.nodes.size { return false }
  graph.answer < run.outcomes.size <= graph.nodes.size and every at, outcome in run.outcomes {
    if run.replaced.has(parts[at]) {
      follows(graph.nodes[at], run.outcomes[..at], outcome, trusted)
    } else {
      follows(graph.nodes[at], run.outcomes[..at], outcome, ported)
    }
  }
}

// Whether this is the all-trusted run, and each of its results matches itself.
internal spec fn is_standard<Name: Key + Copy + Owned + Shown, Value: Owned, Part: Key + Copy + Owned, E>(
  graph: Graph<Name, Value>,
  parts: [Part],
  run: Run<Part, Value>,
  trusted: Implementation<Name, Value, E>,
) -> Bool {
  parts.size == graph.nodes.size
    and (every part in parts { run.replaced.has(part) })
    and can_be_standard(graph, run.outcomes, trusted)
}

// Whether these are the trusted pipeline's outcomes, and each matches itself.
internal spec fn can_be_standard<Name: Key + Copy + Owned + Shown, Value: Owned, E>(
  graph: Graph<Name, Value>,
  outcomes: [Outcome<Value>],
  trusted: Implementation<Name, Value, E>,
) -> Bool {
  outcomes.size == graph.nodes.size and every at, node in graph.nodes {
    follows(node, outcomes[..at], outcomes[at], trusted)
      and is_match(node.stage, value_of(outcomes[at]), value_of(outcomes[at]))
  }
}

// A genuine run has the results that it would have had if nothing had been reused.
internal proof fn is_as_from_scratch<Name: Key + Copy + Owned + Shown, Value: Owned, Part: Key + Copy + Owned, E>(
  graph: Graph<Name, Value>,
  parts: [Part],
  run: Run<Part, Value>,
  count: Int,
  trusted: Implementation<Name, Value, E>,
  ported: Implementation<Name, Value, E>,
) {
  require is_genuine(graph, parts, run, trusted, ported), 0 <= count <= run.outcomes.size
  claim identical(
    pipeline(graph, parts, run.replaced, count, trusted, ported),
    run.outcomes[..count].map(value_of),
  )

  if count > 0 {
    is_as_from_scratch(graph, parts, run, count - 1, trusted, ported)
  }
}

// The same goes for a run of just one implementation.
internal proof fn is_unmixed<Name: Key + Copy + Owned + Shown, Value: Owned, E>(
  graph: Graph<Name, Value>,
  outcomes: [Outcome<Value>],
  count: Int,
  implementation: Implementation<Name, Value, E>,
) {
  require 0 <= count <= outcomes.size, outcomes.size == graph.nodes.size
  require every at, node in graph.nodes {
    follows(node, outcomes[..at], outcomes[at], implementation)
  }

  claim identical(unmixed(graph, count, implementation), outcomes[..count].map(value_of))

  if count > 0 { is_unmixed(graph, outcomes, count - 1, implementation) }
}

// Two lists that replace the same stages give the same results.
internal proof fn only_sides_matter<Name: Key + Copy + Owned + Shown, Value: Owned, Part: Key + Copy + Owned, E>(
  graph: Graph<Name, Value>,
  parts: [Part],
  one: [Part],
  other: [Part],
  count: Int,
  trusted: Implementation<Name, Value, E>,
  ported: Implementation<Name, Value, E>,
) {
  require every part in parts { one.has(part) == other.has(part) }
  claim identical(
    pipeline(graph, parts, one, count, trusted, ported),
    pipeline(graph, parts, other, count, trusted, ported),
  )

  if count > 0 {
    only_sides_matter(graph, parts, one, other, count - 1, trusted, ported)
  }
}

// What a stage is given depends on nothing but its inputs.
internal proof fn only_inputs_matter<Name: Owned, Value: Owned>(
  node: Node<Name, Value>,
  before: [Outcome<Value>],
  now: [Outcome<Value>],
) {
  require every at in node.inputs {
    at < before.size and at < now.size and identical(before[at], now[at])
  }

  claim identical(given(node, before.map(value_of)), given(node, now.map(value_of)))
}
