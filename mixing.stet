// Runs pipelines in which some stages are trusted and the rest are ported.
//
// A part is what's replaced as a whole: one stage, or all the stages of a routine. A list named
// `parts` has the part that each node belongs to.
import ./meaning {
  can_be_standard, error_between, follows, is_genuine, is_match, only_inputs_matter, value_of,
}
import ./wiring { Graph, Node, Stage }

// One version of the calculation. Given a stage's name and its inputs' results, it returns that
// stage's result, or none if it has none for those inputs. A failure ends the whole comparison.
pub type Implementation<Name, Value, E> = fn(Name, [read Value]) -> Value? fails E

// Why two implementations can't be compared. Each case holds the name of the stage at fault.
pub type CompareError =
  | no_trusted_result(Text)  // The trusted stage gave none for trusted inputs.
  | far_from_itself(Text)    // By its distance, the trusted result doesn't match itself.
  | negative_distance(Text)
  | not_repeatable(Text)  // The port failed and then passed. Those runs first differ here.

CompareError is Shown {
  fn text(self) -> Text {
    match self {
      :no_trusted_result(name) => "trusted stage {name} gave no result for trusted inputs"
      :far_from_itself(name) => "the trusted result of stage {name} doesn't match itself"
      :negative_distance(name) => "the distance of stage {name} gave a negative number"
      :not_repeatable(name) => "the port isn't repeatable: two runs first differ at stage {name}"
    }
  }
}

// A stage's result, which runs share. It's none if the stage, or one that it needs, gave none.
internal type Outcome<Value: Owned> = Frozen<Value>?

// A run in which the parts in `replaced` were trusted, and the others were ported. It has an
// outcome for each node, at least as far as the answer.
internal data Run<Part: Owned, Value: Owned> {
  replaced: List<Part>,
  outcomes: List<Outcome<Value>>,
}

// Runs one stage on the outcomes of its inputs. Nothing else calls an implementation.
internal fn run_stage<Name: Owned, Value: Owned, E>(
  node: Node<Name, Value>,
  outcomes: [Outcome<Value>],
  implementation: Implementation<Name, Value, E>,
) -> Outcome<Value> fails E {
  proved require every at in node.inputs { at < outcomes.size }
  claim if succeeds { follows(node, outcomes, result, implementation) }

  var inputs = List<read Value>()
  for at in node.inputs {
    some(outcome) = outcomes[at] else return none
    inputs.push(outcome.value)
  }

  Frozen.of(try implementation(node.stage.name, inputs))
}

// Runs every stage of one implementation.
internal fn run_whole<Name: Key + Copy + Owned + Shown, Value: Owned, E>(
  graph: Graph<Name, Value>,
  implementation: Implementation<Name, Value, E>,
) -> List<Outcome<Value>> fails E {
  claim if succeeds {
    result.size == graph.nodes.size
      and every at, node in graph.nodes { follows(node, result[..at], result[at], implementation) }
  }

  var outcomes = List<Outcome<Value>>()
  for node in graph.nodes { outcomes.push(run_stage(node, outcomes, implementation)) }
  outcomes
}

// Runs a mixed pipeline as far as the answer. A stage keeps its outcome from `base` unless it, or a
// stage that leads to it, has changed sides.
internal fn run_mixed<Name: Key + Copy + Owned + Shown, Value: Owned, Part: Key + Copy + Owned, E>(
  graph: Graph<Name, Value>,
  parts: [Part],
  base: Run<Part, Value>,
  take replaced: List<Part>,
  trusted: Implementation<Name, Value, E>,
  ported: Implementation<Name, Value, E>,
) -> Run<Part, Value> fails E {
  spec is_base_genuine = is_genuine(graph, parts, base, trusted, ported)

  claim if succeeds { result.replaced == old replaced }
  claim if succeeds and is_base_genuine { is_genuine(graph, parts, result, trusted, ported) }

  was_replaced = Set.of(base.replaced)
  is_replaced = Set.of(replaced)
  var outcomes = List<Outcome<Value>>(), is_stale = List<Bool>()
  for at in 0..graph.answer + 1 {
    invariant outcomes.size == at and is_stale.size == at
    invariant every done in 0..at {
      is_stale[done]
        or (done < base.outcomes.size and identical(outcomes[done], base.outcomes[done]))
    }

    invariant if is_base_genuine {
      every done in 0..at {
        if replaced.has(parts[done]) {
          follows(graph.nodes[done], outcomes[..done], outcomes[done], trusted)
        } else {
          follows(graph.nodes[done], outcomes[..done], outcomes[done], ported)
        }
      }
    }

    node = graph.nodes[at]
    is_trusted = is_replaced.has(parts[at])
    must_run =
      is_trusted != was_replaced.has(parts[at]) or node.inputs.any(input => is_stale[input])

    outcome = if not must_run {
      proof if is_base_genuine { only_inputs_matter(node, base.outcomes[..at], outcomes) }
      base.outcomes[at]
    } else if is_trusted {
      run_stage(node, outcomes, trusted)
    } else {
      run_stage(node, outcomes, ported)
    }

    outcomes.push(outcome)
    is_stale.push(must_run)
  }

  Run { replaced, outcomes }
}

// The distance between two outcomes of a stage. A distance that's NaN counts as infinite, as does
// one between a result and none.
internal fn measure<Name: Owned + Shown, Value: Owned>(
  stage: Stage<Name, Value>,
  expected: Outcome<Value>,
  actual: Outcome<Value>,
) -> F64 fails CompareError {
  claim never fails CompareError.not_repeatable(_)
  claim if succeeds { result >= 0.0 }
  claim if succeeds {
    result == error_between(stage, value_of(expected), value_of(actual))
  }

  claim if succeeds and expected is not none and stage.tolerance.is_finite() {
    (result <= stage.tolerance) == is_match(stage, value_of(expected), value_of(actual))
  }

  if expected is none and actual is none { return 0.0 }
  some(wanted) = expected else return F64.infinity()
  some(found) = actual else return F64.infinity()
  distance = stage.distance(wanted.value, found.value)

  // A signed difference would pass any tolerance, however large it was.
  if distance < 0.0 { fail :negative_distance("{stage.name}") }
  if distance.is_nan() { F64.infinity() } else { distance }
}

// Runs the trusted implementation, and checks that its results can serve as the standard.
internal fn run_trusted<Name: Key + Copy + Owned + Shown, Value: Owned, E>(
  graph: Graph<Name, Value>,
  trusted: Implementation<Name, Value, E>,
) -> List<Outcome<Value>> fails CompareError | E {
  claim never fails CompareError.not_repeatable(_)
  claim if succeeds { can_be_standard(graph, result, trusted) }

  outcomes = run_whole(graph, trusted)
  for at, node in graph.nodes {
    if outcomes[at] is none { fail CompareError.no_trusted_result("{node.stage.name}") }
    if measure(node.stage, outcomes[at], outcomes[at]) > node.stage.tolerance {
      fail CompareError.far_from_itself("{node.stage.name}")
    }
  }

  outcomes
}
