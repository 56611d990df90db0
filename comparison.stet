// What a comparison by stage and one by routine have in common: both whole runs, the findings, and
// mixed runs that are judged against those. A part is a stage, or all the stages of a routine.

part search, shrinking

import random
import ./crossing { Baselines, Finding, cross }
import ./keeping { KeepError }
import ./meaning {
  answer_error_with, given, has_true_answer_errors, has_true_errors, hides_lone_mend,
  is_as_from_scratch, is_genuine, is_minimal_mend, is_rightly_labeled, is_standard, is_unmixed,
  matches_on_trusted_inputs, only_inputs_matter, only_sides_matter, passes_with, unmixed,
}
import ./mixing { CompareError, Implementation, Run, measure, run_mixed, run_trusted, run_whole }
import ./wiring { Graph }

internal data Comparison<Name: Key + Copy + Owned + Shown, Value: Owned, Part: Key + Copy + Owned> {
  graph: read Graph<Name, Value>,
  // The part that each node belongs to.
  parts: [Part],
  // The run in which every part was trusted. It lists each once, in the order that sets do.
  standard: Run<Part, Value>,
  // The run in which every part was ported.
  drifted: Run<Part, Value>,
  findings: List<Finding<Name>>,
}

// Runs both pipelines, and crosses them. `parts` has each node's part, and `every_part` has each of
// those once, in running order.
internal fn Comparison.new<Name: Key + Copy + Owned + Shown, Value: Owned, Part: Key + Copy + Owned, E>(
  graph: Graph<Name, Value>,
  parts: [Part],
  take every_part: List<Part>,
  amplifier_gain: F64,
  trusted: Implementation<Name, Value, E>,
  ported: Implementation<Name, Value, E>,
) -> Comparison<Name, Value, Part> fails CompareError | E {
  spec expected = unmixed(graph, graph.nodes.size, trusted)
  spec actual = unmixed(graph, graph.nodes.size, ported)

  proved require parts.size == graph.nodes.size and every part in parts { every_part.has(part) }
  claim never fails CompareError.not_repeatable(_)
  claim if succeeds {
    identical(result.graph, graph)
      and result.parts == parts
      and result.standard.replaced == old every_part
  }

  claim if succeeds { result.is_true(trusted, ported) }
  claim if succeeds {
    result.findings.size == graph.nodes.size and every at, finding in result.findings {
      finding.stage == graph.nodes[at].stage.name
        and has_true_errors(finding, graph.nodes[at], at, expected, actual, trusted, ported)
        and is_rightly_labeled(finding, amplifier_gain)
    }
  }

  claim if succeeds {
    every at, finding in result.findings {
      finding.label.is_source == not matches_on_trusted_inputs(graph, at, trusted, ported)
    }
  }

  // On just the trusted inputs, a stage inherits nothing, and its total error is its own.
  claim if succeeds {
    every at, finding in result.findings {
      if identical(given(graph.nodes[at], actual), given(graph.nodes[at], expected)) {
        finding.total_error == finding.own_error
          and finding.on_drift is some(drift)
          and drift.inherited_error <= finding.tolerance
      }
    }
  }

  standard = Run<Part, Value> { replaced: every_part, outcomes: run_trusted(graph, trusted) }
  drifted = Run<Part, Value> { replaced: [], outcomes: run_whole(graph, ported) }
  baselines = Baselines { trusted: standard.outcomes, ported: drifted.outcomes }
  findings = cross(graph, baselines, amplifier_gain, trusted, ported)

  proof is_unmixed(graph, standard.outcomes, graph.nodes.size, trusted)
  proof is_unmixed(graph, drifted.outcomes, graph.nodes.size, ported)
  prove every at, finding in findings {
    finding.label.is_source == not matches_on_trusted_inputs(graph, at, trusted, ported)
  } by {
    is_unmixed(graph, standard.outcomes, at, trusted)
    only_inputs_matter(graph.nodes[at], standard.outcomes[..at], standard.outcomes)
  }

  prove every at, finding in findings {
    if identical(given(graph.nodes[at], actual), given(graph.nodes[at], expected)) {
      finding.total_error == finding.own_error
        and finding.on_drift is some(drift)
        and drift.inherited_error <= finding.tolerance
    }
  } by {
    only_inputs_matter(graph.nodes[at], standard.outcomes[..at], standard.outcomes)
    only_inputs_matter(graph.nodes[at], drifted.outcomes[..at], drifted.outcomes)
  }

  prove (findings[graph.answer].total_error <= findings[graph.answer].tolerance)
      == passes_with(graph, parts, [], trusted, ported) by {
    is_unmixed(graph, standard.outcomes, graph.answer + 1, trusted)
    is_as_from_scratch(graph, parts, drifted, graph.answer + 1, trusted, ported)
  }

  Comparison { graph, parts, standard, drifted, findings }
}

// Whether the ported pipeline's answer is within tolerance as it stands.
fn Comparison.port_passes(self) -> Bool {
  answer = @findings[@graph.answer]
  answer.total_error <= answer.tolerance
}

// Whether both whole runs, and the verdict, are those of these implementations.
internal spec fn Comparison.is_true<Name: Key + Copy + Owned + Shown, Value: Owned, Part: Key + Copy + Owned, E>(
  self,
  trusted: Implementation<Name, Value, E>,
  ported: Implementation<Name, Value, E>,
) -> Bool {
  is_standard(@graph, @parts, @standard, trusted)
    and is_genuine(@graph, @parts, @drifted, trusted, ported)
    and @findings.size == @graph.nodes.size
    and @port_passes() == passes_with(@graph, @parts, [], trusted, ported)
}

// A mixed run, and how far its answer was from the trusted one.
data Trial<Part: Owned, Value: Owned> { run: Run<Part, Value>, answer_error: F64 }

fn Comparison.passes(self, trial: Trial<Part, Value>) -> Bool {
  trial.answer_error <= @graph.nodes[@graph.answer].stage.tolerance
}

// Whether a trial's verdict is the one that a run from scratch would get.
spec fn Comparison.is_sound<Name: Key + Copy + Owned + Shown, Value: Owned, Part: Key + Copy + Owned, E>(
  self,
  trial: Trial<Part, Value>,
  trusted: Implementation<Name, Value, E>,
  ported: Implementation<Name, Value, E>,
) -> Bool {
  is_standard(@graph, @parts, @standard, trusted)
    and is_genuine(@graph, @parts, trial.run, trusted, ported)
    and @passes(trial) == passes_with(@graph, @parts, trial.run.replaced, trusted, ported)
    and trial.answer_error == answer_error_with(@graph, @parts, trial.run.replaced, trusted, ported)
}

// Runs `base` again with the ported versions of some more parts.
fn Comparison.put_back<Name: Key + Copy + Owned + Shown, Value: Owned, Part: Key + Copy + Owned, E>(
  self,
  base: Run<Part, Value>,
  group: [Part],
  trusted: Implementation<Name, Value, E>,
  ported: Implementation<Name, Value, E>,
) -> Trial<Part, Value> fails CompareError | E {
  spec is_ready = is_standard(@graph, @parts, @standard, trusted)
    and is_genuine(@graph, @parts, base, trusted, ported)

  claim never fails CompareError.not_repeatable(_)
  claim if succeeds {
    result.run.replaced == base.replaced.filter(part => not group.has(part))
  }

  claim if succeeds and is_ready { @is_sound(result, trusted, ported) }

  is_put_back = Set.of(group)
  @run_with(base, base.replaced.filter(part => not is_put_back.has(part)), trusted, ported)
}

// Runs `base` again with the trusted versions of just these parts.
fn Comparison.run_with<Name: Key + Copy + Owned + Shown, Value: Owned, Part: Key + Copy + Owned, E>(
  self,
  base: Run<Part, Value>,
  take replaced: List<Part>,
  trusted: Implementation<Name, Value, E>,
  ported: Implementation<Name, Value, E>,
) -> Trial<Part, Value> fails CompareError | E {
  spec is_ready = is_standard(@graph, @parts, @standard, trusted)
    and is_genuine(@graph, @parts, base, trusted, ported)

  claim never fails CompareError.not_repeatable(_)
  claim if succeeds { result.run.replaced == old replaced }
  claim if succeeds and is_ready { @is_sound(result, trusted, ported) }

  run = run_mixed(@graph, @parts, base, replaced, trusted, ported)
  answer = @graph.answer
  answer_error =
    measure(@graph.nodes[answer].stage, @standard.outcomes[answer], run.outcomes[answer])

  // Both answers are the ones that runs from scratch would give, so the verdict is too.
  proof if is_ready {
    is_unmixed(@graph, @standard.outcomes, answer + 1, trusted)
    is_as_from_scratch(@graph, @parts, run, answer + 1, trusted, ported)
  }

  Trial { run, answer_error }
}

// The run in which just the parts in `keep` are ported.
fn Comparison.replace_all_but<Name: Key + Copy + Owned + Shown, Value: Owned, Part: Key + Copy + Owned, E>(
  self,
  keep: [Part],
  trusted: Implementation<Name, Value, E>,
  ported: Implementation<Name, Value, E>,
) -> Trial<Part, Value> fails CompareError | E {
  spec is_ready = is_standard(@graph, @parts, @standard, trusted)
  spec not_kept = @parts.filter(part => not keep.has(part))

  claim never fails CompareError.not_repeatable(_)
  claim if succeeds {
    every part in result.run.replaced { not keep.has(part) }
  }

  claim if succeeds and is_ready {
    @is_sound(result, trusted, ported)
      and result.answer_error == answer_error_with(@graph, @parts, not_kept, trusted, ported)
      and @passes(result) == passes_with(@graph, @parts, not_kept, trusted, ported)
  }

  // With nothing kept, this is the trusted run, whose answer matches itself.
  claim if succeeds and is_ready and keep.is_empty() { @passes(result) }

  trial = @put_back(@standard, keep, trusted, ported)
  proof if is_ready {
    only_sides_matter(
      @graph,
      @parts,
      trial.run.replaced,
      not_kept,
      @graph.answer + 1,
      trusted,
      ported,
    )
  }

  prove if is_ready and keep.is_empty() { @passes(trial) } by {
    prove trial.run.replaced == @standard.replaced
    is_as_from_scratch(@graph, @parts, @standard, @graph.answer + 1, trusted, ported)
    is_unmixed(@graph, @standard.outcomes, @graph.answer + 1, trusted)
  }

  trial
}

// The answer's error when this part is ported, and all the others are trusted.
internal fn Comparison.error_alone<Name: Key + Copy + Owned + Shown, Value: Owned, Part: Key + Copy + Owned, E>(
  self,
  part: Part,
  trusted: Implementation<Name, Value, E>,
  ported: Implementation<Name, Value, E>,
) -> F64 fails CompareError | E {
  spec is_ready = is_standard(@graph, @parts, @standard, trusted)
  spec others = @parts.filter(other => other != part)
  spec tolerance = @graph.nodes[@graph.answer].stage.tolerance

  claim never fails CompareError.not_repeatable(_)
  claim if succeeds and is_ready {
    result == answer_error_with(@graph, @parts, others, trusted, ported)
      and (result > tolerance) == not passes_with(@graph, @parts, others, trusted, ported)
  }

  prove others == @parts.filter(other => not [part].has(other))
  @replace_all_but([part], trusted, ported).answer_error
}

// Names the first stage whose error in `rerun` isn't its error in the first ported run.
fn Comparison.first_to_vary(self, rerun: Run<Part, Value>) -> Text fails CompareError {
  for at, outcome in rerun.outcomes {
    stage = @graph.nodes[at].stage
    if measure(stage, @standard.outcomes[at], outcome) != @findings[at].total_error {
      return "{stage.name}"
    }
  }

  panic("the answer failed in one run and passed in the other")
}
