// What a comparison by stage and one by routine have in common: both whole runs, the findings, and
// mixed runs that are judged against those. A part is a stage, or all the stages of a routine.

part search, shrinking

import random
import ./crossing { Finding }
import ./meaning {
  answer_error_with, has_true_answer_errors, hides_lone_mend, is_as_from_scratch, is_genuine,
  is_minimal_mend, is_standard, is_unmixed, only_sides_matter, passes_with, standard_is_genuine,
}
import ./mixing { CompareError, Implementation, Run, measure, run_mixed }
import ./wiring { Graph }

// What every trial is judged against.
internal data Comparison<Name: Key + Copy + Owned + Shown, Value: Owned, Part: Key + Copy + Owned> {
  graph: read Graph<Name, Value>,
  // The part that each node belongs to.
  parts: [Part],
  // The run in which every part was trusted. It lists each once, in the order that sets do.
  standard: read Run<Part, Value>,
  // The run in which every part was ported.
  drifted: read Run<Part, Value>,
  findings: [Finding<Name>],
}

// A mixed run, and how far its answer was from the trusted one.
data Trial<Part: Owned, Value: Owned> { run: Run<Part, Value>, answer_error: F64 }

fn Comparison.passes(self, trial: Trial<Part, Value>) -> Bool {
  trial.answer_error <= @graph.nodes[@graph.answer].stage.tolerance
}

// Whether a trial's verdict is the one that a run from scratch would get.
spec fn Comparison.is_sound<Name: Key + Copy + Owned + Shown, Value: Owned, Part: Key + Copy + Owned, E>(
  self,
  trial: Trial<Part, Value>,
  trusted: Implementation<Name, Value, E>,
  ported: Implementation<Name, Value, E>,
) -> Bool {
  is_standard(@graph, @parts, @standard, trusted)
    and is_genuine(@graph, @parts, trial.run, trusted, ported)
    and @passes(trial) == passes_with(@graph, @parts, trial.run.replaced, trusted, ported)
    and trial.answer_error == answer_error_with(@graph, @parts, trial.run.replaced, trusted, ported)
}

// Runs `base` again with the ported versions of some more parts.
fn Comparison.put_back<Name: Key + Copy + Owned + Shown, Value: Owned, Part: Key + Copy + Owned, E>(
  self,
  base: Run<Part, Value>,
  group: [Part],
  trusted: Implementation<Name, Value, E>,
  ported: Implementation<Name, Value, E>,
) -> Trial<Part, Value> fails CompareError | E {
  spec is_ready = is_standard(@graph, @parts, @standard, trusted)
    and is_genuine(@graph, @parts, base, trusted, ported)

  claim never fails CompareError.not_repeatable(_)
  claim if succeeds {
    result.run.replaced == base.replaced.filter(part => not group.has(part))
  }

  claim if succeeds and is_ready { @is_sound(result, trusted, ported) }

  is_put_back = Set.of(group)
  @run_with(base, base.replaced.filter(part => not is_put_back.has(part)), trusted, ported)
}

// Runs `base` again with the trusted versions of just these parts.
fn Comparison.run_with<Name: Key + Copy + Owned + Shown, Value: Owned, Part: Key + Copy + Owned, E>(
  self,
  base: Run<Part, Value>,
  take replaced: List<Part>,
  trusted: Implementation<Name, Value, E>,
  ported: Implementation<Name, Value, E>,
) -> Trial<Part, Value> fails CompareError | E {
  spec is_ready = is_standard(@graph, @parts, @standard, trusted)
    and is_genuine(@graph, @parts, base, trusted, ported)

  claim never fails CompareError.not_repeatable(_)
  claim if succeeds { result.run.replaced == old replaced }
  claim if succeeds and is_ready { @is_sound(result, trusted, ported) }

  run = run_mixed(@graph, @parts, base, replaced, trusted, ported)
  answer = @graph.answer
  answer_error =
    measure(@graph.nodes[answer].stage, @standard.outcomes[answer], run.outcomes[answer])

  // Both answers are the ones that runs from scratch would give, so the verdict is too.
  proof if is_ready {
    is_unmixed(@graph, @standard.outcomes, answer + 1, trusted)
    is_as_from_scratch(@graph, @parts, run, answer + 1, trusted, ported)
  }

  Trial { run, answer_error }
}

// The answer's error when this part is ported, and all the others are trusted.
internal fn Comparison.error_alone<Name: Key + Copy + Owned + Shown, Value: Owned, Part: Key + Copy + Owned, E>(
  self,
  part: Part,
  trusted: Implementation<Name, Value, E>,
  ported: Implementation<Name, Value, E>,
) -> F64 fails CompareError | E {
  spec is_ready = is_standard(@graph, @parts, @standard, trusted)
  spec others = @parts.filter(other => other != part)
  spec tolerance = @graph.nodes[@graph.answer].stage.tolerance

  claim never fails CompareError.not_repeatable(_)
  claim if succeeds and is_ready {
    result == answer_error_with(@graph, @parts, others, trusted, ported)
      and (result > tolerance) == not passes_with(@graph, @parts, others, trusted, ported)
  }

  proof if is_ready {
    standard_is_genuine(@graph, @parts, @standard, trusted, ported)
  }

  trial = @put_back(@standard, [part], trusted, ported)
  proof if is_ready {
    only_sides_matter(
      @graph,
      @parts,
      trial.run.replaced,
      others,
      @graph.answer + 1,
      trusted,
      ported,
    )
  }

  trial.answer_error
}

// Names the first stage whose error in `rerun` isn't its error in the first ported run.
fn Comparison.first_to_vary(self, rerun: Run<Part, Value>) -> Text fails CompareError {
  for at, outcome in rerun.outcomes {
    stage = @graph.nodes[at].stage
    if measure(stage, @standard.outcomes[at], outcome) != @findings[at].total_error {
      return "{stage.name}"
    }
  }

  panic("the answer failed in one run and passed in the other")
}
