// Looks for sets of ported stages whose replacement by the trusted ones mends the final answer.
//
// Errors can cancel, so replacing more stages isn't always better. Nothing is assumed here about a
// pipeline that hasn't been run.
import ./crossing { Finding }
import ./meaning {
  answer_error_with, has_true_answer_errors, is_as_from_scratch, is_genuine, is_minimal_mend,
  is_standard, passes_with, standard_is_genuine,
}
import ./mixing { CompareError, Implementation, Run, measure, run_mixed }
import ./wiring { Graph }

// With the trusted versions of these stages, and the ported versions of the rest, the final answer
// is within tolerance. If any one of them is put back, it isn't.
pub data Replacement<Name: Owned> {
  // In the order that they run.
  stages: List<Name>,
  // The final answer's distance from the trusted one.
  answer_error: F64,
  // For each of `stages`, what that distance was with just that stage put back.
  put_back_errors: List<F64>,
}

// What every trial is judged against. `standard` is the run in which every stage was trusted.
internal data Search<Name: Key + Copy + Owned + Shown, Value: Owned> {
  graph: read Graph<Name, Value>,
  standard: read Run<Name, Value>,
  findings: [Finding<Name>],
}

// A mixed run, and how far its answer was from the trusted one.
data Trial<Name: Owned, Value: Owned> { run: Run<Name, Value>, answer_error: F64 }

// The sets that a search found, and whether a limit stopped it before it ran out of things to try.
internal data Found<Name: Owned> { replacements: List<Replacement<Name>>, stopped_early: Bool }

// Returns at least one replacement set, for a port whose answer is out of tolerance. Fails if the
// port turns out to pass with nothing replaced.
//
// A new set has to leave out a stage of each set that's been found. So each attempt keeps some
// stages ported, and leads on to attempts that also keep one stage of a set that it has to avoid.
// This is Reiter's hitting-set tree.
internal fn Search.find<Name: Key + Copy + Owned + Shown, Value: Owned, E>(
  self,
  max_replacements: Size,
  max_attempts: Size,
  trusted: Implementation<Name, Value, E>,
  ported: Implementation<Name, Value, E>,
) -> Found<Name> fails CompareError | E {
  spec is_ready = is_standard(@graph, @standard, trusted)

  claim if succeeds and is_ready {
    every found in result.replacements { is_minimal_mend(@graph, found.stages, trusted, ported) }
  }

  claim if succeeds and is_ready {
    every found in result.replacements { has_true_answer_errors(@graph, found, trusted, ported) }
  }

  claim if succeeds {
    every found in result.replacements { not found.stages.is_empty() }
  }

  claim if is_ready and fails CompareError.not_repeatable(_) {
    passes_with(@graph, [], trusted, ported)
  }

  claim if succeeds { result.replacements.size <= max_replacements }
  claim if succeeds {
    every at in 1..result.replacements.size {
      result.replacements[at - 1].stages.size <= result.replacements[at].stages.size
    }
  }

  claim if succeeds and is_ready and max_replacements > 0 and max_attempts > 0 {
    result.replacements.size > 0
  }

  proof if is_ready { standard_is_genuine(@graph, @standard, trusted, ported) }
  var replacements = List<Replacement<Name>>(), attempts = Attempts<Name>.new(@graph.names())
  for attempt in 0..max_attempts {
    invariant if is_ready {
      every found in replacements { is_minimal_mend(@graph, found.stages, trusted, ported) }
    }

    invariant if is_ready {
      every found in replacements { has_true_answer_errors(@graph, found, trusted, ported) }
    }

    invariant replacements.size <= max_replacements
    invariant if is_ready and replacements.size == 0 {
      attempt == 0 and attempts.waiting.size == 1 and attempts.waiting[0].size == 0
    }

    if replacements.size >= max_replacements { break }
    kept = attempts.next() else break
    if replacements.first_where(found => not kept.any(name => found.stages.has(name)))
        is some(found) {
      attempts.branch(kept, found.stages)
      continue
    }

    start = @put_back(@standard, kept, trusted, ported)

    // With nothing kept, this is the trusted run, whose answer matches itself.
    prove if is_ready and kept.size == 0 { @passes(start) } by {
      prove start.run.replaced == @standard.replaced
      is_as_from_scratch(@graph, @standard, @graph.answer + 1, trusted, ported)
    }

    if not @passes(start) { continue }
    replacement = @minimize(@narrow(start, trusted, ported), trusted, ported)
    attempts.branch(kept, replacement.stages)
    replacements.push(replacement)
  }

  replacements.sort_by(replacement => replacement.stages.size)
  Found { replacements, stopped_early: not attempts.waiting.is_empty() }
}

// The sets of stages to keep ported, smallest first. Each is offered once.
type Attempts<Name: Key + Copy + Owned> {
  // A set is always listed in this order, so that it has only one spelling.
  ranks: Map<Name, Size>,
  waiting: Deque<List<Name>>,
  seen: Set<List<Name>>,
}

// The first attempt keeps nothing ported.
fn Attempts.new(names: [Name]) -> Attempts<Name> {
  var attempts = Attempts<Name> { ranks: Map(), waiting: Deque(), seen: Set() }
  for rank, name in names { attempts.ranks[name] = rank }
  attempts.waiting.push_back([])
  attempts
}

fn Attempts.next(edit self) -> List<Name>? { @waiting.pop_front() }

// Adds an attempt for each of `choices`, which keeps that stage as well as those in `kept`.
fn Attempts.branch(edit self, kept: [Name], choices: [Name]) {
  for choice in choices {
    wider =
      (kept + [choice]).sorted_by(name => @ranks.get(name) else panic("a set holds only stages"))
    if @seen.has(wider) { continue }
    @seen.add(wider)
    @waiting.push_back(wider)
  }
}

fn Search.passes(self, trial: Trial<Name, Value>) -> Bool {
  trial.answer_error <= @graph.nodes[@graph.answer].stage.tolerance
}

// Whether a trial's verdict is the one that a run from scratch would get.
spec fn Search.is_sound<Name: Key + Copy + Owned + Shown, Value: Owned, E>(
  self,
  trial: Trial<Name, Value>,
  trusted: Implementation<Name, Value, E>,
  ported: Implementation<Name, Value, E>,
) -> Bool {
  is_standard(@graph, @standard, trusted)
    and is_genuine(@graph, trial.run, trusted, ported)
    and @passes(trial) == passes_with(@graph, trial.run.replaced, trusted, ported)
    and trial.answer_error == answer_error_with(@graph, trial.run.replaced, trusted, ported)
}

// Runs `base` again with the ported versions of some more stages.
fn Search.put_back<Name: Key + Copy + Owned + Shown, Value: Owned, E>(
  self,
  base: Run<Name, Value>,
  names: [Name],
  trusted: Implementation<Name, Value, E>,
  ported: Implementation<Name, Value, E>,
) -> Trial<Name, Value> fails CompareError | E {
  spec is_ready =
    is_standard(@graph, @standard, trusted) and is_genuine(@graph, base, trusted, ported)

  claim never fails CompareError.not_repeatable(_)
  claim if succeeds {
    result.run.replaced == base.replaced.filter(name => not names.has(name))
  }

  claim if succeeds and is_ready { @is_sound(result, trusted, ported) }

  is_put_back = Set.of(names)
  replaced = base.replaced.filter(name => not is_put_back.has(name))
  run = run_mixed(@graph, base, replaced, trusted, ported)
  answer = @graph.answer
  answer_error =
    measure(@graph.nodes[answer].stage, @standard.outcomes[answer], run.outcomes[answer])

  // Both answers are the ones that runs from scratch would give, so the verdict is too.
  proof if is_ready {
    is_as_from_scratch(@graph, @standard, answer + 1, trusted, ported)
    is_as_from_scratch(@graph, run, answer + 1, trusted, ported)
  }

  Trial { run, answer_error }
}

// Puts back ever smaller groups of stages while the answer still passes, which finds k stages among
// n in about k log n runs. The first group is every stage that isn't a source.
fn Search.narrow<Name: Key + Copy + Owned + Shown, Value: Owned, E>(
  self,
  take start: Trial<Name, Value>,
  trusted: Implementation<Name, Value, E>,
  ported: Implementation<Name, Value, E>,
) -> Trial<Name, Value> fails CompareError | E {
  spec is_ready = @is_sound(old start, trusted, ported) and @passes(old start)

  claim never fails CompareError.not_repeatable(_)
  claim if succeeds and is_ready { @is_sound(result, trusted, ported) and @passes(result) }

  others = @findings.filter(finding => not finding.label.is_source).map(finding => finding.stage)
  only_sources = @put_back(start.run, others, trusted, ported)
  var best = if @passes(only_sources) { only_sources } else { start }

  likeliest_last = @findings.sorted_by(suspicion).map(finding => finding.stage)
  var group_size = best.run.replaced.size
  while group_size > 1 {
    invariant if is_ready { @is_sound(best, trusted, ported) and @passes(best) }

    group_size = group_size.ceil_div(2)
    is_replaced = Set.of(best.run.replaced)
    candidates = likeliest_last.filter(name => is_replaced.has(name))
    for group in candidates.chunks(group_size) {
      trial = @put_back(best.run, group, trusted, ported)
      if @passes(trial) { best = trial }
    }
  }

  best
}

// A stage's own error, counted in its tolerances.
fn suspicion<Name: Owned>(finding: Finding<Name>) -> F64 {
  if finding.own_error == 0.0 { 0.0 } else { finding.own_error / finding.tolerance.abs() }
}

// Puts back single stages until none can be. Once one has been, a stage that was needed before may
// not be any more, so they're all tried again.
fn Search.minimize<Name: Key + Copy + Owned + Shown, Value: Owned, E>(
  self,
  take start: Trial<Name, Value>,
  trusted: Implementation<Name, Value, E>,
  ported: Implementation<Name, Value, E>,
) -> Replacement<Name> fails CompareError | E {
  spec is_ready = @is_sound(old start, trusted, ported) and @passes(old start)

  claim terminates
  claim if succeeds { not result.stages.is_empty() }
  claim if succeeds and is_ready { is_minimal_mend(@graph, result.stages, trusted, ported) }
  claim if succeeds and is_ready { has_true_answer_errors(@graph, result, trusted, ported) }
  claim if is_ready and fails CompareError.not_repeatable(_) {
    passes_with(@graph, [], trusted, ported)
  }

  var best = start, put_back_errors = List<F64>()
  while put_back_errors.size < best.run.replaced.size {
    decreases (best.run.replaced.size, best.run.replaced.size - put_back_errors.size)
    invariant if is_ready { @is_sound(best, trusted, ported) and @passes(best) }

    // Each stage that's been tried since `best` last changed is needed.
    invariant if is_ready {
      every at, stage in best.run.replaced {
        if at < put_back_errors.size {
          not passes_with(
            @graph,
            best.run.replaced.filter(other => other != stage),
            trusted,
            ported,
          )
        }
      }
    }

    stage = best.run.replaced[put_back_errors.size]
    trial = @put_back(best.run, [stage], trusted, ported)
    prove trial.run.replaced == best.run.replaced.filter(other => other != stage)

    // So the loop can only start over as many times as there are stages.
    prove trial.run.replaced.size < best.run.replaced.size

    if @passes(trial) {
      best = trial
      put_back_errors.clear()
    } else {
      put_back_errors.push(trial.answer_error)
    }
  }

  // The search only began because the wholly ported pipeline failed, and now it has passed.
  if best.run.replaced.is_empty() { fail CompareError.not_repeatable(@first_to_vary(best.run)) }

  Replacement { stages: best.run.replaced, answer_error: best.answer_error, put_back_errors }
}

// Names the first stage whose error in `rerun` isn't its error in the first ported run.
fn Search.first_to_vary(self, rerun: Run<Name, Value>) -> Text fails CompareError {
  for at, outcome in rerun.outcomes {
    stage = @graph.nodes[at].stage
    if measure(stage, @standard.outcomes[at], outcome) != @findings[at].total_error {
      return "{stage.name}"
    }
  }

  panic("the answer failed in one run and passed in the other")
}
