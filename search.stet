// Looks for sets of ported parts whose replacement by the trusted ones mends the final answer. A
// part is a stage, or all the stages of a routine.
//
// Errors can cancel, so replacing more parts isn't always better. Nothing is assumed here about a
// pipeline that hasn't been run.
import random
import ./crossing { Finding }
import ./meaning {
  answer_error_with, has_true_answer_errors, hides_lone_mend, is_as_from_scratch, is_genuine,
  is_minimal_mend, is_standard, is_unmixed, only_sides_matter, passes_with, standard_is_genuine,
}
import ./mixing { CompareError, Implementation, Run, measure, run_mixed }
import ./wiring { Graph }

// Neighbors tend to err the same way, so the search shuffles parts to meet errors that cancel. The
// seed is fixed, so that a comparison always gives the same report.
const seed = 0

// Where groups never pass, trying one after every part that's needed would double the runs.
const parts_per_group = 4

// With the trusted versions of these stages, and the ported versions of the rest, the final answer
// is within tolerance. If any one of them is put back, it isn't.
pub data Replacement<Name: Owned> {
  // In the order that they run.
  stages: List<Name>,
  // The final answer's distance from the trusted one.
  answer_error: F64,
  // For each of `stages`, what that distance was with just that stage put back.
  put_back_errors: List<F64>,
}

// With the trusted versions of all these routines' stages, and the ported versions of the rest, the
// final answer is within tolerance. If any one whole routine is put back, it isn't.
pub data RoutineReplacement {
  // In the order that their first stages run.
  routines: List<Text>,
  // The final answer's distance from the trusted one.
  answer_error: F64,
  // For each of `routines`, what that distance was with just that routine put back.
  put_back_errors: List<F64>,
}

// Either of those, as the search finds it.
internal data Mend<Part: Owned> { parts: List<Part>, answer_error: F64, put_back_errors: List<F64> }

// What every trial is judged against.
internal data Search<Name: Key + Copy + Owned + Shown, Value: Owned, Part: Key + Copy + Owned> {
  graph: read Graph<Name, Value>,
  // The part that each node belongs to.
  parts: [Part],
  // The run in which every part was trusted. It lists each once, in the order that sets do.
  standard: read Run<Part, Value>,
  // The run in which every part was ported.
  drifted: read Run<Part, Value>,
  findings: [Finding<Name>],
}

// A mixed run, and how far its answer was from the trusted one.
data Trial<Part: Owned, Value: Owned> { run: Run<Part, Value>, answer_error: F64 }

// The sets that a search found, and whether a limit stopped it before it ran out of things to try.
internal data Found<Part: Owned> { mends: List<Mend<Part>>, stopped_early: Bool }

// Returns replacement sets that have no part in `keep`, for a port whose answer is out of
// tolerance. Fails if the port turns out to pass with nothing replaced.
internal fn Search.find<Name: Key + Copy + Owned + Shown, Value: Owned, Part: Key + Copy + Owned, E>(
  self,
  keep: [Part],
  max_replacements: Size,
  max_attempts: Size,
  trusted: Implementation<Name, Value, E>,
  ported: Implementation<Name, Value, E>,
) -> Found<Part> fails CompareError | E {
  spec is_ready = is_standard(@graph, @parts, @standard, trusted)
    and is_genuine(@graph, @parts, @drifted, trusted, ported)
  spec not_kept = @standard.replaced.filter(part => not keep.has(part))
  spec can_mend = keep.is_empty() or passes_with(@graph, @parts, not_kept, trusted, ported)

  claim if succeeds and is_ready {
    every found in result.mends {
      @is_mend(found, trusted, ported)
        and not hides_lone_mend(@graph, @parts, found.parts, trusted, ported)
    }
  }

  claim if succeeds {
    every found in result.mends { not found.parts.is_empty() }
  }

  claim if succeeds {
    every found in result.mends {
      every part in found.parts { not keep.has(part) }
    }
  }

  claim if is_ready and fails CompareError.not_repeatable(_) {
    passes_with(@graph, @parts, [], trusted, ported)
  }

  claim if succeeds { result.mends.size <= max_replacements }
  claim if succeeds {
    every at in 1..result.mends.size {
      result.mends[at - 1].parts.size <= result.mends[at].parts.size
    }
  }

  claim if succeeds and is_ready and can_mend and max_replacements > 0 and max_attempts > 0 {
    result.mends.size > 0
  }

  // A list never costs the caller every set, if one that's found with no list does without it.
  claim if succeeds and result.mends.is_empty() {
    every found in @explore([], max_replacements, max_attempts, trusted, ported).mends {
      any part in found.parts { keep.has(part) }
    }
  }

  keeping = @explore(keep, max_replacements, max_attempts, trusted, ported)
  if not keeping.mends.is_empty() { return keeping }

  // A trusted stage can make a kept one's error worse, so a search that starts from the trusted run
  // may still reach sets that this one couldn't.
  plain = @explore([], max_replacements, max_attempts, trusted, ported)
  is_kept = Set.of(keep)
  Found {
    mends: plain.mends.filter(mend => not mend.parts.any(part => is_kept.has(part))),
    stopped_early: plain.stopped_early,
  }
}

// Searches with the parts in `keep` ported throughout. It finds at least one set if replacing all
// the other parts mends the answer, or just the sources among them.
//
// A new set has to leave out a part of each set that's been found. So each attempt keeps some more
// parts ported, and leads on to attempts that also keep one part of a set that it has to avoid.
// This is Reiter's hitting-set tree.
fn Search.explore<Name: Key + Copy + Owned + Shown, Value: Owned, Part: Key + Copy + Owned, E>(
  self,
  keep: [Part],
  max_replacements: Size,
  max_attempts: Size,
  trusted: Implementation<Name, Value, E>,
  ported: Implementation<Name, Value, E>,
) -> Found<Part> fails CompareError | E {
  spec is_ready = is_standard(@graph, @parts, @standard, trusted)
    and is_genuine(@graph, @parts, @drifted, trusted, ported)
  spec not_kept = @standard.replaced.filter(part => not keep.has(part))
  spec can_mend = keep.is_empty() or passes_with(@graph, @parts, not_kept, trusted, ported)

  claim if succeeds and is_ready {
    every found in result.mends {
      @is_mend(found, trusted, ported)
        and not hides_lone_mend(@graph, @parts, found.parts, trusted, ported)
    }
  }

  claim if succeeds {
    every found in result.mends { not found.parts.is_empty() }
  }

  claim if succeeds {
    every found in result.mends {
      every part in found.parts { not keep.has(part) }
    }
  }

  claim if is_ready and fails CompareError.not_repeatable(_) {
    passes_with(@graph, @parts, [], trusted, ported)
  }

  claim if succeeds { result.mends.size <= max_replacements }
  claim if succeeds {
    every at in 1..result.mends.size {
      result.mends[at - 1].parts.size <= result.mends[at].parts.size
    }
  }

  claim if succeeds and is_ready and can_mend and max_replacements > 0 and max_attempts > 0 {
    result.mends.size > 0
  }

  proof if is_ready {
    standard_is_genuine(@graph, @parts, @standard, trusted, ported)
  }

  widest = @put_back(@standard, keep, trusted, ported)
  var mends = List<Mend<Part>>(), attempts = Attempts<Part>.new(@standard.replaced)
  var fail_alone = Set<Part>()
  for attempt in 0..max_attempts {
    invariant if is_ready {
      every found in mends {
        @is_mend(found, trusted, ported)
          and not hides_lone_mend(@graph, @parts, found.parts, trusted, ported)
      }
    }

    invariant if is_ready { @all_fail_alone(fail_alone, trusted, ported) }

    invariant if is_ready and can_mend and mends.size == 0 {
      attempt == 0 and attempts.waiting.size == 1 and attempts.waiting[0].size == 0
    }

    if mends.size >= max_replacements { break }
    kept = attempts.next() else break
    if mends.first_where(found => not kept.any(part => found.parts.has(part))) is some(found) {
      attempts.branch(kept, found.parts)
      continue
    }

    start = @put_back(widest.run, kept, trusted, ported)

    // With nothing kept, this is the trusted run, whose answer matches itself.
    prove if kept.size == 0 { start.run.replaced == not_kept }
    prove if is_ready and keep.size == 0 and kept.size == 0 { @passes(start) } by {
      prove start.run.replaced == @standard.replaced
      is_as_from_scratch(@graph, @parts, @standard, @graph.answer + 1, trusted, ported)
      is_unmixed(@graph, @standard.outcomes, @graph.answer + 1, trusted)
    }

    // The first attempt tries just the sources even if replacing more fails, since another part's
    // error may cancel that of one in `keep`.
    if attempt > 0 and not @passes(start) { continue }
    narrowed = @narrow(start, trusted, ported)
    if not @passes(narrowed) { continue }
    minimal = @minimize(narrowed, trusted, ported)
    mend = @prefer_lone_part(minimal, edit fail_alone, trusted, ported)
    attempts.branch(kept, mend.parts)
    mends.push(mend)
  }

  mends.sort_by(mend => mend.parts.size)
  Found { mends, stopped_early: not attempts.waiting.is_empty() }
}

// The answer's error when this part is ported, and all the others are trusted.
internal fn Search.error_alone<Name: Key + Copy + Owned + Shown, Value: Owned, Part: Key + Copy + Owned, E>(
  self,
  part: Part,
  trusted: Implementation<Name, Value, E>,
  ported: Implementation<Name, Value, E>,
) -> F64 fails CompareError | E {
  spec is_ready = is_standard(@graph, @parts, @standard, trusted)
  spec others = @parts.filter(other => other != part)
  spec tolerance = @graph.nodes[@graph.answer].stage.tolerance

  claim never fails CompareError.not_repeatable(_)
  claim if succeeds and is_ready {
    result == answer_error_with(@graph, @parts, others, trusted, ported)
      and (result > tolerance) == not passes_with(@graph, @parts, others, trusted, ported)
  }

  proof if is_ready {
    standard_is_genuine(@graph, @parts, @standard, trusted, ported)
  }

  trial = @put_back(@standard, [part], trusted, ported)
  proof if is_ready {
    only_sides_matter(
      @graph,
      @parts,
      trial.run.replaced,
      others,
      @graph.answer + 1,
      trusted,
      ported,
    )
  }

  trial.answer_error
}

// The sets of parts to keep ported besides the caller's, smallest first. Each is offered once.
type Attempts<Part: Key + Copy + Owned> {
  // A set is always listed in this order, so that it has only one spelling.
  ranks: Map<Part, Size>,
  waiting: Deque<List<Part>>,
  seen: Set<List<Part>>,
}

// The first attempt keeps nothing more ported.
fn Attempts.new(parts: [Part]) -> Attempts<Part> {
  var attempts = Attempts<Part> { ranks: Map(), waiting: Deque(), seen: Set() }
  for rank, part in parts { attempts.ranks[part] = rank }
  attempts.waiting.push_back([])
  attempts
}

fn Attempts.next(edit self) -> List<Part>? { @waiting.pop_front() }

// Adds an attempt for each of `choices`, which keeps that part as well as those in `kept`.
fn Attempts.branch(edit self, kept: [Part], choices: [Part]) {
  for choice in choices {
    wider =
      (kept + [choice]).sorted_by(part => @ranks.get(part) else panic("a set holds only parts"))
    if @seen.has(wider) { continue }
    @seen.add(wider)
    @waiting.push_back(wider)
  }
}

fn Search.passes(self, trial: Trial<Part, Value>) -> Bool {
  trial.answer_error <= @graph.nodes[@graph.answer].stage.tolerance
}

// Whether a trial's verdict is the one that a run from scratch would get.
spec fn Search.is_sound<Name: Key + Copy + Owned + Shown, Value: Owned, Part: Key + Copy + Owned, E>(
  self,
  trial: Trial<Part, Value>,
  trusted: Implementation<Name, Value, E>,
  ported: Implementation<Name, Value, E>,
) -> Bool {
  is_standard(@graph, @parts, @standard, trusted)
    and is_genuine(@graph, @parts, trial.run, trusted, ported)
    and @passes(trial) == passes_with(@graph, @parts, trial.run.replaced, trusted, ported)
    and trial.answer_error == answer_error_with(@graph, @parts, trial.run.replaced, trusted, ported)
}

// Whether a set passes, needs each of its parts, and has the errors of runs from scratch.
spec fn Search.is_mend<Name: Key + Copy + Owned + Shown, Value: Owned, Part: Key + Copy + Owned, E>(
  self,
  mend: Mend<Part>,
  trusted: Implementation<Name, Value, E>,
  ported: Implementation<Name, Value, E>,
) -> Bool {
  is_minimal_mend(@graph, @parts, mend.parts, trusted, ported)
    and has_true_answer_errors(
      @graph, @parts, mend.parts, mend.answer_error, mend.put_back_errors, trusted, ported,
    )
}

// Runs `base` again with the ported versions of some more parts.
fn Search.put_back<Name: Key + Copy + Owned + Shown, Value: Owned, Part: Key + Copy + Owned, E>(
  self,
  base: Run<Part, Value>,
  group: [Part],
  trusted: Implementation<Name, Value, E>,
  ported: Implementation<Name, Value, E>,
) -> Trial<Part, Value> fails CompareError | E {
  spec is_ready = is_standard(@graph, @parts, @standard, trusted)
    and is_genuine(@graph, @parts, base, trusted, ported)

  claim never fails CompareError.not_repeatable(_)
  claim if succeeds {
    result.run.replaced == base.replaced.filter(part => not group.has(part))
  }

  claim if succeeds and is_ready { @is_sound(result, trusted, ported) }

  is_put_back = Set.of(group)
  @run_with(base, base.replaced.filter(part => not is_put_back.has(part)), trusted, ported)
}

// Runs `base` again with the trusted versions of just these parts.
fn Search.run_with<Name: Key + Copy + Owned + Shown, Value: Owned, Part: Key + Copy + Owned, E>(
  self,
  base: Run<Part, Value>,
  take replaced: List<Part>,
  trusted: Implementation<Name, Value, E>,
  ported: Implementation<Name, Value, E>,
) -> Trial<Part, Value> fails CompareError | E {
  spec is_ready = is_standard(@graph, @parts, @standard, trusted)
    and is_genuine(@graph, @parts, base, trusted, ported)

  claim never fails CompareError.not_repeatable(_)
  claim if succeeds { result.run.replaced == old replaced }
  claim if succeeds and is_ready { @is_sound(result, trusted, ported) }

  run = run_mixed(@graph, @parts, base, replaced, trusted, ported)
  answer = @graph.answer
  answer_error =
    measure(@graph.nodes[answer].stage, @standard.outcomes[answer], run.outcomes[answer])

  // Both answers are the ones that runs from scratch would give, so the verdict is too.
  proof if is_ready {
    is_unmixed(@graph, @standard.outcomes, answer + 1, trusted)
    is_as_from_scratch(@graph, @parts, run, answer + 1, trusted, ported)
  }

  Trial { run, answer_error }
}

// Puts back ever smaller groups of parts while the answer still passes, which finds k parts among
// n in about k log n runs. The first group is every part that has no source. If the answer fails
// both with and without that group, this returns `start`.
fn Search.narrow<Name: Key + Copy + Owned + Shown, Value: Owned, Part: Key + Copy + Owned, E>(
  self,
  take start: Trial<Part, Value>,
  trusted: Implementation<Name, Value, E>,
  ported: Implementation<Name, Value, E>,
) -> Trial<Part, Value> fails CompareError | E {
  spec is_ready = @is_sound(old start, trusted, ported)

  claim never fails CompareError.not_repeatable(_)
  claim if succeeds and is_ready { @is_sound(result, trusted, ported) }
  claim if succeeds and @passes(old start) { @passes(result) }
  claim if succeeds {
    every part in result.run.replaced { (old start).run.replaced.has(part) }
  }

  var sources = Set<Part>(), suspicions = Map<Part, F64>()
  for at, finding in @findings {
    if finding.label.is_source { sources.add(@parts[at]) }
    edit greatest = suspicions.get_or_insert(@parts[at], 0.0)
    greatest = max(greatest, suspicion(finding))
  }

  others = @standard.replaced.filter(part => not sources.has(part))
  only_sources = @put_back(start.run, others, trusted, ported)
  var best = if @passes(only_sources) { only_sources } else { start }
  if not @passes(best) { return best }

  likeliest_last = suspicions.entry_list().sorted_by(entry => entry.value).map(entry => entry.key)
  var group_size = best.run.replaced.size, rng = random.new(seed)
  while group_size > 1 {
    invariant @passes(best) and if is_ready { @is_sound(best, trusted, ported) }

    group_size = group_size.ceil_div(2)
    is_replaced = Set.of(best.run.replaced)
    var candidates = likeliest_last.filter(part => is_replaced.has(part))

    // By now the least likely parts are back, so all but the next can be tried in any order.
    if group_size == 1 and candidates.size > 1 { rng.shuffle(edit candidates[1..]) }
    for group in candidates.chunks(group_size) {
      trial = @put_back(best.run, group, trusted, ported)
      if @passes(trial) { best = trial }
    }
  }

  best
}

// A stage's own error, counted in its tolerances.
fn suspicion<Name: Owned>(finding: Finding<Name>) -> F64 {
  if finding.own_error == 0.0 { 0.0 } else { finding.own_error / finding.tolerance.abs() }
}

// Puts back single parts until none can be. Once one has been, a part that was needed before may
// not be any more, so they're all tried again, starting with those that have waited longest.
//
// After `narrow`, that only happens where errors cancel or a run passes by luck. Then a large group
// may be about as likely to pass as one part, so some of the parts that are needed are also tried
// in a group.
fn Search.minimize<Name: Key + Copy + Owned + Shown, Value: Owned, Part: Key + Copy + Owned, E>(
  self,
  take start: Trial<Part, Value>,
  trusted: Implementation<Name, Value, E>,
  ported: Implementation<Name, Value, E>,
) -> Mend<Part> fails CompareError | E {
  spec is_ready = @is_sound(old start, trusted, ported) and @passes(old start)

  claim terminates
  claim if succeeds { 0 < result.parts.size <= (old start).run.replaced.size }
  claim if succeeds {
    every part in result.parts { (old start).run.replaced.has(part) }
  }

  claim if succeeds and is_ready { @is_mend(result, trusted, ported) }
  claim if is_ready and fails CompareError.not_repeatable(_) {
    passes_with(@graph, @parts, [], trusted, ported)
  }

  var best = start, order = copy best.run.replaced, rng = random.new(seed), has_shrunk = false
  rng.shuffle(edit order)

  // How many of `order` have been tried since `best` last changed, and the error without each.
  var tried = 0, errors = Map<Part, F64>()
  while tried < order.size {
    decreases (best.run.replaced.size, order.size - tried)
    invariant if is_ready { @is_sound(best, trusted, ported) and @passes(best) }
    invariant every part in best.run.replaced { (old start).run.replaced.has(part) }
    invariant every part in order { best.run.replaced.has(part) }
    invariant 0 <= tried <= order.size and every done in 0..tried { errors.has(order[done]) }

    // Each part that's been tried is needed.
    invariant if is_ready {
      every part, error in errors { @is_needed(part, best.run.replaced, error, trusted, ported) }
    }

    part = order[tried]
    var trial = @put_back(best.run, [part], trusted, ported)
    prove trial.run.replaced == best.run.replaced.filter(other => other != part)

    tried += 1
    if not @passes(trial) {
      errors[part] = trial.answer_error
      if not has_shrunk or tried % parts_per_group != 0 { continue }
      others = some_of(order, turn: tried / parts_per_group, edit rng)
      trial = @put_back(best.run, [part] + others, trusted, ported)
      if not @passes(trial) { continue }
    }

    // So the loop can only start over as many times as there are parts.
    prove trial.run.replaced.size < best.run.replaced.size

    best = trial
    is_replaced = Set.of(best.run.replaced)
    order = (order[tried..] + order[..tried]).filter(other => is_replaced.has(other))
    has_shrunk = true
    tried = 0
    errors.clear()
  }

  // The search only began because the wholly ported pipeline failed, and now it has passed.
  if best.run.replaced.is_empty() { fail CompareError.not_repeatable(@first_to_vary(best.run)) }

  var put_back_errors = List<F64>()
  for at, part in best.run.replaced {
    invariant put_back_errors.size == at
    invariant if is_ready {
      every done in 0..at {
        @is_needed(
          best.run.replaced[done],
          best.run.replaced,
          put_back_errors[done],
          trusted,
          ported,
        )
      }
    }

    put_back_errors.push(errors.get(part) else panic("each part was tried"))
  }

  Mend { parts: best.run.replaced, answer_error: best.answer_error, put_back_errors }
}

// Draws half of the parts on every second turn, a quarter on every fourth, and so on. Large groups
// gain the most, but only small ones are likely to miss all of the parts that are really wrong.
fn some_of<Part: Copy + Owned>(parts: [Part], turn: Int, edit rng: random.Rng) -> List<Part> {
  rng.sample(parts, parts.size >> (1 + turn.trailing_zeros()))
}

// Whether the answer fails, and has this error, when one part of a set is put back.
spec fn Search.is_needed<Name: Key + Copy + Owned + Shown, Value: Owned, Part: Key + Copy + Owned, E>(
  self,
  part: Part,
  replaced: [Part],
  error: F64,
  trusted: Implementation<Name, Value, E>,
  ported: Implementation<Name, Value, E>,
) -> Bool {
  others = replaced.filter(other => other != part)
  not passes_with(@graph, @parts, others, trusted, ported)
    and error == answer_error_with(@graph, @parts, others, trusted, ported)
}

// Returns the first of a set's parts that mends the answer alone, or else the whole set. Putting
// back one part at a time can't get there if the others only work together, as when two change
// units. Sets often overlap, so `fail_alone` has the parts that needn't be tried again.
fn Search.prefer_lone_part<Name: Key + Copy + Owned + Shown, Value: Owned, Part: Key + Copy + Owned, E>(
  self,
  take mend: Mend<Part>,
  edit fail_alone: Set<Part>,
  trusted: Implementation<Name, Value, E>,
  ported: Implementation<Name, Value, E>,
) -> Mend<Part> fails CompareError | E {
  spec is_ready = is_standard(@graph, @parts, @standard, trusted)
    and is_genuine(@graph, @parts, @drifted, trusted, ported)
    and @is_mend(old mend, trusted, ported)
    and @all_fail_alone(old fail_alone, trusted, ported)

  claim if succeeds { result.parts.is_empty() == (old mend).parts.is_empty() }
  claim if succeeds {
    every part in result.parts { (old mend).parts.has(part) }
  }

  claim if succeeds and is_ready {
    @is_mend(result, trusted, ported)
      and not hides_lone_mend(@graph, @parts, result.parts, trusted, ported)
      and @all_fail_alone(fail_alone, trusted, ported)
  }

  claim if is_ready and fails CompareError.not_repeatable(_) {
    passes_with(@graph, @parts, [], trusted, ported)
  }

  if mend.parts.size == 1 { return mend }
  for part in mend.parts {
    invariant if is_ready { @all_fail_alone(fail_alone, trusted, ported) }

    if fail_alone.has(part) { continue }
    trial = @run_with(@drifted, [part], trusted, ported)
    if @passes(trial) { return @minimize(trial, trusted, ported) }
    fail_alone.add(part)
  }

  mend
}

// Whether the answer fails with any one of these parts replaced, and all the rest ported.
spec fn Search.all_fail_alone<Name: Key + Copy + Owned + Shown, Value: Owned, Part: Key + Copy + Owned, E>(
  self,
  parts: Set<Part>,
  trusted: Implementation<Name, Value, E>,
  ported: Implementation<Name, Value, E>,
) -> Bool {
  every part in parts { not passes_with(@graph, @parts, [part], trusted, ported) }
}

// Names the first stage whose error in `rerun` isn't its error in the first ported run.
fn Search.first_to_vary(self, rerun: Run<Part, Value>) -> Text fails CompareError {
  for at, outcome in rerun.outcomes {
    stage = @graph.nodes[at].stage
    if measure(stage, @standard.outcomes[at], outcome) != @findings[at].total_error {
      return "{stage.name}"
    }
  }

  panic("the answer failed in one run and passed in the other")
}
