// Shrinks a mixed run that passes to a set in which every part is needed.

part of comparison

// Neighbors tend to err the same way, so the search shuffles parts to meet errors that cancel. The
// seed is fixed, so that a comparison always gives the same report.
const seed = 0

// Where groups never pass, trying one after every part that's needed would double the runs.
const parts_per_group = 4

// Returns `start` with just its sources replaced if that passes, and otherwise as it is.
fn Comparison.prefer_sources<Name: Key + Copy + Owned + Shown, Value: Owned, Part: Key + Copy + Owned, E>(
  self,
  take start: Trial<Part, Value>,
  trusted: Implementation<Name, Value, E>,
  ported: Implementation<Name, Value, E>,
) -> Trial<Part, Value> fails CompareError | E {
  claim never fails CompareError.not_repeatable(_)
  claim if succeeds and @is_sound(old start, trusted, ported) { @is_sound(result, trusted, ported) }
  claim if succeeds and @passes(old start) { @passes(result) }
  claim if succeeds {
    every part in result.run.replaced { (old start).run.replaced.has(part) }
  }

  var sources = Set<Part>()
  for at, finding in @findings {
    if finding.label.is_source { sources.add(@parts[at]) }
  }

  others = @standard.replaced.filter(part => not sources.has(part))
  only_sources = @put_back(start.run, others, trusted, ported)
  if @passes(only_sources) { only_sources } else { start }
}

// Returns a set to propose, from among the parts of a trial that passes. Sets often overlap, so
// `fail_alone` has the parts that are already known not to mend the answer alone.
fn Comparison.shrink<Name: Key + Copy + Owned + Shown, Value: Owned, Part: Key + Copy + Owned, E>(
  self,
  take start: Trial<Part, Value>,
  edit fail_alone: Set<Part>,
  trusted: Implementation<Name, Value, E>,
  ported: Implementation<Name, Value, E>,
) -> Mend<Part> fails CompareError | E {
  spec is_ready = @is_true(trusted, ported)
    and @is_sound(old start, trusted, ported)
    and @all_fail_alone(old fail_alone, trusted, ported)

  require @passes(start)
  claim if succeeds {
    not result.parts.is_empty()
      and every part in result.parts { (old start).run.replaced.has(part) }
  }

  claim if succeeds and is_ready {
    @is_good_set(result, trusted, ported) and @all_fail_alone(fail_alone, trusted, ported)
  }

  claim if is_ready and fails CompareError.not_repeatable(_) { @port_passes() }

  minimal = @minimize(@narrow(start, trusted, ported), trusted, ported)
  @prefer_lone_part(minimal, edit fail_alone, trusted, ported)
}

// Puts back ever smaller groups of parts while the answer still passes, which finds k parts among
// n in about k log n runs.
fn Comparison.narrow<Name: Key + Copy + Owned + Shown, Value: Owned, Part: Key + Copy + Owned, E>(
  self,
  take start: Trial<Part, Value>,
  trusted: Implementation<Name, Value, E>,
  ported: Implementation<Name, Value, E>,
) -> Trial<Part, Value> fails CompareError | E {
  spec is_ready = @is_sound(old start, trusted, ported)

  require @passes(start)
  claim never fails CompareError.not_repeatable(_)
  claim if succeeds {
    @passes(result) and if is_ready { @is_sound(result, trusted, ported) }
  }

  claim if succeeds {
    every part in result.run.replaced { (old start).run.replaced.has(part) }
  }

  var suspicions = Map<Part, F64>()
  for at, finding in @findings {
    edit greatest = suspicions.get_or_insert(@parts[at], 0.0)
    greatest = max(greatest, suspicion(finding))
  }

  likeliest_last = suspicions.entry_list().sorted_by(entry => entry.value).map(entry => entry.key)
  var best = start, group_size = best.run.replaced.size, rng = random.new(seed)
  while group_size > 1 {
    invariant @passes(best) and if is_ready { @is_sound(best, trusted, ported) }

    group_size = group_size.ceil_div(2)
    is_replaced = Set.of(best.run.replaced)
    var candidates = likeliest_last.filter(part => is_replaced.has(part))

    // By now the least likely parts are back, so all but the next can be tried in any order.
    if group_size == 1 and candidates.size > 1 { rng.shuffle(edit candidates[1..]) }
    for group in candidates.chunks(group_size) {
      trial = @put_back(best.run, group, trusted, ported)
      if @passes(trial) { best = trial }
    }
  }

  best
}

// A stage's own error, counted in its tolerances. A tolerance may be -0.0, and without `abs` an
// error over that would be the least suspicious of all.
fn suspicion<Name: Owned>(finding: Finding<Name>) -> F64 {
  if finding.own_error == 0.0 { 0.0 } else { finding.own_error / finding.tolerance.abs() }
}

// Puts back single parts until none can be. Once one has been, a part that was needed before may
// not be any more, so they're all tried again, starting with those that have waited longest.
fn Comparison.minimize<Name: Key + Copy + Owned + Shown, Value: Owned, Part: Key + Copy + Owned, E>(
  self,
  take start: Trial<Part, Value>,
  trusted: Implementation<Name, Value, E>,
  ported: Implementation<Name, Value, E>,
) -> Mend<Part> fails CompareError | E {
  spec is_ready = @is_sound(old start, trusted, ported) and @passes(old start)

  claim terminates
  claim if succeeds { 0 < result.parts.size <= (old start).run.replaced.size }
  claim if succeeds {
    every part in result.parts { (old start).run.replaced.has(part) }
  }

  claim if succeeds and is_ready { @is_mend(result, trusted, ported) }
  claim if is_ready and fails CompareError.not_repeatable(_) {
    passes_with(@graph, @parts, [], trusted, ported)
  }

  var best = start, order = copy best.run.replaced, rng = random.new(seed), has_shrunk = false
  rng.shuffle(edit order)

  loop {
    decreases best.run.replaced.size
    invariant if is_ready { @is_sound(best, trusted, ported) and @passes(best) }
    invariant best.run.replaced.size <= (old start).run.replaced.size
    invariant every part in best.run.replaced { (old start).run.replaced.has(part) }
    invariant every part in order { best.run.replaced.has(part) }

    // After `narrow`, a set only shrinks where errors cancel or a run passes by luck. Then a large
    // group may be about as likely to pass as one part.
    match take @sweep(best, order, tries_groups: has_shrunk, edit rng, trusted, ported) {
      :all_needed(errors) => {
        mend = @mend_from(best, errors)

        // The prover can do without this, but takes far longer.
        prove if is_ready {
          every at, part in mend.parts {
            @is_needed(part, mend.parts, mend.put_back_errors[at], trusted, ported)
          }
        }

        return mend
      }
      :smaller(trial, tried) => {
        best = trial
        is_replaced = Set.of(best.run.replaced)
        order = (order[tried..] + order[..tried]).filter(part => is_replaced.has(part))
        has_shrunk = true
      }
    }
  }
}

// How one pass over a set's parts ended.
type Sweep<Part: Key + Copy + Owned, Value: Owned> =
  | all_needed(Map<Part, F64>)         // The answer's error with each part put back.
  | smaller(Trial<Part, Value>, Size)  // A run that passes, and how many parts had been tried.

// Puts back each of `order` in turn, until a run passes. With `tries_groups`, some of the parts
// that are needed are also tried in a random group.
fn Comparison.sweep<Name: Key + Copy + Owned + Shown, Value: Owned, Part: Key + Copy + Owned, E>(
  self,
  base: Trial<Part, Value>,
  order: [Part],
  tries_groups: Bool,
  edit rng: random.Rng,
  trusted: Implementation<Name, Value, E>,
  ported: Implementation<Name, Value, E>,
) -> Sweep<Part, Value> fails CompareError | E {
  spec is_ready = @is_sound(base, trusted, ported)
  spec replaced = base.run.replaced

  claim never fails CompareError.not_repeatable(_)
  claim if succeeds and is_ready and result is :all_needed(errors) {
    every part, error in errors { @is_needed(part, replaced, error, trusted, ported) }
  }

  claim if succeeds and result is :smaller(trial, _) {
    @passes(trial)
      and (if is_ready { @is_sound(trial, trusted, ported) })
      and every part in trial.run.replaced { replaced.has(part) }
  }

  // So `minimize` can only start over as many times as there are parts.
  claim if succeeds
      and result is :smaller(trial, _)
      and (every part in order { replaced.has(part) }) {
    trial.run.replaced.size < replaced.size
  }

  var errors = Map<Part, F64>()
  for at, part in order {
    // Each part that's been tried is needed.
    invariant if is_ready {
      every done, error in errors { @is_needed(done, replaced, error, trusted, ported) }
    }

    tried = at + 1
    single = @put_back(base.run, [part], trusted, ported)
    prove single.run.replaced == replaced.filter(other => other != part)
    if @passes(single) { return :smaller(single, tried) }
    errors[part] = single.answer_error

    if tries_groups and tried % parts_per_group == 0 {
      others = some_of(order, turn: tried / parts_per_group, edit rng)
      group = @put_back(base.run, [part] + others, trusted, ported)
      if @passes(group) { return :smaller(group, tried) }
    }
  }

  :all_needed(errors)
}

// Draws half of the parts on every second turn, a quarter on every fourth, and so on. Large groups
// gain the most, but only small ones are likely to miss all of the parts that are really wrong.
fn some_of<Part: Copy + Owned>(parts: [Part], turn: Int, edit rng: random.Rng) -> List<Part> {
  rng.sample(parts, parts.size >> (1 + turn.trailing_zeros()))
}

// Makes a set of a trial that passes, given the answer's error with each of its parts put back.
fn Comparison.mend_from(self, take trial: Trial<Part, Value>, errors: Map<Part, F64>) -> Mend<Part>
    fails CompareError {
  spec parts = (old trial).run.replaced

  claim if succeeds {
    not parts.is_empty()
      and result.parts == parts
      and identical(result.answer_error, (old trial).answer_error)
      and result.put_back_errors.size == parts.size
      and every at, part in parts {
        identical(errors.get(part), some(result.put_back_errors[at]))
      }
  }

  claim if fails CompareError.not_repeatable(_) { parts.is_empty() }

  // The search only began because the wholly ported pipeline failed, and now it has passed.
  if trial.run.replaced.is_empty() { fail CompareError.not_repeatable(@first_to_vary(trial.run)) }

  put_back_errors =
    trial.run.replaced.map(part => errors.get(part) else panic("each part was tried"))
  Mend { parts: trial.run.replaced, answer_error: trial.answer_error, put_back_errors }
}

// Whether the answer fails, and has this error, when one part of a set is put back.
spec fn Comparison.is_needed<Name: Key + Copy + Owned + Shown, Value: Owned, Part: Key + Copy + Owned, E>(
  self,
  part: Part,
  replaced: [Part],
  error: F64,
  trusted: Implementation<Name, Value, E>,
  ported: Implementation<Name, Value, E>,
) -> Bool {
  others = replaced.filter(other => other != part)
  not passes_with(@graph, @parts, others, trusted, ported)
    and error == answer_error_with(@graph, @parts, others, trusted, ported)
}

// Returns the first of a set's parts that mends the answer alone, or else the whole set. Putting
// back one part at a time can't get there if the others only work together, as when two change
// units.
fn Comparison.prefer_lone_part<Name: Key + Copy + Owned + Shown, Value: Owned, Part: Key + Copy + Owned, E>(
  self,
  take mend: Mend<Part>,
  edit fail_alone: Set<Part>,
  trusted: Implementation<Name, Value, E>,
  ported: Implementation<Name, Value, E>,
) -> Mend<Part> fails CompareError | E {
  spec is_ready = is_standard(@graph, @parts, @standard, trusted)
    and is_genuine(@graph, @parts, @drifted, trusted, ported)
    and @is_mend(old mend, trusted, ported)
    and @all_fail_alone(old fail_alone, trusted, ported)

  claim if succeeds { result.parts.is_empty() == (old mend).parts.is_empty() }
  claim if succeeds {
    every part in result.parts { (old mend).parts.has(part) }
  }

  claim if succeeds and is_ready {
    @is_good_set(result, trusted, ported) and @all_fail_alone(fail_alone, trusted, ported)
  }

  claim if is_ready and fails CompareError.not_repeatable(_) {
    passes_with(@graph, @parts, [], trusted, ported)
  }

  if mend.parts.size == 1 { return mend }
  for part in mend.parts {
    invariant if is_ready { @all_fail_alone(fail_alone, trusted, ported) }

    if fail_alone.has(part) { continue }
    trial = @run_with(@drifted, [part], trusted, ported)

    // A set of one can't shrink, but its part still has to be put back, to measure that error and
    // to notice a port that now passes as it is.
    if @passes(trial) { return @minimize(trial, trusted, ported) }
    fail_alone.add(part)
  }

  mend
}

// Whether the answer fails with any one of these parts replaced, and all the rest ported.
spec fn Comparison.all_fail_alone<Name: Key + Copy + Owned + Shown, Value: Owned, Part: Key + Copy + Owned, E>(
  self,
  parts: Set<Part>,
  trusted: Implementation<Name, Value, E>,
  ported: Implementation<Name, Value, E>,
) -> Bool {
  every part in parts { not passes_with(@graph, @parts, [part], trusted, ported) }
}

// Whether a set passes, needs each of its parts, and has the errors of runs from scratch.
spec fn Comparison.is_mend<Name: Key + Copy + Owned + Shown, Value: Owned, Part: Key + Copy + Owned, E>(
  self,
  mend: Mend<Part>,
  trusted: Implementation<Name, Value, E>,
  ported: Implementation<Name, Value, E>,
) -> Bool {
  is_minimal_mend(@graph, @parts, mend.parts, trusted, ported)
    and has_true_answer_errors(
      @graph, @parts, mend.parts, mend.answer_error, mend.put_back_errors, trusted, ported,
    )
}

// Whether a set is such a one, and isn't several parts of which one would do.
spec fn Comparison.is_good_set<Name: Key + Copy + Owned + Shown, Value: Owned, Part: Key + Copy + Owned, E>(
  self,
  mend: Mend<Part>,
  trusted: Implementation<Name, Value, E>,
  ported: Implementation<Name, Value, E>,
) -> Bool {
  @is_mend(mend, trusted, ported)
    and not hides_lone_mend(@graph, @parts, mend.parts, trusted, ported)
}
