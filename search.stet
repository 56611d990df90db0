// Looks for sets of ported parts whose replacement by the trusted ones mends the final answer.
//
// Errors can cancel, so replacing more parts isn't always better. Nothing is assumed here about a
// pipeline that hasn't been run.

part of comparison

// A replacement set of either kind, as the search finds it.
internal data Mend<Part: Owned> { parts: List<Part>, answer_error: F64, put_back_errors: List<F64> }

// The sets that a search found, and whether a limit stopped it before it ran out of things to try.
internal data Found<Part: Owned> { mends: List<Mend<Part>>, stopped_early: Bool }

// A limit from Options.
type Limit = Size where it >= 1

// Returns replacement sets that have no part in `keep`, or none if the port passes. Fails if it
// needs a set and none is found, or if it turns out to pass with nothing replaced.
internal fn Comparison.find<Name: Key + Copy + Owned + Shown, Value: Owned, Part: Key + Copy + Owned, E>(
  self,
  keep: [Part],
  max_replacements: Limit,
  max_attempts: Limit,
  trusted: Implementation<Name, Value, E>,
  ported: Implementation<Name, Value, E>,
) -> Found<Part> fails CompareError | KeepError | E {
  claim if succeeds {
    @may_propose(result.mends, keep, max_replacements, trusted, ported)
  }

  claim if succeeds { result.mends.is_empty() == @port_passes() }
  claim if @is_true(trusted, ported) { never fails CompareError.not_repeatable(_) }
  claim never fails KeepError.not_a_stage(_)
  claim never fails KeepError.not_a_routine(_)
  claim if @is_true(trusted, ported) and fails KeepError.no_set_found {
    not @port_passes() and not @can_mend(keep, trusted, ported)
  }

  // A list never costs the caller every set, if one that's found with no list does without it.
  claim if fails KeepError.no_set_found {
    every found in @explore([], max_replacements, max_attempts, trusted, ported).mends {
      any part in found.parts { keep.has(part) }
    }
  }

  if @port_passes() { return Found { mends: [], stopped_early: false } }
  keeping = @explore(keep, max_replacements, max_attempts, trusted, ported)
  if not keeping.mends.is_empty() { return keeping }

  // A trusted stage can make a kept one's error worse, so a search that starts from the trusted run
  // may still reach sets that this one couldn't.
  plain = @explore([], max_replacements, max_attempts, trusted, ported)
  is_kept = Set.of(keep)
  mends = plain.mends.filter(mend => not mend.parts.any(part => is_kept.has(part)))
  if mends.is_empty() { fail KeepError.no_set_found }
  Found { mends, stopped_early: plain.stopped_early }
}

// Searches with the parts in `keep` ported throughout. It finds at least one set if replacing all
// the other parts mends the answer, or just the sources among them.
//
// A new set has to leave out a part of each set that's been found. So each attempt after the first
// excludes some more parts, and leads on to attempts that also exclude one part of a set that it
// has to avoid. This is Reiter's hitting-set tree.
fn Comparison.explore<Name: Key + Copy + Owned + Shown, Value: Owned, Part: Key + Copy + Owned, E>(
  self,
  keep: [Part],
  max_replacements: Limit,
  max_attempts: Limit,
  trusted: Implementation<Name, Value, E>,
  ported: Implementation<Name, Value, E>,
) -> Found<Part> fails CompareError | E {
  spec is_ready = @is_true(trusted, ported)

  claim if succeeds {
    @may_propose(result.mends, keep, max_replacements, trusted, ported)
  }

  claim if succeeds and is_ready and @can_mend(keep, trusted, ported) { result.mends.size > 0 }
  claim if is_ready and fails CompareError.not_repeatable(_) { @port_passes() }

  // The sources may pass even if this fails, since another part's error may cancel a kept one's.
  widest = @replace_all_but(keep, trusted, ported)
  start = @prefer_sources(widest, trusted, ported)
  if not @passes(start) { return Found { mends: [], stopped_early: false } }

  var fail_alone = Set<Part>(), attempts = Attempts<Part>.new(@standard.replaced)
  var mends: List<Mend<Part>> = [@shrink(start, edit fail_alone, trusted, ported)]
  attempts.branch([], mends[0].parts)
  for _ in 1..max_attempts {
    invariant every found in mends { @is_fit(found, keep, trusted, ported) }
    invariant if is_ready { @all_fail_alone(fail_alone, trusted, ported) }

    if mends.size >= max_replacements { break }
    excluded = attempts.next() else break
    if mends.first_where(found => not excluded.any(part => found.parts.has(part))) is some(found) {
      attempts.branch(excluded, found.parts)
      continue
    }

    trial = @put_back(widest.run, excluded, trusted, ported)
    if not @passes(trial) { continue }
    mend = @shrink(@prefer_sources(trial, trusted, ported), edit fail_alone, trusted, ported)
    attempts.branch(excluded, mend.parts)
    mends.push(mend)
  }

  mends.sort_by(mend => mend.parts.size)
  Found { mends, stopped_early: not attempts.waiting.is_empty() }
}

// The sets of parts to exclude besides those that the caller keeps, smallest first. Each is offered
// once.
type Attempts<Part: Key + Copy + Owned> {
  // A set is always listed in this order, so that it has only one spelling.
  ranks: Map<Part, Size>,
  waiting: Deque<List<Part>>,
  seen: Set<List<Part>>,
}

fn Attempts.new(parts: [Part]) -> Attempts<Part> {
  var attempts = Attempts<Part> { ranks: Map(), waiting: Deque(), seen: Set() }
  for rank, part in parts { attempts.ranks[part] = rank }
  attempts
}

fn Attempts.next(edit self) -> List<Part>? { @waiting.pop_front() }

// Adds an attempt for each of `choices`, which excludes that part as well as those in `excluded`.
fn Attempts.branch(edit self, excluded: [Part], choices: [Part]) {
  for choice in choices {
    wider =
      (excluded + [choice]).sorted_by(part => @ranks.get(part) else panic("a set holds only parts"))
    if @seen.has(wider) { continue }
    @seen.add(wider)
    @waiting.push_back(wider)
  }
}

// Whether there are few enough of these sets, the smallest is first, and each is fit to propose.
spec fn Comparison.may_propose<Name: Key + Copy + Owned + Shown, Value: Owned, Part: Key + Copy + Owned, E>(
  self,
  mends: [Mend<Part>],
  keep: [Part],
  max_replacements: Int,
  trusted: Implementation<Name, Value, E>,
  ported: Implementation<Name, Value, E>,
) -> Bool {
  mends.size <= max_replacements
    and (every at in 1..mends.size { mends[at - 1].parts.size <= mends[at].parts.size })
    and every found in mends { @is_fit(found, keep, trusted, ported) }
}

// Whether a set has some parts and none that's kept, and is a good one unless the port varies.
spec fn Comparison.is_fit<Name: Key + Copy + Owned + Shown, Value: Owned, Part: Key + Copy + Owned, E>(
  self,
  mend: Mend<Part>,
  keep: [Part],
  trusted: Implementation<Name, Value, E>,
  ported: Implementation<Name, Value, E>,
) -> Bool {
  not mend.parts.is_empty()
    and (every part in mend.parts { not keep.has(part) })
    and if @is_true(trusted, ported) { @is_good_set(mend, trusted, ported) }
}

// Whether nothing is kept, or replacing all the other parts mends the answer.
spec fn Comparison.can_mend<Name: Key + Copy + Owned + Shown, Value: Owned, Part: Key + Copy + Owned, E>(
  self,
  keep: [Part],
  trusted: Implementation<Name, Value, E>,
  ported: Implementation<Name, Value, E>,
) -> Bool {
  not_kept = @parts.filter(part => not keep.has(part))
  keep.is_empty() or passes_with(@graph, @parts, not_kept, trusted, ported)
}
