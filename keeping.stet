// The caller's list of stages or routines to keep ported.

// Why a comparison can't keep what it was asked to. These aren't cases of CompareError, since a
// program that keeps nothing may match on all of those.
pub type KeepError =
  | not_a_stage(Text)
  | not_a_routine(Text)
  | no_set_found  // The answer needs a set, and none was found that has nothing kept.

KeepError is Shown {
  fn text(self) -> Text {
    match self {
      :not_a_stage(name) => "can't keep {name}, which isn't a stage"
      :not_a_routine(name) => "can't keep {name}, which isn't a routine"
      :no_set_found => "found no set that mends the answer without replacing what's kept"
    }
  }
}

// Returns those of `parts` that are in `keep`.
internal fn in_order<Part: Key + Copy + Owned>(keep: [Part], parts: [Part]) -> List<Part> {
  is_kept = Set.of(keep)
  parts.filter(part => is_kept.has(part))
}

// Returns the first name in `keep` that isn't in `known`.
internal fn first_unknown<Part: Key + Copy + Owned>(keep: [Part], known: [Part]) -> Part? {
  claim (result is none) == every name in keep { known.has(name) }

  is_known = Set.of(known)
  keep.first_where(name => not is_known.has(name))
}
