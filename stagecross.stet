// Crosses the stages of a ported calculation with those of a trusted one, to separate the errors
// that a stage introduces from those that it inherits or magnifies.

pub module

import ./comparison { Comparison }
import ./crossing
import ./keeping
import ./meaning {
  applied, every_name, given, has_true_answer_errors, has_true_error_alone, has_true_errors,
  hides_lone_mend, is_match, is_minimal_mend, is_rightly_labeled, matches_on_trusted_inputs,
  passes_with, unmixed,
}
import ./mixing
import ./report
import ./routines
import ./wiring

pub type Stage<Name: Owned, Value: Owned> = wiring.Stage<Name, Value>
pub type Graph<Name: Key + Copy + Owned + Shown, Value: Owned> = wiring.Graph<Name, Value>
pub type GraphError = wiring.GraphError
pub type CompareError = mixing.CompareError
pub type KeepError = keeping.KeepError
pub type Report<Name: Copy + Owned + Shown> = report.Report<Name>
pub type Finding<Name: Owned> = crossing.Finding<Name>
pub type Label = crossing.Label
pub type OnDrift = crossing.OnDrift
pub type Replacement<Name: Owned> = report.Replacement<Name>
pub type RoutineReport<Name: Key + Copy + Owned + Shown> = report.RoutineReport<Name>
pub type RoutineFinding<Name: Owned> = routines.RoutineFinding<Name>
pub type RoutineLabel = routines.RoutineLabel
pub type RoutineReplacement = report.RoutineReplacement

pub data Options {
  // A stage is an amplifier only if it magnifies drift more than this many times.
  amplifier_gain: F64 = 2.0,
  // The search stops once it has this many replacement sets.
  max_replacements: Size = 5,
  // It also stops after this many attempts at one. With nothing kept, the first finds a set or ends
  // the comparison. Any later one that finds nothing costs at most one mixed run.
  max_attempts: Size = 100,
} where amplifier_gain >= 1.0 and max_replacements >= 1 and max_attempts >= 1

// Compares two implementations of a graph's stages.
//
// Each is given a stage's name and the results of its declared inputs, in order. It returns that
// stage's result, which has to be the same whenever the inputs are, or none if it has no result for
// them. It may use ports, and if it fails, `compare` stops and fails in the same way. It also
// fails if it happens to see the ported pipeline pass, after that has failed.
pub fn compare<Name: Key + Copy + Owned + Shown, Value: Owned, E>(
  graph: Graph<Name, Value>,
  trusted: fn(Name, [read Value]) -> Value? fails E,
  ported: fn(Name, [read Value]) -> Value? fails E,
  options: Options = Options {},
) -> Report<Name> fails CompareError | E {
  // So the claims of `compare_keeping` hold here too.
  claim if succeeds {
    identical(result, compare_keeping(graph, [], trusted, ported, options))
  }

  claim never fails CompareError.not_repeatable(_)

  compare_keeping(graph, [], trusted, ported, options) catch KeepError(_) {
    panic("nothing is kept")
  }
}

// Compares as `compare` does, but proposes only sets that leave the stages in `keep` ported. It
// also fails if one of those isn't a stage, or if the answer needs such a set and none is found.
pub fn compare_keeping<Name: Key + Copy + Owned + Shown, Value: Owned, E>(
  graph: Graph<Name, Value>,
  keep: [Name],
  trusted: fn(Name, [read Value]) -> Value? fails E,
  ported: fn(Name, [read Value]) -> Value? fails E,
  options: Options = Options {},
) -> Report<Name> fails CompareError | KeepError | E {
  spec names = every_name(graph)
  spec expected = unmixed(graph, graph.nodes.size, trusted)
  spec actual = unmixed(graph, graph.nodes.size, ported)

  // A stage is labeled a source exactly when it doesn't match on trusted inputs.
  claim if succeeds {
    result.findings.size == graph.nodes.size and every at, finding in result.findings {
      finding.stage == graph.nodes[at].stage.name
        and finding.label.is_source == not matches_on_trusted_inputs(graph, at, trusted, ported)
    }
  }

  // Each error is the one that runs from scratch would give.
  claim if succeeds {
    every at, finding in result.findings {
      has_true_errors(finding, graph.nodes[at], at, expected, actual, trusted, ported)
    }
  }

  claim if succeeds {
    every finding in result.findings { is_rightly_labeled(finding, options.amplifier_gain) }
  }

  // Whatever the rules for labels say, a result that's wrong or missing is never called a match.
  claim if succeeds {
    every at, finding in result.findings {
      if finding.label == :matches { is_match(graph.nodes[at].stage, expected[at], actual[at]) }
    }
  }

  // And drift is never blamed at a stage that the ported pipeline gives just the trusted inputs.
  claim if succeeds {
    every at, finding in result.findings {
      if identical(given(graph.nodes[at], actual), given(graph.nodes[at], expected)) {
        finding.label == :matches or finding.label == :source
      }
    }
  }

  // Nor is a ported stage said to disagree if it gives just what the trusted one would have.
  claim if succeeds {
    every at, finding in result.findings {
      if identical(actual[at], applied(finding.stage, given(graph.nodes[at], actual), trusted)) {
        finding.label != :fragile
      }
    }
  }

  claim if succeeds { identical(result.answer, result.findings[graph.answer]) }
  claim if succeeds {
    result.passes() == passes_with(graph, names, [], trusted, ported)
  }

  // Each set passes, and doesn't with any one of its stages put back. A port that's wrong gets one.
  claim if succeeds {
    every found in result.replacements {
      is_minimal_mend(graph, names, found.stages, trusted, ported)
    }
  }

  claim if succeeds { result.replacements.is_empty() == result.passes() }
  claim if succeeds {
    every found in result.replacements { not found.stages.is_empty() }
  }

  claim if succeeds {
    every found in result.replacements {
      has_true_answer_errors(
        graph, names, found.stages, found.answer_error, found.put_back_errors, trusted, ported,
      )
    }
  }

  // Nobody is told to replace several stages where one of them would do.
  claim if succeeds {
    every found in result.replacements {
      not hides_lone_mend(graph, names, found.stages, trusted, ported)
    }
  }

  // A port that's repeatable, as these proofs suppose, is never said not to be.
  claim never fails CompareError.not_repeatable(_)

  // The smallest set comes first, and there are no more than were asked for.
  claim if succeeds {
    result.replacements.size <= options.max_replacements
      and every at in 1..result.replacements.size {
        result.replacements[at - 1].stages.size <= result.replacements[at].stages.size
      }
  }

  // No set has a stage that's kept, and the report lists just those.
  claim if succeeds {
    every found in result.replacements {
      every name in keep { not found.stages.has(name) }
    }
  }

  claim if succeeds { result.kept == names.filter(name => keep.has(name)) }

  // A list never costs the caller a report, unless it has a wrong name, or the port fails both as
  // it is and with every other stage replaced.
  claim (fails KeepError.not_a_stage(_)) == any name in keep { not names.has(name) }
  claim never fails KeepError.not_a_routine(_)
  claim if fails KeepError.no_set_found {
    not keep.is_empty()
      and not passes_with(graph, names, [], trusted, ported)
      and not passes_with(graph, names, names.filter(name => not keep.has(name)), trusted, ported)
  }

  parts = graph.names()
  kept = keeping.in_order(keep, parts)
  if keeping.first_unknown(keep, kept) is some(name) { fail KeepError.not_a_stage("{name}") }

  compared = Comparison.new(graph, parts, parts, options.amplifier_gain, trusted, ported)
  found = compared.find(keep, options.max_replacements, options.max_attempts, trusted, ported)
  replacements = found.mends.map(mend => Replacement<Name> {
    stages: mend.parts,
    answer_error: mend.answer_error,
    put_back_errors: mend.put_back_errors,
  })

  answer = compared.findings[graph.answer]
  Report {
    findings: take compared.findings,
    answer,
    replacements,
    stopped_early: found.stopped_early,
    kept,
  }
}

// Compares two implementations routine by routine, for a calculation that calls each routine many
// times. `routine_of` is asked once for each stage, and stages with equal texts are one routine.
// The other arguments, and the failures, are those of `compare`.
pub fn compare_by_routine<Name: Key + Copy + Owned + Shown, Value: Owned, E>(
  graph: Graph<Name, Value>,
  routine_of: fn(Name) -> Text,
  trusted: fn(Name, [read Value]) -> Value? fails E,
  ported: fn(Name, [read Value]) -> Value? fails E,
  options: Options = Options {},
) -> RoutineReport<Name> fails CompareError | E {
  // So the claims of `compare_by_routine_keeping` hold here too.
  claim if succeeds {
    identical(result, compare_by_routine_keeping(graph, routine_of, [], trusted, ported, options))
  }

  claim never fails CompareError.not_repeatable(_)

  compare_by_routine_keeping(graph, routine_of, [], trusted, ported, options) catch KeepError(_) {
    panic("nothing is kept")
  }
}

// Compares as `compare_by_routine` does, but proposes only sets that leave the routines in `keep`
// ported. It also fails if one of those isn't a routine, or if the answer needs such a set and none
// is found.
pub fn compare_by_routine_keeping<Name: Key + Copy + Owned + Shown, Value: Owned, E>(
  graph: Graph<Name, Value>,
  routine_of: fn(Name) -> Text,
  keep: [Text],
  trusted: fn(Name, [read Value]) -> Value? fails E,
  ported: fn(Name, [read Value]) -> Value? fails E,
  options: Options = Options {},
) -> RoutineReport<Name> fails CompareError | KeepError | E {
  spec owners = routines.of_stages(graph, routine_of)
  spec expected = unmixed(graph, graph.nodes.size, trusted)
  spec actual = unmixed(graph, graph.nodes.size, ported)

  // Each stage has its true errors, and the label that goes with them.
  claim if succeeds {
    result.findings.size == graph.nodes.size and every at, finding in result.findings {
      finding.stage == graph.nodes[at].stage.name
        and has_true_errors(finding, graph.nodes[at], at, expected, actual, trusted, ported)
        and is_rightly_labeled(finding, options.amplifier_gain)
    }
  }

  claim if succeeds { identical(result.answer, result.findings[graph.answer]) }
  claim if succeeds {
    result.passes() == passes_with(graph, owners, [], trusted, ported)
  }

  // No routine is left out, so a stage that doesn't match can't go unreported.
  claim if succeeds {
    every owner in owners {
      any found in result.routines { found.routine == owner }
    }
  }

  // A routine is labeled a source exactly when one of its stages doesn't match on trusted inputs.
  claim if succeeds {
    every found in result.routines {
      (found.label == :source) == any at, owner in owners {
        owner == found.routine and not matches_on_trusted_inputs(graph, at, trusted, ported)
      }
    }
  }

  // Its error alone is what a run from scratch would give, and that run decides its other labels.
  claim if succeeds {
    every found in result.routines { has_true_error_alone(graph, owners, found, trusted, ported) }
  }

  // Each set passes, and doesn't with any one whole routine put back. A port that's wrong gets one.
  claim if succeeds {
    every found in result.replacements {
      not found.routines.is_empty()
        and is_minimal_mend(graph, owners, found.routines, trusted, ported)
        and has_true_answer_errors(
          graph, owners, found.routines, found.answer_error, found.put_back_errors, trusted, ported,
        )
    }
  }

  claim if succeeds { result.replacements.is_empty() == result.passes() }
  claim never fails CompareError.not_repeatable(_)

  // Nobody is told to replace several routines where one of them would do.
  claim if succeeds {
    every found in result.replacements {
      not hides_lone_mend(graph, owners, found.routines, trusted, ported)
    }
  }

  // The set with the fewest routines comes first, and there are no more than were asked for.
  claim if succeeds {
    result.replacements.size <= options.max_replacements
      and every at in 1..result.replacements.size {
        result.replacements[at - 1].routines.size <= result.replacements[at].routines.size
      }
  }

  // No set has a routine that's kept, and the report lists just those.
  claim if succeeds {
    every found in result.replacements {
      every name in keep { not found.routines.has(name) }
    }
  }

  claim if succeeds {
    result.kept == result.routines.map(found => found.routine).filter(name => keep.has(name))
  }

  // A list never costs the caller a report, unless it has a wrong name, or the port fails both as
  // it is and with every other routine replaced.
  claim (fails KeepError.not_a_routine(_)) == any name in keep { not owners.has(name) }
  claim never fails KeepError.not_a_stage(_)
  claim if fails KeepError.no_set_found {
    not keep.is_empty()
      and not passes_with(graph, owners, [], trusted, ported)
      and not passes_with(graph, owners, owners.filter(name => not keep.has(name)), trusted, ported)
  }

  parts = routines.of_stages(graph, routine_of)
  every_routine = routines.in_running_order(parts)
  kept = keeping.in_order(keep, every_routine)
  prove every name in keep { kept.has(name) == owners.has(name) }
  if keeping.first_unknown(keep, kept) is some(name) { fail KeepError.not_a_routine(name) }

  compared = Comparison.new(graph, parts, every_routine, options.amplifier_gain, trusted, ported)
  labeled = routines.label_routines(compared, trusted, ported)
  prove labeled.map(found => found.routine) == compared.standard.replaced

  found = compared.find(keep, options.max_replacements, options.max_attempts, trusted, ported)
  replacements = found.mends.map(mend => RoutineReplacement {
    routines: mend.parts,
    answer_error: mend.answer_error,
    put_back_errors: mend.put_back_errors,
  })

  answer = compared.findings[graph.answer]
  RoutineReport {
    findings: take compared.findings,
    answer,
    routines: labeled,
    replacements,
    stopped_early: found.stopped_early,
    kept,
  }
}
