// Ports that don't give the same result each time.
import random
import stagecross {
  CompareError, Graph, KeepError, Stage, compare, compare_by_routine, compare_keeping,
}
import ./helpers { chain_of, graph_of, sets }

test "a port that fails once and then passes is refused, with the stage that varied" {
  var calls_of_b = 0
  report = compare(
    graph_of(chain_of([0.0, 0.0, 0.0])),
    (_, inputs) => inputs.sum(x => x),
    (name, inputs) => {
      if name == "b" { calls_of_b += 1 }
      inputs.sum(x => x) + if name == "b" and calls_of_b == 1 { 5.0 } else { 0.0 }
    },
  ) catch e {
    expect "{e}" == "the port isn't repeatable: two runs first differ at stage b"
    return
  }

  panic("it wasn't refused:\n{report}")
}

test "a port that varies harmlessly still gets a report" {
  var calls_of_a = 0
  report = compare(
    graph_of(chain_of([0.0, 0.0])),
    (_, inputs) => inputs.sum(x => x),
    (name, inputs) => {
      if name == "a" { calls_of_a += 1 }
      if name == "b" { inputs[0] + 5.0 } else if calls_of_a == 1 { 0.25 } else { 0.0 }
    },
  )

  expect report.sources() == ["b"] and sets(report) == [["b"]]
}

// A result, and whether only ported stages went into it.
data Traced { number: Int, is_all_ported: Bool }

fn gap(expected: Traced, actual: Traced) -> F64 { F64((expected.number - actual.number).abs()) }

const answer = 3

// The answer takes all of the stages before it, and doesn't need the one after it.
fn random_graph(edit rng: random.Rng) -> Graph<Int, Traced> {
  stages = List.filled_by(answer + 2, name => Stage<Int, Traced> {
    name,
    inputs: List.filled_by(name, input => input).filter(_ => name == answer or rng.below(2) == 0),
    distance: gap,
    tolerance: 1.0,
  })

  Graph.new(stages.reversed(), answer) catch e { panic("{e}") }
}

// Every trusted result is 0.
fn trusted(_name: Int, inputs: [read Traced]) -> Traced {
  Traced { number: inputs.sum(input => input.number), is_all_ported: false }
}

// Each call of a ported stage adds fresh noise, and stage 0 also adds `slip`.
type NoisyPort {
  rng: random.Rng,
  slip: Int = 0,
  // For each run of the wholly ported pipeline, every stage's error as far as the answer.
  runs: List<List<Int>> = [],
  calls_since_run: Int = 0,
}

fn NoisyPort.call(edit self, name: Int, inputs: [read Traced]) -> Traced {
  @calls_since_run += 1
  noise = if @rng.below(2) == 0 { 0 } else { @rng.below(5) - 2 }
  number = inputs.sum(input => input.number) + noise + if name == 0 { @slip } else { 0 }
  is_all_ported = inputs.all(input => input.is_all_ported)
  if name == answer and is_all_ported {
    @runs.push(inputs.map(input => input.number.abs()) + [number.abs()])
    @calls_since_run = 0
  }

  Traced { number, is_all_ported }
}

// Whether each run of the wholly ported pipeline passed.
fn NoisyPort.verdicts(self) -> List<Bool> { @runs.map(run => run[answer] <= 1) }

// A port is refused as soon as it passes after failing, with the first stage that varied.
fn check_refusal(graph: Graph<Int, Traced>, noisy: NoisyPort, message: Str) {
  (first, last) = (noisy.runs[0], noisy.runs[noisy.runs.size - 1])
  expect first[answer] > 1 and last[answer] <= 1 and noisy.calls_since_run == 0
  varied = graph.names().filter(name => name <= answer and first[name] != last[name])
  expect message == "the port isn't repeatable: two runs first differ at stage {varied[0]}"
}

// Returns whether the comparison was refused.
fn check_noisy_port(seed: Int) -> Bool {
  var noisy = NoisyPort { rng: random.new(seed) }
  graph = random_graph(edit noisy.rng)
  report = compare(graph, trusted, (name, inputs) => noisy.call(name, inputs)) catch e {
    check_refusal(graph, noisy, "{e}")
    return true
  }

  expect report.replacements.all(found => not found.stages.is_empty())
  expect report.replacements.is_empty() == report.passes()
  expect noisy.verdicts().all(passed => passed == report.passes())
  false
}

test "a noisy port gets no empty set, and is refused just when it fails and then passes" {
  refused = List.filled_by(2000, seed => check_noisy_port(seed)).count(is_refused => is_refused)
  expect 100 <= refused <= 1900
}

// As above, with stages 0 and 2 in one routine. Returns whether the comparison was refused.
fn check_noisy_routines(seed: Int) -> Bool {
  var noisy = NoisyPort { rng: random.new(seed) }
  graph = random_graph(edit noisy.rng)
  report = compare_by_routine(
    graph,
    name => ["even", "one", "even", "answer", "unneeded"][name],
    trusted,
    (name, inputs) => noisy.call(name, inputs),
  ) catch e {
    check_refusal(graph, noisy, "{e}")
    return true
  }

  expect report.replacements.all(
    found => not found.routines.is_empty() and not found.routines.has("unneeded")
  )
  expect report.replacements.is_empty() == report.passes()
  expect report.replacements.all(found => {
    report.replacements.count(other => other.routines == found.routines) == 1
  })

  expect noisy.verdicts().all(passed => passed == report.passes())
  false
}

test "a noisy port gets no empty set of routines, and is refused just when it fails and then passes" {
  refused = List.filled_by(2000, seed => check_noisy_routines(seed)).count(is_refused => is_refused)
  expect 100 <= refused <= 1900
}

type Ending = reported | no_set_found | not_repeatable

// As check_noisy_port, with some of the stages kept.
fn check_noisy_keeping(seed: Int, slip: Int) -> Ending {
  var noisy = NoisyPort { rng: random.new(seed), slip }
  graph = random_graph(edit noisy.rng)
  keep = graph.names().filter(_ => noisy.rng.below(2) == 0)
  report = compare_keeping(
    graph,
    keep,
    trusted,
    (name, inputs) => noisy.call(name, inputs),
  ) catch e {
    expect not noisy.verdicts()[0]
    if noisy.verdicts().has(true) {
      expect e is CompareError.not_repeatable(_)
      return :not_repeatable
    }

    expect e is KeepError.no_set_found
    return :no_set_found
  }

  expect report.replacements.all(found => {
    not found.stages.is_empty() and found.stages.all(stage => not keep.has(stage))
  })

  expect report.replacements.is_empty() == report.passes()
  expect noisy.verdicts().all(passed => passed == report.passes())
  :reported
}

test "a noisy port gets no set with a kept stage, and no report without a set that it needs" {
  endings = List.filled_by(2000, seed => check_noisy_keeping(seed, slip: 0))
    + List.filled_by(500, seed => check_noisy_keeping(seed, slip: 9))
  expect Ending.all.all(ending => endings.count(each => each == ending) >= 100)
}
