// Runs the package on a calculation, and records what its stages were given.
import stagecross { Graph, Options, Report, RoutineReport, Stage, compare, compare_by_routine }
import ./calculations { Gauge, Step, all_stages, compute, gauged, inputs_of }

// A result remembers which stage gave it, and which trusted stages went into it.
pub data Traced { number: Int, stage: Int, trusted: Set<Int> }

fn gap(expected: Traced, actual: Traced, gauge: Gauge) -> F64 {
  gauged(gauge, expected.number, actual.number)
}

pub fn graph_of(steps: [Step], answer: Int) -> Graph<Int, Traced> {
  stages = all_stages(steps).reversed().map(stage => Stage<Int, Traced> {
    name: stage,
    inputs: inputs_of(steps, stage),
    distance: gap(_, _, steps[stage].gauge),
    tolerance: F64(steps[stage].tolerance),
  })

  Graph.new(stages, answer) catch e { panic("{e}") }
}

// One of the two implementations, which records what it's asked.
type Tracer {
  steps: [Step],
  answer: Int,
  is_trusted: Bool,
  computed: List<Set<Int>> = [],
  calls: Int = 0,
}

fn Tracer.call(edit self, stage: Int, inputs: [read Traced]) -> Traced? {
  expect inputs.map(input => input.stage) == inputs_of(@steps, stage)

  @calls += 1
  var trusted = Set<Int>()
  if @is_trusted { trusted.add(stage) }
  for input in inputs { trusted.add_all(input.trusted) }
  number = try compute(@steps[stage], @is_trusted, inputs.map(input => input.number))
  if stage == @answer { @computed.push(trusted) }
  Traced { number, stage, trusted }
}

// A report, the trusted stages behind each answer that was really computed, and how many times an
// implementation was called.
pub data Observed<R: Owned> { report: R, computed: List<Set<Int>>, calls: Int }

pub type Implementation = fn(Int, [read Traced]) -> Traced?

// `run` is given the graph, and the trusted and ported implementations.
pub fn observe<R: Owned, E>(
  steps: [Step],
  answer: Int,
  run: fn(Graph<Int, Traced>, Implementation, Implementation) -> R fails E,
) -> Observed<R> fails E {
  var trusted = Tracer { steps, answer, is_trusted: true }
  var ported = Tracer { steps, answer, is_trusted: false }
  report = run(
    graph_of(steps, answer),
    (stage, inputs) => trusted.call(stage, inputs),
    (stage, inputs) => ported.call(stage, inputs),
  )

  Observed {
    report,
    computed: trusted.computed + ported.computed,
    calls: trusted.calls + ported.calls,
  }
}

pub fn run_comparison(steps: [Step], answer: Int, options: Options) -> Observed<Report<Int>> {
  observe(steps, answer, (graph, trusted, ported) => compare(graph, trusted, ported, options))
}

pub fn run_by_routine(
  steps: [Step],
  routines: [Text],
  answer: Int,
  options: Options,
) -> Observed<RoutineReport<Int>> {
  var asked = List<Int>()
  observed = observe(steps, answer, (graph, trusted, ported) => {
    compare_by_routine(graph, stage => {
      asked.push(stage)
      routines[stage]
    }, trusted, ported, options)
  })

  expect asked.sorted() == all_stages(steps)
  observed
}

// What a report of either kind proposes, and which answers were really computed. By stage, a part
// is a stage's name written as a text.
pub data Proposal {
  kept: List<Text>,
  sets: List<PartSet>,
  stopped_early: Bool,
  computed: List<Set<Int>>,
}

pub data PartSet { parts: List<Text>, answer_error: F64, put_back_errors: List<F64> }

pub fn as_texts(stages: [Int]) -> List<Text> { stages.map(stage => "{stage}") }

pub fn stages_proposed(observed: Observed<Report<Int>>) -> Proposal {
  Observed { report, computed, .. } = observed
  sets = report.replacements.map(found => PartSet {
    parts: as_texts(found.stages),
    answer_error: found.answer_error,
    put_back_errors: found.put_back_errors,
  })

  Proposal { kept: as_texts(report.kept), sets, stopped_early: report.stopped_early, computed }
}

pub fn routines_proposed(observed: Observed<RoutineReport<Int>>) -> Proposal {
  Observed { report, computed, .. } = observed
  sets = report.replacements.map(found => PartSet {
    parts: found.routines,
    answer_error: found.answer_error,
    put_back_errors: found.put_back_errors,
  })

  Proposal { kept: report.kept, sets, stopped_early: report.stopped_early, computed }
}
