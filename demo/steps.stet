// Finds the routine with a slightly wrong constant, in a rocket's speed over 3,000 time steps.
import stagecross { Graph, Stage, compare_by_routine }
import stagecross/distances

type Routine = thrust | gravity | drag
data Call { routine: Routine, step: Int }

Call is Shown {
  fn text(self) -> Text { "{@routine.name} {@step}" }
}

fn calculate(call: Call, inputs: [read F64], g: F64) -> F64 {
  speed = if inputs.is_empty() { 0.0 } else { inputs[0] }
  match call.routine {
    :thrust => speed + 0.01 * 15.0
    :gravity => speed - 0.01 * g
    :drag => speed * 0.999
  }
}

fn main() {
  // Each call is a stage, and takes the speed from the call before it.
  var stages = List<Stage<Call, F64>>(), previous = List<Call>()
  for step in 1..=3000 {
    for routine in Routine.all {
      name = Call { routine, step }
      stages.push(Stage { name, inputs: previous, distance: distances.absolute, tolerance: 1e-3 })
      previous = [name]
    }
  }

  report = compare_by_routine(
    Graph.new(stages, answer: Call { routine: :drag, step: 3000 }),
    routine_of: call => call.routine.name,
    trusted: (call, inputs) => calculate(call, inputs, 9.80665),
    ported: (call, inputs) => calculate(call, inputs, 9.81),
  )

  Console.print("{report}")
}
