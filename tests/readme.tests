import stagecross { Graph, Stage, compare }
import stagecross/distances

type Step = radius | area | excess

fn stage(name: Step, inputs: List<Step>) -> Stage<Step, F64> {
  Stage { name, inputs, distance: distances.relative, tolerance: 1e-3 }
}

fn calculate(step: Step, inputs: [read F64], pi: F64) -> F64 {
  match step {
    :radius => 10.0
    :area => pi * inputs[0] * inputs[0]
    :excess => inputs[0] - 314.0
  }
}

test "README.md's first example gives the report that's shown there" {
  stages = [stage(:radius, []), stage(:area, [:radius]), stage(:excess, [:area])]
  report = compare(
    Graph.new(stages, answer: :excess),
    trusted: (step, inputs) => calculate(step, inputs, 3.14159265),
    ported: (step, inputs) => calculate(step, inputs, 22.0 / 7.0),
  )

  expect "{report}" == """
    stage   label      tolerance       own  inherited     total      gain
    radius  matches        0.001         0          0         0         -
    area    matches        0.001  0.000403          0  0.000403         -
    excess  amplifier      0.001         0      0.794     0.794  1.97e+03

    The answer is off by 0.794, which is outside its tolerance of 0.001.
    With trusted area, it's off by 0.
    """
}
