// Finds out why a port of a lab calculation gives the wrong uncertainty for a pressure gauge.
//
// The port has two slips: it calibrates in single precision, and it divides by n in place of n - 1.
import stagecross { Graph, Stage, compare }
import stagecross/distances

type Step = readings | calibrated | mean | residuals | variance | uncertainty

// Every stage gives a list, so a single number is a list of one.
type Numbers = List<F64>

fn stage(name: Step, inputs: List<Step>) -> Stage<Step, Numbers> {
  Stage { name, inputs, distance: distances.largest_relative, tolerance: 1e-6 }
}

fn trusted(step: Step, inputs: [read Numbers]) -> Numbers {
  match step {
    :readings => [1013.21, 1013.26, 1013.19, 1013.24, 1013.28, 1013.22]
    :calibrated => inputs[0].map(reading => reading * 100.02)
    :mean => [inputs[0].sum() / F64(inputs[0].size)]
    :residuals => inputs[0].map(pressure => pressure - inputs[1][0])
    :variance => [inputs[0].sum(residual => residual * residual) / F64(inputs[0].size - 1)]
    :uncertainty => [2.0 * inputs[0][0].sqrt()]
  }
}

fn ported(step: Step, inputs: [read Numbers]) -> Numbers {
  match step {
    :readings => [1013.21, 1013.26, 1013.19, 1013.24, 1013.28, 1013.22]
    :calibrated => inputs[0].map(reading => F64(F32(reading) * 100.02))
    :mean => [inputs[0].sum(pressure => pressure / F64(inputs[0].size))]
    :residuals => inputs[0].map(pressure => pressure - inputs[1][0])
    :variance => [inputs[0].sum(residual => residual.powi(2)) / F64(inputs[0].size)]
    :uncertainty => [(4.0 * inputs[0][0]).sqrt()]
  }
}

fn main() {
  stages = [
    stage(:readings, []),
    stage(:calibrated, [:readings]),
    stage(:mean, [:calibrated]),
    stage(:residuals, [:calibrated, :mean]),
    stage(:variance, [:residuals]),
    stage(:uncertainty, [:variance]),
  ]

  report = compare(Graph.new(stages, :uncertainty), trusted, ported)
  Console.print("{report}")
}
