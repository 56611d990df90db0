// Checks the gain across the whole range of F64. Every error and tolerance is a small whole number
// times a power of 2, so the true gain is that of the small numbers, times a power of 2.
import stagecross { Graph, Options, Stage, compare }
import stagecross/distances
import ./helpers { Sum, compare_sums }

type Small = Int where 1 <= it <= 15
data Drift { error: Small, tolerance: Small }
type Drifts = List<Drift> where 1 <= it.size <= 3

// The powers of 2 that an error and its tolerance are multiplied by.
data Units { error: Int, tolerance: Int }

const powers = [-1074, -1030, -500, 0, 500, 1019]

fn all_units() -> List<Units> {
  powers.flat_map(error => powers.map(tolerance => Units { error, tolerance }))
}

// The last stage is off by `output` if all of its inputs have drifted, and otherwise is right.
fn reported_gain(inputs: [Drift], units_in: Units, output: Drift, units_out: Units) -> F64? {
  last = inputs.size
  var stages = List.filled_by(last, name => Stage<Int, F64> {
    name,
    distance: distances.absolute,
    tolerance: F64(inputs[name].tolerance).ldexp(units_in.tolerance),
  })

  stages.push(Stage {
    name: last,
    inputs: List.filled_by(last, name => name),
    distance: distances.absolute,
    tolerance: F64(output.tolerance).ldexp(units_out.tolerance),
  })

  came_out = F64(output.error).ldexp(units_out.error)
  report = compare(
    Graph.new(stages, last),
    (name, given) => if name == last and given.all(x => x != 0.0) { came_out } else { 0.0 },
    (name, _) => if name == last { 0.0 } else { F64(inputs[name].error).ldexp(units_in.error) },
  )

  report.answer.on_drift?.gain
}

fn in_tolerances(drift: Drift) -> F64 { F64(drift.error) / F64(drift.tolerance) }

test "the gain is right however large or small the errors and tolerances are" (
  inputs: Drifts,
  output: Drift,
) {
  small_gain = in_tolerances(output) / inputs.sum(in_tolerances)
  for units_in in all_units() {
    for units_out in all_units() {
      power = (units_out.error - units_out.tolerance) - (units_in.error - units_in.tolerance)
      expect reported_gain(inputs, units_in, output, units_out) == small_gain.ldexp(power)
    }
  }
}

// The second stage's tolerance is `looseness` times the first's, and every product here is exact.
test "a stage is an amplifier only if its true gain is over the one that's set" (
  input: Drift,
  looseness: Small,
) {
  for (error_power, tolerance_power) in [(0, 0), (-1074, -1074), (1000, 1000), (1000, -1074)] {
    bias = F64(input.error).ldexp(error_power)
    tolerance = F64(input.tolerance).ldexp(tolerance_power)
    for amplifier_gain in 1..=30 {
      for extra in -1..=1 {
        weight = F64(amplifier_gain * looseness + extra)
        second = Sum { name: "b", terms: [("a", weight)], tolerance: tolerance * F64(looseness) }
        report = compare_sums([Sum { name: "a", bias, tolerance }, second], Options {
          amplifier_gain: F64(amplifier_gain),
        })

        expect report.answer.label.is_amplifier == (extra > 0 and weight * bias > second.tolerance)
      }
    }
  }
}
