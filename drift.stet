// Arithmetic on errors that are each counted in their own tolerances. Dividing one by the other
// would round, and could leave F64's range.
import math

// How far a result is from the trusted one, and how far it may be.
internal data Drift { error: F64, tolerance: F64 }

// Whether this is more than `times` the other drift, with no rounding. Both tolerances have to be
// above 0.
internal fn Drift.is_over(self, other: Drift, times: F64 = 1.0) -> Bool {
  is_product_over((@error, other.tolerance), (times, other.error, @tolerance))
}

// Compares two products of positive numbers with no rounding. An infinite one is over any that's
// finite. The powers of 2 all go into one factor, so that only it can overflow or underflow.
fn is_product_over(left: (F64, F64), right: (F64, F64, F64)) -> Bool {
  (a, a_power) = left.0.frexp()
  (b, b_power) = left.1.frexp()
  (x, x_power) = right.0.frexp()
  (y, y_power) = right.1.frexp()
  (z, z_power) = right.2.frexp()
  scaled = a.ldexp(a_power + b_power - x_power - y_power - z_power)

  // x * y is exactly `rounded + lost`.
  rounded = x * y
  lost = x.mul_add(y, -rounded)
  math.exact_dot([scaled, -rounded, -lost], [b, z, z]) > 0.0
}

// The result's drift over the sum of its inputs' drifts, so that adding errors up isn't a gain.
// Results have different units, so each is counted in its own tolerances. A tolerance of 0 is no
// unit, and if there's one of those, the plain distances are compared.
internal fn gain_of(drifted: [Drift], output: Drift) -> F64? {
  has_units = all_have_units(drifted, output)
  came_out = magnitude_of(output, has_units)
  inputs = drifted.map(input => magnitude_of(input, has_units))
  exponent: Int = inputs.map(input => input.exponent).max() else 0
  went_in = inputs.sum(input => input.factor.ldexp(input.exponent - exponent))
  gain = (came_out.factor / went_in).ldexp(came_out.exponent - exponent)
  if gain.is_nan() { none } else { gain }
}

fn all_have_units(drifted: [Drift], output: Drift) -> Bool {
  output.tolerance > 0.0 and drifted.all(input => input.tolerance > 0.0)
}

// `factor` times 2 to the `exponent`. An error that's counted in tolerances can be too large or too
// small for an F64, even where the gain isn't.
data Magnitude { factor: F64, exponent: i16 }

fn magnitude_of(drift: Drift, has_units: Bool) -> Magnitude {
  (error, error_exponent) = drift.error.frexp()
  (unit, unit_exponent) = (if has_units { drift.tolerance } else { 1.0 }).frexp()
  Magnitude { factor: error / unit, exponent: i16(error_exponent - unit_exponent) }
}

// Rounding can put a gain just over `limit`, though no input's drift grew by that much. Then this
// returns `limit`, and otherwise the gain.
internal fn without_false_excess(gain: F64, limit: F64, drifted: [Drift], output: Drift) -> F64 {
  if gain <= limit or drifted.is_empty() or not all_have_units(drifted, output) { return gain }
  if drifted.any(input => output.is_over(input, times: limit)) { gain } else { limit }
}
