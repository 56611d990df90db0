// Ready-made distances for numbers and lists of them. None of them gives NaN, and each is 0 just
// between equal values. A NaN or an infinity is equal to itself here.

pub module

const smallest_positive = 5e-324

// The size of the difference. A NaN is infinitely far from any number.
pub fn absolute(expected: F64, actual: F64) -> F64 {
  claim result >= 0.0
  claim (result == 0.0) == is_same(expected, actual)
  claim if expected.is_nan() != actual.is_nan() { result == F64.infinity() }

  if expected == actual or (expected.is_nan() and actual.is_nan()) { return 0.0 }
  if expected.is_nan() or actual.is_nan() { return F64.infinity() }
  (expected - actual).abs()
}

// The difference as a fraction of what was expected. Only 0 is close to an expected 0.
pub fn relative(expected: F64, actual: F64) -> F64 {
  claim result >= 0.0
  claim (result == 0.0) == is_same(expected, actual)
  claim if expected.is_nan() != actual.is_nan() { result == F64.infinity() }

  fraction_of(expected, actual, expected.abs())
}

// The largest difference between items in the same place. Lists of different sizes are infinitely
// far apart.
pub fn largest_absolute(expected: [F64], actual: [F64]) -> F64 {
  claim result >= 0.0
  claim (result == 0.0) == are_same(expected, actual)
  claim if are_incomparable(expected, actual) { result == F64.infinity() }

  // No item is overlooked.
  claim if expected.size == actual.size {
    every at, item in expected { absolute(item, actual[at]) <= result }
  }

  if expected.size != actual.size { return F64.infinity() }

  var largest = 0.0
  for at, item in expected { largest = max(largest, absolute(item, actual[at])) }
  largest
}

// The largest difference as a fraction of the largest finite item that was expected, so that an
// item near 0 doesn't make a small difference look huge.
pub fn largest_relative(expected: [F64], actual: [F64]) -> F64 {
  claim result >= 0.0
  claim (result == 0.0) == are_same(expected, actual)
  claim if are_incomparable(expected, actual) { result == F64.infinity() }

  if expected.size != actual.size { return F64.infinity() }

  var scale = 0.0
  for item in expected {
    invariant scale.is_finite() and scale >= 0.0

    if item.is_finite() { scale = max(scale, item.abs()) }
  }

  var largest = 0.0
  for at, item in expected {
    invariant largest >= 0.0
    invariant (largest == 0.0) == every done in 0..at { is_same(expected[done], actual[done]) }
    invariant every done in 0..at {
      if expected[done].is_nan() != actual[done].is_nan() { largest == F64.infinity() }
    }

    largest = max(largest, fraction_of(item, actual[at], scale))
  }

  largest
}

// The greatest of the relative distances between items in the same place, so that a large item
// can't hide an error in a small one. Lists of different sizes are infinitely far apart.
pub fn relative_by_item(expected: [F64], actual: [F64]) -> F64 {
  claim result >= 0.0
  claim (result == 0.0) == are_same(expected, actual)
  claim if are_incomparable(expected, actual) { result == F64.infinity() }

  // By any tolerance that a stage can have, two lists match exactly when all their items do.
  claim every tolerance: F64 {
    if tolerance.is_finite() and tolerance >= 0.0 {
      (result <= tolerance)
        == (expected.size == actual.size
          and every at, item in expected { relative(item, actual[at]) <= tolerance })
    }
  }

  if expected.size != actual.size { return F64.infinity() }

  var largest = 0.0
  for at, item in expected {
    invariant every done in 0..at { relative(expected[done], actual[done]) <= largest }
    invariant largest == 0.0
      or any done in 0..at { relative(expected[done], actual[done]) == largest }

    largest = max(largest, relative(item, actual[at]))
  }

  largest
}

// The difference between two numbers, as a fraction of `scale`.
fn fraction_of(expected: F64, actual: F64, scale: F64) -> F64 {
  claim if scale.is_finite() or not expected.is_finite() { result >= 0.0 }
  claim (result == 0.0) == is_same(expected, actual)
  claim if expected.is_nan() != actual.is_nan() { result == F64.infinity() }

  difference = absolute(expected, actual)
  if difference == 0.0 or not expected.is_finite() or not actual.is_finite() { return difference }

  // Finite numbers of opposite signs can be too far apart for an F64, but their halves can't.
  fraction = if difference.is_finite() {
    difference / scale
  } else {
    (expected.abs() / 2.0 + actual.abs() / 2.0) / scale * 2.0
  }

  // A fraction that rounded to 0 would pass a tolerance of 0, which asks for an exact match.
  max(fraction, smallest_positive)
}

spec fn is_same(a: F64, b: F64) -> Bool { a == b or (a.is_nan() and b.is_nan()) }

spec fn are_same(a: [F64], b: [F64]) -> Bool {
  a.size == b.size and every at, item in a { is_same(item, b[at]) }
}

// Whether the lists differ in size, or one has a NaN where the other has a number.
spec fn are_incomparable(a: [F64], b: [F64]) -> Bool {
  a.size != b.size or any at, item in a { item.is_nan() != b[at].is_nan() }
}
