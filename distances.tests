const infinity = F64.infinity()
const nan = F64.nan()

test "an absolute distance is the size of the difference" {
  expect absolute(1.0, 3.5) == 2.5
  expect absolute(3.5, 1.0) == 2.5
  expect absolute(0.0, -0.0) == 0.0
  expect absolute(nan, nan) == 0.0
  expect absolute(nan, 1.0) == infinity
  expect absolute(1.0, nan) == infinity
  expect absolute(infinity, infinity) == 0.0
  expect absolute(infinity, -infinity) == infinity
}

test "a relative distance is a fraction of what was expected" {
  expect relative(-4.0, -5.0) == 0.25
  expect relative(0.0, 0.0) == 0.0
  expect relative(-0.0, 1e-300) == infinity
  expect relative(infinity, 1.0) == infinity
  expect relative(nan, 1.0) == infinity
  expect relative(nan, nan) == 0.0
}

test "two lists are as far apart as their worst pair of items" {
  expect largest_absolute([], []) == 0.0
  expect largest_absolute([1.0, 2.0, 3.0], [1.5, 0.0, 3.0]) == 2.0
  expect largest_absolute([1.0, 2.0], [nan, 2.0]) == infinity
  expect largest_absolute([1.0], [1.0, 2.0]) == infinity
}

test "a list's relative distance is a fraction of its largest item" {
  expect largest_relative([], []) == 0.0
  expect largest_relative([0.0, -8.0], [1.0, -8.0]) == 0.125
  expect largest_relative([infinity, 2.0], [infinity, 3.0]) == 0.5
  expect largest_relative([0.0], [1.0]) == infinity
  expect largest_relative([1.0, 2.0], [1.0]) == infinity
}

test "a relative distance by item is that of the worst item" {
  expect relative_by_item([], []) == 0.0
  expect relative_by_item([0.0, 8.0, -1000.0], [0.0, 10.0, -1001.0]) == 0.25
  expect relative_by_item([nan, 2.0], [nan, 2.0]) == 0.0
  expect relative_by_item([0.0, 8.0], [1e-9, 8.0]) == infinity
  expect relative_by_item([1.0, 2.0], [1.0, nan]) == infinity
  expect relative_by_item([1.0], [1.0, 1.0]) == infinity
}

test "a distance is never NaN or negative, and is 0 from a value to itself" (a: F64, b: F64) {
  expect absolute(a, b) >= 0.0 and relative(a, b) >= 0.0
  expect largest_absolute([a, b], [b, a]) >= 0.0 and largest_relative([a, b], [b, a]) >= 0.0
  expect absolute(a, a) == 0.0 and relative(a, a) == 0.0
  expect largest_absolute([a, b], [a, b]) == 0.0 and largest_relative([a, b], [a, b]) == 0.0
}

test "a difference that's tiny beside the largest item is still a difference" {
  expect largest_relative([1e300, 0.0], [1e300, 1e-30]) > 0.0
  expect largest_relative([10.0, 0.0], [10.0, 5e-324]) > 0.0
}

// A power of 2 rescales a small whole number exactly, from the least F64 up to where it overflows.
test "a relative distance is the same in any units" (a: i16, b: i16, c: i16, d: i16) {
  for power in -1074..=1023 {
    scaled = [a, b, c, d].map(number => F64(number).ldexp(power))
    if scaled.any(number => not number.is_finite()) { break }

    expect relative(scaled[0], scaled[1]) == relative(F64(a), F64(b))
    expect largest_relative(scaled[..2], scaled[2..])
      == largest_relative([F64(a), F64(b)], [F64(c), F64(d)])
  }
}
