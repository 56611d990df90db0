import big
import random

fn whole(number: F64) -> big.Integer { big.Integer.from_float(number) else panic("it's finite") }

fn factor(edit rng: random.Rng) -> F64 { F64((1 << 52) + rng.below(1 << 52)) }

// The factors are whole numbers that use all of an F64's digits, and the products nearly tie.
test "products are compared with no rounding" (seed: Int) {
  var rng = random.new(seed)
  (b, x, y, z) = (factor(edit rng), factor(edit rng), factor(edit rng), factor(edit rng))
  rounded = x * y * z / b
  for a in [rounded.nextafter(0.0), rounded, rounded.nextafter(F64.infinity())] {
    is_over = whole(a).mul(whole(b)).compare(whole(x).mul(whole(y)).mul(whole(z))) > 0
    expect is_product_over((a, b), (x, y, z)) == is_over
  }
}

test "an infinite product is over a finite one, and none is over an infinite one" {
  size = each(5e-324, 1.0, F64.max_value())
  expect is_product_over((F64.infinity(), size), (3.0, F64.max_value(), size))
  expect not is_product_over(
    (each(F64.max_value(), F64.infinity()), size),
    (3.0, F64.infinity(), size),
  )
}
