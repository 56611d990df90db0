// How many runs the search takes on ports whose errors go both ways.
import random
import stagecross { Report, compare }
import ./helpers { numbered_chain }

const drawn_size = 400

// Compares a chain whose stages are given the result before them, or 0. The last stage may run only
// 20 times for each stage.
fn compare_chain(
  size: Size,
  tolerance: F64,
  trusted: fn(Int, F64) -> F64,
  ported: fn(Int, F64) -> F64,
) -> Report<Int> {
  var trusted_runs = 0, ported_runs = 0
  report = compare(
    numbered_chain(size, _ => tolerance),
    (name, inputs) => {
      if name == size - 1 { trusted_runs += 1 }
      trusted(name, inputs.sum(x => x))
    },
    (name, inputs) => {
      if name == size - 1 { ported_runs += 1 }
      ported(name, inputs.sum(x => x))
    },
  )

  expect trusted_runs + ported_runs <= 20 * size

  // The search tries stages out of order, but a set's errors still go with its stages.
  for found in report.replacements {
    expect found.stages.is_sorted()
    for at in [0, found.stages.size / 2, found.stages.size - 1] {
      var expected = 0.0, actual = 0.0
      replaced = Set.of(found.stages.filter(name => name != found.stages[at]))
      for name in 0..size {
        expected = trusted(name, expected)
        actual = if replaced.has(name) { trusted(name, actual) } else { ported(name, actual) }
      }

      expect found.put_back_errors[at] == (expected - actual).abs()
    }
  }

  report
}

test "3 stages among 2,000 that drift up and then down are found in few runs" {
  report = compare_chain(
    2000,
    1.0,
    (_, x) => x,
    (name, x) => if name < 1002 { x + 0.75 } else { x - 0.75 },
  )
  expect report.answer.total_error == 3.0
  expect report.replacements[0].stages.size == 3 and report.replacements[0].answer_error == 0.75
}

test "a clock of 6,000 stages in single precision gets a set in few runs" {
  set_time_limit(120s)
  report = compare_chain(6000, 0.0001, (_, x) => x + 0.1, (_, x) => F64(F32(x + 0.1)))
  expect not report.replacements.is_empty()
}

test "a logistic map of 6,000 stages in single precision gets a set in few runs" {
  set_time_limit(120s)
  report = compare_chain(
    6000,
    0.001,
    (name, x) => logistic(name, 3.9, x),
    (name, x) => F64(F32(logistic(name, 3.9, x))),
  )

  expect not report.replacements.is_empty()
}

// Each stage's error, in a few stretches that drift up and down by turns.
fn random_drifts(edit rng: random.Rng) -> List<F64> {
  turns = List.filled_by(1 + rng.below(3), _ => rng.below(drawn_size))
  steps = [0.05 + rng.float(), -0.05 - rng.float()]
  List.filled_by(drawn_size, name => steps[turns.count(turn => turn <= name) % 2])
}

test "a port that drifts up and down takes few runs" {
  var rng = random.new(each(0..30))
  drifts = random_drifts(edit rng)
  _ = compare_chain(drawn_size, 1.0, (_, x) => x, (name, x) => x + drifts[name])
}

// The last `slips` stages only copy their input, and ported they add 5.
fn compare_chaos(seed: Int, slips: Int) -> Report<Int> {
  var rng = random.new(seed)
  rate = 3.87 + 0.12 * rng.float()
  compare_chain(
    drawn_size,
    0.002 + 0.02 * rng.float(),
    (name, x) => if name < drawn_size - slips { logistic(name, rate, x) } else { x },
    (name, x) => if name < drawn_size - slips {
      F64(F32(logistic(name, rate, x)))
    } else {
      x + 5.0
    },
  )
}

fn logistic(name: Int, rate: F64, x: F64) -> F64 {
  if name == 0 { 0.3 } else { rate * x * (1.0 - x) }
}

// Here a mixed run only passes by luck, however many stages it replaces.
test "a chaotic port in single precision takes few runs" {
  _ = compare_chaos(each(0..10), slips: each(0, 1, 4))
}

test "the same comparison always gives the same report" {
  seed = each(0..3)
  expect compare_chaos(seed, slips: 1) == compare_chaos(seed, slips: 1)
}
