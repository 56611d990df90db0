import printf
import random
import stagecross {
  Finding, OnDrift, Options, Replacement, Report, RoutineFinding, RoutineReplacement, RoutineReport,
  compare, compare_by_routine,
}
import ./helpers { Sum, chain_of, compare_routines, compare_sums, compare_sums_keeping, graph_of }

test "a report that passes is printed with no replacement" {
  expect "{compare_sums([Sum { name: "a", bias: 0.5 }])}" == """
    stage  label    tolerance  own  inherited  total  gain
    a      matches          1  0.5          0    0.5     -

    The answer is off by 0.5, which is within its tolerance of 1.
    """
}

test "a report shows what couldn't be measured, and that its search was cut short" {
  graph = graph_of(chain_of([0.0, 0.0]))
  report = compare(graph, (_, _) => 0.0, (_, _) => none, Options { max_replacements: 1 })
  expect "{report}" == """
    stage  label   tolerance  own  inherited  total  gain
    a      source          1  inf          0    inf     -
    b      source          1  inf          -    inf     -

    The answer is off by inf, which is outside its tolerance of 1.
    With trusted a + b, it's off by 0.
    The search reached a limit, so there may be other sets.
    """
}

test "a report shows a fragile stage that gives no result, and the stage that it leaves unreached" {
  report = compare(
    graph_of(chain_of([0.0, 0.0, 0.0])),
    (_, inputs) => inputs.sum(x => x),
    (name, inputs) => {
      if name == "a" { return 0.5 }
      if name == "b" and inputs[0] != 0.0 { none } else { inputs[0] }
    },
  )

  expect "{report}" == """
    stage  label        tolerance  own  inherited  total  gain
    a      matches              1  0.5          0    0.5     -
    b      fragile              1    0        0.5    inf     1
    c      not reached          1    0          -    inf     -

    The answer is off by inf, which is outside its tolerance of 1.
    With trusted a, it's off by 0.
    With trusted b, it's off by 0.5.
    """
}

test "a report shows each set with its own error, and a label in plain words" {
  report = compare_sums([
    Sum { name: "a", bias: 0.25 },
    Sum { name: "b", terms: [("a", 4.0)], bias: 0.75, tolerance: 0.25 },
    Sum { name: "c", terms: [("b", 1.0)] },
  ])

  expect "{report}" == """
    stage  label                 tolerance   own  inherited  total  gain
    a      matches                       1  0.25          0   0.25     -
    b      source and amplifier       0.25  0.75          1   1.75    16
    c      inherits                      1     0       1.75   1.75  0.25

    The answer is off by 1.75, which is outside its tolerance of 1.
    With trusted b, it's off by 1.
    With trusted a, it's off by 0.75.
    """
}

fn text_for(trusted: F64, ported: F64) -> Text {
  "{compare(graph_of([Sum { name: "a" }]), (_, _) => trusted, (_, _) => ported)}"
}

test "an error that's just out of tolerance is printed with enough digits to show that" {
  expect text_for(2.0, 3.0001) == """
    stage  label   tolerance     own  inherited   total  gain
    a      source          1  1.0001          0  1.0001     -

    The answer is off by 1.0001, which is outside its tolerance of 1.
    With trusted a, it's off by 0.
    """

  expect text_for(2.0, 3.5) == """
    stage  label   tolerance  own  inherited  total  gain
    a      source          1  1.5          0    1.5     -

    The answer is off by 1.5, which is outside its tolerance of 1.
    With trusted a, it's off by 0.
    """
}

test "other rows and gains keep three digits, and the errors of sets get the verdict's" {
  report = compare_sums([
    Sum { name: "a", bias: 0.123456 },
    Sum { name: "b", terms: [("a", 1.23456)], bias: 0.84779 },
  ])

  expect "{report}" == """
    stage  label     tolerance      own  inherited   total  gain
    a      matches           1    0.123          0   0.123     -
    b      inherits          1  0.84779    0.15241  1.0002  1.23

    The answer is off by 1.0002, which is outside its tolerance of 1.
    With trusted b, it's off by 0.15241.
    With trusted a, it's off by 0.84779.
    """
}

// A number that's equal to `tolerance`, next to it, or differs from it in any one of its digits.
fn near(tolerance: F64, edit rng: random.Rng) -> F64 {
  match rng.below(4) {
    0 => tolerance
    1 => tolerance.nextafter(F64.infinity())
    else => tolerance * (1.0 + (rng.float() - 0.25) / 10.0.powi(rng.below(17)))
  }
}

fn rounded(numbers: [F64], digits: Int) -> List<Text> {
  numbers.map(number => printf.format_double(number, 'g', digits))
}

// Whether each number that's over the first one is printed differently from it.
fn is_clear(numbers: [F64], printed: [Text]) -> Bool {
  every at in 0..numbers.size { numbers[at] <= numbers[0] or printed[at] != printed[0] }
}

test "a row has just enough digits to tell its errors from its tolerance" (seed: Int) {
  var rng = random.new(seed)
  ordinary = rng.float().ldexp(rng.below(2098) - 1074)
  for tolerance in [0.0, 5e-324, 1.0, 1.005, 999.5, F64.max_value(), rng.float(), ordinary] {
    own_error = near(tolerance, edit rng)
    inherited_error = near(tolerance, edit rng)
    total_error = near(tolerance, edit rng)
    on_drift = OnDrift { inherited_error, disagreement: 0.0, gain: none }
    answer = Finding<Int> { stage: 0, label: :source, tolerance, own_error, total_error, on_drift }
    text = "{Report<Int> { findings: [answer], answer, replacements: [], stopped_early: false }}"

    numbers = [tolerance, own_error, inherited_error, total_error]
    printed = text.lines()[1].words().map(word => "{word}")[2..6]
    expect is_clear(numbers, printed)
    expect text.lines()[3].starts_with("The answer is off by {printed[3]}, ")

    choices = List.filled_by(20, more => rounded(numbers, 3 + more))
    expect choices.first_where(choice => is_clear(numbers, choice)) is some(fewest)
      and fewest == printed
  }
}

test "a newline in a stage's name doesn't split a set's line" {
  expect "{compare_sums([Sum { name: "net\npay", bias: 5.0 }])}" == """
    stage    label   tolerance  own  inherited  total  gain
    net\u{fffd}pay  source          1    5          0      5     -

    The answer is off by 5, which is outside its tolerance of 1.
    With trusted net\u{fffd}pay, it's off by 0.
    """
}

const odd_parts = ["", " ", "\r\n", "\t", "\u{1b}", "\u{200e}", "\u{2028}", "\u{202e}", "日本"]

test "a set's line shows any name just as the table does" (before: Text, after: Text) {
  for odd in odd_parts {
    // The name is long enough to set its column's width, so it has no padding.
    name = "stage{before}{odd}{after}"
    text = "{compare_sums([Sum { name, bias: 5.0 }])}"
    lines = text.lines()
    expect lines.size == 5

    expect lines[1].strip_suffix("  source          1    5          0      5     -") is some(shown)
      and lines[4] == "With trusted {shown}, it's off by 0."
  }
}

test "the line of what's kept shows any name just as the table does" (before: Text, after: Text) {
  for odd in odd_parts {
    name = "stage{before}{odd}{after}"
    text = "{compare_sums_keeping([Sum { name }], [name])}"
    lines = text.lines()
    expect lines.size == 5

    expect lines[1].strip_suffix("  matches          1    0          0      0     -") is some(shown)
      and lines[4] == "Kept ported: {shown}."
  }
}

test "a routine's row shows a small excess, and a newline doesn't split its lines" {
  report = compare_by_routine(
    graph_of([Sum { name: "a" }]),
    _ => "net\npay",
    (_, _) => 2.0,
    (_, _) => 3.0001,
  )
  expect "{report}" == """
    routine  label   stages  sources  amplifiers  fragile  worst  tolerance     own   alone
    net\u{fffd}pay  source       1        1           0        0  a              1  1.0001  1.0001

    The answer is off by 1.0001, which is outside its tolerance of 1.
    With trusted net\u{fffd}pay, it's off by 0.
    """
}

test "a routine and its worst stage are named just as a stage's row names it" (name: Text) {
  for odd in odd_parts {
    sums = [Sum { name: "routine{name}{odd}", bias: 5.0 }]
    by_stage = "{compare_sums(sums)}"
    by_routine = "{compare_routines(sums, [sums[0].name])}"
    shown = by_stage.lines()[1].trim_suffix("  source          1    5          0      5     -")
    expect by_routine.lines()[1]
      == "{shown}  source       1        1           0        0  {shown}          1    5      5"
    expect by_routine.lines()[2..] == by_stage.lines()[2..]
  }
}

fn finding_near(stage: Int, tolerance: F64, edit rng: random.Rng) -> Finding<Int> {
  Finding {
    stage,
    label: :source,
    tolerance,
    own_error: near(tolerance, edit rng),
    total_error: near(tolerance, edit rng),
    on_drift: OnDrift { inherited_error: near(tolerance, edit rng), disagreement: 0.0, gain: none },
  }
}

// A report with one routine.
fn routine_report(
  worst: Finding<Int>,
  answer: Finding<Int>,
  error_alone: F64,
) -> RoutineReport<Int> {
  routine = RoutineFinding<Int> {
    routine: "r",
    label: :source,
    stages: [worst.stage],
    sources: 1,
    amplifiers: 0,
    fragile: 0,
    worst,
    error_alone,
  }

  RoutineReport {
    findings: [],
    answer,
    routines: [routine],
    replacements: [],
    stopped_early: false,
  }
}

// The tolerance, own error and error alone in that report's row.
fn routine_cells(worst: Finding<Int>, answer: Finding<Int>, error_alone: F64) -> List<Text> {
  copy "{routine_report(worst, answer, error_alone)}".lines()[1].words().map(word => "{word}")[7..]
}

// The tolerance and own error in a stage's row.
fn stage_cells(answer: Finding<Int>) -> List<Text> {
  report = Report<Int> { findings: [answer], answer, replacements: [], stopped_early: false }
  copy "{report}".lines()[1].words().map(word => "{word}")[2..4]
}

test "a routine's row has its worst stage's digits, and just enough for its error alone" (
  seed: Int,
) {
  var rng = random.new(seed)
  ordinary = rng.float().ldexp(rng.below(2098) - 1074)
  for tolerance in [0.0, 5e-324, 1.0, 1.005, 999.5, F64.max_value(), rng.float(), ordinary] {
    worst = finding_near(0, rng.float(), edit rng)
    alone = near(tolerance, edit rng)
    cells = routine_cells(worst, finding_near(1, tolerance, edit rng), alone)
    expect cells[..2] == stage_cells(worst)

    choices = List.filled_by(20, more => rounded([tolerance, alone], 3 + more))
    expect choices.first_where(choice => is_clear([tolerance, alone], choice)) is some(fewest)
      and fewest[1] == cells[2]
  }
}

// At three digits the answer's tolerance is 1, and no number of digits prints 1 in another way.
test "the answer's tolerance gets more digits if it would look equal to an error alone" {
  sums = [
    Sum { name: "a", bias: 1.0, tolerance: 2.0 },
    Sum { name: "b", terms: [("a", 1.0)], bias: -0.5, tolerance: 0.9996 },
    Sum { name: "answer", terms: [("b", 1.0)], bias: -0.25, tolerance: 0.9996 },
  ]

  expect "{compare_routines(sums, ["p", "q", "r"])}" == """
    routine  label         stages  sources  amplifiers  fragile  worst   tolerance   own  alone
    p        builds up          1        0           0        0  a               2     1      1
    q        passes alone       1        0           1        0  b          0.9996   0.5    0.5
    r        passes alone       1        0           0        0  answer     0.9996  0.25   0.25

    The answer is off by 0.25, which is within its tolerance of 0.9996.
    """
}

test "the answer's tolerance gets no more digits for an error alone that looks different" {
  sums = [
    Sum { name: "a", bias: 0.9998, tolerance: 2.0 },
    Sum { name: "b", terms: [("a", 1.0)], bias: -0.5, tolerance: 0.9996 },
    Sum { name: "answer", terms: [("b", 1.0)], tolerance: 0.9996 },
  ]

  lines = "{compare_routines(sums, ["p", "q", "q"])}".lines().map(line => "{line}")
  expect lines[1].starts_with("p        builds up") and lines[1].ends_with(" 0.9998")
  expect lines[4] == "The answer is off by 0.5, which is within its tolerance of 1."
}

test "an error alone that's out of tolerance never prints as the answer's tolerance" (seed: Int) {
  var rng = random.new(seed)
  for tolerance in [0.0, 0.9996, 1.0, 2.0 / 3.0, 999.5, rng.float()] {
    answer = finding_near(0, tolerance, edit rng)
    as_shown = stage_cells(answer)[0].to_float() else panic("it's a number")
    for alone in [as_shown, near(as_shown, edit rng), near(tolerance, edit rng)] {
      cells = routine_cells(answer, answer, alone)
      expect is_clear([tolerance, answer.own_error, alone], cells)

      // Only such a clash changes the stage's own cells.
      expect cells[..2] == stage_cells(answer)
        or (alone > tolerance and cells[2] == stage_cells(answer)[0])
    }
  }
}

test "the verdict gives the answer's tolerance, which no routine's row may have" {
  sums = [Sum { name: "a", bias: 0.5 }, Sum { name: "z", terms: [("a", 1.0)], tolerance: 0.01 }]
  expect "{compare_routines(sums, ["p", "q"])}".lines().last_items(2) == [
    "The answer is off by 0.5, which is outside its tolerance of 0.01.",
    "With trusted p, it's off by 0.",
  ]
}

test "a set doesn't seem to leave the answer further off than it was" {
  sums = chain_of([0.00012, 0.99956], tolerance: 0.9996)
  text = each("{compare_sums(sums)}", "{compare_routines(sums, ["a", "b"])}")
  expect text.lines().last_items(3) == [
    "The answer is off by 0.9997, which is outside its tolerance of 0.9996.",
    "With trusted b, it's off by 0.00012.",
    "With trusted a, it's off by 0.9996.",
  ]
}

// The answer's tolerance, its error and the set's error, from a report with one row and one set.
// Read as numbers, they have to say what the words beside them do.
fn checked_verdict(text: Str, passes: Bool) -> List<Text> {
  verdict = text.lines()[3].trim_suffix(".").replace(",", "").words().map(word => "{word}")
  set = text.lines()[4].trim_suffix(".").words().map(word => "{word}")
  expect verdict.size == 13 and verdict[8] == if passes { "within" } else { "outside" }

  printed: List<Text> = [verdict[12], verdict[5], set[6]]
  shown = printed.map(word => word.to_float() else panic("it's a number"))
  expect (shown[1] <= shown[0]) == passes and shown[2] <= shown[0]
  printed
}

test "the numbers in a verdict and a set's line bear out the words, in both reports" (seed: Int) {
  var rng = random.new(seed)
  ordinary = rng.float().ldexp(rng.below(2000) - 1000)
  for tolerance in [0.0, 5e-324, 0.9996, 1.0, 1.005, 999.5, rng.float(), ordinary] {
    close = finding_near(0, tolerance, edit rng)
    within = min(near(tolerance, edit rng), tolerance)
    for answer in [
      close,
      Finding { ..close, own_error: 0.0, total_error: within, on_drift: none },
    ] {
      answer_error = min(near(tolerance, edit rng), tolerance)
      numbers = [tolerance, answer.total_error, answer_error]
      choices = List.filled_by(15, more => rounded(numbers, 3 + more))
      by_stage = Report<Int> {
        findings: [answer],
        answer,
        replacements: [Replacement { stages: [0], answer_error, put_back_errors: [] }],
        stopped_early: false,
      }

      // All three have the digits of the answer's row.
      usual = checked_verdict("{by_stage}", by_stage.passes())
      row = "{by_stage}".lines()[1].words().map(word => "{word}")
      expect choices.has(usual) and usual[..2] == [row[2], row[5]]

      as_shown = usual[0].to_float() else panic("it's a number")
      for alone in [as_shown, near(as_shown, edit rng), near(tolerance, edit rng)] {
        worst = if rng.below(2) == 0 { answer } else { finding_near(1, rng.float(), edit rng) }
        by_routine = RoutineReport {
          ..routine_report(worst, answer, alone),
          replacements: [RoutineReplacement { routines: ["r"], answer_error, put_back_errors: [] }],
        }

        // They get more only to tell the tolerance from an error alone that's outside it.
        printed = checked_verdict("{by_routine}", by_stage.passes())
        alone_cell = routine_cells(worst, answer, alone)[2]
        expect choices.has(printed) and is_clear([tolerance, alone], [printed[0], alone_cell])
        expect printed == usual or (alone > tolerance and alone_cell == usual[0])
      }
    }
  }
}
