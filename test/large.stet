// Compares calculations far larger than most real ones, and checks what's found.
import stagecross { Graph, KeepError, Report, Stage, compare, compare_by_routine, compare_keeping }
import stagecross/distances

// Each stage adds up its inputs, and the last one is the answer. A ported stage is off by 1 if it's
// wrong.
fn compare_sums(
  size: Size,
  inputs_of: fn(Int) -> List<Int>,
  is_wrong: fn(Int) -> Bool,
) -> Report<Int> {
  stages = List.filled_by(size, name => Stage<Int, F64> {
    name,
    inputs: inputs_of(name),
    distance: distances.absolute,
    tolerance: 0.5,
  })

  compare(
    Graph.new(stages.reversed(), size - 1),
    (_, inputs) => inputs.sum(x => x),
    (name, inputs) => inputs.sum(x => x) + if is_wrong(name) { 1.0 } else { 0.0 },
  )
}

fn previous(name: Int) -> List<Int> {
  if name == 0 { [] } else { [name - 1] }
}

fn check<E>(title: Str, wrong: [Int], run: fn() -> Report<Int> fails E) {
  started = Clock.monotonic()
  report = run()
  Console.print("{title}: {Clock.monotonic() - started}")
  if report.sources().sorted() != wrong or not report.amplifiers().is_empty() {
    panic("{title}: wrong labels")
  }

  if report.replacements.map(found => found.stages.sorted()) != [copy wrong] {
    panic("{title}: wrong replacement sets")
  }
}

// Each stage copies the one before, and every ported stage adds 2.
fn check_by_routine() {
  names: List<Text> = ["w", "x", "y", "z"]
  stages = List.filled_by(100_000, name => Stage<Int, F64> {
    name,
    inputs: previous(name),
    distance: distances.absolute,
    tolerance: 1.0,
  })

  started = Clock.monotonic()
  report = compare_by_routine(
    Graph.new(stages, 99_999),
    name => names[name % 4],
    (_, inputs) => inputs.sum(x => x),
    (_, inputs) => inputs.sum(x => x) + 2.0,
  )

  Console.print("4 routines of 25,000 stages, all wrong: {Clock.monotonic() - started}")
  is_rightly_summed = report.routines.map(found => found.routine) == names
    and report.routines.all(found => {
      found.stages.size == 25_000 and found.sources == 25_000 and found.error_alone == 50_000.0
    })

  if not is_rightly_summed { panic("by routine: wrong findings") }
  [found] = report.replacements else panic("by routine: there should be one set")
  if found.routines != names or found.put_back_errors != List.filled(4, 50_000.0) {
    panic("by routine: wrong replacement set")
  }
}

// In a chain, each ported stage in `wrong` adds 1.
fn compare_chain_keeping(keep: [Int], wrong: [Int]) -> Report<Int> {
  stages = List.filled_by(100_000, name => Stage<Int, F64> {
    name,
    inputs: previous(name),
    distance: distances.absolute,
    tolerance: 0.5,
  })

  compare_keeping(
    Graph.new(stages, 99_999),
    keep,
    (_, inputs) => inputs.sum(x => x),
    (name, inputs) => inputs.sum(x => x) + if wrong.has(name) { 1.0 } else { 0.0 },
  )
}

fn check_keeping() {
  odd = List.filled_by(50_000, at => 99_999 - 2 * at)
  few = [8, 50_000, 99_000]
  check("a chain of 100,000 stages, 3 wrong, half kept", few, () => compare_chain_keeping(odd, few))

  started = Clock.monotonic()
  _ = compare_chain_keeping(odd, [7, 8]) catch KeepError.no_set_found {
    Console.print("the same, with a wrong stage kept: {Clock.monotonic() - started}")
    return
  }

  panic("keeping a wrong stage: it wasn't refused")
}

fn main() {
  few = [7, 50_000, 99_000]
  check("a chain of 100,000 stages, 3 wrong", few, () => {
    compare_sums(100_000, previous, name => few.has(name))
  })

  check("a chain of 1,000 stages, all wrong", List.filled_by(1000, name => name), () => {
    compare_sums(1000, previous, _ => true)
  })

  check("a stage with 20,000 inputs, 200 wrong", List.filled_by(200, at => at * 100), () => {
    compare_sums(
      20_001,
      name => if name == 20_000 { List.filled_by(20_000, input => input) } else { [] },
      name => name % 100 == 0 and name < 20_000,
    )
  })

  check_by_routine()
  check_keeping()
}
