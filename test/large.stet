// Compares calculations far larger than most real ones, and checks what's found.
import stagecross { Graph, KeepError, Report, Stage, compare, compare_by_routine, compare_keeping }
import stagecross/distances

// Stages named from 0 up, of which the last is the answer.
fn graph_of(size: Size, inputs_of: fn(Int) -> List<Int>, tolerance: F64) -> Graph<Int, F64> {
  stages = List.filled_by(size, name => Stage<Int, F64> {
    name,
    inputs: inputs_of(name),
    distance: distances.absolute,
    tolerance,
  })

  Graph.new(stages.reversed(), size - 1)
}

fn chain_of(size: Size, tolerance: F64) -> Graph<Int, F64> {
  graph_of(size, name => if name == 0 { [] } else { [name - 1] }, tolerance)
}

// Each stage adds up its inputs. A ported stage is off by 1 if it's wrong.
fn compare_sums(graph: Graph<Int, F64>, is_wrong: fn(Int) -> Bool) -> Report<Int> {
  compare(
    graph,
    (_, inputs) => inputs.sum(x => x),
    (name, inputs) => inputs.sum(x => x) + if is_wrong(name) { 1.0 } else { 0.0 },
  )
}

fn check<E>(title: Str, wrong: [Int], run: fn() -> Report<Int> fails E) {
  started = Clock.monotonic()
  report = run()
  Console.print("{title}: {Clock.monotonic() - started}")
  if report.sources().sorted() != wrong or not report.amplifiers().is_empty() {
    panic("{title}: wrong labels")
  }

  if report.replacements.map(found => found.stages.sorted()) != [copy wrong] {
    panic("{title}: wrong replacement sets")
  }
}

// Each stage copies the one before, and every ported stage adds 2.
fn check_by_routine() {
  names: List<Text> = ["w", "x", "y", "z"]
  started = Clock.monotonic()
  report = compare_by_routine(
    chain_of(100_000, tolerance: 1.0),
    name => names[name % 4],
    (_, inputs) => inputs.sum(x => x),
    (_, inputs) => inputs.sum(x => x) + 2.0,
  )

  Console.print("4 routines of 25,000 stages, all wrong: {Clock.monotonic() - started}")
  is_rightly_summed = report.routines.map(found => found.routine) == names
    and report.routines.all(found => {
      found.stages.size == 25_000 and found.sources == 25_000 and found.error_alone == 50_000.0
    })

  if not is_rightly_summed { panic("by routine: wrong findings") }
  [found] = report.replacements else panic("by routine: there should be one set")
  if found.routines != names or found.put_back_errors != List.filled(4, 50_000.0) {
    panic("by routine: wrong replacement set")
  }
}

// In a chain, each ported stage in `wrong` adds 1.
fn compare_chain_keeping(keep: [Int], wrong: [Int]) -> Report<Int> {
  compare_keeping(
    chain_of(100_000, tolerance: 0.5),
    keep,
    (_, inputs) => inputs.sum(x => x),
    (name, inputs) => inputs.sum(x => x) + if wrong.has(name) { 1.0 } else { 0.0 },
  )
}

fn check_keeping() {
  odd = List.filled_by(50_000, at => 99_999 - 2 * at)
  few = [8, 50_000, 99_000]
  check("a chain of 100,000 stages, 3 wrong, half kept", few, () => compare_chain_keeping(odd, few))

  started = Clock.monotonic()
  _ = compare_chain_keeping(odd, [7, 8]) catch KeepError.no_set_found {
    Console.print("the same, with a wrong stage kept: {Clock.monotonic() - started}")
    return
  }

  panic("keeping a wrong stage: it wasn't refused")
}

fn main() {
  few = [7, 50_000, 99_000]
  check("a chain of 100,000 stages, 3 wrong", few, () => {
    compare_sums(chain_of(100_000, tolerance: 0.5), name => few.has(name))
  })

  check("a chain of 1,000 stages, all wrong", List.filled_by(1000, name => name), () => {
    compare_sums(chain_of(1000, tolerance: 0.5), _ => true)
  })

  check("a stage with 20,000 inputs, 200 wrong", List.filled_by(200, at => at * 100), () => {
    graph = graph_of(
      20_001,
      name => if name == 20_000 { List.filled_by(20_000, input => input) } else { [] },
      tolerance: 0.5,
    )

    compare_sums(graph, name => name % 100 == 0 and name < 20_000)
  })

  check_by_routine()
  check_keeping()
}
