// Checks which graphs are accepted, and in what order they run, on every small set of links.
import stagecross { Graph, GraphError, Stage }
import stagecross/distances

const size = 4

// Bit `size * a + b` of `links` says that stage a has stage b as an input.
fn inputs_of(links: Int, stage: Int) -> List<Int> {
  all_stages().filter(input => ((links >> (size * stage + input)) & 1) == 1)
}

fn all_stages() -> List<Int> { List.filled_by(size, stage => stage) }

// The stages that this one needs, directly or not. It's among them only if it's on a cycle.
fn needed_by(links: Int, stage: Int) -> Set<Int> {
  var needed = Set.of(inputs_of(links, stage))
  for _ in 0..size {
    for other in needed.keys() { needed.extend(inputs_of(links, other)) }
  }

  needed
}

fn graph_of(links: Int, answer: Int) -> Graph<Int, F64> fails GraphError {
  stages = all_stages().map(name => Stage<Int, F64> {
    name,
    inputs: inputs_of(links, name),
    distance: distances.absolute,
    tolerance: 1.0,
  })

  Graph.new(stages, answer)
}

fn check_cycle(links: Int, names: [Text]) {
  cycle = names.map(name => name.to_int() else panic("stages are named by numbers"))
  expect not cycle.is_empty() and Set.of(cycle).size == cycle.size
  for at, stage in cycle {
    expect inputs_of(links, stage).has(cycle[(at + 1) % cycle.size])
  }
}

fn check_order(links: Int, answer: Int, order: [Int]) {
  expect order.sorted() == all_stages()
  for at, stage in order {
    expect inputs_of(links, stage).all(input => order[..at].has(input))
    if stage == answer { expect Set.of(order[..at]) == needed_by(links, answer) }
  }
}

test "a graph is refused only for a real cycle, and else runs just what the answer needs first" {
  var accepted = 0
  for links in 0..1 << (size * size) {
    answer = 1
    graph = graph_of(links, answer) catch e {
      :cycle(names) = e else panic("{e}")
      check_cycle(links, names)
      continue
    }

    check_order(links, answer, graph.names())
    accepted += 1
  }

  // This is how many directed graphs on four named nodes have no cycle.
  expect accepted == 543
}
