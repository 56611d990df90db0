// The graph of stages, checked and put in an order that it can run in.
import graph

// One step of the calculation, as its user describes it.
pub data Stage<Name: Owned, Value: Owned> {
  name: Name,
  // The stages whose results this one receives, in the order that it receives them.
  inputs: List<Name> = [],
  // How far a result (the second argument) is from the one that's expected (the first).
  distance: fn(Value, Value) -> F64,
  // The greatest distance that still counts as a match.
  tolerance: F64,
}

// Why a list of stages isn't a calculation. Each case holds the names of the stages at fault.
pub type GraphError =
  | duplicate_stage(Text)
  | unknown_input(Text, Text)  // A stage, and its input that doesn't exist.
  | unknown_answer(Text)
  | cycle(List<Text>)  // Each stage needs the next, and the last needs the first.
  | bad_tolerance(Text)

GraphError is Shown {
  fn text(self) -> Text {
    match self {
      :duplicate_stage(name) => "two stages are named {name}"
      :unknown_input(name, input) => "stage {name} needs {input}, which isn't a stage"
      :unknown_answer(name) => "the answer, {name}, isn't a stage"
      :cycle(names) => "these stages need each other in a cycle: {names.join(", ")}"
      :bad_tolerance(name) => "the tolerance of stage {name} has to be finite and not negative"
    }
  }
}

// A stage, with the position of each of its inputs among the graph's nodes.
internal data Node<Name: Owned, Value: Owned> { stage: Stage<Name, Value>, inputs: List<Size> }

// Each node comes after its inputs. Those that the answer doesn't need come after the answer, so a
// run that only wants the answer can stop there.
pub type Graph<Name: Key + Copy + Owned + Shown, Value: Owned> {
  internal readonly nodes: List<Node<Name, Value>>,
  internal readonly answer: Size,
}
  claim @answer < @nodes.size and is_linked(@nodes)
  claim every at, node in @nodes {
    every input in node.inputs { input < at }
  }

// Each name means one node, each tolerance is usable, and each node's inputs are the ones that its
// stage declares.
spec fn is_linked<Name: Key + Owned, Value: Owned>(nodes: [Node<Name, Value>]) -> Bool {
  every at, node in nodes {
    (every other in 0..at { nodes[other].stage.name != node.stage.name })
      and node.stage.tolerance.is_finite()
      and node.stage.tolerance >= 0.0
      and node.inputs.size == node.stage.inputs.size
      and every slot, input in node.inputs {
        input < nodes.size and nodes[input].stage.name == node.stage.inputs[slot]
      }
  }
}

// Checks the stages, which may be in any order. `answer` names the one that gives the final answer.
pub fn Graph.new(stages: [Stage<Name, Value>], answer: Name) -> Graph<Name, Value>
    fails GraphError {
  claim if succeeds { result.nodes[result.answer].stage.name == answer }
  claim if succeeds { result.nodes.size == stages.size }
  claim if succeeds {
    every node in result.nodes {
      any stage in stages { identical(node.stage, stage) }
    }
  }

  (declared, declared_answer) = link(stages, answer)
  ordered = run_order(declared, declared_answer).map(at => stages[at])
  (nodes, answer_position) = link(ordered, answer)
  for at, node in nodes {
    if node.inputs.any(input => input >= at) { panic("run_order puts a stage after its inputs") }
  }

  Graph { nodes, answer: answer_position }
}

// The stages' names, in the order that they run.
pub fn Graph.names(self) -> List<Name> { @nodes.map(node => node.stage.name) }

// Checks each stage, and finds where its inputs and the answer are in the list.
fn link<Name: Key + Copy + Owned + Shown, Value: Owned>(
  stages: [Stage<Name, Value>],
  answer: Name,
) -> (List<Node<Name, Value>>, Size) fails GraphError {
  claim if succeeds { result.0.size == stages.size and is_linked(result.0) }
  claim if succeeds {
    every at, node in result.0 { identical(node.stage, stages[at]) }
  }

  claim if succeeds { result.1 < stages.size and stages[result.1].name == answer }

  var positions = Map<Name, Size>()
  for at, stage in stages {
    invariant every name, position in positions { position < at and stages[position].name == name }
    invariant every done in 0..at { positions.get(stages[done].name) == done }
    invariant every done in 0..at {
      stages[done].tolerance.is_finite() and stages[done].tolerance >= 0.0
    }

    if positions.has(stage.name) { fail :duplicate_stage("{stage.name}") }

    // An infinite tolerance would accept a stage that gave no result at all.
    if not (stage.tolerance.is_finite() and stage.tolerance >= 0.0) {
      fail :bad_tolerance("{stage.name}")
    }

    positions[stage.name] = at
  }

  var nodes = List<Node<Name, Value>>()
  for at, stage in stages {
    invariant nodes.size == at
    invariant every done, node in nodes {
      identical(node.stage, stages[done]) and point_to(stages, node.inputs, node.stage.inputs)
    }

    var inputs = List<Size>()
    for slot, input in stage.inputs {
      invariant point_to(stages, inputs, stage.inputs[..slot])

      inputs.push(positions.get(input) else fail :unknown_input("{stage.name}", "{input}"))
    }

    nodes.push(Node { stage, inputs })
  }

  (nodes, positions.get(answer) else fail :unknown_answer("{answer}"))
}

spec fn point_to<Name: Key + Owned, Value: Owned>(
  stages: [Stage<Name, Value>],
  positions: [Size],
  names: [Name],
) -> Bool {
  positions.size == names.size
    and every slot, at in positions { at < stages.size and stages[at].name == names[slot] }
}

// Returns the nodes' positions in the order that a Graph keeps them.
fn run_order<Name: Owned + Shown, Value: Owned>(
  nodes: [Node<Name, Value>],
  answer: Size,
) -> List<Size> fails GraphError {
  claim if succeeds {
    result.size == nodes.size and every at in result { at < nodes.size }
  }

  needs = graph.Graph.of(nodes, (edges, node) => for input in node.inputs { edges.add(input) })
  order = needs.reverse_toposort() catch cycle {
    fail :cycle(cycle.nodes.map(at => "{nodes[at].stage.name}"))
  }

  // allow(slow-guard): the list that's checked has one item.
  is_needed = needs.reached([answer])
  order.sorted_by(at => not is_needed[at]).map(at => Size(at))
}
