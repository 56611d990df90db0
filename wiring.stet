// The graph of stages, checked and put in an order that it can run in.
import graph

// One step of the calculation, as its user describes it.
pub data Stage<Name: Owned, Value: Owned> {
  name: Name,
  // The stages whose results this one receives, in the order that it receives them.
  inputs: List<Name> = [],
  // How far a result (the second argument) is from the one that's expected (the first).
  distance: fn(Value, Value) -> F64,
  // The greatest distance that still counts as a match.
  tolerance: F64,
}

// Why a list of stages isn't a calculation. Each case holds the names of the stages at fault.
pub type GraphError =
  | duplicate_stage(Text)
  | unknown_input(Text, Text)  // A stage, and its input that doesn't exist.
  | unknown_answer(Text)
  | cycle(List<Text>)  // Each stage needs the next, and the last needs the first.
  | bad_tolerance(Text)

GraphError is Shown {
  fn text(self) -> Text {
    match self {
      :duplicate_stage(name) => "two stages are named {name}"
      :unknown_input(name, input) => "stage {name} needs {input}, which isn't a stage"
      :unknown_answer(name) => "the answer, {name}, isn't a stage"
      :cycle(names) => "these stages need each other in a cycle: {names.join(", ")}"
      :bad_tolerance(name) => "the tolerance of stage {name} has to be finite and not negative"
    }
  }
}

// A stage, with the position of each of its inputs among the graph's nodes.
internal data Node<Name: Owned, Value: Owned> { stage: Stage<Name, Value>, inputs: List<Size> }

// Each node comes after its inputs. Those that the answer doesn't need come after the answer, so a
// run that only wants the answer can stop there.
pub type Graph<Name: Key + Copy + Owned + Shown, Value: Owned> {
  internal readonly nodes: List<Node<Name, Value>>,
  internal readonly answer: Size,
}

// Checks the stages, which may be in any order. `answer` names the one that gives the final answer.
pub fn Graph.new(stages: [Stage<Name, Value>], answer: Name) -> Graph<Name, Value>
    fails GraphError {
  (declared, declared_answer) = link(stages, answer)
  ordered = run_order(declared, declared_answer).map(at => stages[at])
  (nodes, answer_position) = link(ordered, answer)
  Graph { nodes, answer: answer_position }
}

// The stages' names, in the order that they run.
pub fn Graph.names(self) -> List<Name> { @nodes.map(node => node.stage.name) }

// Checks each stage, and finds where its inputs and the answer are in the list.
fn link<Name: Key + Copy + Owned + Shown, Value: Owned>(
  stages: [Stage<Name, Value>],
  answer: Name,
) -> (List<Node<Name, Value>>, Size) fails GraphError {
  var positions = Map<Name, Size>()
  for at, stage in stages {
    if positions.has(stage.name) { fail :duplicate_stage("{stage.name}") }

    // An infinite tolerance would accept a stage that gave no result at all.
    if not (stage.tolerance.is_finite() and stage.tolerance >= 0.0) {
      fail :bad_tolerance("{stage.name}")
    }

    positions[stage.name] = at
  }

  var nodes = List<Node<Name, Value>>()
  for stage in stages {
    var inputs = List<Size>()
    for input in stage.inputs {
      inputs.push(positions.get(input) else fail :unknown_input("{stage.name}", "{input}"))
    }

    nodes.push(Node { stage, inputs })
  }

  (nodes, positions.get(answer) else fail :unknown_answer("{answer}"))
}

// Returns the nodes' positions in the order that a Graph keeps them.
fn run_order<Name: Owned + Shown, Value: Owned>(
  nodes: [Node<Name, Value>],
  answer: Size,
) -> List<Size> fails GraphError {
  needs = graph.Graph.of(nodes, (edges, node) => for input in node.inputs { edges.add(input) })
  order = needs.reverse_toposort() catch cycle {
    fail :cycle(cycle.nodes.map(at => "{nodes[at].stage.name}"))
  }

  // allow(slow-guard): the list that's checked has one item.
  is_needed = needs.reached([answer])
  order.sorted_by(at => not is_needed[at]).map(at => Size(at))
}
