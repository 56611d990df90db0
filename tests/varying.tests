// Ports that don't give the same result each time.
import stagecross { compare }
import ./helpers { Sum, graph_of, sets }

const chain: List<Sum> = [
  Sum { name: "a" },
  Sum { name: "b", terms: [("a", 1.0)] },
  Sum { name: "c", terms: [("b", 1.0)] },
]

test "a port that fails once and then passes is refused, with the stage that varied" {
  var calls_of_b = 0
  report = compare(
    graph_of(chain),
    (_, inputs) => inputs.sum(x => x),
    (name, inputs) => {
      if name == "b" { calls_of_b += 1 }
      inputs.sum(x => x) + if name == "b" and calls_of_b == 1 { 5.0 } else { 0.0 }
    },
  ) catch e {
    expect "{e}" == "the port isn't repeatable: two runs first differ at stage b"
    return
  }

  panic("it wasn't refused:\n{report}")
}

test "a port that varies harmlessly still gets a report" {
  var calls_of_a = 0
  report = compare(
    graph_of(chain[..2]),
    (_, inputs) => inputs.sum(x => x),
    (name, inputs) => {
      if name == "a" { calls_of_a += 1 }
      if name == "b" { inputs[0] + 5.0 } else if calls_of_a == 1 { 0.25 } else { 0.0 }
    },
  )

  expect report.sources() == ["b"] and sets(report) == [["b"]]
}
