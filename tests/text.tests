import stagecross { Options, compare }
import ./helpers { Sum, compare_sums, graph_of }

test "a report that passes is printed with no replacement" {
  expect "{compare_sums([Sum { name: "a", bias: 0.5 }])}" == """
    stage  label    tolerance  own  inherited  total  gain
    a      matches          1  0.5          0    0.5     -

    The answer is off by 0.5, which is within tolerance.
    """
}

test "a report shows what couldn't be measured, and that its search was cut short" {
  graph = graph_of([Sum { name: "a" }, Sum { name: "b", terms: [("a", 1.0)] }])
  report = compare(graph, (_, _) => 0.0, (_, _) => none, Options { max_replacements: 1 })
  expect "{report}" == """
    stage  label   tolerance  own  inherited  total  gain
    a      source          1  inf          0    inf     -
    b      source          1  inf          -    inf     -

    The answer is off by inf, which is outside tolerance.
    With trusted a + b, it's off by 0.
    The search reached a limit, so there may be other sets.
    """
}
