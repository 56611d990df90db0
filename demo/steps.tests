import system { FakeLog, FakeStdout }

test "README.md's time-stepped example finds the routine with the wrong constant" {
  var stdout = FakeStdout.new()
  code = with Console = edit stdout, Log = FakeLog.new() { main() }
  expect code == 0
  expect stdout.out.utf8_lossy() == """
    routine  label         stages  sources  amplifiers  fragile  worst        tolerance       own   alone
    thrust   passes alone    3000        0           0        0  -                    -         -       0
    gravity  builds up       3000        0           0        0  gravity 168      0.001  3.35e-05  0.0318
    drag     passes alone    3000        0           0        0  -                    -         -       0

    The answer is off by 0.0318, which is outside its tolerance of 0.001.
    With trusted gravity, it's off by 0.

    """
}
