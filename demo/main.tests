import system { FakeLog, FakeStdout }

test "the demo finds both slips, though only one of them is a source" {
  var stdout = FakeStdout.new()
  code = with Console = edit stdout, Log = FakeLog.new() { main() }
  expect code == 0
  expect stdout.out.utf8_lossy() == """
    stage        label      tolerance       own  inherited     total      gain
    readings     matches        1e-06         0          0         0         -
    calibrated   matches        1e-06  6.89e-08          0  6.89e-08         -
    mean         matches        1e-06         0   2.91e-08  2.91e-08     0.422
    residuals    amplifier      1e-06         0   0.000937  0.000937  2.17e+04
    variance     source         1e-06     0.167    0.00101     0.166      1.08
    uncertainty  inherits       1e-06         0     0.0867    0.0867     0.523

    The answer is off by 0.0867, which is outside its tolerance of 1e-06.
    With trusted calibrated + variance, it's off by 0.

    """
}
