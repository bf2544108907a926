import system { FakeLog, FakeStdout }

test "the demo prints its bands, cuts and shifts" {
  var stdout = FakeStdout.new()
  code = with Console = edit stdout, Log = FakeLog.new() { main() }
  expect code == 0
  expect stdout.out.utf8_lossy().trim() == """
    total cost: 7204
    accept: 1508 payments, 40 frauds, cost 3200
    review: 421 payments, 121 frauds, cost 3494
    reject: 71 payments, 54 frauds, cost 510
    review from 0.38015
      down to 0.38: moves 1, adds 6
      up to 0.3805: moves 1, adds 66
    reject from 0.7595
      down to 0.759: moves 1, adds 24
      up to 0.76: moves 1, adds 14
    a risk of 0.5: review
    """
}
