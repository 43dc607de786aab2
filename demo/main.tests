import system { FakeLog, FakeStdout }

test "the demo follows the stock through its corrections" {
  var stdout = FakeStdout.new()
  code = with Console = edit stdout, Log = FakeLog.new() { main() }
  expect code == 0
  expect stdout.out.utf8_lossy() == """
    Day 2, lot A arrives: A is in stock
    Day 3, lot B arrives: B is in stock
    Day 6, a lot is shipped: A is gone
    Late record, lot C arrived on day 4: A is in stock
    Late record, a lot was shipped on day 1: refused, as a removal would face an empty queue
    Correction, lot C never arrived: A is gone
    In stock now: B

    """
}
