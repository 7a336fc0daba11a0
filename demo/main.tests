import system { FakeLog, FakeStdout }

test "the demo prints what README.md shows" {
  var stdout = FakeStdout.new()
  code = with Console = edit stdout, Log = FakeLog.new() { main() }
  expect code == 0
  expect stdout.out.utf8_lossy().trim_end() == """
    origin    covered  mistakes  rule
    fixed          25         0  if amount > 1000.00 then review
    learned        43         3  if days_late > 60 then reject
    learned        35         0  if amount > 80 and kind is meal and receipt is yes then review
    learned        29         0  if receipt is no then reject
    fallback      168         3  otherwise approve
    The dinner gets `review`, by: if amount > 80 and kind is meal and receipt is yes then review
    """
}
