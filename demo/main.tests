import system { FakeLog, FakeStdout }

test "the player who is said to win does win" {
  var stdout = FakeStdout.new()
  code = with Console = edit stdout, Log = FakeLog.new() { main() }
  output = stdout.out.utf8_lossy()
  expect code == 0
  expect output.starts_with("Cram on 3 by 6 is a win for the first player.\n")
  expect output.contains("Second can't move, and loses.\n")
  expect output.contains("Kayles: period 12 from heap 71, proven by 168 terms.\n")
  expect output.ends_with("Treblecross: no pattern is proven by 2000 terms.\n")
}
