import system { FakeLog, FakeStdout }

test "the demo splits six points in two ways, and proves each piece irreducible" {
  var stdout = FakeStdout.new()
  code = with Console = edit stdout, Log = FakeLog.new() { main() }
  expect code == 0
  printed = stdout.out.utf8_lossy()
  expect printed.contains("Modulo 5, the pieces have dimensions [1, 5].")
  expect printed.contains("Modulo 3, the pieces have dimensions [1, 4, 1].")
  expect printed.count("is irreducible") == 5
}
