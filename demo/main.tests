import system { FakeLog, FakeStdout }

test "the demo writes the five strokes of its character" {
  var stdout = FakeStdout.new(), log = FakeLog.new()
  code = with Console = edit stdout, Log = edit log { main() }
  expect code == 0
  expect stdout.out.utf8_lossy().count("<circle") > 1_000
  expect log.lines[0].starts_with("5 strokes, ")
}
