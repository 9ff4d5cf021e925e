import system { FakeLog, FakeStdout }

test "the pinwheel is cut off on the board, and comes around on the wrapped map" {
  var stdout = FakeStdout.new()
  code = with Console = edit stdout, Log = FakeLog.new() { main() }
  expect code == 0

  lines = stdout.out.utf8_lossy().lines()
  expect lines[5] == "  . . . . O # # # ."
  expect lines[10] == "Mirrored onto a board, where 10 cells fall off:"
  expect lines[14] == "   ~ ~ ~ ~ ~ ~ ~ # # # O ."
  expect lines[22] == "   . . ~ ~ ~ ~ ~ # # # O ."
  expect lines[26].starts_with("Top to bottom, the edges can't be joined")
}
