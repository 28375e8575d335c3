import system { FakeLog, FakeStdout }

test "the demo finds the pairing in the middle, and objects to the proposal" {
  var stdout = FakeStdout.new()
  code = with Console = edit stdout, Log = FakeLog.new() { main() }
  lines = stdout.out.utf8_lossy()
  expect code == 0
  expect lines.contains(
    "Lowest total rank:  Ada & Xia, Ben & Yuri, Cleo & Wren (ranks: mentors 6, learners 6)\n"
  )
  expect lines.contains("  Dev: nobody\n")
  expect lines.ends_with("would rather have each other: Ada & Wren, Ada & Xia, Dev & Wren\n")
}
