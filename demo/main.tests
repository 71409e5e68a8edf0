import system { FakeLog, FakeStdout }

test "the robot learns a shortest way to the goal" {
  var stdout = FakeStdout.new()
  exit_code = with Console = edit stdout, Log = FakeLog.new() { main() }
  expect exit_code == 0
  expect stdout.out.utf8_lossy().contains("Episode 20: reached the goal in 16 moves\n")
}
