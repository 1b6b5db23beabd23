import system { FakeLog, FakeStdout }

test "the demo finds the best volunteer, the one who guesses and the one who mistakes foxes" {
  var stdout = FakeStdout.new()
  code = with Console = edit stdout, Log = FakeLog.new() { main() }
  expect code == 0

  printed = stdout.out.utf8_lossy()
  expect printed.contains("1852 right, 10 wrong, 98 unresolved, 40 known\n")
  expect printed.contains("\nann is right on 96%") and printed.contains("\ndee is right on 33%")
  expect printed.contains(
    "cy is right on 84% of 1326 photos\n  calls a fox a dog 46% of the time\n"
  )
}
