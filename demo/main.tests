import system { FakeLog, FakeStdout }

test "the demo finds the best volunteer, the one who guesses and the one who mistakes foxes" {
  var stdout = FakeStdout.new()
  code = with Console = edit stdout, Log = FakeLog.new() { main() }
  expect code == 0

  printed = stdout.out.utf8_lossy()
  expect printed.contains("1852 right, 14 wrong, 94 unresolved, 40 known\n")
  expect printed.contains("\nann is right on 96%") and printed.contains("\ndee is right on 34%")
  expect printed.contains(
    "cy is right on 82% of 1323 photos\n  calls a fox a dog 51% of the time\n"
  )
}
