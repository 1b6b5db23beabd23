import system { FakeStdout }

const readme: [u8] = embed "../README.md"
const source: [u8] = embed "main.stet"

test "README.md shows this very program, and all that it prints" {
  var stdout = FakeStdout.new()
  code = with Console = edit stdout { main() }
  expect code == 0

  printed = stdout.out.utf8_lossy().lines().map(line => "    {line}\n").join("")
  shown = readme.replace("import local/credence", "import credence")
  expect shown.contains(concat([source, "```\nIt prints:\n\n{printed}\n"]))
}
