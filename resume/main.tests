import random
import sim
import system { FakeDisk, FakeLog, FakeStdout }

with Fs, Disk, FileInfo, FileControl = FakeDisk.new()

// Each photo's labels are spread out, so most of the saves come while some photo is half done.
fn drawn_lines() -> List<Text> {
  var rng = random.new(0), lines = List<Text>()
  for newest in 0..20 {
    lines.push("{newest}")
    for _ in 0..4 {
      photo = newest - rng.below(min(newest + 1, 3))
      label = ["fox", "dog", "cat"][if rng.chance(0.8) { photo % 3 } else { rng.below(3) }]
      lines.push("{photo},{rng.below(8)},{label}")
    }
  }

  lines
}

test "no verdict is lost or doubled, wherever the program is stopped" {
  owned = drawn_lines()
  lines = owned.map(line => line[..])
  var steady = Panel.new(["fox", "dog", "cat"]), expected = List<Verdict>()
  for line in lines {
    if follow(edit steady, line) is some(verdict) { expected.push(verdict) }
  }

  simulate(() => sim.with_crashes(() => {
    _ = catch_up(lines, lines_per_save: 15) catch io.Error(_) {}
  }))

  Disk.restart(Sim.below(9))
  expect catch_up(lines, lines_per_save: 15) == expected and expected.size >= 8
  expect load().panel == steady.save()
}

fn run() -> Text {
  var stdout = FakeStdout.new()
  code = with Console = edit stdout, Log = FakeLog.new() { main() }
  expect code == 0
  stdout.out.utf8_lossy()
}

test "a second run carries on with the lines that were added" {
  first = "one\none,ann,fox\none,bob,fox\n"
  io.save("labels.txt", first)
  expect run() == ""
  io.save("labels.txt", "{first}one,cy,fox\none,dee,dog\n")
  for _ in 0..2 { expect run() == "one is a fox\n" }
}

test "a line that's half written waits for a later run" {
  (unfinished, rest, expected) = each(
    ("tw", "o\ntwo,ann,dog\ntwo,bob,dog\ntwo,cy,dog\n", "one is a fox\ntwo is a dog\n"),
    ("one", ",dee,dog\none,eve,dog\none,fay,dog\none,gus,dog\n", "one is a fox\n"),
  )

  first = "one\none,ann,fox\none,bob,fox\none,cy,fox\n{unfinished}"
  io.save("labels.txt", first)
  expect run() == "one is a fox\n"
  io.save("labels.txt", "{first}{rest}")
  expect run() == expected
}

// A cut may fall inside a character, or between the two bytes that end a line.
test "however the input is cut between runs, it ends as one run on all of it does" (seed: Int) {
  var rng = random.new(seed)
  ending = ["\n", "\r\n"][rng.below(2)]
  whole = drawn_lines().map(line => "\u{732b} {line}{ending}").join("")
  io.save("labels.txt", whole)
  expected = (run(), io.read("progress.bin"))
  io.remove("progress.bin")

  for cut in List.filled_by(1 + rng.below(8), _ => rng.below(whole.size)).sorted() {
    io.save("labels.txt", whole.bytes[..cut])
    expect expected.0.starts_with(run())
  }

  io.save("labels.txt", whole)
  expect (run(), io.read("progress.bin")) == expected and not expected.0.is_empty()
}

test "progress from a version that took an unfinished line for a whole one still carries on" {
  lines: [Str] = ["one", "one,ann,fox", "one,bob,fox", "one,cy,fox"]
  _ = catch_up(lines, lines_per_save: 10)
  io.save("labels.txt", lines.join("\n"))
  expect run() == "one is a fox\n"
  io.save("labels.txt", "{lines.join("\n")}\ntwo\ntwo,ann,dog\ntwo,bob,dog\ntwo,cy,dog\n")
  expect run() == "one is a fox\ntwo is a dog\n"
}

test "a bad line stops the program, and changes nothing, until it's edited" {
  first = "one\none,ann,fox\none,bob,fox\none,cy,fox\n"
  io.save("labels.txt", first)
  expect run() == "one is a fox\n"
  saved = io.read("progress.bin")

  io.save("labels.txt", "{first}two\ntwo,ann,wolf\ntwo,bob,dog\ntwo,cy,dog\n")
  var stdout = FakeStdout.new(), log = FakeLog.new()
  code = with Console = edit stdout, Log = edit log { main() }
  expect code == 1 and stdout.out.is_empty() and io.read("progress.bin") == saved
  expect log.lines == [`error: "wolf" isn't one of the panel's classes`]

  io.save("labels.txt", "{first}two\ntwo,ann,dog\ntwo,bob,dog\ntwo,cy,dog\n")
  expect run() == "one is a fox\ntwo is a dog\n"
}

test "a damaged file is left alone, and isn't taken for a new project" {
  _ = catch_up(["one"], lines_per_save: 1)
  var damaged = io.read("progress.bin")
  if each(false, true) { damaged.clear() } else { damaged[damaged.size / 2] ^= 1 }
  io.save("progress.bin", damaged)
  expect catch_up(["one", "two"], lines_per_save: 1) fails BadSave.damaged
  expect io.read("progress.bin") == damaged
}

test "input that has lost lines since the save is refused" {
  _ = catch_up(["one"], lines_per_save: 1)
  expect catch_up([], lines_per_save: 1) fails BadInput.lines_missing
}

const readme: [u8] = embed "../README.md"
const source: [u8] = embed "main.stet"

test "README.md shows this very program" {
  expect readme.replace("import local/credence", "import credence").contains(source)
}
