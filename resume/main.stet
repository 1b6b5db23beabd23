import bytes { Bytes }
import credence { BadSave, Panel, Verdict }
import io

// These share one file, so a stop can never keep one of them without the others.
data Progress is Bytes { panel: List<u8>, lines_done: Size, verdicts: List<Verdict> }

type BadInput = bad_line(Text) | lines_missing

fn load() -> Progress {
  // Only a missing file means a new project. Starting afresh for any other would overwrite it.
  file = io.read("progress.bin") catch io.Error { reason: :missing, .. } {
    return Progress { panel: Panel.new(["fox", "dog", "cat"]).save(), lines_done: 0, verdicts: [] }
  }

  bytes.try_decode<Progress>(file) else fail BadSave.damaged
}

// A line such as "one" opens a photo, and "one,ann,fox" labels it.
fn follow(edit panel: Panel, line: Str) -> Verdict? {
  match line.split(',').list() {
    [photo] => panel.open(photo)
    [photo, judge, label] => if panel.is_open(photo) {
      if panel.label(photo, judge, label) is :closed(verdict) { return verdict }
    }
    else => fail BadInput.bad_line(line)
  }

  none
}

// Works through the lines that are new since the last save, and returns all the verdicts so far.
fn catch_up(lines: [Str], lines_per_save: Size) -> List<Verdict> {
  var progress = load(), panel = Panel.restore(progress.panel)
  if lines.size < progress.lines_done { fail BadInput.lines_missing }
  for batch in lines[progress.lines_done..].chunks(lines_per_save) {
    for line in batch {
      if follow(edit panel, line) is some(verdict) { progress.verdicts.push(verdict) }
    }

    progress.lines_done += batch.size
    progress.panel = panel.save()

    // If this is stopped partway, even by a power cut, it leaves the old file whole.
    io.save("progress.bin", bytes.encode(progress))
  }

  progress.verdicts
}

fn main() {
  // Lines are only ever added to the end of this file.
  text = io.read_text("labels.txt")
  for verdict in catch_up(text.lines(), lines_per_save: 10_000) {
    match verdict.outcome {
      :confident(class) | :known(class) => Console.print("{verdict.item} is a {class}")
      :unresolved => Console.print("{verdict.item} is unresolved")
    }
  }
}
