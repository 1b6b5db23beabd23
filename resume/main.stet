import bytes { Bytes }
import credence { BadSave, Panel, Verdict }
import io

// These share one file, so a stop can never keep one of them without the others.
data Progress is Bytes { panel: List<u8>, lines_done: Size, verdicts: List<Verdict> }

type BadInput = bad_line(Text) | lines_missing | not_utf8

fn load() -> Progress {
  // Only a missing file means a new project. Starting afresh for any other would overwrite it.
  file = io.read("progress.bin") catch io.Error { reason: :missing, .. } {
    return Progress { panel: Panel.new(["fox", "dog", "cat"]).save(), lines_done: 0, verdicts: [] }
  }

  bytes.try_decode<Progress>(file) else fail BadSave.damaged
}

// A line such as "one" opens a photo, and "one,ann,fox" labels it.
fn follow(edit panel: Panel, line: Str) -> Verdict? {
  match line.split(',').list() {
    [photo] => panel.open(photo)
    [photo, judge, label] => if panel.is_open(photo) {
      if panel.label(photo, judge, label) is :closed(verdict) { return verdict }
    }
    else => fail BadInput.bad_line(line)
  }

  none
}

// Works through the lines that are new since the last save, and returns all the verdicts so far.
fn catch_up(lines: [Str], lines_per_save: Size, has_unfinished: Bool = false) -> List<Verdict> {
  var progress = load(), panel = Panel.restore(progress.panel)

  // An earlier version of this program may have counted the unfinished line as done.
  if has_unfinished and progress.lines_done == lines.size + 1 { return progress.verdicts }
  if lines.size < progress.lines_done { fail BadInput.lines_missing }
  for batch in lines[progress.lines_done..].chunks(lines_per_save) {
    for line in batch {
      if follow(edit panel, line) is some(verdict) { progress.verdicts.push(verdict) }
    }

    progress.lines_done += batch.size
    progress.panel = panel.save()

    // If this is stopped partway, even by a power cut, it leaves the old file whole.
    io.save("progress.bin", bytes.encode(progress))
  }

  progress.verdicts
}

fn main() {
  // This file is only ever added to. A line counts once its newline is there, and until then it may
  // even end in half a character.
  file = io.read("labels.txt")
  end = if file.find_last('\n') is some(at) { at + 1 } else { 0 }
  text = file[..end].utf8() else fail BadInput.not_utf8
  for verdict in catch_up(text.lines(), lines_per_save: 10_000, has_unfinished: end < file.size) {
    match verdict.outcome {
      :confident(class) | :known(class) => Console.print("{verdict.item} is a {class}")
      :unresolved => Console.print("{verdict.item} is unresolved")
    }
  }
}
