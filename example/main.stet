import credence { Panel, Verdict }

fn report(verdict: Verdict) {
  match verdict.outcome {
    :confident(class) | :known(class) => Console.print("{verdict.item} is a {class}")
    :unresolved => Console.print("{verdict.item} is unresolved")
  }
}

fn main() {
  var panel = Panel.new(["fox", "dog", "cat"])
  for photo in ["one", "two"] { panel.open(photo) }

  labels = [
    ("one", "ann", "fox"),
    ("two", "ann", "cat"),
    ("one", "bob", "fox"),
    ("two", "bob", "dog"),
    ("one", "cy", "fox"),
    ("one", "dee", "dog"),
  ]

  for (photo, judge, label) in labels {
    // A label that comes after the verdict is refused.
    if not panel.is_open(photo) { continue }
    if panel.label(photo, judge, label) is :closed(verdict) { report(verdict) }
  }

  for doubt in panel.doubts() { Console.print("{doubt.item} needs another opinion") }

  // Nobody else is coming.
  for photo in panel.open_items() { report(panel.close(photo)) }
}
