// Gives 500,000 open items three labels each, from 50,000 judges, in one list. However that's
// sorted, it has to take at most twice as long as passing in the labels one by one, shuffled.

import credence { Label, Panel }
import random

const classes: [Str] = ["a", "b", "c", "d", "e"]
const judges = 50_000
const items = 500_000

// The machine may be busy with other work, so it's the best of these tries that counts.
const tries = 3

// Returns the labels in the order of their items.
fn draw_labels(edit rng: random.Rng) -> List<Label> {
  var labels = List<Label>()
  for item in 0..items {
    truth = rng.below(classes.size)
    var asked = Set<Int>()
    while asked.size < 3 { asked.add(rng.below(judges)) }
    for judge in asked {
      class = if rng.chance(0.7) { truth } else { rng.below(classes.size) }
      labels.push(Label { item: "item {item}", judge: "judge {judge}", class: classes[class] })
    }
  }

  labels
}

fn new_panel() -> Panel {
  var panel = Panel.new(classes)
  for item in 0..items { panel.open("item {item}") }
  panel
}

fn time_one_by_one(labels: [Label]) -> Duration {
  var panel = new_panel()
  start = Clock.monotonic()
  for label in labels {
    if panel.is_open(label.item) { _ = panel.label(label.item, label.judge, label.class) }
  }

  took = Clock.monotonic() - start
  if panel.open_items().size == items { panic("no item closed") }
  took
}

fn time_as_list(labels: [Label]) -> Duration {
  var panel = new_panel()
  start = Clock.monotonic()
  batch = panel.label_all(labels)
  took = Clock.monotonic() - start
  if batch.verdicts.is_empty() { panic("no item closed") }
  if batch.verdicts.size + panel.open_items().size != items {
    panic("a verdict is lost or doubled")
  }

  took
}

fn main() -> u8 {
  var rng = random.new(1), labels = draw_labels(edit rng)
  sorted = labels.sorted_by(label => label.class[..])
  rng.shuffle(edit labels)

  // A copy has its names in memory in this order, as a file's would be, which is the fastest way.
  shuffled = labels.map(label => Label { item: label.item, judge: label.judge, class: label.class })

  var one_by_one = 24h, as_sorted = 24h, as_shuffled = 24h
  for _ in 0..tries {
    one_by_one = min(one_by_one, time_one_by_one(shuffled))
    as_sorted = min(as_sorted, time_as_list(sorted))
    as_shuffled = min(as_shuffled, time_as_list(shuffled))
  }

  Console.print("one by one took {one_by_one}, sorted {as_sorted} and shuffled {as_shuffled}")
  if max(as_sorted, as_shuffled) <= one_by_one * 2 { 0 } else { 1 }
}
