// Saves and restores a panel with 50,000 judges and 500,000 open items. Each has to take no longer
// than opening and labeling those items did.

import credence { Options, Panel }
import random

const classes: [Str] = ["a", "b", "c", "d", "e"]
const judges = 50_000
const items = 500_000

// The machine may be busy with other work, so it's the best of these tries that counts.
const tries = 3

// No item closes, since each has two judges and needs three.
fn large_panel() -> Panel {
  var panel = Panel.new(classes, Options { min_judges: 3 }), rng = random.new(1)
  for n in 0..items {
    item = "item {n}"
    panel.open(item)
    (truth, first) = (rng.below(classes.size), rng.below(judges))
    for judge in [first, (first + 1 + rng.below(judges - 1)) % judges] {
      label = if rng.chance(0.7) { truth } else { rng.below(classes.size) }
      _ = panel.label(item, "judge {judge}", classes[label])
    }
  }

  panel
}

fn main() -> u8 {
  start = Clock.monotonic()
  panel = large_panel()
  labeling = Clock.monotonic() - start

  var saving = 24h, restoring = 24h
  for _ in 0..tries {
    before = Clock.monotonic()
    save = panel.save()
    between = Clock.monotonic()
    restored = Panel.restore(save)
    restoring = min(restoring, Clock.monotonic() - between)
    saving = min(saving, between - before)
    if restored.save() != save { panic("the restored panel saves as other bytes") }
  }

  doubts = Panel.restore(panel.save()).doubts()
  if doubts.size != items or doubts != panel.doubts() { panic("the doubts differ") }

  Console.print("labeling took {labeling}, saving {saving} and restoring {restoring}")
  if saving <= labeling and restoring <= labeling { 0 } else { 1 }
}
