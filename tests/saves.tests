// Saves a small panel, and checks what comes back and what's refused.

import credence { Estimate, Panel, Status }

// This is `small_panel().save()`, as the first version that could save wrote it. Later versions
// have to read it, so never write it again.
const kept_save: [u8] = embed "saves/small-format-1.bin"

fn small_panel() -> Panel {
  var panel = Panel.new(["fox", "dog", "cat"])
  for item in ["one", "two", "three"] { panel.open(item) }
  panel.open("four", answer: "dog")
  labels = [
    ("one", "Ann", "fox"),
    ("two", "Ann", "cat"),
    ("one", "Bob", "fox"),
    ("two", "Bob", "dog"),
    ("three", "Cy", "cat"),
    ("four", "Dee", "dog"),
  ]

  for (item, judge, label) in labels { _ = panel.label(item, judge, label) }
  panel
}

fn describe(estimate: Estimate) -> Text {
  "{estimate.class} at {estimate.confidence.to_fixed(3)} from {estimate.judges}"
}

fn outcome_of(status: Status) -> Text {
  match status {
    :needs_opinion(estimate) => "open, {describe(estimate)}"
    :test_item => "test item"
    :closed(verdict) => match verdict.outcome {
      :confident(class) => "confident {class}, {describe(verdict.estimate)}"
      :known(class) => "known {class}"
      :unresolved => "unresolved, {describe(verdict.estimate)}"
    }
  }
}

fn record_of(panel: Panel, judge: Str) -> Text {
  found = panel.reliability(judge) else return "no reliability"
  "{found.items} at {found.accuracy.to_fixed(3)}"
}

fn kappa_of(panel: Panel) -> Text? { panel.agreement().map(found => found.kappa.to_fixed(3)) }

fn check_is_as_saved(panel: Panel) {
  expect panel.classes == ["fox", "dog", "cat"]
  expect panel.open_items() == ["one", "two", "three", "four"]
  expect panel.doubts().map(doubt => "{doubt.item} by {doubt.labeled_by.join(" and ")}")
    == ["two by Ann and Bob", "three by Cy", "one by Ann and Bob"]
  expect panel.doubts()[0].estimate.confidence.to_fixed(3) == "0.458"
  expect panel.doubts()[1..].map(doubt => describe(doubt.estimate))
    == ["cat at 0.684 from 1", "fox at 0.930 from 2"]
  expect ["Ann", "Bob"].all(judge => record_of(panel, judge) == "2 at 0.687")
  expect ["Cy", "Dee"].all(judge => record_of(panel, judge) == "no reliability")
  expect kappa_of(panel) == "0.333"
}

test "the same calls give the same bytes as they did in another run" {
  panel = small_panel()
  expect panel.save() == kept_save
  check_is_as_saved(panel)
}

test "a panel from another run is as it was saved, and carries on" {
  var panel = Panel.restore(kept_save)
  expect panel.save() == kept_save
  check_is_as_saved(panel)
  expect panel.open("one") fails :already_open("one")
  expect panel.save() == kept_save
  expect outcome_of(panel.label("one", "Cy", "fox")) == "confident fox, fox at 0.985 from 3"
}

test "a label from before the save is replaced, and a second panel is left alone" {
  var panel = Panel.restore(kept_save)
  second = Panel.restore(kept_save)
  expect outcome_of(panel.label("two", "Bob", "cat")) == "open, cat at 0.923 from 2"
  expect ["Ann", "Bob"].all(judge => record_of(panel, judge) == "2 at 0.919")
  expect kappa_of(panel) == "1.000"
  expect panel.close("three").outcome == :unresolved
  expect record_of(panel, "Cy") == "no reliability"
  expect panel.close("four").outcome == :known("dog")
  expect record_of(panel, "Dee") == "1 at 1.000"
  expect second.save() == kept_save
}

test "a save that's cut short is refused" {
  for size in 0..kept_save.size { expect Panel.restore(kept_save[..size]) fails :damaged }
}

test "a save with any one byte changed is refused" {
  for at in 0..kept_save.size {
    for flipped in u8(1)..=255 {
      var changed = copy kept_save
      changed[at] ^= flipped
      expect Panel.restore(changed) fails :damaged
    }
  }
}

test "a save that's followed by more is refused" {
  for extra in u8(0)..=255 { expect Panel.restore(kept_save + [extra]) fails :damaged }
  expect Panel.restore(kept_save + kept_save) fails :damaged
}

test "drawn bytes are refused" (drawn: List<u8>) {
  expect Panel.restore(drawn) fails :damaged
  expect Panel.restore(kept_save[..20] + drawn) fails :damaged
}
