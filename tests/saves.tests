// Saves panels, and checks what comes back and what's refused.

import crc
import credence { Estimate, NewOptions, Options, Panel, Status }
import random
import ./reports { record_of }

// This is `small_panel().save()`, as the first version that could save wrote it. Later versions
// have to read it, so never write it again.
const kept_save: [u8] = embed "saves/small-format-1.bin"

// The same in format 2, which has each judge's latest votes. Never write this one again either.
const second_save: [u8] = embed "saves/small-format-2.bin"

fn small_panel() -> Panel {
  var panel = Panel.new(["fox", "dog", "cat"])
  for item in ["one", "two", "three"] { panel.open(item) }
  panel.open("four", answer: "dog")
  labels = [
    ("one", "Ann", "fox"),
    ("two", "Ann", "cat"),
    ("one", "Bob", "fox"),
    ("two", "Bob", "dog"),
    ("three", "Cy", "cat"),
    ("four", "Dee", "dog"),
  ]

  for (item, judge, label) in labels { _ = panel.label(item, judge, label) }
  panel
}

fn describe(estimate: Estimate) -> Text {
  "{estimate.class} at {estimate.confidence.to_fixed(3)} from {estimate.judges}"
}

fn outcome_of(status: Status) -> Text {
  match status {
    :needs_opinion(estimate) => "open, {describe(estimate)}"
    :test_item => "test item"
    :closed(verdict) => match verdict.outcome {
      :confident(class) => "confident {class}, {describe(verdict.estimate)}"
      :known(class) => "known {class}"
      :unresolved => "unresolved, {describe(verdict.estimate)}"
    }
  }
}

fn kappa_of(panel: Panel) -> Text? { panel.agreement().map(found => found.kappa.to_fixed(3)) }

fn check_is_as_saved(panel: Panel) {
  expect panel.classes == ["fox", "dog", "cat"]
  expect panel.open_items() == ["one", "two", "three", "four"]
  expect panel.doubts().map(doubt => "{doubt.item} by {doubt.labeled_by.join(" and ")}")
    == ["two by Ann and Bob", "three by Cy", "one by Ann and Bob"]
  expect panel.doubts()[0].estimate.confidence.to_fixed(3) == "0.458"
  expect panel.doubts()[1..].map(doubt => describe(doubt.estimate))
    == ["cat at 0.684 from 1", "fox at 0.930 from 2"]
  expect ["Ann", "Bob"].all(judge => record_of(panel, judge) == "2 at 0.687")
  expect ["Cy", "Dee"].all(judge => record_of(panel, judge) == "no reliability")
  expect kappa_of(panel) == "0.333"
}

test "the same calls give the same bytes as they did in another run" {
  panel = small_panel()
  expect panel.save() == second_save and Panel.restore(second_save).save() == second_save
  check_is_as_saved(panel)
}

test "a panel from another run is as it was saved, and carries on" {
  var panel = Panel.restore(each(kept_save, second_save))
  before = panel.save()
  check_is_as_saved(panel)
  expect panel.open("one") fails :already_open("one")
  expect panel.save() == before
  expect outcome_of(panel.label("one", "Cy", "fox")) == "confident fox, fox at 0.985 from 3"
}

test "a label from before the save is replaced, and a second panel is left alone" {
  var panel = Panel.restore(kept_save)
  second = Panel.restore(kept_save)
  expect outcome_of(panel.label("two", "Bob", "cat")) == "open, cat at 0.923 from 2"
  expect ["Ann", "Bob"].all(judge => record_of(panel, judge) == "2 at 0.919")
  expect kappa_of(panel) == "1.000"
  expect panel.close("three").outcome == :unresolved
  expect record_of(panel, "Cy") == "no reliability"
  expect panel.close("four").outcome == :known("dog")
  expect record_of(panel, "Dee") == "1 at 1.000"
  expect second.save() == Panel.restore(kept_save).save()
}

fn doubted(panel: Panel) -> List<Text> { panel.doubts().map(doubt => doubt.item) }

test "with less confidence, an item that's now confident waits for a sweep or a label" {
  var panel = Panel.restore(kept_save, NewOptions { confidence: 0.9 })
  expect panel.open_items().size == 4 and doubted(panel) == ["two", "three"]
  closed = if each(false, true) {
    panel.close_confident().map(verdict => Status.closed(verdict))
  } else {
    [panel.label("one", "Ann", "fox")]
  }

  expect closed.map(outcome_of) == ["confident fox, fox at 0.930 from 2"]
  expect panel.open_items().sorted() == ["four", "three", "two"]
}

test "with more judges, an item needs another opinion, and still does after the next save" {
  var panel = Panel.restore(kept_save, NewOptions { min_judges: 4 })
  expect outcome_of(panel.label("one", "Cy", "fox")) == "open, fox at 0.985 from 3"
  later = Panel.restore(panel.save())
  expect later.options == Options { min_judges: 4 } and doubted(later).has("one")
}

test "an item that already has the most judges stays open until its next label" {
  (judge, expected) =
    each(("Cy", "unresolved, cat at 0.799 from 3"), ("Bob", "unresolved, cat at 0.923 from 2"))

  var panel = Panel.restore(kept_save, NewOptions { max_judges: :at_most(2) })
  check_is_as_saved(panel)
  expect panel.close_confident().is_empty()
  expect outcome_of(panel.label("two", judge, "cat")) == expected
  for other in ["Ann", "Bob"] { expect panel.label("four", other, "dog") is :test_item }
  expect panel.is_open("four")
}

test "options that aren't changed stay as saved, and the most judges can be removed" {
  saved = Panel.restore(long_save).options
  expect Panel.restore(long_save, NewOptions { confidence: 0.6 }).options
    == Options { ..saved, confidence: 0.6 }
  expect Panel.restore(long_save, NewOptions { min_judges: 6 }).options
    == Options { ..saved, min_judges: 6 }
  expect Panel.restore(long_save, NewOptions { min_judges: 9, max_judges: :no_limit }).options
    == Options { ..saved, min_judges: 9, max_judges: none }
}

test "a most that's under the fewest is refused, whichever of them is new" {
  both = NewOptions { min_judges: 3, max_judges: :at_most(2) }
  expect Panel.restore(kept_save, both) fails :max_below_min
  expect Panel.restore(kept_save, NewOptions { max_judges: :at_most(1) }) fails :max_below_min
  expect Panel.restore(long_save, NewOptions { min_judges: 7 }) fails :max_below_min
  expect Panel.restore(kept_save[1..], both) fails :damaged
}

test "a save that's cut short is refused" {
  for size in 0..kept_save.size { expect Panel.restore(kept_save[..size]) fails :damaged }
}

test "a save with any one byte changed is refused" {
  for at in 0..kept_save.size {
    for flipped in u8(1)..=255 {
      var changed = copy kept_save
      changed[at] ^= flipped
      expect Panel.restore(changed) fails :damaged
    }
  }
}

test "a save that's followed by more is refused" {
  for extra in u8(0)..=255 { expect Panel.restore(kept_save + [extra]) fails :damaged }
  expect Panel.restore(kept_save + kept_save) fails :damaged
}

test "a sound save that's marked as a newer format is refused as that" {
  var newer = small_panel().save()
  newer.truncate(newer.size - 8)
  newer[8] += 1
  newer.put_le64(crc.crc64(0, newer))
  expect Panel.restore(newer) fails :newer_format
}

test "drawn bytes are refused" (drawn: List<u8>) {
  expect Panel.restore(drawn) fails :damaged
  expect Panel.restore(kept_save[..20] + drawn) fails :damaged
}

// Four sensors labeled 700 items, with test items among them and a run of one class at the end.
// Sensor a failed on the way, and the item "old" waited until it had faded. Never write this one
// again either.
const long_save: [u8] = embed "saves/long-format-1.bin"

test "a kept save with old work, known answers and a run is still read" {
  var panel = Panel.restore(long_save)
  expect Panel.restore(panel.save()).save() == panel.save()
  expect panel.classes == ["tin", "\u{e9}tain"]
  expect panel.options == Options {
    confidence: 0.99,
    min_judges: 3,
    max_judges: 6,
    starting_accuracy: 0.8,
    starting_weight: 2,
  }

  expect panel.open_items() == ["old", "in a run", "test", ""]
  expect panel.doubts().map(doubt => describe(doubt.estimate))
    == ["\u{e9}tain at 0.560 from 0", "tin at 0.957 from 2", "tin at 0.977 from 2"]
  expect ["a", "b", "c", "d"].map(judge => record_of(panel, judge))
    == ["701 at 0.789", "702 at 0.892", "701 at 0.906", "298 at 0.877"]
  expect panel.reliability("a")?.recent_accuracy.to_fixed(3) == "0.522"
  expect kappa_of(panel) == "0.445"

  expect outcome_of(panel.label("old", "a", "\u{e9}tain")) == "open, tin at 0.616 from 2"
  expect outcome_of(panel.label("in a run", "d", "tin")) == "confident tin, tin at 0.996 from 3"
  expect panel.close("test").outcome == :known("tin")
  expect record_of(panel, "e") == "1 at 1.000"
}

// The save has no votes, and its open items are relabeled before any new one and after.
test "sensors from a save in format 1 are found to be stuck like any others" {
  var panel = Panel.restore(long_save), rng = random.new(0), wrong = 0
  for item in ["old", "in a run"] { _ = panel.label(item, "a", "tin") }
  for n in 0..600 {
    truth = rng.below(2)
    panel.open("part")
    for sensor in rng.sample(["a", "b", "c", "d", "e", "f"], 6) {
      class = if sensor is "b" | "c" { 0 } else if rng.chance(0.9) { truth } else { 1 - truth }
      :closed(verdict) = panel.label("part", sensor, copy panel.classes[class]) else continue
      if n >= 200 and verdict.outcome == :confident(panel.classes[1 - truth]) { wrong += 1 }
      break
    }

    if n == 30 and panel.is_open("old") { _ = panel.label("old", "b", "tin") }
  }

  expect wrong <= 4
  expect panel.reliability("b") is some(found) and found.recent_accuracy < 0.6
}

// Five sensors label each of these items until it closes.
fn sort_parts(edit panel: Panel, first: Int, end: Int, edit rng: random.Rng) {
  classes = copy panel.classes
  for n in first..end {
    (item, truth) = ("part {n}", rng.below(classes.size))
    panel.open(item)
    for sensor in 0..5 {
      label = classes[if rng.chance(0.75) { truth } else { rng.below(classes.size) }]
      if panel.label(item, "sensor {(n + sensor) % 5}", label) is :closed(_) { break }
    }

    if panel.is_open(item) { _ = panel.close(item) }
  }
}

test "closed items aren't named in a save, and hardly make it grow" {
  set_time_limit(120s)
  var panel = Panel.new(["glass", "paper", "steel", "wood"]), rng = random.new(0)
  sort_parts(edit panel, 0, 20_000, edit rng)
  early = panel.save()
  sort_parts(edit panel, 20_000, 200_000, edit rng)
  late = panel.save()
  expect late.size <= 2 * early.size
  expect not late.contains("part ")

  panel.open("part 200000")
  _ = panel.label("part 200000", "a new judge", "wood")
  expect panel.save().contains("part ")
  _ = panel.close("part 200000")
  expect panel.save() == late
}
