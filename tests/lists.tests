// Passes in whole lists of labels, and checks what's taken, what's skipped and what's refused.

import credence { Batch, Label, NewOptions, Options, Panel, Verdict }
import ./reports { record_of }

fn panel_with(items: [Str], options: Options = Options {}) -> Panel {
  var panel = Panel.new(["fox", "dog", "cat"], options)
  for item in items { panel.open(item) }
  panel
}

// Each line has an item, a judge and a class.
fn list(lines: [Str]) -> List<Label> {
  lines.map(line => {
    [item, judge, class] = line.split(' ').list() else panic("a line has three words")
    Label { item, judge, class }
  })
}

fn describe(verdict: Verdict) -> Text {
  outcome = match verdict.outcome {
    :confident(class) => "a confident {class}"
    :known(class) => "a known {class}"
    :unresolved => "unresolved"
  }

  estimate = verdict.estimate
  "{verdict.item} is {outcome} at {estimate.confidence.to_fixed(3)} from {estimate.judges}"
}

fn uneventful() -> Batch { Batch { verdicts: [], skipped: 0 } }

test "a label is skipped once its item has closed" {
  var panel = panel_with(["one"])
  batch = panel.label_all(list(["one Ann fox", "one Bob fox", "one Cy fox", "one Dee fox"]))
  expect batch.verdicts.map(describe) == ["one is a confident fox at 0.981 from 3"]
  expect batch.skipped == 1
}

test "an item closes as unresolved at the most judges" {
  var panel = panel_with(["one", "two"], Options { max_judges: 2 })
  batch = panel.label_all(list(["one Ann fox", "one Bob dog", "two Cy cat"]))
  expect batch.verdicts.map(describe) == ["one is unresolved at 0.452 from 2"]
  expect batch.skipped == 0 and panel.open_items() == ["two"]
}

test "items that aren't open are skipped, and a test item takes every label" {
  var panel = panel_with(["one"], Options { max_judges: 2 })
  _ = panel.close("one")
  panel.open("two", answer: "dog")
  labels = list(["one Ann fox", "two Ann dog", "two Bob dog", "two Cy cat", "nine Bob fox"])
  expect panel.label_all(labels) == Batch { verdicts: [], skipped: 2 }
  expect panel.open_items() == ["two"] and panel.reliabilities().is_empty()

  verdict = panel.close("two")
  expect verdict.outcome == :known("dog") and verdict.estimate.judges == 3
  expect ["Ann", "Bob", "Cy"].map(judge => record_of(panel, judge))
    == ["1 at 1.000", "1 at 1.000", "1 at 0.000"]
}

test "a list adds to the labels that an item has" {
  var panel = panel_with(["one"])
  _ = panel.label("one", "Ann", "fox")
  expect panel.label_all(list(["one Bob fox"])) == uneventful()
  [doubt] = panel.doubts() else panic("there should be one doubt")
  expect doubt.item == "one" and doubt.labeled_by == ["Ann", "Bob"]
  expect doubt.estimate.class == "fox" and doubt.estimate.confidence.to_fixed(3) == "0.916"
}

test "a list is refused whole for its first unknown class, and an empty one changes nothing" {
  var panel = panel_with(["one"])
  before = panel.save()
  labels = list(["one Ann fox", "one Bob fox", "one Cy fox", "nine Dee wolf", "one Eve bear"])
  expect panel.label_all(labels) fails :unknown_class("wolf")
  expect panel.label_all(list(["one Ann owl", "one Ann fox"])) fails :unknown_class("owl")
  expect panel.save() == before
  expect panel.label_all([]) == uneventful()
  expect panel.save() == before
}

test "a list makes no sweep for confident items" {
  var panel = panel_with(["one", "two"])
  _ = panel.label_all(list(["one Ann fox", "one Bob fox"]))
  for n in 0..30 {
    class = copy panel.classes[n % 3]
    panel.open("quiz", answer: class)
    _ = panel.label_all(list(["quiz Ann {class}", "quiz Bob {class}"]))
    _ = panel.close("quiz")
  }

  expect panel.label_all([]) == uneventful()
  expect panel.label_all(list(["two Cy cat"])) == uneventful()
  expect panel.close_confident().map(verdict => verdict.item) == ["one"]
}

// Each name gives another order. In some, Ann's fox would otherwise close the item with the others.
test "a label that's replaced later in the list never counts" {
  item = "{each(0..50)}"
  var changed = panel_with([item]), direct = panel_with([item])
  rest = list(["{item} Bob fox", "{item} Ann dog", "{item} Cy fox"])
  expect changed.label_all(list(["{item} Ann fox", "{item} Ann cat"]) + rest) == uneventful()
  expect direct.label_all(rest) == uneventful()
  expect changed.save() == direct.save()
}

test "a correction goes first, so the rest of the list can't close its item on the old label" {
  item = "{each(0..50)}"
  var panel = panel_with([item])
  _ = panel.label(item, "Ann", "fox")
  labels = list(["{item} Bob fox", "{item} Ann fox", "{item} Cy fox", "{item} Ann dog"])
  expect panel.label_all(labels) == uneventful()
  expect panel.close(item).estimate.confidence.to_fixed(3) == "0.794"
}

test "a label that only repeats an earlier one doesn't go ahead of a correction" {
  item = "{each(0..50)}"
  var panel = panel_with([item])
  for judge in ["Ann", "Bob"] { _ = panel.label(item, judge, "fox") }
  panel = Panel.restore(panel.save(), NewOptions { confidence: 0.9 })
  expect panel.label_all(list(["{item} Bob fox", "{item} Ann dog"])) == uneventful()
}

test "an item doesn't close between two of its corrections" {
  item = "{each(0..50)}"
  var panel = panel_with([item]), labels = list(["{item} Ann dog", "{item} Bob fox"])
  for (judge, class) in [("Ann", "fox"), ("Bob", "dog"), ("Cy", "fox")] {
    _ = panel.label(item, judge, class)
  }

  if each(false, true) { labels.reverse() }
  expect panel.label_all(labels) == uneventful()
  [doubt] = panel.doubts() else panic("there should be one doubt")
  expect doubt.estimate.class == "fox" and doubt.estimate.confidence.to_fixed(3) == "0.794"
  expect doubt.estimate.judges == 3
}

test "an item closes once all of its corrections count, and none of them is skipped" {
  item = "{each(0..50)}"
  var panel = panel_with([item]), labels = list(["{item} Bob fox", "{item} Cy fox"])
  for (judge, class) in [("Ann", "fox"), ("Bob", "dog"), ("Cy", "cat")] {
    _ = panel.label(item, judge, class)
  }

  // With this limit, any single label would close it.
  if each(false, true) {
    panel = Panel.restore(panel.save(), NewOptions { max_judges: :at_most(2) })
  }

  if each(false, true) { labels.reverse() }
  batch = panel.label_all(labels)
  expect batch.verdicts.map(describe) == ["{item} is a confident fox at 0.981 from 3"]
  expect batch.skipped == 0
}

test "a judge's repeated labels are skipped together, or not at all" {
  var panel = panel_with(["one"])
  once = list(["one Ann fox", "one Bob fox", "one Cy fox", "one Dee fox", "nine Ann dog"])
  batch = panel.label_all(once + once + once)
  expect batch.verdicts.map(describe) == ["one is a confident fox at 0.981 from 3"]
  expect batch.skipped == 6
}

test "names that would be the same if they were joined are different labels" {
  var panel = panel_with(["a", "ab", "", "abc"])
  expect panel.label_all(list(["a bc fox", "ab c dog", " abc cat", "abc  fox"])) == uneventful()
  expect panel.doubts().map(doubt => doubt.labeled_by.join("+")) == ["abc", "bc", "c", ""]
}

test "a list's first items are mixed with each other, unless one class is twice as common" {
  (classes, order, skipped) = each(
    ("fox fox fox dog dog cat", "three five two four one six", 7),
    ("fox fox fox fox dog dog", "two five six one four three", 8),
  )

  items: [Str] = ["one", "two", "three", "four", "five", "six"]
  var panel = panel_with(items), labels = List<Label>()
  for at, class in classes.split(' ').list() {
    for judge in ["Ann", "Bob", "Cy", "Dee"] {
      labels.push(Label { item: items[at], judge, class })
    }
  }

  batch = panel.label_all(labels)
  expect batch.verdicts.all(verdict => verdict.outcome is :confident(_))
  expect batch.verdicts.map(verdict => verdict.item).join(" ") == order
  expect batch.skipped == skipped
}

test "a correction counts ahead of the new labels, whatever its item is named" {
  item = "{each(0..50)}"
  var panel = panel_with([item])
  for (judge, class) in [("Ann", "fox"), ("Bob", "dog")] { _ = panel.label(item, judge, class) }
  batch = panel.label_all(list(["{item} Cy fox", "{item} Dee fox", "{item} Bob fox"]))
  expect batch.verdicts.map(describe) == ["{item} is a confident fox at 0.981 from 3"]
  expect record_of(panel, "Bob") == "1 at 0.981" and batch.skipped == 1
}
