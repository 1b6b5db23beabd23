// Passes in simulated crowds' labels as sorted lists, and checks that the verdicts are as honest as
// if the labels had been shuffled.

import crc
import credence { Label, Options, Panel, Verdict }
import random
import ./habits { Mistakes }

data Crowd { classes: Size, judges: Size, accuracy: F64, mistakes: Mistakes, per_item: Size }

const volunteers = Crowd {
  classes: 5,
  judges: 2000,
  accuracy: 0.7,
  mistakes: :any_class,
  per_item: 7,
}

const regulars = Crowd { classes: 20, judges: 8, accuracy: 0.75, mistakes: :lookalike, per_item: 8 }

// Items, judges and classes are named by their positions.
fn Crowd.new_panel(self) -> Panel {
  names = List.filled_by(@classes, class => "{class}")
  Panel.new(names.map(name => name[..]))
}

fn Crowd.labels_for(self, item: Str, truth: Int, edit rng: random.Rng) -> List<Label> {
  var asked = Set<Int>()
  while asked.size < @per_item { asked.add(rng.below(@judges)) }
  asked.map(judge => {
    wrong = @mistakes.instead_of(truth, @classes, edit rng)
    Label { item, judge: "{judge}", class: "{if rng.chance(@accuracy) { truth } else { wrong }}" }
  })
}

// A panel with every item open, and the labels that it hasn't been given yet.
data Backlog { panel: Panel, truths: Map<Text, Text>, labels: List<Label> }

fn Crowd.backlog(self, seed: Int, items: Size = 5000) -> Backlog {
  var rng = random.new(seed), backlog = Backlog { panel: @new_panel(), truths: Map(), labels: [] }
  for n in 0..items {
    (item, truth) = ("{n}", rng.below(@classes))
    backlog.panel.open(item)
    backlog.truths[item] = "{truth}"
    backlog.labels.append(@labels_for(item, truth, edit rng))
  }

  backlog
}

type Column = class | judge | item

fn sorted_by(column: Column, labels: [Label]) -> List<Label> {
  labels.sorted_by(label => match column {
    :class => label.class[..]
    :judge => label.judge[..]
    :item => label.item[..]
  })
}

// The share of the items that closed, and the share of those that were confident and right.
data Score { closed: F64, right: F64 }

fn Backlog.score(self, verdicts: [Verdict]) -> Score {
  right = verdicts.count(verdict => verdict.outcome == :confident(@truths[verdict.item]))
  Score { closed: F64(verdicts.size) / F64(@truths.size), right: F64(right) / F64(verdicts.size) }
}

fn Backlog.take_as_list(edit self, column: Column) -> Score {
  batch = @panel.label_all(sorted_by(column, @labels))
  @score(batch.verdicts)
}

fn Backlog.take_shuffled(edit self, seed: Int) -> Score {
  var rng = random.new(seed), labels = copy @labels, verdicts = List<Verdict>()
  rng.shuffle(edit labels)
  for label in labels {
    if not @panel.is_open(label.item) { continue }
    if @panel.label(label.item, label.judge, label.class) is :closed(verdict) {
      verdicts.push(verdict)
    }
  }

  @score(verdicts)
}

test "a large crowd's labels, sorted by class, judge or item" {
  var backlog = volunteers.backlog(each(0..3))
  score = backlog.take_as_list(each(Column.all))
  expect score.closed >= 0.9 and score.right >= 0.95
}

test "eight judges who label everything, with lookalikes, sorted by class" {
  var backlog = regulars.backlog(each(0..3))
  score = backlog.take_as_list(:class)
  expect score.closed >= 0.78 and score.right >= 0.95
}

test "a sorted list does as well as single labels that were shuffled" {
  crowd = each(volunteers, regulars, Crowd { ..volunteers, classes: 2, accuracy: 0.8 })
  var listed = crowd.backlog(3), shuffled = copy listed
  (score, expected) = (listed.take_as_list(:class), shuffled.take_shuffled(0))
  expect score.closed.is_near(expected.closed, 0.03) and score.right.is_near(expected.right, 0.015)
}

test "how a list is sorted makes no difference at all" {
  var drawn = volunteers.backlog(0), sorted = copy drawn
  expect sorted.panel.label_all(sorted_by(each(Column.all), drawn.labels))
    == drawn.panel.label_all(drawn.labels)
  expect sorted.panel.save() == drawn.panel.save()
}

// An order that went by position would take the lowest or the highest classes first every time.
test "many short lists of one length, each of which is sorted by class" {
  var rng = random.new(0), panel = volunteers.new_panel()
  var closed = List.filled(volunteers.classes, 0), right = List.filled(volunteers.classes, 0)
  for _ in 0..10_000 {
    truth = rng.below(volunteers.classes)
    panel.open("item")
    labels = sorted_by(:class, volunteers.labels_for("item", truth, edit rng))
    for verdict in panel.label_all(labels).verdicts {
      class = verdict.estimate.class.to_int() else panic("it's a position")
      closed[class] += 1
      if class == truth { right[class] += 1 }
    }

    if panel.is_open("item") { _ = panel.close("item") }
  }

  for class, count in closed {
    expect count >= 1700 and F64(right[class]) / F64(count) >= 0.95
  }
}

// Each item takes two of the four judges, so each judge should get about half of the 1,000.
test "no judge is always taken first, even if the same name is opened each time" {
  reuses_name = each(false, true)
  var panel = Panel.new(["fox", "dog"], Options { max_judges: 2 })
  for n in 0..1000 {
    item = "{if reuses_name { 0 } else { n }}"
    panel.open(item)
    labels = List.filled_by(4, judge => Label { item, judge: "{judge}", class: "fox" })
    expect panel.label_all(labels).skipped == 2
  }

  expect panel.reliabilities().size == 4
  expect panel.reliabilities().all(judge => 440 <= judge.items <= 560)
}

// The figures were recorded in another run of the program. They change only if the order, the
// weighing or the format does.
test "a restored panel takes a list just as the saved one does, and as it did in another run" {
  var backlog = volunteers.backlog(0), restored = Panel.restore(backlog.panel.save())
  labels = sorted_by(:class, backlog.labels)
  batch = restored.label_all(labels)
  expect batch == backlog.panel.label_all(labels)
  expect restored.save() == backlog.panel.save()

  order = batch.verdicts.map(verdict => verdict.item).join(" ")
  expect (batch.verdicts.size, batch.skipped, crc.crc32(0, order), crc.crc32(0, restored.save()))
    == (4688, 16_996, 905_209_080, 2_257_514_375)
}

// One item at a time, a panel's first 300 items are about 90% right with this crowd.
test "a small project's list is as honest as single labels that were shuffled" {
  crowd = Crowd { ..regulars, judges: 2000 }
  var listed = 0.0, shuffled = 0.0
  for seed in 0..20 {
    var one = crowd.backlog(seed, items: 300), other = copy one
    listed += one.take_as_list(:class).right / 20.0
    shuffled += other.take_shuffled(seed).right / 20.0
  }

  expect listed >= 0.93 and listed.is_near(shuffled, 0.015)
}
