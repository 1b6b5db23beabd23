// Passes in simulated crowds' labels as sorted lists, and checks that the verdicts are as honest as
// if the labels had been shuffled.

import crc
import credence { Label, Options, Panel, Verdict }
import random
import ./habits { Mistakes, judges }
import ./scores { Score, position_of, score_of }
import ./trial { Trial, even }

data Crowd { classes: Size, judges: Size, accuracy: F64, mistakes: Mistakes, per_item: Size }

const volunteers = Crowd {
  classes: 5,
  judges: 2000,
  accuracy: 0.7,
  mistakes: :any_class,
  per_item: 7,
}

const regulars = Crowd { classes: 20, judges: 8, accuracy: 0.75, mistakes: :lookalike, per_item: 8 }

fn Crowd.trial(self, seed: Int) -> Trial {
  Trial.new(even(@classes), judges(@judges, @accuracy, @mistakes), seed)
}

// These are labels as `Trial.draw_label` gives them, except that the mistake is drawn first. The
// figures that are recorded below rest on that.
fn Crowd.labels_for(self, item: Str, truth: Int, edit trial: Trial) -> List<Label> {
  trial.draw_judges(@per_item).map(judge => {
    wrong = @mistakes.instead_of(truth, @classes, edit trial.rng)
    class = if trial.rng.chance(@accuracy) { truth } else { wrong }
    Label { item, judge: "{judge}", class: "{class}" }
  })
}

// A trial with every item open, and the labels that its panel hasn't been given yet.
data Backlog { trial: Trial, truths: List<Int>, labels: List<Label> }

fn Crowd.backlog(self, seed: Int, items: Size = 5000) -> Backlog {
  var trial = @trial(seed), truths = List<Int>(), labels = List<Label>()
  for n in 0..items {
    truths.push(trial.draw_truth())
    trial.panel.open("{n}")
    labels.append(@labels_for("{n}", truths[n], edit trial))
  }

  Backlog { trial, truths, labels }
}

type Column = class | judge | item

fn sorted_by(column: Column, labels: [Label]) -> List<Label> {
  labels.sorted_by(label => match column {
    :class => label.class[..]
    :judge => label.judge[..]
    :item => label.item[..]
  })
}

fn Backlog.take_as_list(edit self, column: Column) -> Score {
  score_of(@trial.pass_list(sorted_by(column, @labels)), @truths)
}

fn Backlog.take_shuffled(edit self, seed: Int) -> Score {
  var rng = random.new(seed), labels = copy @labels, verdicts = List<Verdict>()
  rng.shuffle(edit labels)
  for label in labels {
    if not @trial.panel.is_open(label.item) { continue }
    if @trial.pass(label) is some(verdict) { verdicts.push(verdict) }
  }

  score_of(verdicts, @truths)
}

test "a large crowd's labels, sorted by class, judge or item" {
  var backlog = volunteers.backlog(each(0..3))
  score = backlog.take_as_list(each(Column.all))
  expect score.confident >= 0.9 and score.right >= 0.95
}

test "eight judges who label everything, with lookalikes, sorted by class" {
  var backlog = regulars.backlog(each(0..3))
  score = backlog.take_as_list(:class)
  expect score.confident >= 0.78 and score.right >= 0.95
}

test "a sorted list does as well as single labels that were shuffled" {
  crowd = each(volunteers, regulars, Crowd { ..volunteers, classes: 2, accuracy: 0.8 })
  var listed = crowd.backlog(3), shuffled = copy listed
  (score, expected) = (listed.take_as_list(:class), shuffled.take_shuffled(0))
  expect score.confident.is_near(expected.confident, 0.03)
    and score.right.is_near(expected.right, 0.015)
}

test "how a list is sorted makes no difference at all" {
  var drawn = volunteers.backlog(0), sorted = copy drawn
  expect sorted.trial.panel.label_all(sorted_by(each(Column.all), drawn.labels))
    == drawn.trial.panel.label_all(drawn.labels)
  expect sorted.trial.panel.save() == drawn.trial.panel.save()
}

// An order that went by position would take the lowest or the highest classes first every time.
test "many short lists of one length, each of which is sorted by class" {
  var trial = volunteers.trial(0)
  var closed = List.filled(volunteers.classes, 0), right = List.filled(volunteers.classes, 0)
  for _ in 0..10_000 {
    truth = trial.draw_truth()
    trial.panel.open("item")
    labels = sorted_by(:class, volunteers.labels_for("item", truth, edit trial))
    for verdict in trial.pass_list(labels) {
      class = position_of(verdict.estimate.class)
      closed[class] += 1
      if class == truth { right[class] += 1 }
    }

    if trial.panel.is_open("item") { _ = trial.panel.close("item") }
  }

  for class, count in closed {
    expect count >= 1700 and F64(right[class]) / F64(count) >= 0.95
  }
}

// Each item takes two of the four judges, so each judge should get about half of the 1,000.
test "no judge is always taken first, even if the same name is opened each time" {
  reuses_name = each(false, true)
  var panel = Panel.new(["fox", "dog"], Options { max_judges: 2 })
  for n in 0..1000 {
    item = "{if reuses_name { 0 } else { n }}"
    panel.open(item)
    labels = List.filled_by(4, judge => Label { item, judge: "{judge}", class: "fox" })
    expect panel.label_all(labels).skipped == 2
  }

  expect panel.reliabilities().size == 4
  expect panel.reliabilities().all(judge => 440 <= judge.items <= 560)
}

// The figures were recorded in another run of the program. They change only if the order, the
// weighing or the format does.
test "a restored panel takes a list just as the saved one does, and as it did in another run" {
  var backlog = volunteers.backlog(0), restored = Panel.restore(backlog.trial.panel.save())
  labels = sorted_by(:class, backlog.labels)
  batch = restored.label_all(labels)
  expect batch == backlog.trial.panel.label_all(labels)
  expect restored.save() == backlog.trial.panel.save()

  order = batch.verdicts.map(verdict => verdict.item).join(" ")
  expect (batch.verdicts.size, batch.skipped, crc.crc32(0, order), crc.crc32(0, restored.save()))
    == (4688, 16_996, 905_209_080, 2_257_514_375)
}

// One item at a time, a panel's first 300 items are about 90% right with this crowd.
test "a small project's list is as honest as single labels that were shuffled" {
  crowd = Crowd { ..regulars, judges: 2000 }
  var listed = 0.0, shuffled = 0.0
  for seed in 0..20 {
    var one = crowd.backlog(seed, items: 300), other = copy one
    listed += one.take_as_list(:class).right / 20.0
    shuffled += other.take_shuffled(seed).right / 20.0
  }

  expect listed >= 0.93 and listed.is_near(shuffled, 0.015)
}
