// Has simulated judges label simulated items, for tests that score the verdicts. Items, judges and
// classes are named by their positions.
//
// There are three ways to run a trial:
// - `run` draws every label first, so that paces can be compared on the same labels. It ends with
//   `close_confident`.
// - `hand_out` draws each label when it's asked for, so the test chooses the judges and the order
//   can follow the doubts. An item is closed by hand at its last label, and there's no sweep.
// - `stream` has only one item open at a time, for long records from a few judges.
//
// The tests' bounds were set on the labels that their seeds give, and some are tight. Drawing the
// same things in another order gives other labels.

import credence { Label, Options, Panel, Verdict }
import random
import ./habits { Habit }
import ./scores { Score, position_of, score_of }

// The order in which the labels come. At all but the first pace, many items are part done at once.
pub type Pace =
  | one_item_at_a_time
  | in_rounds
  | at_random
  | by_doubts  // In rounds, each of which starts with what `doubts` lists.
  | as_one_list

// An expert gives the true answer for this share of the items whose label is of some kind, as soon
// as they have that many labels.
pub data Expert { looks_for: Kind, share: F64 = 1.0, after_labels: Size = 1 }
pub type Kind = wrong | naming(Int)

fn Expert.picks(self, planned: Planned, edit rng: random.Rng) -> Bool {
  is_wanted = match @looks_for {
    :wrong => planned.label.class != "{planned.truth}"
    :naming(class) => planned.label.class == "{class}"
  }

  planned.round + 1 == @after_labels and is_wanted and rng.chance(@share)
}

// `mix` says how common each class is, and each item can have `per_item` judges.
pub data Trial {
  panel: Panel,
  habits: List<Habit>,
  mix: List<F64>,
  per_item: Size,
  rng: random.Rng,

  // Who gives answers, in `run`.
  expert: Expert? = none,

  // In `hand_out`, the user gives the answer to each item that would have been unresolved.
  settles_disputes: Bool = false,
}

// A few judges all see every item, and a crowd gives each item seven.
pub fn Trial.new(
  take mix: List<F64>,
  take habits: List<Habit>,
  seed: Int,
  options: Options = Options {},
) -> Trial {
  names = List.filled_by(mix.size, class => "{class}")
  per_item = if habits.size <= 10 { habits.size } else { 7 }
  Trial {
    panel: Panel.new(names.map(name => name[..]), options),
    habits,
    mix,
    per_item,
    rng: random.new(seed),
  }
}

pub fn even(classes: Size) -> List<F64> { List.filled(classes, 1.0) }

// The first class has this share of the items, and the rest are spread evenly.
pub fn lopsided(classes: Size, share: F64) -> List<F64> {
  [share] + List.filled(classes - 1, (1.0 - share) / F64(classes - 1))
}

pub fn Trial.draw_truth(edit self) -> Int { @rng.weighted(@mix) else panic("no weights") }

pub fn Trial.draw_truths(edit self, items: Size) -> List<Int> {
  List.filled_by(items, _ => @draw_truth())
}

pub fn Trial.draw_judges(edit self, count: Size) -> List<Int> {
  var asked = List<Int>()
  while asked.size < count { asked.push_unique(@rng.below(@habits.size)) }
  asked
}

pub fn Trial.shuffle_judges(edit self) -> List<Int> {
  @rng.sample(List.filled_by(@habits.size, judge => judge), @habits.size)
}

pub fn Trial.draw_label(edit self, item: Str, truth: Int, judge: Int) -> Label {
  Label { item, judge: "{judge}", class: "{@habits[judge].label(truth, @mix.size, edit @rng)}" }
}

// Gives the panel a label, and returns the verdict if that closes its item. No trial sets
// `max_judges`, so a label only ever closes an item as confident.
pub fn Trial.pass(edit self, label: Label) -> Verdict? {
  :closed(verdict) = @panel.label(label.item, label.judge, label.class) else return none
  expect verdict.outcome is :confident(_)
  verdict
}

pub fn Trial.pass_list(edit self, labels: [Label]) -> List<Verdict> {
  verdicts = @panel.label_all(labels).verdicts
  expect verdicts.all(verdict => verdict.outcome is :confident(_))
  verdicts
}

// Closes an item that its last label has just left open.
fn Trial.give_up(edit self, item: Str) -> Verdict {
  verdict = @panel.close(item)
  expect verdict.outcome == :unresolved
  verdict
}

// Closes some test items, whose classes take turns. Each has ten judges, or all if there are fewer,
// and on these items they all have this habit.
pub fn Trial.give_tests(edit self, items: Size, habit: Habit) {
  for n in 0..items {
    truth = n % @mix.size
    @panel.open("test", answer: "{truth}")
    for judge in @draw_judges(min(10, @habits.size)) {
      _ = @panel.label("test", "{judge}", "{habit.label(truth, @mix.size, edit @rng)}")
    }

    _ = @panel.close("test")
  }
}

// A label that's drawn ahead of time, and how many come before it on its item.
data Planned { label: Label, truth: Int, round: Size }

// Each item gets its judges in a drawn order. It leaves none open.
pub fn Trial.run(edit self, items: Size, pace: Pace = :one_item_at_a_time) -> Score {
  require pace is :one_item_at_a_time | :in_rounds | :as_one_list

  truths = @draw_truths(items)
  var plan = List<Planned>()
  for item, truth in truths {
    @panel.open("{item}")
    for round, judge in @draw_judges(@per_item) {
      plan.push(Planned { label: @draw_label("{item}", truth, judge), truth, round })
    }
  }

  if pace is :in_rounds { plan.sort_by_int(planned => planned.round) }
  var verdicts = if pace is :as_one_list {
    @pass_list(plan.map(planned => planned.label))
  } else {
    @pass_singly(plan, pace)
  }

  verdicts.append(@panel.close_confident())
  for item in @panel.open_items() { _ = @panel.close(item) }
  score_of(verdicts, truths)
}

fn Trial.pass_singly(edit self, plan: [Planned], pace: Pace) -> List<Verdict> {
  var verdicts = List<Verdict>()
  for planned in plan {
    item = planned.label.item
    if not @panel.is_open(item) { continue }
    if @pass(planned.label) is some(verdict) {
      verdicts.push(verdict)
    } else if @expert is some(expert) and expert.picks(planned, edit @rng) {
      verdicts.push(@panel.answer(item, "{planned.truth}"))
    } else if pace is :one_item_at_a_time and planned.round == @per_item - 1 {
      verdicts.push(@give_up(item))
    }
  }

  verdicts
}

// The items' true classes, and the order in which they get their turns to be labeled.
pub data Schedule { truths: List<Int>, pace: Pace, turns: List<Int> }

pub fn Trial.schedule(edit self, take truths: List<Int>, pace: Pace) -> Schedule {
  require pace is not :as_one_list

  var turns = List.filled_by(truths.size * @per_item, turn => turn % truths.size)
  if pace is :one_item_at_a_time { turns.sort() }
  if pace is :at_random { @rng.shuffle(edit turns) }
  Schedule { truths, pace, turns }
}

// At each turn of an item that's still open, `next_judge` says who labels it.
pub fn Trial.hand_out(
  edit self,
  schedule: Schedule,
  next_judge: fn(Int, edit random.Rng) -> Int,
) -> Score {
  Schedule { truths, pace, turns } = schedule
  var labels = List.filled(truths.size, 0), verdicts = List<Verdict>()
  for n in 0..truths.size { @panel.open("{n}") }
  for round in turns.chunks(truths.size) {
    order = if pace is :by_doubts { @doubts_first(round) } else { copy round }
    for n in order {
      item = "{n}"
      if not @panel.is_open(item) { continue }
      judge = next_judge(n, edit @rng)
      labels[n] += 1
      if @pass(@draw_label(item, truths[n], judge)) is some(verdict) {
        verdicts.push(verdict)
      } else if labels[n] == @per_item and @settles_disputes {
        verdicts.push(@panel.answer(item, "{truths[n]}"))
      } else if labels[n] == @per_item {
        verdicts.push(@give_up(item))
      }
    }
  }

  score_of(verdicts, truths)
}

fn Trial.doubts_first(self, items: [Int]) -> List<Int> {
  doubts = @panel.doubts().map(doubt => position_of(doubt.item))
  listed = Set.of(doubts)
  doubts + items.filter(item => not listed.has(item))
}

// All the judges are asked about each item, in a drawn order, until it closes.
pub fn Trial.stream(edit self, items: Size) -> Score {
  var truths = List<Int>(), verdicts = List<Verdict>()
  for n in 0..items {
    (item, truth) = ("{n}", @draw_truth())
    truths.push(truth)
    @panel.open(item)
    for judge in @shuffle_judges() {
      verdict = @pass(@draw_label(item, truth, judge)) else continue
      verdicts.push(verdict)
      break
    }

    if @panel.is_open(item) { verdicts.push(@give_up(item)) }
  }

  score_of(verdicts, truths)
}
