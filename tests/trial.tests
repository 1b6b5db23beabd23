// Has simulated judges label simulated items, for tests that score the verdicts. Items, judges and
// classes are named by their positions.

import credence { Label, Panel, Verdict }
import random
import ./habits { Habit }

pub type Pace = one_item_at_a_time | as_one_list | in_rounds

// An expert gives the true answer for this share of the items whose label is of some kind, as soon
// as they have that many labels.
pub data Expert { looks_for: Kind, share: F64 = 1.0, after_labels: Size = 1 }
pub type Kind = wrong | naming(Int)

fn Expert.picks(self, vote: Vote, edit rng: random.Rng) -> Bool {
  is_wanted = match @looks_for {
    :wrong => vote.class != vote.truth
    :naming(class) => vote.class == class
  }

  vote.round + 1 == @after_labels and is_wanted and rng.chance(@share)
}

// `mix` says how common each class is. Each item can have `per_item` judges, in a drawn order.
pub data Trial {
  panel: Panel,
  habits: List<Habit>,
  mix: List<F64>,
  per_item: Size,
  rng: random.Rng,
  expert: Expert? = none,
}

// A few judges all see every item, and a crowd gives each item seven.
pub fn Trial.new(take mix: List<F64>, take habits: List<Habit>, seed: Int) -> Trial {
  names = List.filled_by(mix.size, class => "{class}")
  per_item = if habits.size <= 10 { habits.size } else { 7 }
  Trial {
    panel: Panel.new(names.map(name => name[..])),
    habits,
    mix,
    per_item,
    rng: random.new(seed),
  }
}

pub fn even(classes: Size) -> List<F64> { List.filled(classes, 1.0) }

// The first class has this share of the items, and the rest are spread evenly.
pub fn lopsided(classes: Size, share: F64) -> List<F64> {
  [share] + List.filled(classes - 1, (1.0 - share) / F64(classes - 1))
}

fn Trial.draw_judges(edit self, count: Size) -> List<Int> {
  var asked = List<Int>()
  while asked.size < count { asked.push_unique(@rng.below(@habits.size)) }
  asked
}

// Closes some test items, whose classes take turns. Each has ten judges, or all if there are fewer,
// and on these items they all have this habit.
pub fn Trial.give_tests(edit self, items: Size, habit: Habit) {
  for n in 0..items {
    truth = n % @mix.size
    @panel.open("test", answer: "{truth}")
    for judge in @draw_judges(min(10, @habits.size)) {
      _ = @panel.label("test", "{judge}", "{habit.label(truth, @mix.size, edit @rng)}")
    }

    _ = @panel.close("test")
  }
}

// The share of some items that closed as confident, and the share of those that were right. The
// last two leave out the first class: how many of the confident verdicts for the others were right,
// and how many of their items got one.
pub data Score { confident: F64, right: F64, rare_right: F64, rare_found: F64 }

fn score(verdicts: [Verdict], truths: [Int]) -> Score {
  var confident = 0, right = 0, rare = 0, rare_right = 0
  for verdict in verdicts {
    :confident(class) = verdict.outcome else continue
    truth = truths[verdict.item.to_int() else panic("it's a position")]
    confident += 1
    if class == "{truth}" { right += 1 }
    if class != "0" { rare += 1 }
    if class != "0" and class == "{truth}" { rare_right += 1 }
  }

  Score {
    confident: F64(confident) / F64(truths.size),
    right: F64(right) / F64(confident),
    rare_right: F64(rare_right) / F64(rare),
    rare_found: F64(rare_right) / F64(truths.count(truth => truth != 0)),
  }
}

data Vote { item: Size, truth: Int, judge: Int, class: Int, round: Size }

// Whatever the pace, the same trial draws the same items and labels. It leaves none open.
pub fn Trial.run(edit self, items: Size, pace: Pace = :one_item_at_a_time) -> Score {
  truths = List.filled_by(items, _ => @rng.weighted(@mix) else panic("no weights"))
  var votes = List<Vote>()
  for item, truth in truths {
    @panel.open("{item}")
    for round, judge in @draw_judges(@per_item) {
      votes.push(Vote {
        item,
        truth,
        judge,
        class: @habits[judge].label(truth, @mix.size, edit @rng),
        round,
      })
    }
  }

  if pace is :in_rounds { votes.sort_by_int(vote => vote.round) }
  var verdicts = if pace is :as_one_list { @pass_list(votes) } else { @pass_singly(votes, pace) }
  verdicts.append(@panel.close_confident())
  for item in @panel.open_items() { _ = @panel.close(item) }
  score(verdicts, truths)
}

fn Trial.pass_list(edit self, votes: [Vote]) -> List<Verdict> {
  labels =
    votes.map(vote => Label { item: "{vote.item}", judge: "{vote.judge}", class: "{vote.class}" })
  @panel.label_all(labels).verdicts
}

fn Trial.pass_singly(edit self, votes: [Vote], pace: Pace) -> List<Verdict> {
  var verdicts = List<Verdict>()
  for vote in votes {
    item = "{vote.item}"
    if not @panel.is_open(item) { continue }
    if @panel.label(item, "{vote.judge}", "{vote.class}") is :closed(verdict) {
      verdicts.push(verdict)
    } else if @expert is some(expert) and expert.picks(vote, edit @rng) {
      verdicts.push(@panel.answer(item, "{vote.truth}"))
    } else if pace is :one_item_at_a_time and vote.round == @per_item - 1 {
      verdicts.push(@panel.close(item))
    }
  }

  verdicts
}
