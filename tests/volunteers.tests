// Runs large crowds of simulated volunteers, most of whom label too little to be known one by one,
// and checks that confident verdicts are right as often as was asked.

import credence { Options, Panel }
import random

// What a volunteer names when they're wrong.
type Mistakes =
  | any_class
  | lookalike  // The classes come in pairs.

type Turnout =
  | even
  | long_tail  // The nth volunteer is drawn in proportion to 1/n.

type Pace = one_item_at_a_time | in_rounds | at_random

data Project {
  classes: Size,
  volunteers: Size,
  accuracy: F64,
  mistakes: Mistakes = :any_class,
  turnout: Turnout = :even,
  items: Size = 20_000,

  // An item that's still open with this many labels is closed by hand.
  most_labels: Size = 10,
}

// The share of the items that closed as confident, the share of those that were right, and how
// many labels an item took on average.
data Score { confident: F64, right: F64, labels: F64 }

fn Project.label(self, truth: Int, edit rng: random.Rng) -> Int {
  if rng.chance(@accuracy) { return truth }
  match @mistakes {
    :any_class => (truth + 1 + rng.below(@classes - 1)) % @classes
    :lookalike => truth ^ 1
  }
}

// Returns a running total of how often each volunteer turns up.
fn Project.turnouts(self) -> List<F64> {
  var totals = List<F64>(), total = 0.0
  for number in 1..=@volunteers {
    total += if @turnout is :long_tail { 1.0 / F64(number) } else { 1.0 }
    totals.push(total)
  }

  totals
}

fn next_volunteer(turnouts: [F64], asked: [Int], edit rng: random.Rng) -> Int {
  loop {
    point = rng.float() * turnouts[turnouts.size - 1]
    volunteer = turnouts.partition_point(total => total < point)
    if not asked.has(volunteer) { return volunteer }
  }
}

// Items, volunteers and classes are named by their positions.
fn Project.run(self, pace: Pace, seed: Int, options: Options = Options {}) -> Score {
  var rng = random.new(seed)
  names = List.filled_by(@classes, class => "{class}")
  var panel = Panel.new(names.map(name => name[..]), options)
  truths = List.filled_by(@items, _ => rng.below(@classes))
  turnouts = @turnouts()
  var turns = List.filled_by(@items * @most_labels, turn => turn % @items)
  match pace {
    :one_item_at_a_time => turns.sort()
    :in_rounds => {}
    :at_random => rng.shuffle(edit turns)
  }

  var asked = List.filled(@items, List<Int>()), confident = 0, right = 0
  for item in 0..@items { panel.open("{item}") }
  for item in turns {
    if not panel.is_open("{item}") { continue }
    volunteer = next_volunteer(turnouts, asked[item], edit rng)
    asked[item].push(volunteer)
    status = panel.label("{item}", "{volunteer}", names[@label(truths[item], edit rng)])
    if status is :closed(verdict) {
      confident += 1
      if verdict.outcome == :confident(names[truths[item]]) { right += 1 }
    } else if asked[item].size == @most_labels {
      expect panel.close("{item}").outcome == :unresolved
    }
  }

  Score {
    confident: F64(confident) / F64(@items),
    right: F64(right) / F64(confident),
    labels: F64(asked.sum(volunteers => volunteers.size)) / F64(@items),
  }
}

const photos = Project { classes: 20, volunteers: 2000, accuracy: 0.75, mistakes: :lookalike }

test "a large crowd that mistakes each species for its lookalike" {
  set_time_limit(120s)
  score = photos.run(each(Pace.all), each(0..2))
  expect score.right >= 0.94 and score.confident >= 0.8
}

test "the same crowd, where a few do much of the work" {
  set_time_limit(120s)
  score = Project { ..photos, turnout: :long_tail }.run(each(Pace.all), each(0..2))
  expect score.right >= 0.94 and score.confident >= 0.8
}

test "a large, weak crowd with no favorite mistake" {
  set_time_limit(120s)
  project = Project { classes: 5, volunteers: 20_000, accuracy: 0.55, most_labels: 15 }
  score = project.run(each(Pace.all), each(0..2))
  expect score.right >= 0.94 and score.confident >= 0.8
}

test "a large, good crowd needs few labels" {
  set_time_limit(120s)
  score = Project { classes: 5, volunteers: 2000, accuracy: 0.9 }.run(each(Pace.all), each(0..2))
  expect score.right >= 0.95 and score.confident >= 0.99 and score.labels <= 2.6
}
