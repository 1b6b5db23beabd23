// Runs large crowds of simulated volunteers, most of whom label too little to be known one by one,
// and checks that confident verdicts are right as often as was asked.

import credence { Options }
import random
import ./habits { Habit, Mistakes, Skill }
import ./scores { Score }
import ./trial { Pace, Trial, even }

const paces = [Pace.one_item_at_a_time, Pace.in_rounds, Pace.at_random, Pace.by_doubts]

type Turnout =
  | even
  | long_tail      // The nth volunteer is drawn in proportion to 1/n.
  | experts_first  // A few experts label the first half of the items, and then leave.

type Answers =
  | test_items       // Each gets ten labels.
  | late_test_items  // The same, once every volunteer has labeled too much to be a newcomer.
  | after(Size)      // Each is answered once it has this many labels, unless it has closed.

data Project {
  classes: Size,
  volunteers: Size,

  // Each volunteer's accuracy is within `spread` of this.
  accuracy: F64,
  spread: F64 = 0.0,

  // They're right this much less often on the second class.
  handicap: F64 = 0.0,

  mistakes: Mistakes = :any_class,
  turnout: Turnout = :even,
  items: Size = 20_000,

  // How many times as common the first class is as each of the others.
  lopsidedness: F64 = 1.0,

  // The items come in batches of this many, each of which is sorted by class.
  batch: Size = 1,

  // An item that's still open with this many labels is closed by hand.
  most_labels: Size = 10,

  // This many items with known answers are closed beforehand. The classes take turns.
  known_items: Size = 0,
  known_by: Answers = :test_items,

  // The user gives the answer to each item that would have been unresolved.
  settles_disputes: Bool = false,
}

fn Project.habit(self, accuracy: F64) -> Habit {
  :skilled(Skill { accuracy, mistakes: @mistakes, handicap: @handicap })
}

// Returns a running total of how often each volunteer turns up.
fn Project.turnouts(self) -> List<F64> {
  var totals = List<F64>(), total = 0.0
  for number in 1..=@volunteers {
    total += if @turnout is :long_tail { 1.0 / F64(number) } else { 1.0 }
    totals.push(total)
  }

  totals
}

fn next_volunteer(turnouts: [F64], asked: [Int], edit rng: random.Rng) -> Int {
  loop {
    point = rng.float() * turnouts[turnouts.size - 1]
    volunteer = turnouts.partition_point(total => total < point)
    if not asked.has(volunteer) { return volunteer }
  }
}

// Has some volunteers label the item "early", for as long as it stays open.
fn ask(edit trial: Trial, truth: Int, labels: Size) {
  var asked = List<Int>()
  while asked.size < labels and trial.panel.is_open("early") {
    volunteer = trial.rng.below(trial.habits.size)
    if asked.has(volunteer) { continue }
    asked.push(volunteer)
    _ = trial.pass(trial.draw_label("early", truth, volunteer))
  }
}

fn Project.give_answers(self, edit trial: Trial) {
  if @known_by is :late_test_items {
    for n in 0..4 * @classes * @volunteers {
      trial.panel.open("early")
      ask(edit trial, n % @classes, 10)
      if trial.panel.is_open("early") { _ = trial.panel.close("early") }
    }
  }

  for n in 0..@known_items {
    truth = n % @classes
    if @known_by is :after(labels) {
      trial.panel.open("early")
      ask(edit trial, truth, labels)
      if trial.panel.is_open("early") { _ = trial.panel.answer("early", "{truth}") }
    } else {
      trial.panel.open("early", answer: "{truth}")
      ask(edit trial, truth, 10)
      expect trial.panel.close("early").outcome == :known("{truth}")
    }
  }
}

fn Project.run(self, pace: Pace, seed: Int, options: Options = Options {}) -> Score {
  var trial = Trial.new([@lopsidedness] + even(@classes - 1), [], seed, options)
  trial.per_item = @most_labels
  trial.settles_disputes = @settles_disputes
  var truths = trial.draw_truths(@items)
  for start in 0..@items by @batch { truths[start..min(start + @batch, @items)].sort() }
  for _ in 0..@volunteers {
    trial.habits.push(@habit(@accuracy + @spread * (2.0 * trial.rng.float() - 1.0)))
  }

  schedule = trial.schedule(truths, pace)
  @give_answers(edit trial)

  // The experts are numbered after the volunteers, and take their turns.
  trial.habits.grow_by(@most_labels, @habit(0.98))
  turnouts = @turnouts()
  var asked = List.filled(@items, List<Int>())
  trial.hand_out(schedule, (item, edit rng) => {
    volunteer = next_volunteer(turnouts, asked[item], edit rng)
    expert = @volunteers + (item + asked[item].size) % @most_labels
    asked[item].push(volunteer)
    if @turnout is :experts_first and item < @items / 2 { expert } else { volunteer }
  })
}

const photos = Project { classes: 20, volunteers: 2000, accuracy: 0.75, mistakes: :lookalike }

test "a large crowd that mistakes each species for its lookalike" {
  set_time_limit(120s)
  score = photos.run(each(paces), each(0..2))
  expect score.right >= 0.94 and score.confident >= 0.8
}

test "the same crowd, where a few do much of the work" {
  set_time_limit(120s)
  score = Project { ..photos, turnout: :long_tail }.run(each(paces), each(0..2))
  expect score.right >= 0.94 and score.confident >= 0.8
}

test "a large, weak crowd with no favorite mistake" {
  set_time_limit(120s)
  project = Project { classes: 5, volunteers: 20_000, accuracy: 0.55, most_labels: 15 }
  score = project.run(each(paces), each(0..2))
  expect score.right >= 0.94 and score.confident >= 0.8
}

test "a large, good crowd needs few labels" {
  set_time_limit(120s)
  score = Project { classes: 5, volunteers: 2000, accuracy: 0.9 }.run(each(paces), each(0..2))
  expect score.right >= 0.95 and score.confident >= 0.99 and score.labels <= 2.6
}

test "a few lookalikes, with the work handed out in the order of the doubts" {
  set_time_limit(120s)
  project = Project { ..photos, classes: each(4, 6, 8), volunteers: each(20, 2000), items: 8000 }
  score = project.run(:by_doubts, 0)
  expect score.right >= 0.94 and score.confident >= 0.8
}

test "photos that come one species after another" {
  set_time_limit(120s)
  project = each(
    photos,
    Project { ..photos, volunteers: 20 },
    Project { classes: 2, volunteers: 2000, accuracy: 0.75 },
  )

  score = Project { ..project, batch: project.items }.run(:one_item_at_a_time, 0)
  expect score.right >= 0.95 and score.confident >= 0.7
}

test "a crowd that sorts photos into hundreds of species" {
  set_time_limit(120s)
  project = Project { classes: 200, volunteers: 2000, accuracy: 0.6, items: 8000 }
  score = project.run(each(paces), 0)
  expect score.right >= 0.95 and score.confident >= 0.9
}

const uneven = Project { classes: 2, volunteers: 2000, accuracy: 0.95, handicap: 0.4 }

test "test items teach the panel that one of two classes is much harder" {
  set_time_limit(120s)
  pace = each(Pace.one_item_at_a_time, Pace.in_rounds, Pace.at_random)
  score = Project { ..uneven, known_items: 1000 }.run(pace, each(0..4))
  expect score.right >= 0.94 and score.confident >= 0.8
}

fn draw_project(seed: Int) -> Project {
  var rng = random.new(seed)
  Project {
    classes: 2 * (2 + rng.below(9)),
    volunteers: [20, 200, 2000, 20_000][rng.below(4)],
    accuracy: 0.7 + 0.15 * rng.float(),
    spread: 0.15 * rng.float(),
    mistakes: [Mistakes.any_class, :lookalike, :first_class][rng.below(3)],
    turnout: Turnout.all[rng.below(3)],
    items: 8000,
    lopsidedness: [1.0, 1.0, 5.0, 30.0][rng.below(4)],
    most_labels: 15,
  }
}

// The second bound is there so that a panel can't pass by trusting nobody.
test "confident verdicts are right, whatever the crowd's size, skill, mistakes and turnout" {
  set_time_limit(120s)
  seed = each(0..36)
  score = draw_project(seed).run(paces[seed % 3], seed)
  expect score.right >= 0.94 and score.confident >= 0.8
}

// With many classes, most of the mistakes that a judge could make haven't been seen yet.
test "confident verdicts are right, however many classes there are" {
  set_time_limit(120s)
  seed = each(0..24)
  project = Project {
    ..draw_project(seed),
    classes: [50, 100, 200, 400][seed % 4],
    accuracy: [0.55, 0.7][seed / 12],
    mistakes: :any_class,
  }

  score = project.run(paces[seed % 3], seed)
  expect score.right >= 0.95 and score.confident >= 0.9
}

test "confident verdicts are right, however the items are grouped by class" {
  set_time_limit(120s)
  seed = each(0..36)
  project = Project { ..draw_project(seed), batch: [500, 2000, 8000][seed % 3] }
  score = project.run(paces[seed % 4], seed)
  expect score.right >= 0.94 and score.confident >= 0.8
}

test "confident verdicts are right once known answers show a harder class, however they're given" {
  set_time_limit(240s)
  seed = each(0..36)
  var rng = random.new(seed)
  project = Project {
    classes: [2, 2, 4][rng.below(3)],
    volunteers: [200, 2000, 5000][rng.below(3)],
    accuracy: 0.9 + 0.07 * rng.float(),
    handicap: 0.25 + 0.15 * rng.float(),
    mistakes: :lookalike,
    items: 10_000,
    known_items: 1000,
    known_by: [Answers.test_items, :late_test_items, :after(1), :after(2)][seed % 4],
  }

  score = project.run(paces[seed % 3], seed)
  if project.known_by is :late_test_items {
    // The items that closed before them have left the hard class looking rarer than it is.
    expect score.right >= 0.92 and score.confident >= 0.65
  } else {
    expect score.right >= 0.95 and score.confident >= 0.8
  }
}

// Those items were picked for their wrong labels, so they aren't a fair sample.
test "answers to the disputed items don't make the crowd seem worse than it is" {
  set_time_limit(120s)
  project = Project { ..photos, classes: each(2, 20), most_labels: 5, items: 10_000 }
  pace = each(Pace.one_item_at_a_time, Pace.at_random)
  score = Project { ..project, settles_disputes: true }.run(pace, 0)
  expect score.right >= 0.95 and score.confident >= project.run(pace, 0).confident - 0.03
}

// Judges who were known by their recent work alone would drift into a shared mistake here.
test "a few steady judges with long records aren't taken to have changed" {
  set_time_limit(120s)
  few = Project { ..photos, classes: 4, volunteers: 10 }
  project = each(
    few,
    Project { ..few, classes: 2, batch: 20_000 },
    Project { classes: 5, volunteers: 5, accuracy: 0.7, batch: 5000, most_labels: 5 },
  )

  score = project.run(each(paces), 0)
  expect score.right >= 0.94 and score.confident >= 0.65
}

// The rest hold README.md to its limits, and to what it says to do about them.

test "a panel's first items are less sure than they say, unless they get more judges" {
  pace = each(paces)
  seed = each(0..3)
  first = Project { ..photos, items: 1000 }
  expect first.run(pace, seed).right >= 0.91
  expect first.run(pace, seed, Options { min_judges: 5 }).right >= 0.94
}

test "a crowd near to chance falls a little short, unless more confidence is asked for" {
  set_time_limit(240s)
  (confidence, least_right) = each((0.95, 0.92), (0.97, 0.95))
  project = Project { classes: 2, volunteers: 2000, accuracy: 0.6, most_labels: 25 }
  pace = each(Pace.one_item_at_a_time, Pace.in_rounds, Pace.at_random)
  score = project.run(pace, 0, Options { confidence })
  expect score.right >= least_right and score.confident >= 0.3
}

test "it can take three judges to show which way a mistake goes" {
  set_time_limit(120s)
  (min_judges, least_right) = each((2, 0.93), (3, 0.97))
  project = Project { ..photos, mistakes: :next_class }
  score = project.run(each(paces), 0, Options { min_judges })
  expect score.right >= least_right and score.confident >= 0.95
}

test "ten busy judges who work by the doubts also need three to show which way a mistake goes" {
  set_time_limit(120s)
  (min_judges, least_right) = each((2, 0.927), (3, 0.97))
  project = Project { ..photos, classes: each(4, 20), volunteers: 10, mistakes: :next_class }
  score = project.run(:by_doubts, 0, Options { min_judges })
  expect score.right >= least_right and score.confident >= 0.95
}

test "a much harder class falls far short with no known answers, and test items cure it" {
  set_time_limit(120s)
  pace = each(paces)
  expect uneven.run(pace, 0).right >= if pace is :one_item_at_a_time { 0.89 } else { 0.8 }

  options = Options { min_judges: if pace is :by_doubts { 3 } else { 2 } }
  score = Project { ..uneven, known_items: 1000 }.run(pace, 0, options)
  expect score.right >= 0.96 and score.confident >= 0.85
}
