// Runs judges who keep naming one class, both where they're stuck and where they're right.

import credence { Panel }
import random
import ./habits { Habit, judges, skilled }
import ./trial { Pace, Trial, even, lopsided }

test "the two best sensors of five stick on the same class at once" {
  set_time_limit(120s)
  var line = Trial.new(even(4), judges(2, 0.97) + judges(3, 0.7), each(0..4))
  _ = line.run(20_000)
  for sensor in 0..2 { line.habits[sensor] = :stuck(0) }
  _ = line.run(2000)
  score = line.run(4000)
  expect score.confident >= 0.25 and score.right >= 0.93
  for sensor in ["0", "1"] {
    expect line.panel.reliability(sensor) is some(found) and found.recent_accuracy < 0.35
  }
}

test "two or three judges of eight have always been stuck" {
  set_time_limit(240s)
  (stuck, least_confident) = each((2, 0.3), (3, 0.15))
  habits = List.filled(stuck, Habit.stuck(0)) + judges(8 - stuck, 0.7)
  var project = Trial.new(even(2), habits, each(0..5))
  score = project.run(20_000, each(Pace.one_item_at_a_time, Pace.as_one_list))
  expect score.confident >= least_confident and score.right >= 0.94
}

test "a true run of one class still closes" {
  var line = Trial.new([1.0, 0.0], judges(3, 0.9), each(0..4))
  line.give_tests(100, skilled(0.9))
  _ = line.run(10_000)
  line.mix = [0.0, 1.0]
  score = line.run(10_000)
  expect score.confident >= 0.65 and score.right >= 0.95
}

// The second trial has only the judges who work.
test "stuck judges leave the verdicts about as they'd be without them, whenever they stick" {
  set_time_limit(240s)
  seed = each(0..36)
  var rng = random.new(seed)
  classes = [2, 3, 5, 20][seed % 4]
  stuck = 2 + rng.below(2)
  working = judges(5 + rng.below(3), 0.72 + 0.15 * rng.float())
  var found = Trial.new(even(classes), judges(stuck, 0.97) + working, seed)
  var alone = Trial.new(even(classes), working, seed)
  record = [0, 300, 5000][rng.below(3)]
  _ = found.run(record)
  _ = alone.run(record)

  class = rng.below(classes)
  for judge in 0..stuck {
    found.habits[judge] = :stuck(if rng.chance(0.8) { class } else { 0 })
  }

  pace = [Pace.one_item_at_a_time, :as_one_list, :in_rounds][seed % 3]
  _ = found.run(1000)
  _ = alone.run(1000)
  (score, expected) = (found.run(4000, pace), alone.run(4000, pace))
  expect score.right >= 0.94 and score.right >= expected.right - 0.025
  expect score.confident >= expected.confident - 0.15
}

test "good sensors still close items that are nearly all of one class, beside poor ones" {
  set_time_limit(120s)
  guesses = skilled(0.25)
  habits = each(
    judges(3, 1.0),
    judges(2, 0.97) + judges(3, 0.7),
    judges(1, 1.0) + judges(2, 0.9),
    judges(2, 1.0) + [guesses],
    judges(3, 1.0) + [guesses, guesses],
    judges(3, 1.0) + [Habit.stuck(1)],
  )

  var line = Trial.new(lopsided(4, 0.98), habits, each(0..2))
  score = line.run(10_000, each(Pace.one_item_at_a_time, Pace.as_one_list))
  expect score.confident >= 0.85 and score.right >= 0.99
}

const animals: [Str] = ["fox", "dog", "cat"]

// Ann labels an item, and then Bob and Cy give its true class, as long as it's open.
fn sort_photo(edit panel: Panel, by_ann: Str, truth: Str) {
  panel.open("photo")
  for (judge, label) in [("Ann", by_ann), ("Bob", truth), ("Cy", truth)] {
    if panel.is_open("photo") { _ = panel.label("photo", judge, label) }
  }

  if panel.is_open("photo") { _ = panel.close("photo") }
}

fn doubt_about(panel: Panel, item: Str) -> Text {
  doubt = panel.doubts().first_where(each => each.item == item) else panic("it's no doubt")
  "{doubt.estimate.class} at {doubt.estimate.confidence.to_fixed(3)} from {doubt.estimate.judges}"
}

test "a waiting label is ignored once its judge is stuck, and counts again once they're repaired" {
  var panel = Panel.new(animals)
  for item in ["blank", "waiting"] { panel.open(item) }
  _ = panel.label("waiting", "Ann", "fox")
  for n in 0..11 { sort_photo(edit panel, by_ann: "fox", truth: animals[n % 3]) }
  expect doubt_about(panel, "waiting") == "fox at 0.491 from 1"

  sort_photo(edit panel, by_ann: "fox", truth: "cat")
  expect doubt_about(panel, "waiting").ends_with(" at 0.333 from 1")
  expect doubt_about(panel, "blank") == "fox at 0.356 from 0"
  expect panel.reliability("Ann")?.items == 12

  sort_photo(edit panel, by_ann: "fox", truth: "fox")
  expect doubt_about(panel, "waiting").ends_with(" at 0.333 from 1")
  sort_photo(edit panel, by_ann: "dog", truth: "dog")
  expect doubt_about(panel, "waiting") == "fox at 0.490 from 1"
}
