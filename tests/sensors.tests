// Runs a few simulated sensors with long records, one of which changes, and checks that it's soon
// weighed as it now is.

import credence { Label, Verdict }
import random
import ./habits { Habit, judges, skilled }
import ./scores { score_of }
import ./trial { Trial, even }

test "the best sensor soon loses its trust when it begins to guess, however long its record" {
  set_time_limit(120s)
  var line = Trial.new(even(4), judges(1, 0.97) + judges(4, 0.7), each(0..4))
  _ = line.stream(each(20_000, 200_000))
  line.habits[0] = :guesses
  expect line.stream(2000).right >= 0.9
  expect line.stream(2000).right >= 0.94

  failed = line.panel.reliabilities().min_by(each => each.recent_accuracy) else panic("no credit")
  expect failed.judge == "0" and failed.recent_accuracy < 0.5 and failed.accuracy > 0.8
  expect line.panel.reliabilities()[0] == failed
}

test "a stuck sensor soon stops holding up the other two" {
  var line = Trial.new(even(4), judges(1, 0.99) + judges(2, 0.9), each(0..4))
  _ = line.stream(20_000)
  line.habits[0] = :stuck(0)
  _ = line.stream(2000)
  score = line.stream(2000)
  expect score.confident >= 0.7 and score.right >= 0.94
}

test "a repaired sensor is soon trusted" {
  var line = Trial.new(even(4), [Habit.guesses] + judges(4, 0.7), each(0..4))
  _ = line.stream(20_000)
  line.habits[0] = skilled(0.97)
  _ = line.stream(2000)
  score = line.stream(2000)
  expect score.confident >= 0.8 and score.right >= 0.94
  expect line.panel.reliabilities().max_by(each => each.recent_accuracy)?.judge == "0"
}

// A list has no times, so the one that spans the failure has the sensor's good and bad work mixed.
test "a sensor that fails partway through a list does little harm, if the lists are short" {
  var line = Trial.new(even(4), judges(1, 0.97) + judges(4, 0.7), each(0..4))
  var labels = List<Label>(), truths = List<Int>(), verdicts = List<Verdict>()
  for n in 0..30_000 {
    if n == 25_250 { line.habits[0] = :guesses }
    truths.push(line.draw_truth())
    line.panel.open("{n}")
    for sensor in 0..line.habits.size { labels.push(line.draw_label("{n}", truths[n], sensor)) }

    if n % 500 < 499 { continue }
    verdicts.append(line.pass_list(labels))
    for waiting in line.panel.open_items() { _ = line.panel.close(waiting) }
    labels.clear()
  }

  score = score_of(verdicts, truths, first: 25_250)
  expect score.confident >= 0.5 and score.right >= 0.95
}

fn draw_habit(edit rng: random.Rng) -> Habit {
  [skilled(0.98), :guesses, :stuck(0), skilled(0.6)][rng.below(4)]
}

// The second line's first sensor has always been as the first line's now is.
test "a sensor that changes is soon weighed as if it had always been that way" {
  set_time_limit(360s)
  seed = each(0..48)
  var rng = random.new(seed)
  classes = [2, 3, 5, 8, 20, 50][seed % 6]
  others = List.filled_by(4 + rng.below(3), _ => skilled(0.7 + 0.15 * rng.float()))
  (before, after) = (draw_habit(edit rng), draw_habit(edit rng))
  var changed = Trial.new(even(classes), [before] + others, seed)
  var steady = Trial.new(even(classes), [after] + others, seed)
  record = classes * [100, 1000, 2000][rng.below(3)] + rng.below(1000)
  _ = changed.stream(record)
  changed.habits[0] = after
  _ = changed.stream(500 * classes)
  _ = steady.stream(record + 500 * classes)

  (found, expected) = (changed.stream(4000), steady.stream(4000))
  expect found.right >= 0.95 and found.right.is_near(expected.right, 0.015)
  expect found.confident.is_near(expected.confident, 0.06)
}
