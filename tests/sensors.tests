// Runs a few simulated sensors with long records, one of which changes, and checks that it's soon
// weighed as it now is.

import credence { Label, Panel }
import random
import ./habits { Habit, judges, skilled }

// Sensors and classes are named by their positions.
data Line { panel: Panel, sensors: List<Habit>, rng: random.Rng }

fn Line.new(take sensors: List<Habit>, seed: Int, classes: Size = 4) -> Line {
  names = List.filled_by(classes, class => "{class}")
  Line { panel: Panel.new(names.map(name => name[..])), sensors, rng: random.new(seed) }
}

// The share of the items that closed as confident, and the share of those that were right.
data Score { confident: F64, right: F64 }

// The items come one at a time, and the sensors are asked in a drawn order until each closes.
fn Line.run(edit self, items: Size) -> Score {
  classes = copy @panel.classes
  everyone = List.filled_by(@sensors.size, sensor => sensor)
  var confident = 0, right = 0
  for _ in 0..items {
    truth = @rng.below(classes.size)
    @panel.open("item")
    for sensor in @rng.sample(everyone, everyone.size) {
      label = classes[@sensors[sensor].label(truth, classes.size, edit @rng)]
      :closed(verdict) = @panel.label("item", "{sensor}", label) else continue
      confident += 1
      if verdict.outcome == :confident(classes[truth]) { right += 1 }
      break
    }

    if @panel.is_open("item") { expect @panel.close("item").outcome == :unresolved }
  }

  Score { confident: F64(confident) / F64(items), right: F64(right) / F64(confident) }
}

test "the best sensor soon loses its trust when it begins to guess, however long its record" {
  set_time_limit(120s)
  var line = Line.new(judges(1, 0.97) + judges(4, 0.7), each(0..4))
  _ = line.run(each(20_000, 200_000))
  line.sensors[0] = :guesses
  expect line.run(2000).right >= 0.9
  expect line.run(2000).right >= 0.94

  failed = line.panel.reliabilities().min_by(each => each.recent_accuracy) else panic("no credit")
  expect failed.judge == "0" and failed.recent_accuracy < 0.5 and failed.accuracy > 0.8
  expect line.panel.reliabilities()[0] == failed
}

test "a stuck sensor soon stops holding up the other two" {
  var line = Line.new(judges(1, 0.99) + judges(2, 0.9), each(0..4))
  _ = line.run(20_000)
  line.sensors[0] = :stuck(0)
  _ = line.run(2000)
  score = line.run(2000)
  expect score.confident >= 0.7 and score.right >= 0.94
}

test "a repaired sensor is soon trusted" {
  var line = Line.new([Habit.guesses] + judges(4, 0.7), each(0..4))
  _ = line.run(20_000)
  line.sensors[0] = skilled(0.97)
  _ = line.run(2000)
  score = line.run(2000)
  expect score.confident >= 0.8 and score.right >= 0.94
  expect line.panel.reliabilities().max_by(each => each.recent_accuracy)?.judge == "0"
}

// A list has no times, so the one that spans the failure has the sensor's good and bad work mixed.
test "a sensor that fails partway through a list does little harm, if the lists are short" {
  var line = Line.new(judges(1, 0.97) + judges(4, 0.7), each(0..4))
  var labels = List<Label>(), truths = Map<Text, Text>(), confident = 0, right = 0
  for n in 0..30_000 {
    if n == 25_250 { line.sensors[0] = :guesses }
    (item, truth) = ("{n}", line.rng.below(4))
    line.panel.open(item)
    if n >= 25_250 { truths[item] = "{truth}" }
    for at, sensor in line.sensors {
      labels.push(Label { item, judge: "{at}", class: "{sensor.label(truth, 4, edit line.rng)}" })
    }

    if n % 500 < 499 { continue }
    for verdict in line.panel.label_all(labels).verdicts {
      expected = truths.get(verdict.item) else continue
      confident += 1
      if verdict.outcome == :confident(expected) { right += 1 }
    }

    for waiting in line.panel.open_items() { _ = line.panel.close(waiting) }
    labels.clear()
  }

  expect confident >= truths.size / 2 and F64(right) / F64(confident) >= 0.95
}

fn draw_habit(edit rng: random.Rng) -> Habit {
  [skilled(0.98), :guesses, :stuck(0), skilled(0.6)][rng.below(4)]
}

// The second line's first sensor has always been as the first line's now is.
test "a sensor that changes is soon weighed as if it had always been that way" {
  set_time_limit(360s)
  seed = each(0..48)
  var rng = random.new(seed)
  classes = [2, 3, 5, 8, 20, 50][seed % 6]
  others = List.filled_by(4 + rng.below(3), _ => skilled(0.7 + 0.15 * rng.float()))
  (before, after) = (draw_habit(edit rng), draw_habit(edit rng))
  var changed = Line.new([before] + others, seed, classes)
  var steady = Line.new([after] + others, seed, classes)
  record = classes * [100, 1000, 2000][rng.below(3)] + rng.below(1000)
  _ = changed.run(record)
  changed.sensors[0] = after
  _ = changed.run(500 * classes)
  _ = steady.run(record + 500 * classes)

  (found, expected) = (changed.run(4000), steady.run(4000))
  expect found.right >= 0.95 and found.right.is_near(expected.right, 0.015)
  expect found.confident.is_near(expected.confident, 0.06)
}
