// Runs judges who keep naming one class, both where they're stuck and where they're right.

import ./trial { Habit, Pace, Trial, even, judges }

test "the two best sensors of five stick on the same class at once" {
  set_time_limit(120s)
  var line = Trial.new(even(4), judges(2, 0.97) + judges(3, 0.7), each(0..4))
  _ = line.run(20_000)
  for sensor in 0..2 { line.habits[sensor] = :stuck(0) }
  _ = line.run(2000)
  score = line.run(4000)
  expect score.confident >= 0.25 and score.right >= 0.93
  for sensor in ["0", "1"] {
    expect line.panel.reliability(sensor) is some(found) and found.recent_accuracy < 0.35
  }
}

test "two or three judges of eight have always been stuck" {
  set_time_limit(240s)
  (stuck, least_confident) = each((2, 0.3), (3, 0.15))
  habits = List.filled(stuck, Habit.stuck(0)) + judges(8 - stuck, 0.7)
  var project = Trial.new(even(2), habits, each(0..5))
  score = project.run(20_000, each(Pace.one_item_at_a_time, Pace.as_one_list))
  expect score.confident >= least_confident and score.right >= 0.94
}

test "a true run of one class still closes" {
  var line = Trial.new([1.0, 0.0], judges(3, 0.9), each(0..4))
  line.give_tests(100, :right(0.9))
  _ = line.run(10_000)
  line.mix = [0.0, 1.0]
  score = line.run(10_000)
  expect score.confident >= 0.65 and score.right >= 0.95
}
