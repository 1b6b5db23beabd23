// Gives large, good crowds true answers to items that aren't typical, and checks the other
// verdicts.

import ./trial { Expert, Pace, Trial, even, judges, lopsided }

test "an expert answers every item whose first label is faulty" {
  var project = Trial.new(lopsided(2, 0.9), judges(2000, 0.8), each(0..4))
  project.expert = Expert { looks_for: :naming(1) }
  score = project.run(20_000)
  expect score.confident >= 0.65 and score.right >= 0.95
}

test "a moderator answers one in ten of the items whose first label is wrong" {
  var project = Trial.new(even(2), judges(2000, 0.8), each(0..4))
  project.expert = Expert { looks_for: :wrong, share: 0.1 }
  score = project.run(20_000)
  expect score.confident >= 0.8 and score.right >= 0.95
}

test "twenty tricky test items come first" {
  set_time_limit(120s)
  var project = Trial.new(even(2), judges(2000, 0.8), each(0..4))
  project.give_tests(20, :right(each(0.4, 0.2)))
  score = project.run(20_000, each(Pace.one_item_at_a_time, Pace.as_one_list))
  expect score.confident >= 0.25 and score.right >= 0.95
}
