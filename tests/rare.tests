// Runs projects in which most items are of one class, and checks the verdicts that name the others.

import ./trial { Trial, judges, lopsided }

test "a list of frames that are 99% empty doesn't invent animals" {
  set_time_limit(120s)
  var frames = Trial.new(lopsided(20, 0.99), judges(2000, 0.7), each(0..4))
  score = frames.run(50_000, :as_one_list)
  expect score.rare_right >= 0.87 and score.rare_found >= 0.7 and score.confident >= 0.95
}
