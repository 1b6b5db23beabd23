// Runs projects in which most items are of one class, and checks the verdicts that name the others.

import random
import ./habits { judges }
import ./trial { Trial, lopsided }

test "a list of frames that are 99% empty doesn't invent animals" {
  set_time_limit(120s)
  var frames = Trial.new(lopsided(20, 0.99), judges(2000, 0.7), each(0..4))
  score = frames.run(50_000, :as_one_list)
  expect score.rare_right >= 0.87 and score.rare_found >= 0.7 and score.confident >= 0.95
}

// The last bound is there so that a list can't pass by naming no rare class.
test "a list is about as honest on rare classes as one item at a time, whatever the crowd" {
  set_time_limit(240s)
  seed = each(0..16)
  var rng = random.new(seed)
  share = [0.9, 0.95, 0.98][rng.below(3)]
  crowd = judges([7, 200, 2000][rng.below(3)], 0.7 + 0.15 * rng.float())
  var listed = Trial.new(lopsided([3, 5, 20, 50][seed % 4], share), crowd, seed)
  var single = copy listed
  (found, expected) = (listed.run(20_000, :as_one_list), single.run(20_000))
  expect found.rare_right >= expected.rare_right - 0.04
  expect found.rare_found >= expected.rare_found - 0.1
}
