// Gives large, good crowds true answers to untypical items, and checks the other verdicts.

import credence { Panel }
import random
import ./habits { judges, skilled }
import ./trial { Expert, Kind, Pace, Trial, even, lopsided }

test "an expert answers every item whose first label is faulty" {
  var project = Trial.new(lopsided(2, 0.9), judges(2000, 0.8), each(0..4))
  project.expert = Expert { looks_for: :naming(1) }
  score = project.run(20_000)
  expect score.confident >= 0.65 and score.right >= 0.95
}

test "a moderator answers one in ten of the items whose first label is wrong" {
  var project = Trial.new(even(2), judges(2000, 0.8), each(0..4))
  project.expert = Expert { looks_for: :wrong, share: 0.1 }
  score = project.run(20_000)
  expect score.confident >= 0.8 and score.right >= 0.95
}

test "twenty tricky test items come first" {
  set_time_limit(120s)
  var project = Trial.new(even(2), judges(2000, 0.8), each(0..4))
  project.give_tests(20, skilled(each(0.4, 0.2)))
  score = project.run(20_000, each(Pace.one_item_at_a_time, Pace.as_one_list))
  expect score.confident >= 0.25 and score.right >= 0.95
}

// In rounds, the answered items are at first all that the panel has seen of the crowd. The second
// bound is there so that it can't pass by trusting nobody.
test "true answers don't reverse a large, good crowd's verdicts, however their items are picked" {
  set_time_limit(240s)
  seed = each(0..48)
  var rng = random.new(seed)
  classes = [2, 2, 3, 5][rng.below(4)]
  mix = if rng.chance(0.5) { even(classes) } else { lopsided(classes, 0.8) }
  var project =
    Trial.new(mix, judges([2000, 20_000][rng.below(2)], 0.78 + 0.15 * rng.float()), seed)
  project.give_tests([0, 0, 20, 400][rng.below(4)], skilled(0.6 * rng.float()))
  project.expert = Expert {
    looks_for: if rng.chance(0.5) { Kind.wrong } else { :naming(1) },
    share: [0.0, 0.1, 1.0][rng.below(3)],
    after_labels: [1, 1, 2][rng.below(3)],
  }

  score = project.run(10_000, [Pace.one_item_at_a_time, :in_rounds][seed % 2])
  expect score.right >= 0.95 and score.confident >= 0.15
}

// With three classes, a crowd that's held to half right is still better than guessing.
test "tricky test items don't make classes trade places in a backlog" {
  var project = Trial.new(even(3), judges(20_000, 0.87), each(0..6))
  project.give_tests(20, skilled(each(0.12, 0.34, 0.55)))
  if each(false, true) { project.expert = Expert { looks_for: :naming(1) } }
  expect project.run(10_000, :in_rounds).right >= 0.95
}

// A crowd that's 20% right on 20 classes is better than guessing, but names the lookalike more.
test "tricky test items don't make lookalikes trade places" {
  set_time_limit(120s)
  var project = Trial.new(even(each(4, 20)), judges(2000, 0.8, :lookalike), each(0..2))
  project.give_tests(200, skilled(each(0.2, 0.4), :lookalike))
  score = project.run(10_000, each(Pace.one_item_at_a_time, Pace.in_rounds))
  expect score.right >= 0.95 and score.confident >= 0.25
}

test "test items still show that a crowd is poor, where they leave it better than guessing" {
  var project = Trial.new(even(2), judges(2000, 0.6), each(0..3))
  project.give_tests(400, skilled(0.6))
  expect project.run(2000).confident < 0.05
}

const grades: [Str] = ["sound", "faulty"]

fn opinion_of_stranger(edit panel: Panel) -> Text {
  panel.open("new")
  :needs_opinion(estimate) = panel.label("new", "stranger", "sound") else panic("it has closed")
  "{estimate.class} at {estimate.confidence.to_fixed(3)}"
}

test "test items lower the trust in a stranger, unless most of their labels are wrong" {
  (right, expected) = each((120, "sound at 0.634"), (80, "sound at 0.700"))
  var panel = Panel.new(grades)
  for n in 0..200 {
    panel.open("part", answer: grades[n % 2])
    _ = panel.label("part", "{n}", grades[if n < right { n % 2 } else { 1 - n % 2 }])
    _ = panel.close("part")
  }

  expect opinion_of_stranger(edit panel) == expected
}

test "answers to wrongly labeled items count against their judges, but not against a stranger" {
  var panel = Panel.new(grades)
  for n in 0..200 {
    panel.open("part")
    _ = panel.label("part", "{n}", grades[1 - n % 2])
    _ = panel.answer("part", grades[n % 2])
  }

  expect opinion_of_stranger(edit panel) == "sound at 0.700"
  expect panel.reliabilities().map(each => (each.items, each.accuracy))
    == List.filled(200, (1, 0.0))
}
