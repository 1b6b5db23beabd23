import ./confusion { certain_shares, rounded_shares }

fn labels_of(take pairs: List<(Text, Class)>) -> Labels { Map.of_pairs(pairs) }

test "new judges are weighed by Bayes' rule" {
  experience = Experience.new(2, Options {})
  expect experience.weigh(Map()) == [0.5, 0.5]
  expect experience.weigh(labels_of([("ann", 0)]))[0].is_near(0.7, 1e-12)
  expect experience.weigh(labels_of([("ann", 0), ("bob", 0)]))[0].is_near(0.49 / 0.58, 1e-12)
  expect experience.weigh(labels_of([("ann", 0), ("bob", 1)]))[0].is_near(0.5, 1e-12)
}

test "a common class is likelier" {
  var experience = Experience.new(2, Options {})
  for _ in 0..8 { experience.count_class(:add, rounded_shares([0.0, 1.0])) }
  expect experience.weigh(Map())[1].is_near(12.0 / 16.0, 1e-12)
}

test "a judge who always swaps two classes is read backward" {
  var experience = Experience.new(2, Options {})
  for n in 0..192 {
    labels = labels_of([("ann", 1 - n % 2)])
    experience.credit(:add, labels, experience.lesson(labels, certain_shares(n % 2, 2), none))
  }

  expect experience.weigh(labels_of([("ann", 1)]))[0].is_near(0.972, 1e-12)
}

test "an item can be weighed as if it hadn't been counted" {
  var experience = Experience.new(2, Options {})
  labels = labels_of([("ann", 0), ("bob", 0)])
  chances = experience.weigh(labels)
  lesson = experience.lesson(labels, rounded_shares(chances), none)
  experience.count(:add, labels, lesson, is_test: false)
  expect experience.weigh(labels)[0] > chances[0]
  expect experience.weigh(labels, leaving_out: lesson) == chances
}

test "thousands of judges who cancel out leave the last one to decide" {
  labels: Labels = Map.of_pairs(List.filled_by(10_001, n => ("{n}", Class(n / 5001))))
  expect Experience.new(2, Options {}).weigh(labels)[0].is_near(0.7, 1e-6)
}
