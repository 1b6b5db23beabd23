const prior = Prior.new(3, Options { starting_accuracy: 0.8, starting_weight: 10 })

// The chance of this label for an item of each of three classes.
fn Table.expects(self, label: Class, chances: [F64]) -> Bool {
  var scores = [0.0; 3]
  @add_evidence(label, prior, edit scores)
  every truth, chance in chances { scores[truth].exp().is_near(chance, 1e-12) }
}

test "a new judge has the starting accuracy, and no favorite mistake" {
  expect Table.new(3).expects(1, [0.1, 0.8, 0.1])
}

test "a mistake that keeps happening comes to be expected" {
  var judge = Table.new(3)
  for _ in 0..10 { judge.record(1, [1.0, 0.0, 0.0]) }
  expect judge.items == 10
  expect judge.expects(0, [8.0 / 20.0, 0.1, 0.1])
  expect judge.expects(1, [11.0 / 20.0, 0.8, 0.1])
  expect judge.expects(2, [1.0 / 20.0, 0.1, 0.8])
}

test "an uncertain item is shared among the classes" {
  var judge = Table.new(3)
  judge.record(0, [0.75, 0.25, 0.0])
  expect judge.items == 1
  expect judge.expects(0, [8.75 / 10.75, 1.25 / 10.25, 0.1])
}
