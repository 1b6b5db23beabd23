import random

// Works out the same chances by adding logarithms, which can't underflow.
fn chances_by_logs(evidence: [List<F64>], classes: Size) -> List<F64> {
  logs = List.filled_by(classes, class => evidence.sum(chances => chances[class].ln()))
  largest = logs.max() else panic("there are no classes")
  weights = logs.map(log => (log - largest).exp())
  weights.map(weight => weight / weights.sum())
}

// Every class gets the same tiny chances in another order, so each is rescaled many times and at
// different moments, and still ends near the others.
test "tiny products give the same chances as logarithms do" (seed: Int) {
  var rng = random.new(seed)
  classes = 2 + rng.below(4)
  var tiny = List.filled_by(rng.below(100), _ => 1e-40.pow(rng.float()))
  columns = List.filled_by(classes, _ => {
    rng.shuffle(edit tiny)
    tiny.map(chance => chance * (0.8 + 0.2 * rng.float()))
  })

  evidence = List.filled_by(tiny.size, at => columns.map(column => column[at]))
  var odds = Odds.new(List.filled(classes, 1.0))
  for chances in evidence { odds.multiply(chances) }
  expected = chances_by_logs(evidence, classes)
  for class, chance in odds.chances() { expect chance.is_near(expected[class], 1e-9) }
}

test "a class that falls far behind can still catch up" {
  var odds = Odds.new([1.0, 3.0])
  for _ in 0..100 { odds.multiply([1.0, 1e-30]) }
  expect odds.chances() == [1.0, 0.0]
  for _ in 0..100 { odds.multiply([1e-30, 1.0]) }
  expect odds.chances()[1].is_near(0.75, 1e-12)
}
