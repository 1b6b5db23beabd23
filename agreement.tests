// Each row is an item's labels, and how many such items there are.
fn agreement_of(rows: [(List<Class>, Int)]) -> Agreement? {
  var pairs = Pairs.new(3)
  for (classes, count) in rows {
    var labels: Labels = Map()
    for judge, class in classes { labels["{judge}"] = class }
    for _ in 0..count { pairs.count(:add, labels) }
  }

  pairs.agreement()
}

test "the textbook example of fifty grant proposals has a kappa of 0.4" {
  expect agreement_of([([0, 0], 20), ([0, 1], 5), ([1, 0], 10), ([1, 1], 15)])
    == Agreement { items: 50, observed: 0.7, by_chance: 0.5, kappa: 0.4 }
}

expect agreement_of([([0, 0], 9), ([2, 2], 1)])?.kappa == 1.0
expect agreement_of([([0, 1], 5), ([1, 0], 5)])?.kappa == -1.0

test "a judge who always says the same agrees only by chance" {
  expect agreement_of([([0, 0], 99), ([0, 1], 1)])?.kappa == 0.0
}

test "coin tossers don't seem to agree when their ties are broken by a third" {
  expect agreement_of([([0, 0], 2), ([1, 1], 2), ([0, 1, 0], 2), ([1, 0, 1], 2)])?.kappa == 0.0
}

test "there's no measure without pairs, or without any variety" {
  expect agreement_of([([], 3), ([1], 3)]) is none
  expect agreement_of([([1, 1], 3)]) is none
}

test "billions of items don't overflow" {
  half = 5_000_000_000
  pairs = Pairs { items: 2 * half, agreed: 2 * half, first: [half, half], second: [half, half] }
  expect pairs.agreement()?.kappa == 1.0
}
