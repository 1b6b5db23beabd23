// The chance of this label for an item of each of three classes, if the judge starts with ten
// made-up items of each, and has eight of those right.
fn Table.expects(self, label: Class, chances: [F64]) -> Bool {
  var found = List.filled_by(3, truth => if truth == label { 8.0 } else { 1.0 })
  @chances_of(label, 10.0, none, edit found)
  every truth, chance in chances { found[truth].is_near(chance, 1e-12) }
}

test "a new judge is known by the made-up items alone" {
  expect Table.new(3).expects(1, [0.1, 0.8, 0.1])
}

test "a mistake that keeps happening comes to be expected" {
  var judge = Table.new(3)
  for _ in 0..10 { judge.count(:add, 1, rounded_shares([1.0, 0.0, 0.0])) }
  expect judge.items == 10
  expect judge.expects(0, [8.0 / 20.0, 0.1, 0.1])
  expect judge.expects(1, [11.0 / 20.0, 0.8, 0.1])
  expect judge.expects(2, [1.0 / 20.0, 0.1, 0.8])
}

test "a judge's mistake is expected the other way too, but no more than the made-up mistakes" {
  (mistakes, expected) = each((0, 1.0), (3, 1.5), (10, 2.0))
  var judge = Table.new(3)
  for n in 0..10 {
    judge.count(:add, if n < mistakes { 1 } else { 0 }, certain_shares(0, 3))
  }

  var made_up = [8.0, 1.0, 1.0]
  judge.allow_for_mistakes(0, 10.0, _ => 2.0, none, edit made_up)
  expect made_up == [8.0, expected, 1.0]
}

test "an uncertain item is shared among the classes" {
  var judge = Table.new(3)
  judge.count(:add, 0, rounded_shares([0.75, 0.25, 0.0]))
  expect judge.items == 1
  expect judge.expects(0, [8.75 / 10.75, 1.25 / 10.25, 0.1])
}

test "a withdrawn item leaves no trace" {
  var judge = Table.new(3)
  judge.count(:add, 0, rounded_shares([0.7, 0.2, 0.1]))
  before = copy judge
  label = each(0, 1)
  judge.count(:add, label, rounded_shares([0.1, 0.3, 0.6]))
  judge.count(:withdraw, label, rounded_shares([0.1, 0.3, 0.6]))
  expect judge == before
}
