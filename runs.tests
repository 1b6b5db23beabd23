type Stream { runs: Runs = Runs.new(), pairs: Pairs = Pairs.new(3) }

fn both_say(class: Class) -> Labels { Map.of_pairs([("ann", class), ("bob", class)]) }

fn Stream.add(edit self, class: Class, items: Size) {
  for _ in 0..items {
    @pairs.count(:add, both_say(class))
    _ = @runs.note(none, both_say(class))
  }
}

fn Stream.run(self) -> Class? { @runs.current(@pairs, 3) }

test "a class that has always been common is no run, and a new one is until it's over" {
  var stream = Stream {}
  expect stream.run() is none
  stream.add(0, 1000)
  stream.add(1, 2)
  expect stream.run() is none
  stream.add(1, 1)
  expect stream.run() == 1
  stream.add(0, 38)
  expect stream.run() is none
}

test "a replaced label is replaced among the latest, and doesn't bring back an older item" {
  var stream = Stream {}
  stream.add(0, 1000)
  stream.add(1, 3)
  before = copy stream.runs
  expect stream.runs.note(962, both_say(2)) == 962 and stream.runs == before
  expect stream.runs.note(963, both_say(2)) == 963 and stream.runs != before
  expect stream.runs.note(1002, both_say(0)) == 1002 and stream.run() is none
}

// Were the second class four times as likely as the first, the odds would be 0.99 to 0.01 * 400.
test "a run lowers the chance of the other classes, and doesn't raise its own" {
  hedged = hedge([0.99, 0.01], 1, [100.0, 1.0])
  expect hedged[0].is_near(0.99 / 4.99, 1e-12) and hedged[1] == 0.01
}
