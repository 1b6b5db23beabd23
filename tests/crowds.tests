// Runs simulated judges, whose real habits are known, and checks what the panel concludes.

import credence { Options, Panel }
import ./habits { Habit, judges, skilled }
import ./scores { Score }
import ./trial { Pace, Trial, even }

const item_count = 3000

data Run { panel: Panel, pace: Pace, score: Score }

// Asks the judges in a random order until each item closes, at each pace.
fn run(take crowd: List<Habit>, take mix: List<F64>, options: Options = Options {}) -> Run {
  var project = Trial.new(mix, crowd, each(0..3), options)
  pace = each(Pace.one_item_at_a_time, Pace.in_rounds, Pace.at_random)
  truths = project.draw_truths(item_count)
  var unasked = List.filled_by(item_count, _ => project.shuffle_judges())
  score = project.hand_out(project.schedule(truths, pace), (item, edit _) => {
    unasked[item].pop() else panic("each item has a turn for each judge")
  })

  Run { panel: project.panel, pace, score }
}

// Confident verdicts are right at least as often as was asked, and about as often as they said.
fn Run.is_honest(self) -> Bool {
  @score.right >= @panel.options.confidence and @score.right.is_near(@score.promised, 0.02)
}

// How many fewer verdicts were right than their confidence promised.
fn Run.shortfall(self) -> F64 {
  (@score.promised - @score.right) * @score.confident * F64(item_count)
}

fn Run.accuracy_of(self, judge: Int) -> F64 {
  @panel.reliability("{judge}")?.accuracy else panic("the judge has no credit")
}

test "a mixed crowd is sorted out with no known answers" {
  shares = [0.97, 0.85, 0.8, 0.7, 0.34]
  outcome = run(shares.map(share => skilled(share)) + [Habit.stuck(0)], even(3))
  expect outcome.is_honest()
  expect outcome.score.confident > 0.9 and outcome.score.labels < 4.0
  for judge, share in shares { expect outcome.accuracy_of(judge).is_near(share, 0.05) }
  expect outcome.accuracy_of(5).is_near(1.0 / 3.0, 0.05)
}

test "confidence is honest among weak judges" { expect run(judges(8, 0.6), even(3)).is_honest() }

// With every item open at once, the panel is slow to learn how lopsided they are, and says 97% of
// verdicts that are 99% right.
test "confidence isn't overstated where one class is most of the items" {
  outcome = run(judges(6, 0.8), [90.0, 7.0, 3.0])
  expect outcome.score.confident > 0.8 and outcome.shortfall() < 1.0
  if outcome.pace is :one_item_at_a_time { expect outcome.is_honest() }
}

test "good judges get their due where one class is most of the items" {
  outcome = run(judges(6, 0.97), [90.0, 7.0, 3.0])
  for judge in 0..6 { expect outcome.accuracy_of(judge).is_near(0.97, 0.02) }
}

// Only the harder items teach it then, so it's more modest than it needs to be.
test "a panel that lets one judge close an item doesn't overstate its confidence" {
  crowd = judges(6, each(0.8, 0.97))
  outcome = run(crowd, [90.0, 7.0, 3.0], Options { min_judges: 1 })
  expect outcome.score.confident > 0.8 and outcome.shortfall() <= 0.0
}

test "a judge's typical confusion is found" {
  crowd = judges(4, 0.85) + [Habit.misses_first(0.4)]
  worst = run(crowd, even(3)).panel.confusions("4")[0]
  expect worst.truth == "0" and worst.label == "1" and worst.rate.is_near(0.4, 0.07)
}

test "a judge who's always wrong in the same way is as useful as a good one" {
  outcome = run(judges(4, 0.8) + [Habit.always_next], even(3))
  expect outcome.is_honest() and outcome.accuracy_of(4) < 0.05
  expect outcome.score.labels < run(judges(5, 0.8), even(3)).score.labels
}

test "judges who guess are seldom believed, and agree only by chance" {
  outcome = run(judges(6, 1.0 / 3.0), even(3))
  expect outcome.score.confident < 0.02
  expect outcome.panel.agreement() is some(found) and found.kappa.is_near(0.0, 0.04)
}

test "agreement doesn't depend on how much confidence is asked for" {
  // Two judges agree on 0.8 * 0.8 + 2 * 0.1 * 0.1 of the items, and chance explains a third.
  outcome = run(judges(6, 0.8), even(3), Options { confidence: each(0.9, 0.999) })
  expect outcome.panel.agreement() is some(found) and found.kappa.is_near(0.49, 0.04)
}
