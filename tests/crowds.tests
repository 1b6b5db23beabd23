// Runs simulated judges, whose real habits are known, and checks what the panel concludes.

import credence { Options, Panel, Verdict }
import random
import ./habits { Habit, judges, skilled }

const item_count = 3000
const classes: [Str] = ["a", "b", "c"]
const even = [1.0, 1.0, 1.0]

type Pace = one_item_at_a_time | in_rounds | at_random

data Run {
  panel: Panel,
  pace: Pace,
  confident: Int = 0,
  right: Int = 0,
  promised: F64 = 0.0,
  labels: Int = 0,
}

// Asks the judges in a random order until each item closes, at each pace. Items and judges are
// named by their positions.
fn run(crowd: [Habit], class_weights: [F64], options: Options = Options {}) -> Run {
  var rng = random.new(each(0..3))
  var outcome = Run { panel: Panel.new(classes, options), pace: each(Pace.all) }
  truths = List.filled_by(item_count, _ => rng.weighted(class_weights) else panic("no weights"))
  everyone = List.filled_by(crowd.size, judge => judge)
  var unasked = List.filled_by(item_count, _ => rng.sample(everyone, crowd.size))
  var turns = List.filled_by(item_count * crowd.size, turn => turn % item_count)
  match outcome.pace {
    :one_item_at_a_time => turns.sort()
    :in_rounds => {}
    :at_random => rng.shuffle(edit turns)
  }

  for item in 0..item_count { outcome.panel.open("{item}") }
  for item in turns {
    if not outcome.panel.is_open("{item}") { continue }
    judge = unasked[item].pop() else panic("each item has a turn for each judge")
    label = classes[crowd[judge].label(truths[item], classes.size, edit rng)]
    outcome.labels += 1
    status = outcome.panel.label("{item}", "{judge}", label)
    if status is :closed(verdict) {
      outcome.score(verdict, truths[item])
    } else if unasked[item].is_empty() {
      expect outcome.panel.close("{item}").outcome == :unresolved
    }
  }

  outcome
}

fn Run.score(edit self, verdict: Verdict, truth: Int) {
  :confident(class) = verdict.outcome else return
  @confident += 1
  @promised += verdict.estimate.confidence
  if class == classes[truth] { @right += 1 }
}

// Confident verdicts are right at least as often as was asked, and about as often as they said.
fn Run.is_honest(self) -> Bool {
  share_right = F64(@right) / F64(@confident)
  share_right >= @panel.options.confidence
    and share_right.is_near(@promised / F64(@confident), 0.02)
}

fn Run.accuracy_of(self, judge: Int) -> F64 {
  @panel.reliability("{judge}")?.accuracy else panic("the judge has no credit")
}

test "a mixed crowd is sorted out with no known answers" {
  shares = [0.97, 0.85, 0.8, 0.7, 0.34]
  outcome = run(shares.map(share => skilled(share)) + [Habit.stuck(0)], even)
  expect outcome.is_honest()
  expect outcome.confident > item_count * 9 / 10 and outcome.labels < item_count * 4
  for judge, share in shares { expect outcome.accuracy_of(judge).is_near(share, 0.05) }
  expect outcome.accuracy_of(5).is_near(1.0 / 3.0, 0.05)
}

test "confidence is honest among weak judges" { expect run(judges(8, 0.6), even).is_honest() }

// With every item open at once, the panel is slow to learn how lopsided they are, and says 97% of
// verdicts that are 99% right.
test "confidence isn't overstated where one class is most of the items" {
  outcome = run(judges(6, 0.8), [90.0, 7.0, 3.0])
  expect outcome.confident > item_count * 8 / 10 and F64(outcome.right) >= outcome.promised.floor()
  if outcome.pace is :one_item_at_a_time { expect outcome.is_honest() }
}

test "good judges get their due where one class is most of the items" {
  outcome = run(judges(6, 0.97), [90.0, 7.0, 3.0])
  for judge in 0..6 { expect outcome.accuracy_of(judge).is_near(0.97, 0.02) }
}

// Only the harder items teach it then, so it's more modest than it needs to be.
test "a panel that lets one judge close an item doesn't overstate its confidence" {
  crowd = judges(6, each(0.8, 0.97))
  outcome = run(crowd, [90.0, 7.0, 3.0], Options { min_judges: 1 })
  expect outcome.confident > item_count * 8 / 10 and F64(outcome.right) >= outcome.promised
}

test "a judge's typical confusion is found" {
  crowd = judges(4, 0.85) + [Habit.misses_first(0.4)]
  worst = run(crowd, even).panel.confusions("4")[0]
  expect worst.truth == "a" and worst.label == "b" and worst.rate.is_near(0.4, 0.07)
}

test "a judge who's always wrong in the same way is as useful as a good one" {
  outcome = run(judges(4, 0.8) + [Habit.always_next], even)
  expect outcome.is_honest() and outcome.accuracy_of(4) < 0.05
  expect outcome.labels < run(judges(5, 0.8), even).labels
}

test "judges who guess are seldom believed, and agree only by chance" {
  outcome = run(judges(6, 1.0 / 3.0), even)
  expect outcome.confident < item_count / 50
  expect outcome.panel.agreement() is some(found) and found.kappa.is_near(0.0, 0.04)
}

test "agreement doesn't depend on how much confidence is asked for" {
  // Two judges agree on 0.8 * 0.8 + 2 * 0.1 * 0.1 of the items, and chance explains a third.
  outcome = run(judges(6, 0.8), even, Options { confidence: each(0.9, 0.999) })
  expect outcome.panel.agreement() is some(found) and found.kappa.is_near(0.49, 0.04)
}
