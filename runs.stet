// Notices when the items are arriving in a run of one class, as they do from a sorted folder.
//
// How common each class has been says little about such items. But a run of labels isn't evidence
// for their class either, since it also comes from handing out work in the order of those very
// labels. So a run does little for its own class, and mostly makes the panel less sure of the rest.

import bytes { Bytes }
import ./agreement { Pairs }
import ./confusion { Class }
import ./experience { Labels }

// These were chosen by simulation.

// How many items a run is judged by. A longer window is slower to notice one.
const window = 40

// How far over its usual count a class has to be, in about standard deviations.
const margin = 2.0

// In a run, its class is taken to be at least this common, as a multiple of the commonest. With
// less, a class that's new can lose all of its items to an old one.
const least_weight = 0.1

// Any other class has to be confident even if the run's class is this common.
const most_weight = 4.0

// An item's arrival is how many items got a second judge before it did. `latest` has the first two
// labels of each of the latest, at its arrival modulo the window.
pub type Runs { items: Int, latest: List<[Class; 2]> }

pub Runs is Bytes

pub fn Runs.new() -> Runs { Runs { items: 0, latest: [] } }

// Takes an item's first two labels, and returns its arrival. If it has arrived before, pass that,
// and these replace the labels that it had.
pub fn Runs.note(edit self, arrived: Int?, labels: Labels) -> Int {
  arrival = arrived else @items
  @items = max(@items, arrival + 1)
  pair: [Class; 2] = [labels.value_at(0), labels.value_at(1)]
  if arrival == @latest.size and arrival < window {
    @latest.push(pair)
  } else if arrival >= @items - window {
    @latest[arrival % window] = pair
  }

  arrival
}

// Returns the class that the latest items were given furthest beyond its usual share, if that's
// more than chance would explain.
pub fn Runs.current(self, usual: Pairs, class_count: Size) -> Class? {
  var counts = List.filled(class_count, 0)
  for pair in @latest {
    for label in pair { counts[label] += 1 }
  }

  var run: Class? = none, largest = 0.0
  for class, count in counts {
    if count == 0 { continue }
    expected = F64(@latest.size) * usual.share_naming(class)
    excess = F64(count) / 2.0 - expected - margin * (expected + 1.0).sqrt()
    if excess > largest {
      run = class
      largest = excess
    }
  }

  run
}

// `weights` says how common each class is. This keeps the run's class from being too rare to learn.
pub fn lift(edit weights: [F64], run: Class) {
  weights[run] = max(weights[run], least_weight * commonest(weights))
}

// Lowers an item's chance of each other class to what it would be if the run's class were the
// likeliest to begin with. `weights` says how common each class was taken to be.
pub fn hedge(chances: [F64], run: Class, weights: [F64]) -> List<F64> {
  total = 1.0 + (most_weight * commonest(weights) / weights[run] - 1.0) * chances[run]
  var hedged = chances.map(chance => chance / total)
  hedged[run] = chances[run]
  hedged
}

fn commonest(weights: [F64]) -> F64 { weights.max() else panic("there are at least two classes") }
