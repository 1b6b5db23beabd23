// Weighs one item by Bayes' rule: how common each class is, times the chance of each judge's label
// for an item of that class.
//
// A stuck judge is the exception. Their label says nothing about the item, so it's left out. It
// does say that their class has been drawing items that aren't its own, so that's taken to be less
// common than it seems.

import ./confusion { Class }
import ./odds { Odds }
import ./prior { Prior }
import ./record { Age, Record }
import ./stuck

// Its methods are inline, since every label goes through them.
pub type Weighing {
  prior: read Prior,

  // The item's shares, if it's counted now. They're left out of its judges' records.
  own: [Int]?,

  // What a changed judge's whole record is worth, in items of each class.
  old_items: F64,

  odds: Odds,
  age: Age = :fresh,
  stuck_on: List<Class> = [],

  // Room to work out one label's chances, which every label reuses.
  evidence: List<F64>,
}

// `weights` says how common each class is.
pub inline fn Weighing.new(
  take weights: List<F64>,
  prior: Prior,
  own: [Int]?,
  old_items: F64,
) -> Weighing {
  Weighing {
    prior,
    own,
    old_items,
    evidence: List.filled(weights.size, 0.0),
    odds: Odds.new(weights),
  }
}

// Takes the item's next label. `place` is where the item is in this record, if it is yet.
pub inline fn Weighing.add(edit self, record: Record, label: Class, place: Int?) {
  @age = @age.next(record.has_faded(place, is_counted: @own is not none))
  if record.is_stuck_on(label, place) {
    @stuck_on.push_unique(label)
  } else {
    @believe(record, label)
  }
}

inline fn Weighing.believe(edit self, record: Record, label: Class) {
  @prior.count(label, edit @evidence)
  record.whole.allow_for_mistakes(
    label,
    @prior.items,
    truth => @prior.most_mirrored(truth, label),
    @own,
    edit @evidence,
  )
  record.whole.chances_of(label, @prior.items, @own, edit @evidence)
  record.follow_change(label, @age, @own, @old_items, edit @evidence)
  @odds.multiply(@evidence)
}

// Returns the chance of each class. `weights` gives what was passed to `new`, and is seldom needed.
pub inline fn Weighing.chances(take self, weights: fn() -> List<F64>) -> List<F64> {
  var odds = take @odds
  if not @stuck_on.is_empty() { odds.multiply(stuck.discounts(weights(), @stuck_on)) }
  odds.chances()
}
