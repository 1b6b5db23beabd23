// What the items have taught: each judge's confusions and the crowd's, how common each class is,
// and how often the judges agree. It also watches the latest items, for runs of one class and for
// judges who are stuck on one.
//
// This is Dawid and Skene's model, fitted as the items go by. `weigh` is the expectation step for
// one item, and `count` is its share of the maximization step.

import bytes { Bytes }
import ./agreement { PairCell, Pairs }
import ./confusion { Cell, Change, Class, count_for, in_items }
import ./crowd { Crowd, CrowdCell }
import ./options { Options }
import ./prior { Prior }
import ./record { Record }
import ./runs { Runs, hedge, lift }
import ./stuck { Company }
import ./weighing { Weighing }

// Each judge's latest label for one item, in the order that the judges first spoke.
pub type Labels = Map<Text, Class>

// How an item is counted: its share of each class, and its place in the record of each of its
// judges. That's how many items they had before it first credited them.
pub data Lesson { shares: List<Int>, places: List<Int> }

pub Lesson is Bytes { places as "earlier_items" }

pub type Experience {
  crowd: Crowd,
  pub readonly records: Map<Text, Record>,

  // The record of every judge who has no credit yet.
  blank: Record,

  // The shares of all items that each class has, and the made-up items that each starts with.
  class_counts: List<Int>,
  starting_items: F64,

  pub readonly pairs: Pairs,
  runs: Runs,
}
  claim @blank.has_empty_tables()

pub Experience is Bytes

pub fn Experience.new(class_count: Size, options: Options) -> Experience {
  require class_count >= 2

  claim every tally: Tally { result.value(tally) == 0 }

  Experience {
    crowd: Crowd.new(class_count, options),
    records: Map(),
    blank: Record.new(class_count),
    class_counts: List.filled(class_count, 0),
    starting_items: F64(options.starting_weight),
    pairs: Pairs.new(class_count),
    runs: Runs.new(),
  }
}

// Returns the chance that an item with these labels, which arrived in this run, is of each class.
// `places` has its place in the record of each judge that it has ever credited. If it's counted
// now, pass its lesson, and it's weighed as if it weren't.
pub fn Experience.weigh(
  self,
  labels: Labels,
  run: Class? = none,
  places: [Int] = [],
  leaving_out: Lesson? = none,
) -> List<F64> {
  own_shares: [Int]? = if leaving_out is some(lesson) { lesson.shares[..] } else { none }
  others = @crowd.without(labels, leaving_out)
  prior = Prior.new(others)
  var weighing = Weighing.new(@class_weights(run, leaving_out), prior, own_shares, @starting_items)
  for at in 0..labels.size {
    weighing.add(@record_of(labels.key_at(at)), labels.value_at(at), places.get(at))
  }

  weighing.chances(() => @class_weights(run, leaving_out))
}

inline fn Experience.record_of(self, judge: Str) -> read Record { @records.get(judge) else @blank }

// Returns how sure the panel can be of each class, for an item that was weighed that way. It's just
// the chances, unless the item arrived in a run.
pub fn Experience.confidences(
  self,
  chances: [F64],
  run: Class?,
  leaving_out: Lesson? = none,
) -> List<F64> {
  claim if run is none { identical(result[..], chances) }

  if run is some(class) {
    hedge(chances, class, @class_weights(run, leaving_out))
  } else {
    copy chances
  }
}

// Returns how common each class is taken to be, in items.
fn Experience.class_weights(self, run: Class?, leaving_out: Lesson?) -> List<F64> {
  var weights = List.filled_by(@class_counts.size, class => {
    left_out = if leaving_out is some(lesson) { lesson.shares[class] } else { 0 }
    in_items(@class_counts[class] - left_out) + @starting_items
  })

  if run is some(class) { lift(edit weights, class) }
  weights
}

// Returns the class that items are arriving in a run of, if they are.
pub fn Experience.run(self) -> Class? { @runs.current(@pairs, @class_counts.size) }

// Keeps an item among the latest, as `Runs.note` does.
pub fn Experience.note_arrival(edit self, arrived: Int?, labels: Labels) -> Int {
  @runs.note(arrived, labels)
}

// Returns how to count an item with these shares. A judge who was a newcomer in its last lesson
// still is, or else the crowd would keep the items that close early and lose the disputed ones.
pub fn Experience.lesson(
  self,
  labels: Labels,
  take shares: List<Int>,
  take last: Lesson?,
) -> Lesson {
  spec kept = if (old last) is some(lesson) { lesson.places } else { List<Int>() }

  claim result.shares == old shares
  claim result.places.size == max(kept.size, labels.size)
  claim every at, place in result.places {
    place == if at < kept.size { kept[at] } else { @items_of(labels.key_at(at)) }
  }

  var places = if last is some(lesson) { lesson.places } else { List<Int>() }
  for at in places.size..labels.size { places.push(@record_of(labels.key_at(at)).whole.items) }

  Lesson { shares, places }
}

// Counts an item everywhere that it belongs, or withdraws one that was counted that way.
pub fn Experience.count(edit self, change: Change, labels: Labels, lesson: Lesson, is_test: Bool) {
  claim credits_once(old self, self, change, labels)
  claim identical(@newcomer_limit(), (old self).newcomer_limit())
  claim every tally: Tally {
    if @keeps(tally) {
      (old self).keeps(tally)
        and @value(tally)
          == (old self).value(tally)
            + change.sign * tally.gain(labels, lesson, is_test, @newcomer_limit())
    }
  }

  @credit(change, labels, lesson)
  @crowd.count(change, labels, lesson)

  // Test items are picked by hand, so they say nothing about how common each class is.
  if not is_test { @count_class(change, lesson.shares) }
}

// Adds an item that's closing to what known answers have shown about the crowd.
pub fn Experience.count_answer(
  edit self,
  labels: Labels,
  lesson: Lesson,
  truth: Class,
  is_test: Bool,
) {
  @crowd.count_answer(labels, lesson, truth, is_test)
}

// Counts an item toward its judges' agreement, and in each one's record: in their tables, and among
// their latest votes, which show whether they're stuck. One pass does both, so that each record is
// looked up once.
fn Experience.credit(edit self, change: Change, labels: Labels, lesson: Lesson) {
  claim credits_once(old self, self, change, labels)
  claim every judge: Text, cell: Cell {
    @value(:judge(judge, cell))
      == (old self).value(:judge(judge, cell))
        + change.sign * judge_gain(judge, cell, labels, lesson.shares)
  }

  claim credits_old_work(old self, self, change, labels, lesson, labels.size)
  claim every cell: PairCell {
    @pairs.value(cell) == (old @pairs).value(cell) + change.sign * cell.gain(labels)
  }

  @pairs.count(change, labels)

  // A vote is never withdrawn, since weighing leaves it out, and counting the item again replaces
  // it.
  company: Company? = if change is :add { @company(labels, lesson) } else { none }
  for at in 0..labels.size {
    invariant every other: Text {
      if is_among(other, labels, at) {
        @items_of(other) == (old self).items_of(other) + change.sign
      } else {
        identical(@records.get(other), (old @records).get(other))
      }
    }

    invariant every other: Text, cell: Cell {
      @value(:judge(other, cell))
        == (old self).value(:judge(other, cell))
          + if is_among(other, labels, at) {
            change.sign * judge_gain(other, cell, labels, lesson.shares)
          } else {
            0
          }
    }

    invariant credits_old_work(old self, self, change, labels, lesson, at)

    edit record = @records.get_or_insert_by(labels.key_at(at), () => @blank)
    (place, label) = (lesson.places[at], labels.value_at(at))
    record.count(change, place, label, lesson.shares)
    if company is some(found) { record.note_vote(place, label, found) }
  }
}

// Returns what an item's judges make of any among them who keeps naming one class.
fn Experience.company(self, labels: Labels, lesson: Lesson) -> Company {
  var varied = List<Class>()
  for at in 0..labels.size {
    label: Class = labels.value_at(at)
    latest = @record_of(labels.key_at(at)).latest
    if latest.names_several(label, lesson.places[at]) { varied.push(label) }
  }

  Company.new(varied, labels.size, @class_counts.size)
}

// Counts an item toward how common each class is.
fn Experience.count_class(edit self, change: Change, shares: [Int]) {
  claim every class: Class {
    count_for(@class_counts, class)
      == count_for(old @class_counts, class) + change.sign * count_for(shares, class)
  }

  for class, share in shares { @class_counts[class] += change.sign * share }
}

// The claims are written in these terms, which the running code doesn't use.

// Names one count. Between them, they're all that an Experience has learned, apart from its runs,
// its judges' latest votes and what known answers have shown. `old_work` is over a judge's items
// before some place.
pub spec type Tally =
  | judge(Text, Cell)
  | old_work(Text, Int, Cell)
  | crowd(CrowdCell)
  | class(Class)
  | pairs(PairCell)

// A judge's old work is only kept up to the latest few stretches.
pub spec fn Experience.keeps(self, tally: Tally) -> Bool {
  if tally is :old_work(judge, end, _) and @records.get(judge) is some(record) { record.keeps(end) }
}

pub spec fn Experience.value(self, tally: Tally) -> Int {
  match tally {
    :judge(judge, cell) => if @records.get(judge) is some(record) {
      record.whole.value(cell)
    } else {
      0
    }
    :old_work(judge, end, cell) => if @records.get(judge) is some(record) {
      record.value_before(end, cell)
    } else {
      0
    }
    :crowd(cell) => @crowd.value(cell)
    :class(class) => count_for(@class_counts, class)
    :pairs(cell) => @pairs.value(cell)
  }
}

// What an item adds to this count.
pub spec fn Tally.gain(self, labels: Labels, lesson: Lesson, is_test: Bool, limit: F64) -> Int {
  match self {
    :judge(judge, cell) => judge_gain(judge, cell, labels, lesson.shares)
    :old_work(judge, end, cell) => old_work_gain(judge, end, cell, labels, lesson)
    :crowd(cell) => cell.gain(labels, lesson, limit)
    :class(class) => if is_test { 0 } else { count_for(lesson.shares, class) }
    :pairs(cell) => cell.gain(labels)
  }
}

spec fn judge_gain(judge: Text, cell: Cell, labels: Labels, shares: [Int]) -> Int {
  if labels.get(judge) is some(label) { cell.gain(label, shares) } else { 0 }
}

spec fn old_work_gain(judge: Text, end: Int, cell: Cell, labels: Labels, lesson: Lesson) -> Int {
  at = labels.position(judge) else return 0
  place = lesson.places.get(at) else return 0
  if place < end { judge_gain(judge, cell, labels, lesson.shares) } else { 0 }
}

// The item has been counted in the old work of its first `count` judges, if it belongs there.
spec fn credits_old_work(
  before: Experience,
  after: Experience,
  change: Change,
  labels: Labels,
  lesson: Lesson,
  count: Int,
) -> Bool {
  every tally: Tally {
    if tally is :old_work(judge, end, cell) and after.keeps(tally) {
      spec gain = if is_among(judge, labels, count) {
        old_work_gain(judge, end, cell, labels, lesson)
      } else {
        0
      }

      before.keeps(tally) and after.value(tally) == before.value(tally) + change.sign * gain
    }
  }
}

// The judge gave one of the first `count` labels.
spec fn is_among(judge: Text, labels: Labels, count: Int) -> Bool {
  labels.position(judge) is some(at) and at < count
}

pub spec fn Experience.newcomer_limit(self) -> F64 { @crowd.newcomer_limit }

// Each of these judges has one item more or less in their table, and nobody else's table has
// changed.
spec fn credits_once(
  before: Experience,
  after: Experience,
  change: Change,
  labels: Labels,
) -> Bool {
  every judge: Text {
    if labels.has(judge) {
      after.items_of(judge) == before.items_of(judge) + change.sign
    } else {
      identical(after.records.get(judge), before.records.get(judge))
    }
  }
}

pub spec fn Experience.items_of(self, judge: Text) -> Int {
  if @records.get(judge) is some(record) { record.whole.items } else { 0 }
}
