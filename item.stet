// An open item's labels, and what it adds to the panel's experience.
//
// An item counts as soon as it has two judges. Each new label revises that, and closing makes it
// final. Waiting for it to close would mislead the panel whenever many items are open: those whose
// judges agree close first, so the tables would see little but agreement, and even judges who toss
// coins would come to be trusted.

import bytes { Bytes }
import ./confusion { Class, certain_shares, is_wholly, rounded_shares }
import ./experience { Experience, Labels, Lesson, Tally }

pub type Item {
  pub readonly labels: Labels,

  // Only a test item has an answer while it's open. It isn't counted until it closes.
  pub readonly answer: Class?,

  // How the item is counted in the tables, if it is.
  lesson: Lesson?,

  // How many items got a second judge before it did, and the run that it arrived in, if any.
  arrival: Int? = none,
  run: Class? = none,
}
  claim (@lesson is not none) == (@labels.size >= 2 and @answer is none)
  claim if @lesson is some(lesson) { lesson.places.size == @labels.size }

  // A test item is picked by hand, so the items around it say nothing about its class.
  claim if @answer is not none { @run is none }

pub Item is Bytes { arrival as "number" }

pub fn Item.new(answer: Class?) -> Item { Item { labels: Map(), answer, lesson: none } }

// Returns the chance that the item is of each class. It doesn't get to vouch for its own judges.
pub fn Item.chances(self, experience: Experience) -> List<F64> {
  experience.weigh(@labels, @run, places_in(@lesson), leaving_out: @lesson)
}

// Returns how sure the panel can be that the item is of each class.
pub fn Item.confidences(self, experience: Experience) -> List<F64> {
  experience.confidences(@chances(experience), @run, leaving_out: @lesson)
}

// Takes a judge's label, in place of any earlier one of theirs. Returns the new confidence in each
// class, or none for a test item, whose labels needn't be weighed yet.
pub fn Item.label(edit self, judge: Str, class: Class, edit experience: Experience) -> List<F64>? {
  claim identical(@labels, with_label(old @labels, judge, class)) and @answer == old @answer
  claim (result is none) == (@answer is not none)
  claim revises(old experience, experience, old self, @labels, @is_counted())
  claim recounts(old experience, experience, (old self).entry(), @entry())
  claim if result is some(confidences) {
    identical(confidences, (old self).confidences_with(@labels, old experience))
      and @entry().is_shared_by((old self).chances_with(@labels, old experience))
  }

  @withdraw(edit experience)
  if @answer is none { @run = @next_run(experience) }
  @labels[judge] = class
  if @answer is not none { return none }

  chances = experience.weigh(@labels, @run, places_in(@lesson))
  confidences = experience.confidences(chances, @run)
  @lesson = teach(edit experience, @labels, chances, @lesson.take())
  if @labels.size >= 2 { @arrival = experience.note_arrival(@arrival, @labels) }
  confidences
}

// An item keeps the run in which it got its second judge, since later items say nothing about it.
fn Item.next_run(self, experience: Experience) -> Class? {
  if @lesson is none { experience.run() } else { @run }
}

// Makes what the item teaches final, and returns the confidences that its labels alone give.
pub fn Item.close(
  take self,
  known: Class?,
  edit experience: Experience,
  edit closed: ProofOnly<List<Entry>>,
) -> List<F64> {
  proved require known is not none or @answer is none

  claim closed.last() is some(entry)
    and identical(closed, old closed + [entry])
    and identical(entry.labels, old @labels)
    and entry.is_known == (known is not none)
    and entry.is_test == (old @answer is not none)
    and entry.is_fair()
    and entry.is_settled_by(known, (old self).chances(old experience))
    and recounts(old experience, experience, (old self).entry(), entry)
  claim identical(result, (old self).confidences(old experience))
  claim revises(
    old experience,
    experience,
    old self,
    old @labels,
    old @labels.size >= 2 or known is not none,
  )

  chances = @chances(experience)
  confidences = experience.confidences(chances, @run, leaving_out: @lesson)
  @withdraw(edit experience)
  is_test = @answer is not none
  lesson: Lesson? = if known is some(truth) {
    certain = experience.lesson(@labels, certain_shares(truth, chances.size), @lesson)
    experience.count(:add, @labels, certain, is_test)
    experience.count_answer(@labels, certain, truth, is_test)
    certain
  } else {
    teach(edit experience, @labels, chances, @lesson)
  }

  closed = proof_only(
    closed + [Entry { labels: old @labels, lesson, is_known: known is not none, is_test }]
  )
  confidences
}

// Returns an item's place in the record of each judge that it has credited.
fn places_in(lesson: Lesson?) -> [Int] {
  if lesson is some(known) { known.places } else { [] }
}

// Counts an item whose answer isn't known, and returns how it was counted.
fn teach(
  edit experience: Experience,
  labels: Labels,
  chances: [F64],
  take last: Lesson?,
) -> Lesson? {
  // A lone judge would only be agreeing with themselves. Doubtful items do count, since learning
  // from the confident ones alone would make every judge look better than they are.
  if labels.size < 2 { return none }

  lesson = experience.lesson(labels, rounded_shares(chances), last)
  experience.count(:add, labels, lesson, is_test: false)
  lesson
}

fn Item.withdraw(self, edit experience: Experience) {
  lesson = @lesson else return
  experience.count(:withdraw, @labels, lesson, is_test: false)
}

// The claims are written in these terms, which the running code doesn't use.

pub spec fn Item.is_counted(self) -> Bool { @labels.size >= 2 and @answer is none }

// An item as the counts see it, whether it's open or closed. It has each judge's latest label.
pub spec data Entry { labels: Labels, lesson: Lesson?, is_known: Bool, is_test: Bool }

pub spec fn Item.entry(self) -> Entry {
  Entry { labels: @labels, lesson: @lesson, is_known: false, is_test: @answer is not none }
}

pub spec fn Entry.gain(self, tally: Tally, newcomer_limit: F64) -> Int {
  if @lesson is some(lesson) { tally.gain(@labels, lesson, @is_test, newcomer_limit) } else { 0 }
}

// It's counted just if its answer is known, or it has two judges and isn't a test item. Each judge
// then has one chance to count toward the crowd.
pub spec fn Entry.is_fair(self) -> Bool {
  (@lesson is not none) == (@is_known or (@labels.size >= 2 and not @is_test))
    and if @lesson is some(lesson) { lesson.places.size == @labels.size }
}

// If it's counted, it's shared among the classes by these chances.
pub spec fn Entry.is_shared_by(self, chances: [F64]) -> Bool {
  if @lesson is some(lesson) { lesson.shares == rounded_shares(chances) }
}

// A known answer gets all of the item, whatever its labels say.
pub spec fn Entry.is_settled_by(self, known: Class?, chances: [F64]) -> Bool {
  truth = known else return @is_shared_by(chances)
  @lesson is some(lesson) and lesson.shares.size == chances.size and is_wholly(lesson.shares, truth)
}

// Every count gives back all that it got from the item as it was, and gets what the item adds now.
spec fn recounts(before: Experience, after: Experience, was: Entry, now: Entry) -> Bool {
  limit = before.newcomer_limit()
  identical(after.newcomer_limit(), limit) and every tally: Tally {
    if after.keeps(tally) {
      before.keeps(tally)
        and after.value(tally)
          == before.value(tally) - was.gain(tally, limit) + now.gain(tally, limit)
    }
  }
}

// Says what a call does to the judges' credit. The item was `was`, and now has these labels. It
// gives one item of credit to each of its judges if it counts, in place of any that it gave before.
// Nobody else's table changes, and if it doesn't count, nothing at all is learned.
pub spec fn revises(
  before: Experience,
  after: Experience,
  was: Item,
  labels: Labels,
  counts: Bool,
) -> Bool {
  if not counts { return identical(after, before) }
  every judge: Text {
    if labels.has(judge) {
      after.items_of(judge)
        == before.items_of(judge) + if was.is_counted() and was.labels.has(judge) { 0 } else { 1 }
    } else {
      identical(after.records.get(judge), before.records.get(judge))
    }
  }
}

pub fn with_label(labels: Labels, judge: Str, class: Class) -> Labels {
  var changed = copy labels
  changed[judge] = class
  changed
}

// The chances that these labels give in place of the item's own, going by what the other items have
// taught.
pub fn Item.chances_with(self, labels: Labels, experience: Experience) -> List<F64> {
  others = @left_out_of(experience)
  others.weigh(labels, @next_run(others), places_in(@lesson))
}

pub fn Item.confidences_with(self, labels: Labels, experience: Experience) -> List<F64> {
  others = @left_out_of(experience)
  others.confidences(@chances_with(labels, experience), @next_run(others))
}

fn Item.left_out_of(self, experience: Experience) -> Experience {
  claim every tally: Tally {
    if result.keeps(tally) {
      result.value(tally)
        == experience.value(tally) - @entry().gain(tally, experience.newcomer_limit())
    }
  }

  var others = copy experience
  @withdraw(edit others)
  others
}
