// One judge's whole record, the recent part of it that shows whether they've changed, and their
// latest votes, which show whether they're stuck. stuck.stet has the rules for those.
//
// A judge's items take their places as they're first credited, and form stretches of one length.
// Their recent work is the last full stretch and whatever has come since. Old work fades a stretch
// at a time, and isn't scaled down, so that every count stays a plain sum. However long an item
// stays open, its place then says just which tables it has to be taken back out of.
//
// Recent work replaces the whole record only as far as it differs. Where it doesn't, the whole
// record says the same thing more exactly. And the items' classes are only inferred, so steady
// judges who were all known by their recent work alone could drift into a shared mistake.

import bytes { Bytes }
import ./confusion { Cell, Change, Class, Table, in_items, share_if_any }
import ./stuck { Company, Latest }

// These were chosen by simulation.

// How many items a stretch has for each class. With more, a judge who fails is trusted for longer.
const stretch_per_class = 64

// Recent work takes over fully at this much change, out of a possible 1.
const full_change = 0.02

// This share of any change in the mix of classes is taken off the judge's change. When the mix
// shifts, some items are taken for the wrong class, and every judge seems to have changed.
const mix_discount = 0.5

// In a backlog, the recent items are the disputed ones, and every judge seems to have changed too.
// So a label on an item that has waited needs this much more change. It's `faded` if the item is no
// longer among its judge's recent ones, and `late` if it comes after such a label.
pub table Age | margin: F64 {
  fresh       | 0.0
  late        | 0.02
  faded       | 0.15
}

// Returns the age of an item's next label.
pub fn Age.next(self, has_faded: Bool) -> Age {
  if has_faded { :faded } else if self is :fresh { :fresh } else { :late }
}

// The counts of a judge's items up to this place, but not including it.
type Prefix { end: Int, table: Table }
pub Prefix is Bytes

pub type Record {
  pub readonly whole: Table,

  // The place of the item that will begin the next stretch.
  next: Int,

  // The work before the latest stretch, and before the one ahead of that. Recent work is the whole
  // less one of these, so a new item is counted in one table. A passing volunteer has no other.
  fading: Prefix? = none,
  faded: Prefix? = none,

  pub readonly latest: Latest = Latest.new(),
}
  claim @whole.seen.size > 0
  claim if @fading is some(prefix) { prefix.end < @next }
  claim if @faded is some(prefix) { @fading is some(later) and prefix.end < later.end }

pub Record is Bytes

pub fn Record.new(class_count: Size) -> Record {
  require class_count > 0

  claim every end: Int, cell: Cell { result.value_before(end, cell) == 0 }

  Record { whole: Table.new(class_count), next: stretch_per_class * class_count }
}

// Says whether the record's tables count nothing. It doesn't look at the latest votes, which no
// claim covers. A save is tested for this as it's read.
pub fn Record.has_empty_tables(self) -> Bool {
  claim if result {
    @whole.items == 0 and every cell: Cell { @whole.value(cell) == 0 }
  }

  claim if result {
    every end: Int, cell: Cell { @value_before(end, cell) == 0 }
  }

  @whole.items == 0
    and @whole.seen.all(shares => shares == 0)
    and @whole.seen_by_label.is_empty()
    and @fading is none
}

// Counts the item at this place, or withdraws it, as `Table.count` does.
pub fn Record.count(edit self, change: Change, place: Int, label: Class, shares: [Int]) {
  require place <= @next

  claim every end: Int, cell: Cell {
    if @keeps(end) {
      (old self).keeps(end)
        and @value_before(end, cell)
          == (old self).value_before(end, cell)
            + if place < end { change.sign * cell.gain(label, shares) } else { 0 }
    }
  }

  if place == @next {
    @faded = replace(edit @fading, Prefix { end: @next, table: @whole })
    @next += stretch_per_class * @whole.seen.size
  }

  @whole.count(change, label, shares)
  if edit @fading is some(prefix) { prefix.count(change, place, label, shares) }
  if edit @faded is some(prefix) { prefix.count(change, place, label, shares) }
}

// Keeps the label on an item that has been counted, if it's among the latest.
pub fn Record.note_vote(edit self, place: Int, label: Class, company: Company) {
  @latest.note(place, label, company, @whole)
}

// Says whether this label is just the judge being stuck. An item with no place yet is their next.
pub fn Record.is_stuck_on(self, label: Class, place: Int?) -> Bool {
  @latest.is_stuck_on(label, place else @whole.items)
}

fn Prefix.count(edit self, change: Change, place: Int, label: Class, shares: [Int]) {
  if place < @end { @table.count(change, label, shares) }
}

// Returns the work that's no longer recent, if there is any. It goes by the judge's items apart
// from the one that's being weighed, or else `label` and `close` could weigh that one differently.
fn Record.old_work(self, is_counted: Bool) -> read Prefix? {
  claim if result is some(past) {
    @keeps(past.end)
      and every cell: Cell { past.table.value(cell) == @value_before(past.end, cell) }
  }

  if @other_items(is_counted) == @next { @fading } else { @faded }
}

fn Record.other_items(self, is_counted: Bool) -> Int {
  @whole.items - if is_counted { 1 } else { 0 }
}

// The share of the judge's recent items that they got right.
pub fn Record.recent_accuracy(self) -> F64? {
  past = @old_work(is_counted: false) else return @whole.accuracy()
  in_items(@whole.right() - past.table.right()) / F64(@whole.items - past.end)
}

// Says whether the item that's being weighed is too old to be among the judge's recent ones.
pub fn Record.has_faded(self, place: Int?, is_counted: Bool) -> Bool {
  place is some(known) and @old_work(is_counted) is some(past) and known < past.end
}

// `chances` comes in as `Table.chances_of` gives it for the whole record. This moves it toward what
// the recent work shows, as far as the judge has changed. The whole record is then worth just
// `old_items` of each class, which stand in for a class that the judge hasn't seen lately.
pub fn Record.follow_change(
  self,
  label: Class,
  age: Age,
  own: [Int]?,
  old_items: F64,
  edit chances: [F64],
) {
  past = @old_work(is_counted: own is not none) else return
  others = @other_items(is_counted: own is not none)
  recent = Recent {
    seen: Difference { all: @whole.seen, past: past.table.seen },
    labeled: Difference { all: @whole.labeled(label), past: past.table.labeled(label) },
    own: if age is :faded { none } else { own },
  }

  items = F64(others - past.end + if age is :faded { 1 } else { 0 })
  recent_share = items / F64(others)
  var labels = Gap {}, mix = Gap {}
  for truth, chance in chances {
    (seen, labeled) = recent.items_of(truth)
    labels.add(labeled, expected: seen * chance, by_chance: labeled * (1.0 - chance))
    mix.add(seen, expected: recent_share * in_items(@whole.seen[truth] - share_if_any(own, truth)))
  }

  // A label that's seldom given has too few items to be judged by those alone.
  change = labels.apart / max(labels.total, mix.total / F64(chances.size))
    - mix_discount * mix.apart / mix.total
  if change <= age.margin { return }

  lately = List.filled_by(chances.size, truth => {
    (seen, labeled) = recent.items_of(truth)
    (labeled + old_items * chances[truth]) / (seen + old_items)
  })

  // A faded label may be from before the judge got better, so it can only lose weight.
  if age is :faded and lately[label] / lately.sum() >= chances[label] / chances.sum() { return }
  weight = min((change - age.margin) / full_change, 1.0)
  for truth, edit chance in chances { chance += weight * (lately[truth] - chance) }
}

// The shares of each class in a judge's recent work, in all and with one label. `own` has those of
// the item that's being weighed, if it's among them.
data Recent { seen: Difference, labeled: Difference, own: [Int]? }
data Difference { all: [Int]?, past: [Int]? }

// Returns how many of the other recent items are of this class, and how many of those got the
// label.
fn Recent.items_of(self, truth: Class) -> (F64, F64) {
  left_out = share_if_any(@own, truth)
  (in_items(@seen.at(truth) - left_out), in_items(@labeled.at(truth) - left_out))
}

fn Difference.at(self, class: Class) -> Int {
  share_if_any(@all, class) - share_if_any(@past, class)
}

// How far some counts are from what was expected. `apart / total` is their triangular
// discrimination, which is 0 if they're the same and nears 1 if they have nothing in common.
data Gap { apart: F64 = 0.0, total: F64 = 0.0 }

// `by_chance` is how much of the squared difference would be there if nothing had changed.
fn Gap.add(edit self, found: F64, expected: F64, by_chance: F64 = 0.0) {
  @apart += ((found - expected).powi(2) - by_chance) / (found + expected + 1.0)
  @total += found + expected
}

// The claims are written in these terms, which the running code doesn't use.

// The record can tell what its items before this place add up to.
pub spec fn Record.keeps(self, end: Int) -> Bool {
  end >= @next or @fading?.end == end or @faded?.end == end
}

pub spec fn Record.value_before(self, end: Int, cell: Cell) -> Int {
  if @fading is some(prefix) and prefix.end == end { return prefix.table.value(cell) }
  if @faded is some(prefix) and prefix.end == end { return prefix.table.value(cell) }
  @whole.value(cell)
}
