// Notices a judge who keeps naming one class, while most others name several on the same items.
//
// Their table can't be relied on to show it. Two such judges close items together, those are taken
// to be of their class, and so they seem to be right and the others wrong. So this goes by the
// labels alone.
//
// In a true run of one class, the others differ only by mistake, and each by themselves. Where the
// items vary, they differ more often, and one who does is usually followed by another.

import bytes { Bytes }
import ./confusion { Change, Class, Table }

// These were chosen by simulation.

// How many of a judge's latest items they're judged by.
const window = 64

// A judge with this many items may keep naming a class, with one exception in so many at most.
// Another judge has to have twice the exceptions to count as naming several. With no gap between
// those, judges who all name the same class would often count as each other's varied company.
const fewest_items = 4
const items_per_exception = 16

// Each other label adds to the dissent if it differs, and takes from it if it agrees. So dissent
// grows if over a third of the labels differ, or over half of those that follow one that did.
const first_differing = 2
const first_agreeing = 1
const following = 5

// A judge is stuck once their dissent and their majority both add up to this.
const margin = 16

// How many items a stuck judge may have drawn to their class before they were noticed.
const drawn_items = 128.0

// What an item's judges make of one among them who keeps naming the class that they gave it. Only
// those who name several classes have a say, since the rest may be stuck too.
pub type Company {
  // How far the varied judges dissent from each class, and by how many they outnumber the others.
  dissents: List<Int>,
  majority: Int,
}

// `varied` has the labels of the judges who name several classes, out of this many.
pub fn Company.new(varied: [Class], judges: Size, class_count: Size) -> Company {
  classes = if varied.size < judges { class_count } else { 0 }
  Company {
    dissents: List.filled_by(classes, class => dissent_from(class, varied)),
    majority: varied.size - (judges - 1 - varied.size),
  }
}

// It goes in the order that the labels came, so it isn't skewed by items that close early.
fn dissent_from(class: Class, labels: [Class]) -> Int {
  first = labels.find_where(label => label != class) else return -first_agreeing * labels.size
  later = labels[first + 1..].sum(label => if label == class { -following } else { following })
  first_differing - first_agreeing * first + later
}

// A judge's label for one item, and if they kept naming that class, what their company made of it.
data Vote { label: Class, dissent: Int = 0, majority: Int = 0 }

pub type Latest {
  // The votes on a judge's latest items, out of those at the places from `start` up to `end`. The
  // first is in slot 0, and they go round.
  votes: List<Vote> = [],
  start: Int = 0,
  end: Int = 0,

  // What the votes add up to.
  by_label: List<Int> = [],
  dissent: Int = 0,
  majority: Int = 0,
}

pub Latest is Bytes

pub fn Latest.new() -> Latest { Latest {} }

// Takes the label on the item at this place, instead of any earlier one. It's already counted
// in `whole`, which is the judge's table.
pub fn Latest.note(edit self, place: Int, label: Class, company: Company, whole: Table) {
  // A judge from a save in format 1 has earlier items, but no votes for them.
  if @votes.is_empty() {
    (@start, @end) = (whole.items - 1, whole.items - 1)
    @by_label = List.filled(whole.seen.size, 0)
  }

  if place < @end - @votes.size { return }

  vote = if @keeps_naming(label, place) {
    Vote { label, dissent: company.dissents[label], majority: company.majority }
  } else {
    Vote { label }
  }

  @count(:add, vote)
  @end = max(@end, place + 1)
  if @slot_of(place) is some(slot) {
    @count(:withdraw, replace(edit @votes[slot], vote))
  } else {
    @votes.push(vote)
  }
}

fn Latest.count(edit self, change: Change, vote: Vote) {
  @by_label[vote.label] += change.sign
  @dissent += change.sign * vote.dissent
  @majority += change.sign * vote.majority
}

// Returns the slot of the item's own vote, or of the one that it's about to push out. An item is
// weighed without that, so it makes no difference whether it has been noted.
fn Latest.slot_of(self, place: Int) -> Size? {
  slot = (place - @start) % window
  if place >= @end - @votes.size and slot < @votes.size { slot } else { none }
}

// Says whether the judge's labels, apart from the item at this place, are all this one but for
// at most so many in `items_per_exception`.
fn Latest.keeps_naming(self, label: Class, place: Int, exceptions: Int = 1) -> Bool {
  var items = @votes.size, named = @by_label.get(label) else 0
  if @slot_of(place) is some(slot) {
    items -= 1
    if @votes[slot].label == label { named -= 1 }
  }

  items >= fewest_items and (items - named) * items_per_exception <= items * exceptions
}

// Says whether the judge who gave this label, on the item at this place, often gives others.
pub fn Latest.names_several(self, label: Class, place: Int) -> Bool {
  not @keeps_naming(label, place, exceptions: 2)
}

// Says whether this label, on the item at this place, is just the judge being stuck.
pub fn Latest.is_stuck_on(self, label: Class, place: Int) -> Bool {
  own = if @slot_of(place) is some(slot) { @votes[slot] } else { Vote { label } }
  @dissent - own.dissent >= margin
    and @majority - own.majority >= margin
    and @keeps_naming(label, place)
}

// Returns how much less common each class is than `weights` says, if judges are stuck on these.
//
// The items that they drew to their class stay counted. In a young panel, those would make it seem
// the commonest, and the others' tables would keep it so.
pub fn discounts(weights: [F64], stuck_on: [Class]) -> List<F64> {
  [.., second, _] = weights.sorted_by(weight => weight) else panic("there are at least two classes")
  List.filled_by(weights.size, class => {
    weight = weights[class]
    if weight > second and stuck_on.has(class) {
      max(weight - drawn_items, second) / weight
    } else {
      1.0
    }
  })
}
