// One judge's running table of confusions: what they said about the items of each class.
//
// An item's true class is seldom certain, so the item is shared among the classes by how likely
// each is. The shares are whole numbers, so that an item can be taken back out without a trace.

import bytes { Bytes }

// A position in the panel's list of classes.
pub type Class = Size

// How many shares make one item. It leaves room in an Int for trillions of items.
const whole_item = 1 << 20

// Shares an item among the classes, given the chance that it's of each.
pub fn rounded_shares(chances: [F64]) -> List<Int> {
  chances.map(chance => {
    (chance * F64(whole_item)).round().to_int(0, whole_item) else panic("a chance is from 0 to 1")
  })
}

// Gives all of an item to the class that it's known to be.
pub fn certain_shares(truth: Class, class_count: Size) -> List<Int> {
  claim result.size == class_count and is_wholly(result, truth)

  List.filled_by(class_count, class => if class == truth { whole_item } else { 0 })
}

pub fn in_items(shares: Int) -> F64 { F64(shares) / F64(whole_item) }

// The least share of a class's mistakes that's expected for any one wrong label, once this many
// have been seen. It's an even share at first, and tends to that of a mistake that was made once.
//
// With many classes, most of the mistakes that could be made haven't been yet. If those seemed all
// but impossible, two labels that differ would point to any class that was once mistaken for both.
pub fn unseen_share(mistakes: F64, class_count: Size) -> F64 {
  1.0 / (mistakes + F64(class_count - 1))
}

// Whether an item is being counted, or taken back out.
pub table Change | sign: Int {
  add            | 1
  withdraw       | -1
}

pub type Table {
  pub readonly items: Int,

  // The shares of those items that each class has.
  pub readonly seen: List<Int>,

  // The same, for the items that got each label. Labels that the judge never used are left out, so
  // a passing volunteer takes little memory even if there are many classes.
  pub readonly seen_by_label: Map<Class, List<Int>>,
}

pub Table is Bytes

pub fn Table.new(class_count: Size) -> Table {
  Table { items: 0, seen: List.filled(class_count, 0), seen_by_label: Map() }
}

// Counts one item that the judge gave this label, or withdraws one that was counted that way.
pub fn Table.count(edit self, change: Change, label: Class, shares: [Int]) {
  claim @items == old @items + change.sign
  claim every cell: Cell {
    @value(cell) == (old self).value(cell) + change.sign * cell.gain(label, shares)
  }

  edit counts = @seen_by_label.get_or_insert_by(label, () => List.filled(shares.size, 0))
  for truth, share in shares {
    counts[truth] += change.sign * share
    @seen[truth] += change.sign * share
  }

  if counts.all(count => count == 0) { @seen_by_label.swap_remove(label) }
  @items += change.sign
}

// Raises how many of the judge's made-up items of each class get this label, wherever their own
// record suggests that the mistake is likelier. The parameters are as for `chances_of`.
//
// A judge who calls foxes dogs is expected to call dogs foxes, until their dogs show otherwise. Or
// else, where the foxes come first, every disputed dog would be taken for one more fox. That's only
// a guess, so it goes no further than `most_mirrored` says for each class.
pub fn Table.allow_for_mistakes(
  self,
  label: Class,
  made_up_items: F64,
  most_mirrored: fn(Class) -> F64,
  own: [Int]?,
  edit made_up: [F64],
) {
  per_mirrored = made_up_items / (in_items(@seen[label] - share_if_any(own, label)) + made_up_items)
  var wrong = copy @seen
  for truth, counts in @seen_by_label {
    if truth == label { continue }
    wrong[truth] -= counts[truth]
    other_way = min(per_mirrored * in_items(counts[label]), most_mirrored(truth))
    made_up[truth] = max(made_up[truth], other_way)
  }

  for truth, edit count in made_up {
    if truth == label { continue }
    mistakes = in_items(wrong[truth] - share_if_any(own, truth))
    count = max(count, mistakes * unseen_share(mistakes, @seen.size))
  }
}

// Works out the chance that the judge would give an item of each class this label.
//
// The judge starts with `made_up_items` of each class. `chances` comes in with how many of those
// got this label. `own` has the shares of the item that's being weighed, if it's in this table.
pub fn Table.chances_of(self, label: Class, made_up_items: F64, own: [Int]?, edit chances: [F64]) {
  counts = @seen_by_label.get(label)
  for truth, edit chance in chances {
    count = if counts is some(known) { known[truth] } else { 0 }
    left_out = share_if_any(own, truth)
    chance =
      (in_items(count - left_out) + chance) / (in_items(@seen[truth] - left_out) + made_up_items)
  }
}

// Returns the class's share, or 0 if there are no shares.
pub fn share_if_any(shares: [Int]?, class: Class) -> Int {
  if shares is some(known) { known[class] } else { 0 }
}

// The share of the judge's items that they got right, leaving out the made-up ones.
pub fn Table.accuracy(self) -> F64? {
  if @items == 0 { return none }
  in_items(@right()) / F64(@items)
}

// The shares that got the right label.
pub fn Table.right(self) -> Int { @seen_by_label.map((label, counts) => counts[label]).sum() }

// The shares of each class that got this label, or none if no item did.
pub fn Table.labeled(self, label: Class) -> [Int]? { (try @seen_by_label.get(label))[..] }

// `rate` is the share of the judge's items of that class that got this label.
pub data Mistake { truth: Class, label: Class, items: F64, rate: F64 }

// Returns the mistakes that the judge has made, commonest first.
pub fn Table.mistakes(self) -> List<Mistake> {
  var found = List<Mistake>()
  for label, counts in @seen_by_label {
    for truth, count in counts {
      if truth != label and count > 0 {
        rate = F64(count) / F64(@seen[truth])
        found.push(Mistake { truth, label, items: in_items(count), rate })
      }
    }
  }

  found.sort_by(mistake => (-mistake.items, mistake.truth, mistake.label))
  found
}

// The claims are written in these terms, which the running code doesn't use.

// Names one of a table's counts. `labeled` holds the true class, and then the label.
pub spec type Cell = items | seen(Class) | labeled(Class, Class)

pub spec fn Table.value(self, cell: Cell) -> Int {
  match cell {
    :items => @items
    :seen(truth) => count_for(@seen, truth)
    :labeled(truth, label) => if @seen_by_label.get(label) is some(counts) {
      count_for(counts, truth)
    } else {
      0
    }
  }
}

// What an item with these shares adds to this cell, if it got this label.
pub spec fn Cell.gain(self, given: Class, shares: [Int]) -> Int {
  match self {
    :items => 1
    :seen(truth) => count_for(shares, truth)
    :labeled(truth, label) => if label == given { count_for(shares, truth) } else { 0 }
  }
}

// Reads a list that has a count for each class. It's 0 for a class that's out of range.
pub spec fn count_for(counts: [Int], class: Class) -> Int { counts.get(class) else 0 }

pub spec fn is_wholly(shares: [Int], truth: Class) -> Bool {
  every class, share in shares {
    share == if class == truth { whole_item } else { 0 }
  }
}
