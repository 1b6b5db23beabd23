// One judge's running table of confusions: what they said about the items of each class.
//
// An item's true class is seldom certain, so the item is shared among the classes by how likely
// each is, and the counts are fractions.

import ./options { Options }

// A position in the panel's list of classes.
pub type Class = Size

// The made-up items of each class that every judge starts with, so that a few real ones can't make
// a judge seem perfect or worthless.
pub type Prior { items: F64, right: F64, each_wrong_label: F64 }

pub fn Prior.new(class_count: Size, options: Options) -> Prior {
  require class_count >= 2

  items = F64(options.starting_weight)
  Prior {
    items,
    right: items * options.starting_accuracy,
    each_wrong_label: items * (1.0 - options.starting_accuracy) / F64(class_count - 1),
  }
}

fn Prior.count(self, truth: Class, label: Class) -> F64 {
  if truth == label { @right } else { @each_wrong_label }
}

pub type Table {
  pub readonly items: Int,

  // How many of those items were of each class.
  seen: List<F64>,

  // The same, for the items that got each label. Labels that the judge never used are left out, so
  // a passing volunteer takes little memory even if there are many classes.
  seen_by_label: Map<Class, List<F64>>,
}

pub fn Table.new(class_count: Size) -> Table {
  Table { items: 0, seen: List.filled(class_count, 0.0), seen_by_label: Map() }
}

// Counts one item that the judge gave this label, given the chance that it's of each class.
pub fn Table.record(edit self, label: Class, chances: [F64]) {
  claim @items == old @items + 1

  edit counts = @seen_by_label.get_or_insert_by(label, () => List.filled(chances.size, 0.0))
  for truth, chance in chances {
    counts[truth] += chance
    @seen[truth] += chance
  }

  @items += 1
}

// Adds to each class's score the logarithm of the chance that the judge would give an item of that
// class this label. A product of the chances themselves would underflow with many judges.
pub fn Table.add_evidence(self, label: Class, prior: Prior, edit scores: [F64]) {
  counts = @seen_by_label.get(label)
  for truth in 0..scores.size {
    count = if counts is some(known) { known[truth] } else { 0.0 }
    scores[truth] += ((count + prior.count(truth, label)) / (@seen[truth] + prior.items)).ln()
  }
}

// The share of the judge's items that they got right, leaving out the made-up ones.
pub fn Table.accuracy(self) -> F64? {
  if @items == 0 { return none }
  @seen_by_label.map((label, counts) => counts[label]).sum() / F64(@items)
}

// `rate` is the share of the judge's items of that class that got this label.
pub data Mistake { truth: Class, label: Class, items: F64, rate: F64 }

// Returns the mistakes that the judge has made, commonest first.
pub fn Table.mistakes(self) -> List<Mistake> {
  var found = List<Mistake>()
  for label, counts in @seen_by_label {
    for truth, items in counts {
      if truth != label and items > 0.0 {
        found.push(Mistake { truth, label, items, rate: items / @seen[truth] })
      }
    }
  }

  found.sort_by(mistake => (-mistake.items, mistake.truth, mistake.label))
  found
}
