// Cohen's kappa between the first two judges of each item.
//
// Later judges are left out on purpose. They're mostly asked because the first two disagreed, and
// that would skew the result, so that even judges who toss coins would seem to agree.

import bytes { Bytes }
import ./confusion { Change, Class, count_for }
import ./experience { Labels }

pub data Agreement {
  // How many items have had at least two judges.
  items: Int,

  // The share of those on which the first two agreed, and the share that chance would explain.
  observed: F64,
  by_chance: F64,

  // 1 is perfect agreement, 0 is what chance would give, and less than 0 is worse than that.
  kappa: F64,
}

// `first` and `second` count how often an item's first and second judge named each class.
pub type Pairs { pub readonly items: Int, agreed: Int, first: List<Int>, second: List<Int> }

pub Pairs is Bytes

pub fn Pairs.new(class_count: Size) -> Pairs {
  claim every cell: PairCell { result.value(cell) == 0 }

  zeros = List.filled(class_count, 0)
  Pairs { items: 0, agreed: 0, first: zeros, second: zeros }
}

// Counts an item's first two labels, or withdraws them.
pub fn Pairs.count(edit self, change: Change, labels: Labels) {
  claim every cell: PairCell {
    @value(cell) == (old self).value(cell) + change.sign * cell.gain(labels)
  }

  if labels.size < 2 { return }
  first: Class = labels.value_at(0)
  second: Class = labels.value_at(1)
  @items += change.sign
  if first == second { @agreed += change.sign }
  @first[first] += change.sign
  @second[second] += change.sign
}

// Returns the share of the items' first two labels that name this class. There has to be an item.
pub fn Pairs.share_naming(self, class: Class) -> F64 {
  F64(@first[class] + @second[class]) / F64(2 * @items)
}

// Returns none if there are no pairs, or if all of their labels are the same, since chance then
// explains everything and kappa would be 0 / 0.
pub fn Pairs.agreement(self) -> Agreement? {
  // These count the ways to match any item's first label with any item's second.
  possible = i128(@items) * @items
  var matching: i128 = 0
  for class, count in @first { matching += i128(count) * @second[class] }
  if matching == possible { return none }

  Agreement {
    items: @items,
    observed: F64(@agreed) / F64(@items),
    by_chance: F64(matching) / F64(possible),
    kappa: F64(i128(@agreed) * @items - matching) / F64(possible - matching),
  }
}

// The claims are written in these terms, which the running code doesn't use.

// Names one of the counts that the agreement is worked out from.
pub spec type PairCell = items | agreed | first(Class) | second(Class)

pub spec fn Pairs.value(self, cell: PairCell) -> Int {
  match cell {
    :items => @items
    :agreed => @agreed
    :first(class) => count_for(@first, class)
    :second(class) => count_for(@second, class)
  }
}

// What an item with these labels adds to this count.
pub spec fn PairCell.gain(self, labels: Labels) -> Int {
  if labels.size < 2 { return 0 }
  is_counted = match self {
    :items => true
    :agreed => labels.value_at(0) == labels.value_at(1)
    :first(class) => labels.value_at(0) == class
    :second(class) => labels.value_at(1) == class
  }

  if is_counted { 1 } else { 0 }
}
