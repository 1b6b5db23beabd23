// Puts a list of labels in a mixed order.
//
// An item closes on its first labels, so those have to be a fair sample. Each label's place comes
// from a hash of its item and its judge, and so has nothing to do with its class or with how the
// list was sorted. A shuffle with a fixed seed wouldn't do: it would favor the same positions in
// every list of one length, and in sorted lists, those hold the same classes.

import siphash { siphash13 }

// A judge says that an item is of this class.
pub data Label { item: Text, judge: Text, class: Text }

// Stands for all that one judge said about one item: how many labels that is, and the position in
// the list of the last, which replaces the others.
pub data Turn { last: Size, labels: Size = 0, is_correction: Bool = false, rank: Int = 0 }

// Returns a turn for each judge of each item. Another seed gives another order. Corrections of
// labels from before the list go first, or else the rest might close an item on a retracted label.
pub fn turns(labels: [Label], seed: Int, is_correction: pure fn(Label) -> Bool) -> List<Turn> {
  claim every turn in result {
    is_last(labels, turn.last) and turn.is_correction == is_correction(labels[turn.last])
  }

  claim every at in 0..labels.size {
    if is_last(labels, at) { result.any(turn => turn.last == at) }
  }

  var found = Map<(Str, Str), Turn>()
  for at, label in labels {
    invariant every names, turn in found {
      is_last(labels[..at], turn.last)
        and names == (labels[turn.last].item[..], labels[turn.last].judge[..])
        and turn.is_correction == is_correction(labels[turn.last])
    }

    invariant every earlier in labels[..at] { found.has((earlier.item, earlier.judge)) }

    edit turn = found.get_or_insert((label.item, label.judge), Turn { last: at })
    turn.last = at
    turn.labels += 1
    turn.is_correction = is_correction(label)
    turn.rank = hash(label, seed) + if turn.is_correction { Int.min_value() } else { 0 }
  }

  var mixed = found.values()
  mixed.sort_by_int(turn => turn.rank)
  mixed
}

// Returns the position of the last turn that corrects each item, for those that have one.
pub fn last_corrections(labels: [Label], mixed: [Turn]) -> Map<Text, Size> {
  claim every at, turn in mixed {
    if turn.is_correction and labels.get(turn.last) is some(label) {
      result.get(label.item) is some(latest) and at <= latest
    }
  }

  var found = Map<Text, Size>()
  for at, turn in mixed {
    if turn.is_correction { found[labels[turn.last].item] = at }
  }

  found
}

// The order has to be the same in every run, so the key is no secret.
const key: [u8; 16] = [0; 16]

// It's never negative.
fn hash(label: Label, seed: Int) -> Int {
  of_item = siphash13(key, u64.wrap(seed), label.item)
  Int(siphash13(key, of_item, label.judge) >> 1)
}

// The claims are written in these terms, which the running code doesn't use.

// There's a label at this position, and no later one replaces it.
pub spec fn is_last(labels: [Label], at: Int) -> Bool {
  0 <= at < labels.size and every later in at + 1..labels.size {
    labels[later].item != labels[at].item or labels[later].judge != labels[at].judge
  }
}
