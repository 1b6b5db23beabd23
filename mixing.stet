// Puts a list of labels in a mixed order.
//
// An item closes on its first labels, so those have to be a fair sample. Each label's place comes
// from a hash of its item and its judge, and so has nothing to do with its class or with how the
// list was sorted. A shuffle with a fixed seed wouldn't do: it would favor the same positions in
// every list of one length, and in sorted lists, those hold the same classes.
//
// An item's labels stay together. Otherwise every item would be counted on its first two, before
// the panel knew how common each class is, and rare classes would seem common from then on.

import siphash { siphash13 }

// This many items are mixed with each other to begin with, so that a new panel sees the judges'
// mistakes before it closes anything. It was chosen by simulation.
const mixed_items = 300

// A judge says that an item is of this class.
pub data Label { item: Text, judge: Text, class: Text }

// Stands for all that one judge said about one item: how many labels that is, and the position in
// the list of the last, which replaces the others.
pub data Turn {
  last: Size,
  labels: Size = 0,
  is_correction: Bool = false,

  // Its item's place among the items, and its own among the turns.
  item_rank: Int = 0,
  rank: Int = 0,
}

// Returns a turn for each judge of each item. Another seed gives another order. Corrections of
// labels from before the list go first, or else the rest might close an item on a retracted label.
pub fn turns(labels: [Label], seed: Int, is_correction: pure fn(Label) -> Bool) -> List<Turn> {
  claim every turn in result {
    is_last(labels, turn.last) and turn.is_correction == is_correction(labels[turn.last])
  }

  claim every at in 0..labels.size {
    if is_last(labels, at) { result.any(turn => turn.last == at) }
  }

  var found = Map<(Str, Str), Turn>()
  for at, label in labels {
    invariant every names, turn in found {
      is_last(labels[..at], turn.last)
        and names == (labels[turn.last].item[..], labels[turn.last].judge[..])
        and turn.is_correction == is_correction(labels[turn.last])
    }

    invariant every earlier in labels[..at] { found.has((earlier.item, earlier.judge)) }

    edit turn = found.get_or_insert((label.item, label.judge), Turn { last: at })
    turn.last = at
    turn.labels += 1
    turn.is_correction = is_correction(label)
    head_start = if turn.is_correction { Int.min_value() } else { 0 }
    of_item = siphash13(key, u64.wrap(seed), label.item)
    turn.item_rank = head_start + Int(of_item >> 1)
    turn.rank = head_start + Int(siphash13(key, of_item, label.judge) >> 1)
  }

  var mixed = found.values()
  shared = shared_rank(labels, mixed) else Int.min_value()
  mixed.sort_by_int(turn => turn.rank)
  mixed.sort_by_int(turn => max(turn.item_rank, shared))
  mixed
}

// Returns the rank of the last of the items that are mixed with each other. There are none where
// one class is far the commonest, since even so few would make the others seem too common.
fn shared_rank(labels: [Label], found: [Turn]) -> Int? {
  var counts = Map<Str, Int>()
  for turn in found { counts.increment(labels[turn.last].class) }
  [.., second, most] = counts.values().sorted() else return none
  if most >= 2 * second { return none }

  var ranks = found.map(turn => turn.item_rank)
  ranks.sort_by_int(rank => rank)
  ranks.dedup()
  ranks.first_items(mixed_items).last()
}

// Returns the position of the last turn that corrects each item, for those that have one.
pub fn last_corrections(labels: [Label], mixed: [Turn]) -> Map<Text, Size> {
  claim every at, turn in mixed {
    if turn.is_correction and labels.get(turn.last) is some(label) {
      result.get(label.item) is some(latest) and at <= latest
    }
  }

  var found = Map<Text, Size>()
  for at, turn in mixed {
    if turn.is_correction { found[labels[turn.last].item] = at }
  }

  found
}

// The order has to be the same in every run, so the key is no secret.
const key: [u8; 16] = [0; 16]

// The claims are written in these terms, which the running code doesn't use.

// There's a label at this position, and no later one replaces it.
pub spec fn is_last(labels: [Label], at: Int) -> Bool {
  0 <= at < labels.size and every later in at + 1..labels.size {
    labels[later].item != labels[at].item or labels[later].judge != labels[at].judge
  }
}
